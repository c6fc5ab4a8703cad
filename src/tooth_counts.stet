// The list of available gears, as it's written on the command line.
import ./gears { Teeth, read_teeth }

// In rising order, with none given twice.
pub type ToothCounts { pub readonly counts: List<Teeth> }
  claim every at in 1..@counts.size { @counts[at - 1] < @counts[at] }

pub fn merged(lists: [ToothCounts]) -> ToothCounts {
  claim every list in lists {
    every count in list.counts { result.counts.has(count) }
  }

  claim every count in result.counts {
    any list in lists { list.counts.has(count) }
  }

  var counts = Set<Teeth>()
  for list in lists { counts.extend(list.counts) }
  ToothCounts { counts: counts.keys().sorted() }
}

pub ToothCounts is Shown {
  fn text(self) -> Text { @counts.map(count => "{count}").join(",") }
}

pub ToothCounts is FromText {
  misfit = "has to list tooth counts from 1 to 1000000, or rising ranges of them, as in 12-20,34,55"

  fn read(text: Str) -> ToothCounts? {
    var counts = Set<Teeth>()
    for item in text.split(',') {
      (first, last) = item.cut('-')
      low = try read_teeth(first)
      high = try read_teeth(last else first)
      if low > high { return none }
      for count in low..=high { counts.add(count) }
    }

    ToothCounts { counts: counts.keys().sorted() }
  }
}
