import ./model { SmallGear }

fn tidied(text: Str) -> Text? { ToothCounts.read(text).map(counts => "{counts}") }

expect tidied("21") == "21"
expect tidied("55, 12-14, 34") == "12,13,14,34,55"
expect tidied("13,12-14,13-13") == "12,13,14"
expect tidied("999999-1000000") == "999999,1000000"
expect tidied(each("", ",", "12,", "0", "-5", "5-", "14-12", "1-2-3", "1.5", "1000001")) is none
expect tidied("99999999999999999999999") is none

test "no text makes the reader panic" (text: Str) { _ = ToothCounts.read(text) }

test "a list gives just the counts that it names" (
  first: SmallGear,
  ends: List<(SmallGear, SmallGear)>,
) {
  ranges = ends.map(((one, other)) => (min(one, other), max(one, other)))
  var text = "{first}", named = List<Teeth>()
  for (low, high) in ranges {
    text.add(if low == high { ",{low}" } else { ",{low}-{high}" })
  }

  for count in 1..=30 {
    if count == first or ranges.any(((low, high)) => low <= count <= high) { named.push(count) }
  }

  expect ToothCounts.read(text)?.counts == named
}
