// One to three pairs of gears in a row, which lay line as a single pair would.
import ./gears { Gears, max_count }

// The stages, in order. A search chooses `first` and `second`, after any that the reel already has.
pub data Train { fixed: Gears? = none, first: Gears, second: Gears? = none }
  where guide_product(fixed, first, second) <= max_count

fn guide_product(fixed: Gears?, first: Gears, second: Gears?) -> Int {
  (fixed?.guide else 1) * first.guide * (second?.guide else 1)
}

// The one pair that the train is judged as. It isn't reduced, so gaps are counted in its teeth.
pub fn Train.overall(self) -> Gears {
  Gears {
    guide: guide_product(@fixed, @first, @second),
    spool: (@fixed?.spool else 1) * @first.spool * (@second?.spool else 1),
  }
}

// The tooth counts, as they're read from left to right.
spec fn Train.counts(self) -> [Int] {
  pair_counts(@fixed) + pair_counts(@first) + pair_counts(@second)
}

spec fn pair_counts(stage: Gears?) -> [Int] {
  pair = stage else return []
  [Int(pair.guide), Int(pair.spool)]
}

// Fewer stages, then fewer teeth in all, then smaller counts from left to right.
pub spec fn is_simpler(one: Train, other: Train) -> Bool {
  (ones, others) = (one.counts(), other.counts())
  if ones.size != others.size { return ones.size < others.size }
  if ones.sum() != others.sum() { return ones.sum() < others.sum() }
  any at in 0..ones.size {
    ones[at] < others[at] and every before in 0..at { ones[before] == others[before] }
  }
}

pub proof fn simpler_has_less_bulk(one: Train, other: Train) {
  require one.fixed == other.fixed
  claim if is_simpler(one, other) { one.bulk() < other.bulk() }
}

pub type Bulk = (Bool, Int, Int, Int, Int)

// Of two trains from one search that make the same ratio, the one with the lower bulk is shown.
// They have the same fixed stage, so that's left out.
pub fn Train.bulk(self) -> Bulk {
  (guide, spool) = (@second?.guide else 0, @second?.spool else 0)
  (
    @second is not none,
    @first.guide + @first.spool + guide + spool,
    @first.guide,
    @first.spool,
    guide,
  )
}

pub Train is Shown {
  fn text(self) -> Text {
    var text = if @fixed is some(fixed) { "{fixed},{@first}" } else { "{@first}" }
    if @second is some(second) { text.add(",{second}") }
    text
  }
}

pub Train is FromText {
  misfit = "has to be one to three pairs of tooth counts, as in 55:21 or 51:12,59:13. "
    + "The larger of each comes first, and those can't multiply to more than 1000000"

  fn read(text: Str) -> Train? {
    var stages = List<Gears>()
    for stage in text.split(',') { stages.push(try Gears.read(stage)) }
    match stages {
      [first] => checked(none, first, none)
      [first, second] => checked(none, first, second)
      [fixed, first, second] => checked(fixed, first, second)
      else => none
    }
  }
}

fn checked(fixed: Gears?, first: Gears, second: Gears?) -> Train? {
  if guide_product(fixed, first, second) > max_count { return none }
  Train { fixed, first, second }
}
