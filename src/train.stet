// One to three pairs of gears in a row, which lay line as a single pair would.
import ./gears { Gears, Stage, number_limit }

// The stages, in order. It doesn't record which were fixed and which were chosen, so a train has
// the same value whether it's read or found.
pub data Gearing { first: Stage, second: Stage? = none, third: Stage? = none }
  where second is not none or third is none

// Gearing that can be judged. The rules are about the whole, so a stage can be either way round.
pub type Train = Gearing
  where it.guide_product() >= it.spool_product(), "makes less than one turn a sweep",
    it.guide_product() <= number_limit, "has guide counts that multiply to more than 1000000"

fn Gearing.guide_product(self) -> Int {
  @first.guide * (@second?.guide else 1) * (@third?.guide else 1)
}

fn Gearing.spool_product(self) -> Int {
  @first.spool * (@second?.spool else 1) * (@third?.spool else 1)
}

// The one pair that the train is judged as. It isn't reduced, so gaps are counted in its teeth.
pub fn Train.overall(self) -> Gears { Stage { guide: @guide_product(), spool: @spool_product() } }

// The tooth counts, as they're read from left to right.
spec fn Train.counts(self) -> [Int] {
  pair_counts(@first) + pair_counts(@second) + pair_counts(@third)
}

spec fn pair_counts(stage: Stage?) -> [Int] {
  pair = stage else return []
  [Int(pair.guide), Int(pair.spool)]
}

// Fewer stages, then fewer teeth in all, then smaller counts from left to right.
pub spec fn is_simpler(one: Train, other: Train) -> Bool {
  (ones, others) = (one.counts(), other.counts())
  if ones.size != others.size { return ones.size < others.size }
  if ones.sum() != others.sum() { return ones.sum() < others.sum() }
  any at in 0..ones.size {
    ones[at] < others[at] and every before in 0..at { ones[before] == others[before] }
  }
}

pub proof fn simpler_has_less_bulk(one: Train, other: Train) {
  claim if is_simpler(one, other) { one.bulk() < other.bulk() }
}

// The number of stages, the teeth in all, and then each stage's counts. A long list sorts millions
// of these, so they're kept small.
pub type Bulk = (u32, u32, (u32, u32), (u32, u32), (u32, u32))

// Of two trains that make the same ratio, the one with the lower bulk is shown. `is_simpler` states
// that order separately, so that a slip here can't change the claims too.
pub fn Train.bulk(self) -> Bulk {
  (first, second, third) = (bulk_of(@first), bulk_of(@second), bulk_of(@third))
  stages = 1 + u32(@second is not none) + u32(@third is not none)
  teeth = first.0 + first.1 + second.0 + second.1 + third.0 + third.1
  (stages, teeth, first, second, third)
}

fn bulk_of(stage: Stage?) -> (u32, u32) { (u32(stage?.guide else 0), u32(stage?.spool else 0)) }

pub Gearing is Shown {
  fn text(self) -> Text {
    var text = "{@first}"
    if @second is some(second) { text.add(",{second}") }
    if @third is some(third) { text.add(",{third}") }
    text
  }
}

pub Gearing is FromText {
  misfit =
    "has to be one to three pairs of tooth counts from 1 to 1000000, as in 55:21 or 51:12,59:13"

  fn read(text: Str) -> Gearing? {
    var stages = List<Stage>()
    for stage in text.split(',') { stages.push(try Stage.read(stage)) }
    match stages {
      [first] => Gearing { first }
      [first, second] => Gearing { first, second }
      [first, second, third] => Gearing { first, second, third }
      else => none
    }
  }
}
