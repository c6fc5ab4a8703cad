// One to three pairs of gears in a row, which lay line as a single pair would.
import ./gears { Gears, Stage, max_count }

// The stages, in order. A search chooses `first` and `second`, after any that the reel already has.
pub data Gearing { fixed: Stage? = none, first: Stage, second: Stage? = none }

// Gearing that can be judged. The rules are about the whole, so a stage can be either way round.
pub type Train = Gearing
  where it.guide_product() >= it.spool_product(), "makes less than one turn a sweep",
    it.guide_product() <= max_count, "has guide counts that multiply to more than 1000000"

fn Gearing.guide_product(self) -> Int {
  (@fixed?.guide else 1) * @first.guide * (@second?.guide else 1)
}

fn Gearing.spool_product(self) -> Int {
  (@fixed?.spool else 1) * @first.spool * (@second?.spool else 1)
}

// The one pair that the train is judged as. It isn't reduced, so gaps are counted in its teeth.
pub fn Train.overall(self) -> Gears { Stage { guide: @guide_product(), spool: @spool_product() } }

// The tooth counts, as they're read from left to right.
spec fn Train.counts(self) -> [Int] {
  pair_counts(@fixed) + pair_counts(@first) + pair_counts(@second)
}

spec fn pair_counts(stage: Stage?) -> [Int] {
  pair = stage else return []
  [Int(pair.guide), Int(pair.spool)]
}

// Fewer stages, then fewer teeth in all, then smaller counts from left to right.
pub spec fn is_simpler(one: Train, other: Train) -> Bool {
  (ones, others) = (one.counts(), other.counts())
  if ones.size != others.size { return ones.size < others.size }
  if ones.sum() != others.sum() { return ones.sum() < others.sum() }
  any at in 0..ones.size {
    ones[at] < others[at] and every before in 0..at { ones[before] == others[before] }
  }
}

pub proof fn simpler_has_less_bulk(one: Train, other: Train) {
  require one.fixed == other.fixed
  claim if is_simpler(one, other) { one.bulk() < other.bulk() }
}

pub type Bulk = (Bool, Int, Int, Int, Int)

// Of two trains from one search that make the same ratio, the one with the lower bulk is shown.
// They have the same fixed stage, so that's left out.
pub fn Train.bulk(self) -> Bulk {
  (guide, spool) = (@second?.guide else 0, @second?.spool else 0)
  (
    @second is not none,
    @first.guide + @first.spool + guide + spool,
    @first.guide,
    @first.spool,
    guide,
  )
}

pub Gearing is Shown {
  fn text(self) -> Text {
    var text = if @fixed is some(fixed) { "{fixed},{@first}" } else { "{@first}" }
    if @second is some(second) { text.add(",{second}") }
    text
  }
}

pub Gearing is FromText {
  misfit =
    "has to be one to three pairs of tooth counts from 1 to 1000000, as in 55:21 or 51:12,59:13"

  fn read(text: Str) -> Gearing? {
    var stages = List<Stage>()
    for stage in text.split(',') { stages.push(try Stage.read(stage)) }
    match stages {
      [first] => Gearing { first }
      [first, second] => Gearing { first, second }
      [fixed, first, second] => Gearing { fixed, first, second }
      else => none
    }
  }
}
