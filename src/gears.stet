// Pairs of gears, and where they lay the line. A train has up to three pairs (see train.stet), but
// lays line as one pair would, so the geometry here and in the other modules is about one.
//
// Positions around the spool are counted in teeth of the spool's gear, so they are whole numbers,
// and one full turn is `spool` teeth.

// The limit on tooth counts, sweeps and turns. With it, a product of three of them fits in an Int.
pub const number_limit = 1_000_000

pub type Teeth = Int where 1 <= it <= number_limit
pub type Sweeps = Int where 1 <= it <= number_limit, "has to be from 1 to 1000000"

// A distance around the spool, in teeth of its gear.
pub type Arc = Int where 0 <= it <= number_limit

// Two gears of a train. If the guide's is the smaller, the stage speeds the guide up.
pub data Stage { guide: Teeth, spool: Teeth }

// A pair that could drive the guide by itself, as a fixed stage could, or the one pair that a whole
// train is judged as. The spool turns guide / spool times while the guide sweeps there and back.
pub type Gears = Stage where it.guide >= it.spool, "makes less than one turn a sweep"

// Where the line is after this many sweeps. That's where the pass with this number begins.
pub spec fn position(gears: Gears, pass: Int) -> Int { (pass * gears.guide) % gears.spool }

// How far apart two passes are, by the shorter way around the spool.
pub spec fn distance(gears: Gears, first: Int, second: Int) -> Int {
  apart = (position(gears, first) - position(gears, second)).abs()
  min(apart, gears.spool - apart)
}

pub spec fn same_ratio(one: Gears, other: Gears) -> Bool {
  one.guide * other.spool == other.guide * one.spool
}

// Gears that make the same ratio lay each pass at the same share of a turn.
pub proof fn position_scales(one: Gears, other: Gears, pass: Int) {
  require same_ratio(one, other), pass >= 0
  claim position(one, pass) * other.spool == position(other, pass) * one.spool

  quotients_agree(pass * one.guide, one.spool, pass * other.guide, other.spool)
}

// Equal fractions round down to the same number.
pub proof fn quotients_agree(top: Int, bottom: Int, other_top: Int, other_bottom: Int) {
  require top >= 0, other_top >= 0, bottom >= 1, other_bottom >= 1
  require top * other_bottom == other_top * bottom
  claim top / bottom == other_top / other_bottom

  rest = other_top - top / bottom * other_bottom
  prove rest * bottom == top % bottom * other_bottom
}

pub Stage is Shown {
  fn text(self) -> Text { "{@guide}:{@spool}" }
}

pub Stage is FromText {
  misfit = "has to be two tooth counts from 1 to 1000000, as in 55:21"

  fn read(text: Str) -> Stage? {
    (before, after) = text.cut(':')
    guide = try read_teeth(before)
    spool = try read_teeth(try after)
    Stage { guide, spool }
  }
}

pub fn read_teeth(text: Str) -> Teeth? { Teeth.of(try text.trim().parse_digits(10)) }
