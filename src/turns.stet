// How many turns the spool should make in a sweep.
import ./gears { Gears, number_limit, same_ratio }

pub type Turns = Decimal(3)

// Either end of --turns.
pub type RangeEnd = Turns where 1 <= it <= number_limit

pub data TurnsRange { low: RangeEnd, high: RangeEnd } where low <= high

// Compares the exact ratio, and not the one that's printed.
pub fn TurnsRange.has(self, gears: Gears) -> Bool {
  // Rounded down to a thousandth it reaches the low end, and rounded up it doesn't pass the high.
  claim result
    == (1000 * gears.guide / gears.spool >= @low.units
      and (1000 * gears.guide).ceil_div(gears.spool) <= @high.units)

  @low.units * gears.spool <= 1000 * gears.guide <= @high.units * gears.spool
}

pub proof fn range_goes_by_ratio(range: TurnsRange, one: Gears, other: Gears) {
  require same_ratio(one, other), range.has(one)
  claim range.has(other)

  // It reaches the low end, with both sides scaled by the first spool.
  prove range.low.units * other.spool * one.spool <= 1000 * other.guide * one.spool

  // Nor does it pass the high end.
  prove 1000 * other.guide * one.spool <= range.high.units * other.spool * one.spool
}

pub TurnsRange is Shown {
  fn text(self) -> Text { "{@low}-{@high}" }
}

pub TurnsRange is FromText {
  misfit = "has to be two numbers from 1 to 1000000 with at most 3 decimal places, "
    + "the lower first, as in 18-20.5"

  fn read(text: Str) -> TurnsRange? {
    (before, after) = text.cut('-')
    low = try read_end(before)
    high = try read_end(try after)
    if low > high { return none }
    TurnsRange { low, high }
  }
}

fn read_end(text: Str) -> RangeEnd? { RangeEnd.of(try Turns.read(text.trim())) }
