// Judges a pair of gears on a real spool.
import ./fraction { Count }
import ./gears { Gears, Sweeps, distance, position }

pub type Millimeters = Decimal(3)
pub type Length = Millimeters where 0 <= it <= 1_000_000, "has to be from 0 to 1000000 mm"

// What the designer asks of a ratio.
pub data Design { width: Length, line: Length, clearance: Length, sweeps: Sweeps }
  where 0 < line < width

// The center of the line stops half a thickness short of each flange.
pub fn Design.travel(self) -> Millimeters { @width - @line }

// How far apart two passes lie along the spool, if they're this many teeth apart around it. The
// guide goes there and back in `guide` teeth. This rounds down, so a distance that's less than the
// clearance is never shown as equal to it.
pub fn Design.along_spool(self, gears: Gears, teeth: Count) -> Millimeters {
  Millimeters.units(2 * @travel().units * teeth / gears.guide)
}

// Whether two passes are closer than the clearance, with no rounding.
pub spec fn clash(design: Design, gears: Gears, earlier: Int, later: Int) -> Bool {
  2 * (design.width.units - design.line.units) * distance(gears, earlier, later)
    < design.clearance.units * gears.guide
}

// Whether passes 0 to `last` all keep the clearance from each other.
pub spec fn keeps_clear(design: Design, gears: Gears, last: Int) -> Bool {
  every later in 1..=last {
    every earlier in 0..later { not clash(design, gears, earlier, later) }
  }
}

// The first of the design's sweeps that lands too close to an earlier pass, which rejects the
// ratio. Only a convergent can be the first, since no other sweep narrows the narrowest gap.
pub fn first_clash(design: Design, gears: Gears) -> Sweeps? {
  claim (result is none) == keeps_clear(design, gears, design.sweeps)
  claim if result is some(sweep) {
    sweep <= design.sweeps
      and clash(design, gears, 0, sweep)
      and keeps_clear(design, gears, sweep - 1)
  }

  // Whatever the clearance, short of none at all, an accepted ratio never lays line on itself.
  claim if result is none and design.clearance > 0 {
    every later in 1..=design.sweeps {
      every earlier in 0..later { position(gears, earlier) != position(gears, later) }
    }
  }

  var closest = fraction.first(gears)
  loop {
    invariant closest.gears == gears and closest.now.sweeps <= design.sweeps
    invariant keeps_clear(design, gears, closest.now.sweeps - 1)

    proof fraction.reaches_its_miss(closest)
    if design.along_spool(gears, closest.now.miss) < design.clearance { return closest.now.sweeps }
    next = try closest.next()
    proof fraction.none_closer_before(next)
    if next.now.sweeps > design.sweeps { return none }
    closest = next
  }
}
