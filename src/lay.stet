// Judges a pair of gears on a real spool.
part proofs/guide

import ./fraction
import ./gears { Arc, Gears, Sweeps, distance, position }

pub type Millimeters = Decimal(3)
pub type Length = Millimeters where 0 <= it <= 1_000_000, "has to be from 0 to 1000000 mm"

// What the designer asks of a ratio.
pub data Design { width: Length, line: Length, clearance: Length, sweeps: Sweeps }
  where 0 < line < width

// The center of the line stops half a thickness short of each flange.
pub fn Design.travel(self) -> Millimeters { @width - @line }

// The spool's angle, this many teeth after a pass begins.
spec fn angle(gears: Gears, pass: Int, teeth: Int) -> Int {
  (pass * gears.guide + teeth) % gears.spool
}

// How far the center of the line is from the near flange, this many teeth into a sweep. It's a
// weighted mean of the two ends, and is multiplied by 2 * guide to keep it whole.
spec fn guide_place(design: Design, gears: Gears, teeth: Int) -> Int {
  near_end = design.line.units
  far_end = 2 * design.width.units - design.line.units
  from_halfway = (2 * teeth - gears.guide).abs()
  near_end * from_halfway + far_end * (gears.guide - from_halfway)
}

// How far apart the guide is at two points of its sweep, on the same scale.
spec fn separation(design: Design, gears: Gears, one: Int, other: Int) -> Int {
  (guide_place(design, gears, one) - guide_place(design, gears, other)).abs()
}

// Whether two points of a sweep are both on the way out, or both on the way back.
spec fn go_the_same_way(gears: Gears, one: Int, other: Int) -> Bool {
  0 <= min(one, other)
    and max(one, other) <= gears.guide
    and (2 * max(one, other) <= gears.guide or 2 * min(one, other) >= gears.guide)
}

// Whether a pass gets across a gap of this many teeth, to lie beside the pass that begins there. If
// the gap is more than half a sweep, it turns back at the flange first.
pub fn lie_side_by_side(gears: Gears, teeth: Arc) -> Bool { 2 * teeth <= gears.guide }

// How far apart two passes lie along the spool, if they're this many teeth apart around it. The
// guide goes there and back in `guide` teeth. This rounds down, so a distance that's less than the
// clearance is never shown as equal to it.
pub fn Design.along_spool(self, gears: Gears, teeth: Arc) -> Millimeters {
  proved require lie_side_by_side(gears, teeth)
  claim 0 <= result <= @travel()
  claim every start in 0..=gears.guide {
    if go_the_same_way(gears, start, start + teeth) {
      result.units == separation(self, gears, start, start + teeth) / (2 * gears.guide)
    }
  }

  Millimeters.units(2 * @travel().units * teeth / gears.guide)
}

// Whether two passes are closer than the clearance, with no rounding.
pub spec fn clash(design: Design, gears: Gears, earlier: Int, later: Int) -> Bool {
  2 * (design.width.units - design.line.units) * distance(gears, earlier, later)
    < design.clearance.units * gears.guide
}

// Whether passes 0 to `last` all keep the clearance from each other.
pub spec fn keeps_clear(design: Design, gears: Gears, last: Int) -> Bool {
  every later in 1..=last {
    every earlier in 0..later { not clash(design, gears, earlier, later) }
  }
}

// Whether two passes are side by side at these points of their sweeps, and inside the clearance.
spec fn crowd(
  design: Design,
  gears: Gears,
  earlier: Int,
  one: Int,
  later: Int,
  other: Int,
) -> Bool {
  go_the_same_way(gears, one, other)
    and angle(gears, earlier, one) == angle(gears, later, other)
    and separation(design, gears, one, other) < 2 * gears.guide * design.clearance.units
}

// A clash is real: at some angle of the spool, the guide lays the two passes too close together.
pub proof fn a_clash_crowds_the_line(design: Design, gears: Gears, earlier: Int, later: Int) {
  require 0 <= earlier < later, clash(design, gears, earlier, later)
  claim any one in 0..=gears.guide {
    any other in 0..=gears.guide { crowd(design, gears, earlier, one, later, other) }
  }

  apart = distance(gears, earlier, later)
  passes_meet(gears, earlier, later)
  prove crowd(design, gears, earlier, apart, later, 0)
    or crowd(design, gears, earlier, 0, later, apart)
}

// With no clash, line is never laid too close to other line that goes the same way, out or back.
// That includes the same pass, a turn later.
pub proof fn clear_line_is_never_crowded(
  design: Design,
  gears: Gears,
  earlier: Int,
  one: Int,
  later: Int,
  other: Int,
) {
  require keeps_clear(design, gears, design.sweeps), 0 <= earlier <= later <= design.sweeps
  require earlier != later or one != other
  claim not crowd(design, gears, earlier, one, later, other)

  if crowd(design, gears, earlier, one, later, other) {
    offsets_differ(gears, earlier, later, one, other)
    moves_steadily(design, gears, one, other)
    if earlier == later {
      is_as_clear(design, gears, 0, 1, (one - other).abs())
    } else {
      is_as_clear(design, gears, earlier, later, (one - other).abs())
    }
  }
}

pub spec fn is_first_clash(design: Design, gears: Gears, found: Sweeps?) -> Bool {
  sweep = found else return keeps_clear(design, gears, design.sweeps)
  sweep <= design.sweeps
    and clash(design, gears, 0, sweep)
    and keeps_clear(design, gears, sweep - 1)
}

// The first of the design's sweeps that lands too close to an earlier pass, which rejects the
// ratio. Only a convergent can be the first, since no other sweep narrows the narrowest gap.
pub fn first_clash(design: Design, gears: Gears) -> Sweeps? {
  claim (result is none) == keeps_clear(design, gears, design.sweeps)
  claim is_first_clash(design, gears, result)

  // Whatever the clearance, short of none at all, an accepted ratio never lays line on itself.
  claim if result is none and design.clearance > 0 {
    every later in 1..=design.sweeps {
      every earlier in 0..later { position(gears, earlier) != position(gears, later) }
    }
  }

  var closest = fraction.first(gears)
  loop {
    invariant closest.gears == gears and closest.now.sweeps <= design.sweeps
    invariant keeps_clear(design, gears, closest.now.sweeps - 1)

    proof fraction.reaches_its_miss(closest)
    if design.along_spool(gears, closest.now.miss) < design.clearance { return closest.now.sweeps }
    next = try closest.next()
    proof fraction.none_closer_before(next)
    if next.now.sweeps > design.sweeps { return none }
    closest = next
  }
}
