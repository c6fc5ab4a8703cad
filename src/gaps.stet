// The gaps between neighboring passes. However many passes there are, the gaps have at most three
// sizes (the three-distance theorem), and one convergent gives them all.
part proofs/evenness, proofs/three_distances

import ./fraction { Approach, Convergent, SweepsMade }
import ./gears {
  Arc, Gears, Sweeps, distance, position, position_scales, quotients_agree, same_ratio,
}

// A size of gap, and how many times it occurs around the spool.
pub data Gap { teeth: Arc, times: Int }

data Neighbor { sweeps: SweepsMade, miss: Arc }

// How far it is forward around the spool from one pass to another. Passes that land on the same
// tooth lie in the order that they were laid, and a pass is a whole turn from itself.
spec fn ahead(gears: Gears, from: Int, to: Int) -> Int {
  apart = position(gears, to) - position(gears, from)
  if apart > 0 or (apart == 0 and to > from) { apart } else { apart + gears.spool }
}

// The real gap from a pass to its neighbor, which is the nearest of passes 0 to `sweeps` ahead.
pub spec fn gap_after(gears: Gears, sweeps: Int, pass: Int) -> Int {
  opaque

  claim every other in 0..=sweeps { result <= ahead(gears, pass, other) }
  claim sweeps < 0 or any other in 0..=sweeps { result == ahead(gears, pass, other) }

  if sweeps <= 0 { return ahead(gears, pass, 0) }
  min(gap_after(gears, sweeps - 1, pass), ahead(gears, pass, sweeps))
}

// How many of the real gaps have this size.
pub spec fn gaps_of_size(gears: Gears, sweeps: Int, teeth: Int) -> Int {
  range_list(0, sweeps + 1).count(pass => gap_after(gears, sweeps, pass) == teeth)
}

// The narrowest and the widest of the real gaps that follow passes 0 to `last`.
spec fn extremes(gears: Gears, sweeps: Int, last: Int) -> (Int, Int) {
  opaque

  claim every pass in 0..=last { result.0 <= gap_after(gears, sweeps, pass) <= result.1 }
  claim last < 0 or any pass in 0..=last { result.0 == gap_after(gears, sweeps, pass) }
  claim last < 0 or any pass in 0..=last { result.1 == gap_after(gears, sweeps, pass) }

  gap = gap_after(gears, sweeps, last)
  if last <= 0 { return (gap, gap) }
  (least, most) = extremes(gears, sweeps, last - 1)
  (min(least, gap), max(most, gap))
}

pub spec fn narrowest(gears: Gears, sweeps: Int) -> Int {
  claim sweeps < 0 or 0 <= result <= gears.spool

  extremes(gears, sweeps, sweeps).0
}

spec fn widest(gears: Gears, sweeps: Int) -> Int {
  claim sweeps < 0 or result >= gap_after(gears, sweeps, sweeps) >= 1

  extremes(gears, sweeps, sweeps).1
}

// The gaps between passes 0 to `sweeps`, narrowest first. A pass that lands on another leaves a
// gap of 0.
pub fn after(gears: Gears, sweeps: Sweeps) -> List<Gap> {
  claim result.sum(gap => gap.teeth * gap.times) == gears.spool
  claim result.sum(gap => gap.times) == sweeps + 1
  claim 1 <= result.size <= 3 and every gap in result { gap.times >= 1 }
  claim every at in 1..result.size { result[at - 1].teeth < result[at].teeth }

  // These are the real gaps, and all of them.
  claim every gap in result { gap.times == gaps_of_size(gears, sweeps, gap.teeth) }
  claim every pass in 0..=sweeps {
    any gap in result { gap.teeth == gap_after(gears, sweeps, pass) }
  } by {
    is_counted(gears, sweeps, pass)
  }

  claim result[0].teeth == narrowest(gears, sweeps)
  claim result[result.size - 1].teeth == widest(gears, sweeps)

  // The narrowest gap is the distance between the two closest passes.
  claim any pass in 1..=sweeps { distance(gears, 0, pass) == result[0].teeth }
  claim every later in 1..=sweeps {
    every earlier in 0..later { distance(gears, earlier, later) >= result[0].teeth }
  }

  closest = fraction.closest_within(gears, sweeps)
  near = closest.now
  far = far_neighbor(closest, sweeps)
  proof three_distances(closest, sweeps, far)

  // The gaps on either side of pass 0 recur beside later passes. The rest are as wide as both.
  passes = sweeps + 1
  tidied(
    Gap { teeth: near.miss, times: passes - near.sweeps },
    Gap { teeth: far.miss, times: passes - far.sweeps },
    Gap { teeth: near.miss + far.miss, times: near.sweeps + far.sweeps - passes },
  )
}

// The distance between the two closest of passes 0 to `sweeps`.
pub fn closest_passes(gears: Gears, sweeps: Sweeps) -> Arc {
  claim result == narrowest(gears, sweeps)

  after(gears, sweeps)[0].teeth
}

// Pass 0 has the closest pass on one side, and this is its neighbor on the other. That neighbor
// moves in by the closest pass's miss, each time that as many sweeps go by again.
fn far_neighbor(closest: Convergent, sweeps: Sweeps) -> Neighbor {
  proved require closest.now.sweeps <= sweeps
  proved require if closest.next() is some(next) { sweeps < next.now.sweeps }
  claim result.sweeps <= sweeps < result.sweeps + closest.now.sweeps
  claim result.miss >= closest.now.miss
  claim closest.now.sweeps * result.miss + result.sweeps * closest.now.miss == closest.gears.spool

  moves = (sweeps - closest.prior.sweeps) / closest.now.sweeps
  Neighbor {
    sweeps: closest.prior.sweeps + moves * closest.now.sweeps,
    miss: closest.prior.miss - moves * closest.now.miss,
  }
}

// Joins gaps of the same size, and leaves out the widest if there are none of it.
fn tidied(narrow: Gap, middle: Gap, wide: Gap) -> List<Gap> {
  proved require narrow.times >= 1 and middle.times >= 1 and wide.times >= 0
  proved require narrow.teeth <= middle.teeth <= wide.teeth
  claim result.sum(gap => gap.teeth * gap.times)
    == narrow.teeth * narrow.times + middle.teeth * middle.times + wide.teeth * wide.times
  claim result.sum(gap => gap.times) == narrow.times + middle.times + wide.times
  claim 1 <= result.size <= 3 and result[0].teeth == narrow.teeth
  claim every gap in result { gap.times >= 1 }
  claim every at in 1..result.size { result[at - 1].teeth < result[at].teeth }

  var gaps: List<Gap> = [narrow]
  add(edit gaps, middle)
  add(edit gaps, wide)
  gaps
}

fn add(edit gaps: List<Gap>, gap: Gap) {
  if gap.times == 0 { return }
  edit widest = gaps[gaps.size - 1]
  if widest.teeth == gap.teeth { widest.times += gap.times } else { gaps.push(gap) }
}

// 100 means that all the gaps are the same size.
pub type Percent = Decimal(1)

// The narrowest real gap in thousandths of the widest, rounded down.
pub spec fn real_evenness(gears: Gears, sweeps: Int) -> Int {
  if sweeps < 0 { 0 } else { 1000 * narrowest(gears, sweeps) / widest(gears, sweeps) }
}

// The least that it is after any sweep up to this one.
pub spec fn lowest_evenness(gears: Gears, sweeps: Int) -> Int {
  claim sweeps < 1 or result <= real_evenness(gears, sweeps)
  claim 0 <= result <= 1000

  if sweeps <= 1 { return real_evenness(gears, 1) }
  min(lowest_evenness(gears, sweeps - 1), real_evenness(gears, sweeps))
}

// The narrowest gap as a share of the widest, rounded down.
pub fn evenness(gaps: [Gap]) -> Percent {
  Percent.units(1000 * gaps[0].teeth / gaps[gaps.size - 1].teeth)
}

// The lowest evenness after any sweep up to this one. Between two convergents the narrowest gap
// stays as it is and the widest can only shrink, so the lowest comes at a convergent.
pub fn worst_evenness(gears: Gears, sweeps: Sweeps) -> Percent {
  claim result.units == lowest_evenness(gears, sweeps)

  var convergent = fraction.first(gears), worst = evenness(after(gears, 1))
  while convergent.next() is some(next) and next.now.sweeps <= sweeps {
    invariant convergent.gears == gears and convergent.now.sweeps <= sweeps
    invariant worst.units == lowest_evenness(gears, convergent.now.sweeps)

    proof fraction.none_closer_before(next)
    if convergent.now.sweeps < next.now.sweeps {
      proof lowest_stays(convergent, next.now.sweeps - 1)
    }

    convergent = next
    worst = min(worst, evenness(after(gears, next.now.sweeps)))
  }

  if convergent.next() is some(next) {
    proof fraction.none_closer_before(next)
  }

  proof lowest_stays(convergent, sweeps)
  worst
}
