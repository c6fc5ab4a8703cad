// Why the lowest evenness comes at a convergent.
part of gaps

// Two passes are as far apart as the two that come a sweep later.
proof fn ahead_shifts(gears: Gears, from: Int, to: Int) {
  require from >= 0, to >= 0
  claim ahead(gears, from + 1, to + 1) == ahead(gears, from, to)

  ahead_is(gears, from + 1, to + 1, turns_between(gears, from, to), ahead(gears, from, to))
}

// A new pass can only split a gap, and its own is no wider than the last new pass's was.
proof fn no_gap_widens(gears: Gears, sweeps: Int) {
  require sweeps >= 0
  claim widest(gears, sweeps + 1) <= widest(gears, sweeps)

  prove every other in 0..=sweeps {
    gap_after(gears, sweeps + 1, sweeps + 1) <= ahead(gears, sweeps, other)
  } by {
    ahead_shifts(gears, sweeps, other)
  }
}

proof fn widest_shrinks(gears: Gears, earlier: Int, later: Int) {
  require 0 <= earlier <= later
  claim widest(gears, later) <= widest(gears, earlier)
  decreases later

  if earlier < later {
    widest_shrinks(gears, earlier, later - 1)
    no_gap_widens(gears, later - 1)
  }
}

// The narrowest gap is no wider than the distance from the start to the last pass.
proof fn narrowest_at_most(gears: Gears, sweeps: Int) {
  require sweeps >= 1
  claim narrowest(gears, sweeps) <= distance(gears, 0, sweeps)

  // The shorter way round starts from one of the two.
  prove gap_after(gears, sweeps, sweeps) <= ahead(gears, sweeps, 0)
  prove gap_after(gears, sweeps, 0) <= ahead(gears, 0, sweeps)
}

proof fn narrowest_at_least(gears: Gears, sweeps: Int, teeth: Int) {
  require sweeps >= 0, teeth <= gears.spool
  require every later in 1..=sweeps {
    every earlier in 0..later { distance(gears, earlier, later) >= teeth }
  }

  claim narrowest(gears, sweeps) >= teeth

  prove every pass in 0..=sweeps { gap_after(gears, sweeps, pass) >= teeth }
}

// From a convergent until the next, the evenness is never lower than it was at first.
proof fn no_less_even(convergent: Convergent, sweeps: Int) {
  spec gears = convergent.gears

  require convergent.now.sweeps <= sweeps
  require convergent.now.miss == 0 or every later in 1..=sweeps {
    every earlier in 0..later { distance(gears, earlier, later) >= convergent.now.miss }
  }

  claim real_evenness(gears, sweeps) >= real_evenness(gears, convergent.now.sweeps)

  fraction.reaches_its_miss(convergent)
  narrowest_at_most(gears, convergent.now.sweeps)
  narrowest_at_least(gears, sweeps, convergent.now.miss)
  widest_shrinks(gears, convergent.now.sweeps, sweeps)
}

proof fn lowest_stays(convergent: Convergent, sweeps: Int) {
  spec gears = convergent.gears

  require convergent.now.sweeps <= sweeps
  require convergent.now.miss == 0 or every later in 1..=sweeps {
    every earlier in 0..later { distance(gears, earlier, later) >= convergent.now.miss }
  }

  claim lowest_evenness(gears, sweeps) == lowest_evenness(gears, convergent.now.sweeps)

  if convergent.now.sweeps < sweeps {
    lowest_stays(convergent, sweeps - 1)
    no_less_even(convergent, sweeps)
  }
}

// Gears that make the same ratio leave the same gaps, as shares of a turn.
pub proof fn lowest_evenness_scales(one: Gears, other: Gears, sweeps: Int) {
  require same_ratio(one, other), sweeps >= 1
  claim lowest_evenness(one, sweeps) == lowest_evenness(other, sweeps)

  extremes_scale(one, other, sweeps, sweeps)
  share_scales(
    narrowest(one, sweeps),
    widest(one, sweeps),
    one.spool,
    narrowest(other, sweeps),
    widest(other, sweeps),
    other.spool,
  )
  if sweeps > 1 { lowest_evenness_scales(one, other, sweeps - 1) }
}

proof fn share_scales(
  part: Int,
  whole: Int,
  turn: Int,
  new_part: Int,
  new_whole: Int,
  new_turn: Int,
) {
  require part >= 0, new_part >= 0, whole >= 1, new_whole >= 1, turn >= 1, new_turn >= 1
  require part * new_turn == new_part * turn, whole * new_turn == new_whole * turn
  claim 1000 * part / whole == 1000 * new_part / new_whole

  quotients_agree(1000 * part, whole, 1000 * new_part, new_whole)
}

proof fn extremes_scale(one: Gears, other: Gears, sweeps: Int, last: Int) {
  require same_ratio(one, other), 0 <= last <= sweeps
  claim extremes(one, sweeps, last).0 * other.spool == extremes(other, sweeps, last).0 * one.spool
  claim extremes(one, sweeps, last).1 * other.spool == extremes(other, sweeps, last).1 * one.spool

  gap_scales(one, other, sweeps, last)
  if last > 0 { extremes_scale(one, other, sweeps, last - 1) }
}

proof fn gap_scales(one: Gears, other: Gears, sweeps: Int, pass: Int) {
  require same_ratio(one, other), sweeps >= 0, pass >= 0
  claim gap_after(one, sweeps, pass) * other.spool == gap_after(other, sweeps, pass) * one.spool

  position_scales(one, other, pass)
  prove ahead(one, pass, sweeps) * other.spool == ahead(other, pass, sweeps) * one.spool
  if sweeps > 0 { gap_scales(one, other, sweeps - 1, pass) }
}
