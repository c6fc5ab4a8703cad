// Why the gaps that `after` works out are the real ones: the three-distance theorem.
part of gaps

// A later pass that lands `miss` teeth from the start, after about `turns` turns.
spec data Step { sweeps: Int, turns: Int, miss: Int }

// Whether these are pass 0's neighbors: `up` on it or ahead of it, and `down` behind it.
spec fn are_neighbors(gears: Gears, sweeps: Int, up: Step, down: Step) -> Bool {
  1 <= up.sweeps <= sweeps
    and 1 <= down.sweeps <= sweeps
    and sweeps < up.sweeps + down.sweeps
    and up.miss >= 0
    and down.miss >= 1
    and up.sweeps * gears.guide - up.turns * gears.spool == up.miss
    and down.turns * gears.spool - down.sweeps * gears.guide == down.miss
    and up.sweeps * down.turns - down.sweeps * up.turns == 1
}

// The next pass around the spool is `up` later, or else `down` earlier, or else both.
spec fn predicted_gap(sweeps: Int, up: Step, down: Step, pass: Int) -> Int {
  if pass + up.sweeps <= sweeps { return up.miss }
  if pass >= down.sweeps { down.miss } else { up.miss + down.miss }
}

// How many of the passes before `end` have a gap of this size.
spec fn predicted_count(sweeps: Int, up: Step, down: Step, end: Int, teeth: Int) -> Int {
  ups = min(end, sweeps + 1 - up.sweeps)
  downs = max(end - down.sweeps, 0)
  (if teeth == up.miss { ups } else { 0 })
    + (if teeth == down.miss { downs } else { 0 })
    + (if teeth == up.miss + down.miss { end - ups - downs } else { 0 })
}

// The whole turns to take from the sweeps between two passes, to leave how far ahead one is.
spec fn turns_between(gears: Gears, from: Int, to: Int) -> Int {
  turns = to * gears.guide / gears.spool - from * gears.guide / gears.spool
  if ahead(gears, from, to) == position(gears, to) - position(gears, from) {
    turns
  } else {
    turns - 1
  }
}

proof fn ahead_by_turns(gears: Gears, from: Int, to: Int) {
  require from >= 0, to >= 0
  claim ahead(gears, from, to)
    == (to - from) * gears.guide - turns_between(gears, from, to) * gears.spool
  claim if to > from {
    0 <= ahead(gears, from, to) < gears.spool
  } else {
    0 < ahead(gears, from, to) <= gears.spool
  }
}

// Only one number of turns leaves a distance in that range.
proof fn ahead_is(gears: Gears, from: Int, to: Int, turns: Int, teeth: Int) {
  require from >= 0, to >= 0
  require teeth == (to - from) * gears.guide - turns * gears.spool
  require if to > from { 0 <= teeth < gears.spool } else { 0 < teeth <= gears.spool }
  claim ahead(gears, from, to) == teeth

  ahead_by_turns(gears, from, to)
}

// The way from one pass to another is a whole number of ups and of downs. Going both the same way
// in time would take more sweeps than there are, so their misses add up and can't cancel.
proof fn none_is_nearer(gears: Gears, sweeps: Int, up: Step, down: Step, pass: Int, other: Int) {
  require are_neighbors(gears, sweeps, up, down), 0 <= pass <= sweeps, 0 <= other <= sweeps
  claim ahead(gears, pass, other) >= predicted_gap(sweeps, up, down, pass)

  (ups, downs) = in_steps(up, down, other - pass, turns_between(gears, pass, other))
  steps_reach_the_gap(sweeps, up, down, pass, ups, downs)
}

spec fn in_steps(up: Step, down: Step, sweeps: Int, turns: Int) -> (Int, Int) {
  (sweeps * down.turns - turns * down.sweeps, sweeps * up.turns - turns * up.sweeps)
}

proof fn steps_reach_the_gap(sweeps: Int, up: Step, down: Step, pass: Int, ups: Int, downs: Int) {
  spec later = ups * up.sweeps - downs * down.sweeps
  spec teeth = ups * up.miss + downs * down.miss

  require up.sweeps >= 1, down.sweeps >= 1, sweeps < up.sweeps + down.sweeps
  require up.miss >= 0, down.miss >= 1
  require 0 <= pass <= sweeps, 0 <= pass + later <= sweeps
  require teeth > 0 or (teeth == 0 and later > 0)

  claim teeth >= predicted_gap(sweeps, up, down, pass)

  // With opposite signs, the other pass would be before the first or after the last.
  prove ups >= 0 and downs >= 0
}

proof fn gap_is_predicted(gears: Gears, sweeps: Int, up: Step, down: Step, pass: Int) {
  require are_neighbors(gears, sweeps, up, down), 0 <= pass <= sweeps
  claim gap_after(gears, sweeps, pass) == predicted_gap(sweeps, up, down, pass)

  prove every other in 0..=sweeps {
    ahead(gears, pass, other) >= predicted_gap(sweeps, up, down, pass)
  } by {
    none_is_nearer(gears, sweeps, up, down, pass, other)
  }

  prove up.sweeps * down.miss + down.sweeps * up.miss == gears.spool

  if pass + up.sweeps <= sweeps {
    ahead_is(gears, pass, pass + up.sweeps, up.turns, up.miss)
  } else if pass >= down.sweeps {
    ahead_is(gears, pass, pass - down.sweeps, -down.turns, down.miss)
  } else {
    ahead_is(
      gears,
      pass,
      pass + up.sweeps - down.sweeps,
      up.turns - down.turns,
      up.miss + down.miss,
    )
  }
}

proof fn count_is_predicted(gears: Gears, sweeps: Int, up: Step, down: Step, end: Int, teeth: Int) {
  require are_neighbors(gears, sweeps, up, down), 0 <= end <= sweeps + 1
  claim range_list(0, end).count(pass => gap_after(gears, sweeps, pass) == teeth)
    == predicted_count(sweeps, up, down, end, teeth)

  if end > 0 {
    count_is_predicted(gears, sweeps, up, down, end - 1, teeth)
    gap_is_predicted(gears, sweeps, up, down, end - 1)
  }
}

// The convergent before `closest`, moved on by `closest` this many times.
spec fn moved(closest: Convergent, moves: Int) -> Step {
  Step {
    sweeps: closest.prior.sweeps + moves * closest.now.sweeps,
    turns: closest.prior.turns + moves * closest.now.turns,
    miss: closest.prior.miss - moves * closest.now.miss,
  }
}

// Pass 0's neighbors, the one that's ahead of it first.
spec fn neighbors(closest: Convergent, sweeps: Int) -> (Step, Step) {
  near = Step { sweeps: closest.now.sweeps, turns: closest.now.turns, miss: closest.now.miss }
  far = moved(closest, (sweeps - closest.prior.sweeps) / near.sweeps)
  if closest.side == 1 { return (near, far) }
  if near.miss > 0 { return (far, near) }

  // An exact repeat counts as ahead, and so does `far`. Its mirror image is as far behind.
  moves = (sweeps + closest.prior.sweeps) / near.sweeps
  mirrored = Step {
    sweeps: moves * near.sweeps - closest.prior.sweeps,
    turns: moves * near.turns - closest.prior.turns,
    miss: closest.prior.miss,
  }

  (near, mirrored)
}

proof fn finds_the_neighbors(closest: Convergent, sweeps: Int) {
  spec far = moved(closest, (sweeps - closest.prior.sweeps) / closest.now.sweeps)

  require closest.now.sweeps <= sweeps, far.miss >= closest.now.miss

  claim are_neighbors(
    closest.gears,
    sweeps,
    neighbors(closest, sweeps).0,
    neighbors(closest, sweeps).1,
  )
}

// How many gaps of this size there are, if pass 0's neighbors are these.
spec fn count_between(sweeps: Int, near: Approach, far: Neighbor, teeth: Int) -> Int {
  (if teeth == near.miss { sweeps + 1 - near.sweeps } else { 0 })
    + (if teeth == far.miss { sweeps + 1 - far.sweeps } else { 0 })
    + (if teeth == near.miss + far.miss { near.sweeps + far.sweeps - sweeps - 1 } else { 0 })
}

proof fn three_distances(closest: Convergent, sweeps: Int, far: Neighbor) {
  spec expected = moved(closest, (sweeps - closest.prior.sweeps) / closest.now.sweeps)

  require closest.now.sweeps <= sweeps, far.miss >= closest.now.miss
  require far.sweeps == expected.sweeps, far.miss == expected.miss

  claim every teeth: Int {
    gaps_of_size(closest.gears, sweeps, teeth) == count_between(sweeps, closest.now, far, teeth)
  } by {
    (up, down) = neighbors(closest, sweeps)
    finds_the_neighbors(closest, sweeps)
    count_is_predicted(closest.gears, sweeps, up, down, sweeps + 1, teeth)
  }
}

proof fn is_counted(gears: Gears, sweeps: Int, pass: Int) {
  require 0 <= pass <= sweeps
  claim gaps_of_size(gears, sweeps, gap_after(gears, sweeps, pass)) >= 1

  prove range_list(0, sweeps + 1)[pass] == pass
}
