import ./gears { Stage, Teeth }
import ./model { FewSweeps, FewTeeth, gears_of }

expect terms(Stage { guide: 415, spool: 93 }) == [4, 2, 6, 7]
expect terms(Stage { guide: 55, spool: 21 }) == [2, 1, 1, 1, 1, 1, 2]
expect terms(Stage { guide: 60, spool: 20 }) == [3]

expect repeat(Stage { guide: 50, spool: 20 }) == Approach { sweeps: 2, turns: 5, miss: 0 }
expect repeat(Stage { guide: 17, spool: 17 }) == Approach { sweeps: 1, turns: 1, miss: 0 }
expect repeat(Stage { guide: 1_000_000, spool: 999_999 }).sweeps == 999_999

expect closest_within(Stage { guide: 355, spool: 113 }, 100).now
  == Approach { sweeps: 7, turns: 22, miss: 1 }

test "the terms fold back into the ratio" (one: Teeth, other: Teeth) {
  gears = Stage { guide: max(one, other), spool: min(one, other) }
  var top = 1, bottom = 0
  for term in reverse terms(gears) { (top, bottom) = (term * top + bottom, top) }
  expect top * gears.spool == bottom * gears.guide
}

test "the repeat is the model's first return" (one: FewTeeth, other: FewTeeth) {
  gears = gears_of(one, other)
  after_start = model.landings(gears, gears.spool)[1..]
  expect after_start.find(0) == repeat(gears).sweeps - 1
}

test "the closest approach is the model's narrowest gap" (
  one: FewTeeth,
  other: FewTeeth,
  sweeps: FewSweeps,
) {
  gears = gears_of(one, other)
  expect closest_within(gears, sweeps).now.miss == model.gaps(gears, sweeps)[0]
}

expect near_repeats(Stage { guide: 55, spool: 21 }).map(near => near.sweeps) == [1, 2, 3, 5, 8]
expect near_repeats(Stage { guide: 55, spool: 21 }).map(near => near.turns) == [3, 5, 8, 13, 21]
expect near_repeats(Stage { guide: 60, spool: 20 }).is_empty()

// Two and a half turns are as near to three, but only two have been made.
expect near_repeats(Stage { guide: 50, spool: 20 }) == [Approach { sweeps: 1, turns: 2, miss: 10 }]

test "a repeat's turns are those that the model counts" (one: FewTeeth, other: FewTeeth) {
  gears = gears_of(one, other)
  for approach in near_repeats(gears) + [repeat(gears)] {
    expect approach.turns == model.nearest_turns(gears, approach.sweeps)
  }
}

test "the near repeats are the sweeps that narrow the model's narrowest gap" (
  one: FewTeeth,
  other: FewTeeth,
) {
  gears = gears_of(one, other)
  var expected = List<(Int, Int)>(), closest = Int(gears.spool)
  for sweep in 1..=gears.spool {
    narrowest = model.gaps(gears, sweep)[0]
    if 0 < narrowest < closest { expected.push((sweep, narrowest)) }
    closest = narrowest
  }

  expect near_repeats(gears).map(near => (Int(near.sweeps), Int(near.miss))) == expected
}
