import ./gears { Stage, Teeth }
import ./model { FewSweeps, FewTeeth, gears_of }

fn one_by_one(gaps: [Gap]) -> List<Int> {
  gaps.flat_map(gap => List.filled(gap.times, Int(gap.teeth)))
}

// The passes begin at teeth 0, 13, 5 and 18.
expect one_by_one(after(Stage { guide: 55, spool: 21 }, 3)) == [3, 5, 5, 8]

// A whole ratio lays every pass on the first.
expect one_by_one(after(Stage { guide: 60, spool: 20 }, 2)) == [0, 0, 20]

expect worst_evenness(Stage { guide: 55, spool: 21 }, 3) == 37.5
expect worst_evenness(Stage { guide: 50, spool: 20 }, 1) == 100
expect worst_evenness(Stage { guide: 50, spool: 20 }, 2) == 0

test "every small pair has the model's gaps, to beyond its repeat" {
  for spool in 1..=24 {
    for guide in spool..=2 * spool {
      gears = Stage { guide, spool }
      for sweeps in 1..=2 * spool + 1 {
        expect one_by_one(after(gears, sweeps)) == model.gaps(gears, sweeps)
      }
    }
  }
}

test "the gaps are the model's" (one: FewTeeth, other: FewTeeth, sweeps: FewSweeps) {
  gears = gears_of(one, other)
  expect one_by_one(after(gears, sweeps)) == model.gaps(gears, sweeps)
}

test "the worst evenness is the model's" (one: FewTeeth, other: FewTeeth, sweeps: FewSweeps) {
  gears = gears_of(one, other)
  expect worst_evenness(gears, sweeps).units == model.worst_evenness(gears, sweeps)
}

test "nothing overflows at any size" (one: Teeth, other: Teeth, sweeps: Sweeps) {
  expect 0
    <= worst_evenness(Stage { guide: max(one, other), spool: min(one, other) }, sweeps)
    <= 100
}
