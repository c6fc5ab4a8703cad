// A slow, plain model for the tests. It turns the gears a tooth at a time, and knows nothing of
// continued fractions.
import ./gears { Gears }
import ./lay { Design }

pub type FewTeeth = Int where 1 <= it <= 120
pub type FewSweeps = Int where 1 <= it <= 40

pub fn gears_of(one: FewTeeth, other: FewTeeth) -> Gears {
  Gears { guide: max(one, other), spool: min(one, other) }
}

// Where passes 0 to `sweeps` begin, in teeth of the spool's gear.
pub fn landings(gears: Gears, sweeps: Int) -> List<Int> {
  var found: List<Int> = [0], tooth = 0
  for _ in 0..sweeps {
    for _ in 0..gears.guide {
      tooth = if tooth + 1 == gears.spool { 0 } else { tooth + 1 }
    }

    found.push(tooth)
  }

  found
}

// The whole number of turns that the spool is nearest to after this many sweeps.
pub fn nearest_turns(gears: Gears, sweeps: Int) -> Int {
  var turns = 0, tooth = 0
  for _ in 0..sweeps * gears.guide {
    tooth += 1
    if tooth == gears.spool { (turns, tooth) = (turns + 1, 0) }
  }

  if gears.spool - tooth < tooth { turns + 1 } else { turns }
}

// The gap from each pass to the next one around the spool, narrowest first.
pub fn gaps(gears: Gears, sweeps: Int) -> List<Int> {
  marks = landings(gears, sweeps).sorted() + [Int(gears.spool)]
  List.filled_by(marks.size - 1, at => marks[at + 1] - marks[at]).sorted()
}

// The narrowest gap in thousandths of the widest, after the sweep where that's least.
pub fn worst_evenness(gears: Gears, sweeps: Int) -> Int {
  var worst = 1000
  for sweep in 1..=sweeps {
    sizes = gaps(gears, sweep)
    worst = min(worst, 1000 * sizes[0] / sizes[sweep])
  }

  worst
}

pub fn first_clash(design: Design, gears: Gears) -> Int? {
  there_and_back = 2 * (design.width.units - design.line.units)
  for sweep in 1..=design.sweeps {
    if gaps(gears, sweep)[0] * there_and_back < design.clearance.units * gears.guide {
      return sweep
    }
  }

  none
}
