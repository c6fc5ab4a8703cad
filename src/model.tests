// A slow, plain model for the tests. It turns the gears a tooth at a time, and knows nothing of
// continued fractions.
import ./gears { Gears, Stage }
import ./lay { Design, Millimeters }

pub type FewTeeth = Int where 1 <= it <= 120
pub type FewSweeps = Int where 1 <= it <= 40
pub type SmallGear = Int where 1 <= it <= 30
pub type TinyGear = Int where 1 <= it <= 9
pub type StageCount = Int where 1 <= it <= 3
pub type SmallTop = Int where 1 <= it <= 12

pub fn gears_of(one: FewTeeth, other: FewTeeth) -> Gears {
  Stage { guide: max(one, other), spool: min(one, other) }
}

pub fn stages_of(counts: [(TinyGear, TinyGear)]) -> List<Stage> {
  counts.map(((guide, spool)) => Stage { guide, spool })
}

fn products(stages: [Stage]) -> (Int, Int) {
  var guide = 1, spool = 1
  for stage in stages { (guide, spool) = (guide * stage.guide, spool * stage.spool) }
  (guide, spool)
}

pub fn makes_a_turn(stages: [Stage]) -> Bool {
  (guide, spool) = products(stages)
  guide >= spool
}

pub fn turned_around(stages: [Stage]) -> List<Stage> {
  stages.map(stage => Stage { guide: stage.spool, spool: stage.guide })
}

// The stages, turned around if they make less than one turn, so that every draw gives a train.
pub fn train_of(counts: [(TinyGear, TinyGear)]) -> List<Stage> {
  stages = stages_of(counts)
  if makes_a_turn(stages) { stages } else { turned_around(stages) }
}

// A train is judged as the one pair whose counts are the products.
pub fn overall(stages: [Stage]) -> Gears {
  (guide, spool) = products(stages)
  Stage { guide, spool }
}

pub fn name(stages: [Stage]) -> Text {
  stages.map(stage => "{stage.guide}:{stage.spool}").join(",")
}

// Where passes 0 to `sweeps` begin, in teeth of the spool's gear.
pub fn landings(gears: Gears, sweeps: Int) -> List<Int> {
  var found: List<Int> = [0], tooth = 0
  for _ in 0..sweeps {
    for _ in 0..gears.guide {
      tooth = if tooth + 1 == gears.spool { 0 } else { tooth + 1 }
    }

    found.push(tooth)
  }

  found
}

pub fn repeat(gears: Gears) -> Int {
  1 + (landings(gears, gears.spool)[1..].find(0) else panic("a ratio repeats"))
}

// The whole number of turns that the spool is nearest to after this many sweeps.
pub fn nearest_turns(gears: Gears, sweeps: Int) -> Int {
  var turns = 0, tooth = 0
  for _ in 0..sweeps * gears.guide {
    tooth += 1
    if tooth == gears.spool { (turns, tooth) = (turns + 1, 0) }
  }

  if gears.spool - tooth < tooth { turns + 1 } else { turns }
}

// The gap from each pass to the next one around the spool, narrowest first.
pub fn gaps(gears: Gears, sweeps: Int) -> List<Int> {
  marks = landings(gears, sweeps).sorted() + [Int(gears.spool)]
  List.filled_by(marks.size - 1, at => marks[at + 1] - marks[at]).sorted()
}

// The narrowest gap in thousandths of the widest, after the sweep where that's least.
pub fn worst_evenness(gears: Gears, sweeps: Int) -> Int {
  var worst = 1000
  for sweep in 1..=sweeps {
    sizes = gaps(gears, sweep)
    worst = min(worst, 1000 * sizes[0] / sizes[sweep])
  }

  worst
}

// Winds the spool half a tooth at a time, while the guide goes from end to end in equal steps.
// Returns how close any line has come to other line at the same angle that goes the same way, once
// each of passes 0 to `design.sweeps` is laid.
pub fn closest_line(design: Design, gears: Gears) -> List<Millimeters> {
  var laid = Map<(Int, Bool), List<Int>>(), closest = List<Millimeters>()
  var angle = 0, step = 0, fewest_steps = Int(gears.guide)
  for _ in 0..=design.sweeps {
    for is_outward in [true, false] {
      loop {
        edit beside = laid.get_or_insert((angle, is_outward), [])
        for other in beside { fewest_steps = min(fewest_steps, (step - other).abs()) }
        if fewest_steps > 0 { beside.push(step) }
        if step == if is_outward { gears.guide } else { 0 } { break }
        step += if is_outward { 1 } else { -1 }
        angle = if angle + 1 == 2 * gears.spool { 0 } else { angle + 1 }
      }
    }

    closest.push(length_of_steps(design, gears, fewest_steps))
  }

  closest
}

// Every distance at which two outward passes lie next to each other, at any angle of the spool.
pub fn neighbor_distances(design: Design, gears: Gears) -> Set<Millimeters> {
  var steps_by_angle = List.filled(2 * gears.spool, List<Int>()), distances = Set<Millimeters>()
  for tooth in landings(gears, design.sweeps) {
    for step in 0..=gears.guide {
      steps_by_angle[(2 * tooth + step) % (2 * gears.spool)].push(step)
    }
  }

  for edit steps in steps_by_angle {
    steps.sort()
    for at in 1..steps.size {
      distances.add(length_of_steps(design, gears, steps[at] - steps[at - 1]))
    }
  }

  distances
}

// At each end of the guide's steps, the edge of the line touches a flange.
pub fn length_of_steps(design: Design, gears: Gears, steps: Int) -> Millimeters {
  Millimeters.units((design.width.units - design.line.units) * steps / gears.guide)
}

pub fn first_clash(design: Design, gears: Gears) -> Int? {
  closest_line(design, gears)[1..].find_where(apart => apart < design.clearance).map(at => at + 1)
}

// What the designer has, and wants. A count may be given twice, and the turns are in thousandths.
pub data Request {
  counts: List<Int>,
  stages: Int = 1,
  fixed: Stage? = none,
  turns: (Int, Int)? = none,
  present: List<Stage>? = none,
}

// The stages of every train that makes at least one turn, and is in range.
pub fn trains(request: Request) -> List<List<Stage>> {
  counts = Set.of(request.counts).keys().sorted()
  var pairs = List<Stage>()
  for guide in counts {
    for spool in counts {
      if request.fixed is not none or spool <= guide { pairs.push(Stage { guide, spool }) }
    }
  }

  var found = List<List<Stage>>()
  for at, pair in pairs {
    found.push([pair])
    if request.stages == 2 {
      for other in pairs[at..] { found.push([pair, other]) }
    }
  }

  if request.fixed is some(fixed) {
    for edit stages in found { stages.insert(0, fixed) }
  }

  found.filter(stages => makes_a_turn(stages) and is_in_range(request, overall(stages)))
}

pub fn is_in_range(request: Request, gears: Gears) -> Bool {
  (low, high) = request.turns else return true
  F64(low) <= F64(1000 * gears.guide) / F64(gears.spool) <= F64(high)
}

// Fewest stages, then fewest teeth in all, then the smallest counts from left to right.
fn preference(stages: [Stage]) -> (Int, Int, List<Int>) {
  var counts = List<Int>()
  for stage in stages { counts.append([stage.guide, stage.spool]) }
  (stages.size, counts.sum(), counts)
}

// Ranks as README.md says, with every ratio in memory at once.
pub fn ranking(design: Design, request: Request) -> List<List<Stage>> {
  var ratios = Set<(Int, Int)>(), shown = List<List<Stage>>()
  for stages in trains(request).sorted_by(preference) {
    gears = overall(stages)
    common = gears.guide.gcd(gears.spool)
    ratio = (gears.guide / common, gears.spool / common)
    if not ratios.has(ratio) { shown.push(stages) }
    ratios.add(ratio)
  }

  shown.sorted_by(stages => {
    gears = overall(stages)
    lasts = first_clash(design, gears) else (design.sweeps + 1)
    evenness = worst_evenness(gears, design.sweeps)
    (-lasts, -evenness, -repeat(gears), F64(gears.guide) / F64(gears.spool))
  })
}

pub fn accepted(design: Design, request: Request) -> Int {
  trains(request).count(stages => first_clash(design, overall(stages)) is none)
}
