import ./gears { Stage }
import ./model { FewSweeps, FewTeeth, gears_of }
import ./samples { golden }
import ./tooth_counts { ToothCounts }

expect expansion(Stage { guide: 60, spool: 20 }) == "[3]"
expect expansion(Stage { guide: 415, spool: 93 }) == "[4; 2, 6, 7]"
expect turns_per_sweep(Stage { guide: 5, spool: 3 }) == 1.667
expect turns_per_sweep(Stage { guide: 17, spool: 16 }) == 1.063  // It's 1.0625.

// Sweep 3 misses the start by 2.4 mm, and sweep 8 by 0.8 mm.
const roomy = samples.design(3, 10)

test "a rejection gives the distance at the sweep that it names" {
  expect verdict(roomy, golden) == "Rejected: sweep 3 lands 2.400 mm from the first pass."
}

test "a miss that rounds down to nothing isn't called exact" {
  design = Design { width: 20, line: 0.2, clearance: 0.2, sweeps: 10 }
  expect verdict(design, Stage { guide: 100_001, spool: 100_000 })
    == "Rejected: sweep 1 lands 0.000 mm from the first pass."
}

test "a rejected ratio's closest passes are those of all the chosen sweeps" {
  teeth = ToothCounts.read("21,55") else panic("that's a list")
  choice = ranking.rank(roomy, Search { teeth }, 1).shortlist[0]
  expect choice_row(roomy, 1, choice)[..7]
    == ["1", "55:21", "2.619", "33.3%", "0.800 mm", "21", "rejected at sweep 3"]
}

test "a gap isn't given a length that's more than the spool's width" {
  row = layer(roomy, Stage { guide: 35, spool: 34 }, 1)
  expect row[3] == "1 x 1/34 (1.257 mm) + 1 x 33/34 (full width)"
}

fn number(text: Str) -> Int { text.to_int() else panic("expected a number") }

// Reads "2 x 3/21 (2.400 mm) + 1 x 5/21 (4.000 mm)" as [3, 3, 5].
fn read_gaps(cell: Str, spool: Int) -> List<Int> {
  var sizes = List<Int>()
  for term in cell.split('+') {
    [count, "x", share, _, _] = term.words().list() else panic("expected a count and a size")
    sizes.grow_by(number(count), number(share.trim_suffix("/{spool}")))
  }

  sizes
}

test "a printed layer has the model's gaps, which add up to one turn" (
  one: FewTeeth,
  other: FewTeeth,
  sweeps: FewSweeps,
) {
  gears = gears_of(one, other)
  row = layer(Design { width: 20, line: 0.3, clearance: 0.3, sweeps }, gears, sweeps)
  expect row[1] == "{model.landings(gears, sweeps)[sweeps]}/{gears.spool}"

  printed = read_gaps(row[3], gears.spool)
  expect printed == model.gaps(gears, sweeps)
  expect printed.sum() == gears.spool
}

test "a printed layer's millimeters are just those at which passes lie side by side" (
  one: FewTeeth,
  other: FewTeeth,
  sweeps: FewSweeps,
) {
  gears = gears_of(one, other)
  design = Design { ..roomy, sweeps }
  var printed = Set<lay.Millimeters>()
  for term in layer(design, gears, sweeps)[3].split('+') {
    [_, _, _, length, "mm)"] = term.words().list() else continue
    printed.add(lay.Millimeters.read(length.trim_prefix("(")) else panic("expected a length"))
  }

  expect printed == model.neighbor_distances(design, gears)
}

// As `model.gaps`, but a sweep at a time, which is quick enough for large gears.
fn sorted_gaps(gears: Gears, sweeps: Int) -> List<Int> {
  var marks: List<Int> = [0, gears.spool], tooth = 0
  for _ in 0..sweeps {
    tooth = (tooth + gears.guide) % gears.spool
    marks.push(tooth)
  }

  marks.sort_by_int(mark => mark)
  var sizes = List.filled_by(sweeps + 1, at => marks[at + 1] - marks[at])
  sizes.sort_by_int(size => size)
  sizes
}

fn prints_the_real_gaps(gears: Gears, sweeps: Sweeps) -> Bool {
  read_gaps(layer(roomy, gears, sweeps)[3], gears.spool) == sorted_gaps(gears, sweeps)
}

type ManySweeps = Int where 1 <= it <= 3000

test "the printed gaps are the real ones for gears of any size" (gears: Gears, sweeps: ManySweeps) {
  expect prints_the_real_gaps(gears, sweeps)
}

test "the printed gaps are the real ones after very many sweeps" {
  expect prints_the_real_gaps(Stage { guide: 832_040, spool: 514_229 }, 300_000)
  expect prints_the_real_gaps(Stage { guide: 1_000_000, spool: 999_999 }, 1_000_000)
}

// The sweep and the turns in each row of the table of repeats.
fn printed_repeats(gears: Gears) -> List<(Int, Int)> {
  repeats(roomy, gears).lines()[2..].map(row => {
    [sweep, turns, ..] = row.words().list() else panic("expected a sweep and its turns")
    (number(sweep), number(turns))
  })
}

test "the printed repeat is the ratio in lowest terms, for gears of any size" (gears: Gears) {
  common = gears.guide.gcd(gears.spool)
  expect printed_repeats(gears).last() == (gears.spool / common, gears.guide / common)
}

test "the longest continued fraction is printed in full, with all of its repeats" {
  gears = Stage { guide: 832_040, spool: 514_229 }
  expect expansion(gears) == "[1; {"1, ".repeat(26)}2]"

  // Each near repeat is at a Fibonacci number of sweeps, after the next one's number of turns.
  var expected = List<(Int, Int)>(), sweep = 1, turns = 2
  while 2 * sweep < gears.spool {
    expected.push((sweep, turns))
    (sweep, turns) = (turns, sweep + turns)
  }

  expect printed_repeats(gears) == expected + [(514_229, 832_040)]
}
