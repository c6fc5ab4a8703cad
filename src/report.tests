import ./model { FewSweeps, FewTeeth, gears_of }

expect expansion(Gears { guide: 60, spool: 20 }) == "[3]"
expect expansion(Gears { guide: 415, spool: 93 }) == "[4; 2, 6, 7]"
expect turns_per_sweep(Gears { guide: 5, spool: 3 }) == 1.667

fn number(text: Str) -> Int { text.to_int() else panic("expected a number") }

// Reads "2 x 3/21 (2.400 mm) + 1 x 5/21 (4.000 mm)" as [3, 3, 5].
fn read_gaps(cell: Str, spool: Int) -> List<Int> {
  var sizes = List<Int>()
  for term in cell.split('+') {
    [count, "x", share, _, _] = term.words().list() else panic("expected a count and a size")
    sizes.grow_by(number(count), number(share.trim_suffix("/{spool}")))
  }

  sizes
}

test "a printed layer has the model's gaps, which add up to one turn" (
  one: FewTeeth,
  other: FewTeeth,
  sweeps: FewSweeps,
) {
  gears = gears_of(one, other)
  row = layer(Design { width: 20, line: 0.3, clearance: 0.3, sweeps }, gears, sweeps)
  expect row[1] == "{model.landings(gears, sweeps)[sweeps]}/{gears.spool}"

  printed = read_gaps(row[3], gears.spool)
  expect printed == model.gaps(gears, sweeps)
  expect printed.sum() == gears.spool
}
