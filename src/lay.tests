import ./gears { Stage }
import ./model { FewSweeps, FewTeeth, gears_of }
import ./samples { design, golden }

expect design(1, 1).along_spool(golden, 3) == 2.4
expect design(1, 1).along_spool(Stage { guide: 3, spool: 2 }, 1) == 14.666

test "a gap of exactly the clearance is allowed" {
  expect first_clash(design(0.8, 20), golden) is none
  expect first_clash(design(0.801, 20), golden) == 8
}

test "the last of the chosen sweeps counts" {
  expect first_clash(design(0.25, 20), golden) is none
  expect first_clash(design(0.25, 21), golden) == 21
}

test "a pass that falls just short of a whole turn is as close as one just past it" {
  expect first_clash(design(1, 5), Stage { guide: 99, spool: 50 }) == 1
  expect first_clash(design(1, 5), Stage { guide: 101, spool: 50 }) == 1
}

test "a clearance of 0 rejects nothing" {
  expect first_clash(design(0, 1_000_000), Stage { guide: 40, spool: 20 }) is none
}

test "the largest numbers don't overflow" {
  widest = Design { width: 1_000_000, line: 0.001, clearance: 1.999, sweeps: 1_000_000 }
  expect first_clash(widest, Stage { guide: 1_000_000, spool: 999_999 }) == 999_999
}

test "the first clash is the model's" (
  one: FewTeeth,
  other: FewTeeth,
  sweeps: FewSweeps,
  tenths: u8,
) {
  gears = gears_of(one, other)
  asked = design(Millimeters.units(100 * Int(tenths)), sweeps)
  expect first_clash(asked, gears) == model.first_clash(asked, gears)
}

test "the closest passes are as far apart as the model's guide lays them" (
  one: FewTeeth,
  other: FewTeeth,
  sweeps: FewSweeps,
  line: u16,
  spare: u16,
) {
  gears = gears_of(one, other)
  thickness = Millimeters.units(Int(line) + 1)
  width = thickness + Millimeters.units(Int(spare) + 1)
  asked = Design { width, line: thickness, clearance: thickness, sweeps }
  expect asked.along_spool(gears, fraction.closest_within(gears, sweeps).now.miss)
    == model.closest_line(asked, gears)[sweeps]
  expect first_clash(asked, gears) == model.first_clash(asked, gears)
}
