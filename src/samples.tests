// A spool and a pair of gears that several modules' tests use.
import ./gears { Gears, Stage, Sweeps }
import ./lay { Design, Length }

// The guide travels 22 mm each way, so with 55 teeth it moves 0.8 mm for each.
pub fn design(clearance: Length, sweeps: Sweeps) -> Design {
  Design { width: 22.25, line: 0.25, clearance, sweeps }
}

pub const golden: Gears = Stage { guide: 55, spool: 21 }
