// Which gears the designer wants tried.
import ./gears { Gears }
import ./tooth_counts { ToothCounts }
import ./turns { TurnsRange }

pub data Search { teeth: ToothCounts, turns: TurnsRange? = none }

// Whether the gears are the designer's, and make turns that are in range.
pub spec fn Search.allows(self, gears: Gears) -> Bool {
  @teeth.counts.has(gears.guide) and @teeth.counts.has(gears.spool) and @is_in_range(gears)
}

pub fn Search.is_in_range(self, gears: Gears) -> Bool {
  turns = @turns else return true
  turns.has(gears)
}
