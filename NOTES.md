# Notes

## Open questions about the spec
SPEC.md is a short brief. These are the readings that the program takes.

- **What is a sweep?** One trip of the guide, there and back. Passes in opposite directions always
  cross, so only passes in the same direction are compared. The return passes have the same gaps
  as the outward ones.
- **Does the last sweep count?** Yes. Pass 0 is where the line starts, and pass n is where sweep n
  leaves it, so n sweeps give n + 1 passes. A ratio that repeats at sweep 10 lays line on itself
  within 10 sweeps. The alternative is to compare only the n passes that have been laid in full,
  which would accept 13:10 for 10 sweeps.
- **How is clearance measured?** Along the spool, from the center of one pass to the center of the
  next. The spec gives no diameter, so the slant of the line is left out. Measured square to the
  line, a gap is a little smaller: 2.5% for 1.6 turns a sweep on a spool 20 mm wide and 35 mm across.
  On an arbor 10 mm across it's 22%, so line that just keeps the default clearance would overlap.
  The alternative is an option for the diameter.
- **Is clearance between centers or edges?** Centers, so a clearance below the line's thickness
  accepts line that overlaps. The alternative is to add the thickness to it.
- **What is the gear train?** One pair. The smaller gear turns with the spool, and one turn of the
  larger makes one sweep. The guide moves at a steady speed, and doesn't pause at the ends.
  So ratios below one turn a sweep are never tried. With gears 21 and 55, 22 mm of travel and a
  clearance of 1 mm, no ratio is accepted, although 21:55 would keep it. The alternative is to try
  each pair both ways round.
- **Does anything after the chosen sweeps count?** Only to break a tie. So with few sweeps, a simple
  ratio can win: for 4 sweeps, `--teeth 12-60` gives 21:15, which repeats exactly at sweep 5. The
  alternative is to rank a later repeat above evenness.
- **What is a layer?** The line that one sweep lays.

## Rules that must always hold
1. A reported repeat is the first sweep at which the pattern returns exactly.
2. The gaps around the spool add up to one full turn.
3. A ratio is rejected if, and only if, two passes land closer than the clearance within the chosen
   number of sweeps.
4. The gaps that are printed are the real ones between neighboring passes.
5. A near repeat comes closer to the start than every sweep before it, and none is left out.
6. A rejected ratio is never recommended, or ranked above an accepted one.
7. If the gears can make an accepted ratio, the best one is recommended. No ratio is left off the
   list in favor of a worse one.

## Other rules that a user would notice
- The guide travels the spool's width less one thickness of line, so the line has to be thinner
  than the spool is wide.
- A gap of exactly the clearance is allowed, and a clearance of 0 rejects nothing.
- A tooth count is a size and not a single gear, so it can be paired with itself. Giving it twice
  changes nothing.
- If an option other than `--teeth` is given twice, the last one counts. `--top` does nothing with
  `--gears`.
- The spool turns at least once in a sweep, since the larger gear is always the guide's.
- A near repeat's turns are the nearest whole number, and the lower one if it's halfway between two.
- The ranking compares evenness as it's printed, rounded down to 0.1%.
- The table of repeats runs to the exact repeat, even if that's after the chosen sweeps. The table
  of gaps stops at whichever comes first.
