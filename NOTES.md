# Notes

## Open questions about the spec
SPEC.md is a short brief. These are the readings that the program takes.

- **What is a sweep?** One trip of the guide, there and back. Passes in opposite directions always
  cross, so only passes in the same direction are compared. The return passes have the same gaps
  as the outward ones.
- **Does the last sweep count?** Yes. Pass 0 is where the line starts, and pass n is where sweep n
  leaves it, so n sweeps give n + 1 passes. A ratio that repeats at sweep 10 lays line on itself
  within 10 sweeps.
- **How is clearance measured?** Along the spool, from the center of one pass to the center of the
  next. The spec gives no diameter, so the slant of the line is left out. Measured square to the
  line, a gap is a little smaller: 2.5% for 1.6 turns a sweep on a spool 20 mm wide and 35 mm across.
- **What is the gear train?** One pair. The smaller gear turns with the spool, and one turn of the
  larger makes one sweep. The guide moves at a steady speed, and doesn't pause at the ends.
- **What is a layer?** The line that one sweep lays.

## Rules that must always hold
1. A reported repeat is the first sweep at which the pattern returns exactly.
2. The gaps around the spool add up to one full turn.
3. A ratio is rejected if, and only if, two passes land closer than the clearance within the chosen
   number of sweeps.
4. The gaps that are printed are the real ones between neighboring passes.
5. A near repeat comes closer to the start than every sweep before it, and none is left out.
6. A rejected ratio is never recommended, or ranked above an accepted one.
