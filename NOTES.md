# Notes

## Rules that must always hold
1. A reported repeat is the first sweep at which the pattern returns exactly.
2. A near repeat comes closer to the start than every sweep before it, and none is left out.
3. The printed gaps are the real ones between neighboring passes, and add up to one full turn.
4. A ratio is rejected if, and only if, two passes land closer than the clearance within the chosen
   number of sweeps.
5. A search counts every train of the designer's gears that makes at least one turn and is in the
   range of `--turns`, and lists, counts or recommends no other. Without `--fixed`, that's only the
   trains whose pairs have the larger count first. No ratio is left off the list in favor of a worse
   one, and no rejected ratio is ranked above an accepted one. The best accepted ratio, if there is
   one, is the best choice, and a rejected ratio never is.
6. A listed train never has two chosen pairs where one would do.
7. A train's verdict, evenness, turns, repeats and gaps are those of its overall ratio, whichever
   way round its stages are. They're the same in the list, with `--gears` and with `--present`.
8. `--present` only adds its lines. The rest of the output and the exit code are as they are
   without it.
9. The present gears are kept unless one of these is true:
   - They're rejected, or outside the range of `--turns`. Each of those reasons is printed exactly
     when it's true.
   - There's a best choice, and they're more than 2.0 points less even than it.
   - There's a best choice, and they repeat before it does and within the chosen sweeps, the last
     included. No line gives this as a reason.

## Other rules that a user would notice
The reel:
- The guide moves at a steady speed, and doesn't pause at the ends. The return passes have the same
  gaps as the outward ones.
- The guide travels the spool's width less one thickness of line, so the line has to be thinner
  than the spool is wide.

Clearance:
- The last sweep counts. Pass 0 is where the line starts, and pass n is where sweep n leaves it, so
  13:10, which repeats at sweep 10, is rejected for 10 sweeps.
- A gap of exactly the clearance is allowed, and a clearance of 0 rejects nothing. A clearance below
  the line's thickness accepts line that overlaps.

Gears:
- A train or a `--fixed` stage that makes less than one turn a sweep is refused as "less than one
  turn", even if it's also too large.
- A tooth count is a size and not a single gear, so a train can use it any number of times. Giving
  it twice changes nothing.
- Two chosen pairs in either order are one train, printed with the smaller guide count first, or if
  those are equal, the smaller spool count. A train that's given is printed in the order given.
- A fixed stage is never tried by itself. With `--fixed 8:1 --teeth 12-60`, 8 turns a sweep is
  listed as 8:1,12:12. After a fixed stage, a pair and its reverse are counted as two.

The list:
- It's the exact ratio that's compared with `--turns`, and not the printed one.
- If nothing is in range, a line says so in place of the list.
- The ranking and the advice on `--present` compare evenness as it's printed, rounded down to 0.1%.
  So 39.1% is kept against 41.1%.

The details:
- A near repeat's turns are the nearest whole number, and the lower one if it's halfway between two.
- A miss of less than 0.001 mm prints as 0.000 mm.
- The table of repeats runs to the exact repeat, even if that's after the chosen sweeps. The table
  of gaps stops at whichever comes first.

Options:
- If an option other than `--teeth` is given twice, the last one counts, and the first isn't read.
- `--top` does nothing with `--gears`, but even `--stages 1` is refused with it.
- The gears of `--present` needn't have the stage that `--fixed` gives, or keep to `--stages`.
- Zeros after the third decimal place are allowed, so 2.5000 is 2.5, while 2.5001 is refused.
