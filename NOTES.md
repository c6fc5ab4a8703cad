# Notes

## Open questions about the spec
- **If there's no best choice, should gears that repeat within the chosen sweeps be kept?** With
  `--clearance 0` they're accepted, and there's no best choice to repeat later, so rule 14 doesn't
  apply. `--width 22 --line 0.28 --teeth 12-60 --turns 6-7 --clearance 0 --present 6:1` therefore
  shows the repeat at sweep 1, and says "Keep your gears."

## Rules that must always hold
1. A reported repeat is the first sweep at which the pattern returns exactly.
2. The gaps around the spool add up to one full turn.
3. A ratio is rejected if, and only if, two passes land closer than the clearance within the chosen
   number of sweeps.
4. The gaps that are printed are the real ones between neighboring passes.
5. A near repeat comes closer to the start than every sweep before it, and none is left out.
6. A rejected ratio is never recommended, or ranked above an accepted one.
7. If the gears can make an accepted ratio within the range of `--turns`, the best one is
   recommended as the best choice. No ratio in range is left off the list in favor of a worse one.
   With `--fixed`, no train that's in range and makes at least one turn is missed. Without it, this
   rule is only about pairs with the larger count first.
8. Nothing outside the range of `--turns` is listed, counted or recommended.
9. A train's verdict, repeats and gaps are those of its overall ratio, whichever way round its
   stages are, and the same when it's given to `--gears`.
10. Every listed train is made of the designer's gears, and never has two chosen pairs where one
    would do.
11. The evenness, turns and repeat shown for the gears of `--present` are those that their ratio
    would have in the list.
12. `--present` only adds its lines. The rest of the output and the exit code are as they are
    without it.
13. Present gears that are rejected or out of range are never kept, and each of those reasons is
    printed exactly when it's true.
14. Present gears that repeat within the chosen sweeps, the last included, and sooner than the best
    choice does, are never kept.

## Other rules that a user would notice
The reel:
- A sweep is one trip of the guide, there and back, and a layer is the line that one sweep lays.
  The guide moves at a steady speed, and doesn't pause at the ends.
- Passes in opposite directions always cross, so only passes in the same direction are compared.
  The return passes have the same gaps as the outward ones.
- The guide travels the spool's width less one thickness of line, so the line has to be thinner
  than the spool is wide.

Clearance:
- The last sweep counts. Pass 0 is where the line starts, and pass n is where sweep n leaves it, so
  13:10, which repeats at sweep 10, is rejected for 10 sweeps.
- Clearance is measured along the spool, between the centers of passes, and the line's slant is left
  out. So a clearance below the line's thickness accepts line that overlaps.
- A gap of exactly the clearance is allowed, and a clearance of 0 rejects nothing.

Gears:
- A train has one to three stages, and is judged as the one pair whose counts are the products,
  unreduced. Wherever gears are named, the stages are printed.
- A stage of `--gears` or `--present` may have either count first. A whole train below one turn a
  sweep is refused as "less than one turn", even if it's also too large, and so is a `--fixed`
  stage. No message suggests swapping counts.
- With `--fixed`, each chosen pair is tried both ways round, and only the whole train has to make at
  least one turn. A pair and its reverse are counted as two.
- A tooth count is a size and not a single gear, so a train can use it any number of times. Giving
  it twice changes nothing.
- Two chosen pairs in either order are one train, printed with the smaller guide count first, or if
  those are equal, the smaller spool count. `--gears` keeps the order that it's given.
- A fixed stage comes first, and is never tried by itself. With `--fixed 8:1 --teeth 12-60`, 8 turns
  a sweep is listed as 8:1,12:12.

The list:
- Both ends of `--turns` count, and it's the exact ratio that's compared, with any fixed stage.
- A ratio is shown with the train that has the fewest stages, then the fewest teeth in all, then the
  smallest counts from left to right. The line above the list counts every train in range, even
  those that share a ratio.
- If nothing is in range, there's no list. A line says so, and the exit code is 1.
- The ranking compares evenness as it's printed, rounded down to 0.1%.
- What happens after the chosen sweeps only breaks a tie. So for 4 sweeps, `--teeth 12-60` gives
  21:15, which repeats exactly at sweep 5.

The details:
- A near repeat's turns are the nearest whole number, and the lower one if it's halfway between two.
- A miss of less than 0.001 mm prints as 0.000 mm.
- The table of repeats runs to the exact repeat, even if that's after the chosen sweeps. The table
  of gaps stops at whichever comes first.

The present gears:
- They're kept if they're accepted, in the range of `--turns`, and no more than 2.0 points less even
  than the best choice. The figures are compared as they're printed, so 39.1% is kept against 41.1%.
  Rule 14 is the one exception, and no line gives it as a reason.
- If there's no best choice, they're kept if they're accepted and in range. Otherwise the reasons
  end the output. The exit code is 1 either way.
- Their repeat and the best choice's are always shown, but one after the chosen sweeps doesn't
  change the advice.
- They needn't have the stage that `--fixed` gives, or keep to `--stages`.

Options:
- If an option other than `--teeth` is given twice, the last one counts, and the first isn't read.
- `--top` does nothing with `--gears`. `--turns`, `--fixed` and `--stages`, even `--stages 1`, are
  refused with it.
- The ends of `--turns` are read as lengths are, so 2.5000 is 2.5, and 2.5001 is refused.
- A train whose guide counts multiply to more than 1000000 is refused, and so is a search that could
  build one, whatever `--turns` says. No list of tooth counts is refused for being long.
