# Reviews

## 2027-01-09, at b4ddcfa
**No bug found.**

What I tried, on the built program:
- 10,000 random commands against a separate model that sorts the passes and uses exact fractions.
  They mixed every option, with clearances at the closest gap and 0.001 mm past it, ranges that end
  at a ratio, repeated counts, and trains of one to three stages. Every line (spacing aside) and
  exit code agreed. So did the 16 given cases.
- About 70 odd or malformed commands: decimal commas, exponents, spaces, huge numbers, bytes that
  aren't UTF-8, and repeated or clashing options. Each was read sensibly, or refused with exit code
  2.
- A full disk and a closed output, which exit with 3.
- Large inputs. A million sweeps took 1.3 s, `--teeth 1-10000` 9 s, and `--teeth 10-120 --stages 2`
  4 s. Listing all of that last search's ratios took 29 s and 4 GB, for 250 MB of output.

### For the owner to decide
These follow the ticket or NOTES.md, but could cost a user money. The first is NOTES.md's open
question.

1. **"Change to" can name gears that are less even than yours, and gives no reason.**
   `--width 22.25 --line 0.25 --teeth 24-31 --sweeps 3 --turns 1-1.25 --present 41:32` ends:

       Your gears 41:32 have an evenness of 39.1%, and the best choice has 33.3%.
       Change to 30:24.

   The ticket says `Keep your gears.` here. 41:32 keeps the clearance, but makes 1.281 turns a
   sweep, just outside the range, and the output never says so. Rejected gears are treated the same
   way. Should it follow the ticket, or print the reason?
2. **The advice ignores a ridge that starts just after the chosen sweeps.**
   `--width 22 --line 0.28 --teeth 12-60 --sweeps 4 --present 55:34` says `Change to 21:15.` That
   trades gears that first repeat at sweep 34 for ones that repeat at sweep 5. With
   `--sweeps 6 --present 9:7` it says to keep gears that repeat at sweep 7, and their repeat isn't
   shown. The ranking's rule was settled before `--present` existed. Should the advice mention
   repeats?
3. **Without `--turns`, the advice ignores how fast your guide moves.**
   `--width 22 --line 0.28 --teeth 12-60 --sweeps 3 --present 8:1,17:14` says `Change to 21:15.`,
   which goes from 9.714 turns a sweep to 1.4. Should it show the turns of your gears?
4. **If there's no best choice, you aren't told that your own gears pass.**
   `--width 22 --line 0.28 --teeth 12-20 --sweeps 30 --present 55:34` ends with "No ratio keeps the
   clearance. Try fewer sweeps, less clearance or other gears.", though `--gears 55:34` is accepted.
5. **With `--clearance 0`, even 1:1 can be kept,** though it lays every pass on the last.
   `--width 22 --line 0.28 --teeth 12-60 --sweeps 60 --clearance 0 --present 1:1` says
   `Keep your gears.`, since every ratio repeats within 60 sweeps and so has 0.0%.
