# Reviews

## 2027-01-09, at b4ddcfa
**No bug found.**

What I tried, on the built program:
- 10,000 random commands against a separate model that sorts the passes and uses exact fractions.
  They mixed every option, with clearances at the closest gap and 0.001 mm past it, ranges that end
  at a ratio, repeated counts, and trains of one to three stages. Every line (spacing aside) and
  exit code agreed. So did the 16 given cases.
- About 70 odd or malformed commands: decimal commas, exponents, spaces, huge numbers, bytes that
  aren't UTF-8, and repeated or clashing options. Each was read sensibly, or refused with exit code
  2.
- A full disk and a closed output, which exit with 3.
- Large inputs. A million sweeps took 1.3 s, `--teeth 1-10000` 9 s, and `--teeth 10-120 --stages 2`
  4 s. Listing all of that last search's ratios took 29 s and 4 GB, for 250 MB of output.

### For the owner to decide
These follow the ticket or NOTES.md, but could cost a user money. The first is NOTES.md's open
question.

1. **"Change to" can name gears that are less even than yours, and gives no reason.**
   `--width 22.25 --line 0.25 --teeth 24-31 --sweeps 3 --turns 1-1.25 --present 41:32` ends:

       Your gears 41:32 have an evenness of 39.1%, and the best choice has 33.3%.
       Change to 30:24.

   The ticket says `Keep your gears.` here. 41:32 keeps the clearance, but makes 1.281 turns a
   sweep, just outside the range, and the output never says so. Rejected gears are treated the same
   way. Should it follow the ticket, or print the reason?
2. **The advice ignores a ridge that starts just after the chosen sweeps.**
   `--width 22 --line 0.28 --teeth 12-60 --sweeps 4 --present 55:34` says `Change to 21:15.` That
   trades gears that first repeat at sweep 34 for ones that repeat at sweep 5. With
   `--sweeps 6 --present 9:7` it says to keep gears that repeat at sweep 7, and their repeat isn't
   shown. The ranking's rule was settled before `--present` existed. Should the advice mention
   repeats?
3. **Without `--turns`, the advice ignores how fast your guide moves.**
   `--width 22 --line 0.28 --teeth 12-60 --sweeps 3 --present 8:1,17:14` says `Change to 21:15.`,
   which goes from 9.714 turns a sweep to 1.4. Should it show the turns of your gears?
4. **If there's no best choice, you aren't told that your own gears pass.**
   `--width 22 --line 0.28 --teeth 12-20 --sweeps 30 --present 55:34` ends with "No ratio keeps the
   clearance. Try fewer sweeps, less clearance or other gears.", though `--gears 55:34` is accepted.
5. **With `--clearance 0`, even 1:1 can be kept,** though it lays every pass on the last.
   `--width 22 --line 0.28 --teeth 12-60 --sweeps 60 --clearance 0 --present 1:1` says
   `Keep your gears.`, since every ratio repeats within 60 sweeps and so has 0.0%.

## 2027-01-09, second review, at c0c2a58
**No bug found.** The code hasn't changed since the review above, so I looked where it didn't.

What I tried, on the built program:
- **The geometry.** For 1,500 reels I laid the line as a continuous path, cut the spool at many
  angles, and measured between the strands, out and back. The verdict, the closest passes, the last
  layer's millimeters and `full width` all agreed.
- **Large gears over long runs.** For 300 trains with counts or products of up to a million, and up
  to 5,000 sweeps, every repeat and all 602,145 rows of gaps agreed with a sweep-by-sweep count.
- **One command against another,** in 150 two-stage searches of 16 to 36 tooth counts. A smaller
  `--top` gave the start of the full list, and `--turns` gave its part in range. Shuffling and
  splitting `--teeth` changed nothing. Listed trains had the same evenness with `--gears` and
  `--present`, and the same verdict with `--gears`.
- **Output.** It arrived whole through a terminal, a non-blocking pipe, a reader that waited 70 s,
  and being stopped and resumed. A file cut short by a size limit exits with 3. Ctrl-C ends it at
  once, and the locale changes nothing.
- **README's five examples** are right, and so are the times that it gives for 1,000 counts and for
  two stages. `--top`, `--sweeps` and `--clearance` at their extremes took `--teeth 10-120
  --stages 2` from 2.5 s to at most 5.5 s (with `--top` up to 100,000). `--teeth 10-200 --stages 2`
  took 29 s.
- **About 65 more odd commands,** such as empty values, lists split by spaces, other scripts' digits
  and numbers that wrap at 64 bits. Each was read sensibly, or refused with exit code 2.

### For the owner to decide
The five questions above are still open. These three also follow NOTES.md, but could cost a user.
Each command begins with `--width 22 --line 0.28`.

6. **A stage that speeds the guide up can't be given, and the refusal invites a wrong answer.**
   `--gears 8:1,14:17` makes 6.588 turns a sweep, but is refused with "The larger of each comes
   first". A user who obeys that gives `8:1,17:14`, which is another ratio, and is told that it's
   rejected at sweep 7. The real train is accepted, as `--gears 112:17` shows. `--present` has the
   same message. The search leaves such stages out too: `--teeth 12-60 --fixed 40:1 --turns 18-20
   --sweeps 5` says "No gears make 18 to 20 turns a sweep.", though 40:1,23:47 does, and is accepted
   as `920:47`. Should a stage be allowed either way round if the whole train makes at least one
   turn? If not, should the message say to multiply the stages out?
7. **The advice can be to cut four gears where two are almost as good.**
   `--teeth 12-60 --stages 2 --present 17:14` says `Change to 53:49,59:50.`, which has 38.1%. The
   single pair 60:47 has 37.5%, but is 513th, so it isn't shown. The ticket says that new gears
   "aren't worth cutting for a point or two", and `--present 60:47` does say to keep that pair.
   Should a single pair within 2.0 points be named too?
8. **With slant, the best choice can overlap where the runner-up wouldn't.**
   `--teeth 12-60 --stages 2 --sweeps 50` picks 28:25,59:51, at 38.1% and 0.341 mm. On an arbor of
   10 mm, I work that out as 0.233 mm square to the line, which is less than its thickness. The
   second, 37:33,53:43, has 37.9% and would keep 0.297 mm. You settled that slant is left out, and
   README warns of it, but the output doesn't. Should it?
