# Line Lay Without Ridges

`linelay` is a command for someone who designs a fishing reel. As the reel's spool turns, a guide
moves the line back and forth along it, and gears set how many turns the spool makes on each trip.
If that's a simple ratio, the line lands on itself and builds ridges. You give the command the
spool's width, the line's thickness and the tooth counts that you can use. It ranks the ratios that
those gears can make, names the best, and shows how that one fills the spool.

## The words that it uses
- A **sweep** is one trip of the guide, there and back, and a **layer** is the line that it lays.
- A **pass** is the line that's laid on the way out in one sweep. The first begins at the start, so
  6 sweeps bring the line to the beginning of 6 more.
- A **gap** is the distance from one pass to the next one around the spool.
- **Evenness** is the narrowest gap as a share of the widest, so higher is better. Over many sweeps,
  the golden ratio's 38% is about the best there is.
- The **repeat** is the first sweep at which the pattern returns exactly. A near repeat is a sweep
  that comes closer to the start than any before it. The command finds both by expanding the ratio
  as a continued fraction.
- The **clearance** is the least distance that you'll allow between the centers of two passes. A
  ratio is **rejected** if two passes land closer than that within the number of sweeps that you
  choose, and otherwise it's **accepted**.
- A **stage** is a pair of gears, written as its two tooth counts, GUIDE:SPOOL. With 55:34, the
  spool makes 55/34 turns in a sweep.
- A **train** is one to three stages in a row. It's judged as the one pair whose counts are the
  products of theirs, so 51:12,59:13 is judged as 3009:156.

## Picking gears
Run `stet build`, which writes the program to tmp/main. This example has a spool 22.25 mm wide, line
0.25 mm thick and four sizes of gear. It asks for the three best ratios over 6 sweeps.

    $ tmp/main --width 22.25 --line 0.25 --teeth 13,21,34,55 --sweeps 6 --top 3
    Spool 22.25 mm wide, line 0.25 mm thick, clearance 0.25 mm, 6 sweeps

    Accepted 6 of 10 gear pairs. Each ratio is listed once, with its smallest gears:
    rank  gears  turns  evenness   closest  repeat  verdict   continued fraction
       1  55:34  1.618     37.5%  2.400 mm      34  accepted  [1; 1, 1, 1, 1, 1, 1, 2]
       2  34:21  1.619     37.5%  2.588 mm      21  accepted  [1; 1, 1, 1, 1, 1, 2]
       3  55:21  2.619     37.5%  1.600 mm      21  accepted  [2; 1, 1, 1, 1, 1, 2]

    The best choice is 55:34.
    Gears 55:34 make 1.618 turns a sweep, or [1; 1, 1, 1, 1, 1, 1, 2].
    Accepted: the closest passes are 2.400 mm apart.

    Repeats, in fractions of a turn (and along the spool):
    sweep  turns  misses the start by
        1      2  13/34 (10.400 mm)
        2      3  8/34 (6.400 mm)
        3      5  5/34 (4.000 mm)
        5      8  3/34 (2.400 mm)
        8     13  2/34 (1.600 mm)
       13     21  1/34 (0.800 mm)
       34     55  nothing: the pattern repeats exactly

    Gaps between passes as the layers build up:
    sweep  lands at  evenness  gaps
        1     21/34     61.9%  1 x 13/34 (10.400 mm) + 1 x 21/34 (16.800 mm)
        2      8/34     61.5%  1 x 8/34 (6.400 mm) + 2 x 13/34 (10.400 mm)
        3     29/34     38.4%  1 x 5/34 (4.000 mm) + 2 x 8/34 (6.400 mm) + 1 x 13/34 (10.400 mm)
        4     16/34     62.5%  2 x 5/34 (4.000 mm) + 3 x 8/34 (6.400 mm)
        5      3/34     37.5%  1 x 3/34 (2.400 mm) + 3 x 5/34 (4.000 mm) + 2 x 8/34 (6.400 mm)
        6     24/34     37.5%  2 x 3/34 (2.400 mm) + 4 x 5/34 (4.000 mm) + 1 x 8/34 (6.400 mm)

The list comes first. The line above it counts every train that's in range, even those that share a
ratio. In each row, **evenness** is its lowest value over the chosen sweeps, and **closest** is the
narrowest gap within them. Accepted ratios come first, and then rejected ones by how long they last.
Within that, higher evenness wins, then the later repeat, and then fewer turns. A ratio is shown
with its **smallest gears**, which are the train with the fewest stages, then the fewest teeth in
all, then the smallest counts from left to right.

The details of the best choice follow. Gaps and misses are exact fractions of a turn, and they
aren't reduced, so those of 51:12,59:13 are in 156ths. The millimeters beside each are the distance
that it makes along the spool, rounded down. A gap of more than half a sweep says `full width`
instead, since at some angle no line that goes that way lies between the flanges.

To see any one train in the same detail, even one that's rejected, give it to `--gears`:

    $ tmp/main --width 22.25 --line 0.25 --gears 50:20
    $ tmp/main --width 22 --line 0.28 --gears 8:1,17:14

## A slow guide
A slow guide needs a second stage or a worm. Say how many turns a sweep you want, and allow two
stages. Here and below, three dots stand for lines that are left out.

    $ tmp/main --width 22 --line 0.28 --teeth 12-60 --stages 2 --turns 18-20 --sweeps 5 --top 3
    Spool 22 mm wide, line 0.28 mm thick, clearance 0.28 mm, 5 sweeps

    Accepted 38 of 239 gear trains with 18 to 20 turns a sweep. Each ratio is listed once, with its smallest gears:
    rank        gears   turns  evenness   closest  repeat  verdict   continued fraction
       1  51:12,59:13  19.288     40.5%  0.303 mm      52  accepted  [19; 3, 2, 7]
       2  54:12,60:14  19.286     40.0%  0.321 mm       7  accepted  [19; 3, 2]
       3  49:12,55:12  18.715     39.8%  0.322 mm     144  accepted  [18; 1, 2, 1, 1, 20]

    The best choice is 51:12,59:13.
    ...

If the reel already has a stage, give it to `--fixed`. Each pair is then tried both ways round, so a
40:1 worm can be followed by 16:35, which speeds the guide up.

## Comparing the gears that you have
To see whether new gears are worth cutting, give the ones that the reel has now to `--present`:

    $ tmp/main --width 22.25 --line 0.25 --teeth 24-31 --sweeps 3 --present 41:32
    ...

    Your gears 41:32 have an evenness of 39.1%, and the best choice has 41.1%.
    Yours make 1.281 turns a sweep and repeat at sweep 32.
    The best choice makes 1.292 turns a sweep and repeats at sweep 24.
    Keep your gears.

The last line says to change, as in `Change to 31:24.`, in these cases:
- Your gears are more than 2.0 points less even than the best choice.
- They're rejected, or outside `--turns`, however even they are. A line gives each reason, as in
  `Yours are rejected at sweep 7.` or `Yours are outside 1 to 1.25 turns a sweep.`
- They repeat within the chosen sweeps, and sooner than the best choice does. Only `--clearance 0`
  would otherwise allow that.

If there's no best choice, you still get the figures for your gears. The reasons follow if they're
rejected or out of range, and otherwise you're told to keep them, however soon they repeat.

## Options and exit codes
Give `--width`, `--line`, and either `--teeth` or `--gears`. `--stages`, `--fixed`, `--turns` and
`--present` can't be given with `--gears`.

| Option | Meaning |
|-|-|
| `--width MM` | The spool's width between its flanges |
| `--line MM` | The line's thickness |
| `--teeth LIST` | The available tooth counts, such as `12-20,34,55`. If it's given again, the lists are added together |
| `--gears TRAIN` | One train, in place of `--teeth`: one to three stages joined by commas. Each is GUIDE:SPOOL, and either count may be the larger, as in `8:1,14:17` |
| `--stages N` | With 2, every two pairs from `--teeth` are tried, as well as every single pair. By default, 1 |
| `--fixed GUIDE:SPOOL` | A stage that the reel already has, such as a worm of `8:1`. It comes first in every train, and needn't be in `--teeth` |
| `--turns LOW-HIGH` | Keeps only the trains that make this many turns a sweep, with any fixed stage. Both ends count |
| `--present TRAIN` | The gears that the reel has now, written as for `--gears`, to compare with the best choice. It's the whole train, so `--fixed` isn't added to it, and its counts needn't be in `--teeth` |
| `--clearance MM` | The least distance between the centers of passes. By default, the line's thickness |
| `--sweeps N` | How many sweeps have to keep the clearance. By default, 10 |
| `--top N` | How many ratios to list. By default, 10 |

The command exits with 0 if a ratio is accepted, 1 if none is or none is in range, 2 for a wrong
option, 3 if the output can't be written, and 141 if its reader goes away. `--present` doesn't
change that.

## Limits
- **The line's slant is left out,** so a fast guide on a thin arbor needs extra clearance. Distances
  are along the spool, and square to the line they're smaller. For 1.6 turns a sweep on a spool
  20 mm wide, they're smaller by 2.5% if it's 35 mm across, but by 22% on an arbor of 10 mm.
- **The reel is an ideal one,** in the proofs too. Passes in opposite directions always cross, so
  only those that go the same way are compared. The proofs turn the spool a whole tooth at a time.
  NOTES.md says how the guide moves.
- **A single pair can be almost as even as the best two stages,** and still be too far down the list
  to be shown. A search with one stage will show it. For a spool 22 mm wide and line 0.28 mm thick,
  `--teeth 12-60 --stages 2` picks 53:49,59:50 at 38.1%, and `--teeth 12-60` picks 60:47 at 37.5%.
- **Without `--fixed`, only pairs with the larger count first are tried.** That leaves out some
  trains of two stages, such as 12:20,60:20. Give `--fixed 1:1` to try those too.
- **A repeat after the chosen sweeps is shown, but it only breaks a tie** in the ranking, and
  doesn't change the advice. For 4 sweeps on a spool 22 mm wide, `--teeth 12-60` picks 21:15, which
  repeats exactly at sweep 5.
- **A train has to make at least one turn a sweep,** and so does the stage of `--fixed`.
- **Numbers go up to a million,** which keeps the arithmetic exact. That holds for lengths, turns,
  tooth counts, sweeps and the product of a train's guide counts. Lengths and turns have up to three
  decimal places. A search that could build a larger train is refused, whatever `--turns` says, so
  two stages take gears of up to 1,000 teeth.
- **Every pair is tried,** so a long list of tooth counts is slow, though it isn't refused. With one
  stage, 1,000 counts take about 0.1 s, 10,000 take about 9 s, and a million would take a day or so.
  With two, `--teeth 10-120` takes about 0.1 s with `--turns 20-24`, 3 s with no range, and 13 s
  with `--fixed 8:1` and no range. Twice as many counts take 16 times as long, so all 1,000 would
  take hours.

## What's proved, and what's tested
These things are proved, for all the gears and spools that the command takes:
- **Repeats.** The repeat is the first sweep at which the pattern returns exactly, and no pass lands
  on another before it. A near repeat comes closer to the start than every sweep before it. Each has
  the right turns and miss, they're in order, and none is left out. The continued fraction equals
  the ratio.
- **Gaps.** After any sweep, there's one gap for each pass, and they add up to one full turn. Their
  sizes and counts are those of the real gaps between neighboring passes. The evenness, and its
  lowest value over the chosen sweeps, come from those gaps.
- **Rejection.** A ratio is rejected if, and only if, two passes land closer than the clearance
  within the chosen sweeps. The sweep that's named is the first to do so. So with any clearance
  above 0, an accepted ratio never lays one pass exactly on another within those sweeps.
- **Millimeters.** A distance in millimeters is how far the guide moves while the spool turns
  through that gap, rounded down. It always fits between the flanges. An accepted ratio's passes
  keep the clearance all the way around the spool, both out and back, and a rejected ratio's break
  it somewhere.
- **The search.** A train is listed, counted or recommended as the best only if it's made of your
  tooth counts, keeps to `--fixed` and `--stages`, makes at least one turn, and is in the range of
  `--turns`. Without `--fixed`, each of its pairs has the larger count first. Every such train is
  counted once, so with `--fixed` none is missed, whichever way round its pairs are. The number that
  are accepted is right. A search is found too large if, and only if, it could build a train over
  the limit.
- **Ranking.** The list is in the order given above. Every ratio of those trains is listed once,
  unless the list is full of better ones. It's shown with its smallest gears, so never with two
  chosen pairs where one would do. A train is judged by its overall ratio, in the list and with
  `--gears`.
- **The best choice.** It keeps the clearance, and none of those trains that's accepted is more
  even, to the 0.1% that's printed. There is one whenever one of them is accepted. Otherwise you're
  told which it is: that no gears make those turns, or that no ratio keeps the clearance.
- **Your present gears.** The evenness, turns and repeat that the advice prints for them and for the
  best choice are those of their overall ratios. You're told that they're rejected, with the right
  sweep, or outside the range, exactly when that's true. You're told to keep them if, and only if,
  neither is true, and any best choice is no more than 2.0 points ahead, and they don't repeat both
  within the chosen sweeps and before it does. You're never told to change to the ratio that you
  have. `--present` changes nothing else in the answer, or the exit code.
- **The wording.** The "Accepted:" or "Rejected:" sentence has the right outcome, sweep and
  distance, and says "exactly" only of an exact repeat. The list's evenness, closest, repeat and
  verdict columns are right, and so are "lands at" and evenness in the table of gaps. In the advice,
  turns a sweep are rounded to the nearest thousandth, with halves going up.
- **Finishing.** Working out the answer always ends, and can't crash unless memory runs out. Its
  exit code is 0 if a ratio is accepted, and 1 if none is.

These things are only tested:
- **The options.** Tests check that they're read, that their defaults are right, that a wrong
  command is refused, and that their values reach the proved code.
- **A train's overall ratio.** Tests check that its stages are multiplied correctly. Every proof
  about trains relies on that.
- **The rest of what's printed.** The proofs cover the figures, but only the wording named above. So
  tests alone check:
  - that the printed list and the counts above it are the ones that were worked out;
  - the list's rank, gears, turns and continued fraction columns, and so that the advice gives a
    ratio the same turns as the list does;
  - that the details are those of the train that's named, and their first line, with its turns;
  - the table of repeats, and the sweep and gaps columns (including `full width`) of the table of
    gaps;
  - how a train or a range is written, and that `--gears` reads a printed train back;
  - which rows and sections appear, and the layout.
- **The output.** Tests check that it's written, and that the exit code is passed on.

The tests compare the command's whole output and exit code with those of a model that turns the
gears a tooth at a time, and moves the guide between the flanges. That mostly covers 40 sweeps, with
up to 120 teeth in a pair, or 9 in each gear of a longer train. The printed gaps are also compared
with sorted passes for gears of any size, and in one case after a million sweeps. The printed exact
repeat is checked for gears of any size too.
test/run.sh runs the built program on large inputs, and with output that can't be written.
