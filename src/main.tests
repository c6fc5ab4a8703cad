// These tests run the real main on a simulated machine.
import server/scenarios { CommandResult, run_command }
import ./gears { Stage }
import ./model { FewTeeth, Request, SmallGear, SmallTop, TinyGear, gears_of }
import ./command/against_model {
  Asked, Nudge, expect_report_of_search, expect_report_of_train, narrowed,
}

pub fn with_tool(scene: fn()) { scenarios.run(main, autostart: false, scene) }

// The two spools that the examples use. On the first the guide travels 22 mm, which gives round
// distances, and the second is 22 mm wide.
pub const travel_22 = "--width 22.25 --line 0.25"
pub const width_22 = "--width 22 --line 0.28"

pub fn run(spool: Str, arguments: Str) -> CommandResult { run_command("{spool} {arguments}") }

test "an accepted pair" with scenarios {
  stdout = """
    Spool 22.25 mm wide, line 0.25 mm thick, clearance 0.25 mm, 3 sweeps

    Gears 55:21 make 2.619 turns a sweep, or [2; 1, 1, 1, 1, 1, 2].
    Accepted: the closest passes are 2.400 mm apart.

    Repeats, in fractions of a turn (and along the spool):
    sweep  turns  misses the start by
        1      3  8/21 (6.400 mm)
        2      5  5/21 (4.000 mm)
        3      8  3/21 (2.400 mm)
        5     13  2/21 (1.600 mm)
        8     21  1/21 (0.800 mm)
       21     55  nothing: the pattern repeats exactly

    Gaps between passes as the layers build up:
    sweep  lands at  evenness  gaps
        1     13/21     61.5%  1 x 8/21 (6.400 mm) + 1 x 13/21 (10.400 mm)
        2      5/21     62.5%  1 x 5/21 (4.000 mm) + 2 x 8/21 (6.400 mm)
        3     18/21     37.5%  1 x 3/21 (2.400 mm) + 2 x 5/21 (4.000 mm) + 1 x 8/21 (6.400 mm)

    """

  with_tool(() => {
    expect run(travel_22, "--gears 55:21 --sweeps 3") == CommandResult { stdout }
  })
}

test "a simple ratio is rejected" with scenarios {
  stdout = """
    Spool 22.25 mm wide, line 0.25 mm thick, clearance 0.25 mm, 10 sweeps

    Gears 50:20 make 2.500 turns a sweep, or [2; 2].
    Rejected: sweep 2 lands exactly on the first pass.

    Repeats, in fractions of a turn (and along the spool):
    sweep  turns  misses the start by
        1      2  10/20 (8.800 mm)
        2      5  nothing: the pattern repeats exactly

    Gaps between passes as the layers build up:
    sweep  lands at  evenness  gaps
        1     10/20    100.0%  2 x 10/20 (8.800 mm)
        2      0/20      0.0%  1 x 0/20 (0.000 mm) + 2 x 10/20 (8.800 mm)
    Every later sweep lands on an earlier pass too.

    """

  with_tool(() => {
    expect run(travel_22, "--gears 50:20") == CommandResult { exit_code: 1, stdout }
  })
}

test "a near repeat is rejected only if it's inside the clearance" with scenarios {
  with_tool(() => {
    expect run(travel_22, "--gears 55:21 --clearance 0.8").exit_code == 0
    tighter = run(travel_22, "--gears 55:21 --clearance 0.801")
    expect tighter.exit_code == 1
    expect tighter.stdout.contains("Rejected: sweep 8 lands 0.800 mm from the first pass.\n")
  })
}

test "the ranking is followed by the details of the best choice" with scenarios {
  ranked = """
    Spool 22.25 mm wide, line 0.25 mm thick, clearance 0.25 mm, 6 sweeps

    Accepted 6 of 10 gear pairs. Each ratio is listed once, with its smallest gears:
    rank  gears  turns  evenness   closest  repeat  verdict   continued fraction
       1  55:34  1.618     37.5%  2.400 mm      34  accepted  [1; 1, 1, 1, 1, 1, 1, 2]
       2  34:21  1.619     37.5%  2.588 mm      21  accepted  [1; 1, 1, 1, 1, 1, 2]
       3  55:21  2.619     37.5%  1.600 mm      21  accepted  [2; 1, 1, 1, 1, 1, 2]

    The best choice is 55:34.

    """

  with_tool(() => {
    (_, some(details)) = run(travel_22, "--gears 55:34 --sweeps 6").stdout.cut_text("\n\n")
      else panic("a blank line follows the heading")
    expect run(travel_22, "--teeth 13,21,34,55 --sweeps 6 --top 3")
      == CommandResult { stdout: ranked + details }
  })
}

test "nothing is recommended if every ratio is rejected" with scenarios {
  stdout = """
    Spool 22.25 mm wide, line 0.25 mm thick, clearance 0.25 mm, 10 sweeps

    Accepted 0 of 10 gear pairs. Each ratio is listed once, with its smallest gears:
    rank  gears  turns  evenness   closest  repeat  verdict              continued fraction
       1  30:25  1.200      0.0%  0.000 mm       5  rejected at sweep 5  [1; 5]
       2  25:20  1.250      0.0%  0.000 mm       4  rejected at sweep 4  [1; 4]
       3  30:20  1.500      0.0%  0.000 mm       2  rejected at sweep 2  [1; 2]
       4  25:10  2.500      0.0%  0.000 mm       2  rejected at sweep 2  [2; 2]

    No ratio keeps the clearance. Try fewer sweeps, less clearance or other gears.

    """

  with_tool(() => {
    expect run(travel_22, "--teeth 10,20,25,30 --top 4") == CommandResult { exit_code: 1, stdout }
  })
}

test "the clearance is the line's thickness unless it's given" with scenarios {
  with_tool(() => {
    expect run_command("--width 22.8 --line 0.8 --gears 55:21").exit_code == 0
    expect run_command("--width 22.801 --line 0.801 --gears 55:21").exit_code == 1
  })
}

test "--help lists the options" with scenarios {
  stdout = """
    usage: linelay [options]
    Picks a spool winding ratio whose turns fill the gaps evenly.
      --width MM           the spool's width between its flanges (required)
      --line MM            the line's thickness (required)
      --teeth LIST         the available tooth counts, such as 12-20,34,55 (can be repeated)
      --gears TRAIN        one train to examine in place of --teeth, such as 55:21 or 51:12,59:13
      --stages N           the most pairs to choose from --teeth, 1 or 2 (1 by default)
      --fixed GUIDE:SPOOL  a stage that the reel already has, such as a worm of 8:1
      --turns LOW-HIGH     keep only gears that make this many turns a sweep, such as 18-20
      --present TRAIN      the whole train that the reel has now, to compare with the best choice
      --clearance MM       the least distance between the centers of passes (--line by default)
      --sweeps N           how many sweeps, there and back, have to keep the clearance (10 by default)
      --top N              how many ratios to list (10 by default)
      -h, --help

    """

  with_tool(() => { expect run_command("--help") == CommandResult { stdout } })
}

test "a second --teeth adds to the first" with scenarios {
  with_tool(() => {
    expect run(travel_22, "--teeth 21,55 --teeth 34") == run(travel_22, "--teeth 21,34,55")
  })
}

test "a pair's whole report is the model's" (asked: Asked, one: FewTeeth, other: FewTeeth)
    with scenarios {
  with_tool(() => expect_report_of_train(asked, [gears_of(one, other)]))
}

test "a train's whole report is the model's, whichever way round its stages are" (
  asked: Asked,
  counts: [(TinyGear, TinyGear); 3],
  has_three: Bool,
) with scenarios {
  stages = model.train_of(counts.first_items(if has_three { 3 } else { 2 }))
  with_tool(() => expect_report_of_train(asked, stages))
}

test "a ranking's whole report is the model's" (
  asked: Asked,
  first: SmallGear,
  rest: List<SmallGear>,
  top: SmallTop?,
) with scenarios {
  request = Request { counts: [first] + rest.first_items(7) }
  with_tool(() => expect_report_of_search(asked, request, top))
}

type ListSize = Int where 1 <= it <= 4

test "every count is ranked, however the counts are split into lists" (
  asked: Asked,
  counts: [SmallGear; 6],
  list_size: ListSize,
) with scenarios {
  with_tool(() => expect_report_of_search(asked, Request { counts }, none, list_size))
}

test "the table of gaps mentions later sweeps only if there are some" with scenarios {
  sweeps = each(4, 5, 6)
  with_tool(() => {
    stdout = run(travel_22, "--gears 8:5 --sweeps {sweeps}").stdout
    expect stdout.contains("Every later sweep") == (sweeps == 6)
  })
}

test "ten ratios are listed unless --top is given, with the rejected ones last" with scenarios {
  // These gears make 11 ratios, of which 6 keep a clearance of 0.9 mm.
  asked = Asked { line: 25, spare: 2200, clearance: 90, sweeps: none }
  with_tool(() => expect_report_of_search(asked, Request { counts: [13, 17, 21, 34, 55] }, none))
}

test "a long table of repeats is the model's" with scenarios {
  asked = Asked { line: 25, spare: 2200, clearance: none, sweeps: 40 }
  with_tool(() => expect_report_of_train(asked, [Stage { guide: 1597, spool: 610 }]))
}

test "large counts of pairs have commas" with scenarios {
  with_tool(() => {
    expect run(travel_22, "--teeth 1-50 --clearance 0").stdout
      .contains("Accepted 1,275 of 1,275 gear pairs.")
  })
}

test "a train is judged as the products of its stages" with scenarios {
  stdout = """
    Spool 22 mm wide, line 0.28 mm thick, clearance 0.28 mm, 5 sweeps

    Gears 59:13,51:12 make 19.288 turns a sweep, or [19; 3, 2, 7].
    Accepted: the closest passes are 0.303 mm apart.

    Repeats, in fractions of a turn (and along the spool):
    sweep  turns  misses the start by
        1     19  45/156 (0.649 mm)
        3     58  21/156 (0.303 mm)
        7    135  3/156 (0.043 mm)
       52   1003  nothing: the pattern repeats exactly

    Gaps between passes as the layers build up:
    sweep  lands at  evenness  gaps
        1    45/156     40.5%  1 x 45/156 (0.649 mm) + 1 x 111/156 (1.602 mm)
        2    90/156     68.1%  2 x 45/156 (0.649 mm) + 1 x 66/156 (0.952 mm)
        3   135/156     46.6%  1 x 21/156 (0.303 mm) + 3 x 45/156 (0.649 mm)
        4    24/156     46.6%  2 x 21/156 (0.303 mm) + 1 x 24/156 (0.346 mm) + 2 x 45/156 (0.649 mm)
        5    69/156     46.6%  3 x 21/156 (0.303 mm) + 2 x 24/156 (0.346 mm) + 1 x 45/156 (0.649 mm)

    """

  with_tool(() => {
    expect run(width_22, "--gears 59:13,51:12 --sweeps 5") == CommandResult { stdout }
  })
}

test "--turns keeps only the pairs whose exact ratio is in range" with scenarios {
  stdout = """
    Spool 22.25 mm wide, line 0.25 mm thick, clearance 0.25 mm, 3 sweeps

    Accepted 1 of 2 gear pairs with 2.5 to 2.619 turns a sweep. Each ratio is listed once, with its smallest gears:
    rank  gears  turns  evenness   closest  repeat  verdict              continued fraction
       1  34:13  2.615     40.0%  2.588 mm      13  accepted             [2; 1, 1, 1, 1, 2]
       2  55:22  2.500      0.0%  0.000 mm       2  rejected at sweep 2  [2; 2]

    The best choice is 34:13.
    Gears 34:13 make 2.615 turns a sweep, or [2; 1, 1, 1, 1, 2].
    Accepted: the closest passes are 2.588 mm apart.

    Repeats, in fractions of a turn (and along the spool):
    sweep  turns  misses the start by
        1      3  5/13 (6.470 mm)
        2      5  3/13 (3.882 mm)
        3      8  2/13 (2.588 mm)
        5     13  1/13 (1.294 mm)
       13     34  nothing: the pattern repeats exactly

    Gaps between passes as the layers build up:
    sweep  lands at  evenness  gaps
        1      8/13     62.5%  1 x 5/13 (6.470 mm) + 1 x 8/13 (10.352 mm)
        2      3/13     60.0%  1 x 3/13 (3.882 mm) + 2 x 5/13 (6.470 mm)
        3     11/13     40.0%  1 x 2/13 (2.588 mm) + 2 x 3/13 (3.882 mm) + 1 x 5/13 (6.470 mm)

    """

  with_tool(() => {
    expect run(travel_22, "--teeth 13,21,22,34,55 --turns 2.5-2.619 --sweeps 3")
      == CommandResult { stdout }
  })
}

test "one line says that nothing is in range" with scenarios {
  stdout = """
    Spool 22 mm wide, line 0.28 mm thick, clearance 0.28 mm, 10 sweeps

    No gears make 5.001 to 20.5 turns a sweep.

    """

  with_tool(() => {
    expect run(width_22, "--teeth 12-60 --turns 5.001-20.50")
      == CommandResult { exit_code: 1, stdout }
  })
}

test "the report of a range is the model's" (
  asked: Asked,
  counts: [SmallGear; 6],
  worm: (TinyGear, TinyGear)?,
  ends: [(u8, Nudge); 2],
  top: SmallTop?,
) with scenarios {
  request = Request { counts, fixed: worm.map(((one, other)) => gears_of(one, other)) }
  with_tool(() => expect_report_of_search(asked, narrowed(request, ends), top))
}

test "the last of a search's repeated options counts" with scenarios {
  with_tool(() => {
    expect run(travel_22, "--teeth 12-20 --turns 7-8 --turns 1-1.5")
      == run(travel_22, "--teeth 12-20 --turns 1-1.5")
    expect run(travel_22, "--teeth 12-20 --fixed 99999:1 --fixed 7:2")
      == run(travel_22, "--teeth 12-20 --fixed 7:2")
    expect run(travel_22, "--teeth 12-20 --stages 2 --stages 1") == run(travel_22, "--teeth 12-20")
  })
}

test "--gears gives a recommended train the same details" (asked: Asked, given: [FewTeeth; 5])
    with scenarios {
  teeth = given.map(count => "{count}").join(",")
  with_tool(() => {
    ranked = run_command("{asked.options()} --teeth {teeth} --stages 2 --fixed 69:4")
    (_, some(ending)) = ranked.stdout.cut_text("The best choice is ") else return
    (pick, some(details)) = ending.cut_text(".\n") else panic("the details follow the pick")
    examined = run_command("{asked.options()} --gears {pick}")
    expect examined.exit_code == 0 and examined.stdout.ends_with("\n\n{details}")
  })
}

test "a stage may speed the guide up" with scenarios {
  stdout = """
    Spool 22 mm wide, line 0.28 mm thick, clearance 0.28 mm, 4 sweeps

    Gears 8:1,14:17 make 6.588 turns a sweep, or [6; 1, 1, 2, 3].
    Accepted: the closest passes are 1.163 mm apart.

    Repeats, in fractions of a turn (and along the spool):
    sweep  turns  misses the start by
        1      7  7/17 (2.715 mm)
        2     13  3/17 (1.163 mm)
        5     33  1/17 (0.387 mm)
       17    112  nothing: the pattern repeats exactly

    Gaps between passes as the layers build up:
    sweep  lands at  evenness  gaps
        1     10/17     70.0%  1 x 7/17 (2.715 mm) + 1 x 10/17 (3.878 mm)
        2      3/17     42.8%  1 x 3/17 (1.163 mm) + 2 x 7/17 (2.715 mm)
        3     13/17     42.8%  2 x 3/17 (1.163 mm) + 1 x 4/17 (1.551 mm) + 1 x 7/17 (2.715 mm)
        4      6/17     75.0%  3 x 3/17 (1.163 mm) + 2 x 4/17 (1.551 mm)

    """

  with_tool(() => {
    expect run(width_22, "--gears 8:1,14:17 --sweeps 4") == CommandResult { stdout }
  })
}

test "a ratio that's rejected at the last sweep has all of its layers" with scenarios {
  stdout = """
    Spool 22.25 mm wide, line 0.25 mm thick, clearance 0.801 mm, 8 sweeps

    Gears 55:21 make 2.619 turns a sweep, or [2; 1, 1, 1, 1, 1, 2].
    Rejected: sweep 8 lands 0.800 mm from the first pass.

    Repeats, in fractions of a turn (and along the spool):
    sweep  turns  misses the start by
        1      3  8/21 (6.400 mm)
        2      5  5/21 (4.000 mm)
        3      8  3/21 (2.400 mm)
        5     13  2/21 (1.600 mm)
        8     21  1/21 (0.800 mm)
       21     55  nothing: the pattern repeats exactly

    Gaps between passes as the layers build up:
    sweep  lands at  evenness  gaps
        1     13/21     61.5%  1 x 8/21 (6.400 mm) + 1 x 13/21 (10.400 mm)
        2      5/21     62.5%  1 x 5/21 (4.000 mm) + 2 x 8/21 (6.400 mm)
        3     18/21     37.5%  1 x 3/21 (2.400 mm) + 2 x 5/21 (4.000 mm) + 1 x 8/21 (6.400 mm)
        4     10/21     60.0%  2 x 3/21 (2.400 mm) + 3 x 5/21 (4.000 mm)
        5      2/21     40.0%  1 x 2/21 (1.600 mm) + 3 x 3/21 (2.400 mm) + 2 x 5/21 (4.000 mm)
        6     15/21     40.0%  2 x 2/21 (1.600 mm) + 4 x 3/21 (2.400 mm) + 1 x 5/21 (4.000 mm)
        7      7/21     66.6%  3 x 2/21 (1.600 mm) + 5 x 3/21 (2.400 mm)
        8     20/21     33.3%  1 x 1/21 (0.800 mm) + 4 x 2/21 (1.600 mm) + 4 x 3/21 (2.400 mm)

    """

  with_tool(() => {
    expect run(travel_22, "--gears 55:21 --sweeps 8 --clearance 0.801")
      == CommandResult { exit_code: 1, stdout }
  })
}

test "three stages are judged as their products, and --top changes nothing" with scenarios {
  stdout = """
    Spool 22 mm wide, line 0.28 mm thick, clearance 0.28 mm, 4 sweeps

    Gears 10:20,9:1,5:9 make 2.500 turns a sweep, or [2; 2].
    Rejected: sweep 2 lands exactly on the first pass.

    Repeats, in fractions of a turn (and along the spool):
    sweep  turns  misses the start by
        1      2  90/180 (8.688 mm)
        2      5  nothing: the pattern repeats exactly

    Gaps between passes as the layers build up:
    sweep  lands at  evenness  gaps
        1    90/180    100.0%  2 x 90/180 (8.688 mm)
        2     0/180      0.0%  1 x 0/180 (0.000 mm) + 2 x 90/180 (8.688 mm)
    Every later sweep lands on an earlier pass too.

    """

  with_tool(() => {
    expect run(width_22, "--gears 10:20,9:1,5:9 --sweeps 4 --top 1")
      == CommandResult { exit_code: 1, stdout }
  })
}
