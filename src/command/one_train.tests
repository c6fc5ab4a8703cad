// The details of one train, given by --gears.
import server/scenarios { CommandResult, run_command }
import ../gears { Stage }
import ../main { run, travel_22, width_22, with_tool }
import ../model { FewTeeth, TinyGear, gears_of }
import ./against_model { Asked, expect_report_of_train }

test "an accepted pair" with scenarios {
  stdout = """
    Spool 22.25 mm wide, line 0.25 mm thick, clearance 0.25 mm, 3 sweeps

    Gears 55:21 make 2.619 turns a sweep, or [2; 1, 1, 1, 1, 1, 2].
    Accepted: the closest passes are 2.400 mm apart.

    Repeats, in fractions of a turn (and along the spool):
    sweep  turns  misses the start by
        1      3  8/21 (6.400 mm)
        2      5  5/21 (4.000 mm)
        3      8  3/21 (2.400 mm)
        5     13  2/21 (1.600 mm)
        8     21  1/21 (0.800 mm)
       21     55  nothing: the pattern repeats exactly

    Gaps between passes as the layers build up:
    sweep  lands at  evenness  gaps
        1     13/21     61.5%  1 x 8/21 (6.400 mm) + 1 x 13/21 (10.400 mm)
        2      5/21     62.5%  1 x 5/21 (4.000 mm) + 2 x 8/21 (6.400 mm)
        3     18/21     37.5%  1 x 3/21 (2.400 mm) + 2 x 5/21 (4.000 mm) + 1 x 8/21 (6.400 mm)

    """

  with_tool(() => {
    expect run(travel_22, "--gears 55:21 --sweeps 3") == CommandResult { stdout }
  })
}

test "a simple ratio is rejected" with scenarios {
  stdout = """
    Spool 22.25 mm wide, line 0.25 mm thick, clearance 0.25 mm, 10 sweeps

    Gears 50:20 make 2.500 turns a sweep, or [2; 2].
    Rejected: sweep 2 lands exactly on the first pass.

    Repeats, in fractions of a turn (and along the spool):
    sweep  turns  misses the start by
        1      2  10/20 (8.800 mm)
        2      5  nothing: the pattern repeats exactly

    Gaps between passes as the layers build up:
    sweep  lands at  evenness  gaps
        1     10/20    100.0%  2 x 10/20 (8.800 mm)
        2      0/20      0.0%  1 x 0/20 (0.000 mm) + 2 x 10/20 (8.800 mm)
    Every later sweep lands on an earlier pass too.

    """

  with_tool(() => {
    expect run(travel_22, "--gears 50:20") == CommandResult { exit_code: 1, stdout }
  })
}

test "a near repeat is rejected only if it's inside the clearance" with scenarios {
  with_tool(() => {
    expect run(travel_22, "--gears 55:21 --clearance 0.8").exit_code == 0
    tighter = run(travel_22, "--gears 55:21 --clearance 0.801")
    expect tighter.exit_code == 1
    expect tighter.stdout.contains("Rejected: sweep 8 lands 0.800 mm from the first pass.\n")
  })
}

test "a ratio that's rejected at the last sweep has all of its layers" with scenarios {
  stdout = """
    Spool 22.25 mm wide, line 0.25 mm thick, clearance 0.801 mm, 8 sweeps

    Gears 55:21 make 2.619 turns a sweep, or [2; 1, 1, 1, 1, 1, 2].
    Rejected: sweep 8 lands 0.800 mm from the first pass.

    Repeats, in fractions of a turn (and along the spool):
    sweep  turns  misses the start by
        1      3  8/21 (6.400 mm)
        2      5  5/21 (4.000 mm)
        3      8  3/21 (2.400 mm)
        5     13  2/21 (1.600 mm)
        8     21  1/21 (0.800 mm)
       21     55  nothing: the pattern repeats exactly

    Gaps between passes as the layers build up:
    sweep  lands at  evenness  gaps
        1     13/21     61.5%  1 x 8/21 (6.400 mm) + 1 x 13/21 (10.400 mm)
        2      5/21     62.5%  1 x 5/21 (4.000 mm) + 2 x 8/21 (6.400 mm)
        3     18/21     37.5%  1 x 3/21 (2.400 mm) + 2 x 5/21 (4.000 mm) + 1 x 8/21 (6.400 mm)
        4     10/21     60.0%  2 x 3/21 (2.400 mm) + 3 x 5/21 (4.000 mm)
        5      2/21     40.0%  1 x 2/21 (1.600 mm) + 3 x 3/21 (2.400 mm) + 2 x 5/21 (4.000 mm)
        6     15/21     40.0%  2 x 2/21 (1.600 mm) + 4 x 3/21 (2.400 mm) + 1 x 5/21 (4.000 mm)
        7      7/21     66.6%  3 x 2/21 (1.600 mm) + 5 x 3/21 (2.400 mm)
        8     20/21     33.3%  1 x 1/21 (0.800 mm) + 4 x 2/21 (1.600 mm) + 4 x 3/21 (2.400 mm)

    """

  with_tool(() => {
    expect run(travel_22, "--gears 55:21 --sweeps 8 --clearance 0.801")
      == CommandResult { exit_code: 1, stdout }
  })
}

test "the table of gaps mentions later sweeps only if there are some" with scenarios {
  sweeps = each(4, 5, 6)
  with_tool(() => {
    stdout = run(travel_22, "--gears 8:5 --sweeps {sweeps}").stdout
    expect stdout.contains("Every later sweep") == (sweeps == 6)
  })
}

test "a train is judged as the products of its stages" with scenarios {
  stdout = """
    Spool 22 mm wide, line 0.28 mm thick, clearance 0.28 mm, 5 sweeps

    Gears 59:13,51:12 make 19.288 turns a sweep, or [19; 3, 2, 7].
    Accepted: the closest passes are 0.303 mm apart.

    Repeats, in fractions of a turn (and along the spool):
    sweep  turns  misses the start by
        1     19  45/156 (0.649 mm)
        3     58  21/156 (0.303 mm)
        7    135  3/156 (0.043 mm)
       52   1003  nothing: the pattern repeats exactly

    Gaps between passes as the layers build up:
    sweep  lands at  evenness  gaps
        1    45/156     40.5%  1 x 45/156 (0.649 mm) + 1 x 111/156 (1.602 mm)
        2    90/156     68.1%  2 x 45/156 (0.649 mm) + 1 x 66/156 (0.952 mm)
        3   135/156     46.6%  1 x 21/156 (0.303 mm) + 3 x 45/156 (0.649 mm)
        4    24/156     46.6%  2 x 21/156 (0.303 mm) + 1 x 24/156 (0.346 mm) + 2 x 45/156 (0.649 mm)
        5    69/156     46.6%  3 x 21/156 (0.303 mm) + 2 x 24/156 (0.346 mm) + 1 x 45/156 (0.649 mm)

    """

  with_tool(() => {
    expect run(width_22, "--gears 59:13,51:12 --sweeps 5") == CommandResult { stdout }
  })
}

test "a stage may speed the guide up" with scenarios {
  stdout = """
    Spool 22 mm wide, line 0.28 mm thick, clearance 0.28 mm, 4 sweeps

    Gears 8:1,14:17 make 6.588 turns a sweep, or [6; 1, 1, 2, 3].
    Accepted: the closest passes are 1.163 mm apart.

    Repeats, in fractions of a turn (and along the spool):
    sweep  turns  misses the start by
        1      7  7/17 (2.715 mm)
        2     13  3/17 (1.163 mm)
        5     33  1/17 (0.387 mm)
       17    112  nothing: the pattern repeats exactly

    Gaps between passes as the layers build up:
    sweep  lands at  evenness  gaps
        1     10/17     70.0%  1 x 7/17 (2.715 mm) + 1 x 10/17 (3.878 mm)
        2      3/17     42.8%  1 x 3/17 (1.163 mm) + 2 x 7/17 (2.715 mm)
        3     13/17     42.8%  2 x 3/17 (1.163 mm) + 1 x 4/17 (1.551 mm) + 1 x 7/17 (2.715 mm)
        4      6/17     75.0%  3 x 3/17 (1.163 mm) + 2 x 4/17 (1.551 mm)

    """

  with_tool(() => {
    expect run(width_22, "--gears 8:1,14:17 --sweeps 4") == CommandResult { stdout }
  })
}

test "three stages are judged as their products, and --top changes nothing" with scenarios {
  stdout = """
    Spool 22 mm wide, line 0.28 mm thick, clearance 0.28 mm, 4 sweeps

    Gears 10:20,9:1,5:9 make 2.500 turns a sweep, or [2; 2].
    Rejected: sweep 2 lands exactly on the first pass.

    Repeats, in fractions of a turn (and along the spool):
    sweep  turns  misses the start by
        1      2  90/180 (8.688 mm)
        2      5  nothing: the pattern repeats exactly

    Gaps between passes as the layers build up:
    sweep  lands at  evenness  gaps
        1    90/180    100.0%  2 x 90/180 (8.688 mm)
        2     0/180      0.0%  1 x 0/180 (0.000 mm) + 2 x 90/180 (8.688 mm)
    Every later sweep lands on an earlier pass too.

    """

  with_tool(() => {
    expect run(width_22, "--gears 10:20,9:1,5:9 --sweeps 4 --top 1")
      == CommandResult { exit_code: 1, stdout }
  })
}

test "a pair's whole report is the model's" (asked: Asked, one: FewTeeth, other: FewTeeth)
    with scenarios {
  with_tool(() => expect_report_of_train(asked, [gears_of(one, other)]))
}

test "a train's whole report is the model's, whichever way round its stages are" (
  asked: Asked,
  counts: [(TinyGear, TinyGear); 3],
  has_three: Bool,
) with scenarios {
  stages = model.train_of(counts.first_items(if has_three { 3 } else { 2 }))
  with_tool(() => expect_report_of_train(asked, stages))
}

test "a long table of repeats is the model's" with scenarios {
  asked = Asked { line: 25, spare: 2200, clearance: none, sweeps: 40 }
  with_tool(() => expect_report_of_train(asked, [Stage { guide: 1597, spool: 610 }]))
}

test "--gears gives a recommended train the same details" (asked: Asked, given: [FewTeeth; 5])
    with scenarios {
  teeth = given.map(count => "{count}").join(",")
  with_tool(() => {
    ranked = run_command("{asked.options()} --teeth {teeth} --stages 2 --fixed 69:4")
    (_, some(ending)) = ranked.stdout.cut_text("The best choice is ") else return
    (pick, some(details)) = ending.cut_text(".\n") else panic("the details follow the pick")
    examined = run_command("{asked.options()} --gears {pick}")
    expect examined.exit_code == 0 and examined.stdout.ends_with("\n\n{details}")
  })
}
