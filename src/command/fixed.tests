// Searches that follow a stage given by --fixed.
import server/scenarios { CommandResult }
import ../main { run, travel_22, width_22, with_tool }

test "a fixed stage comes first in every train" with scenarios {
  stdout = """
    Spool 22 mm wide, line 0.28 mm thick, clearance 0.28 mm, 6 sweeps

    Accepted 14 of 36 gear trains with 9 to 10 turns a sweep. Each ratio is listed once, with its smallest gears:
    rank      gears  turns  evenness   closest  repeat  verdict   continued fraction
       1  8:1,17:14  9.714     40.0%  0.638 mm       7  accepted  [9; 1, 2, 2]
       2  8:1,29:25  9.280     38.8%  0.561 mm      25  accepted  [9; 3, 1, 1, 3]
       3  8:1,15:13  9.231     30.0%  0.362 mm      13  accepted  [9; 4, 3]
       4  8:1,22:18  9.778     28.5%  0.493 mm       9  accepted  [9; 1, 3, 2]

    The best choice is 8:1,17:14.
    Gears 8:1,17:14 make 9.714 turns a sweep, or [9; 1, 2, 2].
    Accepted: the closest passes are 0.638 mm apart.

    Repeats, in fractions of a turn (and along the spool):
    sweep  turns  misses the start by
        1     10  4/14 (1.277 mm)
        3     29  2/14 (0.638 mm)
        7     68  nothing: the pattern repeats exactly

    Gaps between passes as the layers build up:
    sweep  lands at  evenness  gaps
        1     10/14     40.0%  1 x 4/14 (1.277 mm) + 1 x 10/14 (3.194 mm)
        2      6/14     66.6%  2 x 4/14 (1.277 mm) + 1 x 6/14 (1.916 mm)
        3      2/14     50.0%  1 x 2/14 (0.638 mm) + 3 x 4/14 (1.277 mm)
        4     12/14     50.0%  3 x 2/14 (0.638 mm) + 2 x 4/14 (1.277 mm)
        5      8/14     50.0%  5 x 2/14 (0.638 mm) + 1 x 4/14 (1.277 mm)
        6      4/14    100.0%  7 x 2/14 (0.638 mm)

    """

  with_tool(() => {
    expect run(width_22, "--teeth 12-30 --fixed 8:1 --turns 9-10 --sweeps 6 --top 4")
      == CommandResult { stdout }
  })
}

test "a fixed stage is never tried by itself" with scenarios {
  with_tool(() => {
    lines = run(travel_22, "--teeth 12 --fixed 8:1").stdout.lines().map(line => copy line)
    expect lines[2].starts_with("Accepted 0 of 1 gear train. ")
    expect lines[4].starts_with("   1  8:1,12:12  8.000 ")
  })
}

test "a fixed stage and one tooth count make one train" with scenarios {
  stdout = """
    Spool 22 mm wide, line 0.28 mm thick, clearance 0.28 mm, 1 sweep

    Accepted 0 of 1 gear train. Each ratio is listed once, with its smallest gears:
    rank      gears  turns  evenness   closest  repeat  verdict              continued fraction
       1  8:1,12:12  8.000      0.0%  0.000 mm       1  rejected at sweep 1  [8]

    No ratio keeps the clearance. Try fewer sweeps, less clearance or other gears.

    """

  with_tool(() => {
    expect run(width_22, "--teeth 12 --fixed 8:1 --sweeps 1")
      == CommandResult { exit_code: 1, stdout }
  })
}

test "after a fixed stage, a pair may speed the guide up" with scenarios {
  stdout = """
    Spool 22 mm wide, line 0.28 mm thick, clearance 0.28 mm, 5 sweeps

    Accepted 9 of 87 gear trains with 18 to 20 turns a sweep. Each ratio is listed once, with its smallest gears:
    rank       gears   turns  evenness   closest  repeat  verdict   continued fraction
       1  40:1,16:35  18.286     40.0%  0.339 mm       7  accepted  [18; 3, 2]
       2  40:1,27:56  19.286     40.0%  0.321 mm       7  accepted  [19; 3, 2]
       3  40:1,23:47  19.574     35.0%  0.283 mm      47  accepted  [19; 1, 1, 2, 1, 6]

    The best choice is 40:1,16:35.
    Gears 40:1,16:35 make 18.286 turns a sweep, or [18; 3, 2].
    Accepted: the closest passes are 0.339 mm apart.

    Repeats, in fractions of a turn (and along the spool):
    sweep  turns  misses the start by
        1     18  10/35 (0.678 mm)
        3     55  5/35 (0.339 mm)
        7    128  nothing: the pattern repeats exactly

    Gaps between passes as the layers build up:
    sweep  lands at  evenness  gaps
        1     10/35     40.0%  1 x 10/35 (0.678 mm) + 1 x 25/35 (1.696 mm)
        2     20/35     66.6%  2 x 10/35 (0.678 mm) + 1 x 15/35 (1.018 mm)
        3     30/35     50.0%  1 x 5/35 (0.339 mm) + 3 x 10/35 (0.678 mm)
        4      5/35     50.0%  3 x 5/35 (0.339 mm) + 2 x 10/35 (0.678 mm)
        5     15/35     50.0%  5 x 5/35 (0.339 mm) + 1 x 10/35 (0.678 mm)

    """

  with_tool(() => {
    expect run(width_22, "--teeth 12-60 --fixed 40:1 --turns 18-20 --sweeps 5 --top 3")
      == CommandResult { stdout }
  })
}

test "without --fixed, only pairs with the larger count first are tried" with scenarios {
  // Only 12:20,60:20 makes 1.8 turns a sweep.
  search = "--teeth 12,20,60 --stages 2 --turns 1.8-1.8"
  with_tool(() => {
    expect run(travel_22, search).stdout.ends_with("No gears make 1.8 to 1.8 turns a sweep.\n")
    expect run(travel_22, "{search} --fixed 1:1").stdout.contains("   1  1:1,12:20,60:20  1.800 ")
  })
}

test "two pairs follow a fixed stage only where one won't do" with scenarios {
  stdout = """
    Spool 22 mm wide, line 0.28 mm thick, clearance 0.28 mm, 2 sweeps

    Accepted 14 of 32 gear trains with 7 to 14 turns a sweep. Each ratio is listed once, with its smallest gears:
    rank            gears   turns  evenness   closest  repeat  verdict              continued fraction
       1        7:2,24:10   8.400     50.0%  1.034 mm       5  accepted             [8; 2, 2]
       2  7:2,20:10,20:12  11.667     50.0%  1.241 mm       3  accepted             [11; 1, 2]
       3  7:2,20:12,20:12   9.722     38.4%  1.241 mm      18  accepted             [9; 1, 2, 1, 1, 2]
       4  7:2,12:10,24:10  10.080      8.6%  0.344 mm      25  accepted             [10; 12, 2]
       5        7:2,20:10   7.000      0.0%  0.000 mm       1  rejected at sweep 1  [7]
       6  7:2,20:10,20:10  14.000      0.0%  0.000 mm       1  rejected at sweep 1  [14]

    The best choice is 7:2,24:10.
    Gears 7:2,24:10 make 8.400 turns a sweep, or [8; 2, 2].
    Accepted: the closest passes are 1.034 mm apart.

    Repeats, in fractions of a turn (and along the spool):
    sweep  turns  misses the start by
        1      8  8/20 (2.068 mm)
        2     17  4/20 (1.034 mm)
        5     42  nothing: the pattern repeats exactly

    Gaps between passes as the layers build up:
    sweep  lands at  evenness  gaps
        1      8/20     66.6%  1 x 8/20 (2.068 mm) + 1 x 12/20 (3.102 mm)
        2     16/20     50.0%  1 x 4/20 (1.034 mm) + 2 x 8/20 (2.068 mm)

    """

  with_tool(() => {
    expect run(width_22, "--teeth 10,12,20,24 --fixed 7:2 --stages 2 --turns 7-14 --sweeps 2")
      == CommandResult { stdout }
  })
}

test "a second pair can make up for a first that's below one turn by itself" with scenarios {
  // 2:1,10:33 makes 0.606 turns a sweep, but 2:1,10:33,20:10 counts. The other four have 20:33,
  // alone or with a pair of equal gears.
  with_tool(() => {
    stdout = run(width_22, "--teeth 10,20,33 --fixed 2:1 --stages 2 --turns 1.212-1.213").stdout
    expect stdout.contains(" of 5 gear trains ") and stdout.contains("   1  2:1,20:33  1.212 ")
  })
}
