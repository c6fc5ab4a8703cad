// The list that a search prints, and how --turns narrows it.
import server/scenarios { CommandResult }
import ../main { run, travel_22, width_22, with_tool }
import ../model { Request, SmallGear, SmallTop, TinyGear, gears_of }
import ./against_model { Asked, Nudge, expect_report_of_search, narrowed }

type ListSize = Int where 1 <= it <= 4

test "the ranking is followed by the details of the best choice" with scenarios {
  ranked = """
    Spool 22.25 mm wide, line 0.25 mm thick, clearance 0.25 mm, 6 sweeps

    Accepted 6 of 10 gear pairs. Each ratio is listed once, with its smallest gears:
    rank  gears  turns  evenness   closest  repeat  verdict   continued fraction
       1  55:34  1.618     37.5%  2.400 mm      34  accepted  [1; 1, 1, 1, 1, 1, 1, 2]
       2  34:21  1.619     37.5%  2.588 mm      21  accepted  [1; 1, 1, 1, 1, 1, 2]
       3  55:21  2.619     37.5%  1.600 mm      21  accepted  [2; 1, 1, 1, 1, 1, 2]

    The best choice is 55:34.

    """

  with_tool(() => {
    (_, some(details)) = run(travel_22, "--gears 55:34 --sweeps 6").stdout.cut_text("\n\n")
      else panic("a blank line follows the heading")
    expect run(travel_22, "--teeth 13,21,34,55 --sweeps 6 --top 3")
      == CommandResult { stdout: ranked + details }
  })
}

test "nothing is recommended if every ratio is rejected" with scenarios {
  stdout = """
    Spool 22.25 mm wide, line 0.25 mm thick, clearance 0.25 mm, 10 sweeps

    Accepted 0 of 10 gear pairs. Each ratio is listed once, with its smallest gears:
    rank  gears  turns  evenness   closest  repeat  verdict              continued fraction
       1  30:25  1.200      0.0%  0.000 mm       5  rejected at sweep 5  [1; 5]
       2  25:20  1.250      0.0%  0.000 mm       4  rejected at sweep 4  [1; 4]
       3  30:20  1.500      0.0%  0.000 mm       2  rejected at sweep 2  [1; 2]
       4  25:10  2.500      0.0%  0.000 mm       2  rejected at sweep 2  [2; 2]

    No ratio keeps the clearance. Try fewer sweeps, less clearance or other gears.

    """

  with_tool(() => {
    expect run(travel_22, "--teeth 10,20,25,30 --top 4") == CommandResult { exit_code: 1, stdout }
  })
}

test "ten ratios are listed unless --top is given, with the rejected ones last" with scenarios {
  // These gears make 11 ratios, of which 6 keep a clearance of 0.9 mm.
  asked = Asked { line: 25, spare: 2200, clearance: 90, sweeps: none }
  with_tool(() => expect_report_of_search(asked, Request { counts: [13, 17, 21, 34, 55] }, none))
}

test "large counts of pairs have commas" with scenarios {
  with_tool(() => {
    expect run(travel_22, "--teeth 1-50 --clearance 0").stdout
      .contains("Accepted 1,275 of 1,275 gear pairs.")
  })
}

test "a ranking's whole report is the model's" (
  asked: Asked,
  first: SmallGear,
  rest: List<SmallGear>,
  top: SmallTop?,
) with scenarios {
  request = Request { counts: [first] + rest.first_items(7) }
  with_tool(() => expect_report_of_search(asked, request, top))
}

test "every count is ranked, however the counts are split into lists" (
  asked: Asked,
  counts: [SmallGear; 6],
  list_size: ListSize,
) with scenarios {
  with_tool(() => expect_report_of_search(asked, Request { counts }, none, list_size))
}

test "--turns keeps only the pairs whose exact ratio is in range" with scenarios {
  stdout = """
    Spool 22.25 mm wide, line 0.25 mm thick, clearance 0.25 mm, 3 sweeps

    Accepted 1 of 2 gear pairs with 2.5 to 2.619 turns a sweep. Each ratio is listed once, with its smallest gears:
    rank  gears  turns  evenness   closest  repeat  verdict              continued fraction
       1  34:13  2.615     40.0%  2.588 mm      13  accepted             [2; 1, 1, 1, 1, 2]
       2  55:22  2.500      0.0%  0.000 mm       2  rejected at sweep 2  [2; 2]

    The best choice is 34:13.
    Gears 34:13 make 2.615 turns a sweep, or [2; 1, 1, 1, 1, 2].
    Accepted: the closest passes are 2.588 mm apart.

    Repeats, in fractions of a turn (and along the spool):
    sweep  turns  misses the start by
        1      3  5/13 (6.470 mm)
        2      5  3/13 (3.882 mm)
        3      8  2/13 (2.588 mm)
        5     13  1/13 (1.294 mm)
       13     34  nothing: the pattern repeats exactly

    Gaps between passes as the layers build up:
    sweep  lands at  evenness  gaps
        1      8/13     62.5%  1 x 5/13 (6.470 mm) + 1 x 8/13 (10.352 mm)
        2      3/13     60.0%  1 x 3/13 (3.882 mm) + 2 x 5/13 (6.470 mm)
        3     11/13     40.0%  1 x 2/13 (2.588 mm) + 2 x 3/13 (3.882 mm) + 1 x 5/13 (6.470 mm)

    """

  with_tool(() => {
    expect run(travel_22, "--teeth 13,21,22,34,55 --turns 2.5-2.619 --sweeps 3")
      == CommandResult { stdout }
  })
}

test "one line says that nothing is in range" with scenarios {
  stdout = """
    Spool 22 mm wide, line 0.28 mm thick, clearance 0.28 mm, 10 sweeps

    No gears make 5.001 to 20.5 turns a sweep.

    """

  with_tool(() => {
    expect run(width_22, "--teeth 12-60 --turns 5.001-20.50")
      == CommandResult { exit_code: 1, stdout }
  })
}

test "the report of a range is the model's" (
  asked: Asked,
  counts: [SmallGear; 6],
  worm: (TinyGear, TinyGear)?,
  ends: [(u8, Nudge); 2],
  top: SmallTop?,
) with scenarios {
  request = Request { counts, fixed: worm.map(((one, other)) => gears_of(one, other)) }
  with_tool(() => expect_report_of_search(asked, narrowed(request, ends), top))
}
