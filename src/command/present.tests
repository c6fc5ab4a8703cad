// The advice that --present adds. Its refusals are in refusals.tests.
import server/scenarios { CommandResult }
import ../gears { Stage }
import ../main { run, travel_22, width_22, with_tool }
import ../model { FewTeeth, Request, SmallGear, SmallTop, StageCount, TinyGear, gears_of }
import ./against_model { Asked, Nudge, expect_report_of_search, narrowed }

// What --present adds to the output of a search, which has to be the same otherwise.
fn added_by(present: Str, spool: Str, search: Str) -> Text {
  plain = run(spool, search)
  compared = run(spool, "{search} --present {present}")
  expect compared.exit_code == plain.exit_code and compared.stderr == ""
  compared.stdout.strip_prefix(plain.stdout) else panic("the rest of the output changed")
}

// On `travel_22`, the best choice is 31:24, with an evenness of 41.1%.
const small_search = "--teeth 24-31 --sweeps 3 --top 2"

// A train's evenness, turns a sweep and repeat.
type Figures = (Text, Text, Int)

const small_pick: Figures = ("41.1%", "1.292", 24)

fn advised(present: Str, mine: Figures, pick: Figures, ending: Str) -> Text {
  "\nYour gears {present} have an evenness of {mine.0}, and the best choice has {pick.0}.\n"
    + "Yours make {mine.1} turns a sweep and repeat at sweep {mine.2}.\n"
    + "The best choice makes {pick.1} turns a sweep and repeats at sweep {pick.2}.\n{ending}\n"
}

// What's shown

test "the comparison follows the details of the best choice" with scenarios {
  stdout = """
    Spool 22.25 mm wide, line 0.25 mm thick, clearance 0.25 mm, 3 sweeps

    Accepted 28 of 36 gear pairs. Each ratio is listed once, with its smallest gears:
    rank  gears  turns  evenness   closest  repeat  verdict   continued fraction
       1  31:24  1.292     41.1%  4.258 mm      24  accepted  [1; 3, 2, 3]
       2  30:24  1.250     33.3%  8.800 mm       4  accepted  [1; 4]

    The best choice is 31:24.
    Gears 31:24 make 1.292 turns a sweep, or [1; 3, 2, 3].
    Accepted: the closest passes are 4.258 mm apart.

    Repeats, in fractions of a turn (and along the spool):
    sweep  turns  misses the start by
        1      1  7/24 (9.935 mm)
        3      4  3/24 (4.258 mm)
        7      9  1/24 (1.419 mm)
       24     31  nothing: the pattern repeats exactly

    Gaps between passes as the layers build up:
    sweep  lands at  evenness  gaps
        1      7/24     41.1%  1 x 7/24 (9.935 mm) + 1 x 17/24 (full width)
        2     14/24     70.0%  2 x 7/24 (9.935 mm) + 1 x 10/24 (14.193 mm)
        3     21/24     42.8%  1 x 3/24 (4.258 mm) + 3 x 7/24 (9.935 mm)

    Your gears 41:32 have an evenness of 39.1%, and the best choice has 41.1%.
    Yours make 1.281 turns a sweep and repeat at sweep 32.
    The best choice makes 1.292 turns a sweep and repeats at sweep 24.
    Keep your gears.

    """

  with_tool(() => {
    expect run(travel_22, "{small_search} --present 41:32") == CommandResult { stdout }
  })
}

test "the present stages are printed in the order given" with scenarios {
  present = each("41:32,9:9", "9:9,41:32", "82:64,9:9,7:7")
  with_tool(() => {
    expect added_by(present, travel_22, small_search)
      .starts_with("\nYour gears {present} have an evenness of 39.1%, ")
  })
}

test "the present gears may have a stage that speeds the guide up" with scenarios {
  with_tool(() => {
    expect added_by("8:1,14:17", travel_22, small_search)
      == added_by("112:17", travel_22, small_search).replace("112:17", "8:1,14:17")
  })
}

test "the fixed stage isn't added to the present gears" with scenarios {
  search = "--teeth 12-60 --fixed 8:1 --turns 12-14 --sweeps 6 --top 2"
  pick: Figures = ("40.0%", "12.706", 17)
  with_tool(() => {
    expect added_by("8:1,56:33", width_22, search)
      == advised("8:1,56:33", ("35.7%", "13.576", 33), pick, "Change to 8:1,27:17.")
    expect added_by("216:17", width_22, search) == advised("216:17", pick, pick, "Keep your gears.")
  })
}

test "a present train is compared with the best of two stages" with scenarios {
  search = "--teeth 12-60 --stages 2 --turns 18-20 --sweeps 5 --top 1"
  with_tool(() => {
    expect added_by("60:14,54:12", width_22, search)
      == advised("60:14,54:12", ("40.0%", "19.286", 7), ("40.5%", "19.288", 52), "Keep your gears.")
  })
}

test "as the present gears, a listed train has the figures that the list gives it" (
  asked: Asked,
  given: [FewTeeth; 3],
) with scenarios {
  teeth = given.map(count => "{count}").join(",")
  search = "--teeth {teeth} --stages 2 --fixed 69:4"
  with_tool(() => {
    listed = run(asked.options(), search)
    if listed.exit_code != 0 { return }
    rows = listed.stdout.lines()[4..]
    [_, _, pick_turns, _, _, _, pick_repeat, ..] =
      rows[0].words().list() else panic("the best choice is listed")
    for row in rows {
      [_, train, turns, evenness, _, _, repeat, ..] = row.words().list() else break
      added = added_by(train, asked.options(), search)
      expect added.starts_with("\nYour gears {train} have an evenness of {evenness}, ")
      expect added.contains(
        "\nYours make {turns} turns a sweep and repeat at sweep {repeat}.\n"
          + "The best choice makes {pick_turns} turns a sweep and repeats at sweep {pick_repeat}.\n"
      )
    }
  })
}

test "the last --present counts" with scenarios {
  search = "--teeth 13,21,34,55 --sweeps 6 --top 1"
  with_tool(() => {
    expect added_by("{each("50:20", "1:2")} --present 55:21", travel_22, search)
      == advised("55:21", ("37.5%", "2.619", 21), ("37.5%", "1.618", 34), "Keep your gears.")
  })
}

// Evenness

test "gears are kept if they're 2.0 points below the best, but not 2.1" with scenarios {
  with_tool(() => {
    expect added_by("41:32", travel_22, small_search)
      == advised("41:32", ("39.1%", "1.281", 32), small_pick, "Keep your gears.")
    expect added_by("73:57", travel_22, small_search)
      == advised("73:57", ("39.0%", "1.281", 57), small_pick, "Change to 31:24.")
  })
}

test "gears that are more even than the best choice are kept" with scenarios {
  with_tool(() => {
    expect added_by("28:20", travel_22, "--teeth 13,21,34,55 --sweeps 4 --top 1")
      == advised("28:20", ("50.0%", "1.400", 5), ("40.0%", "1.615", 13), "Keep your gears.")
  })
}

test "the best choice is kept with its pairs in the other order" with scenarios {
  stdout = """
    Spool 22.25 mm wide, line 0.25 mm thick, clearance 0.25 mm, 4 sweeps

    Accepted 1 of 1 gear train with 1.8 to 1.8 turns a sweep. Each ratio is listed once, with its smallest gears:
    rank            gears  turns  evenness   closest  repeat  verdict   continued fraction
       1  1:1,12:20,60:20  1.800     25.0%  4.888 mm       5  accepted  [1; 1, 4]

    The best choice is 1:1,12:20,60:20.
    Gears 1:1,12:20,60:20 make 1.800 turns a sweep, or [1; 1, 4].
    Accepted: the closest passes are 4.888 mm apart.

    Repeats, in fractions of a turn (and along the spool):
    sweep  turns  misses the start by
        1      2  80/400 (4.888 mm)
        5      9  nothing: the pattern repeats exactly

    Gaps between passes as the layers build up:
    sweep  lands at  evenness  gaps
        1   320/400     25.0%  1 x 80/400 (4.888 mm) + 1 x 320/400 (19.555 mm)
        2   240/400     33.3%  2 x 80/400 (4.888 mm) + 1 x 240/400 (14.666 mm)
        3   160/400     50.0%  3 x 80/400 (4.888 mm) + 1 x 160/400 (9.777 mm)
        4    80/400    100.0%  5 x 80/400 (4.888 mm)

    Your gears 1:1,60:20,12:20 have an evenness of 25.0%, and the best choice has 25.0%.
    Yours make 1.800 turns a sweep and repeat at sweep 5.
    The best choice makes 1.800 turns a sweep and repeats at sweep 5.
    Keep your gears.

    """

  search = "--teeth 12,20,60 --stages 2 --turns 1.8-1.8"
  with_tool(() => {
    expect run(travel_22, "{search} --sweeps 4 --fixed 1:1 --present 1:1,60:20,12:20")
      == CommandResult { stdout }
  })
}

// Gears that are rejected or out of range

test "rejected gears aren't kept, however even they are" with scenarios {
  // 79:24 is as even as 31:24, but its closest passes are only 1.670 mm apart.
  mine: Figures = ("41.1%", "3.292", 24)
  with_tool(() => {
    expect added_by("79:24", travel_22, "{small_search} --clearance 1.67")
      == advised("79:24", mine, small_pick, "Keep your gears.")
    expect added_by("79:24", travel_22, "{small_search} --clearance 1.671")
      == advised("79:24", mine, small_pick, "Yours are rejected at sweep 3.\nChange to 31:24.")
  })
}

test "gears outside --turns aren't kept, however even they are" with scenarios {
  // 41:32 makes 1.28125 turns a sweep, and 79:24 makes a little less than 3.292.
  with_tool(() => {
    expect added_by("41:32", travel_22, "{small_search} --turns 1.281-2")
      .ends_with("Keep your gears.\n")
    expect added_by("41:32", travel_22, "{small_search} --turns 1.282-2")
      .ends_with("Change to 31:24.\n")
    expect added_by("79:24", travel_22, "{small_search} --turns 1-3.292")
      .ends_with("Keep your gears.\n")
    expect added_by("79:24", travel_22, "{small_search} --turns 1-3.291")
      .ends_with("Change to 31:24.\n")
  })
}

test "gears that are outside --turns are said to be" with scenarios {
  stdout = """
    Spool 22.25 mm wide, line 0.25 mm thick, clearance 0.25 mm, 3 sweeps

    Accepted 27 of 35 gear pairs with 1 to 1.25 turns a sweep. Each ratio is listed once, with its smallest gears:
    rank  gears  turns  evenness   closest  repeat  verdict   continued fraction
       1  30:24  1.250     33.3%  8.800 mm       4  accepted  [1; 4]

    The best choice is 30:24.
    Gears 30:24 make 1.250 turns a sweep, or [1; 4].
    Accepted: the closest passes are 8.800 mm apart.

    Repeats, in fractions of a turn (and along the spool):
    sweep  turns  misses the start by
        1      1  6/24 (8.800 mm)
        4      5  nothing: the pattern repeats exactly

    Gaps between passes as the layers build up:
    sweep  lands at  evenness  gaps
        1      6/24     33.3%  1 x 6/24 (8.800 mm) + 1 x 18/24 (full width)
        2     12/24     50.0%  2 x 6/24 (8.800 mm) + 1 x 12/24 (17.600 mm)
        3     18/24    100.0%  4 x 6/24 (8.800 mm)

    Your gears 41:32 have an evenness of 39.1%, and the best choice has 33.3%.
    Yours make 1.281 turns a sweep and repeat at sweep 32.
    The best choice makes 1.250 turns a sweep and repeats at sweep 4.
    Yours are outside 1 to 1.25 turns a sweep.
    Change to 30:24.

    """

  with_tool(() => {
    expect run(travel_22, "--teeth 24-31 --sweeps 3 --turns 1-1.25 --top 1 --present 41:32")
      == CommandResult { stdout }
  })
}

test "both reasons come before the advice to change" with scenarios {
  stdout = """
    Spool 22.25 mm wide, line 0.25 mm thick, clearance 1.671 mm, 3 sweeps

    Accepted 23 of 36 gear pairs with 1 to 3.291 turns a sweep. Each ratio is listed once, with its smallest gears:
    rank  gears  turns  evenness   closest  repeat  verdict   continued fraction
       1  31:24  1.292     41.1%  4.258 mm      24  accepted  [1; 3, 2, 3]

    The best choice is 31:24.
    Gears 31:24 make 1.292 turns a sweep, or [1; 3, 2, 3].
    Accepted: the closest passes are 4.258 mm apart.

    Repeats, in fractions of a turn (and along the spool):
    sweep  turns  misses the start by
        1      1  7/24 (9.935 mm)
        3      4  3/24 (4.258 mm)
        7      9  1/24 (1.419 mm)
       24     31  nothing: the pattern repeats exactly

    Gaps between passes as the layers build up:
    sweep  lands at  evenness  gaps
        1      7/24     41.1%  1 x 7/24 (9.935 mm) + 1 x 17/24 (full width)
        2     14/24     70.0%  2 x 7/24 (9.935 mm) + 1 x 10/24 (14.193 mm)
        3     21/24     42.8%  1 x 3/24 (4.258 mm) + 3 x 7/24 (9.935 mm)

    Your gears 79:24 have an evenness of 41.1%, and the best choice has 41.1%.
    Yours make 3.292 turns a sweep and repeat at sweep 24.
    The best choice makes 1.292 turns a sweep and repeats at sweep 24.
    Yours are rejected at sweep 3.
    Yours are outside 1 to 3.291 turns a sweep.
    Change to 31:24.

    """

  search = "--teeth 24-27 --teeth 26-31 --sweeps 3 --top 1"
  with_tool(() => {
    expect run(travel_22, "{search} --clearance 1.671 --turns 1-3.291 --present 79:24")
      == CommandResult { stdout }
  })
}

// Gears that repeat

test "a repeat just after the chosen sweeps is shown, and doesn't change the advice"
    with scenarios {
  with_tool(() => {
    expect added_by("9:7", width_22, "--teeth 12-60 --sweeps 6")
      == advised("9:7", ("40.0%", "1.286", 7), ("41.3%", "1.293", 41), "Keep your gears.")
  })
}

test "gears that lay every pass on the last aren't kept, even with no clearance" with scenarios {
  stdout = """
    Spool 22 mm wide, line 0.28 mm thick, clearance 0 mm, 6 sweeps

    Accepted 10 of 10 gear pairs. Each ratio is listed once, with its smallest gears:
    rank  gears  turns  evenness   closest  repeat  verdict   continued fraction
       1    6:5  1.200      0.0%  0.000 mm       5  accepted  [1; 5]

    The best choice is 6:5.
    Gears 6:5 make 1.200 turns a sweep, or [1; 5].
    Accepted: the closest passes are 0.000 mm apart.

    Repeats, in fractions of a turn (and along the spool):
    sweep  turns  misses the start by
        1      1  1/5 (7.240 mm)
        5      6  nothing: the pattern repeats exactly

    Gaps between passes as the layers build up:
    sweep  lands at  evenness  gaps
        1       1/5     25.0%  1 x 1/5 (7.240 mm) + 1 x 4/5 (full width)
        2       2/5     33.3%  2 x 1/5 (7.240 mm) + 1 x 3/5 (21.720 mm)
        3       3/5     50.0%  3 x 1/5 (7.240 mm) + 1 x 2/5 (14.480 mm)
        4       4/5    100.0%  5 x 1/5 (7.240 mm)
        5       0/5      0.0%  1 x 0/5 (0.000 mm) + 5 x 1/5 (7.240 mm)
    Every later sweep lands on an earlier pass too.

    Your gears 1:1 have an evenness of 0.0%, and the best choice has 0.0%.
    Yours make 1.000 turns a sweep and repeat at sweep 1.
    The best choice makes 1.200 turns a sweep and repeats at sweep 5.
    Change to 6:5.

    """

  with_tool(() => {
    expect run(width_22, "--teeth 3-6 --sweeps 6 --clearance 0 --top 1 --present 1:1")
      == CommandResult { stdout }
  })
}

test "gears aren't kept if they repeat in the chosen sweeps, and before the best choice"
    with scenarios {
  // In each search, no ratio is more than 2.0 points ahead.
  with_tool(() => {
    expect added_by("1:1", width_22, "--teeth 12-60 --sweeps 60 --clearance 0")
      == advised("1:1", ("0.0%", "1.000", 1), ("0.0%", "1.017", 59), "Change to 60:59.")

    // The last sweep counts.
    search = "--teeth 59,60 --clearance 0"
    expect added_by("6:5", width_22, "{search} --sweeps 5").ends_with("Change to 60:59.\n")
    expect added_by("6:5", width_22, "{search} --sweeps 4").ends_with("Keep your gears.\n")

    // These repeat a sweep before the best choice, with it and after it.
    expect added_by("59:58", width_22, "{search} --sweeps 60").ends_with("Change to 60:59.\n")
    expect added_by("61:59", width_22, "{search} --sweeps 60").ends_with("Keep your gears.\n")
    expect added_by("61:60", width_22, "{search} --sweeps 60").ends_with("Keep your gears.\n")
  })
}

// With no best choice

test "gears that pass are kept if no ratio keeps the clearance" with scenarios {
  with_tool(() => {
    expect added_by("55:34", width_22, "--teeth 12-20 --sweeps 30")
      == "\nYour gears 55:34 have an evenness of 33.3%.\n"
        + "Yours make 1.618 turns a sweep and repeat at sweep 34.\nKeep your gears.\n"
  })
}

test "gears that pass are kept after a list of rejected ratios" with scenarios {
  with_tool(() => {
    expect added_by("55:34", travel_22, "--teeth 20,50")
      == "\nYour gears 55:34 have an evenness of 37.5%.\n"
        + "Yours make 1.618 turns a sweep and repeat at sweep 34.\nKeep your gears.\n"
  })
}

test "gears that pass are kept if no others make the turns" with scenarios {
  stdout = """
    Spool 22 mm wide, line 0.28 mm thick, clearance 0.28 mm, 10 sweeps

    No gears make 6 to 7 turns a sweep.

    Your gears 8:1,14:17 have an evenness of 25.0%.
    Yours make 6.588 turns a sweep and repeat at sweep 17.
    Keep your gears.

    """

  with_tool(() => {
    expect run(width_22, "--teeth 12-60 --turns 6-7 --present 8:1,14:17")
      == CommandResult { exit_code: 1, stdout }
  })
}

test "with no clearance and no best choice, gears that repeat are kept" with scenarios {
  stdout = """
    Spool 22 mm wide, line 0.28 mm thick, clearance 0 mm, 10 sweeps

    No gears make 6 to 7 turns a sweep.

    Your gears 6:1 have an evenness of 0.0%.
    Yours make 6.000 turns a sweep and repeat at sweep 1.
    Keep your gears.

    """

  with_tool(() => {
    expect run(width_22, "--teeth 12-60 --turns 6-7 --clearance 0 --present 6:1")
      == CommandResult { exit_code: 1, stdout }
  })
}

test "gears outside --turns aren't kept, even if no others make the turns" with scenarios {
  stdout = """
    Spool 22.25 mm wide, line 0.25 mm thick, clearance 0.25 mm, 4 sweeps

    No gears make 1.8 to 1.8 turns a sweep.

    Your gears 55:34 have an evenness of 38.4%.
    Yours make 1.618 turns a sweep and repeat at sweep 34.
    Yours are outside 1.8 to 1.8 turns a sweep.

    """

  with_tool(() => {
    expect run(travel_22, "--teeth 12,20,60 --stages 2 --turns 1.8-1.8 --sweeps 4 --present 55:34")
      == CommandResult { exit_code: 1, stdout }
  })
}

test "with no best choice, both reasons stand in place of the advice" with scenarios {
  stdout = """
    Spool 22 mm wide, line 0.28 mm thick, clearance 0.28 mm, 30 sweeps

    Accepted 0 of 42 gear pairs with 1 to 1.5 turns a sweep. Each ratio is listed once, with its smallest gears:
    rank  gears  turns  evenness   closest  repeat  verdict               continued fraction
       1  20:19  1.053      0.0%  0.000 mm      19  rejected at sweep 19  [1; 19]

    No ratio keeps the clearance. Try fewer sweeps, less clearance or other gears.

    Your gears 50:20 have an evenness of 0.0%.
    Yours make 2.500 turns a sweep and repeat at sweep 2.
    Yours are rejected at sweep 2.
    Yours are outside 1 to 1.5 turns a sweep.

    """

  with_tool(() => {
    expect run(width_22, "--teeth 12-20 --sweeps 30 --turns 1-1.5 --top 1 --present 50:20")
      == CommandResult { exit_code: 1, stdout }
  })
}

// Against the model

test "the report with a present pair is the model's" (
  asked: Asked,
  counts: [SmallGear; 6],
  one: FewTeeth,
  other: FewTeeth,
  top: SmallTop?,
) with scenarios {
  request = Request { counts, present: [gears_of(one, other)] }
  with_tool(() => expect_report_of_search(asked, request, top))
}

test "the report with a present train and a range is the model's" (
  asked: Asked,
  counts: [SmallGear; 6],
  worm: (TinyGear, TinyGear)?,
  ends: [(u8, Nudge); 2],
  pairs: [(TinyGear, TinyGear); 3],
  stages: StageCount,
) with scenarios {
  request = Request { counts, fixed: worm.map(((one, other)) => gears_of(one, other)) }

  present = model.train_of(pairs.first_items(stages))
  whole = Request { ..narrowed(request, ends), present }
  with_tool(() => expect_report_of_search(asked, whole, none))
}

// Drawn spools reject most gears, so this tries every mix of the things that the advice goes by.
test "the advice is the model's, on a spool where gears can pass" with scenarios {
  asked = Asked { line: 25, spare: 2200, clearance: each(0, 25, 250), sweeps: each(4, 7, 9) }
  ranges: List<(Int, Int)?> = [none, (1000, 1400), (1500, 1700), (2300, 2700)]
  with_tool(() => {
    for turns in ranges {
      for (guide, spool) in [(1, 1), (5, 4), (7, 5), (9, 7), (11, 9), (21, 13), (55, 21)] {
        present = [Stage { guide, spool }]
        expect_report_of_search(asked, Request { counts: [5, 7, 8, 9], turns, present }, 1)
      }
    }
  })
}
