// Searches with --stages 2.
import server/scenarios { CommandResult }
import ../main { run, width_22, with_tool }
import ../model { Request, SmallTop, TinyGear, gears_of }
import ./against_model { Asked, Nudge, expect_report_of_search, narrowed }

test "two stages reach turns that one pair can't" with scenarios {
  stdout = """
    Spool 22 mm wide, line 0.28 mm thick, clearance 0.28 mm, 5 sweeps

    Accepted 38 of 239 gear trains with 18 to 20 turns a sweep. Each ratio is listed once, with its smallest gears:
    rank        gears   turns  evenness   closest  repeat  verdict   continued fraction
       1  51:12,59:13  19.288     40.5%  0.303 mm      52  accepted  [19; 3, 2, 7]
       2  54:12,60:14  19.286     40.0%  0.321 mm       7  accepted  [19; 3, 2]
       3  49:12,55:12  18.715     39.8%  0.322 mm     144  accepted  [18; 1, 2, 1, 1, 20]

    The best choice is 51:12,59:13.
    Gears 51:12,59:13 make 19.288 turns a sweep, or [19; 3, 2, 7].
    Accepted: the closest passes are 0.303 mm apart.

    Repeats, in fractions of a turn (and along the spool):
    sweep  turns  misses the start by
        1     19  45/156 (0.649 mm)
        3     58  21/156 (0.303 mm)
        7    135  3/156 (0.043 mm)
       52   1003  nothing: the pattern repeats exactly

    Gaps between passes as the layers build up:
    sweep  lands at  evenness  gaps
        1    45/156     40.5%  1 x 45/156 (0.649 mm) + 1 x 111/156 (1.602 mm)
        2    90/156     68.1%  2 x 45/156 (0.649 mm) + 1 x 66/156 (0.952 mm)
        3   135/156     46.6%  1 x 21/156 (0.303 mm) + 3 x 45/156 (0.649 mm)
        4    24/156     46.6%  2 x 21/156 (0.303 mm) + 1 x 24/156 (0.346 mm) + 2 x 45/156 (0.649 mm)
        5    69/156     46.6%  3 x 21/156 (0.303 mm) + 2 x 24/156 (0.346 mm) + 1 x 45/156 (0.649 mm)

    """

  with_tool(() => {
    expect run(width_22, "--teeth 12-60 --stages 2 --turns 18-20 --sweeps 5 --top 3")
      == CommandResult { stdout }
  })
}

test "the report of two stages is the model's" (
  asked: Asked,
  counts: [TinyGear; 4],
  worm: (TinyGear, TinyGear)?,
  ends: [(u8, Nudge); 2]?,
  top: SmallTop?,
) with scenarios {
  whole = Request { counts, stages: 2, fixed: worm.map(((one, other)) => gears_of(one, other)) }
  request = if ends is some(both) { narrowed(whole, both) } else { whole }
  with_tool(() => expect_report_of_search(asked, request, top))
}
