// The helpers that run the real main on a simulated machine, and the tests of reading its options.
// Its other tests are in command/, with a file for each subject.
import server/scenarios { CommandResult, run_command }

pub fn with_tool(scene: fn()) { scenarios.run(main, autostart: false, scene) }

// The two spools that the examples use. On the first the guide travels 22 mm, which gives round
// distances, and the second is 22 mm wide.
pub const travel_22 = "--width 22.25 --line 0.25"
pub const width_22 = "--width 22 --line 0.28"

pub fn run(spool: Str, arguments: Str) -> CommandResult { run_command("{spool} {arguments}") }

test "--help lists the options" with scenarios {
  stdout = """
    usage: linelay [options]
    Picks a spool winding ratio whose turns fill the gaps evenly.
      --width MM           the spool's width between its flanges (required)
      --line MM            the line's thickness (required)
      --teeth LIST         the available tooth counts, such as 12-20,34,55 (can be repeated)
      --gears TRAIN        one train to examine in place of --teeth, such as 55:21 or 51:12,59:13
      --stages N           the most pairs to choose from --teeth, 1 or 2 (1 by default)
      --fixed GUIDE:SPOOL  a stage that the reel already has, such as a worm of 8:1
      --turns LOW-HIGH     keep only gears that make this many turns a sweep, such as 18-20
      --present TRAIN      the whole train that the reel has now, to compare with the best choice
      --clearance MM       the least distance between the centers of passes (--line by default)
      --sweeps N           how many sweeps, there and back, have to keep the clearance (10 by default)
      --top N              how many ratios to list (10 by default)
      -h, --help

    """

  with_tool(() => { expect run_command("--help") == CommandResult { stdout } })
}

test "the clearance is the line's thickness unless it's given" with scenarios {
  with_tool(() => {
    expect run_command("--width 22.8 --line 0.8 --gears 55:21").exit_code == 0
    expect run_command("--width 22.801 --line 0.801 --gears 55:21").exit_code == 1
  })
}

test "a second --teeth adds to the first" with scenarios {
  with_tool(() => {
    expect run(travel_22, "--teeth 21,55 --teeth 34") == run(travel_22, "--teeth 21,34,55")
  })
}

test "the last of a search's repeated options counts" with scenarios {
  with_tool(() => {
    expect run(travel_22, "--teeth 12-20 --turns 7-8 --turns 1-1.5")
      == run(travel_22, "--teeth 12-20 --turns 1-1.5")
    expect run(travel_22, "--teeth 12-20 --fixed 99999:1 --fixed 7:2")
      == run(travel_22, "--teeth 12-20 --fixed 7:2")
    expect run(travel_22, "--teeth 12-20 --stages 2 --stages 1") == run(travel_22, "--teeth 12-20")
  })
}
