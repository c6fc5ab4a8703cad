// Commands that are refused, with exit code 2.
import server/scenarios { CommandResult, run_command }
import ../main { run, travel_22, width_22, with_tool }
import ../model { StageCount, TinyGear }

fn refusal(message: Str) -> CommandResult {
  CommandResult { exit_code: 2, stderr: "linelay: {message} (see --help)\n" }
}

fn malformed_train(option: Str) -> CommandResult {
  refusal(
    "{option} has to be one to three pairs of tooth counts from 1 to 1000000, "
      + "as in 55:21 or 51:12,59:13"
  )
}

fn oversized_train(option: Str) -> CommandResult {
  refusal("{option}: has guide counts that multiply to more than 1000000")
}

fn too_few_turns(option: Str) -> CommandResult {
  refusal("{option}: makes less than one turn a sweep")
}

const too_large = "--teeth could make a train whose guide counts multiply to more than 1000000"

test "the gears have to be given in one way" with scenarios {
  with_tool(() => {
    expect run(travel_22, each("", "--teeth 21,55 --gears 55:21"))
      == refusal("give either --teeth or --gears")
  })
}

test "the options of a search are refused with --gears" with scenarios {
  with_tool(() => {
    expect run(
      width_22,
      "--gears 55:34 {each("--turns 1-2", "--fixed 8:1", "--stages 1", "--stages 2")}",
    ) == refusal("--stages, --fixed and --turns can't be given with --gears")
  })
}

test "--present is refused with --gears" with scenarios {
  with_tool(() => {
    expect run(
      travel_22,
      "--gears 55:21 --present 55:34 {each("", "--teeth 21,55", "--turns 1-2")}",
    ) == refusal("--present can't be given with --gears")
  })
}

test "a number that's out of range is refused" with scenarios {
  with_tool(() => {
    expect run_command("--width 2 --line {each(0, 2, 3)} --gears 55:21")
      == refusal("--line has to be more than 0, and less than --width")
    expect run(travel_22, "--gears 55:21 --clearance {each("-1", "1000000.001")}")
      == refusal("--clearance: has to be from 0 to 1000000 mm")
    expect run(travel_22, "--gears 55:21 --sweeps {each(0, 1_000_001)}")
      == refusal("--sweeps: has to be from 1 to 1000000")
    expect run(travel_22, "--teeth 21,55 --top 0") == refusal("--top: has to be at least 1")
  })
}

test "a falling range of --teeth is refused" with scenarios {
  with_tool(() => {
    expect run(travel_22, "--teeth 20-12") == refusal(
      "--teeth has to list tooth counts from 1 to 1000000, or rising ranges of them, as in 12-20,34,55"
    )
  })
}

test "a malformed --stages is refused" with scenarios {
  with_tool(() => {
    expect run(travel_22, "--teeth 21,55 --stages {each(-1, 0, 3)}")
      == refusal("--stages: has to be 1 or 2")
    expect run(travel_22, "--teeth 21,55 --stages {each("two", "1.5")}")
      == refusal("--stages has to be an integer")
  })
}

test "a malformed --fixed is refused" with scenarios {
  with_tool(() => {
    expect run(travel_22, "--teeth 21,55 --fixed {each("8", "8:0", "8:1,2:1", "1000001:1")}")
      == refusal("--fixed has to be two tooth counts from 1 to 1000000, as in 55:21")
  })
}

test "a malformed --turns is refused" with scenarios {
  with_tool(() => {
    expect run(travel_22, "--teeth 21,55 --turns {each("2", "3-2", "0.5-2", "1-2.0001", "-2")}")
      == refusal(
        "--turns has to be two numbers from 1 to 1000000 with at most 3 decimal places, "
          + "the lower first, as in 18-20.5"
      )
  })
}

test "a malformed or oversized --gears is refused" with scenarios {
  with_tool(() => {
    expect run(travel_22, "--gears {each("55:21,", "2:1,2:1,2:1,2:1")}")
      == malformed_train("--gears")
    expect run(travel_22, "--gears 1001:1000,1000:999") == oversized_train("--gears")
  })
}

test "a malformed or oversized --present is refused" with scenarios {
  present = each("55", "55:0", "55:21,", "2:1,2:1,2:1,2:1")
  with_tool(() => {
    expect run(travel_22, "--teeth 21,55 --present {present}") == malformed_train("--present")
    expect run(travel_22, "--teeth 21,55 --present 1001:1000,1000:999")
      == oversized_train("--present")
  })
}

test "gears that make less than one turn are refused as that" with scenarios {
  // The last is also over the limit.
  train = each("21:55", "2:1,14:29", "1:1000000,1:1000000,1:1000000", "1001:1001,1000:1001")
  with_tool(() => {
    expect run(width_22, "--gears {train}") == too_few_turns("--gears")
    expect run(width_22, "--teeth 12-60 --present {train}") == too_few_turns("--present")
    expect run(width_22, "--teeth 12-60 --fixed 1:8") == too_few_turns("--fixed")
  })
}

test "any train that makes less than one turn is refused" (
  pairs: [(TinyGear, TinyGear); 3],
  size: StageCount,
) with scenarios {
  drawn = model.stages_of(pairs.first_items(size))
  stages = if model.makes_a_turn(drawn) { model.turned_around(drawn) } else { drawn }
  if model.makes_a_turn(stages) { return }  // It makes exactly one, either way round.
  train = model.name(stages)
  with_tool(() => {
    expect run(travel_22, "--gears {train}") == too_few_turns("--gears")
    expect run(travel_22, "--teeth 21,55 --present {train}") == too_few_turns("--present")
  })
}

test "a search that could pass the limit is refused, whatever --turns says" with scenarios {
  turns = each("", "--turns 40-50", "--turns 1-2")
  with_tool(() => {
    expect run(travel_22, "--teeth 12,25000 --fixed 40:1 {turns}").exit_code != 2
    expect run(travel_22, "--teeth 25001 --teeth 12 --fixed 40:1 {turns}") == refusal(too_large)
    expect run(travel_22, "--teeth 12,1000 --stages 2 {turns}").exit_code != 2
    expect run(travel_22, "--teeth 12,1001 --stages 2 {turns}") == refusal(too_large)
    expect run(width_22, "--teeth 12,158 --fixed 40:1 --stages 2 {turns}").exit_code != 2
    expect run(width_22, "--teeth 12,160 --fixed 40:1 --stages 2 {turns}") == refusal(too_large)
    expect run(travel_22, "--teeth 1000000 --fixed 1000000:1 --stages 2 {turns}")
      == refusal(too_large)
  })
}
