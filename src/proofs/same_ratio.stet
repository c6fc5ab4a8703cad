// Why trains that make the same ratio tie, and no others do.
part of ranking

pub proof fn only_a_ratio_ties(design: Design, one: Choice, other: Choice) {
  require is_judged_fairly(design, one), is_judged_fairly(design, other)
  claim (one.repeat == other.repeat) == same_ratio(one.gears, other.gears)
  claim if one.repeat == other.repeat {
    one.clash == other.clash and one.evenness == other.evenness
  }

  if same_ratio(one.gears, other.gears) {
    same_repeat(one, other)
    same_clash(design, one, other)
    gaps.lowest_evenness_scales(one.gears, other.gears, design.sweeps)
  }
}

proof fn same_repeat(one: Choice, other: Choice) {
  require same_ratio(one.gears, other.gears)
  require is_first_return(one.gears, one.repeat), is_first_return(other.gears, other.repeat)
  claim one.repeat == other.repeat

  position_scales(one.gears, other.gears, one.repeat.sweeps)
  position_scales(one.gears, other.gears, other.repeat.sweeps)
  prove one.repeat.sweeps == other.repeat.sweeps
  prove one.repeat.turns == other.repeat.turns
}

proof fn same_clash(design: Design, one: Choice, other: Choice) {
  require same_ratio(one.gears, other.gears)
  require is_first_clash(design, one.gears, one.clash),
    is_first_clash(design, other.gears, other.clash)
  claim one.clash == other.clash

  prove every later in 1..=design.sweeps {
    every earlier in 0..later {
      clash(design, one.gears, earlier, later) == clash(design, other.gears, earlier, later)
    }
  } by {
    clash_scales(design, one.gears, other.gears, earlier, later)
  }
}

proof fn clash_scales(design: Design, one: Gears, other: Gears, earlier: Int, later: Int) {
  require same_ratio(one, other), earlier >= 0, later >= 0
  claim clash(design, one, earlier, later) == clash(design, other, earlier, later)

  position_scales(one, other, earlier)
  shorter_way_scales(
    position(one, earlier) - position(one, later),
    one.spool,
    position(other, earlier) - position(other, later),
    other.spool,
  )
}

proof fn shorter_way_scales(apart: Int, turn: Int, new_apart: Int, new_turn: Int) {
  require turn >= 1, new_turn >= 1, apart * new_turn == new_apart * turn
  claim min(apart.abs(), turn - apart.abs()) * new_turn
    == min(new_apart.abs(), new_turn - new_apart.abs()) * turn
}
