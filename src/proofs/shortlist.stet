// Why dropping choices along the way loses none of the best.
part of ranking

spec fn ties(one: Choice, other: Choice) -> Bool { not beats(one, other) and not beats(other, one) }

// Whether a choice is the rival itself, or ties with it and has gears that are no larger.
spec fn covers(choice: Choice, rival: Choice) -> Bool {
  ties(choice, rival) and choice.train.bulk() <= rival.train.bulk()
}

// Whether the rival is among the choices, or the first `top` of them have put it out of the
// running.
spec fn is_accounted_for(choices: [Choice], top: Int, rival: Choice) -> Bool {
  any choice in choices { covers(choice, rival) }
    or (1 <= top <= choices.size and is_in_order(choices[..top]) and beats(choices[top - 1], rival))
}

spec fn is_sorted(choices: [Choice]) -> Bool {
  every later in 0..choices.size {
    every earlier in 0..later {
      beats(choices[earlier], choices[later]) or covers(choices[earlier], choices[later])
    }
  }
}

spec fn repeats_show_ties(choices: [Choice]) -> Bool {
  every one in choices {
    every other in choices { (one.repeat == other.repeat) == ties(one, other) }
  }
}

proof fn fair_repeats_show_ties(design: Design, choices: [Choice]) {
  require every choice in choices { is_judged_fairly(design, choice) }
  claim every one in choices {
    every other in choices { (one.repeat == other.repeat) == ties(one, other) }
  } by {
    only_a_ratio_ties(design, one, other)
  }
}

proof fn dedup_keeps_the_smallest(sorted: [Choice]) {
  spec kept = sorted.deduped_by(choice => choice.repeat)

  require is_sorted(sorted), repeats_show_ties(sorted)

  claim is_in_order(kept)
  claim every choice in kept { sorted.has(choice) }
  claim every rival in sorted {
    any choice in kept { covers(choice, rival) }
  }

  decreases sorted.size

  if sorted.size > 0 { dedup_keeps_the_smallest(sorted[..sorted.size - 1]) }
}

// If `kept` covers some choices that are in order, it's at least as good at each place.
proof fn is_as_good(kept: [Choice], rivals: [Choice], at: Int) {
  require is_in_order(kept), is_in_order(rivals), 0 <= at < rivals.size
  require every rival in rivals {
    any choice in kept { covers(choice, rival) }
  }

  claim at < kept.size and not beats(rivals[at], kept[at])
  decreases at

  if at > 0 { is_as_good(kept, rivals, at - 1) }
}

proof fn stays_accounted_for(before: [Choice], kept: [Choice], top: Int, rival: Choice) {
  require top >= 1, is_in_order(kept), is_accounted_for(before, top, rival)
  require every dropped in before {
    any choice in kept { covers(choice, dropped) }
  }

  claim is_accounted_for(kept[..min(top, kept.size)], top, rival)

  if not any choice in before { covers(choice, rival) } { is_as_good(kept, before[..top], top - 1) }
}

proof fn no_ratio_twice(design: Design, shortlist: [Choice]) {
  require is_in_order(shortlist), every choice in shortlist { is_judged_fairly(design, choice) }
  claim every later in 0..shortlist.size {
    every earlier in 0..later {
      not same_ratio(shortlist[earlier].gears, shortlist[later].gears)
    }
  } by {
    only_a_ratio_ties(design, shortlist[earlier], shortlist[later])
  }
}

// What the final list owes to each train.
spec fn has_its_due(design: Design, shortlist: [Choice], top: Int, train: Train) -> Bool {
  shortlist.size >= 1
    and (any choice in shortlist {
      same_ratio(choice.gears, train.overall()) and not is_simpler(train, choice.train)
    } or (shortlist.size == top and beats(shortlist[top - 1], judge(design, train))))
    and if accepts(design, train) {
      shortlist[0].clash is none
        and gaps.lowest_evenness(train.overall(), design.sweeps)
          <= gaps.lowest_evenness(shortlist[0].train.overall(), design.sweeps)
    }
}

proof fn gets_its_due(design: Design, shortlist: [Choice], top: Int, train: Train) {
  spec rival = judge(design, train)

  require is_in_order(shortlist), shortlist.size <= top, is_accounted_for(shortlist, top, rival)
  require every choice in shortlist { is_judged_fairly(design, choice) }

  claim has_its_due(design, shortlist, top, train)

  prove shortlist.size >= 1 and not beats(rival, shortlist[0])
  prove every choice in shortlist {
    if covers(choice, rival) {
      same_ratio(choice.gears, train.overall()) and not is_simpler(train, choice.train)
    }
  } by {
    only_a_ratio_ties(design, choice, rival)
    simpler_has_less_bulk(train, choice.train)
  }
}
