// Ranks every ratio that the available gears can make.
part proofs/same_ratio

import ./fraction { Approach, is_first_return }
import ./gaps { Percent }
import ./gears { Gears, Sweeps, Teeth, distance, position, position_scales, same_ratio }
import ./lay { Design, clash, is_first_clash, keeps_clear }

pub type Top = Int where it >= 1, "has to be at least 1"

pub data Choice { gears: Gears, clash: Sweeps?, evenness: Percent, repeat: Approach }

pub data Ranking { pairs: Int, accepted_pairs: Int, best: List<Choice> }

// Whether all that the choice says of its gears is true.
pub spec fn is_judged_fairly(design: Design, choice: Choice) -> Bool {
  (choice.clash is none) == keeps_clear(design, choice.gears, design.sweeps)
    and is_first_clash(design, choice.gears, choice.clash)
    and choice.evenness.units == gaps.lowest_evenness(choice.gears, design.sweeps)
    and is_first_return(choice.gears, choice.repeat)
}

spec fn has_accepted_first(choices: [Choice]) -> Bool {
  every at in 1..choices.size {
    choices[at - 1].clash is none or choices[at].clash is not none
  }
}

// The `top` best ratios from these tooth counts, none of which should be given twice.
pub fn rank(design: Design, counts: [Teeth], top: Top) -> Ranking {
  claim every choice in result.best { is_judged_fairly(design, choice) }
  claim has_accepted_first(result.best)
  claim if result.pick() is some(gears) { keeps_clear(design, gears, design.sweeps) }

  var best = List<Choice>(), pairs = 0, accepted_pairs = 0
  for guide in counts {
    for spool in counts {
      if spool > guide { continue }
      choice = judge(design, Gears { guide, spool })
      pairs += 1
      if choice.clash is none { accepted_pairs += 1 }
      best.push(choice)

      // There can be millions of pairs, so don't hold on to those that are out of the running.
      if best.size / 2 >= top { keep_best(edit best, top) }
    }
  }

  keep_best(edit best, top)
  Ranking { pairs, accepted_pairs, best }
}

// The ratio to recommend, if any is accepted.
pub fn Ranking.pick(self) -> Gears? {
  best = try @best.first()
  if best.clash is none { best.gears } else { none }
}

fn judge(design: Design, gears: Gears) -> Choice {
  claim result.gears == gears and is_judged_fairly(design, result)

  Choice {
    gears,
    clash: lay.first_clash(design, gears),
    evenness: gaps.worst_evenness(gears, design.sweeps),
    repeat: fraction.repeat(gears),
  }
}

// Pairs that make the same ratio differ only in the last part of their rank, so they end up side
// by side, and the smallest is kept.
fn keep_best(edit choices: List<Choice>, top: Top) {
  claim every choice in choices { (old choices).has(choice) }
  claim has_accepted_first(choices)

  choices.sort_by(choice => choice.rank())
  choices.dedup_by(choice => choice.repeat)
  choices.truncate(top)
}

// Lower is better.
fn Choice.rank(self) -> (Bool, Int, Int, Int, Int, Int) {
  (
    @clash is not none,
    -(@clash else 0),  // Of two rejected ratios, the one that lasts longer is better.
    -@evenness.units,
    -@repeat.sweeps,
    @repeat.turns,  // Fewer turns put the same gaps further apart along the spool.
    @gears.guide,
  )
}
