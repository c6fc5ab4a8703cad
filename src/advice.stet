// Whether new gears are worth cutting, for a reel that already has some.
import ./fraction
import ./gaps { Percent, lowest_evenness }
import ./gears { position, same_ratio }
import ./lay { Design, keeps_clear }
import ./ranking { Choice, Top, is_best, judge }
import ./search { Search }
import ./train { Train }
import ./turns { range_goes_by_ratio }

// New gears aren't worth it for this much more evenness, or less.
const margin: Percent = 2.0

// The rule, in terms of the real passes and gaps. Evenness is in tenths of a point here.
pub spec fn is_good_enough(design: Design, search: Search, present: Train, pick: Train?) -> Bool {
  keeps_clear(design, present.overall(), design.sweeps)
    and (if search.turns is some(turns) { turns.has(present.overall()) })
    and if pick is some(picked) {
      repeat = fraction.repeat(present.overall()).sweeps
      (repeat > design.sweeps or repeat >= fraction.repeat(picked.overall()).sweeps)
        and lowest_evenness(present.overall(), design.sweeps) + 20
          >= lowest_evenness(picked.overall(), design.sweeps)
    }
}

// To keep gears is to recommend them, so however even they are, they have to be accepted and in
// range. If there's no best choice, that's enough.
pub fn should_keep(design: Design, search: Search, present: Choice, pick: Choice?) -> Bool {
  if present.clash is not none or not search.is_in_range(present.train) { return false }
  picked = pick else return true

  // With no clearance, gears that repeat are accepted, and have 0.0% however soon they do it.
  repeat = present.repeat.sweeps
  if repeat <= design.sweeps and repeat < picked.repeat.sweeps { return false }
  picked.evenness - present.evenness <= margin
}

// Nobody is told to keep gears that lay line too close, or that are far worse than some they could
// cut.
pub proof fn keeping_does_no_harm(design: Design, search: Search, present: Train, pick: Train) {
  require is_best(design, search, pick)
  require should_keep(design, search, judge(design, present), judge(design, pick))
  claim keeps_clear(design, present.overall(), design.sweeps)
  claim every rival: Train {
    if search.allows(rival) and keeps_clear(design, rival.overall(), design.sweeps) {
      lowest_evenness(rival.overall(), design.sweeps)
        <= lowest_evenness(present.overall(), design.sweeps) + 20
    }
  }
}

// Whatever the clearance, kept gears don't come back to the first pass in the chosen sweeps, unless
// the best choice would have done so by then.
pub proof fn kept_gears_ridge_no_sooner(
  design: Design,
  search: Search,
  present: Train,
  pick: Train,
) {
  require should_keep(design, search, judge(design, present), judge(design, pick))
  claim every sweep in 1..=design.sweeps {
    if position(present.overall(), sweep) == position(present.overall(), 0) {
      any by_then in 1..=sweep {
        position(pick.overall(), by_then) == position(pick.overall(), 0)
      }
    }
  }
}

// Nobody is told to pay for the ratio that they already have.
pub proof fn the_best_ratio_is_kept(design: Design, search: Search, present: Train, pick: Train) {
  require is_best(design, search, pick), same_ratio(present.overall(), pick.overall())
  claim should_keep(design, search, judge(design, present), judge(design, pick))

  ranking.only_a_ratio_ties(design, judge(design, present), judge(design, pick))
  if search.turns is some(turns) {
    range_goes_by_ratio(turns, pick.overall(), present.overall())
  }
}

// Whatever gears the list shows for a ratio, it gives them the evenness of any train that makes it.
pub proof fn evenness_is_as_listed(
  design: Design,
  search: Search,
  top: Top,
  listed: Choice,
  present: Train,
) {
  require ranking.rank(design, search, top).shortlist.has(listed)
  require same_ratio(listed.gears, present.overall())
  claim listed.evenness.units == lowest_evenness(present.overall(), design.sweeps)

  gaps.lowest_evenness_scales(listed.gears, present.overall(), design.sweeps)
}
