// All that --present adds: whether new gears are worth cutting for a reel that already has some,
// and the lines that say so.
import ./fraction
import ./gaps { Percent, lowest_evenness }
import ./gears { position, same_ratio }
import ./lay { Design, keeps_clear }
import ./ranking { Choice, Top, is_best, judge }
import ./report { range_text, turns_per_sweep }
import ./search { Search }
import ./train { Train }
import ./turns { TurnsRange, range_goes_by_ratio }

// New gears aren't worth it for this much more evenness, or less.
const margin: Percent = 2.0

data Advice {
  present: Choice,
  pick: Choice?,
  outside: TurnsRange?,  // The range of --turns, if the present gears aren't in it.
  keeps: Bool,
}

// The rule, in terms of the real passes and gaps. Evenness is in tenths of a point here. It uses
// neither `advise` nor `margin`, so that a slip in those can't change the claims too.
spec fn is_good_enough(design: Design, search: Search, present: Train, pick: Train?) -> Bool {
  keeps_clear(design, present.overall(), design.sweeps)
    and (if search.turns is some(turns) { turns.has(present.overall()) })
    and if pick is some(picked) {
      repeat = fraction.repeat(present.overall()).sweeps
      (repeat > design.sweeps or repeat >= fraction.repeat(picked.overall()).sweeps)
        and lowest_evenness(present.overall(), design.sweeps) + 20
          >= lowest_evenness(picked.overall(), design.sweeps)
    }
}

fn advise(design: Design, search: Search, present: Train, pick: Train?) -> Advice {
  claim result.keeps == is_good_enough(design, search, present, pick)

  mine = judge(design, present)
  theirs = pick.map(picked => judge(design, picked))
  outside = if search.is_in_range(present) { none } else { search.turns }

  // To keep gears is to recommend them, so however even they are, they have to be accepted and in
  // range. If there's no best choice, that's enough.
  will_do = mine.clash is none and outside is none
  is_outdone = theirs is some(picked) and is_worth_cutting(design, picked, mine)
  Advice { present: mine, pick: theirs, outside, keeps: will_do and not is_outdone }
}

fn is_worth_cutting(design: Design, pick: Choice, present: Choice) -> Bool {
  // With no clearance, gears that repeat are accepted, and have 0.0% however soon they do it.
  repeat = present.repeat.sweeps
  ridges_sooner = repeat <= design.sweeps and repeat < pick.repeat.sweeps
  ridges_sooner or pick.evenness - present.evenness > margin
}

fn Advice.figures(self) -> Text {
  (train, evenness) = (@present.train, @present.evenness)
  yours = "Yours make {turns_per_sweep(@present.gears)} turns a sweep "
    + "and repeat at sweep {@present.repeat.sweeps}.\n"
  pick = @pick else return "Your gears {train} have an evenness of {evenness}%.\n" + yours
  "Your gears {train} have an evenness of {evenness}%, and the best choice has {pick.evenness}%.\n"
    + yours
    + "The best choice makes {turns_per_sweep(pick.gears)} turns a sweep "
    + "and repeats at sweep {pick.repeat.sweeps}.\n"
}

fn Advice.reasons(self) -> Text {
  var text = ""
  if @present.clash is some(sweep) { text.add("Yours are rejected at sweep {sweep}.\n") }
  if @outside is some(turns) { text.add("Yours are outside {range_text(turns)}.\n") }
  text
}

fn Advice.conclusion(self) -> Text {
  if @keeps { return "Keep your gears.\n" }
  pick = @pick else return ""
  "Change to {pick.train}.\n"
}

// What --present adds at the end of the output. The claim spells the lines out again on purpose.
pub fn lines(design: Design, search: Search, present: Train?, pick: Train?) -> Text {
  claim if present is some(train) {
    spec gears = train.overall()
    spec mine = Percent.units(lowest_evenness(gears, design.sweeps))
    spec yours = "Yours make {turns_per_sweep(gears)} turns a sweep "
      + "and repeat at sweep {fraction.repeat(gears).sweeps}.\n"
    spec rejected = if lay.first_clash(design, gears) is some(sweep) {
      "Yours are rejected at sweep {sweep}.\n"
    } else {
      ""
    }

    spec outside = if search.turns is some(turns) and not turns.has(gears) {
      "Yours are outside {range_text(turns)}.\n"
    } else {
      ""
    }

    spec keeps = is_good_enough(design, search, train, pick)
    if pick is some(picked) {
      spec theirs = Percent.units(lowest_evenness(picked.overall(), design.sweeps))
      result
        == "\nYour gears {train} have an evenness of {mine}%, and the best choice has {theirs}%.\n"
          + yours
          + "The best choice makes {turns_per_sweep(picked.overall())} turns a sweep "
          + "and repeats at sweep {fraction.repeat(picked.overall()).sweeps}.\n"
          + rejected
          + outside
          + if keeps { "Keep your gears.\n" } else { "Change to {picked}.\n" }
    } else {
      result
        == "\nYour gears {train} have an evenness of {mine}%.\n"
          + yours
          + if keeps { "Keep your gears.\n" } else { rejected + outside }
    }
  } else {
    result == ""
  }

  train = present else return ""
  advice = advise(design, search, train, pick)
  "\n{advice.figures()}{advice.reasons()}{advice.conclusion()}"
}

// Nobody is told to keep gears that lay line too close, or that are far worse than some they could
// cut.
pub proof fn keeping_does_no_harm(design: Design, search: Search, present: Train, pick: Train) {
  require is_best(design, search, pick)
  require advise(design, search, present, pick).keeps
  claim keeps_clear(design, present.overall(), design.sweeps)
  claim every rival: Train {
    if search.allows(rival) and keeps_clear(design, rival.overall(), design.sweeps) {
      lowest_evenness(rival.overall(), design.sweeps)
        <= lowest_evenness(present.overall(), design.sweeps) + 20
    }
  }
}

// Whatever the clearance, kept gears don't come back to the first pass in the chosen sweeps, unless
// the best choice would have done so by then.
pub proof fn kept_gears_ridge_no_sooner(
  design: Design,
  search: Search,
  present: Train,
  pick: Train,
) {
  require advise(design, search, present, pick).keeps
  claim every sweep in 1..=design.sweeps {
    if position(present.overall(), sweep) == position(present.overall(), 0) {
      any by_then in 1..=sweep {
        position(pick.overall(), by_then) == position(pick.overall(), 0)
      }
    }
  }
}

// Nobody is told to pay for the ratio that they already have.
pub proof fn the_best_ratio_is_kept(design: Design, search: Search, present: Train, pick: Train) {
  require is_best(design, search, pick), same_ratio(present.overall(), pick.overall())
  claim advise(design, search, present, pick).keeps

  ranking.only_a_ratio_ties(design, judge(design, present), judge(design, pick))
  if search.turns is some(turns) {
    range_goes_by_ratio(turns, pick.overall(), present.overall())
  }
}

// Whatever gears the list shows for a ratio, it gives them the evenness of any train that makes it.
pub proof fn evenness_is_as_listed(
  design: Design,
  search: Search,
  top: Top,
  listed: Choice,
  present: Train,
) {
  require ranking.rank(design, search, top).shortlist.has(listed)
  require same_ratio(listed.gears, present.overall())
  claim listed.evenness.units == lowest_evenness(present.overall(), design.sweeps)

  gaps.lowest_evenness_scales(listed.gears, present.overall(), design.sweeps)
}
