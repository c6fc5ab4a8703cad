// Ranks every ratio that the available gears can make.
part proofs/same_ratio, proofs/shortlist

import ./fraction { Approach, is_first_return }
import ./gaps { Percent }
import ./gears { Gears, Sweeps, distance, number_limit, position, position_scales, same_ratio }
import ./lay { Design, clash, is_first_clash, keeps_clear }
import ./search { Search, times_in }
import ./train { Bulk, Train, is_simpler, simpler_has_less_bulk }

pub type Top = Int where it >= 1, "has to be at least 1"

type Evenness = Percent where 0 <= it <= 100

// `gears` is the one pair that the train is judged as.
pub data Choice { train: Train, gears: Gears, clash: Sweeps?, evenness: Evenness, repeat: Approach }

pub data Ranking { trains: Int, accepted: Int, shortlist: List<Choice> }

// Whether all that the choice says of its train is true.
pub spec fn is_judged_fairly(design: Design, choice: Choice) -> Bool {
  opaque

  choice.gears == choice.train.overall()
    and (choice.clash is none) == keeps_clear(design, choice.gears, design.sweeps)
    and is_first_clash(design, choice.gears, choice.clash)
    and choice.evenness.units == gaps.lowest_evenness(choice.gears, design.sweeps)
    and is_first_return(choice.gears, choice.repeat)
}

// `is_in_order` implies this only if `beats` is right. It's claimed as well, without `beats`, so
// that no slip there can let a rejected ratio rank above an accepted one.
spec fn has_accepted_first(choices: [Choice]) -> Bool {
  every at in 1..choices.size {
    choices[at - 1].clash is none or choices[at].clash is not none
  }
}

// The order that README.md gives.
pub spec fn beats(one: Choice, other: Choice) -> Bool {
  if one.clash != other.clash {
    return match (one.clash, other.clash) {
      (some(sweep), some(other_sweep)) => sweep > other_sweep
      else => one.clash is none
    }
  }

  if one.evenness != other.evenness { return one.evenness > other.evenness }
  if one.repeat.sweeps != other.repeat.sweeps { return one.repeat.sweeps > other.repeat.sweeps }
  one.repeat.turns < other.repeat.turns
}

spec fn is_in_order(choices: [Choice]) -> Bool {
  every later in 0..choices.size {
    every earlier in 0..later { beats(choices[earlier], choices[later]) }
  }
}

spec fn accepts(design: Design, train: Train) -> Bool {
  keeps_clear(design, train.overall(), design.sweeps)
}

pub spec fn rejects_all(design: Design, search: Search) -> Bool {
  every train: Train {
    if search.allows(train) { not accepts(design, train) }
  }
}

// Whether the pick is allowed and keeps the clearance, and no train that does is more even. This
// doesn't depend on `beats`.
pub spec fn is_best(design: Design, search: Search, pick: Train) -> Bool {
  search.allows(pick) and accepts(design, pick) and every rival: Train {
    if search.allows(rival) and accepts(design, rival) {
      gaps.lowest_evenness(rival.overall(), design.sweeps)
        <= gaps.lowest_evenness(pick.overall(), design.sweeps)
    }
  }
}

// A plain list wouldn't do, since a search can allow more trains than one can hold.
spec data Listing { trains: List<Train> }

spec fn counts_them_all(
  design: Design,
  search: Search,
  ranking: Ranking,
  listing: Listing,
) -> Bool {
  search.is_listed_by(listing.trains)
    and ranking.trains == listing.trains.size
    and ranking.accepted == listing.trains.count(train => accepts(design, train))
}

// The `top` best ratios that the search allows.
pub fn rank(design: Design, search: Search, top: Top) -> Ranking {
  claim every choice in result.shortlist {
    search.allows(choice.train) and is_judged_fairly(design, choice)
  }

  claim result.shortlist.size <= top and is_in_order(result.shortlist)
  claim has_accepted_first(result.shortlist)
  claim every later in 0..result.shortlist.size {
    every earlier in 0..later {
      not same_ratio(result.shortlist[earlier].gears, result.shortlist[later].gears)
    }
  }

  // Every ratio is listed with its simplest train, unless the list is full of better ones.
  claim every train: Train {
    if search.allows(train) {
      any choice in result.shortlist {
        same_ratio(choice.gears, train.overall()) and not is_simpler(train, choice.train)
      } or (result.shortlist.size == top and beats(result.shortlist[top - 1], judge(design, train)))
    }
  }

  claim if result.pick() is some(pick) {
    pick == result.shortlist[0].train and is_best(design, search, pick)
  }

  claim (result.pick() is none) == rejects_all(design, search)
  claim any listing: Listing { counts_them_all(design, search, result, listing) }

  claim never panics

  var tally = Tally { design, top }
  spec var tried: [Train] = []
  for trains in search.batches() {
    invariant every train: Train {
      times_in(tried, train) + Int(_rest.has_left(train)) == Int(search.allows(train))
    }

    invariant tally.is_of(tried)
    invariant tally.trains + _rest.size() * number_limit <= Int.max_value()
    decreases _rest.size()

    tally.add_all(trains)
    spec tried = tried + trains
  }

  // Every allowed train has now been tried once, and the rest follows from that.
  prove search.is_listed_by(tried)
  ranking = tally.into_ranking()
  proof no_ratio_twice(design, ranking.shortlist)
  prove every train: Train {
    if search.allows(train) { has_its_due(design, ranking.shortlist, top, train) }
  } by {
    prove tried.has(train)
    gets_its_due(design, ranking.shortlist, top, train)
  }

  // The trains that were tried are the listing that the claim asks for.
  prove counts_them_all(design, search, ranking, Listing { trains: tried })
  ranking
}

// The trains that have been tried so far. There can be millions, so it doesn't hold on to those
// that are out of the running.
type Tally {
  design: Design,
  top: Top,
  trains: Int = 0,
  accepted: Int = 0,
  shortlist: List<Choice> = [],
  is_full: Bool = false,
}
  claim 0 <= @accepted <= @trains
  claim every choice in @shortlist { is_judged_fairly(@design, choice) }
  claim if @is_full { @top <= @shortlist.size and is_in_order(@shortlist[..@top]) }

spec fn Tally.is_of(self, tried: [Train]) -> Bool {
  @trains == tried.size
    and @accepted == tried.count(train => accepts(@design, train))
    and every choice in @shortlist { tried.has(choice.train) }
    and every train in tried { is_accounted_for(@shortlist, @top, judge(@design, train)) }
}

fn Tally.add_all(edit self, trains: [Train]) {
  proved require @trains <= Int.max_value() - trains.size
  claim @design == old @design and @top == old @top
  claim @trains == old @trains + trains.size
  claim @accepted == old @accepted + trains.count(train => accepts(@design, train))
  claim every choice in @shortlist { (old @shortlist).has(choice) or trains.has(choice.train) }
  claim every train in trains { is_accounted_for(@shortlist, @top, judge(@design, train)) }
  claim every rival: Choice {
    if is_accounted_for(old @shortlist, @top, rival) { is_accounted_for(@shortlist, @top, rival) }
  }

  claim never panics
  claim terminates

  for train in trains { @add(judge(@design, train)) }
}

fn Tally.add(edit self, choice: Choice) {
  proved require is_judged_fairly(@design, choice), @trains < Int.max_value()
  claim @design == old @design and @top == old @top
  claim @trains == old @trains + 1
  claim @accepted == old @accepted + if accepts(@design, choice.train) { 1 } else { 0 }
  claim every kept in @shortlist { (old @shortlist).has(kept) or kept == choice }
  claim every rival: Choice {
    if rival == choice or is_accounted_for(old @shortlist, @top, rival) {
      is_accounted_for(@shortlist, @top, rival)
    }
  }

  claim never panics
  claim terminates

  @trains += 1
  if choice.clash is none { @accepted += 1 }
  if @is_full and @shortlist[@top - 1].standing() < choice.standing() { return }

  @shortlist.push(choice)
  if @shortlist.size / 2 >= @top {
    proof fair_repeats_show_ties(@design, @shortlist)
    keep_best(edit @shortlist, @top)
    @is_full = @shortlist.size == @top
  }
}

fn Tally.into_ranking(take self) -> Ranking {
  claim result.trains == old @trains and result.accepted == old @accepted
  claim every choice in result.shortlist { (old @shortlist).has(choice) }
  claim result.shortlist.size <= old @top and is_in_order(result.shortlist)
  claim every rival: Choice {
    if is_accounted_for(old @shortlist, old @top, rival) {
      is_accounted_for(result.shortlist, old @top, rival)
    }
  }

  proof fair_repeats_show_ties(@design, @shortlist)
  keep_best(edit @shortlist, @top)
  Ranking { trains: @trains, accepted: @accepted, shortlist: @shortlist }
}

// The pick is the train that the output calls the best choice. There's none if none is accepted.
pub fn Ranking.pick(self) -> Train? {
  leader = try @shortlist.first()
  if leader.clash is none { leader.train } else { none }
}

// What the list says of a train, or would if it were there.
pub fn judge(design: Design, train: Train) -> Choice {
  claim result.train == train and is_judged_fairly(design, result)
  claim never panics
  claim terminates

  gears = train.overall()
  Choice {
    train,
    gears,
    clash: lay.first_clash(design, gears),
    evenness: gaps.worst_evenness(gears, design.sweeps),
    repeat: fraction.repeat(gears),
  }
}

// Trains that make the same ratio have the same standing, so they end up side by side, and the
// smallest is kept.
fn keep_best(edit choices: List<Choice>, top: Top) {
  proved require repeats_show_ties(choices)
  claim every choice in choices { (old choices).has(choice) }
  claim choices.size <= top and is_in_order(choices)
  claim every rival: Choice {
    if is_accounted_for(old choices, top, rival) { is_accounted_for(choices, top, rival) }
  }

  spec before = choices
  choices.sort_by(choice => choice.sort_key())
  proof dedup_keeps_the_smallest(choices)
  choices.dedup_by(choice => choice.repeat)

  prove every rival: Choice {
    if is_accounted_for(before, top, rival) {
      is_accounted_for(choices[..min(top, choices.size)], top, rival)
    }
  } by {
    stays_accounted_for(before, choices, top, rival)
  }

  choices.truncate(top)
}

// Lower is better. `beats` states this order separately, so that a slip here can't change the
// claims.
fn Choice.standing(self) -> (Bool, Int, Int, Int, Int) {
  (
    @clash is not none,
    -(@clash else 0),  // Of two rejected ratios, the one that lasts longer is better.
    -@evenness.units,
    -@repeat.sweeps,
    @repeat.turns,  // Fewer turns put the same gaps further apart along the spool.
  )
}

// The standing and then the bulk. A long list sorts about a tenth faster by one flat tuple.
fn Choice.sort_key(self) -> (Bool, Int, Int, Int, Int, Bulk) {
  (is_rejected, lasting, evenness, repeat, turns) = @standing()
  (is_rejected, lasting, evenness, repeat, turns, @train.bulk())
}
