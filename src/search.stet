// Which gear trains the designer wants tried.
part batches

import ./gears { Gears, Stage, Teeth, number_limit }
import ./tooth_counts { ToothCounts }
import ./train { Gearing, Train }
import ./turns { TurnsRange }

// The most pairs that are chosen for one train.
pub type Stages = Int where 1 <= it <= 2, "has to be 1 or 2"

pub data Search {
  teeth: ToothCounts,
  stages: Stages = 1,
  fixed: Gears? = none,
  turns: TurnsRange? = none,
} where stays_in_limit(teeth, stages, fixed)

// Whether the guide counts of every train that could be built multiply to `number_limit` or less.
pub fn stays_in_limit(teeth: ToothCounts, stages: Stages, fixed: Gears?) -> Bool {
  claim result == every one in teeth.counts {
    spec so_far = (fixed?.guide else 1) * one
    so_far <= number_limit
      and (stages == 1 or every other in teeth.counts { so_far * other <= number_limit })
  }

  teeth.counts.all(count => {
    (fixed?.guide else 1) * count * (if stages == 2 { count } else { 1 }) <= number_limit
  })
}

// Whether the pair is of the designer's gears, and is tried this way round. `spools_for` has that
// rule too. They're kept apart on purpose, or a slip in the search would change its claims as well.
spec fn Search.can_make(self, pair: Stage) -> Bool {
  @teeth.counts.has(pair.guide)
    and @teeth.counts.has(pair.spool)
    and (pair.guide >= pair.spool or @fixed is not none)
}

// The one or two pairs that follow any fixed stage, or none if the train isn't of that form. This
// undoes `gearing`, but doesn't call it, so that a slip there can't change the claims too.
spec fn Search.chosen_pairs(self, train: Train) -> (Stage, Stage?)? {
  if @fixed is some(fixed) {
    if train.first == fixed and train.second is some(pair) { return (pair, train.third) }
  } else if train.third is none {
    return (train.first, train.second)
  }

  none
}

// Whether the train is made of the designer's gears, and makes turns that are in range. Two pairs
// in either order are one train, so only the order that's printed is allowed.
pub spec fn Search.allows(self, train: Train) -> Bool {
  (one, other) = @chosen_pairs(train) else return false
  @can_make(one)
    and (if @turns is some(turns) { turns.has(train.overall()) })
    and if other is some(pair) {
      @stages == 2
        and @can_make(pair)
        and (one.guide < pair.guide or (one.guide == pair.guide and one.spool <= pair.spool))
    }
}

// With a fixed stage, any one or two pairs of the designer's gears are allowed, if they make at
// least one turn and are in range. This goes by the tooth counts alone, so no type can hide a train
// from it.
pub proof fn no_train_is_missed(search: Search, fixed: Stage, one: Stage, other: Stage?) {
  spec counts = search.teeth.counts
  spec guide = fixed.guide * one.guide * (other?.guide else 1)
  spec spool = fixed.spool * one.spool * (other?.spool else 1)

  require search.fixed is some(given) and given == fixed
  require counts.has(one.guide), counts.has(one.spool)
  require if other is some(pair) {
    search.stages == 2 and counts.has(pair.guide) and counts.has(pair.spool)
  }

  require guide >= spool
  require if search.turns is some(turns) {
    turns.low.units * spool <= 1000 * guide <= turns.high.units * spool
  }

  claim any train: Train {
    search.allows(train) and train.overall().guide == guide and train.overall().spool == spool
  }

  // The train has the two pairs in the order that's printed.
  if other is some(pair) and (pair.guide, pair.spool) < (one.guide, one.spool) {
    prove search.allows(Gearing { first: fixed, second: pair, third: one })
  } else {
    prove search.allows(Gearing { first: fixed, second: one, third: other })
  }
}

// Whether each train that's allowed is in the list once, and no other is.
pub spec fn Search.is_listed_by(self, trains: [Train]) -> Bool {
  every train: Train { times_in(trains, train) == Int(@allows(train)) }
}

pub spec fn times_in(trains: [Train], train: Train) -> Int {
  trains.count(listed => listed == train)
}

pub fn Search.is_in_range(self, train: Train) -> Bool {
  turns = @turns else return true
  turns.has(train.overall())
}
