// Which gear trains the designer wants tried.
import ./gears { Gears, max_count }
import ./tooth_counts { ToothCounts }
import ./train { Train }
import ./turns { TurnsRange }

pub data Search { teeth: ToothCounts, fixed: Gears? = none, turns: TurnsRange? = none }
  where stays_in_limit(teeth, fixed)

// Whether the guide counts of every train that could be built multiply to no more than the limit.
pub fn stays_in_limit(teeth: ToothCounts, fixed: Gears?) -> Bool {
  teeth.counts.all(count => (fixed?.guide else 1) * count <= max_count)
}

spec fn Search.can_make(self, pair: Gears) -> Bool {
  @teeth.counts.has(pair.guide) and @teeth.counts.has(pair.spool)
}

// Whether the train is made of the designer's gears, and makes turns that are in range.
pub spec fn Search.allows(self, train: Train) -> Bool {
  train.fixed == @fixed and @can_make(train.first) and train.second is none and @is_in_range(train)
}

// Whether each train that's allowed is in the list once, and no other is.
pub spec fn Search.is_listed_by(self, trains: [Train]) -> Bool {
  every train: Train {
    trains.count(listed => listed == train) == if @allows(train) { 1 } else { 0 }
  }
}

// The allowed trains that have this as their first chosen pair.
pub fn Search.trains_from(self, first: Gears) -> List<Train> {
  proved require @can_make(first)
  claim every train: Train {
    result.count(listed => listed == train)
      == if @allows(train) and train.first == first { 1 } else { 0 }
  }

  alone = Train { fixed: @fixed, first }
  if @is_in_range(alone) { [alone] } else { [] }
}

fn Search.is_in_range(self, train: Train) -> Bool {
  turns = @turns else return true
  turns.has(train.overall())
}
