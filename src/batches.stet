// Goes through the trains that a search allows.
part of search

// All the trains that the search allows, each once.
pub fn Search.batches(self) -> Batches {
  claim every train: Train { result.has_left(train) == @allows(train) }
  claim result.size() <= 2 * number_limit

  Batches { search: self, pairs: if @stages == 2 { @all_pairs() } else { [] } }
}

// A search's trains a batch at a time, since there can be too many to hold. First come those with
// one chosen pair, in a batch for each guide count. Then come those with two, in a batch for each
// first pair.
pub type Batches {
  search: read Search,
  pairs: List<Stage>,  // This is empty unless two stages are allowed.
  guides_done: Size = 0,
  pairs_done: Size = 0,
}
  claim @guides_done <= @search.teeth.counts.size and @pairs_done <= @pairs.size <= number_limit
  claim has_no_pair_twice(@pairs)
  claim every pair: Stage {
    @pairs.has(pair) == (@search.stages == 2 and @search.can_make(pair))
  }

pub Batches is Iterator {
  fn next(edit self) -> List<Train>? {
    claim every train: Train {
      spec given = if result is some(trains) { times_in(trains, train) } else { 0 }
      Int((old self).has_left(train)) == given + Int(@has_left(train))
    }

    claim if result is some(trains) {
      @size() < (old self).size() and trains.size <= number_limit
    } else {
      every train: Train { not @has_left(train) }
    }

    counts = @search.teeth.counts
    guide_at = @guides_done
    if guide_at < counts.size {
      prove every guide: Teeth {
        counts[guide_at..].has(guide)
          == (guide == counts[guide_at] or counts[guide_at + 1..].has(guide))
      }

      prove not counts[guide_at + 1..].has(counts[guide_at])
      @guides_done += 1
      var trains = List<Train>()
      @search.add_trains(edit trains, none, guide_at)
      return trains
    }

    first = try @pairs.get(@pairs_done)
    @pairs_done += 1
    @search.trains_after(first)
  }
}

// How many batches are still to come.
pub spec fn Batches.size(self) -> Int {
  @search.teeth.counts.size - @guides_done + @pairs.size - @pairs_done
}

// Whether the train is in one of them.
pub spec fn Batches.has_left(self, train: Train) -> Bool {
  @search.allows(train)
    and if @search.first_of_two(train) is some(first) {
      @pairs[@pairs_done..].has(first)
    } else {
      @search.teeth.counts[@guides_done..].has(last_pair(train).guide)
    }
}

spec fn Search.first_of_two(self, train: Train) -> Stage? {
  (one, other) = try @chosen_pairs(train)
  if other is none { none } else { one }
}

spec fn last_pair(train: Train) -> Stage { train.third else train.second else train.first }

spec fn has_no_pair_twice(pairs: [Stage]) -> Bool {
  every later in 0..pairs.size {
    every earlier in 0..later { pairs[earlier] != pairs[later] }
  }
}

// The spool counts to try with the guide count at this place. The counts rise, so those up to it
// are the ones that leave the larger count first.
fn Search.spools_for(self, guide_at: Size) -> [Teeth] {
  proved require guide_at < @teeth.counts.size
  claim every spool: Teeth {
    result.has(spool) == @can_make(Stage { guide: @teeth.counts[guide_at], spool })
  }

  if @fixed is none { @teeth.counts[..guide_at + 1] } else { @teeth.counts }
}

// The counts all differ, so there are no more of them than the largest. With two stages, the square
// of that is within the limit.
proof fn two_stages_have_few_pairs(search: Search) {
  spec counts = search.teeth.counts

  require search.stages == 2

  claim counts.size * counts.size <= number_limit

  if counts.last() is some(largest) { prove counts.size <= largest }
}

fn Search.all_pairs(self) -> List<Stage> {
  proved require @stages == 2
  claim every pair: Stage { result.has(pair) == @can_make(pair) }
  claim has_no_pair_twice(result) and result.size <= number_limit

  counts = @teeth.counts
  var pairs = List<Stage>()
  for guide_at, guide in counts {
    invariant every pair: Stage {
      pairs.has(pair) == (@can_make(pair) and counts[..guide_at].has(pair.guide))
    }

    invariant has_no_pair_twice(pairs) and pairs.size <= guide_at * counts.size

    prove not counts[..guide_at].has(guide)
    pairs.append(@spools_for(guide_at).map(spool => Stage { guide, spool }))
  }

  proof two_stages_have_few_pairs(self)
  pairs
}

// The allowed trains that have two chosen pairs, and this as the first.
fn Search.trains_after(self, first: Stage) -> List<Train> {
  proved require @stages == 2, @can_make(first)
  claim every train: Train {
    times_in(result, train) == Int(@allows(train) and @first_of_two(train) == first)
  }

  claim result.size <= number_limit

  counts = @teeth.counts
  var trains = List<Train>()
  for guide_at, guide in counts {
    invariant every train: Train {
      times_in(trains, train) == Int(
        @allows(train)
          and @first_of_two(train) == first
          and counts[..guide_at].has(last_pair(train).guide)
      )
    }

    invariant trains.size <= guide_at * counts.size

    prove not counts[..guide_at].has(guide)
    if guide >= first.guide { @add_trains(edit trains, first, guide_at) }
  }

  proof two_stages_have_few_pairs(self)
  trains
}

// Adds the allowed trains whose last pair has the guide count at this place, and follows `first` if
// that's given. Every train is made here, and a large search spends much of its time in this loop.
fn Search.add_trains(self, edit trains: List<Train>, first: Stage?, guide_at: Size) {
  proved require guide_at < @teeth.counts.size
  proved require if first is some(pair) {
    @stages == 2 and @can_make(pair) and pair.guide <= @teeth.counts[guide_at]
  }

  claim every train: Train {
    times_in(trains, train)
      == times_in(old trains, train) + Int(
        @allows(train)
          and @first_of_two(train) == first
          and last_pair(train).guide == @teeth.counts[guide_at]
      )
  }

  claim trains.size <= (old trains).size + @teeth.counts.size

  guide = @teeth.counts[guide_at]
  spools = @spools_for(guide_at)
  for spool_at, spool in spools {
    invariant every train: Train {
      times_in(trains, train)
        == times_in(old trains, train) + Int(
          @allows(train)
            and @first_of_two(train) == first
            and last_pair(train).guide == guide
            and spools[..spool_at].has(last_pair(train).spool)
        )
    }

    prove not spools[..spool_at].has(spool)

    // Two pairs in either order are one train, so the smaller comes first.
    if first is some(pair) and guide == pair.guide and spool < pair.spool { continue }
    last = Stage { guide, spool }
    gearing = if first is some(pair) { @gearing(pair, last) } else { @gearing(last, none) }
    if @wanted(gearing) is some(train) { trains.push(train) }
  }
}

// The chosen pairs, after any fixed stage.
fn Search.gearing(self, one: Stage, other: Stage?) -> Gearing {
  fixed = @fixed else return Gearing { first: one, second: other }
  Gearing { first: fixed, second: one, third: other }
}

// The gearing as a train, if it makes at least one turn and is in range.
fn Search.wanted(self, gearing: Gearing) -> Train? {
  train = try Train.of(gearing)
  if @is_in_range(train) { train } else { none }
}
