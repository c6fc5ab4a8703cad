// The continued fraction of a gear ratio. Its convergents are the sweeps at which the line comes
// back closer to its start than ever before, and the last of them is the exact repeat.
import ./gears { Arc, Gears, Sweeps, Teeth, distance, number_limit, position }

pub type SweepsMade = Int where 0 <= it <= number_limit
type WholeTurns = Int where 0 <= it <= number_limit
type Term = Int where 0 <= it <= number_limit

// After `sweeps` sweeps, the spool is `miss` teeth away from having made `turns` whole turns.
pub data Approach { sweeps: SweepsMade, turns: WholeTurns, miss: Arc }

// The continued fraction as far as one of its terms.
pub type Convergent {
  pub readonly gears: Gears,
  pub readonly term: Term,
  pub readonly now: Approach,
  pub readonly prior: Approach,

  // 1 if `now` is past the whole turn, and -1 if it falls short. `prior` is opposite.
  pub readonly side: Int,
}
  claim @side == 1 or @side == -1
  claim @now.sweeps >= 1 and @prior.sweeps <= @now.sweeps and @now.miss < @prior.miss
  claim @now.sweeps * @gears.guide - @now.turns * @gears.spool == @side * @now.miss
  claim @prior.turns * @gears.spool - @prior.sweeps * @gears.guide == @side * @prior.miss
  claim @now.sweeps * @prior.turns - @prior.sweeps * @now.turns == @side
  claim @now.sweeps * @prior.miss + @prior.sweeps * @now.miss == @gears.spool
  claim @now.turns * @prior.miss + @prior.turns * @now.miss == @gears.guide

pub fn first(gears: Gears) -> Convergent {
  claim result.gears == gears and result.now.sweeps == 1

  term = gears.guide / gears.spool
  Convergent {
    gears,
    term,
    now: Approach { sweeps: 1, turns: term, miss: gears.guide % gears.spool },
    prior: Approach { sweeps: 0, turns: 1, miss: gears.spool },
    side: 1,
  }
}

// One step of Euclid's algorithm. Returns none after the exact repeat.
pub fn Convergent.next(self) -> Convergent? {
  claim (result is none) == (@now.miss == 0)
  claim if result is some(next) { next.gears == @gears and next.prior == @now }

  if @now.miss == 0 { return none }
  term = @prior.miss / @now.miss
  now = Approach {
    sweeps: @prior.sweeps + term * @now.sweeps,
    turns: @prior.turns + term * @now.turns,
    miss: @prior.miss % @now.miss,
  }

  Convergent { gears: @gears, term, now, prior: @now, side: -@side }
}

// The fraction a + 1 / (b + 1 / (... + 1 / (top / bottom))), for the terms a, b and so on.
spec fn folded(terms: [Term], top: Int, bottom: Int) -> (Int, Int) {
  last = terms.last() else return (top, bottom)
  folded(terms[..terms.size - 1], last * top + bottom, top)
}

pub fn terms(gears: Gears) -> List<Term> {
  claim any factor: Teeth { folded(result, factor, 0) == (gears.guide, gears.spool) }

  // Only one list of terms with that value has this form.
  claim result.size >= 1 and every term in result { term >= 1 }
  claim result.size == 1 or result[result.size - 1] >= 2

  var convergent = first(gears), found: List<Term> = [convergent.term]
  while convergent.next() is some(next) {
    invariant folded(found, convergent.prior.miss, convergent.now.miss)
      == (gears.guide, gears.spool)
    invariant found.size >= 1 and found[found.size - 1] == convergent.term
    invariant found.size == 1 or convergent.now.miss > 0 or convergent.term >= 2

    convergent = next
    found.push(next.term)
  }

  found
}

// The convergent that holds the closest approach within this many sweeps.
pub fn closest_within(gears: Gears, sweeps: Sweeps) -> Convergent {
  claim result.gears == gears and result.now.sweeps <= sweeps
  claim counts_its_turns(gears, result.now)
  claim if result.next() is some(next) { sweeps < next.now.sweeps }
  claim distance(gears, 0, result.now.sweeps) == result.now.miss
  claim every later in 1..=sweeps {
    every earlier in 0..later { distance(gears, earlier, later) >= result.now.miss }
  }

  var convergent = first(gears)
  while convergent.next() is some(next) and next.now.sweeps <= sweeps { convergent = next }

  proof reaches_its_miss(convergent)
  if convergent.next() is some(next) {
    proof none_closer_before(next)
  }

  convergent
}

// Whether this is the first sweep at which the pattern returns exactly, and the turns until then.
pub spec fn is_first_return(gears: Gears, approach: Approach) -> Bool {
  approach.sweeps >= 1
    and position(gears, approach.sweeps) == position(gears, 0)
    and every sweep in 1..approach.sweeps { position(gears, sweep) != position(gears, 0) }
    and approach.turns * gears.spool == approach.sweeps * gears.guide
    and approach.miss == 0
}

// The exact repeat. Its turns and sweeps are the ratio in lowest terms.
pub fn repeat(gears: Gears) -> Approach {
  claim is_first_return(gears, result)

  // Nor does line land on any other pass before then.
  claim every later in 1..result.sweeps {
    every earlier in 0..later { distance(gears, earlier, later) > 0 }
  }

  var convergent = first(gears)
  while convergent.next() is some(next) {
    invariant convergent.gears == gears

    convergent = next
  }

  proof reaches_its_miss(convergent)
  proof none_closer_before(convergent)
  convergent.now
}

// Whether this sweep comes closer to the start than every sweep before it, but misses it.
spec fn is_near_repeat(gears: Gears, sweep: Int) -> Bool {
  distance(gears, 0, sweep) > 0
    and every earlier in 1..sweep { distance(gears, 0, earlier) > distance(gears, 0, sweep) }
}

// Whether the spool really is `miss` teeth from `turns` whole turns, and no other turn is nearer.
// Halfway between two turns, it's the one that has been completed.
spec fn counts_its_turns(gears: Gears, approach: Approach) -> Bool {
  past = approach.sweeps * gears.guide - approach.turns * gears.spool
  past.abs() == approach.miss and -gears.spool < 2 * past <= gears.spool
}

// The near repeats, in the order that they happen.
pub fn near_repeats(gears: Gears) -> List<Approach> {
  claim every near in result {
    is_near_repeat(gears, near.sweeps) and near.miss == distance(gears, 0, near.sweeps)
  }

  claim every near in result { near.sweeps >= 1 and counts_its_turns(gears, near) }
  claim every at in 1..result.size { result[at - 1].sweeps < result[at].sweeps }

  claim every sweep: Int {
    if sweep >= 1 and is_near_repeat(gears, sweep) {
      any near in result { near.sweeps == sweep }
    }
  }

  // If the second term is 1, the first two convergents are both at sweep 1. This takes the closer.
  var convergent = closest_within(gears, 1), found = List<Approach>()
  while convergent.next() is some(next) {
    invariant convergent.gears == gears
    invariant distance(gears, 0, convergent.now.sweeps) == convergent.now.miss
    invariant counts_its_turns(gears, convergent.now)
    invariant every near in found { near.sweeps < convergent.now.sweeps }
    invariant every sweep in 1..convergent.now.sweeps {
      if is_near_repeat(gears, sweep) {
        any near in found { near.sweeps == sweep }
      }
    }

    proof none_closer_before(convergent)
    proof none_closer_before(next)
    proof reaches_its_miss(next)
    found.push(convergent.now)
    convergent = next
  }

  found
}

pub proof fn reaches_its_miss(c: Convergent) {
  claim distance(c.gears, 0, c.now.sweeps) == min(c.now.miss, c.gears.spool - c.now.miss)
}

// Until a convergent's sweep, no two passes are closer than the convergent before it came.
pub proof fn none_closer_before(c: Convergent) {
  claim every later in 1..c.now.sweeps {
    every earlier in 0..later { distance(c.gears, earlier, later) >= c.prior.miss }
  } by {
    pair_is_no_closer(c, earlier, later)
  }
}

proof fn pair_is_no_closer(c: Convergent, earlier: Int, later: Int) {
  require 0 <= earlier < later < c.now.sweeps
  claim distance(c.gears, earlier, later) >= c.prior.miss

  turns = later * c.gears.guide / c.gears.spool - earlier * c.gears.guide / c.gears.spool

  // Two passes are as far apart as the start is from the sweep that's their difference.
  prove position(c.gears, later) - position(c.gears, earlier)
    == (later - earlier) * c.gears.guide - turns * c.gears.spool
  best_approximation(c, later - earlier, turns - 1)
  best_approximation(c, later - earlier, turns)
  best_approximation(c, later - earlier, turns + 1)
}

// Any sweeps and turns are a whole multiple of `now` plus one of `prior`. With fewer sweeps than
// `now` has, the multiples differ in sign, so the two misses add up and can't cancel.
proof fn best_approximation(c: Convergent, sweeps: Int, turns: Int) {
  require 0 < sweeps < c.now.sweeps
  claim (sweeps * c.gears.guide - turns * c.gears.spool).abs() >= c.prior.miss

  of_now = c.side * (sweeps * c.prior.turns - turns * c.prior.sweeps)
  of_prior = c.side * (turns * c.now.sweeps - sweeps * c.now.turns)
  prove sweeps == of_now * c.now.sweeps + of_prior * c.prior.sweeps
  prove c.side * (sweeps * c.gears.guide - turns * c.gears.spool)
    == of_now * c.now.miss - of_prior * c.prior.miss
  prove (of_prior >= 1 and of_now <= 0) or (of_prior <= -1 and of_now >= 1)
}
