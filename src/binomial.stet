// Exact binomial counts, and the test of whether tasters did better than guessing. It counts in
// integers of any size, so rounding never decides a verdict.
import big { Integer }

// The largest chance of calling two identical coffees different that the buyer accepts.
pub type Significance = Decimal(3) where 0 < it <= 0.5

pub const default_significance: Significance = 0.05

// The accepted chance of any kind of wrong verdict has the same range.
pub type Risk = Significance

pub type Ways = Int where it >= 1

// Of the equally likely ways that one tray can go, how many are a hit and how many aren't.
pub data Odds { hit: Ways, other: Ways }

// A tray has one right cup and two wrong ones.
pub const guessing = Odds { hit: 1, other: 2 }

// Of all the ways that the trays can go, how many have at least this many hits. The last tray is
// either a hit or not.
pub spec fn ways_at_least(trays: Int, hits: Int, odds: Odds) -> Int {
  if trays <= 0 {
    return if hits <= 0 { 1 } else { 0 }
  }

  odds.hit * ways_at_least(trays - 1, hits - 1, odds)
    + odds.other * ways_at_least(trays - 1, hits, odds)
}

// Whether the chance of at least this many hits is no more than `risk`.
pub spec fn is_rare(trays: Int, hits: Int, odds: Odds, risk: Risk) -> Bool {
  1000 * ways_at_least(trays, hits, odds) <= risk.units * big.power(odds.hit + odds.other, trays)
}

// Whether guessing does this well no more often than `significance`.
pub spec fn beats_guessing(trays: Int, correct: Int, significance: Significance) -> Bool {
  1000 * ways_at_least(trays, correct, guessing) <= significance.units * big.power(3, trays)
}

pub data Difference {
  trays: Size,
  correct: Size,
  ways_as_good: Integer,  // the ways of guessing that get at least as many right
  all_ways: Integer,
  is_different: Bool,
}

pub fn judge(trays: Size, correct: Size, significance: Significance) -> Difference {
  require correct <= trays
  claim result.trays == trays and result.correct == correct
  claim result.ways_as_good.value() == ways_at_least(trays, correct, guessing)
  claim result.all_ways.value() == big.power(3, trays)
  claim result.is_different == beats_guessing(trays, correct, significance)

  ways_as_good = count_ways_at_least(trays, correct, guessing)
  all_ways = Integer.from_int(3).pow(trays)
  is_different = ways_as_good.mul_int(1000).compare(all_ways.mul_int(significance.units)) <= 0
  Difference { trays, correct, ways_as_good, all_ways, is_different }
}

// The chance that guessing does this well, rounded for people to read.
pub fn Difference.p_value(self) -> F64 {
  @ways_as_good.divide_to_float(@all_ways) else panic("a chance is between 0 and 1")
}

// The lowest score that finds a difference, if any does.
pub fn different_from(trays: Size, significance: Significance) -> Size? {
  claim if result is some(lowest) { lowest <= trays }
  claim every correct in 0..=trays {
    beats_guessing(trays, correct, significance) == (result is some(lowest) and correct >= lowest)
  }

  rare_from(trays, guessing, significance)
}

// The fewest hits that are rare, if any number of them is.
pub fn rare_from(trays: Size, odds: Odds, risk: Risk) -> Size? {
  claim if result is some(fewest) { fewest <= trays }
  claim every count in 0..=trays {
    is_rare(trays, count, odds, risk) == (result is some(fewest) and count >= fewest)
  }

  allowed = Integer.from_int(odds.hit + odds.other).pow(trays).mul_int(risk.units)
  var term = Integer.from_int(odds.hit).pow(trays), total = term, hits = trays
  proof all_hits(trays, odds)
  loop {
    invariant total.value() == ways_at_least(trays, hits, odds)
    invariant every more in hits + 1..=trays { is_rare(trays, more, odds, risk) }

    if total.mul_int(1000).compare(allowed) > 0 { break }
    if hits == 0 { return 0 }
    proof tail_grows_by_term(trays, hits - 1, odds)
    term = term_below(term, trays, hits, odds)
    total = total.add(term)
    hits -= 1
  }

  prove every fewer in 0..=hits { not is_rare(trays, fewer, odds, risk) } by {
    fewer_hits_are_likelier(trays, fewer, hits, odds)
  }

  if hits == trays { none } else { hits + 1 }
}

// Adds up the binomial terms, from a hit on every tray down to `fewest`.
pub fn count_ways_at_least(trays: Size, fewest: Size, odds: Odds) -> Integer {
  require fewest <= trays
  claim result.value() == ways_at_least(trays, fewest, odds)

  var term = Integer.from_int(odds.hit).pow(trays), total = term, hits = trays
  proof all_hits(trays, odds)
  while hits > fewest {
    // The proof can do without these, but they say what the two numbers are.
    invariant term.value() == ways_exactly(trays, hits, odds)
    invariant total.value() == ways_at_least(trays, hits, odds)

    proof tail_grows_by_term(trays, hits - 1, odds)
    term = term_below(term, trays, hits, odds)
    total = total.add(term)
    hits -= 1
  }

  total
}

// Turns the ways to get exactly this many hits into the ways to get one fewer.
fn term_below(term: Integer, trays: Size, hits: Size, odds: Odds) -> Integer {
  require hits <= trays
  proved require term.value() == ways_exactly(trays, hits, odds)
  claim result.value() == ways_exactly(trays, hits - 1, odds)

  proof next_term(trays, hits, odds)
  divisor = Integer.from_int(odds.hit * (trays - hits + 1))
  division =
    term.mul_int(odds.other * hits).div_rem_floor(divisor) else panic("the divisor is at least 1")
  division.quotient
}

// ## Why the terms add up to the count

spec fn ways_exactly(trays: Int, hits: Int, odds: Odds) -> Int {
  claim result >= 0

  if trays <= 0 {
    return if hits == 0 { 1 } else { 0 }
  }

  odds.hit * ways_exactly(trays - 1, hits - 1, odds)
    + odds.other * ways_exactly(trays - 1, hits, odds)
}

proof fn no_more_hits_than_trays(trays: Int, hits: Int, odds: Odds) {
  require 0 <= trays < hits
  claim ways_exactly(trays, hits, odds) == 0 and ways_at_least(trays, hits, odds) == 0

  if trays > 0 {
    no_more_hits_than_trays(trays - 1, hits - 1, odds)
    no_more_hits_than_trays(trays - 1, hits, odds)
  }
}

proof fn all_hits(trays: Int, odds: Odds) {
  require trays >= 0
  claim ways_exactly(trays, trays, odds) == big.power(odds.hit, trays)
  claim ways_at_least(trays, trays, odds) == big.power(odds.hit, trays)

  if trays > 0 {
    all_hits(trays - 1, odds)
    no_more_hits_than_trays(trays - 1, trays, odds)
  }
}

proof fn tail_grows_by_term(trays: Int, hits: Int, odds: Odds) {
  claim ways_at_least(trays, hits, odds)
    == ways_at_least(trays, hits + 1, odds) + ways_exactly(trays, hits, odds)

  if trays > 0 {
    tail_grows_by_term(trays - 1, hits - 1, odds)
    tail_grows_by_term(trays - 1, hits, odds)
  }
}

proof fn fewer_hits_are_likelier(trays: Int, fewer: Int, hits: Int, odds: Odds) {
  require fewer <= hits
  decreases hits - fewer
  claim ways_at_least(trays, fewer, odds) >= ways_at_least(trays, hits, odds)

  if fewer < hits {
    tail_grows_by_term(trays, hits - 1, odds)
    fewer_hits_are_likelier(trays, fewer, hits - 1, odds)
  }
}

proof fn next_term(trays: Int, hits: Int, odds: Odds) {
  require trays >= 0
  claim ways_exactly(trays, hits - 1, odds) * odds.hit * (trays - hits + 1)
    == ways_exactly(trays, hits, odds) * odds.other * hits

  if trays > 0 {
    next_term(trays - 1, hits - 1, odds)
    next_term(trays - 1, hits, odds)
  }
}
