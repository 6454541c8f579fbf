// The exact test of whether tasters did better than guessing. It counts in integers of any size,
// so rounding never decides a verdict.
import big { Integer }

// The largest chance of calling two identical coffees different that the buyer accepts.
pub type Significance = Decimal(3) where 0 < it <= 0.5

// Of all the ways to pick one cup on each tray, how many get at least `correct` of them right. The
// last tray has one right cup and two wrong ones.
pub spec fn ways_at_least(trays: Int, correct: Int) -> Int {
  if trays <= 0 {
    return if correct <= 0 { 1 } else { 0 }
  }

  ways_at_least(trays - 1, correct - 1) + 2 * ways_at_least(trays - 1, correct)
}

// Whether guessing does this well no more often than `significance`.
pub spec fn beats_guessing(trays: Int, correct: Int, significance: Significance) -> Bool {
  1000 * ways_at_least(trays, correct) <= significance.units * big.power(3, trays)
}

pub data Verdict {
  trays: Size,
  correct: Size,
  ways_as_good: Integer,  // the ways of guessing that get at least as many right
  all_ways: Integer,
  is_different: Bool,
}

pub fn judge(trays: Size, correct: Size, significance: Significance) -> Verdict {
  require correct <= trays
  claim result.trays == trays and result.correct == correct
  claim result.ways_as_good.value() == ways_at_least(trays, correct)
  claim result.all_ways.value() == big.power(3, trays)
  claim result.is_different == beats_guessing(trays, correct, significance)

  ways_as_good = count_ways_at_least(trays, correct)
  all_ways = Integer.from_int(3).pow(trays)
  is_different = ways_as_good.mul_int(1000).compare(all_ways.mul_int(significance.units)) <= 0
  Verdict { trays, correct, ways_as_good, all_ways, is_different }
}

// The chance that guessing does this well, rounded for people to read.
pub fn Verdict.p_value(self) -> F64 {
  @ways_as_good.divide_to_float(@all_ways) else panic("a chance is between 0 and 1")
}

// Adds up the binomial terms, from every tray right down to `correct`.
fn count_ways_at_least(trays: Size, correct: Size) -> Integer {
  require correct <= trays
  claim result.value() == ways_at_least(trays, correct)

  var term = Integer.from_int(1), total = Integer.from_int(1), right = trays
  proof one_perfect_score(trays)
  while right > correct {
    invariant correct <= right <= trays
    invariant term.value() == ways_exactly(trays, right)
    invariant total.value() == ways_at_least(trays, right)

    proof next_term(trays, right)
    proof tail_grows_by_term(trays, right - 1)
    division = term.mul_int(2 * right).div_rem_floor(Integer.from_int(trays - right + 1))
      else panic("the divisor is at least 1")
    term = division.quotient
    total = total.add(term)
    right -= 1
  }

  total
}

// ## Why the terms add up to the count

spec fn ways_exactly(trays: Int, correct: Int) -> Int {
  if trays <= 0 {
    return if correct == 0 { 1 } else { 0 }
  }

  ways_exactly(trays - 1, correct - 1) + 2 * ways_exactly(trays - 1, correct)
}

proof fn no_score_above_perfect(trays: Int, correct: Int) {
  require 0 <= trays < correct
  claim ways_exactly(trays, correct) == 0 and ways_at_least(trays, correct) == 0

  if trays > 0 {
    no_score_above_perfect(trays - 1, correct - 1)
    no_score_above_perfect(trays - 1, correct)
  }
}

proof fn one_perfect_score(trays: Int) {
  require trays >= 0
  claim ways_exactly(trays, trays) == 1 and ways_at_least(trays, trays) == 1

  if trays > 0 {
    one_perfect_score(trays - 1)
    no_score_above_perfect(trays - 1, trays)
  }
}

proof fn tail_grows_by_term(trays: Int, correct: Int) {
  claim ways_at_least(trays, correct)
    == ways_at_least(trays, correct + 1) + ways_exactly(trays, correct)

  if trays > 0 {
    tail_grows_by_term(trays - 1, correct - 1)
    tail_grows_by_term(trays - 1, correct)
  }
}

proof fn next_term(trays: Int, correct: Int) {
  require trays >= 0
  claim ways_exactly(trays, correct - 1) * (trays - correct + 1)
    == ways_exactly(trays, correct) * 2 * correct

  if trays > 0 {
    next_term(trays - 1, correct - 1)
    next_term(trays - 1, correct)
  }
}
