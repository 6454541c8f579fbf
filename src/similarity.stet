// The exact test of whether tasters did worse than they would have if a given share of them could
// really tell the coffees apart.
import big { Integer }
import ./binomial { Odds, Risk }

pub type Share = Decimal(2) where 0 < it < 1

pub data Tolerance {
  share: Share,     // of tasters who tell the coffees apart, at which a lot no longer matches
  miss_risk: Risk,  // of passing such a lot
}

pub const default_miss_risk: Risk = 0.1

// In how many of 300 equally likely ways a pick is right, at this share.
spec fn right_ways(share: Share) -> Int { 100 + 2 * share.units }

// Of all the ways that the picks can go, how many get at most `correct` of them right.
pub spec fn ways_at_most(trays: Int, correct: Int, share: Share) -> Int {
  if trays <= 0 {
    return if correct >= 0 { 1 } else { 0 }
  }

  right_ways(share) * ways_at_most(trays - 1, correct - 1, share)
    + (300 - right_ways(share)) * ways_at_most(trays - 1, correct, share)
}

// Whether a lot at the tolerance does this poorly no more often than the miss risk.
pub spec fn is_within(trays: Int, correct: Int, tolerance: Tolerance) -> Bool {
  1000 * ways_at_most(trays, correct, tolerance.share)
    <= tolerance.miss_risk.units * big.power(300, trays)
}

pub data Similarity {
  ways_as_poor: Integer,  // the ways that get no more right, at the tolerance
  all_ways: Integer,
  is_within: Bool,
}

pub fn judge(trays: Size, correct: Size, tolerance: Tolerance) -> Similarity {
  require correct <= trays
  claim result.ways_as_poor.value() == ways_at_most(trays, correct, tolerance.share)
  claim result.all_ways.value() == big.power(300, trays)
  claim result.is_within == is_within(trays, correct, tolerance)

  proof few_right_is_many_wrong(trays, correct, tolerance.share)
  ways_as_poor = binomial.count_ways_at_least(trays, trays - correct, wrong_pick(tolerance.share))
  all_ways = Integer.from_int(300).pow(trays)
  allowed = all_ways.mul_int(tolerance.miss_risk.units)
  Similarity { is_within: ways_as_poor.mul_int(1000).compare(allowed) <= 0, ways_as_poor, all_ways }
}

// The chance that a lot at the tolerance does this poorly, rounded for people to read.
pub fn Similarity.p_value(self) -> F64 {
  @ways_as_poor.divide_to_float(@all_ways) else panic("a chance is between 0 and 1")
}

// The highest score that's within the tolerance, if any is.
pub fn within_up_to(trays: Size, tolerance: Tolerance) -> Size? {
  claim if result is some(highest) { highest <= trays }
  claim every correct in 0..=trays {
    is_within(trays, correct, tolerance) == (result is some(highest) and correct <= highest)
  }

  odds = wrong_pick(tolerance.share)
  prove every correct in 0..=trays {
    is_within(trays, correct, tolerance)
      == binomial.is_rare(trays, trays - correct, odds, tolerance.miss_risk)
  } by {
    few_right_is_many_wrong(trays, correct, tolerance.share)
  }

  fewest_wrong = try binomial.rare_from(trays, odds, tolerance.miss_risk)
  trays - fewest_wrong
}

// The binomial counts are of so many hits or more, so here a hit is a wrong pick.
fn wrong_pick(share: Share) -> Odds {
  Odds { hit: 200 - 2 * share.units, other: 100 + 2 * share.units }
}

proof fn few_right_is_many_wrong(trays: Int, correct: Int, share: Share) {
  require trays >= 0
  claim ways_at_most(trays, correct, share)
    == binomial.ways_at_least(trays, trays - correct, wrong_pick(share))

  if trays > 0 {
    few_right_is_many_wrong(trays - 1, correct - 1, share)
    few_right_is_many_wrong(trays - 1, correct, share)
  }
}
