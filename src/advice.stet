// How many trays it takes to be sure of an answer.
import ./binomial { Significance }
import ./comparison { Comparison, TrayCount }
import ./similarity { Tolerance }

pub data Advice { trays: TrayCount, different_from: Size, within_up_to: Size }

// Whether each test can be met, and every score meets at least one of them.
spec fn is_enough(trays: Int, significance: Significance, tolerance: Tolerance) -> Bool {
  binomial.beats_guessing(trays, trays, significance)
    and similarity.is_within(trays, 0, tolerance)
    and every correct in 0..=trays {
      binomial.beats_guessing(trays, correct, significance)
        or similarity.is_within(trays, correct, tolerance)
    }
}

pub fn fewest_trays(significance: Significance, tolerance: Tolerance) -> Advice? {
  claim if result is some(advised) { is_enough(advised.trays, significance, tolerance) }
  claim every count in 1..=500 {
    if is_enough(count, significance, tolerance) {
      result is some(advised) and advised.trays <= count
    }
  }

  // One more tray can open a gap between the two tests again, so a binary search wouldn't do.
  for trays in 1..=500 {
    if advice_at(trays, significance, tolerance) is some(advised) { return advised }
  }

  none
}

fn advice_at(trays: TrayCount, significance: Significance, tolerance: Tolerance) -> Advice? {
  claim (result is not none) == is_enough(trays, significance, tolerance)
  claim if result is some(advised) { advised.trays == trays }

  different_from = try binomial.different_from(trays, significance)
  within_up_to = try similarity.within_up_to(trays, tolerance)
  if different_from > within_up_to + 1 {
    // This score would be inconclusive.
    prove not similarity.is_within(trays, within_up_to + 1, tolerance)
    prove not binomial.beats_guessing(trays, within_up_to + 1, significance)
    return none
  }

  Advice { trays, different_from, within_up_to }
}

pub proof fn advised_plan_is_conclusive(made: Comparison, tolerance: Tolerance) {
  require made.plan.tolerance == some(tolerance)
  claim if fewest_trays(made.plan.significance, tolerance)?.trays == some(made.plan.trays) {
    made.plan.can_find_difference()
      and made.plan.can_meet_tolerance()
      and made.verdict()?.finding() != some(:inconclusive)
  }
}
