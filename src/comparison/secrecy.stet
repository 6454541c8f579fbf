// Proves that what a comparison shows, and how it takes each step, doesn't depend on its keys.
// privacy.stet carries that on to the replies and the saved data. None of this runs.
part of comparison

// Whether the two have had the same history, apart from the orders that their trays were given.
pub spec fn Comparison.differs_only_in_keys(self, other: Comparison) -> Bool {
  @plan == other.plan
    and @is_canceled == other.is_canceled
    and @preparers == other.preparers
    and identical(@tasters, other.tasters)
    and @replaced.size == other.replaced.size
    and are_alike(@trays, other.trays)
}

spec fn are_alike(first: [Tray], second: [Tray]) -> Bool {
  first.size == second.size
    and every at in 0..first.size { first[at] == Tray { ..second[at], order: first[at].order } }
}

pub spec fn Comparison.has_prepared(self, person: Str) -> Bool { @preparers.has(person) }

pub proof fn progress_hides_keys(first: Comparison, second: Comparison) {
  require first.differs_only_in_keys(second)
  claim every stage: Stage { first.count(stage) == second.count(stage) }
  claim first.status() == second.status()
  claim first.left_to_prepare() == second.left_to_prepare()
    and first.discards() == second.discards()
  claim first.trays_being_tasted() == second.trays_being_tasted()
  claim if first.status() is not :finished { first.verdict() is none and second.verdict() is none }
  claim if first.status() is :open {
    every kind: Kind { first.booking(kind) == second.booking(kind) }
  }

  stages_hide_keys(first.trays, second.trays)
}

proof fn stages_hide_keys(first: [Tray], second: [Tray]) {
  require are_alike(first, second)
  claim every stage: Stage {
    first.count(tray => tray.stage == stage) == second.count(tray => tray.stage == stage)
  }

  claim first
      .filter(tray => tray.stage == :tasting)
      .filter_map(tray => (try tray.taster, tray.number))
    == second
      .filter(tray => tray.stage == :tasting)
      .filter_map(tray => (try tray.taster, tray.number))

  if first.size > 0 {
    stages_hide_keys(first[..first.size - 1], second[..second.size - 1])
  }
}

proof fn shares_hide_keys(first: [Tray], second: [Tray], person: Str) {
  require are_alike(first, second) and first.size <= 500
  claim given_to(first, person) == given_to(second, person)
  claim picks_by(first, person) == picks_by(second, person)
}

pub proof fn trays_hide_keys(first: Comparison, second: Comparison, person: Str) {
  require first.differs_only_in_keys(second) and first.status() is not :finished
  require not first.has_prepared(person)
  claim first.trays_for(person) == second.trays_for(person)
}

pub proof fn panel_hides_keys(first: Comparison, second: Comparison) {
  require first.differs_only_in_keys(second) and first.status() is not :finished
  claim first.panel() == second.panel()

  prove every person in first.tasters.keys() {
    given_to(first.trays, person) == given_to(second.trays, person)
      and picks_by(first.trays, person) == picks_by(second.trays, person)
  } by {
    shares_hide_keys(first.trays, second.trays, person)
  }
}

// ## Steps
// Whatever the keys are, and whichever order is drawn next, a step ends the same way and leaves no
// trace of them in anything else. So the lemmas above hold after any sequence of steps.

pub type Outcome<T, E> = done(T) | refused(E)

pub inline fn outcome<T, E>(step: fn() -> T fails E) -> Outcome<T, E> {
  :done(step() catch reason { return :refused(reason) })
}

pub fn preparing_hides_keys(
  edit first: Comparison,
  edit second: Comparison,
  person: Str,
  luck: Draw,
  other_luck: Draw,
) -> ProofOnly<Bool> fails nothing {
  proved require first.differs_only_in_keys(second) and luck.codes == other_luck.codes
  claim result

  proof progress_hides_keys(first, second)
  prove first.trays.find_where(tray => tray.stage == :discarded)
    == second.trays.find_where(tray => tray.stage == :discarded)
  ending = outcome(() => first.claim_to_prepare(person, luck))
  other_ending = outcome(() => second.claim_to_prepare(person, other_luck))
  prove ending == other_ending
  prove first.preparers == second.preparers and identical(first.tasters, second.tasters)
  prove first.replaced.size == second.replaced.size and first.trays.size == second.trays.size
  prove are_alike(first.trays, second.trays)
  proof_only(ending == other_ending and first.differs_only_in_keys(second))
}

pub fn marking_ready_hides_keys(
  edit first: Comparison,
  edit second: Comparison,
  person: Str,
  number: Int,
) -> ProofOnly<Bool> fails nothing {
  proved require first.differs_only_in_keys(second)
  claim result

  proof progress_hides_keys(first, second)
  ending = outcome(() => first.mark_ready(person, number))
  other_ending = outcome(() => second.mark_ready(person, number))
  proof_only(ending == other_ending and first.differs_only_in_keys(second))
}

pub fn tasting_hides_keys(
  edit first: Comparison,
  edit second: Comparison,
  person: Str,
) -> ProofOnly<Bool> fails nothing {
  proved require first.differs_only_in_keys(second)
  claim result

  proof progress_hides_keys(first, second)
  prove first.trays.find_where(
    tray => tray.stage == :ready and not tray.earlier_tasters.has(person)
  )
    == second.trays.find_where(
      tray => tray.stage == :ready and not tray.earlier_tasters.has(person)
    )
  proof shares_hide_keys(first.trays, second.trays, person)
  prove first.has_had_share(person) == second.has_had_share(person)
  ending = outcome(() => first.claim_to_taste(person))
  other_ending = outcome(() => second.claim_to_taste(person))
  proof_only(ending == other_ending and first.differs_only_in_keys(second))
}

pub fn picking_hides_keys(
  edit first: Comparison,
  edit second: Comparison,
  person: Str,
  number: Int,
  code: Code,
) -> ProofOnly<Bool> fails nothing {
  proved require first.differs_only_in_keys(second)
  claim result

  proof progress_hides_keys(first, second)
  ending = outcome(() => first.pick(person, number, code))
  other_ending = outcome(() => second.pick(person, number, code))
  proof_only(ending == other_ending and first.differs_only_in_keys(second))
}

pub fn discarding_hides_keys(
  edit first: Comparison,
  edit second: Comparison,
  person: Str,
  is_buyer: Bool,
  number: Int,
) -> ProofOnly<Bool> fails nothing {
  proved require first.differs_only_in_keys(second)
  claim result

  proof progress_hides_keys(first, second)
  ending = outcome(() => first.discard(person, is_buyer, number))
  other_ending = outcome(() => second.discard(person, is_buyer, number))
  proof_only(ending == other_ending and first.differs_only_in_keys(second))
}

pub fn canceling_hides_keys(edit first: Comparison, edit second: Comparison) -> ProofOnly<Bool>
    fails nothing {
  proved require first.differs_only_in_keys(second)
  claim result

  ending = outcome(() => first.cancel())
  other_ending = outcome(() => second.cancel())
  proof_only(ending == other_ending and first.differs_only_in_keys(second))
}
