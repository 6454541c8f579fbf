// Proofs about shares, the panel's totals and cups. None of this runs.
part of comparison

// ## Shares

// Every step and every saved change follows the one before, so nothing gives a share back.
pub proof fn shares_are_kept(earlier: Comparison, later: Comparison, person: Str) {
  require later.follows(earlier)
  claim if earlier.plan.trays_per_taster is some(most) {
    given_to(earlier.trays, person) <= given_to(later.trays, person) <= most
  }

  if earlier.plan.trays_per_taster is not none {
    given_to_grows(earlier.trays, later.trays, person)
  }
}

proof fn given_to_grows(earlier: [Tray], later: [Tray], person: Str) {
  require earlier.size <= later.size <= 500
  require every at, tray in earlier {
    if tray.was_given_to(person) { later[at].was_given_to(person) }
  }

  claim given_to(earlier, person) <= given_to(later, person)

  if later.size > 0 {
    given_to_grows(earlier.first_items(later.size - 1), later[..later.size - 1], person)
  }
}

// ## The panel

// Each pick is one person's, so counting them person by person counts each once.
proof fn picks_add_up(people: [Text], trays: [Tray]) {
  require people.all_distinct(person => person) and trays.size <= 500
  require every tray in trays {
    tray.stage is :tasted and tray.taster is some(taster) and people.has(taster)
  }

  claim people.sum(person => picks_by(trays, person)) == trays.size
  claim people.sum(person => correct_by(trays, person))
    == trays.count(tray => tray.has_right_pick())

  if trays.size > 0 { picks_add_up(people, trays[..trays.size - 1]) }
}

// The people who have a pick are those whom the trays name, and neither list has anyone twice.
proof fn pickers_add_up(people: [Text], trays: [Tray]) {
  require people.all_distinct(person => person) and trays.size <= 500
  require every tray in trays {
    tray.stage is :tasted and tray.taster is some(taster) and people.has(taster)
  }

  claim people.count(person => picks_by(trays, person) > 0)
    == Set.of(trays.filter_map(tray => tray.taster)).size

  pickers = people.filter(person => picks_by(trays, person) > 0)
  named = Set.of(trays.filter_map(tray => tray.taster)).keys()
  prove every person in pickers { trays.filter_map(tray => tray.taster).has(person) }

  pigeonhole(pickers, person => person, named)
  pigeonhole(named, person => person, pickers)
}

// ## Cups

// While the plan has a spare left, a coffee accepts the booking for the next tray, even if it
// hasn't a gram that's free.
pub fn spares_are_never_short(
  edit made: Comparison,
  edit stock: Coffee,
  kind: Kind,
  preparer: Str,
  luck: Draw,
) -> ProofOnly<Bool> fails nothing {
  claim result

  has_spare = made.replaced.size < made.plan.spare_trays
  was = made.booking(kind)
  _ = made.claim_to_prepare(preparer, luck) catch _ { return proof_only(true) }
  stock.rebook(was, made.booking(kind)) catch _ { return proof_only(not has_spare) }
  proof_only(true)
}

proof fn cups_by_order(trays: [Tray], kind: Kind) {
  require trays.size <= 500
  claim trays.size == Order.all.sum(each => uses(trays, each))
  claim trays.count(tray => tray.order.pair_kind == kind)
    == Order.all.sum(each => if each.pair_kind == kind { uses(trays, each) } else { 0 })

  if trays.size > 0 { cups_by_order(trays[..trays.size - 1], kind) }
}
