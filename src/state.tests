// These tests break each rule in `State.rules` on purpose. The routes never do, so nothing else
// would notice if a rule were weakened or removed.
import ./changes
import ./comparison { Plan }
import ./draw

// Returns the name of the rule that stops `user_id` from making this edit, or "" if none does.
fn broken_rule(before: State, user_id: Str, make_edit: fn(edit State)) -> Text {
  broken_rule_at(noon, before, user_id, make_edit)
}

const noon = Moment.epoch() + 12h

fn broken_rule_at(now: Moment, before: State, user_id: Str, make_edit: fn(edit State)) -> Text {
  var after = copy before, tx = saved_state.fake_tx(user_id, now)
  make_edit(edit after)
  saved_state.run_rules(before, after, edit tx)
  if tx.broken_rule is some(rule) { "{rule.text()}" } else { "" }
}

test "only the admin gives out duties" {
  person = Person { name: "ana", duties: [:taster] }
  expect broken_rule(State {}, "ana", state => state.people.put("ana", person))
    == "only the admin gives out duties"
}

test "only a buyer adds coffee or writes it off" {
  var before = State {}
  before.people.put("ana", Person { name: "ana", duties: [:buyer] })
  before.people.put("beto", Person { name: "beto", duties: [:preparer, :taster] })
  huila = Coffee("Huila", :sample, 100)
  expect broken_rule(before, "ana", state => state.coffees.put("huila", huila)) == ""
  expect broken_rule(before, "beto", state => state.coffees.put("huila", huila))
    == "only a buyer adds coffee or writes it off"
}

test "no coffee is given the name of another of its kind" {
  rule = "no coffee is given the name of another of its kind"
  var before = planned()
  twin = Coffee(" HUILA", :sample, 1)
  expect broken_rule(before, "ana", state => state.coffees.put("twin", twin)) == rule
  expect broken_rule(before, "ana", state => {
    for id in ["one", "two"] { state.coffees.put(id, Coffee("Cauca", :sample, 1)) }
  }) == rule

  // Twins that are already stored can still change.
  before.coffees.put("twin", twin)
  expect broken_rule(before, "ana", state => {
    _ = state.coffees.update("twin", stock => stock.adjust(5))
  }) == ""
}

const plan = Plan {
  sample_id: "sample",
  delivery_id: "delivery",
  trays: 3,
  grams_per_cup: 10,
  significance: 0.05,
}

// Ana is a buyer, and has planned the comparison "first".
fn planned() -> State {
  var state = State {}
  state.people.put("ana", Person { name: "ana", duties: [:buyer] })
  for kind in Kind.all { state.coffees.put(kind.name, Coffee("Huila", kind, 1000)) }
  _ = changes.add_comparison(edit state, "first", plan)
  state
}

fn cancel(edit state: State) {
  changes.change_comparison(edit state, "first", noon, row => row.cancel())
}

test "only a buyer plans or cancels a comparison" {
  rule = "only a buyer plans or cancels a comparison"
  expect broken_rule(planned(), "ana", state => cancel(edit state)) == ""
  expect broken_rule(planned(), "beto", state => cancel(edit state)) == rule
  expect broken_rule(planned(), "beto", state => {
    _ = changes.add_comparison(edit state, "second", plan)
  }) == rule
}

test "a comparison's record is never rewritten" {
  rule = "a comparison's record is never rewritten"
  looser = Comparison(Plan { ..plan, significance: 0.5 })
  expect broken_rule(planned(), "ana", state => state.comparisons.put("first", looser)) == rule
  expect broken_rule(planned(), "ana", state => state.comparisons.remove("first")) == rule

  var canceled = planned()
  cancel(edit canceled)
  reopened = Comparison(plan)
  expect broken_rule(canceled, "ana", state => state.comparisons.put("first", reopened)) == rule
}

test "a coffee's grams are those that its comparisons have booked" {
  rule = "a coffee's grams are those that its comparisons have booked"
  unbooked = Comparison(plan)
  expect broken_rule(planned(), "ana", state => state.comparisons.put("second", unbooked)) == rule

  id = each("sample", "delivery")
  stray = each(coffee.Booking { set_aside: 1 }, coffee.Booking { used: 1 })
  expect broken_rule(planned(), "ana", state => {
    _ = state.coffees.update(id, stock => stock.rebook(coffee.Booking {}, stray))
  }) == rule
}

const luck = draw.Draw { choice: 0, codes: [101, 202, 303] }

test "a tray that's being tasted counts toward a session" {
  expect broken_rule(planned(), "tito", state => {
    _ = state.comparisons.update("first", row => {
      row.mark_ready("pia", row.claim_to_prepare("pia", luck))
      _ = row.claim_to_taste("tito")
    })
  }) == "a tray that's being tasted counts toward a session"
}

// Pia has set out the first tray, and Tito took it at noon.
fn tasting() -> State {
  var state = planned()
  changes.change_comparison(edit state, "first", noon, row => {
    row.mark_ready("pia", row.claim_to_prepare("pia", luck))
    _ = row.claim_to_taste("tito")
  })

  state
}

test "a session holds its tray until that's put down" {
  rule = "a session holds its tray until that's put down"
  expect broken_rule(tasting(), "ana", state => cancel(edit state)) == ""
  expect broken_rule(tasting(), "tito", state => state.sessions.remove("tito")) == rule
  expect broken_rule(tasting(), "tito", state => {
    _ = state.sessions.update("tito", current => current.put_down(noon))
  }) == rule
}

// A session with this many trays, the last of which was put down at `now`.
fn session_after(trays: Size, now: Moment) -> Session {
  var made = Session()
  for number in 1..=trays {
    made.take_tray(TrayId { comparison_id: "other", number }, now)
    made.put_down(now)
  }

  made
}

test "a session's count never falls, and its rest is never cut short" {
  rule = "a session's count never falls, and its rest is never cut short"
  var before = State {}
  before.sessions.put("tito", session_after(6, noon))
  expect broken_rule(before, "tito", state => state.sessions.remove("tito")) == rule

  // The count starts again after an hour, and no sooner.
  (now, broken) = each((noon, rule), (noon + 1h - 1ms, rule), (noon + 1h, ""))
  fewer = session_after(each(1, 5), now)
  expect broken_rule_at(now, before, "tito", state => state.sessions.put("tito", fewer)) == broken

  backdated = session_after(6, noon - 1ms)
  expect broken_rule_at(now, before, "tito", state => state.sessions.put("tito", backdated)) == rule
}

// Tito has the first tray, the second needs remaking, and the third is ready.
test "people work only on their own trays, and only in their duties" {
  rule = "people work only on their own trays, and only in their duties"
  var before = tasting()
  changes.change_comparison(edit before, "first", noon, row => {
    _ = row.claim_to_prepare("pia", luck)
    row.mark_ready("pia", row.claim_to_prepare("pia", luck))
    row.discard("pia", is_buyer: false, 2)
  })

  (step, owner, duty) = each(
    ("prepare", "pedro", Duty.preparer),
    ("taste", "tere", Duty.taster),
    ("pick", "tito", Duty.taster),
    ("discard", "ana", Duty.buyer),
  )
  (caller, held) = (each(owner, "nadia"), each(Duty.all))
  before.people.put(caller, Person { name: caller, duties: [held] })
  broken = broken_rule(before, caller, state => {
    changes.change_comparison(edit state, "first", noon, row => match step {
      "prepare" => _ = row.claim_to_prepare(owner, luck)
      "taste" => _ = row.claim_to_taste(owner)
      "pick" => row.pick(owner, 1, 101)
      else => row.discard(owner, is_buyer: true, 1)
    })
  })

  is_allowed = held == duty and (caller == owner or step == "discard")
  expect broken == if is_allowed { "" } else { rule }
}

test "nobody discards a tray that they hold to taste" {
  rule = "people work only on their own trays, and only in their duties"
  (caller, broken) = each(("tito", rule), ("ana", ""))
  var before = tasting()
  before.people.put("tito", Person { name: "tito", duties: [each(Duty.all)] })
  expect broken_rule(before, caller, state => {
    changes.change_comparison(edit state, "first", noon, row => {
      row.discard("ana", is_buyer: true, 1)
    })
  }) == broken
}

// Tito has had his six trays. The session's rules only see trays that are in hand when a change is
// saved, so a route that took one and put it down at once would give him a seventh.
test "a tray can't be taken and put down in one change" {
  (tray, is_picked) = (each("ready", "remade", "new"), each(true, false))
  var before = planned()
  before.people.put("tito", Person { name: "tito", duties: [:taster] })
  before.sessions.put("tito", session_after(6, noon))
  changes.change_comparison(edit before, "first", noon, row => {
    for _ in 0..(if tray == "new" { 0 } else { 3 }) { _ = row.claim_to_prepare("pia", luck) }
    if tray == "ready" { row.mark_ready("pia", 1) }
    if tray == "remade" { row.discard("pia", is_buyer: false, 1) }
  })

  broken = broken_rule(before, "tito", state => {
    changes.change_comparison(edit state, "first", noon, row => {
      if tray != "ready" { row.mark_ready("pia", row.claim_to_prepare("pia", luck)) }
      number = row.claim_to_taste("tito")
      if is_picked {
        row.pick("tito", number, 101)
      } else {
        row.discard("ana", is_buyer: true, number)
      }
    })
  })

  expect broken == "a tray is saved in its taster's hands before it's put down"
}
