// These tests break each rule in `State.rules` on purpose. The routes never do, so nothing else
// would notice if a rule were weakened or removed.

// Returns the name of the rule that stops `user_id` from making this edit, or "" if none does.
fn broken_rule(before: State, user_id: Str, make_edit: fn(edit State)) -> Text {
  var after = copy before, tx = saved_state.fake_tx(user_id, Moment.epoch())
  make_edit(edit after)
  saved_state.run_rules(before, after, edit tx)
  if tx.broken_rule is some(rule) { "{rule.text()}" } else { "" }
}

test "only the admin gives out duties" {
  person = Person { name: "ana", duties: [:taster] }
  expect broken_rule(State {}, "ana", state => state.people.put("ana", person))
    == "only the admin gives out duties"
}

test "only a buyer adds coffee or writes it off" {
  var before = State {}
  before.people.put("ana", Person { name: "ana", duties: [:buyer] })
  before.people.put("beto", Person { name: "beto", duties: [:preparer, :taster] })
  huila = Coffee("Huila", :sample, 100)
  expect broken_rule(before, "ana", state => state.coffees.put("huila", huila)) == ""
  expect broken_rule(before, "beto", state => state.coffees.put("huila", huila))
    == "only a buyer adds coffee or writes it off"
}
