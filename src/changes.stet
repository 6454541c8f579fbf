// The one way that a comparison is saved, which keeps its coffees and its tasters' sessions in
// step with it.
import error
import ./coffee { Booking, Kind }
import ./comparison { Comparison, Plan }
import ./refusals
import ./session { TrayId }
import ./state { State }

pub fn add_comparison(edit state: State, id: Str, take plan: Plan) -> Comparison {
  added = Comparison(plan)
  rebook(edit state, added, :sample, was: Booking {})
  rebook(edit state, added, :delivery, was: Booking {})
  state.comparisons.insert(id, added)
  added
}

// Takes one step in a comparison, and returns what the step does.
pub fn change_comparison<T: Owned>(
  edit state: State,
  id: Str,
  now: Moment,
  step: fn(edit Comparison) -> T fails comparison.Refusal,
) -> T {
  before = error.found(state.comparisons.get(id))
  var after = copy before
  outcome = step(edit after) catch reason { fail refusals.of_comparison(reason) }
  rebook(edit state, after, :sample, was: before.booking(:sample))
  rebook(edit state, after, :delivery, was: before.booking(:delivery))
  update_sessions(edit state, id, before, after, now)
  state.comparisons.put(id, after)
  outcome
}

fn rebook(edit state: State, changed: Comparison, kind: Kind, was: Booking) {
  id = changed.plan.coffee_id(kind)
  var stock = state.coffees.get(id) else fail refusals.no_such_coffee(kind)
  if stock.kind != kind { fail refusals.no_such_coffee(kind) }
  stock.rebook(was, changed.booking(kind)) catch reason { fail refusals.of_stock(reason) }
  state.coffees.put(id, stock)
}

fn update_sessions(edit state: State, id: Str, before: Comparison, after: Comparison, now: Moment) {
  (held_before, held_after) = (before.held_trays(), after.held_trays())
  for (taster, _) in held_before.filter(held => not held_after.has(held)) {
    var current = state.session_of(taster)
    current.put_down(now)
    state.sessions.put(taster, current)
  }

  for (taster, number) in held_after.filter(held => not held_before.has(held)) {
    var current = state.session_of(taster)
    current.take_tray(TrayId { comparison_id: id, number }, now) catch reason {
      fail refusals.of_session(reason)
    }

    state.sessions.put(taster, current)
  }
}
