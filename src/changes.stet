// The one way that a comparison is saved, which keeps its coffees and its tasters' sessions in
// step with it.
import error
import server/store
import ./coffee { Booking, Kind }
import ./comparison { Comparison, Plan }
import ./refusals
import ./session { Session, TrayId }
import ./state { Coffees, State }

pub fn add_comparison(edit state: State, id: Str, take plan: Plan) -> Comparison {
  added = Comparison(plan)
  rebook(edit state.coffees, added.plan, :sample, Booking {}, added.booking(:sample))
  rebook(edit state.coffees, added.plan, :delivery, Booking {}, added.booking(:delivery))
  state.comparisons.insert(id, added)
  added
}

// Takes one step in a comparison, and returns what the step does.
pub fn change_comparison<T: Owned>(
  edit state: State,
  id: Str,
  now: Moment,
  step: fn(edit Comparison) -> T fails comparison.Refusal,
) -> T {
  before = error.found(state.comparisons.get(id))
  var after = copy before
  outcome = step(edit after) catch reason { fail refusals.of_comparison(reason) }
  rebook(edit state.coffees, after.plan, :sample, before.booking(:sample), after.booking(:sample))
  rebook(
    edit state.coffees,
    after.plan,
    :delivery,
    before.booking(:delivery),
    after.booking(:delivery),
  )
  update_sessions(
    edit state.sessions,
    id,
    before.trays_being_tasted(),
    after.trays_being_tasted(),
    now,
  )
  state.comparisons.put(id, after)
  outcome
}

fn rebook(edit coffees: Coffees, plan: Plan, kind: Kind, was: Booking, now: Booking) {
  id = plan.coffee_id(kind)
  var stock = coffees.get(id) else fail refusals.no_such_coffee(kind)
  if stock.kind != kind { fail refusals.no_such_coffee(kind) }
  stock.rebook(was, now) catch reason { fail refusals.of_stock(reason) }
  coffees.put(id, stock)
}

fn update_sessions(
  edit sessions: store.Table<Text, Session>,
  id: Str,
  held_before: [(Text, Size)],
  held_after: [(Text, Size)],
  now: Moment,
) {
  // A tray that's been taken is in its taster's session.
  claim if succeeds {
    every held in held_after {
      held_before.has(held)
        or sessions.row(held.0)?.holding == some(TrayId { comparison_id: id, number: held.1 })
    }
  }

  // No session is removed, and each changes only as a session may. At the last Moment that there
  // is, adding an hour does nothing, but a change's time is never that late.
  claim if succeeds and now + 1h > now {
    every taster: Text {
      sessions.row(taster) == (old sessions).row(taster)
        or (sessions.row(taster) is some(later)
          and later.follows((old sessions).row(taster) else Session(), now))
    }
  }

  // Whoever had a tray still has it, unless they've put one down here.
  claim if succeeds {
    every taster: Text {
      if (old sessions).row(taster)?.holding is some(tray) {
        sessions.row(taster)?.holding == some(tray)
          or any held in held_before { held.0 == taster and not held_after.has(held) }
      }
    }
  }

  for (taster, _) in held_before.filter(held => not held_after.has(held)) {
    var current = sessions.get(taster) else Session()
    current.put_down(now)
    sessions.put(taster, current)
  }

  for (taster, number) in held_after.filter(held => not held_before.has(held)) {
    var current = sessions.get(taster) else Session()
    current.take_tray(TrayId { comparison_id: id, number }, now) catch reason {
      fail refusals.of_session(reason)
    }

    sessions.put(taster, current)
  }
}
