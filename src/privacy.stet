// Proves that the replies about an open comparison, and what its steps save, don't depend on its
// keys. comparison/secrecy.stet proves that of the steps themselves. None of this runs.
//
// A route that writes takes a step, saves it and replies. Each of those is proved, and main.tests
// checks the routes that join them up.
import ./changes
import ./comparison { Comparison, outcome }
import ./comparison_routes
import ./panel_routes
import ./state { State }
import ./tray_routes

spec fn are_open_twins(row: Comparison, other: Comparison) -> Bool {
  row.status() is :open and row.differs_only_in_keys(other)
}

// Not even a preparer learns anything from the progress.
pub fn progress_reply_hides_keys(
  edit state: State,
  member_id: Str,
  id: Str,
  row: Comparison,
  other: Comparison,
) -> ProofOnly<Bool> fails nothing {
  proved require are_open_twins(row, other)
  claim result

  proof comparison.progress_hides_keys(row, other)
  state.comparisons.put(id, row)
  reply = outcome(() => comparison_routes.answer_show(state, member_id, id))
  state.comparisons.put(id, other)
  other_reply = outcome(() => comparison_routes.answer_show(state, member_id, id))
  proof_only(identical(reply, other_reply))
}

// This covers the list of trays, and the one tray that a step sends back.
pub fn tray_replies_hide_keys(
  edit state: State,
  member_id: Str,
  id: Str,
  number: Int,
  row: Comparison,
  other: Comparison,
) -> ProofOnly<Bool> fails nothing {
  proved require are_open_twins(row, other) and not row.has_prepared(member_id)
  claim result

  proof comparison.trays_hide_keys(row, other, member_id)
  state.comparisons.put(id, row)
  list = outcome(() => tray_routes.answer_list(state, member_id, id))
  tray = outcome(() => tray_routes.changed_tray(state, member_id, id, number))
  state.comparisons.put(id, other)
  other_list = outcome(() => tray_routes.answer_list(state, member_id, id))
  other_tray = outcome(() => tray_routes.changed_tray(state, member_id, id, number))
  proof_only(identical(list, other_list) and identical(tray, other_tray))
}

// Neither a panel's rows nor their order tell anyone anything, even once it's been canceled.
pub fn panel_reply_hides_keys(
  edit state: State,
  member_id: Str,
  id: Str,
  row: Comparison,
  other: Comparison,
) -> ProofOnly<Bool> fails nothing {
  proved require row.status() is not :finished and row.differs_only_in_keys(other)
  claim result

  proof comparison.panel_hides_keys(row, other)
  state.comparisons.put(id, row)
  reply = outcome(() => panel_routes.answer_show(state, member_id, id))
  state.comparisons.put(id, other)
  other_reply = outcome(() => panel_routes.answer_show(state, member_id, id))
  proof_only(identical(reply, other_reply))
}

// Saving a step that leaves the comparison open is refused alike, and leaves the same stock and
// sessions, whatever the keys are.
pub fn saving_hides_keys(
  edit state: State,
  edit twin: State,
  now: Moment,
  id: Str,
  row: Comparison,
  other: Comparison,
  next: Comparison,
  other_next: Comparison,
) -> ProofOnly<Bool> fails nothing {
  proved require identical(state, twin)
    and are_open_twins(row, other)
    and are_open_twins(next, other_next)
  claim result

  state.comparisons.put(id, row)
  twin.comparisons.put(id, other)
  proof comparison.progress_hides_keys(row, other)
  proof comparison.progress_hides_keys(next, other_next)

  // This is all that saving reads of a comparison.
  prove identical(next.plan, other_next.plan)
  prove identical(row.booking(:sample), other.booking(:sample))
  prove identical(row.booking(:delivery), other.booking(:delivery))
  prove identical(next.booking(:sample), other_next.booking(:sample))
  prove identical(next.booking(:delivery), other_next.booking(:delivery))
  prove identical(row.trays_being_tasted(), other.trays_being_tasted())
  prove identical(next.trays_being_tasted(), other_next.trays_being_tasted())
  ending = outcome(() => changes.change_comparison(edit state, id, now, it => { it = next }))
  other_ending =
    outcome(() => changes.change_comparison(edit twin, id, now, it => { it = other_next }))
  prove identical(state.coffees, twin.coffees)
  prove identical(state.sessions, twin.sessions)
  proof_only(
    identical(ending, other_ending)
      and identical(state.coffees, twin.coffees)
      and identical(state.sessions, twin.sessions)
      and identical(state.people, twin.people),
  )
}
