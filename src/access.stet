// Who may do what.
import error
import ./comparison { Comparison, Tally, TrayView }
import ./state { Duty, State }

// Fails with 403 unless the member has one of these duties.
pub fn require_duty(state: State, member_id: Str, allowed: [Duty]) {
  if not state.duties_of(member_id).any(duty => allowed.has(duty)) {
    fail error.forbidden("That isn't one of your duties.", code: "not_your_duty")
  }
}

// A buyer follows every tray, and anyone else just their own.
pub fn listed_trays(state: State, member_id: Str, shown: Comparison) -> List<TrayView> {
  is_buyer = state.is_buyer(member_id)
  shown.trays_for(member_id)
    .filter(tray => is_buyer or tray.preparer == member_id or tray.taster == some(member_id))
}

// The same goes for the panel.
pub fn listed_tallies(state: State, member_id: Str, shown: Comparison) -> List<Tally> {
  claim if state.is_buyer(member_id) {
    result == shown.panel()
  } else {
    result.size <= 1 and every tally in result { tally.taster == member_id }
  }

  is_buyer = state.is_buyer(member_id)
  shown.panel().filter(tally => is_buyer or tally.taster == member_id)
}
