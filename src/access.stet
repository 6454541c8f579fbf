// Who may do what.
import error
import ./state { Duty, State }

// Fails with 403 unless the member has one of these duties.
pub fn require_duty(state: State, member_id: Str, allowed: [Duty]) {
  if not state.duties_of(member_id).any(duty => allowed.has(duty)) {
    fail error.forbidden("That isn't one of your duties.", code: "not_your_duty")
  }
}
