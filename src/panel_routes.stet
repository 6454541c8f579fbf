// The route that shows how each taster did.
import error
import json { Json }
import server/http { Request, SignedIn }
import server/verbs { Verbs }
import ./access
import ./comparison { Tally }
import ./state { database, Duty, State }

pub fn add_routes(edit router: http.Router<Text>) {
  router.read("GET /comparisons/:id/panel", show)
}

pub data RowReply is Json { taster: Text, trays_given: Size, picks: Size, correct: Size? }
pub data PanelReply is Json { panel: List<RowReply> }

fn reply_for(state: State, tally: Tally) -> RowReply {
  Tally { taster, trays_given, picks, correct } = tally
  RowReply { taster: state.name_of(taster), trays_given, picks, correct }
}

fn show(caller: SignedIn<Text>, request: Request, id: Str) -> PanelReply {
  database.read(request, state => answer_show(state, caller.id, id))
}

// Put any new logic here, where these claims and privacy.stet's proof cover it.
pub fn answer_show(state: State, member_id: Str, id: Str) -> PanelReply {
  claim succeeds == (state.duties_of(member_id).size > 0 and state.comparisons.row(id) is not none)

  // Only a buyer is sent someone else's row.
  claim if succeeds and not state.is_buyer(member_id) {
    result.panel.size <= 1 and every row in result.panel { row.taster == state.name_of(member_id) }
  }

  // Only a finished comparison's panel has scores.
  claim if succeeds and state.comparisons.row(id) is some(shown) {
    every row in result.panel { (row.correct is not none) == (shown.status() is :finished) }
  }

  // A buyer's panel agrees with the verdict.
  claim if succeeds
      and state.is_buyer(member_id)
      and state.comparisons.row(id) is some(shown)
      and shown.verdict() is some(found) {
    result.panel.sum(row => row.picks) == shown.plan.trays
      and result.panel.sum(row => row.correct else 0) == found.difference.correct
      and result.panel.count(row => row.picks > 0) == found.tasters
  }

  access.require_duty(state, member_id, Duty.all)
  shown = error.found(state.comparisons.get(id))
  tallies = access.listed_tallies(state, member_id, shown)
  rows = tallies.map(tally => reply_for(state, tally))

  // The rows have the tallies' counts.
  prove rows.sum(row => row.picks) == tallies.sum(tally => tally.picks)
  prove rows.sum(row => row.correct else 0) == tallies.sum(tally => tally.correct else 0)
  prove rows.count(row => row.picks > 0) == tallies.count(tally => tally.picks > 0)

  // The best come first. Without scores, all tie on that, so the order can't give a score away.
  PanelReply { panel: rows.sorted_by(row => (-(row.correct else 0), row.picks, row.taster[..])) }
}
