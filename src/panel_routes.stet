// The route that shows how each taster did.
import error
import json { Json }
import server/http { Request, SignedIn }
import server/verbs { Verbs }
import ./access
import ./comparison { Tally }
import ./state { database, Duty, State }

pub fn add_routes(edit router: http.Router<Text>) {
  router.read("GET /comparisons/:id/panel", show)
}

pub data RowReply is Json { taster: Text, trays_given: Size, picks: Size, correct: Size? }
pub data PanelReply is Json { panel: List<RowReply> }

fn reply_for(state: State, tally: Tally) -> RowReply {
  Tally { taster, trays_given, picks, correct } = tally
  RowReply { taster: state.name_of(taster), trays_given, picks, correct }
}

fn show(caller: SignedIn<Text>, request: Request, id: Str) -> PanelReply {
  database.read(request, state => answer_show(state, caller.id, id))
}

pub fn answer_show(state: State, member_id: Str, id: Str) -> PanelReply {
  access.require_duty(state, member_id, Duty.all)
  shown = error.found(state.comparisons.get(id))
  rows = access.listed_tallies(state, member_id, shown).map(tally => reply_for(state, tally))

  // The best come first. Without scores, all tie on that, so the order can't give a score away.
  PanelReply { panel: rows.sorted_by(row => (-(row.correct else 0), row.picks, row.taster[..])) }
}
