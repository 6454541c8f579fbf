// The route for sizing a plan.
import error
import json { Json }
import server/http { Request, SignedIn }
import server/verbs { Verbs }
import ./access
import ./advice { Advice }
import ./binomial { Risk, Significance }
import ./coffee { Grams }
import ./comparison { Dose, SpareCount, TrayCount }
import ./order
import ./session
import ./similarity { Share, Tolerance }
import ./state { database, Duty }

pub fn add_routes(edit router: http.Router<Text>) { router.read("GET /advice", advise) }

data Wanted is http.Query {
  tolerance: Share,
  grams_per_cup: Dose,
  miss_risk: Risk = similarity.default_miss_risk,
  significance: Significance = binomial.default_significance,
  trays_per_taster: TrayCount?,
  spare_trays: SpareCount = 0,
}

data AdviceReply is Json {
  trays: Int,
  spare_trays: Int,
  different_from: Int,
  within_up_to: Int,
  grams_each: Grams,
  tasters: Int,
}

fn advise(caller: SignedIn<Text>, request: Request, wanted: Wanted) -> AdviceReply {
  access.require_duty(database.state(), caller.id, Duty.all)
  tolerance = Tolerance { share: wanted.tolerance, miss_risk: wanted.miss_risk }
  advised = request.compute(() => advice.fewest_trays(wanted.significance, tolerance))
    else fail error.bad_request("That would take over 500 trays.", "too_many_trays")
  Advice { trays, different_from, within_up_to } = advised
  AdviceReply {
    trays,
    spare_trays: wanted.spare_trays,
    different_from,
    within_up_to,
    grams_each: wanted.grams_per_cup * order.most_cups_with_remakes(trays, wanted.spare_trays),
    tasters: trays.ceil_div(wanted.trays_per_taster else session.max_trays),
  }
}
