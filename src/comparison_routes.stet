// The routes for planning and following comparisons.
import error
import format
import json { Json }
import server/http { Created, Reply, Request, Response, SignedIn }
import server/store
import server/verbs { Verbs }
import ./access
import ./binomial { Risk, Significance }
import ./changes
import ./coffee { Grams }
import ./comparison { Comparison, Dose, Plan, SpareCount, Status, TrayCount }
import ./paging
import ./refusals
import ./similarity { Share, Tolerance }
import ./state { database, Duty, State }
import ./verdict { Finding, Verdict }

pub fn add_routes(edit router: http.Router<Text>) {
  router.read("GET /comparisons", list)
  router.read("GET /comparisons/:id", show)
  router.write("POST /comparisons", create)
  router.write("POST /comparisons/:id/cancel", cancel)
}

pub data Progress is Json {
  to_prepare: Int,
  preparing: Int,
  ready: Int,
  tasting: Int,
  tasted: Int,
  discarded: Int,
}

fn progress_of(shown: Comparison) -> Progress {
  Progress {
    to_prepare: shown.left_to_prepare(),
    preparing: shown.count(:preparing),
    ready: shown.count(:ready),
    tasting: shown.count(:tasting),
    tasted: shown.count(:tasted),
    discarded: shown.discards(),
  }
}

// The counts are decimal text, since most JSON readers would round such long numbers.
pub data VerdictReply is Json {
  finding: Finding,
  correct: Int,
  tasters: Int,
  ways_as_good: Text,
  all_ways: Text,
  p_value: F64,
  similarity: SimilarityReply?,
}

pub data SimilarityReply is Json { ways_as_poor: Text, all_ways: Text, p_value: F64 }

fn verdict_reply(found: Verdict) -> VerdictReply {
  VerdictReply {
    finding: found.finding(),
    correct: found.difference.correct,
    tasters: found.tasters,
    ways_as_good: found.difference.ways_as_good.decimal(),
    all_ways: found.difference.all_ways.decimal(),
    p_value: found.difference.p_value(),
    similarity: found.similarity.map(counts => SimilarityReply {
      ways_as_poor: counts.ways_as_poor.decimal(),
      all_ways: counts.all_ways.decimal(),
      p_value: counts.p_value(),
    }),
  }
}

pub data ComparisonReply is Json {
  id: Text,
  status: Status,
  sample_id: Text,
  delivery_id: Text,
  trays: Int,
  spare_trays: Int,
  grams_per_cup: Grams,
  significance: Significance,
  tolerance: Share?,
  miss_risk: Risk?,
  trays_per_taster: TrayCount?,
  different_from: Size?,
  within_up_to: Size?,
  progress: Progress,
  verdict: VerdictReply?,
}

fn reply_for(id: Str, shown: Comparison) -> ComparisonReply {
  claim (result.verdict?.finding == some(:match)) == shown.is_match()
  claim result.verdict?.finding == shown.verdict()?.finding()

  plan = shown.plan
  ComparisonReply {
    id,
    status: shown.status(),
    sample_id: plan.sample_id,
    delivery_id: plan.delivery_id,
    trays: plan.trays,
    spare_trays: plan.spare_trays,
    grams_per_cup: plan.grams_per_cup,
    significance: plan.significance,
    tolerance: plan.tolerance?.share,
    miss_risk: plan.tolerance?.miss_risk,
    trays_per_taster: plan.trays_per_taster,
    different_from: plan.different_from(),
    within_up_to: plan.within_up_to(),
    progress: progress_of(shown),
    verdict: shown.verdict().map(verdict_reply),
  }
}

data Wanted is http.Query { delivery_id: Text?, status: Status?, page: format.Flat<paging.Wanted> }

data ComparisonsReply is Json { comparisons: List<ComparisonReply>, next: Text? }

fn list(caller: SignedIn<Text>, request: Request, wanted: Wanted) -> ComparisonsReply {
  database.read(request, state => {
    access.require_duty(state, caller.id, Duty.all)
    if wanted.delivery_id is some(id) and state.coffees.get(id)?.kind != :delivery {
      fail refusals.no_such_coffee(:delivery)
    }

    rows = state.comparisons
    page = wanted.page.value
    match (wanted.delivery_id, wanted.status) {
      (none, none) => newest_first(rows.all(), page)
      (none, some(status)) => newest_first(rows.all_with_key(it => it.status, status.name), page)
      (some(id), none) => newest_first(rows.all_with_key(it => it.delivery, id), page)
      (some(id), some(status)) =>
        newest_first(rows.all_with_key(it => it.delivery_and_status, (id, status.name)), page)
    }
  })
}

fn newest_first<O: store.Order<Text, Comparison, store.InMemory>>(
  take rows: store.Iter<Text, Comparison, store.InMemory, O>,
  wanted: paging.Wanted,
) -> ComparisonsReply {
  page = rows.reversed().page(wanted.from, wanted.limit, reply_for)
  ComparisonsReply { comparisons: page.items, next: page.next }
}

fn show(caller: SignedIn<Text>, request: Request, id: Str) -> ComparisonReply {
  database.read(request, state => answer_show(state, caller.id, id))
}

// Put any new logic here, where privacy.stet's proof covers it.
pub fn answer_show(state: State, member_id: Str, id: Str) -> ComparisonReply {
  access.require_duty(state, member_id, Duty.all)
  reply_for(id, error.found(state.comparisons.get(id)))
}

data NewComparison is Json {
  sample_id: Text,
  delivery_id: Text,
  trays: TrayCount,
  grams_per_cup: Dose,
  significance: Significance = binomial.default_significance,
  tolerance: Share?,
  miss_risk: Risk?,
  trays_per_taster: TrayCount?,
  spare_trays: SpareCount = 0,
} where miss_risk is none or tolerance is not none, "a miss_risk needs a tolerance"

// A request gives the tolerance and its miss risk side by side, where a plan keeps them together.
fn NewComparison.to_plan(self) -> Plan {
  miss_risk = @miss_risk else similarity.default_miss_risk
  Plan {
    sample_id: @sample_id,
    delivery_id: @delivery_id,
    trays: @trays,
    grams_per_cup: @grams_per_cup,
    significance: @significance,
    tolerance: @tolerance.map(share => Tolerance { share, miss_risk }),
    trays_per_taster: @trays_per_taster,
    spare_trays: @spare_trays,
  }
}

fn create(caller: SignedIn<Text>, request: Request, new: NewComparison) -> Response {
  plan = new.to_plan()
  database.write(request, caller, (state, tx) => {
    access.require_duty(state, tx.user_id, [:buyer])
    error.check(
      plan.can_find_difference(),
      "With so few trays, even a perfect score could be luck.",
      "too_few_trays",
    )
    error.check(
      plan.can_meet_tolerance(),
      "With so few trays, no score would be within the tolerance.",
      "too_few_trays",
    )
    id = tx.new_id()
    Created(reply_for(id, changes.add_comparison(edit state, id, plan))).respond()
  })
}

fn cancel(caller: SignedIn<Text>, request: Request, id: Str) -> Response {
  database.write(request, caller, (state, tx) => {
    access.require_duty(state, tx.user_id, [:buyer])
    reply = changes.change_comparison(edit state, id, tx.now, changed => {
      changed.cancel()
      reply_for(id, changed)
    })

    http.json_of(200, reply)
  })
}
