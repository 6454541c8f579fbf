// The routes for preparing and tasting trays.
import error
import json { Json }
import server/http { Request, Response, SignedIn }
import server/saved_state { Tx }
import server/verbs { Verbs }
import ./access
import ./changes
import ./coffee { Grams, Kind }
import ./comparison { Comparison, TrayView }
import ./draw { Code }
import ./order { Cup }
import ./state { database, Duty, State }

pub fn add_routes(edit router: http.Router<Text>) {
  router.read("GET /comparisons/:id/trays", list)
  router.write("POST /comparisons/:id/prepare", claim_to_prepare)
  router.write("POST /comparisons/:id/trays/:number/ready", mark_ready)
  router.write("POST /comparisons/:id/taste", claim_to_taste)
  router.write("POST /comparisons/:id/trays/:number/pick", pick)
  router.write("POST /comparisons/:id/trays/:number/discard", discard)
}

// A cup has `kind`, `coffee` and `grams` only for those who may know the key.
pub data CupReply is Json {
  code: Code,
  kind: Kind? = none,
  coffee: Text? = none,
  grams: Grams? = none,
}

pub data TrayReply is Json {
  number: Int,
  stage: Text,
  cups: List<CupReply>,
  preparer: Text,
  taster: Text?,
  odd_code: Code?,
  picked_code: Code?,
}

fn reply_for(state: State, shown: Comparison, tray: TrayView) -> TrayReply {
  places: List<Cup> = [0, 1, 2]
  cups = places.map(cup => {
    code = tray.codes[cup]
    kind = tray.key?.kind_in(cup) else return CupReply { code }
    stock = state.coffees.get(shown.plan.coffee_id(kind)) else panic("coffees are never removed")
    CupReply { code, kind, coffee: stock.name, grams: shown.plan.grams_per_cup }
  })

  TrayReply {
    number: tray.number,
    stage: tray.stage.name,
    cups,
    preparer: state.name_of(tray.preparer),
    taster: tray.taster.map(taster => state.name_of(taster)),
    odd_code: tray.key.map(key => tray.codes[key.odd_cup]),
    picked_code: tray.pick.map(cup => tray.codes[cup]),
  }
}

// One tray, as a member sees it just after they've changed it.
pub fn changed_tray(state: State, member_id: Str, id: Str, number: Int) -> TrayReply {
  shown = error.found(state.comparisons.get(id))
  reply_for(
    state,
    shown,
    error.found(shown.trays_for(member_id).first_where(tray => tray.number == number)),
  )
}

pub data TraysReply is Json { trays: List<TrayReply> }

fn list(caller: SignedIn<Text>, request: Request, id: Str) -> TraysReply {
  database.read(request, state => answer_list(state, caller.id, id))
}

// Put any new logic here, where privacy.stet's proof covers it.
pub fn answer_list(state: State, member_id: Str, id: Str) -> TraysReply {
  access.require_duty(state, member_id, Duty.all)
  shown = error.found(state.comparisons.get(id))
  trays = access.listed_trays(state, member_id, shown)
  TraysReply { trays: trays.map(tray => reply_for(state, shown, tray)) }
}

// ## Steps

// Takes a step for a caller who has one of these duties. `step` returns the number of the tray that
// it changed, and that tray is the reply. Each handler makes its own `database.write`, since the
// proof of `State.rules` wouldn't know which duties were passed in from outside one.
inline fn take_step(
  edit state: State,
  tx: Tx,
  id: Str,
  duties: [Duty],
  step: fn(edit Comparison) -> Int fails comparison.Refusal,
  status: u16 = 200,
) -> Response {
  access.require_duty(state, tx.user_id, duties)
  number = changes.change_comparison(edit state, id, tx.now, step)
  http.json_of(status, changed_tray(state, tx.user_id, id, number))
}

fn claim_to_prepare(caller: SignedIn<Text>, request: Request, id: Str) -> Response {
  luck = draw.at_random()
  database.write(request, caller, (state, tx) => {
    take_step(
      edit state,
      tx,
      id,
      [:preparer],
      row => row.claim_to_prepare(tx.user_id, luck),
      status: 201,
    )
  })
}

fn mark_ready(caller: SignedIn<Text>, request: Request, id: Str, number: Int) -> Response {
  database.write(request, caller, (state, tx) => {
    take_step(edit state, tx, id, [:preparer], row => {
      row.mark_ready(tx.user_id, number)
      number
    })
  })
}

fn claim_to_taste(caller: SignedIn<Text>, request: Request, id: Str) -> Response {
  database.write(request, caller, (state, tx) => {
    take_step(edit state, tx, id, [:taster], row => row.claim_to_taste(tx.user_id))
  })
}

data Pick is Json { code: Code }

fn pick(caller: SignedIn<Text>, request: Request, id: Str, number: Int, odd: Pick) -> Response {
  database.write(request, caller, (state, tx) => {
    take_step(edit state, tx, id, [:taster], row => {
      row.pick(tx.user_id, number, odd.code)
      number
    })
  })
}

fn discard(caller: SignedIn<Text>, request: Request, id: Str, number: Int) -> Response {
  database.write(request, caller, (state, tx) => {
    is_buyer = state.is_buyer(tx.user_id)
    take_step(edit state, tx, id, Duty.all, row => {
      row.discard(tx.user_id, is_buyer, number)
      number
    })
  })
}
