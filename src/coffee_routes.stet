// The routes for samples and deliveries.
import error
import json { Json }
import server/http { Created, Reply, Request, Response, SignedIn }
import server/verbs { Verbs }
import ./access
import ./coffee { Coffee, CoffeeName, Grams, Kind, Stock }
import ./paging
import ./refusals
import ./state { database }

pub fn add_routes(edit router: http.Router<Text>) {
  router.read("GET /coffees", list)
  router.read("GET /coffees/:id", show)
  router.write("POST /coffees", create)
  router.write("POST /coffees/:id/adjustments", adjust)
}

data CoffeeReply is Json {
  id: Text,
  name: Text,
  kind: Kind,
  grams_left: Grams,
  grams_set_aside: Grams,
  grams_used: Grams,
}

fn reply_for(id: Str, stock: Coffee) -> CoffeeReply {
  CoffeeReply {
    id,
    name: stock.name,
    kind: stock.kind,
    grams_left: stock.left(),
    grams_set_aside: stock.set_aside,
    grams_used: stock.used,
  }
}

data CoffeesReply is Json { coffees: List<CoffeeReply>, next: Text? }

fn list(caller: SignedIn<Text>, request: Request, wanted: paging.Wanted) -> CoffeesReply {
  database.read(request, state => {
    access.require_duty(state, caller.id, [:buyer, :preparer])
    page = state.coffees.all().reversed().page(wanted.from, wanted.limit, reply_for)
    CoffeesReply { coffees: page.items, next: page.next }
  })
}

fn show(caller: SignedIn<Text>, request: Request, id: Str) -> CoffeeReply {
  database.read(request, state => {
    access.require_duty(state, caller.id, [:buyer, :preparer])
    reply_for(id, error.found(state.coffees.get(id)))
  })
}

data NewCoffee is Json { name: CoffeeName, kind: Kind, grams: Stock }

fn create(caller: SignedIn<Text>, request: Request, new: NewCoffee) -> Response {
  database.write(request, caller, (state, tx) => {
    access.require_duty(state, tx.user_id, [:buyer])
    (id, stock) = (tx.new_id(), Coffee(new.name, new.kind, new.grams))
    if state.coffees.count_by(it => it.name, stock.name_key()) > 0 {
      fail error.conflict("Another coffee of that kind has that name.", "name_taken")
    }

    state.coffees.insert(id, stock)
    Created(reply_for(id, stock)).respond()
  })
}

data Adjustment is Json { grams: Grams }

fn adjust(caller: SignedIn<Text>, request: Request, id: Str, adjustment: Adjustment) -> Response {
  database.write(request, caller, (state, tx) => {
    access.require_duty(state, tx.user_id, [:buyer])
    var stock = error.found(state.coffees.get(id))
    stock.adjust(adjustment.grams) catch reason { fail refusals.of_stock(reason) }
    state.coffees.put(id, stock)
    http.json_of(200, reply_for(id, stock))
  })
}
