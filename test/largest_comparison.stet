// Runs the largest comparison through the built server, with real sockets and files, and kills the
// server halfway. It does that without a tolerance, and then with one and the most spares.
import exec
import json { Json }
import web
import ./client {
  Coffee, Comparison, PanelRow, Tray, Verdict, enter, panel_for, run_tray, start, stop,
}

const trays = 500
const correct = 185  // the fewest of 500 that show a difference

// Worked out apart from this program, as the sum of C(500, k) * 2^(500 - k) for k from 185 up.
const ways_end_with = "58220672134950804753"

// And as the sum of C(500, k) * 120^k * 180^(500 - k) for k up to 185, which ends in zeros.
const poor_ways_start_with = "33594313849401419123"

data Trays is Json { trays: List<Tray> }
data Advice is Json { trays: Int }

fn hire(admin: web.Client, name: Str, duty: Str) -> web.Client {
  member = enter("join", name)
  duties: List<Text> = [duty]
  body = json.object().put("duties", duties).finish()
  request = web.Request { method: "PUT", body: :bytes("application/json", body) }
  _ = admin.request("/people/{member.id}/duties", request)
  member.api
}

fn add_coffee(buyer: web.Client, name: Str, kind: Str) -> Text {
  body = json.object().put("name", name).put("kind", kind).put("grams", 20_000).finish()
  buyer.post_json<Coffee>("/coffees", body).id
}

// Takes a comparison with coffees and tasters of its own from its plan to its verdict.
fn run_comparison(edit server: exec.Child, team: Str, take terms: json.Writer) -> Verdict {
  admin = enter("login", "admin").api
  (buyer, preparer) = (hire(admin, "{team}-ana", "buyer"), hire(admin, "{team}-pia", "preparer"))
  (sample, delivery) = (add_coffee(buyer, team, "sample"), add_coffee(buyer, team, "delivery"))
  plan = terms.put("sample_id", sample).put("delivery_id", delivery)
  id = buyer.post_json<Comparison>(
    "/comparisons",
    plan.put("trays", trays).put("grams_per_cup", 10).finish(),
  ).id

  // Each taster has one full session.
  for first in 0..trays by 6 {
    taster = hire(admin, "{team}-taster{first}", "taster")
    for tray in first..min(first + 6, trays) { run_tray(preparer, taster, id, tray < correct) }
    if first == 252 {
      _ = exec.stop(server, :kill, 0s)
      server = start()
    }
  }

  verdict = buyer.get_json<Comparison>("/comparisons/{id}").verdict else panic("no verdict")
  if verdict.correct != correct or verdict.tasters != 84 { panic("the verdict is wrong") }
  if not verdict.ways_as_good.ends_with(ways_end_with) { panic("the count is wrong") }
  listed = buyer.get_json<Trays>("/comparisons/{id}/trays").trays
  if listed.size != trays { panic("a tray is missing") }

  // Thirty tasters got all six right, and the next got five. The last had just two trays.
  panel = panel_for(buyer, id)
  if panel.size != 84
      or panel.sum(row => row.picks) != trays
      or panel[..30].any(row => row.correct != 6)
      or panel[30] != PanelRow { taster: "{team}-taster180", trays_given: 6, picks: 6, correct: 5 }
      or panel[31] != PanelRow { taster: "{team}-taster498", trays_given: 2, picks: 2, correct: 0 }
      or panel[32..].any(row => row.correct != 0) {
    panic("the panel is wrong")
  }

  stocks = [sample, delivery].map(coffee => buyer.get_json<Coffee>("/coffees/{coffee}"))
  if stocks.sum(stock => stock.grams_used) != 15_000
      or stocks.sum(stock => stock.grams_left) != 25_000 {
    panic("the grams don't add up")
  }

  verdict
}

fn main() {
  var server = start()
  plain = run_comparison(edit server, "plain", json.object())
  if plain.finding != "different" { panic("the finding is wrong") }

  terms = json.object().put("tolerance", 0.1).put("trays_per_taster", 6).put("spare_trays", 500)
  tolerant = run_comparison(edit server, "tolerant", terms)
  if tolerant.finding != "slightly_different" { panic("the finding with a tolerance is wrong") }
  similarity = tolerant.similarity else panic("no similarity")
  if not similarity.ways_as_poor.starts_with(poor_ways_start_with) { panic("the count is wrong") }

  asker = hire(enter("login", "admin").api, "beto", "buyer")
  if asker.get_json<Advice>("/advice?tolerance=0.1&grams_per_cup=1000").trays != 447 {
    panic("the advice is wrong")
  }

  stop(server)
}
