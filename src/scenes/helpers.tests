// What the scenes share. A scene runs the real server on a simulated network, disk and clock, and
// begins with `with_server` from main.tests.
import format
import json { Json }
import server/scenarios { Reply, TestClient, anonymous, as_user, start }

// Returns a refusal's status and code.
pub fn refusal(reply: Reply) -> Text { "{reply.status()} {reply.text_at("error")}" }

// One field of each item in a reply's list, such as each person's name.
pub fn column(reply: Reply, list: Str, field: Str) -> List<Text> {
  List.filled_by(reply.int_at("{list}.size"), at => reply.text_at("{list}.{at}.{field}"))
}

// ## Accounts

// Sends a name and a password to /join or /login. Ana's usual password is "ana password".
pub fn enter(path: Str, name: Str, password: Str? = none) -> Reply {
  usual = "{name} password"
  body = json.object().put("name", name).put("password", password else usual)
  anonymous().post(path, body.finish())
}

pub fn log_in(name: Str, password: Str? = none) -> TestClient {
  as_user(name).with_login(enter("/login", name, password))
}

pub fn id_of(member: TestClient) -> Text { member.get("/me").text_at("id") }

pub fn set_duties(id: Str, duties: List<Text>) {
  body = json.object().put("duties", duties).finish()
  expect log_in("admin").put("/people/{id}/duties", body).status() == 200
}

pub fn hire(name: Str, duties: List<Text>) -> TestClient {
  joined = enter("/join", name)
  set_duties(joined.text_at("id"), duties)
  as_user(name).with_login(joined)
}

pub fn set_password(caller: TestClient, id: Str, password: Str) -> Reply {
  caller.put("/people/{id}/password", json.object().put("password", password).finish())
}

pub fn change_password(caller: TestClient, old_password: Str, password: Str) -> Reply {
  body = json.object().put("old_password", old_password).put("password", password)
  caller.put("/me/password", body.finish())
}

// An empty setting is one that isn't set.
pub fn restart_with(name: Str, password: Str) {
  start(["ADMIN_NAME={name}", "ADMIN_PASSWORD={password}"])
}

// ## Coffees

pub fn try_to_add(buyer: TestClient, name: Str, kind: Str, grams: Int = 1) -> Reply {
  body = json.object().put("name", name).put("kind", kind).put("grams", grams).finish()
  buyer.post("/coffees", body)
}

// `which` tells it from the buyer's others of that kind.
pub fn add_coffee(buyer: TestClient, kind: Str, grams: Int, which: Str = "first") -> Text {
  try_to_add(buyer, "{buyer.name}'s {which} {kind}", kind, grams).text_at("id")
}

pub data Lots { sample: Text, delivery: Text }

pub fn add_lots(buyer: TestClient, grams: Int, which: Str = "first") -> Lots {
  Lots {
    sample: add_coffee(buyer, "sample", grams, which),
    delivery: add_coffee(buyer, "delivery", grams, which),
  }
}

// Returns a coffee's grams that are left, set aside and used.
pub fn stock_of(buyer: TestClient, id: Str) -> Text {
  reply = buyer.get("/coffees/{id}")
  ["left", "set_aside", "used"].map(field => reply.json_at("grams_{field}")).join(" ")
}

// ## Plans and advice

// All of a plan but its coffees. These may be out of range, and one that's none isn't sent.
pub data Terms is Json {
  trays: Int,
  grams_per_cup: F64 = 10.0,
  significance: F64? = none,
  tolerance: F64? = none,
  miss_risk: F64? = none,
  trays_per_taster: Int? = none,
  spare_trays: Int? = none,
}

data PlanRequest is Json { sample_id: Text, delivery_id: Text, terms: format.Flat<Terms> }

pub fn try_to_plan(buyer: TestClient, lots: Lots, terms: Terms) -> Reply {
  body = PlanRequest {
    sample_id: lots.sample,
    delivery_id: lots.delivery,
    terms: format.Flat(terms),
  }

  buyer.post("/comparisons", json.encode(body))
}

pub fn path_of(planned: Reply) -> Text { "/comparisons/{planned.text_at("id")}" }

// Returns the new comparison's path.
pub fn plan(buyer: TestClient, lots: Lots, terms: Terms) -> Text {
  path_of(try_to_plan(buyer, lots, terms))
}

pub fn cutoffs(reply: Reply) -> (Int, Int) {
  (reply.int_at("different_from"), reply.int_at("within_up_to"))
}

pub const some_advice = "/advice?tolerance=0.8&grams_per_cup=10"

// Returns the trays, the two cutoffs, the grams of each coffee and the tasters.
pub fn advice_for(member: TestClient, query: Str) -> Text {
  reply = member.get("/advice?{query}")
  ["trays", "different_from", "within_up_to", "grams_each", "tasters"]
    .map(field => reply.json_at(field))
    .join(" ")
}

// ## Trays

// Claims a tray and marks it ready. The reply has its key.
pub fn set_out(preparer: TestClient, path: Str) -> Reply {
  preparer.post("{path}/trays/{preparer.post("{path}/prepare", "").int_at("number")}/ready", "")
}

pub fn pick(taster: TestClient, path: Str, tray: Reply, code: Int) -> Reply {
  body = json.object().put("code", code).finish()
  taster.post("{path}/trays/{tray.int_at("number")}/pick", body)
}

// Claims a tray and picks its first cup.
pub fn guess(taster: TestClient, path: Str) {
  tray = taster.post("{path}/taste", "")
  expect pick(taster, path, tray, tray.int_at("cups.0.code")).status() == 200
}

// A tray's key, as in "dsd".
pub fn key_of(tray: Reply) -> Text {
  [0, 1, 2].map(cup => copy tray.text_at("cups.{cup}.kind").first_bytes(1)).join("")
}

// From the left.
pub fn codes_of(tray: Reply) -> List<Int> { [0, 1, 2].map(cup => tray.int_at("cups.{cup}.code")) }

// A code that isn't on this tray.
pub fn stray_code(tray: Reply) -> Int {
  codes = codes_of(tray)
  [100, 101, 102, 103].first_where(code => not codes.has(code)) else panic("one is free")
}

// ## A comparison and its people

// Ana has planned the comparison at `path`. Pia and Tito may each prepare or taste.
pub data Lab {
  ana: TestClient,
  pia: TestClient,
  tito: TestClient,
  lots: Lots,
  planned: Reply,  // what Ana was told when she planned it
  path: Text,
}

// Each coffee starts with this many grams.
pub fn open_lab(terms: Terms, grams: Int = 1000) -> Lab {
  ana = hire("ana", ["buyer"])
  lots = add_lots(ana, grams)
  (pia, tito) = (hire("pia", ["preparer", "taster"]), hire("tito", ["preparer", "taster"]))
  planned = try_to_plan(ana, lots, terms)
  Lab { ana, pia, tito, lots, path: path_of(planned), planned }
}

// Has Pia set out a tray, on which the taster makes the right pick or a wrong one.
pub fn Lab.run_tray(self, taster: TestClient, is_right: Bool) {
  prepared = set_out(@pia, @path)
  codes = codes_of(prepared)
  key = key_of(prepared)
  cup = [0, 1, 2].find_where(at => (key.bytes.count(kind => kind == key[at]) == 1) == is_right)
    else panic("two cups are alike and one isn't")
  expect pick(taster, @path, taster.post("{@path}/taste", ""), codes[cup]).status() == 200
}

// Runs a tray with this taster for each of the picks, which are true if they're to be right.
pub fn Lab.run_trays(self, taster: TestClient, picks: [Bool]) {
  for is_right in picks { @run_tray(taster, is_right) }
}

// Has Tito taste every tray, with this many right picks, and returns the finished comparison.
pub fn Lab.finish(self, correct: Int) -> Reply {
  for tray in 0..@ana.get(@path).int_at("trays") {
    expect not @ana.get(@path).contains("verdict")
    @run_tray(@tito, is_right: tray < correct)
  }

  @ana.get(@path)
}

pub fn Lab.stocks(self) -> List<Text> {
  [stock_of(@ana, @lots.sample), stock_of(@ana, @lots.delivery)]
}

// Of both coffees together.
pub fn Lab.grams_used(self) -> Int {
  used = [@lots.sample, @lots.delivery].map(id => @ana.get("/coffees/{id}").json_at("grams_used"))
  used.sum(grams => grams.trim_suffix(".00").to_int() else panic("whole grams"))
}
