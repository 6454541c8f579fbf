// Starts the real server on a simulated network, disk and clock. The tests here cover every route
// at once, or start the server in a way of their own. The rest are in scenes/, by topic.
import server/access_test { Customer }
import server/request_search
import server/scenarios { TestClient, as_user, run_command }
import server/two_worlds
import ./scenes/helpers {
  Lab, Terms, add_lots, advice_for, change_password, guess, hire, id_of, log_in, open_lab, pick,
  plan, refusal, set_duties, set_out, some_advice, stock_of, stray_code,
}

const admin_settings = ["ADMIN_NAME=admin", "ADMIN_PASSWORD=admin password"]

pub fn with_server(scene: fn()) { scenarios.run(main, settings: admin_settings, scene) }

// ## Secret keys

// Lets a test set a draw's `choice`, so that two worlds have the same codes and different keys.
port Rig {
  read_choice() -> Int
}

shared type FakeRig { choice: Int = 0 }

FakeRig is Rig {
  fn read_choice(self) -> Int { @choice }
}

with Rig = FakeRig {}

type RiggedRandom {}

RiggedRandom is Random {
  fn below(self, n: Int) -> Int {
    if n == 60 { Rig.read_choice() } else { Random.below(n) }
  }

  forward bytes
}

fn with_rigged_server(scene: fn()) {
  scenarios.run(() => {
    with Random = RiggedRandom {} { main() }
  }, settings: admin_settings, scene)
}

// Pia sets out the first tray. From then on, every draw's choice is 0 in one world and
// `other_choice` in the other. The test fails unless she can tell the difference.
fn Lab.split_keys(
  self,
  edit worlds: two_worlds.Worlds,
  outsiders: [TestClient],
  other_choice: Int,
) {
  _ = worlds.secretly_either(
    owner: @pia,
    outsiders,
    () => set_out(@pia, @path),
    () => {
      Rig.choice = other_choice
      set_out(@pia, @path)
    },
  )
}

// two_worlds reads every route when a scene ends. This is for the moments before that.
fn Lab.look_around(self, outsiders: [TestClient]) {
  for outsider in outsiders {
    for path in ["/me", "/coffees", "/comparisons", @path, "{@path}/trays", "{@path}/panel"] {
      _ = outsider.get(path)
    }
  }
}

// The orders are dss, sds, ssd, sdd, dsd and dds in one world, and dsd, dds, dss, ssd, sds and sdd
// in the other.
test "no reply or refusal depends on the keys while a comparison is open" with scenarios {
  set_time_limit(5m)

  // Canceling charges for the cups that were poured, which the next test covers.
  two_worlds.run(with_rigged_server, except: ["POST /comparisons/:id/cancel"], scene: worlds => {
    lab = open_lab(Terms { trays: 6 })
    Lab { ana, pia, tito, lots, path, .. } = lab
    tere = hire("tere", ["taster"])
    outsiders = [ana, tito, tere]
    lab.split_keys(edit worlds, outsiders, other_choice: 4)
    lab.look_around(outsiders)

    // Tito picks each place in turn, which is right in one world and wrong in the other.
    for cup in 0..3 {
      tray = tito.post("{path}/taste", "")
      code = tray.int_at("cups.{cup}.code")
      expect refusal(tere.post("{path}/taste", "")) == "409 nothing_to_taste"
      expect refusal(pick(tere, path, tray, code)) == "403 not_your_tray"
      expect refusal(pick(tito, path, tray, stray_code(tray))) == "400 no_such_cup"
      expect pick(tito, path, tray, code).status() == 200
      expect refusal(pick(tito, path, tray, code)) == "409 wrong_stage"
      _ = set_out(pia, path)
      lab.look_around(outsiders)
    }

    expect tito.post("{path}/taste", "").int_at("number") == 4
    expect refusal(tito.post("{path}/prepare", "")) == "403 tasted_here"
    expect refusal(tere.post("{path}/trays/4/discard", "")) == "403 not_your_tray"
    expect refusal(tito.post("{path}/trays/4/discard", "")) == "403 must_pick"
    expect ana.post("{path}/trays/4/discard", "").status() == 200
    expect refusal(ana.post("{path}/trays/4/discard", "")) == "409 wrong_stage"
    for _ in 0..2 { _ = pia.post("{path}/prepare", "") }
    lab.look_around(outsiders)

    // One cup of the sample would do for the remake in one world, but it's refused in both.
    stock = "/coffees/{lots.sample}/adjustments"
    expect refusal(ana.post(stock, `{"grams":-910.01}`)) == "409 not_enough_coffee"
    expect ana.post(stock, `{"grams":-900}`).status() == 200
    expect refusal(pia.post("{path}/prepare", "")) == "409 not_enough_coffee"
    expect ana.post(stock, `{"grams":10}`).status() == 200
    _ = set_out(pia, path)
    expect refusal(tito.post("{path}/taste", "")) == "403 held_before"
    expect tere.post("{path}/taste", "").int_at("number") == 7
    expect pia.post("{path}/trays/5/ready", "").status() == 200
    expect refusal(tere.post("{path}/taste", "")) == "409 already_tasting"
    for outsider in outsiders { _ = outsider.get(some_advice) }
    worlds.also_get([
      "/comparisons?status=open",
      "/comparisons?status=finished",
      "/comparisons?delivery_id={lots.delivery}",
    ])
  })
}

test "canceling shows how much was poured, but not where the odd cups were" with scenarios {
  set_time_limit(5m)
  two_worlds.run(with_rigged_server, worlds => {
    lab = open_lab(Terms { trays: 6 })
    lab.split_keys(edit worlds, [lab.ana, lab.tito], other_choice: 1)
    _ = set_out(lab.pia, lab.path)
    guess(lab.tito, lab.path)
    expect lab.tito.post("{lab.path}/taste", "").status() == 200
    expect lab.ana.post("{lab.path}/trays/2/discard", "").status() == 200
    expect lab.ana.post("{lab.path}/cancel", "").status() == 200
    expect refusal(lab.tito.post("{lab.path}/trays/1/discard", "")) == "409 closed"
    expect stock_of(lab.ana, lab.lots.sample) == "960.00 0.00 40.00"
    for outsider in [lab.ana, lab.tito] { _ = outsider.get(some_advice) }
  })
}

// ## The whole server

test "a new server doesn't start with bad settings for its admin" with scenarios {
  settings =
    each("ADMIN_NAME=admin ADMIN_PASSWORD=short", "ADMIN_NAME=a/b ADMIN_PASSWORD=long-enough")
  scenarios.run(main, autostart: false, () => { expect run_command(settings).exit_code == 2 })
}

// Each run has a different fault: a crash, a power loss, a full disk or a failed sync.
test "whatever fails, a retried request takes one tray and is charged once" with scenarios {
  with_server(() => {
    lab = open_lab(Terms { trays: 3 })
    for _ in 0..2 { lab.run_tray(lab.tito, is_right: true) }
    code = set_out(lab.pia, lab.path).int_at("odd_code")
    last = lab.tito.post("{lab.path}/taste", "")
    other = plan(lab.ana, add_lots(lab.ana, 100, "second"), Terms { trays: 6 })
    (pia, tito) =
      (lab.pia.with_header("idempotency-key", "a"), lab.tito.with_header("idempotency-key", "b"))

    (claimed, picked) =
      simulate(() => (pia.post("{other}/prepare", ""), pick(tito, lab.path, last, code)))
    if picked.end is :status(200) { expect lab.ana.get(lab.path).text_at("status") == "finished" }

    again = pia.post("{other}/prepare", "")
    if claimed.end is :status(201) { expect again.body == claimed.body }
    expect again.int_at("number") == 1 and lab.ana.get(other).int_at("progress.preparing") == 1
    expect pick(tito, lab.path, last, code).status() == 200
    expect lab.ana.get(lab.path).int_at("verdict.correct") == 3
    expect lab.tito.get("/me").int_at("session_trays_left") == 3
    expect lab.grams_used() == 90
  })
}

test "someone whose duty is taken away can't get a key by repeating a request" with scenarios {
  with_server(() => {
    lab = open_lab(Terms { trays: 3 })
    pia = lab.pia.with_header("idempotency-key", "a")
    expect pia.post("{lab.path}/prepare", "").contains("odd_code")
    set_duties(id_of(lab.pia), [])
    expect refusal(pia.post("{lab.path}/prepare", "")) == "409 already_done"
    expect refusal(lab.pia.get("{lab.path}/trays")) == "403 not_your_duty"
  })
}

// A team with one person for each duty, and a tray at each stage. The next two tests find every
// route by themselves, including any that's added later.
fn set_up_team(name: Str) -> Customer {
  buyer = hire("{name}-buyer", ["buyer"])
  (preparer, taster) = (hire("{name}-preparer", ["preparer"]), hire("{name}-taster", ["taster"]))
  (joined, password) = (hire("{name}-newcomer", []), "{name}-newcomer password")
  newcomer = as_user(joined.name).with_login(change_password(joined, password, password))
  lots = add_lots(buyer, 280)
  _ = buyer.post("/coffees/{lots.sample}/adjustments", `{"grams":-10}`)
  canceled = plan(buyer, lots, Terms { trays: 6, grams_per_cup: 8.25, significance: 0.01 })
  _ = buyer.post("{canceled}/cancel", "")
  _ = advice_for(
    buyer,
    "tolerance=0.8&miss_risk=0.2&significance=0.2&grams_per_cup=10&trays_per_taster=1&spare_trays=1",
  )

  // The tests copy requests from here, so this plan has the terms that the others leave out.
  terms = Terms { trays: 3, tolerance: 0.5, miss_risk: 0.2, trays_per_taster: 1, spare_trays: 1 }
  _ = plan(buyer, lots, terms)
  path = plan(buyer, lots, Terms { trays: 6 })
  for _ in 0..4 { _ = set_out(preparer, path) }
  guess(taster, path)
  _ = preparer.post("{path}/trays/4/discard", "")
  for _ in 0..2 { _ = preparer.post("{path}/prepare", "") }
  _ = taster.post("{path}/taste", "")

  var refused = List<(TestClient, Text)>()
  for route in ["POST /coffees/*", "POST /comparisons", "/comparisons/:id/cancel"] {
    refused += [(preparer, route), (taster, route)]
  }

  refused += [(taster, "/coffees/*"), (newcomer, "/coffees/*"), (newcomer, "/comparisons/*")]
  refused += [(newcomer, "/advice")]
  refused += [(taster, "/comparisons/:id/prepare"), (preparer, "/comparisons/:id/taste")]
  Customer {
    people: [buyer, preparer, taster, newcomer],
    staff: [log_in("admin")],
    staff_only: ["/people/*"],
    refused,
  }
}

// The server is for one cooperative, so its teams share everything that their duties allow.
test "each route refuses those who don't have its duty" with scenarios {
  set_time_limit(5m)
  access_test.run(with_server, set_up_team, [:shared("/*")])
}

test "no sequence of requests breaks a rule" (seed: request_search.Seed) with scenarios {
  set_time_limit(5m)
  request_search.run(with_server, seed, set_up_team)
}
