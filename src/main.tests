// Starts the real server on a simulated network, disk and clock. The tests here cover every route
// at once, or start the server in a way of their own. The rest are in scenes/, by topic.
import json
import tasks
import server/access_test { Customer }
import server/request_search
import server/scenarios { TestClient, as_user, kill, run_command, start }
import server/two_worlds
import ./scenes/helpers {
  Lab, Terms, add_lots, advice_for, change_password, cutoffs, guess, hire, id_of, log_in, open_lab,
  pick, plan, refusal, set_duties, set_out, some_advice, stock_of, stray_code, try_to_plan,
}

const admin_settings = ["ADMIN_NAME=admin", "ADMIN_PASSWORD=admin password"]

pub fn with_server(scene: fn()) { scenarios.run(main, settings: admin_settings, scene) }

// ## The verdict

test "five of six is a difference and four isn't, and neither is told early" with scenarios {
  (correct, finding, ways) = each((5, "different", "13"), (4, "no_difference_found", "73"))
  with_server(() => {
    lab = open_lab(Terms { trays: 6 })
    for tray in 0..6 {
      expect not lab.ana.get(lab.path).contains("verdict")
      expect stock_of(lab.ana, lab.lots.sample) == "910.00 90.00 0.00"
      lab.run_tray(lab.tito, is_right: tray < correct)
    }

    finished = lab.ana.get(lab.path)
    expect finished.text_at("status") == "finished"
    expect finished.text_at("verdict.finding") == finding
    expect finished.int_at("verdict.correct") == correct
    expect finished.text_at("verdict.ways_as_good") == ways
    expect finished.text_at("verdict.all_ways") == "729"
    expect stock_of(lab.ana, lab.lots.sample) == "910.00 0.00 90.00"
    expect refusal(lab.ana.post("{lab.path}/cancel", "")) == "409 closed"

    // The keys and picks are now open to checking.
    trays = lab.ana.get("{lab.path}/trays")
    expect trays.int_at("trays.0.odd_code") == trays.int_at("trays.0.picked_code")
    expect trays.int_at("trays.5.odd_code") != trays.int_at("trays.5.picked_code")
  })
}

test "the plan's own significance and dose are used" with scenarios {
  with_server(() => {
    lab = open_lab(Terms { trays: 6, grams_per_cup: 8.25, significance: 0.01 }, grams: 100)
    for tray in 0..6 { lab.run_tray(lab.tito, is_right: tray < 5) }
    expect lab.ana.get(lab.path).text_at("verdict.finding") == "no_difference_found"
    expect stock_of(lab.ana, lab.lots.delivery) == "25.75 0.00 74.25"
  })
}

test "canceling a winning streak gives no verdict, and shows no keys" with scenarios {
  with_server(() => {
    lab = open_lab(Terms { trays: 6 })
    for _ in 0..5 { lab.run_tray(lab.tito, is_right: true) }
    expect not lab.ana.post("{lab.path}/cancel", "").contains("verdict")
    trays = lab.ana.get("{lab.path}/trays")
    expect trays.int_at("trays.size") == 5
    expect not trays.contains("odd_code") and not trays.contains("picked_code")
  })
}

test "nobody can tell whether a pick was right before the end" with scenarios {
  two_worlds.run(with_server, worlds => {
    Lab { ana, pia, tito, path, .. } = open_lab(Terms { trays: 3 })
    prepared = set_out(pia, path)
    tray = tito.post("{path}/taste", "")
    odd = prepared.int_at("odd_code")
    other =
      tray.int_at(if tray.int_at("cups.0.code") == odd { "cups.1.code" } else { "cups.0.code" })
    _ = worlds.secretly_either(
      owner: tito,
      outsiders: [ana, pia],
      () => pick(tito, path, tray, odd),
      () => pick(tito, path, tray, other),
    )
    for outsider in [ana, pia] { _ = outsider.get(some_advice) }
  })
}

// ## Matching

test "a tie is a match, and the scores between the two tests are inconclusive" with scenarios {
  (correct, finding) =
    each((0, "match"), (1, "inconclusive"), (2, "inconclusive"), (3, "different"))
  with_server(() => {
    lab = open_lab(Terms { trays: 3, tolerance: 0.25, miss_risk: 0.125 })
    expect cutoffs(lab.planned) == (3, 0)
    finished = lab.finish(correct)
    expect finished.text_at("verdict.finding") == finding and cutoffs(finished) == (3, 0)
    if correct == 0 {
      expect finished.json_at("verdict.similarity")
        == `{"ways_as_poor":"3375000","all_ways":"27000000","p_value":0.125}`
    }
  })
}

test "a difference that's within tolerance is slight" with scenarios {
  (miss_risk, within_up_to, correct, finding) =
    each((0.271, 2, 2, "slightly_different"), (0.27, 1, 2, "different"), (0.27, 1, 1, "match"))
  with_server(() => {
    lab = open_lab(Terms { trays: 3, significance: 0.3, tolerance: 0.85, miss_risk })
    expect cutoffs(lab.planned) == (2, within_up_to)
    finished = lab.finish(correct)
    expect finished.text_at("verdict.finding") == finding
    if correct == 2 {
      expect finished.text_at("verdict.ways_as_good") == "7"
      expect finished.text_at("verdict.similarity.ways_as_poor") == "7317000"
    }
  })
}

test "the miss risk is 0.1 unless the plan gives one" with scenarios {
  (miss_risk, shown, within_up_to, finding) =
    each((none, "0.100", 1, "inconclusive"), (some(0.101), "0.101", 2, "match"))
  with_server(() => {
    lab = open_lab(Terms { trays: 6, tolerance: 0.5, miss_risk })
    expect lab.planned.json_at("tolerance") == "0.50" and lab.planned.json_at("miss_risk") == shown
    expect cutoffs(lab.planned) == (5, within_up_to)
    kill()
    start([])
    finished = lab.finish(2)
    expect finished.text_at("verdict.finding") == finding
    expect finished.text_at("verdict.similarity.ways_as_poor") == "73000000000000"
    expect finished.text_at("verdict.similarity.all_ways") == "729000000000000"
  })
}

test "without a tolerance, nothing is said of similarity" with scenarios {
  with_server(() => {
    finished = open_lab(Terms { trays: 6 }).finish(2)
    expect finished.text_at("verdict.finding") == "no_difference_found"
    for field in ["similarity", "tolerance", "miss_risk", "different_from", "within_up_to"] {
      expect not finished.contains(field)
    }
  })
}

test "a tolerance that's out of range or out of reach is refused, and takes no coffee"
    with scenarios {
  with_server(() => {
    ana = hire("ana", ["buyer"])
    lots = add_lots(ana, 1000)
    for terms in [
      Terms { trays: 3, tolerance: 0.25, miss_risk: 0.124 },
      Terms { trays: 2, tolerance: 0.99 },
    ] {
      expect refusal(try_to_plan(ana, lots, terms)) == "400 too_few_trays"
    }

    for terms in [
      Terms { trays: 12, tolerance: 0.0 },
      Terms { trays: 12, tolerance: 1.0 },
      Terms { trays: 12, tolerance: 0.305 },
      Terms { trays: 12, tolerance: 0.3, miss_risk: 0.0 },
      Terms { trays: 12, tolerance: 0.3, miss_risk: 0.501 },
      Terms { trays: 12, tolerance: 0.3, miss_risk: 0.1005 },
      Terms { trays: 12, miss_risk: 0.1 },
    ] {
      expect try_to_plan(ana, lots, terms).status() == 400
    }

    for id in [lots.sample, lots.delivery] { expect stock_of(ana, id) == "1000.00 0.00 0.00" }

    for (tolerance, miss_risk) in [(0.01, 0.5), (0.99, 0.001)] {
      expect try_to_plan(ana, lots, Terms { trays: 12, tolerance, miss_risk }).status() == 201
    }
  })
}

// ## The panel

// Returns each row as its taster, trays given, picks and, if it has one, score.
fn panel_for(member: TestClient, path: Str) -> List<Text> {
  json.parse(member.get("{path}/panel").body).at("panel").items().map(row => {
    counts = "{row.at("taster").text()} {row.at("trays_given").int()} {row.at("picks").int()}"
    if row.at("correct").opt_int() is some(correct) { "{counts} {correct}" } else { counts }
  })
}

test "a buyer gets the whole panel with the best first, and others just their own row"
    with scenarios {
  with_server(() => {
    lab = open_lab(Terms { trays: 6 })
    Lab { ana, pia, tito, path, .. } = lab
    lab.run_trays(tito, [true, false, true])
    lab.run_trays(hire("uma", ["taster"]), [true, true])
    lab.run_trays(hire("vera", ["taster"]), [false])
    expect panel_for(ana, path) == ["uma 2 2 2", "tito 3 3 2", "vera 1 1 0"]
    expect ana.get(path).int_at("verdict.correct") == 4
    expect ana.get(path).int_at("verdict.tasters") == 3
    kill()
    start([])
    expect panel_for(ana, path) == ["uma 2 2 2", "tito 3 3 2", "vera 1 1 0"]

    expect tito.get("{path}/panel").body
      == `{"panel":[{"taster":"tito","trays_given":3,"picks":3,"correct":2}]}`
    expect pia.get("{path}/panel").body == `{"panel":[]}`
    nadia = hire("nadia", [])
    expect refusal(nadia.get("{path}/panel")) == "403 not_your_duty"
    expect refusal(nadia.get("/comparisons/x/panel")) == "403 not_your_duty"
    expect ana.get("/comparisons/x/panel").status() == 404
  })
}

test "tasters who did equally well are listed by name" with scenarios {
  with_server(() => {
    lab = open_lab(Terms { trays: 4 })
    lab.run_trays(hire("vera", ["taster"]), [true, false])
    lab.run_trays(lab.tito, [false, true])
    expect panel_for(lab.ana, lab.path) == ["tito 2 2 1", "vera 2 2 1"]
  })
}

test "names are compared by their code points" with scenarios {
  with_server(() => {
    lab = open_lab(Terms { trays: 4 })
    for name in ["ángel", "beto", "Zoe", "bet"] { lab.run_trays(hire(name, ["taster"]), [true]) }
    expect panel_for(lab.ana, lab.path) == ["Zoe 1 1 1", "bet 1 1 1", "beto 1 1 1", "ángel 1 1 1"]
  })
}

test "the panel counts trays that were discarded and remade" with scenarios {
  with_server(() => {
    lab = open_lab(Terms { trays: 3 })
    Lab { ana, pia, tito, path, .. } = lab
    uma = hire("uma", ["taster"])
    _ = set_out(pia, path)
    expect tito.post("{path}/taste", "").int_at("number") == 1
    expect ana.post("{path}/trays/1/discard", "").status() == 200
    lab.run_trays(uma, [true, false])
    _ = set_out(pia, path)
    expect uma.post("{path}/taste", "").int_at("number") == 4
    expect ana.post("{path}/trays/4/discard", "").status() == 200
    lab.run_trays(hire("vera", ["taster"]), [false])
    expect panel_for(ana, path) == ["uma 3 2 1", "tito 1 0 0", "vera 1 1 0"]
    expect ana.get(path).int_at("verdict.correct") == 1
    expect ana.get(path).int_at("verdict.tasters") == 2
  })
}

test "a taster is on the panel once they claim a tray, and stays without the duty" with scenarios {
  with_server(() => {
    Lab { ana, pia, tito, path, .. } = open_lab(Terms { trays: 3 })
    expect panel_for(ana, path) == []
    _ = set_out(pia, path)
    expect panel_for(ana, path) == []
    expect tito.post("{path}/taste", "").status() == 200
    expect panel_for(ana, path) == ["tito 1 0"]

    set_duties(id_of(tito), [])
    expect panel_for(ana, path) == ["tito 1 0"]
    expect refusal(tito.get("{path}/panel")) == "403 not_your_duty"
  })
}

// Ana tastes as well as buying. By their scores, the order would be Tito, Ana and Uma.
test "an open or canceled panel has no scores, and isn't in their order" with scenarios {
  with_server(() => {
    lab = open_lab(Terms { trays: 6 })
    Lab { ana, tito, path, .. } = lab
    set_duties(id_of(ana), ["buyer", "taster"])
    lab.run_trays(tito, [true, true])
    lab.run_trays(ana, [true, false])
    lab.run_trays(hire("uma", ["taster"]), [false])
    if each(false, true) { expect ana.post("{path}/cancel", "").status() == 200 }
    expect panel_for(ana, path) == ["uma 1 1", "ana 2 2", "tito 2 2"]
    expect tito.get("{path}/panel").body
      == `{"panel":[{"taster":"tito","trays_given":2,"picks":2}]}`
  })
}

test "a panel that's read during the last pick has every score or none" with scenarios {
  with_server(() => {
    lab = open_lab(Terms { trays: 3 })
    Lab { ana, pia, tito, path, .. } = lab
    lab.run_trays(hire("uma", ["taster"]), [true, true])
    code = set_out(pia, path).int_at("odd_code")
    tray = tito.post("{path}/taste", "")
    panels = simulate(only: [], () => tasks.map_index(2, i => {
      if i == 0 { expect pick(tito, path, tray, code).status() == 200 }
      panel_for(ana, path)
    }))

    expect panels[0] == ["uma 2 2 2", "tito 1 1 1"]
    expect panels[1] == panels[0] or panels[1] == ["tito 1 0", "uma 2 2"]
  })
}

// ## Secret keys

// Lets a test set a draw's `choice`, so that two worlds have the same codes and different keys.
port Rig {
  read_choice() -> Int
}

shared type FakeRig { choice: Int = 0 }

FakeRig is Rig {
  fn read_choice(self) -> Int { @choice }
}

with Rig = FakeRig {}

type RiggedRandom {}

RiggedRandom is Random {
  fn below(self, n: Int) -> Int {
    if n == 60 { Rig.read_choice() } else { Random.below(n) }
  }

  forward bytes
}

fn with_rigged_server(scene: fn()) {
  scenarios.run(() => {
    with Random = RiggedRandom {} { main() }
  }, settings: admin_settings, scene)
}

// Pia sets out the first tray. From then on, every draw's choice is 0 in one world and
// `other_choice` in the other. The test fails unless she can tell the difference.
fn Lab.split_keys(
  self,
  edit worlds: two_worlds.Worlds,
  outsiders: [TestClient],
  other_choice: Int,
) {
  _ = worlds.secretly_either(
    owner: @pia,
    outsiders,
    () => set_out(@pia, @path),
    () => {
      Rig.choice = other_choice
      set_out(@pia, @path)
    },
  )
}

// two_worlds reads every route when a scene ends. This is for the moments before that.
fn Lab.look_around(self, outsiders: [TestClient]) {
  for outsider in outsiders {
    for path in ["/me", "/coffees", "/comparisons", @path, "{@path}/trays", "{@path}/panel"] {
      _ = outsider.get(path)
    }
  }
}

// The orders are dss, sds, ssd, sdd, dsd and dds in one world, and dsd, dds, dss, ssd, sds and sdd
// in the other.
test "no reply or refusal depends on the keys while a comparison is open" with scenarios {
  set_time_limit(5m)

  // Canceling charges for the cups that were poured, which the next test covers.
  two_worlds.run(with_rigged_server, except: ["POST /comparisons/:id/cancel"], scene: worlds => {
    lab = open_lab(Terms { trays: 6 })
    Lab { ana, pia, tito, lots, path, .. } = lab
    tere = hire("tere", ["taster"])
    outsiders = [ana, tito, tere]
    lab.split_keys(edit worlds, outsiders, other_choice: 4)
    lab.look_around(outsiders)

    // Tito picks each place in turn, which is right in one world and wrong in the other.
    for cup in 0..3 {
      tray = tito.post("{path}/taste", "")
      code = tray.int_at("cups.{cup}.code")
      expect refusal(tere.post("{path}/taste", "")) == "409 nothing_to_taste"
      expect refusal(pick(tere, path, tray, code)) == "403 not_your_tray"
      expect refusal(pick(tito, path, tray, stray_code(tray))) == "400 no_such_cup"
      expect pick(tito, path, tray, code).status() == 200
      expect refusal(pick(tito, path, tray, code)) == "409 wrong_stage"
      _ = set_out(pia, path)
      lab.look_around(outsiders)
    }

    expect tito.post("{path}/taste", "").int_at("number") == 4
    expect refusal(tito.post("{path}/prepare", "")) == "403 tasted_here"
    expect refusal(tere.post("{path}/trays/4/discard", "")) == "403 not_your_tray"
    expect refusal(tito.post("{path}/trays/4/discard", "")) == "403 must_pick"
    expect ana.post("{path}/trays/4/discard", "").status() == 200
    expect refusal(ana.post("{path}/trays/4/discard", "")) == "409 wrong_stage"
    for _ in 0..2 { _ = pia.post("{path}/prepare", "") }
    lab.look_around(outsiders)

    // One cup of the sample would do for the remake in one world, but it's refused in both.
    stock = "/coffees/{lots.sample}/adjustments"
    expect refusal(ana.post(stock, `{"grams":-910.01}`)) == "409 not_enough_coffee"
    expect ana.post(stock, `{"grams":-900}`).status() == 200
    expect refusal(pia.post("{path}/prepare", "")) == "409 not_enough_coffee"
    expect ana.post(stock, `{"grams":10}`).status() == 200
    _ = set_out(pia, path)
    expect refusal(tito.post("{path}/taste", "")) == "403 held_before"
    expect tere.post("{path}/taste", "").int_at("number") == 7
    expect pia.post("{path}/trays/5/ready", "").status() == 200
    expect refusal(tere.post("{path}/taste", "")) == "409 already_tasting"
    for outsider in outsiders { _ = outsider.get(some_advice) }
    worlds.also_get([
      "/comparisons?status=open",
      "/comparisons?status=finished",
      "/comparisons?delivery_id={lots.delivery}",
    ])
  })
}

test "canceling shows how much was poured, but not where the odd cups were" with scenarios {
  set_time_limit(5m)
  two_worlds.run(with_rigged_server, worlds => {
    lab = open_lab(Terms { trays: 6 })
    lab.split_keys(edit worlds, [lab.ana, lab.tito], other_choice: 1)
    _ = set_out(lab.pia, lab.path)
    guess(lab.tito, lab.path)
    expect lab.tito.post("{lab.path}/taste", "").status() == 200
    expect lab.ana.post("{lab.path}/trays/2/discard", "").status() == 200
    expect lab.ana.post("{lab.path}/cancel", "").status() == 200
    expect refusal(lab.tito.post("{lab.path}/trays/1/discard", "")) == "409 closed"
    expect stock_of(lab.ana, lab.lots.sample) == "960.00 0.00 40.00"
    for outsider in [lab.ana, lab.tito] { _ = outsider.get(some_advice) }
  })
}

// ## The whole server

test "a new server doesn't start with bad settings for its admin" with scenarios {
  settings =
    each("ADMIN_NAME=admin ADMIN_PASSWORD=short", "ADMIN_NAME=a/b ADMIN_PASSWORD=long-enough")
  scenarios.run(main, autostart: false, () => { expect run_command(settings).exit_code == 2 })
}

// Each run has a different fault: a crash, a power loss, a full disk or a failed sync.
test "whatever fails, a retried request takes one tray and is charged once" with scenarios {
  with_server(() => {
    lab = open_lab(Terms { trays: 3 })
    for _ in 0..2 { lab.run_tray(lab.tito, is_right: true) }
    code = set_out(lab.pia, lab.path).int_at("odd_code")
    last = lab.tito.post("{lab.path}/taste", "")
    other = plan(lab.ana, add_lots(lab.ana, 100, "second"), Terms { trays: 6 })
    (pia, tito) =
      (lab.pia.with_header("idempotency-key", "a"), lab.tito.with_header("idempotency-key", "b"))

    (claimed, picked) =
      simulate(() => (pia.post("{other}/prepare", ""), pick(tito, lab.path, last, code)))
    if picked.end is :status(200) { expect lab.ana.get(lab.path).text_at("status") == "finished" }

    again = pia.post("{other}/prepare", "")
    if claimed.end is :status(201) { expect again.body == claimed.body }
    expect again.int_at("number") == 1 and lab.ana.get(other).int_at("progress.preparing") == 1
    expect pick(tito, lab.path, last, code).status() == 200
    expect lab.ana.get(lab.path).int_at("verdict.correct") == 3
    expect lab.tito.get("/me").int_at("session_trays_left") == 3
    expect lab.grams_used() == 90
  })
}

test "someone whose duty is taken away can't get a key by repeating a request" with scenarios {
  with_server(() => {
    lab = open_lab(Terms { trays: 3 })
    pia = lab.pia.with_header("idempotency-key", "a")
    expect pia.post("{lab.path}/prepare", "").contains("odd_code")
    set_duties(id_of(lab.pia), [])
    expect refusal(pia.post("{lab.path}/prepare", "")) == "409 already_done"
    expect refusal(lab.pia.get("{lab.path}/trays")) == "403 not_your_duty"
  })
}

// A team with one person for each duty, and a tray at each stage. The next two tests find every
// route by themselves, including any that's added later.
fn set_up_team(name: Str) -> Customer {
  buyer = hire("{name}-buyer", ["buyer"])
  (preparer, taster) = (hire("{name}-preparer", ["preparer"]), hire("{name}-taster", ["taster"]))
  (joined, password) = (hire("{name}-newcomer", []), "{name}-newcomer password")
  newcomer = as_user(joined.name).with_login(change_password(joined, password, password))
  lots = add_lots(buyer, 280)
  _ = buyer.post("/coffees/{lots.sample}/adjustments", `{"grams":-10}`)
  canceled = plan(buyer, lots, Terms { trays: 6, grams_per_cup: 8.25, significance: 0.01 })
  _ = buyer.post("{canceled}/cancel", "")
  _ = advice_for(
    buyer,
    "tolerance=0.8&miss_risk=0.2&significance=0.2&grams_per_cup=10&trays_per_taster=1&spare_trays=1",
  )

  // The tests copy requests from here, so this plan has the terms that the others leave out.
  terms = Terms { trays: 3, tolerance: 0.5, miss_risk: 0.2, trays_per_taster: 1, spare_trays: 1 }
  _ = plan(buyer, lots, terms)
  path = plan(buyer, lots, Terms { trays: 6 })
  for _ in 0..4 { _ = set_out(preparer, path) }
  guess(taster, path)
  _ = preparer.post("{path}/trays/4/discard", "")
  for _ in 0..2 { _ = preparer.post("{path}/prepare", "") }
  _ = taster.post("{path}/taste", "")

  var refused = List<(TestClient, Text)>()
  for route in ["POST /coffees/*", "POST /comparisons", "/comparisons/:id/cancel"] {
    refused += [(preparer, route), (taster, route)]
  }

  refused += [(taster, "/coffees/*"), (newcomer, "/coffees/*"), (newcomer, "/comparisons/*")]
  refused += [(newcomer, "/advice")]
  refused += [(taster, "/comparisons/:id/prepare"), (preparer, "/comparisons/:id/taste")]
  Customer {
    people: [buyer, preparer, taster, newcomer],
    staff: [log_in("admin")],
    staff_only: ["/people/*"],
    refused,
  }
}

// The server is for one cooperative, so its teams share everything that their duties allow.
test "each route refuses those who don't have its duty" with scenarios {
  set_time_limit(5m)
  access_test.run(with_server, set_up_team, [:shared("/*")])
}

test "no sequence of requests breaks a rule" (seed: request_search.Seed) with scenarios {
  set_time_limit(5m)
  request_search.run(with_server, seed, set_up_team)
}
