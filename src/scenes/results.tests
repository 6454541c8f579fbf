// What a comparison finds, and how each taster did.
import json
import tasks
import server/scenarios { TestClient, kill, start }
import server/two_worlds
import ../main { with_server }
import ./helpers {
  Lab, Terms, add_lots, cutoffs, hire, id_of, open_lab, pick, refusal, set_duties, set_out,
  some_advice, stock_of, try_to_plan,
}

// ## The verdict

test "five of six is a difference and four isn't, and neither is told early" with scenarios {
  (correct, finding, ways) = each((5, "different", "13"), (4, "no_difference_found", "73"))
  with_server(() => {
    lab = open_lab(Terms { trays: 6 })
    for tray in 0..6 {
      expect not lab.ana.get(lab.path).contains("verdict")
      expect stock_of(lab.ana, lab.lots.sample) == "910.00 90.00 0.00"
      lab.run_tray(lab.tito, is_right: tray < correct)
    }

    finished = lab.ana.get(lab.path)
    expect finished.text_at("status") == "finished"
    expect finished.text_at("verdict.finding") == finding
    expect finished.int_at("verdict.correct") == correct
    expect finished.text_at("verdict.ways_as_good") == ways
    expect finished.text_at("verdict.all_ways") == "729"
    expect stock_of(lab.ana, lab.lots.sample) == "910.00 0.00 90.00"
    expect refusal(lab.ana.post("{lab.path}/cancel", "")) == "409 closed"

    // The keys and picks are now open to checking.
    trays = lab.ana.get("{lab.path}/trays")
    expect trays.int_at("trays.0.odd_code") == trays.int_at("trays.0.picked_code")
    expect trays.int_at("trays.5.odd_code") != trays.int_at("trays.5.picked_code")
  })
}

test "the plan's own significance and dose are used" with scenarios {
  with_server(() => {
    lab = open_lab(Terms { trays: 6, grams_per_cup: 8.25, significance: 0.01 }, grams: 100)
    for tray in 0..6 { lab.run_tray(lab.tito, is_right: tray < 5) }
    expect lab.ana.get(lab.path).text_at("verdict.finding") == "no_difference_found"
    expect stock_of(lab.ana, lab.lots.delivery) == "25.75 0.00 74.25"
  })
}

test "canceling a winning streak gives no verdict, and shows no keys" with scenarios {
  with_server(() => {
    lab = open_lab(Terms { trays: 6 })
    for _ in 0..5 { lab.run_tray(lab.tito, is_right: true) }
    expect not lab.ana.post("{lab.path}/cancel", "").contains("verdict")
    trays = lab.ana.get("{lab.path}/trays")
    expect trays.int_at("trays.size") == 5
    expect not trays.contains("odd_code") and not trays.contains("picked_code")
  })
}

test "nobody can tell whether a pick was right before the end" with scenarios {
  two_worlds.run(with_server, worlds => {
    Lab { ana, pia, tito, path, .. } = open_lab(Terms { trays: 3 })
    prepared = set_out(pia, path)
    tray = tito.post("{path}/taste", "")
    odd = prepared.int_at("odd_code")
    other =
      tray.int_at(if tray.int_at("cups.0.code") == odd { "cups.1.code" } else { "cups.0.code" })
    _ = worlds.secretly_either(
      owner: tito,
      outsiders: [ana, pia],
      () => pick(tito, path, tray, odd),
      () => pick(tito, path, tray, other),
    )
    for outsider in [ana, pia] { _ = outsider.get(some_advice) }
  })
}

// ## Matching

test "a tie is a match, and the scores between the two tests are inconclusive" with scenarios {
  (correct, finding) =
    each((0, "match"), (1, "inconclusive"), (2, "inconclusive"), (3, "different"))
  with_server(() => {
    lab = open_lab(Terms { trays: 3, tolerance: 0.25, miss_risk: 0.125 })
    expect cutoffs(lab.planned) == (3, 0)
    finished = lab.finish(correct)
    expect finished.text_at("verdict.finding") == finding and cutoffs(finished) == (3, 0)
    if correct == 0 {
      expect finished.json_at("verdict.similarity")
        == `{"ways_as_poor":"3375000","all_ways":"27000000","p_value":0.125}`
    }
  })
}

test "a difference that's within tolerance is slight" with scenarios {
  (miss_risk, within_up_to, correct, finding) =
    each((0.271, 2, 2, "slightly_different"), (0.27, 1, 2, "different"), (0.27, 1, 1, "match"))
  with_server(() => {
    lab = open_lab(Terms { trays: 3, significance: 0.3, tolerance: 0.85, miss_risk })
    expect cutoffs(lab.planned) == (2, within_up_to)
    finished = lab.finish(correct)
    expect finished.text_at("verdict.finding") == finding
    if correct == 2 {
      expect finished.text_at("verdict.ways_as_good") == "7"
      expect finished.text_at("verdict.similarity.ways_as_poor") == "7317000"
    }
  })
}

test "the miss risk is 0.1 unless the plan gives one" with scenarios {
  (miss_risk, shown, within_up_to, finding) =
    each((none, "0.100", 1, "inconclusive"), (some(0.101), "0.101", 2, "match"))
  with_server(() => {
    lab = open_lab(Terms { trays: 6, tolerance: 0.5, miss_risk })
    expect lab.planned.json_at("tolerance") == "0.50" and lab.planned.json_at("miss_risk") == shown
    expect cutoffs(lab.planned) == (5, within_up_to)
    kill()
    start([])
    finished = lab.finish(2)
    expect finished.text_at("verdict.finding") == finding
    expect finished.text_at("verdict.similarity.ways_as_poor") == "73000000000000"
    expect finished.text_at("verdict.similarity.all_ways") == "729000000000000"
  })
}

test "without a tolerance, nothing is said of similarity" with scenarios {
  with_server(() => {
    finished = open_lab(Terms { trays: 6 }).finish(2)
    expect finished.text_at("verdict.finding") == "no_difference_found"
    for field in ["similarity", "tolerance", "miss_risk", "different_from", "within_up_to"] {
      expect not finished.contains(field)
    }
  })
}

test "a tolerance that's out of range or out of reach is refused, and takes no coffee"
    with scenarios {
  with_server(() => {
    ana = hire("ana", ["buyer"])
    lots = add_lots(ana, 1000)
    for terms in [
      Terms { trays: 3, tolerance: 0.25, miss_risk: 0.124 },
      Terms { trays: 2, tolerance: 0.99 },
    ] {
      expect refusal(try_to_plan(ana, lots, terms)) == "400 too_few_trays"
    }

    for terms in [
      Terms { trays: 12, tolerance: 0.0 },
      Terms { trays: 12, tolerance: 1.0 },
      Terms { trays: 12, tolerance: 0.305 },
      Terms { trays: 12, tolerance: 0.3, miss_risk: 0.0 },
      Terms { trays: 12, tolerance: 0.3, miss_risk: 0.501 },
      Terms { trays: 12, tolerance: 0.3, miss_risk: 0.1005 },
      Terms { trays: 12, miss_risk: 0.1 },
    ] {
      expect try_to_plan(ana, lots, terms).status() == 400
    }

    for id in [lots.sample, lots.delivery] { expect stock_of(ana, id) == "1000.00 0.00 0.00" }

    for (tolerance, miss_risk) in [(0.01, 0.5), (0.99, 0.001)] {
      expect try_to_plan(ana, lots, Terms { trays: 12, tolerance, miss_risk }).status() == 201
    }
  })
}

// ## The panel

// Returns each row as its taster, trays given, picks and, if it has one, score.
fn panel_for(member: TestClient, path: Str) -> List<Text> {
  json.parse(member.get("{path}/panel").body).at("panel").items().map(row => {
    counts = "{row.at("taster").text()} {row.at("trays_given").int()} {row.at("picks").int()}"
    if row.at("correct").opt_int() is some(correct) { "{counts} {correct}" } else { counts }
  })
}

test "a buyer gets the whole panel with the best first, and others just their own row"
    with scenarios {
  with_server(() => {
    lab = open_lab(Terms { trays: 6 })
    Lab { ana, pia, tito, path, .. } = lab
    lab.run_trays(tito, [true, false, true])
    lab.run_trays(hire("uma", ["taster"]), [true, true])
    lab.run_trays(hire("vera", ["taster"]), [false])
    expect panel_for(ana, path) == ["uma 2 2 2", "tito 3 3 2", "vera 1 1 0"]
    expect ana.get(path).int_at("verdict.correct") == 4
    expect ana.get(path).int_at("verdict.tasters") == 3
    kill()
    start([])
    expect panel_for(ana, path) == ["uma 2 2 2", "tito 3 3 2", "vera 1 1 0"]

    expect tito.get("{path}/panel").body
      == `{"panel":[{"taster":"tito","trays_given":3,"picks":3,"correct":2}]}`
    expect pia.get("{path}/panel").body == `{"panel":[]}`
    nadia = hire("nadia", [])
    expect refusal(nadia.get("{path}/panel")) == "403 not_your_duty"
    expect refusal(nadia.get("/comparisons/x/panel")) == "403 not_your_duty"
    expect ana.get("/comparisons/x/panel").status() == 404
  })
}

test "tasters who did equally well are listed by name" with scenarios {
  with_server(() => {
    lab = open_lab(Terms { trays: 4 })
    lab.run_trays(hire("vera", ["taster"]), [true, false])
    lab.run_trays(lab.tito, [false, true])
    expect panel_for(lab.ana, lab.path) == ["tito 2 2 1", "vera 2 2 1"]
  })
}

test "names are compared by their code points" with scenarios {
  with_server(() => {
    lab = open_lab(Terms { trays: 4 })
    for name in ["ángel", "beto", "Zoe", "bet"] { lab.run_trays(hire(name, ["taster"]), [true]) }
    expect panel_for(lab.ana, lab.path) == ["Zoe 1 1 1", "bet 1 1 1", "beto 1 1 1", "ángel 1 1 1"]
  })
}

test "the panel counts trays that were discarded and remade" with scenarios {
  with_server(() => {
    lab = open_lab(Terms { trays: 3 })
    Lab { ana, pia, tito, path, .. } = lab
    uma = hire("uma", ["taster"])
    _ = set_out(pia, path)
    expect tito.post("{path}/taste", "").int_at("number") == 1
    expect ana.post("{path}/trays/1/discard", "").status() == 200
    lab.run_trays(uma, [true, false])
    _ = set_out(pia, path)
    expect uma.post("{path}/taste", "").int_at("number") == 4
    expect ana.post("{path}/trays/4/discard", "").status() == 200
    lab.run_trays(hire("vera", ["taster"]), [false])
    expect panel_for(ana, path) == ["uma 3 2 1", "tito 1 0 0", "vera 1 1 0"]
    expect ana.get(path).int_at("verdict.correct") == 1
    expect ana.get(path).int_at("verdict.tasters") == 2
  })
}

test "a taster is on the panel once they claim a tray, and stays without the duty" with scenarios {
  with_server(() => {
    Lab { ana, pia, tito, path, .. } = open_lab(Terms { trays: 3 })
    expect panel_for(ana, path) == []
    _ = set_out(pia, path)
    expect panel_for(ana, path) == []
    expect tito.post("{path}/taste", "").status() == 200
    expect panel_for(ana, path) == ["tito 1 0"]

    set_duties(id_of(tito), [])
    expect panel_for(ana, path) == ["tito 1 0"]
    expect refusal(tito.get("{path}/panel")) == "403 not_your_duty"
  })
}

// Ana tastes as well as buying. By their scores, the order would be Tito, Ana and Uma.
test "an open or canceled panel has no scores, and isn't in their order" with scenarios {
  with_server(() => {
    lab = open_lab(Terms { trays: 6 })
    Lab { ana, tito, path, .. } = lab
    set_duties(id_of(ana), ["buyer", "taster"])
    lab.run_trays(tito, [true, true])
    lab.run_trays(ana, [true, false])
    lab.run_trays(hire("uma", ["taster"]), [false])
    if each(false, true) { expect ana.post("{path}/cancel", "").status() == 200 }
    expect panel_for(ana, path) == ["uma 1 1", "ana 2 2", "tito 2 2"]
    expect tito.get("{path}/panel").body
      == `{"panel":[{"taster":"tito","trays_given":2,"picks":2}]}`
  })
}

test "a panel that's read during the last pick has every score or none" with scenarios {
  with_server(() => {
    lab = open_lab(Terms { trays: 3 })
    Lab { ana, pia, tito, path, .. } = lab
    lab.run_trays(hire("uma", ["taster"]), [true, true])
    code = set_out(pia, path).int_at("odd_code")
    tray = tito.post("{path}/taste", "")
    panels = simulate(only: [], () => tasks.map_index(2, i => {
      if i == 0 { expect pick(tito, path, tray, code).status() == 200 }
      panel_for(ana, path)
    }))

    expect panels[0] == ["uma 2 2 2", "tito 1 1 1"]
    expect panels[1] == panels[0] or panels[1] == ["tito 1 0", "uma 2 2"]
  })
}
