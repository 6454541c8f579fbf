// Planning comparisons, asking for advice on a plan, and listing what was planned.
import tasks
import server/scenarios { Reply }
import ../main { with_server }
import ./helpers {
  Lab, Lots, Terms, add_coffee, add_lots, advice_for, column, cutoffs, hire, open_lab, plan,
  refusal, stock_of, try_to_plan,
}

// ## Planning

test "a plan sets coffee aside, and canceling gives it back" with scenarios {
  with_server(() => {
    ana = hire("ana", ["buyer"])
    lots = add_lots(ana, 100)
    path = plan(ana, lots, Terms { trays: 6 })
    expect ana.get(path).json_at("significance") == "0.050"
    expect stock_of(ana, lots.sample) == "10.00 90.00 0.00"
    expect refusal(try_to_plan(ana, lots, Terms { trays: 3 })) == "409 not_enough_coffee"
    expect ana.post("/coffees/{lots.sample}/adjustments", `{"grams":-11}`).status() == 409
    expect ana.get("/comparisons?status=open").int_at("comparisons.size") == 1

    expect ana.post("{path}/cancel", "").text_at("status") == "canceled"
    expect stock_of(ana, lots.delivery) == "100.00 0.00 0.00"
    expect refusal(ana.post("{path}/cancel", "")) == "409 closed"
    expect ana.get("/comparisons?status=open").int_at("comparisons.size") == 0
    expect ana.get("/comparisons").int_at("comparisons.size") == 1
  })
}

test "a plan that can't work is refused, and takes no coffee" with scenarios {
  with_server(() => {
    ana = hire("ana", ["buyer"])
    lots = add_lots(ana, 100)
    expect refusal(try_to_plan(ana, lots, Terms { trays: 2 })) == "400 too_few_trays"
    expect try_to_plan(ana, lots, Terms { trays: 501 }).status() == 400
    expect refusal(try_to_plan(ana, Lots { ..lots, sample: "x" }, Terms { trays: 3 }))
      == "400 no_such_sample"
    itself = Lots { ..lots, delivery: lots.sample }
    expect refusal(try_to_plan(ana, itself, Terms { trays: 3 })) == "400 no_such_delivery"
    scarce = Lots { ..lots, delivery: add_coffee(ana, "delivery", 59, "second") }
    expect refusal(try_to_plan(ana, scarce, Terms { trays: 3 })) == "409 not_enough_coffee"
    expect refusal(try_to_plan(hire("beto", ["taster"]), lots, Terms { trays: 3 }))
      == "403 not_your_duty"
    expect stock_of(ana, lots.sample) == "100.00 0.00 0.00"
  })
}

test "a plan is refused for the duty, then the trays, then the sample, then the delivery"
    with scenarios {
  with_server(() => {
    (ana, pia) = (hire("ana", ["buyer"]), hire("pia", ["preparer"]))
    unknown = Lots { sample: "x", delivery: "y" }
    expect refusal(try_to_plan(pia, unknown, Terms { trays: 2 })) == "403 not_your_duty"
    expect refusal(try_to_plan(ana, unknown, Terms { trays: 2 })) == "400 too_few_trays"
    for (sample, refused) in [
      (unknown.sample, "400 no_such_sample"),
      (add_coffee(ana, "sample", 59), "409 not_enough_coffee"),
      (add_coffee(ana, "sample", 1000, "second"), "400 no_such_delivery"),
    ] {
      expect refusal(try_to_plan(ana, Lots { ..unknown, sample }, Terms { trays: 3 })) == refused
    }
  })
}

test "two buyers can't both plan with the last of a sample" with scenarios {
  with_server(() => {
    buyers = [hire("ana", ["buyer"]), hire("beto", ["buyer"])]
    lots = add_lots(buyers[0], 100)
    replies = simulate(only: [], () => tasks.map_index(2, i => try_to_plan(buyers[i], lots, Terms {
      trays: 6,
    })))

    expect replies.map(reply => reply.status()).sorted() == [201, 409]
  })
}

// ## Advice

test "advice sizes a plan, for any duty" with scenarios {
  with_server(() => {
    (ana, pia, tito) = (hire("ana", ["buyer"]), hire("pia", ["preparer"]), hire("tito", ["taster"]))
    expect advice_for(ana, "tolerance=0.3&grams_per_cup=8.25") == "53 24 23 660.00 9"
    expect advice_for(pia, "tolerance=0.5&miss_risk=0.05&grams_per_cup=10&trays_per_taster=2")
      == "23 12 11 350.00 12"
    expect advice_for(tito, "tolerance=0.1&grams_per_cup=1") == "447 166 165 672.00 75"
    expect refusal(ana.get("/advice?tolerance=0.09&grams_per_cup=1")) == "400 too_many_trays"
    expect refusal(hire("nadia", []).get("/advice?tolerance=0.09&grams_per_cup=1"))
      == "403 not_your_duty"
  })
}

test "advice has a plan's ranges" with scenarios {
  with_server(() => {
    ana = hire("ana", ["buyer"])
    for query in [
      "tolerance=0.3",
      "grams_per_cup=1",
      "tolerance=0&grams_per_cup=1",
      "tolerance=1&grams_per_cup=1",
      "tolerance=0.305&grams_per_cup=1",
      "tolerance=0.3&grams_per_cup=0",
      "tolerance=0.3&grams_per_cup=1000.01",
      "tolerance=0.3&grams_per_cup=1&miss_risk=0.501",
      "tolerance=0.3&grams_per_cup=1&significance=0.501",
      "tolerance=0.3&grams_per_cup=1&trays_per_taster=0",
      "tolerance=0.3&grams_per_cup=1&trays_per_taster=501",
    ] {
      expect ana.get("/advice?{query}").status() == 400
    }
  })
}

test "a plan made as advised takes that much coffee, and is never inconclusive" with scenarios {
  correct = each(0..=4)
  with_server(() => {
    lab = open_lab(Terms { trays: 4, tolerance: 0.8, significance: 0.2 }, grams: 70)
    expect advice_for(lab.ana, "tolerance=0.8&significance=0.2&grams_per_cup=10") == "4 3 2 70.00 1"
    expect cutoffs(lab.planned) == (3, 2)
    expect stock_of(lab.ana, lab.lots.sample) == "0.00 70.00 0.00"
    expect lab.finish(correct).text_at("verdict.finding")
      == if correct < 3 { "match" } else { "different" }
  })
}

// ## Lists

fn listed_paths(page: Reply) -> List<Text> {
  column(page, "comparisons", "id").map(id => "/comparisons/{id}")
}

test "comparisons are listed newest first, fifty to a page" with scenarios {
  with_server(() => {
    ana = hire("ana", ["buyer"])
    lots = add_lots(ana, 10_000)
    paths = List.filled_by(52, _ => plan(ana, lots, Terms { trays: 3 }))
    expect ana.post("{paths[50]}/cancel", "").status() == 200

    first = ana.get("/comparisons")
    expect listed_paths(first) == paths[2..].reversed()
    expect listed_paths(ana.get("/comparisons?from={first.text_at("next")}"))
      == [paths[1], paths[0]]

    open = ana.get("/comparisons?status=open")
    expect listed_paths(open) == [paths[51]] + paths[1..50].reversed()
    expect listed_paths(ana.get("/comparisons?status=open&from={open.text_at("next")}"))
      == [paths[0]]
    expect ana.get("/comparisons?status=done").status() == 400
  })
}

test "a delivery's history has all its comparisons and no others, by status and in pages"
    with scenarios {
  with_server(() => {
    var lab = open_lab(Terms { trays: 3 })
    (ana, seven, canceled) = (lab.ana, lab.lots, lab.path)
    eight = Lots { ..seven, delivery: add_coffee(ana, "delivery", 1000, "second") }
    expect ana.post("{canceled}/cancel", "").status() == 200
    for lots in [eight, seven] {
      lab.path = plan(ana, lots, Terms { trays: 3 })
      _ = lab.finish(0)
    }

    _ = plan(ana, eight, Terms { trays: 3 })
    (finished, open) = (lab.path, plan(ana, seven, Terms { trays: 3 }))

    history = "/comparisons?delivery_id={seven.delivery}"
    first = lab.tito.get("{history}&limit=2")
    expect listed_paths(first) == [open, finished]
    last = ana.get("{history}&limit=2&from={first.text_at("next")}")
    expect listed_paths(last) == [canceled] and not last.contains("next")
    for (status, path) in [("open", open), ("finished", finished), ("canceled", canceled)] {
      expect listed_paths(ana.get("{history}&status={status}")) == [path]
    }

    expect ana.post("{open}/cancel", "").status() == 200
    newer = ana.get("{history}&status=canceled&limit=1")
    older = ana.get("{history}&status=canceled&from={newer.text_at("next")}")
    expect listed_paths(newer) == [open] and listed_paths(older) == [canceled]
  })
}

test "only a delivery has a history, which may be empty" with scenarios {
  with_server(() => {
    Lab { ana, lots, .. } = open_lab(Terms { trays: 3 })
    untried = add_coffee(ana, "delivery", 1, "second")
    expect ana.get("/comparisons?delivery_id={untried}").json_at("comparisons") == "[]"
    for id in [lots.sample, "x"] {
      expect refusal(ana.get("/comparisons?delivery_id={id}")) == "400 no_such_delivery"
    }

    expect ana.get("/comparisons?delivery_id=").int_at("comparisons.size") == 1
    expect refusal(hire("nadia", []).get("/comparisons?delivery_id=x")) == "403 not_your_duty"
  })
}
