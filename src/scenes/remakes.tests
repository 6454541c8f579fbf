// Discarding trays, and the coffee that remaking them takes.
import tasks
import server/scenarios { kill, start }
import ../main { with_server }
import ./helpers {
  Lab, Terms, add_lots, advice_for, codes_of, guess, hire, id_of, key_of, open_lab, pick, plan,
  refusal, set_duties, set_out, some_advice, stock_of, try_to_plan,
}

// ## Discarding

test "a discarded tray is remade in the same order, with more coffee" with scenarios {
  with_server(() => {
    lab = open_lab(Terms { trays: 6 })
    Lab { ana, pia, tito, lots, path, .. } = lab
    spilled = set_out(pia, path)
    expect refusal(tito.post("{path}/trays/1/discard", "")) == "403 not_your_tray"
    expect pia.post("{path}/trays/1/discard", "").text_at("stage") == "discarded"
    expect refusal(pia.post("{path}/trays/1/discard", "")) == "409 wrong_stage"
    expect refusal(tito.post("{path}/taste", "")) == "409 nothing_to_taste"

    // The other trays go ahead, though there's no coffee to spare for the remake.
    stock = "/coffees/{lots.sample}/adjustments"
    expect ana.post(stock, `{"grams":-910}`).status() == 200
    for _ in 0..5 { lab.run_tray(lab.tito, is_right: true) }
    expect refusal(ana.post("{path}/trays/2/discard", "")) == "409 wrong_stage"
    expect ana.get(path).text_at("status") == "open"
    expect refusal(pia.post("{path}/prepare", "")) == "409 not_enough_coffee"

    expect ana.post(stock, `{"grams":20}`).status() == 200
    remake = set_out(pia, path)
    expect remake.int_at("number") == 7 and key_of(remake) == key_of(spilled)
    expect stock_of(ana, lots.sample) == "0.00 110.00 0.00"
    guess(tito, path)
    expect ana.get(path).text_at("status") == "finished"
    expect ana.get(path).int_at("progress.discarded") == 1
    wasted = 10 * key_of(spilled).count("s")
    expect stock_of(ana, lots.sample) == "{20 - wasted}.00 0.00 {90 + wasted}.00"
  })
}

test "a buyer can discard an abandoned tray, which still counts for its taster" with scenarios {
  with_server(() => {
    Lab { ana, pia, tito, path, .. } = open_lab(Terms { trays: 3 })
    _ = set_out(pia, path)
    tray = tito.post("{path}/taste", "")
    expect refusal(pia.post("{path}/trays/1/discard", "")) == "403 not_your_tray"
    discarded = ana.post("{path}/trays/1/discard", "")
    expect discarded.status() == 200 and not discarded.contains("odd_code")
    expect refusal(pick(tito, path, tray, tray.int_at("cups.0.code"))) == "409 wrong_stage"
    expect tito.get("/me").int_at("session_trays_left") == 5
    expect not tito.get("/me").contains("holding")
    expect refusal(tito.post("{path}/prepare", "")) == "403 tasted_here"
  })
}

test "a taster can't skip a guess by discarding their tray" with scenarios {
  with_server(() => {
    Lab { ana, pia, tito, path, .. } = open_lab(Terms { trays: 3 })
    uma = hire("uma", ["taster"])
    for _ in 0..3 { _ = set_out(pia, path) }
    tray = tito.post("{path}/taste", "")
    expect refusal(tito.post("{path}/trays/1/discard", "")) == "403 must_pick"
    expect tito.get("/me").int_at("holding.number") == 1
    expect ana.get(path).int_at("progress.discarded") == 0
    expect refusal(uma.post("{path}/trays/1/discard", "")) == "403 not_your_tray"

    expect pick(tito, path, tray, tray.int_at("cups.0.code")).status() == 200
    expect refusal(tito.post("{path}/trays/1/discard", "")) == "409 wrong_stage"
    expect pia.post("{path}/trays/2/discard", "").text_at("stage") == "discarded"
  })
}

test "a buyer can discard any taster's tray but their own" with scenarios {
  with_server(() => {
    Lab { ana, pia, tito, path, .. } = open_lab(Terms { trays: 3 })
    id = id_of(ana)
    set_duties(id, ["buyer", "taster"])
    for _ in 0..2 { _ = set_out(pia, path) }
    expect ana.post("{path}/taste", "").int_at("number") == 1
    expect refusal(ana.post("{path}/trays/1/discard", "")) == "403 must_pick"
    set_duties(id, ["buyer"])
    expect refusal(ana.post("{path}/trays/1/discard", "")) == "403 must_pick"

    expect tito.post("{path}/taste", "").int_at("number") == 2
    expect ana.post("{path}/trays/2/discard", "").text_at("stage") == "discarded"
    expect hire("bea", ["buyer"]).post("{path}/trays/1/discard", "").text_at("stage") == "discarded"
    expect refusal(ana.post("{path}/trays/1/discard", "")) == "409 wrong_stage"
  })
}

test "a taster who loses the duty keeps their tray, and can pick once it's back" with scenarios {
  with_server(() => {
    Lab { pia, tito, path, .. } = open_lab(Terms { trays: 3 })
    _ = set_out(pia, path)
    tray = tito.post("{path}/taste", "")
    (code, discard) = (codes_of(tray)[0], "{path}/trays/1/discard")

    set_duties(id_of(tito), [])
    expect refusal(tito.post(discard, "")) == "403 not_your_duty"
    expect refusal(pick(tito, path, tray, code)) == "403 not_your_duty"

    set_duties(id_of(tito), ["preparer"])
    expect refusal(tito.post(discard, "")) == "403 must_pick"
    expect refusal(pick(tito, path, tray, code)) == "403 not_your_duty"
    expect tito.get("/me").int_at("holding.number") == 1

    set_duties(id_of(tito), ["taster"])
    expect refusal(tito.post(discard, "")) == "403 must_pick"
    expect pick(tito, path, tray, code).status() == 200
  })
}

test "a remake never goes to someone who held a tray that it replaces" with scenarios {
  with_server(() => {
    Lab { ana, pia, tito, path, .. } = open_lab(Terms { trays: 3 })
    (tere, tomas) = (hire("tere", ["taster"]), hire("tomas", ["taster"]))
    for _ in 0..3 { _ = set_out(pia, path) }
    expect tito.post("{path}/taste", "").int_at("number") == 1
    expect ana.post("{path}/trays/1/discard", "").status() == 200
    expect set_out(pia, path).int_at("number") == 4

    // The remake is first in the list, but Tito is given the other two.
    for _ in 0..2 { guess(tito, path) }
    expect refusal(tito.post("{path}/taste", "")) == "403 held_before"

    // That lasts through more remakes, whoever discards them, and through a crash.
    expect tere.post("{path}/taste", "").int_at("number") == 4
    expect ana.post("{path}/trays/4/discard", "").status() == 200
    expect pia.post("{path}/trays/{set_out(pia, path).int_at("number")}/discard", "").status()
      == 200
    _ = set_out(pia, path)
    kill()
    start([])
    for taster in [tito, tere] {
      expect refusal(taster.post("{path}/taste", "")) == "403 held_before"
    }

    expect tito.get("/me").int_at("session_trays_left") == 3

    guess(tomas, path)
    expect ana.get(path).text_at("status") == "finished"
  })
}

// ## Spare trays

test "advice allows for spare trays, and a plan needs just that much coffee" with scenarios {
  with_server(() => {
    ana = hire("ana", ["buyer"])
    query = "tolerance=0.3&grams_per_cup=8.25"
    expect advice_for(ana, "{query}&spare_trays=2") == "53 24 23 693.00 9"
    expect ana.get("/advice?{query}&spare_trays=2").int_at("spare_trays") == 2
    expect ana.get("/advice?{query}").int_at("spare_trays") == 0

    lots = add_lots(ana, 693)
    terms = Terms { trays: 53, grams_per_cup: 8.25, tolerance: 0.3, spare_trays: 2 }
    stock = "/coffees/{lots.sample}/adjustments"
    expect ana.post(stock, `{"grams":-0.01}`).status() == 200
    expect refusal(try_to_plan(ana, lots, terms)) == "409 not_enough_coffee"
    expect ana.post(stock, `{"grams":0.01}`).status() == 200
    expect try_to_plan(ana, lots, terms).int_at("spare_trays") == 2
  })
}

test "spare trays are from 0 to 500, and 0 by default" with scenarios {
  with_server(() => {
    ana = hire("ana", ["buyer"])
    lots = add_lots(ana, 11_000)
    expect ana.get(plan(ana, lots, Terms { trays: 3 })).int_at("spare_trays") == 0
    for (spares, advised, planned) in [
      (-1, 400, 400),
      (0, 200, 201),
      (500, 200, 201),
      (501, 400, 400),
    ] {
      expect ana.get("{some_advice}&spare_trays={spares}").status() == advised
      expect try_to_plan(ana, lots, Terms { trays: 3, spare_trays: spares }).status() == planned
    }
  })
}

test "a spare that isn't poured goes back" with scenarios {
  with_server(() => {
    lab = open_lab(Terms { trays: 6, spare_trays: 1 }, grams: 110)
    expect lab.stocks() == ["0.00 110.00 0.00", "0.00 110.00 0.00"]
    _ = lab.finish(0)
    expect lab.stocks() == ["20.00 0.00 90.00", "20.00 0.00 90.00"]
  })
}

test "a spare tray covers one remake, and the next needs more coffee" with scenarios {
  with_server(() => {
    lab = open_lab(Terms { trays: 6, spare_trays: 1 }, grams: 110)
    Lab { ana, pia, tito, lots, path, .. } = lab
    for _ in 0..6 { _ = set_out(pia, path) }
    for number in [1, 2] {
      expect pia.post("{path}/trays/{number}/discard", "").status() == 200
    }

    replies = simulate(only: [], () => tasks.map_index(2, _ => pia.post("{path}/prepare", "")))
    expect replies.filter(reply => reply.status() != 201).map(refusal) == ["409 not_enough_coffee"]
    expect pia.post("{path}/trays/7/ready", "").status() == 200
    expect lab.stocks() == ["0.00 110.00 0.00", "0.00 110.00 0.00"]

    ids = [lots.sample, lots.delivery]
    for id in ids { _ = ana.post("/coffees/{id}/adjustments", `{"grams":20}`) }
    expect set_out(pia, path).int_at("number") == 8
    expect lab.stocks() == ["0.00 130.00 0.00", "0.00 130.00 0.00"]

    for _ in 0..6 { guess(tito, path) }
    expect ids.all(id => ana.get("/coffees/{id}").json_at("grams_set_aside") == "0.00")
    expect lab.grams_used() == 240
  })
}
