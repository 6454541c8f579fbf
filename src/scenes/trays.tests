// Preparing and tasting trays, and the limits on how many a taster gets.
import json
import tasks
import server/scenarios { TestClient, kill, move_clock, start }
import ../main { with_server }
import ./helpers {
  Lab, Terms, add_lots, codes_of, guess, hire, key_of, open_lab, pick, plan, refusal, set_out,
  stray_code, try_to_plan,
}

// ## Preparing

test "a preparer is told what to pour, and nobody else is" with scenarios {
  with_server(() => {
    (ana, pia, pedro) =
      (hire("ana", ["buyer"]), hire("pia", ["preparer"]), hire("pedro", ["preparer"]))
    path = plan(ana, add_lots(ana, 100), Terms { trays: 3 })
    expect refusal(ana.post("{path}/prepare", "")) == "403 not_your_duty"
    tray = pia.post("{path}/prepare", "")
    expect tray.status() == 201 and tray.json_at("cups.0.grams") == "10.00"
    expect tray.text_at("cups.0.coffee") == "ana's first {tray.text_at("cups.0.kind")}"
    expect pia.get("{path}/trays").json_at("trays.0.cups") == tray.json_at("cups")
    expect pedro.get("{path}/trays").int_at("trays.size") == 0
    expect ana.get("{path}/trays").json_at("trays.0.cups.0")
      == "\{\"code\":{tray.int_at("cups.0.code")}}"

    expect refusal(pedro.post("{path}/trays/1/ready", "")) == "403 not_your_tray"
    expect pia.post("{path}/trays/2/ready", "").status() == 404
    expect pia.post("{path}/trays/1/ready", "").text_at("stage") == "ready"
    expect refusal(pia.post("{path}/trays/1/ready", "")) == "409 wrong_stage"
    expect ana.get(path).int_at("progress.ready") == 1
    expect ana.get(path).int_at("progress.to_prepare") == 2

    _ = ana.post("{path}/cancel", "")
    expect refusal(pia.post("{path}/prepare", "")) == "409 closed"
  })
}

test "preparers who claim at once get different trays, and no more than were planned"
    with scenarios {
  with_server(() => {
    (ana, preparers) =
      (hire("ana", ["buyer"]), [hire("pia", ["preparer"]), hire("pedro", ["preparer"])])
    path = plan(ana, add_lots(ana, 100), Terms { trays: 6 })
    replies =
      simulate(only: [], () => tasks.map_index(7, i => preparers[i % 2].post("{path}/prepare", "")))
    trays = replies.filter(reply => reply.status() == 201)
    expect trays.map(tray => tray.int_at("number")).sorted() == [1, 2, 3, 4, 5, 6]
    expect trays.map(key_of).sorted() == ["dds", "dsd", "dss", "sdd", "sds", "ssd"]
  })
}

// Sixty fair comparisons begin with each of the six orders, and with about 26 of the 30 pairs.
test "each tray gets luck of its own, in every comparison" with scenarios {
  with_server(() => {
    (ana, pia) = (hire("ana", ["buyer"]), hire("pia", ["preparer"]))
    lots = add_lots(ana, 10_000)
    var firsts = Set<Text>(), pairs = Set<Text>(), codes = Set<Text>()
    for _ in 0..60 {
      path = plan(ana, lots, Terms { trays: 3 })
      trays = [pia.post("{path}/prepare", ""), pia.post("{path}/prepare", "")]
      firsts.add(key_of(trays[0]))
      pairs.add(trays.map(key_of).join(" "))
      for tray in trays {
        codes.add([0, 1, 2].map(cup => tray.json_at("cups.{cup}.code")).join(" "))
      }
    }

    expect firsts.size == 6 and pairs.size >= 18 and codes.size == 120
  })
}

// ## Tasting

test "a taster gets only the codes, and picks once" with scenarios {
  with_server(() => {
    Lab { ana, pia, tito, path, .. } = open_lab(Terms { trays: 3 })
    _ = pia.post("{path}/prepare", "")
    expect refusal(tito.post("{path}/taste", "")) == "409 nothing_to_taste"
    prepared = set_out(pia, path)
    expect refusal(ana.post("{path}/taste", "")) == "403 not_your_duty"

    tray = tito.post("{path}/taste", "")
    codes = codes_of(tray)
    expect codes == codes_of(prepared)
    expect refusal(pick(tito, path, tray, stray_code(tray))) == "400 no_such_cup"
    expect refusal(pick(pia, path, tray, codes[0])) == "403 not_your_tray"

    picked = pick(tito, path, tray, codes[1])
    expect picked.int_at("picked_code") == codes[1]
    expect refusal(pick(tito, path, tray, codes[0])) == "409 wrong_stage"
    for reply in [tray, picked, tito.get("{path}/trays"), ana.get("{path}/trays")] {
      expect not reply.contains("odd_code") and not reply.contains("kind")
    }
  })
}

test "each person stays on one side of a comparison, and may swap in the next" with scenarios {
  with_server(() => {
    Lab { ana, pia, tito, lots, path, .. } = open_lab(Terms { trays: 6 })
    _ = set_out(pia, path)
    expect refusal(pia.post("{path}/taste", "")) == "403 prepared_here"
    expect tito.post("{path}/taste", "").status() == 200
    expect refusal(tito.post("{path}/prepare", "")) == "403 tasted_here"

    // Not even a tray that someone else has set out.
    _ = set_out(hire("pedro", ["preparer"]), path)
    expect refusal(pia.post("{path}/taste", "")) == "403 prepared_here"

    next = plan(ana, lots, Terms { trays: 6 })
    _ = set_out(tito, next)
    expect pia.post("{next}/taste", "").status() == 200
  })
}

test "two tasters can't both get one tray" with scenarios {
  with_server(() => {
    lab = open_lab(Terms { trays: 3 })
    _ = set_out(lab.pia, lab.path)
    tasters = [lab.tito, hire("tere", ["taster"])]
    replies =
      simulate(only: [], () => tasks.map_index(2, i => tasters[i].post("{lab.path}/taste", "")))
    expect replies.map(reply => reply.status()).sorted() == [200, 409]
  })
}

test "nobody gets on both sides by asking for both at once" with scenarios {
  with_server(() => {
    lab = open_lab(Terms { trays: 3 })
    _ = set_out(lab.pia, lab.path)
    steps = ["prepare", "taste"]
    replies =
      simulate(only: [], () => tasks.map_index(2, i => lab.tito.post("{lab.path}/{steps[i]}", "")))
    expect replies.map(reply => reply.status()) is [201, 403] | [403, 200]
  })
}

// ## The list of trays

// Each tray's number, followed by "odd" if it has `odd_code`, and "picked" if it has `picked_code`.
fn listed_trays(member: TestClient, path: Str) -> List<Text> {
  json.parse(member.get("{path}/trays").body).at("trays").items().map(tray => {
    odd = if tray.at("odd_code").opt_int() is none { "" } else { " odd" }
    picked = if tray.at("picked_code").opt_int() is none { "" } else { " picked" }
    "{tray.at("number").int()}{odd}{picked}"
  })
}

test "a cancel shows people only what they knew, and a finish shows their trays whole"
    with scenarios {
  with_server(() => {
    lab = open_lab(Terms { trays: 6, spare_trays: 2 }, grams: 130)
    Lab { ana, pia, tito, path, .. } = lab
    uma = hire("uma", ["taster"])
    for _ in 0..6 { _ = set_out(pia, path) }
    guess(tito, path)
    expect uma.post("{path}/taste", "").int_at("number") == 2
    expect ana.post("{path}/cancel", "").status() == 200

    expect lab.stocks() == ["40.00 0.00 90.00", "40.00 0.00 90.00"]
    expect listed_trays(pia, path) == ["1 odd", "2 odd", "3 odd", "4 odd", "5 odd", "6 odd"]
    expect listed_trays(tito, path) == ["1 picked"]
    expect listed_trays(uma, path) == ["2"]
    expect listed_trays(ana, path) == ["1", "2", "3", "4", "5", "6"]
    expect not uma.get("/me").contains("holding")
    expect uma.get("/me").int_at("session_trays_left") == 5

    second = plan(ana, add_lots(ana, 60, "second"), Terms { trays: 3 })
    for _ in 0..3 { _ = set_out(pia, second) }
    for taster in [tito, tito, uma] { guess(taster, second) }
    expect listed_trays(tito, second) == ["1 odd picked", "2 odd picked"]
    expect listed_trays(uma, second) == ["3 odd picked"]
    expect listed_trays(pia, second) == ["1 odd picked", "2 odd picked", "3 odd picked"]
  })
}

// ## Sessions

test "a taster rests for an hour after six trays, in whichever comparisons" with scenarios {
  with_server(() => {
    Lab { ana, pia, tito, lots, path, .. } = open_lab(Terms { trays: 6 })
    other = plan(ana, lots, Terms { trays: 6 })
    for _ in 0..4 { _ = [set_out(pia, path), set_out(pia, other)] }
    for each_path in [path, other, path, other, path] { guess(tito, each_path) }
    expect tito.get("/me").int_at("session_trays_left") == 1

    // Holding the sixth tray for two hours isn't a rest.
    sixth = tito.post("{other}/taste", "")
    move_clock(2h)
    expect pick(tito, other, sixth, sixth.int_at("cups.0.code")).status() == 200
    move_clock(59m)
    kill()
    start([])
    expect refusal(tito.post("{path}/taste", "")) == "409 needs_rest"
    expect tito.get("/me").text_at("rest_ends").starts_with("2027-03-01T12:00")
    expect ana.get(path).int_at("progress.ready") == 1

    move_clock(1m)
    expect tito.get("/me").int_at("session_trays_left") == 6
    guess(tito, path)
  })
}

test "a taster holds one tray at a time, and canceling frees them" with scenarios {
  with_server(() => {
    Lab { ana, pia, tito, lots, path, .. } = open_lab(Terms { trays: 6 })
    paths = [path, path, plan(ana, lots, Terms { trays: 6 })]
    for each_path in paths { _ = set_out(pia, each_path) }
    replies = simulate(only: [], () => tasks.map_index(3, i => tito.post("{paths[i]}/taste", "")))
    expect replies.filter(reply => reply.status() != 200).map(refusal)
      == ["409 already_tasting", "409 already_tasting"]

    held = "/comparisons/{tito.get("/me").text_at("holding.comparison_id")}"
    expect ana.post("{held}/cancel", "").status() == 200
    guess(tito, if held == path { paths[2] } else { path })
    expect tito.get("/me").int_at("session_trays_left") == 4
  })
}

// ## A taster's share

test "a taster's share counts discarded trays, and outlasts a remake, a crash and a rest"
    with scenarios {
  with_server(() => {
    Lab { ana, pia, tito, lots, planned, path } = open_lab(Terms { trays: 3, trays_per_taster: 2 })
    expect planned.int_at("trays_per_taster") == 2
    other = plan(ana, lots, Terms { trays: 3 })
    for _ in 0..3 { _ = set_out(pia, path) }
    guess(tito, path)
    expect tito.post("{path}/taste", "").int_at("number") == 2
    expect ana.post("{path}/trays/2/discard", "").status() == 200
    expect refusal(tito.post("{path}/taste", "")) == "403 had_your_share"
    expect tito.get("/me").int_at("session_trays_left") == 4

    _ = set_out(pia, path)
    expect refusal(tito.post("{path}/taste", "")) == "403 had_your_share"
    kill()
    start([])
    expect refusal(tito.post("{path}/taste", "")) == "403 had_your_share"
    move_clock(1h)
    expect refusal(tito.post("{path}/taste", "")) == "403 had_your_share"
    _ = set_out(pia, other)
    guess(tito, other)

    uma = hire("uma", ["taster"])
    for _ in 0..2 { guess(uma, path) }
    expect ana.get(path).int_at("verdict.tasters") == 2
    expect refusal(tito.post("{path}/taste", "")) == "409 closed"
  })
}

test "`had_your_share` comes before the other reasons to have no tray" with scenarios {
  with_server(() => {
    Lab { ana, pia, tito, path, .. } = open_lab(Terms { trays: 7, trays_per_taster: 6 })
    for _ in 0..7 { _ = set_out(pia, path) }
    for _ in 0..5 { guess(tito, path) }

    // With no limit, these would be already_tasting, needs_rest, nothing_to_taste and held_before.
    expect tito.post("{path}/taste", "").int_at("number") == 6
    expect refusal(tito.post("{path}/taste", "")) == "403 had_your_share"
    expect ana.post("{path}/trays/6/discard", "").status() == 200
    expect refusal(tito.post("{path}/taste", "")) == "403 had_your_share"
    guess(hire("uma", ["taster"]), path)
    expect refusal(tito.post("{path}/taste", "")) == "403 had_your_share"
    _ = set_out(pia, path)
    expect refusal(tito.post("{path}/taste", "")) == "403 had_your_share"
  })
}

test "tasters who claim at once get just their share, though their trays are discarded"
    with scenarios {
  with_server(() => {
    lab = open_lab(Terms { trays: 4, trays_per_taster: 1 })
    for _ in 0..4 { _ = set_out(lab.pia, lab.path) }
    (path, tasters) = (lab.path, [lab.tito, hire("uma", ["taster"])])
    endings = simulate(only: [], () => tasks.map_index(4, i => {
      tray = tasters[i % 2].post("{path}/taste", "")
      if tray.status() != 200 { return refusal(tray) }
      lab.ana.post("{path}/trays/{tray.int_at("number")}/discard", "").text_at("taster")
    }))

    expect endings.sorted() == ["403 had_your_share", "403 had_your_share", "tito", "uma"]
  })
}

test "a verdict's tasters are those who made its picks" with scenarios {
  with_server(() => {
    lab = open_lab(Terms { trays: 3 })
    uma = hire("uma", ["taster"])
    _ = set_out(lab.pia, lab.path)
    expect uma.post("{lab.path}/taste", "").status() == 200
    expect lab.ana.post("{lab.path}/trays/1/discard", "").status() == 200
    finished = lab.finish(3)
    expect finished.int_at("verdict.tasters") == 1 and not finished.contains("trays_per_taster")
  })
}

test "a taster's share is from 1 to 500" with scenarios {
  with_server(() => {
    ana = hire("ana", ["buyer"])
    lots = add_lots(ana, 1000)
    for (most, status) in [(0, 400), (1, 201), (500, 201), (501, 400)] {
      expect try_to_plan(ana, lots, Terms { trays: 3, trays_per_taster: most }).status() == status
    }
  })
}
