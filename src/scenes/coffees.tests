// Stocking and naming coffees.
import tasks
import server/scenarios { kill, start }
import ../main { with_server }
import ./helpers { add_coffee, hire, refusal, stock_of, try_to_add }

test "a buyer adds coffee and writes it off, but never below nothing" with scenarios {
  with_server(() => {
    ana = hire("ana", ["buyer"])
    id = add_coffee(ana, "sample", 300)
    path = "/coffees/{id}/adjustments"
    expect ana.post(path, `{"grams":12.25}`).status() == 200
    expect stock_of(ana, id) == "312.25 0.00 0.00"
    expect refusal(ana.post(path, `{"grams":-312.26}`)) == "409 not_enough_coffee"
    expect refusal(ana.post(path, `{"grams":-90000000000000000}`)) == "409 not_enough_coffee"
    expect refusal(ana.post(path, `{"grams":90000000000000000}`)) == "409 too_much_coffee"
    expect ana.post(path, `{"grams":0.001}`).status() == 400
    expect ana.post(path, `{"grams":-312.25}`).status() == 200
    expect stock_of(ana, id) == "0.00 0.00 0.00"
    expect ana.post("/coffees", `{"name":"x","kind":"sample","grams":-1}`).status() == 400
  })
}

test "a name has up to 200 bytes, and isn't blank" with scenarios {
  with_server(() => {
    ana = hire("ana", ["buyer"])
    for name in ["a".repeat(200), "ñ".repeat(100)] {
      expect try_to_add(ana, name, "sample").status() == 201
    }

    for name in ["", " ", "a".repeat(201), "ñ".repeat(101)] {
      expect try_to_add(ana, name, "sample").status() == 400
    }
  })
}

test "a coffee has up to a thousand tonnes" with scenarios {
  with_server(() => {
    ana = hire("ana", ["buyer"])
    expect ana.post("/coffees", `{"name":"x","kind":"sample","grams":1000000000.01}`).status()
      == 400
    id = add_coffee(ana, "sample", 1_000_000_000)
    expect refusal(ana.post("/coffees/{id}/adjustments", `{"grams":0.01}`)) == "409 too_much_coffee"
  })
}

test "coffees are listed newest first, for buyers and preparers" with scenarios {
  with_server(() => {
    (ana, beto) = (hire("ana", ["buyer"]), hire("beto", ["preparer"]))
    (sample, delivery) = (add_coffee(ana, "sample", 1), add_coffee(ana, "delivery", 1))
    page = beto.get("/coffees?limit=1")
    expect page.text_at("coffees.0.id") == delivery
    expect beto.get("/coffees?from={page.text_at("next")}").text_at("coffees.0.id") == sample
    expect refusal(beto.post("/coffees/{sample}/adjustments", `{"grams":1}`)) == "403 not_your_duty"
    expect refusal(hire("caro", ["taster"]).get("/coffees")) == "403 not_your_duty"
  })
}

test "a lot can't be entered again under its name" with scenarios {
  with_server(() => {
    ana = hire("ana", ["buyer"])
    expect try_to_add(ana, "Nariño lot 7", "delivery").status() == 201
    listed = ana.get("/coffees").body
    for _ in 0..2 {
      for name in ["Nariño lot 7", " NARIÑO LOT 7 ", "Narin\u{303}o lot 7\u{a0}"] {
        expect refusal(try_to_add(ana, name, "delivery")) == "409 name_taken"
      }

      expect ana.get("/coffees").body == listed
      kill()
      start([])
    }

    expect try_to_add(ana, "Nariño lot 7", "sample").status() == 201
    for name in ["Nariño lot 70", "Narino lot 7", "Nariño  lot 7"] {
      expect try_to_add(ana, name, "delivery").status() == 201
    }
  })
}

test "a name is shown as it was entered, and taken in any script" with scenarios {
  (name, twin) = each((" ΚΑΦΈΣ ", "καφές"), ("Кофе", "кОФЕ"), ("Straße", "STRASSE"))
  with_server(() => {
    ana = hire("ana", ["buyer"])
    id = try_to_add(ana, name, "sample").text_at("id")
    expect ana.get("/coffees/{id}").text_at("name") == name
    expect refusal(try_to_add(ana, twin, "sample")) == "409 name_taken"
  })
}

test "two buyers can't both enter one lot" with scenarios {
  with_server(() => {
    buyers = [hire("ana", ["buyer"]), hire("beto", ["buyer"])]
    replies =
      simulate(only: [], () => tasks.map_index(2, i => try_to_add(buyers[i], "Huila", "delivery")))
    expect replies.filter(reply => reply.status() != 201).map(refusal) == ["409 name_taken"]
  })
}
