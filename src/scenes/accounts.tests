// Logging out, duties and passwords.
import tasks
import server/scenarios { anonymous, as_user, kill, start }
import ../main { with_server }
import ./helpers {
  Lab, Terms, change_password, column, enter, hire, id_of, log_in, open_lab, pick, refusal, set_out,
  set_password,
}

// ## People

test "logging out ends just that token, for good" with scenarios {
  with_server(() => {
    (first, second) = (hire("ana", ["buyer"]), log_in("ana"))
    expect first.post("/logout", "").status() == 204
    for _ in 0..2 {
      expect first.get("/me").status() == 401 and second.get("/me").status() == 200
      expect anonymous().get("/healthz").status() == 200
      kill()
      start([])
    }
  })
}

test "the admin gives out duties, which outlast a crash" with scenarios {
  with_server(() => {
    _ = hire("ana", ["taster", "buyer", "taster"])
    kill()
    start([])
    people = log_in("admin").get("/people")
    expect people.text_at("people.1.name") == "ana"
    expect people.json_at("people.1.duties") == `["buyer","taster"]`
    expect log_in("admin").put("/people/nobody/duties", `{"duties":[]}`).status() == 404
  })
}

test "nobody else gives out duties or lists people" with scenarios {
  with_server(() => {
    ana = hire("ana", ["buyer", "preparer", "taster"])
    id = enter("/join", "beto").text_at("id")
    expect ana.put("/people/{id}/duties", `{"duties":["taster"]}`).status() == 403
    expect ana.get("/people").status() == 403
    expect anonymous().get("/people").status() == 401
  })
}

test "people are listed in pages, in the order that they joined" with scenarios {
  with_server(() => {
    for name in ["ana", "pia", "tito", "uma"] { expect enter("/join", name).status() == 200 }
    admin = log_in("admin")
    first = admin.get("/people?limit=2")
    second = admin.get("/people?limit=2&from={first.text_at("next")}")
    last = admin.get("/people?limit=2&from={second.text_at("next")}")
    expect column(first, "people", "name") == ["admin", "ana"]
    expect column(second, "people", "name") == ["pia", "tito"]
    expect column(last, "people", "name") == ["uma"] and not last.contains("next")
  })
}

test "each list's limit is from 1 to 200" with scenarios {
  with_server(() => {
    (admin, ana) = (log_in("admin"), hire("ana", ["buyer"]))
    for (member, list) in [(admin, "/people"), (ana, "/coffees"), (ana, "/comparisons")] {
      for (limit, status) in [(0, 400), (1, 200), (200, 200), (201, 400)] {
        expect member.get("{list}?limit={limit}").status() == status
      }
    }
  })
}

// ## Passwords

test "a preparer who forgets her password gets her own account back" with scenarios {
  with_server(() => {
    Lab { pia, path, .. } = open_lab(Terms { trays: 3 })
    id = id_of(pia)
    _ = pia.post("{path}/prepare", "")
    expect set_password(log_in("admin"), id, "a new password").body
      == "\{\"id\":\"{id}\",\"name\":\"pia\",\"duties\":[\"preparer\",\"taster\"]}"
    for _ in 0..2 {
      expect pia.get("/me").status() == 401 and enter("/login", "pia").status() == 401
      kill()
      start([])
    }

    back = log_in("pia", "a new password")
    expect id_of(back) == id
    expect back.post("{path}/trays/1/ready", "").status() == 200
    expect refusal(back.post("{path}/taste", "")) == "403 prepared_here"

    newest =
      as_user("pia").with_login(change_password(back, "a new password", "the newest password"))
    expect back.get("/me").status() == 401 and id_of(newest) == id
    expect enter("/login", "pia", "a new password").status() == 401
    expect enter("/login", "pia", "the newest password").status() == 200
  })
}

test "a taster keeps their tray, share and session through a new password" with scenarios {
  with_server(() => {
    lab = open_lab(Terms { trays: 3, trays_per_taster: 1 })
    for _ in 0..2 { _ = set_out(lab.pia, lab.path) }
    tray = lab.tito.post("{lab.path}/taste", "")
    me = lab.tito.get("/me")
    expect set_password(log_in("admin"), id_of(lab.tito), "a new password").status() == 200
    back = log_in("tito", "a new password")
    tito =
      as_user("tito").with_login(change_password(back, "a new password", "the newest password"))
    expect tito.get("/me").body == me.body
    expect pick(tito, lab.path, tray, tray.int_at("cups.0.code")).status() == 200
    expect refusal(tito.post("{lab.path}/taste", "")) == "403 had_your_share"
  })
}

test "a new password has to be one that joining would accept" with scenarios {
  with_server(() => {
    (admin, member) = (log_in("admin"), hire("ángela maría", []))
    for password in ["short", "", "iloveyou", " ÁNGELA MARÍA", "x".repeat(4097)] {
      expect refusal(enter("/join", "Ángela María", password)) == "400 bad_password"
      expect refusal(set_password(admin, id_of(member), password)) == "400 bad_password"
      expect refusal(change_password(member, "ángela maría password", password))
        == "400 bad_password"
    }

    expect id_of(log_in("ángela maría")) == id_of(member)
  })
}

test "only the admin sets someone else's password, and no route sets the admin's" with scenarios {
  with_server(() => {
    (admin, ana, pia) = (log_in("admin"), hire("ana", ["buyer"]), hire("pia", ["preparer"]))
    for (caller, owner) in [(ana, pia), (ana, ana), (ana, admin), (admin, admin)] {
      expect set_password(caller, id_of(owner), "a new password").status() == 403
    }

    expect change_password(admin, "admin password", "a new password").status() == 403
    expect refusal(change_password(pia, "ana password", "a new password")) == "403 bad_password"
    expect pia.put("/me/password", `{"password":"a new password"}`).status() == 400
    expect set_password(admin, "nobody", "a new password").status() == 404
    expect set_password(anonymous(), id_of(pia), "a new password").status() == 401
    for member in [admin, ana, pia] { expect id_of(log_in(member.name)) == id_of(member) }
  })
}

test "whoever races the admin with the old password is shut out all the same" with scenarios {
  with_server(() => {
    (admin, thief) = (log_in("admin"), hire("pia", ["preparer"]))
    id = id_of(thief)
    replies = simulate(only: [], () => tasks.map_index(3, i => match i {
      0 => set_password(admin, id, "a new password")
      1 => change_password(thief, "pia password", "a thief's password")
      else => enter("/login", "pia")
    }))

    expect replies[0].status() == 200 and enter("/login", "pia", "a new password").status() == 200
    expect enter("/login", "pia", "a thief's password").status() == 401
    for reply in replies[1..].filter(reply => reply.status() == 200) {
      expect as_user("pia").with_login(reply).get("/me").status() == 401
    }
  })
}

test "repeating a request from before a password was replaced lets nobody in" with scenarios {
  with_server(() => {
    form = "name=pia&password=pia+password"
    join = anonymous().with_header("idempotency-key", "0b5c7d1e-join-4f6a-9d3c-8e2f1a7b6c5d")
    login = anonymous().with_header("idempotency-key", "0b5c7d1e-login-4f6a-9d3c-8e2f1a7b6c5d")
    id = join.post("/join", form, :form).text_at("id")
    pia = as_user("pia")
      .with_login(login.post("/login", form, :form))
      .with_header("idempotency-key", "a")
    expect change_password(pia, "pia password", "a new password").status() == 200
    expect set_password(log_in("admin"), id, "the newest password").status() == 200

    expect refusal(join.post("/join", form, :form)) == "409 taken"
    expect login.post("/login", form, :form).status() == 401
    expect change_password(pia, "pia password", "a new password").status() == 401
  })
}
