// What a start does with the admin's settings.
import server/scenarios { checkpoint, start }
import ../main { with_server }
import ./helpers {
  change_password, column, enter, hire, id_of, log_in, refusal, restart_with, set_duties,
  set_password,
}

test "a start replaces the admin's password, or the admin" with scenarios {
  with_server(() => {
    first = log_in("admin")
    id = id_of(first)
    set_duties(id, ["buyer"])
    start([])
    expect first.get("/people").status() == 200

    restart_with("admin", "a new password")
    expect first.get("/me").status() == 401 and enter("/login", "admin").status() == 401
    second = log_in("admin", "a new password")
    expect id_of(second) == id and second.get("/people").status() == 200

    restart_with("rosa", "rosa password")
    rosa = log_in("rosa")
    duties = "/people/{id_of(rosa)}/duties"
    expect rosa.get("/people").status() == 200
    expect rosa.put(duties, `{"duties":["taster"]}`).status() == 200
    for former in [second, log_in("admin", "a new password")] {
      expect former.get("/me").json_at("duties") == `["buyer"]`
      expect former.get("/people").status() == 403
      expect former.put(duties, `{"duties":[]}`).status() == 403
    }
  })
}

test "a start with bad settings or none changes no account, and says why" with scenarios {
  with_server(() => {
    (former, ana) = (log_in("admin"), hire("ana", ["buyer"]))
    restart_with("rosalinda", "rosalinda password")
    rosa = log_in("rosalinda")
    for (name, password, why) in [
      ("ana", "a new password", "ordinary member"),
      ("ANA", "ana password", "ordinary member"),
      ("admin", "admin password", "ordinary member"),
      ("rosalinda", "short", "8 to 4096 characters"),
      ("rosalinda", "iloveyou", "most common"),
      ("rosalinda", "Rosalinda", "can't be the name"),
      ("rosalinda", "", "isn't set"),
      ("beto", "short", "8 to 4096 characters"),
      ("be/to", "a new password", "name"),
      ("", "a new password", ""),
      ("", "", ""),
    ] {
      since = checkpoint()
      restart_with(name, password)
      warnings = since.log_lines().filter(line => line.contains("no account was changed"))
      expect warnings.map(line => line.contains(why)) == if name == "" { [] } else { [true] }
      expect rosa.get("/people").int_at("people.size") == 3
      expect log_in("rosalinda").get("/people").status() == 200
      for member in [former, ana, log_in("ana")] { expect member.get("/people").status() == 403 }
    }
  })
}

test "the admin's name ignores case, and only a former admin can change their password"
    with scenarios {
  with_server(() => {
    admin = log_in("admin")
    restart_with("ADMIN", "admin password")
    expect column(admin.get("/people"), "people", "name") == ["admin"]

    // This refusal comes before anything is said of the passwords.
    expect refusal(set_password(admin, id_of(admin), "short")) == "403 set_at_start"
    expect refusal(change_password(admin, "a wrong password", "a new password"))
      == "403 set_at_start"

    restart_with("rosa", "rosa password")
    expect change_password(admin, "admin password", "a new password").status() == 200
    expect enter("/login", "admin", "a new password").status() == 200
  })
}

test "an admin who's named by an address can be given a new password" with scenarios {
  with_server(() => {
    for password in ["a first password", "a second password"] {
      restart_with("rosa@example.com", password)
      rosa = log_in("rosa@example.com", password)
      expect rosa.get("/people").int_at("people.size") == 2
    }
  })
}

// Each run has a different fault: a crash, a power loss, a full disk or a failed sync.
test "whatever fails as it starts, the server never runs with the admin that it replaces"
    with scenarios {
  (name, former_status) = each(("admin", 401), ("rosa", 403))
  with_server(() => {
    former = log_in("admin")
    reply = simulate(() => {
      restart_with(name, "a new password")
      former.get("/people")
    })

    expect reply.end is not :status(200)
    expect former.get("/people").status() == former_status
    expect log_in(name, "a new password").get("/people").status() == 200
  })
}
