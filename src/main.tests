// These tests run the real server on a simulated network, disk and clock.
import json
import server/scenarios { Reply, TestClient, anonymous, as_user, kill, start }

fn with_server(scene: fn()) {
  scenarios.run(main, settings: ["ADMIN_NAME=admin", "ADMIN_PASSWORD=admin password"], scene)
}

// Sends a name and its password to /join or /login.
fn enter(path: Str, name: Str) -> Reply {
  anonymous().post(path, "name={name}&password={name}+password", :form)
}

fn log_in(name: Str) -> TestClient { as_user(name).with_login(enter("/login", name)) }

fn set_duties(id: Str, duties: List<Text>) {
  body = json.object().put("duties", duties).finish()
  expect log_in("admin").put("/people/{id}/duties", body).status() == 200
}

fn hire(name: Str, duties: List<Text>) -> TestClient {
  joined = enter("/join", name)
  set_duties(joined.text_at("id"), duties)
  as_user(name).with_login(joined)
}

// ## People

test "the admin gives out duties, which outlast a crash" with scenarios {
  with_server(() => {
    _ = hire("ana", ["taster", "buyer", "taster"])
    kill()
    start([])
    people = log_in("admin").get("/people")
    expect people.text_at("people.1.name") == "ana"
    expect people.json_at("people.1.duties") == `["buyer","taster"]`
    expect log_in("admin").put("/people/nobody/duties", `{"duties":[]}`).status() == 404
  })
}

test "nobody else gives out duties or lists people" with scenarios {
  with_server(() => {
    ana = hire("ana", ["buyer", "preparer", "taster"])
    id = enter("/join", "beto").text_at("id")
    expect ana.put("/people/{id}/duties", `{"duties":["taster"]}`).status() == 403
    expect ana.get("/people").status() == 403
    expect anonymous().get("/people").status() == 401
  })
}
