// Starts the built server on data that was saved before plans had spare trays. It also has what can
// no longer be made: two admins, and two deliveries of one name.
import json { Json }
import web
import ./client { Coffee, Comparison, Comparisons, Tray, enter, restore, start, stop }

// This was written by the build that saved/0006 describes. Both admin and rosa are admins. There's
// a sample, and two deliveries named "Nariño lot 7". The older is in a comparison of three trays at
// 10 g a cup, in which Pia has discarded two trays and remade one.
const old_data = embed "before_spares/"

fn status_of(member: web.Client, path: Url, request: web.Request = web.Request {}) -> Int {
  :response(response) = member.send(path, request) else panic("no reply")
  response.status
}

fn check_one_admin_is_left(kept: Setting, other: Str, password: Setting) {
  restore(old_data)
  server = start(kept, password)
  admin = enter("login", kept, password).api
  if status_of(admin, "/people") != 200 { panic("the named admin isn't one") }
  if status_of(enter("login", other).api, "/people") != 403 { panic("there are two admins") }
  stop(server)

  // This has real hashes, which a scene doesn't.
  again = start(kept, password)
  if status_of(admin, "/people") != 200 { panic("a restart signed the admin out") }
  stop(again)
}

fn check_old_plan_has_no_spares(ana: web.Client) {
  saved = ana.get_json<Comparisons>("/comparisons").comparisons
  [open] = saved else panic("one comparison was saved")
  _ = enter("login", "pia").api.post_json<Tray>("/comparisons/{open.id}/prepare", "\{}")
  stock = ana.get_json<Coffee>("/coffees/{open.delivery_id}")
  if open.spare_trays != 0 or stock.grams_set_aside != 100 { panic("the old plan has changed") }
}

data Coffees is Json { coffees: List<Coffee> }

fn check_twins_still_work(ana: web.Client) {
  coffees = ana.get_json<Coffees>("/coffees").coffees
  [newer, older, sample] = coffees else panic("three coffees were saved")
  for twin in [newer, older] {
    _ = ana.post_json<Coffee>(
      "/coffees/{twin.id}/adjustments",
      json.object().put("grams", 5).finish(),
    )
    plan = json.object().put("sample_id", sample.id).put("delivery_id", twin.id)
    _ = ana.post_json<Comparison>(
      "/comparisons",
      plan.put("trays", 3).put("grams_per_cup", 10).finish(),
    )
  }

  third = json.object().put("name", "Nariño lot 7").put("kind", "delivery").put("grams", 1).finish()
  request = web.Request { method: "POST", body: :bytes("application/json", third) }
  if status_of(ana, "/coffees", request) != 409 { panic("a third lot got that name") }
}

fn main() {
  check_one_admin_is_left("admin", other: "rosa", "a long password")
  check_one_admin_is_left("rosa", other: "admin", "a new password")

  restore(old_data)
  server = start()
  ana = enter("login", "ana").api
  check_old_plan_has_no_spares(ana)
  check_twins_still_work(ana)
  stop(server)
}
