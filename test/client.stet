// What the scripts share. Each is started in an empty folder, with the program's path in PROGRAM, a
// free port in PORT, and its address in URL.
import exec
import io
import json { Json }
import settings
import web

// ## Replies
// Each has just the fields that some script reads.

pub type Grams = Decimal(2)

pub data Coffee is Json { id: Text, grams_left: Grams, grams_set_aside: Grams, grams_used: Grams }
pub data Cup is Json { code: Int }
pub data Tray is Json { number: Int, cups: List<Cup>, odd_code: Int? }
pub data Similarity is Json { ways_as_poor: Text }

pub data Verdict is Json {
  finding: Text,
  correct: Int,
  tasters: Int,
  ways_as_good: Text,
  all_ways: Text,
  similarity: Similarity? = none,
}

pub data Comparison is Json {
  id: Text,
  delivery_id: Text,
  spare_trays: Int,
  tolerance: F64?,
  trays_per_taster: Int?,
  verdict: Verdict?,
}

pub data Comparisons is Json { comparisons: List<Comparison> }
pub data PanelRow is Json { taster: Text, trays_given: Int, picks: Int, correct: Int? }
data Panel is Json { panel: List<PanelRow> }
data Joined is Json { id: Text, token: Text }

// ## The server

const usual_password = "a long password"

// Makes these files all that's in the data folder, for the next start to open.
pub fn restore(files: [(Str, [u8])]) {
  io.make_folders("data")
  for name in io.list_names("data") { io.remove("data/{name}") }
  for (name, contents) in files { io.save("data/{name}", contents) }
}

// Starts the server, and waits until it says that it's ready.
pub fn start(
  admin_name: Setting = "admin",
  admin_password: Setting = usual_password,
) -> exec.Child {
  program = settings.program("PROGRAM") else panic("PROGRAM isn't set")
  options = exec.Start {
    output: :pipe,
    error: :inherit,
    overrides: exec.any_environment(),
    settings: [
      exec.EnvVar { name: "ADMIN_NAME", value: admin_name },
      exec.EnvVar { name: "ADMIN_PASSWORD", value: admin_password },
    ],
  }

  :started(server) = exec.start(program, options) else panic("the server didn't start")
  if Exec.stream(server, :output)?.next() is none { panic("the server didn't start") }
  server
}

pub fn stop(server: exec.Child) {
  if exec.stop(server, :term, 10s) is not :exited(0) { panic("the server didn't stop cleanly") }
}

// ## Requests

pub data Member { id: Text, api: web.Client }

// Sends a name and its password to /join or /login.
pub fn enter(door: Str, name: Str, password: Str = usual_password) -> Member {
  url = settings.url("URL") else panic("URL isn't set")
  var api = web.Client { site: web.site(url) }
  login = json.object().put("name", name).put("password", password).finish()
  joined = api.post_json<Joined>("/{door}", login)
  api.auth = web.bearer_from_secret(copy joined.token, url)
  Member { id: joined.id, api }
}

pub fn run_tray(preparer: web.Client, taster: web.Client, id: Str, is_right: Bool) {
  prepared = preparer.post_json<Tray>("/comparisons/{id}/prepare", "\{}")
  _ = preparer.post_json<Tray>("/comparisons/{id}/trays/{prepared.number}/ready", "\{}")
  tray = taster.post_json<Tray>("/comparisons/{id}/taste", "\{}")
  if tray.odd_code is not none { panic("the taster was sent the key") }
  cup = tray.cups.first_where(each => (each.code == prepared.odd_code) == is_right)
    else panic("the taster's codes aren't the preparer's")
  pick = json.object().put("code", cup.code).finish()
  _ = taster.post_json<Tray>("/comparisons/{id}/trays/{tray.number}/pick", pick)
}

pub fn panel_for(member: web.Client, id: Str) -> List<PanelRow> {
  member.get_json<Panel>("/comparisons/{id}/panel").panel
}
