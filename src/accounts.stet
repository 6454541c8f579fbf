// Joining, logging in, and the duties that the admin gives out. A new account can do nothing until
// it has some, so a preparer can't just join again under another name and taste their own trays.
import error
import json { Json }
import unicode
import server/http { Anyone, NoLimit, Request, Response, SignedIn, Staff }
import server/members
import server/verbs { Verbs }
import ./paging
import ./session { TrayId }
import ./state { database, Duty, Person }

pub fn add_routes(edit router: http.Router<Text>) {
  router.write("POST /logout", log_out)
  router.read("GET /me", show_me)
  router.read("GET /people", list_people)
  router.write("PUT /people/:id/duties", set_duties)

  // These hash a password, so they get a longer time limit.
  router.with(members.slow, group => {
    group.write("POST /join", join)
    group.write("POST /login", log_in)
  })
}

// server/members limits how often these two are called.
fn join(_: Anyone<NoLimit>, request: Request) -> Response {
  members.sign_up_by_name(request, database)
}

fn log_in(_: Anyone<NoLimit>, request: Request) -> Response {
  members.log_in_by_name(request, database)
}

fn log_out(caller: SignedIn<Text>, request: Request) -> Response {
  members.log_out(request, caller, database)
}

data MeReply is Json {
  id: Text,
  duties: List<Duty>,
  session_trays_left: Int,
  rest_ends: Moment?,
  holding: TrayId?,
}

fn show_me(caller: SignedIn<Text>) -> MeReply {
  (state, now) = (database.state(), Clock.now())
  current = state.session_of(caller.id)
  MeReply {
    id: caller.id,
    duties: state.duties_of(caller.id),
    session_trays_left: session.max_trays - current.trays_at(now),
    rest_ends: current.rest_ends(now),
    holding: current.holding,
  }
}

data PersonReply is Json { id: Text, name: Text, duties: List<Duty> }
data PeopleReply is Json { people: List<PersonReply>, next: Text? }

fn list_people(_: Staff<Text>, wanted: paging.Wanted) -> PeopleReply {
  state = database.state()
  page = database.members().list(wanted.from, wanted.limit)
  people = page.items.map(member => {
    PersonReply { id: member.id, name: member.name, duties: state.duties_of(member.id) }
  })

  PeopleReply { people, next: page.next }
}

data NewDuties is Json { duties: List<Duty> }

fn set_duties(caller: Staff<Text>, request: Request, id: Str, new: NewDuties) -> Response {
  duties = Duty.all.filter(duty => new.duties.has(duty))
  database.write(request, caller, (state, tx) => {
    name = error.found(tx.members.get(id)).name
    if state.duties_of(id).any(duty => not duties.has(duty)) { tx.withhold_stored_responses(id) }
    state.people.put(id, Person { name, duties })
    http.json_of(200, PersonReply { id, name, duties })
  })
}

// Joining refuses such a password, but server/members' other ways to set one don't.
pub fn is_same_as_name(password: Str, name: Str) -> Bool {
  unicode.name_key(password) == unicode.name_key(name)
}
