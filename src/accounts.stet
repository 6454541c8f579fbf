// Joining, logging in, passwords, and the duties that the admin gives out. A new account can do
// nothing until it has some, so a preparer can't just join again under another name and taste their
// own trays.
import error
import json { Json }
import server/account
import server/http { Anyone, NoLimit, Request, Response, SignedIn, Staff }
import server/members { Member }
import server/verbs { Verbs }
import ./paging
import ./password_rule
import ./session { TrayId }
import ./state { admin_role, database, Duty, Person }

pub fn add_routes(edit router: http.Router<Text>) {
  router.write("POST /logout", log_out)
  router.read("GET /me", show_me)
  router.read("GET /people", list_people)
  router.write("PUT /people/:id/duties", set_duties)

  // These hash a password, so they get a longer time limit.
  router.with(members.slow, group => {
    group.write("POST /join", join)
    group.write("POST /login", log_in)
    group.write("PUT /me/password", change_password)
    group.write("PUT /people/:id/password", set_password)
  })
}

// server/members limits how often these two are called.
fn join(_: Anyone<NoLimit>, request: Request) -> Response {
  members.sign_up_by_name(request, database)
}

fn log_in(_: Anyone<NoLimit>, request: Request) -> Response {
  members.log_in_by_name(request, database)
}

fn log_out(caller: SignedIn<Text>, request: Request) -> Response {
  members.log_out(request, caller, database)
}

data MeReply is Json {
  id: Text,
  duties: List<Duty>,
  session_trays_left: Int,
  rest_ends: Moment?,
  holding: TrayId?,
}

fn show_me(caller: SignedIn<Text>) -> MeReply {
  (state, now) = (database.state(), Clock.now())
  current = state.session_of(caller.id)
  MeReply {
    id: caller.id,
    duties: state.duties_of(caller.id),
    session_trays_left: session.max_trays - current.trays_at(now),
    rest_ends: current.rest_ends(now),
    holding: current.holding,
  }
}

data PersonReply is Json { id: Text, name: Text, duties: List<Duty> }
data PeopleReply is Json { people: List<PersonReply>, next: Text? }

fn list_people(_: Staff<Text>, wanted: paging.Wanted) -> PeopleReply {
  state = database.state()
  page = database.members().list(wanted.from, wanted.limit)
  people = page.items.map(member => {
    PersonReply { id: member.id, name: member.name, duties: state.duties_of(member.id) }
  })

  PeopleReply { people, next: page.next }
}

data NewDuties is Json { duties: List<Duty> }

fn set_duties(caller: Staff<Text>, request: Request, id: Str, new: NewDuties) -> Response {
  duties = Duty.all.filter(duty => new.duties.has(duty))
  database.write(request, caller, (state, tx) => {
    name = error.found(tx.members.get(id)).name
    if state.duties_of(id).any(duty => not duties.has(duty)) { tx.withhold_stored_responses(id) }
    state.people.put(id, Person { name, duties })
    http.json_of(200, PersonReply { id, name, duties })
  })
}

data NewPassword is Json { password: Text }

fn set_password(caller: Staff<Text>, request: Request, id: Str, new: NewPassword) -> Response {
  owner = error.found(database.members().get(id))
  refuse_admin_account(owner)
  refuse_name_as_password(owner, new.password)
  hash = members.hash_password(new.password, database)
  database.write(request, caller, (state, tx) => {
    name = error.found(tx.members.get(id)).name
    members.set_password(edit tx, id, hash, members.as_staff(caller), database)
    http.json_of(200, PersonReply { id, name, duties: state.duties_of(id) })
  })
}

data PasswordChange is Json { old_password: account.Password, password: Text }

// server/members adds the new token to the reply.
fn change_password(caller: SignedIn<Text>, request: Request, change: PasswordChange) -> Response {
  owner = error.found(database.members().get(caller.id))
  refuse_admin_account(owner)
  refuse_name_as_password(owner, change.password)
  password = account.Password(change.password)
  members.new_password(request, caller, change.old_password, password, database, (_, _) => {
    http.json(200, json.object().finish())
  })
}

// Names and roles don't change while the server runs, so these two checks can come before a change.
fn refuse_admin_account(owner: Member) {
  if owner.role >= admin_role {
    fail error.forbidden("The admin's password is set as the server starts.", "set_at_start")
  }
}

fn refuse_name_as_password(owner: Member, password: Str) {
  if password_rule.is_same_as_name(password, owner.name) {
    fail error.bad_request("The password can't be the account's name.", "bad_password")
  }
}
