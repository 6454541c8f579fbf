// Checks who can get in against a model, over any sequence of starts and password changes.
import server/scenarios { TestClient, as_user }
import ../main { with_server }
import ./helpers { change_password, enter, id_of, restart_with, set_password }

type Name = admin | rosa | ana
type Choice = usual | other | short

fn Choice.password_for(self, name: Name) -> Text {
  match self {
    :usual => "{name.name} password"
    :other => "another password"
    :short => "short"
  }
}

type AccountStep =
  | restart(Name, Choice)
  | restart_unnamed(Choice)
  | set(caller: Name, owner: Name, Choice)
  | change(Name, was: Choice, now: Choice)

type AccountSteps = List<AccountStep> where it.size <= 8

data Token { owner: Name, client: TestClient, is_replaced: Bool = false }
data AccountModel { admin: Name, passwords: Map<Name, Choice>, tokens: List<Token> = [] }

fn AccountModel.replace_password(edit self, name: Name, choice: Choice) {
  @passwords[name] = choice
  for edit token in @tokens {
    if token.owner == name { token.is_replaced = true }
  }
}

// It's none for a name that has no account yet.
fn AccountModel.client_of(self, name: Name) -> TestClient? {
  @tokens.last_where(token => token.owner == name)?.client
}

fn AccountModel.take_step(edit self, step: AccountStep) {
  match step {
    :restart(name, choice) => {
      restart_with(name.name, choice.password_for(name))
      if choice is :short or (@passwords.has(name) and name != @admin) { return }
      @admin = name
      if @passwords.get(name) != choice { @replace_password(name, choice) }
    }
    :restart_unnamed(choice) => restart_with("", choice.password_for(@admin))
    :set(caller, owner, choice) => {
      (client, id) = (@client_of(caller) else return, id_of(@client_of(owner) else return))
      status = set_password(client, id, choice.password_for(owner)).status()
      is_allowed = caller == @admin and owner != @admin
      expect status == if not is_allowed { 403 } else if choice is :short { 400 } else { 200 }
      if status == 200 { @replace_password(owner, choice) }
    }
    :change(owner, was, now) => {
      client = @client_of(owner) else return
      reply = change_password(client, was.password_for(owner), now.password_for(owner))
      if owner == @admin or @passwords.get(owner) != was or now is :short {
        expect reply.status() is 400 | 403
        return
      }

      @replace_password(owner, now)
      @tokens.push(Token { owner, client: as_user(owner.name).with_login(reply) })
    }
  }
}

// Tries every password of every name, and every token that has ever been given out.
fn AccountModel.check_doors(edit self) {
  for name in Name.all {
    for choice in Choice.all {
      reply = enter("/login", name.name, choice.password_for(name))
      expect reply.status() == if @passwords.get(name) == choice { 200 } else { 401 }
      if reply.status() == 200 {
        @tokens.push(Token { owner: name, client: as_user(name.name).with_login(reply) })
      }
    }
  }

  for token in @tokens {
    expected = if token.is_replaced { 401 } else if token.owner == @admin { 200 } else { 403 }
    expect token.client.get("/people").status() == expected
  }
}

test "there's one admin, and only the latest passwords and their tokens work" (steps: AccountSteps)
    with scenarios {
  set_time_limit(5m)
  with_server(() => {
    _ = enter("/join", "ana")
    var model = AccountModel { admin: :admin, passwords: Map() }
    for name in [Name.admin, :ana] { model.passwords[name] = :usual }
    model.check_doors()
    for step in steps {
      model.take_step(step)
      model.check_doors()
    }
  })
}
