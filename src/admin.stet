// Who the admin is, and their password. Both come from the settings, at each start.
import settings
import server/account
import server/config
import server/members
import server/rules
import ./password_rule
import ./state { admin_role, database }

// A bad setting changes no account. It stops only a new server, which would be no use without an
// admin. Any other failure stops the start too, or a replaced password might go on working.
pub fn apply_settings() {
  is_new = database.members().list(limit: 1).items.is_empty()
  name = settings.text("ADMIN_NAME") else {
    if is_new {
      Log.line("there are no accounts. To add an admin, set ADMIN_NAME and ADMIN_PASSWORD")
    }

    return
  }

  appoint(name) catch e {
    if is_new or e.exit_code() != bad_setting_code { fail e }
    Log.line("WARNING: no account was changed. {e}")
  }
}

const bad_setting_code = 2

// Makes this account the only admin, with ADMIN_PASSWORD as its password.
fn appoint(name: Str) {
  // Anyone may join under any name, so a member who isn't an admin is never made one.
  named = database.members().any_by_name(name)
  if named is some(member) and member.role < admin_role {
    fail config.invalid("ADMIN_NAME", "it's an ordinary member's name")
  }

  // Once a hash has been saved there's one admin, so the same password leaves nothing to do.
  hash = if named is not none and database.state().admin_hash is some(last) {
    account.hash_env_password_if_changed("ADMIN_PASSWORD", account.PasswordRules {}, last)
      else return
  } else {
    account.hash_env_password("ADMIN_PASSWORD", account.PasswordRules {})
  }

  secret = settings.secret("ADMIN_PASSWORD") else panic("it has just been hashed")
  if password_rule.is_same_as_name(secret.expose(), name) {
    fail config.invalid("ADMIN_PASSWORD", "it can't be the name")
  }

  password = members.hash_password(secret.expose(), database)
  database.change(rules.no_caller(), (state, tx) => {
    tx.allow_when_full()
    permission = members.allowed_by_app()
    for earlier in tx.members.list().items.filter(member => member.role >= admin_role) {
      if named?.id != some(earlier.id) {
        members.set_role(edit tx, earlier.id, 0, permission, database)
      }
    }

    if named is some(admin) {
      members.set_password(edit tx, admin.id, password, permission, database)
    } else {
      added = members.add_account(edit tx, name, password, database) catch e {
        if e.status != 400 { fail e }
        fail config.invalid("ADMIN_NAME", "it isn't a name that a member may have")
      }

      members.set_role(edit tx, added.id, admin_role, permission, database)
    }

    state.admin_hash = hash
  })
}
