// Who the admin is, and their password. Both come from the settings, at each start.
import settings
import server/account
import server/config
import server/members { Member, PasswordHash }
import server/rules
import server/saved_state { Tx }
import ./password_rule
import ./state { admin_role, database, ordinary_role }

// A bad setting changes no account. It stops only a new server, which would be no use without an
// admin. Any other failure stops the start too, or a replaced password might go on working.
pub fn apply_settings() {
  is_new = database.members().list(limit: 1).items.is_empty()
  name = settings.text("ADMIN_NAME") else {
    if is_new {
      Log.line("there are no accounts. To add an admin, set ADMIN_NAME and ADMIN_PASSWORD")
    }

    return
  }

  appoint(name) catch e {
    if is_new or e.exit_code() != bad_setting_code { fail e }
    Log.line("WARNING: no account was changed. {e}")
  }
}

// The exit code that marks an error as a bad setting. `config.invalid` gives it, and so do the
// library's checks of ADMIN_PASSWORD.
const bad_setting_code = 2

// Makes this account the only admin, with ADMIN_PASSWORD as its password.
//
// The password is hashed twice. server/members keeps one hash for logins, and never shows it. So we
// keep another, by which the next start tells whether the password has changed.
fn appoint(name: Str) {
  named = admin_named(name)

  // Once a hash has been saved there's one admin, so the same password leaves nothing to do.
  hash_for_next_start = hash_unless_unchanged(has_account: named is not none) else return
  password = settings.secret("ADMIN_PASSWORD") else panic("it has just been hashed")
  if password_rule.is_same_as_name(password.expose(), name) {
    fail config.invalid("ADMIN_PASSWORD", "it can't be the name")
  }

  hash_for_logins = members.hash_password(password.expose(), database)
  database.change(rules.no_caller(), (state, tx) => {
    tx.allow_when_full()
    demote_admins(edit tx, except: named)
    if named is some(admin) {
      members.set_password(edit tx, admin.id, hash_for_logins, members.allowed_by_app(), database)
    } else {
      add_admin(edit tx, name, hash_for_logins)
    }

    state.admin_hash = hash_for_next_start
  })
}

// It's none if the name is free. Anyone may join under any name, so a member who isn't an admin is
// never made one, and their name is a bad setting.
fn admin_named(name: Str) -> Member? {
  member = try database.members().any_by_name(name)
  if member.role < admin_role {
    fail config.invalid("ADMIN_NAME", "it's an ordinary member's name")
  }

  member
}

// Checks ADMIN_PASSWORD and hashes it. It's none if the admin already has that password. Older data
// has no hash to compare with, so there the password counts as changed.
fn hash_unless_unchanged(has_account: Bool) -> Text? {
  if has_account and database.state().admin_hash is some(last) {
    account.hash_env_password_if_changed("ADMIN_PASSWORD", account.PasswordRules {}, last)
  } else {
    account.hash_env_password("ADMIN_PASSWORD", account.PasswordRules {})
  }
}

// Older data may have several admins.
fn demote_admins(edit tx: Tx, except: Member?) {
  for admin in tx.members.list().items.filter(member => member.role >= admin_role) {
    if except?.id != some(admin.id) {
      members.set_role(edit tx, admin.id, ordinary_role, members.allowed_by_app(), database)
    }
  }
}

fn add_admin(edit tx: Tx, name: Str, password: PasswordHash) {
  added = members.add_account(edit tx, name, password, database) catch e {
    if e.status != 400 { fail e }
    fail config.invalid("ADMIN_NAME", "it isn't a name that a member may have")
  }

  members.set_role(edit tx, added.id, admin_role, members.allowed_by_app(), database)
}
