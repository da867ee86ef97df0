// The admins, who are only ever added by the settings, as the server starts.
import settings
import server/account
import server/members { Member }
import server/members_sql
import ./access
import ./fields { Email }

// Fails if either of the admin's settings is malformed. It needs no database.
pub fn check_settings() {
  _ = email_from_settings()
  if settings.has("ADMIN_PASSWORD") {
    _ = account.hash_env_password("ADMIN_PASSWORD", account.PasswordRules {})
  }
}

fn email_from_settings() -> Email? {
  text = try settings.text("ADMIN_EMAIL")
  if Email.of(copy Str(text)) is some(address) and account.is_email(address) { return address }
  fail settings.invalid("ADMIN_EMAIL", "it has to be an email address")
}

// Does what the admin's settings call for at each start. A failure stops the start.
pub fn apply_settings() {
  // This is read first, so that an admin whom another copy adds meanwhile isn't asked to outrank
  // themselves.
  highest_role = members_sql.list().items.map(member => member.role).max()
  email = email_from_settings() else {
    if highest_role is none { warn_of_no_accounts() }
    return
  }

  match members_sql.by_name(email) {
    some(member) if is_working_admin(member) => {}
    some(_) => warn_of_other_account()
    none if settings.has("ADMIN_PASSWORD") => {
      add_from_settings(above: highest_role)

      // Once there are accounts, the library only warns if it can't add one.
      if members_sql.by_name(email) is none {
        fail settings.invalid("ADMIN_EMAIL", "its account couldn't be added")
      }
    }
    none =>
      fail settings.invalid("ADMIN_PASSWORD", "it isn't set, and ADMIN_EMAIL has no account yet")
  }
}

// A new admin outranks every earlier one, since only a higher role can disable one who has left.
// The library reads the two settings itself, so that this code never sees the password.
fn add_from_settings(above: Int?) {
  role = if above is some(taken) { taken + 1 } else { access.admin_role }
  members.add_admin_from_env("ADMIN_EMAIL", "ADMIN_PASSWORD", access.accounts, role)
}

fn warn_of_no_accounts() {
  Log.line("app: there are no accounts. To add an admin, set ADMIN_EMAIL and ADMIN_PASSWORD")
}

fn warn_of_other_account() {
  Log.line(
    "app: WARNING: no working admin has the admin's name. A member has it or once had it, so it isn't added again. To add an admin, give a new name"
  )
}

fn is_working_admin(member: Member) -> Bool {
  member.role >= access.admin_role and not member.disabled
}

// The admin who was added last, whom nobody can disable. Earlier builds gave all admins one role,
// so a tie goes to the last to join.
pub fn newest() -> Member {
  claim if succeeds { result.role >= access.admin_role and not result.disabled }

  admins = members_sql.list().items.filter(is_working_admin)
  highest = admins.map(admin => admin.role).max()
  admins.last_where(admin => admin.role == highest) else panic("there's always an admin")
}
