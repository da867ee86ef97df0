// Treasurers' accounts. An admin invites each one, who then chooses a password by a mailed code.
import json { Json }
import settings
import server/account
import server/db { Tx }
import server/http { Anyone, NoLimit, Request, Response }
import server/mail
import server/members { Member }
import server/members_sql
import server/password_reset
import server/verbs { Verbs }
import ./access { Admin, Treasurer, accounts }
import ./fields { Email }
import ./mailer { Mailer }

pub fn add_routes(edit router: http.Router<Text>) {
  router.read("GET /treasurers", list)
  router.change("POST /treasurers", invite)
  router.change("POST /treasurers/:id/disable", disable)
  router.change("POST /treasurers/:id/enable", enable)
  router.write("POST /logout", log_out)

  // The library limits the attempts at these three itself.
  router.write("POST /password/forgot", request_code)
  router.with(members.slow, group => {
    group.write("POST /login", log_in)
    group.write("POST /password", choose_password)
  })
}

// Returns ADMIN_EMAIL, and fails if either of the admin's settings is malformed.
pub fn admin_from_settings() -> Email? {
  email = settings.text("ADMIN_EMAIL").map(text => {
    if Email.of(copy Str(text)) is some(address) and account.is_email(address) { return address }
    fail settings.invalid("ADMIN_EMAIL", "it has to be an email address")
  })

  if settings.has("ADMIN_PASSWORD") {
    _ = account.hash_env_password("ADMIN_PASSWORD", account.PasswordRules {})
  }

  email
}

// Adds the admin whom the settings name, if that address is new. They outrank every earlier admin,
// since only a higher role can disable one who has left.
pub fn add_admin(email: Email?) {
  // This is read first, so that an admin whom another copy adds meanwhile isn't asked to outrank
  // themselves.
  highest = members_sql.list().items.map(member => member.role).max()
  role = if highest is some(taken) { taken + 1 } else { access.admin_role }
  if email is some(address) {
    match members_sql.by_name(address) {
      some(member) => if is_working_admin(member) { return }
      none => if not settings.has("ADMIN_PASSWORD") {
        fail settings.invalid("ADMIN_PASSWORD", "it isn't set, and ADMIN_EMAIL has no account yet")
      }
    }
  }

  // This warns if the address is another account's. But once there are accounts, it also only warns
  // if it can't add a new one.
  members.add_admin_from_env("ADMIN_EMAIL", "ADMIN_PASSWORD", accounts, role)
  if email is some(address) and members_sql.by_name(address) is none {
    fail settings.invalid("ADMIN_EMAIL", "its account couldn't be added")
  }
}

fn is_working_admin(member: Member) -> Bool {
  member.role >= access.admin_role and not member.disabled
}

// The admin who was added last, whom nobody can disable. Earlier builds gave all admins one role,
// so a tie goes to the last to join.
pub fn newest_admin() -> Member {
  claim if succeeds { result.role >= access.admin_role and not result.disabled }

  admins = members_sql.list().items.filter(is_working_admin)
  highest = admins.map(admin => admin.role).max()
  admins.last_where(admin => admin.role == highest) else panic("there's always an admin")
}

data Account is Json { id: Text, email: Text, is_admin: Bool, is_invited: Bool, is_disabled: Bool }
data Accounts is Json { items: List<Account> }

fn Account.of(member: Member) -> Account {
  Account {
    id: member.id,
    email: member.name,
    is_admin: member.role >= access.admin_role,
    is_invited: member.invited,
    is_disabled: member.disabled,
  }
}

fn list(_: Treasurer) -> Accounts { Accounts { items: members_sql.list().items.map(Account.of) } }

data Invitation is Json { email: Email }

fn invite(admin: Admin, edit tx: Tx, invitation: Invitation) {
  _ = password_reset.invite(edit tx, invitation.email, members.as_staff(admin), accounts)
}

// For someone who has left. They're signed out and can't sign in, and their payees stay.
fn disable(admin: Admin, edit tx: Tx, id: Str) {
  members.disable(edit tx, id, members.as_staff(admin), accounts)
}

fn enable(admin: Admin, edit tx: Tx, id: Str) {
  members.enable(edit tx, id, members.as_staff(admin), accounts)
}

fn log_in(_: Anyone<NoLimit>, request: Request) -> Response {
  members.log_in(request, members.login_in(request, "email"), accounts, (_, member) => {
    http.json(200, json.encode(Account.of(member)))
  })
}

fn log_out(treasurer: Treasurer, request: Request) -> Response {
  members.log_out(request, treasurer, accounts)
}

// The reply is the same whether or not the address has an account.
fn request_code(_: Anyone<NoLimit>, request: Request) -> Response {
  password_reset.request_code(request, account.text_in(request, "email"), accounts)
  http.empty(202)
}

fn choose_password(_: Anyone<NoLimit>, request: Request) -> Response {
  (code, password) = (account.text_in(request, "code"), account.password_in(request))
  password_reset.finish(request, code, password, accounts, (_, _) => http.empty(204))
}

// Mails the codes for invitations and forgotten passwords, until the server stops.
pub fn send_codes(outgoing: Mailer) {
  with mail.Transport = outgoing.relay {
    password_reset.mail_codes(
      outgoing.sender.as_str(),
      accounts,
      code => code_text(code, "an hour"),
      invitation_text: code => code_text(code, "a week"),
      invitation_subject: "You're invited to be a treasurer",
    )
  }
}

fn code_text(code: Str, limit: Str) -> Text {
  """
    {code}

    To choose your password, send it with that code to POST /password within {limit}.
    If you didn't expect this email, ignore it.
    """
}
