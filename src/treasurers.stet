// Treasurers' accounts. An admin invites each one, who then chooses a password by a mailed code.
import json { Json }
import server/account
import server/db { Tx }
import server/http { Anyone, NoLimit, Request, Response }
import server/mail
import server/members { Member }
import server/members_sql
import server/password_reset
import server/verbs { Verbs }
import ./access { Admin, Treasurer, accounts }
import ./fields { Email }
import ./mailer { Mailer }

pub fn add_routes(edit router: http.Router<Text>) {
  router.read("GET /treasurers", list)
  router.change("POST /treasurers", invite)
  router.change("POST /treasurers/:id/disable", disable)
  router.change("POST /treasurers/:id/enable", enable)
  router.write("POST /logout", log_out)

  // The library limits the attempts at these three itself.
  router.write("POST /password/forgot", request_code)
  router.with(members.slow, group => {
    group.write("POST /login", log_in)
    group.write("POST /password", choose_password)
  })
}

pub data Account is Json {
  id: Text,
  email: Text,
  is_admin: Bool,
  is_invited: Bool,
  is_disabled: Bool,
}

data Accounts is Json { items: List<Account> }

fn Account.of(member: Member) -> Account {
  Account {
    id: member.id,
    email: member.name,
    is_admin: member.role >= access.admin_role,
    is_invited: member.invited,
    is_disabled: member.disabled,
  }
}

fn list(_: Treasurer) -> Accounts { Accounts { items: members_sql.list().items.map(Account.of) } }

data Invitation is Json { email: Email }

fn invite(admin: Admin, edit tx: Tx, invitation: Invitation) {
  _ = password_reset.invite(edit tx, invitation.email, members.as_staff(admin), accounts)
}

// For someone who has left. They're signed out and can't sign in, and their payees stay.
fn disable(admin: Admin, edit tx: Tx, id: Str) {
  members.disable(edit tx, id, members.as_staff(admin), accounts)
}

fn enable(admin: Admin, edit tx: Tx, id: Str) {
  members.enable(edit tx, id, members.as_staff(admin), accounts)
}

fn log_in(_: Anyone<NoLimit>, request: Request) -> Response {
  members.log_in(request, members.login_in(request, "email"), accounts, (_, member) => {
    http.json(200, json.encode(Account.of(member)))
  })
}

fn log_out(treasurer: Treasurer, request: Request) -> Response {
  members.log_out(request, treasurer, accounts)
}

// The reply is the same whether or not the address has an account.
fn request_code(_: Anyone<NoLimit>, request: Request) -> Response {
  password_reset.request_code(request, account.text_in(request, "email"), accounts)
  http.empty(202)
}

fn choose_password(_: Anyone<NoLimit>, request: Request) -> Response {
  (code, password) = (account.text_in(request, "code"), account.password_in(request))
  password_reset.finish(request, code, password, accounts, (_, _) => http.empty(204))
}

// Mails the codes for invitations and forgotten passwords, until the server stops.
pub fn send_codes(outgoing: Mailer) {
  with mail.Transport = outgoing.relay {
    password_reset.mail_codes(
      outgoing.sender.as_str(),
      accounts,
      code => code_text(code, "an hour"),
      invitation_text: code => code_text(code, "a week"),
      invitation_subject: "You're invited to be a treasurer",
    )
  }
}

fn code_text(code: Str, limit: Str) -> Text {
  """
    {code}

    To choose your password, send it with that code to POST /password within {limit}.
    If you didn't expect this email, ignore it.
    """
}
