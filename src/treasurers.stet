// Treasurers' accounts.
import server/http { Anyone, NoLimit, Request, Response }
import server/members
import server/verbs { Verbs }
import ./access { Treasurer, accounts }

pub fn add_routes(edit router: http.Router<Text>) {
  router.write("POST /logout", log_out)

  // server/members limits the attempts at a password itself.
  router.with(members.slow, group => group.write("POST /login", log_in))
}

pub fn add_first_admin() {
  members.add_admin_from_env("ADMIN_EMAIL", "ADMIN_PASSWORD", accounts, access.admin_role)
}

fn log_in(_: Anyone<NoLimit>, request: Request) -> Response {
  login = members.login_in(request, "email")
  members.log_in(request, login, accounts, (_, member) => member.to_response())
}

fn log_out(treasurer: Treasurer, request: Request) -> Response {
  members.log_out(request, treasurer, accounts)
}
