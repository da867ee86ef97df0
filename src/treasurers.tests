import json
import server/scenarios {
  Reply, TestClient, anonymous, as_user, becomes_true, checkpoint, last_as_reply,
}
import ./main { with_server }
import ./replies { is_bad_field }

with scenarios

pub fn try_login(name: Str, password: Str) -> Reply {
  body = json.object().put("email", "{name}@example.com").put("password", password).finish()
  anonymous().post("/login", body)
}

pub fn logged_in(name: Str) -> TestClient {
  as_user(name).with_login(try_login(name, "the password of {name}"))
}

pub fn address_of(name: Str) -> Text { json.object().put("email", "{name}@example.com").finish() }

// Takes a step that has a code mailed to this person, and returns the code.
fn mailed_code(name: Str, step: fn()) -> Text {
  since = checkpoint()
  step()
  expect becomes_true(20s, () => not since.outgoing_calls("MAIL {name}@example.com").is_empty())
  last_as_reply(since.outgoing_calls("MAIL {name}@example.com")).body.lines()[0]
}

fn set_password(code: Str, password: Str) -> Reply {
  anonymous().post("/password", json.object().put("code", code).put("password", password).finish())
}

pub fn invited(name: Str) -> TestClient {
  code = mailed_code(name, () => {
    expect logged_in("admin").post("/treasurers", address_of(name)).status() == 204
  })

  expect set_password(code, "the password of {name}").status() == 204
  logged_in(name)
}

pub fn id_of(name: Str) -> Text { try_login(name, "the password of {name}").text_at("id") }

pub fn accounts_listed(treasurer: TestClient) -> List<Account> {
  json.decode<Accounts>(treasurer.get("/treasurers").body).items
}

pub fn set_disabled(admin: TestClient, name: Str, is_disabled: Bool = true) {
  listed = accounts_listed(admin)
  found =
    listed.first_where(it => it.email == "{name}@example.com") else panic("nobody has that name")
  action = if is_disabled { "disable" } else { "enable" }
  expect admin.post("/treasurers/{found.id}/{action}", "").status() == 204
}

test "a treasurer signs in with their password, and signs out" {
  with_server(() => {
    expect try_login("admin", "a wrong password").status() == 401
    expect try_login("nobody", "the password of admin").status() == 401

    admin = logged_in("admin")
    expect admin.post("/logout", "").status() == 204
    expect admin.post("/logout", "").status() == 401
  })
}

test "only an admin invites and disables treasurers" {
  with_server(() => {
    (admin, ann) = (logged_in("admin"), invited("ann"))
    id = id_of("ann")
    expect ann.get("/treasurers").text_at("items.1.email") == "ann@example.com"
    expect ann.post("/treasurers", address_of("bo")).status() == 403
    expect ann.post("/treasurers/{id_of("admin")}/disable", "").status() == 403

    expect admin.post("/treasurers/{id}/disable", "").status() == 204
    expect ann.get("/holidays").status() == 401
    expect try_login("ann", "the password of ann").status() == 403

    expect admin.post("/treasurers/{id}/enable", "").status() == 204
    expect logged_in("ann").get("/holidays").status() == 200
  })
}

test "a forgotten password is replaced by a mailed code, which works once" {
  with_server(() => {
    admin = logged_in("admin")
    code = mailed_code("admin", () => {
      expect anonymous().post("/password/forgot", address_of("admin")).status() == 202
    })

    expect set_password(code, "a new password").status() == 204
    expect set_password(code, "a thief's password").status() == 403
    expect admin.get("/holidays").status() == 401
    expect try_login("admin", "a new password").status() == 200
  })
}

test "an address that can't be mailed isn't invited" {
  with_server(() => {
    expect is_bad_field(logged_in("admin").post("/treasurers", address_of("a%b")), "email")
    expect accounts_listed(logged_in("admin")).size == 1
  })
}
