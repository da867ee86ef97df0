import json
import server/scenarios { Reply, TestClient, anonymous, as_user }
import ./main { with_server }

with scenarios

fn try_login(name: Str, password: Str) -> Reply {
  body = json.object().put("email", "{name}@example.com").put("password", password).finish()
  anonymous().post("/login", body)
}

pub fn logged_in(name: Str) -> TestClient {
  as_user(name).with_login(try_login(name, "the password of {name}"))
}

test "a treasurer signs in with their password, and signs out" {
  with_server(() => {
    expect try_login("admin", "a wrong password").status() == 401
    expect try_login("nobody", "the password of admin").status() == 401

    admin = logged_in("admin")
    expect admin.post("/logout", "").status() == 204
    expect admin.post("/logout", "").status() == 401
  })
}
