import json
import server/scenarios { TestClient, anonymous, becomes_true, checkpoint, kill, start }
import ./main { with_server, with_stopped_server }
import ./payee_routes { add_payee }
import ./treasurers {
  accounts_listed, address_of, id_of, invited, logged_in, set_disabled, try_login,
}

with scenarios

// Restarts the server with a new name in ADMIN_EMAIL, and signs in as that admin.
pub fn new_admin(name: Str) -> TestClient {
  kill()
  start(["ADMIN_EMAIL={name}@example.com", "ADMIN_PASSWORD=the password of {name}"])
  logged_in(name)
}

test "an admin who has left is disabled by the next one" {
  with_server(() => {
    (leaver, id) = (logged_in("admin"), id_of("admin"))
    expect new_admin("bo").post("/treasurers/{id}/disable", "").status() == 204
    expect leaver.get("/payees").status() == 401
    expect try_login("admin", "the password of admin").status() == 403

    // A copy that still has the old settings doesn't bring them back.
    kill()
    start(["ADMIN_EMAIL=admin@example.com", "ADMIN_PASSWORD=the password of admin"])
    expect try_login("admin", "the password of admin").status() == 403
  })
}

test "the newest admin can shut out every other account, and nobody can shut them out" {
  successors = each(0..=3)
  is_shut_out_at_once = each(false, true)
  with_server(() => {
    var names: List<Text> = ["admin", "ann"], newest: Text = "admin"
    _ = invited("ann")
    for n in 0..successors {
      newest = "admin{n}"
      admin = new_admin(newest)
      if is_shut_out_at_once {
        shut_out(admin, names)
        names.clear()
      }

      names.push(newest)
    }

    for name in names {
      expect logged_in(name).post("/treasurers/{id_of(newest)}/disable", "").status() == 403
    }

    shut_out(logged_in(newest), names.filter(name => name != newest))
    listed = accounts_listed(logged_in(newest))
    expect listed.filter(it => not it.is_disabled).map(it => it.email) == ["{newest}@example.com"]
  })
}

// Disables these people, and checks that their sessions and passwords no longer work.
fn shut_out(admin: TestClient, names: [Text]) {
  for name in names {
    leaver = logged_in(name)
    expect admin.post("/treasurers/{id_of(name)}/disable", "").status() == 204
    expect leaver.get("/payees").status() == 401
    expect try_login(name, "the password of {name}").status() == 403
  }
}

// `refuses` has what the server logged.
type Start = serves | warns | refuses(Text)

// Restarts the server with these admin settings. An empty one counts as missing. If they're
// refused, it's started with neither.
fn restart(email: Str, password: Str) -> Start {
  kill()
  since = checkpoint()
  start(["ADMIN_EMAIL={email}", "ADMIN_PASSWORD={password}"])

  // An empty database's migrations outlast `start`.
  expect becomes_true(1m, () => {
    not since.exit_codes().is_empty() or anonymous().get("/healthz").end is :status(200)
  })

  logged = since.log_lines().join("\n")
  if not since.exit_codes().is_empty() {
    expect since.exit_codes() == [2]
    start(["ADMIN_EMAIL=", "ADMIN_PASSWORD="])
    return :refuses(logged)
  }

  if logged.lower_ascii().contains("admin") and logged.contains("WARNING") {
    :warns
  } else {
    :serves
  }
}

test "a restart warns about the admin only if the settings name someone else's account" {
  with_server(() => {
    _ = invited("bob")
    expect restart("admin@example.com", "the password of admin") is :serves
    expect restart("ADMIN@example.com", "the password of admin") is :serves
    expect restart("", "") is :serves
    expect restart("bob@example.com", "the password of admin") is :warns

    for _ in 0..2 {
      expect restart("cy@example.com", "the password of cy") is :serves
    }

    expect accounts_listed(logged_in("admin")).map(it => it.is_admin) == [true, false, true]
    set_disabled(logged_in("cy"), "admin")
  })
}

test "a bad admin setting stops the start, even once there are accounts" {
  (email, password, at_fault) = each(
    ("cy", "the password of cy", "ADMIN_EMAIL"),
    ("a%b@example.com", "the password of cy", "ADMIN_EMAIL"),
    ("admin@example.com", "short", "ADMIN_PASSWORD"),
    ("cy@example.com", "", "ADMIN_PASSWORD"),
  )

  with_server(() => {
    expect restart(email, password) is :refuses(logged) and logged.contains(at_fault)
    expect accounts_listed(logged_in("admin")).size == 1
  })
}

test "with no accounts and no admin settings the server starts, and a later start adds the admin" {
  with_stopped_server(migration_count: 0, rows: [], () => {
    since = checkpoint()
    expect restart("", "") is :serves
    expect since.log_lines().any(line => line.contains("there are no accounts"))
    expect try_login("ann", "the password of ann").status() == 401
    expect restart("ann@example.com", "password") is :refuses(logged)
      and logged.contains("ADMIN_PASSWORD")
    expect restart("ann@example.com", "the password of ann") is :serves
    expect try_login("ann", "the password of ann").status() == 200
  })
}

// What an ADMIN_EMAIL can be.
type Named = nobody | working_admin | other_account | newcomer | malformed

test "the start refuses, warns or adds an admin just as the two settings and the accounts call for" {
  set_time_limit(5m)
  (email, named) = each(
    ("", Named.nobody),
    ("cy@example.com", Named.working_admin),
    ("Admin@Example.com", Named.working_admin),
    ("gone@example.com", Named.other_account),
    ("BOB@example.com", Named.other_account),
    ("asked@example.com", Named.other_account),
    ("dee@example.com", Named.newcomer),
    ("dee", Named.malformed),
    ("dee@example", Named.malformed),
    (" dee@example.com", Named.malformed),
    ("dee!x@example.com", Named.malformed),
  )

  (password, is_malformed) = each(
    ("", false),
    ("the password of dee", false),
    ("short", true),
    ("the password\nof dee", true),
  )

  with_server(() => {
    _ = invited("bob")
    expect logged_in("admin").post("/treasurers", address_of("asked")).status() == 204
    _ = new_admin("gone")
    set_disabled(new_admin("cy"), "gone")
    before = accounts_listed(logged_in("admin"))

    result = restart(email, password)
    if named is :malformed {
      expect result is :refuses(logged) and logged.contains("ADMIN_EMAIL")
    } else if is_malformed or (named is :newcomer and password == "") {
      expect result is :refuses(logged) and logged.contains("ADMIN_PASSWORD")
    } else {
      expect result == if named is :other_account { Start.warns } else { Start.serves }
    }

    if named is :newcomer and result is :serves {
      expect accounts_listed(logged_in("admin"))[..before.size] == before
      set_disabled(logged_in("dee"), "cy")
    } else {
      expect accounts_listed(logged_in("admin")) == before
    }
  })
}

test "an address that's refused for a payee is refused for a treasurer and for an admin" {
  set_time_limit(5m)
  pattern = each("a_b@example.com", "_b@example.com", "a@exam_ple.com")
  with_server(() => {
    admin = logged_in("admin")
    path = "/payees/{add_payee(admin)}"
    for char in " !\"#$%&'()*+,-./:;<=>?@[\\]^_`\{|}~é\u{2028}".chars {
      address = pattern.replace("_", "{char}")
      body = json.object().put("email", address).finish()
      if admin.patch(path, body).status() == 200 { continue }
      expect admin.post("/treasurers", body).status() == 400
      expect restart(address, "the password of dee") is :refuses(logged)
        and logged.contains("ADMIN_EMAIL")
    }

    expect accounts_listed(logged_in("admin")).size == 1
  })
}
