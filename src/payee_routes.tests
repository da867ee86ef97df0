import server/scenarios { Reply, TestClient, day, kill, move_clock, start }
import ./holidays { put_holiday }
import ./main { with_server }
import ./payments { pay }
import ./replies { is_bad_field }
import ./treasurers { id_of, logged_in }

with scenarios

pub fn bank(account_number: ach.AccountNumber) -> BankDetails {
  BankDetails { routing_number: "021000021", account_number, account_type: :checking }
}

// Unlike `bank`, this can have numbers that aren't valid.
pub fn bank_body(routing_number: Str, account_number: Str, account_type: Str = "checking") -> Text {
  json.object()
    .put("routing_number", routing_number)
    .put("account_number", account_number)
    .put("account_type", account_type)
    .finish()
}

pub fn payee_body(
  name: Str = "acme",
  email: Str = "acme@payee.example",
  bank: Str = bank_body("021000021", "1111"),
) -> Text {
  `{"name":` + json.encode(name) + `,"email":` + json.encode(email) + `,"bank":` + bank + "}"
}

pub fn add_payee(treasurer: TestClient, name: Str = "acme") -> Int {
  treasurer.post("/payees", payee_body(name, "{name}@payee.example")).int_at("id")
}

// Adds a payee on Monday 2027-02-22, so that a test entry on that day has had its wait.
pub fn add_payee_last_week(treasurer: TestClient, name: Str = "acme") -> Int {
  move_clock(day * -7)
  id = add_payee(treasurer, name)
  move_clock(day * 7)
  id
}

pub fn send_test(treasurer: TestClient, id: Int, sent_on: Str, version: Int = 1) -> Reply {
  body = json.object().put("details_version", version).put("sent_on", sent_on).finish()
  treasurer.put("/payees/{id}/test-entry", body)
}

pub fn add_live_payee(treasurer: TestClient, name: Str = "acme") -> Int {
  id = add_payee_last_week(treasurer, name)
  expect send_test(treasurer, id, "2027-02-22").text_at("state") == "live"
  id
}

pub fn return_test(treasurer: TestClient, id: Int, code: Str = "R03", version: Int = 1) -> Reply {
  body = json.object().put("details_version", version).put("code", code).finish()
  treasurer.post("/payees/{id}/return", body)
}

pub fn return_trace(treasurer: TestClient, trace_number: Str, code: Str = "R03") -> Reply {
  treasurer.post(
    "/returns",
    json.object().put("trace_number", trace_number).put("code", code).finish(),
  )
}

pub fn put_bank(treasurer: TestClient, id: Int, details: BankDetails) -> Reply {
  treasurer.put("/payees/{id}/bank", json.encode(details))
}

pub fn state_of(treasurer: TestClient, id: Int) -> Text {
  treasurer.get("/payees/{id}").text_at("state")
}

test "a new payee awaits its test entry, and outlasts a restart" {
  with_server(() => {
    admin = logged_in("admin")
    added = admin.post("/payees", payee_body())
    expect added.status() == 201 and added.text_at("state") == "prenote"
    expect added.json_at("bank") == json.encode(bank("1111"))
    expect added.text_at("added_by") == id_of("admin")

    kill()
    start([])
    expect admin.get("/payees/{added.int_at("id")}").body == added.body
    expect admin.get("/payees/99").status() == 404
  })
}

test "a payee with a bad field isn't added" {
  with_server(() => {
    admin = logged_in("admin")
    mistakes = [
      (`"acme"`, `" "`, "name"),
      ("@payee.example", `@payee.example\r\nBcc: x@y.example`, "email"),
      ("021000021", "021000022", "bank.routing_number"),
      ("1111", "11 11", "bank.account_number"),
      ("checking", "loan", "bank.account_type"),
    ]

    for (right, wrong, field) in mistakes {
      expect is_bad_field(admin.post("/payees", payee_body().replace(right, wrong)), field)
    }

    expect admin.get("/payees").int_at("items.size") == 0
  })
}

test "payees are listed by state, a page at a time" {
  with_server(() => {
    admin = logged_in("admin")
    for name in ["acme", "bolt", "crux"] { _ = add_payee(admin, name) }
    first = admin.get("/payees?state=prenote&limit=2")
    expect first.int_at("items.size") == 2
    expect admin.get("/payees?after={first.text_at("next")}").text_at("items.0.name") == "crux"
    expect admin.get("/payees?state=live").int_at("items.size") == 0
  })
}

test "a payee's name and address can be corrected, but its state can't be set" {
  with_server(() => {
    admin = logged_in("admin")
    path = "/payees/{add_payee(admin)}"
    expect admin.patch(path, `{"email":"ap@payee.example"}`).text_at("name") == "acme"
    expect admin.patch(path, `{"name":"Acme Ltd"}`).text_at("email") == "ap@payee.example"
    expect admin.patch(path, `{"state":"live"}`).status() == 400
    expect admin.get(path).text_at("name") == "Acme Ltd"
  })
}

test "a retry doesn't add a payee twice, even if a reply is lost" {
  with_server(() => {
    admin = logged_in("admin").with_header("idempotency-key", "k")
    _ = simulate(only: [:lost_reply], () => admin.post("/payees", payee_body()))
    expect admin.post("/payees", payee_body()).status() == 201
    expect admin.get("/payees").int_at("items.size") == 1
  })
}

test "bank details that no account could have are refused" {
  with_server(() => {
    admin = logged_in("admin")
    path = "/payees/{add_payee(admin)}/bank"
    impossible = [
      (bank_body("000000000", "1111"), "routing_number"),
      (bank_body("021000021", "-"), "account_number"),
      (bank_body("021000021", "---"), "account_number"),
    ]

    for (bank, field) in impossible {
      expect is_bad_field(admin.post("/payees", payee_body(bank: bank)), "bank.{field}")
      expect is_bad_field(admin.put(path, bank), field)
    }

    for bank in [bank_body("021000021", "0"), bank_body("021000021", "99-7")] {
      expect admin.post("/payees", payee_body(bank: bank)).status() == 201
      expect admin.put(path, bank).status() == 200
    }
  })
}

fn name_body(name: Str) -> Text { json.object().put("name", name).finish() }

test "a name with a line feed or a tab is refused" {
  with_server(() => {
    admin = logged_in("admin")
    path = "/payees/{add_payee(admin)}"
    for name in ["Acme\nLtd", "Acme\tLtd"] {
      expect is_bad_field(admin.post("/payees", payee_body(name)), "name")
      expect is_bad_field(admin.patch(path, name_body(name)), "name")
    }

    expect admin.post("/payees", payee_body("José & Søn")).text_at("name") == "José & Søn"
    expect admin.patch(path, name_body("José & Søn")).text_at("name") == "José & Søn"
  })
}

// The control characters, and the separators of lines and paragraphs.
pub fn line_breakers() -> List<Char> {
  codes = List.filled_by(0x20, n => n) + List.filled_by(0x21, n => 0x7f + n) + [0x2028, 0x2029]
  codes.map(char_of)
}

fn char_of(code: Int) -> Char { Char.of(u32(code)) else panic("it's a character") }

test "wherever a name is entered, just control characters and line separators are refused" {
  set_time_limit(2m)
  (before, after) = each(("", "Acme"), ("Acme", "Ltd"), ("Acme", ""))
  with_server(() => {
    admin = logged_in("admin")
    path = "/payees/{add_payee(admin)}"
    for code in List.filled_by(0xb0, n => n) + List.filled_by(0x30, n => 0x2000 + n) {
      name = "{before}{char_of(code)}{after}"
      replies = [
        admin.post("/payees", payee_body(name)),
        admin.patch(path, name_body(name)),
        put_holiday(admin, "2027-05-31", name),
      ]

      for reply in replies {
        if line_breakers().has(char_of(code)) {
          expect is_bad_field(reply, "name")
        } else {
          expect reply.status() < 300
        }
      }
    }
  })
}

test "wherever bank details are entered, they need a bank, and a digit or a letter in the account" {
  (routing_number, is_bank) = each(("000000000", false), ("000000518", true), ("021000021", true))
  with_server(() => {
    admin = logged_in("admin")
    path = "/payees/{add_payee(admin)}/bank"
    for size in 1..=17 {
      hyphens = "-".repeat(size - 1)
      for mark in ["-", "0", "x"] {
        for account_number in ["{mark}{hyphens}", "{hyphens}{mark}"] {
          bank = bank_body(routing_number, account_number)
          for reply in [admin.post("/payees", payee_body(bank: bank)), admin.put(path, bank)] {
            expect if is_bank and mark != "-" {
              reply.status() < 300
            } else {
              reply.status() == 400
            }
          }
        }
      }
    }
  })
}

test "names and references have 1 to 200 characters, and only a reference may have a line feed" {
  (text, is_name, is_reference) = each(
    ("é".repeat(200), true, true),
    ("é".repeat(201), false, false),
    ("\u{200b}", false, false),
    ("a\nb", false, true),
  )

  with_server(() => {
    admin = logged_in("admin")
    id = add_payee(admin)
    named = [
      (admin.post("/payees", payee_body(text)), 201),
      (admin.patch("/payees/{id}", name_body(text)), 200),
      (put_holiday(admin, "2027-05-31", text), 204),
    ]

    for (reply, accepted) in named {
      expect if is_name { reply.status() == accepted } else { is_bad_field(reply, "name") }
    }

    paid = pay(id, reference: text)
    expect if is_reference { paid.status() == 200 } else { is_bad_field(paid, "reference") }
  })
}
