import server/access_test { Customer }
import server/scenarios { TestClient, anonymous }
import server/test_db
import server/two_worlds
import ./ach { BankDetails }
import ./batch_routes { cancel_batch, file_of, make_batch, reject_batch, send_batch }
import ./holidays { put_holiday }
import ./main { with_server }
import ./payee_routes {
  add_live_payee, add_payee, bank, put_bank, return_test, return_trace, send_test,
}
import ./payments { pay, payables }
import ./treasurers { invited, logged_in }

with scenarios

fn set_up(name: Str) -> Customer {
  (admin, treasurer) = (logged_in("admin"), invited(name))
  _ = put_holiday(treasurer, "2027-05-31", "{name} day")
  _ = pay(add_live_payee(treasurer, name))
  returned = add_payee(treasurer, name)
  _ = return_test(treasurer, returned)
  _ = put_bank(treasurer, returned, bank("2222"))
  entries = treasurer.get("/batches/{make_batch(treasurer).int_at("id")}/entries")
  _ = return_trace(treasurer, entries.text_at("items.0.trace_number"))
  _ = add_payee(treasurer, name)

  Customer {
    people: [treasurer, payables()],
    staff: [admin],
    staff_only: ["POST /treasurers/*"],
    refused: [
      (payables(), "/* except /payments /login /password/* /healthz"),
      (treasurer, "/payments"),
    ],
  }
}

// This finds each route by itself, including any that are added later. Treasurers share everything.
test "each route refuses those whom it isn't for" {
  set_time_limit(5m)
  access_test.run(with_server, set_up, [:shared("/*")], read_rows: test_db.rows)
}

test "a stranger and the payables system can't use batches" {
  with_server(() => {
    admin = logged_in("admin")
    _ = add_payee(admin)
    made = make_batch(admin)
    for outsider in [anonymous(), payables()] {
      replies = [
        make_batch(outsider),
        outsider.get("/batches"),
        outsider.get("/batches/1"),
        outsider.get("/batches/1/entries"),
        file_of(outsider, 1),
        send_batch(outsider, 1, "2027-03-01"),
        cancel_batch(outsider, 1),
        reject_batch(outsider, 1),
        return_trace(outsider, "011401530000001"),
      ]

      expect replies.all(reply => reply.status() == 401)
    }

    expect admin.get("/batches/1").body == made.body
  })
}

test "a stranger and the payables system can't retry emails" {
  with_server(() => {
    for outsider in [anonymous(), payables()] {
      expect outsider.post("/emails/retry", "").status() == 401
    }
  })
}

// `two_worlds` tries the other routes by itself, but can't make up a body for this one.
fn guess_code(outsider: TestClient) {
  expect outsider.post("/password", `{"code":"1","password":"a thief's password"}`).status() == 403
}

test "the payables system can't tell a payee's bank details until they've passed their test" {
  set_time_limit(5m)
  two_worlds.run(with_server, worlds => {
    admin = logged_in("admin")
    id = add_live_payee(admin)
    _ = worlds.secretly_either(
      owner: admin,
      outsiders: [payables(), anonymous()],
      () => put_bank(admin, id, bank("77441188")),
      () => put_bank(admin, id, BankDetails { ..bank("X-9"), routing_number: "011401533" }),
    )

    expect pay(id).text_at("payee_state") == "prenote"
    _ = send_test(admin, id, "2027-03-01", version: 2)
    expect pay(id).text_at("payee_state") == "waiting"
    _ = return_test(admin, id, version: 2)
    expect pay(id).text_at("payee_state") == "needs_details"
    for outsider in [payables(), anonymous()] { guess_code(outsider) }
  })
}

test "a stranger can't tell that there's a payee" {
  set_time_limit(5m)
  two_worlds.run(with_server, worlds => {
    admin = logged_in("admin")
    _ = worlds.secretly(owner: admin, outsiders: [anonymous()], () => {
      _ = pay(add_live_payee(admin))
      admin.get("/payees/1")
    })

    guess_code(anonymous())
  })
}
