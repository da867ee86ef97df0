// Scenes of payees' waits. They begin on Monday 2027-03-01, when it's 04:00 in New York.
import tasks
import server/db { Db }
import server/scenarios {
  becomes_true, checkpoint, consistently, day, kill, move_clock, start, wait,
}
import server/test_db
import ./holidays { put_holiday }
import ./main { jump_to, with_server }
import ./payee_routes {
  add_live_payee, add_payee, add_payee_last_week, bank, put_bank, return_test, send_test, state_of,
}
import ./payments { pay }
import ./replies { is_conflict }
import ./treasurers { logged_in }

with scenarios

test "a payee goes live as its third banking day ends in New York" {
  with_server(() => {
    admin = logged_in("admin")
    id = add_payee(admin)
    waiting = send_test(admin, id, "2027-03-01")
    expect waiting.text_at("state") == "waiting"
    expect waiting.text_at("last_banking_day") == "2027-03-04"

    jump_to("2027-03-04T23:59:45-05:00")
    expect consistently(10s, () => state_of(admin, id) == "waiting")
    expect becomes_true(5s, () => state_of(admin, id) == "live")
  })
}

test "a wait skips a weekend and a holiday, and follows the clocks' change" {
  with_server(() => {
    admin = logged_in("admin")
    id = add_payee(admin)
    _ = put_holiday(admin, "2027-03-15")
    jump_to("2027-03-11T12:00:00-05:00")
    expect send_test(admin, id, "2027-03-11").text_at("last_banking_day") == "2027-03-17"

    jump_to("2027-03-17T23:59:50-04:00")
    expect state_of(admin, id) == "waiting"
    expect becomes_true(10s, () => state_of(admin, id) == "live")
  })
}

test "a wait that ended while the server was off ends when it starts" {
  with_server(() => {
    admin = logged_in("admin")
    (tested, untested) = (add_payee(admin), add_payee(admin))
    _ = send_test(admin, tested, "2027-03-01")
    kill()
    wait(day * 10)
    start([])
    expect becomes_true(5s, () => state_of(admin, tested) == "live")
    expect state_of(admin, untested) == "prenote"
  })
}

test "a test entry's date is a day in the bank's zone that has come" {
  with_server(() => {
    admin = logged_in("admin")
    id = add_payee_last_week(admin)
    jump_to("2027-03-02T01:00:00Z")
    expect is_conflict(send_test(admin, id, "2027-03-02"), "sent_in_future")
    expect send_test(admin, 99, "2027-03-01").status() == 404
    expect send_test(admin, id, "2027-02-22").text_at("state") == "live"
    expect send_test(admin, id, "2027-03-01").text_at("state") == "waiting"
  })
}

test "a test entry can't be dated before its payee was added, even by a correction" {
  with_server(() => {
    jump_to("2027-01-07T12:00:00-05:00")
    admin = logged_in("admin")
    since = checkpoint()
    id = add_payee(admin)
    untested = admin.get("/payees/{id}")
    for sent_on in ["2026-01-07", "0001-01-01", "2027-01-06"] {
      refused = send_test(admin, id, sent_on)
      expect is_conflict(refused, "sent_too_early")
        and refused.contains("before the bank details were entered")
      expect admin.get("/payees/{id}").body == untested.body
      expect pay(id).body == `{"approved":false,"payee_state":"prenote"}`
    }

    waiting = send_test(admin, id, "2027-01-07")
    expect waiting.text_at("state") == "waiting"
    expect waiting.text_at("last_banking_day") == "2027-01-12"
    expect is_conflict(send_test(admin, id, "2026-12-07"), "sent_too_early")
    expect admin.get("/payees/{id}").body == waiting.body

    wait(5s)
    expect since.outgoing_calls("MAIL").is_empty()
  })
}

test "a new name or address, or the same details again, doesn't move the earliest date" {
  with_server(() => {
    jump_to("2027-01-04T12:00:00-05:00")
    id = add_payee(logged_in("admin"))
    jump_to("2027-01-08T12:00:00-05:00")
    admin = logged_in("admin")
    expect admin.patch("/payees/{id}", `{"name":"Acme Ltd","email":"ap@acme.example"}`).status()
      == 200
    expect put_bank(admin, id, bank("1111")).status() == 200

    expect is_conflict(send_test(admin, id, "2027-01-03"), "sent_too_early")
    live = send_test(admin, id, "2027-01-04")
    expect live.text_at("state") == "live" and live.text_at("last_banking_day") == "2027-01-07"
  })
}

test "the day on which a payee was added is a day in the bank's zone" {
  with_server(() => {
    jump_to("2027-01-07T23:30:00-05:00")
    admin = logged_in("admin")
    before_midnight = add_payee(admin)
    jump_to("2027-01-08T00:30:00-05:00")
    after_midnight = add_payee(admin)

    jump_to("2027-01-08T12:00:00-05:00")
    expect send_test(admin, before_midnight, "2027-01-07").text_at("state") == "waiting"
    expect is_conflict(send_test(admin, after_midnight, "2027-01-07"), "sent_too_early")
  })
}

test "details_changed and needs_details come before sent_too_early among a test entry's refusals" {
  with_server(() => {
    admin = logged_in("admin")
    id = add_payee(admin)
    expect is_conflict(send_test(admin, id, "2026-03-01", version: 2), "details_changed")
    _ = return_test(admin, id)
    expect is_conflict(send_test(admin, id, "2026-03-01"), "needs_details")
  })
}

test "the number of days and the zone are settings, and a wait keeps its number" {
  with_server(() => {
    admin = logged_in("admin")
    (earlier, later) = (add_payee(admin), add_payee(admin))
    _ = send_test(admin, earlier, "2027-03-01")
    kill()
    start(["BANKING_DAYS=1", "BANK_TIME_ZONE=Asia/Tokyo"])
    _ = send_test(admin, later, "2027-03-01")

    jump_to("2027-03-02T23:59:50+09:00")
    expect state_of(admin, later) == "waiting"
    expect becomes_true(10s, () => state_of(admin, later) == "live")
    expect state_of(admin, earlier) == "waiting"
  })
}

test "a timer that's wrong doesn't make a payee live early" {
  with_server(() => {
    admin = logged_in("admin")
    id = add_payee(admin)
    _ = send_test(admin, id, "2027-03-01")
    kill()
    start(["BANK_TIME_ZONE=Pacific/Honolulu"])  // The timer is still set for New York's midnight.

    jump_to("2027-03-04T23:59:50-10:00")
    expect state_of(admin, id) == "waiting"
    expect becomes_true(10s, () => state_of(admin, id) == "live")
  })
}

test "a change to any of a live payee's bank details sends it through the test again" {
  with_server(() => {
    admin = logged_in("admin")
    changes = [
      bank("2222"),
      BankDetails { ..bank("1111"), routing_number: "011401533" },
      BankDetails { ..bank("1111"), account_type: :savings },
    ]

    for details in changes {
      id = add_live_payee(admin)
      expect put_bank(admin, id, bank("1111")).text_at("state") == "live"
      expect put_bank(admin, id, details).text_at("state") == "prenote"
      expect is_conflict(send_test(admin, id, "2027-03-01"), "details_changed")
      expect is_conflict(send_test(admin, id, "2027-02-22", version: 2), "sent_too_early")
      expect send_test(admin, id, "2027-03-01", version: 2).text_at("state") == "waiting"
    }

    jump_to("2027-03-05T00:00:00-05:00")
    expect admin.get("/payees?state=live").int_at("items.size") == 3
  })
}

test "a returned payee doesn't go live until new details pass a new test" {
  with_server(() => {
    admin = logged_in("admin")
    id = add_payee(admin)
    _ = send_test(admin, id, "2027-03-01")
    expect return_test(admin, id, "closed").status() == 400
    expect return_test(admin, id, "R02").text_at("return_reason") == "The account is closed"
    expect is_conflict(return_test(admin, id, "R02"), "needs_details")

    jump_to("2027-03-08T12:00:00Z")
    expect state_of(admin, id) == "needs_details"
    expect is_conflict(send_test(admin, id, "2027-03-08"), "needs_details")
    expect put_bank(admin, id, bank("2222")).int_at("details_version") == 2
    _ = send_test(admin, id, "2027-03-08", version: 2)
    expect is_conflict(return_test(admin, id, version: 1), "details_changed")

    jump_to("2027-03-12T00:00:00-05:00")
    expect state_of(admin, id) == "live"
  })
}

test "details that change while a test entry is being recorded stay untested" {
  with_server(() => {
    admin = logged_in("admin")
    id = add_payee_last_week(admin)
    simulate(only: [], () => {
      _ = tasks.all(
        () => send_test(admin, id, "2027-02-22"),
        () => put_bank(admin, id, bank("2222")),
      )
    })

    payee = admin.get("/payees/{id}")
    expect payee.text_at("state") == "prenote" and payee.text_at("bank.account_number") == "2222"
  })
}

test "the timer doesn't undo a return, new details or a holiday that comes as the wait ends" {
  state = each("needs_details", "prenote", "waiting")
  with_server(() => {
    admin = logged_in("admin")
    id = add_payee(admin)
    _ = send_test(admin, id, "2027-03-01")
    jump_to("2027-03-04T23:59:00-05:00")
    (_, reply) = simulate(
      only: [],
      () => tasks.all(
        () => move_clock(1m),
        () => match state {
          "needs_details" => return_test(admin, id)
          "prenote" => put_bank(admin, id, bank("2222"))
          else => put_holiday(admin, "2027-03-04")
        },
      ),
    )

    wait(2s)
    expect reply.status() < 300 and state_of(admin, id) == state
  })
}

test "the database itself refuses new details for a payee that stays live" {
  with_server(() => {
    id = add_live_payee(logged_in("admin"))
    with Db = test_db.of_scene() {
      expect db.execute(
        "update {Payees.rows()} set account_number = '2222' where id = {id}"
      ) fails error.Error { status: 500, .. }
    }

    expect test_db.rows("select account_number from payee") == [[some("1111")]]
  })
}
