// Scenes of payees' waits. They begin on Monday 2027-03-01, when it's 04:00 in New York.
import json
import tasks
import server/db { Db }
import server/scenarios {
  anonymous, becomes_true, checkpoint, consistently, day, kill, last_as_reply, move_clock, start,
  wait,
}
import server/test_db
import ./batch_routes { file_of, make_batch }
import ./holidays { put_holiday }
import ./main { jump_to, with_old_database, with_server }
import ./payee_routes {
  add_live_payee, add_payee, add_payee_last_week, bank, put_bank, return_test, send_test, state_of,
}
import ./payments { pay }
import ./replies { is_bad_field, is_conflict }
import ./treasurers { logged_in }

with scenarios

test "a payee goes live as its third banking day ends in New York" {
  with_server(() => {
    admin = logged_in("admin")
    id = add_payee(admin)
    waiting = send_test(admin, id, "2027-03-01")
    expect waiting.text_at("state") == "waiting"
    expect waiting.text_at("last_banking_day") == "2027-03-04"

    jump_to("2027-03-04T23:59:45-05:00")
    expect consistently(10s, () => state_of(admin, id) == "waiting")
    expect becomes_true(5s, () => state_of(admin, id) == "live")
  })
}

test "a wait skips a weekend and a holiday, and follows the clocks' change" {
  with_server(() => {
    admin = logged_in("admin")
    id = add_payee(admin)
    _ = put_holiday(admin, "2027-03-15")
    jump_to("2027-03-11T12:00:00-05:00")
    expect send_test(admin, id, "2027-03-11").text_at("last_banking_day") == "2027-03-17"

    jump_to("2027-03-17T23:59:50-04:00")
    expect state_of(admin, id) == "waiting"
    expect becomes_true(10s, () => state_of(admin, id) == "live")
  })
}

test "a wait that ended while the server was off ends when it starts" {
  with_server(() => {
    admin = logged_in("admin")
    (tested, untested) = (add_payee(admin), add_payee(admin))
    _ = send_test(admin, tested, "2027-03-01")
    kill()
    wait(day * 10)
    start([])
    expect becomes_true(5s, () => state_of(admin, tested) == "live")
    expect state_of(admin, untested) == "prenote"
  })
}

test "a test entry's date is a day in the bank's zone that has come" {
  with_server(() => {
    admin = logged_in("admin")
    id = add_payee_last_week(admin)
    jump_to("2027-03-02T01:00:00Z")
    expect is_conflict(send_test(admin, id, "2027-03-02"), "sent_in_future")
    expect send_test(admin, 99, "2027-03-01").status() == 404
    expect send_test(admin, id, "2027-02-22").text_at("state") == "live"
    expect send_test(admin, id, "2027-03-01").text_at("state") == "waiting"
  })
}

test "a test entry can't be dated before its payee was added, even by a correction" {
  with_server(() => {
    jump_to("2027-01-07T12:00:00-05:00")
    admin = logged_in("admin")
    since = checkpoint()
    id = add_payee(admin)
    untested = admin.get("/payees/{id}")
    for sent_on in ["2026-01-07", "0001-01-01", "2027-01-06"] {
      refused = send_test(admin, id, sent_on)
      expect is_conflict(refused, "sent_too_early")
        and refused.contains("before the bank details were entered")
      expect admin.get("/payees/{id}").body == untested.body
      expect pay(id).body == `{"approved":false,"payee_state":"prenote"}`
    }

    waiting = send_test(admin, id, "2027-01-07")
    expect waiting.text_at("state") == "waiting"
    expect waiting.text_at("last_banking_day") == "2027-01-12"
    expect is_conflict(send_test(admin, id, "2026-12-07"), "sent_too_early")
    expect admin.get("/payees/{id}").body == waiting.body

    wait(5s)
    expect since.outgoing_calls("MAIL").is_empty()
  })
}

test "a new name or address, or the same details again, doesn't move the earliest date" {
  with_server(() => {
    jump_to("2027-01-04T12:00:00-05:00")
    id = add_payee(logged_in("admin"))
    jump_to("2027-01-08T12:00:00-05:00")
    admin = logged_in("admin")
    expect admin.patch("/payees/{id}", `{"name":"Acme Ltd","email":"ap@acme.example"}`).status()
      == 200
    expect put_bank(admin, id, bank("1111")).status() == 200

    expect is_conflict(send_test(admin, id, "2027-01-03"), "sent_too_early")
    live = send_test(admin, id, "2027-01-04")
    expect live.text_at("state") == "live" and live.text_at("last_banking_day") == "2027-01-07"
  })
}

test "the day on which a payee was added is a day in the bank's zone" {
  with_server(() => {
    jump_to("2027-01-07T23:30:00-05:00")
    admin = logged_in("admin")
    before_midnight = add_payee(admin)
    jump_to("2027-01-08T00:30:00-05:00")
    after_midnight = add_payee(admin)

    jump_to("2027-01-08T12:00:00-05:00")
    expect send_test(admin, before_midnight, "2027-01-07").text_at("state") == "waiting"
    expect is_conflict(send_test(admin, after_midnight, "2027-01-07"), "sent_too_early")
  })
}

test "the other refusals come before that of a date that's too early" {
  with_server(() => {
    admin = logged_in("admin")
    id = add_payee(admin)
    expect is_conflict(send_test(admin, id, "2026-03-01", version: 2), "details_changed")
    _ = return_test(admin, id)
    expect is_conflict(send_test(admin, id, "2026-03-01"), "needs_details")
  })
}

// Payees 1 to 4 are on their first details, and are live, untested, waiting and returned. Payee 5's
// were changed on 2026-12-15. The rest are like payee 2, and fill several batches.
const undated_payees: Sql = """
  insert into st_member (id, name, login_name, stamp) values ('m1', 'bo@example.com', 'bo@example.com', '');
  insert into payee (name, email, added_by, routing_number, account_number, account_type, changed_on)
    select 'acme', 'acme@payee.example', 'm1', '021000021', '1111', 'checking',
      case when n = 5 then date '2026-12-15' end
    from generate_series(1, 2500) n;
  update payee set state = 'live', state_changes = 1,
    sent_on = '2026-12-01', banking_days = 3, last_banking_day = '2026-12-04' where id = 1;
  update payee set state = 'waiting', state_changes = 1, due_at = '2027-01-14 00:00-05',
    sent_on = '2027-01-06', banking_days = 5, last_banking_day = '2027-01-13' where id = 3;
  update payee set state = 'needs_details', state_changes = 1, return_code = 'R03' where id = 4
  """

test "an upgrade keeps the payees as they are, and dates their first details once" {
  with_old_database(21, undated_payees, () => {
    standings: Sql = """
      select state, state_changes, sent_on, banking_days, last_banking_day, due_at, return_code
      from payee order by id
      """
    (stored, since) = (test_db.rows(standings), checkpoint())

    // The first start is on the 8th in UTC.
    for moment in ["2027-01-07T23:30:00-05:00", "2027-01-11T12:00:00-05:00"] {
      jump_to(moment)
      start([])
      expect becomes_true(5s, () => anonymous().get("/healthz").end is :status(200))
    }

    expect test_db.rows(standings) == stored
    expect test_db.rows("select distinct changed_on from payee where id > 5")
      == [[some("2027-01-07")]]
    expect pay(1).json_at("approved") == "true"

    admin = logged_in("admin")
    expect send_test(admin, 1, "2026-12-02").text_at("state") == "live"
    expect is_conflict(send_test(admin, 1, "2026-11-30"), "sent_too_early")
    expect send_test(admin, 1, "2026-12-01").text_at("state") == "live"
    expect is_conflict(send_test(admin, 2, "2027-01-06"), "sent_too_early")
    expect send_test(admin, 2, "2027-01-07").text_at("state") == "waiting"
    expect is_conflict(send_test(admin, 3, "2027-01-05"), "sent_too_early")
    expect send_test(admin, 3, "2027-01-06").text_at("state") == "waiting"
    expect put_bank(admin, 4, bank("1111")).text_at("state") == "prenote"
    wait(5s)
    expect since.outgoing_calls("MAIL").is_empty()

    expect is_conflict(send_test(admin, 5, "2026-12-14"), "sent_too_early")
    expect send_test(admin, 5, "2026-12-15").text_at("state") == "live"
  })
}

test "the number of days and the zone are settings, and a wait keeps its number" {
  with_server(() => {
    admin = logged_in("admin")
    (earlier, later) = (add_payee(admin), add_payee(admin))
    _ = send_test(admin, earlier, "2027-03-01")
    kill()
    start(["BANKING_DAYS=1", "BANK_TIME_ZONE=Asia/Tokyo"])
    _ = send_test(admin, later, "2027-03-01")

    jump_to("2027-03-02T23:59:50+09:00")
    expect state_of(admin, later) == "waiting"
    expect becomes_true(10s, () => state_of(admin, later) == "live")
    expect state_of(admin, earlier) == "waiting"
  })
}

test "a timer that's wrong doesn't make a payee live early" {
  with_server(() => {
    admin = logged_in("admin")
    id = add_payee(admin)
    _ = send_test(admin, id, "2027-03-01")
    kill()
    start(["BANK_TIME_ZONE=Pacific/Honolulu"])  // The timer is still set for New York's midnight.

    jump_to("2027-03-04T23:59:50-10:00")
    expect state_of(admin, id) == "waiting"
    expect becomes_true(10s, () => state_of(admin, id) == "live")
  })
}

test "a change to any of a live payee's bank details sends it through the test again" {
  with_server(() => {
    admin = logged_in("admin")
    changes = [
      bank("2222"),
      BankDetails { ..bank("1111"), routing_number: "011401533" },
      BankDetails { ..bank("1111"), account_type: :savings },
    ]

    for details in changes {
      id = add_live_payee(admin)
      expect put_bank(admin, id, bank("1111")).text_at("state") == "live"
      expect put_bank(admin, id, details).text_at("state") == "prenote"
      expect is_conflict(send_test(admin, id, "2027-03-01"), "details_changed")
      expect is_conflict(send_test(admin, id, "2027-02-22", version: 2), "sent_too_early")
      expect send_test(admin, id, "2027-03-01", version: 2).text_at("state") == "waiting"
    }

    jump_to("2027-03-05T00:00:00-05:00")
    expect admin.get("/payees?state=live").int_at("items.size") == 3
  })
}

test "a returned payee doesn't go live until new details pass a new test" {
  with_server(() => {
    admin = logged_in("admin")
    id = add_payee(admin)
    _ = send_test(admin, id, "2027-03-01")
    expect return_test(admin, id, "closed").status() == 400
    expect return_test(admin, id, "R02").text_at("return_reason") == "The account is closed"
    expect is_conflict(return_test(admin, id, "R02"), "needs_details")

    jump_to("2027-03-08T12:00:00Z")
    expect state_of(admin, id) == "needs_details"
    expect is_conflict(send_test(admin, id, "2027-03-08"), "needs_details")
    expect put_bank(admin, id, bank("2222")).int_at("details_version") == 2
    _ = send_test(admin, id, "2027-03-08", version: 2)
    expect is_conflict(return_test(admin, id, version: 1), "details_changed")

    jump_to("2027-03-12T00:00:00-05:00")
    expect state_of(admin, id) == "live"
  })
}

test "details that change while a test entry is being recorded stay untested" {
  with_server(() => {
    admin = logged_in("admin")
    id = add_payee_last_week(admin)
    simulate(only: [], () => {
      _ = tasks.all(
        () => send_test(admin, id, "2027-02-22"),
        () => put_bank(admin, id, bank("2222")),
      )
    })

    payee = admin.get("/payees/{id}")
    expect payee.text_at("state") == "prenote" and payee.text_at("bank.account_number") == "2222"
  })
}

test "the timer doesn't undo a return, new details or a holiday that comes as the wait ends" {
  state = each("needs_details", "prenote", "waiting")
  with_server(() => {
    admin = logged_in("admin")
    id = add_payee(admin)
    _ = send_test(admin, id, "2027-03-01")
    jump_to("2027-03-04T23:59:00-05:00")
    (_, reply) = simulate(
      only: [],
      () => tasks.all(
        () => move_clock(1m),
        () => match state {
          "needs_details" => return_test(admin, id)
          "prenote" => put_bank(admin, id, bank("2222"))
          else => put_holiday(admin, "2027-03-04")
        },
      ),
    )

    wait(2s)
    expect reply.status() < 300 and state_of(admin, id) == state
  })
}

test "the database itself refuses new details for a payee that stays live" {
  with_server(() => {
    id = add_live_payee(logged_in("admin"))
    with Db = test_db.of_scene() {
      expect db.execute(
        "update {Payees.rows()} set account_number = '2222' where id = {id}"
      ) fails error.Error { status: 500, .. }
    }

    expect test_db.rows("select account_number from payee") == [[some("1111")]]
  })
}

// Payee 1 is waiting until Thursday 2027-03-04 has ended, and payee 2 is untested.
const impossible_payees: Sql = """
  insert into st_member (id, name, login_name, stamp) values ('m1', 'bo@example.com', 'bo@example.com', '');
  insert into payee (name, email, added_by, routing_number, account_number, account_type, changed_on)
    select 'Acme' || chr(10) || 'Ltd', 'acme@payee.example', 'm1', '000000000', '-', 'checking', '2027-03-01'
    from generate_series(1, 2);
  update payee set state = 'waiting', state_changes = 1, due_at = '2027-03-05 00:00-05',
    sent_on = '2027-03-01', banking_days = 3, last_banking_day = '2027-03-04' where id = 1;
  insert into payment (payee_id, amount_cents, reference, approved, payee_state, details_version)
    values (1, 100, ' ', false, 'waiting', 1)
  """

test "payees and payments that an earlier build stored with impossible values go on working" {
  with_old_database(33, impossible_payees, () => {
    since = checkpoint()
    start([])
    expect becomes_true(5s, () => anonymous().get("/healthz").end is :status(200))
    admin = logged_in("admin")
    listed = admin.get("/payees")
    expect listed.text_at("items.0.name") == "Acme\nLtd"
    expect listed.text_at("items.0.bank.routing_number") == "000000000"
    expect listed.text_at("items.0.bank.account_number") == "-"
    expect admin.get("/payees/1/payments").text_at("items.0.reference") == " "
    expect admin.patch("/payees/1", `{"email":"new@payee.example"}`).text_at("name") == "Acme\nLtd"
    expect file_of(admin, make_batch(admin).int_at("id")).body.contains("Acme?Ltd")

    jump_to("2027-03-04T23:59:00-05:00")
    expect state_of(admin, 1) == "waiting"
    jump_to("2027-03-05T00:00:00-05:00")
    expect pay(1).text_at("pay_to.account_number") == "-"
    email = last_as_reply(since.outgoing_calls("MAIL new@payee.example"))
    expect email.body.starts_with("Dear Acme Ltd,")

    expect return_test(admin, 1).status() == 200
    expect put_bank(admin, 1, bank("2222")).text_at("state") == "prenote"
  })
}

test "an account number that only an earlier build accepted can't be entered again" {
  stored: Sql = """
    insert into st_member (id, name, login_name, stamp) values ('m1', 'bo@example.com', 'bo@example.com', '');
    insert into payee (name, email, added_by, routing_number, account_number, account_type, changed_on)
      values ('acme', 'acme@payee.example', 'm1', '021000021', '-', 'checking', '2027-03-01');
    update payee set state = 'waiting', state_changes = 1, due_at = '2027-03-05 00:00-05',
      sent_on = '2027-03-01', banking_days = 3, last_banking_day = '2027-03-04'
    """

  with_old_database(33, stored, () => {
    start([])
    expect becomes_true(5s, () => anonymous().get("/healthz").end is :status(200))
    admin = logged_in("admin")
    expect is_bad_field(put_bank(admin, 1, bank("-")), "account_number")
    payee = admin.get("/payees/1")
    expect payee.json_at("bank") == json.encode(bank("-"))
    expect payee.text_at("state") == "waiting" and payee.int_at("details_version") == 1
    expect payee.text_at("last_banking_day") == "2027-03-04"
  })
}
