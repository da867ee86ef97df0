// Scenes of what sending or rejecting a batch, or returning one of its entries, does to the payees.
import tasks
import server/scenarios {
  TestClient, anonymous, becomes_true, checkpoint, consistently, kill, move_clock, set_peer, start,
  wait,
}
import ./batch_routes {
  cancel_batch, entries_of, file_of, make_batch, make_example_batch, payees_in, reject_batch,
  send_batch,
}
import ./holidays { put_holiday }
import ./main { jump_to, with_server }
import ./payee_routes { add_payee, bank, put_bank, return_test, return_trace, send_test, state_of }
import ./payments { pay, payables }
import ./replies { is_conflict }
import ./treasurers { invited, logged_in }

with scenarios

fn outcomes_in(treasurer: TestClient, id: Int) -> List<Outcome> {
  entries_of(treasurer, id).filter_map(entry => entry.outcome)
}

test "marking a batch sent starts each payee's wait, once" {
  with_server(() => {
    (admin, made) = make_example_batch()
    since = checkpoint()
    expect is_conflict(send_batch(admin, 1, "2027-01-06"), "sent_too_early")
    expect is_conflict(send_batch(admin, 1, "2027-01-08"), "sent_in_future")
    expect send_batch(admin, 1, "2027-02-30").status() == 400
    expect send_batch(admin, 2, "2027-01-07").status() == 404
    expect admin.get("/batches/1").body == made.body and outcomes_in(admin, 1).is_empty()

    sent = send_batch(admin, 1, "2027-01-07")
    expect sent.status() == 200 and sent.text_at("status") == "sent"
    expect sent.text_at("sent_on") == "2027-01-07" and sent.int_at("recorded_count") == 2
    expect admin.get("/batches/1").body == sent.body
    for id in [1, 2] {
      payee = admin.get("/payees/{id}")
      expect payee.text_at("state") == "waiting"
        and payee.text_at("last_banking_day") == "2027-01-12"
    }

    for sent_on in ["2027-01-07", "2027-01-06", "2027-01-08", "2027-02-30"] {
      expect is_conflict(send_batch(admin, 1, sent_on), "batch_closed")
    }

    expect is_conflict(cancel_batch(admin, 1), "batch_closed")

    jump_to("2027-01-12T23:59:45-05:00")
    expect consistently(10s, () => [1, 2].all(id => state_of(admin, id) == "waiting"))
    expect becomes_true(5s, () => [1, 2].all(id => state_of(admin, id) == "live"))
    wait(5s)
    for name in ["acme", "zoe"] {
      expect since.outgoing_calls("MAIL {name}@payee.example").size == 1
    }

    expect since.outgoing_calls("MAIL").size == 2
  })
}

test "a batch leaves alone the payees that have moved on since it was made" {
  with_server(() => {
    jump_to("2027-01-04T12:00:00-05:00")
    admin = logged_in("admin")
    [a, b, c, d, e] =
      ["a", "b", "c", "d", "e"].map(name => add_payee(admin, name)) else panic("there are five")
    _ = make_batch(admin)
    file = file_of(admin, 1).body

    jump_to("2027-01-06T12:00:00-05:00")
    expect admin.patch("/payees/{a}", `{"name":"Renamed"}`).status() == 200
    _ = put_bank(admin, b, bank("2222"))
    for account in ["2222", "1111"] { _ = put_bank(admin, c, bank(account)) }
    expect return_trace(admin, "011401530000004").status() == 200
    expect send_test(admin, e, "2027-01-06").status() == 200

    jump_to("2027-01-08T12:00:00-05:00")
    (since, others) = (checkpoint(), [b, c, d, e].map(id => admin.get("/payees/{id}").body))
    expect send_batch(admin, 1, "2027-01-04").int_at("recorded_count") == 1
    expect outcomes_in(admin, 1)
      == [:recorded, :details_changed, :details_changed, :needs_details, :already_recorded]
    expect state_of(admin, a) == "live"
    expect [b, c, d, e].map(id => admin.get("/payees/{id}").body) == others
    for id in [b, c] {
      expect pay(id).body == `{"approved":false,"payee_state":"prenote"}`
    }

    expect admin.get("/payees/{e}").text_at("last_banking_day") == "2027-01-11"
    wait(10s)
    expect since.outgoing_calls("MAIL a@payee.example").size == 1
      and since.outgoing_calls("MAIL").size == 1

    expect file_of(admin, 1).body == file
    next = entries_of(admin, make_batch(admin).int_at("id"))
    expect next.map(entry => (entry.payee_id.value, entry.details_version)) == [(b, 2), (c, 3)]
  })
}

test "newer details come first among the outcomes, and a batch may record nothing" {
  with_server(() => {
    admin = logged_in("admin")
    (returned, tested) = (add_payee(admin), add_payee(admin))
    _ = make_batch(admin)
    for id in [returned, tested] { _ = put_bank(admin, id, bank("2222")) }
    _ = return_test(admin, returned, version: 2)
    _ = send_test(admin, tested, "2027-03-01", version: 2)
    expect send_batch(admin, 1, "2027-03-01").int_at("recorded_count") == 0
    expect outcomes_in(admin, 1) == [:details_changed, :details_changed]
  })
}

test "a batch's wait is the one that's recorded singly, and is corrected singly" {
  with_server(() => {
    admin = logged_in("admin")
    batched = [add_payee(admin), add_payee(admin)]
    _ = make_batch(admin)
    single = add_payee(admin)
    _ = put_holiday(admin, "2027-03-03")
    kill()
    start(["BANKING_DAYS=5"])

    jump_to("2027-03-02T12:00:00-05:00")
    _ = send_batch(admin, 1, "2027-03-01")
    expected = send_test(admin, single, "2027-03-01")
    expect expected.text_at("last_banking_day") == "2027-03-09"
    for id in batched {
      expect admin.get("/payees/{id}").body == expected.body.replace(`"id":3`, "\"id\":{id}")
    }

    expect send_test(admin, batched[0], "2027-03-02").text_at("last_banking_day") == "2027-03-10"
    expect admin.get("/batches/1").text_at("sent_on") == "2027-03-01"
  })
}

test "if one payee's test entry is refused, marking its batch sent saves nothing" {
  with_server(() => {
    admin = logged_in("admin")
    earlier = add_payee(admin)
    jump_to("2027-03-02T00:30:00-05:00")
    _ = add_payee(admin)
    kill()
    start(["BANK_TIME_ZONE=America/Chicago"])  // It's still the day before there.

    expect make_batch(admin).text_at("made_on") == "2027-03-01"
    expect is_conflict(send_batch(admin, 1, "2027-03-01"), "sent_too_early")
    expect state_of(admin, earlier) == "prenote" and outcomes_in(admin, 1).is_empty()
    jump_to("2027-03-02T12:00:00-06:00")
    expect send_batch(admin, 1, "2027-03-02").int_at("recorded_count") == 2
  })
}

test "a batch is sent whole or not at all, whatever fails" {
  set_time_limit(5m)
  with_server(() => {
    (admin, _) = make_example_batch()
    _ = simulate(only: [:crash, :lost_reply], () => send_batch(admin, 1, "2027-01-07"))
    is_sent = admin.get("/batches/1").text_at("status") == "sent"
    expect admin.get("/payees?state=waiting").int_at("items.size") == if is_sent { 2 } else { 0 }
    expect outcomes_in(admin, 1).size == if is_sent { 2 } else { 0 }
  })
}

test "details that change while their batch is being sent stay untested" {
  with_server(() => {
    (admin, _) = make_example_batch()
    (sent, changed) = simulate(
      only: [],
      () => tasks.all(
        () => send_batch(admin, 1, "2027-01-07"),
        () => put_bank(admin, 1, bank("2222")),
      ),
    )

    expect sent.status() == 200 and changed.status() == 200
    expect state_of(admin, 1) == "prenote" and state_of(admin, 2) == "waiting"
    expect admin.get("/payees/1").text_at("bank.account_number") == "2222"
    expect outcomes_in(admin, 1).count(it => it is :recorded) == sent.int_at("recorded_count")
  })
}

test "a batch that's sent and cancelled at once is only one of those" {
  with_server(() => {
    (admin, _) = make_example_batch()
    (sent, cancelled, next) = simulate(
      only: [],
      () => tasks.all(
        () => send_batch(admin, 1, "2027-01-07"),
        () => cancel_batch(admin, 1),
        () => make_batch(admin),
      ),
    )

    if sent.status() == 200 {
      expect is_conflict(cancelled, "batch_closed") and is_conflict(next, "nothing_to_send")
      expect state_of(admin, 1) == "waiting"
    } else {
      expect is_conflict(sent, "batch_closed") and cancelled.status() == 200
      expect state_of(admin, 1) == "prenote"
    }
  })
}

test "a return by trace number stops the details that it was for, and no later ones" {
  with_server(() => {
    (bob, ann) = (invited("bob"), invited("ann"))
    id = add_payee(bob)
    _ = make_batch(ann)
    _ = send_batch(ann, 1, "2027-03-01")
    since = checkpoint()
    expect return_trace(ann, "011401530000001", "closed").status() == 400
    returned = return_trace(ann, "011401530000001")
    expect returned.status() == 200 and returned.body == ann.get("/payees/{id}").body
    expect returned.text_at("state") == "needs_details" and returned.text_at("return_code") == "R03"
    expect is_conflict(return_trace(ann, "011401530000001"), "needs_details")

    _ = put_bank(bob, id, bank("2222"))
    expect is_conflict(return_trace(ann, "011401530000001"), "details_changed")
    expect state_of(ann, id) == "prenote"
    for unknown in ["011401530000002", "021000020000001", "11401530000001", "1", ""] {
      expect return_trace(ann, unknown).status() == 404
    }

    wait(10s)
    expect since.outgoing_calls("MAIL bob@example.com").size == 1
      and since.outgoing_calls("MAIL").size == 1
  })
}

test "a cancelled batch's trace number can still be returned" {
  with_server(() => {
    (admin, _) = make_example_batch()
    _ = cancel_batch(admin, 1)
    next = make_batch(admin).int_at("id")
    expect return_trace(admin, "011401530000002").int_at("id") == 2
    _ = send_batch(admin, next, "2027-01-07")
    expect outcomes_in(admin, next) == [:recorded, :needs_details]
  })
}

// Adds these payees on Monday 2027-01-04, and marks batch 1, which has them, sent that day. The
// test entries of those in `singly` are recorded just before that.
fn send_on_monday(names: [Str], singly: [Int] = []) -> TestClient {
  admin = at_noon("2027-01-04")
  for name in names { _ = add_payee(admin, name) }
  _ = make_batch(admin)
  for id in singly { expect send_test(admin, id, "2027-01-04").status() == 200 }
  expect send_batch(admin, 1, "2027-01-04").status() == 200
  admin
}

fn at_noon(day: Str) -> TestClient {
  jump_to("{day}T12:00:00-05:00")
  logged_in("admin")
}

pub fn is_untested(treasurer: TestClient, id: Int) -> Bool {
  payee = treasurer.get("/payees/{id}")
  payee.text_at("state") == "prenote"
    and payee.int_at("details_version") == 1
    and ["sent_on", "banking_day"].all(field => not payee.contains(field))
    and pay(id).body == `{"approved":false,"payee_state":"prenote"}`
}

fn expect_live_from_the_14th(ids: [Int]) {
  admin = at_noon("2027-01-13")
  jump_to("2027-01-13T23:59:45-05:00")
  expect consistently(10s, () => ids.all(id => state_of(admin, id) == "waiting"))
  expect becomes_true(5s, () => ids.all(id => state_of(admin, id) == "live"))
  wait(5s)
}

test "a rejected batch's payees don't go live until they've been through another" {
  with_server(() => {
    since = checkpoint()
    _ = send_on_monday(["a", "b"])
    var admin = at_noon("2027-01-05")
    rejected = reject_batch(admin, 1)
    expect rejected.status() == 200
    expect rejected.body
      == `{"id":1,"status":"cancelled","entry_class":"CCD","made_on":"2027-01-04","entry_count":2,`
        + `"sent_on":"2027-01-04","recorded_count":2,"withdrawn_count":2}`
    expect admin.get("/batches/1").body == rejected.body
    expect admin.get("/batches").json_at("items") == "[{rejected.body}]"
    expect outcomes_in(admin, 1) == [:recorded, :recorded]
    expect is_conflict(file_of(admin, 1), "batch_cancelled")
    expect is_untested(admin, 1) and is_untested(admin, 2)

    admin = at_noon("2027-01-08")
    expect is_untested(admin, 1) and is_untested(admin, 2)
    expect since.outgoing_calls("MAIL").is_empty()

    next = make_batch(admin).int_at("id")
    expect entries_of(admin, next)
        .map(it => (it.payee_id.value, it.details_version, it.trace_number))
      == [(1, 1, "011401530000003"), (2, 1, "011401530000004")]
    expect send_batch(admin, next, "2027-01-08").int_at("recorded_count") == 2
    expect is_conflict(reject_batch(admin, 1), "batch_not_sent")
    for id in [1, 2] {
      payee = admin.get("/payees/{id}")
      expect payee.text_at("state") == "waiting"
        and payee.text_at("last_banking_day") == "2027-01-13"
    }

    expect_live_from_the_14th([1, 2])
    for name in ["a", "b"] {
      expect since.outgoing_calls("MAIL {name}@payee.example").size == 1
    }

    expect since.outgoing_calls("MAIL").size == 2
  })
}

test "a rejection stops a live payee's payments, and leaves those that were approved" {
  with_server(() => {
    since = checkpoint()
    _ = send_on_monday(["a"])
    admin = at_noon("2027-01-08")
    expect pay(1).json_at("approved") == "true" and since.outgoing_calls("MAIL").size == 1

    expect reject_batch(admin, 1).int_at("withdrawn_count") == 1
    expect is_untested(admin, 1)
    payments = admin.get("/payees/1/payments")
    expect payments.json_at("items.0.approved") == "true"
    expect payments.json_at("items.1.approved") == "false"

    _ = send_batch(admin, make_batch(admin).int_at("id"), "2027-01-08")
    wait(10s)
    expect since.outgoing_calls("MAIL").size == 1
    expect_live_from_the_14th([1])
    expect since.outgoing_calls("MAIL a@payee.example").size == 2
      and since.outgoing_calls("MAIL").size == 2
  })
}

test "a rejection withdraws the test entries of its file's details, even corrected ones, and no others" {
  with_server(() => {
    var admin = at_noon("2027-01-04")
    [a, b, c, d] =
      ["a", "b", "c", "d"].map(name => add_payee(admin, name)) else panic("there are four")
    _ = make_batch(admin)
    _ = send_test(admin, a, "2027-01-04")
    expect send_batch(admin, 1, "2027-01-04").int_at("recorded_count") == 3

    admin = at_noon("2027-01-05")
    _ = put_bank(admin, b, bank("2222"))
    _ = send_test(admin, b, "2027-01-05", version: 2)
    expect send_test(admin, c, "2027-01-05").status() == 200
    expect admin.patch("/payees/{d}", `{"name":"Renamed"}`).status() == 200

    expect reject_batch(admin, 1).int_at("withdrawn_count") == 3
    payee = admin.get("/payees/{b}")
    expect payee.text_at("state") == "waiting" and payee.text_at("last_banking_day") == "2027-01-08"

    expect [a, c, d].all(id => is_untested(admin, id))
    expect admin.get("/payees/{d}").text_at("name") == "Renamed"
    expect outcomes_in(admin, 1) == [:already_recorded, :recorded, :recorded, :recorded]
    expect payees_in(admin, make_batch(admin).int_at("id")) == [a, c, d]
  })
}

test "a rejection stops a live payee whose test entry was recorded before its batch was sent" {
  with_server(() => {
    _ = send_on_monday(["a", "b"], singly: [1])
    admin = at_noon("2027-01-08")
    expect state_of(admin, 1) == "live" and state_of(admin, 2) == "live"

    rejected = reject_batch(admin, 1)
    expect is_untested(admin, 1) and is_untested(admin, 2)
    expect rejected.int_at("recorded_count") == 1 and rejected.int_at("withdrawn_count") == 2
    expect outcomes_in(admin, 1) == [:already_recorded, :recorded]
    expect payees_in(admin, make_batch(admin).int_at("id")) == [1, 2]

    // A test entry that really was separate can be recorded again.
    expect send_test(admin, 1, "2027-01-04").text_at("state") == "live"
  })
}

test "a rejection leaves an already_recorded payee alone once it's returned or has new details" {
  with_server(() => {
    (c, d, e) = (1, 2, 3)
    _ = send_on_monday(["c", "d", "e"], singly: [c, d, e])
    admin = at_noon("2027-01-05")
    _ = return_test(admin, d)
    _ = put_bank(admin, e, bank("2222"))
    _ = send_test(admin, e, "2027-01-05", version: 2)

    rejected = reject_batch(admin, 1)
    expect rejected.int_at("recorded_count") == 0 and rejected.int_at("withdrawn_count") == 1
    expect is_untested(admin, c) and state_of(admin, d) == "needs_details"
    payee = admin.get("/payees/{e}")
    expect payee.text_at("state") == "waiting" and payee.text_at("last_banking_day") == "2027-01-08"
  })
}

test "a rejection doesn't undo a return, and may withdraw nothing" {
  with_server(() => {
    admin = send_on_monday(["a", "b"])
    for id in [1, 2] { _ = return_test(admin, id) }
    _ = put_bank(admin, 2, bank("1111"))
    before = admin.get("/payees").body

    rejected = reject_batch(admin, 1)
    expect rejected.text_at("status") == "cancelled" and rejected.int_at("withdrawn_count") == 0
    expect admin.get("/payees").body == before and state_of(admin, 1) == "needs_details"
    expect payees_in(admin, make_batch(admin).int_at("id")) == [2]
  })
}

test "only a sent batch can be rejected, and only by a treasurer" {
  with_server(() => {
    (admin, made) = make_example_batch()
    expect is_conflict(reject_batch(admin, 1), "batch_not_sent")
    expect admin.get("/batches/1").body == made.body
    cancelled = cancel_batch(admin, 1)
    expect is_conflict(reject_batch(admin, 1), "batch_not_sent")
    expect admin.get("/batches/1").body == cancelled.body
      and not cancelled.contains("withdrawn_count")
    expect reject_batch(admin, 99).status() == 404

    id = make_batch(admin).int_at("id")
    sent = send_batch(admin, id, "2027-01-07")
    expect is_conflict(cancel_batch(admin, id), "batch_closed")
    for outsider in [anonymous(), payables()] { expect reject_batch(outsider, id).status() == 401 }
    expect admin.get("/batches/{id}").body == sent.body and not sent.contains("withdrawn_count")

    expect reject_batch(invited("bob"), id).status() == 200
    expect is_conflict(send_batch(admin, id, "2027-01-07"), "batch_closed")
    expect is_conflict(cancel_batch(admin, id), "batch_closed")
  })
}

test "a batch is rejected whole or not at all, whatever fails" {
  set_time_limit(5m)
  with_server(() => {
    admin = send_on_monday(["a", "b"])
    reply = simulate(only: [:crash, :lost_reply], () => reject_batch(admin, 1))
    batch = admin.get("/batches/1")
    is_rejected = batch.text_at("status") == "cancelled"
    expect is_rejected or reply.end is not :status(200)
    expect batch.contains("withdrawn_count") == is_rejected
    for id in [1, 2] {
      expect state_of(admin, id) == if is_rejected { "prenote" } else { "waiting" }
    }
  })
}

test "a batch that's rejected twice at once, as another is made, is only rejected once" {
  with_server(() => {
    admin = send_on_monday(["a", "b"])
    (first, second, next) = simulate(
      only: [],
      () => tasks.all(
        () => reject_batch(admin, 1),
        () => reject_batch(admin, 1),
        () => make_batch(admin),
      ),
    )

    (won, lost) = if first.status() == 200 { (first, second) } else { (second, first) }
    expect won.int_at("withdrawn_count") == 2 and is_conflict(lost, "batch_not_sent")
    expect is_untested(admin, 1) and is_untested(admin, 2)
    expect is_conflict(next, "nothing_to_send") or next.int_at("entry_count") == 2
  })
}

test "a rejection doesn't undo a return or new details that come at the same time" {
  with_server(() => {
    admin = send_on_monday(["a", "b"])
    replies = simulate(
      only: [],
      () => tasks.all(
        () => reject_batch(admin, 1),
        () => return_test(admin, 1),
        () => put_bank(admin, 2, bank("2222")),
      ),
    )

    expect replies.0.status() == 200 and replies.1.status() == 200 and replies.2.status() == 200
    expect state_of(admin, 1) == "needs_details" and state_of(admin, 2) == "prenote"
    expect admin.get("/payees/2").text_at("bank.account_number") == "2222"
  })
}

test "a wait that ends as its batch is rejected doesn't leave the payee live" {
  with_server(() => {
    _ = send_on_monday(["a"])
    admin = at_noon("2027-01-07")
    jump_to("2027-01-07T23:59:00-05:00")
    (_, (rejected, next_payment), _) = simulate(
      only: [],
      () => tasks.all(() => move_clock(1m), () => (reject_batch(admin, 1), pay(1)), () => pay(1)),
    )

    expect rejected.int_at("withdrawn_count") == 1 and next_payment.json_at("approved") == "false"
    wait(5s)
    expect is_untested(admin, 1)
  })
}

test "a payee whose test entry is withdrawn before its email goes isn't told that it's live" {
  with_server(() => {
    since = checkpoint()
    _ = send_on_monday(["a"])
    set_peer("smtp", :down)
    admin = at_noon("2027-01-08")
    expect state_of(admin, 1) == "live" and reject_batch(admin, 1).status() == 200

    set_peer("smtp", :ok)
    expect becomes_true(
      2m,
      () => admin.get("/payees/1/emails").text_at("items.0.status") == "dropped",
    )
    expect since.outgoing_calls("MAIL").is_empty()
  })
}
