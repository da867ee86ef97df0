// Scenes of the queue and its timer. relay.tests says which relay a scene needs.
import tasks
import server/db { Db }
import server/scenarios {
  TestClient, becomes_true, checkpoint, last_as_reply, move_clock, set_peer, start, wait,
}
import server/test_db
import ./main { jump_to, with_server }
import ./notice_routes { add_payee_with_failed_email, retry_emails }
import ./payee_routes {
  add_live_payee, add_payee, add_payee_last_week, bank, put_bank, return_test, send_test,
}
import ./relay { FakeRelay, Relay, taken, takers, try_later, with_fake_relay }
import ./treasurers { invited, logged_in, set_disabled }

with scenarios, Relay = FakeRelay {}

pub fn statuses(treasurer: TestClient, id: Int) -> List<Status> {
  json.decode<Notices>(treasurer.get("/payees/{id}/emails").body).items.map(notice => notice.status)
}

data Notices is Json { items: List<Notice> }

// How often the payee's first email has been tried.
pub fn tries_of(treasurer: TestClient, id: Int) -> Int {
  treasurer.get("/payees/{id}/emails").int_at("items.0.tries")
}

// Returns the one email that has gone out, which has to be to this treasurer.
pub fn only_email(since: scenarios.Checkpoint, name: Str) -> scenarios.Reply {
  sent = since.outgoing_calls("MAIL {name}@example.com")
  expect sent.size == 1 and since.outgoing_calls("MAIL").size == 1
  last_as_reply(sent)
}

// Leaves every email this many of the timer's tries.
pub fn set_tries_left(left: Int) {
  with Db = test_db.of_scene() {
    _ = db.execute("update {Notice.rows()} set tries = {max_timer_tries - left}")
  }
}

test "a payee is emailed once when it goes live, and not before" {
  with_server(() => {
    admin = logged_in("admin")
    since = checkpoint()
    id = add_payee(admin)
    _ = send_test(admin, id, "2027-03-01")
    jump_to("2027-03-04T23:59:00-05:00")
    expect since.outgoing_calls("MAIL").is_empty()

    jump_to("2027-03-05T00:00:00-05:00")
    email = last_as_reply(since.outgoing_calls("MAIL acme@payee.example"))
    expect email.contains("Dear acme") and email.contains("payments to you will now begin")

    // Neither of these changes its state.
    _ = send_test(admin, id, "2027-03-01")
    _ = put_bank(admin, id, bank("1111"))
    wait(10s)
    expect since.outgoing_calls("MAIL").size == 1 and statuses(admin, id) == [:sent]
  })
}

test "an email that has ended isn't sent to the admin when its treasurer leaves" {
  status = each(Status.unconfirmed, Status.dropped, Status.failed)
  with_server(() => {
    admin = logged_in("admin")
    id = add_payee(invited("bob"))
    since = checkpoint()
    set_peer("smtp", :down)
    _ = return_test(admin, id)
    wait(2s)
    with Db = test_db.of_scene() {
      _ = db.execute("update {Notice.rows()} set status = {status}, due_at = null")
    }

    set_disabled(admin, "bob")
    set_peer("smtp", :ok)
    start([])
    wait(2m)
    expect statuses(admin, id) == [status] and since.outgoing_calls("MAIL").is_empty()
  })
}

test "emails wait for the relay, and one that's no longer true is dropped" {
  with_server(() => {
    admin = logged_in("admin")
    since = checkpoint()
    set_peer("smtp", :down)
    (stays, bounces) = (add_live_payee(admin, "acme"), add_live_payee(admin, "bolt"))
    _ = return_test(admin, bounces)
    _ = put_bank(admin, bounces, bank("2222"))
    wait(15s)
    expect statuses(admin, stays) == [:queued]

    set_peer("smtp", :ok)
    expect becomes_true(2m, () => statuses(admin, bounces) == [:dropped, :sent])
    expect becomes_true(2m, () => statuses(admin, stays) == [:sent])
    expect since.outgoing_calls("MAIL acme@payee.example").size == 1
    expect since.outgoing_calls("MAIL bolt@payee.example").is_empty()
    expect last_as_reply(since.outgoing_calls("MAIL admin@example.com")).contains("R03")
  })
}

test "whatever fails, nobody gets an email twice, and none is lost unnoticed" {
  set_time_limit(10m)
  with_server(() => {
    admin = logged_in("admin")
    id = add_payee_last_week(admin)
    since = checkpoint()
    simulate(() => {
      _ = send_test(admin, id, "2027-02-22")
      wait(1s)
    })

    expect send_test(admin, id, "2027-02-22").status() == 200  // The client tries again.
    wait(20m, jumps: 8)
    [status] = statuses(admin, id) else panic("there should be one notice")
    arrived = since.outgoing_calls("MAIL").size
    expect (status is :sent and arrived == 1) or (status is :unconfirmed and arrived <= 1)
  })
}

test "a return that two treasurers record at once is emailed once" {
  with_server(() => {
    admin = logged_in("admin")
    id = add_payee(admin)
    since = checkpoint()
    replies = simulate(only: [], () => tasks.map_index(2, _ => return_test(admin, id).status()))
    wait(5s)
    expect replies.sorted() == [200, 409] and since.outgoing_calls("MAIL").size == 1
  })
}

test "a mail is given up after its last try" {
  with_server(() => {
    admin = logged_in("admin")
    set_peer("smtp", :down)
    id = add_live_payee(admin)
    wait(2s)
    set_tries_left(1)
    expect becomes_true(1m, () => statuses(admin, id) == [:failed])
  })
}

test "a retried email has all of its tries, and one from before the retry can't complete it" {
  with_fake_relay((admin, _) => {
    id = add_payee_with_failed_email(admin)
    with Db = test_db.of_scene() {
      stalled = db.one<Notice>("select * from {Notice.rows()}") else panic("there's a notice")
      set_tries_left(0)
      Relay.usual = try_later()
      expect retry_emails(admin) == 1
      wait(3s)
      expect admin.get("/payees/{id}/emails").int_at("items.0.tries") == stalled.timer_tries
      expect not db.transaction(tx => hand_over(edit tx, stalled))
    }

    Relay.usual = :takes
    wait(30s)
    expect statuses(admin, id) == [:sent] and takers().size == 1
  })
}

test "after 550 5.4.1, the admin hears of a return only by a retry once its treasurer is disabled" {
  set_time_limit(2m)
  with_fake_relay((admin, bob) => {
    Relay.answers["bob@example.com"] = :refuses("550 5.4.1 access denied")
    id = add_payee(bob)
    _ = return_test(admin, id)
    for tries in 1..=max_timer_tries {
      wait(3s)
      expect tries_of(admin, id) == tries
      expect statuses(admin, id)
        == [if tries < max_timer_tries { Status.queued } else { Status.failed }]
      move_clock(1h)
    }

    expect Relay.offers.all(it => it.address == "bob@example.com") and takers().is_empty()

    set_disabled(admin, "bob")
    expect retry_emails(admin) == 1
    wait(10s)
    expect takers() == ["admin@example.com"]
    email = taken()[0].text
    expect email.contains("bob@example.com, is disabled") and not email.contains("refused for")
    expect statuses(admin, id) == [:sent] and tries_of(admin, id) == 1
  })
}
