import server/db { Db }
import server/scenarios { TestClient, becomes_true, checkpoint, last_as_reply, set_peer, wait }
import server/test_db
import ./admins { new_admin }
import ./main { with_server }
import ./notices { Status, only_email, set_tries_left, statuses, tries_of }
import ./payee_routes { add_payee, bank, put_bank, return_test, send_test }
import ./relay { Answer, FakeRelay, Relay, no_such_user, taken, takers, try_later, with_fake_relay }
import ./treasurers { id_of, invited, logged_in, set_disabled }

with scenarios, Relay = FakeRelay {}

test "the treasurer who added a payee is emailed why it was returned" {
  with_server(() => {
    (admin, ann) = (logged_in("admin"), invited("ann"))
    since = checkpoint()
    id = add_payee(ann)
    _ = put_bank(admin, id, bank("77441188"))
    _ = send_test(admin, id, "2027-03-01", version: 2)
    _ = return_test(admin, id, "R02", version: 2)
    wait(10s)

    email = last_as_reply(since.outgoing_calls("MAIL ann@example.com"))
    expect email.header("subject") == "Test entry returned for acme"
    expect email.contains("R02: The account is closed.")
    expect since.outgoing_calls("MAIL").size == 1
    expect since.places_reached("77441188") == [:peer("sql")]
  })
}

// Records a return, and returns its email, which has to go to `name` alone.
fn email_of_return(treasurer: TestClient, id: Int, name: Str, version: Int = 1) -> scenarios.Reply {
  since = checkpoint()
  expect return_test(treasurer, id, "R03", version).status() == 200
  wait(10s)
  expect statuses(treasurer, id) == [:sent]
  only_email(since, name)
}

test "the admin is emailed in place of a treasurer who has left" {
  with_server(() => {
    (admin, bob) = (logged_in("admin"), invited("bob"))
    (first, second) = (add_payee(bob, "acme"), add_payee(bob, "bolt"))
    expect not email_of_return(admin, first, "bob").contains("disabled")

    since = checkpoint()
    _ = put_bank(bob, second, bank("77441188"))
    set_disabled(admin, "bob")
    email = email_of_return(admin, second, "admin", version: 2)
    expect email.header("subject") == "Test entry returned for bolt"
    expect email.contains("The bank returned the test entry for bolt (payee {second}).")
    expect email.contains("R03: The bank can't find the account.")
    expect email.contains("Payments to them are refused until new bank details have passed a test.")
    expect email.contains("bob@example.com") and email.contains("disabled")
    expect since.places_reached("77441188") == [:peer("sql")]
  })
}

test "the newest admin is emailed in place of a treasurer or an earlier admin who has left" {
  with_server(() => {
    (admins, bobs) = (add_payee(logged_in("admin")), add_payee(invited("bob")))
    cy = new_admin("cy")
    set_disabled(cy, "bob")
    expect email_of_return(cy, bobs, "cy").contains("bob@example.com")
    set_disabled(cy, "admin")
    expect email_of_return(cy, admins, "cy").contains("admin@example.com")
  })
}

test "of two admins to whom an earlier build gave the same role, the later hears of a return" {
  with_server(() => {
    id = add_payee(invited("bob"))
    _ = new_admin("cy")
    with Db = test_db.of_scene() {
      _ = db.execute("update st_member set role = 1 where role > 1")
    }

    admin = logged_in("admin")
    expect admin.post("/treasurers/{id_of("cy")}/disable", "").status() == 403
    set_disabled(admin, "bob")
    _ = email_of_return(admin, id, "cy")
  })
}

test "an email that's waiting for the relay goes to whoever should have it when it's tried" {
  has_left = each(true, false)
  with_server(() => {
    admin = logged_in("admin")
    id = add_payee(invited("bob"))
    if not has_left { set_disabled(admin, "bob") }
    since = checkpoint()
    set_peer("smtp", :down)
    _ = return_test(admin, id)
    wait(15s)
    expect statuses(admin, id) == [:queued]

    set_disabled(admin, "bob", has_left)
    set_peer("smtp", :ok)
    expect becomes_true(2m, () => statuses(admin, id) == [:sent])
    expect only_email(since, if has_left { "admin" } else { "bob" }).contains("disabled")
      == has_left
  })
}

test "the admin is emailed in place of a treasurer whose mailbox has closed" {
  with_fake_relay((admin, bob) => {
    Relay.answers["bob@example.com"] = no_such_user()
    id = add_payee(bob)
    _ = put_bank(bob, id, bank("77441188"))
    _ = return_test(admin, id, version: 2)
    wait(10s)
    expect statuses(admin, id) == [:sent] and takers() == ["admin@example.com"]

    email = taken()[0].text
    expect email.contains("R03: The bank can't find the account.")
    expect email.contains("This email was refused for bob@example.com")
    expect not email.contains("disabled") and not email.contains("77441188")
  })
}

test "an email that was passed on says that it was refused, even if its treasurer is then disabled" {
  with_fake_relay((admin, bob) => {
    Relay.answers["bob@example.com"] = no_such_user()
    Relay.answers["admin@example.com"] = try_later()
    id = add_payee(bob)
    _ = return_test(admin, id)
    expect becomes_true(5s, () => Relay.offers.size == 2)

    set_disabled(admin, "bob")
    Relay.answers["admin@example.com"] = :takes
    wait(30s)
    expect takers() == ["admin@example.com"]
    email = taken()[0].text
    expect email.contains("refused for bob@example.com") and not email.contains("disabled")
    expect statuses(admin, id) == [:sent] and tries_of(admin, id) == 3
  })
}

test "a return's email stays with its treasurer if the relay defers it, or may have taken it" {
  (answer, status) = each((try_later(), Status.sent), (Answer.hangs_up_at_end, Status.unconfirmed))

  with_fake_relay((admin, bob) => {
    Relay.answers["bob@example.com"] = answer
    id = add_payee(bob)
    _ = return_test(admin, id)
    expect becomes_true(5s, () => Relay.offers.size == 1)
    Relay.answers.clear()
    wait(30s)
    expect statuses(admin, id) == [status] and takers() == ["bob@example.com"]
  })
}

fn final_answers() -> List<Answer> {
  [:takes, :hangs_up_at_end, no_such_user(), :refuses_at_end("552 5.3.4 too big")]
}

// Cy is the newest admin, and "admin" an earlier one.
test "one person hears of a return, unless neither its treasurer nor the newest admin can" {
  set_time_limit(5m)
  (adder, has_left) = each(("bob", false), ("bob", true), ("admin", false), ("cy", false))
  cys_answer = each(final_answers())
  adders_answer = if adder == "cy" { cys_answer } else { each(final_answers()) }
  with_fake_relay((_, _) => {
    cy = new_admin("cy")
    Relay.answers["cy@example.com"] = cys_answer
    Relay.answers["{adder}@example.com"] = adders_answer
    id = add_payee(logged_in(adder))
    if has_left { set_disabled(cy, adder) }
    _ = return_test(cy, id)
    wait(30s)

    stays = not has_left and not adders_answer.is_refusal()
    (name, answer) = if stays { (adder, adders_answer) } else { ("cy", cys_answer) }
    offered = Relay.offers.map(it => it.address)
    expect Set.of(offered).size == offered.size
    if answer.is_refusal() {
      expect statuses(cy, id) == [:failed] and takers().is_empty() and offered.has("cy@example.com")
    } else {
      expect statuses(cy, id) == [if answer is :takes { Status.sent } else { Status.unconfirmed }]
      expect takers() == ["{name}@example.com"]
      email = taken()[0].text
      expect email.contains("R03") and (stays or email.contains("{adder}@example.com"))
      expect email.contains("disabled") == has_left
      expect email.contains("refused for") == (not stays and not has_left)
    }
  })
}

test "the admin hears of a return whose treasurer is refused on the last try, or can't be mailed" {
  is_last_try = each(true, false)
  with_fake_relay((admin, bob) => {
    Relay.answers["bob@example.com"] = try_later()
    id = add_payee(bob)
    _ = return_test(admin, id)
    wait(2s)
    if is_last_try {
      set_tries_left(1)
    } else {
      with Db = test_db.of_scene() {
        // An earlier build could invite this one.
        _ = db.execute(
          "update st_member set name = 'a%b@example.com' where name = 'bob@example.com'"
        )
      }
    }

    Relay.answers["bob@example.com"] = no_such_user()
    wait(30s)
    expect statuses(admin, id) == [:sent] and takers() == ["admin@example.com"]
  })
}

test "whatever fails while a refused email is passed on, the admin gets it at most once" {
  set_time_limit(10m)
  with_fake_relay((admin, bob) => {
    Relay.answers["bob@example.com"] = no_such_user()
    id = add_payee(bob)
    simulate(() => {
      _ = return_test(admin, id)
      wait(2s)
    })

    _ = return_test(admin, id)  // The client tries again.
    wait(20m, jumps: 8)
    [status] = statuses(admin, id) else panic("there should be one notice")
    expect takers() == ["admin@example.com"] and status is :sent | :unconfirmed
      or takers().is_empty() and status is :unconfirmed
  })
}
