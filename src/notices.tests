import random
import tasks
import server/db { Db }
import server/scenarios {
  TestClient, becomes_true, checkpoint, close, kill, last_as_reply, listen_at, move_clock, set_peer,
  start, wait, write,
}
import server/test_db
import ./main { jump_to, with_fake_relay, with_server }
import ./payee_routes {
  add_live_payee, add_payee, add_payee_last_week, bank, line_breakers, put_bank, return_test,
  send_test,
}
import ./relay { Answer, FakeRelay, Offer, Relay, no_such_user }
import ./treasurers { id_of, invited, logged_in, new_admin, set_disabled }

with scenarios, Relay = FakeRelay {}

fn statuses(treasurer: TestClient, id: Int) -> List<Status> {
  json.decode<Notices>(treasurer.get("/payees/{id}/emails").body).items.map(notice => notice.status)
}

data Notices is Json { items: List<Notice> }

test "a payee is emailed once when it goes live, and not before" {
  with_server(() => {
    admin = logged_in("admin")
    since = checkpoint()
    id = add_payee(admin)
    _ = send_test(admin, id, "2027-03-01")
    jump_to("2027-03-04T23:59:00-05:00")
    expect since.outgoing_calls("MAIL").is_empty()

    jump_to("2027-03-05T00:00:00-05:00")
    email = last_as_reply(since.outgoing_calls("MAIL acme@payee.example"))
    expect email.contains("Dear acme") and email.contains("payments to you will now begin")

    // Neither of these changes its state.
    _ = send_test(admin, id, "2027-03-01")
    _ = put_bank(admin, id, bank("1111"))
    wait(10s)
    expect since.outgoing_calls("MAIL").size == 1 and statuses(admin, id) == [:sent]
  })
}

test "the treasurer who added a payee is emailed why it was returned" {
  with_server(() => {
    (admin, ann) = (logged_in("admin"), invited("ann"))
    since = checkpoint()
    id = add_payee(ann)
    _ = put_bank(admin, id, bank("77441188"))
    _ = send_test(admin, id, "2027-03-01", version: 2)
    _ = return_test(admin, id, "R02", version: 2)
    wait(10s)

    email = last_as_reply(since.outgoing_calls("MAIL ann@example.com"))
    expect email.header("subject") == "Test entry returned for acme"
    expect email.contains("R02: The account is closed.")
    expect since.outgoing_calls("MAIL").size == 1
    expect since.places_reached("77441188") == [:peer("sql")]
  })
}

// Returns the one email that has gone out, which has to be to this treasurer.
fn only_email(since: scenarios.Checkpoint, name: Str) -> scenarios.Reply {
  sent = since.outgoing_calls("MAIL {name}@example.com")
  expect sent.size == 1 and since.outgoing_calls("MAIL").size == 1
  last_as_reply(sent)
}

// Records a return, and returns its email, which has to go to `name` alone.
fn email_of_return(treasurer: TestClient, id: Int, name: Str, version: Int = 1) -> scenarios.Reply {
  since = checkpoint()
  expect return_test(treasurer, id, "R03", version).status() == 200
  wait(10s)
  expect statuses(treasurer, id) == [:sent]
  only_email(since, name)
}

test "the admin is emailed in place of a treasurer who has left" {
  with_server(() => {
    (admin, bob) = (logged_in("admin"), invited("bob"))
    (first, second) = (add_payee(bob, "acme"), add_payee(bob, "bolt"))
    expect not email_of_return(admin, first, "bob").contains("disabled")

    since = checkpoint()
    _ = put_bank(bob, second, bank("77441188"))
    set_disabled(admin, "bob")
    email = email_of_return(admin, second, "admin", version: 2)
    expect email.header("subject") == "Test entry returned for bolt"
    expect email.contains("The bank returned the test entry for bolt (payee {second}).")
    expect email.contains("R03: The bank can't find the account.")
    expect email.contains("Payments to them are refused until new bank details have passed a test.")
    expect email.contains("bob@example.com") and email.contains("disabled")
    expect since.places_reached("77441188") == [:peer("sql")]
  })
}

test "that's the admin who was added last, even for an earlier admin's payee" {
  with_server(() => {
    (admins, bobs) = (add_payee(logged_in("admin")), add_payee(invited("bob")))
    cy = new_admin("cy")
    set_disabled(cy, "bob")
    expect email_of_return(cy, bobs, "cy").contains("bob@example.com")
    set_disabled(cy, "admin")
    expect email_of_return(cy, admins, "cy").contains("admin@example.com")
  })
}

test "it's the later of two admins to whom an earlier build gave the same role" {
  with_server(() => {
    id = add_payee(invited("bob"))
    _ = new_admin("cy")
    with Db = test_db.of_scene() {
      _ = db.execute("update st_member set role = 1 where role > 1")
    }

    admin = logged_in("admin")
    expect admin.post("/treasurers/{id_of("cy")}/disable", "").status() == 403
    set_disabled(admin, "bob")
    _ = email_of_return(admin, id, "cy")
  })
}

test "an email that's waiting for the relay goes to whoever should have it when it's tried" {
  has_left = each(true, false)
  with_server(() => {
    admin = logged_in("admin")
    id = add_payee(invited("bob"))
    if not has_left { set_disabled(admin, "bob") }
    since = checkpoint()
    set_peer("smtp", :down)
    _ = return_test(admin, id)
    wait(15s)
    expect statuses(admin, id) == [:queued]

    set_disabled(admin, "bob", has_left)
    set_peer("smtp", :ok)
    expect becomes_true(2m, () => statuses(admin, id) == [:sent])
    expect only_email(since, if has_left { "admin" } else { "bob" }).contains("disabled")
      == has_left
  })
}

test "an email that has ended isn't sent to the admin when its treasurer leaves" {
  status = each(Status.unconfirmed, Status.dropped, Status.failed)
  with_server(() => {
    admin = logged_in("admin")
    id = add_payee(invited("bob"))
    since = checkpoint()
    set_peer("smtp", :down)
    _ = return_test(admin, id)
    wait(2s)
    with Db = test_db.of_scene() {
      _ = db.execute("update {Notice.rows()} set status = {status}, due_at = null")
    }

    set_disabled(admin, "bob")
    set_peer("smtp", :ok)
    start([])
    wait(2m)
    expect statuses(admin, id) == [status] and since.outgoing_calls("MAIL").is_empty()
  })
}

test "emails wait for the relay, and one that's no longer true is dropped" {
  with_server(() => {
    admin = logged_in("admin")
    since = checkpoint()
    set_peer("smtp", :down)
    (stays, bounces) = (add_live_payee(admin, "acme"), add_live_payee(admin, "bolt"))
    _ = return_test(admin, bounces)
    _ = put_bank(admin, bounces, bank("2222"))
    wait(15s)
    expect statuses(admin, stays) == [:queued]

    set_peer("smtp", :ok)
    expect becomes_true(2m, () => statuses(admin, bounces) == [:dropped, :sent])
    expect becomes_true(2m, () => statuses(admin, stays) == [:sent])
    expect since.outgoing_calls("MAIL acme@payee.example").size == 1
    expect since.outgoing_calls("MAIL bolt@payee.example").is_empty()
    expect last_as_reply(since.outgoing_calls("MAIL admin@example.com")).contains("R03")
  })
}

test "whatever fails, nobody gets an email twice, and none is lost unnoticed" {
  set_time_limit(10m)
  with_server(() => {
    admin = logged_in("admin")
    id = add_payee_last_week(admin)
    since = checkpoint()
    simulate(() => {
      _ = send_test(admin, id, "2027-02-22")
      wait(1s)
    })

    expect send_test(admin, id, "2027-02-22").status() == 200  // The client tries again.
    wait(20m, jumps: 8)
    [status] = statuses(admin, id) else panic("there should be one notice")
    arrived = since.outgoing_calls("MAIL").size
    expect (status is :sent and arrived == 1) or (status is :unconfirmed and arrived <= 1)
  })
}

test "a return that two treasurers record at once is emailed once" {
  with_server(() => {
    admin = logged_in("admin")
    id = add_payee(admin)
    since = checkpoint()
    replies = simulate(only: [], () => tasks.map_index(2, _ => return_test(admin, id).status()))
    wait(5s)
    expect replies.sorted() == [200, 409] and since.outgoing_calls("MAIL").size == 1
  })
}

// In these scenes the test plays the relay, a line at a time.
fn with_played_relay(scene: fn(TestClient, Int)) {
  with_server(() => {
    kill()
    start(["SMTP=127.0.0.1:2525"])
    listen_at("relay", 2525)
    admin = logged_in("admin")
    scene(admin, add_live_payee(admin))
  })
}

fn say(line: Str) -> Text { write("relay", "{line}\r\n", 15s)[0].body }

fn answer_until_recipient() {
  expect say("220 relay.example").starts_with("EHLO")
  expect say("250 relay.example").starts_with("MAIL FROM:<accounts@example.com>")
  expect say("250 ok").starts_with("RCPT TO:<acme@payee.example>")
}

fn answer_until_data() {
  answer_until_recipient()
  expect say("250 ok").starts_with("DATA")
}

// Returns whether the server completed the mail.
fn receive_mail() -> Bool { say("354 go on").ends_with("\r\n.\r\n") }

test "a mail that the relay may have taken isn't sent again" {
  with_played_relay((admin, id) => {
    answer_until_data()
    expect receive_mail()
    if each(true, false) {
      close("relay")
    } else {
      kill()
      start([])
    }

    expect becomes_true(1m, () => statuses(admin, id) == [:unconfirmed])
  })
}

test "a mail that the relay defers is sent again" {
  with_played_relay((admin, id) => {
    answer_until_data()
    expect receive_mail()
    _ = say("451 4.3.0 try later")

    listen_at("relay", 2525)
    answer_until_data()
    expect receive_mail()
    _ = say("250 queued")
    expect becomes_true(10s, () => statuses(admin, id) == [:sent])
  })
}

test "a mail to an address that the relay refuses has failed" {
  with_played_relay((admin, id) => {
    answer_until_recipient()
    _ = say("550 5.1.1 no such user")
    expect becomes_true(10s, () => statuses(admin, id) == [:failed])
  })
}

test "a mail isn't completed if the payee stops being live while it's being sent" {
  with_played_relay((admin, id) => {
    answer_until_data()
    _ = put_bank(admin, id, bank("2222"))
    expect not receive_mail()
    expect becomes_true(1m, () => statuses(admin, id) == [:dropped])
  })
}

test "a mail is given up after its last try" {
  with_server(() => {
    admin = logged_in("admin")
    set_peer("smtp", :down)
    id = add_live_payee(admin)
    wait(2s)
    with Db = test_db.of_scene() {
      _ = db.execute("update {Notice.rows()} set tries = {max_timer_tries - 1}")
    }

    expect becomes_true(1m, () => statuses(admin, id) == [:failed])
  })
}

test "when the relay turns us away, the other notices hold back" {
  with_played_relay((admin, _) => {
    _ = say("554 5.7.1 not from you")
    other = add_live_payee(admin)
    wait(30s)
    expect admin.get("/payees/{other}/emails").int_at("items.0.tries") == 0
    expect becomes_true(2m, () => admin.get("/payees/{other}/emails").int_at("items.0.tries") > 0)
  })
}

test "an odd name doesn't stop an email, or send it to anyone else" {
  name = each(
    "Acme\r\nBcc: thief@example.com",
    "Acme\n.\nQUIT",
    "Acme\rLtd",
    "A\tB\u{7f}\u{1b}",
    "é".repeat(200),
  )
  with_server(() => {
    admin = logged_in("admin")
    since = checkpoint()
    id = add_payee_last_week(admin)
    store_name(name)
    _ = send_test(admin, id, "2027-02-22")
    wait(5s)
    _ = return_test(admin, id)
    wait(5s)
    expect statuses(admin, id) == [:sent, :sent]
    expect since.outgoing_calls("MAIL").size == 2
    expect since.outgoing_calls("MAIL thief@example.com").is_empty()
  })
}

// Gives every payee this name, as an earlier build could.
fn store_name(name: Str) {
  with Db = test_db.of_scene() { _ = db.execute("update payee set name = {name}") }
}

test "an email reads as if each control character or line separator in a name were a space" {
  breakers = line_breakers()[1..].map(char => "{char}")  // Postgres can't store the first.
  with_server(() => {
    admin = logged_in("admin")
    id = add_payee_last_week(admin)
    store_name("A{breakers.join("é")}Z")
    since = checkpoint()
    _ = send_test(admin, id, "2027-02-22")
    wait(5s)
    _ = return_test(admin, id)
    wait(5s)

    shown = "A{breakers.map(_ => " ").join("é")}Z"
    went_live = last_as_reply(since.outgoing_calls("MAIL acme@payee.example"))
    expect went_live.body.starts_with("Dear {shown},\n")
    returned = last_as_reply(since.outgoing_calls("MAIL admin@example.com"))
    expect returned.header("subject") == "Test entry returned for {shown}"
    expect returned.body.starts_with("The bank returned the test entry for {shown} (payee {id}).\n")
  })
}

// The scene gets the admin and Bob. Mail goes to the relay in relay.tests once Bob has joined.
fn with_bob(scene: fn(TestClient, TestClient)) {
  with_fake_relay(() => {
    (admin, bob) = (logged_in("admin"), invited("bob"))
    kill()
    start([relay.setting])
    scene(admin, bob)
  })
}

// The mails that have reached someone, or may have.
fn taken() -> List<Offer> {
  Relay.offers.filter(it => it.answer is :takes | :hangs_up_at_end)
}

fn takers() -> List<Text> { taken().map(it => it.address) }

test "the admin is emailed in place of a treasurer whose mailbox has closed" {
  with_bob((admin, bob) => {
    Relay.answers["bob@example.com"] = no_such_user()
    id = add_payee(bob)
    _ = put_bank(bob, id, bank("77441188"))
    _ = return_test(admin, id, version: 2)
    wait(10s)
    expect statuses(admin, id) == [:sent] and takers() == ["admin@example.com"]

    email = taken()[0].text
    expect email.contains("R03: The bank can't find the account.")
    expect email.contains("This email was refused for bob@example.com")
    expect not email.contains("disabled") and not email.contains("77441188")
  })
}

test "a return's email stays with its treasurer if the relay defers it, or may have taken it" {
  (answer, status) = each(
    (Answer.refuses("451 4.3.0 try later"), Status.sent),
    (Answer.hangs_up_at_end, Status.unconfirmed),
  )

  with_bob((admin, bob) => {
    Relay.answers["bob@example.com"] = answer
    id = add_payee(bob)
    _ = return_test(admin, id)
    expect becomes_true(5s, () => Relay.offers.size == 1)
    Relay.answers.clear()
    wait(30s)
    expect statuses(admin, id) == [status] and takers() == ["bob@example.com"]
  })
}

fn is_refusal(answer: Answer) -> Bool { answer is :refuses(_) | :refuses_at_end(_) }

fn final_answers() -> List<Answer> {
  [:takes, :hangs_up_at_end, no_such_user(), :refuses_at_end("552 5.3.4 too big")]
}

// Cy is the newest admin, and "admin" an earlier one.
test "one person hears of a return, unless neither its treasurer nor the newest admin can" {
  set_time_limit(5m)
  (adder, has_left) = each(("bob", false), ("bob", true), ("admin", false), ("cy", false))
  cys_answer = each(final_answers())
  adders_answer = if adder == "cy" { cys_answer } else { each(final_answers()) }
  with_bob((_, _) => {
    cy = new_admin("cy")
    Relay.answers["cy@example.com"] = cys_answer
    Relay.answers["{adder}@example.com"] = adders_answer
    id = add_payee(logged_in(adder))
    if has_left { set_disabled(cy, adder) }
    _ = return_test(cy, id)
    wait(30s)

    stays = not has_left and not is_refusal(adders_answer)
    (name, answer) = if stays { (adder, adders_answer) } else { ("cy", cys_answer) }
    offered = Relay.offers.map(it => it.address)
    expect Set.of(offered).size == offered.size
    if is_refusal(answer) {
      expect statuses(cy, id) == [:failed] and takers().is_empty() and offered.has("cy@example.com")
    } else {
      expect statuses(cy, id) == [if answer is :takes { Status.sent } else { Status.unconfirmed }]
      expect takers() == ["{name}@example.com"]
      email = taken()[0].text
      expect email.contains("R03") and (stays or email.contains("{adder}@example.com"))
      expect email.contains("disabled") == has_left
      expect email.contains("refused for") == (not stays and not has_left)
    }
  })
}

test "the admin hears of a return whose treasurer is refused on the last try, or has no true address" {
  is_last_try = each(true, false)
  with_bob((admin, bob) => {
    Relay.answers["bob@example.com"] = :refuses("451 4.3.0 try later")
    id = add_payee(bob)
    _ = return_test(admin, id)
    wait(2s)
    with Db = test_db.of_scene() {
      _ = if is_last_try {
        db.execute("update {Notice.rows()} set tries = {max_timer_tries - 1}")
      } else {
        // An earlier build could invite this one.
        db.execute("update st_member set name = 'a%b@example.com' where name = 'bob@example.com'")
      }
    }

    Relay.answers["bob@example.com"] = no_such_user()
    wait(30s)
    expect statuses(admin, id) == [:sent] and takers() == ["admin@example.com"]
  })
}

test "whatever fails while a refused email is passed on, the admin gets it at most once" {
  set_time_limit(10m)
  with_bob((admin, bob) => {
    Relay.answers["bob@example.com"] = no_such_user()
    id = add_payee(bob)
    simulate(() => {
      _ = return_test(admin, id)
      wait(2s)
    })

    _ = return_test(admin, id)  // The client tries again.
    wait(20m, jumps: 8)
    [status] = statuses(admin, id) else panic("there should be one notice")
    expect takers() == ["admin@example.com"] and status is :sent | :unconfirmed
      or takers().is_empty() and status is :unconfirmed
  })
}

fn retry_emails(treasurer: TestClient) -> Int {
  reply = treasurer.post("/emails/retry", "")
  expect reply.status() == 200
  reply.int_at("queued")
}

fn wrong_setting() -> Answer { :refuses("550 relay not permitted") }

fn set_address(treasurer: TestClient, id: Int, address: Str) {
  expect treasurer.patch("/payees/{id}", json.object().put("email", address).finish()).status()
    == 200
}

test "once the relay is mended, a retry sends the failed emails that are still true" {
  with_bob((admin, bob) => {
    Relay.usual = wrong_setting()
    (f, g, h) = (add_live_payee(admin, "f"), add_live_payee(admin, "g"), add_payee(bob, "h"))
    _ = return_test(admin, h)
    wait(10s)
    for id in [f, g, h] { expect statuses(admin, id) == [:failed] }

    _ = put_bank(admin, g, bank("2222"))
    set_address(admin, f, "new@payee.example")
    Relay.usual = :takes
    expect retry_emails(bob) == 2
    wait(10s)
    expect takers().sorted() == ["bob@example.com", "new@payee.example"]
    expect taken().all(it => not it.text.contains("refused for"))
    expect [f, g, h].map(id => statuses(admin, id)) == [[Status.sent], [:failed], [:sent]]
    expect retry_emails(admin) == 0
  })
}

// A payee whom Bob added, and what should have become of its emails.
data Followed {
  id: Int,
  address: Text,
  state: Text = "live",
  version: Int = 1,
  emails: List<Status> = [],
}

// The payee has just entered this state, or its email about that is tried again.
fn Followed.try_email(edit self, edit arrived: List<Text>) {
  if @state is not "live" | "needs_details" { return }
  @emails.push(match Relay.usual {
    :takes => :sent
    :hangs_up_at_end => :unconfirmed
    else => :failed
  })

  if is_refusal(Relay.usual) { return }
  arrived.push(if @state == "live" { @address } else { "bob@example.com" })
}

// Changes the payee's state, often to one that it has been in before.
fn Followed.change_state(edit self, edit rng: random.Rng, treasurer: TestClient) {
  reply = if @state == "needs_details" {
    @version += 1
    put_bank(treasurer, @id, bank("1111"))
  } else if @state == "prenote" or rng.below(3) == 0 {
    return_test(treasurer, @id, version: @version)
  } else {
    send_test(treasurer, @id, if @state == "live" { "2027-03-01" } else { "2027-02-22" })
  }

  expect reply.text_at("state") != @state
  @state = reply.text_at("state")
}

test "a retry sends each failed email about its payee's latest change, and touches no other" (
  seed: u32,
) {
  set_time_limit(5m)
  with_bob((admin, bob) => {
    var rng = random.new(seed), payees = List<Followed>(), arrived = List<Text>()
    for step in 0..40 {
      Relay.usual = [Answer.takes, :hangs_up_at_end, wrong_setting(), wrong_setting()][rng.below(4)]
      choice = if step == 0 { 0 } else { rng.below(8) }
      if choice == 0 {
        var new = Followed { id: add_live_payee(bob, "p{step}"), address: "p{step}@payee.example" }
        new.try_email(edit arrived)
        payees.push(new)
      } else if choice < 3 {
        var queued = 0
        for edit payee in payees {
          if payee.state is "live" | "needs_details" and payee.emails.last() == Status.failed {
            _ = payee.emails.pop()
            payee.try_email(edit arrived)
            queued += 1
          }
        }

        expect retry_emails(admin) == queued
      } else {
        edit payee = payees[rng.below(payees.size)]
        if choice == 3 {
          payee.address = "moved{step}@payee.example"
          set_address(admin, payee.id, payee.address)
        } else {
          payee.change_state(edit rng, admin)
          payee.try_email(edit arrived)
        }
      }

      wait(3s)
      expect takers().sorted() == arrived.sorted()
      for payee in payees { expect statuses(admin, payee.id) == payee.emails }
    }
  })
}

// The scene gets the admin, and a live payee whose email has failed. The relay has been mended.
fn with_failed_email(scene: fn(TestClient, Int)) {
  with_bob((admin, _) => {
    Relay.usual = wrong_setting()
    id = add_live_payee(admin)
    expect becomes_true(5s, () => statuses(admin, id) == [:failed])
    Relay.usual = :takes
    scene(admin, id)
  })
}

test "retries that overlap queue an email once" {
  with_failed_email((admin, id) => {
    counts = simulate(only: [], () => tasks.map_index(2, _ => retry_emails(admin)))
    wait(5s)
    expect counts.sorted() == [0, 1] and statuses(admin, id) == [:sent] and takers().size == 1
  })
}

test "whatever fails while an email is retried again and again, it's sent at most once" {
  set_time_limit(10m)
  with_failed_email((admin, id) => {
    simulate(() => {
      for _ in 0..2 {
        _ = admin.post("/emails/retry", "")
        wait(1s)
      }
    })

    _ = retry_emails(admin)
    wait(20m, jumps: 8)
    expect retry_emails(admin) == 0
    [status] = statuses(admin, id) else panic("there should be one notice")
    expect (status is :sent and takers().size == 1)
      or (status is :unconfirmed and takers().size <= 1)
  })
}

test "a retried email has all of its tries, and one from before the retry can't complete it" {
  with_failed_email((admin, id) => {
    with Db = test_db.of_scene() {
      stalled = db.one<Notice>("select * from {Notice.rows()}") else panic("there's a notice")
      _ = db.execute("update {Notice.rows()} set tries = {max_timer_tries}")
      Relay.usual = :refuses("451 4.3.0 try later")
      expect retry_emails(admin) == 1
      wait(3s)
      expect admin.get("/payees/{id}/emails").int_at("items.0.tries") == stalled.timer_tries
      expect not db.transaction(tx => hand_over(edit tx, stalled))
    }

    Relay.usual = :takes
    wait(30s)
    expect statuses(admin, id) == [:sent] and takers().size == 1
  })
}

test "a return with an uncommon code says to ask the bank, and its email is listed once it has gone" {
  with_server(() => {
    admin = logged_in("admin")
    since = checkpoint()
    id = add_payee(admin)
    expect return_test(admin, id, "R77").text_at("return_reason")
      == "Ask the bank what this code means"
    wait(10s)
    expect only_email(since, "admin").body.lines().has("R77: Ask the bank what this code means.")
    expect admin.get("/payees/{id}/emails").json_at("items")
      == `[{"id":1,"payee_id":1,"state_change":1,"kind":"returned","return_code":"R77",`
        + `"status":"sent","tries":1}]`
  })
}

// How often the payee's first email has been tried.
fn tries_of(treasurer: TestClient, id: Int) -> Int {
  treasurer.get("/payees/{id}/emails").int_at("items.0.tries")
}

test "after 550 5.4.1, the admin hears of a return only by a retry once its treasurer is disabled" {
  set_time_limit(2m)
  with_bob((admin, bob) => {
    Relay.answers["bob@example.com"] = :refuses("550 5.4.1 access denied")
    id = add_payee(bob)
    _ = return_test(admin, id)
    for tries in 1..=max_timer_tries {
      wait(3s)
      expect tries_of(admin, id) == tries
      expect statuses(admin, id)
        == [if tries < max_timer_tries { Status.queued } else { Status.failed }]
      move_clock(1h)
    }

    expect Relay.offers.all(it => it.address == "bob@example.com") and takers().is_empty()

    set_disabled(admin, "bob")
    expect retry_emails(admin) == 1
    wait(10s)
    expect takers() == ["admin@example.com"]
    email = taken()[0].text
    expect email.contains("bob@example.com, is disabled") and not email.contains("refused for")
    expect statuses(admin, id) == [:sent] and tries_of(admin, id) == 1
  })
}

test "an email that was passed on says that it was refused, even if its treasurer is then disabled" {
  with_bob((admin, bob) => {
    Relay.answers["bob@example.com"] = no_such_user()
    Relay.answers["admin@example.com"] = :refuses("451 4.3.0 try later")
    id = add_payee(bob)
    _ = return_test(admin, id)
    expect becomes_true(5s, () => Relay.offers.size == 2)

    set_disabled(admin, "bob")
    Relay.answers["admin@example.com"] = :takes
    wait(30s)
    expect takers() == ["admin@example.com"]
    email = taken()[0].text
    expect email.contains("refused for bob@example.com") and not email.contains("disabled")
    expect statuses(admin, id) == [:sent] and tries_of(admin, id) == 3
  })
}
