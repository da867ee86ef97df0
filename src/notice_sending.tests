// In these scenes the test plays the relay, a line at a time. relay.tests says when to use which.
import server/scenarios { TestClient, becomes_true, close, kill, listen_at, start, wait, write }
import ./main { with_server }
import ./notices { statuses, tries_of }
import ./payee_routes { add_live_payee, bank, put_bank }
import ./treasurers { logged_in }

with scenarios

// The scene gets the admin, and a live payee whose email is waiting for the relay's greeting.
fn with_played_relay(scene: fn(TestClient, Int)) {
  with_server(() => {
    kill()
    start(["SMTP=127.0.0.1:2525"])
    listen_at("relay", 2525)
    admin = logged_in("admin")
    scene(admin, add_live_payee(admin))
  })
}

fn say(line: Str) -> Text { write("relay", "{line}\r\n", 15s)[0].body }

fn answer_until_recipient() {
  expect say("220 relay.example").starts_with("EHLO")
  expect say("250 relay.example").starts_with("MAIL FROM:<accounts@example.com>")
  expect say("250 ok").starts_with("RCPT TO:<acme@payee.example>")
}

fn answer_until_data() {
  answer_until_recipient()
  expect say("250 ok").starts_with("DATA")
}

// Returns whether the server completed the mail.
fn receive_mail() -> Bool { say("354 go on").ends_with("\r\n.\r\n") }

test "a mail that the relay may have taken isn't sent again" {
  with_played_relay((admin, id) => {
    answer_until_data()
    expect receive_mail()
    if each(true, false) {
      close("relay")
    } else {
      kill()
      start([])
    }

    expect becomes_true(1m, () => statuses(admin, id) == [:unconfirmed])
  })
}

test "a mail that the relay defers is sent again" {
  with_played_relay((admin, id) => {
    answer_until_data()
    expect receive_mail()
    _ = say("451 4.3.0 try later")

    listen_at("relay", 2525)
    answer_until_data()
    expect receive_mail()
    _ = say("250 queued")
    expect becomes_true(10s, () => statuses(admin, id) == [:sent])
  })
}

test "a mail to an address that the relay refuses has failed" {
  with_played_relay((admin, id) => {
    answer_until_recipient()
    _ = say("550 5.1.1 no such user")
    expect becomes_true(10s, () => statuses(admin, id) == [:failed])
  })
}

test "a mail isn't completed if the payee stops being live while it's being sent" {
  with_played_relay((admin, id) => {
    answer_until_data()
    _ = put_bank(admin, id, bank("2222"))
    expect not receive_mail()
    expect becomes_true(1m, () => statuses(admin, id) == [:dropped])
  })
}

test "when the relay turns us away, the other notices hold back" {
  with_played_relay((admin, _) => {
    _ = say("554 5.7.1 not from you")
    other = add_live_payee(admin)
    wait(30s)
    expect tries_of(admin, other) == 0
    expect becomes_true(2m, () => tries_of(admin, other) > 0)
  })
}
