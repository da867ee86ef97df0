// Scenes of treasurers retrying the emails that have failed.
import random
import tasks
import server/scenarios { TestClient, becomes_true, wait }
import ./notices { Status, statuses }
import ./payee_routes { add_live_payee, add_payee, bank, put_bank, return_test, send_test }
import ./relay { Answer, FakeRelay, Relay, taken, takers, with_fake_relay, wrong_setting }

with scenarios, Relay = FakeRelay {}

pub fn retry_emails(treasurer: TestClient) -> Int {
  reply = treasurer.post("/emails/retry", "")
  expect reply.status() == 200
  reply.int_at("queued")
}

fn set_address(treasurer: TestClient, id: Int, address: Str) {
  expect treasurer.patch("/payees/{id}", json.object().put("email", address).finish()).status()
    == 200
}

test "once the relay is mended, a retry sends the failed emails that are still true" {
  with_fake_relay((admin, bob) => {
    Relay.usual = wrong_setting()
    (f, g, h) = (add_live_payee(admin, "f"), add_live_payee(admin, "g"), add_payee(bob, "h"))
    _ = return_test(admin, h)
    wait(10s)
    for id in [f, g, h] { expect statuses(admin, id) == [:failed] }

    _ = put_bank(admin, g, bank("2222"))
    set_address(admin, f, "new@payee.example")
    Relay.usual = :takes
    expect retry_emails(bob) == 2
    wait(10s)
    expect takers().sorted() == ["bob@example.com", "new@payee.example"]
    expect taken().all(it => not it.text.contains("refused for"))
    expect [f, g, h].map(id => statuses(admin, id)) == [[Status.sent], [:failed], [:sent]]
    expect retry_emails(admin) == 0
  })
}

// A payee whom Bob added, and what should have become of its emails.
data Followed {
  id: Int,
  address: Text,
  state: Text = "live",
  version: Int = 1,
  emails: List<Status> = [],
}

// The payee has just entered this state, or its email about that is tried again.
fn Followed.try_email(edit self, edit arrived: List<Text>) {
  if @state is not "live" | "needs_details" { return }
  @emails.push(match Relay.usual {
    :takes => :sent
    :hangs_up_at_end => :unconfirmed
    else => :failed
  })

  if Relay.usual.is_refusal() { return }
  arrived.push(if @state == "live" { @address } else { "bob@example.com" })
}

// Changes the payee's state, often to one that it has been in before.
fn Followed.change_state(edit self, edit rng: random.Rng, treasurer: TestClient) {
  reply = if @state == "needs_details" {
    @version += 1
    put_bank(treasurer, @id, bank("1111"))
  } else if @state == "prenote" or rng.below(3) == 0 {
    return_test(treasurer, @id, version: @version)
  } else {
    send_test(treasurer, @id, if @state == "live" { "2027-03-01" } else { "2027-02-22" })
  }

  expect reply.text_at("state") != @state
  @state = reply.text_at("state")
}

test "a retry sends each failed email about its payee's latest change, and touches no other" (
  seed: u32,
) {
  set_time_limit(5m)
  with_fake_relay((admin, bob) => {
    var rng = random.new(seed), payees = List<Followed>(), arrived = List<Text>()
    for step in 0..40 {
      Relay.usual = [Answer.takes, :hangs_up_at_end, wrong_setting(), wrong_setting()][rng.below(4)]
      choice = if step == 0 { 0 } else { rng.below(8) }
      if choice == 0 {
        var new = Followed { id: add_live_payee(bob, "p{step}"), address: "p{step}@payee.example" }
        new.try_email(edit arrived)
        payees.push(new)
      } else if choice < 3 {
        var queued = 0
        for edit payee in payees {
          if payee.state is "live" | "needs_details" and payee.emails.last() == Status.failed {
            _ = payee.emails.pop()
            payee.try_email(edit arrived)
            queued += 1
          }
        }

        expect retry_emails(admin) == queued
      } else {
        edit payee = payees[rng.below(payees.size)]
        if choice == 3 {
          payee.address = "moved{step}@payee.example"
          set_address(admin, payee.id, payee.address)
        } else {
          payee.change_state(edit rng, admin)
          payee.try_email(edit arrived)
        }
      }

      wait(3s)
      expect takers().sorted() == arrived.sorted()
      for payee in payees { expect statuses(admin, payee.id) == payee.emails }
    }
  })
}

// Adds a live payee whose email fails, and then mends the fake relay.
pub fn add_payee_with_failed_email(treasurer: TestClient) -> Int {
  Relay.usual = wrong_setting()
  id = add_live_payee(treasurer)
  expect becomes_true(5s, () => statuses(treasurer, id) == [:failed])
  Relay.usual = :takes
  id
}

test "retries that overlap queue an email once" {
  with_fake_relay((admin, _) => {
    id = add_payee_with_failed_email(admin)
    counts = simulate(only: [], () => tasks.map_index(2, _ => retry_emails(admin)))
    wait(5s)
    expect counts.sorted() == [0, 1] and statuses(admin, id) == [:sent] and takers().size == 1
  })
}

test "whatever fails while an email is retried again and again, it's sent at most once" {
  set_time_limit(10m)
  with_fake_relay((admin, _) => {
    id = add_payee_with_failed_email(admin)
    simulate(() => {
      for _ in 0..2 {
        _ = admin.post("/emails/retry", "")
        wait(1s)
      }
    })

    _ = retry_emails(admin)
    wait(20m, jumps: 8)
    expect retry_emails(admin) == 0
    [status] = statuses(admin, id) else panic("there should be one notice")
    expect (status is :sent and takers().size == 1)
      or (status is :unconfirmed and takers().size <= 1)
  })
}
