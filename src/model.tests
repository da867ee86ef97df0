// Runs random histories of one payee through the server, beside a model that's written from SPEC.md
// and NOTES.md and shares no code with it.
import random
import server/scenarios { TestClient, checkpoint, wait }
import ./calendar { date }
import ./holidays { put_holiday }
import ./main { jump_to, with_server }
import ./payee_routes { add_payee, bank, put_bank, return_test, send_test }
import ./payments { pay }
import ./treasurers { logged_in }
import ./ach

with scenarios

// Days are counted from Monday 2027-03-01.
data Model {
  today: Int = 0,
  holidays: List<Int> = [],
  account: Text = "1111",
  version: Int = 1,
  changed_on: Int? = none,
  sent_on: Int? = none,
  is_returned: Bool = false,
}

fn Model.state(self) -> Text {
  if @is_returned { return "needs_details" }
  sent_on = @sent_on else return "prenote"
  var passed = 0
  for day in sent_on + 1..@today {
    if day.floor_mod(7) < 5 and not @holidays.has(day) { passed += 1 }
  }

  if passed >= 3 { "live" } else { "waiting" }
}

fn day_text(day: Int) -> Text {
  "{date("2027-03-01").plus_days(day) else panic("it's in range")}"
}

// Takes one step, both in the model and on the server.
fn Model.step(edit self, edit rng: random.Rng, admin: TestClient, id: Int) {
  day = @today + 1 - rng.below(6)
  match rng.below(12) {
    0 => {
      account: ach.AccountNumber = if rng.below(2) == 0 { "1111" } else { "2222" }
      expect put_bank(admin, id, bank(account)).status() == 200
      if account == @account and not @is_returned { return }
      self = Model {
        today: @today,
        holidays: @holidays,
        account,
        version: @version + 1,
        changed_on: @today,
      }
    }
    1 => {
      expect return_test(admin, id, version: @version).status()
        == if @is_returned { 409 } else { 200 }
      @is_returned = true
    }
    2 | 3 | 4 => {
      is_allowed = not @is_returned and (@changed_on else day) <= day <= @today
      expect send_test(admin, id, day_text(day), @version).status()
        == if is_allowed { 200 } else { 409 }
      if is_allowed { @sent_on = day }
    }
    5 | 6 if @holidays.has(day) => {
      expect admin.delete("/holidays/{day_text(day)}").status() == 204
      @holidays.retain(holiday => holiday != day)
    }
    5 | 6 => {
      expect put_holiday(admin, day_text(day)).status() == 204
      @holidays.push(day)
    }
    else => {
      @today += 1 + rng.below(3)
      jump_to("{day_text(@today)}T12:00:00Z")
    }
  }
}

test "payments and emails agree with the model through random histories" {
  set_time_limit(5m)
  var rng = random.new(each(1, 2, 3, 4))
  with_server(() => {
    since = checkpoint()
    id = add_payee(logged_in("admin"))
    var model = Model {}, entered = List<Text>()
    for _ in 0..120 {
      was = model.state()
      model.step(edit rng, logged_in("admin"), id)
      state = model.state()
      if state != was {
        entered.push(state)
        wait(2s)
      }

      decision = pay(id)
      expect decision.text_at("payee_state") == state
      expect decision.json_at("approved") == "{state == "live"}"
      if state == "live" {
        expect decision.text_at("pay_to.account_number") == model.account
      }

      expect since.outgoing_calls("MAIL acme@payee.example").size
        == entered.count(it => it == "live")
      expect since.outgoing_calls("MAIL admin@example.com").size
        == entered.count(it => it == "needs_details")
    }

    expect ["prenote", "waiting", "live", "needs_details"].all(state => entered.has(state))
  })
}
