// Runs random histories through the server, beside a model that's written from SPEC.md and NOTES.md
// and shares no code with it. Five payees overlap, with treasurers who come and go, and waits of
// several lengths.
import json { Json }
import random
import server/scenarios { TestClient, checkpoint, kill, start, wait }
import ./calendar { date }
import ./holidays { put_holiday }
import ./main { jump_to, with_server }
import ./payee_routes { add_payee, bank, put_bank, return_test, send_test }
import ./payments { pay }
import ./treasurers { invited, logged_in, new_admin, set_disabled }
import ./ach

with scenarios

// These two add the payees.
const treasurer_names: List<Text> = ["admin", "ann"]

// Days are counted from Monday 2027-03-01.
data Model {
  today: Int = 0,
  holidays: List<Int> = [],
  banking_days: Int = 3,
  payees: List<ModelPayee> = [],
  admins: List<Text> = ["admin"],  // In the order that they were added.
  disabled: List<Text> = [],
  told: List<Text> = [],  // Who was to be emailed for each return.
}

data ModelPayee {
  id: Int,
  name: Text,
  added_by: Text,
  account: Text = "1111",
  version: Int = 1,
  entered_on: Int = 0,
  sent_on: Int? = none,
  banking_days: Int = 0,
  is_returned: Bool = false,
  entered: List<Text> = ["prenote"],  // Each state that it has been in, in order.
}

fn Model.is_banking_day(self, day: Int) -> Bool { day.floor_mod(7) < 5 and not @holidays.has(day) }

fn Model.state_of(self, payee: ModelPayee) -> Text {
  if payee.is_returned { return "needs_details" }
  sent_on = payee.sent_on else return "prenote"
  var passed = 0
  for day in sent_on + 1..@today {
    if @is_banking_day(day) { passed += 1 }
  }

  if passed >= payee.banking_days { "live" } else { "waiting" }
}

fn Model.last_day_of(self, payee: ModelPayee) -> Text? {
  var day = try payee.sent_on, left = payee.banking_days
  while left > 0 {
    day += 1
    if @is_banking_day(day) { left -= 1 }
  }

  day_text(day)
}

fn Model.last_admin(self) -> Text { @admins[@admins.size - 1] }

fn Model.stand_in_for(self, name: Str) -> Text {
  if @disabled.has(name) { @last_admin() } else { name }
}

fn day_text(day: Int) -> Text {
  "{date("2027-03-01").plus_days(day) else panic("it's in range")}"
}

// Takes one step, both in the model and on the server.
fn Model.step(edit self, edit rng: random.Rng, treasurer: TestClient) {
  day = @today + 1 - rng.below(6)
  edit payee = @payees[rng.below(@payees.size)]
  version = if rng.below(8) == 0 { payee.version - 1 } else { payee.version }
  takes_news = version == payee.version and not payee.is_returned
  match rng.below(23) {
    0 | 1 | 2 => {
      account: ach.AccountNumber = if rng.below(3) == 0 { "2222" } else { "1111" }
      expect put_bank(treasurer, payee.id, bank(account)).status() == 200
      if account == payee.account and not payee.is_returned { return }
      payee.account = account
      payee.version += 1
      payee.entered_on = @today
      payee.sent_on = none
      payee.is_returned = false
    }
    3 | 19 => {
      expect return_test(treasurer, payee.id, version: version).status()
        == if takes_news { 200 } else { 409 }
      if not takes_news { return }
      payee.is_returned = true
      payee.sent_on = none
      @told.push(@stand_in_for(payee.added_by))
    }
    4..=9 => {
      is_allowed = takes_news and payee.entered_on <= day <= @today
      expect send_test(treasurer, payee.id, day_text(day), version).status()
        == if is_allowed { 200 } else { 409 }
      if not is_allowed { return }
      payee.sent_on = day
      payee.banking_days = @banking_days
    }
    10 => {
      contact = json.object().put("name", "Renamed").put("email", "{payee.name}@payee.example")
      expect treasurer.patch("/payees/{payee.id}", contact.finish()).status() == 200
    }
    11..=15 => @toggle_holiday(treasurer, @today + 4 - rng.below(10))
    16 => {
      @banking_days = 1 + rng.below(6)
      kill()
      start(["BANKING_DAYS={@banking_days}"])
    }
    17 => @toggle_disabled(treasurer_names[rng.below(2)])
    18 => {
      @admins.push("admin{@admins.size}")
      _ = new_admin(@last_admin())
    }
    else => {
      // In New York that's the first hour of the day, or one of the last two.
      @today += 1 + rng.below(3)
      is_early = rng.below(2) == 0
      jump_to(
        if is_early { "{day_text(@today)}T05:00:00Z" } else { "{day_text(@today + 1)}T03:00:00Z" }
      )
    }
  }
}

fn Model.toggle_holiday(edit self, treasurer: TestClient, day: Int) {
  if @holidays.has(day) {
    expect treasurer.delete("/holidays/{day_text(day)}").status() == 204
    @holidays.retain(holiday => holiday != day)
  } else {
    expect put_holiday(treasurer, day_text(day)).status() == 204
    @holidays.push(day)
  }
}

fn Model.toggle_disabled(edit self, name: Str) {
  if name == @last_admin() { return }
  was_disabled = @disabled.has(name)
  set_disabled(logged_in(@last_admin()), name, not was_disabled)
  if was_disabled { @disabled.retain(it => it != name) } else { @disabled.push(name) }
}

// Returns whether any payee's state has changed since the last call.
fn Model.note_states(edit self) -> Bool {
  var has_changed = false
  for at, state in @payees.map(payee => @state_of(payee)) {
    if @payees[at].entered.last() == state { continue }
    @payees[at].entered.push(state)
    has_changed = true
  }

  has_changed
}

data Listed { state: Text, details_version: Int, last_banking_day: Text? }
data Listing is Json { items: List<Listed> }

fn Model.check_payees(self, treasurer: TestClient) {
  expect json.decode<Listing>(treasurer.get("/payees").body).items == @payees.map(payee => Listed {
    state: @state_of(payee),
    details_version: payee.version,
    last_banking_day: @last_day_of(payee),
  })

  for payee in @payees {
    (decision, state) = (pay(payee.id), @state_of(payee))
    expect decision.text_at("payee_state") == state
    expect decision.json_at("approved") == "{state == "live"}"
    expect decision.contains("pay_to") == (state == "live")
    if state == "live" {
      expect decision.text_at("pay_to.account_number") == payee.account
    }
  }
}

fn Model.check_emails(self, since: scenarios.Checkpoint) {
  for payee in @payees {
    expect since.outgoing_calls("MAIL {payee.name}@payee.example").size == payee.times("live")
  }

  for name in treasurer_names + @admins {
    expect since.outgoing_calls("MAIL {name}@example.com").size == @told.count(it => it == name)
  }

  // Whoever has left, each return is told to one person.
  expect since.outgoing_calls("MAIL").size
    == @payees.sum(payee => payee.times("live") + payee.times("needs_details"))
}

fn ModelPayee.times(self, state: Str) -> Int { @entered.count(it => it == state) }

// Checks the server after each step, and returns the model as it was before and after each.
fn run_history(seed: Int, steps: Int) -> List<Model> {
  var rng = random.new(seed), model = Model {}
  var treasurers: List<TestClient> = [logged_in("admin"), invited("ann")]
  since = checkpoint()
  for at, name in ["acme", "bolt", "crux", "dune", "echo"] {
    id = add_payee(treasurers[at % 2], name)
    model.payees.push(ModelPayee { id, name, added_by: treasurer_names[at % 2] })
  }

  var history: List<Model> = [model]
  for _ in 0..steps {
    was = copy model
    model.step(edit rng, treasurers[rng.below(2)])
    if model.today != was.today or model.disabled != was.disabled {
      treasurers = treasurer_names.map(name => logged_in(model.stand_in_for(name)))
    }

    if model.note_states() { wait(2s) }
    model.check_payees(treasurers[0])
    model.check_emails(since)
    history.push(model)
  }

  history
}

// Whether one change to the calendar moved the last days of several waits, and left another alone.
fn moves_only_some(was: Model, now: Model) -> Bool {
  tested = now.payees.filter(payee => payee.sent_on is not none)
  moved = tested.count(payee => was.last_day_of(payee) != now.last_day_of(payee))
  2 <= moved < tested.size
}

test "payees, payments and emails agree with the model through long histories" {
  set_time_limit(5m)
  seed = each(1, 2, 3, 4)
  with_server(() => {
    history = run_history(seed, 160)

    // The history has to reach the cases that matter.
    payees = history[160].payees
    for state in ["prenote", "waiting", "live", "needs_details"] {
      expect payees.any(payee => payee.entered[1..].has(state))
    }

    expect history[160].told.any(name => not treasurer_names.has(name))
    expect List.filled_by(160, at => moves_only_some(history[at], history[at + 1])).has(true)
  })
}

// `stet test --for` tries new seeds here.
test "they agree through any short history" (seed: u32) {
  set_time_limit(5m)
  with_server(() => { _ = run_history(seed, 30) })
}
