// Runs random histories through the server, beside a model that's written from SPEC.md and NOTES.md
// and shares no code with it. Five payees overlap, with treasurers who come and go, waits of
// several lengths, and batches that may be rejected.
import json { Json }
import random
import server/scenarios { TestClient, checkpoint, kill, start, wait }
import ./admins { new_admin }
import ./batch_routes {
  cancel_batch, entries_of, file_of, make_batch, make_batch_of, reject_batch, send_batch,
}
import ./calendar { date }
import ./holidays { put_holiday }
import ./main { jump_to, with_server }
import ./payee_routes { add_payee, bank, put_bank, return_test, return_trace, send_test }
import ./payments { pay }
import ./replies { is_conflict }
import ./treasurers { invited, logged_in, set_disabled }
import ./ach

with scenarios

// These two add the payees.
const treasurer_names: List<Text> = ["admin", "ann"]

// Days are counted from Monday 2027-03-01.
data Model {
  today: Int = 0,
  holidays: List<Int> = [],
  banking_days: Int = 3,
  payees: List<ModelPayee> = [],
  admins: List<Text> = ["admin"],  // In the order that they were added.
  disabled: List<Text> = [],
  told: List<Text> = [],  // Who was to be emailed for each return.
  batches: List<ModelBatch> = [],
}

data ModelBatch {
  id: Int,
  made_on: Int,
  entries: List<ModelEntry>,
  file: Text,
  status: Text = "open",
  at_rejection: List<(Text?, Text)> = [],  // Each entry's outcome, and its payee's state.
}

// `at` is the payee's place in the model's list.
data ModelEntry { at: Int, version: Int, account: Text, trace_number: Text, outcome: Text? = none }

data ModelPayee {
  id: Int,
  name: Text,
  added_by: Text,
  account: Text = "1111",
  version: Int = 1,
  entered_on: Int = 0,
  sent_on: Int? = none,
  banking_days: Int = 0,
  is_returned: Bool = false,
  entered: List<Text> = ["prenote"],  // Each state that it has been in, in order.
}

fn Model.is_banking_day(self, day: Int) -> Bool { day.floor_mod(7) < 5 and not @holidays.has(day) }

fn Model.state_of(self, payee: ModelPayee) -> Text {
  if payee.is_returned { return "needs_details" }
  sent_on = payee.sent_on else return "prenote"
  var passed = 0
  for day in sent_on + 1..@today {
    if @is_banking_day(day) { passed += 1 }
  }

  if passed >= payee.banking_days { "live" } else { "waiting" }
}

fn Model.last_day_of(self, payee: ModelPayee) -> Text? {
  var day = try payee.sent_on, left = payee.banking_days
  while left > 0 {
    day += 1
    if @is_banking_day(day) { left -= 1 }
  }

  day_text(day)
}

fn Model.last_admin(self) -> Text { @admins[@admins.size - 1] }

fn Model.stand_in_for(self, name: Str) -> Text {
  if @disabled.has(name) { @last_admin() } else { name }
}

fn day_text(day: Int) -> Text {
  "{date("2027-03-01").plus_days(day) else panic("it's in range")}"
}

// Picks a choice in proportion to its weight. Changing the weights, or even their order, gives each
// seed another history, and the long tests' seeds may then miss a case that they have to reach.
fn choose<T: Copy + Owned>(edit rng: random.Rng, weights: [(T, Size)]) -> T {
  tickets = weights.flat_map(((choice, weight)) => List.filled(weight, choice))
  tickets[rng.below(tickets.size)]
}

type Step =
  | enter_details
  | record_return
  | record_test_entry
  | rename
  | toggle_holiday
  | change_banking_days
  | toggle_disabled
  | add_admin
  | let_days_pass

const step_weights: List<(Step, Size)> = [
  (:enter_details, 3),
  (:record_return, 1),
  (:record_test_entry, 6),
  (:rename, 1),
  (:toggle_holiday, 5),
  (:change_banking_days, 1),
  (:toggle_disabled, 1),
  (:add_admin, 1),
  (:record_return, 1),
  (:let_days_pass, 3),
]

// Takes one step, both in the model and on the server.
fn Model.step(edit self, edit rng: random.Rng, treasurer: TestClient) {
  day = @today + 1 - rng.below(6)
  at = rng.below(@payees.size)
  edit payee = @payees[at]
  version = if rng.below(8) == 0 { payee.version - 1 } else { payee.version }
  takes_news = version == payee.version and not payee.is_returned
  match choose(edit rng, step_weights) {
    :enter_details => {
      account: ach.AccountNumber = if rng.below(3) == 0 { "2222" } else { "1111" }
      payee.enter_details(treasurer, account, @today)
    }
    :record_return => {
      expect return_test(treasurer, payee.id, version: version).status()
        == if takes_news { 200 } else { 409 }
      if takes_news { @note_return(at) }
    }
    :record_test_entry => {
      is_allowed = takes_news and payee.entered_on <= day <= @today
      expect send_test(treasurer, payee.id, day_text(day), version).status()
        == if is_allowed { 200 } else { 409 }
      if is_allowed { payee.note_test_entry(day, @banking_days) }
    }
    :rename => {
      contact = json.object().put("name", "Renamed").put("email", "{payee.name}@payee.example")
      expect treasurer.patch("/payees/{payee.id}", contact.finish()).status() == 200
    }
    :toggle_holiday => @toggle_holiday(treasurer, @today + 4 - rng.below(10))
    :change_banking_days => {
      @banking_days = 1 + rng.below(6)
      kill()
      start(["BANKING_DAYS={@banking_days}"])
    }
    :toggle_disabled => @toggle_disabled(treasurer_names[rng.below(2)])
    :add_admin => {
      @admins.push("admin{@admins.size}")
      _ = new_admin(@last_admin())
    }
    :let_days_pass => {
      // In New York that's the first hour of the day, or one of the last two.
      @today += 1 + rng.below(3)
      is_early = rng.below(2) == 0
      jump_to(
        if is_early { "{day_text(@today)}T05:00:00Z" } else { "{day_text(@today + 1)}T03:00:00Z" }
      )
    }
  }
}

fn ModelPayee.note_test_entry(edit self, sent_on: Int, banking_days: Int) {
  @sent_on = sent_on
  @banking_days = banking_days
}

fn Model.note_return(edit self, at: Int) {
  @payees[at].is_returned = true
  @payees[at].sent_on = none
  @told.push(@stand_in_for(@payees[at].added_by))
}

fn ModelPayee.enter_details(
  edit self,
  treasurer: TestClient,
  account: ach.AccountNumber,
  today: Int,
) {
  expect put_bank(treasurer, @id, bank(account)).status() == 200
  if account == @account and not @is_returned { return }
  @account = account
  @version += 1
  @entered_on = today
  @sent_on = none
  @is_returned = false
}

type BatchStep = make_of_all | make_of_some | follow_up(FollowUp)
type FollowUp = cancel | return_entry | send | give_all_new_details

const batch_step_weights: List<(BatchStep, Size)> = [
  (:make_of_all, 1),
  (:make_of_some, 2),
  (:follow_up(:cancel), 1),
  (:follow_up(:return_entry), 1),
  (:follow_up(:send), 4),
  (:follow_up(:give_all_new_details), 1),
]

fn Model.batch_step(edit self, edit rng: random.Rng, treasurer: TestClient) {
  match choose(edit rng, batch_step_weights) {
    :follow_up(step) if not @batches.is_empty() => @follow_up(step, edit rng, treasurer)
    :make_of_all => @make_of_all(treasurer)
    :make_of_some | :follow_up(_) => {
      among = @payees.map(payee => payee.id).filter(_ => rng.below(2) == 0)
      @make(make_batch_of(treasurer, among.reversed()), among, treasurer)
    }
  }
}

// Takes a step that follows one of the last two batches.
fn Model.follow_up(edit self, step: FollowUp, edit rng: random.Rng, treasurer: TestClient) {
  at = @batches.size - 1 - rng.below(min(@batches.size, 2))
  match step {
    :cancel => @cancel(treasurer, at)
    :return_entry =>
      @return_entry(treasurer, @batches[at].entries[rng.below(@batches[at].entries.size)])
    :send => @send(
      treasurer,
      at,
      [@batches[at].made_on - 1, @batches[at].made_on, @today, @today + 1][rng.below(4)],
    )
    // Otherwise few payees would be in `prenote` together.
    :give_all_new_details => for edit payee in @payees {
      payee.enter_details(treasurer, "3333", @today)
    }
  }
}

fn Model.cancel(edit self, treasurer: TestClient, at: Int) {
  reply = cancel_batch(treasurer, @batches[at].id)
  if @batches[at].status != "open" { return expect_conflict(reply, "batch_closed") }
  expect reply.status() == 200
  @batches[at].status = "cancelled"
}

fn Model.make_of_all(edit self, treasurer: TestClient) {
  @make(make_batch(treasurer), @payees.map(payee => payee.id), treasurer)
}

fn expect_conflict(reply: scenarios.Reply, code: Str) { expect is_conflict(reply, code) }

fn Model.make(edit self, reply: scenarios.Reply, among: [Int], treasurer: TestClient) {
  in_open_batches =
    @batches.filter(batch => batch.status == "open").flat_map(batch => batch.entries)
  var entries = List<ModelEntry>(), used = @batches.sum(batch => batch.entries.size)
  for at, payee in @payees {
    if not among.has(payee.id) or @state_of(payee) != "prenote" { continue }
    if in_open_batches.any(entry => entry.at == at and entry.version == payee.version) { continue }
    used += 1
    entries.push(ModelEntry {
      at,
      version: payee.version,
      account: payee.account,
      trace_number: "01140153{used.zero_pad(7)}",
    })
  }

  if entries.is_empty() { return expect_conflict(reply, "nothing_to_send") }
  expect reply.int_at("entry_count") == entries.size
  id = reply.int_at("id")
  file = file_of(treasurer, id).body
  lines = file.lines()
  var effective_on = @today + 1
  while not @is_banking_day(effective_on) { effective_on += 1 }
  expect lines[1][69..75] == day_text(effective_on)[2..].replace("-", "")
  expect lines[0][33] == 'A' + @batches.count(batch => batch.made_on == @today) % 26
  expect lines
      .filter(line => line.starts_with("6"))
      .map(line => "{line[12..29].trim()} {line[79..]}")
    == entries.map(entry => "{entry.account} {entry.trace_number}")

  @batches.push(ModelBatch { id, made_on: @today, entries, file })
}

fn Model.send(edit self, treasurer: TestClient, at: Int, day: Int) {
  batch = copy @batches[at]
  reply = send_batch(treasurer, batch.id, day_text(day))
  if batch.status != "open" { return expect_conflict(reply, "batch_closed") }
  if day < batch.made_on { return expect_conflict(reply, "sent_too_early") }
  if day > @today { return expect_conflict(reply, "sent_in_future") }

  @batches[at].status = "sent"
  for edit entry in @batches[at].entries {
    edit payee = @payees[entry.at]
    if payee.version > entry.version {
      entry.outcome = "details_changed"
    } else if payee.is_returned {
      entry.outcome = "needs_details"
    } else if payee.sent_on is not none {
      entry.outcome = "already_recorded"
    } else {
      expect payee.account == entry.account
      entry.outcome = "recorded"
      payee.note_test_entry(day, @banking_days)
    }
  }

  expect reply.int_at("recorded_count")
    == @batches[at].entries.count(entry => entry.outcome == "recorded")
}

// Rejects one of the last three batches, or sends a new one so that there's more to reject.
fn Model.rejection_step(edit self, edit rng: random.Rng, treasurer: TestClient) {
  if rng.below(2) == 0 and not @batches.is_empty() {
    return @reject(treasurer, @batches.size - 1 - rng.below(min(@batches.size, 3)))
  }

  @make_of_all(treasurer)

  // Without the next two, few rejections would find a payee that's `already_recorded`, or live.
  edit payee = @payees[rng.below(@payees.size)]
  if payee.sent_on is none and not payee.is_returned {
    expect send_test(treasurer, payee.id, day_text(@today), payee.version).status() == 200
    payee.note_test_entry(@today, @banking_days)
  }

  if not @batches.is_empty() { @send(treasurer, @batches.size - 1, @today) }
  if rng.below(2) == 0 {
    @today += 7
    jump_to("{day_text(@today)}T17:00:00Z")
  }
}

fn Model.reject(edit self, treasurer: TestClient, at: Int) {
  batch = copy @batches[at]
  reply = reject_batch(treasurer, batch.id)
  if batch.status != "sent" { return expect_conflict(reply, "batch_not_sent") }

  @batches[at].status = "cancelled"
  @batches[at].at_rejection = batch.entries.map(it => (it.outcome, @state_of(@payees[it.at])))

  var withdrawn = 0
  for entry in batch.entries {
    edit payee = @payees[entry.at]
    if payee.version != entry.version or payee.sent_on is none { continue }
    payee.sent_on = none
    withdrawn += 1
  }

  expect reply.int_at("withdrawn_count") == withdrawn
}

fn Model.return_entry(edit self, treasurer: TestClient, entry: ModelEntry) {
  reply = return_trace(treasurer, entry.trace_number)
  payee = @payees[entry.at]
  if payee.version != entry.version { return expect_conflict(reply, "details_changed") }
  if payee.is_returned { return expect_conflict(reply, "needs_details") }
  expect reply.int_at("id") == payee.id
  @note_return(entry.at)
}

fn Model.check_batches(self, treasurer: TestClient) {
  expect treasurer.get("/batches").int_at("items.size") == @batches.size
  var sent_details = Set<(Int, Int)>()
  for batch in @batches {
    expect treasurer.get("/batches/{batch.id}").text_at("status") == batch.status
    expect entries_of(treasurer, batch.id).map(
      it => (
        it.payee_id.value,
        it.details_version,
        it.trace_number,
        it.outcome.map(outcome => "{outcome}"),
      )
    ) == batch.entries.map(it => (@payees[it.at].id, it.version, it.trace_number, it.outcome))

    if batch.status == "cancelled" { continue }
    expect file_of(treasurer, batch.id).body == batch.file
    for entry in batch.entries {
      expect not sent_details.has((entry.at, entry.version))
      sent_details.add((entry.at, entry.version))
    }
  }
}

fn Model.toggle_holiday(edit self, treasurer: TestClient, day: Int) {
  if @holidays.has(day) {
    expect treasurer.delete("/holidays/{day_text(day)}").status() == 204
    @holidays.retain(holiday => holiday != day)
  } else {
    expect put_holiday(treasurer, day_text(day)).status() == 204
    @holidays.push(day)
  }
}

fn Model.toggle_disabled(edit self, name: Str) {
  if name == @last_admin() { return }
  was_disabled = @disabled.has(name)
  set_disabled(logged_in(@last_admin()), name, not was_disabled)
  if was_disabled { @disabled.retain(it => it != name) } else { @disabled.push(name) }
}

// Returns whether any payee's state has changed since the last call.
fn Model.note_states(edit self) -> Bool {
  var has_changed = false
  for at, state in @payees.map(payee => @state_of(payee)) {
    if @payees[at].entered.last() == state { continue }
    @payees[at].entered.push(state)
    has_changed = true
  }

  has_changed
}

data Listed { state: Text, details_version: Int, last_banking_day: Text? }
data Listing is Json { items: List<Listed> }

fn Model.check_payees(self, treasurer: TestClient) {
  expect json.decode<Listing>(treasurer.get("/payees").body).items == @payees.map(payee => Listed {
    state: @state_of(payee),
    details_version: payee.version,
    last_banking_day: @last_day_of(payee),
  })

  for payee in @payees {
    (decision, state) = (pay(payee.id), @state_of(payee))
    expect decision.text_at("payee_state") == state
    expect decision.json_at("approved") == "{state == "live"}"
    expect decision.contains("pay_to") == (state == "live")
    if state == "live" {
      expect decision.text_at("pay_to.account_number") == payee.account
    }
  }
}

fn Model.check_emails(self, since: scenarios.Checkpoint) {
  for payee in @payees {
    expect since.outgoing_calls("MAIL {payee.name}@payee.example").size == payee.times("live")
  }

  for name in treasurer_names + @admins {
    expect since.outgoing_calls("MAIL {name}@example.com").size == @told.count(it => it == name)
  }

  // Whoever has left, each return is told to one person.
  expect since.outgoing_calls("MAIL").size
    == @payees.sum(payee => payee.times("live") + payee.times("needs_details"))
}

fn ModelPayee.times(self, state: Str) -> Int { @entered.count(it => it == state) }

// Checks the server after each step, and returns the model as it was before and after each.
fn run_history(
  seed: Int,
  steps: Int,
  has_batches: Bool = false,
  has_rejections: Bool = false,
) -> List<Model> {
  var rng = random.new(seed), model = Model {}
  var treasurers: List<TestClient> = [logged_in("admin"), invited("ann")]
  since = checkpoint()
  for at, name in ["acme", "bolt", "crux", "dune", "echo"] {
    id = add_payee(treasurers[at % 2], name)
    model.payees.push(ModelPayee { id, name, added_by: treasurer_names[at % 2] })
  }

  var history: List<Model> = [model]
  for _ in 0..steps {
    was = copy model
    treasurer = treasurers[rng.below(2)]
    if has_batches and rng.below(3) == 0 {
      model.batch_step(edit rng, treasurer)
    } else if has_rejections and rng.below(4) == 0 {
      model.rejection_step(edit rng, treasurer)
    } else {
      model.step(edit rng, treasurer)
    }

    if model.today != was.today or model.disabled != was.disabled {
      treasurers = treasurer_names.map(name => logged_in(model.stand_in_for(name)))
    }

    if model.note_states() { wait(2s) }
    model.check_payees(treasurers[0])
    model.check_emails(since)
    history.push(model)
  }

  model.check_batches(treasurers[0])
  history
}

// Whether one change to the calendar moved the last days of several waits, and left another alone.
fn moves_only_some(was: Model, now: Model) -> Bool {
  tested = now.payees.filter(payee => payee.sent_on is not none)
  moved = tested.count(payee => was.last_day_of(payee) != now.last_day_of(payee))
  2 <= moved < tested.size
}

test "payees, payments and emails agree with the model through long histories" {
  set_time_limit(5m)
  seed = each(1, 2, 3, 4)
  with_server(() => {
    history = run_history(seed, 160)

    // The history has to reach the cases that matter.
    payees = history[160].payees
    for state in ["prenote", "waiting", "live", "needs_details"] {
      expect payees.any(payee => payee.entered[1..].has(state))
    }

    expect history[160].told.any(name => not treasurer_names.has(name))
    expect List.filled_by(160, at => moves_only_some(history[at], history[at + 1])).has(true)
  })
}

test "the server agrees with the model through long histories that have batches" {
  set_time_limit(5m)
  seed = each(1, 2)
  with_server(() => {
    made = run_history(seed, 300, has_batches: true)[300].batches

    // The history has to reach the cases that matter.
    expect made.any(batch => batch.status == "cancelled")
    for outcome in ["details_changed", "needs_details", "already_recorded", "recorded"] {
      expect made.any(batch => batch.entries.any(entry => entry.outcome == outcome))
    }
  })
}

test "the server agrees with the model through long histories in which batches are rejected" {
  set_time_limit(5m)
  seed = each(1, 2)
  with_server(() => {
    made = run_history(seed, 300, has_batches: true, has_rejections: true)[300].batches

    // The history has to reach the cases that matter.
    reached = made.flat_map(batch => batch.at_rejection)
    for state in ["prenote", "waiting", "live", "needs_details"] {
      expect reached.has(("recorded", state))
    }

    for state in ["waiting", "live"] { expect reached.has(("already_recorded", state)) }
  })
}

// `stet test --for` tries new seeds here.
test "the server agrees with the model through any short history" (
  seed: u32,
  has_batches: Bool,
  has_rejections: Bool,
) {
  set_time_limit(5m)
  with_server(() => { _ = run_history(seed, 30, has_batches, has_rejections) })
}
