// Where a payee stands in the test of its bank details, and how each event changes that.
import json { Json }
import sql { Row }
import time { Date }
import ./ach { BankDetails, ReturnCode }
import ./calendar { BankingDays, Calendar }
import ./refusals { Refusal }

// `details_version` goes up whenever new details are entered. `entered_on` is the day of that, or
// for the first details, the day on which the payee was added.
pub data Standing {
  bank: BankDetails,
  details_version: Int = 1,
  entered_on: Date,
  stage: Stage = :prenote,
}

// The `Date` is the last banking day of the wait.
pub type Stage =
  | prenote
  | waiting(TestEntry, Date)
  | live(TestEntry, Date)
  | needs_details(ReturnCode)

pub type State = prenote | waiting | live | needs_details
pub State is Json, Row

pub table Stage.state(self) -> State {
  :prenote          => :prenote
  :waiting(_, _)    => :waiting
  :live(_, _)       => :live
  :needs_details(_) => :needs_details
}

// `banking_days` is how many have to pass after it.
pub data TestEntry { sent_on: Date, banking_days: BankingDays }

// News of a test entry names the version of the details that it was sent to. Otherwise someone
// could change them just before it's recorded, and theirs would go live untested.
pub type Event =
  | details_entered(BankDetails)
  | test_sent(details_version: Int, entry: TestEntry)
  | test_returned(details_version: Int, code: ReturnCode)
  | test_withdrawn(details_version: Int)  // It never went out.
  | recount

// The test entry that the payee is waiting on, or has passed.
pub fn Stage.test_entry(self) -> TestEntry? {
  match self {
    :waiting(entry, _) | :live(entry, _) => entry
    :prenote | :needs_details(_) => none
  }
}

// Whether the required banking days have all ended before `today`.
pub spec fn TestEntry.has_waited(self, calendar: Calendar, today: Date) -> Bool {
  calendar.banking_days(time.epoch_day(@sent_on), time.epoch_day(today) - 1) >= @banking_days
}

// Whether `day` is the banking day that completes the required number of them.
pub spec fn TestEntry.ends_on(self, calendar: Calendar, day: Date) -> Bool {
  calendar.counts(day)
    and calendar.banking_days(time.epoch_day(@sent_on), time.epoch_day(day)) == @banking_days
}

// Whether its test entry, if it has one, is dated no earlier than its details.
spec fn Standing.entry_follows_details(self) -> Bool {
  if @stage.test_entry() is some(entry) { @entered_on <= entry.sent_on }
}

// The claims use the next four, which are written from NOTES.md. The code has `refusal`.
spec fn Event.is_news(self) -> Bool {
  self is :test_sent(_, _) | :test_returned(_, _) | :test_withdrawn(_)
}

spec fn Standing.is_about_other_details(self, event: Event) -> Bool {
  event is :test_sent(version, _) | :test_returned(version, _) | :test_withdrawn(version)
    and version != @details_version
}

spec fn Standing.allows(self, event: Event, today: Date) -> Bool {
  is_under_test = @stage is :prenote | :waiting(_, _) | :live(_, _)
  match event {
    :details_entered(_) | :recount => true
    :test_returned(version, _) | :test_withdrawn(version) =>
      is_under_test and version == @details_version
    :test_sent(version, entry) =>
      is_under_test and version == @details_version and @entered_on <= entry.sent_on <= today
  }
}

// Whether the event leaves a wait to count that would outlast the year 9999.
spec fn Standing.counts_endless_wait(self, event: Event, calendar: Calendar) -> Bool {
  counted: TestEntry? = match event {
    :test_sent(_, entry) => entry
    :details_entered(bank) => if bank == @bank { @stage.test_entry() } else { none }
    :recount => @stage.test_entry()
    :test_returned(_, _) | :test_withdrawn(_) => none
  }

  counted is some(entry) and not calendar.has_days_left(entry.sent_on, entry.banking_days)
}

pub fn Standing.after(self, event: Event, calendar: Calendar, today: Date) -> Standing {
  // A payee is live only once the banking days have passed, and waits no longer than that.
  claim if succeeds and result.stage is :live(entry, _) { entry.has_waited(calendar, today) }
  claim if succeeds and result.stage is :waiting(entry, _) { not entry.has_waited(calendar, today) }

  // Whatever dates are typed, a live payee has had its details for that many banking days too.
  claim if succeeds and @entry_follows_details() { result.entry_follows_details() }
  claim if succeeds and @entry_follows_details() and result.stage is :live(entry, _) {
    calendar.banking_days(time.epoch_day(result.entered_on), time.epoch_day(today) - 1)
      >= entry.banking_days
  }

  // The date that's kept is the last banking day of the wait, and the payee is live from the next.
  claim if succeeds and result.stage is :waiting(entry, last_day) {
    entry.ends_on(calendar, last_day) and today <= last_day
  }

  claim if succeeds and result.stage is :live(entry, last_day) {
    entry.ends_on(calendar, last_day) and last_day < today
  }

  // Any change of details starts the test again, and no test for older details can be recorded.
  claim if succeeds and result.bank != @bank {
    result.stage is :prenote
      and result.details_version > @details_version
      and result.entered_on == today
  }

  claim if succeeds { result.details_version >= @details_version }
  claim if succeeds and result.entered_on != @entered_on { result.entered_on == today }

  // A test entry is the one that the payee had, or one that was sent to these details since they
  // were entered.
  claim if succeeds and result.stage.test_entry() is some(entry) {
    @stage.test_entry() == entry
      or event == :test_sent(@details_version, entry) and @entered_on <= entry.sent_on <= today
  }

  // A return stops the payee until it's given details again, and those need a new test.
  claim if succeeds and event is :test_returned(_, code) { result.stage == :needs_details(code) }
  claim if succeeds and @stage is :needs_details(_) and result != self {
    event is :details_entered(_) and result.stage is :prenote and result.entered_on == today
  }

  claim if @stage is :needs_details(_) and event is :details_entered(_) {
    succeeds and result.stage is :prenote and result.details_version > @details_version
  }

  // A withdrawal leaves no test entry, so only a new one can make the payee live.
  claim if succeeds and event is :test_withdrawn(_) { result.stage is :prenote }

  // What a treasurer enters takes effect, and nothing else changes the details.
  claim if succeeds {
    result.bank == if event is :details_entered(bank) { bank } else { @bank }
  }

  claim if succeeds and event is :test_sent(_, entry) { result.stage.test_entry() == entry }

  // Counting again, or entering the same details when none were returned, can only move a payee
  // between waiting and live. It keeps its test entry, and news of that is still accepted.
  claim if succeeds
      and (event is :recount
        or event == :details_entered(@bank) and @stage is not :needs_details(_)) {
    result == Standing { ..self, stage: result.stage }
      and result.stage.test_entry() == @stage.test_entry()
      and (@stage.test_entry() is not none or result.stage == @stage)
  }

  // News of a test entry changes only the stage.
  claim if succeeds and event.is_news() { result == Standing { ..self, stage: result.stage } }

  // It has five refusals, and each is given only for its own reason.
  claim if fails {
    fails Refusal.details_changed
      or fails Refusal.needs_details
      or fails Refusal.sent_in_future
      or fails Refusal.sent_too_early
      or fails Refusal.wait_never_ends
  }

  claim if fails Refusal.details_changed { @is_about_other_details(event) }
  claim if fails Refusal.needs_details { @stage is :needs_details(_) and event.is_news() }
  claim if fails Refusal.sent_in_future { event is :test_sent(_, entry) and entry.sent_on > today }
  claim if fails Refusal.sent_too_early {
    event is :test_sent(_, entry) and entry.sent_on < @entered_on
  }

  claim if fails Refusal.wait_never_ends { @counts_endless_wait(event, calendar) }

  // A valid event is accepted, and no other is.
  claim succeeds == (@allows(event, today) and not @counts_endless_wait(event, calendar))
  claim if @is_about_other_details(event) { fails Refusal.details_changed }

  if @refusal(event, today) is some(reason) { fail reason }
  match event {
    :details_entered(bank) if bank != @bank or @stage is :needs_details(_) => {
      Standing { bank, details_version: @details_version + 1, entered_on: today }
    }
    :test_sent(_, entry) => Standing { ..self, stage: entry.stage_on(today, calendar) }
    :test_returned(_, code) => Standing { ..self, stage: :needs_details(code) }
    :test_withdrawn(_) => Standing { ..self, stage: :prenote }
    :details_entered(_) | :recount => {
      entry = @stage.test_entry() else return self
      Standing { ..self, stage: entry.stage_on(today, calendar) }
    }
  }
}

fn Standing.refusal(self, event: Event, today: Date) -> Refusal? {
  match event {
    :details_entered(_) | :recount => none
    :test_sent(version, _) | :test_returned(version, _) | :test_withdrawn(version)
      if version != @details_version => :details_changed
    :test_sent(_, _) | :test_returned(_, _) | :test_withdrawn(_) if @stage is :needs_details(_) =>
      :needs_details
    :test_sent(_, entry) if entry.sent_on > today => :sent_in_future
    :test_sent(_, entry) if entry.sent_on < @entered_on => :sent_too_early
    :test_sent(_, _) | :test_returned(_, _) | :test_withdrawn(_) => none
  }
}

// The bank can return the entry until the last banking day ends, so the payee waits through it.
fn TestEntry.stage_on(self, today: Date, calendar: Calendar) -> Stage {
  claim succeeds == calendar.has_days_left(@sent_on, @banking_days)
  claim if succeeds { result.test_entry() == self }
  claim if succeeds { (result is :live(_, _)) == @has_waited(calendar, today) }
  claim if succeeds and result is :waiting(_, day) | :live(_, day) {
    @ends_on(calendar, day) and (result is :live(_, _)) == (day < today)
  }

  last_day = calendar.add_banking_days(@sent_on, @banking_days) else fail Refusal.wait_never_ends
  proof calendar.reaches_count_on(@sent_on, last_day, time.epoch_day(today) - 1)
  if last_day < today { :live(self, last_day) } else { :waiting(self, last_day) }
}
