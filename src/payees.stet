// Keeps the payees. Each change to one's standing goes through `Standing.after`.
import error
import smtp
import sql { Row }
import time { Date }
import server/db { Page, Tx }
import server/jobs_sql
import server/row
import server/row_ids { Id }
import server/tables
import ./ach { BankDetails, ReturnCode }
import ./calendar { BankingDays, Calendar }
import ./holidays
import ./notices
import ./policy
import ./standing { Event, Stage, Standing, State, TestEntry }

pub type Payees {}

Payees is tables.Shared {
  name = "payee"
  fixed = ["added_by"]
}

pub Payees is row_ids.Table {
  Key = Int
  fn column() -> row_ids.Column { Payees.whole().ids_in("id") }
}

pub type Name = Text
  where not it.is_blank() and it.char_count() <= 200, "must have 1 to 200 characters"

pub type Email = Text
  where smtp.Address.parse_international(it) is not none, "must be an email address"

pub data Payee is Row {
  id: Id<Payees>,
  name: Name,
  email: Email,
  added_by: Text,  // A treasurer's id.
  columns: Columns,
  state_changes: Int,  // How many there have been. Each has at most one notice.
  due_at: Moment?,     // When its wait ends, if it's waiting.
}

// A `Standing`, as it's stored.
pub data Columns {
  bank: BankDetails,
  details_version: Int,
  entered_on: Date?,  // Every row has one, once `date_first_details` has run.
  state: State,
  sent_on: Date? = none,
  banking_days: BankingDays? = none,
  last_banking_day: Date? = none,
  return_code: ReturnCode? = none,
}

pub Columns is Row { entered_on as "changed_on" }

fn Columns.of(standing: Standing) -> Columns {
  claim result.to_standing() == standing

  Standing { bank, details_version, entered_on, stage } = standing
  always = Columns { bank, details_version, entered_on, state: stage.state() }
  match stage {
    :prenote => always
    :waiting(entry, last_day) | :live(entry, last_day) => Columns {
      ..always,
      sent_on: entry.sent_on,
      banking_days: entry.banking_days,
      last_banking_day: last_day,
    }
    :needs_details(code) => Columns { ..always, return_code: code }
  }
}

pub fn Columns.to_standing(self) -> Standing? {
  stage: Stage = match @state {
    :prenote => :prenote
    :waiting => :waiting(try @test_entry(), try @last_banking_day)
    :live => :live(try @test_entry(), try @last_banking_day)
    :needs_details => :needs_details(try @return_code)
  }

  Standing { bank: @bank, details_version: @details_version, entered_on: try @entered_on, stage }
}

fn Columns.test_entry(self) -> TestEntry? {
  TestEntry { sent_on: try @sent_on, banking_days: try @banking_days }
}

pub fn Payee.standing(self) -> Standing {
  @columns.to_standing() else panic("the table's checks give each state its columns")
}

pub fn find(edit tx: Tx, id: Id<Payees>) -> Payee? { tx.find<Payee>(Payees.rows(), id) }

pub fn page(edit tx: Tx, state: State?, wanted: db.PageRequest) -> Page<Payee> {
  var rows = Payees.rows()
  if state is some(only) { rows = rows.where("state = {only}") }
  tx.page<Payee>(rows, "id", wanted)
}

pub fn add(edit tx: Tx, name: Name, email: Email, bank: BankDetails, added_by: Str) -> Payee {
  row.required(tx.execute_one<Payee>("""
    insert into {Payees.rows()} (name, email, added_by, routing_number, account_number, account_type,
      changed_on)
    values ({name}, {email}, {added_by}, {bank.routing_number}, {bank.account_number}, {bank.account_type},
      {policy.today()})
    returning *
    """))
}

// Earlier builds didn't date a payee's first details. This runs at startup and not as a migration,
// because the database doesn't know the bank's zone. It goes in batches, since one long update
// would lose to each write by a copy that's still serving.
pub fn date_first_details() {
  today = policy.today()
  var last_id = 0
  loop {
    dated = db.execute_all<Int>("""
      update {Payees.rows()} set changed_on = coalesce(sent_on, {today})
      where id in (
        select id from {Payees.rows()} where id > {last_id} and changed_on is null order by id limit 1000)
      returning id
      """)

    last_id = dated.max() else return
  }
}

pub fn set_contact(edit tx: Tx, id: Id<Payees>, name: Name?, email: Email?) -> Payee {
  error.found(tx.execute_one<Payee>("""
    update {Payees.rows()} set name = coalesce({name}, name), email = coalesce({email}, email)
    where id = {id} returning *
    """))
}

// Saves what an event does to a payee, and returns the payee as it then is.
pub fn record(edit tx: Tx, id: Id<Payees>, event: Event) -> Payee {
  payee = error.found(find(edit tx, id))
  calendar = holidays.load_calendar(edit tx)
  apply(edit tx, payee, event, calendar)
}

// Counts again each wait that includes `day`, after the calendar has changed for that day. So a
// holiday that's entered late can send a live payee back to finish its wait.
pub fn recount_waits_over(edit tx: Tx, day: Date) {
  claim if succeeds {
    last waiting_over(_, day) returned affected
      and every payee in affected { apply(_, payee, :recount) returned _ }
  }

  calendar = holidays.load_calendar(edit tx)
  for payee in waiting_over(edit tx, day) { _ = apply(edit tx, payee, :recount, calendar) }
}

fn waiting_over(edit tx: Tx, day: Date) -> List<Payee> {
  tx.all<Payee>(
    "select * from {Payees.rows()} where sent_on < {day} and {day} <= last_banking_day order by id"
  )
}

fn apply(edit tx: Tx, payee: Payee, event: Event, calendar: Calendar) -> Payee {
  // The event is saved unless it's refused, and the caller gets what was saved.
  claim before Standing.after(_, given, _, _) { given == event }
  claim Standing.after called and (Standing.after failed or save called)
  claim if succeeds { save(_, payee, result) returned _ }

  // A change of state gets the next number, and is announced once. Nothing else is announced.
  claim if succeeds {
    changes = if result.columns.state == payee.columns.state { 0 } else { 1 }
    result.state_changes == payee.state_changes + changes and notices.announce.calls.size == changes
  }

  claim before notices.announce(_, announced) { save(_, payee, announced) returned _ }

  // A waiting payee's timer is set for the end of its last banking day, and no other has one.
  claim if succeeds and result.columns.state is :waiting {
    result.columns.last_banking_day is some(day) and policy.end_of(day) returned result.due_at
  }

  claim if succeeds and result.columns.state is not :waiting { result.due_at is none }

  next = payee.standing().after(event, calendar, policy.today()) catch refusal {
    fail error.conflict(refusal.message, code: "{refusal}")
  }

  due_at = if next.stage is :waiting(_, last_day) { policy.end_of(last_day) } else { none }
  is_new_state = next.stage.state() != payee.columns.state
  state_changes = payee.state_changes + if is_new_state { 1 } else { 0 }
  changed = Payee { ..copy payee, columns: Columns.of(next), state_changes, due_at }
  save(edit tx, payee, changed)
  if is_new_state { notices.announce(edit tx, changed) }
  changed
}

// This is the only write of a payee's standing, and main.stet has the rules for calling it.
fn save(edit tx: Tx, was: Payee, now: Payee) { tx.save(Payees.rows(), was, now) }

// Makes each payee live as its wait ends, until the server stops. `due_at` only says when to look,
// and the days are counted again then.
pub fn end_waits() {
  jobs_sql.times(Payees.whole(), "due_at", key: "id").when_due((_: Text, edit tx: Tx, id: Str) => {
    _ = record(edit tx, Id<Payees>(id.to_int() else panic("an id is a bigint")), :recount)
  })
}
