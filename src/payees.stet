// Keeps the payees. Each change to one's standing goes through `Standing.after`.
import error
import sql { Row }
import time { Date }
import server/db { Page, Tx }
import server/jobs_sql
import server/row
import server/row_ids { Id }
import server/tables
import ./ach { BankDetails, EnteredBankDetails, ReturnCode }
import ./calendar { BankingDays, Calendar }
import ./fields { Email, EnteredName, Name }
import ./holidays
import ./notices
import ./policy
import ./standing { Event, Stage, Standing, State, TestEntry }

pub type Payees {}

Payees is tables.Shared {
  name = "payee"
  fixed = ["added_by"]
}

pub Payees is row_ids.Table {
  Key = Int
  fn column() -> row_ids.Column { Payees.whole().ids_in("id") }
}

pub data Payee is Row {
  id: Id<Payees>,
  name: Name,
  email: Email,
  added_by: Text,  // A treasurer's id.
  columns: Columns,
  state_changes: Int,  // How many there have been. Each has at most one notice.
  due_at: Moment?,     // When its wait ends, if it's waiting.
}

// A `Standing`, as it's stored.
pub data Columns {
  bank: BankDetails,
  details_version: Int,
  entered_on: Date?,  // Every row has one, once `date_first_details` has run.
  state: State,
  sent_on: Date? = none,
  banking_days: BankingDays? = none,
  last_banking_day: Date? = none,
  return_code: ReturnCode? = none,
}

pub Columns is Row { entered_on as "changed_on" }

fn Columns.of(standing: Standing) -> Columns {
  claim result.to_standing() == standing

  Standing { bank, details_version, entered_on, stage } = standing
  always = Columns { bank, details_version, entered_on, state: stage.state() }
  match stage {
    :prenote => always
    :waiting(entry, last_day) | :live(entry, last_day) => Columns {
      ..always,
      sent_on: entry.sent_on,
      banking_days: entry.banking_days,
      last_banking_day: last_day,
    }
    :needs_details(code) => Columns { ..always, return_code: code }
  }
}

pub fn Columns.to_standing(self) -> Standing? {
  stage: Stage = match @state {
    :prenote => :prenote
    :waiting => :waiting(try @test_entry(), try @last_banking_day)
    :live => :live(try @test_entry(), try @last_banking_day)
    :needs_details => :needs_details(try @return_code)
  }

  Standing { bank: @bank, details_version: @details_version, entered_on: try @entered_on, stage }
}

fn Columns.test_entry(self) -> TestEntry? {
  TestEntry { sent_on: try @sent_on, banking_days: try @banking_days }
}

pub fn Payee.standing(self) -> Standing {
  @columns.to_standing() else panic("the table's checks give each state its columns")
}

pub fn find(edit tx: Tx, id: Id<Payees>) -> Payee? { tx.find<Payee>(Payees.rows(), id) }

// Returns them lowest id first, which is the order of a new batch's entries.
pub fn find_all(edit tx: Tx, ids: [Id<Payees>]) -> List<Payee> {
  tx.all<Payee>("select * from {Payees.rows()} where id = any({ids}) order by id")
}

pub fn page(edit tx: Tx, state: State?, wanted: db.PageRequest) -> Page<Payee> {
  var rows = Payees.rows()
  if state is some(only) { rows = rows.where("state = {only}") }
  tx.page<Payee>(rows, "id", wanted)
}

// These two are for other modules' queries to choose from.
pub fn everyone() -> sql.Rows<Payees> { Payees.rows().read_only() }

// The payees whose details have no test entry yet.
pub fn untested() -> sql.Rows<Payees> { Payees.rows().where("state = 'prenote'").read_only() }

pub fn add(
  edit tx: Tx,
  name: EnteredName,
  email: Email,
  bank: EnteredBankDetails,
  added_by: Str,
) -> Payee {
  row.required(tx.execute_one<Payee>("""
    insert into {Payees.rows()} (name, email, added_by, routing_number, account_number, account_type,
      changed_on)
    values ({name}, {email}, {added_by}, {bank.routing_number}, {bank.account_number}, {bank.account_type},
      {policy.today()})
    returning *
    """))
}

// Earlier builds didn't date a payee's first details. This runs at startup and not as a migration,
// because the database doesn't know the bank's zone. It dates 1,000 rows at a time, since one long
// update would lose to each write by a copy that's still serving.
pub fn date_first_details() {
  today = policy.today()
  var last_id = 0
  loop {
    dated = db.execute_all<Int>("""
      update {Payees.rows()} set changed_on = coalesce(sent_on, {today})
      where id in (
        select id from {Payees.rows()} where id > {last_id} and changed_on is null order by id limit 1000)
      returning id
      """)

    last_id = dated.max() else return
  }
}

pub fn set_contact(edit tx: Tx, id: Id<Payees>, name: EnteredName?, email: Email?) -> Payee {
  error.found(tx.execute_one<Payee>("""
    update {Payees.rows()} set name = coalesce({name}, name), email = coalesce({email}, email)
    where id = {id} returning *
    """))
}

// Saves what an event does to a payee, and returns the payee as it then is.
pub fn record(edit tx: Tx, id: Id<Payees>, event: Event) -> Payee {
  payee = error.found(find(edit tx, id))
  calendar = holidays.load_calendar(edit tx)
  apply(edit tx, [(payee, event)], calendar)[0].now
}

// Like `record`, for several payees that have just been read.
pub fn record_all(edit tx: Tx, events: [(Payee, Event)]) {
  claim if succeeds { apply(_, events) returned _ }

  calendar = holidays.load_calendar(edit tx)
  _ = apply(edit tx, events, calendar)
}

// Counts again each wait that includes `day`, after the calendar has changed for that day. So a
// holiday that's entered late can send a live payee back to finish its wait.
pub fn recount_waits_over(edit tx: Tx, day: Date) {
  claim if succeeds {
    last waiting_over(_, day) returned affected and every payee in affected { is_recounted(payee) }
  }

  calendar = holidays.load_calendar(edit tx)
  affected = waiting_over(edit tx, day)

  // A change has two copies of its payee, so a request hasn't the memory for very many at once.
  var done = 0
  while done < affected.size {
    invariant every at in 0..done { is_recounted(affected[at]) }

    group = affected[done..].first_items(1_000)
    events = group.map(payee => (payee, Event.recount))
    _ = apply(edit tx, events, calendar)
    done += group.size
  }
}

spec fn is_recounted(payee: Payee) -> Bool {
  any apply(_, events) returned _ { events.has((payee, Event.recount)) }
}

fn waiting_over(edit tx: Tx, day: Date) -> List<Payee> {
  tx.all<Payee>(
    "select * from {Payees.rows()} where sent_on < {day} and {day} <= last_banking_day order by id"
  )
}

// What an event does to a payee.
pub data Change { was: Payee, event: Event, now: Payee }

// Saves the events together, unless one is refused. Each has to be for a different payee.
fn apply(edit tx: Tx, events: [(Payee, Event)], calendar: Calendar) -> List<Change> {
  claim Standing.after failed or save called
  claim if succeeds {
    result.size == events.size
      and every at, change in result { (change.was, change.event) == events[at] }
  }

  // The caller gets what was saved, and that's announced once.
  claim if succeeds {
    save(_, result) returned _ and notices.announce(_, result) returned _
  }

  claim notices.announce.calls.size <= 1
  claim before notices.announce(_, announced) { save(_, announced) returned _ }

  today = policy.today()
  var changes = List<Change>()
  for (payee, event) in events { changes.push(Change.of(payee, event, calendar, today)) }

  save(edit tx, changes)
  notices.announce(edit tx, changes)
  changes
}

fn Change.of(was: Payee, event: Event, calendar: Calendar, today: Date) -> Change {
  // The event takes effect unless it's refused.
  claim before Standing.after(_, given, _, _) { given == event }
  claim Standing.after called and fails == (Standing.after failed)

  // A change of state gets the next number.
  claim if succeeds {
    result.now.state_changes
      == was.state_changes + if result.now.columns.state == was.columns.state { 0 } else { 1 }
  }

  // A waiting payee's timer is set for the end of its last banking day, and no other has one.
  claim if succeeds and result.now.columns.state is :waiting {
    result.now.columns.last_banking_day is some(day)
      and policy.end_of(day) returned result.now.due_at
  }

  claim if succeeds and result.now.columns.state is not :waiting { result.now.due_at is none }

  next = was.standing().after(event, calendar, today) catch refusal { fail refusal.conflict() }
  due_at = if next.stage is :waiting(_, last_day) { policy.end_of(last_day) } else { none }
  is_new_state = next.stage.state() != was.columns.state
  state_changes = was.state_changes + if is_new_state { 1 } else { 0 }
  Change { was, event, now: Payee { ..copy was, columns: Columns.of(next), state_changes, due_at } }
}

// Every event is saved here, and main.stet has the rules for calling it. A standing's only other
// writes are by `add`, which gives a payee its first, and by `date_first_details`.
fn save(edit tx: Tx, changes: [Change]) {
  if changes is [only] { return tx.save(Payees.rows(), only.was, only.now) }

  // Every one of these rows exists, so this is only an update. With a statement for each row, a
  // large recount could outlast the time for which other writes wait.
  changed = changes.filter(change => change.now != change.was).map(change => change.now)
  _ = tx.insert_all(Payees.rows(), changed, on_conflict: """
    (id) do update set routing_number = excluded.routing_number,
      account_number = excluded.account_number, account_type = excluded.account_type,
      details_version = excluded.details_version, changed_on = excluded.changed_on,
      state = excluded.state, sent_on = excluded.sent_on, banking_days = excluded.banking_days,
      last_banking_day = excluded.last_banking_day, return_code = excluded.return_code,
      state_changes = excluded.state_changes, due_at = excluded.due_at
    """)
}

// Makes each payee live as its wait ends, until the server stops. `due_at` only says when to look,
// and the days are counted again then.
pub fn end_waits() {
  jobs_sql.times(Payees.whole(), "due_at", key: "id").when_due((_: Text, edit tx: Tx, id: Str) => {
    _ = record(edit tx, Id<Payees>(id.to_int() else panic("an id is a bigint")), :recount)
  })
}
