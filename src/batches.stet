// Keeps the batches of test entries. A batch's file is written once, as the batch is made, so no
// later change to a payee, the calendar or the settings can alter it.
import error
import json { Json }
import sql { Row }
import time { Date }
import server/db { Page, Tx }
import server/row
import server/row_ids { Id }
import server/tables
import ./holidays
import ./nacha { EntryClass, Originator, Serial }
import ./payees { Payee, Payees }
import ./policy
import ./refusals { Refusal }
import ./standing { Event, TestEntry }

const max_entries = 5_000

pub type Batches {}
Batches is tables.Shared { name = "batch" }

pub Batches is row_ids.Table {
  Key = Int
  fn column() -> row_ids.Column { Batches.whole().ids_in("id") }
}

// `sent_on` and `recorded_count` are there once it's sent, and `withdrawn_count` once it's
// rejected.
pub data Batch is Json, Row {
  id: Id<Batches>,
  status: Status,
  entry_class: EntryClass,
  made_on: Date,
  entry_count: Int,
  sent_on: Date?,
  recorded_count: Int?,
  withdrawn_count: Int?,
}

// All but the file, which can be half a megabyte.
const batch_columns: Sql =
  "id, status, entry_class, made_on, entry_count, sent_on, recorded_count, withdrawn_count"

pub type Status = open | sent | cancelled
pub Status is Json, Row

pub data Entry is Row {
  serial: Serial,
  trace_number: Text,
  batch_id: Id<Batches>,
  payee_id: Id<Payees>,
  details_version: Int,
  outcome: Outcome? = none,  // It has one once its batch is sent.
}

Entry is tables.Shared { name = "batch_entry" }

pub type Outcome = details_changed | needs_details | already_recorded | recorded
pub Outcome is Json, Row

fn summaries() -> sql.Rows<Batch> { "select {batch_columns} from {Batches.rows()}" }

pub fn find(edit tx: Tx, id: Id<Batches>) -> Batch? { tx.find<Batch>(summaries(), id) }

// Returns a batch that can still be sent or cancelled.
pub fn find_open(edit tx: Tx, id: Id<Batches>) -> Batch {
  find_with_status(edit tx, id, :open, otherwise: :batch_closed)
}

// Returns a batch that can be rejected.
pub fn find_sent(edit tx: Tx, id: Id<Batches>) -> Batch {
  find_with_status(edit tx, id, :sent, otherwise: :batch_not_sent)
}

fn find_with_status(edit tx: Tx, id: Id<Batches>, status: Status, otherwise: Refusal) -> Batch {
  claim if succeeds {
    result.status == status and last find(_, id) returned some(result)
  }

  batch = error.found(find(edit tx, id))
  if batch.status != status { fail otherwise.conflict() }
  batch
}

pub fn page(edit tx: Tx, wanted: db.PageRequest) -> Page<Batch> {
  tx.page<Batch>(summaries(), "id", wanted)
}

pub fn page_of_entries(edit tx: Tx, id: Id<Batches>, wanted: db.PageRequest) -> Page<Entry> {
  tx.page<Entry>(Entry.rows().where("batch_id = {id}"), "serial", wanted)
}

pub fn find_entry(edit tx: Tx, trace_number: Str) -> Entry? {
  tx.one<Entry>("select * from {Entry.rows()} where trace_number = {trace_number}")
}

pub fn file(edit tx: Tx, batch: Batch) -> Text {
  if batch.status is :cancelled { fail Refusal.batch_cancelled.conflict() }
  row.required(tx.one<Text>("select file from {Batches.rows()} where id = {batch.id}"))
}

// Makes a batch of the payees that need one, or of those that are also in `among`.
pub fn make(edit tx: Tx, entry_class: EntryClass, among: List<Id<Payees>>?) -> Batch {
  // The file is written from the very entries that are saved with it.
  claim before insert(_, header, entries, text) {
    last nacha.file(header, in_file) returned text
      and in_file == entries.map(draft => draft.in_file)
  }

  // Each has its payee's bank details and their version from one read, and an unused serial.
  claim before insert(_, _, entries, _) {
    last payees.find_all returned found
      and last last_serial returned used
      and 0 < entries.size == found.size
      and every at, draft in entries { draft.is_of(found[at]) and draft.serial == used + 1 + at }
  }

  originator = policy.originator() else fail Refusal.not_configured.conflict()
  ids = unbatched(edit tx, among)
  chosen = payees.find_all(edit tx, ids)
  if chosen.is_empty() { fail Refusal.nothing_to_send.conflict() }
  entries = drafts(originator, chosen, last_serial(edit tx))

  made_at = policy.now()
  effective_on = holidays.load_calendar(edit tx).add_banking_days(made_at.date, 1)
    else fail Refusal.no_banking_day.conflict()

  earlier_that_day = count_made_on(edit tx, made_at.date)
  header = nacha.Header { originator, made_at, earlier_that_day, entry_class, effective_on }
  insert(edit tx, header, entries, nacha.file(header, entries.map(draft => draft.in_file)))
}

// This uses `except` and not a join, which Postgres may do pair by pair if a payroll has been added
// since it last sampled the tables.
fn unbatched(edit tx: Tx, among: List<Id<Payees>>?) -> List<Id<Payees>> {
  var untested = payees.untested()
  if among is some(ids) { untested = untested.where("id = any({ids})") }
  tx.all<Id<Payees>>("""
    select id from (
      select id, details_version from {untested}
      except
      select payee_id, details_version from {Entry.rows()}
      where batch_id = any(array(select id from {Batches.rows()} where status = 'open'))) free
    order by id limit {max_entries}
    """)
}

// Entries are never deleted, so this is the highest that has been used.
fn last_serial(edit tx: Tx) -> Size {
  row.required(tx.one<Size>("select coalesce(max(serial), 0) from {Entry.rows()}"))
}

fn count_made_on(edit tx: Tx, day: Date) -> Size {
  row.required(tx.one<Size>("select count(*) from {Batches.rows()} where made_on = {day}"))
}

// An entry that's about to be saved, with what the file says of it.
data Draft { serial: Serial, details_version: Int, in_file: nacha.Entry }

spec fn Draft.is_of(self, payee: Payee) -> Bool {
  @in_file.payee_id == payee.id.value
    and @in_file.bank == payee.columns.bank
    and @details_version == payee.columns.details_version
}

fn drafts(originator: Originator, chosen: [Payee], last_used: Size) -> List<Draft> {
  claim if succeeds {
    result.size == chosen.size and every at, draft in result {
      draft.is_of(chosen[at]) and draft.serial == last_used + 1 + at
    }
  }

  var made = List<Draft>()
  for at, payee in chosen {
    serial = Serial.of(last_used + 1 + at) else fail Refusal.trace_numbers_used_up.conflict()
    in_file = nacha.Entry {
      payee_id: payee.id.value,
      name: payee.name,
      bank: payee.columns.bank,
      trace_number: originator.trace_number(serial),
    }

    made.push(Draft { serial, details_version: payee.columns.details_version, in_file })
  }

  made
}

fn insert(edit tx: Tx, header: nacha.Header, entries: [Draft], text: Str) -> Batch {
  batch = row.required(tx.execute_one<Batch>("""
    insert into {Batches.rows()} (entry_class, made_on, entry_count, file)
    values ({header.entry_class}, {header.made_at.date}, {entries.size}, {text})
    returning {batch_columns}
    """))

  _ = tx.insert_all(
    Entry.rows(),
    entries.map(draft => Entry {
      serial: draft.serial,
      trace_number: draft.in_file.trace_number,
      batch_id: batch.id,
      payee_id: Id<Payees>(draft.in_file.payee_id),
      details_version: draft.details_version,
    }),
  )

  batch
}

// An entry, and its payee as it is now.
data EntryWithPayee { entry: Entry, payee: Payee } where entry.payee_id == payee.id

fn entries_with_payees(edit tx: Tx, id: Id<Batches>) -> List<EntryWithPayee> {
  // No entry is left out or repeated, and each payee has just been read.
  claim if succeeds {
    last all_entries(_, id) returned entries
      and last payees.find_all returned stored
      and result.size == entries.size
      and every at, pair in result { pair.entry == entries[at] and stored.has(pair.payee) }
  }

  entries = all_entries(edit tx, id)
  stored = payees.find_all(edit tx, entries.map(entry => entry.payee_id))
  var positions = Map<Int, Size>()
  for at, payee in stored { positions[payee.id.value] = at }
  entries.map(entry => {
    at = positions.get(entry.payee_id.value) else panic("an entry has a foreign key to its payee")
    EntryWithPayee { entry, payee: stored[at] }
  })
}

fn all_entries(edit tx: Tx, id: Id<Batches>) -> List<Entry> {
  tx.all<Entry>("select * from {Entry.rows()} where batch_id = {id} order by payee_id")
}

// Records the test entry of each payee that still needs the one in this batch's file.
pub fn mark_sent(edit tx: Tx, batch: Batch, sent_on: Date) -> Batch {
  proved require batch.status is :open

  // A wait starts only for untested details whose version is in this batch, and on the given date.
  claim before payees.record_all(_, events) {
    last entries_with_payees(_, batch.id) returned pairs and every (payee, event) in events {
      payee.columns.state is :prenote
        and pairs.any(pair => pair.entry.is_for(payee))
        and event is :test_sent(version, test)
        and version == payee.columns.details_version
        and test.sent_on == sent_on
    }
  }

  claim before payees.record_all {
    last policy.today returned today and batch.made_on <= sent_on <= today
  }

  // Every entry is settled, and the outcomes and the count that are kept are those of the events
  // that were saved.
  claim if succeeds {
    last entries_with_payees(_, batch.id) returned pairs
      and last settle(pairs, _) returned (outcomes, events)
      and payees.record_all(_, events) returned _
      and save_outcomes(_, pairs, outcomes) returned _
      and save(_, batch, result) returned _
      and result.status is :sent
      and result.sent_on == sent_on
      and result.recorded_count == outcomes.count(outcome => outcome is :recorded)
  }

  if sent_on < batch.made_on { fail Refusal.sent_before_batch.conflict() }
  if sent_on > policy.today() { fail Refusal.sent_in_future.conflict() }

  pairs = entries_with_payees(edit tx, batch.id)
  test = TestEntry { sent_on, banking_days: policy.banking_days() }
  (outcomes, events) = settle(pairs, test)
  payees.record_all(edit tx, events)
  save_outcomes(edit tx, pairs, outcomes)

  sent = Batch { ..batch, status: :sent, sent_on, recorded_count: events.size }
  save(edit tx, batch, sent)
  sent
}

// Returns each entry's outcome, and the events for those that are `recorded`.
fn settle(pairs: [EntryWithPayee], test: TestEntry) -> (List<Outcome>, List<(Payee, Event)>) {
  // An entry is `recorded` if, and only if, its details are current and untested.
  claim result.0.size == pairs.size
  claim every at, outcome in result.0 {
    (outcome is :recorded)
      == (pairs[at].entry.is_for(pairs[at].payee) and pairs[at].payee.columns.state is :prenote)
  }

  // Each of those has its event, and there are no others.
  claim result.1.size == result.0.count(outcome => outcome is :recorded)
  claim every at, outcome in result.0 {
    if outcome is :recorded {
      result.1.has((pairs[at].payee, :test_sent(pairs[at].entry.details_version, test)))
    }
  }

  claim every (payee, event) in result.1 {
    payee.columns.state is :prenote
      and pairs.any(pair => pair.payee == payee and pair.entry.is_for(payee))
      and event == :test_sent(payee.columns.details_version, test)
  }

  var outcomes = List<Outcome>(), events = List<(Payee, Event)>()
  for at, pair in pairs {
    invariant outcomes.size == at

    EntryWithPayee { entry, payee } = pair
    outcome = entry.outcome_for(payee)
    outcomes.push(outcome)
    if outcome is :recorded {
      events.push((payee, :test_sent(entry.details_version, test)))
    }
  }

  (outcomes, events)
}

spec fn Entry.is_for(self, payee: Payee) -> Bool {
  @payee_id == payee.id and @details_version == payee.columns.details_version
}

fn Entry.outcome_for(self, payee: Payee) -> Outcome {
  if payee.columns.details_version != @details_version { return :details_changed }
  match payee.columns.state {
    :needs_details => :needs_details
    :waiting | :live => :already_recorded
    :prenote => :recorded
  }
}

fn save_outcomes(edit tx: Tx, pairs: [EntryWithPayee], outcomes: [Outcome]) {
  var serials = Map<Outcome, List<Int>>()
  for at, pair in pairs {
    serials.get_or_insert(outcomes[at], []).push(pair.entry.serial)
  }

  for outcome, having_it in serials {
    tx.execute("update {Entry.rows()} set outcome = {outcome} where serial = any({having_it})")
  }
}

// Frees a batch's payees for another. Its entries stay, since the bank may yet quote one.
pub fn cancel(edit tx: Tx, batch: Batch) -> Batch {
  proved require batch.status is :open

  cancelled = Batch { ..batch, status: :cancelled }
  save(edit tx, batch, cancelled)
  cancelled
}

// Cancels a batch whose file the bank turned down, and withdraws the test entries of the details in
// it.
pub fn reject(edit tx: Tx, batch: Batch) -> Batch {
  proved require batch.status is :sent

  // The withdrawals for all of its entries are saved, and it keeps their number beside what it had.
  claim if succeeds {
    last entries_with_payees(_, batch.id) returned pairs
      and last withdrawals(pairs) returned events
      and payees.record_all(_, events) returned _
      and save(_, batch, result) returned _
      and result == Batch { ..batch, status: :cancelled, withdrawn_count: events.size }
  }

  // It changes no other payee, and in no other way.
  claim before payees.record_all(_, events) { last withdrawals returned events }

  pairs = entries_with_payees(edit tx, batch.id)
  events = withdrawals(pairs)
  payees.record_all(edit tx, events)

  rejected = Batch { ..batch, status: :cancelled, withdrawn_count: events.size }
  save(edit tx, batch, rejected)
  rejected
}

// A payee that has been returned has no test entry left to withdraw, and still needs new details.
fn withdrawals(pairs: [EntryWithPayee]) -> List<(Payee, Event)> {
  // No payee is left waiting or live on the details in this file, whatever its entry's outcome.
  claim every pair in pairs {
    if pair.entry.is_in_force_for(pair.payee) {
      result.has((pair.payee, :test_withdrawn(pair.entry.details_version)))
    }
  }

  // There are no other events, and none is repeated.
  claim every (payee, event) in result {
    pairs.any(pair => pair.payee == payee and pair.entry.is_in_force_for(payee))
      and event == :test_withdrawn(payee.columns.details_version)
  }

  claim result.size == pairs.count(pair => pair.entry.is_in_force_for(pair.payee))

  var events = List<(Payee, Event)>()
  for pair in pairs {
    EntryWithPayee { entry, payee } = pair
    if entry.details_version == payee.columns.details_version
        and payee.columns.state is :waiting | :live {
      events.push((payee, :test_withdrawn(entry.details_version)))
    }
  }

  events
}

spec fn Entry.is_in_force_for(self, payee: Payee) -> Bool {
  @is_for(payee) and payee.columns.state is not :prenote | :needs_details
}

fn save(edit tx: Tx, was: Batch, now: Batch) { tx.save(Batches.rows(), was, now) }
