// The queue of emails about changes of state. A notice is one email, which is saved with its
// change.
//
// A notice is sent at most once. It's marked just before the relay gets the last line of the mail,
// and after that it's only tried again if the relay is known not to have taken it. So a crash at
// that moment can lose a mail, but can't repeat one.
import json { Json }
import sql { Row }
import server/db { Page, Tx }
import server/jobs
import server/jobs_sql
import server/mail
import server/row_ids { Id }
import server/tables
import ./ach { ReturnCode }
import ./mailer { Mailer }
import ./notice_sending { Outcome }
import ./payees { Change, Payee, Payees }

// The timer tries a notice again and again until it ends. If it ends as `failed`, a treasurer can
// retry it, and the timer's tries then start from 0.
pub data Notice {
  id: Int,
  payee_id: Id<Payees>,
  state_change: Int,
  kind: Kind,
  return_code: ReturnCode?,
  status: Status,
  timer_tries: Int,
  due_at: Moment?,
  is_passed_on: Bool = false,  // It couldn't reach its treasurer, so it's for the newest admin.
  treasurer_retries: Int = 0,
}

Notice is Row {
  timer_tries as "tries"
  is_passed_on as "was_refused"
  treasurer_retries as "retries"
}

Notice is Json {
  timer_tries as "tries"
  skip is_passed_on, treasurer_retries
}

Notice is tables.Shared { name = "notice" }

pub type Kind = went_live | returned
Kind is Row

// What a notice is about. It's stored as `kind` and `return_code`.
pub type News = went_live | returned(ReturnCode)

pub fn Notice.news(self) -> News {
  match @kind {
    :went_live => :went_live
    :returned => :returned(@return_code else panic("the table's check gives a return its code"))
  }
}

pub type Status =
  | queued
  | handing_over
  | sent
  | unconfirmed  // The relay may or may not have taken it.
  | failed
  | dropped  // It's no longer true.

Status is Row

// A notice that's about to be saved.
data Draft { payee_id: Id<Payees>, state_change: Int, kind: Kind, return_code: ReturnCode? }

// Queues the emails that these changes call for.
pub fn announce(edit tx: Tx, changes: [Change]) {
  drafts = changes.filter_map(Draft.of)
  if drafts.is_empty() { return }
  tx.execute("""
    insert into {Notice.rows()} (payee_id, state_change, kind, return_code)
    select * from unnest({drafts.map(it => it.payee_id)}::bigint[],
      {drafts.map(it => it.state_change)}::bigint[],
      {drafts.map(it => it.kind)}::text[], {drafts.map(it => it.return_code)}::text[])
    """)
}

// The email, if there's one, for a state that the payee has just entered.
fn Draft.of(change: Change) -> Draft? {
  claim (result is not none)
    == (change.now.columns.state != change.was.columns.state
      and change.now.columns.state is :live | :needs_details)

  claim if result is some(notice) {
    notice.payee_id == change.now.id and notice.state_change == change.now.state_changes
  }

  Payee { id, columns, state_changes, .. } = change.now
  if columns.state == change.was.columns.state { return none }
  kind: Kind = match columns.state {
    :live => :went_live
    :needs_details => :returned
    :prenote | :waiting => return none
  }

  Draft { payee_id: id, state_change: state_changes, kind, return_code: columns.return_code }
}

pub fn page(edit tx: Tx, payee_id: Id<Payees>, wanted: db.PageRequest) -> Page<Notice> {
  tx.page<Notice>(Notice.rows().where("payee_id = {payee_id}"), "id", wanted)
}

// Queues again, as if it were new, each failed notice that's about its payee's latest change, and
// returns their number. For a return that's stricter than `is_no_longer_true`. The timer sends its
// email whatever has become of the payee, but a retry leaves it once the payee has new details.
pub fn retry_for_treasurer(edit tx: Tx) -> Int {
  tx.execute_and_count("""
    update {Notice.rows()}
    set status = 'queued', tries = 0, due_at = now(), was_refused = false, retries = retries + 1
    where status = 'failed'
      and state_change = (select state_changes from {payees.everyone()} where id = notice.payee_id)
    """)
}

// With these, a notice is tried for about three days.
const waits: List<Duration> = jobs.doubling(10s, 1h)
const max_timer_tries = 80

pub fn Notice.has_timer_tries_left(self) -> Bool { @timer_tries < max_timer_tries }

// Tries each notice as it comes due, until the server stops.
pub fn run_timer(outgoing: Mailer) {
  jobs_sql.run_due(
    "notices",
    () => Notice.rows().where("status in ('queued', 'handing_over')"),
    "due_at",
    once_per: "id",
    begin,
    job => notice_sending.send(outgoing, job.value.notice, job.value.payee),
    finish,
    jobs.Options { waits, try_timeout: mail.try_timeout },
    pace: :one_peer,
  )
}

data Attempt { notice: Notice, payee: Payee }

fn begin(edit tx: Tx, notice: Notice, _was_cut_short: Bool) -> Attempt? {
  // A mail that may have been handed over is never tried again, now or later.
  claim if succeeds and notice.status is :handing_over { result is none }
  claim before Tx.save<Notice, sql.Everyone, Notice>(_, _, _, now) {
    if notice.status is :handing_over { now.status is :unconfirmed }
  }

  // A try is for this notice and its payee.
  claim if succeeds and result is some(attempt) {
    attempt.notice == Notice { ..notice, timer_tries: attempt.notice.timer_tries }
      and payees.find(_, notice.payee_id) returned some(attempt.payee)
  }

  payee = payee_of(edit tx, notice)
  if notice.status is :handing_over {
    end(edit tx, notice, :unconfirmed)
    return none
  }

  if notice.is_no_longer_true(payee) {
    end(edit tx, notice, :dropped)
    return none
  }

  begun = Notice { ..copy notice, timer_tries: notice.timer_tries + 1 }
  tx.save(Notice.rows(), notice, begun)
  Attempt { notice: begun, payee }
}

fn payee_of(edit tx: Tx, notice: Notice) -> Payee {
  payees.find(edit tx, notice.payee_id) else panic("a notice has a foreign key to its payee")
}

// A payee who has stopped being live mustn't be told that payments will begin. A return stays true
// whatever follows it, so the timer never drops its email, though `retry_for_treasurer` may skip
// it.
fn Notice.is_no_longer_true(self, payee: Payee) -> Bool {
  @kind is :went_live and @state_change != payee.state_changes
}

// Returns whether this try may complete the mail. Only the latest one may, in case an earlier one
// is still running on a server that stalled.
pub fn hand_over(edit tx: Tx, notice: Notice) -> Bool {
  if notice.is_no_longer_true(payee_of(edit tx, notice)) { return false }
  tx.execute_one<Int>("""
    update {Notice.rows()} set status = 'handing_over'
    where id = {notice.id} and retries = {notice.treasurer_retries} and tries = {notice.timer_tries}
      and status = 'queued'
    returning id
    """)
    is not none
}

fn finish(edit tx: Tx, found: Notice?, outcome: Outcome) {
  // Any other outcome ends the notice.
  claim before set_timer_for_next_try { outcome is :not_taken }
  claim before Tx.save<Notice, sql.Everyone, Notice>(_, _, _, now) {
    if now.status is :queued {
      outcome is :not_taken or outcome is :passed_on and now.is_passed_on
    }
  }

  notice = found else panic("notices are never deleted")
  match outcome {
    :accepted => end(edit tx, notice, :sent)
    :unknown => end(edit tx, notice, :unconfirmed)
    :passed_on => pass_on(edit tx, notice)
    :not_taken if notice.has_timer_tries_left() => set_timer_for_next_try(edit tx, notice)
    :not_taken | :refused => end(edit tx, notice, :failed)
  }
}

fn set_timer_for_next_try(edit tx: Tx, notice: Notice) {
  due_at = Clock.now() + waits[min(notice.timer_tries, waits.size) - 1]
  tx.save(Notice.rows(), notice, Notice { ..notice, status: :queued, due_at })
}

fn pass_on(edit tx: Tx, notice: Notice) {
  tx.save(Notice.rows(), notice, Notice {
    ..notice,
    status: :queued,
    due_at: Clock.now(),
    is_passed_on: true,
  })
}

fn end(edit tx: Tx, notice: Notice, status: Status) {
  proved require status is not :queued | :handing_over

  // Somebody has to hear of every return, so only the relay can stop its email.
  proved require if notice.kind is :returned { status is not :dropped }

  tx.save(Notice.rows(), notice, Notice { ..notice, status, due_at: none })
}
