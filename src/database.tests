// Sends the database writes that no route makes, as a later route or another program might. The
// scenes begin on Monday 2027-03-01.
import sql
import server/db { Db }
import server/scenarios { kill, start, wait }
import server/test_db
import ./batch_routes { cancel_batch, entries_of, make_batch, make_batch_of, send_batch }
import ./main { jump_to, with_server }
import ./payee_routes { add_live_payee, add_payee, bank, put_bank, return_test, send_test }
import ./payments { pay }
import ./replies { is_conflict }
import ./treasurers { logged_in }

with scenarios

// Returns the name of the rule that refuses this write, or none if it's saved.
fn broken_by(statement: sql.Statement) -> Text? {
  with Db = test_db.of_scene() {
    _ = db.execute(statement) catch e {
      if e.cause is :constraint(name) { return "{name}" }
      return "{e.log_tag()}"
    }
  }

  none
}

test "a payee can't be made live before its last banking day has ended anywhere" {
  with_server(() => {
    admin = logged_in("admin")
    id = add_payee(admin)
    expect broken_by("update payee set state = 'live'") == "tested_payee_has_entry"

    _ = send_test(admin, id, "2027-03-01")
    for moment in ["2027-03-01T23:59:00-05:00", "2027-03-04T22:59:00+14:00"] {
      jump_to(moment)
      expect broken_by("update payee set state = 'live'") == "live_after_its_wait"
      expect pay(id).json_at("approved") == "false"
    }

    jump_to("2027-03-05T00:00:00+14:00")
    expect broken_by("update payee set state = 'live'") is none
  })
}

test "a wait can't have too few weekdays, or end at a weekend" {
  with_server(() => {
    admin = logged_in("admin")
    _ = send_test(admin, add_payee(admin), "2027-03-01")
    too_short = [(1, 3), (2, 4), (3, 5), (3, 6), (3, 7), (4, 8), (5, 9), (6, 9), (7, 9), (9, 1)]
    long_enough = [(1, 4), (2, 5), (3, 8), (4, 9), (5, 10), (6, 10), (7, 10), (1, 31)]
    for (sent, last) in too_short[..] + long_enough {
      expect broken_by("""
        update payee set sent_on = make_date(2027, 3, {sent}::int),
          last_banking_day = make_date(2027, 3, {last}::int)
        """)
        == if too_short.has((sent, last)) { some("wait_has_its_weekdays") } else { none }
    }

    expect broken_by("update payee set last_banking_day = '2027-03-06'") == "wait_has_its_weekdays"
    expect broken_by("update payee set banking_days = 0") == "wait_has_its_weekdays"
  })
}

test "a payee can't be added as live" {
  with_server(() => {
    _ = add_live_payee(logged_in("admin"))

    // No other rule refuses this row then.
    jump_to("2027-03-02T12:00:00Z")
    expect broken_by("""
      insert into payee (name, email, added_by, routing_number, account_number, account_type, state,
        changed_on, sent_on, banking_days, last_banking_day)
      select name, email, added_by, routing_number, '2222', account_type, state,
        date '2027-03-01', date '2027-03-01', 1, date '2027-03-02' from payee
      """)
      == "new_payee_is_untested"
  })
}

fn copy_of_payee(entered_on: Str?) -> sql.Statement {
  """
    insert into payee (name, email, added_by, routing_number, account_number, account_type, changed_on)
    select name, email, added_by, routing_number, account_number, account_type, {entered_on}::text::date
    from payee
    """
}

test "a payee's first details are dated when it's added, and no test entry is older" {
  with_server(() => {
    _ = add_payee(logged_in("admin"))
    expect broken_by("update payee set {pass_an_old_test}") == "entry_follows_details"
    expect broken_by("update payee set changed_on = '2027-02-22'") == "details_keep_their_date"

    expect broken_by(copy_of_payee(none)) == "new_payee_is_dated_today"
    expect broken_by(copy_of_payee("2027-02-27")) == "new_payee_is_dated_today"
    expect broken_by(copy_of_payee("2027-03-01")) is none
  })
}

const pass_an_old_test: Sql = """
  state = 'live', return_code = null,
  sent_on = '2027-02-22', banking_days = 3, last_banking_day = '2027-02-25'
  """

test "a returned payee can't go on without a new version of its details" {
  with_server(() => {
    admin = logged_in("admin")
    id = add_live_payee(admin)
    _ = return_test(admin, id)
    rule = "details_keep_their_date"
    expect broken_by("update payee set {pass_an_old_test}") == rule
    expect broken_by("update payee set {pass_an_old_test}, details_version = 2") == rule
    expect broken_by("update payee set state = 'prenote', return_code = null") == rule
    expect pay(id).text_at("payee_state") == "needs_details"
  })
}

test "new details can't pass by a test entry from before they were entered" {
  with_server(() => {
    admin = logged_in("admin")
    _ = put_bank(admin, add_live_payee(admin), bank("2222"))
    expect broken_by("update payee set {pass_an_old_test}") == "entry_follows_details"

    rule = "details_keep_their_date"
    expect broken_by("update payee set changed_on = null") == rule
    expect broken_by("update payee set details_version = 1") == rule
    expect broken_by("update payee set details_version = 3, changed_on = null") == rule
    expect broken_by("update payee set details_version = 3, changed_on = '2027-02-27'") == rule
  })
}

test "the database's rules let a payee go live in the first and the last time zone" {
  (zone, offset) = each(("Pacific/Kiritimati", "+14:00"), ("Etc/GMT+12", "-12:00"))
  with_server(() => {
    kill()
    start(["BANK_TIME_ZONE={zone}"])
    admin = logged_in("admin")
    id = add_payee(admin)
    jump_to("2027-03-02T23:59:50{offset}")
    expect send_test(admin, add_payee(admin), "2027-03-02").status() == 200
    expect put_bank(admin, id, bank("2222")).status() == 200
    expect send_test(admin, id, "2027-03-02", version: 2).status() == 200
    jump_to("2027-03-06T00:00:00{offset}")
    expect pay(id).json_at("approved") == "true"
  })
}

fn approval(payee_id: Int, payee_state: Str = "live", version: Int = 1) -> sql.Statement {
  """
    insert into payment (payee_id, amount_cents, reference, approved, payee_state, details_version)
    values ({payee_id}, 100, 'INV-7', true, {payee_state}, {version})
    """
}

test "an approval can only be recorded for a live payee's current details" {
  with_server(() => {
    admin = logged_in("admin")
    (live, untested) = (add_live_payee(admin), add_payee(admin))
    (waiting, returned) = (add_payee(admin), add_live_payee(admin))
    _ = send_test(admin, waiting, "2027-03-01")
    _ = return_test(admin, returned)

    rule = "approval_needs_live_payee"
    for id in [untested, waiting, returned] { expect broken_by(approval(id)) == rule }
    expect broken_by(approval(untested, "prenote")) == rule
    expect broken_by(approval(live, "prenote")) == rule
    expect broken_by(approval(live, version: 2)) == rule
    expect broken_by(approval(live)) is none
  })
}

test "a refused payment can't be turned into an approval" {
  with_server(() => {
    _ = pay(add_payee(logged_in("admin")))
    expect broken_by("update payment set approved = true") == "payment_is_final"
  })
}

test "an email that has gone can't be queued again" {
  with_server(() => {
    _ = add_live_payee(logged_in("admin"))
    wait(5s)
    expect test_db.rows("select status from notice") == [[some("sent")]]
    expect broken_by("update notice set status = 'queued'") == "only_failed_notice_is_retried"
    expect broken_by("update notice set state_change = 0") == "only_failed_notice_is_retried"
    expect broken_by("delete from notice") == "notice_is_kept"
    again: sql.Statement = "insert into notice (payee_id, state_change, kind) select payee_id, state_change, kind from notice"
    expect broken_by(again) == "duplicate"  // A unique constraint's failure doesn't have its name.
  })
}

test "of the emails that have ended, only a failed one can be queued again, and only by a retry" {
  status = each("sent", "unconfirmed", "dropped", "failed")
  with_server(() => {
    _ = add_payee(logged_in("admin"))
    expect broken_by("""
      insert into notice (payee_id, state_change, kind, status) values (1, 0, 'went_live', {status})
      """)
      is none

    rule = "only_failed_notice_is_retried"
    unless_failed = if status == "failed" { none } else { some(rule) }
    expect broken_by("update notice set status = 'queued'") == rule
    expect broken_by("update notice set status = 'failed'") == unless_failed
    expect broken_by("update notice set status = 'queued', retries = 1") == unless_failed
  })
}

test "a batch's file and entries can't be changed, and a closed one can't be opened" {
  with_server(() => {
    admin = logged_in("admin")
    _ = add_payee(admin)
    _ = make_batch(admin)
    expect broken_by("update batch set file = ''") == "batch_is_only_closed_or_rejected"
    expect broken_by("update batch set made_on = '2027-02-22'")
      == "batch_is_only_closed_or_rejected"
    expect broken_by("update batch_entry set details_version = 2") == "entry_keeps_its_details"
    expect broken_by("update batch_entry set trace_number = '1'") == "entry_keeps_its_details"
    expect broken_by("with gone as (delete from batch) delete from batch_entry") == "entry_is_kept"
    expect broken_by("""
      insert into batch_entry (serial, trace_number, batch_id, payee_id, details_version)
      values (2, '011401530000002', 1, 1, 2)
      """)
      == "batch_has_its_entries"

    _ = cancel_batch(admin, 1)
    expect broken_by("update batch set status = 'open'") == "batch_is_only_closed_or_rejected"
  })
}

test "only a sent batch can be rejected, which keeps what it recorded and is final" {
  with_server(() => {
    admin = logged_in("admin")
    _ = add_payee(admin)
    _ = make_batch(admin)
    rule = "batch_is_only_closed_or_rejected"
    expect broken_by("update batch set {rejected}, sent_on = '2027-03-01', recorded_count = 1")
      == rule

    _ = send_batch(admin, 1, "2027-03-01")
    expect broken_by("update batch set withdrawn_count = 1") == "rejected_batch_is_cancelled"
    expect broken_by("update batch set status = 'cancelled'") == "sent_batch_has_date"
    expect broken_by("update batch set status = 'cancelled', {never_sent}") == rule
    expect broken_by("update batch set status = 'open', {never_sent}") == rule
    expect broken_by("update batch set {rejected}, sent_on = '2027-03-02'") == rule
    expect broken_by("update batch set {rejected}, recorded_count = 2") == rule
    expect broken_by("update batch set {rejected}, file = ''") == rule
    expect broken_by("update batch set {rejected}") is none

    expect broken_by("update batch set withdrawn_count = 0") == rule
    expect broken_by("update batch set status = 'sent', withdrawn_count = null") == rule
  })
}

const rejected: Sql = "status = 'cancelled', withdrawn_count = 1"
const never_sent: Sql = "sent_on = null, recorded_count = null"

// Adds a batch whose one entry is for payee 1's first details.
fn batch_with_serial(serial: Int) -> sql.Statement {
  trace_number = "01140153{serial.zero_pad(7)}"
  """
    with made as (
      insert into batch (entry_class, made_on, entry_count, file) values ('ccd', '2027-03-01', 1, '')
      returning id)
    insert into batch_entry (serial, trace_number, batch_id, payee_id, details_version)
    select {serial}, {trace_number}, id, 1, 1 from made
    """
}

test "the same details can't be in two uncancelled batches, and a trace number can't be reused" {
  with_server(() => {
    admin = logged_in("admin")
    _ = add_payee(admin)
    _ = make_batch(admin)
    expect broken_by(batch_with_serial(2)) == "duplicate"
    _ = cancel_batch(admin, 1)
    expect broken_by(batch_with_serial(1)) == "duplicate"
    expect broken_by(batch_with_serial(2)) is none
  })
}

test "trace numbers run out, and don't start again" {
  with_server(() => {
    admin = logged_in("admin")
    for _ in 0..3 { _ = add_payee(admin) }
    expect broken_by(batch_with_serial(9_999_998)) is none
    expect is_conflict(make_batch(admin), "trace_numbers_used_up")
    last = make_batch_of(admin, [3]).int_at("id")
    expect entries_of(admin, last)[0].trace_number == "011401539999999"
    expect is_conflict(make_batch(admin), "trace_numbers_used_up")
  })
}
