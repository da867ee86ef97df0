// Scenes in which this build starts on a database that an earlier one left.
import json
import sql
import server/scenarios { anonymous, becomes_true, checkpoint, last_as_reply, start, wait }
import server/test_db
import ./batch_routes { file_of, make_batch, payees_in, reject_batch, send_batch }
import ./batches { is_untested }
import ./main { jump_to, with_stopped_server }
import ./payee_routes { add_payee, bank, put_bank, return_test, send_test, state_of }
import ./payments { pay }
import ./replies { is_bad_field, is_conflict }
import ./treasurers { logged_in }

with scenarios

// Each is the last build that lacked something. It had run this many of database.stet's steps.
table EarlierBuild           | migration_count: Size {
  before_dated_first_details | 21
  before_rejections          | 29
  before_stricter_values     | 33
}

// The database has these rows, and the scene has to call `start_this_build`.
fn with_database_from(build: EarlierBuild, rows: [Sql], scene: fn()) {
  treasurer: Sql = """
    insert into st_member (id, name, login_name, stamp)
    values ('m1', 'bo@example.com', 'bo@example.com', '')
    """

  with_stopped_server(build.migration_count, [treasurer] + rows, scene)
}

fn start_this_build() {
  start([])
  expect becomes_true(5s, () => anonymous().get("/healthz").end is :status(200))
}

fn untested_payees(
  count: Int,
  name: Str = "acme",
  routing_number: Str = "021000021",
  account_number: Str = "1111",
  entered_on: Str? = "2027-03-01",
) -> Sql {
  """
    insert into payee (name, email, added_by, routing_number, account_number, account_type, changed_on)
    select {name}, 'acme@payee.example', 'm1', {routing_number}, {account_number}, 'checking',
      {entered_on}::text::date
    from generate_series(1, {count}::int)
    """
}

// Has a payee wait from Monday 2027-03-01 until Thursday has ended.
fn waiting_until_friday(id: Int) -> Sql {
  """
    update payee set state = 'waiting', state_changes = 1, due_at = '2027-03-05 00:00-05',
      sent_on = '2027-03-01', banking_days = 3, last_banking_day = '2027-03-04' where id = {id}
    """
}

// Payees 1 to 4 are on their first details, and are live, untested, waiting and returned. Payee 5's
// were changed on 2026-12-15. The rest are like payee 2, and are too many to be dated in one go.
fn undated_payees() -> List<Sql> {
  [
    untested_payees(4, entered_on: none),
    untested_payees(1, entered_on: "2026-12-15"),
    untested_payees(2_495, entered_on: none),
    """
      update payee set state = 'live', state_changes = 1,
        sent_on = '2026-12-01', banking_days = 3, last_banking_day = '2026-12-04' where id = 1;
      update payee set state = 'waiting', state_changes = 1, due_at = '2027-01-14 00:00-05',
        sent_on = '2027-01-06', banking_days = 5, last_banking_day = '2027-01-13' where id = 3;
      update payee set state = 'needs_details', state_changes = 1, return_code = 'R03' where id = 4
      """,
  ]
}

test "an upgrade keeps the payees as they are, and dates their first details once" {
  with_database_from(:before_dated_first_details, undated_payees(), () => {
    standings: Sql = """
      select state, state_changes, sent_on, banking_days, last_banking_day, due_at, return_code
      from payee order by id
      """
    (stored, since) = (test_db.rows(standings), checkpoint())

    // The first start is on the 8th in UTC.
    for moment in ["2027-01-07T23:30:00-05:00", "2027-01-11T12:00:00-05:00"] {
      jump_to(moment)
      start_this_build()
    }

    expect test_db.rows(standings) == stored
    expect test_db.rows("select distinct changed_on from payee where id > 5")
      == [[some("2027-01-07")]]
    expect pay(1).json_at("approved") == "true"

    admin = logged_in("admin")
    expect send_test(admin, 1, "2026-12-02").text_at("state") == "live"
    expect is_conflict(send_test(admin, 1, "2026-11-30"), "sent_too_early")
    expect send_test(admin, 1, "2026-12-01").text_at("state") == "live"
    expect is_conflict(send_test(admin, 2, "2027-01-06"), "sent_too_early")
    expect send_test(admin, 2, "2027-01-07").text_at("state") == "waiting"
    expect is_conflict(send_test(admin, 3, "2027-01-05"), "sent_too_early")
    expect send_test(admin, 3, "2027-01-06").text_at("state") == "waiting"
    expect put_bank(admin, 4, bank("1111")).text_at("state") == "prenote"
    wait(5s)
    expect since.outgoing_calls("MAIL").is_empty()

    expect is_conflict(send_test(admin, 5, "2026-12-14"), "sent_too_early")
    expect send_test(admin, 5, "2026-12-15").text_at("state") == "live"
  })
}

// Batch 1 is cancelled, 2 is sent and 3 is open. Each has the payee with the same id.
fn earlier_batches() -> List<Sql> {
  [
    untested_payees(3),
    waiting_until_friday(2),
    """
      with made as (
        insert into batch (entry_class, made_on, entry_count, file)
        select 'ccd', '2027-03-01', 1, '' from generate_series(1, 3) returning id)
      insert into batch_entry (serial, trace_number, batch_id, payee_id, details_version, outcome)
        select id, '01140153000000' || id, id, id, 1, case when id = 2 then 'recorded' end from made;
      update batch set status = 'cancelled' where id = 1;
      update batch set status = 'sent', sent_on = '2027-03-01', recorded_count = 1 where id = 2
      """,
  ]
}

test "an upgrade keeps the batches as they are, and one that was sent before it can be rejected" {
  with_database_from(:before_rejections, earlier_batches(), () => {
    start_this_build()
    admin = logged_in("admin")
    listed = admin.get("/batches")
    expect [0, 1, 2].map(at => listed.text_at("items.{at}.status")) == ["cancelled", "sent", "open"]
    expect not listed.contains("withdrawn_count")

    expect reject_batch(admin, 2).int_at("withdrawn_count") == 1 and is_untested(admin, 2)
    expect send_batch(admin, 3, "2027-03-01").int_at("recorded_count") == 1
    expect payees_in(admin, make_batch(admin).int_at("id")) == [1, 2]
  })
}

// Payee 1 is waiting and has had a payment refused, and payee 2 is untested.
fn impossible_payees() -> List<Sql> {
  [
    untested_payees(2, "Acme\nLtd", routing_number: "000000000", account_number: "-"),
    waiting_until_friday(1),
    """
      insert into payment (payee_id, amount_cents, reference, approved, payee_state, details_version)
      values (1, 100, ' ', false, 'waiting', 1)
      """,
  ]
}

test "payees and payments that an earlier build stored with impossible values go on working" {
  with_database_from(:before_stricter_values, impossible_payees(), () => {
    since = checkpoint()
    start_this_build()
    admin = logged_in("admin")
    listed = admin.get("/payees")
    expect listed.text_at("items.0.name") == "Acme\nLtd"
    expect listed.text_at("items.0.bank.routing_number") == "000000000"
    expect listed.text_at("items.0.bank.account_number") == "-"
    expect admin.get("/payees/1/payments").text_at("items.0.reference") == " "
    expect admin.patch("/payees/1", `{"email":"new@payee.example"}`).text_at("name") == "Acme\nLtd"
    expect file_of(admin, make_batch(admin).int_at("id")).body.contains("Acme?Ltd")

    jump_to("2027-03-04T23:59:00-05:00")
    expect state_of(admin, 1) == "waiting"
    jump_to("2027-03-05T00:00:00-05:00")
    expect pay(1).text_at("pay_to.account_number") == "-"
    email = last_as_reply(since.outgoing_calls("MAIL new@payee.example"))
    expect email.body.starts_with("Dear Acme Ltd,")

    expect return_test(admin, 1).status() == 200
    expect put_bank(admin, 1, bank("2222")).text_at("state") == "prenote"
  })
}

test "an account number that only an earlier build accepted can't be entered again" {
  stored = [untested_payees(1, account_number: "-"), waiting_until_friday(1)]
  with_database_from(:before_stricter_values, stored, () => {
    start_this_build()
    admin = logged_in("admin")
    expect is_bad_field(put_bank(admin, 1, bank("-")), "account_number")
    payee = admin.get("/payees/1")
    expect payee.json_at("bank") == json.encode(bank("-"))
    expect payee.text_at("state") == "waiting" and payee.int_at("details_version") == 1
    expect payee.text_at("last_banking_day") == "2027-03-04"
  })
}

test "a holiday that an earlier build stored with a line feed in its name is listed, and counts" {
  stored: Sql = "insert into holiday values ('2027-01-12', 'Bank' || chr(10) || 'day')"
  with_database_from(:before_stricter_values, [stored], () => {
    jump_to("2027-01-07T12:00:00-05:00")
    start_this_build()
    admin = logged_in("admin")
    expect admin.get("/holidays").json_at("items") == `[{"day":"2027-01-12","name":"Bank\nday"}]`
    expect send_test(admin, add_payee(admin), "2027-01-07").text_at("last_banking_day")
      == "2027-01-13"
  })
}
