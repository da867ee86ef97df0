import json
import tasks
import server/db { Db }
import server/scenarios { Reply, TestClient, anonymous }
import server/test_db
import ./calendar { date }
import ./main { jump_to, with_server }
import ./payee_routes { add_payee, send_test, state_of }
import ./treasurers { logged_in }

with scenarios

pub fn put_holiday(client: TestClient, day: Str, name: Str = "Bank holiday") -> Reply {
  client.put("/holidays/{day}", json.object().put("name", name).finish())
}

test "a treasurer adds, renames and removes holidays" {
  with_server(() => {
    admin = logged_in("admin")
    expect put_holiday(admin, "2027-12-24", "Christmas").status() == 204
    expect put_holiday(admin, "2027-05-31", "Labor Day").status() == 204
    expect put_holiday(admin, "2027-05-31", "Memorial Day").status() == 204
    expect admin.get("/holidays").json_at("items")
      == `[{"day":"2027-05-31","name":"Memorial Day"},{"day":"2027-12-24","name":"Christmas"}]`

    expect admin.delete("/holidays/2027-05-31").status() == 204
    expect admin.delete("/holidays/2027-05-31").status() == 404
    expect admin.get("/holidays").int_at("items.size") == 1
  })
}

test "a holiday needs a real date, a name and a treasurer" {
  with_server(() => {
    admin = logged_in("admin")
    expect put_holiday(admin, "2027-02-29").status() == 404
    expect put_holiday(admin, "2027-05-31", " ").status() == 400
    expect put_holiday(anonymous(), "2027-05-31").status() == 401
    expect admin.get("/holidays").int_at("items.size") == 0
  })
}

test "a holiday may be on the first or the last date there is" {
  with_server(() => {
    admin = logged_in("admin")
    for day in ["9999-12-31", "0001-01-01"] {
      expect put_holiday(admin, day).status() == 204
      expect admin.get("/holidays").text_at("items.0.day") == day
    }

    expect put_holiday(admin, "0000-01-01").status() == 400  // Postgres has no year 0.
  })
}

// Its wait begins on Monday 2027-03-01, and with no holidays ends with Thursday.
fn add_waiting_payee(treasurer: TestClient) -> Int {
  id = add_payee(treasurer)
  expect send_test(treasurer, id, "2027-03-01").text_at("state") == "waiting"
  id
}

fn last_day_of(treasurer: TestClient, id: Int) -> Text {
  treasurer.get("/payees/{id}").text_at("last_banking_day")
}

test "a new holiday lengthens the waits that include it" {
  with_server(() => {
    admin = logged_in("admin")
    id = add_waiting_payee(admin)
    for day in ["2027-03-01", "2027-03-05"] { _ = put_holiday(admin, day) }
    expect last_day_of(admin, id) == "2027-03-04"
    _ = put_holiday(admin, "2027-03-04")
    expect last_day_of(admin, id) == "2027-03-08"

    jump_to("2027-03-08T23:59:00-05:00")
    expect state_of(admin, id) == "waiting"
    jump_to("2027-03-09T00:00:00-05:00")
    expect state_of(admin, id) == "live"
  })
}

test "a holiday that's entered late holds a live payee until the days have really passed" {
  with_server(() => {
    admin = logged_in("admin")
    id = add_waiting_payee(admin)
    jump_to("2027-03-05T09:00:00-05:00")
    expect state_of(admin, id) == "live"
    _ = put_holiday(admin, "2027-03-02")
    expect state_of(admin, id) == "waiting"
    _ = admin.delete("/holidays/2027-03-02")
    expect state_of(admin, id) == "live"

    jump_to("2027-03-06T09:00:00-05:00")
    _ = put_holiday(admin, "2027-03-02")
    expect state_of(admin, id) == "live" and last_day_of(admin, id) == "2027-03-05"
  })
}

fn days_from(first: Str, count: Size) -> List<Date> {
  List.filled_by(count, n => date(first).plus_days(n) else panic("it's in range"))
}

test "a holiday counts however many come before it" {
  with_server(() => {
    jump_to("2027-01-07T12:00:00-05:00")
    admin = logged_in("admin")
    for day in days_from("2026-01-01", 150) + [date("2027-01-11")] {
      expect put_holiday(admin, "{day}").status() == 204
    }

    expect send_test(admin, add_payee(admin), "2027-01-07").text_at("last_banking_day")
      == "2027-01-13"
  })
}

test "the calendar that's read has every holiday, past or future, even if there are very many" {
  with_server(() => {
    days = days_from("1980-01-01", 36_525) + [date("0001-01-01"), date("9999-12-31")]
    with Db = test_db.of_scene() {
      _ = db.execute(
        "insert into {Holiday.rows()} (day, name) select unnest({days}::date[]), 'Closed'"
      )
      loaded = db.transaction(tx => load_calendar(edit tx)).holidays
      expect loaded.size == days.size and days.all(day => loaded.has(day))
    }
  })
}

test "holidays and a test entry that are saved at once all count" {
  with_server(() => {
    admin = logged_in("admin")
    id = add_payee(admin)
    simulate(only: [], () => {
      _ = tasks.all(
        () => put_holiday(admin, "2027-03-02"),
        () => send_test(admin, id, "2027-03-01"),
        () => put_holiday(admin, "2027-03-05"),
      )
    })

    expect last_day_of(admin, id) == "2027-03-08"  // Wednesday, Thursday and Monday
  })
}
