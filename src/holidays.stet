// The calendar of bank holidays, which treasurers keep.
import json { Json }
import sql { Row }
import time { Date }
import server/db { Page, Tx }
import server/http
import server/owned
import server/tables
import server/verbs { Verbs }
import ./access { Treasurer }
import ./calendar { Calendar }
import ./fields { EnteredName }
import ./payees

pub fn add_routes(edit router: http.Router<Text>) {
  router.read("GET /holidays", list)

  // One change may recount a whole payroll, and start again a few times if it meets other writes.
  router.with(http.Options { cpu: 5s, time_limit: 5m }, group => {
    group.change("PUT /holidays/:day", put)
    group.change("DELETE /holidays/:day", remove)
  })
}

data Holiday is Json, Row { day: Date, name: Text }
Holiday is tables.Shared { name = "holiday" }

fn list(_: Treasurer, paging: owned.Wanted<100>) -> Page<Holiday> {
  db.page<Holiday>(Holiday.rows(), "day", paging.page())
}

data Naming is Json { name: EnteredName }

// Adds a holiday, or renames the one on that day.
fn put(_: Treasurer, edit tx: Tx, day: Date, body: Naming) { change(edit tx, day, body.name) }

fn remove(_: Treasurer, edit tx: Tx, day: Date) { change(edit tx, day, none) }

// Every change to the calendar goes through here. A day with no name is no longer a holiday.
fn change(edit tx: Tx, day: Date, name: EnteredName?) {
  claim after save(_, changed, _) returned _ { payees.recount_waits_over(_, changed) called }
  claim if succeeds { payees.recount_waits_over never failed }

  save(edit tx, day, name)
  payees.recount_waits_over(edit tx, day)
}

fn save(edit tx: Tx, day: Date, name: EnteredName?) {
  given = name else return tx.must_change("delete from {Holiday.rows()} where day = {day}")
  tx.execute("""
    insert into {Holiday.rows()} (day, name) values ({day}, {given})
    on conflict (day) do update set name = excluded.name
    """)
}

pub fn load_calendar(edit tx: Tx) -> Calendar {
  Calendar { holidays: Set.of(tx.all<Date>("select day from {Holiday.rows()}")) }
}
