// The tables. Every statement in the program is checked against them.
import server/db
import server/idempotency_sql
import server/jobs_sql
import server/members_sql
import server/session_sql

pub type Migrations {}

// At startup the server runs any of these that it hasn't run before. To change a table, add a step
// at the end, and never edit one that has run.
pub Migrations is db.Schema {
  steps = [
    // Another app has another id, so neither starts on the other's database.
    db.app_id("878b62745084ab91"),
    idempotency_sql.create_table,
    members_sql.create_table,
    session_sql.create_table,
    db.step("create_holiday", "create table holiday (day date primary key, name text not null)"),
    jobs_sql.create_calls_table,
    members_sql.create_reset_table,
  ]
}
