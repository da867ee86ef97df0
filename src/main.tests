// Starts the scenes of every tests file. They run the real server beside an empty database, on a
// simulated network and clock.
import sql
import time
import server/db { Schema }
import server/scenarios { anonymous, checkpoint, move_clock, start, wait }
import server/test_db

pub const payables_token: Str = "the-payables-token-for-tests"

// The clock starts on Monday 2027-03-01, just after 09:00 UTC.
pub fn with_server(scene: fn()) { with_settings(ach_settings, scene) }

const ach_settings: [Str] = [
  "ACH_ROUTING=011401533",
  "ACH_COMPANY_ID=1234567890",
  "ACH_COMPANY_NAME=Example Corp",
]

// These take the place of `ach_settings`.
pub fn with_settings(ach: [Str], scene: fn()) {
  run(database.Migrations.steps, [], ach, autostart: true, scene)
}

// The database has only its first migrations and these rows, and the scene has to start the server.
pub fn with_stopped_server(migration_count: Size, rows: [Sql], scene: fn()) {
  run(database.Migrations.steps[..migration_count], rows, ach_settings, autostart: false, scene)
}

// `service` runs on the same network until the scene ends.
pub fn with_server_beside(service: concurrent fn(), scene: fn()) {
  run(database.Migrations.steps, [], ach_settings, autostart: true, beside: service, scene)
}

fn run(
  migrations: [db.Step],
  inserts: [Sql],
  ach: [Str],
  autostart: Bool,
  beside: concurrent fn() = scenarios.no_service,
  scene: fn(),
) {
  settings: [Str] = [
    "ADMIN_EMAIL=admin@example.com",
    "ADMIN_PASSWORD=the password of admin",
    "SMTP={scenarios.mail_relay_address("smtp")}",
    "PAYABLES_TOKEN={payables_token}",
    "MAIL_FROM=accounts@example.com",
  ]

  test_db.run(main, migrations, autostart, settings + ach, inserts: inserts, beside: beside, scene)
}

// Sets the clock, and lets the jobs that are then due run.
pub fn jump_to(timestamp: Str) {
  moment = time.parse(timestamp) else panic("the test has a bad time")
  move_clock(moment - Moment.from_ms(checkpoint().at))
  wait(3s)
}

test "the server starts even if one of the database's replies is lost" with scenarios {
  set_time_limit(5m)
  with_server(() => {
    since = checkpoint()
    simulate(only: [:lost_reply], () => start([]))
    expect since.exit_codes() == [0]  // That's the copy that was running.
    expect anonymous().get("/healthz").status() == 200
  })
}
