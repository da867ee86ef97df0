// Holds each payee until its test entry has had time to bounce, and approves payments only after
// that. Any number of copies can share the database. README.md lists the settings and the routes,
// and NOTES.md the rules that must always hold.

import backoff
import cores
import settings
import system
import server/account
import server/config
import server/db { Db }
import server/http
import server/session
import server/session_sql
import ./access
import ./admins
import ./batch_routes
import ./batches
import ./database
import ./holidays
import ./mailer { Mailer }
import ./notice_routes
import ./notice_sending
import ./notices
import ./payee_routes
import ./payees
import ./payments
import ./policy
import ./standing
import ./treasurers

// Whichever route or job saves a payee's standing, it saves what `Standing.after` made of the
// stored one, by the stored calendar and today's date.
claim before payees.save(_, changes) inside payees.record,
    payees.recount_waits_over,
    batches.mark_sent,
    batches.reject {
  last holidays.load_calendar returned loaded
    and last policy.today returned today
    and every change in changes {
      any standing.Standing.after(from, event, calendar, day) returned next {
        change.was.columns.to_standing() == from
          and change.now.columns.to_standing() == next
          and change.now.id == change.was.id
          and event == change.event
          and identical(calendar, loaded)
          and day == today
      }
    }
}

// The payee that it starts from was read in the same transaction.
claim before payees.save(_, changes) inside payees.record,
    payees.recount_waits_over,
    batches.mark_sent,
    batches.reject {
  every change in changes {
    last payees.find returned some(found) and found == change.was
      or last payees.waiting_over returned affected and affected.has(change.was)
      or last payees.find_all returned stored and stored.has(change.was)
  }
}

// A new test entry has to wait for the number of days in the settings.
claim before standing.Standing.after(_, event, _, _) {
  if event is :test_sent(_, entry) { policy.banking_days returned entry.banking_days }
}

// Whichever route records a payment, it's approved only for a payee that it found to be live.
claim before payments.record(_, wanted, decision, details_version) inside db.change {
  last payees.find(_, wanted.payee_id) returned some(stored)
    and decision.approved == (stored.columns.state is :live)
    and details_version == stored.columns.details_version
}

claim never uses holidays.save except [holidays.change]
claim never uses payees.save except [payees.apply]
claim never uses payees.record_all except [batches.mark_sent, batches.reject]
claim never uses batches.insert except [batches.make]
claim never uses notices.announce except [payees.apply]
claim never uses notices.set_timer_for_next_try except [notices.finish]
claim never uses notices.pass_on except [notices.finish]
claim never uses notices.retry_for_treasurer except [notice_routes.retry]
claim never uses notices.hand_over except [notice_sending.send]
claim never uses notice_sending.send except [notices.run_timer]

// Only these functions write to our tables, and each table can only be named in its own module.
claim never uses Db.write except [
  payees.add,
  payees.date_first_details,
  payees.set_contact,
  payees.save,
  holidays.save,
  batches.insert,
  batches.save_outcomes,
  batches.save,
  payments.record,
  notices.announce,
  notices.retry_for_treasurer,
  notices.begin,
  notices.hand_over,
  notices.set_timer_for_next_try,
  notices.pass_on,
  notices.end,
]

fn add_routes(edit router: http.Router<Text>, outgoing: Mailer) {
  from outgoing

  treasurers.add_routes(edit router)
  holidays.add_routes(edit router)
  payee_routes.add_routes(edit router)
  batch_routes.add_routes(edit router)
  payments.add_routes(edit router)
  notice_routes.add_routes(edit router)
  router.background(payees.end_waits)
  router.background(() => notices.run_timer(outgoing))
  router.background(() => treasurers.send_codes(outgoing))
  router.health("/healthz", () => true)
}

fn main() {
  system.private_file_modes()
  host = settings.host("HOST") else "127.0.0.1"
  port = settings.port("PORT") else 8080
  http_config = http.Config { max_body: 65_536, staff_role: access.admin_role }

  // Check the settings first, since a migration can't be undone.
  http_config.validate(host)
  payables_token = access.payables_token()
  given_policy = policy.from_settings()
  _ = mailer.from_settings()
  account.reserve_hash_memory()
  admins.check_settings()
  session.bearer_only()

  // Transactions behave as if they ran one at a time, across all copies of the server. So what a
  // handler has checked is still true when it commits.
  var opened = db.open_from_settings(db.all_serializable())

  // A long change to the calendar loses to every write of a payee, unless those wait for it.
  opened.max_write_pause = 15s
  opened.migrate<database.Migrations>()
  with Db = opened, settings.Given = settings.give(given_policy) {
    // Both are safe to repeat, even if a try was saved and its reply was lost.
    backoff.retry_any_failure(payees.date_first_details)
    backoff.retry_any_failure(admins.apply_settings)
  }

  cores.each(config.core_count(port), _ => {
    outgoing = mailer.from_settings()  // Each core needs its own.
    with Db = opened,
        session.Sessions = session_sql.in_db(),
        settings.Given = settings.give(given_policy) {
      http.serve(
        host,
        port,
        http_config,
        request => access.sign_in(request, payables_token),
        http.json_errors,
        router => { add_routes(edit router, outgoing) },
      )
    }
  })
}
