# Payee Prenote Gatekeeper

An HTTP service on Postgres that holds each new payee until its zero-value test entry has had time to bounce, and approves the payables system's payments only after that. NOTES.md has its rules, and the questions that SPEC.md leaves open.

| A payee is | When | Who is emailed |
|-|-|-|
| `prenote` | Its bank details are new or changed, and no test entry is recorded for them | |
| `waiting` | The test entry has gone out, and the banking days haven't all passed | |
| `live` | They have, so payments are approved | The payee |
| `needs_details` | The bank returned the test entry | The treasurer who added it |

## Running it
Build it with `stet build`, which writes tmp/main. Any number of copies can share a database.

| Setting | |
|-|-|
| `DATABASE_URL` | Postgres 14 or later. The server makes its own tables |
| `ADMIN_EMAIL`, `ADMIN_PASSWORD` | The first treasurer, who invites the others |
| `PAYABLES_TOKEN` | The payables system's bearer token, of 16 bytes or more |
| `SMTP`, `MAIL_FROM` | The relay's HOST:PORT, or `log` to print mail, and the sender's address |
| `SMTP_LOGIN` | user:password@HOST, if the relay needs a login |
| `BANKING_DAYS` | How many have to pass, from 1 to 365. The default is 3 |
| `BANK_TIME_ZONE` | Where days begin and end. The default is America/New_York |
| `HOST`, `PORT`, `HOSTS` | Where it listens (127.0.0.1 and 8080), and the host names that it answers to |

To try it on a development database:

    export ADMIN_EMAIL=ann@example.com ADMIN_PASSWORD='a long password'
    export PAYABLES_TOKEN=[REDACTED] SMTP=log MAIL_FROM=accounts@example.com
    sh kit/bin/with-database tmp/main

And in another shell:

    URL=127.0.0.1:8080
    TOKEN=$(curl -s $URL/login --json '{"email": "ann@example.com", "password": "a long password"}' | sed 's/.*"token":"//; s/".*//')
    ann() { curl -H "Authorization: Bearer $TOKEN" "$@"; }

    ann -X PUT $URL/holidays/2027-01-01 --json '{"name": "New Year"}'
    ann $URL/payees --json '{"name": "Acme", "email": "ap@acme.example",
      "bank": {"routing_number": "021000021", "account_number": "123456", "account_type": "checking"}}'
    ann -X PUT $URL/payees/1/test-entry --json '{"details_version": 1, "sent_on": "2026-12-29"}'
    curl -H "Authorization: Bearer [REDACTED]" $URL/payments \
      --json '{"payee_id": 1, "amount_cents": 12500, "reference": "INV-7"}'

## Routes
Bodies are JSON. A list of holidays, payees, payments or emails takes `limit`, and the last page's `next` as `after`.

| Caller | Route | Body |
|-|-|-|
| Anyone | `POST /login` | `email`, `password`. The reply has a bearer `token` |
| | `POST /password/forgot` | `email`, which is mailed a code |
| | `POST /password` | The `code` from that or an invitation, and a new `password` |
| | `GET /healthz` | |
| Treasurer | `POST /logout`, `GET /treasurers` | |
| | `GET /holidays`, `DELETE /holidays/:day` | |
| | `PUT /holidays/:day` | `name` |
| | `GET /payees`, `GET /payees?state=waiting`, `GET /payees/:id` | |
| | `POST /payees` | `name`, `email`, `bank`. Send an `Idempotency-Key` header to retry safely |
| | `PATCH /payees/:id` | `name`, `email` or both |
| | `PUT /payees/:id/bank` | `routing_number`, `account_number`, `account_type` (`checking` or `savings`) |
| | `PUT /payees/:id/test-entry` | `sent_on`, and the payee's `details_version` that it was sent to |
| | `POST /payees/:id/return` | `code`, such as R03, and that `details_version` |
| | `GET /payees/:id/payments`, `GET /payees/:id/emails` | |
| Admin | `POST /treasurers` | `email`, which is mailed an invitation |
| | `POST /treasurers/:id/disable`, `POST /treasurers/:id/enable` | |
| Payables | `POST /payments` | `payee_id`, `amount_cents`, `reference` |

A payment request gets 200 whether it's approved or refused, so read `approved`. The reply also has `payee_state`, and an approval has `pay_to`, which is the account that passed the test and the only one to pay.

## How sure it is
**Proved,** of the functions that decide:
- Counting days returns a banking day, with exactly the required number of them after the start and up to it. It finds none only if the year 9999 ends first.
- After any event, a payee with a test entry is live if, and only if, the required banking days have all ended before today.
- Any change of bank details puts a payee back in `prenote`. It only gets a test entry that names the current details, and is dated between the day that they changed and today.
- A return stops a payee until it's given details again, and those need a new test.
- A payment is approved if, and only if, the payee is live, and it names the payee's current account.
- A payee's state and details read back from its columns as they were.

**Checked by the database on every write:** changed bank details leave a payee in `prenote`, and a change of state queues at most one email.

**Only tested:** that those functions are given the right payee, holidays and date, and that their answers are saved; the timer that ends a wait, and the recount when the calendar changes; that a queued email goes to the right person and at most once, through crashes, races and a failing relay; and who may call each route.
