# Payee Prenote Gatekeeper

Before a company pays a new supplier or employee, it sends a zero-value test entry to their bank, and waits to see whether it bounces. This service keeps track of that wait. Treasurers enter each payee and record its test entry. The payables system asks the service before each payment, and is refused until the payee's bank details have passed the test.

It's an HTTP service that keeps its data in Postgres. NOTES.md has the finer rules.

## How it works
- A **prenote**, or test entry, is that zero-value entry. If the account is wrong or closed, the bank **returns** it with a code, such as R03.
- A **banking day** is a weekday that isn't in the calendar of holidays, which treasurers keep. A payee waits until three of them have passed after its test entry, unless you set another number.
- A payee's **details version** starts at 1, and goes up each time that it's given new bank details. A test entry or a return names the version that it's about, so the test of an old account can't count for a new one.
- A **batch** puts many payees' test entries in one NACHA file, which is the format that US banks take. Each entry has a **trace number**, which the bank quotes in a return.

| A payee is | When | Who is emailed |
|-|-|-|
| `prenote` | Its current bank details still need a test entry | |
| `waiting` | The test entry has gone out, and the banking days haven't all passed | |
| `live` | They have passed, so payments are approved | The payee |
| `needs_details` | The bank returned the test entry | The treasurer who added it, or the newest admin if they're disabled or the mail relay refuses them |

Any change to a payee's bank details sends it back to `prenote`.

## An example
Build the server, and start it on a new development database. That needs Postgres to be installed. It prints its emails and doesn't send them.

```sh
stet build
export ADMIN_EMAIL=ann@example.com ADMIN_PASSWORD='a long password'
export PAYABLES_TOKEN=[REDACTED] SMTP=log MAIL_FROM=accounts@example.com
export ACH_ROUTING=011401533 ACH_COMPANY_ID=1234567890 ACH_COMPANY_NAME='Example Corp'
sh kit/bin/with-database tmp/main
```

In another shell, sign in as Ann, and make a command for her requests and one for the payables system's.

```sh
URL=127.0.0.1:8080
TODAY=$(TZ=America/New_York date +%F)
TOKEN=$(curl -s $URL/login --json '{"email": "ann@example.com", "password": "a long password"}' | sed 's/.*"token":"//; s/".*//')
ann() { curl -s -w '\n' -H "Authorization: Bearer $TOKEN" "$@"; }
payables() { curl -s -w '\n' -H "Authorization: Bearer [REDACTED]" "$@"; }
```

Ann adds a payee, which starts in `prenote`. The replies here are from Thursday 2027-01-07, so your dates will differ, and so will Ann's id in `added_by`.

```sh
ann $URL/payees --json '{"name": "Acme", "email": "ap@acme.example",
  "bank": {"routing_number": "021000021", "account_number": "123456", "account_type": "checking"}}'
```
```json
{"id":1,"name":"Acme","email":"ap@acme.example","added_by":"m0664854dea63612750a0dfe3f78034c5","bank":{"routing_number":"021000021","account_number":"123456","account_type":"checking"},"details_version":1,"state":"prenote"}
```

She makes a batch of all the payees that need a test entry. `CCD` says that they're companies.

```sh
ann $URL/batches --json '{"entry_class": "CCD"}'
```
```json
{"id":1,"status":"open","entry_class":"CCD","made_on":"2027-01-07","entry_count":1}
```

She downloads its file, gives that to the bank, and marks the batch sent, which starts Acme's wait.

```sh
ann $URL/batches/1/file -o /tmp/prenotes.ach
ann $URL/batches/1/sent --json '{"sent_on": "'$TODAY'"}'
```
```json
{"id":1,"status":"sent","entry_class":"CCD","made_on":"2027-01-07","entry_count":1,"sent_on":"2027-01-07","recorded_count":1}
```

Acme is now `waiting`. Its three banking days are Friday, Monday and Tuesday.

```sh
ann $URL/payees/1
```
```json
{"id":1,"name":"Acme","email":"ap@acme.example","added_by":"m0664854dea63612750a0dfe3f78034c5","bank":{"routing_number":"021000021","account_number":"123456","account_type":"checking"},"details_version":1,"state":"waiting","sent_on":"2027-01-07","banking_days":3,"last_banking_day":"2027-01-12"}
```

So when the payables system asks to pay it, it's refused.

```sh
payables $URL/payments --json '{"payee_id": 1, "amount_cents": 12500, "reference": "INV-7"}'
```
```json
{"approved":false,"payee_state":"waiting"}
```

When the `last_banking_day` has ended, at midnight in the bank's time zone, Acme goes live by itself and is emailed. The same request will then get this reply.

```json
{"approved":true,"payee_state":"live","pay_to":{"routing_number":"021000021","account_number":"123456","account_type":"checking"}}
```

Both replies have the status 200, so the payables system has to read `approved`. `pay_to` is the account that passed the test, and is the only one to pay.

## Running it
`stet build` writes the server to tmp/main, and it reads these environment variables. A malformed one stops the start, and an empty one counts as missing. Any number of copies can share a database. Once it's running, enter the bank's holidays by `PUT /holidays/:day`.

| Setting | |
|-|-|
| `DATABASE_URL` | Postgres 14 or later. The server makes its own tables |
| `ADMIN_EMAIL`, `ADMIN_PASSWORD` | The admin, a treasurer who invites and disables the others. A new address needs a password, of 8 characters or more. Both can be left out once there are accounts |
| `PAYABLES_TOKEN` | The payables system's bearer token, of 16 bytes or more |
| `SMTP`, `MAIL_FROM` | The relay's HOST:PORT, or `log` to print mail, and the sender's address |
| `SMTP_LOGIN` | user:password@HOST, if the relay needs a login |
| `BANKING_DAYS` | How many have to pass, from 1 to 365. The default is 3 |
| `BANK_TIME_ZONE` | Where days begin and end. The default is America/New_York |
| `ACH_ROUTING` | Our own bank's routing number. Making a batch needs this and the next two |
| `ACH_COMPANY_ID` | 10 letters or digits |
| `ACH_COMPANY_NAME` | 1 to 16 printable ASCII characters |
| `HOST`, `PORT`, `HOSTS` | Where it listens (127.0.0.1 and 8080), and the host names that it answers to |

To replace an admin, restart with an `ADMIN_EMAIL` that has no account yet. The new admin can then disable the old one, and anyone whom they invited. If `ADMIN_EMAIL` names an account that isn't a working admin's, the start warns, and leaves that account as it is. With no accounts and no `ADMIN_EMAIL`, the server starts, but nobody can sign in.

When you upgrade, replace all of the copies together. A build from before payees' first details were dated gets 500 for `POST /payees` once this one has started on its database.

If `GET /payees/:id/emails` lists emails as `failed` because the relay was set up wrongly or was down for days, mend it and call `POST /emails/retry`. That queues again each `failed` email whose payee hasn't changed state since, and replies with their number as `queued`. Each is tried like a new one, at today's address, and is still listed once. An `unconfirmed` email may have arrived, so it's left alone.

### Limits
- A return stops one payee, and not others with the same account.
- Disable a treasurer when they leave. A relay only refuses an email for good by an answer that blames the address or the mail's size, such as `550 5.1.1`, `552 5.3.4` or a 550 with no further code. Some answer `550 5.4.1`, `550 5.7.1` or `554` for a closed mailbox. After those, a return's email is tried for about three days and then fails, without going to the admin.
- `ADMIN_PASSWORD` only sets a new admin's password, so changing it does nothing to an existing one. To change a password, send the address to `POST /password/forgot`, and then the mailed code and the new password to `POST /password`.
- Restoring a backup can give out trace numbers and payee ids again, which the bank and the payables system may know as another payee's.
- `/healthz` only shows that the process is up. It says so even while the database or the relay is down.

## Batches
A batch takes the `prenote` payees whose current details aren't in an open batch, lowest id first. They stay in `prenote` until it's marked sent. If you send a test entry some other way, record it singly, by `PUT /payees/:id/test-entry`.

If the bank returns an entry, send its trace number and the bank's code to `POST /returns`. `GET /batches/:id/entries` lists the trace numbers.

If a file isn't going to the bank, use `POST /batches/:id/cancel` in place of `sent`, which frees its payees for another batch.

Each entry of a sent batch has the first `outcome` that applies. Only the last changes the payee.

| Outcome | The payee |
|-|-|
| `details_changed` | Has newer bank details than the file's, which need a test of their own |
| `needs_details` | Was returned |
| `already_recorded` | Has a test entry |
| `recorded` | Now has this test entry, just as if it were recorded singly |

If the bank rejects the whole file after it's marked sent, record that by `POST /batches/:id/rejected`. The batch becomes `cancelled`, and keeps its `sent_on`, its `recorded_count` and its entries' outcomes. The test entries of its `recorded` and `already_recorded` payees are withdrawn, and it shows their number as `withdrawn_count`. Those payees are in `prenote` again, even if they had gone live, with the same details and version, ready for the next batch. Nobody is emailed, and approved payments stand. A payee that goes live again is emailed again.

- A test entry that was recorded singly for the file's details is withdrawn too, whether that was before the batch was marked sent or after. If it really was a separate one, record it again after the rejection.
- A payee is left alone if it has had new details or been returned since the batch was made.

A request about a batch can get 409 with one of these codes.

| Code | When |
|-|-|
| `not_configured` | An ACH setting is missing |
| `nothing_to_send` | No payee can be taken |
| `sent_too_early`, `sent_in_future` | `sent_on` is before the batch's `made_on`, or after today |
| `batch_closed` | The batch to send or cancel isn't `open` |
| `batch_not_sent` | The batch to reject isn't `sent` |
| `batch_cancelled` | The file that's asked for is a cancelled batch's |
| `trace_numbers_used_up` | The batch would go past the last trace number |
| `no_banking_day` | The calendar leaves no effective date before the year 10000 |

### Limits of batches
- A batch has up to 5,000 entries, so make more batches for the rest. A full one takes about a second to make, to mark sent or to reject.
- A batch has one entry class, and the service doesn't know which payees are companies (`CCD`) and which are people (`PPD`). Use `payee_ids` to keep them apart. That body can be up to 2 MB, which is over 200,000 ids.
- The file has only the first 22 characters of a name, with `?` for each code point outside printable ASCII.
- A file's modifier goes from A to Z through the day, and then starts again, so a day's 27th file has the same one as its first.
- There are 9,999,999 trace numbers in all, and a cancelled batch's aren't used again.
- A file never changes. It keeps the bank details, the settings and the effective date from when it was made, so if those are out of date, cancel the batch and make another.
- The service doesn't talk to the bank. It takes the treasurer's word that a file went out, and when.
- After any change of a payee's details, even back again, an older trace number's return is refused with 409 `details_changed`. If the account is the same, record it on the payee, by `POST /payees/:id/return`.
- A sent batch can only be undone by rejecting it, which is final. If just its date was wrong, correct that for each payee, by `PUT /payees/:id/test-entry`.
- Payees go live one at a time, so a full batch may need 10 to 30 s after its last banking day ends.

## Routes
Bodies are JSON. A list of holidays, payees, batches, entries, payments or emails takes `limit`, and the last page's `next` as `after`.

| Caller | Route | Body |
|-|-|-|
| Anyone | `POST /login` | `email`, `password`. The reply has a bearer `token` |
| | `POST /password/forgot` | `email`, which is mailed a code |
| | `POST /password` | The `code` from that or an invitation, and a new `password` |
| | `GET /healthz` | |
| Treasurer | `POST /logout`, `GET /treasurers` | |
| | `GET /holidays`, `DELETE /holidays/:day` | |
| | `PUT /holidays/:day` | `name` |
| | `GET /payees`, `GET /payees?state=waiting`, `GET /payees/:id` | |
| | `POST /payees` | `name`, `email`, `bank`. Send an `Idempotency-Key` header to retry safely |
| | `PATCH /payees/:id` | `name`, `email` or both |
| | `PUT /payees/:id/bank` | `routing_number`, `account_number`, `account_type` (`checking` or `savings`) |
| | `PUT /payees/:id/test-entry` | `sent_on`, and the payee's `details_version` that it was sent to |
| | `POST /payees/:id/return` | `code`, such as R03, and that `details_version` |
| | `GET /payees/:id/payments`, `GET /payees/:id/emails` | |
| | `POST /emails/retry` | |
| | `POST /batches` | `entry_class` (`CCD` or `PPD`), and optionally `payee_ids` to choose among. It takes an `Idempotency-Key` too |
| | `GET /batches`, `GET /batches/:id`, `GET /batches/:id/entries`, `GET /batches/:id/file` | |
| | `POST /batches/:id/sent` | `sent_on` |
| | `POST /batches/:id/cancel`, `POST /batches/:id/rejected` | |
| | `POST /returns` | An entry's `trace_number`, and `code` |
| Admin | `POST /treasurers` | `email`, which is mailed an invitation |
| | `POST /treasurers/:id/disable`, `POST /treasurers/:id/enable` | |
| Payables | `POST /payments` | `payee_id`, `amount_cents`, `reference` |

## How sure it is
What's called proved here holds for every input, and `stet prove` checks it. What's only tested has been tried on examples, random histories and simulated failures, by `stet test --scripts`.

Two limits apply to all of it.
- **The proofs stop at the database.** They cover what the service does with the rows that it reads, and what it asks to have saved. That its SQL reads and saves the right thing is only tested, partly by comparing the server with a separate model of five payees, through random histories with and without batches and rejections. The proofs also stop at the settings, the clock and its zones, and Stet's libraries.
- **A wait is counted from the date that the treasurer gives.** Nothing checks that the test entry really went out then. Any date from the day that the details were entered to today is taken on their word, even a withdrawn test entry's. So a payee that was added long ago can go live at once.

### Nobody goes live early
It's proved that a payee with a test entry is made live if, and only if, the required banking days have all ended. Its `last_banking_day` is a banking day, with exactly that many after the test entry and up to it, and no holiday outside the wait can move it. Each wait has a timer set for the end of that day. After a change to the calendar, every wait that's found to include the changed day is counted again.

It's also proved that, whatever dates are typed, that many banking days have ended since the bank details were entered. That assumes that a stored test entry isn't dated before its details, which the rules preserve and the database checks.

These hold for every route and job, including any that's added later. Each counts by the stored calendar and today's date, and has a new test entry wait for `BANKING_DAYS`. The compiler checks that only the functions listed in src/main.stet write to the service's tables. But the proofs leave out three of those writes, which add a payee, correct its name or address, and date an earlier build's payees.

It's only tested that:
- Every holiday is read, even among 36,000, and a change to the calendar finds the right waits, even under 30,000 of them while treasurers work.
- `BANKING_DAYS` is read right, days begin and end in the bank's zone, and the timer fires.
- A new payee's details are dated on the day that it's added, and an upgrade dates those of the stored payees once and changes nothing else.

### Only an account that passed its test is paid
It's proved that a payment is approved if, and only if, its payee is stored as `live` when the request is decided. The reply gives that state, only an approval names an account, and that's the stored one. Each answer is recorded once, as it was given, and no route can record an approval for a payee that it didn't find live.

It's proved that any change of bank details puts a payee back in `prenote`, while entering the same details again keeps a waiting or live payee's test entry. A return stops a payee until it's given details again, and those need a new test.

It's proved that a test entry or a return is accepted if, and only if, it names the current details and those haven't been returned. A test entry also can't be dated after today or before its details were entered, and its wait has to end by the year 9999. A change of bank details is accepted in any state.

It's only tested that each route passes its request to the right one of those rules, and that requests which overlap behave as if they took turns.

### A batch only affects the details in its file
It's proved that:
- A batch's file is written from the entries that are saved with it, with one line for each, in order, and its counts and hash are of just those. Each entry's bank details and version come from the same read of its payee.
- Only a sent batch is rejected, and only an open one is sent or otherwise cancelled.
- Marking a batch sent starts a payee's wait if, and only if, it's in `prenote` with the details version that's in the file. Just those entries are `recorded`, and `recorded_count` is their number. Their date is `sent_on`, which is from `made_on` to today.
- A rejection withdraws a payee's test entry if, and only if, it's waiting or live with the details version that's in the file. `withdrawn_count` is their number, and the batch is cancelled with its other fields as they were. Those payees keep their details, and can't wait or go live until a test entry is recorded again. A withdrawal never undoes a return.
- A return by trace number counts against the payee and version of the entry that was found.

A line's length is checked each time that one is written. These are only tested:
- What the file's lines say, including the account numbers, totals, dates and modifier, and joining them into one text.
- Which payees a batch takes, that each gets the next trace number, and which outcome an entry has if it isn't `recorded`.
- That sending or rejecting a batch saves everything or nothing. Two real servers also share out 5,001 payees, and send and reject the full batch while treasurers work.

### The right person is emailed, at most once
It's proved that:
- Each saved change is considered for an email once, and calls for one if, and only if, the payee has just become `live` or `needs_details`.
- Each try sends at most one mail, to one address. That's the payee's if it has gone live. For a return it's that of the treasurer who added it, or of an admin who isn't disabled, if that treasurer is disabled or the email is saved as passed on.
- A try passes a return's email on if, and only if, it was for a treasurer other than that admin, and it either wasn't offered to the relay or was given up by the mail library.
- An email's subject and text don't depend on the bank details.
- The server saves that it's handing a mail over before it lets the relay take it. From then on it isn't tried again, unless the relay is known not to have taken it. That leaves out `POST /emails/retry`.
- A return's email is never `dropped`. That covers the function that ends emails, but not the other code that saves their status.

These are only tested:
- That an email goes at most once through crashes, races, retries and a failing relay.
- Which kind of email is queued, and what it says.
- That a queued email is offered to the relay at all, unless its address can't be mailed, and is tried again if the relay doesn't take it.
- Which of the relay's answers the library gives up on, and that passing an email on is saved.
- That the admin who hears of a return is the one who was added last, and that there always is one.
- Which emails a retry queues. Two real servers retry 5,000 at once, while treasurers work.

### Only the right people get in
None of this is proved. The tests check who may call each route, that the newest admin can disable anyone else, that a stranger can't tell that a payee exists, and that the payables system can't tell bank details that haven't passed their test.

It's also only tested which admin settings stop the start or get a warning, which addresses can be invited, which names, bank details and references are refused, and that those which an earlier build stored go on working.

### What the database checks too
These hold for each write, even another program's:
- A new payee is in `prenote`, and so is one whose details change. A returned payee can only go there, with a new version of its details.
- A new payee's details, or changed ones, are dated no earlier than today, and their test entry no earlier than that. The date then stays.
- A wait has at least the required number of weekdays, and a payee isn't live until the last has ended.
- An approval is only recorded for a live payee's current details, and no payment's record is edited. One can be deleted.
- Each numbered change of state has at most one email. That isn't deleted. Once it has ended it's only queued again if it ended as `failed`, and the retry is counted.
- One version of a payee's details isn't in two uncancelled batches, and no two entries have the same trace number.
- A batch's file doesn't change, and it has as many entries as its `entry_count`. Those keep their payees, versions and trace numbers, and aren't deleted. A cancelled batch stays so, and a sent one can only be rejected, which keeps its `sent_on` and `recorded_count`.

These catch slips, but don't make it safe for another program to write. The database doesn't read a batch's file, count holidays or check that a rejected batch's test entries were withdrawn, and takes the row's word for the number of days and the test entry's date. Nor does it know BANK_TIME_ZONE, so it allows any zone's date. In New York, that lets a payee be made live up to 20 hours early, or new details be dated a day back.

### Only tested
- That the SQL reads and saves what it should. That includes reading every holiday of a calendar that has over 36,000, which waits are found when the calendar changes, and which kind of email is queued. A model compares five payees with the server through random histories, with and without batches and their rejection.
- That each route turns its request into the right event, that BANKING_DAYS is read right, that days begin and end in the bank's zone, and that the timer fires.
- That a new payee's details are dated on the day that it's added, and that an upgrade dates those of the stored payees once and changes nothing else.
- That the calendar can be changed under 30,000 waiting payees, while treasurers go on working.
- Which payees a batch takes, its file's dates and modifier, and that sending or rejecting it saves everything or nothing. Two real servers share out 5,001 payees, and send and reject the full batch while treasurers work.
- That the admin who hears of a return is the one who was added last, that there always is one, and what the emails say.
- That a queued email is offered to the relay at all, and is tried again if the relay doesn't take it.
- Which emails a retry queues. Two real servers retry 5,000 at once, while treasurers work.
- That an email goes at most once through crashes, races, retries and a failing relay, and that requests which overlap behave as if they took turns.
- Which names, bank details and references are refused, and that those which an earlier build stored go on working.
- Which admin settings stop the start or get a warning, and which addresses can be invited.
- Who may call each route, that the newest admin can disable anyone else, that a stranger can't tell that a payee exists, and that the payables system can't tell bank details that haven't passed their test.
