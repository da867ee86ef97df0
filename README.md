# Payee Prenote Gatekeeper

An HTTP service on Postgres that holds each new payee until its zero-value test entry has had time to bounce, and approves the payables system's payments only after that. NOTES.md has its rules.

| A payee is | When | Who is emailed |
|-|-|-|
| `prenote` | No test entry is recorded for its current bank details, or it was withdrawn | |
| `waiting` | The test entry has gone out, and the banking days haven't all passed | |
| `live` | They have, so payments are approved | The payee |
| `needs_details` | The bank returned the test entry | The treasurer who added it, or the newest admin if they're disabled or the relay refuses them |

A test entry can be dated from the day on which its bank details were entered up to today, in the bank's time zone. For a payee's first details, that's the day on which it was added.

## Running it
Build it with `stet build`, which writes tmp/main. Any number of copies can share a database.

| Setting | |
|-|-|
| `DATABASE_URL` | Postgres 14 or later. The server makes its own tables |
| `ADMIN_EMAIL`, `ADMIN_PASSWORD` | The admin, a treasurer who invites and disables the others. A new address needs a password, of 8 characters or more. Both can be left out once there are accounts |
| `PAYABLES_TOKEN` | The payables system's bearer token, of 16 bytes or more |
| `SMTP`, `MAIL_FROM` | The relay's HOST:PORT, or `log` to print mail, and the sender's address |
| `SMTP_LOGIN` | user:password@HOST, if the relay needs a login |
| `BANKING_DAYS` | How many have to pass, from 1 to 365. The default is 3 |
| `BANK_TIME_ZONE` | Where days begin and end. The default is America/New_York |
| `ACH_ROUTING` | Our own bank's routing number. Making a batch needs this and the next two |
| `ACH_COMPANY_ID` | 10 letters or digits |
| `ACH_COMPANY_NAME` | 1 to 16 printable ASCII characters |
| `HOST`, `PORT`, `HOSTS` | Where it listens (127.0.0.1 and 8080), and the host names that it answers to |

A malformed setting stops the start, and an empty one counts as missing.

An earlier build, which doesn't date a new payee's details, gets 500 for `POST /payees` once this one has started on its database. So replace all of the copies together.

The start warns if `ADMIN_EMAIL` names an account that isn't a working admin's, and leaves that account as it is.

To replace an admin, restart with an `ADMIN_EMAIL` that has no account yet. The new admin can then disable the old one, and anyone whom they invited.

To try it on a development database:

    export ADMIN_EMAIL=ann@example.com ADMIN_PASSWORD='a long password'
    export PAYABLES_TOKEN=[REDACTED] SMTP=log MAIL_FROM=accounts@example.com
    export ACH_ROUTING=011401533 ACH_COMPANY_ID=1234567890 ACH_COMPANY_NAME='Example Corp'
    sh kit/bin/with-database tmp/main

And in another shell:

    URL=127.0.0.1:8080
    TOKEN=$(curl -s $URL/login --json '{"email": "ann@example.com", "password": "a long password"}' | sed 's/.*"token":"//; s/".*//')
    ann() { curl -H "Authorization: Bearer $TOKEN" "$@"; }

    ann -X PUT $URL/holidays/2027-01-01 --json '{"name": "New Year"}'
    ann $URL/payees --json '{"name": "Acme", "email": "ap@acme.example",
      "bank": {"routing_number": "021000021", "account_number": "123456", "account_type": "checking"}}'
    TODAY=$(TZ=America/New_York date +%F)
    ann -X PUT $URL/payees/1/test-entry --json '{"details_version": 1, "sent_on": "'$TODAY'"}'
    curl -H "Authorization: Bearer [REDACTED]" $URL/payments \
      --json '{"payee_id": 1, "amount_cents": 12500, "reference": "INV-7"}'

That payment is refused, since the payee is `waiting`. It's approved once the payee's `last_banking_day` has ended.

### Limits
- A return stops one payee, and not others with the same account.
- Disable a treasurer when they leave. A relay only refuses an email for good by an answer that blames the address or the mail's size, such as `550 5.1.1`, `552 5.3.4` or a 550 with no further code. Some answer `550 5.4.1`, `550 5.7.1` or `554` for a closed mailbox. After those, a return's email is tried for about three days and then fails, without going to the admin.
- `ADMIN_PASSWORD` only sets a new admin's password, so changing it does nothing to an existing one. To change a password, send the address to `POST /password/forgot`, and then the mailed code and the new password to `POST /password`.
- Restoring a backup can give out trace numbers and payee ids again, which the bank and the payables system may know as another payee's.
- `/healthz` only shows that the process is up. It says so even while the database or the relay is down.

## Batches
A batch puts test entries in a NACHA file for the bank, so that nobody retypes them. It takes the `prenote` payees whose current details aren't in an open batch, lowest id first. To go on from the example above:

    ann $URL/payees --json '{"name": "Bolt", "email": "ap@bolt.example",
      "bank": {"routing_number": "121000358", "account_number": "99-7", "account_type": "savings"}}'
    ann $URL/batches --json '{"entry_class": "CCD"}'
    ann $URL/batches/1/file -o /tmp/prenotes.ach

Bolt is still in `prenote`. Give that file to the bank, and then mark the batch sent, which starts Bolt's wait:

    ann $URL/batches/1/sent --json '{"sent_on": "'$TODAY'"}'
    ann $URL/batches/1/entries

If the bank returns an entry, it quotes the trace number:

    ann $URL/returns --json '{"trace_number": "011401530000001", "code": "R03"}'

If a file isn't going to the bank, use `POST /batches/:id/cancel` in place of `sent`, which frees its payees for another batch.

Each entry of a sent batch has the first `outcome` that applies. Only the last changes the payee.

| Outcome | The payee |
|-|-|
| `details_changed` | Has newer bank details than the file's, which need a test of their own |
| `needs_details` | Was returned |
| `already_recorded` | Has a test entry |
| `recorded` | Now has this test entry, just as if it were recorded singly |

If the bank rejects the whole file after it's marked sent, record that:

    ann -X POST $URL/batches/1/rejected

The batch becomes `cancelled`, and keeps its `sent_on`, its `recorded_count` and its entries' outcomes. The test entries of its `recorded` and `already_recorded` payees are withdrawn, and it shows their number as `withdrawn_count`. Those payees are in `prenote` again, even if they had gone live, with the same details and version, ready for the next batch. Nobody is emailed, and approved payments stand. A payee that goes live again is emailed again.

- A test entry that was recorded singly for the file's details is withdrawn too, whether that was before the batch was marked sent or after. If it really was a separate one, record it again after the rejection.
- A payee is left alone if it has had new details or been returned since the batch was made.

| 409 | When |
|-|-|
| `not_configured` | An ACH setting is missing |
| `nothing_to_send` | No payee can be taken |
| `sent_too_early`, `sent_in_future` | `sent_on` is before the batch's `made_on`, or after today |
| `batch_closed` | The batch to send or cancel isn't `open` |
| `batch_not_sent` | The batch to reject isn't `sent` |
| `batch_cancelled` | The file that's asked for is a cancelled batch's |
| `trace_numbers_used_up` | The batch would go past the last trace number |
| `no_banking_day` | The calendar leaves no effective date before the year 10000 |

### Limits of batches
- A batch has up to 5,000 entries, so make more batches for the rest. A full one takes about a second to make, to mark sent or to reject.
- A batch has one entry class, and the service doesn't know which payees are companies (`CCD`) and which are people (`PPD`). Use `payee_ids` to keep them apart. That body can be up to 2 MB, which is over 200,000 ids.
- The file has only the first 22 characters of a name, with `?` for each code point outside printable ASCII.
- A file's modifier goes from A to Z through the day, and then starts again, so a day's 27th file has the same one as its first.
- There are 9,999,999 trace numbers in all, and a cancelled batch's aren't used again.
- A file never changes. It keeps the bank details, the settings and the effective date from when it was made, so if those are out of date, cancel the batch and make another.
- The service doesn't talk to the bank. It takes the treasurer's word that a file went out, and when.
- After any change of a payee's details, even back again, an older trace number's return is refused with 409 `details_changed`. If the account is the same, record it on the payee, by `POST /payees/:id/return`.
- A sent batch can only be undone by rejecting it, which is final. If just its date was wrong, correct that for each payee, by `PUT /payees/:id/test-entry`.
- Payees go live one at a time, so a full batch may need 10 to 30 s after its last banking day ends.

## Routes
Bodies are JSON. A list of holidays, payees, batches, entries, payments or emails takes `limit`, and the last page's `next` as `after`.

| Caller | Route | Body |
|-|-|-|
| Anyone | `POST /login` | `email`, `password`. The reply has a bearer `token` |
| | `POST /password/forgot` | `email`, which is mailed a code |
| | `POST /password` | The `code` from that or an invitation, and a new `password` |
| | `GET /healthz` | |
| Treasurer | `POST /logout`, `GET /treasurers` | |
| | `GET /holidays`, `DELETE /holidays/:day` | |
| | `PUT /holidays/:day` | `name` |
| | `GET /payees`, `GET /payees?state=waiting`, `GET /payees/:id` | |
| | `POST /payees` | `name`, `email`, `bank`. Send an `Idempotency-Key` header to retry safely |
| | `PATCH /payees/:id` | `name`, `email` or both |
| | `PUT /payees/:id/bank` | `routing_number`, `account_number`, `account_type` (`checking` or `savings`) |
| | `PUT /payees/:id/test-entry` | `sent_on`, and the payee's `details_version` that it was sent to |
| | `POST /payees/:id/return` | `code`, such as R03, and that `details_version` |
| | `GET /payees/:id/payments`, `GET /payees/:id/emails` | |
| | `POST /emails/retry` | |
| | `POST /batches` | `entry_class` (`CCD` or `PPD`), and optionally `payee_ids` to choose among. It takes an `Idempotency-Key` too |
| | `GET /batches`, `GET /batches/:id`, `GET /batches/:id/entries`, `GET /batches/:id/file` | |
| | `POST /batches/:id/sent` | `sent_on` |
| | `POST /batches/:id/cancel`, `POST /batches/:id/rejected` | |
| | `POST /returns` | An entry's `trace_number`, and `code` |
| Admin | `POST /treasurers` | `email`, which is mailed an invitation |
| | `POST /treasurers/:id/disable`, `POST /treasurers/:id/enable` | |
| Payables | `POST /payments` | `payee_id`, `amount_cents`, `reference` |

A payment request gets 200 whether it's approved or refused, so read `approved`. The reply also has `payee_state`, and an approval has `pay_to`, which is the account that passed the test and the only one to pay.

If emails are listed as `failed` because the relay was set up wrongly or was down for days, mend it and call `POST /emails/retry`. That queues again each `failed` email whose payee hasn't changed state since, and replies with their number as `queued`. Each is tried like a new one, at today's address, and is still listed once. An `unconfirmed` email may have arrived, so it's left alone.

## How sure it is
### Proved
Of the functions that decide:
- Counting days returns a banking day, with exactly the required number of them after the start and up to it. It finds none only if the year 9999 ends first.
- After any event, a payee with a test entry is live if, and only if, the required banking days have all ended before today. The date that's kept is the last of those days, and no holiday outside the wait can move it.
- Whatever dates are typed, a payee is live only once the required banking days have ended since its details were entered. That assumes that its stored test entry isn't dated before them, which every event preserves and the database checks.
- Any change of bank details puts a payee back in `prenote`. Entering the same details again keeps a waiting or live payee's test entry.
- A test entry or a return is accepted if, and only if, it names the current details and those haven't been returned. A test entry also can't be dated after today, or before the day that its details were entered, and its wait has to end by the year 9999. New bank details are always accepted.
- A return stops a payee until it's given details again, and those need a new test.
- Withdrawing a test entry puts its payee in `prenote`, with the same details and version. It can't undo a return. That payee can't wait or go live until a test entry is recorded again, though that may have the withdrawn one's date.
- A payee's state and details read back from its columns as they were.

Of every route and job, including any that's added later:
- Only the functions that src/main.stet lists write to the payees, holidays, batches, payments and emails. The compiler checks that.
- A saved payee's state and details are what those rules make of the stored ones, by the calendar that was read in the same transaction and by today's date. A new test entry waits for BANKING_DAYS. Adding a payee, correcting its name or address, and dating an earlier build's payees are plain SQL, which this leaves out.
- Saving a wait sets its timer for the last banking day's end. Each saved change is handed on for emailing once, and it calls for an email if, and only if, the payee has just become `live` or `needs_details`.
- After a change to the calendar, every wait that's found to include that day is counted again.
- A payment is recorded as approved if, and only if, its payee was read as live in the same transaction.

Of batches:
- A batch's file is written from the entries that are saved with it. Each entry's bank details and version come from the same read of its payee. That it gets the next trace number is only tested.
- Each entry has one line in the file, in order. The file's counts and hash are worked out from just those entries. What the lines actually say, including the account numbers and totals, is only tested, as is joining them into one text. A line's length is checked as it's written.
- Marking a batch sent records a test entry for a payee if, and only if, it's in `prenote` with the version of its details that the batch's entry has. Just those entries are `recorded`, and `recorded_count` is their number. Which outcome the others get is only tested.
- Only a batch that was read as open is sent, or cancelled without being rejected. Its test entries are dated `sent_on`, which is from `made_on` to today.
- Only a batch that was read as sent is rejected. That withdraws a payee's test entry if, and only if, it's waiting or live with the version of its details that the batch's entry has, whatever that entry's outcome. `withdrawn_count` is their number, and the batch is cancelled with its other fields as they were.
- A return by trace number names the payee and version of the entry that was found.

Of `POST /payments` and the emails:
- The reply has the payee's stored state, and is an approval if, and only if, that's `live`. Only an approval names an account, which is the stored one. Each answer is recorded once.
- A try sends at most one mail, to one address: the payee's if it has gone live, or for a return, that of the treasurer who added it. If they're disabled, or the email is saved as having been refused for them, it's that of an admin who isn't disabled. Its subject and text don't depend on the bank details.
- A try passes a return's email on to the admin if, and only if, it was for a treasurer other than that admin, and it either wasn't offered to the relay or was given up by the mail library. It's only tested that just an address that can't be mailed goes unoffered, which of the relay's answers the library gives up on, and that the passing on is saved.
- A return's email is never `dropped`. That's proved of the function that ends emails, but not of the other code that saves their status.
- The server saves that it's handing a mail over before it lets the relay take it. From then on no try queues the mail again, unless the relay is known not to have taken it. `POST /emails/retry` is plain SQL, which this leaves out.

**The proofs stop** at the small functions that send SQL, such as `payees.save` and `holidays.load_calendar`. They cover what those are given and what's done with their answers, but not that they save or read the right thing. They also stop at the settings, the clock and its zones, and Stet's libraries.

**A wait is counted from the date that the treasurer gives.** Nothing checks that the test entry really went out then. Any date from the day that the details were entered to today is taken on their word, so a payee that was added long ago can still go live at once.

### Checked by the database
These hold for each write, even another program's:
- A new payee is in `prenote`, and so is one whose details change. A returned payee can only go there, with a new version of its details.
- A new payee's details, or changed ones, are dated no earlier than today, and their test entry no earlier than that. The date then stays.
- A wait has at least the required number of weekdays, and a payee isn't live until the last has ended.
- An approval is only recorded for a live payee's current details, and no payment's record is edited. One can be deleted.
- Each numbered change of state has at most one email. That isn't deleted. Once it has ended it's only queued again if it ended as `failed`, and the retry is counted.
- One version of a payee's details isn't in two uncancelled batches, and no two entries have the same trace number.
- A batch's file doesn't change, and it has as many entries as its `entry_count`. Those keep their payees, versions and trace numbers, and aren't deleted. A cancelled batch stays so, and a sent one can only be rejected, which keeps its `sent_on` and `recorded_count`.

These catch slips, but don't make it safe for another program to write. The database doesn't read a batch's file, count holidays or check that a rejected batch's test entries were withdrawn, and takes the row's word for the number of days and the test entry's date. Nor does it know BANK_TIME_ZONE, so it allows any zone's date. In New York, that lets a payee be made live up to 20 hours early, or new details be dated a day back.

### Only tested
- That the SQL reads and saves what it should. That includes reading every holiday of a calendar that has over 36,000, which waits are found when the calendar changes, and which kind of email is queued. A model compares five payees with the server through random histories, with and without batches and their rejection.
- That each route turns its request into the right event, that BANKING_DAYS is read right, that days begin and end in the bank's zone, and that the timer fires.
- That a new payee's details are dated on the day that it's added, and that an upgrade dates those of the stored payees once and changes nothing else.
- That the calendar can be changed under 30,000 waiting payees, while treasurers go on working.
- Which payees a batch takes, its file's dates and modifier, and that sending or rejecting it saves everything or nothing. Two real servers share out 5,001 payees, and send and reject the full batch while treasurers work.
- That the admin who hears of a return is the one who was added last, that there always is one, and what the emails say.
- That a queued email is offered to the relay at all, and is tried again if the relay doesn't take it.
- Which emails a retry queues. Two real servers retry 5,000 at once, while treasurers work.
- That an email goes at most once through crashes, races, retries and a failing relay, and that requests which overlap behave as if they took turns.
- Which names, bank details and references are refused, and that those which an earlier build stored go on working.
- Which admin settings stop the start or get a warning, and which addresses can be invited.
- Who may call each route, that the newest admin can disable anyone else, that a stranger can't tell that a payee exists, and that the payables system can't tell bank details that haven't passed their test.
