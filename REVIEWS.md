# Reviews

## 2027-01-07, at b614f5d
There's one minor bug. I found none in the waits, payments, batches or emails.

### Bug: a restart wrongly warns that the admin doesn't work
- **Input:** start on an empty database with README.md's example settings, in which `ADMIN_EMAIL` is ann@example.com. Then restart, or start a second copy, with the same settings.
- **Right answer:** no warning, since Ann is a working admin. After that start she signs in with `is_admin` true, and can invite a treasurer.
- **What it did:** every start after the first logged `WARNING: no working admin has the admin's name. A member has it or once had it, so it isn't added again. To add an admin, give a new name`.
- **Why it matters:** following that advice adds an admin who outranks Ann. And the same line is the only warning when replacing an admin really has failed, because `ADMIN_EMAIL` names an ordinary treasurer.

### For the owner to decide
I saw each of these, and the worst come first. README.md or NOTES.md allows all but the last.

1. **A payee can be paid although its only test entry was in a rejected file.** Put it in a batch on Monday 2027-01-04, record its test entry singly, and then mark the batch sent. Reject the batch on Friday. The payee was `already_recorded`, so it stays live, its payments are approved, and the next batch leaves it out. The ticket asks for this. Should the rejection's reply point such payees out?
2. **Typing the old date undoes a withdrawal.** After that rejection, record a withdrawn payee's test entry singly with 2027-01-04. It's live at once, and is paid. If it's in the next batch already, it becomes `already_recorded` there, and doesn't wait for the real test. A correction that arrives just after the rejection is the same request. Should such a date be refused?
3. **An untested payee can go live at once.** One that was added on Monday did so on Friday, when Monday's date was typed. Is one treasurer's word enough?
4. **A repeated payment request is approved again,** with the same payee, amount and reference. Does the payables system catch duplicates?
5. **A return by trace number can be refused for the very account that will be paid.** After a batch is sent, change a payee's account, change it back, and record its test entry singly with the batch's date. R03 for its trace number gets 409 `details_changed`, and the payee goes live and is paid. The treasurer has to know to use `POST /payees/:id/return`. Should the trace number count when the account is the same?
6. **An approval can arrive just after a rejection's reply.** The latest that I saw came 3 ms after it. Every request that began after the reply was refused. Is that acceptable?
7. **A malformed admin setting doesn't stop the start once there are accounts,** though README.md says that any malformed setting does. With `ADMIN_EMAIL=cy`, or a new address and `ADMIN_PASSWORD=short`, it logs a warning and serves, with the old admin still in charge. That's the server library's way of starting, so I don't count it as a bug. Should it stop?

### What I tried
These behaved as they should. I used real servers, Postgres and a mail relay, with a simulated clock or rows backdated by SQL where days had to pass.
- **Odd input:** names with control characters or 200 emoji, international addresses, the first and last dates, and bad cursors, amounts, ids and trace numbers.
- **Callers:** a stranger, the payables system and a disabled treasurer on batch routes, a disabled invitee's code, and an `Idempotency-Key` that's repeated, shared or reused on another batch.
- **Rejections:** six full batches at once, one while its payees were going live, and others while eight callers asked a second server for payments. Killing the server during one saved none of it.
- **Size:** 30,000 payees with the longest names and long addresses, through batches, going live and emails. A holiday was added and removed under 130,000 waits in 7 s and 22 s, and no other request failed.
- **The relay:** refusing, deferring or hanging on some addresses among good ones, and down for four hours. The 23,386 emails that were listed as `sent` matched its count.

### What's called proved
In a scratch copy, `stet prove` caught a route that saved a payee without reading the calendar. It passed with all four of these slips, so README.md now says that those parts are only tested:
- Every entry gets the same trace number.
- The file has zeros for every account number.
- A return's email is listed as `failed` without being offered to the relay.
- A return's email is saved as `dropped` when its fifth try begins.

## 2027-01-07, a second review, at f8e7c7b
I looked where the first didn't, and found no new bug. Its false warning about the admin is still logged.

### For the owner to decide
I saw each of these, and the worst come first. They're in addition to the seven above.

1. **A relay's wrong setting can lose every email for good.** When the relay answered each recipient with `550 relay not permitted`, two payees' emails and a return's were all `failed` at the first try. They stayed so once it was mended, and no route sends one again. With `554 5.7.1 Relay access denied`, they waited and then went. NOTES.md allows this, as a refused address. Should a treasurer be able to send a `failed` email again?
2. **Nobody is emailed a return if its treasurer's mailbox closes before they're disabled.** Bob adds a payee and leaves, and the relay answers `550 5.1.1` for him. The return's email is `failed`, and the admin gets nothing, even after disabling Bob two seconds later. NOTES.md allows this, though its rule 8 reads as if it couldn't happen. Should a refused one go to the admin?
3. **A return stops one payee, and not the account.** Two live payees had the same bank details. After R02, "The account is closed", for one, a payment to that account was approved for the other. Should it stop or point out both?
4. **Changing `ADMIN_PASSWORD` doesn't change the password.** After a restart with a new one, the old one still signed in, and the new one got 401. That's the server library's way, but someone who's replacing a leaked password could think that they had. Should README.md say so?
5. **Restoring a backup gives out trace numbers and payee ids again.** After a dump, a new payee got the id 5 and the trace number 011401530000002. After the restore, a different payee got both. The bank and the payables system may know them as the first one's. README.md says nothing of backups. Should it say how to skip those numbers?
6. **An upgrade keeps a payee live that an earlier build let skip its wait.** One was added today at 8b49e32, and its test entry was dated 0001-01-01. It's still live under this build, as rule 7 allows. If such a build was ever in use, should its live payees be checked?
7. **`GET /healthz` says `ok` while the database is down** and payments get 503. Is it only meant to show that the process is up?
8. **A treasurer's address with a `%` is accepted, but never mailed.** Inviting a%b@example.com gets 204, and only the log says that no code went. With that as `ADMIN_EMAIL`, a return's email is `failed`. Such addresses are rare. Should they be refused?

### What I tried
These behaved as they should. I used real servers, Postgres and a mail relay, with rows backdated by SQL where days had to pass.
- **A real midnight,** with 5,000 waits on two servers, 60,000 payment requests, and 399 returns and changes of account. The first approval came 0.3 s after it, and the waits ended within about 8 s. Nothing was approved after a return or a change, and no payee was emailed twice.
- **Counting:** 700 waits of 365 days in each of eight zones, after 60 changes to the calendar, against a count in Python. Only Havana's timers differed, by an hour until March 2027. I put that down to Python's older zone data (2025b against 2026f), but couldn't confirm it.
- **Upgrades** from the builds at 3db285c, 8b49e32 and d3e083f, each still running beside this one with emails queued. Also a dump and restore.
- **Interruptions** while 1,500 payees went live: SIGTERM, a server frozen for 35 s, the database cut off for over 40 s, and kills. Each payee got one email, and only the kills left any `unconfirmed`.
- **Mail:** 20 kinds of refusal or hang-up, from the greeting to QUIT. STARTTLS with a login, an untrusted certificate, a relay with no SMTPUTF8, and names that look like headers or SMTP commands. On a simulated clock, an email was given up after 74 hours.
- **Accounts:** odd and differently cased addresses, a reset code used twice, a session after a reset, password guessing, and empty settings.
- **Requests:** misspelled or repeated fields, fractional amounts, and paging through holidays. Up to 64 callers at once got no 503.
- **Size:** making a full batch among 400,000 untested payees took 0.4 s, and a holiday under 30,000 waits of 365 days took 0.7 s.
