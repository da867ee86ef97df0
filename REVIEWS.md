# Reviews

## 2027-01-07, at b614f5d
There's one minor bug. I found none in the waits, payments, batches or emails.

### Bug: a restart wrongly warns that the admin doesn't work
- **Input:** start on an empty database with README.md's example settings, in which `ADMIN_EMAIL` is ann@example.com. Then restart, or start a second copy, with the same settings.
- **Right answer:** no warning, since Ann is a working admin. After that start she signs in with `is_admin` true, and can invite a treasurer.
- **What it did:** every start after the first logged `WARNING: no working admin has the admin's name. A member has it or once had it, so it isn't added again. To add an admin, give a new name`.
- **Why it matters:** following that advice adds an admin who outranks Ann. And the same line is the only warning when replacing an admin really has failed, because `ADMIN_EMAIL` names an ordinary treasurer.

### For the owner to decide
I saw each of these, and the worst come first. README.md or NOTES.md allows all but the last.

1. **A payee can be paid although its only test entry was in a rejected file.** Put it in a batch on Monday 2027-01-04, record its test entry singly, and then mark the batch sent. Reject the batch on Friday. The payee was `already_recorded`, so it stays live, its payments are approved, and the next batch leaves it out. The ticket asks for this. Should the rejection's reply point such payees out?
2. **Typing the old date undoes a withdrawal.** After that rejection, record a withdrawn payee's test entry singly with 2027-01-04. It's live at once, and is paid. If it's in the next batch already, it becomes `already_recorded` there, and doesn't wait for the real test. A correction that arrives just after the rejection is the same request. Should such a date be refused?
3. **An untested payee can go live at once.** One that was added on Monday did so on Friday, when Monday's date was typed. Is one treasurer's word enough?
4. **A repeated payment request is approved again,** with the same payee, amount and reference. Does the payables system catch duplicates?
5. **A return by trace number can be refused for the very account that will be paid.** After a batch is sent, change a payee's account, change it back, and record its test entry singly with the batch's date. R03 for its trace number gets 409 `details_changed`, and the payee goes live and is paid. The treasurer has to know to use `POST /payees/:id/return`. Should the trace number count when the account is the same?
6. **An approval can arrive just after a rejection's reply.** The latest that I saw came 3 ms after it. Every request that began after the reply was refused. Is that acceptable?
7. **A malformed admin setting doesn't stop the start once there are accounts,** though README.md says that any malformed setting does. With `ADMIN_EMAIL=cy`, or a new address and `ADMIN_PASSWORD=short`, it logs a warning and serves, with the old admin still in charge. That's the server library's way of starting, so I don't count it as a bug. Should it stop?

### What I tried
These behaved as they should. I used real servers, Postgres and a mail relay, with a simulated clock or rows backdated by SQL where days had to pass.
- **Odd input:** names with control characters or 200 emoji, international addresses, the first and last dates, and bad cursors, amounts, ids and trace numbers.
- **Callers:** a stranger, the payables system and a disabled treasurer on batch routes, a disabled invitee's code, and an `Idempotency-Key` that's repeated, shared or reused on another batch.
- **Rejections:** six full batches at once, one while its payees were going live, and others while eight callers asked a second server for payments. Killing the server during one saved none of it.
- **Size:** 30,000 payees with the longest names and long addresses, through batches, going live and emails. A holiday was added and removed under 130,000 waits in 7 s and 22 s, and no other request failed.
- **The relay:** refusing, deferring or hanging on some addresses among good ones, and down for four hours. The 23,386 emails that were listed as `sent` matched its count.

### What's called proved
In a scratch copy, `stet prove` caught a route that saved a payee without reading the calendar. It passed with all four of these slips, so README.md now says that those parts are only tested:
- Every entry gets the same trace number.
- The file has zeros for every account number.
- A return's email is listed as `failed` without being offered to the relay.
- A return's email is saved as `dropped` when its fifth try begins.
