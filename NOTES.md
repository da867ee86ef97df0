# Notes

## Rules that must always hold
1. A payee never becomes live before the required number of banking days has passed since its test entry. Whatever date is typed, that many have passed since its bank details were entered too. For first details that an earlier build stored, that counts from the day given below.
2. The days are counted right. The count ends on a banking day, which is a weekday that isn't a holiday, and exactly the required number of them fall after the start and up to it.
3. A payment is approved only for a live payee whose bank details are unchanged since its passing test. A test entry that was withdrawn hasn't passed. Nor has one that came back, and that payee isn't paid until it has been given details again, and they've passed a new test.
4. One change of state, such as a return, sends at most one email, however often or concurrently it's retried. A treasurer's having left never leaves a return's email without a recipient.
5. Only treasurers see or change payees, holidays and batches, and only the payables system asks for payments.
6. A batch starts a wait only for the very bank details that are in its file.
7. One version of a payee's details is never in two uncancelled batches, even if requests overlap.
8. A batch's file never changes, and its counts and totals match its entries.
9. A trace number is never reused.
10. A rejection is saved for the whole batch or not at all, and leaves nobody waiting or live on the version of their details in its file.
11. Everything that an earlier build stored still opens.

## Other rules
### Waits and the calendar
- A wait keeps the BANKING_DAYS that was set when its test entry was recorded.
- If BANK_TIME_ZONE changes, a payee that's already waiting may not go live until its last day has ended in the old zone too. The day on which details were entered stays as it was in the old zone.
- The calendar starts empty, and every holiday in it counts, however many there are. Removing one shortens the waits that include it.
- A holiday that's entered late can send a live payee back to waiting. It's emailed again when it goes live again, and approved payments stand.
- A change to the calendar is saved under 30,000 waits while treasurers work, without a 503. It may hold up payments and other writes while it counts, for up to 15 s.

### Test entries, returns and payments
- The banks are those of the US ACH network.
- Recording a test entry again corrects its date, and the wait is counted afresh, even for a live payee.
- A date before the day that the details were entered gets 409 `sent_too_early`, unless another refusal applies. That goes for a correction too, and for a payee that was tested before it was typed in.
- A test entry or a return that names any `details_version` but the current one is refused with 409.
- A return may be recorded in any state but `needs_details`, even after the payee has gone live. Any code from R00 to R99 is accepted, and the common ones are explained.
- Entering the same bank details again changes nothing, except after a return, when it starts a new test. Changing a name or an email address never does, and doesn't move the day on which the details were entered.
- Each payment request is decided afresh and recorded, even a repeat. The service doesn't look for duplicate payments. A request for an unknown payee gets 404.

### What can be entered
- A routing number has to have the right check digit, and can't be all zeros. That goes for ACH_ROUTING too. An account number has 1 to 17 digits, letters or hyphens, and not hyphens alone. An amount is above zero.
- A name or a reference has 1 to 200 characters, and isn't white space alone, which includes zero-width spaces. A payee's or a holiday's name has no control character, U+2028 or U+2029.

### What an earlier build stored
- Its values are listed, batched and paid as they are, even if they can't be entered now. An email shows a space for each character that a name can't have.
- First details that it stored without a date count as entered on the day of the test entry that they had at the upgrade. If they had none, it's the day of the upgrade's first start.

### Treasurers
- All treasurers share one company's payees and calendar, and see full bank details. No email has any.
- An admin can disable or enable any treasurer or earlier admin, but not themselves or a later admin.
- An address that's refused for a payee gets 400 as an invitation, and is malformed as ADMIN_EMAIL. An account that already has one keeps it, and can sign in, but ADMIN_EMAIL can't name it.
- ADMIN_PASSWORD is checked whenever it's set, even if it isn't used. One of the most common passwords is malformed too.

### Emails
- Each try of a return's email goes to the admin who was added last, in place of the treasurer who added the payee, if that treasurer is disabled or has been refused. They're refused if the relay refuses the email for good, or their address can't be mailed, and it's then passed on at once, as the same email, with the tries that it has left, or one if it has none. It gives the treasurer's address, and says that it was refused for them, or else that they're disabled.
- An email that the relay didn't take is tried for about three days, and is then `failed`. One that's refused for good fails at once, unless it can be passed on, which it can't if it was for a payee or for that admin.
- An email is lost rather than repeated. If the relay may or may not have taken it, it's `unconfirmed`. One that has ended isn't sent again to anyone, unless it's `failed` and a treasurer retries it.
- If a payee stops being live before its email has gone out, that email is `dropped`.
- A retry leaves a `failed` email alone even if its payee has only changed state and back again. A retried email's `tries` start at 0, and a return's goes first to its treasurer, even if they were refused before.

### Batches
- `payee_ids` may be left out, but not null. Repeats are ignored, and so are ids that are unknown or can't be taken.
- Only making a batch needs the ACH settings. Without them, earlier batches can still be read, sent, cancelled and rejected, and their returns recorded.
- The last seven digits of trace numbers go on rising if ACH_ROUTING changes.
- Marking a batch sent when it isn't open gets 409 `batch_closed` even if `sent_on` is missing or isn't a date.
- If an entry that's to be `recorded` would be refused singly, marking its batch sent gets that refusal, and saves nothing. That can happen if BANK_TIME_ZONE has changed, so that its details are dated after `sent_on`.
- A cancelled or rejected batch keeps its entries, whose trace numbers can still be returned, and counts toward its day's modifiers.
- A payment request that overlaps a rejection may count as coming before it, and be approved.
- `POST /returns` takes a trace number of the wrong length or form as an unknown one.
