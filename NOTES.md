# Notes

## Open questions
- Which of a relay's answers refuse an email "for good"? For now it's those that blame the address or the mail's size, such as `550 5.1.1`, `552 5.3.4` or a 550 with no further code. Others, such as `550 5.4.1`, `550 5.7.1` and `554`, may be about our own server, so the email is tried for three days and is then `failed`, without going to the admin. Some relays answer that way for a closed mailbox too.

## Rules that must always hold
1. A payee never becomes live before the required number of banking days has passed since its test entry.
2. The days are counted right. The count ends on a banking day, which is a weekday that isn't a holiday, and exactly the required number of them fall after the start and up to it.
3. A payment is approved only for a live payee whose bank details are unchanged since its passing test.
4. A payee whose test entry came back isn't paid until it has been given details again, and they've passed a new test.
5. Nobody gets two emails about one change of state.
6. Only treasurers see or change payees, holidays and batches, and only the payables system asks for payments.
7. Whatever date is typed, a payee isn't paid until the required banking days have passed since its bank details were entered. For first details that an earlier build stored, that counts from the day given below.
8. One return sends at most one email, and a treasurer's having left never leaves it without a recipient.
9. A batch starts a wait only for the very bank details that are in its file.
10. One version of a payee's details is never in two uncancelled batches, even if requests overlap.
11. A batch's file never changes, and its counts and totals match its entries.
12. A trace number is never reused.
13. No payment is approved on a test entry that has been withdrawn.
14. A rejection is saved for the whole batch, or not at all.
15. A rejection leaves nobody waiting or live on the version of their details in its file.
16. One change of state sends at most one email, however often or concurrently it's retried.
17. Everything that an earlier build stored still opens.

## Other rules
- The banks are those of the US ACH network. Unless they're set, BANKING_DAYS is 3 and BANK_TIME_ZONE is New York's.
- A payee is live only once its last banking day has ended, at midnight in BANK_TIME_ZONE. So with three days, a test entry on Monday makes it live as Friday begins.
- Changing BANKING_DAYS leaves alone the waits that have begun. A wait keeps the number that was set when its test entry was recorded.
- All treasurers share one company's payees and calendar, and see full bank details. No email has any.
- An admin can disable or enable any treasurer or earlier admin, but not themselves or a later admin.
- An address that's refused for a payee gets 400 as an invitation, and is malformed as ADMIN_EMAIL. An account that already has one keeps it, and can sign in, but ADMIN_EMAIL can't name it.
- ADMIN_PASSWORD is checked whenever it's set, even if it isn't used. One of the most common passwords is malformed too.
- The calendar starts empty, and every holiday in it counts, however many there are. Removing one shortens the waits that include it.
- A holiday that's entered late can send a live payee back to waiting. It's emailed again when it goes live again, and approved payments stand.
- A change to the calendar is saved under 30,000 waits while treasurers work, without a 503. It may hold up payments and other writes while it counts, for up to 15 s.
- Recording a test entry again corrects its date, and the wait is counted afresh, even for a live payee.
- A date before the day that the details were entered gets 409 `sent_too_early`, unless another refusal applies. That goes for a correction too, and for a payee that was tested before it was typed in.
- First details that an earlier build stored without a date count as entered on the day of the test entry that they had at the upgrade. If they had none, it's the day on which this build first started.
- If BANK_TIME_ZONE changes, a payee that's already waiting may not go live until its last day has ended in the old zone too. The day on which details were entered stays as it was in the old zone.
- A test entry or a return that names any `details_version` but the current one is refused with 409.
- A return may be recorded in any state but `needs_details`, even after the payee has gone live. Any code from R00 to R99 is accepted, and the common ones are explained.
- Entering the same bank details again changes nothing, except after a return, when it starts a new test. Changing a name or an email address never does, and doesn't move the day on which the details were entered.
- A routing number has to have the right check digit, and can't be all zeros. That goes for ACH_ROUTING too. An account number has 1 to 17 digits, letters or hyphens, and not hyphens alone. An amount is above zero.
- A name or a reference has 1 to 200 characters, and isn't white space alone, which includes zero-width spaces. A payee's or a holiday's name has no control character, U+2028 or U+2029.
- Values that an earlier build stored are listed, batched and paid as they are, even if they can't be entered now. An email shows a space for each character that a name can't have.
- Each payment request is decided afresh and recorded, even a repeat. The service doesn't look for duplicate payments. A request for an unknown payee gets 404.
- If the treasurer who added a payee is disabled when a return's email is tried, it goes to the admin who was added last, and to nobody else. It then also gives that treasurer's address, and says that they're disabled, unless it was already refused for them.
- If the relay refuses a return's email for good, it goes at once to the admin who was added last, with the treasurer's address, and says that it was refused. So does one whose treasurer's address can't be mailed. It's still one email, with the tries that it has left, or one if it has none. It's `failed` if that admin is refused too, or was the one refused.
- An email that has ended isn't sent again to anyone, unless it's `failed` and a treasurer retries it.
- A retry leaves a `failed` email alone if its payee has changed state since the change that it's about, even back again. A retried email's `tries` start at 0, and a return's goes first to its treasurer, even if they were refused before.
- An email is lost rather than repeated. If the relay may or may not have taken it, it's listed as `unconfirmed`, and isn't sent again.
- An email that the relay didn't take is tried for about three days, and is then listed as `failed`. One that it refuses for good fails at once, unless it's passed on to the admin.
- If a payee stops being live before its email has gone out, that email is `dropped`.
- `payee_ids` may be left out, but not null. Repeats are ignored, and so are ids that are unknown or can't be taken.
- A cancelled batch keeps its entries and trace numbers, and counts toward its day's modifiers.
- The last seven digits of trace numbers go on rising if ACH_ROUTING changes.
- A rejection never undoes a return. That payee stays in `needs_details`, and isn't in `withdrawn_count`.
- A date that's typed after a rejection is taken on the treasurer's word, even if it's the rejected file's. So it can make a payee live at once.
- A rejected batch is a cancelled one from then on, so its trace numbers can still be returned.
- A payment request that overlaps a rejection may count as coming before it, and be approved.
- Marking a batch sent when it isn't open gets 409 `batch_closed` even if `sent_on` is missing or isn't a date.
- Only making a batch needs the ACH settings. Without them, earlier batches can still be read, sent, cancelled and rejected, and their returns recorded.
- If an entry that's to be `recorded` would be refused singly, marking its batch sent gets that refusal, and saves nothing. That can happen if BANK_TIME_ZONE has changed, so that its details are dated after `sent_on`.
- `POST /returns` takes a trace number of the wrong length or form as an unknown one.
