# Notes

## Open questions
- **How many banking days are required?** SPEC.md gives no number. It's the setting BANKING_DAYS, and 3 if that isn't set.
- **When has the last banking day passed?** We take the safer reading: once it has ended, at midnight in BANK_TIME_ZONE. So with three days, a test entry on Monday makes the payee live as Friday begins, and not on Thursday.
- **Which country's banks?** "Prenote" and "return code" are terms of the US ACH network. So bank details are a routing number, an account number and an account type, a return code looks like R03, and the time zone is New York's unless it's set.

## Rules that must always hold
1. A payee never becomes live before the required number of banking days has passed since its test entry.
2. The days are counted right. The count ends on a banking day, which is a weekday that isn't a holiday, and exactly the required number of them fall after the start and up to it.
3. A payment is approved only for a live payee whose bank details are unchanged since its passing test.
4. A payee whose test entry came back isn't paid until it has been given details again, and they've passed a new test.
5. Nobody gets two emails about one change of state.
6. Only treasurers see or change payees and holidays, and only the payables system asks for payments.
