// The reasons for which the state of a payee or a batch can refuse a request.
import error

pub table Refusal       | message: error.Sentence {
  details_changed       | "That isn't the current version of the payee's bank details."
  needs_details         | "The test entry was returned, so the payee needs new bank details."
  sent_in_future        | "That date hasn't come yet."
  sent_too_early        | "That date is before the bank details were entered. Correct it, or test again."
  wait_never_ends       | "The wait wouldn't end before the year 10000."
  not_configured        | "Batches need ACH_ROUTING, ACH_COMPANY_ID and ACH_COMPANY_NAME to be set."
  nothing_to_send       | "There's no payee that needs a test entry and isn't in a batch already."
  trace_numbers_used_up | "There aren't enough trace numbers left for this batch."
  no_banking_day        | "There's no banking day left before the year 10000."
  batch_closed          | "The batch has already been sent or cancelled."
  batch_not_sent        | "Only a batch that's marked sent can be rejected, and only once."
  batch_cancelled       | "The batch was cancelled, so its file mustn't go to the bank."
  sent_before_batch     | "That date is before the batch was made."
}

// A 409, whose code is the refusal's name. Both kinds of early date have the same code.
pub fn Refusal.conflict(self) -> error.Error {
  code: Refusal = if self is :sent_before_batch { :sent_too_early } else { self }
  error.conflict(@message, code: "{code}")
}
