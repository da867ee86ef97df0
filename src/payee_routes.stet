// What treasurers do with payees.
import error
import json { Json }
import time { Date }
import server/db { Page, Tx }
import server/http { Created }
import server/owned
import server/row_ids { Id }
import server/verbs { Verbs }
import ./access { Treasurer }
import ./ach { BankDetails, EnteredBankDetails, ReturnCode }
import ./batches
import ./fields { Email, EnteredName }
import ./payees { Payee, Payees }
import ./policy
import ./standing { State, TestEntry }

pub fn add_routes(edit router: http.Router<Text>) {
  router.query("GET /payees", list)
  router.query("GET /payees/:id", show)
  router.change("POST /payees", add)
  router.change("PATCH /payees/:id", change_contact)
  router.change("PUT /payees/:id/test-entry", record_test_entry)
  router.change("POST /payees/:id/return", record_return)
  router.change("POST /returns", record_traced_return)
  router.change("PUT /payees/:id/bank", enter_details)
}

data PayeeView is Json {
  id: Id<Payees>,
  name: Text,
  email: Text,
  added_by: Text,
  bank: BankDetails,
  details_version: Int,
  state: State,
  sent_on: Date?,
  banking_days: Int?,
  last_banking_day: Date?,
  return_code: Text?,
  return_reason: Text?,
}

PayeeView is row_ids.Searchable { skip bank }  // It's part of the payee's own row.

fn PayeeView.of(payee: Payee) -> PayeeView {
  Payee { id, name, email, added_by, columns, .. } = payee
  PayeeView {
    id,
    name,
    email,
    added_by,
    bank: columns.bank,
    details_version: columns.details_version,
    state: columns.state,
    sent_on: columns.sent_on,
    banking_days: columns.banking_days,
    last_banking_day: columns.last_banking_day,
    return_code: columns.return_code,
    return_reason: columns.return_code.map(code => copy ach.return_reason(code)),
  }
}

data Filter is http.Query { state: State? = none }

fn list(_: Treasurer, edit tx: Tx, filter: Filter, paging: owned.Wanted<100>) -> Page<PayeeView> {
  page = payees.page(edit tx, filter.state, paging.page())
  Page { items: page.items.map(PayeeView.of), next: page.next }
}

fn show(_: Treasurer, edit tx: Tx, id: Id<Payees>) -> PayeeView {
  PayeeView.of(error.found(payees.find(edit tx, id)))
}

data PayeeRequest is Json { name: EnteredName, email: Email, bank: EnteredBankDetails }

fn add(treasurer: Treasurer, edit tx: Tx, wanted: PayeeRequest) -> Created<PayeeView> {
  Created(PayeeView.of(payees.add(edit tx, wanted.name, wanted.email, wanted.bank, treasurer.id)))
}

data Contact { name: EnteredName?, email: Email? }
Contact is Json { null_is_none = false }

fn change_contact(_: Treasurer, edit tx: Tx, id: Id<Payees>, contact: Contact) -> PayeeView {
  PayeeView.of(payees.set_contact(edit tx, id, contact.name, contact.email))
}

data Sent is Json { details_version: Int, sent_on: Date }

fn record_test_entry(_: Treasurer, edit tx: Tx, id: Id<Payees>, sent: Sent) -> PayeeView {
  entry = TestEntry { sent_on: sent.sent_on, banking_days: policy.banking_days() }
  PayeeView.of(payees.record(edit tx, id, :test_sent(sent.details_version, entry)))
}

data Returned is Json { details_version: Int, code: ReturnCode }

fn record_return(_: Treasurer, edit tx: Tx, id: Id<Payees>, returned: Returned) -> PayeeView {
  PayeeView.of(payees.record(edit tx, id, :test_returned(returned.details_version, returned.code)))
}

data TracedReturn is Json { trace_number: Text, code: ReturnCode }

fn record_traced_return(_: Treasurer, edit tx: Tx, returned: TracedReturn) -> PayeeView {
  // It counts against the details that were in the file, and never against newer ones.
  claim before payees.record(_, id, event) {
    last batches.find_entry(_, returned.trace_number) returned some(entry)
      and id == entry.payee_id
      and event == :test_returned(entry.details_version, returned.code)
  }

  traced = error.found(batches.find_entry(edit tx, returned.trace_number))
  PayeeView.of(
    payees.record(edit tx, traced.payee_id, :test_returned(traced.details_version, returned.code))
  )
}

fn enter_details(_: Treasurer, edit tx: Tx, id: Id<Payees>, bank: EnteredBankDetails) -> PayeeView {
  PayeeView.of(payees.record(edit tx, id, :details_entered(bank.to_stored())))
}
