// Approves or refuses the payables system's payments, and keeps a record of each answer.
import error
import json { Json }
import sql { Row }
import server/db { Page, Tx }
import server/http
import server/owned
import server/row_ids { Id }
import server/tables
import server/verbs { Verbs }
import ./access { Payables, Treasurer }
import ./ach { BankDetails }
import ./fields { Cents, EnteredReference }
import ./payees { Payees }
import ./standing { Standing, State }

pub fn add_routes(edit router: http.Router<Text>) {
  router.query("GET /payees/:id/payments", list)

  // A repeat is decided afresh, since an approval that was replayed could outlast its details.
  router.with(access.for_payables, group => group.change("POST /payments", request, key: :ignored))
}

// `pay_to` is the account that passed the test, and is only given with an approval.
data Decision is Json { approved: Bool, payee_state: State, pay_to: BankDetails? }
Decision is row_ids.Searchable { skip pay_to }  // No reply is kept for a repeat.

fn decide(payee: Standing) -> Decision {
  claim result.approved == (payee.stage is :live(_, _))
  claim result.pay_to == if result.approved { some(payee.bank) } else { none }
  claim result.payee_state == payee.stage.state()

  approved = payee.stage is :live(_, _)
  Decision {
    approved,
    payee_state: payee.stage.state(),
    pay_to: if approved { payee.bank } else { none },
  }
}

type Payments {}
Payments is tables.Shared { name = "payment" }

data Request is Json { payee_id: Id<Payees>, amount_cents: Cents, reference: EnteredReference }

fn request(_: Payables, edit tx: Tx, wanted: Request) -> Decision {
  // The reply is about the payee that was asked for, as it's stored now.
  claim if succeeds {
    last payees.find(_, wanted.payee_id) returned some(stored)
      and result.approved == (stored.columns.state is :live)
      and result.payee_state == stored.columns.state
      and result.pay_to == if result.approved { some(stored.columns.bank) } else { none }
  }

  // It's recorded once, and as it was given.
  claim if succeeds {
    record.calls.size == 1 and record(_, wanted, result) returned _
  }

  payee = error.found(payees.find(edit tx, wanted.payee_id)).standing()
  decision = decide(payee)
  record(edit tx, wanted, decision, payee.details_version)
  decision
}

fn record(edit tx: Tx, wanted: Request, decision: Decision, details_version: Int) {
  tx.execute("""
    insert into {Payments.rows()} (payee_id, amount_cents, reference, approved, payee_state, details_version)
    values ({wanted.payee_id}, {wanted.amount_cents}, {wanted.reference}, {decision.approved},
      {decision.payee_state}, {details_version})
    """)
}

data Payment is Json, Row {
  id: Int,
  amount_cents: Int,
  reference: Text,
  approved: Bool,
  payee_state: State,
  details_version: Int,
  decided_at: Moment,
}

fn list(_: Treasurer, edit tx: Tx, id: Id<Payees>, paging: owned.Wanted<100>) -> Page<Payment> {
  _ = error.found(payees.find(edit tx, id))
  tx.page<Payment>(Payments.rows().where("payee_id = {id}"), "id", paging.page())
}
