// What treasurers do with the emails about payees.
import error
import json { Json }
import server/db { Page, Tx }
import server/http
import server/owned
import server/row_ids { Id }
import server/verbs { Verbs }
import ./access { Treasurer }
import ./notices { Notice }
import ./payees { Payees }

pub fn add_routes(edit router: http.Router<Text>) {
  router.query("GET /payees/:id/emails", list)

  // There may be thousands, and it may start again a few times if it meets other writes.
  router.with(http.Options { time_limit: 5m }, group => group.change("POST /emails/retry", retry))
}

fn list(_: Treasurer, edit tx: Tx, id: Id<Payees>, paging: owned.Wanted<100>) -> Page<Notice> {
  _ = error.found(payees.find(edit tx, id))
  notices.page(edit tx, id, paging.page())
}

data Retried is Json { queued: Int }

fn retry(_: Treasurer, edit tx: Tx) -> Retried {
  Retried { queued: notices.retry_for_treasurer(edit tx) }
}
