// What treasurers do with batches of test entries.
import error
import json { Json }
import time { Date }
import server/db { Page, Tx }
import server/http { Created }
import server/owned
import server/row_ids { Id }
import server/verbs { Verbs }
import ./access { Treasurer }
import ./batches { Batch, Batches }
import ./nacha { EntryClass }
import ./payees { Payees }

pub fn add_routes(edit router: http.Router<Text>) {
  router.query("GET /batches", list)
  router.query("GET /batches/:id", show)
  router.query("GET /batches/:id/entries", list_entries)
  router.query("GET /batches/:id/file", download)

  // A batch has thousands of rows, and may start again a few times if it meets other writes. The
  // ids to choose among may be a whole payroll's.
  router.with(http.Options { cpu: 5s, time_limit: 5m, max_body: 2_000_000 }, group => {
    group.change("POST /batches", make)
    group.change("POST /batches/:id/sent", mark_sent)
    group.change("POST /batches/:id/cancel", cancel)
    group.change("POST /batches/:id/rejected", reject)
  })
}

fn list(_: Treasurer, edit tx: Tx, paging: owned.Wanted<100>) -> Page<Batch> {
  batches.page(edit tx, paging.page())
}

fn show(_: Treasurer, edit tx: Tx, id: Id<Batches>) -> Batch {
  error.found(batches.find(edit tx, id))
}

pub data EntryView is Json {
  payee_id: Id<Payees>,
  details_version: Int,
  trace_number: Text,
  outcome: batches.Outcome?,
}

fn EntryView.of(entry: batches.Entry) -> EntryView {
  batches.Entry { payee_id, details_version, trace_number, outcome, .. } = entry
  EntryView { payee_id, details_version, trace_number, outcome }
}

fn list_entries(
  _: Treasurer,
  edit tx: Tx,
  id: Id<Batches>,
  paging: owned.Wanted<100>,
) -> Page<EntryView> {
  _ = error.found(batches.find(edit tx, id))
  page = batches.page_of_entries(edit tx, id, paging.page())
  Page { items: page.items.map(EntryView.of), next: page.next }
}

fn download(_: Treasurer, edit tx: Tx, id: Id<Batches>) -> http.Response {
  batch = error.found(batches.find(edit tx, id))
  http.text(200, batches.file(edit tx, batch))
}

// A null could be a client's empty list, so it isn't taken to mean everyone.
data BatchRequest { entry_class: EntryClass, payee_ids: List<Id<Payees>>? }
BatchRequest is Json { null_is_none = false }

fn make(_: Treasurer, edit tx: Tx, wanted: BatchRequest) -> Created<Batch> {
  Created(batches.make(edit tx, wanted.entry_class, wanted.payee_ids))
}

data Sent is Json { sent_on: Date }

fn mark_sent(_: Treasurer, edit tx: Tx, id: Id<Batches>, body: http.Later<Sent>) -> Batch {
  batch = batches.find_open(edit tx, id)
  batches.mark_sent(edit tx, batch, body.read().sent_on)
}

fn cancel(_: Treasurer, edit tx: Tx, id: Id<Batches>) -> Batch {
  batch = batches.find_open(edit tx, id)
  batches.cancel(edit tx, batch)
}

fn reject(_: Treasurer, edit tx: Tx, id: Id<Batches>) -> Batch {
  batch = batches.find_sent(edit tx, id)
  batches.reject(edit tx, batch)
}
