import tasks
import server/scenarios { Reply, TestClient, kill, start }
import ./holidays { put_holiday }
import ./main { jump_to, with_server, with_settings }
import ./nacha { example_file }
import ./payee_routes {
  add_live_payee, add_payee, bank, bank_body, payee_body, put_bank, return_test, send_test,
  state_of,
}
import ./replies { is_bad_field, is_conflict }
import ./treasurers { logged_in }

with scenarios

pub fn make_batch(treasurer: TestClient) -> Reply {
  treasurer.post("/batches", `{"entry_class":"CCD"}`)
}

pub fn make_batch_of(treasurer: TestClient, ids: [Int]) -> Reply {
  treasurer.post("/batches", json.object().put("entry_class", "CCD").put("payee_ids", ids).finish())
}

pub fn send_batch(treasurer: TestClient, id: Int, sent_on: Str) -> Reply {
  treasurer.post("/batches/{id}/sent", json.object().put("sent_on", sent_on).finish())
}

pub fn cancel_batch(treasurer: TestClient, id: Int) -> Reply {
  treasurer.post("/batches/{id}/cancel", "")
}

pub fn reject_batch(treasurer: TestClient, id: Int) -> Reply {
  treasurer.post("/batches/{id}/rejected", "")
}

pub fn file_of(treasurer: TestClient, id: Int) -> Reply { treasurer.get("/batches/{id}/file") }

data Entries is Json { items: List<EntryView> }

pub fn entries_of(treasurer: TestClient, id: Int) -> List<EntryView> {
  json.decode<Entries>(treasurer.get("/batches/{id}/entries").body).items
}

pub fn payees_in(treasurer: TestClient, id: Int) -> List<Int> {
  entries_of(treasurer, id).map(entry => entry.payee_id.value)
}

// Makes batch 1, of payees 1 and 2, at 09:30 on Thursday 2027-01-07.
pub fn make_example_batch() -> (TestClient, Reply) {
  jump_to("2027-01-07T09:30:00-05:00")
  admin = logged_in("admin")
  for body in [
    payee_body("Acme", "acme@payee.example", bank_body("021000021", "123456")),
    payee_body(
      "Zoë Müller Haulage and Sons",
      "zoe@payee.example",
      bank_body("121000358", "99-7", "savings"),
    ),
  ] {
    expect admin.post("/payees", body).status() == 201
  }

  (admin, make_batch(admin))
}

test "a batch has a file for the bank, and changes no payee" {
  with_server(() => {
    (admin, made) = make_example_batch()
    expect made.status() == 201
    expect made.body
      == `{"id":1,"status":"open","entry_class":"CCD","made_on":"2027-01-07","entry_count":2}`
    expect admin.get("/batches/1").body == made.body
    expect admin.get("/batches").json_at("items") == "[{made.body}]"
    expect admin.get("/batches/1/entries").json_at("items.1")
      == `{"payee_id":2,"details_version":1,"trace_number":"011401530000002"}`

    file = file_of(admin, 1)
    expect file.body == example_file() and file.header("content-type").starts_with("text/plain")
    expect state_of(admin, 1) == "prenote" and state_of(admin, 2) == "prenote"
    for path in ["", "/entries", "/file"] { expect admin.get("/batches/2{path}").status() == 404 }
  })
}

test "a batch takes only untested details that aren't in another" {
  with_server(() => {
    admin = logged_in("admin")
    (waiting, returned, untested) = (add_payee(admin), add_payee(admin), add_payee(admin))
    live = add_live_payee(admin)
    _ = send_test(admin, waiting, "2027-03-01")
    _ = return_test(admin, returned)
    expect is_conflict(make_batch_of(admin, [live, waiting, returned]), "nothing_to_send")
    expect payees_in(admin, make_batch(admin).int_at("id")) == [untested]
    expect is_conflict(make_batch(admin), "nothing_to_send")

    _ = put_bank(admin, untested, bank("2222"))
    expect entries_of(admin, make_batch(admin).int_at("id")).map(it => it.details_version) == [2]
  })
}

test "a file is dated in the bank's zone, and outlasts the calendar and settings that it was made by" {
  with_server(() => {
    jump_to("2027-01-15T23:30:00-05:00")
    admin = logged_in("admin")
    _ = put_holiday(admin, "2027-01-18")
    _ = add_payee(admin)
    expect make_batch(admin).text_at("made_on") == "2027-01-15"
    file = file_of(admin, 1).body
    expect file[23..34] == "2701152330A" and file.lines()[1][69..75] == "270119"

    expect admin.delete("/holidays/2027-01-18").status() == 204
    kill()
    start(["ACH_COMPANY_NAME=Another Name", "ACH_ROUTING=121000358"])
    expect file_of(admin, 1).body == file

    // The modifier starts again at the bank's midnight, and the trace numbers don't.
    for (moment, made) in [
      ("2027-01-15T23:59:00-05:00", "2701152359B"),
      ("2027-01-16T00:01:00-05:00", "2701160001A"),
    ] {
      jump_to(moment)
      _ = add_payee(admin)
      next = file_of(admin, admin.post("/batches", `{"entry_class":"PPD"}`).int_at("id")).body
      expect next[23..34] == made and next.contains("Another Name") and next.contains("PPDPRENOTE")
    }

    expect entries_of(admin, 3)[0].trace_number == "121000350000003"
  })
}

test "batches and their entries are listed a page at a time" {
  with_server(() => {
    admin = logged_in("admin")
    for _ in 0..4 { _ = add_payee(admin) }
    for ids in [[1, 2, 3][..], [4]] { _ = make_batch_of(admin, ids) }
    first = admin.get("/batches?limit=1")
    expect first.int_at("items.size") == 1
    expect admin.get("/batches?after={first.text_at("next")}").int_at("items.0.id") == 2

    rest = admin.get(
      "/batches/1/entries?after={admin.get("/batches/1/entries?limit=2").text_at("next")}"
    )
    expect rest.int_at("items.size") == 1 and rest.int_at("items.0.payee_id") == 3
  })
}

test "making a batch needs all three ACH settings" {
  unset = each("ACH_ROUTING", "ACH_COMPANY_ID", "ACH_COMPANY_NAME")
  with_server(() => {
    admin = logged_in("admin")
    _ = add_payee(admin)
    _ = make_batch(admin)
    _ = add_payee(admin)
    kill()
    start(["{unset}="])
    expect is_conflict(make_batch(admin), "not_configured")
    expect file_of(admin, 1).status() == 200
    expect send_batch(admin, 1, "2027-03-01").status() == 200
    expect reject_batch(admin, 1).status() == 200
  })
}

test "with no ACH settings, no batch is made, but a payee can still go live" {
  with_settings([], () => {
    admin = logged_in("admin")
    expect is_conflict(make_batch(admin), "not_configured")
    _ = add_live_payee(admin)
  })
}

test "a batch with a bad field isn't made" {
  with_server(() => {
    admin = logged_in("admin")
    _ = add_payee(admin)
    mistakes = [
      (`{"entry_class":"WEB"}`, "entry_class"),
      (`{"entry_class":"ccd"}`, "entry_class"),
      (`{"payee_ids":[1]}`, "entry_class"),
      (`{"entry_class":"CCD","payee_ids":null}`, "payee_ids"),
    ]

    for (body, field) in mistakes { expect is_bad_field(admin.post("/batches", body), field) }

    expect admin.get("/batches").int_at("items.size") == 0
  })
}

test "a retry doesn't make a second batch, even if a reply is lost" {
  with_server(() => {
    admin = logged_in("admin")
    retrying = admin.with_header("idempotency-key", "k")
    _ = add_payee(admin)
    _ = simulate(only: [:lost_reply], () => make_batch(retrying))
    first = make_batch(retrying)
    _ = add_payee(admin)
    expect first.status() == 201 and make_batch(retrying).body == first.body
    expect admin.get("/batches").int_at("items.size") == 1
  })
}

test "batches that are made at once share no payee, trace number or modifier" {
  with_server(() => {
    admin = logged_in("admin")
    for _ in 0..3 { _ = add_payee(admin) }
    replies = simulate(
      only: [],
      () => tasks.all(
        () => make_batch_of(admin, [1, 2]),
        () => make_batch_of(admin, [2, 1]),
        () => make_batch_of(admin, [3]),
      ),
    )

    (won, lost) = if replies.0.status() == 201 {
      (replies.0, replies.1)
    } else {
      (replies.1, replies.0)
    }

    expect is_conflict(lost, "nothing_to_send")
    ids = [won.int_at("id"), replies.2.int_at("id")]
    expect ids.flat_map(id => payees_in(admin, id)) == [1, 2, 3]
    expect ids.flat_map(id => trace_numbers_in(admin, id)).sorted()
      == ["011401530000001", "011401530000002", "011401530000003"]
    expect ids.map(id => modifier_of(admin, id)).sorted() == ["A", "B"]
  })
}

fn trace_numbers_in(treasurer: TestClient, id: Int) -> List<Text> {
  entries_of(treasurer, id).map(entry => entry.trace_number)
}

fn modifier_of(treasurer: TestClient, id: Int) -> Text { file_of(treasurer, id).body[33..34] }

test "payees can be chosen, and a cancelled batch frees its payees but not its trace numbers" {
  with_server(() => {
    admin = logged_in("admin")
    for _ in 0..3 { _ = add_payee(admin) }
    first = make_batch_of(admin, [3, 1, 1, 99]).int_at("id")
    expect payees_in(admin, first) == [1, 3] and modifier_of(admin, first) == "A"
    expect is_conflict(make_batch_of(admin, []), "nothing_to_send")
    second = make_batch(admin).int_at("id")
    expect payees_in(admin, second) == [2] and modifier_of(admin, second) == "B"
    expect trace_numbers_in(admin, second) == ["011401530000003"]
    expect is_conflict(make_batch(admin), "nothing_to_send")

    cancelled = cancel_batch(admin, first)
    expect cancelled.status() == 200 and cancelled.text_at("status") == "cancelled"
    expect admin.get("/batches/{first}").body == cancelled.body
    expect is_conflict(file_of(admin, first), "batch_cancelled")
    expect is_conflict(cancel_batch(admin, first), "batch_closed")
    expect is_conflict(send_batch(admin, first, "2027-03-01"), "batch_closed")
    expect cancel_batch(admin, 99).status() == 404

    third = make_batch(admin).int_at("id")
    expect payees_in(admin, third) == [1, 3] and modifier_of(admin, third) == "C"
    expect trace_numbers_in(admin, third) == ["011401530000004", "011401530000005"]
    expect trace_numbers_in(admin, first) == ["011401530000001", "011401530000002"]
  })
}
