import tasks
import server/scenarios { Reply, TestClient, anonymous, as_user }
import ./main { jump_to, payables_token, with_server }
import ./payee_routes { add_live_payee, add_payee, bank, put_bank, return_test, send_test }
import ./replies { is_bad_field }
import ./treasurers { logged_in }

with scenarios

pub fn payables() -> TestClient {
  as_user("payables").with_header("authorization", "Bearer {payables_token}")
}

pub fn pay(
  id: Int,
  cents: Int = 12_500,
  client: TestClient = payables(),
  reference: Str = "INV-7",
) -> Reply {
  body = json.object().put("payee_id", id).put("amount_cents", cents).put("reference", reference)
  client.post("/payments", body.finish())
}

fn refusal(state: Str) -> Text {
  json.object().put("approved", false).put("payee_state", state).finish()
}

fn approval(account_number: ach.AccountNumber) -> Text {
  json.object()
    .put("approved", true)
    .put("payee_state", "live")
    .put("pay_to", bank(account_number))
    .finish()
}

test "payments are approved only while a payee is live, and each answer is kept" {
  with_server(() => {
    admin = logged_in("admin")
    (id, other) = (add_payee(admin), add_payee(admin))
    expect pay(id).body == refusal("prenote")
    _ = send_test(admin, id, "2027-03-01")
    jump_to("2027-03-04T23:59:00-05:00")
    expect pay(id).body == refusal("waiting")
    jump_to("2027-03-05T00:00:00-05:00")
    expect pay(id).body == approval("1111")
    expect pay(other).body == refusal("prenote")

    _ = put_bank(admin, id, bank("2222"))
    expect pay(id).body == refusal("prenote")
    _ = send_test(admin, id, "2027-03-05", version: 2)
    jump_to("2027-03-11T00:00:00-05:00")
    expect pay(id).body == approval("2222")
    _ = return_test(admin, id, version: 2)
    expect pay(id).body == refusal("needs_details")

    kept = json.decode<Kept>(admin.get("/payees/{id}/payments").body).items
    expect kept.map(payment => payment.approved) == [false, false, true, false, true, false]
    expect kept.map(payment => payment.details_version) == [1, 1, 1, 2, 2, 2]
    expect kept.all(payment => payment.amount_cents == 12_500 and payment.reference == "INV-7")
  })
}

data Kept is Json { items: List<Payment> }

test "a payee's payments are listed a page at a time, and an unknown payee has no lists" {
  with_server(() => {
    admin = logged_in("admin")
    id = add_payee(admin)
    for reference in ["A", "B", "C"] {
      expect pay(id, reference: reference).body == refusal("prenote")
    }

    first = admin.get("/payees/{id}/payments?limit=2")
    expect references_in(first) == ["A", "B"]
    rest = admin.get("/payees/{id}/payments?limit=2&after={first.text_at("next")}")
    expect references_in(rest) == ["C"] and not rest.body.contains("next")
    for list in ["payments", "emails"] { expect admin.get("/payees/99/{list}").status() == 404 }
  })
}

fn references_in(page: Reply) -> List<Text> {
  json.decode<Kept>(page.body).items.map(payment => payment.reference)
}

test "an approval isn't replayed once the details have changed" {
  with_server(() => {
    (admin, retrying) = (logged_in("admin"), payables().with_header("idempotency-key", "k"))
    id = add_live_payee(admin)
    expect pay(id, client: retrying).body == approval("1111")
    _ = put_bank(admin, id, bank("2222"))
    expect pay(id, client: retrying).body == refusal("prenote")
  })
}

test "a payment that races a change of details is never approved to the new account" {
  with_server(() => {
    admin = logged_in("admin")
    id = add_live_payee(admin)
    (paid, _) =
      simulate(only: [], () => tasks.all(() => pay(id), () => put_bank(admin, id, bank("2222"))))
    expect paid.body == approval("1111") or paid.body == refusal("prenote")
    expect pay(id).body == refusal("prenote")
  })
}

test "a payment needs a payee and an amount" {
  with_server(() => {
    id = add_live_payee(logged_in("admin"))
    expect pay(99).status() == 404
    expect pay(id, cents: 0).status() == 400
    expect pay(id, cents: Int.max_value()).body == approval("1111")
  })
}

test "a payment with a blank reference is refused, and isn't recorded" {
  with_server(() => {
    admin = logged_in("admin")
    id = add_live_payee(admin)
    expect is_bad_field(pay(id, reference: " "), "reference")
    expect pay(id, reference: "INV 7").body == approval("1111")
    expect references_in(admin.get("/payees/{id}/payments")) == ["INV 7"]
  })
}

test "a reference is accepted if, and only if, it has more than white space" {
  with_server(() => {
    id = add_live_payee(logged_in("admin"))
    for space in " \t\n\r\u{b}\u{c}\u{85}\u{a0}\u{1680}\u{2003}\u{2028}\u{202f}\u{3000}".chars {
      for blank in ["{space}", "{space} {space}"] {
        expect is_bad_field(pay(id, reference: blank), "reference")
        expect pay(id, reference: "{blank}7{blank}").status() == 200
      }
    }
  })
}

test "only the payables system asks for payments" {
  with_server(() => {
    admin = logged_in("admin")
    id = add_live_payee(admin)
    guesser = as_user("guesser").with_header("authorization", "Bearer {payables_token}0")
    for client in [admin, anonymous(), guesser] { expect pay(id, client: client).status() == 401 }
  })
}
