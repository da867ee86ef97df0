import server/db { Db }
import server/scenarios { checkpoint, last_as_reply, wait }
import server/test_db
import ./main { with_server }
import ./notices { only_email, statuses }
import ./payee_routes { add_payee, add_payee_last_week, line_breakers, return_test, send_test }
import ./treasurers { logged_in }

with scenarios

test "a return with an uncommon code says to ask the bank, and its email is listed once it has gone" {
  with_server(() => {
    admin = logged_in("admin")
    since = checkpoint()
    id = add_payee(admin)
    expect return_test(admin, id, "R77").text_at("return_reason")
      == "Ask the bank what this code means"
    wait(10s)
    expect only_email(since, "admin").body.lines().has("R77: Ask the bank what this code means.")
    expect admin.get("/payees/{id}/emails").json_at("items")
      == `[{"id":1,"payee_id":1,"state_change":1,"kind":"returned","return_code":"R77",`
        + `"status":"sent","tries":1}]`
  })
}

// Gives every payee this name, as an earlier build could.
fn store_name(name: Str) {
  with Db = test_db.of_scene() { _ = db.execute("update payee set name = {name}") }
}

test "an odd name doesn't stop an email, or send it to anyone else" {
  name = each(
    "Acme\r\nBcc: thief@example.com",
    "Acme\n.\nQUIT",
    "Acme\rLtd",
    "A\tB\u{7f}\u{1b}",
    "é".repeat(200),
  )
  with_server(() => {
    admin = logged_in("admin")
    since = checkpoint()
    id = add_payee_last_week(admin)
    store_name(name)
    _ = send_test(admin, id, "2027-02-22")
    wait(5s)
    _ = return_test(admin, id)
    wait(5s)
    expect statuses(admin, id) == [:sent, :sent]
    expect since.outgoing_calls("MAIL").size == 2
    expect since.outgoing_calls("MAIL thief@example.com").is_empty()
  })
}

test "an email reads as if each control character or line separator in a name were a space" {
  breakers = line_breakers()[1..].map(char => "{char}")  // Postgres can't store the first.
  with_server(() => {
    admin = logged_in("admin")
    id = add_payee_last_week(admin)
    store_name("A{breakers.join("é")}Z")
    since = checkpoint()
    _ = send_test(admin, id, "2027-02-22")
    wait(5s)
    _ = return_test(admin, id)
    wait(5s)

    shown = "A{breakers.map(_ => " ").join("é")}Z"
    went_live = last_as_reply(since.outgoing_calls("MAIL acme@payee.example"))
    expect went_live.body.starts_with("Dear {shown},\n")
    returned = last_as_reply(since.outgoing_calls("MAIL admin@example.com"))
    expect returned.header("subject") == "Test entry returned for {shown}"
    expect returned.body.starts_with("The bank returned the test entry for {shown} (payee {id}).\n")
  })
}
