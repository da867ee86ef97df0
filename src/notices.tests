import server/scenarios { TestClient, becomes_true, checkpoint, last_as_reply, set_peer, wait }
import ./main { jump_to, with_server }
import ./payee_routes { add_live_payee, add_payee, bank, put_bank, return_test, send_test }
import ./treasurers { id_of, invited, logged_in }

with scenarios

fn statuses(treasurer: TestClient, id: Int) -> List<Status> {
  json.decode<Notices>(treasurer.get("/payees/{id}/emails").body).items.map(notice => notice.status)
}

data Notices is Json { items: List<Notice> }

test "a payee is emailed once when it goes live, and not before" {
  with_server(() => {
    admin = logged_in("admin")
    since = checkpoint()
    id = add_payee(admin)
    _ = send_test(admin, id, "2027-03-01")
    jump_to("2027-03-04T23:59:00-05:00")
    expect since.outgoing_calls("MAIL").is_empty()

    jump_to("2027-03-05T00:00:00-05:00")
    email = last_as_reply(since.outgoing_calls("MAIL acme@payee.example"))
    expect email.contains("Dear acme") and email.contains("payments to you will now begin")

    // Neither of these changes its state.
    _ = send_test(admin, id, "2027-03-01")
    _ = put_bank(admin, id, bank("1111"))
    wait(10s)
    expect since.outgoing_calls("MAIL").size == 1 and statuses(admin, id) == [:sent]
  })
}

test "the treasurer who added a payee is emailed why it was returned" {
  with_server(() => {
    (admin, ann) = (logged_in("admin"), invited("ann"))
    since = checkpoint()
    id = add_payee(ann)
    _ = put_bank(admin, id, bank("77441188"))
    _ = send_test(admin, id, "2027-03-01", version: 2)
    _ = return_test(admin, id, "R02", version: 2)
    wait(10s)

    email = last_as_reply(since.outgoing_calls("MAIL ann@example.com"))
    expect email.header("subject") == "Test entry returned for acme"
    expect email.contains("R02: The account is closed.")
    expect since.outgoing_calls("MAIL").size == 1
    expect since.places_reached("77441188") == [:peer("sql")]
  })
}

test "a treasurer who has left isn't emailed" {
  with_server(() => {
    (admin, ann) = (logged_in("admin"), invited("ann"))
    id = add_payee(ann)
    _ = admin.post("/treasurers/{id_of("ann")}/disable", "")
    since = checkpoint()
    _ = return_test(admin, id)
    expect becomes_true(10s, () => statuses(admin, id) == [:dropped])
    expect since.outgoing_calls("MAIL").is_empty()
  })
}

test "emails wait for the relay, and one that's no longer true is dropped" {
  with_server(() => {
    admin = logged_in("admin")
    since = checkpoint()
    set_peer("smtp", :down)
    (stays, bounces) = (add_live_payee(admin, "acme"), add_live_payee(admin, "bolt"))
    _ = return_test(admin, bounces)
    _ = put_bank(admin, bounces, bank("2222"))
    wait(15s)
    expect statuses(admin, stays) == [:queued]

    set_peer("smtp", :ok)
    expect becomes_true(2m, () => statuses(admin, bounces) == [:dropped, :sent])
    expect becomes_true(2m, () => statuses(admin, stays) == [:sent])
    expect since.outgoing_calls("MAIL acme@payee.example").size == 1
    expect since.outgoing_calls("MAIL bolt@payee.example").is_empty()
    expect last_as_reply(since.outgoing_calls("MAIL admin@example.com")).contains("R03")
  })
}
