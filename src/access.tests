import server/access_test { Customer }
import server/scenarios { anonymous }
import server/test_db
import ./holidays { put_holiday }
import ./main { with_server }
import ./payee_routes { add_live_payee, add_payee, bank, put_bank, return_test }
import ./payments { pay, payables }
import ./treasurers { id_of, invited, logged_in }

with scenarios

fn set_up(name: Str) -> Customer {
  (admin, treasurer) = (logged_in("admin"), invited(name))
  _ = put_holiday(treasurer, "2027-05-31", "{name} day")
  _ = pay(add_live_payee(treasurer, name))
  returned = add_payee(treasurer, name)
  _ = return_test(treasurer, returned)
  _ = put_bank(treasurer, returned, bank("2222"))

  Customer {
    people: [treasurer, payables()],
    staff: [admin],
    staff_only: ["POST /treasurers/*"],
    refused: [
      (payables(), "/* except /payments /login /password/* /healthz"),
      (treasurer, "/payments"),
    ],
  }
}

// This finds each route by itself, including any that are added later. Treasurers share everything.
test "each route refuses those whom it isn't for" {
  set_time_limit(5m)
  access_test.run(with_server, set_up, [:shared("/*")], read_rows: test_db.rows)
}
