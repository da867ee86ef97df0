import json
import server/scenarios { Reply, TestClient, anonymous }
import ./main { with_server }
import ./treasurers { logged_in }

with scenarios

pub fn put_holiday(client: TestClient, day: Str, name: Str = "Bank holiday") -> Reply {
  client.put("/holidays/{day}", json.object().put("name", name).finish())
}

test "a treasurer adds, renames and removes holidays" {
  with_server(() => {
    admin = logged_in("admin")
    expect put_holiday(admin, "2027-12-24", "Christmas").status() == 204
    expect put_holiday(admin, "2027-05-31", "Labor Day").status() == 204
    expect put_holiday(admin, "2027-05-31", "Memorial Day").status() == 204
    expect admin.get("/holidays").json_at("items")
      == `[{"day":"2027-05-31","name":"Memorial Day"},{"day":"2027-12-24","name":"Christmas"}]`

    expect admin.delete("/holidays/2027-05-31").status() == 204
    expect admin.delete("/holidays/2027-05-31").status() == 404
    expect admin.get("/holidays").int_at("items.size") == 1
  })
}

test "a holiday needs a real date, a name and a treasurer" {
  with_server(() => {
    admin = logged_in("admin")
    expect put_holiday(admin, "2027-02-29").status() == 404
    expect put_holiday(admin, "2027-05-31", " ").status() == 400
    expect put_holiday(anonymous(), "2027-05-31").status() == 401
    expect admin.get("/holidays").int_at("items.size") == 0
  })
}

test "a holiday may be on the first or the last date there is" {
  with_server(() => {
    admin = logged_in("admin")
    for day in ["9999-12-31", "0001-01-01"] {
      expect put_holiday(admin, day).status() == 204
      expect admin.get("/holidays").text_at("items.0.day") == day
    }

    expect put_holiday(admin, "0000-01-01").status() == 400  // Postgres has no year 0.
  })
}
