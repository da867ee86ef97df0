import ./calendar { date, with_holidays }

fn account(account_number: ach.AccountNumber) -> BankDetails {
  BankDetails { routing_number: "021000021", account_number, account_type: :checking }
}

fn sent(day: Str, version: Int = 1) -> Event {
  :test_sent(version, TestEntry { sent_on: date(day), banking_days: 3 })
}

fn Standing.on(self, today: Str, event: Event, holidays: [Str] = []) -> Standing {
  @after(event, with_holidays(holidays), date(today))
}

// 2027-02-22 and 2027-03-01 are Mondays.
fn new_payee() -> Standing {
  Standing { bank: account("1111"), entered_on: date("2027-02-22") }
}

fn waiting_payee() -> Standing { new_payee().on("2027-03-01", sent("2027-03-01")) }
fn live_payee() -> Standing { waiting_payee().on("2027-03-05", :recount) }

test "a payee waits until the last banking day has ended" {
  expect waiting_payee().on("2027-03-04", :recount).stage is :waiting(_, _)
  expect live_payee().stage is :live(_, last_day) and last_day == date("2027-03-04")
  expect live_payee().on("2027-03-05", :recount, ["2027-03-02"]).stage is :waiting(_, _)
  expect new_payee().on("2030-01-01", :recount).stage is :prenote
}

test "a test entry can't be dated in the future or before its details, and its date can be corrected" {
  expect new_payee().on("2027-03-01", sent(each("2027-03-02", "9999-12-31"))) fails :sent_in_future
  expect each(new_payee(), waiting_payee())
    .on("2027-03-01", sent(each("2027-02-21", "2026-03-01"))) fails :sent_too_early

  mistyped = new_payee().on("2027-03-01", sent("2027-02-22"))
  expect mistyped.stage is :live(_, _)
  expect mistyped.on("2027-03-01", sent("2027-03-01")) == waiting_payee()
}

test "new details need a test of their own, even if they're changed back" {
  changed = live_payee().on("2027-03-08", :details_entered(account("2222")))
  expect changed.stage is :prenote
  expect changed.on("2027-03-09", sent("2027-03-09", version: 1)) fails :details_changed
  expect changed.on("2027-03-09", sent("2027-03-07", version: 2)) fails :sent_too_early
  expect changed.on("2027-03-09", sent("2027-03-08", version: 2)).stage is :waiting(_, _)
  expect changed.on("2027-03-09", :details_entered(account("1111"))).stage is :prenote
}

test "entering the same details changes nothing" {
  expect live_payee().on("2027-03-08", :details_entered(account("1111"))) == live_payee()
  expect waiting_payee().on("2027-03-04", :details_entered(account("1111"))) == waiting_payee()
  expect new_payee().on("2027-03-04", :details_entered(account("1111"))) == new_payee()
}

test "a return for other details is refused, whether they're older or newer" {
  changed = live_payee().on("2027-03-08", :details_entered(account("2222")))
  expect changed.on("2027-03-09", :test_returned(each(1, 3), "R03")) fails :details_changed
  expect changed.on("2027-03-09", :test_returned(2, "R03")).stage == :needs_details("R03")
}

test "a return stops a payee at any stage, until it's given details again" {
  returned =
    each(new_payee(), waiting_payee(), live_payee()).on("2027-03-05", :test_returned(1, "R03"))
  expect returned.on("2027-04-01", :recount).stage == :needs_details("R03")
  expect returned.on(
    "2027-04-01",
    each(sent("2027-04-01"), :test_returned(1, "R02")),
  ) fails :needs_details
  expect returned.on("2027-04-01", :details_entered(account(each("1111", "2222")))).stage
    is :prenote
}

test "a payee whose test entry is withdrawn is as it was before it, however long it's left" {
  withdrawn = each(waiting_payee(), live_payee()).on("2027-03-05", :test_withdrawn(1))
  expect withdrawn == new_payee()
  expect withdrawn.on("2030-01-01", :recount) == new_payee()
}

test "a withdrawal can't undo a return, or the test of other details" {
  returned = live_payee().on("2027-03-08", :test_returned(1, "R03"))
  expect returned.on("2027-03-09", :test_withdrawn(1)) fails :needs_details
  expect live_payee().on("2027-03-09", :test_withdrawn(each(0, 2))) fails :details_changed
}

expect new_payee().on("9999-12-31", sent("9999-12-31")) fails :wait_never_ends
