pub fn date(text: Str) -> Date { Date.parse(text) else panic("the test has a bad date") }

pub fn with_holidays(days: [Str]) -> Calendar { Calendar { holidays: Set.of(days.map(date)) } }

fn add(start: Str, count: BankingDays, holidays: [Str] = []) -> Text {
  "{with_holidays(holidays).add_banking_days(date(start), count) else return "none"}"
}

// 2027-03-01 is a Monday.
test "a count of banking days leaves out its start and the weekends" {
  expect add("2027-03-01", 3) == "2027-03-04"
  expect add("2027-03-02", 3) == "2027-03-05"
  expect add("2027-03-03", 3) == "2027-03-08"
  expect add(each("2027-03-05", "2027-03-06", "2027-03-07"), 1) == "2027-03-08"
}

test "a holiday adds a day only if it's a weekday in the wait" {
  expect add("2027-03-01", 3, [each("2027-03-02", "2027-03-04")]) == "2027-03-05"
  expect add("2027-03-01", 3, [each("2027-02-26", "2027-03-01", "2027-03-05")]) == "2027-03-04"
  expect add("2027-03-03", 3, ["2027-03-06"]) == "2027-03-08"
  expect add("2027-03-04", 1, ["2027-03-08", "2027-03-05", "2027-03-09"]) == "2027-03-10"
}

test "the count crosses a leap day and a new year" {
  expect add("2028-02-28", 2) == "2028-03-01"
  expect add("2026-12-30", 3, ["2027-01-01"]) == "2027-01-05"
  expect add("2027-03-01", 365) == "2028-07-24"  // 73 weeks
}

test "there's no day after the year 9999" {
  expect add("9999-12-30", 1) == "9999-12-31"
  expect add("9999-12-30", 2) == "none"
}
