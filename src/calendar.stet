// Counts banking days.
import time { Date }

pub type BankingDays = Int where 1 <= it <= 365

pub data Calendar { holidays: Set<Date> = Set() }

// A banking day is a weekday that isn't in the holiday calendar. The claims use this definition,
// and the code has its own.
pub spec fn Calendar.counts(self, day: Date) -> Bool {
  time.weekday_of(day) is 1 | 2 | 3 | 4 | 5 and not @holidays.has(day)
}

// How many banking days fall after `start`, up to and including `end`. Both are day numbers.
pub spec fn Calendar.banking_days(self, start: Int, end: Int) -> Int {
  claim result >= 0
  decreases max(end - start, 0)

  if end <= start { return 0 }
  @banking_days(start, end - 1) + if @counts(time.date_of_epoch_day(end)) { 1 } else { 0 }
}

const friday = 5
const last_day_number = 2_932_896  // 9999-12-31

// Whether `count` banking days fall after `start`, before the year 9999 ends.
pub spec fn Calendar.has_days_left(self, start: Date, count: Int) -> Bool {
  @banking_days(time.epoch_day(start), time.epoch_day(Date { year: 9999, month: 12, day: 31 }))
    >= count
}

// Returns the last of the first `count` banking days after `start`, or none if the year 9999 ends
// before it.
pub fn Calendar.add_banking_days(self, start: Date, count: BankingDays) -> Date? {
  claim if result is some(day) {
    @counts(day) and @banking_days(time.epoch_day(start), time.epoch_day(day)) == count
  }

  claim (result is not none) == @has_days_left(start, count)

  var number = start.day_number(), found = 0
  while number < last_day_number {
    invariant found == @banking_days(time.epoch_day(start), number) and found < count

    number += 1
    day = Date.from_day_number(number)
    if day.weekday() <= friday and not @holidays.has(day) {
      found += 1
      proof @count_never_falls(time.epoch_day(start), number, last_day_number)
      if found == count { return day }
    }
  }

  none
}

// The count first reaches its value for a banking day on that day.
pub proof fn Calendar.reaches_count_on(self, start: Date, day: Date, end: Int) {
  require @counts(day) and @banking_days(time.epoch_day(start), time.epoch_day(day)) > 0
  claim (end >= time.epoch_day(day))
    == (@banking_days(time.epoch_day(start), end)
      >= @banking_days(time.epoch_day(start), time.epoch_day(day)))

  time.epoch_day_round_trip(day)
}

// A wait's last day stays its last day, however the calendar changes outside the wait. So when a
// holiday is added or removed, only the waits that include it have to be counted again.
pub proof fn Calendar.ignores_days_outside(self, changed: Calendar, start: Date, last_day: Date) {
  require start < last_day
  require every day: Date {
    if start < day <= last_day { @holidays.has(day) == changed.holidays.has(day) }
  }

  claim changed.counts(last_day) == @counts(last_day)
  claim changed.banking_days(time.epoch_day(start), time.epoch_day(last_day))
    == @banking_days(time.epoch_day(start), time.epoch_day(last_day))

  @counts_alike_until(changed, start, last_day, time.epoch_day(last_day))
}

proof fn Calendar.counts_alike_until(
  self,
  changed: Calendar,
  start: Date,
  last_day: Date,
  end: Int,
) {
  require end <= time.epoch_day(last_day)
  require every day: Date {
    if start < day <= last_day { @holidays.has(day) == changed.holidays.has(day) }
  }

  claim changed.banking_days(time.epoch_day(start), end)
    == @banking_days(time.epoch_day(start), end)
  decreases max(end - time.epoch_day(start), 0)

  if time.epoch_day(start) < end { @counts_alike_until(changed, start, last_day, end - 1) }
}

proof fn Calendar.count_never_falls(self, start: Int, earlier: Int, later: Int) {
  require earlier <= later
  claim @banking_days(start, earlier) <= @banking_days(start, later)
  decreases later - earlier

  if earlier < later { @count_never_falls(start, earlier, later - 1) }
}
