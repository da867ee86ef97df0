// The settings that decide how long a payee waits.
import settings
import time { Date }
import tzdata
import zone { Zone }
import ./calendar { BankingDays }

// Days begin and end in the bank's time zone, wherever the server is.
pub data Policy { banking_days: BankingDays, bank_zone: Zone }

pub fn from_settings() -> Policy {
  banking_days = settings.parsed(
    "BANKING_DAYS",
    text => BankingDays.of(try text.to_int()),
    "a number from 1 to 365",
  )

  bank_zone = settings.parsed("BANK_TIME_ZONE", tzdata.load, "a time zone, such as America/Chicago")
    else tzdata.load("America/New_York")
    else panic("tzdata has New York")

  Policy { banking_days: banking_days else 3, bank_zone }
}

pub fn banking_days() -> BankingDays { settings.Given<Policy>.get().banking_days }

pub fn today() -> Date {
  settings.Given<Policy>.get().bank_zone.to_local(Clock.now()).date
}

// The moment at which the next day begins, if there's one.
pub fn end_of(day: Date) -> Moment? {
  settings.Given<Policy>.get().bank_zone.start_of_day(try day.plus_days(1))
}
