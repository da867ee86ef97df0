// The settings that decide how long a payee waits, and whom the bank's files are from.
import settings
import time { Date }
import tzdata
import zone { LocalTime, Zone }
import ./ach { EnteredRoutingNumber }
import ./calendar { BankingDays }
import ./nacha { CompanyId, CompanyName, Originator }

// Days begin and end in the bank's time zone, wherever the server is.
pub data Policy { banking_days: BankingDays, bank_zone: Zone, originator: Originator? }

pub fn from_settings() -> Policy {
  banking_days = settings.parsed(
    "BANKING_DAYS",
    text => BankingDays.of(try text.to_int()),
    "a number from 1 to 365",
  )

  bank_zone = settings.parsed("BANK_TIME_ZONE", tzdata.load, "a time zone, such as America/Chicago")
    else tzdata.load("America/New_York")
    else panic("tzdata has New York")

  Policy { banking_days: banking_days else 3, bank_zone, originator: originator_from_settings() }
}

// Returns none if any of the three is missing, but still checks the others.
fn originator_from_settings() -> Originator? {
  routing_number = settings.parsed(
    "ACH_ROUTING",
    text => EnteredRoutingNumber.of(text),
    "nine digits, with the right check digit, and not all zeros",
  )
  company_id = settings.parsed("ACH_COMPANY_ID", text => CompanyId.of(text), "10 letters or digits")

  // A space counts as one of a name's characters, and `parsed` would trim it.
  company_name = settings.text("ACH_COMPANY_NAME").map(text => {
    CompanyName.of(copy Str(text)) else fail settings.invalid(
      "ACH_COMPANY_NAME",
      "it has to be 1 to 16 printable ASCII characters",
    )
  })

  Originator {
    routing_number: try routing_number,
    company_id: try company_id,
    company_name: try company_name,
  }
}

pub fn originator() -> Originator? { settings.Given<Policy>.get().originator }

pub fn banking_days() -> BankingDays { settings.Given<Policy>.get().banking_days }

pub fn now() -> LocalTime { settings.Given<Policy>.get().bank_zone.to_local(Clock.now()) }

pub fn today() -> Date { now().date }

// The moment at which the next day begins, if there's one.
pub fn end_of(day: Date) -> Moment? {
  settings.Given<Policy>.get().bank_zone.start_of_day(try day.plus_days(1))
}
