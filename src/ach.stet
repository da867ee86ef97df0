// Bank details and return codes, as the US ACH network writes them.
import json { Json }
import sql { Row }

// As they're stored. Earlier builds accepted some that `EnteredBankDetails` doesn't.
pub data BankDetails is Json, Row {
  routing_number: RoutingNumber,
  account_number: AccountNumber,
  account_type: AccountType,
}

pub type RoutingNumber = Text
  where is_routing_number(it), "must be nine digits, with the right check digit"

pub type AccountNumber = Text
  where is_account_number(it), "must be 1 to 17 digits, letters or hyphens"

pub type AccountType = checking | savings
pub AccountType is Row

// As they're entered.
pub data EnteredBankDetails is Json {
  routing_number: EnteredRoutingNumber,
  account_number: EnteredAccountNumber,
  account_type: AccountType,
}

pub type EnteredRoutingNumber = RoutingNumber where it != "000000000", "can't be all zeros"

pub type EnteredAccountNumber = AccountNumber
  where it.bytes.any(byte => byte != '-'), "must have a digit or a letter"

pub fn EnteredBankDetails.to_stored(self) -> BankDetails {
  BankDetails {
    routing_number: @routing_number,
    account_number: @account_number,
    account_type: @account_type,
  }
}

const check_weights = [3, 7, 1, 3, 7, 1, 3, 7, 1]

fn is_routing_number(text: Str) -> Bool {
  if text.size != check_weights.size { return false }
  var sum = 0
  for at, byte in text.bytes {
    sum += check_weights[at] * (byte.to_digit(10) else return false)
  }

  sum % 10 == 0
}

fn is_account_number(text: Str) -> Bool {
  1 <= text.size <= 17
    and text.bytes.all(byte => byte.is_digit() or byte.is_letter() or byte == '-')
}

pub type ReturnCode = Text where is_return_code(it), "must be R and two digits, as in R03"

fn is_return_code(text: Str) -> Bool { text.bytes is ['R', '0'..='9', '0'..='9'] }

// These are the codes that a test entry is likely to come back with.
pub table return_reason(code: Str) -> Str {
  "R02" => "The account is closed"
  "R03" => "The bank can't find the account"
  "R04" => "The account number isn't valid"
  "R06" => "Our own bank asked for the entry to be returned"
  "R12" => "The account was sold to another bank"
  "R13" => "The routing number isn't valid"
  "R14" => "The representative payee has died or can't continue"
  "R15" => "The account holder has died"
  "R16" => "The account is frozen"
  "R17" => "The bank couldn't process the entry's fields"
  "R20" => "The account can't take ACH entries"
  "R23" => "The account holder refused the entry"
  "R24" => "The entry is a duplicate"
  "R28" => "The routing number's check digit is wrong"
  else  => "Ask the bank what this code means"
}
