// Writes test entries as a NACHA file, which is what a US bank takes.
import json { Json }
import sql { Row }
import time { Date }
import zone { LocalTime }
import ./ach { BankDetails, RoutingNumber }

// The company that sends the entries, and its own bank.
pub data Originator {
  routing_number: RoutingNumber,
  company_id: CompanyId,
  company_name: CompanyName,
}

pub type CompanyId = Text
  where it.size == 10 and it.bytes.all(byte => byte.is_digit() or byte.is_letter())

pub type CompanyName = Text where 1 <= it.size <= 16 and it.bytes.all(byte => byte is ' '..='~')

// CCD is for companies, and PPD for people.
pub type EntryClass = ccd | ppd

pub EntryClass is Json {
  ccd as "CCD"
  ppd as "PPD"
}

pub EntryClass is Row

// The last seven digits of a trace number.
pub type Serial = Int where 1 <= it <= 9_999_999

pub fn Originator.trace_number(self, serial: Serial) -> Text {
  "{bank_id(@routing_number)}{serial.zero_pad(7)}"
}

pub data Entry { payee_id: Int, name: Text, bank: BankDetails, trace_number: Text }

pub data Header {
  originator: Originator,
  made_at: LocalTime,
  earlier_that_day: Size,  // How many files were made before this one.
  entry_class: EntryClass,
  effective_on: Date,
}

pub fn file(header: Header, entries: [Entry]) -> Text { "{lines(header, entries).join("\n")}\n" }

type Line = Text where it.size == 94

fn lines(header: Header, entries: [Entry]) -> List<Line> {
  // Each entry has its line, in order, and the totals that follow are of just those.
  claim result.size % 10 == 0 and entries.size + 4 <= result.size < entries.size + 14
  claim every at, entry in entries { result[at + 2] == entry.line() }
  claim result[entries.size + 2] == batch_control(header.originator, entries.size, hash_of(entries))
  claim result[entries.size + 3] == file_control(result.size / 10, entries.size, hash_of(entries))

  blocks = (entries.size + 4).ceil_div(10)
  hash = hash_of(entries)
  var all: List<Line> = [file_header(header), batch_header(header)]
  for entry in entries { all.push(entry.line()) }
  all.push(batch_control(header.originator, entries.size, hash))
  all.push(file_control(blocks, entries.size, hash))
  all.grow_to(blocks * 10, "9".repeat(94))
  all
}

fn hash_of(entries: [Entry]) -> Int {
  entries.sum(entry => bank_id(entry.bank.routing_number).to_int() else panic("it's all digits"))
    % 10_000_000_000
}

fn file_header(header: Header) -> Line {
  Originator { routing_number, company_id, company_name } = header.originator
  LocalTime { date, time: clock } = header.made_at
  modifier = Char(u8('A' + header.earlier_that_day % 26))
  "101 {routing_number}{company_id}{yymmdd(date)}{clock.hour.zero_pad(2)}{clock.minute.zero_pad(2)}"
    + "{modifier}094101{spaces(23)}{company_name.pad_end(23)}{spaces(8)}"
}

fn batch_header(header: Header) -> Line {
  Originator { routing_number, company_id, company_name } = header.originator
  "5220{company_name.pad_end(16)}{spaces(20)}{company_id}{header.entry_class.name.upper_ascii()}"
    + "{"PRENOTE".pad_end(10)}{spaces(6)}{yymmdd(header.effective_on)}{spaces(3)}"
    + "1{bank_id(routing_number)}0000001"
}

fn Entry.line(self) -> Line {
  transaction_code = match @bank.account_type {
    :checking => "23"
    :savings => "33"
  }

  "6{transaction_code}{@bank.routing_number}{@bank.account_number.pad_end(17)}{zeros(10)}"
    + "{"{@payee_id}".pad_end(15)}{printable(@name).first_bytes(22).pad_end(22)}{spaces(2)}"
    + "0{@trace_number}"
}

fn batch_control(originator: Originator, count: Int, hash: Int) -> Line {
  "8220{count.zero_pad(6)}{hash.zero_pad(10)}{zeros(24)}{originator.company_id}{spaces(25)}"
    + "{bank_id(originator.routing_number)}0000001"
}

fn file_control(blocks: Int, count: Int, hash: Int) -> Line {
  "9000001{blocks.zero_pad(6)}{count.zero_pad(8)}{hash.zero_pad(10)}{zeros(24)}{spaces(39)}"
}

// A routing number without its check digit.
fn bank_id(routing_number: Str) -> Str { routing_number[..8] }

fn printable(name: Str) -> Text {
  var shown = ""
  for char in name.chars {
    shown.push_char(if char is ' '..='~' { char } else { '?' })
  }

  shown
}

fn yymmdd(day: Date) -> Text { zone.format("%y%m%d", day.start_of_day()) }
fn zeros(width: Size) -> Text { "0".repeat(width) }
fn spaces(width: Size) -> Text { " ".repeat(width) }
