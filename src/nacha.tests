import ./calendar { date }

// The file for two payees that the bank's layout was agreed by, with each space shown as a dot.
const example_lines: Str = """
  101.01140153312345678902701070930A094101.......................Example.Corp...................
  5220Example.Corp........................1234567890CCDPRENOTE.........270108...1011401530000001
  623021000021123456...........00000000001..............Acme....................0011401530000001
  63312100035899-7.............00000000002..............Zo?.M?ller.Haulage.and..0011401530000002
  822000000200142000370000000000000000000000001234567890.........................011401530000001
  9000001000001000000020014200037000000000000000000000000.......................................
  """

pub fn example_file() -> Text {
  "{example_lines.replace(".", " ")}\n" + "{"9".repeat(94)}\n".repeat(4)
}

fn example_header() -> Header {
  Header {
    originator: Originator {
      routing_number: "011401533",
      company_id: "1234567890",
      company_name: "Example Corp",
    },
    made_at: LocalTime.read("2027-01-07T09:30:59") else panic("the test has a bad time"),
    earlier_that_day: 0,
    entry_class: :ccd,
    effective_on: date("2027-01-08"),
  }
}

fn acme() -> Entry {
  Entry {
    payee_id: 1,
    name: "Acme",
    bank: BankDetails {
      routing_number: "021000021",
      account_number: "123456",
      account_type: :checking,
    },
    trace_number: example_header().originator.trace_number(1),
  }
}

test "a file is laid out as the bank wants it" {
  zoe = Entry {
    payee_id: 2,
    name: "Zoë Müller Haulage and Sons",
    bank: BankDetails {
      routing_number: "121000358",
      account_number: "99-7",
      account_type: :savings,
    },
    trace_number: example_header().originator.trace_number(2),
  }

  expect file(example_header(), [acme(), zoe]) == example_file()
}

test "nines fill a file's last block, and a full one gets none" {
  (count, blocks, nines) = each((1, 1, 5), (6, 1, 0), (7, 2, 9), (16, 2, 0), (5_000, 501, 6))
  written = file(example_header(), List.filled(count, acme())).lines()
  expect written.size == blocks * 10 and written.count(line => line == "9".repeat(94)) == nines
  expect written[count + 2].starts_with("8220{count.zero_pad(6)}")
  expect written[count + 3].starts_with("9000001{blocks.zero_pad(6)}{count.zero_pad(8)}")
}

test "a file's hash keeps the last ten digits of its sum" {
  written = file(example_header(), List.filled(5_000, acme())).lines()
  expect written[5_002][10..20] == "0500010000" and written[5_003][21..31] == "0500010000"
}

test "a file's modifier goes back to A after Z" {
  (earlier_that_day, modifier) = each((1, "B"), (25, "Z"), (26, "A"), (53, "B"))
  expect file(Header { ..example_header(), earlier_that_day }, [acme()])[33..34] == modifier
}

test "each code point of a name takes one place, and can't break its line" {
  (name, shown) = each(
    ("A\r\nB\t~\u{7f}", "A??B?~?"),
    ("e\u{301}😀 李", "e?? ?"),
    ("ééééééééééééééééééééébc", "?????????????????????b"),
  )

  expect Entry { ..acme(), name }.line()[54..76] == shown.pad_end(22)
}

test "every line has 94 printable characters, even when its fields are full" (name: Text) {
  originator = Originator {
    routing_number: "011401533",
    company_id: "ABCDEfghij",
    company_name: "~Sixteen, exact~",
  }

  entry = Entry {
    payee_id: 999_999_999_999_999,
    name,
    bank: BankDetails { ..acme().bank, account_number: "12345678901234-Xy" },
    trace_number: originator.trace_number(9_999_999),
  }

  written = file(Header { ..example_header(), originator, entry_class: :ppd }, [entry])
  expect written.size == 950 and written.lines()[1].contains("ABCDEfghijPPDPRENOTE")
  for at, byte in written.bytes {
    expect if at % 95 == 94 { byte == '\n' } else { byte is ' '..='~' }
  }
}
