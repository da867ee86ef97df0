// What the emails say.
import ./ach { BankDetails }
import ./fields
import ./notice_recipients { Absentee, Recipient }
import ./notices { Notice }
import ./payees { Payee }

// Returns the subject and the text. Neither has any bank details.
pub fn compose(notice: Notice, payee: Payee, recipient: Recipient) -> (Text, Text) {
  name = fields.on_one_line(payee.name)
  match notice.news() {
    :went_live => ("Your payments will begin", went_live_text(name))
    :returned(code) => (
      "Test entry returned for {name}",
      returned_text(name, payee.id.value, code) + postscript(recipient.in_place_of),
    )
  }
}

fn went_live_text(name: Str) -> Text {
  """
    Dear {name},

    We've finished testing your bank details, and payments to you will now begin.
    """
}

fn returned_text(name: Str, payee_id: Int, code: Str) -> Text {
  """
    The bank returned the test entry for {name} (payee {payee_id}).

    {code}: {ach.return_reason(code)}.

    Payments to them are refused until new bank details have passed a test.
    """
}

// Tells the admin why the email has come to them.
fn postscript(in_place_of: Absentee?) -> Text {
  match in_place_of else return "" {
    :disabled(address) => "\n\nThe treasurer who added this payee, {address}, is disabled."
    :unreachable(address) =>
      "\n\nThis email was refused for {address}, the treasurer who added this payee."
  }
}

// An email reads the same whatever the payee's bank details are. Nothing calls this, but it's
// proved.
pub fn hides_bank_details(notice: Notice, payee: Payee, to: Recipient, other: BankDetails) -> Bool
    fails nothing {
  claim result

  with_other = Payee { ..copy payee, columns: payees.Columns { ..copy payee.columns, bank: other } }
  compose(notice, payee, to) == compose(notice, with_other, to)
}
