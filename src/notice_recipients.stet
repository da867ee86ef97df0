// Chooses who gets an email. A payee hears that it's live, and the treasurer who added it hears
// that its test entry was returned. If that treasurer has left, or can't be reached, the newest
// admin does.
import server/members_sql
import ./admins
import ./notices { Notice }
import ./payees { Payee }

// `has_stand_in` says that the email is passed on to the newest admin if it can't reach this
// person.
pub data Recipient { address: Text, in_place_of: Absentee? = none, has_stand_in: Bool = false }

// The address of the treasurer who would otherwise have had the email.
pub type Absentee = disabled(Text) | unreachable(Text)

// Each try asks this afresh, since a treasurer may leave while an email waits for the relay.
pub fn choose(notice: Notice, payee: Payee) -> Recipient {
  claim if notice.kind is :went_live { succeeds and result == Recipient { address: payee.email } }
  claim if succeeds and notice.kind is :returned {
    last members_sql.get(payee.added_by) returned some(adder)
      and last admins.newest returned admin
      and if notice.is_passed_on or adder.disabled {
        result.address == admin.name and not result.has_stand_in
      } else {
        result.address == adder.name and result.has_stand_in == (adder.id != admin.id)
      }
      and result.in_place_of
        == if notice.is_passed_on {
          some(Absentee.unreachable(adder.name))
        } else if adder.disabled {
          some(Absentee.disabled(adder.name))
        } else {
          none
        }
  }

  if notice.news() is :went_live { return Recipient { address: payee.email } }
  treasurer =
    members_sql.get(payee.added_by) else panic("a payee has a foreign key to its treasurer")
  admin = admins.newest()
  if notice.is_passed_on {
    Recipient { address: admin.name, in_place_of: :unreachable(treasurer.name) }
  } else if treasurer.disabled {
    Recipient { address: admin.name, in_place_of: :disabled(treasurer.name) }
  } else {
    Recipient { address: treasurer.name, has_stand_in: treasurer.id != admin.id }
  }
}
