// One try at getting a notice to the relay. notices.stet decides when, and saves how it ended.
import error
import smtp
import server/db
import server/mail
import ./mailer { Mailer }
import ./notice_recipients
import ./notice_wording
import ./notices { Notice }
import ./payees { Payee }

// How a try ended.
pub type Outcome =
  | accepted
  | refused    // For good, and there's nobody else to send it to.
  | passed_on  // It can't reach its treasurer, so the newest admin is next.
  | not_taken  // The relay doesn't have it, but may take it later.
  | unknown

pub fn send(outgoing: Mailer, notice: Notice, payee: Payee) -> Outcome {
  // A try offers the relay one mail, which has this wording and goes to the recipient alone.
  claim mail.try_send_smtp_if.calls.size <= 1
  claim before mail.try_send_smtp_if(_, _, offered) {
    last notice_recipients.choose(notice, payee) returned person
      and offered.to is [only]
      and smtp.Address.parse_international(person.address) == only.address
      and offered.cc.is_empty()
      and offered.bcc.is_empty()
      and (offered.subject, offered.text) == notice_wording.compose(notice, payee, person)
  }

  // It asks for another try only if the relay is known not to have taken the mail.
  claim if succeeds and result is :not_taken { mail.try_send_smtp_if returned :retry(_) | :busy(_) }

  // A mail that can't reach its recipient is passed on if they have a stand-in, and no other is.
  claim if succeeds {
    last notice_recipients.choose(notice, payee) returned person
      and (result is :passed_on)
        == (person.has_stand_in
          and (mail.try_send_smtp_if.calls.size == 0
            or mail.try_send_smtp_if returned :give_up(_, _)))
  }

  claim if succeeds {
    (result is :accepted) == (mail.try_send_smtp_if returned :done(_))
  }

  recipient = notice_recipients.choose(notice, payee)
  if_unreachable: Outcome = if recipient.has_stand_in { :passed_on } else { :refused }
  address = smtp.Address.parse_international(recipient.address) else return if_unreachable
  (subject, text) = notice_wording.compose(notice, payee, recipient)
  message = smtp.Mail {
    sender: smtp.Mailbox { name: "", address: outgoing.sender },
    to: [smtp.Mailbox { name: "", address }],
    subject,
    text,
  }

  var may_be_marked = false
  verdict = mail.try_send_smtp_if(outgoing.relay, "", message, confirm: () => {
    // The mail is only completed once its mark has been saved.
    claim if succeeds { db.transaction<Bool> returned result }
    claim if succeeds { last notices.hand_over(_, notice) returned result }

    may_be_marked = true
    db.transaction(tx => notices.hand_over(edit tx, notice))
  })

  (outcome, why): (Outcome, error.Error) = match verdict {
    :done(_) => return :accepted
    :give_up(e, _) => (if_unreachable, e)
    // Failing has the other notices hold back too, so that a wrong login isn't tried for each one.
    // But only `notices.finish` can take a mark off, or give up.
    :busy(e) if not may_be_marked and notice.has_timer_tries_left() => fail e
    :retry(e) | :busy(e) => (:not_taken, e)
    :outcome_unknown(e) => (:unknown, e)
  }

  Log.line("notice {notice.id}: {outcome}: {why}")
  outcome
}
