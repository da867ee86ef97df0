// A mail relay that can refuse some addresses and take others, which the scenes' own can't.
import net
import streams
import tasks

pub const setting: Str = "SMTP=127.0.0.1:2526"

// `refuses` and `refuses_at_end` give this line in answer to the recipient, or to the whole mail.
pub type Answer = takes | refuses(Text) | refuses_at_end(Text) | hangs_up_at_end

pub fn no_such_user() -> Answer { :refuses("550 5.1.1 no such user") }

// `text` is the mail as it was sent, with its headers, but with no soft line breaks.
pub data Offer { address: Text, answer: Answer, text: Text = "" }

pub port Relay {
  answer_for(address: Str) -> Answer
  note(take offer: Offer)
}

pub shared type FakeRelay {
  pub usual: Answer = :takes,
  pub answers: Map<Text, Answer> = Map(),
  pub offers: List<Offer> = [],
}

pub FakeRelay is Relay {
  fn answer_for(self, address: Str) -> Answer { @answers.get(address) else @usual }
  fn note(edit self, take offer: Offer) { @offers.push(offer) }
}

pub fn serve() {
  listener = net.listen("127.0.0.1", 2526) catch _ { panic("the relay's port is taken") }
  tasks.workers(
    () => listener.next_client(),
    client => {
      talk_to(client) catch _ {}
    },
  )
}

fn talk_to(client: net.Conn) {
  var lines = streams.LineReader.new_fail_fast(10_000)
  var offer = Offer { address: "", answer: :takes }
  client.add("220 relay.example\r\n")
  while client.next_line(edit lines) {
    line = lines.line().utf8_lossy()
    var reply: Text = "250 ok"
    if line.strip_prefix("RCPT TO:<") is some(rest) {
      address = rest.cut('>').0
      offer = Offer { address, answer: Relay.answer_for(address) }
      if offer.answer is :refuses(refusal) {
        reply = refusal
        Relay.note(offer)
      }
    } else if line == "DATA" {
      client.add("354 go on\r\n")
      offer.text = receive_mail(client, edit lines) else return
      Relay.note(offer)
      if offer.answer is :hangs_up_at_end { return }
      if offer.answer is :refuses_at_end(refusal) { reply = refusal }
    }

    client.add("{reply}\r\n")
  }
}

// Returns none if the server gives up before the mail's last line.
fn receive_mail(client: net.Conn, edit lines: streams.LineReader) -> Text? {
  var text = ""
  while client.next_line(edit lines) {
    line = lines.line().utf8_lossy()
    if line == "." { return text.replace("=\n", "") }
    text += "{line}\n"
  }

  none
}
