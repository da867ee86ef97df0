// A scene's mail goes to one of three relays. Use the first that can do what the test needs.
// - The scenes' own, under `with_server`, takes every mail, or none after
//   `set_peer("smtp", :down)`. Its mails are read, decoded, by `outgoing_calls("MAIL")`.
// - The fake one here, under `with_fake_relay`, can give each address its own answer.
// - The test itself, under `with_played_relay` in notice_sending.tests, answers a line at a time,
//   so it can act in the middle of a mail.
import net
import streams
import tasks
import server/scenarios { TestClient, kill, start }
import ./main { with_server_beside }
import ./treasurers { invited, logged_in }

with scenarios, Relay = FakeRelay {}

const relay_port = 2526

// The scene gets the admin and Bob. He joins before the server is restarted on the fake relay,
// since his invitation is read from the scenes' own.
pub fn with_fake_relay(scene: fn(TestClient, TestClient)) {
  with_server_beside(serve, () => {
    (admin, bob) = (logged_in("admin"), invited("bob"))
    kill()
    start(["SMTP=127.0.0.1:{relay_port}"])
    scene(admin, bob)
  })
}

// The mails that have reached someone, or may have.
pub fn taken() -> List<Offer> {
  Relay.offers.filter(it => it.answer is :takes | :hangs_up_at_end)
}

pub fn takers() -> List<Text> { taken().map(it => it.address) }

// `refuses` and `refuses_at_end` give this line in answer to the recipient, or to the whole mail.
pub type Answer = takes | refuses(Text) | refuses_at_end(Text) | hangs_up_at_end

pub fn Answer.is_refusal(self) -> Bool { self is :refuses(_) | :refuses_at_end(_) }

pub fn no_such_user() -> Answer { :refuses("550 5.1.1 no such user") }
pub fn wrong_setting() -> Answer { :refuses("550 relay not permitted") }
pub fn try_later() -> Answer { :refuses("451 4.3.0 try later") }

// `text` is the mail as it was sent, with its headers, but with no soft line breaks.
pub data Offer { address: Text, answer: Answer, text: Text = "" }

pub port Relay {
  answer_for(address: Str) -> Answer
  note(take offer: Offer)
}

pub shared type FakeRelay {
  pub usual: Answer = :takes,
  pub answers: Map<Text, Answer> = Map(),
  pub offers: List<Offer> = [],
}

pub FakeRelay is Relay {
  fn answer_for(self, address: Str) -> Answer { @answers.get(address) else @usual }
  fn note(edit self, take offer: Offer) { @offers.push(offer) }
}

fn serve() {
  listener = net.listen("127.0.0.1", relay_port) catch _ { panic("the relay's port is taken") }
  tasks.workers(
    () => listener.next_client(),
    client => {
      talk_to(client) catch _ {}
    },
  )
}

fn talk_to(client: net.Conn) {
  var lines = streams.LineReader.new_fail_fast(10_000)
  var offer = Offer { address: "", answer: :takes }
  client.add("220 relay.example\r\n")
  while client.next_line(edit lines) {
    line = lines.line().utf8_lossy()
    var reply: Text = "250 ok"
    if line.strip_prefix("RCPT TO:<") is some(rest) {
      address = rest.cut('>').0
      offer = Offer { address, answer: Relay.answer_for(address) }
      if offer.answer is :refuses(refusal) {
        reply = refusal
        Relay.note(offer)
      }
    } else if line == "DATA" {
      client.add("354 go on\r\n")
      offer.text = receive_mail(client, edit lines) else return
      Relay.note(offer)
      if offer.answer is :hangs_up_at_end { return }
      if offer.answer is :refuses_at_end(refusal) { reply = refusal }
    }

    client.add("{reply}\r\n")
  }
}

// Returns none if the server gives up before the mail's last line.
fn receive_mail(client: net.Conn, edit lines: streams.LineReader) -> Text? {
  var text = ""
  while client.next_line(edit lines) {
    line = lines.line().utf8_lossy()
    if line == "." { return text.replace("=\n", "") }
    text += "{line}\n"
  }

  none
}
