// The conversation with the mail relay. Each notice has a connection of its own.
pub module

import net
import notice { Addresses, Notice }
import settings
import smtp
import tasks

// The first is for all that comes before the notice's last line. The second is RFC 5321's for the
// reply to it: the relay has the notice by then, so giving up sooner would only cause more copies.
const handover_timeout = 5m
const acceptance_timeout = 10m

pub port Relay {
  // - `refused`: this notice wasn't taken, but another might be.
  // - `unconfirmed`: the relay may have all of the notice, and didn't say whether it took it.
  // - `unavailable`: the trouble came before the notice itself, so any other would meet it too.
  send(notice: Notice) within forever
    -> accepted | refused(LogLine) | unconfirmed(LogLine) | unavailable(LogLine)
}

pub data SmtpRelay { peer: settings.Peer, addresses: Addresses }

pub SmtpRelay is Relay {
  fn send(self, notice: Notice) -> Relay.send {
    var client = @new_client() else return :unavailable("the sender's domain isn't a host name")
    @converse(edit client, notice) catch Setback { reason, is_refusal } {
      return match client.stage() {
        :end_of_data | :closed if not is_refusal => :unconfirmed(reason)
        :data | :body | :end_of_data | :closed => :refused(reason)
        :greeting | :hello | :start_tls | :sign_in | :reset | :sender | :recipients =>
          :unavailable(reason)
      }
    }

    :accepted
  }
}

// `is_refusal` is true if the relay itself said no.
type Setback { reason: LogLine, is_refusal: Bool = false }

fn SmtpRelay.new_client(self) -> smtp.Client? {
  domain = try @addresses.sender.as_str().cut_last('@').1
  options = smtp.Options { start_tls: :never }
  smtp.Client.new(domain, @addresses.sender, [@addresses.subscribers], options)
}

// Returns only if the relay has accepted the notice.
fn SmtpRelay.converse(self, edit client: smtp.Client, notice: Notice) {
  connection = net.connect(@peer.host, @peer.port) catch e { fail Setback { reason: "{e}" } }
  var out = List<u8>()
  tasks.limit_waits(handover_timeout, () => {
    step = exchange(connection, edit client, edit out)
    if step is not :send_body { fail setback(client, step) }
  })

  if not client.write_data(notice.text, edit out) { panic("the client has asked for the body") }
  _ = client.end_data(edit out)
  step = tasks.limit_waits(acceptance_timeout, () => exchange(connection, edit client, edit out))
  if step is not :sent { fail setback(client, step) }

  // This is the QUIT. The notice is accepted whether or not that arrives.
  tasks.limit_waits(5s, () => connection.add(out)) catch _ {}
}

// Sends what is in `out` and answers the relay's replies, until the client needs something else.
fn exchange(connection: net.Conn, edit client: smtp.Client, edit out: List<u8>) -> smtp.Step {
  loop {
    received = {
      if not out.is_empty() { connection.add(out) }
      connection.next()
    } catch e {
      fail Setback { reason: "{e}" }
    }

    out.clear()
    bytes = received else fail Setback { reason: "the relay closed the connection" }
    step = client.read(bytes, edit out)
    if step is not :need_input { return step }
  }
}

fn setback(client: smtp.Client, step: smtp.Step) -> Setback {
  :failed(failure) = step else panic("the client takes no step that its options rule out")
  reason: LogLine = match failure {
    :refused => "the relay answered {client.code} {client.last_reply_text}"
    :malformed => "the relay's answer wasn't SMTP: {client.last_reply_text}"
    :no_tls => "the relay doesn't offer STARTTLS"
    :no_auth_method => "the relay offers no way to sign in with a password"
    :no_eight_bit | :no_utf8 | :wrong_state => panic("notices are ASCII, and steps come in order")
  }

  Setback { reason, is_refusal: failure is :refused and client.code >= 400 }
}
