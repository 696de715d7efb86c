// The conversation with the mail relay. Each notice has a connection of its own.
pub module

import net
import notice { Addresses, Notice }
import settings
import smtp
import tasks
import tls { Tls }

// The first is for all that comes before the notice. The second is RFC 5321's for the reply to it:
// the relay has the notice by then, so giving up sooner would only cause more copies. Neither can
// extend the library's own limits, such as `Tls.connect`'s 25 seconds.
const handover_timeout = 5m
const acceptance_timeout = 10m

pub port Relay {
  // - `refused`: this notice wasn't taken, but another might be.
  // - `unconfirmed`: the relay may have all of the notice, and didn't say whether it took it.
  // - `unavailable`: the trouble came before anything that is this notice's own, so any other would
  //   meet it too.
  send(notice: Notice) within forever
    -> accepted | refused(LogLine) | unconfirmed(LogLine) | unavailable(LogLine)
}

// When TLS begins: after STARTTLS, which the relay then has to offer, from the start, or never.
pub type Security = starttls | implicit | off

pub data Login { user: Text, password: settings.Secret }

pub data SmtpRelay { peer: settings.Peer, security: Security, login: Login? = none }

pub SmtpRelay is Relay {
  fn send(self, notice: Notice) -> Relay.send {
    // The SMTP client is given the notice's text, whole and once, before it ends the mail.
    claim before smtp.Client.write_data(_, chunk, _) {
      chunk == notice.text.bytes and smtp.Client.write_data never called
    }

    claim before smtp.Client.end_data(_, _) { smtp.Client.write_data returned true }

    // A notice is accepted exactly when the client has read the relay's yes to it.
    claim (result is :accepted) == (smtp.Client.end_data called and smtp.Client.read returned :sent)

    // The relay is unavailable exactly when it was given none of the notice, and hasn't accepted
    // the sender of a subscriber's copy. So a notice isn't blamed for trouble that can't be its
    // own, and its own trouble doesn't stop others.
    claim (result is :unavailable(_))
      == (smtp.Client.write_data never called
        and not (notice.addresses.recipient is :subscriber(_)
          and smtp.Client.is_sender_accepted returned true))

    // The relay is asked to deliver it to its own address, and no other.
    claim before smtp.Client.new(_, _, to, _) { to == [notice.addresses.to] }

    var client = @new_client(notice.addresses)
      else return :unavailable("the sender's domain isn't a host name")
    var out = List<u8>()
    connection = @connect(edit client, edit out) catch Setback { reason, .. } {
      // The address comes next. The list's is on every notice, but a subscriber's only on theirs.
      is_own = notice.addresses.recipient is :subscriber(_) and client.is_sender_accepted()
      return if is_own { :refused(reason) } else { :unavailable(reason) }
    }

    hand_over(notice, connection, edit client, edit out) catch Setback { reason, is_refusal } {
      return if is_refusal { :refused(reason) } else { :unconfirmed(reason) }
    }

    :accepted
  }
}

// `is_refusal` is true if the relay itself said no.
type Setback { reason: LogLine, is_refusal: Bool = false }

fn SmtpRelay.new_client(self, addresses: Addresses) -> smtp.Client? {
  domain = try addresses.sender.as_str().cut_last('@').1
  options = smtp.Options {
    start_tls: if @security is :off { :never } else { :required },
    implicit_tls: @security is :implicit,
    sign_in: if @login is none { :never } else { :password },
    // A relay that breaks off at a pipelined address may never send its yes to the sender.
    disable_pipelining: addresses.recipient is :subscriber(_),
  }

  smtp.Client.new(domain, addresses.sender, [addresses.to], options)
}

// Returns a connection on which the relay is waiting for a notice.
fn SmtpRelay.connect(self, edit client: smtp.Client, edit out: List<u8>) -> net.Conn {
  connection = net.connect(@peer.host, @peer.port) catch e { fail Setback { reason: "{e}" } }
  tasks.limit_waits(handover_timeout, () => @ask_to_send(connection, edit client, edit out))
  connection
}

// Returns only if the relay has accepted the notice.
fn hand_over(notice: Notice, connection: net.Conn, edit client: smtp.Client, edit out: List<u8>) {
  if not client.write_data(notice.text, edit out) { panic("the client has asked for the body") }
  _ = client.end_data(edit out)
  step = tasks.limit_waits(acceptance_timeout, () => exchange(connection, edit client, edit out))
  if step is not :sent { fail setback(client, step) }

  // This is the QUIT. The notice is accepted whether or not that arrives.
  tasks.limit_waits(5s, () => connection.add(out)) catch _ {}
}

// Secures the connection, signs in and gives the addresses. Returns once the relay wants the
// notice.
fn SmtpRelay.ask_to_send(self, connection: net.Conn, edit client: smtp.Client, edit out: List<u8>) {
  claim if succeeds { smtp.Client.read never returned :sent }

  if @security is :implicit { @secure(connection) }

  var step = smtp.Step.need_input
  while step is not :send_body {
    invariant step is :sent or smtp.Client.read never returned :sent

    step = match step {
      :need_input => exchange(connection, edit client, edit out)
      :start_tls => {
        @secure(connection)
        client.confirm_tls(edit out)
      }
      :sign_in => {
        login = @login else panic("the client signs in only if there's a login")
        client.sign_in(login.user, login.password.expose(), edit out)
      }
      else => fail setback(client, step)
    }
  }
}

fn SmtpRelay.secure(self, connection: net.Conn) {
  outcome = Tls.connect(connection, @peer.host, [], none, none)
  match outcome {
    :secured => {}
    :refused(_) | :timed_out | :canceled | :malformed => {
      fail Setback { reason: "TLS failed: {tls.describe_connect(outcome)}" }
    }
  }
}

// Sends what is in `out` and answers the relay's replies, until the client needs something else.
fn exchange(connection: net.Conn, edit client: smtp.Client, edit out: List<u8>) -> smtp.Step {
  claim (succeeds and result is :sent) == smtp.Client.read returned :sent

  loop {
    received = {
      if not out.is_empty() { connection.add(out) }
      connection.next()
    } catch e {
      fail Setback { reason: "{e}" }
    }

    out.clear()
    bytes = received else fail Setback { reason: "the relay closed the connection" }
    step = client.read(bytes, edit out)
    if step is not :need_input { return step }
  }
}

fn setback(client: smtp.Client, step: smtp.Step) -> Setback {
  :failed(failure) = step else panic("the client takes no step that its options rule out")
  reason: LogLine = match failure {
    // The relay's words are left out here, since they may repeat the password.
    :refused if client.stage() is :sign_in => "the relay refused the login with {client.code}"
    :refused => "the relay answered {client.code} {client.last_reply_text}"
    :malformed => "the relay's answer wasn't SMTP: {client.last_reply_text}"
    :no_tls => "the relay doesn't offer STARTTLS"
    :no_auth_method => "the relay offers no way to sign in with a password"
    :no_eight_bit | :no_utf8 | :wrong_state => panic("notices are ASCII, and steps come in order")
  }

  Setback { reason, is_refusal: failure is :refused and client.code >= 400 }
}
