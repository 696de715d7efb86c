import fake_net
import notice
import settings
import subscribers { Recipient }
import test_peers { Step, with_peers }
import tls
import windows { Revision }
import subscribers/samples as audiences { address }
import windows/samples { revision }

with fake_net, Tls = tls.Off {}

// The points at which a relay speaks.
table Turn | usual_reply: Str {
  greeting | "220 ready"
  hello    | "250 hello"
  sender   | "250 ok"
  to       | "250 ok"
  data     | "354 go on"
  body     | "250 queued"
}

type Misstep = says(Text) | hangs_up | resets | stalls

type Transcript { outcome: Relay.send, heard: List<Text> }

fn smtp_relay(security: Security) -> SmtpRelay {
  SmtpRelay { peer: settings.parse_peer("relay:25") else panic("a valid peer"), security }
}

fn reply(turn: Turn, fault: (Turn, Misstep)?, delays: [(Turn, Duration)]) -> List<Step> {
  if fault is not some((at, misstep)) or at != turn {
    delay = delays.first_where(((slow_turn, _)) => slow_turn == turn)?.1 else 1ms
    return [test_peers.send(delay.ms(), "{turn.usual_reply}\r\n")]
  }

  match misstep {
    :says(text) => [test_peers.send(1, "{text}\r\n")]
    :hangs_up => [Step { action: :close }]
    :resets => [Step { action: :reset }]
    :stalls => []
  }
}

fn notice_for(recipient: Recipient, note: Str = "") -> Notice {
  to = address(if recipient is :list { "announce@example.com" } else { "Ann@Example.com" })
  notice.write(
    Revision { ..revision("db", 1), note },
    notice.History {},
    Moment.epoch(),
    Addresses { sender: address("ops@example.com"), recipient, to },
  )
}

// Sends a notice to a relay that behaves well, but for one fault and any delays. One that
// `pipelines` answers a batch of commands together, so if it breaks off, none of them is answered.
fn send_with(
  fault: (Turn, Misstep)?,
  note: Str = "",
  security: Security = :off,
  delays: [(Turn, Duration)] = [],
  recipient: Recipient = :list,
  pipelines: Bool = false,
) -> Transcript {
  relay = smtp_relay(security)
  mail = notice_for(recipient, note)
  var turns = 0, heard = List<Text>()
  run = with_peers(
    1h,
    [test_peers.Server { port: 25 }],
    [],
    (event, received) => {
      var steps = List<Step>()
      loop {
        if turns > 0 {
          end = if Turn.all.get(turns) == :body { "\r\n.\r\n" } else { "\r\n" }
          said = test_peers.read_until(edit received, end) else break
          heard.push(said.utf8_lossy())

          // After a refused EHLO, the client says hello in the older way.
          if said.starts_with("HELO") { turns -= 1 }
        }

        turn = Turn.all.get(turns) else break
        turns += 1
        if pipelines and turn is :hello and fault?.0 != :hello {
          steps.push(test_peers.send(0, "250-hello\r\n250-PIPELINING\r\n"))
        }

        if fault is some((at, :hangs_up | :resets | :stalls)) and at == turn {
          return reply(turn, fault, delays)
        }

        steps += reply(turn, fault, delays)
      }

      steps
    },
    () => with Relay = relay { Relay.send(mail) },
  )

  Transcript { outcome: run.result else panic("the conversation ends by itself"), heard }
}

test "a notice is handed over whole" {
  sent = send_with(none, note: "Before\n.\nAfter")
  expect sent.outcome is :accepted
  [hello, sender, to, data, body, quit] = sent.heard else panic("{sent.heard}")
  expect [hello, sender, to, data, quit] == [
    "EHLO example.com",
    "MAIL FROM:<ops@example.com>",
    "RCPT TO:<announce@example.com>",
    "DATA",
    "QUIT",
  ]
  expect body.ends_with("Before\r\n..\r\nAfter")
}

test "any trouble before a list notice's text means that the relay is unavailable" {
  turn: Turn = each(:greeting, :hello, :sender, :to, :data)
  misstep: Misstep = each(:says("421 busy"), :says("what?"), :hangs_up, :resets, :stalls)
  expect send_with((turn, misstep)).outcome is :unavailable(_)
}

const ann = Recipient.subscriber("ann@example.com")

test "a subscriber's copy goes to their address alone, as it is spelled" {
  sent = send_with(none, recipient: ann)
  expect sent.outcome is :accepted
  expect sent.heard.filter(said => said.starts_with("RCPT")) == ["RCPT TO:<Ann@Example.com>"]
  expect sent.heard.any(said => said.contains("\r\nTo: Ann@Example.com\r\n"))
}

test "a refusal of a subscriber's address is a refusal of their copy, unlike one of the list's" {
  code = each(450, 452, 550, 552, 554)
  outcome = send_with((:to, :says("{code} who")), recipient: ann).outcome
  expect outcome is :refused(reason) and "{reason}" == "the relay answered {code} who"
  expect send_with((:to, :says("{code} who"))).outcome is :unavailable(_)
}

// Every way to refuse a command, to answer it with nonsense, or not to answer it.
fn missteps() -> List<Misstep> {
  List.filled_by(200, at => Misstep.says("{400 + at} so"))
    + [:says("100 so"), :says("300 so"), :says("what?"), :says("250-and")]
    + [:hangs_up, :resets, :stalls]
}

test "no trouble with a subscriber's copy ends the run once the relay has accepted the sender" {
  turn: Turn = each(:to, :data, :body)
  pipelines = each(false, true)
  for misstep in missteps() {
    outcome = send_with((turn, misstep), recipient: ann, pipelines: pipelines).outcome
    expect outcome is :refused(_) or (turn is :body and outcome is :unconfirmed(_))
  }
}

test "trouble before the relay has accepted the sender means that it is unavailable" {
  turn: Turn = each(:greeting, :hello, :sender)
  misstep: Misstep =
    each(:says("421 busy"), :says("550 no"), :says("what?"), :hangs_up, :resets, :stalls)
  outcome = send_with((turn, misstep), recipient: ann, pipelines: each(false, true)).outcome
  expect outcome is :unavailable(_)
}

test "a relay that refuses DATA has seen no notice, so it is unavailable to the list" {
  code = each(451, 554)
  outcome = send_with((:data, :says("{code} not now"))).outcome
  expect outcome is :unavailable(reason) and "{reason}" == "the relay answered {code} \"not now\""
}

test "a refusal of the notice has the relay's words" {
  code = each(451, 554)
  outcome = send_with((:body, :says("{code} not that"))).outcome
  expect outcome is :refused(reason) and "{reason}" == "the relay answered {code} \"not that\""
}

test "a notice is unconfirmed if its last line gets no clear answer" {
  misstep: Misstep =
    each(:says("what?"), :says("299 hm"), :says("250-and"), :hangs_up, :resets, :stalls)
  expect send_with((:body, misstep)).outcome is :unconfirmed(_)
}

test "the relay has five minutes in all to ask for a notice" {
  turn: Turn = each(:hello, :sender, :to, :data)
  expect send_with(none, delays: [(:greeting, 4m), (turn, 59s)]).outcome is :accepted

  late = send_with(none, delays: [(:greeting, 4m), (turn, 61s)])
  expect late.outcome is :unavailable(_)
  expect not late.heard.any(said => said.contains("Message-ID"))
}

// Returns why and after how many seconds a relay that agrees to STARTTLS is found unavailable.
fn give_up_on(server: test_peers.Server, security: Security) -> (Text, Int) {
  relay = smtp_relay(security)
  mail = notice_for(ann)
  run = with_peers(
    1h,
    [server],
    [],
    (event, received) => {
      if security is :implicit { return [] }
      if event.kind is :opened { return [test_peers.send(1, "220 ready\r\n")] }
      said = test_peers.read_line(edit received) else return []
      words = if said.starts_with("EHLO") { "250-hello\r\n250 STARTTLS" } else { "220 go on" }
      [test_peers.send(1, "{words}\r\n")]
    },
    () => {
      start = Clock.monotonic()
      outcome = with Relay = relay { Relay.send(mail) }
      :unavailable(reason) = outcome else panic("the relay never gets as far as the sender")
      ("{reason}", (Clock.monotonic() - start).seconds())
    },
  )

  run.result else panic("the conversation ends by itself")
}

// The library sets these two limits, and README.md gives them.
test "the relay has 25 seconds for the TLS handshake"
    with Tls = fake_net.FakeTls { hangs_per_1000: 1000 } {
  expect give_up_on(test_peers.Server { port: 25 }, each(:implicit, :starttls))
    == ("TLS failed: the TLS handshake timed out", 25)
}

test "the relay has 10 seconds to take the connection" {
  expect give_up_on(test_peers.Server { port: 25, dials: [:silent] }, :off).1 == 10
}

test "the relay has ten more minutes to confirm it, however long it took to ask" {
  asking = (Turn.data, each(1ms, 5m - 1s))
  expect send_with(none, delays: [asking, (:body, 10m - 1s)]).outcome is :accepted
  expect send_with(none, delays: [asking, (:body, 10m + 1s)]).outcome is :unconfirmed(_)
}

test "only a yes to the last line counts as acceptance" {
  code = each(200..600)
  expect (send_with((:body, :says("{code} so"))).outcome is :accepted) == (250 <= code <= 252)
}

test "a relay that answers out of turn gets no notice" {
  sent = send_with((each(Turn.greeting, Turn.data), :says("250 ok\r\n250 ok\r\n250 queued")))
  expect sent.outcome is :unavailable(_)
  expect not sent.heard.any(said => said.contains("Message-ID"))
}

test "a relay that doesn't offer STARTTLS is told nothing" {
  sent = send_with(none, security: :starttls)
  expect sent.outcome is :unavailable(reason) and "{reason}" == "the relay doesn't offer STARTTLS"
  expect not sent.heard.any(said => said.starts_with("MAIL"))
}
