// What the end-to-end tests share. They run inside `with_tool`, which is in src/main.tests.
import codec
import json
import server/scenarios {
  CommandResult, Checkpoint, HostProcess, OutgoingCall, mail_relay_address, main_host, run_command,
  set_peer, start_command, wait, write_file,
}
import windows { Line, Revision, RevisionNumber }
import windows/samples { revision }

// ## The two files

// The addresses are spelled as they are mailed.
pub const announce = "announce@example.com"
pub const ann = "ann@example.com"
pub const bob = "Bob@Example.com"

pub const ann_and_bob = `[{"address": "Bob@Example.com"}, {"address": "ann@example.com"}]`

pub fn subscribe(file: Str) { write_file("subscribers.json", file) }

pub fn publish(revisions: List<Revision>) { write_file("windows.json", json.encode(revisions)) }

pub fn publish_three() {
  publish([revision("db", 1), revision("db", 2), revision("dns", 1)])
}

pub fn about(window: Line, number: RevisionNumber, service: Line) -> Revision {
  Revision { ..revision(window, number), services: [service] }
}

// ## Commands

pub table Mailing | option: Str {
  list            | "--to announce@example.com"
  subscribers     | "--subscribers subscribers.json"
}

// Returns whom it mails, if the subscribers are Ann and Bob.
pub fn Mailing.addresses(self) -> List<Text> {
  if self is :list { [announce] } else { [ann, bob] }
}

// Returns a `send` that has the windows file, the relay and these options.
pub fn send_with(options: Str) -> Text {
  "send windows.json --relay {mail_relay_address("smtp")} {options}"
}

pub fn send_command(mailing: Mailing, outbox: Str = "outbox") -> Text {
  send_with("--outbox {outbox} --from ops@example.com {mailing.option}")
}

pub fn run_send(mailing: Mailing) -> CommandResult { run_command(send_command(mailing)) }

pub fn run_skip(arguments: Str) -> CommandResult { run_command("skip {arguments} --outbox outbox") }

pub fn run_unskip(arguments: Str) -> CommandResult {
  run_command("unskip {arguments} --outbox outbox")
}

// Starts a run that holds the outbox's lock while the relay takes a minute over each list notice.
pub fn start_slow_send() -> HostProcess {
  set_peer("smtp", :slow(1m))
  sender = start_command(send_command(:list))
  wait(5s)
  sender
}

// ## What was printed, saved and mailed

pub const created = CommandResult { stdout: "created the outbox\n" }

pub fn complaint(message: Str) -> Text { "window-notices: {message}\n" }

// Returns what the program calls this address's copy of a revision such as "db revision 1".
pub fn copy_name(name: Str, address: Str) -> Text {
  if address == announce { name } else { "{name} for {address.lower_ascii()}" }
}

pub fn stays_waiting(name: Str, earlier: RevisionNumber) -> Text {
  complaint("{name} stays waiting, since revision {earlier} has to be mailed or skipped first")
}

pub fn status_lines() -> List<Text> {
  run_command("status --outbox outbox").stdout.lines().map(line => "{line}")
}

pub fn disk_contents() -> (Map<Text, List<u8>>, Map<Text, Bool>) {
  main_host().edit_disk(disk => (disk.files, disk.folders))
}

pub const db_1 = "<1.6462@window-notices.invalid>"
pub const db_2 = "<2.6462@window-notices.invalid>"
pub const dns_1 = "<1.646e73@window-notices.invalid>"
pub const dns_2 = "<2.646e73@window-notices.invalid>"

// Returns every mail that the relay has passed on to this address, in order.
pub fn inbox(address: Str) -> List<OutgoingCall> { Checkpoint {}.outgoing_calls("MAIL {address} ") }

pub fn mailed_ids(address: Str) -> List<Text> {
  inbox(address).map(mail => mail.header("message-id"))
}

// ## Outboxes to start from

// Leaves the three revisions waiting for the list, or for Ann and for Bob.
pub fn queue_three(mailing: Mailing) {
  subscribe(ann_and_bob)
  publish_three()
  set_peer("smtp", :down)
  result = run_send(mailing)
  first = copy_name("db revision 1", mailing.addresses()[0])
  expect result.exit_code == 1 and result.stderr.lines().size == 1
  expect result.stderr.starts_with("window-notices: {first} stays queued")
  set_peer("smtp", :ok)
}

// Writes a queue as earlier releases did. Its revisions are numbered from 1, and have these fields.
pub fn write_queue(window: Str, fields: [Str]) {
  write_numbered_queue(window, List.filled_by(fields.size, at => (at + 1, "{fields[at]}")))
}

fn write_numbered_queue(window: Str, fields: [(Int, Text)]) {
  entries = fields.map(((number, field)) => {
    `{"revision":{"window":"`
      + window
      + `","revision":`
      + "{number}"
      + `,"title":"Upgrade",`
      + `"start":"2027-03-06T22:00:00.000Z","end":"2027-03-07T02:00:00.000Z","services":["api"],`
      + `"note":""},"queued_at":"2027-01-07T14:03:40.711887Z",`
      + field
      + "}"
  })

  write_file(
    "outbox/{codec.hex(window)}.queue",
    `{"window":"` + window + `","entries":[` + entries.join(",") + "]}",
  )
}

// Returns a queue entry's field for copies such as "ann:waiting".
fn copies_field(copies: Str) -> Text {
  pairs = copies.words().map(one => `"` + one.replace(":", `@example.com":"`) + `"`)
  `"copies":{` + pairs.join(",") + "}"
}

pub const five_subscribers =
  `[{"address": "ann@example.com", "services": ["api"]}, {"address": "bob@example.com"},`
    + `{"address": "Cy@Example.com", "services": []},`
    + `{"address": "di@example.com", "services": ["api"]}, {"address": "fay@example.com"}]`

// Writes an outbox in which only Bob is up to date, and runs `send` on it while the relay is down.
pub fn send_after_absences() {
  to_bob = copies_field("bob:accepted")
  write_queue("db", [
    copies_field("ann:waiting bob:accepted cy:accepted di:skipped ed:accepted"),
    to_bob,
    to_bob,
  ])

  write_queue("dns", [`"state":"accepted"`, to_bob])
  write_queue("web", [copies_field("bob:accepted cy:accepted"), to_bob])
  publish([about("web", 3, "web")])
  subscribe(five_subscribers)
  set_peer("smtp", :down)
  result = run_send(:subscribers)
  expect result.exit_code == 1 and result.stdout == "" and result.stderr.contains("queued")
}

// Writes an outbox with db's revisions 1 and 3, in which Ann's acceptances are beside the queue.
pub fn write_queue_and_recent() {
  write_numbered_queue("db", [
    (1, copies_field("ann:waiting bob:skipped cy:skipped")),
    (3, copies_field("ann:waiting bob:waiting")),
  ])

  write_file(
    "outbox/6462.queue.recent",
    `{"accepted":[{"number":1,"address":"ann@example.com"},`
      + `{"number":3,"address":"ann@example.com"}]}`,
  )
}
