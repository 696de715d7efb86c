// The command line, and what each command prints.
import cli
import io
import relay { Login, Relay, Security, SmtpRelay }
import settings
import smtp
import subscribers { AddressKey, Audience, Recipient }
import system
import windows { Line, Revision, RevisionNumber, WindowId }
import outbox/queue {
  Obstacle, Outcome, Queue, State, is_asked, is_right_skipping, is_right_unskipping, keeps_history,
  only_sets, repeats_and_reorders_nothing,
}
import outbox/storage { Storage }
import ./mailer

// The claims of `run` and `mail_waiting` cover every notice, since nothing else sends one.
claim never uses Relay.send except [mailer.mail_waiting]
claim never uses mailer.mail_waiting except [mailer.run]
claim never uses mailer.run except [send]

// The claims of these five functions cover every change to a queue's file.
claim never uses storage.save except [
  mailer.enqueue,
  mailer.catch_up,
  mailer.mail_waiting,
  skip,
  unskip,
]

claim never uses mailer.enqueue except [mailer.run]
claim never uses mailer.catch_up except [mailer.run]
claim never uses Storage.save except [storage.save]

claim never uses files except [files.read, Storage.save, storage.Folder.init, storage.Folder.lock]

const exit_needs_attention: u8 = 1
const exit_outbox_unusable: u8 = 3

// Mails one notice for each revision of a maintenance window.
type Command =
  | init(Outbox)  // start an outbox: run this once, by hand
  | send(windows: cli.File, Send)  // queue the file's new revisions, and mail all that are waiting
  | status(Outbox)  // list every copy in the outbox, and what became of it
  | skip(window: WindowId, revision: RevisionNumber, Skip)  // give up copies that are stuck
  // put skipped copies back to waiting
  | unskip(window: WindowId, revision: RevisionNumber, Unskip)

data Send {
  outbox: cli.File,           // the folder that records what is queued and mailed
  relay: settings.Peer,       // the SMTP relay
  from: Address,              // the sender
  subscribers: cli.File?,     // the subscribers, and the services that each follows
  to: Address?,               // a mailing list, until the outbox has moved to --subscribers
  tls: Security = :starttls,  // how the connection to the relay is secured
  user: Line?,                // sign in as this user, with the password in $SMTP_PASSWORD
}
  where (to is none) != (subscribers is none), "give either --subscribers or --to",
    user is none or tls is not :off, "--user needs TLS, so that nobody can read the password"

data Outbox {
  outbox: cli.File,  // the folder that records what is queued and mailed
}

data Skip {
  outbox: cli.File,   // the folder that records what is queued and mailed
  address: Address?,  // give up only this subscriber's copy
}

data Unskip {
  outbox: cli.File,   // the folder that records what is queued and mailed
  address: Address?,  // put back only this subscriber's copy
}

type Address = Text where smtp.Address.parse(it) is not none, "must be one email address"

Command is cli.Cli
Outbox is cli.Cli { outbox as "--outbox DIR" }
Skip is cli.Cli { outbox as "--outbox DIR", address as "--address ADDRESS" }
Unskip is cli.Cli { outbox as "--outbox DIR", address as "--address ADDRESS" }

Send is cli.Cli {
  outbox as "--outbox DIR"
  relay as "--relay HOST:PORT"
  from as "--from ADDRESS"
  subscribers as "--subscribers FILE"
  to as "--to ADDRESS"
  tls as "--tls"
  user as "--user NAME"
}

fn main() -> u8 {
  command = cli.read<Command>("window-notices") catch e { return cli.report(e) }
  run(command) catch storage.Unusable { reason } {
    complain("the outbox can't be used: {reason}")
    exit_outbox_unusable
  }
}

fn run(command: Command) -> u8 {
  // Only `init` starts an outbox. Nothing is saved or mailed until one has been loaded.
  claim if command is not :init(_) { storage.Folder.init never called }
  claim before storage.save(_) { storage.load() returned _ }
  claim before Relay.send(_) { storage.load() returned _ }

  match command {
    :init(options) => init(storage.Folder { path: options.outbox.path() })
    :send(file, options) => send(file.path(), options)
    :status(options) => status(storage.Folder { path: options.outbox.path() })
    :skip(window, number, options) => {
      only = options.address.map(address => subscribers.key_of(parsed(address)))
      skip(storage.Folder { path: options.outbox.path() }, window, number, only)
    }
    :unskip(window, number, options) => {
      only = options.address.map(address => subscribers.key_of(parsed(address)))
      unskip(storage.Folder { path: options.outbox.path() }, window, number, only)
    }
  }
}

fn init(folder: storage.Folder) -> u8 {
  if not folder.init() {
    complain("{folder.path} is already an outbox")
    return exit_needs_attention
  }

  Console.print("created the outbox")
  0
}

fn send(windows_file: Path, options: Send) -> u8 {
  // The lock comes first. Only tests show that it is held to the end.
  claim before io.read(_, _) { storage.Folder.lock returned _ }
  claim before storage.load() { storage.Folder.lock returned _ }

  // The mailer runs once. It gets all that the windows file lists, or nothing if that can't be
  // used.
  claim mailer.run.calls.size <= 1
  claim after storage.Folder.lock(_) returned _ { audience_of failed _ or mailer.run called }
  claim before mailer.run(published, _, _, _) {
    if windows.parse returned _ {
      is_listed_in(windows_file, published)
    } else {
      published.is_empty()
    }
  }

  // It mails the audience that the options give, and doesn't run if they give none.
  claim before mailer.run(_, _, audience, _) {
    any audience_of(_) returned given { identical(given, audience) }
  }

  // No step is left out, unless the one before it has failed.
  claim if succeeds {
    relay_of failed _
      or audience_of failed _
      or mailer.run returned _
      or mailer.run failed mailer.WrongAudience { .. }
  }

  claim before mailer.run(_, _, _, _) { io.read(windows_file) failed _ or windows.parse called }

  smtp_relay = relay_of(options) catch e { return cli.report(e) }
  folder = storage.Folder { path: options.outbox.path() }
  _lock = folder.lock()

  // Both files are read under the lock, so that runs see their versions in order.
  audience = audience_of(options) catch e {
    complain("nothing was queued or mailed, since the subscribers file can't be used: {e}")
    return exit_needs_attention
  }

  // A mistake in this one doesn't hold up the notices that were queued earlier.
  var needs_attention = false
  published = windows.parse(io.read(windows_file)) catch e {
    complain("nothing new was queued, since the windows file can't be used: {e}")
    needs_attention = true
    Map<WindowId, List<Revision>>()
  }

  with Storage = folder, Relay = smtp_relay {
    mailer.run(published, parsed(options.from), audience, (window, number, recipient, event) => {
      name = name_of(window, number, recipient)
      if problem(event) is some(reason) {
        complain("{system.unquoted_line(name)} {reason}")
        needs_attention = true
      } else {
        Console.print("mailed {name}")
      }
    }) catch mailer.WrongAudience {
      complain("nothing was queued or mailed, since {why_refused(audience)}")
      needs_attention = true
    }
  }

  if needs_attention { exit_needs_attention } else { 0 }
}

fn audience_of(options: Send) -> Audience {
  if options.to is some(list) { return :list(parsed(list)) }
  file = options.subscribers else panic("the command line was checked")
  :subscribers(subscribers.parse(io.read(file.path())))
}

fn why_refused(audience: Audience) -> LogLine {
  match audience {
    :list(_) => "this outbox has moved from the list: use --subscribers"
    :subscribers(_) => "a notice to the list is still waiting: mail it with --to, or skip it"
  }
}

spec fn is_listed_in(windows_file: Path, published: Map<WindowId, List<Revision>>) -> Bool {
  any io.read(path, _) returned contents {
    path == windows_file and any windows.parse(file) returned listed {
      file == contents and identical(listed, published)
    }
  }
}

// This takes no lock, so that it answers while a run is waiting for the relay.
fn status(folder: storage.Folder) -> u8 {
  queues = with Storage = folder { storage.load() }
  for _, queue in queues {
    for entry in queue.entries {
      number = entry.revision.number
      if entry.list_state is some(state) {
        Console.print("{name_of(queue.window, number, :list)}: {state.name}")
      }

      copies = entry.copies else continue
      if copies.is_empty() {
        Console.print("{name_of(queue.window, number)}: no subscribers")
      }

      for key in copies.keys().sorted() {
        Console.print("{name_of(queue.window, number, :subscriber(key))}: {copies[key].name}")
      }
    }
  }

  0
}

fn skip(folder: storage.Folder, window: WindowId, number: RevisionNumber, only: AddressKey?) -> u8 {
  claim before storage.load() { storage.Folder.lock returned _ }

  // It only says that a copy is skipped, in words or by its exit code, once that is saved.
  claim before Console.print(_) { is_skip_saved(window, number) }
  claim if succeeds and result == 0 { is_skip_saved(window, number) }

  // It reports success only if no copy that was asked for is left to be mailed.
  claim if succeeds and result == 0 {
    every storage.save(now) returned _ {
      every recipient: Recipient { not is_asked(now, number, only, recipient, :waiting) }
    }
  }

  // It saves a queue that it has read, with just the asked-for copies given up that may be.
  claim before storage.save(now) {
    any storage.load() returned queues {
      queues.get(window) is some(was)
        and keeps_history(was, now)
        and any Queue.skip_copies(_, _, _) returned outcome {
          only_sets(was, now, number, outcome.changed, :skipped)
            and is_right_skipping(outcome, was, number, only)
        }
    }
  }

  _lock = folder.lock()
  with Storage = folder {
    var queue = copy storage.load().get(window) else Queue(window)
    outcome = queue.skip_copies(number, only)
    save_and_report(queue, number, only, outcome, :skip)
  }
}

fn unskip(
  folder: storage.Folder,
  window: WindowId,
  number: RevisionNumber,
  only: AddressKey?,
) -> u8 {
  claim before storage.load() { storage.Folder.lock returned _ }
  claim storage.load.calls.size <= 1 and storage.save.calls.size <= 1

  // It only says that a copy is put back, in words or by its exit code, once that is saved.
  claim before Console.print(_) { is_unskip_saved(window, number) }
  claim if succeeds and result == 0 { is_unskip_saved(window, number) }

  // It saves a queue that it has read, with just the asked-for copies put back that may be.
  claim before storage.save(now) {
    any storage.load() returned queues {
      queues.get(window) is some(was)
        and any Queue.unskip_copies(_, _, _, _) returned outcome {
          only_sets(was, now, number, outcome.changed, :waiting)
            and is_right_unskipping(outcome, was, number, only, has_any_moved(queues))
        }
    }
  }

  // Nobody will be mailed a copy that was accepted, or one after a later one that may have arrived.
  claim before storage.save(now) {
    any storage.load() returned queues {
      queues.get(window) is some(was) and repeats_and_reorders_nothing(was, now)
    }
  }

  _lock = folder.lock()
  with Storage = folder {
    queues = storage.load()
    has_moved = queues.any((_, queue) => queue.has_moved())
    var queue = copy queues.get(window) else Queue(window)
    outcome = queue.unskip_copies(number, only, has_moved)
    prove outcome.changed.is_empty() or are_in_state(queue, number, outcome.changed, :waiting)
    save_and_report(queue, number, only, outcome, :unskip)
  }
}

table Wording | changed: Str | refused: LogLine | not_found: LogLine {
  skip        | "skipped"    | "stays waiting"  | "isn't the next one waiting in its window"
  unskip      | "unskipped"  | "stays skipped"  | "has no skipped copy"
}

// Ends `skip` or `unskip`, and returns its exit code.
fn save_and_report(
  queue: Queue,
  number: RevisionNumber,
  only: AddressKey?,
  outcome: Outcome,
  wording: Wording,
) -> u8 {
  proved require outcome.changed.is_empty() or not queue.entries.is_empty()

  if outcome.changed.is_empty() and outcome.refused.is_empty() {
    name = name_of(queue.window, number, only.map(key => Recipient.subscriber(key)))
    complain("{system.unquoted_line(name)} {wording.not_found}")
    return exit_needs_attention
  }

  for (recipient, obstacle) in outcome.refused {
    name = name_of(queue.window, number, recipient)
    complain("{system.unquoted_line(name)} {wording.refused}, since {why_unchanged(obstacle)}")
  }

  if not outcome.changed.is_empty() { storage.save(queue) }
  for recipient in outcome.changed {
    Console.print("{wording.changed} {name_of(queue.window, number, recipient)}")
  }

  if outcome.refused.is_empty() { 0 } else { exit_needs_attention }
}

fn why_unchanged(obstacle: Obstacle) -> LogLine {
  match obstacle {
    :earlier_copy(earlier) => "revision {earlier} has to be mailed or skipped first"
    :later_copy(later, :accepted) => "it can't be mailed after revision {later}, which was accepted"
    :later_copy(later, state) =>
      "it can't be mailed after revision {later}, which is {state.name} but may have arrived"
    :moved => "this outbox has moved from the list"
  }
}

spec fn is_skip_saved(window: WindowId, number: RevisionNumber) -> Bool {
  any Queue.skip_copies(_, _, _) returned outcome {
    is_saved(window, number, outcome.changed, :skipped)
  }
}

spec fn is_unskip_saved(window: WindowId, number: RevisionNumber) -> Bool {
  any Queue.unskip_copies(_, _, _, _) returned outcome {
    is_saved(window, number, outcome.changed, :waiting)
  }
}

// There are such copies, and they have been saved in this state.
spec fn is_saved(window: WindowId, number: Int, recipients: [Recipient], state: State) -> Bool {
  not recipients.is_empty() and any storage.save(queue) returned _ {
    queue.window == window and are_in_state(queue, number, recipients, state)
  }
}

spec fn are_in_state(queue: Queue, number: Int, recipients: [Recipient], state: State) -> Bool {
  any entry in queue.entries {
    entry.revision.number == number
      and every recipient in recipients { entry.state_for(recipient) == state }
  }
}

spec fn has_any_moved(queues: storage.Queues) -> Bool {
  any _, queue in queues {
    any entry in queue.entries { entry.copies is not none }
  }
}

fn relay_of(options: Send) -> SmtpRelay {
  var login: Login? = none
  if options.user is some(user) {
    password = settings.secret("SMTP_PASSWORD")
      else fail cli.invalid("window-notices", "--user needs a password in SMTP_PASSWORD")
    login = Login { user, password }
  }

  SmtpRelay { peer: options.relay, security: options.tls, login }
}

fn parsed(address: Address) -> smtp.Address {
  smtp.Address.parse(address) else panic("the command line was checked")
}

fn name_of(window: WindowId, number: RevisionNumber, recipient: Recipient? = none) -> Text {
  name = "{window} revision {number}"
  if recipient is some(:subscriber(key)) { "{name} for {key}" } else { name }
}

// Returns what went wrong, as the end of a sentence about the revision or its copy.
fn problem(event: mailer.Event) -> LogLine? {
  match event {
    :mailed => none
    :queued_for_nobody => "goes to nobody, since no subscriber follows it"
    :reworded => "was edited after it was queued: give the change a new revision number"
    :overtaken(later) => "won't be mailed, since revision {later} was queued first"
    :refused(why) => "wasn't accepted, and stays queued: {why}"
    :unconfirmed(why) => "may have been mailed, and stays queued: {why}"
    :relay_unavailable(why) => "stays queued, like all that aren't mailed yet: {why}"
  }
}

fn complain(message: LogLine) { Log.line("window-notices: {message}") }
