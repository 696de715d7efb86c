import notice { Notice }
import tasks
import outbox/queue { Entry, State }
import outbox/storage { Storage }
import subscribers/samples as audiences { address, people, the_list }
import windows/samples { revision }

shared type FakeStorage { queues: storage.Queues = Map() }

FakeStorage is Storage {
  fn load(self) -> Storage.load { :loaded(@queues) }

  fn save(edit self, queue: Queue, _only_change: Acceptance?) -> Storage.save {
    @queues[queue.window] = queue
    :saved
  }
}

type WillingRelay {}

WillingRelay is Relay {
  fn send(self, _notice: Notice) -> Relay.send { :accepted }
}

with Storage = FakeStorage {}, Relay = WillingRelay {}

// Runs the mailer with these revisions in the windows file, and returns what it reported.
fn run_with(revisions: [Revision], audience: Audience = the_list()) -> List<Text> {
  var published = Map<WindowId, List<Revision>>(), events = List<Text>()
  for one in revisions { published.get_or_insert(one.window, []).push(one) }
  run(published, address("ops@example.com"), audience, (window, number, recipient, event) => {
    events.push("{window} {number}{short_name(recipient else :list)} {kind(event)}")
  })

  events
}

fn short_name(recipient: Recipient) -> Text {
  if recipient is :subscriber(key) { " {key.trim_suffix("@example.com")}" } else { "" }
}

fn kind(event: Event) -> Str {
  match event {
    :mailed => "mailed"
    :queued_for_nobody => "nobody"
    :reworded => "reworded"
    :overtaken(_) => "overtaken"
    :refused(_) => "refused"
    :unconfirmed(_) => "unconfirmed"
    :relay_unavailable(_) => "unavailable"
  }
}

fn three_revisions() -> List<Revision> {
  [revision("db", 1), revision("db", 2), revision("dns", 1)]
}

fn sent() -> List<Text> {
  Relay.send.calls.map(call => {
    mail = call.args.notice
    "{mail.window} {mail.number}{short_name(mail.addresses.recipient)}"
  })
}

fn is_in(queue: Queue, mail: Notice, state: State) -> Bool {
  queue.window == mail.window
    and queue.entries.any(
      entry => entry.revision.number == mail.number
        and entry.state_for(mail.addresses.recipient) == state
    )
}

fn accepted_for(entry: Entry) -> List<Recipient> {
  copies = entry.copies else return if entry.list_state == :accepted { [:list] } else { [] }
  copies.filter((_, state) => state is :accepted).keys().map(key => Recipient.subscriber(key))
}

fn expect_saves_and_sends_in_order() {
  // An entry is saved before it is sent.
  expect before Relay.send(mail) {
    any Storage.save(queue) returned outcome { outcome is :saved and is_in(queue, mail, :waiting) }
  }

  // It is marked only after the relay has accepted it.
  expect before Storage.save(queue) {
    every entry in queue.entries {
      every recipient in accepted_for(entry) {
        any Relay.send(mail) returned outcome {
          outcome is :accepted
            and mail.window == queue.window
            and mail.number == entry.revision.number
            and mail.addresses.recipient == recipient
        }
      }
    }
  }

  // Once it is marked, it isn't sent again.
  expect before Relay.send(mail) {
    every Storage.save(queue) returned outcome {
      outcome is not :saved or not is_in(queue, mail, :accepted)
    }
  }

  // Nor is it sent after a later revision, even one that the relay may not have taken.
  expect before Relay.send(mail) {
    every Relay.send(earlier) returned _ {
      earlier.window != mail.window
        or earlier.addresses.recipient != mail.addresses.recipient
        or earlier.number <= mail.number
    }
  }
}

test "each revision is mailed once" {
  expect run_with(three_revisions()) == ["db 1 mailed", "db 2 mailed", "dns 1 mailed"]
  saves = Storage.save.calls.size
  expect run_with(three_revisions()) == []
  expect Storage.save.calls.size == saves
  expect run_with([revision("db", 3)]) == ["db 3 mailed"]
  expect sent() == ["db 1", "db 2", "dns 1", "db 3"]
  expect_saves_and_sends_in_order()
}

test "a notice that isn't accepted holds up only its window, and is sent again unchanged" {
  outcome: Relay.send = each(:refused("no"), :unconfirmed("hm"), :timed_out, :canceled, :malformed)
  Relay.send.answer_next(outcome)
  reported = if outcome is :refused(_) { "db 1 refused" } else { "db 1 unconfirmed" }
  expect run_with(three_revisions()) == [reported, "dns 1 mailed"]
  expect sent() == ["db 1", "dns 1"]

  _ = tasks.sleep(1h)
  expect run_with([]) == ["db 1 mailed", "db 2 mailed"]
  expect Relay.send.calls[2].args.notice.text == Relay.send.calls[0].args.notice.text
  expect_saves_and_sends_in_order()
}

test "an unavailable relay is tried once, and everything stays queued" {
  Relay.send.answer_next(:unavailable("down"))
  expect run_with(three_revisions()) == ["db 1 unavailable"]
  expect run_with([]) == ["db 1 mailed", "db 2 mailed", "dns 1 mailed"]
}

test "nothing is saved or sent if the outbox can't be read" {
  Storage.load.answer_next(each(:failed("denied"), :timed_out, :canceled, :malformed))
  expect run_with(three_revisions()) fails storage.Unusable { .. }
  expect Storage.save never called and Relay.send never called
}

test "nothing is sent if it can't be queued" {
  Storage.save.answer_next(each(:failed("full"), :timed_out))
  expect run_with(three_revisions()) fails storage.Unusable { .. }
  expect Relay.send never called
}

test "nothing more is sent if an acceptance can't be recorded" {
  // These answer the saves that queue the revisions, precede the first send and record it.
  Storage.save.answer_next(:saved)
  Storage.save.answer_next(:saved)
  Storage.save.answer_next(:failed("full"))
  expect run_with([revision("db", 1), revision("db", 2)]) fails storage.Unusable { .. }
  expect sent() == ["db 1"]
}

test "a reworded or late revision is reported, and holds nothing up" {
  _ = run_with([revision("db", 1), revision("db", 3)])
  reworded = Revision { ..revision("db", 1), title: "Oops" }
  expect run_with([reworded, revision("db", 2), revision("db", 4)])
    == ["db 1 reworded", "db 2 overtaken", "db 4 mailed"]
}

test "a copy that isn't accepted holds up only that address's later copies of that window" {
  audience = people(["bob", "ann"])
  outcome: Relay.send = each(:refused("no"), :unconfirmed("hm"), :timed_out, :canceled, :malformed)
  Relay.send.answer_next(outcome)
  expect run_with(three_revisions(), audience) == [
    if outcome is :refused(_) { "db 1 ann refused" } else { "db 1 ann unconfirmed" },
    "db 1 bob mailed",
    "db 2 bob mailed",
    "dns 1 ann mailed",
    "dns 1 bob mailed",
  ]

  _ = tasks.sleep(1h)
  expect run_with([], audience) == ["db 1 ann mailed", "db 2 ann mailed"]
  expect Relay.send.calls[5].args.notice.text == Relay.send.calls[0].args.notice.text
  expect_saves_and_sends_in_order()
}

test "the copies of someone who has left wait in silence, and go when they return" {
  Relay.send.answer_next(:unavailable("down"))
  expect run_with([revision("db", 1)], people(["ann", "bob"])) == ["db 1 ann unavailable"]
  expect run_with([revision("db", 2)], people(["bob"])) == ["db 1 bob mailed", "db 2 bob mailed"]

  saves = Storage.save.calls.size
  expect run_with([], people(["bob"])) == [] and Storage.save.calls.size == saves
  expect run_with([revision("db", 3)], people(["ANN:"])) == ["db 1 ann mailed", "db 3 ann mailed"]
  expect_saves_and_sends_in_order()
}

test "a revision for nobody is reported once, and isn't mailed to someone who joins later" {
  expect run_with([revision("db", 1)], people(["ann:dns"])) == ["db 1 nobody"]
  expect run_with([revision("db", 1)], people(["ann"])) == []
}

test "one window that has moved, or can't, refuses the whole run" {
  has_moved = each(false, true)
  Relay.send.answer_next(:refused("no"))
  _ = run_with([revision("web", 1)], if has_moved { people([]) } else { the_list() })

  calls = (Storage.save.calls.size, Relay.send.calls.size)
  expect run_with(
    three_revisions(),
    if has_moved { the_list() } else { people(["ann"]) },
  ) fails WrongAudience {}
  expect (Storage.save.calls.size, Relay.send.calls.size) == calls
}

fn skip_saved(window: WindowId, number: RevisionNumber) {
  var queue = copy queue_of(storage.load(), window)
  expect queue.skip_copies(number, none).changed == [:list]
  storage.save(queue)
}

test "whichever are skipped, a notice compares only with an accepted one just before it" (
  skips: List<Bool>,
) {
  set_time_limit(120s)

  // The numbers have gaps, and the last revision is never skipped.
  published = List.filled_by(skips.size + 1, at => Revision {
    ..revision("db", 2 * at),
    title: "Take {at}",
    note: "Sorry.",
  })

  for at, is_skipped in skips {
    Relay.send.answer_next(if is_skipped { :unconfirmed("hm") } else { :accepted })
    if is_skipped {
      _ = run_with(published)
      skip_saved("db", 2 * at)
    }
  }

  _ = run_with(published)
  expect Relay.send.calls.size == published.size
  for at, call in Relay.send.calls {
    history = if at == 0 {
      ""
    } else if skips[at - 1] {
      "\nThis replaces all earlier notices about this window.\n"
    } else {
      "\nSince revision {2 * (at - 1)}:\n- The title was: Take {at - 1}\n"
    }

    text = call.args.notice.text.replace("\r\n", "\n")
    expect text.ends_with("Services: api, billing\n{history}\nSorry.\n")

    parent = skips[..at].find_last_where(is_skipped => not is_skipped)
    expect text.lines().first_where(line => line.starts_with("In-Reply-To:"))
      == parent.map(accepted => "In-Reply-To: <{2 * accepted}.6462@window-notices.invalid>")
  }
}

type Answer = accepts | refuses | loses_reply | is_down
type Round { revisions: List<(Bool, u8)>, answers: List<Answer>, has_full_disk: Bool }

fn outcome_of(answer: Answer) -> Relay.send {
  match answer {
    :accepts => :accepted
    :refuses => :refused("no")
    :loses_reply => :unconfirmed("hm")
    :is_down => :unavailable("down")
  }
}

test "whatever is published and answered, the rules hold and the outbox drains" (
  rounds: List<Round>,
) {
  for round in rounds {
    for answer in round.answers { Relay.send.answer_next(outcome_of(answer)) }
    if round.has_full_disk { Storage.save.answer_next(:failed("full")) }
    published = round.revisions.map(
      ((is_db, number)) => revision(if is_db { "db" } else { "dns" }, number % 8)
    )
    _ = run_with(published.sorted_by(one => one.number)) catch storage.Unusable { .. } { [] }
  }

  // Each further run uses up at least one of the faults that are left.
  for _ in 0..=rounds.sum(round => round.answers.size + 1) {
    _ = run_with([]) catch storage.Unusable { .. } { [] }
  }

  expect storage.load().values().all(queue => queue.next(:list) is none)
  expect_saves_and_sends_in_order()
}

// ## A slow model of mailing one window to subscribers, from the owner's words

type Person = ann | bob | cy
type Service = api | dns
type Interest = absent | everything | only(List<Service>)

type Day {
  interests: [Interest; 3],
  revisions: List<List<Service>> where it.size <= 3,
  answers: List<Answer>,
  skip: (u8, Person?)?,
  unskip: (u8, Person?)?,
}

type Days = List<Day> where it.size <= 8

// Its revisions are numbered from 0 to `size` - 1. A list notice is kept as a copy for everyone.
type Model {
  size: Size = 0,
  list_notices: Size = 0,
  copies: Map<(Int, Person), State> = Map(),
  mails: List<Text> = [],
}

fn Model.is_earliest_waiting(self, number: Int, person: Person) -> Bool {
  @copies.get((number, person)) == :waiting
    and every earlier in 0..number { @copies.get((earlier, person)) != :waiting }
}

fn Model.has_earlier(self, number: Int, person: Person) -> Bool {
  any earlier in 0..number { @copies.has((earlier, person)) }
}

fn Model.has_later(self, number: Int, person: Person) -> Bool {
  any later in number + 1..@size { @copies.has((later, person)) }
}

fn Model.queue(edit self, services: [Service], interests: [Interest]) {
  for person in Person.all {
    is_due = match interests[Int(person)] {
      :absent => false
      :everything => true
      :only(followed) => followed.any(one => services.has(one)) or @has_earlier(@size, person)
    }

    if is_due { @copies[(@size, person)] = :waiting }
  }

  @size += 1
}

fn Model.queue_latest_for_returners(edit self, interests: [Interest]) {
  for person in Person.all {
    has_own = any number in @list_notices..@size { @copies.has((number, person)) }
    if interests[Int(person)] is not :absent and has_own and not @copies.has((@size - 1, person)) {
      @copies[(@size - 1, person)] = :waiting
    }
  }
}

// Returns how many of the answers it used. The relay accepts every mail after those.
fn Model.mail(edit self, interests: [Interest], answers: [Answer]) -> Size {
  var used: Size = 0
  for number in 0..@size {
    for person in Person.all {
      if interests[Int(person)] is :absent or not @is_earliest_waiting(number, person) { continue }

      var parent: Int? = none
      for earlier in 0..number {
        if @copies.get((earlier, person)) == :accepted { parent = earlier }
      }

      wording = if not @has_earlier(number, person) {
        "first"
      } else if parent == number - 1 {
        "changes"
      } else {
        "replaces"
      }

      @mails.push("{number} to {person.name}@example.com under {parent else -1}: {wording}")
      answer = answers.get(used) else :accepts
      used += 1
      if answer is :is_down { return used }
      if answer is :accepts { @copies[(number, person)] = :accepted }
    }
  }

  used
}

// Describes a mail as the model does, from nothing but its text.
fn describe(text: Str) -> Text {
  number = header(text, "Message-ID: <")?.cut('.').0 else "none"
  parent = header(text, "In-Reply-To: <")?.cut('.').0 else "-1"
  wording = match (text.contains("Since revision {parent}:"), text.contains("This replaces all")) {
    (false, false) => "first"
    (true, false) => "changes"
    (false, true) => "replaces"
    (true, true) => "both"
  }

  "{number} to {header(text, "To: ") else "none"} under {parent}: {wording}"
}

fn header(text: Str, start: Str) -> Str? { (try text.cut_text("\r\n{start}").1).cut('\r').0 }

fn audience_with(interests: [Interest]) -> Audience {
  var entries = List<Text>()
  for person in reverse Person.all {
    match interests[Int(person)] {
      :absent => {}
      :everything => entries.push(person.name)
      :only(followed) => entries.push("{person.name}:{followed.map(one => one.name).join(",")}")
    }
  }

  people(entries.map(entry => entry[..]))
}

fn key(person: Person) -> subscribers.AddressKey { "{person.name}@example.com" }

fn recipients_of(persons: [Person]) -> List<Recipient> {
  persons.map(person => Recipient.subscriber(key(person)))
}

fn skip_in_both(edit model: Model, number: RevisionNumber, only: Person?) {
  skipped = Person.all.filter(
    person => (only else person) == person and model.is_earliest_waiting(number, person)
  )
  for person in skipped { model.copies[(number, person)] = :skipped }
  left = Person.all.filter(
    person => (only else person) == person and model.copies.get((number, person)) == :waiting
  )

  var queue = copy queue_of(storage.load(), "db")
  outcome = queue.skip_copies(number, only.map(key))
  expect outcome.changed == recipients_of(skipped)
  expect outcome.refused.map(((recipient, _)) => recipient) == recipients_of(left)
  if not skipped.is_empty() { storage.save(queue) }
}

fn unskip_in_both(edit model: Model, number: RevisionNumber, only: Person?) {
  asked = Person.all.filter(
    person => (only else person) == person and model.copies.get((number, person)) == :skipped
  )
  refused = asked.filter(person => model.has_later(number, person))
  put_back = asked.filter(person => not refused.has(person))
  for person in put_back { model.copies[(number, person)] = :waiting }

  var queue = copy queue_of(storage.load(), "db")
  outcome = queue.unskip_copies(number, only.map(key), true)
  expect outcome.changed == recipients_of(put_back)
  expect outcome.refused.map(((recipient, _)) => recipient) == recipients_of(refused)
  if not put_back.is_empty() { storage.save(queue) }
}

// Whoever is in the file and has a copy of their own is done with the latest revision.
fn expect_nobody_outdated(interests: [Interest]) {
  queue = queue_of(storage.load(), "db")
  for recipient in recipients_of(
    Person.all.filter(person => interests[Int(person)] is not :absent)
  ) {
    states = queue.entries.map(entry => entry.state_for(recipient))
    if states.any(state => state is not none) {
      expect states[states.size - 1] is some(:accepted | :skipped)
    }
  }
}

test "whoever comes and goes, and whatever is answered or skipped, the mails match the model" (
  list_notice: Bool?,
  days: Days,
) {
  set_time_limit(120s)

  var model = Model {}
  if list_notice is some(is_accepted) {
    Relay.send.answer_next(if is_accepted { :accepted } else { :refused("no") })
    _ = run_with([revision("db", 0)])
    if not is_accepted { skip_saved("db", 0) }
    model.size = 1
    model.list_notices = 1
    for person in Person.all {
      model.copies[(0, person)] = if is_accepted { :accepted } else { :skipped }
    }
  }

  for day in days {
    var published = List<Revision>()
    for services in day.revisions {
      published.push(Revision {
        ..revision("db", model.size),
        services: services.map(one => one.name),
      })

      model.queue(services, day.interests)
    }

    model.queue_latest_for_returners(day.interests)
    for at in 0..model.mail(day.interests, day.answers) {
      Relay.send.answer_next(outcome_of(day.answers.get(at) else :accepts))
    }

    events = run_with(published, audience_with(day.interests))
    if events.all(event => event.ends_with("mailed")) { expect_nobody_outdated(day.interests) }

    if day.skip is some((drawn, only)) {
      skip_in_both(edit model, Int(drawn) % (model.size + 1), only)
    }

    if day.unskip is some((drawn, only)) {
      number = Int(drawn) % (model.size + 1)
      if list_notice is none or number > 0 {
        unskip_in_both(edit model, number, only)
      } else {
        // The model has the list notice as everyone's copy, but it's nobody's to put back.
        var queue = copy queue_of(storage.load(), "db")
        expect queue.unskip_copies(0, only.map(key), true).changed.is_empty()
      }
    }
  }

  copies = Relay.send.calls.filter(call => call.args.notice.addresses.recipient is not :list)
  expect copies.map(call => describe(call.args.notice.text)) == model.mails
  expect_saves_and_sends_in_order()
}
