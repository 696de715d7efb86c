import json
import subscribers/samples as audiences { people, the_list }
import windows/samples { revision }

const now = Moment.epoch()

fn queue_of(numbers: [RevisionNumber]) -> Queue {
  var queue = Queue("db")
  for number in numbers {
    expect queue.add(revision("db", number), the_list(), now) == :queued
  }

  queue
}

// Asks for this recipient's copy to be skipped, and returns whether it was.
fn Queue.skip_one(edit self, number: RevisionNumber, recipient: Recipient) -> Bool {
  only: AddressKey? = if recipient is :subscriber(key) { key } else { none }
  @skip_copies(number, only).changed.has(recipient)
}

test "revisions come out in order, each until it is accepted" {
  var queue = queue_of([1, 2, 5])
  expect queue.last_accepted(:list) is none
  for number in [1, 2, 5] {
    expect queue.next(:list)?.revision == revision("db", number)
    queue.settle_next(:list, :accepted)
    expect queue.last_accepted(:list) == revision("db", number)
  }

  expect queue.next(:list) is none
}

test "only a revision above all the others is queued" {
  var queue = queue_of([1, 3])
  if each(false, true) { queue.settle_next(:list, :accepted) }
  before = copy queue
  expect queue.add(revision("db", 1), the_list(), now + 1h) == :known
  expect queue.add(Revision { ..revision("db", 3), services: ["billing", "api"] }, the_list(), now)
    == :known
  expect queue.add(Revision { ..revision("db", 1), note: "Sorry" }, the_list(), now) == :reworded
  expect queue.add(revision("db", 2), the_list(), now) == :overtaken(3)
  expect queue == before
}

test "an edit to anything that a notice says is a rewording" {
  var queue = queue_of([1])
  was = revision("db", 1)
  edited = each(
    Revision { ..was, title: "Oops" },
    Revision { ..was, start: was.start + 1us },
    Revision { ..was, end: was.end + 1us },
    Revision { ..was, services: ["api"] },
    Revision { ..was, services: ["api", "billing", "search"] },
    Revision { ..was, note: "Sorry" },
  )
  expect queue.add(edited, the_list(), now) == :reworded
}

test "only the next revision can be skipped, and subscribers aren't taken to know it" {
  var queue = queue_of([1, 2, 3])
  queue.settle_next(:list, :accepted)
  expect not queue.skip_one(each(1, 3, 4), :list)
  expect queue.skip_one(2, :list)
  expect queue.next(:list)?.revision == revision("db", 3)
  expect queue.last_accepted(:list) == revision("db", 1)
}

test "any revision is still known after its queue is saved and read" (published: Revision) {
  var queue = Queue(published.window)
  expect queue.add(published, the_list(), now) == :queued
  var restored = json.decode_saved<Queue>(json.encode(queue))
  expect restored == queue
  expect restored.add(published, the_list(), now) == :known
}

test "a saved queue that breaks the order is refused" {
  var queue = queue_of([1, 2])
  saved = json.encode(queue)
  expect json.decode_saved<Queue>(saved.replace(`"revision":1`, `"revision":2`)) fails _

  queue.settle_next(:list, :accepted)
  swapped = json.encode(queue).replace("waiting", "?").replace("accepted", "waiting")
  expect json.decode_saved<Queue>(swapped.replace("?", "accepted")) fails _
}

const ann = Recipient.subscriber("ann@example.com")
const bob = Recipient.subscriber("bob@example.com")

fn about(number: RevisionNumber, service: windows.Line) -> Revision {
  Revision { ..revision("db", number), services: [service] }
}

// Returns the names of those who have a copy of each revision.
fn copies(queue: Queue) -> List<Text> {
  queue.entries.map(entry => (entry.copies?.keys() else []).join(" ").replace("@example.com", ""))
}

test "a copy is queued for followers, and for those in the file who had an earlier one" {
  var queue = Queue("db")
  expect queue.add(about(1, "dns"), people(["ann:api", "cy:"]), now) == :queued_for_nobody
  expect queue.add(about(2, "api"), people(["ann:api", "bob:web", "cy:"]), now) == :queued
  if each(false, true) { expect queue.skip_one(2, ann) }
  _ = queue.add(about(3, "web"), people(["ann:api", "bob:web", "cy:"]), now)
  _ = queue.add(about(4, "dns"), people(["bob:web", "di"]), now)
  _ = queue.add(about(5, "dns"), people(["Ann:", "cy:"]), now)
  expect queue.add(about(5, "dns"), people(["ed"]), now) == :known
  expect copies(queue) == ["", "ann", "ann bob", "bob di", "ann"]
}

test "each subscriber's copies come out in order, whatever became of the others'" {
  var queue = Queue("db")
  for number in [1, 2] {
    _ = queue.add(revision("db", number), people(["ann", "bob"]), now)
  }

  queue.settle_next(ann, :accepted)
  expect queue.next(ann)?.revision.number == 2 and queue.next(bob)?.revision.number == 1
  expect queue.next(:list) is none and not queue.skip_one(2, bob)
  expect queue.skip_one(1, bob)
  expect queue.last_accepted(ann) == revision("db", 1) and not queue.next_follows_gap(ann)
  expect queue.last_accepted(bob) is none and queue.next_follows_gap(bob)
  expect json.decode_saved<Queue>(json.encode(queue)) == queue
}

test "a revision that was queued without me is a gap, unless it came before my first" {
  var queue = Queue("db")
  _ = queue.add(revision("db", 1), people(["ann"]), now)
  _ = queue.add(revision("db", 2), people([]), now)
  _ = queue.add(revision("db", 3), people(["ann", "bob"]), now)
  queue.settle_next(ann, :accepted)
  expect queue.last_accepted(ann) == revision("db", 1) and queue.next_follows_gap(ann)
  expect queue.last_accepted(bob) is none and not queue.next_follows_gap(bob)
}

test "a list notice counts as every subscriber's copy, and the move is one way" {
  var queue = queue_of([1])
  expect queue.allows(the_list()) and not queue.allows(people([]))

  is_accepted = each(false, true)
  queue.settle_next(:list, if is_accepted { :accepted } else { :skipped })
  expect queue.allows(the_list())
  expect queue.add(revision("db", 2), people(["ann:"]), now) == :queued
  expect (queue.last_accepted(ann) is not none) == is_accepted
  expect queue.next_follows_gap(ann) != is_accepted
  expect queue.allows(people([])) and not queue.allows(the_list())
}

test "a copy isn't skipped ahead of my earlier ones, and the earliest of those is named" {
  var queue = Queue("db")
  for number in [1, 2] { _ = queue.add(revision("db", number), people(["ann"]), now) }
  _ = queue.add(revision("db", 5), people(["ann", "bob"]), now)
  expect queue.skip_copies(5, none)
    == Outcome { changed: [bob], refused: [(ann, :earlier_copy(1))] }
  expect queue.skip_copies(5, "bob@example.com") == Outcome {}
  expect queue.skip_copies(4, none) == Outcome {}
}

test "skipped copies are put back as they were queued, and no others change" {
  var queue = Queue("db")
  _ = queue.add(revision("db", 1), people(["di", "cy", "bob", "ann"]), now)
  queue.settle_next(:subscriber("cy@example.com"), :accepted)
  before = copy queue
  expect queue.skip_one(1, ann) and queue.skip_one(1, bob)

  expect queue.unskip_copies(2, none, true) == Outcome {}
  for name in ["cy", "di", "ed"] {
    expect queue.unskip_copies(1, "{name}@example.com", true) == Outcome {}
  }

  expect queue.unskip_copies(1, "bob@example.com", true) == Outcome { changed: [bob] }
  expect queue.next(ann) is none and queue.skip_one(1, bob)
  expect queue.unskip_copies(1, none, true) == Outcome { changed: [ann, bob] }
  expect queue == before
}

test "a copy isn't put back behind a later one of mine, whatever became of that" {
  var queue = Queue("db")
  _ = queue.add(revision("db", 1), people(["ann", "bob"]), now)
  _ = queue.add(revision("db", 2), people(["cy"]), now)
  _ = queue.add(revision("db", 3), people(["ann"]), now)
  expect queue.skip_copies(1, none) == Outcome { changed: [ann, bob] }

  state = each(State.all)
  if state is not :waiting { queue.settle_next(ann, state) }
  expect queue.unskip_copies(1, none, true)
    == Outcome { changed: [bob], refused: [(ann, :later_copy(3, state))] }
  expect queue.entries[0].state_for(ann) == :skipped
  expect json.decode_saved<Queue>(json.encode(queue)) == queue
}

test "only the latest list notice is put back, and only before the move" {
  var queue = queue_of([1, 2, 3])
  for number in [1, 2, 3] { expect queue.skip_one(number, :list) }
  before = copy queue
  expect queue.unskip_copies(1, none, false)
    == Outcome { refused: [(:list, :later_copy(3, :skipped))] }
  expect queue.unskip_copies(3, none, true) == Outcome { refused: [(:list, :moved)] }
  expect queue.unskip_copies(3, "announce@example.com", false) == Outcome {}
  expect queue == before

  expect queue.unskip_copies(3, none, false) == Outcome { changed: [:list] }
  expect queue.next(:list)?.revision.number == 3 and not queue.allows(people([]))
}

// Reads a queue whose entries have these fields, besides their revisions and dates.
fn read_queue(fields: [Str]) -> Queue {
  entries = List.filled_by(fields.size, at => {
    `{"queued_at":"2027-01-07T12:00:00Z","revision":`
      + json.encode(revision("db", at))
      + fields[at]
      + "}"
  })

  json.decode_saved<Queue>(`{"window":"db","entries":[` + entries.join(",") + "]}")
}

test "a saved queue that breaks a subscriber's order, or the move's, is refused" {
  waiting = `,"copies":{"ann@example.com":"waiting"}`
  accepted = `,"copies":{"ann@example.com":"accepted"}`
  nobody = `,"copies":{}`
  expect read_queue([`,"state":"skipped"`, accepted, nobody, waiting]).next(ann) is not none

  expect read_queue([waiting, nobody, accepted]) fails _
  expect read_queue([`,"state":"waiting"`, waiting]) fails _
  expect read_queue([nobody, `,"state":"waiting"`]) fails _
  expect read_queue([each("", `,"state":"waiting","copies":{}`)]) fails _
  expect read_queue([waiting.replace("ann", "Ann")]) fails _
}

test "a queue of list notices is saved as it was before there were subscribers" {
  expect json.encode(queue_of([1])).ends_with(`"state":"waiting"}]}`)
}
