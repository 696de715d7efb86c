import json
import windows/samples { revision }

const now = Moment.epoch()

fn queue_of(numbers: [RevisionNumber]) -> Queue {
  var queue = Queue("db")
  for number in numbers { expect queue.add(revision("db", number), now) == :queued }
  queue
}

test "revisions come out in order, each until it is accepted" {
  var queue = queue_of([1, 2, 5])
  expect queue.last_accepted() is none
  for number in [1, 2, 5] {
    expect queue.next()?.revision == revision("db", number)
    queue.settle_next(:accepted)
    expect queue.last_accepted() == revision("db", number)
  }

  expect queue.next() is none
}

test "only a revision above all the others is queued" {
  var queue = queue_of([1, 3])
  if each(false, true) { queue.settle_next(:accepted) }
  before = copy queue
  expect queue.add(revision("db", 1), now + 1h) == :known
  expect queue.add(Revision { ..revision("db", 3), services: ["billing", "api"] }, now) == :known
  expect queue.add(Revision { ..revision("db", 1), note: "Sorry" }, now) == :reworded
  expect queue.add(revision("db", 2), now) == :overtaken(3)
  expect queue == before
}

test "an edit to anything that a notice says is a rewording" {
  var queue = queue_of([1])
  was = revision("db", 1)
  edited = each(
    Revision { ..was, title: "Oops" },
    Revision { ..was, start: was.start + 1us },
    Revision { ..was, end: was.end + 1us },
    Revision { ..was, services: ["api"] },
    Revision { ..was, services: ["api", "billing", "search"] },
    Revision { ..was, note: "Sorry" },
  )
  expect queue.add(edited, now) == :reworded
}

test "only the next revision can be skipped, and subscribers aren't taken to know it" {
  var queue = queue_of([1, 2, 3])
  queue.settle_next(:accepted)
  expect not queue.skip(each(1, 3, 4))
  expect queue.skip(2)
  expect queue.next()?.revision == revision("db", 3)
  expect queue.last_accepted() == revision("db", 1)
}

test "any revision is still known after its queue is saved and read" (published: Revision) {
  var queue = Queue(published.window)
  expect queue.add(published, now) == :queued
  var restored = json.decode_saved<Queue>(json.encode(queue))
  expect restored == queue
  expect restored.add(published, now) == :known
}

test "a saved queue that breaks the order is refused" {
  var queue = queue_of([1, 2])
  saved = json.encode(queue)
  expect json.decode_saved<Queue>(saved.replace(`"revision":1`, `"revision":2`)) fails _

  queue.settle_next(:accepted)
  swapped = json.encode(queue).replace("waiting", "?").replace("accepted", "waiting")
  expect json.decode_saved<Queue>(swapped.replace("?", "accepted")) fails _
}
