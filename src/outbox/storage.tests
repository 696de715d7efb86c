import io
import subscribers { AddressKey }
import system { FakeDisk }
import windows { WindowId }
import subscribers/samples as audiences { people, the_list }
import windows/samples { revision }

with Fs, Disk, FileInfo, FileControl = FakeDisk.new(), Storage = Folder { path: "outbox" }

fn saved_queue(window: WindowId) -> Queue {
  _ = Folder { path: "outbox" }.init()
  var queue = Queue(window)
  _ = queue.add(revision(window, 1), the_list(), Moment.epoch())
  save(queue)
  queue
}

fn complaint() -> Text {
  _ = load() catch e { return "{e.reason}" }
  "none"
}

test "queues read back, whatever their windows are called" {
  ids: List<WindowId> = ["../up", "DB", "db", "é".repeat(50)]
  queues = ids.map(saved_queue)
  io.save("outbox/README", "not a queue")
  io.save("outbox/.6462.queue", "half a save")
  expect load().values() == queues
}

test "a power cut during a save leaves the old queue or the new one" {
  before = saved_queue("db")
  var after = copy before
  after.settle_next(:list, :accepted)

  Disk.power_loss_after = each(0..10)
  was_saved = {
    save(after)
    true
  } catch _ {
    false
  }

  Disk.restart(each(0..10))
  expect load().values() == [after] or (not was_saved and load().values() == [before])
}

test "a damaged queue is never taken for an empty one" {
  _ = saved_queue("db")
  io.save("outbox/6462.queue", each("", `{"window":"db","entries":[`))
  expect complaint().starts_with(`"6462.queue" is damaged: `)
}

test "a queue that has lost its entries is damaged" {
  _ = saved_queue("db")
  io.save("outbox/6462.queue", each(`{"window":"db"}`, `{"window":"db","entries":[]}`))
  expect complaint().starts_with(`"6462.queue" is damaged: `)
}

test "a queue that can't be read is never taken for a missing one" {
  _ = saved_queue("db")
  Fs.denied = ["outbox/6462.queue"]
  expect complaint() == `"outbox/6462.queue": access is denied`
}

test "a copy of a queue under another name is refused" {
  _ = saved_queue("db")
  io.copy_file("outbox/6462.queue", "outbox/old.queue")
  expect complaint() == `"old.queue" isn't named after its window`
}

test "init leaves a folder's other files alone, and doesn't take them for an outbox" {
  other = each("outbox/other.txt", "outbox/.6462.queue", "outbox/below/6462.queue")
  Fs.write_file(other, "not an outbox")
  expect Folder { path: "outbox" }.init()
  expect Fs.files.get(other) == "not an outbox".bytes
  expect load().is_empty()
}

test "init changes nothing in an outbox, even a damaged one" {
  name = each(marker_name, "6462.queue", "old.queue")
  Fs.write_file("outbox/{name}", each("", "damaged"))
  expect not Folder { path: "outbox" }.init()
  expect Fs.changes_tried == 0
}

test "init doesn't take a folder that it can't list for an empty one" {
  _ = saved_queue("db")
  changes_before = Fs.changes_tried
  Fs.denied = ["outbox"]
  expect Folder { path: "outbox" }.init() fails Unusable { .. }
  expect Fs.changes_tried == changes_before
}

// Saves a queue in which this many subscribers each wait for revisions 1 and 2.
fn saved_copies(count: Size) -> Queue {
  _ = Folder { path: "outbox" }.init()
  names = List.filled_by(count, at => "user{at}")
  var queue = Queue("db")
  for number in [1, 2] {
    _ = queue.add(revision("db", number), people(names.map(name => name[..])), Moment.epoch())
  }

  save(queue)
  queue
}

fn accept(edit queue: Queue, number: Size, user: Int) {
  address: AddressKey = "user{user}@example.com"
  queue.settle_next(:subscriber(address), :accepted)
  save(queue, Acceptance { number, address })
}

test "each acceptance reads back, though few of them rewrite the queue's file" {
  var queue = saved_copies(60), versions = Set<List<u8>>()
  for number in [1, 2] {
    for user in 0..60 {
      accept(edit queue, number, user)
      expect load().values() == [queue]
      versions.add(io.read("outbox/6462.queue"))
    }
  }

  expect versions.size == 2
}

test "a power cut during an acceptance loses no earlier one, even as they move to the queue" {
  var before = saved_copies(max_recent_acceptances + 1)
  earlier = each(0, 1, max_recent_acceptances)
  for user in 0..earlier { accept(edit before, 1, user) }

  var after = copy before
  Disk.power_loss_after = each(0..10)
  was_saved = {
    accept(edit after, 1, earlier)
    true
  } catch _ {
    false
  }

  Disk.restart(each(0..4))
  expect load().values() == [after] or (not was_saved and load().values() == [before])
}

test "acceptances that the queue's file has too are harmless" {
  var queue = saved_copies(2)
  accept(edit queue, 1, 0)
  left_behind = io.read("outbox/6462.queue.recent")
  save(queue)
  expect not io.exists("outbox/6462.queue.recent")

  io.save("outbox/6462.queue.recent", left_behind)
  accept(edit queue, 2, 0)
  expect load().values() == [queue]
}

test "acceptances that can't be read, or can't have happened, are never ignored" {
  var queue = saved_copies(2)
  accept(edit queue, 1, 0)
  path: Path = "outbox/6462.queue.recent"
  saved = io.read_text(path)

  io.save(path, each("", "\{}"))
  expect complaint().starts_with(`"6462.queue.recent" is damaged: `)

  io.save(path, each(saved.replace("user0", "user7"), saved.replace(":1", ":2")))
  expect complaint() == `"6462.queue.recent" is damaged: it doesn't match its queue`

  Fs.denied = ["outbox/6462.queue.recent"]
  expect complaint() == `"outbox/6462.queue.recent": access is denied`
}
