import io
import system { FakeDisk }
import windows { WindowId }
import subscribers/samples as audiences { the_list }
import windows/samples { revision }

with Fs, Disk, FileInfo, FileControl = FakeDisk.new(), Storage = Folder { path: "outbox" }

fn saved_queue(window: WindowId) -> Queue {
  _ = Folder { path: "outbox" }.init()
  var queue = Queue(window)
  _ = queue.add(revision(window, 1), the_list(), Moment.epoch())
  save(queue)
  queue
}

fn complaint() -> Text {
  _ = load() catch e { return "{e.reason}" }
  "none"
}

test "queues read back, whatever their windows are called" {
  ids: List<WindowId> = ["../up", "DB", "db", "é".repeat(50)]
  queues = ids.map(saved_queue)
  io.save("outbox/README", "not a queue")
  io.save("outbox/.6462.queue", "half a save")
  expect load().values() == queues
}

test "a power cut during a save leaves the old queue or the new one" {
  before = saved_queue("db")
  var after = copy before
  after.settle_next(:list, :accepted)

  Disk.power_loss_after = each(0..10)
  was_saved = {
    save(after)
    true
  } catch _ {
    false
  }

  Disk.restart(each(0..10))
  expect load().values() == [after] or (not was_saved and load().values() == [before])
}

test "a damaged queue is never taken for an empty one" {
  _ = saved_queue("db")
  io.save("outbox/6462.queue", each("", `{"window":"db","entries":[`))
  expect complaint().starts_with(`"6462.queue" is damaged: `)
}

test "a queue that has lost its entries is damaged" {
  _ = saved_queue("db")
  io.save("outbox/6462.queue", each(`{"window":"db"}`, `{"window":"db","entries":[]}`))
  expect complaint().starts_with(`"6462.queue" is damaged: `)
}

test "a queue that can't be read is never taken for a missing one" {
  _ = saved_queue("db")
  Fs.denied = ["outbox/6462.queue"]
  expect complaint() == `"outbox/6462.queue": access is denied`
}

test "a copy of a queue under another name is refused" {
  _ = saved_queue("db")
  io.copy_file("outbox/6462.queue", "outbox/old.queue")
  expect complaint() == `"old.queue" isn't named after its window`
}

test "init leaves a folder's other files alone, and doesn't take them for an outbox" {
  other = each("outbox/other.txt", "outbox/.6462.queue", "outbox/below/6462.queue")
  Fs.write_file(other, "not an outbox")
  expect Folder { path: "outbox" }.init()
  expect Fs.files.get(other) == "not an outbox".bytes
  expect load().is_empty()
}

test "init changes nothing in an outbox, even a damaged one" {
  name = each(marker_name, "6462.queue", "old.queue")
  Fs.write_file("outbox/{name}", each("", "damaged"))
  expect not Folder { path: "outbox" }.init()
  expect Fs.changes_tried == 0
}

test "init doesn't take a folder that it can't list for an empty one" {
  _ = saved_queue("db")
  changes_before = Fs.changes_tried
  Fs.denied = ["outbox"]
  expect Folder { path: "outbox" }.init() fails Unusable { .. }
  expect Fs.changes_tried == changes_before
}
