// The outbox on disk: a folder with one file for each window's queue, which is replaced whole, and
// a marker that tells it from other folders while nothing is queued.
//
// A queue with thousands of subscribers is too large to rewrite after every mail. So their latest
// acceptances are saved in a small file beside it, until the queue is next saved whole.
pub module

import codec
import io
import json { Json }
import windows { WindowId }
import ./queue { Acceptance, Queue }

// Only this file's name is ever read.
const marker_name = "window-notices.outbox"

const max_recent_acceptances = 100

data Recent { accepted: List<Acceptance> }

Recent is Json { is_saved = true }

pub type Queues = Map<WindowId, Queue>

pub spec fn is_keyed_by_window(queues: Queues) -> Bool {
  every window, queue in queues { queue.window == window }
}

pub port Storage {
  load() readonly within forever -> loaded(Queues) | failed(LogLine)
    claim if result is :loaded(queues) { is_keyed_by_window(queues) }
    // A window that has a file is never taken for a new one.
    claim if result is :loaded(queues) {
      every _, queue in queues { not queue.entries.is_empty() }
    }

  // The queue outlasts a power cut once this returns `saved`. `only_change` is given if it is all
  // that has changed since this run last saved the queue.
  save(queue: Queue, only_change: Acceptance?) keeps within forever -> saved | failed(LogLine)
}

// The outbox can't be read or written. A save that fails may still have been made.
pub data Unusable { reason: LogLine }

pub fn load() -> Queues {
  claim if succeeds { is_keyed_by_window(result) }
  claim if succeeds {
    any Storage.load() returned :loaded(queues) { identical(queues, result) }
  }

  match Storage.load() {
    :loaded(queues) => queues
    :failed(reason) => fail Unusable { reason }
    :timed_out | :canceled | :malformed => fail Unusable { reason: "reading was interrupted" }
  }
}

pub fn save(queue: Queue, only_change: Acceptance? = none) {
  // An empty queue couldn't be loaded again.
  proved require not queue.entries.is_empty()

  claim if succeeds { Storage.save(queue, only_change) returned :saved }

  match Storage.save(queue, only_change) {
    :saved => {}
    :failed(reason) => fail Unusable { reason }
    :timed_out | :canceled | :malformed => fail Unusable { reason: "saving was interrupted" }
  }
}

pub data Folder { path: Path }

// Makes the folder an outbox with nothing queued. Returns false if it is an outbox already.
// This needs no lock: no other command writes to a folder that isn't an outbox, and only one of
// several runs can save the marker.
pub fn Folder.init(self) -> Bool {
  // It writes nothing unless it has looked and found no outbox, and it never replaces a file.
  claim never uses files except [files.read, io.make_folders, io.save_new]
  claim before io.make_folders(_, _) { has_found_no_outbox(self) }
  claim before io.save_new(_, _, _) { has_found_no_outbox(self) }

  claim if succeeds { result == io.save_new returned _ }

  if is_outbox(@names()) { return false }

  io.make_folders(@path) catch e { fail Unusable { reason: "{e}" } }
  io.save_new("{@path}/{marker_name}", "This folder is an outbox of window-notices.\n") catch e {
    if e.reason is :exists { return false }
    fail Unusable { reason: "{e}" }
  }

  true
}

spec fn has_found_outbox(folder: Folder) -> Bool {
  any io.list_names(path) returned names {
    path == folder.path and any name in names { name == marker_name or is_queue_file(name) }
  }
}

spec fn has_found_no_outbox(folder: Folder) -> Bool {
  any Folder.names(listed) returned names {
    identical(listed, folder)
      and every name in names { name != marker_name and not is_queue_file(name) }
  }
}

// Returns the names in the folder, and fails unless it is an outbox.
fn Folder.outbox_names(self) -> List<Text> {
  names = @names()
  if is_outbox(names) { return names }

  advice: LogLine = "check the path and its disk, or start a new outbox with init"
  fail Unusable { reason: "there is none at {@path}: {advice}" }
}

// Returns the names in the folder, or no names if there is no such folder.
fn Folder.names(self) -> List<Text> {
  claim if succeeds {
    (any io.list_names(path) returned names { path == @path and names == result })
      or (result.is_empty() and any io.list_names(path) failed e { path == @path and is_absent(e) })
  }

  io.list_names(@path) catch e {
    if is_absent(e) { return [] }
    fail Unusable { reason: "{e}" }
  }
}

fn is_absent(error: io.Error) -> Bool { error.reason is :missing | :not_folder }

// A queue's file is enough, since outboxes from before `init` have no marker.
fn is_outbox(names: [Text]) -> Bool {
  names.any(name => name == marker_name or is_queue_file(name))
}

// Waits until no other run is changing the outbox, and keeps them out until the lock is dropped.
pub fn Folder.lock(self) -> io.Lock {
  claim never uses files except [files.read, io.Folder.open_to_edit, io.Folder.lock, io.sync]

  // Any other folder is refused at once, even if it can't be locked. `load` looks again.
  _ = @outbox_names()

  {
    // `io.lock` would need a slash added, which makes a path that ends in "/." invalid.
    lock = io.Folder.open_to_edit(@path).lock()

    // A run that was killed during a save may have left a file that reads as new, but that a power
    // cut would take back. Nothing may be mailed on the strength of such a file.
    io.sync(@path)
    lock
  } catch e {
    fail Unusable { reason: "{e}" }
  }
}

pub Folder is Storage {
  fn load(self) -> Storage.load {
    // No other folder is ever taken for an outbox with nothing queued.
    claim if result is :loaded(_) { has_found_outbox(self) }

    var queues = Queues()
    names = @outbox_names() catch e { return :failed(e.reason) }
    listed = Set.of(names)
    for name in names.filter(is_queue_file) {
      // This is read first, so that `status` misses none that a run moves to the queue's file.
      var recent = Recent { accepted: [] }
      if listed.has(recent_name(name)) {
        recent = @read_recent(name) catch e { return :failed(e.reason) }
      }

      saved = io.read("{@path}/{name}") catch e { return :failed("{e}") }
      var queue = json.decode_saved<Queue>(saved) catch e {
        return :failed("{name} is damaged: {e}")
      }

      if queue.entries.is_empty() { return :failed("{name} is damaged: it has no entries") }
      if name != file_name(queue) { return :failed("{name} isn't named after its window") }
      for acceptance in recent.accepted {
        if not queue.restore(acceptance) {
          return :failed("{recent_name(name)} is damaged: it doesn't match its queue")
        }
      }

      queues[queue.window] = queue
    }

    :loaded(queues)
  }

  fn save(self, queue: Queue, only_change: Acceptance?) -> Storage.save {
    name = file_name(queue)
    recent_path: Path = "{@path}/{recent_name(name)}"
    if only_change is some(acceptance) {
      var recent = @read_recent(name) catch e { return :failed(e.reason) }
      if recent.accepted.size < max_recent_acceptances {
        recent.accepted.push(acceptance)
        io.save(recent_path, json.encode(recent)) catch e { return :failed("{e}") }
        return :saved
      }
    }

    io.save("{@path}/{name}", json.encode(queue)) catch e { return :failed("{e}") }

    // A crash may leave this file behind, which only repeats what the queue's file now says.
    if queue.entries.last()?.copies is not none {
      io.remove(recent_path) catch e { return :failed("{e}") }
    }

    :saved
  }
}

fn Folder.read_recent(self, queue_name: Str) -> Recent {
  name = recent_name(queue_name)
  saved = io.read("{@path}/{name}") catch e {
    if e.reason is :missing { return Recent { accepted: [] } }
    fail Unusable { reason: "{e}" }
  }

  json.decode_saved<Recent>(saved) catch e { fail Unusable { reason: "{name} is damaged: {e}" } }
}

fn recent_name(queue_name: Str) -> Text { "{queue_name}.recent" }

// In hex, any id is a file name, and ids stay apart on a disk that ignores case.
fn file_name(queue: Queue) -> Text { "{codec.hex(queue.window)}.queue" }

// This leaves out the hidden file of an unfinished save.
fn is_queue_file(name: Text) -> Bool { name.ends_with(".queue") and not name.starts_with(".") }
