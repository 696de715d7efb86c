// Queues new revisions, and mails those that are waiting. This module decides the order of saves
// and sends, and reaches the disk and the relay only through their ports.
import notice { Addresses, History }
import relay { Relay }
import subscribers { Audience }
import windows { Revision, RevisionNumber, WindowId, is_ascending }
import outbox/queue { Queue, keeps_history }
import outbox/storage

// What happened to a revision during a run.
pub type Event =
  | mailed
  | reworded
  | overtaken(by: RevisionNumber)
  | refused(LogLine)
  | unconfirmed(LogLine)
  | relay_unavailable(LogLine)

// Saves every new revision in the outbox, and then mails all that is waiting there. The caller
// holds the outbox's lock.
pub fn run(
  published: Map<WindowId, List<Revision>>,
  addresses: Addresses,
  report: fn(WindowId, RevisionNumber, Event),
) {
  claim storage.load.calls.size <= 1

  // A queue is mailed as it is saved. It has all that the outbox had, and every new revision.
  claim before mail_waiting(queue, _, _) { is_as_saved(queue) }
  claim before mail_waiting(queue, _, _) {
    any storage.load() returned loaded { is_up_to_date(queue, loaded, published) }
  }

  // That happens once for each window, unless the relay is unavailable.
  claim before mail_waiting(queue, _, _) { not has_had_turn(queue.window) }
  claim if succeeds and not is_relay_unavailable() {
    (every window, _ in published { has_had_turn(window) }) and any storage.load() returned loaded {
      every window, _ in loaded { has_had_turn(window) }
    }
  }

  // Nothing is queued that wasn't published.
  claim before enqueue(queue, revisions, _) { published.get(queue.window) == revisions }

  // Every new revision is saved, even if its window doesn't get a turn.
  claim if succeeds {
    any storage.load() returned loaded {
      every window, revisions in published {
        if is_ascending(revisions) { saves_all_new(revisions, queue_of(loaded, window)) }
      }
    }
  }

  // No save loses what the outbox had, or what an earlier save added to it.
  claim before storage.save(queue) {
    any storage.load() returned loaded { keeps_history(queue_of(loaded, queue.window), queue) }
  }

  claim before storage.save(queue) {
    every storage.save(earlier) returned _ {
      earlier.window != queue.window or keeps_history(earlier, queue)
    }
  }

  // Whatever is sent was saved by this very run. So a crash can't make the next run overlook it,
  // and a run that can't write its record sends nothing.
  claim before Relay.send(mail) {
    any storage.save(queue) returned _ {
      queue.window == mail.window and is_waiting(queue, mail.number)
    }
  }

  // Subscribers never get a revision again once it's recorded, or get one after a later one.
  claim before Relay.send(mail) {
    every storage.load() returned loaded {
      every entry in queue_of(loaded, mail.window).entries {
        entry.state == :waiting or entry.revision.number < mail.number
      }
    }
  }

  claim before Relay.send(mail) {
    every Relay.send(earlier) returned _ {
      earlier.window != mail.window or earlier.number < mail.number
    }
  }

  var queues = storage.load()
  spec loaded = queues
  for window, revisions in published {
    invariant storage.is_keyed_by_window(queues)
    invariant every key, _ in loaded { queues.has(key) }
    invariant every key, _ in published { _rest.has(key) or queues.has(key) }
    invariant every storage.save(saved) returned _ {
      not _rest.has(saved.window) and queues.get(saved.window) == saved
    }

    invariant every _, queue in queues { is_as_saved(queue) }
    invariant every key, queue in queues {
      if _rest.has(key) {
        loaded.get(key) == queue
      } else {
        is_up_to_date(queue, loaded, published)
      }
    }

    edit queue = queues.get_or_insert(window, Queue(window))
    enqueue(edit queue, revisions, :list(addresses.to), report)
  }

  for _, queue in queues {
    invariant every key, later in queues {
      if _rest.has(key) { is_as_saved(later) }
    }

    invariant every mail_waiting(earlier, _, _) returned _ { not _rest.has(earlier.window) }
    invariant every key, _ in queues { _rest.has(key) or has_had_turn(key) }
    invariant every Relay.send(earlier) returned _ { not _rest.has(earlier.window) }

    // This carries what `mail_waiting` claims of its queue over to the one that was loaded.
    prove every entry in queue_of(loaded, queue.window).entries { queue.entries.has(entry) }

    held =
      mail_waiting(queue, addresses, number => report(queue.window, number, :mailed)) else continue
    report(queue.window, held.number, held.reason)
    if held.reason is :relay_unavailable(_) { return }
  }
}

fn enqueue(
  edit queue: Queue,
  revisions: [Revision],
  audience: Audience,
  report: fn(WindowId, RevisionNumber, Event),
) {
  // No earlier entry is lost or changed, and nothing is added but these revisions.
  claim only_adds(revisions, old queue, queue)
  claim before storage.save(saved) { only_adds(revisions, old queue, saved) }

  // Every revision that is later than all that were queued is added.
  claim if succeeds and is_ascending(revisions) { adds_all_new(revisions, old queue, queue) }

  // What was added is saved.
  claim if succeeds {
    identical(queue, old queue) or any storage.save(saved) returned _ { identical(saved, queue) }
  }

  claim every storage.save(saved) returned _ { identical(saved, queue) }

  size_before = queue.entries.size
  for at, revision in revisions {
    invariant only_adds(revisions, old queue, queue)
    invariant every entry in queue.entries[size_before..] { revisions[..at].has(entry.revision) }
    invariant if is_ascending(revisions) { adds_all_new(revisions[..at], old queue, queue) }

    match queue.add(revision, audience, Clock.now()) {
      :queued | :queued_for_nobody | :known => {}
      :reworded => report(queue.window, revision.number, :reworded)
      :overtaken(later) => report(queue.window, revision.number, :overtaken(later))
    }
  }

  if queue.entries.size > size_before { storage.save(queue) }
}

// The revision that its window's later ones have to wait for, until the next run.
type Holdup { number: RevisionNumber, reason: Event }

// Mails a window's waiting revisions in order. Each acceptance is saved before the next revision
// is sent, since a crash could otherwise lead to the earlier one being sent after it.
fn mail_waiting(saved: Queue, addresses: Addresses, on_mailed: fn(RevisionNumber)) -> Holdup? {
  // Only a revision that was waiting is sent, so never one whose acceptance is recorded.
  claim before Relay.send(mail) {
    mail.window == saved.window and is_waiting(saved, mail.number)
  }

  // It is later than every revision that was settled, or that has been sent since.
  claim before Relay.send(mail) {
    every entry in saved.entries {
      entry.state == :waiting or entry.revision.number < mail.number
    }
  }

  claim before Relay.send(mail) {
    every Relay.send(earlier) returned outcome {
      outcome is :accepted and earlier.number < mail.number
    }
  }

  // Nothing more is sent until an acceptance has been saved.
  claim before Relay.send(_) {
    every Relay.send(earlier) returned _ {
      any storage.save(queue) returned _ { is_accepted(queue, earlier.number) }
    }
  }

  // The last acceptance is saved too.
  claim if succeeds {
    after Relay.send(mail) returned :accepted {
      any storage.save(queue) returned _ { is_accepted(queue, mail.number) }
    }
  }

  // A waiting revision is marked only if the relay has accepted it.
  claim before storage.save(queue) {
    every at, entry in queue.entries {
      entry.state == :waiting
        or saved.entries.get(at)?.state == entry.state
        or relay_accepted(entry.revision.number)
    }
  }

  // Unless it reports a holdup, every waiting revision has been accepted.
  claim if succeeds and result is none {
    every entry in saved.entries {
      entry.state != :waiting or relay_accepted(entry.revision.number)
    }
  }

  // A holdup is a revision that was sent and wasn't accepted.
  claim if succeeds and result is some(held) {
    any Relay.send(mail) returned outcome {
      mail.number == held.number
        and outcome is not :accepted
        and (held.reason is :relay_unavailable(_)) == (outcome is :unavailable(_))
    }
  }

  // A notice is written from the revision and the date that were queued, so a second copy has them
  // too.
  claim before notice.write(revision, _, date, _) {
    any entry in saved.entries { entry.revision == revision and entry.queued_at == date }
  }

  // It follows the last revision whose acceptance is saved.
  claim before notice.write(_, history, _, _) {
    last storage.save(latest) returned _ and latest.is_last_accepted(:list, history.last_accepted)
  }

  // Its writer is told of a skip exactly when the revision queued just before it was skipped.
  claim before notice.write(revision, history, _, _) {
    last storage.save(latest) returned _
      and history.follows_gap == follows_skipped(latest, revision)
  }

  // A list of changes compares with the revision queued just before, and only if that was accepted.
  // After a skip, nobody knows what subscribers last read.
  claim before notice.changes(was, now) {
    last storage.save(latest) returned _ and follows_accepted(latest, was, now)
  }

  // No save loses anything, or adds an entry.
  claim before storage.save(queue) { keeps_history(saved, queue) }
  claim before storage.save(queue) { queue.entries.size == saved.entries.size }
  claim before storage.save(queue) {
    every storage.save(earlier) returned _ { keeps_history(earlier, queue) }
  }

  // Other windows are left alone.
  claim every storage.save(queue) returned _ { queue.window == saved.window }
  claim every Relay.send(mail) returned _ { mail.window == saved.window }

  if saved.next(:list) is none { return none }

  // This save changes nothing, but it fails if an acceptance couldn't be recorded either. Without
  // it, each run would mail one more copy for as long as the disk was full.
  storage.save(saved)

  var queue = copy saved
  while queue.next(:list) is some(entry) {
    invariant keeps_history(saved, queue) and queue.entries.size == saved.entries.size
    invariant every at, entry in saved.entries {
      queue.entries[at].state == entry.state or relay_accepted(entry.revision.number)
    }

    invariant every Relay.send(earlier) returned outcome {
      outcome is :accepted and is_accepted(queue, earlier.number)
    }

    invariant every storage.save(earlier) returned _ { keeps_history(earlier, queue) }
    invariant after Relay.send(mail) returned :accepted {
      any storage.save(now) returned _ { is_accepted(now, mail.number) }
    }

    invariant last storage.save(latest) returned _ and identical(latest, queue)

    number = entry.revision.number
    history = History {
      last_accepted: queue.last_accepted(:list),
      follows_gap: queue.next_follows_gap(:list),
    }

    mail = notice.write(entry.revision, history, entry.queued_at, addresses)
    match Relay.send(mail) {
      :accepted => {}
      :refused(why) => return Holdup { number, reason: :refused(why) }
      :unconfirmed(why) => return Holdup { number, reason: :unconfirmed(why) }
      :unavailable(why) => return Holdup { number, reason: :relay_unavailable(why) }
      :timed_out | :canceled | :malformed => return Holdup {
        number,
        reason: :unconfirmed("sending was interrupted"),
      }
    }

    queue.settle_next(:list, :accepted)
    storage.save(queue)
    on_mailed(number)
  }

  none
}

// The queue is what the outbox has for its window.
spec fn is_as_saved(queue: Queue) -> Bool {
  (every storage.save(saved) returned _ { saved.window != queue.window or saved == queue })
    and ((any storage.save(saved) returned _ { saved == queue })
      or any storage.load() returned loaded { queue_of(loaded, queue.window) == queue })
}

// The queue is the one that was loaded for its window, with the window's new revisions added.
spec fn is_up_to_date(
  queue: Queue,
  loaded: storage.Queues,
  published: Map<WindowId, List<Revision>>,
) -> Bool {
  was = queue_of(loaded, queue.window)
  revisions = published.get(queue.window) else []
  only_adds(revisions, was, queue)
    and if is_ascending(revisions) { adds_all_new(revisions, was, queue) }
}

spec fn saves_all_new(revisions: [Revision], was: Queue) -> Bool {
  adds_all_new(revisions, was, was) or any storage.save(now) returned _ {
    now.window == was.window and adds_all_new(revisions, was, now)
  }
}

spec fn has_had_turn(window: WindowId) -> Bool {
  any mail_waiting(queue, _, _) returned _ { queue.window == window }
}

spec fn is_relay_unavailable() -> Bool {
  any mail_waiting(_, _, _) returned some(held) { held.reason is :relay_unavailable(_) }
}

fn queue_of(queues: storage.Queues, window: WindowId) -> Queue {
  queues.get(window) else Queue(window)
}

spec fn only_adds(revisions: [Revision], was: Queue, now: Queue) -> Bool {
  now.window == was.window
    and now.entries.size >= was.entries.size
    and every at, entry in now.entries {
      if at < was.entries.size {
        entry == was.entries[at]
      } else {
        entry.state == :waiting and revisions.has(entry.revision)
      }
    }
}

spec fn adds_all_new(revisions: [Revision], was: Queue, now: Queue) -> Bool {
  every revision in revisions {
    (any entry in was.entries { entry.revision.number >= revision.number })
      or any entry in now.entries { entry.revision == revision and entry.state == :waiting }
  }
}

spec fn is_waiting(queue: Queue, number: Int) -> Bool {
  any entry in queue.entries { entry.revision.number == number and entry.state == :waiting }
}

spec fn is_accepted(queue: Queue, number: Int) -> Bool {
  any entry in queue.entries { entry.revision.number == number and entry.state == :accepted }
}

spec fn follows_accepted(queue: Queue, was: Revision, now: Revision) -> Bool {
  any at in 1..queue.entries.size {
    queue.entries[at].revision == now
      and queue.entries[at - 1].revision == was
      and queue.entries[at - 1].state == :accepted
  }
}

spec fn follows_skipped(queue: Queue, revision: Revision) -> Bool {
  any at in 1..queue.entries.size {
    queue.entries[at].revision == revision and queue.entries[at - 1].state == :skipped
  }
}

spec fn relay_accepted(number: Int) -> Bool {
  any Relay.send(mail) returned outcome { outcome is :accepted and mail.number == number }
}
