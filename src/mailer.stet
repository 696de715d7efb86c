// Queues new revisions, and mails those that are waiting. This module decides the order of saves
// and sends, and reaches the disk and the relay only through their ports.
import notice { Addresses, History }
import relay { Relay }
import smtp
import subscribers { Audience, Recipient }
import windows { Revision, RevisionNumber, WindowId, is_ascending }
import outbox/queue {
  Acceptance, Entry, Queue, changes_only, follows_accepted, follows_gap, has_right_copies,
  is_behind, is_settled, keeps_history, keeps_history_or_catches_up, leaves_nobody_behind,
  only_catches_up, only_sets,
}
import outbox/storage

// What happened to a revision, or to one copy of it, during a run.
pub type Event =
  | mailed
  | queued_for_nobody
  | reworded
  | overtaken(by: RevisionNumber)
  | refused(LogLine)
  | unconfirmed(LogLine)
  | relay_unavailable(LogLine)

// The outbox has moved from the list to subscribers, or can't do so yet.
pub data WrongAudience {}

// Saves every new revision in the outbox, and a copy of the latest one for whoever is behind. Then
// it mails all that is waiting there. The caller holds the outbox's lock. `report` is given a
// recipient if the event is about one copy.
pub fn run(
  published: Map<WindowId, List<Revision>>,
  sender: smtp.Address,
  audience: Audience,
  report: fn(WindowId, RevisionNumber, Recipient?, Event),
) {
  claim storage.load.calls.size <= 1

  // Nothing is saved or sent unless every window allows this audience, and only then is it refused.
  claim before storage.save(_) { is_allowed(audience) }
  claim before Relay.send(_) { is_allowed(audience) }
  claim if fails WrongAudience { .. } { not is_allowed(audience) }

  // A queue is mailed as it is saved. It has all that the outbox had, and every new revision.
  claim before mail_waiting(queue, _, _, _) { is_as_saved(queue) }
  claim before mail_waiting(queue, _, _, _) {
    any storage.load() returned loaded { is_up_to_date(queue, loaded, published, audience) }
  }

  // It is mailed to this run's audience.
  claim before mail_waiting(_, _, mailed, _) { identical(mailed, audience) }

  // That happens once for each window, unless the relay is unavailable.
  claim before mail_waiting(queue, _, _, _) { not has_tried_window(queue.window) }
  claim if succeeds and not is_relay_unavailable() {
    (every window, _ in published { has_tried_window(window) })
      and any storage.load() returned loaded {
        every window, _ in loaded { has_tried_window(window) }
      }
  }

  // Nothing is queued that wasn't published.
  claim before enqueue(queue, revisions, _, _) {
    published.get(queue.window) is some(listed) and listed == revisions
  }

  // Every new revision is saved, even if the run ends before its window is tried.
  claim if succeeds {
    any storage.load() returned loaded {
      every window, revisions in published {
        if is_ascending(revisions) { saves_all_new(revisions, queue_of(loaded, window), audience) }
      }
    }
  }

  // So is a copy for everyone who was behind.
  claim if succeeds {
    any storage.load() returned loaded {
      every _, was in loaded { saves_all_behind(was, audience) }
    }
  }

  // No save loses what the outbox had, or what an earlier save added to it.
  claim before storage.save(queue) {
    any storage.load() returned loaded {
      keeps_history_or_catches_up(queue_of(loaded, queue.window), queue, audience)
    }
  }

  claim before storage.save(queue) {
    every storage.save(earlier) returned _ {
      earlier.window != queue.window or keeps_history(earlier, queue)
    }
  }

  // Whatever is sent was saved by this very run. So a crash can't make the next run overlook it,
  // and a run that can't write its record sends nothing.
  claim before Relay.send(mail) {
    any storage.save(queue) returned _ {
      queue.window == mail.window and is_waiting(queue, mail.number, mail.addresses.recipient)
    }
  }

  // Nobody gets a revision again once it's recorded for them, or gets one after a later one.
  claim before Relay.send(mail) {
    every storage.load() returned loaded {
      is_after_settled(queue_of(loaded, mail.window), mail.number, mail.addresses.recipient)
    }
  }

  claim before Relay.send(mail) {
    every Relay.send(earlier) returned _ {
      earlier.window != mail.window
        or earlier.addresses.recipient != mail.addresses.recipient
        or earlier.number < mail.number
    }
  }

  var queues = storage.load()
  if not queues.all((_, queue) => queue.allows(audience)) { fail WrongAudience {} }

  spec loaded = queues

  // Someone may be behind in a window that is no longer published.
  window_ids = Set.of(published.keys() + queues.keys())
  for window in window_ids {
    invariant storage.is_keyed_by_window(queues)
    invariant every key, _ in loaded { queues.has(key) }
    invariant every key in window_ids { _rest.has(key) or queues.has(key) }
    invariant every storage.save(saved) returned _ {
      not _rest.has(saved.window)
        and queues.get(saved.window) is some(queue)
        and identical(queue, saved)
    }

    invariant every _, queue in queues { is_as_saved(queue) }
    invariant every key, queue in queues {
      if _rest.has(key) {
        loaded.get(key) is some(was) and identical(was, queue)
      } else {
        is_up_to_date(queue, loaded, published, audience)
      }
    }

    edit queue = queues.get_or_insert(window, Queue(window))
    if published.get(window) is some(revisions) {
      has_new_revision = enqueue(edit queue, revisions, audience, report)

      // That already has a copy for everyone who was behind.
      if has_new_revision { continue }
    }

    catch_up(edit queue, audience)
  }

  prove every window, _ in published { window_ids.has(window) and queues.has(window) }
  prove every window, queue in queues {
    queue.window == window and is_up_to_date(queue, loaded, published, audience)
  }

  prove every window, revisions in published {
    if is_ascending(revisions) { saves_all_new(revisions, queue_of(loaded, window), audience) }
  } by {
    was = queue_of(loaded, window)
    now = queues[window]
    prove is_as_saved(now) and is_up_to_date(now, loaded, published, audience)
    prove if now.entries.size == was.entries.size and is_ascending(revisions) {
      adds_all_new(revisions, was, was)
    }
  }

  prove every _, was in loaded { saves_all_behind(was, audience) }

  for _, queue in queues {
    invariant every key, later in queues {
      if _rest.has(key) { is_as_saved(later) }
    }

    invariant every mail_waiting(earlier, _, _, _) returned _ { not _rest.has(earlier.window) }
    invariant every key, _ in queues { _rest.has(key) or has_tried_window(key) }
    invariant every Relay.send(earlier) returned _ { not _rest.has(earlier.window) }

    // This carries what `mail_waiting` claims of its queue over to the one that was loaded.
    prove every number: RevisionNumber {
      every recipient: Recipient {
        if is_after_settled(queue, number, recipient) {
          is_after_settled(queue_of(loaded, queue.window), number, recipient)
        }
      }
    }

    ending = mail_waiting(queue, sender, audience, report)
    if ending is :relay_unavailable { return }
  }
}

// Adds the new revisions to their queue, and saves it. Returns whether there were any.
fn enqueue(
  edit queue: Queue,
  revisions: [Revision],
  audience: Audience,
  report: fn(WindowId, RevisionNumber, Recipient?, Event),
) -> Bool {
  claim only_adds(revisions, old queue, queue, audience)
  claim before storage.save(saved) { only_adds(revisions, old queue, saved, audience) }

  // Nobody is behind once a revision has been added.
  claim identical(queue, old queue) or leaves_nobody_behind(queue, audience)

  // Every revision that is later than all that were queued is added.
  claim if succeeds and is_ascending(revisions) { adds_all_new(revisions, old queue, queue) }

  // What was added is saved.
  claim if succeeds and result {
    queue.entries.size > (old queue).entries.size and storage.save returned _
  }

  claim if succeeds and not result { identical(queue, old queue) and storage.save never called }
  claim every storage.save(saved) returned _ { identical(saved, queue) }

  size_before = queue.entries.size
  for at, revision in revisions {
    invariant only_adds(revisions, old queue, queue, audience)
    invariant every entry in queue.entries[size_before..] { revisions[..at].has(entry.revision) }
    invariant if is_ascending(revisions) { adds_all_new(revisions[..at], old queue, queue) }

    match queue.add(revision, audience, Clock.now()) {
      :queued | :known => {}
      :queued_for_nobody => report(queue.window, revision.number, none, :queued_for_nobody)
      :reworded => report(queue.window, revision.number, none, :reworded)
      :overtaken(later) => report(queue.window, revision.number, none, :overtaken(later))
    }
  }

  if queue.entries.size == size_before { return false }
  storage.save(queue)
  true
}

// Adds a copy of the latest revision for everyone who is behind, and saves the queue if anyone was.
fn catch_up(edit queue: Queue, audience: Audience) {
  claim only_catches_up(old queue, queue, audience)
  claim before storage.save(saved) { only_catches_up(old queue, saved, audience) }
  claim leaves_nobody_behind(queue, audience)

  // What was added is saved.
  claim if succeeds {
    identical(queue, old queue) or any storage.save(saved) returned _ { identical(saved, queue) }
  }

  claim every storage.save(saved) returned _ { identical(saved, queue) }

  was_anyone_behind = queue.catch_up(audience)
  if was_anyone_behind { storage.save(queue) }
}

type Ending = finished | relay_unavailable

// Mails a window's waiting copies in order, to those who are in the audience. Each acceptance is
// saved before the next copy is sent, since a crash could otherwise lead to an earlier revision
// being sent after a later one.
fn mail_waiting(
  saved: Queue,
  sender: smtp.Address,
  audience: Audience,
  report: fn(WindowId, RevisionNumber, Recipient?, Event),
) -> Ending {
  // Only a copy that was waiting is sent, so never one whose acceptance is recorded.
  claim before Relay.send(mail) {
    mail.window == saved.window and is_waiting(saved, mail.number, mail.addresses.recipient)
  }

  claim before Relay.send(_) {
    any storage.save(queue) returned _ { identical(queue, saved) }
  }

  // It goes to the address that this run has for its recipient, so not to someone who has left.
  claim before Relay.send(mail) {
    audience.address_of(mail.addresses.recipient) == mail.addresses.to
  }

  // It is later than all of that recipient's that were settled, or that have been sent since.
  claim before Relay.send(mail) {
    is_after_settled(saved, mail.number, mail.addresses.recipient)
  }

  claim before Relay.send(mail) {
    every Relay.send(earlier) returned outcome {
      earlier.addresses.recipient != mail.addresses.recipient
        or (outcome is :accepted and earlier.number < mail.number)
    }
  }

  // Nothing more is sent until an acceptance has been saved, or once the relay is unavailable.
  claim before Relay.send(_) {
    every Relay.send(earlier) returned outcome {
      outcome is not :accepted or any storage.save(queue) returned _ { is_accepted(queue, earlier) }
    }
  }

  claim before Relay.send(_) { Relay.send never returned :unavailable(_) }

  // The last acceptance is saved too.
  claim if succeeds {
    after Relay.send(mail) returned :accepted {
      any storage.save(queue) returned _ { is_accepted(queue, mail) }
    }
  }

  // A waiting copy is marked only if the relay has accepted it.
  claim before storage.save(queue) { marks_only_accepted(saved, queue) }

  // The outbox is told of a single change only if nothing else has changed since the last save.
  claim before storage.save(queue, only_change) {
    if only_change is some(Acceptance { number, address }) {
      last storage.save(latest) returned _
        and only_sets(latest, queue, number, [:subscriber(address)], :accepted)
    }
  }

  // Unless the relay is unavailable, every waiting copy for the audience is accepted, or waits for
  // one of the same recipient's that was sent and wasn't. So nobody else's can hold it up.
  claim if succeeds and result is :finished {
    every entry in saved.entries {
      every recipient: Recipient {
        entry.state_for(recipient) != :waiting
          or audience.address_of(recipient) is none
          or relay_accepted(entry.revision.number, recipient)
          or is_held_up(recipient)
      }
    }
  }

  claim if succeeds {
    (result is :relay_unavailable) == Relay.send returned :unavailable(_)
  }

  // A notice is written from the revision and the date that were queued, so a second copy has them
  // too.
  claim before notice.write(revision, _, date, _) {
    any entry in saved.entries { entry.revision == revision and entry.queued_at == date }
  }

  // It follows the last revision whose acceptance for its recipient is saved.
  claim before notice.write(_, history, _, addresses) {
    last storage.save(latest) returned _
      and latest.is_last_accepted(addresses.recipient, history.last_accepted)
  }

  // Its writer is told of a gap exactly when there is one.
  claim before notice.write(revision, history, _, addresses) {
    last storage.save(latest) returned _
      and history.follows_gap == follows_gap(latest, revision, addresses.recipient)
  }

  // A list of changes compares with the revision queued just before, and only if that was accepted
  // for the recipient. Otherwise nobody knows what they last read.
  claim before notice.write(now, history, _, addresses) {
    last storage.save(latest) returned _
      and if history.last_accepted is some(was) and not history.follows_gap {
        follows_accepted(latest, was, now, addresses.recipient)
      }
  }

  claim never uses notice.changes except [notice.write]

  // No save loses anything, or adds an entry.
  claim before storage.save(queue) { keeps_history(saved, queue) }
  claim before storage.save(queue) { queue.entries.size == saved.entries.size }
  claim before storage.save(queue) {
    every storage.save(earlier) returned _ { keeps_history(earlier, queue) }
  }

  // Other windows are left alone.
  claim every storage.save(queue) returned _ { queue.window == saved.window }
  claim every Relay.send(mail) returned _ { mail.window == saved.window }

  turns = turns_of(saved, audience)
  if turns.is_empty() { return :finished }

  // This save changes nothing, but it fails if an acceptance couldn't be recorded either. Without
  // it, each run would mail one more copy for as long as the disk was full.
  storage.save(saved)

  var queue = copy saved, held_up = Set<Recipient>()
  for done, Turn { recipient, to, .. } in turns {
    invariant keeps_history(saved, queue) and queue.entries.size == saved.entries.size
    invariant marks_only_accepted(saved, queue)
    invariant every Relay.send(earlier) returned _ { earlier.window == saved.window }
    invariant every Relay.send(earlier) returned outcome {
      outcome is not :unavailable(_)
        and if outcome is :accepted {
          is_accepted(queue, earlier)
        } else {
          held_up.has(earlier.addresses.recipient)
        }
    }

    invariant every recipient in held_up { is_held_up(recipient) }
    invariant every at in 0..done {
      held_up.has(turns[at].recipient)
        or not is_waiting(queue, turns[at].number, turns[at].recipient)
    }

    invariant every storage.save(earlier) returned _ { keeps_history(earlier, queue) }
    invariant after Relay.send(mail) returned :accepted {
      any storage.save(now) returned _ { is_accepted(now, mail) }
    }

    invariant last storage.save(latest) returned _ and identical(latest, queue)

    if held_up.has(recipient) { continue }

    entry = queue.next(recipient) else panic("each turn is for a waiting copy")
    number = entry.revision.number
    prove is_waiting(saved, number, recipient)
    prove any at in 0..turns.size {
      turns[at].number == number and turns[at].recipient == recipient
    }

    prove every at in 0..done {
      turns[at].number != number or turns[at].recipient != recipient
    }

    prove number >= turns[done].number
    prove every Relay.send(earlier) returned outcome {
      earlier.addresses.recipient != recipient or (outcome is :accepted and earlier.number < number)
    }

    addresses = Addresses { sender, recipient, to }
    mail = notice.write(entry.revision, history_for(recipient, queue), entry.queued_at, addresses)
    event = event_of(Relay.send(mail))
    if event is :mailed {
      spec was = queue
      queue.settle_next(recipient, :accepted)
      proof marks_accepted(was, queue, mail)
      storage.save(queue, acceptance_of(number, recipient))
    } else {
      held_up.add(recipient)
    }

    report(queue.window, number, recipient, event)
    if event is :relay_unavailable(_) { return :relay_unavailable }
  }

  :finished
}

// A waiting copy, and where to mail it.
data Turn { number: RevisionNumber, recipient: Recipient, to: smtp.Address }

// Returns the audience's waiting copies, by revision and then by address.
fn turns_of(queue: Queue, audience: Audience) -> List<Turn> {
  claim are_turns_of(queue.entries, audience, result)

  var turns = List<Turn>()
  for done, entry in queue.entries {
    invariant are_turns_of(queue.entries[..done], audience, turns)
    invariant every turn in turns {
      done > 0 and turn.number <= queue.entries[done - 1].revision.number
    }

    turns += turns_in(entry, audience)
  }

  turns
}

fn turns_in(entry: Entry, audience: Audience) -> List<Turn> {
  claim every turn in result {
    turn.number == entry.revision.number and audience.address_of(turn.recipient) == turn.to
  }

  claim has_turns_for(entry, audience, result)

  entry.recipients(:waiting).filter_map(recipient => {
    Turn { number: entry.revision.number, recipient, to: try audience.address_of(recipient) }
  })
}

spec fn are_turns_of(entries: [Entry], audience: Audience, turns: [Turn]) -> Bool {
  (every turn in turns { audience.address_of(turn.recipient) == turn.to })
    and (every entry in entries { has_turns_for(entry, audience, turns) })
    and every later in 0..turns.size {
      every earlier in 0..later { turns[earlier].number <= turns[later].number }
    }
}

spec fn has_turns_for(entry: Entry, audience: Audience, turns: [Turn]) -> Bool {
  every recipient: Recipient {
    entry.state_for(recipient) != :waiting
      or audience.address_of(recipient) is none
      or any turn in turns {
        turn.number == entry.revision.number and turn.recipient == recipient
      }
  }
}

// Returns what came before the recipient's next copy.
fn history_for(recipient: Recipient, queue: Queue) -> History {
  claim queue.is_last_accepted(recipient, result.last_accepted)
  claim if queue.next(recipient) is some(next) {
    result.follows_gap == follows_gap(queue, next.revision, recipient)
  }

  claim if queue.next(recipient) is some(next) and result.last_accepted is some(was) {
    result.follows_gap or follows_accepted(queue, was, next.revision, recipient)
  }

  History {
    last_accepted: queue.last_accepted(recipient),
    follows_gap: queue.next_follows_gap(recipient),
  }
}

// A list notice has none, since a queue with one state for each revision is quick to save whole.
fn acceptance_of(number: RevisionNumber, recipient: Recipient) -> Acceptance? {
  :subscriber(address) = recipient else return none
  Acceptance { number, address }
}

fn event_of(outcome: Relay.send) -> Event {
  match outcome {
    :accepted => :mailed
    :refused(why) => :refused(why)
    :unconfirmed(why) => :unconfirmed(why)
    :unavailable(why) => :relay_unavailable(why)
    :timed_out | :canceled | :malformed => :unconfirmed("sending was interrupted")
  }
}

spec fn is_allowed(audience: Audience) -> Bool {
  any storage.load() returned loaded {
    every _, queue in loaded { queue.allows(audience) }
  }
}

// The queue is what the outbox has for its window.
spec fn is_as_saved(queue: Queue) -> Bool {
  (every storage.save(saved) returned _ { saved.window != queue.window or identical(saved, queue) })
    and ((any storage.save(saved) returned _ { identical(saved, queue) })
      or any storage.load() returned loaded { identical(queue_of(loaded, queue.window), queue) })
}

// The queue is the one that was loaded for its window, with all that is due added. So nobody in the
// file is left to rely on an outdated notice.
spec fn is_up_to_date(
  queue: Queue,
  loaded: storage.Queues,
  published: Map<WindowId, List<Revision>>,
  audience: Audience,
) -> Bool {
  was = queue_of(loaded, queue.window)
  revisions = published.get(queue.window) else []
  (only_adds(revisions, was, queue, audience) or only_catches_up(was, queue, audience))
    and leaves_nobody_behind(queue, audience)
    and if is_ascending(revisions) { adds_all_new(revisions, was, queue) }
}

spec fn saves_all_new(revisions: [Revision], was: Queue, audience: Audience) -> Bool {
  adds_all_new(revisions, was, was) or any storage.save(now) returned _ {
    only_adds(revisions, was, now, audience) and adds_all_new(revisions, was, now)
  }
}

spec fn saves_all_behind(was: Queue, audience: Audience) -> Bool {
  leaves_nobody_behind(was, audience) or any storage.save(now) returned _ {
    now.window == was.window and leaves_nobody_behind(now, audience)
  }
}

spec fn has_tried_window(window: WindowId) -> Bool {
  any mail_waiting(queue, _, _, _) returned _ { queue.window == window }
}

spec fn is_relay_unavailable() -> Bool { mail_waiting returned :relay_unavailable }

fn queue_of(queues: storage.Queues, window: WindowId) -> Queue {
  queues.get(window) else Queue(window)
}

// No earlier entry is lost or changed, and nothing is added but these revisions, each with a
// waiting copy for just those who are due one.
spec fn only_adds(revisions: [Revision], was: Queue, now: Queue, audience: Audience) -> Bool {
  now.window == was.window
    and now.entries.size >= was.entries.size
    and every at, entry in now.entries {
      if at < was.entries.size {
        identical(entry, was.entries[at])
      } else {
        revisions.has(entry.revision) and has_right_copies(entry, now.entries[..at], audience)
      }
    }
}

spec fn adds_all_new(revisions: [Revision], was: Queue, now: Queue) -> Bool {
  every revision in revisions {
    (any entry in was.entries { entry.revision.number >= revision.number })
      or any entry in now.entries { entry.revision == revision }
  }
}

spec fn is_waiting(queue: Queue, number: Int, recipient: Recipient) -> Bool {
  any entry in queue.entries {
    entry.revision.number == number and entry.state_for(recipient) == :waiting
  }
}

spec fn is_after_settled(queue: Queue, number: Int, recipient: Recipient) -> Bool {
  every entry in queue.entries {
    not is_settled(entry, recipient) or entry.revision.number < number
  }
}

spec fn is_accepted(queue: Queue, mail: notice.Notice) -> Bool {
  any entry in queue.entries {
    entry.revision.number == mail.number and entry.state_for(mail.addresses.recipient) == :accepted
  }
}

spec fn marks_only_accepted(was: Queue, now: Queue) -> Bool {
  now.entries.size == was.entries.size and changes_only(was, now, change => {
    change.after == change.before or relay_accepted(change.number, change.recipient)
  })
}

spec fn relay_accepted(number: Int, recipient: Recipient) -> Bool {
  any Relay.send(mail) returned outcome {
    outcome is :accepted and mail.number == number and mail.addresses.recipient == recipient
  }
}

spec fn is_held_up(recipient: Recipient) -> Bool {
  any Relay.send(mail) returned outcome {
    outcome is not :accepted and mail.addresses.recipient == recipient
  }
}

proof fn marks_accepted(was: Queue, now: Queue, mail: notice.Notice) {
  require is_waiting(was, mail.number, mail.addresses.recipient)
  require only_sets(was, now, mail.number, [mail.addresses.recipient], :accepted)

  claim is_accepted(now, mail) and not is_waiting(now, mail.number, mail.addresses.recipient)
  claim every number: Int {
    every recipient: Recipient {
      if is_waiting(now, number, recipient) { is_waiting(was, number, recipient) }
    }
  }
}
