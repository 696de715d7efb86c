// One window's part of the outbox: every revision of it that was ever queued, and what became of
// each copy. Only a recipient's earliest waiting copy is offered for mailing, which keeps theirs in
// order.
pub module

import json { Json }
import subscribers { AddressKey, Audience, Recipient, Subscribers }
import windows { Revision, RevisionNumber, WindowId }

part queue/entry, queue/queuing, queue/catching_up

pub type Queue { pub readonly window: WindowId, pub readonly entries: List<Entry> = [] }
  claim every entry in @entries { entry.revision.window == @window }
  claim every entry in @entries { (entry.list_state is none) != (entry.copies is none) }
  claim every at in 1..@entries.size { may_follow(@entries[at - 1], @entries[at]) }
  claim every at in 0..@entries.size { is_not_overtaken(@entries, at) }
  claim every method except [catch_up, unskip, unskip_copies] { keeps_history(old self, self) }
  claim every method { repeats_and_reorders_nothing(old self, self) }

pub Queue is Json { is_saved = true }

// Entries are in order of revision. Settled list notices come first, and then either waiting ones
// or subscribers' copies.
fn may_follow(earlier: Entry, later: Entry) -> Bool {
  earlier.revision.number < later.revision.number
    and (earlier.list_state == :accepted
      or earlier.list_state == :skipped
      or later.list_state == earlier.list_state)
}

// No subscriber whose copy of this entry waits has a later one that is settled.
fn is_not_overtaken(entries: [Entry], at: Size) -> Bool {
  copies = entries.get(at)?.copies else return true
  every key, state in copies {
    state is not :waiting
      or every later in at..entries.size { not is_settled(entries[later], :subscriber(key)) }
  }
}

// The claim on Queue compares only neighbors, so that it's quick to test when a queue is read.
proof fn all_pairs_in_order(entries: [Entry]) {
  require every at in 1..entries.size { may_follow(entries[at - 1], entries[at]) }

  claim every later in 0..entries.size {
    every earlier in 0..later { may_follow(entries[earlier], entries[later]) }
  }

  if entries.size > 0 { all_pairs_in_order(entries[..entries.size - 1]) }
}

// While a recipient's copy waits, nothing later has been accepted for them or for the list.
proof fn none_reached_from(queue: Queue, at: Size, recipient: Recipient) {
  require queue.entries.get(at)?.state_for(recipient) == :waiting

  claim every later in at..queue.entries.size { not has_reached(queue.entries[later], recipient) }

  all_pairs_in_order(queue.entries)
  prove is_not_overtaken(queue.entries, at)
}

// No entry is lost or reworded, none gains or loses a copy, and a settled copy stays as it is.
pub spec fn keeps_history(was: Queue, now: Queue) -> Bool {
  now.window == was.window
    and now.entries.size >= was.entries.size
    and every at, entry in was.entries {
      now.entries[at].revision == entry.revision
        and now.entries[at].queued_at == entry.queued_at
        and every recipient: Recipient {
          if entry.state_for(recipient) == :waiting {
            now.entries[at].state_for(recipient) is not none
          } else {
            now.entries[at].state_for(recipient) == entry.state_for(recipient)
          }
        }
    }
}

// An accepted copy stays accepted. Any copy may have arrived, so none begins to wait again if its
// recipient has a later one.
pub spec fn repeats_and_reorders_nothing(was: Queue, now: Queue) -> Bool {
  now.entries.size >= was.entries.size and every at, entry in was.entries {
    every recipient: Recipient {
      state = now.entries[at].state_for(recipient)
      (entry.state_for(recipient) != :accepted or state == :accepted)
        and if state == :waiting and entry.state_for(recipient) != :waiting {
          every later in at + 1..was.entries.size {
            was.entries[later].list_or_own_state(recipient) is none
          }
        }
    }
  }
}

pub fn Queue.new(window: WindowId) -> Queue { Queue { window } }

// Returns the entry to mail next to this recipient.
pub fn Queue.next(self, recipient: Recipient) -> read Entry? {
  claim (result is none) == every entry in @entries { entry.state_for(recipient) != :waiting }
  claim if result is some(next) {
    next.state_for(recipient) == :waiting and any entry in @entries { identical(entry, next) }
  }

  // It is later than all of theirs that are settled, and no later than any that wait.
  claim if result is some(next) {
    every entry in @entries {
      entry.state_for(recipient) is none
        or (entry.revision.number < next.revision.number) == is_settled(entry, recipient)
    }
  }

  proof all_pairs_in_order(@entries)
  @entries[try @next_at(recipient)]
}

fn Queue.next_at(self, recipient: Recipient) -> Size? {
  @entries.find_where(entry => entry.state_for(recipient) == :waiting)
}

// Records what became of the recipient's copy of the entry that `next` returns.
pub fn Queue.settle_next(edit self, recipient: Recipient, outcome: State) {
  require @next(recipient) is not none

  claim @entries.size == (old @entries).size
  claim every at, entry in old @entries {
    every other: Recipient {
      is_next = (old self).next(recipient)?.revision.number == entry.revision.number
      @entries[at].state_for(other)
        == if is_next and other == recipient { outcome } else { entry.state_for(other) }
    }
  }

  proof all_pairs_in_order(@entries)
  at = @next_at(recipient) else panic("a copy is waiting")
  @entries[at].set_state(recipient, outcome)
}

// The relay has accepted a subscriber's copy of a revision.
pub data Acceptance { number: RevisionNumber, address: AddressKey }

// Marks the copy as accepted, if it isn't yet. Returns false if it can't have been mailed.
pub fn Queue.restore(edit self, acceptance: Acceptance) -> Bool {
  recipient = Recipient.subscriber(acceptance.address)
  if @next(recipient)?.revision.number == acceptance.number { @settle_next(recipient, :accepted) }
  @entries.any(entry => {
    entry.revision.number == acceptance.number and entry.state_for(recipient) == :accepted
  })
}

// Gives up the recipient's copy of a revision, if it is their next. Returns whether it was.
pub fn Queue.skip(edit self, number: RevisionNumber, recipient: Recipient) -> Bool {
  claim result == ((old self).next(recipient)?.revision.number == number)
  claim @entries.size == (old @entries).size
  claim every at, entry in old @entries {
    every other: Recipient {
      is_named = entry.revision.number == number and other == recipient
      @entries[at].state_for(other)
        == if result and is_named { :skipped } else { entry.state_for(other) }
    }
  }

  if @next(recipient)?.revision.number != number { return false }
  @settle_next(recipient, :skipped)
  true
}

// Returns whose copies of a revision are waiting, in order of address, or looks at only one
// address.
pub fn Queue.waiting_for(self, number: RevisionNumber, only: AddressKey?) -> List<Recipient> {
  claim every recipient: Recipient {
    result.has(recipient) == is_asked_and_waiting(self, number, only, recipient)
  }

  proof all_pairs_in_order(@entries)
  entry = @entries.first_where(entry => entry.revision.number == number) else return []
  key = only else return entry.recipients(:waiting)
  if entry.state_for(:subscriber(key)) == :waiting { [:subscriber(key)] } else { [] }
}

// Gives up each copy of a revision that is its recipient's next, or only the one for an address.
// Returns whose they were, in order of address.
pub fn Queue.skip_copies(edit self, number: RevisionNumber, only: AddressKey?) -> List<Recipient> {
  claim every recipient: Recipient {
    result.has(recipient) == can_skip(old self, number, only, recipient)
  }

  claim skips_only(number, result, old self, self)

  var skipped = List<Recipient>()
  recipients = @waiting_for(number, only)
  for done, recipient in recipients {
    invariant skips_only(number, skipped, old self, self)
    invariant every other: Recipient {
      skipped.has(other)
        == (recipients[..done].has(other) and can_skip(old self, number, only, other))
    }

    if @skip(number, recipient) { skipped.push(recipient) }
  }

  skipped
}

pub spec fn is_asked_and_waiting(
  queue: Queue,
  number: Int,
  only: AddressKey?,
  recipient: Recipient,
) -> Bool {
  (if only is some(key) { recipient == :subscriber(key) }) and any entry in queue.entries {
    entry.revision.number == number and entry.state_for(recipient) == :waiting
  }
}

// The recipient is asked for, and this revision is the earliest of theirs that waits.
pub spec fn can_skip(queue: Queue, number: Int, only: AddressKey?, recipient: Recipient) -> Bool {
  is_asked_and_waiting(queue, number, only, recipient) and every entry in queue.entries {
    entry.revision.number >= number or entry.state_for(recipient) != :waiting
  }
}

pub spec fn skips_only(number: Int, skipped: [Recipient], was: Queue, now: Queue) -> Bool {
  keeps_history(was, now)
    and now.entries.size == was.entries.size
    and every at, entry in was.entries {
      every recipient: Recipient {
        is_named = entry.revision.number == number and skipped.has(recipient)
        now.entries[at].state_for(recipient)
          == if is_named { :skipped } else { entry.state_for(recipient) }
      }
    }
}

// Why a skipped copy can't be put back.
pub type Obstacle =
  | moved  // It is a list notice, and the outbox has moved to subscribers.
  | later_copy(number: RevisionNumber, state: State)  // This is its recipient's latest.

// What came of the skipped copies that were asked for. Both lists are in order of address.
pub data Unskipping { put_back: List<Recipient> = [], refused: List<(Recipient, Obstacle)> = [] }

// Puts a revision's skipped copies back to waiting, or only the one for an address. `has_moved` is
// about the whole outbox.
pub fn Queue.unskip_copies(
  edit self,
  number: RevisionNumber,
  only: AddressKey?,
  has_moved: Bool,
) -> Unskipping {
  require has_moved or not @has_moved()

  claim is_right_unskipping(result, old self, number, only, has_moved)
  claim unskips_only(number, result.put_back, old self, self)

  proof all_pairs_in_order(@entries)
  var outcome = Unskipping {}
  at = @entries.find_where(entry => entry.revision.number == number) else return outcome
  recipients = @entries[at].recipients(:skipped)
  for done, recipient in recipients {
    invariant unskips_only(number, outcome.put_back, old self, self)
    invariant has_moved or not @has_moved()
    invariant every other: Recipient {
      outcome.put_back.has(other)
        == (recipients[..done].has(other)
          and is_asked_and_skipped(old self, number, only, other)
          and may_wait_again(old self, number, has_moved, other))
    }

    invariant every other: Recipient {
      is_refused(outcome, other)
        == (recipients[..done].has(other)
          and is_asked_and_skipped(old self, number, only, other)
          and not may_wait_again(old self, number, has_moved, other))
    }

    if only is some(key) and recipient != :subscriber(key) { continue }

    if @unskip(at, recipient, has_moved) is some(obstacle) {
      outcome.refused.push((recipient, obstacle))
    } else {
      outcome.put_back.push(recipient)
    }
  }

  outcome
}

// Puts one skipped copy back to waiting, or returns why it can't.
fn Queue.unskip(edit self, at: Size, recipient: Recipient, has_moved: Bool) -> Obstacle? {
  require @entries.get(at)?.state_for(recipient) == :skipped, has_moved or not @has_moved()

  claim (result is none)
    == may_wait_again(old self, (old @entries)[at].revision.number, has_moved, recipient)
  claim if result is none {
    unskips_only((old @entries)[at].revision.number, [recipient], old self, self)
  } else {
    identical(self, old self)
  }

  proof all_pairs_in_order(@entries)
  if recipient is :list and has_moved { return :moved }

  // A later copy may have arrived whatever its state is, and this one mustn't be mailed after it.
  for later in reverse @entries[at + 1..] {
    if later.state_for(recipient) is some(state) {
      return :later_copy(later.revision.number, state)
    }
  }

  @entries[at].set_state(recipient, :waiting)
  none
}

// Each skipped copy that was asked for is put back if it may wait again, and is refused otherwise.
pub spec fn is_right_unskipping(
  outcome: Unskipping,
  was: Queue,
  number: Int,
  only: AddressKey?,
  has_moved: Bool,
) -> Bool {
  every recipient: Recipient {
    is_asked = is_asked_and_skipped(was, number, only, recipient)
    may_wait = may_wait_again(was, number, has_moved, recipient)
    outcome.put_back.has(recipient) == (is_asked and may_wait)
      and is_refused(outcome, recipient) == (is_asked and not may_wait)
  }
}

spec fn is_refused(outcome: Unskipping, recipient: Recipient) -> Bool {
  any refusal in outcome.refused { refusal.0 == recipient }
}

spec fn is_asked_and_skipped(
  queue: Queue,
  number: Int,
  only: AddressKey?,
  recipient: Recipient,
) -> Bool {
  (if only is some(key) { recipient == :subscriber(key) }) and any entry in queue.entries {
    entry.revision.number == number and entry.state_for(recipient) == :skipped
  }
}

// The recipient has no later copy, and isn't the list of an outbox that has moved.
spec fn may_wait_again(queue: Queue, number: Int, has_moved: Bool, recipient: Recipient) -> Bool {
  not (recipient is :list and has_moved) and every entry in queue.entries {
    entry.revision.number <= number or entry.state_for(recipient) is none
  }
}

pub spec fn unskips_only(number: Int, put_back: [Recipient], was: Queue, now: Queue) -> Bool {
  now.window == was.window
    and now.entries.size == was.entries.size
    and every at, entry in was.entries {
      now.entries[at].revision == entry.revision
        and now.entries[at].queued_at == entry.queued_at
        and (now.entries[at].copies is none) == (entry.copies is none)
        and every recipient: Recipient {
          is_named = entry.revision.number == number and put_back.has(recipient)
          now.entries[at].state_for(recipient)
            == if is_named { :waiting } else { entry.state_for(recipient) }
        }
    }
}

// Returns the latest revision that the recipient is known to have been sent.
pub fn Queue.last_accepted(self, recipient: Recipient) -> Revision? {
  claim @is_last_accepted(recipient, result)

  proof all_pairs_in_order(@entries)
  @entries.last_where(entry => entry.list_or_own_state(recipient) == :accepted)?.revision
}

// Of the revisions that were accepted for the recipient or the list, it has the highest number. It
// is none if there are none.
pub spec fn Queue.is_last_accepted(self, recipient: Recipient, revision: Revision?) -> Bool {
  last = revision else return every entry in @entries { not has_reached(entry, recipient) }
  (any entry in @entries { has_reached(entry, recipient) and entry.revision == last })
    and every entry in @entries {
      not has_reached(entry, recipient) or entry.revision.number <= last.number
    }
}

pub spec fn has_reached(entry: Entry, recipient: Recipient) -> Bool {
  entry.list_state == :accepted or entry.state_for(recipient) == :accepted
}

// Returns whether the recipient's next copy isn't their first, and yet the window's revision just
// before it wasn't accepted for them.
pub fn Queue.next_follows_gap(self, recipient: Recipient) -> Bool {
  claim result == (@next(recipient) is some(next) and follows_gap(self, next.revision, recipient))

  // If there's no gap, the last revision that was accepted is the one just before.
  claim if @next(recipient) is some(next) and @last_accepted(recipient) is some(was) {
    result or follows_accepted(self, was, next.revision, recipient)
  }

  proof all_pairs_in_order(@entries)
  at = @next_at(recipient) else return false
  proof none_reached_from(self, at, recipient)
  prove @next(recipient)?.revision == @entries[at].revision
  prove every other in 0..@entries.size {
    other == at or @entries[other].revision.number != @entries[at].revision.number
  }

  prove if at > 0 and has_reached(@entries[at - 1], recipient) {
    @last_accepted(recipient) == @entries[at - 1].revision
  }

  @entries[..at].any(entry => entry.list_or_own_state(recipient) is not none)
    and @entries[at - 1].list_or_own_state(recipient) != :accepted
}

pub spec fn follows_accepted(
  queue: Queue,
  was: Revision,
  now: Revision,
  recipient: Recipient,
) -> Bool {
  any at in 1..queue.entries.size {
    queue.entries[at].revision == now
      and queue.entries[at - 1].revision == was
      and has_reached(queue.entries[at - 1], recipient)
  }
}

pub spec fn follows_gap(queue: Queue, revision: Revision, recipient: Recipient) -> Bool {
  any at in 1..queue.entries.size {
    queue.entries[at].revision.number == revision.number
      and not has_reached(queue.entries[at - 1], recipient)
      and any earlier in 0..at {
        queue.entries[earlier].list_state is not none
          or queue.entries[earlier].state_for(recipient) is not none
      }
  }
}
