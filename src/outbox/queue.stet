// One window's part of the outbox: every revision of it that was ever queued, and what became of
// each copy. Only a recipient's earliest waiting copy is offered for mailing, which keeps theirs in
// order.
pub module

import json { Json }
import subscribers { AddressKey, Audience, Recipient, Subscribers }
import windows { Revision, RevisionNumber, WindowId }

part queue/entry, queue/queuing, queue/catching_up, queue/skipping, queue/threading, queue/changes

pub type Queue { pub readonly window: WindowId, pub readonly entries: List<Entry> = [] }
  claim every entry in @entries { entry.revision.window == @window }
  claim every entry in @entries { (entry.list_state is none) != (entry.copies is none) }
  claim every at in 1..@entries.size { may_follow(@entries[at - 1], @entries[at]) }
  claim every at in 0..@entries.size { is_not_overtaken(@entries, at) }
  claim every method except [catch_up, unskip, unskip_copies] { keeps_history(old self, self) }
  claim every method { repeats_and_reorders_nothing(old self, self) }

pub Queue is Json { is_saved = true }

// Entries are in order of revision. Settled list notices come first, and then either waiting ones
// or subscribers' copies.
fn may_follow(earlier: Entry, later: Entry) -> Bool {
  earlier.revision.number < later.revision.number
    and (earlier.list_state == :accepted
      or earlier.list_state == :skipped
      or later.list_state == earlier.list_state)
}

// No subscriber whose copy of this entry waits has a later one that is settled.
fn is_not_overtaken(entries: [Entry], at: Size) -> Bool {
  copies = entries.get(at)?.copies else return true
  every key, state in copies {
    state is not :waiting
      or every later in at..entries.size { not is_settled(entries[later], :subscriber(key)) }
  }
}

pub fn Queue.new(window: WindowId) -> Queue { Queue { window } }

// Returns the entry to mail next to this recipient.
pub fn Queue.next(self, recipient: Recipient) -> read Entry? {
  claim (result is none) == every entry in @entries { entry.state_for(recipient) != :waiting }
  claim if result is some(next) {
    next.state_for(recipient) == :waiting and any entry in @entries { identical(entry, next) }
  }

  // It is later than all of theirs that are settled, and no later than any that wait.
  claim if result is some(next) {
    every entry in @entries {
      entry.state_for(recipient) is none
        or (entry.revision.number < next.revision.number) == is_settled(entry, recipient)
    }
  }

  proof all_pairs_in_order(@entries)
  @entries[try @next_at(recipient)]
}

fn Queue.next_at(self, recipient: Recipient) -> Size? {
  @entries.find_where(entry => entry.state_for(recipient) == :waiting)
}

// Records what became of the recipient's copy of the entry that `next` returns.
pub fn Queue.settle_next(edit self, recipient: Recipient, outcome: State) {
  proved require @next(recipient) is not none

  claim (old self).next(recipient) is some(next)
    and only_sets(old self, self, next.revision.number, [recipient], outcome)

  proof all_pairs_in_order(@entries)
  at = @next_at(recipient) else panic("a copy is waiting")
  @entries[at].set_state(recipient, outcome)
}

// The relay has accepted a subscriber's copy of a revision.
pub data Acceptance { number: RevisionNumber, address: AddressKey }

// Marks the copy as accepted, if it isn't yet. Returns false if it can't have been mailed.
pub fn Queue.restore(edit self, acceptance: Acceptance) -> Bool {
  recipient = Recipient.subscriber(acceptance.address)
  if @next(recipient)?.revision.number == acceptance.number { @settle_next(recipient, :accepted) }
  @entries.any(entry => {
    entry.revision.number == acceptance.number and entry.state_for(recipient) == :accepted
  })
}

// The claim on Queue compares only neighbors, so that it's quick to test when a queue is read.
proof fn all_pairs_in_order(entries: [Entry]) {
  require every at in 1..entries.size { may_follow(entries[at - 1], entries[at]) }

  claim every later in 0..entries.size {
    every earlier in 0..later { may_follow(entries[earlier], entries[later]) }
  }

  if entries.size > 0 { all_pairs_in_order(entries[..entries.size - 1]) }
}
