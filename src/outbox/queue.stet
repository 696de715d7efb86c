// One window's part of the outbox: every revision of it that was ever queued, and what became of
// each. Only the earliest one that is waiting is offered for mailing, which keeps them in order.
pub module

import json { Json }
import windows { Revision, RevisionNumber, WindowId }

// An entry is `waiting` until the relay's acceptance is recorded, so it may have been sent already.
// It is `skipped` if the operator has given it up.
pub type State = waiting | accepted | skipped

pub data Entry { revision: Revision, queued_at: Moment, state: State }

pub type Queue { pub readonly window: WindowId, pub readonly entries: List<Entry> = [] }
  claim every entry in @entries { entry.revision.window == @window }
  claim every at in 1..@entries.size { may_follow(@entries[at - 1], @entries[at]) }
  claim every method { keeps_history(old self, self) }

pub Queue is Json { is_saved = true }

// Entries are in order of revision, and none is settled while an earlier one waits.
fn may_follow(earlier: Entry, later: Entry) -> Bool {
  earlier.revision.number < later.revision.number
    and (earlier.state is not :waiting or later.state is :waiting)
}

// The claim on Queue compares only neighbors, so that it's quick to test when a queue is read.
proof fn all_pairs_in_order(entries: [Entry]) {
  require every at in 1..entries.size { may_follow(entries[at - 1], entries[at]) }

  claim every later in 0..entries.size {
    every earlier in 0..later { may_follow(entries[earlier], entries[later]) }
  }

  if entries.size > 0 { all_pairs_in_order(entries[..entries.size - 1]) }
}

// No entry is lost or reworded, and one that is settled stays as it is.
pub spec fn keeps_history(was: Queue, now: Queue) -> Bool {
  now.window == was.window
    and now.entries.size >= was.entries.size
    and every at, entry in was.entries {
      now.entries[at].revision == entry.revision
        and now.entries[at].queued_at == entry.queued_at
        and (entry.state is :waiting or now.entries[at].state == entry.state)
    }
}

pub fn Queue.new(window: WindowId) -> Queue { Queue { window } }

// What came of offering a revision to its queue.
pub type Addition =
  | queued
  | known
  | reworded                       // Its number was queued before, with other contents.
  | overtaken(by: RevisionNumber)  // It is new, but a later revision was queued first.

pub fn Queue.add(edit self, revision: Revision, now: Moment) -> Addition {
  require revision.window == @window

  claim (result is :queued)
    == every entry in old @entries { entry.revision.number < revision.number }
  claim if result is :queued {
    @entries == old @entries + [Entry { revision, queued_at: now, state: :waiting }]
  } else {
    @entries == old @entries
  }

  if @entries.last() is some(latest) and latest.revision.number >= revision.number {
    same = @entries.first_where(entry => entry.revision.number == revision.number)
      else return :overtaken(latest.revision.number)
    return if same.revision.says_the_same_as(revision) { :known } else { :reworded }
  }

  @entries.push(Entry { revision, queued_at: now, state: :waiting })
  :queued
}

// Returns the entry to mail next.
pub fn Queue.next(self) -> Entry? {
  claim (result is none) == every entry in @entries { entry.state is not :waiting }
  claim if result is some(next) { next.state is :waiting and @entries.has(next) }

  // It is later than all that are settled, and no later than any that wait.
  claim if result is some(next) {
    every entry in @entries {
      (entry.revision.number < next.revision.number) == (entry.state is not :waiting)
    }
  }

  proof all_pairs_in_order(@entries)
  @entries.first_where(entry => entry.state is :waiting)
}

// Records what became of the entry that `next` returns.
pub fn Queue.settle_next(edit self, outcome: State) {
  require @next() is not none

  claim @entries.size == (old @entries).size
  claim every at, entry in old @entries {
    @entries[at].state == if (old self).next() == entry { outcome } else { entry.state }
  }

  proof all_pairs_in_order(@entries)
  at = @entries.find_where(entry => entry.state is :waiting) else panic("an entry is waiting")
  @entries[at].state = outcome
}

// Gives up a revision, if it is the one that `next` returns. Returns whether it was.
pub fn Queue.skip(edit self, number: RevisionNumber) -> Bool {
  claim result == ((old self).next()?.revision.number == number)
  claim @entries.size == (old @entries).size
  claim every at, entry in old @entries {
    @entries[at].state
      == if result and entry.revision.number == number { :skipped } else { entry.state }
  }

  if @next()?.revision.number != number { return false }
  @settle_next(:skipped)
  true
}

// Returns the latest revision that subscribers are known to have been sent.
pub fn Queue.last_accepted(self) -> Revision? {
  claim @is_last_accepted(result)

  proof all_pairs_in_order(@entries)
  @entries.last_where(entry => entry.state is :accepted)?.revision
}

// It is the accepted revision with the highest number, or none if nothing is accepted.
pub spec fn Queue.is_last_accepted(self, revision: Revision?) -> Bool {
  last = revision else return every entry in @entries { entry.state is not :accepted }
  (any entry in @entries { entry.state is :accepted and entry.revision == last })
    and every entry in @entries {
      entry.state is not :accepted or entry.revision.number <= last.number
    }
}

// Returns whether the entry just before the one that `next` returns was skipped.
pub fn Queue.next_follows_skip(self) -> Bool {
  claim result == any at in 1..@entries.size {
    @entries[at - 1].state is :skipped and @entries[at].state is :waiting
  }

  proof all_pairs_in_order(@entries)
  at = @entries.find_where(entry => entry.state is :waiting) else return false
  at > 0 and @entries[at - 1].state is :skipped
}
