// What came before a recipient's next copy, which decides what it replies to and how it is worded.
part of queue

// Returns the latest revision that the recipient is known to have been sent.
pub fn Queue.last_accepted(self, recipient: Recipient) -> Revision? {
  claim @is_last_accepted(recipient, result)

  proof all_pairs_in_order(@entries)
  @entries.last_where(entry => entry.list_or_own_state(recipient) == :accepted)?.revision
}

// Returns whether the recipient's next copy isn't their first, and yet the window's revision just
// before it wasn't accepted for them.
pub fn Queue.next_follows_gap(self, recipient: Recipient) -> Bool {
  claim result == (@next(recipient) is some(next) and follows_gap(self, next.revision, recipient))

  // If there's no gap, the last revision that was accepted is the one just before.
  claim if @next(recipient) is some(next) and @last_accepted(recipient) is some(was) {
    result or follows_accepted(self, was, next.revision, recipient)
  }

  proof all_pairs_in_order(@entries)
  at = @next_at(recipient) else return false
  proof none_reached_from(self, at, recipient)
  prove @next(recipient)?.revision == @entries[at].revision
  prove every other in 0..@entries.size {
    other == at or @entries[other].revision.number != @entries[at].revision.number
  }

  prove if at > 0 and has_reached(@entries[at - 1], recipient) {
    @last_accepted(recipient) == @entries[at - 1].revision
  }

  @entries[..at].any(entry => entry.list_or_own_state(recipient) is not none)
    and @entries[at - 1].list_or_own_state(recipient) != :accepted
}

// ## Terms for the claims

// Of the revisions that were accepted for the recipient or the list, it has the highest number. It
// is none if there are none.
pub spec fn Queue.is_last_accepted(self, recipient: Recipient, revision: Revision?) -> Bool {
  last = revision else return every entry in @entries { not has_reached(entry, recipient) }
  (any entry in @entries { has_reached(entry, recipient) and entry.revision == last })
    and every entry in @entries {
      not has_reached(entry, recipient) or entry.revision.number <= last.number
    }
}

pub spec fn has_reached(entry: Entry, recipient: Recipient) -> Bool {
  entry.list_state == :accepted or entry.state_for(recipient) == :accepted
}

pub spec fn follows_accepted(
  queue: Queue,
  was: Revision,
  now: Revision,
  recipient: Recipient,
) -> Bool {
  any at in 1..queue.entries.size {
    queue.entries[at].revision == now
      and queue.entries[at - 1].revision == was
      and has_reached(queue.entries[at - 1], recipient)
  }
}

pub spec fn follows_gap(queue: Queue, revision: Revision, recipient: Recipient) -> Bool {
  any at in 1..queue.entries.size {
    queue.entries[at].revision.number == revision.number
      and not has_reached(queue.entries[at - 1], recipient)
      and any earlier in 0..at {
        queue.entries[earlier].list_state is not none
          or queue.entries[earlier].state_for(recipient) is not none
      }
  }
}

// While a recipient's copy waits, nothing later has been accepted for them or for the list.
proof fn none_reached_from(queue: Queue, at: Size, recipient: Recipient) {
  require queue.entries.get(at)?.state_for(recipient) == :waiting

  claim every later in at..queue.entries.size { not has_reached(queue.entries[later], recipient) }

  all_pairs_in_order(queue.entries)
  prove is_not_overtaken(queue.entries, at)
}
