// Giving up waiting copies, and putting skipped ones back.
part of queue

// Gives up the recipient's copy of a revision, if it is their next. Returns whether it was.
pub fn Queue.skip(edit self, number: RevisionNumber, recipient: Recipient) -> Bool {
  claim result == ((old self).next(recipient)?.revision.number == number)
  claim @entries.size == (old @entries).size
  claim every at, entry in old @entries {
    every other: Recipient {
      is_named = entry.revision.number == number and other == recipient
      @entries[at].state_for(other)
        == if result and is_named { :skipped } else { entry.state_for(other) }
    }
  }

  if @next(recipient)?.revision.number != number { return false }
  @settle_next(recipient, :skipped)
  true
}

// Returns whose copies of a revision are waiting, in order of address, or looks at only one
// address.
pub fn Queue.waiting_for(self, number: RevisionNumber, only: AddressKey?) -> List<Recipient> {
  claim every recipient: Recipient {
    result.has(recipient) == is_asked_and_waiting(self, number, only, recipient)
  }

  proof all_pairs_in_order(@entries)
  entry = @entries.first_where(entry => entry.revision.number == number) else return []
  key = only else return entry.recipients(:waiting)
  if entry.state_for(:subscriber(key)) == :waiting { [:subscriber(key)] } else { [] }
}

// Gives up each copy of a revision that is its recipient's next, or only the one for an address.
// Returns whose they were, in order of address.
pub fn Queue.skip_copies(edit self, number: RevisionNumber, only: AddressKey?) -> List<Recipient> {
  claim every recipient: Recipient {
    result.has(recipient) == can_skip(old self, number, only, recipient)
  }

  claim only_sets(old self, self, number, result, :skipped)

  var skipped = List<Recipient>()
  recipients = @waiting_for(number, only)
  for done, recipient in recipients {
    invariant keeps_history(old self, self) and only_sets(old self, self, number, skipped, :skipped)
    invariant every other: Recipient {
      skipped.has(other)
        == (recipients[..done].has(other) and can_skip(old self, number, only, other))
    }

    if @skip(number, recipient) { skipped.push(recipient) }
  }

  skipped
}

// Why a skipped copy can't be put back.
pub type Obstacle =
  | moved  // It is a list notice, and the outbox has moved to subscribers.
  | later_copy(number: RevisionNumber, state: State)  // This is its recipient's latest.

// What came of the skipped copies that were asked for. Both lists are in order of address.
pub data Unskipping { put_back: List<Recipient> = [], refused: List<(Recipient, Obstacle)> = [] }

// Puts a revision's skipped copies back to waiting, or only the one for an address. `has_moved` is
// about the whole outbox.
pub fn Queue.unskip_copies(
  edit self,
  number: RevisionNumber,
  only: AddressKey?,
  has_moved: Bool,
) -> Unskipping {
  require has_moved or not @has_moved()

  claim is_right_unskipping(result, old self, number, only, has_moved)
  claim only_sets(old self, self, number, result.put_back, :waiting)

  proof all_pairs_in_order(@entries)
  var outcome = Unskipping {}
  at = @entries.find_where(entry => entry.revision.number == number) else return outcome
  recipients = @entries[at].recipients(:skipped)
  for done, recipient in recipients {
    invariant only_sets(old self, self, number, outcome.put_back, :waiting)
    invariant has_moved or not @has_moved()
    invariant every other: Recipient {
      outcome.put_back.has(other)
        == (recipients[..done].has(other)
          and is_asked_and_skipped(old self, number, only, other)
          and may_wait_again(old self, number, has_moved, other))
    }

    invariant every other: Recipient {
      is_refused(outcome, other)
        == (recipients[..done].has(other)
          and is_asked_and_skipped(old self, number, only, other)
          and not may_wait_again(old self, number, has_moved, other))
    }

    if only is some(key) and recipient != :subscriber(key) { continue }

    if @unskip(at, recipient, has_moved) is some(obstacle) {
      outcome.refused.push((recipient, obstacle))
    } else {
      outcome.put_back.push(recipient)
    }
  }

  outcome
}

// Puts one skipped copy back to waiting, or returns why it can't.
fn Queue.unskip(edit self, at: Size, recipient: Recipient, has_moved: Bool) -> Obstacle? {
  require @entries.get(at)?.state_for(recipient) == :skipped, has_moved or not @has_moved()

  claim (result is none)
    == may_wait_again(old self, (old @entries)[at].revision.number, has_moved, recipient)
  claim if result is none {
    only_sets(old self, self, (old @entries)[at].revision.number, [recipient], :waiting)
  } else {
    identical(self, old self)
  }

  proof all_pairs_in_order(@entries)
  if recipient is :list and has_moved { return :moved }

  // A later copy may have arrived whatever its state is, and this one mustn't be mailed after it.
  for later in reverse @entries[at + 1..] {
    if later.state_for(recipient) is some(state) {
      return :later_copy(later.revision.number, state)
    }
  }

  @entries[at].set_state(recipient, :waiting)
  none
}

// ## Terms for the claims

pub spec fn is_asked_and_waiting(
  queue: Queue,
  number: Int,
  only: AddressKey?,
  recipient: Recipient,
) -> Bool {
  (if only is some(key) { recipient == :subscriber(key) }) and any entry in queue.entries {
    entry.revision.number == number and entry.state_for(recipient) == :waiting
  }
}

// The recipient is asked for, and this revision is the earliest of theirs that waits.
pub spec fn can_skip(queue: Queue, number: Int, only: AddressKey?, recipient: Recipient) -> Bool {
  is_asked_and_waiting(queue, number, only, recipient) and every entry in queue.entries {
    entry.revision.number >= number or entry.state_for(recipient) != :waiting
  }
}

// Each skipped copy that was asked for is put back if it may wait again, and is refused otherwise.
pub spec fn is_right_unskipping(
  outcome: Unskipping,
  was: Queue,
  number: Int,
  only: AddressKey?,
  has_moved: Bool,
) -> Bool {
  every recipient: Recipient {
    is_asked = is_asked_and_skipped(was, number, only, recipient)
    may_wait = may_wait_again(was, number, has_moved, recipient)
    outcome.put_back.has(recipient) == (is_asked and may_wait)
      and is_refused(outcome, recipient) == (is_asked and not may_wait)
  }
}

spec fn is_refused(outcome: Unskipping, recipient: Recipient) -> Bool {
  any refusal in outcome.refused { refusal.0 == recipient }
}

spec fn is_asked_and_skipped(
  queue: Queue,
  number: Int,
  only: AddressKey?,
  recipient: Recipient,
) -> Bool {
  (if only is some(key) { recipient == :subscriber(key) }) and any entry in queue.entries {
    entry.revision.number == number and entry.state_for(recipient) == :skipped
  }
}

// The recipient has no later copy, and isn't the list of an outbox that has moved.
spec fn may_wait_again(queue: Queue, number: Int, has_moved: Bool, recipient: Recipient) -> Bool {
  not (recipient is :list and has_moved) and every entry in queue.entries {
    entry.revision.number <= number or entry.state_for(recipient) is none
  }
}
