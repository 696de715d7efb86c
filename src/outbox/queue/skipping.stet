// Giving up a revision's waiting copies, and putting its skipped ones back. Both take the copies
// that were asked for one at a time, and change each unless something is in its way.
part of queue

// What came of the copies that were asked for. Both lists are in order of address.
pub data Outcome { changed: List<Recipient> = [], refused: List<(Recipient, Obstacle)> = [] }

// Why a copy stays as it is.
pub type Obstacle =
  | earlier_copy(number: RevisionNumber)  // This is its recipient's earliest that waits.
  | later_copy(number: RevisionNumber, state: State)  // This is its recipient's latest.
  | moved  // It is a list notice, and the outbox has moved to subscribers.

// Gives up a revision's waiting copies, or only the one for an address.
pub fn Queue.skip_copies(edit self, number: RevisionNumber, only: AddressKey?) -> Outcome {
  claim is_right_skipping(result, old self, number, only)
  claim only_sets(old self, self, number, result.changed, :skipped)

  proof all_pairs_in_order(@entries)
  var outcome = Outcome {}
  at = @position_of(number) else return outcome
  asked = @entries[at].asked_for(only, :waiting)
  for done, recipient in asked {
    invariant keeps_history(old self, self)
    invariant only_sets(old self, self, number, outcome.changed, :skipped)
    invariant every other: Recipient {
      outcome.sorts(other, asked[..done].has(other), may_skip(old self, number, other))
    }

    prove not asked[..done].has(recipient)
    obstacle = @skip(at, recipient)
    outcome.record(recipient, obstacle)
  }

  outcome
}

// Puts a revision's skipped copies back to waiting, or only the one for an address. `has_moved` is
// about the whole outbox.
pub fn Queue.unskip_copies(
  edit self,
  number: RevisionNumber,
  only: AddressKey?,
  has_moved: Bool,
) -> Outcome {
  require has_moved or not @has_moved()

  claim is_right_unskipping(result, old self, number, only, has_moved)
  claim only_sets(old self, self, number, result.changed, :waiting)

  proof all_pairs_in_order(@entries)
  var outcome = Outcome {}
  at = @position_of(number) else return outcome
  asked = @entries[at].asked_for(only, :skipped)
  for done, recipient in asked {
    invariant has_moved or not @has_moved()
    invariant only_sets(old self, self, number, outcome.changed, :waiting)
    invariant every other: Recipient {
      outcome.sorts(other, asked[..done].has(other), may_unskip(old self, number, has_moved, other))
    }

    prove @entries[at].revision.number == number
    prove not asked[..done].has(recipient)
    obstacle = @unskip(at, recipient, has_moved)
    outcome.record(recipient, obstacle)
  }

  outcome
}

// Gives up one waiting copy, or returns why it can't.
fn Queue.skip(edit self, at: Size, recipient: Recipient) -> Obstacle? {
  proved require @entries.get(at)?.state_for(recipient) == :waiting

  spec number = (old @entries)[at].revision.number
  claim (result is none) == may_skip(old self, number, recipient)
  claim if result is none {
    only_sets(old self, self, number, [recipient], :skipped)
  } else {
    identical(self, old self)
  }

  claim if result is some(obstacle) {
    obstacle is :earlier_copy(earliest) and @next(recipient)?.revision.number == earliest
  }

  proof all_pairs_in_order(@entries)
  if @next_at(recipient) is some(earliest) and earliest < at {
    return :earlier_copy(@entries[earliest].revision.number)
  }

  @settle_next(recipient, :skipped)
  none
}

// Puts one skipped copy back to waiting, or returns why it can't.
fn Queue.unskip(edit self, at: Size, recipient: Recipient, has_moved: Bool) -> Obstacle? {
  proved require @entries.get(at)?.state_for(recipient) == :skipped, has_moved or not @has_moved()

  spec number = (old @entries)[at].revision.number
  claim (result is none) == may_unskip(old self, number, has_moved, recipient)
  claim if result is none {
    only_sets(old self, self, number, [recipient], :waiting)
  } else {
    identical(self, old self)
  }

  proof all_pairs_in_order(@entries)
  if recipient is :list and has_moved { return :moved }

  // A later copy may have arrived whatever its state is, and this one mustn't be mailed after it.
  for later in reverse @entries[at + 1..] {
    if later.state_for(recipient) is some(state) {
      return :later_copy(later.revision.number, state)
    }
  }

  @entries[at].set_state(recipient, :waiting)
  none
}

fn Queue.position_of(self, number: RevisionNumber) -> Size? {
  @entries.find_where(entry => entry.revision.number == number)
}

// Returns those whose copies are in this state, in order of address, or looks at only one address.
fn Entry.asked_for(self, only: AddressKey?, state: State) -> List<Recipient> {
  claim every recipient: Recipient {
    result.has(recipient) == (is_chosen(only, recipient) and @state_for(recipient) == state)
  }

  claim result.all_distinct(recipient => recipient)

  key = only else return @recipients(state)
  if @state_for(:subscriber(key)) == state { [:subscriber(key)] } else { [] }
}

fn Outcome.record(edit self, take recipient: Recipient, obstacle: Obstacle?) {
  if obstacle is some(reason) {
    @refused.push((recipient, reason))
  } else {
    @changed.push(recipient)
  }
}

// ## Terms for the claims

// Each waiting copy that was asked for is given up if it may be, and is refused otherwise.
pub spec fn is_right_skipping(
  outcome: Outcome,
  was: Queue,
  number: Int,
  only: AddressKey?,
) -> Bool {
  every recipient: Recipient {
    outcome.sorts(
      recipient,
      is_asked(was, number, only, recipient, :waiting),
      may_skip(was, number, recipient),
    )
  }
}

// Each skipped copy that was asked for is put back if it may be, and is refused otherwise.
pub spec fn is_right_unskipping(
  outcome: Outcome,
  was: Queue,
  number: Int,
  only: AddressKey?,
  has_moved: Bool,
) -> Bool {
  every recipient: Recipient {
    outcome.sorts(
      recipient,
      is_asked(was, number, only, recipient, :skipped),
      may_unskip(was, number, has_moved, recipient),
    )
  }
}

// The recipient is in the right one of the two lists, or in neither if they weren't asked for.
spec fn Outcome.sorts(self, recipient: Recipient, was_asked: Bool, may_change: Bool) -> Bool {
  @changed.has(recipient) == (was_asked and may_change)
    and (any refusal in @refused { refusal.0 == recipient }) == (was_asked and not may_change)
}

// The recipient's copy of the revision is asked for, and is in this state.
pub spec fn is_asked(
  queue: Queue,
  number: Int,
  only: AddressKey?,
  recipient: Recipient,
  state: State,
) -> Bool {
  is_chosen(only, recipient) and any entry in queue.entries {
    entry.revision.number == number and entry.state_for(recipient) == state
  }
}

spec fn is_chosen(only: AddressKey?, recipient: Recipient) -> Bool {
  if only is some(key) { recipient == :subscriber(key) }
}

// None of the recipient's earlier copies waits.
spec fn may_skip(queue: Queue, number: Int, recipient: Recipient) -> Bool {
  every entry in queue.entries {
    entry.revision.number >= number or entry.state_for(recipient) != :waiting
  }
}

// The recipient has no later copy, and isn't the list of an outbox that has moved.
spec fn may_unskip(queue: Queue, number: Int, has_moved: Bool, recipient: Recipient) -> Bool {
  not (recipient is :list and has_moved) and every entry in queue.entries {
    entry.revision.number <= number or entry.state_for(recipient) is none
  }
}
