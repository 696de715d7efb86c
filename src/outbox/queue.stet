// One window's part of the outbox: every revision of it that was ever queued, and what became of
// each copy. Only a recipient's earliest waiting copy is offered for mailing, which keeps theirs in
// order.
pub module

import json { Json }
import subscribers { AddressKey, Audience, Recipient, Subscribers }
import windows { Revision, RevisionNumber, WindowId }

// A copy is `waiting` until the relay's acceptance is recorded, so it may have been sent already.
// It is `skipped` if the operator has given it up, which may have been after such a try.
pub type State = waiting | accepted | skipped

pub data Entry {
  revision: Revision,
  queued_at: Moment,
  list_state: State? = none,               // It was queued as one notice, to the list.
  copies: Map<AddressKey, State>? = none,  // It was queued for these subscribers, if any.
}

pub Entry is Json { list_state as "state" }

// Returns the state of the recipient's own copy of this revision, or none if they have none.
pub fn Entry.state_for(self, recipient: Recipient) -> State? {
  match recipient {
    :list => @list_state
    :subscriber(key) => (try @copies).get(key)
  }
}

// In choosing, threading and wording later copies, a list notice counts as every subscriber's.
pub fn Entry.list_or_own_state(self, recipient: Recipient) -> State? {
  @list_state else @state_for(recipient)
}

fn Entry.set_state(edit self, recipient: Recipient, outcome: State) {
  require @state_for(recipient) is not none

  claim @revision == old @revision and @queued_at == old @queued_at
  claim (@copies is none) == (old @copies is none)
  claim @list_state == if recipient is :list { outcome } else { old @list_state }
  claim every other: Recipient {
    @state_for(other) == if other == recipient { outcome } else { (old self).state_for(other) }
  }

  match recipient {
    :list => @list_state = outcome
    :subscriber(key) => {
      edit copies = @copies else panic("the subscriber has a copy")
      copies[key] = outcome
    }
  }
}

fn Entry.add_copies(edit self, keys: Set<AddressKey>) {
  require @copies is not none

  claim @revision == old @revision and @queued_at == old @queued_at
  claim @copies is not none and @list_state == old @list_state
  claim every other: Recipient {
    is_added = other is :subscriber(key) and keys.has(key)
    @state_for(other) == if is_added { :waiting } else { (old self).state_for(other) }
  }

  edit copies = @copies else panic("it was queued for subscribers")
  for key in keys {
    invariant every other: AddressKey {
      copies.get(other)
        == if keys.has(other) and not _rest.has(other) {
          :waiting
        } else {
          (old self).state_for(:subscriber(other))
        }
    }

    copies[key] = :waiting
  }
}

// Returns those whose copies are in this state, in order of address.
pub fn Entry.recipients(self, wanted: State) -> List<Recipient> {
  claim every recipient: Recipient { result.has(recipient) == (@state_for(recipient) == wanted) }

  var recipients = List<Recipient>()
  if @list_state == wanted { recipients.push(:list) }
  copies = @copies else return recipients
  keys = copies.filter((_, state) => state == wanted).keys().sorted()
  prove every key in keys { copies.get(key) == wanted }
  recipients + keys.map(key => Recipient.subscriber(key))
}

pub type Queue { pub readonly window: WindowId, pub readonly entries: List<Entry> = [] }
  claim every entry in @entries { entry.revision.window == @window }
  claim every entry in @entries { (entry.list_state is none) != (entry.copies is none) }
  claim every at in 1..@entries.size { may_follow(@entries[at - 1], @entries[at]) }
  claim every at in 0..@entries.size { is_not_overtaken(@entries, at) }
  claim every method except [catch_up, unskip, unskip_copies] { keeps_history(old self, self) }
  claim every method { repeats_and_reorders_nothing(old self, self) }

pub Queue is Json { is_saved = true }

// Entries are in order of revision. Settled list notices come first, and then either waiting ones
// or subscribers' copies.
fn may_follow(earlier: Entry, later: Entry) -> Bool {
  earlier.revision.number < later.revision.number
    and (earlier.list_state == :accepted
      or earlier.list_state == :skipped
      or later.list_state == earlier.list_state)
}

// No subscriber whose copy of this entry waits has a later one that is settled.
fn is_not_overtaken(entries: [Entry], at: Size) -> Bool {
  copies = entries.get(at)?.copies else return true
  every key, state in copies {
    state is not :waiting
      or every later in at..entries.size { not is_settled(entries[later], :subscriber(key)) }
  }
}

pub fn is_settled(entry: Entry, recipient: Recipient) -> Bool {
  entry.state_for(recipient) is some(:accepted | :skipped)
}

// The claim on Queue compares only neighbors, so that it's quick to test when a queue is read.
proof fn all_pairs_in_order(entries: [Entry]) {
  require every at in 1..entries.size { may_follow(entries[at - 1], entries[at]) }

  claim every later in 0..entries.size {
    every earlier in 0..later { may_follow(entries[earlier], entries[later]) }
  }

  if entries.size > 0 { all_pairs_in_order(entries[..entries.size - 1]) }
}

// While a recipient's copy waits, nothing later has been accepted for them or for the list.
proof fn none_reached_from(queue: Queue, at: Size, recipient: Recipient) {
  require queue.entries.get(at)?.state_for(recipient) == :waiting

  claim every later in at..queue.entries.size { not has_reached(queue.entries[later], recipient) }

  all_pairs_in_order(queue.entries)
  prove is_not_overtaken(queue.entries, at)
}

// No entry is lost or reworded, none gains or loses a copy, and a settled copy stays as it is.
pub spec fn keeps_history(was: Queue, now: Queue) -> Bool {
  now.window == was.window
    and now.entries.size >= was.entries.size
    and every at, entry in was.entries {
      now.entries[at].revision == entry.revision
        and now.entries[at].queued_at == entry.queued_at
        and every recipient: Recipient {
          if entry.state_for(recipient) == :waiting {
            now.entries[at].state_for(recipient) is not none
          } else {
            now.entries[at].state_for(recipient) == entry.state_for(recipient)
          }
        }
    }
}

// An accepted copy stays accepted. Any copy may have arrived, so none begins to wait again if its
// recipient has a later one.
pub spec fn repeats_and_reorders_nothing(was: Queue, now: Queue) -> Bool {
  now.entries.size >= was.entries.size and every at, entry in was.entries {
    every recipient: Recipient {
      state = now.entries[at].state_for(recipient)
      (entry.state_for(recipient) != :accepted or state == :accepted)
        and if state == :waiting and entry.state_for(recipient) != :waiting {
          every later in at + 1..was.entries.size {
            was.entries[later].list_or_own_state(recipient) is none
          }
        }
    }
  }
}

pub fn Queue.new(window: WindowId) -> Queue { Queue { window } }

// The move from the list to subscribers is one way, and can't be made while a list notice waits.
pub fn Queue.allows(self, audience: Audience) -> Bool {
  claim result == every entry in @entries {
    if audience is :list(_) { entry.copies is none } else { entry.list_state != :waiting }
  }

  latest = @entries.last() else return true
  match audience {
    :list(_) => latest.copies is none
    :subscribers(_) => latest.list_state != :waiting
  }
}

// Returns whether a revision has been queued for subscribers, even if it was for none of them.
pub fn Queue.has_moved(self) -> Bool {
  claim result == any entry in @entries { entry.copies is not none }

  @entries.any(entry => entry.copies is not none)
}

// What came of offering a revision to its queue.
pub type Addition =
  | queued
  | queued_for_nobody
  | known
  | reworded                       // Its number was queued before, with other contents.
  | overtaken(by: RevisionNumber)  // It is new, but a later revision was queued first.

pub fn Queue.add(edit self, revision: Revision, audience: Audience, now: Moment) -> Addition {
  require revision.window == @window, @allows(audience)

  claim (result is :queued | :queued_for_nobody)
    == every entry in old @entries { entry.revision.number < revision.number }
  claim if result is :queued | :queued_for_nobody {
    @entries.last() is some(added)
      and identical(@entries, old @entries + [added])
      and added.revision == revision
      and added.queued_at == now
      and has_right_copies(added, old @entries, audience)
      and (result is :queued) == any recipient: Recipient { added.state_for(recipient) is not none }
  } else {
    identical(@entries, old @entries)
  }

  // Nobody in the file who had a copy of this window is left to rely on an outdated notice.
  claim if @entries.size > (old @entries).size and audience is :subscribers(subscribers) {
    every key, _ in subscribers {
      if any entry in old @entries { entry.state_for(:subscriber(key)) is not none } {
        @entries[@entries.size - 1].state_for(:subscriber(key)) == :waiting
      }
    }
  }

  if @entries.last() is some(latest) and latest.revision.number >= revision.number {
    same = @entries.first_where(entry => entry.revision.number == revision.number)
      else return :overtaken(latest.revision.number)
    return if same.revision.says_the_same_as(revision) { :known } else { :reworded }
  }

  match audience {
    :list(_) => {
      added = Entry { revision, queued_at: now, list_state: :waiting }
      prove added.state_for(:list) is not none
      @entries.push(added)
      :queued
    }
    :subscribers(subscribers) => {
      copies = @copies_of(revision, subscribers)
      is_for_nobody = copies.is_empty()
      spec keys = copies.keys()
      added = Entry { revision, queued_at: now, copies }
      prove is_for_nobody or added.state_for(:subscriber(keys[0])) is not none
      @entries.push(added)
      if is_for_nobody { :queued_for_nobody } else { :queued }
    }
  }
}

fn Queue.copies_of(self, revision: Revision, subscribers: Subscribers) -> Map<AddressKey, State> {
  claim every key: AddressKey {
    if is_due(:subscriber(key), revision, @entries, :subscribers(subscribers)) {
      result.get(key) == :waiting
    } else {
      not result.has(key)
    }
  }

  var copies = Map<AddressKey, State>()
  for key, subscriber in subscribers {
    recipient = Recipient.subscriber(key)
    if subscriber.follows(revision)
        or @entries.any(was => was.list_or_own_state(recipient) is not none) {
      copies[key] = :waiting
    }
  }

  copies
}

// A new entry has a waiting copy for each recipient who is due one, and no other.
pub spec fn has_right_copies(added: Entry, earlier: [Entry], audience: Audience) -> Bool {
  every recipient: Recipient {
    if is_due(recipient, added.revision, earlier, audience) {
      added.state_for(recipient) == :waiting
    } else {
      added.state_for(recipient) is none
    }
  }
}

spec fn is_due(
  recipient: Recipient,
  revision: Revision,
  earlier: [Entry],
  audience: Audience,
) -> Bool {
  :subscribers(subscribers) = audience else return recipient is :list
  :subscriber(key) = recipient else return false
  subscriber = subscribers.get(key) else return false
  followed = subscriber.services else return true
  (any service in revision.services { followed.has(service) }) or any entry in earlier {
    entry.list_state is not none or entry.state_for(recipient) is not none
  }
}

// Queues a copy of the latest revision for everyone who is behind. Returns whether anyone was.
pub fn Queue.catch_up(edit self, audience: Audience) -> Bool {
  claim only_catches_up(old self, self, audience)
  claim if result { not @entries.is_empty() } else { identical(self, old self) }

  :subscribers(subscribers) = audience else return false
  behind = @keys_behind(subscribers)
  if behind.is_empty() { return false }

  proof all_pairs_in_order(@entries)
  @entries[@entries.size - 1].add_copies(behind)
  prove every at in 0..@entries.size { is_not_overtaken(old @entries, at) }
  true
}

// This goes through the window's copies, since most subscribers may have none of them.
fn Queue.keys_behind(self, subscribers: Subscribers) -> Set<AddressKey> {
  claim every key: AddressKey {
    result.has(key) == is_behind(self, :subscribers(subscribers), :subscriber(key))
  }

  // If the latest entry is a list notice, so are all the others.
  proof all_pairs_in_order(@entries)
  var behind = Set<AddressKey>()
  latest = @entries.last()?.copies else return behind
  for done, entry in @entries {
    invariant every key: AddressKey {
      behind.has(key)
        == (subscribers.has(key)
          and not latest.has(key)
          and any was in @entries[..done] { was.state_for(:subscriber(key)) is not none })
    }

    copies = entry.copies else continue
    for key, _ in copies {
      if not latest.has(key) and subscribers.has(key) { behind.add(key) }
    }
  }

  behind
}

// The recipient is in the subscribers file, and has a copy of their own of the window, but none of
// its latest revision.
pub spec fn is_behind(queue: Queue, audience: Audience, recipient: Recipient) -> Bool {
  :subscribers(subscribers) = audience else return false
  :subscriber(key) = recipient else return false
  latest = queue.entries.last() else return false
  subscribers.has(key)
    and latest.state_for(recipient) is none
    and any entry in queue.entries { entry.state_for(recipient) is not none }
}

pub spec fn leaves_nobody_behind(queue: Queue, audience: Audience) -> Bool {
  every recipient: Recipient { not is_behind(queue, audience, recipient) }
}

// Those who were behind have a waiting copy of the latest revision, and nothing else has changed.
pub spec fn only_catches_up(was: Queue, now: Queue, audience: Audience) -> Bool {
  now.window == was.window
    and now.entries.size == was.entries.size
    and every at, entry in was.entries {
      now.entries[at].revision == entry.revision
        and now.entries[at].queued_at == entry.queued_at
        and every recipient: Recipient {
          is_added = at == was.entries.size - 1 and is_behind(was, audience, recipient)
          now.entries[at].state_for(recipient)
            == if is_added { :waiting } else { entry.state_for(recipient) }
        }
    }
}

// Returns the entry to mail next to this recipient.
pub fn Queue.next(self, recipient: Recipient) -> read Entry? {
  claim (result is none) == every entry in @entries { entry.state_for(recipient) != :waiting }
  claim if result is some(next) {
    next.state_for(recipient) == :waiting and any entry in @entries { identical(entry, next) }
  }

  // It is later than all of theirs that are settled, and no later than any that wait.
  claim if result is some(next) {
    every entry in @entries {
      entry.state_for(recipient) is none
        or (entry.revision.number < next.revision.number) == is_settled(entry, recipient)
    }
  }

  proof all_pairs_in_order(@entries)
  @entries[try @next_at(recipient)]
}

fn Queue.next_at(self, recipient: Recipient) -> Size? {
  @entries.find_where(entry => entry.state_for(recipient) == :waiting)
}

// Records what became of the recipient's copy of the entry that `next` returns.
pub fn Queue.settle_next(edit self, recipient: Recipient, outcome: State) {
  require @next(recipient) is not none

  claim @entries.size == (old @entries).size
  claim every at, entry in old @entries {
    every other: Recipient {
      is_next = (old self).next(recipient)?.revision.number == entry.revision.number
      @entries[at].state_for(other)
        == if is_next and other == recipient { outcome } else { entry.state_for(other) }
    }
  }

  proof all_pairs_in_order(@entries)
  at = @next_at(recipient) else panic("a copy is waiting")
  @entries[at].set_state(recipient, outcome)
}

// The relay has accepted a subscriber's copy of a revision.
pub data Acceptance { number: RevisionNumber, address: AddressKey }

// Marks the copy as accepted, if it isn't yet. Returns false if it can't have been mailed.
pub fn Queue.restore(edit self, acceptance: Acceptance) -> Bool {
  recipient = Recipient.subscriber(acceptance.address)
  if @next(recipient)?.revision.number == acceptance.number { @settle_next(recipient, :accepted) }
  @entries.any(entry => {
    entry.revision.number == acceptance.number and entry.state_for(recipient) == :accepted
  })
}

// Gives up the recipient's copy of a revision, if it is their next. Returns whether it was.
pub fn Queue.skip(edit self, number: RevisionNumber, recipient: Recipient) -> Bool {
  claim result == ((old self).next(recipient)?.revision.number == number)
  claim @entries.size == (old @entries).size
  claim every at, entry in old @entries {
    every other: Recipient {
      is_named = entry.revision.number == number and other == recipient
      @entries[at].state_for(other)
        == if result and is_named { :skipped } else { entry.state_for(other) }
    }
  }

  if @next(recipient)?.revision.number != number { return false }
  @settle_next(recipient, :skipped)
  true
}

// Returns whose copies of a revision are waiting, in order of address, or looks at only one
// address.
pub fn Queue.waiting_for(self, number: RevisionNumber, only: AddressKey?) -> List<Recipient> {
  claim every recipient: Recipient {
    result.has(recipient) == is_asked_and_waiting(self, number, only, recipient)
  }

  proof all_pairs_in_order(@entries)
  entry = @entries.first_where(entry => entry.revision.number == number) else return []
  key = only else return entry.recipients(:waiting)
  if entry.state_for(:subscriber(key)) == :waiting { [:subscriber(key)] } else { [] }
}

// Gives up each copy of a revision that is its recipient's next, or only the one for an address.
// Returns whose they were, in order of address.
pub fn Queue.skip_copies(edit self, number: RevisionNumber, only: AddressKey?) -> List<Recipient> {
  claim every recipient: Recipient {
    result.has(recipient) == can_skip(old self, number, only, recipient)
  }

  claim skips_only(number, result, old self, self)

  var skipped = List<Recipient>()
  recipients = @waiting_for(number, only)
  for done, recipient in recipients {
    invariant skips_only(number, skipped, old self, self)
    invariant every other: Recipient {
      skipped.has(other)
        == (recipients[..done].has(other) and can_skip(old self, number, only, other))
    }

    if @skip(number, recipient) { skipped.push(recipient) }
  }

  skipped
}

pub spec fn is_asked_and_waiting(
  queue: Queue,
  number: Int,
  only: AddressKey?,
  recipient: Recipient,
) -> Bool {
  (if only is some(key) { recipient == :subscriber(key) }) and any entry in queue.entries {
    entry.revision.number == number and entry.state_for(recipient) == :waiting
  }
}

// The recipient is asked for, and this revision is the earliest of theirs that waits.
pub spec fn can_skip(queue: Queue, number: Int, only: AddressKey?, recipient: Recipient) -> Bool {
  is_asked_and_waiting(queue, number, only, recipient) and every entry in queue.entries {
    entry.revision.number >= number or entry.state_for(recipient) != :waiting
  }
}

pub spec fn skips_only(number: Int, skipped: [Recipient], was: Queue, now: Queue) -> Bool {
  keeps_history(was, now)
    and now.entries.size == was.entries.size
    and every at, entry in was.entries {
      every recipient: Recipient {
        is_named = entry.revision.number == number and skipped.has(recipient)
        now.entries[at].state_for(recipient)
          == if is_named { :skipped } else { entry.state_for(recipient) }
      }
    }
}

// Why a skipped copy can't be put back.
pub type Obstacle =
  | moved  // It is a list notice, and the outbox has moved to subscribers.
  | later_copy(number: RevisionNumber, state: State)  // This is its recipient's latest.

// What came of the skipped copies that were asked for. Both lists are in order of address.
pub data Unskipping { put_back: List<Recipient> = [], refused: List<(Recipient, Obstacle)> = [] }

// Puts a revision's skipped copies back to waiting, or only the one for an address. `has_moved` is
// about the whole outbox.
pub fn Queue.unskip_copies(
  edit self,
  number: RevisionNumber,
  only: AddressKey?,
  has_moved: Bool,
) -> Unskipping {
  require has_moved or not @has_moved()

  claim is_right_unskipping(result, old self, number, only, has_moved)
  claim unskips_only(number, result.put_back, old self, self)

  proof all_pairs_in_order(@entries)
  var outcome = Unskipping {}
  at = @entries.find_where(entry => entry.revision.number == number) else return outcome
  recipients = @entries[at].recipients(:skipped)
  for done, recipient in recipients {
    invariant unskips_only(number, outcome.put_back, old self, self)
    invariant has_moved or not @has_moved()
    invariant every other: Recipient {
      outcome.put_back.has(other)
        == (recipients[..done].has(other)
          and is_asked_and_skipped(old self, number, only, other)
          and may_wait_again(old self, number, has_moved, other))
    }

    invariant every other: Recipient {
      is_refused(outcome, other)
        == (recipients[..done].has(other)
          and is_asked_and_skipped(old self, number, only, other)
          and not may_wait_again(old self, number, has_moved, other))
    }

    if only is some(key) and recipient != :subscriber(key) { continue }

    if @unskip(at, recipient, has_moved) is some(obstacle) {
      outcome.refused.push((recipient, obstacle))
    } else {
      outcome.put_back.push(recipient)
    }
  }

  outcome
}

// Puts one skipped copy back to waiting, or returns why it can't.
fn Queue.unskip(edit self, at: Size, recipient: Recipient, has_moved: Bool) -> Obstacle? {
  require @entries.get(at)?.state_for(recipient) == :skipped, has_moved or not @has_moved()

  claim (result is none)
    == may_wait_again(old self, (old @entries)[at].revision.number, has_moved, recipient)
  claim if result is none {
    unskips_only((old @entries)[at].revision.number, [recipient], old self, self)
  } else {
    identical(self, old self)
  }

  proof all_pairs_in_order(@entries)
  if recipient is :list and has_moved { return :moved }

  // A later copy may have arrived whatever its state is, and this one mustn't be mailed after it.
  for later in reverse @entries[at + 1..] {
    if later.state_for(recipient) is some(state) {
      return :later_copy(later.revision.number, state)
    }
  }

  @entries[at].set_state(recipient, :waiting)
  none
}

// Each skipped copy that was asked for is put back if it may wait again, and is refused otherwise.
pub spec fn is_right_unskipping(
  outcome: Unskipping,
  was: Queue,
  number: Int,
  only: AddressKey?,
  has_moved: Bool,
) -> Bool {
  every recipient: Recipient {
    is_asked = is_asked_and_skipped(was, number, only, recipient)
    may_wait = may_wait_again(was, number, has_moved, recipient)
    outcome.put_back.has(recipient) == (is_asked and may_wait)
      and is_refused(outcome, recipient) == (is_asked and not may_wait)
  }
}

spec fn is_refused(outcome: Unskipping, recipient: Recipient) -> Bool {
  any refusal in outcome.refused { refusal.0 == recipient }
}

spec fn is_asked_and_skipped(
  queue: Queue,
  number: Int,
  only: AddressKey?,
  recipient: Recipient,
) -> Bool {
  (if only is some(key) { recipient == :subscriber(key) }) and any entry in queue.entries {
    entry.revision.number == number and entry.state_for(recipient) == :skipped
  }
}

// The recipient has no later copy, and isn't the list of an outbox that has moved.
spec fn may_wait_again(queue: Queue, number: Int, has_moved: Bool, recipient: Recipient) -> Bool {
  not (recipient is :list and has_moved) and every entry in queue.entries {
    entry.revision.number <= number or entry.state_for(recipient) is none
  }
}

pub spec fn unskips_only(number: Int, put_back: [Recipient], was: Queue, now: Queue) -> Bool {
  now.window == was.window
    and now.entries.size == was.entries.size
    and every at, entry in was.entries {
      now.entries[at].revision == entry.revision
        and now.entries[at].queued_at == entry.queued_at
        and (now.entries[at].copies is none) == (entry.copies is none)
        and every recipient: Recipient {
          is_named = entry.revision.number == number and put_back.has(recipient)
          now.entries[at].state_for(recipient)
            == if is_named { :waiting } else { entry.state_for(recipient) }
        }
    }
}

// Returns the latest revision that the recipient is known to have been sent.
pub fn Queue.last_accepted(self, recipient: Recipient) -> Revision? {
  claim @is_last_accepted(recipient, result)

  proof all_pairs_in_order(@entries)
  @entries.last_where(entry => entry.list_or_own_state(recipient) == :accepted)?.revision
}

// Of the revisions that were accepted for the recipient or the list, it has the highest number. It
// is none if there are none.
pub spec fn Queue.is_last_accepted(self, recipient: Recipient, revision: Revision?) -> Bool {
  last = revision else return every entry in @entries { not has_reached(entry, recipient) }
  (any entry in @entries { has_reached(entry, recipient) and entry.revision == last })
    and every entry in @entries {
      not has_reached(entry, recipient) or entry.revision.number <= last.number
    }
}

pub spec fn has_reached(entry: Entry, recipient: Recipient) -> Bool {
  entry.list_state == :accepted or entry.state_for(recipient) == :accepted
}

// Returns whether the recipient's next copy isn't their first, and yet the window's revision just
// before it wasn't accepted for them.
pub fn Queue.next_follows_gap(self, recipient: Recipient) -> Bool {
  claim result == (@next(recipient) is some(next) and follows_gap(self, next.revision, recipient))

  // If there's no gap, the last revision that was accepted is the one just before.
  claim if @next(recipient) is some(next) and @last_accepted(recipient) is some(was) {
    result or follows_accepted(self, was, next.revision, recipient)
  }

  proof all_pairs_in_order(@entries)
  at = @next_at(recipient) else return false
  proof none_reached_from(self, at, recipient)
  prove @next(recipient)?.revision == @entries[at].revision
  prove every other in 0..@entries.size {
    other == at or @entries[other].revision.number != @entries[at].revision.number
  }

  prove if at > 0 and has_reached(@entries[at - 1], recipient) {
    @last_accepted(recipient) == @entries[at - 1].revision
  }

  @entries[..at].any(entry => entry.list_or_own_state(recipient) is not none)
    and @entries[at - 1].list_or_own_state(recipient) != :accepted
}

pub spec fn follows_accepted(
  queue: Queue,
  was: Revision,
  now: Revision,
  recipient: Recipient,
) -> Bool {
  any at in 1..queue.entries.size {
    queue.entries[at].revision == now
      and queue.entries[at - 1].revision == was
      and has_reached(queue.entries[at - 1], recipient)
  }
}

pub spec fn follows_gap(queue: Queue, revision: Revision, recipient: Recipient) -> Bool {
  any at in 1..queue.entries.size {
    queue.entries[at].revision.number == revision.number
      and not has_reached(queue.entries[at - 1], recipient)
      and any earlier in 0..at {
        queue.entries[earlier].list_state is not none
          or queue.entries[earlier].state_for(recipient) is not none
      }
  }
}
