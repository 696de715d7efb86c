// Adding a revision to its queue, with a copy for everyone whom it concerns.
part of queue

// The move from the list to subscribers is one way, and can't be made while a list notice waits.
pub fn Queue.allows(self, audience: Audience) -> Bool {
  claim result == every entry in @entries {
    if audience is :list(_) { entry.copies is none } else { entry.list_state != :waiting }
  }

  latest = @entries.last() else return true
  match audience {
    :list(_) => latest.copies is none
    :subscribers(_) => latest.list_state != :waiting
  }
}

// Returns whether a revision has been queued for subscribers, even if it was for none of them.
pub fn Queue.has_moved(self) -> Bool {
  claim result == any entry in @entries { entry.copies is not none }

  @entries.any(entry => entry.copies is not none)
}

// What came of offering a revision to its queue.
pub type Addition =
  | queued
  | queued_for_nobody
  | known
  | reworded                       // Its number was queued before, with other contents.
  | overtaken(by: RevisionNumber)  // It is new, but a later revision was queued first.

pub fn Queue.add(edit self, revision: Revision, audience: Audience, now: Moment) -> Addition {
  require revision.window == @window, @allows(audience)

  claim (result is :queued | :queued_for_nobody)
    == every entry in old @entries { entry.revision.number < revision.number }
  claim if result is :queued | :queued_for_nobody {
    @entries.last() is some(added)
      and identical(@entries, old @entries + [added])
      and added.revision == revision
      and added.queued_at == now
      and has_right_copies(added, old @entries, audience)
      and (result is :queued) == any recipient: Recipient { added.state_for(recipient) is not none }
  } else {
    identical(@entries, old @entries)
  }

  if @entries.last() is some(latest) and latest.revision.number >= revision.number {
    same = @entries.first_where(entry => entry.revision.number == revision.number)
      else return :overtaken(latest.revision.number)
    return if same.revision.says_the_same_as(revision) { :known } else { :reworded }
  }

  match audience {
    :list(_) => {
      added = Entry { revision, queued_at: now, list_state: :waiting }
      prove added.state_for(:list) is not none
      @entries.push(added)
      :queued
    }
    :subscribers(subscribers) => {
      copies = @copies_of(revision, subscribers)
      is_for_nobody = copies.is_empty()
      spec keys = copies.keys()
      added = Entry { revision, queued_at: now, copies }
      prove is_for_nobody or added.state_for(:subscriber(keys[0])) is not none
      @entries.push(added)
      if is_for_nobody { :queued_for_nobody } else { :queued }
    }
  }
}

fn Queue.copies_of(self, revision: Revision, subscribers: Subscribers) -> Map<AddressKey, State> {
  claim every key: AddressKey {
    if is_due(:subscriber(key), revision, @entries, :subscribers(subscribers)) {
      result.get(key) == :waiting
    } else {
      not result.has(key)
    }
  }

  var copies = Map<AddressKey, State>()
  for key, subscriber in subscribers {
    recipient = Recipient.subscriber(key)
    if subscriber.follows(revision)
        or @entries.any(was => was.list_or_own_state(recipient) is not none) {
      copies[key] = :waiting
    }
  }

  copies
}

// ## Terms for the claims

// A new entry has a waiting copy for each recipient who is due one, and no other.
pub spec fn has_right_copies(added: Entry, earlier: [Entry], audience: Audience) -> Bool {
  every recipient: Recipient {
    if is_due(recipient, added.revision, earlier, audience) {
      added.state_for(recipient) == :waiting
    } else {
      added.state_for(recipient) is none
    }
  }
}

spec fn is_due(
  recipient: Recipient,
  revision: Revision,
  earlier: [Entry],
  audience: Audience,
) -> Bool {
  :subscribers(subscribers) = audience else return recipient is :list
  :subscriber(key) = recipient else return false
  subscriber = subscribers.get(key) else return false
  followed = subscriber.services else return true
  (any service in revision.services { followed.has(service) }) or any entry in earlier {
    entry.list_state is not none or entry.state_for(recipient) is not none
  }
}
