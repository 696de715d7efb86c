// One queued revision, and what became of each copy of it.
part of queue

// A copy is `waiting` until the relay's acceptance is recorded, so it may have been sent already.
// It is `skipped` if the operator has given it up, which may have been after such a try.
pub type State = waiting | accepted | skipped

pub data Entry {
  revision: Revision,
  queued_at: Moment,
  list_state: State? = none,               // It was queued as one notice, to the list.
  copies: Map<AddressKey, State>? = none,  // It was queued for these subscribers, if any.
}

pub Entry is Json { list_state as "state" }

// Returns the state of the recipient's own copy of this revision, or none if they have none.
pub fn Entry.state_for(self, recipient: Recipient) -> State? {
  match recipient {
    :list => @list_state
    :subscriber(key) => (try @copies).get(key)
  }
}

// In choosing, threading and wording later copies, a list notice counts as every subscriber's.
pub fn Entry.list_or_own_state(self, recipient: Recipient) -> State? {
  @list_state else @state_for(recipient)
}

pub fn is_settled(entry: Entry, recipient: Recipient) -> Bool {
  entry.state_for(recipient) is some(:accepted | :skipped)
}

// Returns those whose copies are in this state, in order of address.
pub fn Entry.recipients(self, wanted: State) -> List<Recipient> {
  claim every recipient: Recipient { result.has(recipient) == (@state_for(recipient) == wanted) }
  claim result.all_distinct(recipient => recipient)

  var recipients = List<Recipient>()
  if @list_state == wanted { recipients.push(:list) }
  copies = @copies else return recipients
  keys = copies.filter((_, state) => state == wanted).keys().sorted()
  prove every key in keys { copies.get(key) == wanted }
  recipients + keys.map(key => Recipient.subscriber(key))
}

fn Entry.set_state(edit self, recipient: Recipient, outcome: State) {
  require @state_for(recipient) is not none

  claim @revision == old @revision and @queued_at == old @queued_at
  claim (@copies is none) == (old @copies is none)
  claim @list_state == if recipient is :list { outcome } else { old @list_state }
  claim every other: Recipient {
    @state_for(other) == if other == recipient { outcome } else { (old self).state_for(other) }
  }

  match recipient {
    :list => @list_state = outcome
    :subscriber(key) => {
      edit copies = @copies else panic("the subscriber has a copy")
      copies[key] = outcome
    }
  }
}

fn Entry.add_copies(edit self, keys: Set<AddressKey>) {
  require @copies is not none

  claim @revision == old @revision and @queued_at == old @queued_at
  claim @copies is not none and @list_state == old @list_state
  claim every other: Recipient {
    is_added = other is :subscriber(key) and keys.has(key)
    @state_for(other) == if is_added { :waiting } else { (old self).state_for(other) }
  }

  edit copies = @copies else panic("it was queued for subscribers")
  for key in keys {
    invariant every other: AddressKey {
      copies.get(other)
        == if keys.has(other) and not _rest.has(other) {
          :waiting
        } else {
          (old self).state_for(:subscriber(other))
        }
    }

    copies[key] = :waiting
  }
}
