// Queuing the latest revision for subscribers who were out of the file when it was added.
part of queue

// Queues a copy of the latest revision for everyone who is behind. Returns whether anyone was.
pub fn Queue.catch_up(edit self, audience: Audience) -> Bool {
  claim only_catches_up(old self, self, audience)
  claim if result { not @entries.is_empty() } else { identical(self, old self) }

  :subscribers(subscribers) = audience else return false
  behind = @keys_behind(subscribers)
  if behind.is_empty() { return false }

  proof all_pairs_in_order(@entries)
  @entries[@entries.size - 1].add_copies(behind)
  prove every at in 0..@entries.size { is_not_overtaken(old @entries, at) }
  true
}

// This goes through the window's copies, since most subscribers may have none of them.
fn Queue.keys_behind(self, subscribers: Subscribers) -> Set<AddressKey> {
  claim every key: AddressKey {
    result.has(key) == is_behind(self, :subscribers(subscribers), :subscriber(key))
  }

  // If the latest entry is a list notice, so are all the others.
  proof all_pairs_in_order(@entries)
  var behind = Set<AddressKey>()
  latest = @entries.last()?.copies else return behind
  for done, entry in @entries {
    invariant every key: AddressKey {
      behind.has(key)
        == (subscribers.has(key)
          and not latest.has(key)
          and any was in @entries[..done] { was.state_for(:subscriber(key)) is not none })
    }

    copies = entry.copies else continue
    for key, _ in copies {
      if not latest.has(key) and subscribers.has(key) { behind.add(key) }
    }
  }

  behind
}

// ## Terms for the claims

// The recipient is in the subscribers file, and has a copy of their own of the window, but none of
// its latest revision.
pub spec fn is_behind(queue: Queue, audience: Audience, recipient: Recipient) -> Bool {
  :subscribers(subscribers) = audience else return false
  :subscriber(key) = recipient else return false
  latest = queue.entries.last() else return false
  subscribers.has(key)
    and latest.state_for(recipient) is none
    and any entry in queue.entries { entry.state_for(recipient) is not none }
}

pub spec fn leaves_nobody_behind(queue: Queue, audience: Audience) -> Bool {
  every recipient: Recipient { not is_behind(queue, audience, recipient) }
}
