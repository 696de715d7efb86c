// What may change in a queue, for the claims that compare it before and after. Each rule keeps the
// entries themselves, so the rules differ only in what they let become of a copy.
part of queue

// One recipient's copy of one entry, before and after. A state is none if there is no such copy.
pub spec data Change {
  number: Int,
  is_latest: Bool,
  recipient: Recipient,
  before: State?,
  after: State?,
}

// No entry is lost or reworded, or changes its audience, and each copy changes only as is allowed.
// Entries may be added.
pub spec fn changes_only(was: Queue, now: Queue, is_allowed: fn(Change) -> Bool) -> Bool {
  now.window == was.window
    and now.entries.size >= was.entries.size
    and every at, entry in was.entries {
      now.entries[at].revision == entry.revision
        and now.entries[at].queued_at == entry.queued_at
        and (now.entries[at].copies is none) == (entry.copies is none)
        and every recipient: Recipient {
          is_allowed(Change {
            number: entry.revision.number,
            is_latest: at == was.entries.size - 1,
            recipient,
            before: entry.state_for(recipient),
            after: now.entries[at].state_for(recipient),
          })
        }
    }
}

// No copy is gained or lost, and a settled one stays as it is.
pub spec fn keeps_history(was: Queue, now: Queue) -> Bool {
  changes_only(was, now, change => change.stays_or_settles())
}

// The same, but whoever was behind may gain a copy of the latest revision.
pub spec fn keeps_history_or_catches_up(was: Queue, now: Queue, audience: Audience) -> Bool {
  changes_only(was, now, change => change.stays_or_settles() or change.is_missed(was, audience))
}

// Those who were behind have a waiting copy of the latest revision, and nothing else has changed.
pub spec fn only_catches_up(was: Queue, now: Queue, audience: Audience) -> Bool {
  now.entries.size == was.entries.size and changes_only(was, now, change => {
    change.after == if change.is_missed(was, audience) { :waiting } else { change.before }
  })
}

// These recipients' copies of the revision have this state, and nothing else has changed.
pub spec fn only_sets(
  was: Queue,
  now: Queue,
  number: Int,
  recipients: [Recipient],
  state: State,
) -> Bool {
  now.entries.size == was.entries.size and changes_only(was, now, change => {
    is_named = change.number == number and recipients.has(change.recipient)
    change.after == if is_named { state } else { change.before }
  })
}

spec fn Change.stays_or_settles(self) -> Bool {
  if @before == :waiting { @after is not none } else { @after == @before }
}

// This is the latest revision, and the recipient was behind.
spec fn Change.is_missed(self, was: Queue, audience: Audience) -> Bool {
  @is_latest and is_behind(was, audience, @recipient)
}

// An accepted copy stays accepted. Any copy may have arrived, so none begins to wait again if its
// recipient has a later one.
pub spec fn repeats_and_reorders_nothing(was: Queue, now: Queue) -> Bool {
  now.entries.size >= was.entries.size and every at, entry in was.entries {
    every recipient: Recipient {
      state = now.entries[at].state_for(recipient)
      (entry.state_for(recipient) != :accepted or state == :accepted)
        and if state == :waiting and entry.state_for(recipient) != :waiting {
          every later in at + 1..was.entries.size {
            was.entries[later].list_or_own_state(recipient) is none
          }
        }
    }
  }
}
