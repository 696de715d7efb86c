// Who is mailed: the subscribers, what each follows, and the file that lists them.
pub module

import json { Json }
import smtp
import windows { Line, Revision }

// A subscriber's address as it is compared, stored and printed.
pub type AddressKey = Line
  where not it.bytes.any(byte => byte is 'A'..='Z'), "must be in lower case"

pub fn key_of(address: smtp.Address) -> AddressKey { address.as_str().lower_ascii() }

pub data Subscriber {
  address: smtp.Address,  // This is spelled as in the file.
  services: Set<Text>?,   // This is none for someone who follows every window.
}

pub fn Subscriber.follows(self, revision: Revision) -> Bool {
  services = @services else return true
  revision.services.any(service => services.has(service))
}

pub type Subscribers = Map<AddressKey, Subscriber>

pub spec fn is_keyed_by_address(subscribers: Subscribers) -> Bool {
  every key, subscriber in subscribers { key == key_of(subscriber.address) }
}

// Whom a run mails.
pub type Audience = list(smtp.Address) | subscribers(Subscribers)

// Whom one copy is for. The list is the same recipient whatever its address is.
pub type Recipient = list | subscriber(AddressKey)

// Returns none if this run doesn't mail the recipient.
pub fn Audience.address_of(self, recipient: Recipient) -> smtp.Address? {
  // Everyone who is listed is mailed at their own address, and nobody else is mailed.
  claim if self is :list(address) {
    result == if recipient is :list { address } else { none }
  }

  claim if self is :subscribers(listed) {
    if recipient is :subscriber(key) and listed.has(key) {
      result == listed[key].address
    } else {
      result is none
    }
  }

  match (self, recipient) {
    (:list(address), :list) => address
    (:subscribers(subscribers), :subscriber(key)) => subscribers.get(key)?.address
    else => none
  }
}

// An entry of the file. A null could mean every window or none, so it is refused.
data Listing { address: Text, services: List<Text>? }

Listing is Json { null_is_none = false }

pub type Mistake = bad_address(Text) | repeated_address(AddressKey)

pub Mistake is Shown {
  fn text(self) -> LogLine {
    match self {
      :bad_address(text) => "{text} isn't one email address"
      :repeated_address(key) => "{key} is listed more than once"
    }
  }
}

// Reads a subscribers file.
pub fn parse(file: [u8]) -> Subscribers fails Mistake | json.Error {
  claim if succeeds { is_keyed_by_address(result) }

  var subscribers = Subscribers()
  for listing in json.decode_strict<List<Listing>>(file) {
    address = smtp.Address.parse(listing.address) else fail Mistake.bad_address(listing.address)
    key = key_of(address)
    if subscribers.has(key) { fail Mistake.repeated_address(key) }
    subscribers[key] = Subscriber {
      address,
      services: listing.services.map(names => Set.of(names)),
    }
  }

  subscribers
}
