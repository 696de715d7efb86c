// Values that the tests of several modules use.
pub module

import smtp
import ./subscribers { Audience, Subscriber, Subscribers, key_of }

pub fn address(text: Str) -> smtp.Address { smtp.Address.parse(text) else panic("a valid address") }

pub fn the_list() -> Audience { :list(address("announce@example.com")) }

// Takes entries such as "ann", who follows every window, "bob:api,dns" and "cy:".
pub fn people(entries: [Str]) -> Audience {
  var subscribers = Subscribers()
  for entry in entries {
    (name, followed) = entry.cut(':')
    subscriber = Subscriber {
      address: address("{name}@example.com"),
      services: followed.map(names => Set.of(names.split(',').map(service => "{service}"))),
    }

    subscribers[key_of(subscriber.address)] = subscriber
  }

  :subscribers(subscribers)
}
