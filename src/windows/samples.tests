// Values that the tests of several modules use.
pub module

import time
import ./windows { Revision, RevisionNumber, WindowId }

pub fn at(timestamp: Str) -> Moment { time.parse(timestamp) else panic("a valid time") }

pub fn revision(window: WindowId, number: RevisionNumber) -> Revision {
  Revision {
    window,
    number,
    title: "Database upgrade",
    start: at("2027-03-06T22:00:00Z"),
    end: at("2027-03-07T02:00:00Z"),
    services: ["api", "billing"],
  }
}
