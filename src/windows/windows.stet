// What operators publish: the revisions of maintenance windows, and the file that lists them.
pub module

import json { Json }
import time

// An id is written in hex in a Message-ID and in a file name, which both have to fit in 250 bytes.
pub type WindowId = Line where it.size <= 100, "can't be longer than 100 bytes"

pub type RevisionNumber = Int where it >= 0

// An offset can carry a time past the years that RFC 3339 can write back.
pub type Time = Moment
  where time.min_millis <= it.ms() <= time.max_millis, "must be in the years 0 to 9999 in UTC"

// Text that can go in a mail's subject, or on a terminal.
pub type Line = Text where is_one_line(it), "must be one line of text that isn't blank"

fn is_one_line(text: Str) -> Bool {
  not text.is_blank() and not text.chars.any(char => char.is_unsafe_to_print())
}

// A window as it stood at one revision.
pub data Revision {
  window: WindowId,
  number: RevisionNumber,
  title: Line,
  start: Time,
  end: Time,
  services: List<Line>,
  note: Text = "",
} where start < end, "must end after it starts"

pub Revision is Json { number as "revision" }

// Returns true if a subscriber would learn the same from both. The order of services says nothing.
pub fn Revision.says_the_same_as(self, other: Revision) -> Bool {
  Set.of(@services) == Set.of(other.services)
    and Revision { ..self, services: other.services } == other
}

pub spec fn is_ascending(revisions: [Revision]) -> Bool {
  every later in 0..revisions.size {
    every earlier in 0..later { revisions[earlier].number < revisions[later].number }
  }
}

// Two entries of the file have the same window and number, and disagree.
pub data Ambiguous { window: WindowId, number: RevisionNumber }

pub Ambiguous is Shown {
  fn text(self) -> LogLine { "{@window} has two different revisions numbered {@number}" }
}

// Reads a windows file. Returns each window's revisions once, from the lowest number up.
pub fn parse(file: [u8]) -> Map<WindowId, List<Revision>> fails Ambiguous | json.Error {
  claim if succeeds {
    every window, revisions in result {
      is_ascending(revisions) and every revision in revisions { revision.window == window }
    }
  }

  claim if succeeds {
    any json.decode_strict<List<Revision>>(source, _, _) returned listed {
      source == file and has_just(listed, result)
    }
  }

  sorted = json.decode_strict<List<Revision>>(file).sorted_by(each => each.number)
  var windows = Map<WindowId, List<Revision>>()
  for at, revision in sorted {
    invariant has_just(sorted[..at], windows)
    invariant every window, kept in windows {
      is_ascending(kept) and every one in kept { one.window == window }
    }

    edit revisions = windows.get_or_insert(revision.window, [])
    if revisions.last() is some(previous) and previous.number == revision.number {
      if previous.says_the_same_as(revision) { continue }
      fail Ambiguous { window: revision.window, number: revision.number }
    }

    revisions.push(revision)
  }

  windows
}

// Each number that is listed for a window is there, and nothing is there that isn't listed.
spec fn has_just(listed: [Revision], windows: Map<WindowId, List<Revision>>) -> Bool {
  (every revision in listed {
    windows.get(revision.window) is some(kept) and any one in kept { one.number == revision.number }
  })
    and every _, kept in windows {
      every one in kept { listed.has(one) }
    }
}
