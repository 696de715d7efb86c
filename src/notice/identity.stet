// The identity of a notice. Changing how it is written would give a notice that is waiting in
// someone's outbox a second identity.
pub module

import codec
import windows { RevisionNumber, WindowId }

// Returns the Message-ID, without its angle brackets. The domain is fixed, so that the identity
// outlasts a change of sender. The window is in hex, so that any id fits in a header, and ids that
// differ only in case stay apart in a mail reader that ignores case.
pub fn message_id(window: WindowId, number: RevisionNumber) -> Text {
  "{number}.{codec.hex(window)}@window-notices.invalid"
}

// Two notices have the same identity exactly when their windows and numbers are the same.
pub proof fn identities_are_distinct(
  a: WindowId,
  m: RevisionNumber,
  b: WindowId,
  n: RevisionNumber,
) {
  claim (message_id(a, m) == message_id(b, n)) == (a == b and m == n)
}

expect message_id("db", 2) == "2.6462@window-notices.invalid"
expect message_id("é @>", 0) == "0.c3a920403e@window-notices.invalid"
expect message_id("x".repeat(100), Int.max_value()).size + "<>".size <= 250
