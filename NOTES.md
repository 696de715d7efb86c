# Notes

## Rules that must always hold
1. I get a notice for each revision. One that is queued stays queued, through crashes and refusals,
   until the relay accepts it or the operator gives it up.
2. A notice's identity depends only on its window and its revision number, and no two notices share
   one.
3. A revision whose acceptance is recorded is never sent to me again.
4. If a revision may or may not have reached me, it is sent again with the same identity, so I see
   one message.
5. I am never mailed a revision of a window after a later revision of that window.
6. Only `init` starts an outbox, and nothing is mailed without one.
7. `init` never changes an outbox that exists.
8. A list of changes always compares with the revision queued just before, and only if that one was
   accepted.

## Other rules
- Revision numbers start at 0 or above, may have gaps, and may come in any order in the file.
- A window's id is one line of up to 100 bytes, so that its Message-ID and its file's name fit in
  250. Ids are compared exactly, so `DB` and `db` are two windows.
- A window ends after it starts. One that is already over is still announced.
- Any mistake in the windows file, such as an unknown field or two different entries with one
  number, means that nothing new is queued. What was queued earlier is still mailed.
- A revision that turns up after a later one was queued is reported and never mailed, even if the
  later one was skipped. So after 40 is typed for 4, the window has to go on from 41.
- A revision that is edited after it was queued keeps its first wording, even if it is still
  waiting. It is reported on every run until the edit is undone or the entry is removed. Reordering
  its services isn't an edit.
- A notice gives the whole window in UTC, and is threaded as a reply to the last revision that was
  accepted. Its date is when it was queued.
- A notice lists what has changed since the revision queued just before it. If that one was skipped,
  it says "This replaces all earlier notices about this window." instead, even if none was accepted.
- Each notice goes to the one address in `--to`. Neither that nor the sender is stored, so a waiting
  notice has those of the run that mails it.
- A run tries each notice once. A notice that is refused or unconfirmed holds up its own window, and
  no other, until it is accepted or skipped. Any trouble before the relay asks for the notice's
  text, as with the connection, the login or the addresses, ends the run's sending.
- The relay has five minutes to ask for a notice, and ten more to confirm it.
- Only a window's earliest waiting revision can be skipped. A skipped one is never sent again,
  though it may have arrived earlier without being confirmed.
- Nothing is mailed while its window's file in the outbox can't be written, as on a full disk. The
  run stops there.
- `send` and `skip` wait for any other run on the same outbox. `status` and `init` don't.
- A folder is an outbox if it holds the file `window-notices.outbox`, which `init` writes, or a
  queue file, even a damaged one. That is any name that ends in `.queue` and isn't hidden.
- A file in the outbox that can't be read, has no entries or has them out of order stops every
  command, rather than risk mailing its window again.
- A queue file that is deleted, restored or altered into another well-formed one isn't detected.
