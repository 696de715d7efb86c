# Notes

## Open questions
None.

## Rules that must always hold
"I" am one subscriber, or the mailing list until the move from it.

1. I get a notice for each revision that is queued for me. It stays queued, through crashes and
   refusals, until the relay accepts it or the operator gives it up.
2. A notice's identity depends only on its window and its revision number. All copies of a revision
   share it, and no two revisions do.
3. A revision whose acceptance for me is recorded is never sent to me again.
4. If a revision may or may not have reached me, it is sent again with the same identity, so I see
   one message.
5. I am never mailed a revision of a window after a later revision of that window.
6. Only `init` starts an outbox, and nothing is mailed without one.
7. `init` never changes an outbox that exists.
8. A list of changes always compares with the revision queued just before, and only if that one was
   accepted for me.
9. Once a revision of a window is queued for me, so is every later one that's queued while I'm in
   the subscribers file.
10. Another subscriber's refused or unconfirmed copy never holds up or repeats mine, and no copy
    shows another subscriber's address. Once the relay has accepted the sender, trouble with their
    copy never keeps mine from being tried in that run.
11. A copy that was accepted is never put back.
12. `unskip` changes only the copies that were asked for, and prints one only once that's saved.
13. If I'm in the file and have a copy of my own of a window, `send` exits with 0 only when my copy
    of its latest revision is accepted or skipped.
14. `skip` exits with 0 only if no copy that was asked for is still waiting.

## Other rules
- Revision numbers start at 0 or above, may have gaps, and may come in any order in the file.
- A window's id is one line of up to 100 bytes, so that its Message-ID and its file's name fit in
  250. Ids are compared exactly, so `DB` and `db` are two windows.
- A window ends after it starts. One that is already over is still announced.
- Any mistake in the windows file, such as an unknown field or two different entries with one
  number, means that nothing new is queued. What was queued earlier is still mailed.
- A revision that turns up after a later one was queued is reported and never mailed, even if the
  later one was skipped. So after 40 is typed for 4, the window has to go on from 41.
- A revision that is edited after it was queued keeps its first wording, even if it is still
  waiting. It is reported on every run until the edit is undone or the entry is removed. Reordering
  its services isn't an edit.
- A subscriber's address is ASCII, as `--to` is. `"services": null` is a mistake in the file, since
  it could mean every window or none. A file that lists no subscribers is fine.
- The subscribers file is read once in a run, after any wait for another run.
- A notice gives the whole window in UTC, and is threaded as a reply to the last revision that was
  accepted for its address. Its date is when it was queued.
- A notice lists what has changed since the window's revision just before it, if that was accepted
  for its address. Otherwise it says "This replaces all earlier notices about this window.", even if
  none was accepted. An address's first copy of a window has neither.
- In choosing, threading and wording copies, a list notice counts as every subscriber's copy, even a
  skipped one. So a window that began on the list goes on to everyone in the file. It doesn't count
  for `--address` in `skip` or `unskip`, or as a copy of their own that earns them a latest revision
  that was queued without them.
- Someone who returns in a run that queues several revisions of their window gets each of those, by
  rule 9.
- The sender, the list's address and the spelling of a subscriber's aren't stored, so a waiting
  notice has those of the run that mails it.
- A run tries each copy once, a window at a time, by revision and then address. A copy that is
  refused or unconfirmed holds up only that address's later copies of that window, until it is
  accepted or skipped.
- A subscriber's address is given only once the relay has accepted the sender, even if the relay
  offers pipelining. From then on a 421, a hang-up or silence is that copy's own trouble too.
- With `--to`, any trouble before the relay asks for the notice's text ends the run's sending.
- A run with `--subscribers` that queues nothing doesn't make the move from the list. One that
  queues a revision for nobody does.
- The relay has 10 seconds to take the connection, five minutes to ask for a notice, and ten more to
  confirm it. Within those, it has only 25 seconds for the TLS handshake, with `--tls implicit` or
  after STARTTLS, and 30 seconds to read each 64 KB of a notice.
- Only an address's earliest waiting copy of a window can be skipped, whether or not the address is
  still in the file. A skipped one isn't sent again unless it is put back, though it may have
  arrived earlier without being confirmed.
- If several earlier revisions are in the way of a skip, the one that is named is the earliest.
- Only an address's latest copy of a window can be put back, whether or not the address is still in
  the file. A later revision that was queued without them is no obstacle. The copy then waits like
  any other, with the identity and date that it was queued with, and can be skipped again. Once
  `send` has queued them the latest revision, as it does on their return, it is too late.
- `send` doesn't record its tries. So a later copy that is only waiting or skipped may have arrived,
  and by rule 5 it keeps an earlier one from being put back.
- A list notice can be put back only if it is its window's latest, and no window in the outbox has
  been queued for subscribers. It then holds up the move, like any list notice that waits.
- `unskip` names each skipped copy that it can't put back, with the reason, puts back the others and
  exits with 1. It also exits with 1 if nothing that was asked for is skipped.
- Nothing is mailed while its window's file in the outbox can't be written, as on a full disk. The
  run stops there.
- `send`, `skip` and `unskip` wait for any other run on the same outbox, however each spells its
  path, such as `box` or `box/.`. `status` and `init` don't wait.
- A folder is an outbox if it holds the file `window-notices.outbox`, which `init` writes, or a
  queue file, even a damaged one. That is any name that ends in `.queue` and isn't hidden.
- A window's latest acceptances for subscribers, up to 100, are in a `.queue.recent` file beside its
  queue file. They move to the queue file whenever that is saved.
- A file in the outbox that can't be read, has no entries, has them out of order or records an
  acceptance that can't have happened stops every command, rather than risk mailing its window
  again.
- A queue file or a `.recent` file that is deleted, restored or altered into another well-formed one
  isn't detected.
