# Notes

## Rules that must always hold
"I" am one subscriber, or the mailing list until the move from it.

1. I get a notice for each revision that is queued for me. It stays queued, through crashes and
   refusals, until the relay accepts it or the operator gives it up.
2. A notice's identity depends only on its window and its revision number, and no two revisions
   share one. So a copy that may or may not have reached me is sent again with the same identity,
   and I see one message.
3. A copy whose acceptance is recorded is never sent again, and never put back.
4. I am never mailed a revision of a window after a later revision of that window.
5. Only `init` starts an outbox, it never changes one that exists, and nothing is mailed without
   one.
6. A list of changes always compares with the revision queued just before, and only if that one was
   accepted for me.
7. Once I have a copy of a window, I get one of every later revision that is queued while I'm in the
   subscribers file. If I'm in the file and have a copy of my own, `send` exits with 0 only when my
   copy of the window's latest revision is accepted or skipped.
8. Another subscriber's refused or unconfirmed copy never holds up or repeats mine, and no copy
   shows another subscriber's address. Once the relay has accepted the sender, trouble with their
   copy never keeps mine from being tried in that run.
9. `skip` and `unskip` change only the copies that were asked for, and print one only once that's
   saved. `skip` exits with 0 only if no copy that was asked for is still waiting.

## Other rules
### The two files
- Revision numbers start at 0 or above, may have gaps, and may come in any order in the file.
- A window's id, its title and each service are one line of text, with no control character or
  direction mark. An id has up to 100 bytes, so that its Message-ID and its file's name fit in 250.
  Ids are compared exactly, so `DB` and `db` are two windows.
- A window ends after it starts. One that is already over is still announced.
- Any mistake in the windows file, such as an unknown field or two different entries with one
  number, means that nothing new is queued. What was queued earlier is still mailed.
- A revision that turns up after a later one was queued is reported and never mailed, even if the
  later one was skipped. So after 40 is typed for 4, the window has to go on from 41.
- A revision that is edited after it was queued keeps its first wording, even if it is still
  waiting. It is reported on every run until the edit is undone or the entry is removed. Reordering
  its services isn't an edit.
- A subscriber's address is ASCII, as `--to` is. `"services": null` is a mistake in the file, since
  it could mean every window or none. A file that lists no subscribers is fine.
- The subscribers file is read once in a run, after any wait for another run.

### Notices
- A notice is threaded as a reply to the last revision that was accepted for its address. Its date
  is when its revision was queued.
- An address's first copy of a window has no list of changes. Any other that can't have one by
  rule 6 says "This replaces all earlier notices about this window.", even if none was accepted.
- A list notice is taken for every subscriber's copy even if it was skipped, and in threading and
  wording too.
- The sender, the list's address and the spelling of a subscriber's aren't stored, so a waiting
  notice has those of the run that mails it.
- A run mails a window at a time, by revision and then address.
- A subscriber's address is given only once the relay has accepted the sender, even if the relay
  offers pipelining.

### Skipping and putting back
- `--address` needn't be in the subscribers file, and never picks a list notice.
- If several earlier revisions are in the way of a skip, the one that is named is the earliest.

### The outbox
- Nothing is mailed while its window's file in the outbox can't be written, as on a full disk. The
  run stops there.
- `send`, `skip` and `unskip` wait for any other run on the same outbox, however each spells its
  path, such as `box` or `box/.`. `status` and `init` don't wait.
- A folder is an outbox if it holds the file `window-notices.outbox`, which `init` writes, or a
  queue file, even a damaged one. That is any name that ends in `.queue` and isn't hidden.
- A window's latest acceptances for subscribers, up to 100, are in a `.queue.recent` file beside its
  queue file. They move to the queue file whenever that is saved.
- A file in the outbox that can't be read, has no entries, has them out of order or records an
  acceptance that can't have happened stops every command, rather than risk mailing its window
  again.
