# Notes

## Open questions
- **Who are the subscribers?** The spec names no list of them, and speaks of a revision as accepted
  or not. So each notice goes to one address, the subscribers' mailing list.
- **Should a notice that the relay keeps refusing hold up its window?** It does, since a refusal may
  be a passing fault and every revision is owed a notice. The operator can give it up by hand.
- **What about a revision that turns up after a later one was queued?** The later one may be in
  people's mailboxes already, so the order wins: it is reported, and never mailed. That holds even
  if the later one was skipped, so after 40 is typed for 4, the window has to go on from 41.
- **Should `send` refuse an outbox that isn't there?** It starts a new one, so a mistyped path or an
  unmounted disk mails the whole file again, earlier revisions included, and exits with 0. The
  alternative is a command that creates the outbox, once.
- **Should the outbox notice a lost or altered file?** If a window's file is deleted, restored from
  a backup or changed into another well-formed queue, what it forgets is mailed again. Checksums and
  a list of the files would catch most of that, but would change the saved format.
- **What should follow a skipped notice that may have arrived?** The next one lists the changes
  since the last that was accepted. If the skipped one moved the start and the next moves it back,
  that reads "Nothing has changed". The alternative is to leave the list out after a skip.
- **Should an edit hold back a notice that is still waiting?** It doesn't: the first wording may
  have arrived already, so that is mailed, and the edit is reported. So a mistake that is corrected
  in place during a relay's outage still goes out, unless the operator skips it.

## Rules that must always hold
1. I get a notice for each revision. One that is queued stays queued, through crashes and refusals,
   until the relay accepts it or the operator gives it up.
2. A notice's identity depends only on its window and its revision number, and no two notices share
   one.
3. A revision whose acceptance is recorded is never sent to me again.
4. If a revision may or may not have reached me, it is sent again with the same identity, so I see
   one message.
5. I am never mailed a revision of a window after a later revision of that window.

## Other rules
- Revision numbers start at 0 or above, may have gaps, and may come in any order in the file.
- A window's id is one line of up to 100 bytes, so that its Message-ID and its file's name fit in
  250. Ids are compared exactly, so `DB` and `db` are two windows.
- A window ends after it starts. One that is already over is still announced.
- Any mistake in the windows file, such as an unknown field or two different entries with one
  number, means that nothing new is queued. What was queued earlier is still mailed.
- A revision that is edited after it was queued keeps its first wording, and is reported on every
  run until the edit is undone or the entry is removed. Reordering its services isn't an edit.
- A notice gives the whole window in UTC, says what has changed since the last revision that was
  accepted, and is threaded as a reply to that one. Its date is when it was queued.
- The sender and the list aren't stored, so a waiting notice goes to those of the run that mails it.
- A run tries each notice once. A notice that is refused or unconfirmed holds up only its own
  window. Any trouble before the relay asks for the notice's text, as with the connection, the
  login or the addresses, ends the run's sending.
- The relay has five minutes to ask for a notice, and ten more to confirm it.
- Only a window's earliest waiting revision can be skipped. A skipped one is never sent again,
  though it may have arrived earlier without being confirmed.
- Nothing is mailed while its window's file in the outbox can't be written, as on a full disk. The
  run stops there.
- `send` and `skip` wait for any other run on the same outbox. `status` doesn't.
- A file in the outbox that can't be read, has no entries or has them out of order stops every
  command, rather than risk mailing its window again.
