# Reviews

## 2027-01-07, at 5da7caf
No bug found.

### What was tried
All of it on the built program, with a scripted relay on the loopback address.
- Odd titles, notes, ids, times, revision numbers and addresses, read back by another mail parser.
- 27 odd answers at each of six SMTP steps, with and without pipelining. Also HELO, and signing in
  by PLAIN and LOGIN over TLS. No copy was marked without a yes, and nothing panicked.
- 150 random histories (33,778 mails) with `send`, `skip`, `unskip` and `status` at the same time,
  kills, refusals, lost replies, changing subscribers and the move. No recorded copy was sent again,
  none was lost or out of order, and every retry was the same mail.
- Outbox files cut at every byte, links, one outbox inside another, a file size limit, input from a
  pipe, a full standard output, and an outbox from the release before subscribers.
- Size, one timing each: 20,000 subscribers with 20 earlier revisions took 32 s, 3,000 windows of
  two revisions 10 s, and 2,000 revisions of one window 2 s.

### For the owner to decide
README.md or NOTES.md allows each of these, and each was seen. The likeliest to hurt come first.

1. **Someone who returns to the file is mailed an outdated time, and never the current one.** Queue
   `db` 1 for ann while the relay is down. Take her out of the file, send `db` 2, which starts a day
   earlier, and put her back. The next `send` mails her revision 1 alone and exits with 0. Nothing
   tells her or the operator about revision 2. `unskip db 1` leads to the same if her copy was
   skipped. Should she get the window's latest revision too?
2. **Trouble with one address can stop everyone's mail, on every run.** Have the relay answer 554 to
   `DATA`, answer 421 to `RCPT`, or hang up at `RCPT`, only for a@x.com. With b@x.com also listed
   and two windows queued, each run stops at a's copy with exit 1, and b gets nothing. Skipping that
   copy only gets as far as a's copy of the next window. Should the run try another address before
   it gives up on the relay?
3. **Losing a `.queue.recent` file repeats notices, out of order, without warning.** After a clean
   run that mails `db` 1 and 2 to one subscriber, the `.queue` file still says that both are
   waiting. Delete the `.recent` file, as a copy of just `*.queue` would, and `send` mails 1 and 2
   again with exit 0. Restoring an older outbox, even during a run, also repeats what it has
   forgotten. Should a run that ends cleanly leave everything in the `.queue` file?
4. **`skip` without `--address` can leave copies waiting, and doesn't say so.** With ann's `db` 1
   and 2 waiting, and only bob's 2, `skip db 2` prints bob's and exits with 0. Ann's stays queued,
   though the operator may have meant to withdraw the revision. Should `skip` name the copies that
   it leaves, as `unskip` does?
5. **A skip can't be undone once a later revision waits behind it,** even if the relay was never
   reached. This is the open question in NOTES.md.
6. **A mistyped revision number can't be taken back.** Queue 40 for 4 and skip it before it is
   mailed. Revision 4 is still refused, with exit 1, so the window has to go on from 41.
7. **A correction to a waiting revision isn't used.** Queue `db` 1 while the relay is down, and mend
   its title. The next run reports the edit and exits with 1, but it also mails the first wording.
8. **A revision that is queued while the subscribers file is `[]` never goes to anyone.** Only that
   run says so. Once the file is mended, `send` mails nothing and exits with 0.

## 2027-01-07, second review, at 652111b
Two small bugs. Both are reported when they happen, and neither loses or repeats a notice.

### Bugs
1. **A relay that is slow to begin TLS gets 25 seconds, and not five minutes.**
   - Input: `send --tls implicit`, with one revision waiting and a busy relay that takes the
     connection, waits 40 s, and then works normally. With STARTTLS, have it answer 220 to that
     command and then wait 45 s.
   - Right answer: the notice is mailed, with exit 0. NOTES.md says "The relay has five minutes to
     ask for a notice", and the same 40 s wait does work with `--tls off`.
   - Seen: after 25 s, "stays queued, like all that aren't mailed yet: TLS failed: the TLS handshake
     timed out", and exit 1. That ends the run's sending for everyone.
2. **An outbox whose path ends in `/.` can be started and listed, but not used.**
   - Input: `init --outbox box/.`, and then `send`, `skip` or `unskip` with `--outbox box/.`.
   - Right answer: the same as with `--outbox box`, which is the same folder. README.md gives exit 3
     for an outbox that isn't there or can't be read or written, and this one is fine.
   - Seen: `init` prints "created the outbox" and `status` exits with 0. The other three exit with 3
     and `the outbox can't be used: "(an invalid path, such as one with a name that's empty,
     . or .., or contains a slash)": the path or the operation is invalid`. The paths `.`, `./` and
     `box/` all work.

### What was tried
All of it on the built program, with a scripted relay on the loopback address. Power cuts weren't.
- The relay's time limits in real time, with each `--tls`: answers just before and after five and
  ten minutes, and answers that trickle in. Both limits held, apart from bug 1, and a relay that
  stops reading a 16 MB notice, which is given up after 30 s.
- An I/O error, a full disk or a kill at each file and socket system call of `send`, `skip` and
  `unskip`, 1,584 runs in all. No line was printed before its change was saved, no recorded copy was
  sent again, and the next run always finished the job in order. Also four signals, each at
  four SMTP steps.
- Both files, their folder, a link to them, or the outbox replaced while a run waits for the lock.
  Also `status` beside a run of 4,000 windows, and about 30 spellings of the outbox's path.
- Nearly every Unicode character, and 3,000 awkward mixes, as title, service and note, read back by
  another mail parser. Also times finer than a millisecond, leap seconds, ids that look like
  options, odd passwords, IPv6, replies smuggled in before TLS, and a relay's rate limit.
- Size, one timing each: 100,000 subscribers took 139 s, or 165 s with five earlier revisions, and
  2,500 over STARTTLS took 8 s. A run with nothing to mail took 2 s and 725 MB on 500 windows of
  three revisions for 5,000 subscribers.

### For the owner to decide
These are in addition to the eight above. Each was seen, and the likeliest to hurt come first.

9. **A misspelled service leaves its followers unmailed, without warning.** Ann follows `api`, ops
   follows every window, and a revision lists `API`. Only ops is mailed, and the run exits with 0.
   One subscriber who follows everything means that "goes to nobody" is never printed. Should `send`
   name a service that no subscriber lists?
10. **One unanswered copy delays everyone's for ten minutes, and `skip` can't cut that short.** Have
    the relay never confirm a@x.com's copy. b@x.com's went 600 s later, and a `skip` of a's copy
    waited as long. Does rule 10's "never holds up" allow that?
11. **Someone whose address changes is left with an outdated notice.** Ann follows `api` and is
    mailed `db` 1. Change her address in the file, and send `db` 2, which drops `api`. Only ops,
    who follows everything, is mailed, with exit 0. Should an entry name its earlier addresses?
12. **An invisible direction mark in one title stops every new revision.** Put U+200F, which is
    common in pasted Hebrew or Arabic, in a title. No window is queued, and the message is "must be
    one line of text that isn't blank", which the title appears to be. Should it name the character?
13. **Disk writes grow with the square of the number of subscribers.** One revision for 100,000
    wrote 4.5 GB, or 25 GB with five earlier revisions. Is a list of that size expected?
