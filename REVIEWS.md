# Reviews

## 2027-01-07, at 5da7caf
No bug found.

### What was tried
All of it on the built program, with a scripted relay on the loopback address.
- Odd titles, notes, ids, times, revision numbers and addresses, read back by another mail parser.
- 27 odd answers at each of six SMTP steps, with and without pipelining. Also HELO, and signing in
  by PLAIN and LOGIN over TLS. No copy was marked without a yes, and nothing panicked.
- 150 random histories (33,778 mails) with `send`, `skip`, `unskip` and `status` at the same time,
  kills, refusals, lost replies, changing subscribers and the move. No recorded copy was sent again,
  none was lost or out of order, and every retry was the same mail.
- Outbox files cut at every byte, links, one outbox inside another, a file size limit, input from a
  pipe, a full standard output, and an outbox from the release before subscribers.
- Size, one timing each: 20,000 subscribers with 20 earlier revisions took 32 s, 3,000 windows of
  two revisions 10 s, and 2,000 revisions of one window 2 s.

### For the owner to decide
README.md or NOTES.md allows each of these, and each was seen. The likeliest to hurt come first.

1. **Someone who returns to the file is mailed an outdated time, and never the current one.** Queue
   `db` 1 for ann while the relay is down. Take her out of the file, send `db` 2, which starts a day
   earlier, and put her back. The next `send` mails her revision 1 alone and exits with 0. Nothing
   tells her or the operator about revision 2. `unskip db 1` leads to the same if her copy was
   skipped. Should she get the window's latest revision too?
2. **Trouble with one address can stop everyone's mail, on every run.** Have the relay answer 554 to
   `DATA`, answer 421 to `RCPT`, or hang up at `RCPT`, only for a@x.com. With b@x.com also listed
   and two windows queued, each run stops at a's copy with exit 1, and b gets nothing. Skipping that
   copy only gets as far as a's copy of the next window. Should the run try another address before
   it gives up on the relay?
3. **Losing a `.queue.recent` file repeats notices, out of order, without warning.** After a clean
   run that mails `db` 1 and 2 to one subscriber, the `.queue` file still says that both are
   waiting. Delete the `.recent` file, as a copy of just `*.queue` would, and `send` mails 1 and 2
   again with exit 0. Restoring an older outbox, even during a run, also repeats what it has
   forgotten. Should a run that ends cleanly leave everything in the `.queue` file?
4. **`skip` without `--address` can leave copies waiting, and doesn't say so.** With ann's `db` 1
   and 2 waiting, and only bob's 2, `skip db 2` prints bob's and exits with 0. Ann's stays queued,
   though the operator may have meant to withdraw the revision. Should `skip` name the copies that
   it leaves, as `unskip` does?
5. **A skip can't be undone once a later revision waits behind it,** even if the relay was never
   reached. This is the open question in NOTES.md.
6. **A mistyped revision number can't be taken back.** Queue 40 for 4 and skip it before it is
   mailed. Revision 4 is still refused, with exit 1, so the window has to go on from 41.
7. **A correction to a waiting revision isn't used.** Queue `db` 1 while the relay is down, and mend
   its title. The next run reports the edit and exits with 1, but it also mails the first wording.
8. **A revision that is queued while the subscribers file is `[]` never goes to anyone.** Only that
   run says so. Once the file is mended, `send` mails nothing and exits with 0.
