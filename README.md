# window-notices

Mails one notice for each revision of a maintenance window. It queues new revisions in an outbox on
disk and mails them from there, so after a crash or a relay's outage you just run it again.

## Running it
Build it with `stet release`, which writes the program to out/main. Keep that folder together.

Begin by starting an outbox. Run this once, by hand, and never from cron, where it would start a
second outbox whenever the first one's disk was missing:

    out/main init --outbox outbox

List the revisions in a JSON file, such as windows.json:

```json
[
  {"window": "acme/db-upgrade", "revision": 1, "title": "Database upgrade",
   "start": "2027-03-06T22:00:00Z", "end": "2027-03-07T02:00:00Z", "services": ["api"]},
  {"window": "acme/db-upgrade", "revision": 2, "title": "Database upgrade",
   "start": "2027-03-06T22:00:00Z", "end": "2027-03-07T04:00:00Z", "services": ["api", "billing"],
   "note": "The copy is slower than we hoped."}
]
```

To revise a window, add an entry with a higher number, in which only `note` is optional. An entry
may be removed once it is queued. Then, by hand or from cron:

    out/main send windows.json --outbox outbox --relay localhost:2525 --tls off \
      --from ops@example.com --to announce@example.com
    out/main status --outbox outbox
    out/main skip acme/db-upgrade 1 --outbox outbox

- `init` makes the folder and its parents if need be, and leaves any other files there alone. If the
  folder is an outbox already, it changes nothing. One that holds a window's queue file counts, so
  an outbox from before `init` needs no extra step.
- `send` queues and mails. `--to` is the subscribers' mailing list. Without `--tls`, the relay has
  to offer STARTTLS, and `--tls implicit` is for port 465. `--user NAME` signs in with the password
  in `SMTP_PASSWORD`. `SSL_CERT_FILE` can name a certificate authority of your own.
- `status` lists each revision as waiting, accepted or skipped.
- `skip` gives up a notice that the relay keeps refusing, so that its window's later ones can go.
  The next one lists no changes, and says that it replaces all earlier notices.

It exits with 0 if all went well, 1 if a revision or the windows file needs attention or `init`
finds an outbox, 2 for a wrong command line, and 3 if the outbox isn't there or can't be read or
written.

Keep the outbox: it is the only record of what was mailed, and a new one mails the whole windows
file. Given a path that isn't an outbox, `send`, `status` and `skip` create and mail nothing.

Leave its files alone, too. A window's queue file that is deleted, restored from a backup or altered
into another well-formed one isn't detected, so what it has forgotten can be mailed again.
Nor does a run notice if the folder is emptied or replaced after the run has loaded it.

A notice's Message-ID comes from its `window` and `revision` alone, so never reuse a window's id,
and put your organization's name in it.

## What is proved
These are about one command. "The outbox" is what that command loaded and what it has saved since.
- **Identity.** Two pairs of window and revision number get the same identity only if they are the
  same pair. Every notice's text has a `Message-ID` line with its identity, and that text is what
  the SMTP client is given.
- **The outbox.** `send` and `skip` save and mail nothing until they have found `init`'s marker or a
  queue file in the folder. Only `init` writes the marker. It writes nothing unless it has looked
  and found neither, and it never replaces a file.
- **Queuing.** If the windows file can be used, each revision in it that is later than all of its
  window's queued ones is saved as waiting, unless the outbox fails. Nothing else is added.
- **History.** A window's queue stays in order of revision. No save loses or rewords an entry, and
  an entry that is accepted or skipped stays so.
- **Sending.** A revision is sent only if this run has saved it as waiting, and at most once in a
  run. It is later than all of its window's that were accepted, skipped or sent before it.
- **Accepting.** `send` marks a revision only after the SMTP client has reported the relay's yes.
  That mark is saved before its window's next notice is sent, and before the run ends, unless the
  save fails.
- **Progress.** Each window's saved queue is mailed until nothing in it waits, or a notice isn't
  accepted. Other windows still get their turn, unless a save fails or the relay is unavailable. It
  counts as unavailable exactly when the trouble came before the SMTP client was given the notice.
- **Contents.** The code that writes a notice is given the revision and the date that were queued,
  the last revision of its window that was accepted, and whether the one just before was skipped.
  It works out changes only against the revision queued just before, and only if that one was
  accepted. The words that it writes are only tested.
- **Skipping.** `skip` changes only the revision that it was given, and reports success only once
  that is saved.
- **Locking.** `send` and `skip` take a lock before they load the outbox, and `send` before it reads
  the windows file. That it is the outbox's own lock is only tested.

## What is only tested
The proofs stop at the disk, the SMTP client and the JSON reader.
- That the rules carry over from one run to the next: a load gives what was last saved, through
  kills, power cuts and a failing disk, and the lock keeps other runs out until the command ends.
- Which names count as queue files, that an outbox in use before `init` still opens, and that `init`
  does start one, even beside another run.
- That a notice has no second Message-ID, and that a second copy is the same mail.
- The SMTP conversation: the bytes that reach the relay, the addresses, which answers count as a
  yes or a refusal, the time limits, TLS and signing in.
- Which windows files can be used, and telling an edited revision from a repeated one.
- The wording and threading of notices, and that writing one never panics.
- That `skip` goes through for a window's next waiting revision, what `init`, `send` and `status`
  print, and their exit codes.

## What is checked as it runs
Whenever a queue is read from disk, it is checked to have entries, in order. Each revision's fields
are checked there and in the windows file.

Order means the order in which notices are handed to the relay. What the relay and mail readers then
do is up to them.

## The code
src/windows reads the windows file, src/outbox keeps the queues, src/notice writes a mail and
src/relay sends it. src/mailer.stet puts those in order, and src/main.stet is the command line.
