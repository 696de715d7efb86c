# window-notices

This command tells subscribers about planned maintenance. Operators publish maintenance windows in a
file, and often revise them. For each revision, the command mails one notice to each subscriber whom
it concerns. It queues new revisions in a folder, the *outbox*, and mails them from there, so after
a crash or a mail relay's outage you just run it again.

## An example
Build the program with `stet release`, which writes it to out/main. Keep that folder together.

Begin by starting an outbox. Run this once, by hand, and never from cron, where it would start a
second outbox whenever the first one's disk was missing:

```console
$ out/main init --outbox outbox
created the outbox
```

List the revisions in windows.json:

```json
[
  {"window": "acme/db-upgrade", "revision": 1, "title": "Database upgrade",
   "start": "2027-03-06T22:00:00Z", "end": "2027-03-07T02:00:00Z", "services": ["api"]},
  {"window": "acme/db-upgrade", "revision": 2, "title": "Database upgrade",
   "start": "2027-03-06T22:00:00Z", "end": "2027-03-07T04:00:00Z", "services": ["api", "billing"],
   "note": "The copy is slower than we hoped."}
]
```

List the subscribers in subscribers.json. Here Ann follows one service, and Cy another:

```json
[{"address": "ann@example.com", "services": ["api"]},
 {"address": "cy@example.com", "services": ["billing"]}]
```

The program hands its mail to an SMTP relay. This example needs one on port 2525 of your own
machine, without TLS. Any will do. With Python 3.11 or earlier, this command in another terminal
starts one that prints each mail and delivers none:

```sh
python3 -m smtpd -n -c DebuggingServer 127.0.0.1:2525
```

Now queue and mail the notices. This is the command to run again, by hand or from cron, whenever the
files may have changed. If nothing is new, it mails and prints nothing.

```console
$ out/main send windows.json --outbox outbox --relay 127.0.0.1:2525 --tls off \
    --from ops@example.com --subscribers subscribers.json
mailed acme/db-upgrade revision 1 for ann@example.com
mailed acme/db-upgrade revision 2 for ann@example.com
mailed acme/db-upgrade revision 2 for cy@example.com
$ out/main status --outbox outbox
acme/db-upgrade revision 1 for ann@example.com: accepted
acme/db-upgrade revision 2 for ann@example.com: accepted
acme/db-upgrade revision 2 for cy@example.com: accepted
```

Each of those lines is one subscriber's *copy* of a revision. Ann reads her second one like this:

```text
From: ops@example.com
To: ann@example.com
Subject: Maintenance: Database upgrade (revision 2)

Database upgrade

Window:   acme/db-upgrade, revision 2
Starts:   2027-03-06 22:00 UTC
Ends:     2027-03-07 04:00 UTC
Services: api, billing

Since revision 1:
- It ends later than 2027-03-07 02:00 UTC.
- Now affected: billing
- The note has changed.

The copy is slower than we hoped.
```

To see what happens to a copy that can't be mailed, stop the relay, and replace windows.json with a
third revision:

```json
[{"window": "acme/db-upgrade", "revision": 3, "title": "Database upgrade",
  "start": "2027-03-13T22:00:00Z", "end": "2027-03-14T04:00:00Z", "services": ["api", "billing"]}]
```

This time `send` exits with 1, and both new copies wait for the next run. You can give one up with
`skip`, and put it back with `unskip`:

```console
$ out/main send windows.json --outbox outbox --relay 127.0.0.1:2525 --tls off \
    --from ops@example.com --subscribers subscribers.json
window-notices: acme/db-upgrade revision 3 for ann@example.com stays queued, like all that aren't mailed yet: "127.0.0.1:2525": refused
$ out/main skip acme/db-upgrade 3 --address ann@example.com --outbox outbox
skipped acme/db-upgrade revision 3 for ann@example.com
$ out/main unskip acme/db-upgrade 3 --outbox outbox
unskipped acme/db-upgrade revision 3 for ann@example.com
```

## Using it
### The two files
To revise a window, add an entry with a higher number, in which only `note` is optional. An entry
may be removed once it is queued.

A subscriber who has no `services` follows every window, and one with an empty list follows none.
Services are compared exactly. Addresses are compared without case, printed in lower case, and
mailed as the file spells them.

### The commands
- `init` makes the folder and its parents if need be, and leaves any other files there alone. If the
  folder is an outbox already, it changes nothing. One that holds a window's queue file counts, so
  an outbox from before `init` needs no extra step.
- `send` queues and mails. If the subscribers file can't be read, or has an unknown field, a bad
  address or a repeated one, it does neither. Without `--tls`, the relay has to offer STARTTLS, and
  `--tls implicit` is for port 465. `--user NAME` signs in with the password in `SMTP_PASSWORD`.
  `SSL_CERT_FILE` can name a certificate authority of your own.
- `status` lists each copy as waiting, accepted or skipped, by window, revision and address. A
  revision with no copies has `no subscribers`.
- `skip` gives up a copy that the relay keeps refusing, so that the address's later ones of that
  window can go. The next one lists no changes, and says that it replaces all earlier notices.
  Without `--address`, it gives up each copy of the revision that is its address's earliest waiting.
  It names each copy that stays waiting, with the earlier revision in its way, and skips the others.
- `unskip` puts a revision's skipped copies back to waiting, or with `--address` just one, for the
  next `send` to mail. Only an address's latest copy of a window can be put back, since a later one
  may have arrived, even if it is waiting or skipped. A list notice can't be put back after the move
  to subscribers. It names each copy that stays skipped, with the reason, and puts back the others.

### Exit codes
| Code | Meaning |
|-|-|
| 0 | All went well. |
| 1 | Something needs your attention, and standard error says what. |
| 2 | The command line is wrong. |
| 3 | The outbox isn't there, or can't be read or written. |
| 101 | Standard output couldn't be written, or the program crashed. What it had saved or mailed stays done. |
| 141 | Standard output is a pipe that was closed, as by `head`. |

Each command has its own reasons to exit with 1:
- `init` does so if it finds an outbox.
- `send` does so if a revision, a copy or either file needs attention. It also does if the outbox
  needs the other of `--to` and `--subscribers`.
- `skip` does so if it has nothing to give up, or leaves a copy waiting.
- `unskip` does so if it finds nothing skipped, or can't put a copy back.

### Who gets a revision
When a revision is queued, a copy is queued for each subscriber then in the file who follows every
window, follows one of the revision's services, or had a copy of an earlier revision of that window.
So people hear when their service is dropped, and someone who joins later starts at the next
revision. A revision for nobody is still queued, and that run says so and exits with 1.

Two mistakes can leave someone unmailed without a warning, and with an exit code of 0:
- **A service is misspelled.** If Ann follows `api` and a new window lists `API`, she isn't mailed.
  The run only says so if the revision goes to nobody at all, which never happens while someone
  follows every window.
- **An address changes.** The new address is a new subscriber, with no earlier copies. So it doesn't
  get what was queued for the old one, or a later revision that drops its service.

Each copy is its own mail, to one address. If the address leaves the file, its waiting copies aren't
mailed or reported by `send`. They stay waiting, and go if it returns.

Someone in the file is *behind* if they have a copy of their own of a window, in any state, but none
of its latest revision. A list notice isn't their own. `send` queues them that revision, with its
identity and date, but not those in between. It does so whatever they now follow, and even if the
windows file can't be used or no longer lists the window.

### When the relay fails
Once the relay has accepted the sender, any trouble with a subscriber's copy is that copy's own. It
is reported and stays waiting, it holds up only that address's later copies of that window, and the
run goes on. So a relay that fails everyone after accepting the sender is tried for each of them, in
each window. Earlier trouble, as with the connection, TLS, the login or the sender, ends the run's
sending. Either way the run exits with 1. Copies are mailed one at a time, so a relay that is slow
over one delays the rest.

For each copy, the relay has 10 seconds to take the connection, five minutes to ask for the notice,
and ten more to confirm it. Within those, it has 30 seconds to read each 64 KB of the notice, and
only 25 seconds for the TLS handshake, with `--tls implicit` or after STARTTLS. That is the TLS
library's limit, which can't be raised. If the relay is slower to begin TLS, the run's sending ends,
and everything stays queued for the next run.

### Moving from a mailing list
`--to ADDRESS`, in place of `--subscribers`, sends one notice of every revision to a mailing list.
The move to `--subscribers` is one way. It is refused while a list notice waits, so mail or skip
those first. Once a revision has been queued under `--subscribers`, `--to` is refused, and older
releases can't read the outbox.

A list notice counts as every subscriber's copy. So everyone in the file gets the later revisions of
a window that began on the list, whatever they follow.

### The outbox
Keep the outbox: it is the only record of what was mailed, and a new one mails the whole windows
file. Given a path that isn't an outbox, every command but `init` creates and mails nothing.

Leave its files alone, too. A window's `.queue` or `.queue.recent` file that is deleted, restored
from a backup or altered into another well-formed one isn't detected, so what it has forgotten can
be mailed again. Nor does a run notice if the folder is emptied or replaced after the run has loaded
it.

A notice's Message-ID comes from its `window` and `revision` alone, so never reuse a window's id,
and put your organization's name in it.

## What is proved
A "recipient" is a subscriber, or the list. Three limits apply to all of these rules:
- Each is proved of one run of a command. That the next run loads what this one saved is only
  tested, so "never mailed again after a crash" rests on both proofs and tests.
- They begin once the command line and the two files have been read. That the outbox, window,
  revision and `--address` are the ones that you typed is only tested.
- What a run has to get done, such as queuing or mailing everything, is proved only if it doesn't
  crash or exit with 3. That it exits with 3 only when the outbox has really failed is only tested.

The rules:
- **Identity.** Every notice has a `Message-ID` that depends only on its window and revision number,
  and no two revisions share one. The SMTP client is given the notice as it was written.
- **The outbox.** `send`, `skip` and `unskip` save and mail nothing until they have found `init`'s
  marker or a queue file in the folder. Only `init` starts an outbox. It writes nothing unless it
  has looked and found neither, and it never replaces a file.
- **Queuing.** If both files can be used, and the move's rule allows the run, `send` queues each
  revision that is later than all of its window's queued ones, and no other. Each gets a waiting
  copy for exactly those whom "Who gets a revision" names, or one for the list.
- **Catching up.** If the subscribers file can be used, and the move's rule allows the run, `send`
  saves a waiting copy of each window's latest revision for everyone who is behind, even if the
  relay is down. Nothing of a window is mailed while anyone is behind in it.
- **The move.** Nothing is saved or sent under `--subscribers` while a list notice waits, or under
  `--to` once a revision has been queued for subscribers. This rule refuses no other run.
- **History.** A window's queue stays in order of revision. No save loses or rewords a revision, or
  loses a copy. A queued revision gains a copy only if it is the latest, for someone who was behind.
  An accepted copy stays accepted, and only `unskip` changes a skipped one.
- **Sending.** A copy is sent only once this run has saved it as waiting, and at most once in a run.
  It is never sent once a later revision of its window has been accepted or skipped for its
  recipient, or sent to them in this run. It goes only to someone whom the run lists, and the SMTP
  client is given their address and no other.
- **Accepting.** `send` marks a copy as accepted only after the SMTP client has reported the relay's
  yes to it. The mark is saved before the window's next copy is sent, and before the run ends.
- **Progress.** Each listed recipient's waiting copies of a window are mailed until none is left, or
  one of their own isn't accepted. But trouble before the relay has accepted the sender ends the
  run's sending for everyone, as does any before it asks for a list notice's text. Recognizing that
  the sender was accepted is only tested.
- **Contents.** The code that writes a copy is given the revision and the date that were queued, the
  window's last revision that was accepted for its recipient or the list, and whether the copy
  replaces earlier notices. It lists changes only against the revision queued just before, and only
  if that one was accepted for its recipient or the list. The words that it writes are only tested.
- **Skipping.** If `skip` changes anything, it gives up exactly the copies that were asked for and
  are their recipient's earliest waiting ones in the window. It reports success only once that is
  saved, and only if no copy that was asked for is still waiting.
- **Putting back.** If `unskip` changes anything, it puts back exactly the skipped copies that were
  asked for and are their recipient's latest in the window, but never a list notice after the move.
  So an accepted copy is never put back, and a copy keeps its date. It mails nothing, and reports a
  copy as put back only once the change is saved.
- **Locking.** `send`, `skip` and `unskip` take a lock before they load the outbox, and `send`
  before it reads the windows file. That it is the outbox's own lock is only tested.

## What is only tested
The proofs don't cover how queues are written to disk and read back, the SMTP client or the JSON
reader.
- That the rules carry over from one run to the next: a load gives what was last saved, in the
  queue file or beside it, through kills, power cuts and a failing disk, and the lock keeps other
  runs out until the command ends.
- Which names count as queue files, that an outbox in use before `init` still opens, and that `init`
  does start one, even beside another run.
- That a notice has no second Message-ID, that its text shows no other subscriber's address, and
  that a retry is the same mail.
- The SMTP conversation: the bytes that reach the relay, the addresses, which answers count as a
  yes or a refusal, the time limits, TLS and signing in.
- Which windows files can be used, and telling an edited revision from a repeated one.
- Which subscribers files can be used, that a run's subscribers and the services that they follow
  are just those in the file, and that addresses are compared without case.
- The wording and threading of notices, and that writing or sending one never panics.
- That `skip` and `unskip` go through when they have a copy to change, what each command prints, and
  the exit codes.

## What is checked as it runs
Whenever a queue is read from disk, it is checked to have entries, in order for each recipient.
Each revision's fields are checked there and in the windows file.

Order means the order in which notices are handed to the relay. What the relay and mail readers then
do is up to them.

## The code
src/windows and src/subscribers read the two files, src/outbox keeps the queues, src/notice writes a
mail and src/relay sends it. src/mailer.stet puts those in order, and src/main.stet is the command
line.

src/outbox/queue.stet defines a window's queue, and src/outbox/queue has a file for each of its
jobs. In that folder, changes.stet has the rules on what may change in a queue.

A module's tests are beside it. The tests in src/end_to_end run the whole program on a simulated
machine, with a file for each command or subject, and the scripts in test/ try the built program.
