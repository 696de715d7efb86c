# window-notices

Mails one notice for each revision of a maintenance window. It queues new revisions in an outbox on
disk and mails them from there, so after a crash or a relay's outage you just run it again.

## Running it
Build it with `stet release`, which writes the program to out/main. Keep that folder together.

List the revisions in a JSON file, such as windows.json:

```json
[
  {"window": "acme/db-upgrade", "revision": 1, "title": "Database upgrade",
   "start": "2027-03-06T22:00:00Z", "end": "2027-03-07T02:00:00Z", "services": ["api"]},
  {"window": "acme/db-upgrade", "revision": 2, "title": "Database upgrade",
   "start": "2027-03-06T22:00:00Z", "end": "2027-03-07T04:00:00Z", "services": ["api", "billing"],
   "note": "The copy is slower than we hoped."}
]
```

To revise a window, add an entry with a higher number, in which only `note` is optional. An entry
may be removed once it is queued. Then, by hand or from cron:

    out/main send windows.json --outbox outbox --relay localhost:2525 --tls off \
      --from ops@example.com --to announce@example.com
    out/main status --outbox outbox
    out/main skip acme/db-upgrade 1 --outbox outbox

- `send` queues and mails. `--to` is the subscribers' mailing list. Without `--tls`, the relay has
  to offer STARTTLS, and `--tls implicit` is for port 465. `--user NAME` signs in with the password
  in `SMTP_PASSWORD`. `SSL_CERT_FILE` can name a certificate authority of your own.
- `status` lists each revision as waiting, accepted or skipped.
- `skip` gives up a notice that the relay keeps refusing, so that its window's later ones can go.

It exits with 0 if all went well, 1 if a revision or the windows file needs attention, 2 for a wrong
command line, and 3 if the outbox can't be read or written.

Keep the outbox: it is the only record of what was mailed. A notice's Message-ID comes from its
`window` and `revision` alone, so never reuse a window's id, and put your organization's name in it.

## What is proved
- Two pairs of window and revision number get the same identity only if they are the same pair.
- A window's queue stays in order of revision. It never loses or rewords an entry, and an entry
  that is accepted or skipped stays so.
- While a window's queue is being mailed, which is the only time that anything is sent:
  - Only waiting revisions are sent, each at most once, and each later than all that were accepted,
    skipped or sent before it.
  - A revision is marked accepted only after its send was reported as accepted, and that mark is
    saved before the next one is sent.
  - It goes on until every waiting revision is accepted, one that was sent isn't, or a save fails.

## What is only tested
- That those rules carry over from one run to the next: an entry is saved before it is sent, and
  the outbox survives kills, power cuts, a failing disk and several runs at once.
- That the identity is what ends up in the Message-ID header, and that a second copy is the same mail.
- The SMTP conversation, including which answers count as acceptance, TLS and signing in.
- Reading the windows file, and the wording of notices.

The order of each queue is also checked whenever it is read from disk. Order means the order in which
notices are handed to the relay. What the relay and mail readers then do is up to them.

## The code
src/windows reads the windows file, src/outbox keeps the queues, src/notice writes a mail and
src/relay sends it. src/mailer.stet puts those in order, and src/main.stet is the command line.
