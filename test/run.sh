#!/bin/sh
# Checks that the built program starts, and keeps a notice that it can't send.
set -eu

"$PROGRAM" --help | grep -q usage

cat > windows.json <<'END'
[{"window": "db", "revision": 1, "title": "Database upgrade", "services": ["api"],
  "start": "2027-03-06T22:00:00Z", "end": "2027-03-07T02:00:00Z"}]
END

code=0
"$PROGRAM" send windows.json --outbox outbox --relay "127.0.0.1:$PORT" \
  --from ops@example.com --to announce@example.com 2> err || code=$?
[ "$code" = 1 ]
grep -q 'db revision 1 stays queued' err
grep -q '"state":"waiting"' outbox/6462.queue
