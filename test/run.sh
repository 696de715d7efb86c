#!/bin/sh
# Checks that the built program starts, needs an outbox, and keeps a notice that it can't send.
set -eu

"$PROGRAM" --help | grep -q usage

cat > windows.json <<'END'
[{"window": "db", "revision": 1, "title": "Database upgrade", "services": ["api"],
  "start": "2027-03-06T22:00:00Z", "end": "2027-03-07T02:00:00Z"}]
END

# Runs the program with the other arguments, and checks that it exits with the first.
expect_exit() {
  expected=$1
  shift
  code=0
  "$PROGRAM" "$@" > out 2> err || code=$?
  [ "$code" = "$expected" ]
}

expect_send_exit() {
  expect_exit "$1" send windows.json --outbox "$2" --relay "127.0.0.1:$PORT" \
    --from ops@example.com --to announce@example.com
}

expect_send_exit 3 mail/box
grep -q 'mail/box.*init' err
[ ! -e mail ]

mkdir mnt
expect_send_exit 3 mnt
grep -q 'mnt.*init' err
[ -z "$(ls -A mnt)" ]

expect_exit 0 init --outbox mail/box
[ "$(cat out)" = 'created the outbox' ]
expect_exit 0 status --outbox mail/box
[ ! -s out ]

expect_send_exit 1 mail/box
grep -q 'db revision 1 stays queued' err
grep -q '"state":"waiting"' mail/box/6462.queue

expect_exit 1 init --outbox mail/box
grep -q already err
expect_exit 0 status --outbox mail/box
[ "$(cat out)" = 'db revision 1: waiting' ]
