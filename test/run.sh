#!/bin/sh
# Tests the output and exit codes of the built program, $PROGRAM. It runs in an empty folder.
set -eu

# Runs a command, saves what it prints in the files out and err, and checks its exit code.
expect_exit() {
  expected_code=$1
  shift
  code=0
  "$@" > out 2> err || code=$?
  if [ "$code" != "$expected_code" ]; then
    echo "$*: expected exit code $expected_code, but got $code: $(cat err)"
    exit 1
  fi
}

expect_text() {
  [ "$(cat "$1")" = "$2" ] || { echo "expected '$2' in $1, but got: $(cat "$1")"; exit 1; }
}

# This is the README's example.
cat > events.jsonl <<'END'
{"seq":1,"type":"post","id":"p1","author":"ann","at":"2027-01-06T09:00:00Z","text":"Helo"}
{"seq":2,"type":"follow","reader":"bob","author":"ann"}
{"seq":3,"type":"post","id":"p2","author":"ann","at":"2027-01-06T10:00:00Z","text":"Oops"}
{"seq":4,"type":"edit","id":"p1","text":"Hello"}
{"seq":5,"type":"delete","id":"p2"}
END
expect_exit 0 "$PROGRAM" run data events.jsonl
expect_text err 'fanout: settled after event 5'
expect_exit 0 "$PROGRAM" feed data bob
expect_text out '{"id":"p1","author":"ann","at":"2027-01-06T09:00:00.000Z","text":"Hello"}'
expect_exit 0 "$PROGRAM" status data
expect_text out '{"consumed":5,"unfinished":[]}'

# Output that can't be written isn't passed off as an empty feed.
without_room() { "$@" > /dev/full; }
if [ -c /dev/full ]; then
  expect_exit 4 without_room "$PROGRAM" feed data bob
  expect_exit 4 without_room "$PROGRAM" status data
fi

# Events can come through a named pipe.
mkfifo pipe
echo '{"seq":6,"type":"block","reader":"bob","author":"ann"}' > pipe &
expect_exit 0 "$PROGRAM" run data pipe
wait
expect_exit 0 "$PROGRAM" feed data bob
expect_text out ''

expect_exit 1 "$PROGRAM" run data missing
expect_exit 2 "$PROGRAM" run data --chunk 0
expect_exit 3 "$PROGRAM" status missing
expect_exit 3 "$PROGRAM" run events.jsonl < /dev/null
