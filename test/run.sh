#!/bin/sh
# Tests the output and exit codes of the built program, $PROGRAM. It runs in an empty folder.
set -eu

cat > hub.json <<'END'
{"queues": [{"name": "Dutch", "client": "Air", "language": "nl", "training": [],
  "promise": {"percent": 80, "within_seconds": 20, "penalty_per_call": 2},
  "handling_seconds": 180, "forecast": {"09:00": {"calls": 10}}}],
 "agents": [{"name": "Anouk", "languages": ["nl"], "shifts": [{"from": "09:00", "to": "17:00"}]}]}
END

# Runs a command, saves what it prints in the files out and err, and checks its exit code.
expect_exit() {
  expected_code=$1
  shift
  code=0
  "$@" > out 2> err || code=$?
  if [ "$code" != "$expected_code" ]; then
    echo "$*: expected exit code $expected_code, but got $code: $(cat err)"
    exit 1
  fi
}

expect_text() {
  grep -qF -- "$2" "$1" || { echo "expected '$2' in $1, but got: $(cat "$1")"; exit 1; }
}

expect_exit 0 "$PROGRAM" hub.json
expect_text out 'Dutch  overloaded'
expect_text out 'Expected penalty: 16.00'

expect_exit 0 "$PROGRAM" --json < hub.json
expect_text out '"status": "overloaded"'

echo '{"queues": []}' > partial.json
expect_exit 1 "$PROGRAM" partial.json
expect_text err 'is needed'

expect_exit 2 "$PROGRAM" missing
expect_text err 'no such file or folder'

expect_exit 3 sh -c '"$PROGRAM" hub.json > /dev/full'
expect_text err 'the output is incomplete'
