#!/bin/sh
# Tests the output and exit codes of the built program, $PROGRAM. It runs in an empty folder.
set -eu

# Runs a command, saves what it prints in the files out and err, and checks its exit code.
expect_exit() {
  expected_code=$1
  shift
  code=0
  "$@" > out 2> err || code=$?
  if [ "$code" != "$expected_code" ]; then
    echo "$*: expected exit code $expected_code, but got $code: $(cat err)"
    exit 1
  fi
}

expect_text() {
  grep -qF -- "$2" "$1" || { echo "expected '$2' in $1, but got: $(cat "$1")"; exit 1; }
}

echo '{"title": "Clerk", "as_of": "2026-12-31", "experience": {"months": 12}}' > clerk.json
echo '{"name": "Ann", "jobs": [{"title": "Typist", "start": "2026-01", "end": "present",
  "hours_per_week": 30}]}' > ann.json
expect_exit 0 "$PROGRAM" clerk.json ann.json
expect_text out 'Experience: unmet, 9 of 12 months, 3 missing'

expect_exit 0 "$PROGRAM" --json clerk.json ann.json
expect_text out '"verdict":"unmet","months_missing":3.00'

expect_exit 2 "$PROGRAM" clerk.json missing
expect_text err 'no such file or folder'

expect_exit 0 "$PROGRAM" --help
expect_text out usage

if [ -e /dev/full ]; then
  expect_exit 3 sh -c '"$0" --help > /dev/full' "$PROGRAM"
  expect_text err 'the output is incomplete'
fi

examples=$(dirname "$0")/../examples
expect_exit 0 "$PROGRAM" "$examples/posting.json" "$examples/ann.json" "$examples/bob.json" "$examples/cho.json"
expect_text out 'Ann Lee, for Senior Accountant: met'
expect_text out 'Bob Ruiz, for Senior Accountant: unmet'
expect_text out 'Cho Park, for Senior Accountant: needs clarification'
