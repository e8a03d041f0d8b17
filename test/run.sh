#!/bin/sh
# Tests the output and exit codes of the built program, $PROGRAM. It runs in an empty folder.
set -eu
examples=$(dirname "$0")/../examples

# Runs a command, saves what it prints in the files out and err, and checks its exit code.
expect_exit() {
  expected_code=$1
  shift
  code=0
  "$@" > out 2> err || code=$?
  if [ "$code" != "$expected_code" ]; then
    echo "$*: expected exit code $expected_code, but got $code: $(cat err)"
    exit 1
  fi
}

expect_text() {
  grep -qF -- "$2" "$1" || { echo "expected '$2' in $1, but got: $(cat "$1")"; exit 1; }
}

expect_exit 0 "$PROGRAM" "$examples/harbor.json"
diff "$examples/harbor.txt" out

expect_exit 0 "$PROGRAM" --omit-below 11% "$examples/harbor.json"
expect_text out '(1 left out, owning 10% in all)'

expect_exit 2 "$PROGRAM" --omit-below 101% "$examples/harbor.json"
expect_text err --omit-below

sed 's/15%/16%/' "$examples/harbor.json" | expect_exit 1 "$PROGRAM"
expect_text err 'add up to more than 100%'

expect_exit 2 "$PROGRAM" missing
expect_text err 'no such file or folder'

# A report that couldn't be written mustn't look like one that was.
if [ -w /dev/full ]; then
  expect_exit 3 sh -c '"$0" "$1" > /dev/full' "$PROGRAM" "$examples/harbor.json"
  expect_text err 'the output is incomplete'
fi

expect_exit 0 "$PROGRAM" --help
expect_text out usage
