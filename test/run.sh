#!/bin/sh
# Tests the output and exit codes of the built program, $PROGRAM. It runs in an empty folder.
set -eu

# Runs a command, saves what it prints in the files out and err, and checks its exit code.
expect_exit() {
  expected_code=$1
  shift
  code=0
  "$@" > out 2> err || code=$?
  if [ "$code" != "$expected_code" ]; then
    echo "$*: expected exit code $expected_code, but got $code: $(cat err)"
    exit 1
  fi
}

expect_text() {
  grep -qF -- "$2" "$1" || { echo "expected '$2' in $1, but got: $(cat "$1")"; exit 1; }
}

printf 'draft A..Z\nconstruction 0..99\n' > scheme
printf 'transmittal T-9 2026-01-05\nto Ann\nsheet S1 9\nrelease S1 10\n' > history

expect_exit 1 "$PROGRAM" check scheme history
expect_text out 'outdated, latest is 10'

if [ -w /dev/full ]; then
  expect_exit 3 sh -c '"$PROGRAM" update scheme history > /dev/full'
  expect_text err 'the output is incomplete'
fi

"$PROGRAM" update scheme history >> history
expect_text history 'transmittal T-10 '
expect_text history 'sheet S1 10'
expect_exit 0 "$PROGRAM" check scheme history
expect_text out 'Everyone is up to date.'

# Typing > for >> wipes the history before the program reads it.
expect_exit 2 sh -c '"$PROGRAM" update scheme history > history'
expect_exit 2 "$PROGRAM" check scheme history
expect_text err 'the history is empty'

expect_exit 2 "$PROGRAM" check scheme missing
expect_text err 'no such file or folder'

expect_exit 0 "$PROGRAM" --help
expect_text out usage
