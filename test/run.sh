#!/bin/sh
# Tests the output and exit codes of the built program, $PROGRAM. It runs in an empty folder.
set -eu
. "$(dirname "$0")/expect.sh"

printf 'draft A..Z\nconstruction 0..99\n' > scheme
printf 'transmittal T-9 2026-01-05\nto Ann\nsheet S1 9\nrelease S1 10\n' > history

expect_exit 1 "$PROGRAM" check scheme history
expect_text out 'outdated, latest is 10'

if [ -w /dev/full ]; then
  expect_exit 3 sh -c '"$PROGRAM" update scheme history > /dev/full'
  expect_text err 'the output is incomplete'
fi

"$PROGRAM" update scheme history >> history
expect_text history 'transmittal T-10 '
expect_text history 'sheet S1 10'
expect_exit 0 "$PROGRAM" check scheme history
expect_text out 'Everyone is up to date.'

# Typing > for >> wipes the history before the program reads it.
expect_exit 2 sh -c '"$PROGRAM" update scheme history > history'
expect_exit 2 "$PROGRAM" check scheme history
expect_text err 'the history is empty'

expect_exit 2 "$PROGRAM" check scheme missing
expect_text err 'no such file or folder'

expect_exit 0 "$PROGRAM" --help
expect_text out usage
