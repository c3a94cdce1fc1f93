#!/bin/sh
# Plays the built program, $PROGRAM, in an empty folder.
set -eu

expect_text() {
  grep -qF -- "$1" out || { echo "expected '$1', but got:"; tail -n 40 out; exit 1; }
}

printf 'map\n\377\376\ncrew' | "$PROGRAM" > out
expect_text 'basket ---- bowl'
expect_text 'Six blank faces.'
expect_text 'Hard-boiled.'
