#!/bin/sh
# Plays the built game, $PROGRAM, in an empty folder.
set -e

expect_text() {
  grep -qF -- "$1" out || { echo "expected '$1', but got:"; cat out; exit 1; }
}

printf 'help\nquit\n' | "$PROGRAM" > out
expect_text 'COMMANDS'
