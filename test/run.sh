#!/bin/sh
# Plays the built program, $PROGRAM, in an empty folder.
set -eu

expect_text() {
  grep -qF -- "$1" out || { echo "expected '$1', but got:"; cat out; exit 1; }
}

# Neither a 10 MB line nor bytes that aren't text stop the game.
{ head -c 10000000 /dev/zero | tr '\0' x; printf '\n\377\376\r\ntheft vera\r\n'; } | "$PROGRAM" > out
expect_text "Raised #1 Who stole Vera's sapphire?"
