#!/bin/sh
# Plays the built game, $PROGRAM. It runs in an empty folder.
set -eu

expect_text() {
  grep -qF -- "$1" out || { echo "expected '$1', but got: $(cat out)"; exit 1; }
}

# Neither bytes that aren't text nor a very long line stop the game.
{
  printf '\377\376\n'
  head -c 5000000 /dev/zero | tr '\0' x
  printf '\ngo 1\nquit\n'
} | "$PROGRAM" --seed 1 > out
expect_text "That isn't a command"
expect_text 'The hall seats'
expect_text 'You hand in the keys'
