#!/bin/sh
# Plays the built game, $PROGRAM. It runs in an empty folder.
set -eu

expect_text() {
  grep -qF -- "$1" out || { echo "expected '$1', but got: $(cat out)"; exit 1; }
}

# Neither bytes that aren't text nor a very long line stop the game.
{
  printf '\377\376\n'
  head -c 5000000 /dev/zero | tr '\0' x
  printf '\ngo 1\nquit\n'
} | "$PROGRAM" --seed 1 > out
expect_text "That isn't a command"
expect_text 'The hall seats'
expect_text 'You hand in the keys'

# A scene may be named any number of times.
{
  printf 'narrate a'
  yes ' 5' | head -n 1000000 | tr -d '\n'
  printf '\ngo 1\nperform a\n'
} | "$PROGRAM" --seed 12 > out
expect_text '(1 narrated)'
expect_text 'was only narrated'

# A role's name may be any length, and a role may be given any number of times.
{
  printf 'give b Otto'
  yes ' the' | head -n 1000000 | tr -d '\n'
  echo
  yes 'give b Otto the Fool' | head -n 10000
  echo 'cast b'
} | "$PROGRAM" --seed 7 > out
expect_text 'The play has no such role'
expect_text 'Otto*'

# Plays whole summers through a pipe, cutting whatever the stage manager says to.
for seed in 1 2 3; do
  : > moves
  for play in a b c d a e b f c g; do
    printf 'go 3\ngo 2\ngo 1\nhire\nrestore %s\n' "$play" >> moves
    { cat moves; echo "hint $play"; } | "$PROGRAM" --seed "$seed" > out
    tail -n 1 out | sed -n '/^cut /p' >> moves
    echo "perform $play" >> moves
  done

  "$PROGRAM" --seed "$seed" < moves > out
  expect_text 'Plot hole'
  expect_text 'The end of the tour'
done
