#!/bin/sh
set -e
# Plays whole games with the built program, $PROGRAM.

expect_text() {
  grep -qF -- "$1" out || { echo "expected '$1', but got: $(tail -n 40 out)"; exit 1; }
}

# The most work for the computer: a long game in which the ant senses nothing, so that its possible
# positions only multiply.
for _ in 1 2 3 4 5 6; do printf 'n 12\ne 11\nne 7\nnw 5\n'; done > blind
"$PROGRAM" --role ant --seed 3 --level easy < blind > out
expect_text 'The heat wins'

# A seed repeats a game.
"$PROGRAM" --role ant --seed 3 --level easy < blind > again
cmp out again

printf '\377\376 4\n' | "$PROGRAM" --role ant > out
expect_text 'Give a direction'

# Even with the least time, the computer ant gets home if it's left alone.
for _ in $(seq 20); do echo pass; done > passes
for seed in $(seq 200); do
  "$PROGRAM" --role trickster --seed "$seed" --level easy < passes > out
  expect_text 'The ant wins.'
done
