#!/bin/sh
set -e
# Times the built program's replies to a human ant, before and after the tricks are spent.

. "$(dirname "$0")/pipes.sh"

# Adds the microseconds that each run's reply took to the file that's named first.
time_runs() {
  times=$1
  shift
  for run in "$@"; do
    type_line "$run"
    expect_reply '^Your run?$'
    echo "$took" >> "$times"
  done
}

start_game --role ant --seed 885 --level easy
time_runs with_tricks sw4 n3 w1
time_runs without e1 e1 e1
end_game

[ "$(grep -c '^  [123]  [a-z]' ending)" = 3 ] || {
  echo "expected a trick on each of the first three runs, but got: $(cat ending)"
  exit 1
}

# The quickest of each are compared, since a busy machine can hold up any one reply.
before=$(sort -n with_tricks | head -n 1)
after=$(sort -n without | head -n 1)
[ "$before" -lt $((2 * after)) ] && [ "$after" -lt $((2 * before)) ] || {
  echo "a reply took $before us while there were tricks left, and then $after us"
  exit 1
}
