#!/bin/sh
set -e
# Times the built program's replies to a human ant, before and after the tricks are spent.

mkfifo typed printed
"$PROGRAM" --role ant --seed 885 --level easy < typed > printed &
exec 3> typed 4< printed

await_prompt() {
  while read -r line <&4; do
    [ "$line" != 'Your run?' ] || return 0
  done
  echo 'the game ended early' >&2
  exit 1
}

# Prints the microseconds that each run's reply took.
time_runs() {
  for run in "$@"; do
    start=$(date +%s%6N)
    echo "$run" >&3
    await_prompt
    echo $(($(date +%s%6N) - start))
  done
}

await_prompt
time_runs sw4 n3 w1 > with_tricks
time_runs e1 e1 e1 > without
exec 3>&-
cat <&4 > ending
wait $!

[ "$(grep -c '^  [123]  [a-z]' ending)" = 3 ] || {
  echo "expected a trick on each of the first three runs, but got: $(cat ending)"
  exit 1
}

# The quickest of each are compared, since a busy machine can hold up any one reply.
before=$(sort -n with_tricks | head -n 1)
after=$(sort -n without | head -n 1)
[ "$before" -lt $((2 * after)) ] && [ "$after" -lt $((2 * before)) ] || {
  echo "a reply took $before us while there were tricks left, and then $after us"
  exit 1
}
