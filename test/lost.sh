#!/bin/sh
set -e
# Times where, pick and try on the last turn of a long easy game in which the ant has sensed
# nothing, so that its possibilities have only multiplied.

mkfifo typed printed
"$PROGRAM" --role ant --seed 994 --level easy < typed > printed &
exec 3> typed 4< printed

# Saves the reply in a file. The game prints nothing after its prompt until it's answered.
await_prompt() {
  sed '/^Your run?$/q' <&4 > reply
}

expect_reply() {
  grep -q -- "$1" reply || { echo "expected '$1', but got: $(tail -n 20 reply)"; exit 1; }
}

# Types the line, and expects the text within a second.
ask() {
  start=$(date +%s%3N)
  echo "$1" >&3
  await_prompt
  took=$(($(date +%s%3N) - start))
  expect_reply "$2"
  [ "$took" -lt 1000 ] || { echo "'$1' took $took ms"; exit 1; }
}

await_prompt
for run in n12 e11 ne7 nw5 w12 n1 ne12 nw11 e2 n9 w7 ne3 nw8 n10 e5 ne10 nw1 w4; do
  echo "$run" >&3
  await_prompt
  expect_reply '^You sense nothing but sand'
done
expect_reply 'with 1 run left'

ask 'where' '^And [0-9]\{4\} more'
ask 'try s 12' '^9\. stops at'
ask 'where all' '^1000\. '
last=$(grep -c '(needs' reply)
ask "pick $last" '^You believe'
ask 'where' "^Your count is number $last\."
exec 3>&-
cat <&4 > ending
wait $!
