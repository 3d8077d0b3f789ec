#!/bin/sh
set -e
# Times where, pick and try on the last turn of a long easy game in which the ant has sensed
# nothing, so that its possibilities have only multiplied.

. "$(dirname "$0")/pipes.sh"

# Types the line, and expects the text within a second.
ask() {
  type_within_a_second "$1"
  expect_reply "$2"
}

start_game --role ant --seed 994 --level easy
for run in n12 e11 ne7 nw5 w12 n1 ne12 nw11 e2 n9 w7 ne3 nw8 n10 e5 ne10 nw1 w4; do
  type_line "$run"
  expect_reply '^You sense nothing but sand'
done
expect_reply 'with 1 run left'

ask 'where' '^And [0-9]\{4\} more'
ask 'try s 12' '^9\. stops at'
ask 'where all' '^1000\. '
last=$(grep -c '(needs' reply)
ask "pick $last" '^You believe'
ask 'where' "^Your count is number $last\."
end_game
