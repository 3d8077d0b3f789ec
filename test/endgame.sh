#!/bin/sh
set -e
# Times each reply in a game where the computer ant is sure of itself on stumps, which give it the
# most cells to stop on, while it still has every crumb to fetch.

mkfifo typed printed
"$PROGRAM" --role trickster --seed 3 --level hard < typed > printed &
exec 3> typed 4< printed

# Saves the reply in a file. The game prints nothing after its prompt until it's answered.
await_prompt() {
  sed -E '/(or pass\?|watch it run\.)$/q' <&4 > reply
}

answer() {
  start=$(date +%s%3N)
  echo "$1" >&3
  await_prompt
  took=$(($(date +%s%3N) - start))
  [ "$took" -lt 1000 ] || { echo "'$1' took $took ms"; exit 1; }
}

await_prompt
for trick in stumps stilts stumps; do answer "$trick"; done
grep -q 'Crumbs gathered: 0 of 3' reply
while grep -q 'Press Enter' reply; do answer ''; done
grep -q 'The ant wins\.' reply
wait $!
