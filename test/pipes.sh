# Helpers for the scripts that play the built program, $PROGRAM, a line at a time.

# Starts a game with these options, and waits for its first prompt.
start_game() {
  mkfifo typed printed
  "$PROGRAM" "$@" < typed > printed &
  game=$!
  exec 3> typed 4< printed
  await_prompt
}

# Saves all up to either side's next prompt in the file `reply`. The game prints nothing after a
# prompt until it's answered.
await_prompt() {
  sed -E '/(^Your run\?|or pass\?|watch it run\.)$/q' <&4 > reply
}

# Types the line, and sets `took` to the microseconds that its reply took.
type_line() {
  start=$(date +%s%6N)
  echo "$1" >&3
  await_prompt
  took=$(($(date +%s%6N) - start))
}

type_within_a_second() {
  type_line "$1"
  [ "$took" -lt 1000000 ] || { echo "'$1' took $took us"; exit 1; }
}

expect_reply() {
  grep -q -- "$1" reply || { echo "expected '$1', but got: $(tail -n 20 reply)"; exit 1; }
}

# Ends the input, and saves what's still to be printed in the file `ending`.
end_game() {
  exec 3>&-
  cat <&4 > ending
  wait "$game"
}
