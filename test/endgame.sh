#!/bin/sh
set -e
# Times each reply in a game where the computer ant is sure of itself on stumps, which give it the
# most cells to stop on, while it still has every crumb to fetch.

. "$(dirname "$0")/pipes.sh"

start_game --role trickster --seed 3 --level hard
for trick in stumps stilts stumps; do type_within_a_second "$trick"; done
expect_reply 'Crumbs gathered: 0 of 3'
while grep -q 'Press Enter' reply; do type_within_a_second ''; done
expect_reply 'The ant wins\.'
end_game
