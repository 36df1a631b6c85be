#!/bin/sh
# Plays a large round robin, answering each call as it's made. The player with the lower number
# always wins, but player 1's opponents dispute it.
. "$(dirname "$0")/helpers.sh"

players=${PLAYERS:-100}
total=$((players * (players - 1) / 2))
disputed=$((players - 1))

play() {
  if [ "$1" = 1 ]; then reply=25-0; else reply=0-25; fi
  printf '%s\n' "here $1" "here $2" "score $1 25-0" "score $2 $reply"
}

list_round_robin "$players"
answer_each_call play

counts="$((total - disputed)) played, 0 forfeited, $disputed disputed, 0 carried over"
expect_counts "$total fixtures: $counts"
grep -qE "^ *1 +2 +$((2 * (players - 2))) " out
