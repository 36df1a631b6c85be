#!/bin/sh
# Plays a large round robin. A player steps away from each fixture's first call and comes straight
# back, and its second call is played. Player 0 stays away.
. "$(dirname "$0")/helpers.sh"

players=${PLAYERS:-100}
total=$((players * (players - 1) / 2))
left=$total

step_away_or_play() {
  if [ -e "called.$1.$2" ]; then
    printf '%s\n' "here $1" "here $2" "score $1 25-0" "score $2 0-25"
    left=$((left - 1))
    if [ "$left" = 0 ]; then echo close; fi
  else
    : > "called.$1.$2"
    printf '%s\n' "away $2" "here $2"
  fi
}

list_round_robin "$players"
echo "0 vs 1" >> night
answer_each_call step_away_or_play 'away 0'

expect_counts "$((total + 1)) fixtures: $total played, 0 forfeited, 0 disputed, 1 carried over"
test "$(grep -c 'Withdrawn: ' out)" = "$total"
test "$(grep -c 'Board .*: 0 vs 1' out)" = 0
