#!/bin/sh
# Plays a large round robin through the built program, $PROGRAM. A player steps away from each
# fixture's first call and comes straight back, and its second call is played. Player 0 stays away.
set -eu

players=${PLAYERS:-100}
export TZ=UTC
echo "round robin: $(seq -s, "$players")" > night
echo "0 vs 1" >> night
mkfifo desk
total=$((players * (players - 1) / 2))

answer_calls() {
  echo 'away 0'
  left=$total
  while read -r _time label _board home _vs away rest; do
    case "$label $rest" in 'Board Check in'*) ;; *) continue ;; esac
    away=${away%.}
    if [ -e "called.$home.$away" ]; then
      printf '%s\n' "here $home" "here $away" "score $home 25-0" "score $away 0-25"
      left=$((left - 1))
      if [ "$left" = 0 ]; then echo close; fi
    else
      : > "called.$home.$away"
      printf '%s\n' "away $away" "here $away"
    fi
  done
}

"$PROGRAM" night --boards 12 --closes "$(date -d '+2 hours' +%H:%M)" --rest 0s < desk |
  tee out | answer_calls > desk

counts="$total played, 0 forfeited, 0 disputed, 1 carried over"
test "$(tail -n 1 out | sed 's/,\([0-9]\)/\1/g')" = "$((total + 1)) fixtures: $counts"
test "$(grep -c 'Withdrawn: ' out)" = "$total"
test "$(grep -c 'Board .*: 0 vs 1' out)" = 0
