#!/bin/sh
# Plays a large round robin through the built program, $PROGRAM, answering each call as it's made.
# The player with the lower number always wins, but player 1's opponents dispute it.
set -eu

players=${PLAYERS:-100}
export TZ=UTC
echo "round robin: $(seq -s, "$players")" > night
mkfifo desk

answer_calls() {
  while read -r _time label _board home _vs away rest; do
    case "$label $rest" in 'Board Check in'*) ;; *) continue ;; esac
    away=${away%.}
    if [ "$home" = 1 ]; then reply=25-0; else reply=0-25; fi
    printf '%s\n' "here $home" "here $away" "score $home 25-0" "score $away $reply"
  done
}

"$PROGRAM" night --boards 12 --closes "$(date -d '+2 hours' +%H:%M)" --rest 0s < desk |
  tee out | answer_calls > desk

total=$((players * (players - 1) / 2))
disputed=$((players - 1))
counts="$((total - disputed)) played, 0 forfeited, $disputed disputed, 0 carried over"
test "$(tail -n 1 out | sed 's/,\([0-9]\)/\1/g')" = "$total fixtures: $counts"
grep -qE "^ *1 +2 +$((2 * (players - 2))) " out
