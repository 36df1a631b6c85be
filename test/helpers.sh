# What the shell scripts share. They run the built program, $PROGRAM, on the real clock.
set -eu
export TZ=UTC
closes=$(date -d '+2 hours' +%H:%M)

expect_text() {
  grep -qF -- "$1" out || { echo "expected '$1', but got:"; cat out; exit 1; }
}

# Checks the summary's last line, without the commas in its numbers.
expect_counts() {
  test "$(tail -n 1 out | sed 's/,\([0-9]\)/\1/g')" = "$1"
}

# Writes the list "night", whose players are numbered from 1.
list_round_robin() {
  echo "round robin: $(seq -s, "$1")" > night
}

# Plays that list on 12 boards, and leaves the output in "out". It types the line $2 first, and then
# whatever the function $1 prints for each call, given the call's two players.
answer_each_call() {
  mkfifo desk
  "$PROGRAM" night --boards 12 --closes "$closes" --rest 0s < desk | tee out | {
    echo "${2:-}"
    while read -r _time label _board home _vs away rest; do
      case "$label $rest" in 'Board Check in'*) "$1" "$home" "${away%.}" ;; esac
    done
  } > desk
}
