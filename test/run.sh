#!/bin/sh
# Runs the built program, $PROGRAM, in an empty folder, on the real clock.
set -eu

export TZ=UTC
closes=$(date -d '+2 hours' +%H:%M)
echo 'round robin: Asha, Ben, Chitra' > night

expect_text() {
  grep -qF -- "$1" out || { echo "expected '$1', but got:"; cat out; exit 1; }
}

printf 'here Asha\nhere Ben\nscore Asha 25-9\nscore Ben 9-25\n' |
  "$PROGRAM" night --boards 2 --closes "$closes" > out
expect_text '3 fixtures: 1 played, 0 forfeited, 0 disputed, 2 carried over'

# The input stays open, so deadlines alone have to end this night.
mkfifo desk
exec 3<> desk
echo 'here Asha' >&3
timeout 60 "$PROGRAM" night --boards 2 --closes "$closes" --check-in 2s < desk > out
expect_text 'Forfeited: Asha vs Ben, walkover to Asha, Ben absent'
expect_text '3 fixtures: 0 played, 1 forfeited, 0 disputed, 2 carried over'

# SIGTERM closes the night, with its summary.
code=0
timeout --preserve-status 3 "$PROGRAM" night --boards 2 --closes "$closes" < desk > out || code=$?
test "$code" = 143
expect_text '3 fixtures: 0 played, 0 forfeited, 0 disputed, 3 carried over'

# An input that can't be read does too.
code=0
"$PROGRAM" night --boards 2 --closes "$closes" < . > out 2> err || code=$?
test "$code" = 1
expect_text '3 fixtures: 0 played, 0 forfeited, 0 disputed, 3 carried over'

# Players who check in on time aren't late because the output was held up. The answers to
# `standings` fill the pipe, which isn't read until after the deadline.
echo "round robin: $(seq -s, 40)" > night
{ yes standings | head -n 100; printf 'here 1\nhere 2\nscore 1 25-0\nscore 2 0-25\n'; } |
  "$PROGRAM" night --boards 1 --closes "$closes" --check-in 3s | { sleep 5; cat > out; }
expect_text '780 fixtures: 1 played, 0 forfeited, 0 disputed, 779 carried over'
