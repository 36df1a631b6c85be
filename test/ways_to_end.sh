#!/bin/sh
# Ends a night in four ways, and checks that each leaves its summary and its exit code.
. "$(dirname "$0")/helpers.sh"

echo 'round robin: Asha, Ben, Chitra' > night

# The input ends.
printf 'here Asha\nhere Ben\nscore Asha 25-9\nscore Ben 9-25\n' |
  "$PROGRAM" night --boards 2 --closes "$closes" > out
expect_text '3 fixtures: 1 played, 0 forfeited, 0 disputed, 2 carried over'

# The input stays open, so deadlines alone have to end this night.
mkfifo desk
exec 3<> desk
echo 'here Asha' >&3
timeout 60 "$PROGRAM" night --boards 2 --closes "$closes" --check-in 2s < desk > out
expect_text 'Forfeited: Asha vs Ben, walkover to Asha, Ben absent'
expect_text '3 fixtures: 0 played, 1 forfeited, 0 disputed, 2 carried over'

# SIGTERM closes the night, with its summary.
code=0
timeout --preserve-status 3 "$PROGRAM" night --boards 2 --closes "$closes" < desk > out || code=$?
test "$code" = 143
expect_text '3 fixtures: 0 played, 0 forfeited, 0 disputed, 3 carried over'

# An input that can't be read does too.
code=0
"$PROGRAM" night --boards 2 --closes "$closes" < . > out 2> err || code=$?
test "$code" = 1
expect_text '3 fixtures: 0 played, 0 forfeited, 0 disputed, 3 carried over'
