#!/bin/sh
# Players who check in on time aren't late because the output was held up. The answers to
# `standings` fill the pipe, which isn't read until after the deadline.
. "$(dirname "$0")/helpers.sh"

list_round_robin 40
{ yes standings | head -n 100; printf 'here 1\nhere 2\nscore 1 25-0\nscore 2 0-25\n'; } |
  "$PROGRAM" night --boards 1 --closes "$closes" --check-in 3s | { sleep 5; cat > out; }
expect_text '780 fixtures: 1 played, 0 forfeited, 0 disputed, 779 carried over'
