#!/bin/sh
# Runs the built program, $PROGRAM, in an empty folder.
set -eu

echo 'round robin: Asha, Ben' > night
test "$("$PROGRAM" night)" = 'Asha vs Ben'
