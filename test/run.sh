#!/bin/sh
# Tries the built program, $PROGRAM. It runs in an empty folder.
set -eu

"$PROGRAM" > out
test "$(grep -c '^ok ' out)" = 6

"$PROGRAM" --help > out
grep -q -- --seed out

code=0
"$PROGRAM" --publishers 0 2> err || code=$?
test "$code" = 2
