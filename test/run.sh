#!/bin/sh
# Tries the built program, $PROGRAM, at sizes too large for the other tests. It runs in an empty folder.
set -eu

# Runs the program, and checks that every rule held and that its report has the given text. Each
# run takes a few seconds at most, so one that reaches the time limit has gone quadratic.
passes() {
  wanted=$1
  shift
  timeout 40 "$PROGRAM" "$@" > out || { echo "exit code $? from: $*"; cat out; exit 1; }
  test "$(grep -c '^ok ' out)" = 6 && grep -qF -- "$wanted" out || { cat out; exit 1; }
}

passes '200000 made' --runs 1000
passes '200000 made' --changes 200000 --subscribers 20000 --publishers 50 --duration 1h --crashes 1000
passes '200000 made' --changes 200000 --subscribers 1
passes ' 0 waiting' --changes 10000 --subscribers 10000 --crashes 100000
passes ' 0 waiting' --subscribers 9223372036854775807 --publishers 9223372036854775807
passes ' 0 made' --changes 0

# A crash costs nothing for those who have nothing to send, be they served or held.
crashes='--changes 200000 --subscribers 200000 --crashes 100000 --duration 500h'
passes ' 0 waiting' $crashes
passes ' 0 applied' $crashes --mistakes 100 --no-clerk
passes ' 0 waiting' $crashes --mistakes 50 --clerk-time 500h --publishers 1

# Separate processes repeat a run exactly.
"$PROGRAM" --seed 7 --trace > first
"$PROGRAM" --seed 7 --trace > second
cmp first second

"$PROGRAM" --help > out
grep -q -- --seed out

code=0
"$PROGRAM" --publishers 0 2> err || code=$?
test "$code" = 2

code=0
"$PROGRAM" --dropped-saves 2 --runs 100 > out || code=$?
test "$code" = 1
grep -q '^BROKEN' out
