#!/bin/sh
# Tries the built program, $PROGRAM, at sizes too large for the other tests. It runs in an empty folder.
set -eu

# Runs the program, and checks that every rule held and that its report has the given text. Each
# run takes a few seconds at most, so one that reaches the time limit has gone quadratic.
passes() {
  wanted=$1
  shift
  timeout 40 "$PROGRAM" "$@" > out || { echo "exit code $? from: $*"; cat out; exit 1; }
  test "$(grep -c '^ok ' out)" = 6 && grep -qF -- "$wanted" out || { cat out; exit 1; }
}

passes '200000 made' --runs 1000
passes '200000 made' --changes 200000 --subscribers 20000 --publishers 50 --duration 1h --crashes 1000
passes '200000 made' --changes 200000 --subscribers 1
passes ' 0 waiting' --changes 10000 --subscribers 10000 --crashes 100000
passes ' 0 waiting' --subscribers 9223372036854775807 --publishers 9223372036854775807
passes ' 0 made' --changes 0

# A crash costs nothing for those who have nothing to send, be they served or held.
crashes='--changes 200000 --subscribers 200000 --crashes 100000 --duration 500h'
passes ' 0 waiting' $crashes
passes ' 0 applied' $crashes --mistakes 100 --no-clerk
passes ' 0 waiting' $crashes --mistakes 50 --clerk-time 500h --publishers 1

# Separate processes repeat a run exactly.
"$PROGRAM" --seed 7 --trace > first
"$PROGRAM" --seed 7 --trace > second
cmp first second

"$PROGRAM" --help > out
grep -q -- --seed out

code=0
"$PROGRAM" --publishers 0 2> err || code=$?
test "$code" = 2

code=0
"$PROGRAM" --dropped-saves 2 --runs 100 > out || code=$?
test "$code" = 1
grep -q '^BROKEN' out

# A large script: each of 100,000 subscribers is held, and most wait days for a publisher to restart.
awk 'BEGIN {
  print "0s down publisher 1 3d\n1h down publisher 2 5d"
  for (n = 100000; n >= 1; n--) {
    print n "s", n, "move", n, "Oak St\n" n "s", n, "suspend"
    print "0s clerk", n, "#1 correct start", n, "Oak St"
  }
}' > day.txt
passes '200000 made, 200000 applied' --script day.txt --crashes 1000
timeout 40 "$PROGRAM" --script day.txt --records > out
awk 'BEGIN { for (n = 1; n <= 100000; n++) print "subscriber " n ": suspended at \"" n " Oak St\"" }' |
  cmp - out

# One subscriber's many calls and decisions wait for a publisher, and then for the house.
awk 'BEGIN {
  print "0s down publisher 1 7d\n0s down house 14d"
  for (n = 1; n <= 100000; n++) print "1s 1 suspend\n2s clerk 1 #" n " withdraw"
}' > day.txt
passes '100000 withdrawn, 0 waiting' --script day.txt --duration 10s

# Each of 100,000 subscribers cancels while the house is down, and so before the rejection.
awk 'BEGIN {
  print "0s down house 5s"
  for (n = 1; n <= 100000; n++) {
    print "0s", n, "move\n1s", n, "suspend\n2s", n, "cancel #2"
    print "3s clerk", n, "#1 correct start", n, "Oak St"
  }
}' > day.txt
passes '100000 applied, 0 withdrawn, 100000 cancelled, 0 waiting' --script day.txt --duration 10s

# One subscriber's many cancels wait for a publisher. The newer half come before the clerk's
# decisions, and the older half too late.
awk 'BEGIN {
  print "0s down publisher 1 7d"
  for (n = 1; n <= 200000; n++) print "1s 1 suspend\n3s clerk 1 #" n " withdraw"
  for (n = 200000; n >= 1; n--) print (n > 100000 ? "2s" : "4s"), "1 cancel #" n
}' > day.txt
passes '100000 withdrawn, 100000 cancelled, 0 waiting' --script day.txt --duration 10s

code=0
"$PROGRAM" --script . > out 2> err || code=$?
test "$code" = 2
test ! -s out
