#!/bin/sh
# Runs a trace of a million lines, which is two zones sampled every second for nearly six days.
set -e

awk 'BEGIN {
  seed = 1
  for (line = 0; line < 1000000; line++) {
    seed = seed * 16807 % 2147483647
    headroom = 1000 + seed % 1000
    seed = seed * 16807 % 2147483647
    burst = int(-600 * log(seed / 2147483647))
    stalls = burst > headroom ? int((burst - headroom + 31) / 32) : 0
    refaults = 20 + seed % 40
    print (line % 2 ? "a" : "b"), 2000 + headroom, burst, refaults, stalls
    microseconds += 100 * refaults + 5000 * stalls
  }
  printf "against %.3f ms now\n", microseconds / 1000 > "recorded"
}' > trace

"$PROGRAM" --zone a=1000000:2000 --zone b=1000000:2000 trace > out
cat out
grep -q '^Improvement' out
grep -qFf recorded out
[ "$(grep -c '^[ab]  *500000 ' out)" = 2 ]

# The same bursts are run again at 40, with one more refault each and no stalls.
head -n 500000 trace | awk '{
  print "a", $2, $3, $4, $5, 10
  print "a", $2 + 6000, $3, $4 + 1, 0, 40
  microseconds += 2 * 100 * ($4 + 1)
}
END { printf "^a  *1000000 .* %.3f$\n", microseconds / 1000 > "measured" }' > both

"$PROGRAM" --zone a=1000000:2000 --current 40 both > out
cat out
grep -qf measured out

# With the wrong zone names, every line has to be listed.
code=0
"$PROGRAM" --zone c=1000000 trace > out 2> err || code=$?
[ "$code" = 2 ]
[ "$(grep -c 'no --zone has this name' out)" = 1000000 ]
