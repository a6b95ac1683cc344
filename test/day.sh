#!/bin/sh
# Pipes in a day of snapshots, which is a gigabyte, and checks the trace and its advice. A zone's
# size drifts every second, and no interval may be lost to that.
set -e

record() {
  awk 'BEGIN {
    for (line = 0; line < 125; line++) others = others "      nr_other_counter " line "\n"
    seed = 1
    for (second = 0; second <= 86400; second++) {
      seed = seed * 16807 % 2147483647
      burst = second ? int(-6000 * log(seed / 2147483647)) : 0
      allocations += burst
      stalls += burst > 20000 ? int((burst - 20000) / 32) : 0
      refaults += second ? seed % 400 : 0
      printf "snapshot 10\n"
      for (node = 0; node < 2; node++) {
        printf "Node %d, zone   Normal\n%s", node, others
        printf "      workingset_refault_anon 0\n      workingset_refault_file %d\n", refaults
        printf "  pages free     %d\n", 16000 + seed % 4000
        printf "        min      8000\n        managed  %d\n%s", 4000000 + node * (1 + second % 1000), others
      }
      printf "pgalloc_normal %d\nallocstall_normal 0\n", allocations
      printf "allocstall_movable %d\nend\n", stalls
    }
    printf "172800 %d %d %d\n", allocations, 2 * refaults, stalls > "counted"
  }'
}

record | "$PROGRAM" --snapshots --print-trace > trace
awk '!/^#/ { lines++; burst += $3; refaults += $4; stalls += $5 }
  END { printf "%d %d %d %d\n", lines, burst, refaults, stalls }' trace | cmp - counted

record | "$PROGRAM" --snapshots > direct
cat direct
"$PROGRAM" $(sed -n '1s/^# //p' trace) trace | cmp - direct
