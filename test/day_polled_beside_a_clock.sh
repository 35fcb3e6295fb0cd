#!/bin/sh
set -e
# Runs the built program, $PROGRAM, on a day of a watch that loses 60 seconds. The sensor is polled
# every millisecond, and also hears a clock that loses 130.

awk 'function poll(micros) { printf "%.0f\n", int(micros / 1000) * 1000 % 4294967296 }
BEGIN {
  tick = 80000
  for (n = 0; n < 518400; n++) {
    beat = n * 1000000 / 6 * 86400 / 86340 + n % 2 * 500
    if (tick < beat) {
      poll(tick)
      tick += 1000000 * 86400 / 86270
    }
    poll(beat)
  }
}' > log

code=0
"$PROGRAM" --hz 1000000 --bits 32 --bph 21600 --within 10 log > out || code=$?
test "$code" = 5
test "$(grep -c '^Stretch' out)" = 1
grep -q 'rate        -60.0 s/day, give or take 0.1 (losing)' out
grep -q 'beat error  0.50 ms, give or take 1.0' out
