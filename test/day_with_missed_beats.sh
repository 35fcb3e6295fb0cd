#!/bin/sh
set -e
# Runs the built program, $PROGRAM, on a day's log: a watch that gains 10 seconds a day with 0.6 ms
# of beat error, a sensor that misses every seventh beat, and a counter that wraps 20 times.

awk 'BEGIN {
  for (n = 0; n < 864000; n++) {
    if (n % 7 != 3) printf "%.0f\n", int(n * 100000 * 86400 / 86410 + n % 2 * 600) % 4294967296
  }
}' > log

"$PROGRAM" --hz 1000000 --bits 32 --bph 36000 log > out
diff - out <<'END'
Stretch 1: lines 1 to 740571, 86389.801 s
  rate        +10.0 s/day, give or take 0.1 (gaining)
  beat error  0.60 ms, give or take 0.01
  beats       740571 heard, 123428 missed
END
