#!/bin/sh
set -e
# Runs the built program, $PROGRAM, on a day in 20,000 positions, each with a name of its own and
# the counter restarted. The watch runs fast for a second after each turn, and then keeps time.

awk 'BEGIN {
  for (p = 0; p < 20000; p++) {
    print "position p" p
    for (n = 0; n < 43; n++) print n * (n < 10 ? 99900 : 100000) + n % 2 * 600
  }
}' > positions

"$PROGRAM" --hz 1000000 --bits 32 --bph 36000 --settle 1 positions > out
test "$(grep -c '^Left out 10 readings while settling' out)" = 20000
test "$(grep -c '^  p[0-9]* *0.0 s/day, give or take 14.0; beat error 0.60 ms' out)" = 20000
tail -n 3 out > figures
diff - figures <<'END'
Over 20000 of 20000 positions
  mean rate   0.0 s/day, give or take 14.0 (no clear gain or loss)
  spread      0.0 s/day, give or take 28.0 (no clear difference)
END
