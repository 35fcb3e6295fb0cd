#!/bin/sh
set -e
# Runs the built program, $PROGRAM, on a day's log: a watch that gains 10 seconds a day with 0.6 ms
# of beat error, a sensor that misses every seventh beat, and a counter that wraps 20 times.

awk 'BEGIN {
  for (n = 0; n < 864000; n++) {
    if (n % 7 != 3) printf "%.0f\n", int(n * 100000 * 86400 / 86410 + n % 2 * 600) % 4294967296
  }
}' > log

"$PROGRAM" --hz 1000000 --bits 32 --bph 36000 log > out
diff - out <<'END'
Stretch 1: lines 1 to 740571, 86389.801 s
  rate        +10.0 s/day, give or take 0.1 (gaining)
  beat error  0.60 ms, give or take 0.01
  beats       740571 heard, 123428 missed
END

# A stuck sensor repeats one reading. That has to be refused, and promptly.
yes 7 | head -n 1000000 > stuck
code=0
"$PROGRAM" --hz 1000000 --bits 32 --bph 36000 stuck 2> err || code=$?
test "$code" = 1
grep -q 'no steady beat' err

# A day of a watch that keeps time, with an echo 8 to 14 ms after every beat, and a sensor that
# misses about two first sounds in five. It's one stretch, of exactly the beats that were heard,
# but for the few that are noise because they don't repeat within four cycles.
awk 'BEGIN {
  random = 1
  for (n = 0; n < 691200; n++) {
    random = random * 16807 % 2147483647
    time = n * 125000 + n % 2 * 400
    if (n < 4 || n >= 691196 || random % 5 >= 2) {
      printf "%.0f\n", time % 4294967296
      is_heard[n] = 1
      heard++
    }
    printf "%.0f\n", (time + 8000 + random % 6001) % 4294967296
  }
  for (n in is_heard) {
    repeats = 0
    for (away = 2; away <= 8; away += 2) repeats += ((n - away) in is_heard) + ((n + away) in is_heard)
    if (repeats == 0) lone++
  }
  print heard - lone, lone > "counts"
}' > echoes

"$PROGRAM" --hz 1000000 --bits 32 --bph 28800 echoes > out
read beats lone < counts
sed 's/: lines .*//; s/\([0-9]\),\([0-9]\)/\1\2/' out > figures
diff - figures <<END
Stretch 1
  rate        0.0 s/day, give or take 0.1 (no clear gain or loss)
  beat error  0.40 ms, give or take 0.01
  beats       $beats heard, $((691200 - beats)) missed

Ignored $((691200 + lone)) readings as noise
END

# A day in 20,000 positions, each with a name of its own and the counter restarted. The watch runs
# fast for a second after each turn, and then keeps time.
awk 'BEGIN {
  for (p = 0; p < 20000; p++) {
    print "position p" p
    for (n = 0; n < 43; n++) print n * (n < 10 ? 99900 : 100000) + n % 2 * 600
  }
}' > positions

"$PROGRAM" --hz 1000000 --bits 32 --bph 36000 --settle 1 positions > out
test "$(grep -c '^Left out 10 readings while settling' out)" = 20000
test "$(grep -c '^  p[0-9]* *0.0 s/day, give or take 14.0; beat error 0.60 ms' out)" = 20000
tail -n 3 out > figures
diff - figures <<'END'
Over 20000 of 20000 positions
  mean rate   0.0 s/day, give or take 14.0 (no clear gain or loss)
  spread      0.0 s/day, give or take 28.0 (no clear difference)
END
