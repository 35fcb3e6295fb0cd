#!/bin/sh
set -e
# Runs the built program, $PROGRAM, on a day of a watch that keeps time, with an echo 8 to 14 ms
# after every beat, and a sensor that misses about two first sounds in five. It's one stretch, of
# exactly the beats that were heard, but for the few that are noise because they don't repeat within
# four cycles.

awk 'BEGIN {
  random = 1
  for (n = 0; n < 691200; n++) {
    random = random * 16807 % 2147483647
    time = n * 125000 + n % 2 * 400
    if (n < 4 || n >= 691196 || random % 5 >= 2) {
      printf "%.0f\n", time % 4294967296
      is_heard[n] = 1
      heard++
    }
    printf "%.0f\n", (time + 8000 + random % 6001) % 4294967296
  }
  for (n in is_heard) {
    repeats = 0
    for (away = 2; away <= 8; away += 2) repeats += ((n - away) in is_heard) + ((n + away) in is_heard)
    if (repeats == 0) lone++
  }
  print heard - lone, lone > "counts"
}' > echoes

"$PROGRAM" --hz 1000000 --bits 32 --bph 28800 echoes > out
read beats lone < counts
sed 's/: lines .*//; s/\([0-9]\),\([0-9]\)/\1\2/' out > figures
diff - figures <<END
Stretch 1
  rate        0.0 s/day, give or take 0.1 (no clear gain or loss)
  beat error  0.40 ms, give or take 0.01
  beats       $beats heard, $((691200 - beats)) missed

Ignored $((691200 + lone)) readings as noise
END
