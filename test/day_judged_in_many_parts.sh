#!/bin/sh
set -e
# Runs the built program, $PROGRAM, with --within on a day's log in 20,000 parts. The watch gains
# 86.5 seconds a day in all of them but one, where it loses twice that.

day() {
  awk -v has_positions="$1" 'BEGIN {
    for (part = 1; part <= 20000; part++) {
      if (has_positions) print "position p" part
      for (n = 0; n < 43; n++) {
        time += part == 12345 ? 100200 : 99900
        printf "%.0f\n", (time + n % 2 * 600) % 4294967296
      }
      time += 37000
    }
  }'
}

expect_blamed() {
  code=0
  "$PROGRAM" --hz 1000000 --bits 32 --bph 36000 --within 10 > out || code=$?
  test "$code" = 5
  test "$(tail -n 1 out)" = "Within 10.0 s/day: no, $1 is losing"
}

day 1 | expect_blamed p12345
day 0 | expect_blamed 'stretch 12345'
