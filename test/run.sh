#!/bin/sh
set -e
# Runs the built program, $PROGRAM, on a real file.

printf '1\n2\n' > log
test "$("$PROGRAM" --bits 8 log)" = '2 readings'
