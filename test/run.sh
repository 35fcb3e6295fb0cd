#!/bin/sh
set -e
# Runs the built program, $PROGRAM, on a real file.

printf '1\n2\n' > log
test "$("$PROGRAM" --hz 1000 --bits 16 --bph 28800 log)" = '2 readings'
