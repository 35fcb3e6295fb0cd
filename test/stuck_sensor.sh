#!/bin/sh
set -e
# Runs the built program, $PROGRAM, on a stuck sensor's log, which repeats one reading. That has to
# be refused, and promptly.

yes 7 | head -n 1000000 > stuck
code=0
"$PROGRAM" --hz 1000000 --bits 32 --bph 36000 stuck 2> err || code=$?
test "$code" = 1
grep -q 'no steady beat' err
