#!/bin/sh
# Tries the built program, $PROGRAM, in an empty folder.
set -e

"$PROGRAM" --help | grep -q usage
"$PROGRAM" --grade hard --seed 18446744073709551615 > largest.svg
grep -q 'hard, seed 18446744073709551615' largest.svg

# A page that can't be written is reported.
status=0
"$PROGRAM" >&- 2> errors.txt || status=$?
test "$status" = 1
grep -q '^robot-dog: ' errors.txt
