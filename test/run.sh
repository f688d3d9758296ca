#!/bin/sh
# Tries the built program, $PROGRAM, in an empty folder.
set -e

"$PROGRAM" --help | grep -q usage
"$PROGRAM" --grade hard --seed 18446744073709551615 > largest.svg
grep -q 'hard, seed 18446744073709551615' largest.svg
