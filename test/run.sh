#!/bin/sh
# Runs the built program, $PROGRAM, in an empty folder.
set -eu

"$PROGRAM" --seed 7 > printed.svg
"$PROGRAM" --seed 7 --out saved.svg
cmp printed.svg saved.svg
grep -q 'Cut out the 9 patches' saved.svg

code=0
"$PROGRAM" --patches 11 --out refused.svg || code=$?
test "$code" = 2
test ! -e refused.svg

"$PROGRAM" --help | grep -q -- --patches
