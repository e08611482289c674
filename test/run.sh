#!/bin/sh
# Runs the built program, $PROGRAM, in an empty folder.
set -eu

"$PROGRAM" sheet --level 10 --seed 1 > printed.svg
"$PROGRAM" sheet --level 10 --seed 1 --out saved.svg
cmp printed.svg saved.svg
grep -q 'Level 10 of 10' saved.svg

"$PROGRAM" --help | grep -q usage
