#!/bin/sh
# Runs the built program, $PROGRAM, in an empty folder.
set -eu

"$PROGRAM" sheet --level 10 --seed 1 > printed.svg
"$PROGRAM" sheet --level 10 --seed 1 --out saved.svg
cmp printed.svg saved.svg
grep -q 'Level 10 of 10' saved.svg

"$PROGRAM" --help | grep -q usage

# A page that's printed to a full disk isn't lost quietly.
if [ -w /dev/full ]; then
  code=0
  "$PROGRAM" sheet --level 1 > /dev/full 2> error || code=$?
  [ "$code" -eq 3 ]
fi

# A whole pack, with the largest seed. Each sheet's score is above the last one's.
"$PROGRAM" pack week --seed 9223372036854775807 > captions
[ "$(ls week | wc -l)" -eq 20 ]
sed 's/.*score \([0-9]*\).*/\1/' captions > scores
[ "$(wc -l < scores)" -eq 10 ]
sort -c -n -u scores
