#!/bin/sh
# Runs the built program, $PROGRAM, in an empty folder.
set -eu

"$PROGRAM" sheet --level 10 --seed 1 > printed.svg
"$PROGRAM" sheet --level 10 --seed 1 --out saved.svg
cmp printed.svg saved.svg
grep -q 'Level 10 of 10' saved.svg

"$PROGRAM" --help | grep -q usage

# A page that's printed to a full disk isn't lost quietly.
if [ -w /dev/full ]; then
  code=0
  "$PROGRAM" sheet --level 1 > /dev/full 2> error || code=$?
  [ "$code" -eq 3 ]
fi

# A whole pack, with the largest seed. Each sheet's score is above the last one's.
"$PROGRAM" pack week --seed 9223372036854775807 > captions
[ "$(ls week | wc -l)" -eq 20 ]
sed 's/.*score \([0-9]*\).*/\1/' captions > scores
[ "$(wc -l < scores)" -eq 10 ]
sort -c -n -u scores

# A roster with no seeds gives the list and the file that it did before a line could have one.
printf '%s\n' Ada,2 Ben,3 Cleo,1 Dev,9 Eli,4 Fay,5 Gus,1 Hal,7 > kids.txt
"$PROGRAM" class kids.txt class --seed 999999999 > list
[ "$(cat list class/class-999999999.html | cksum)" = "4236298681 497078" ]
