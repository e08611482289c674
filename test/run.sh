#!/bin/sh
# Runs the built program, $PROGRAM, in an empty folder.
set -eu

"$PROGRAM" sheet --level 10 --seed 1 > printed.svg
"$PROGRAM" sheet --level 10 --seed 1 --out saved.svg
cmp printed.svg saved.svg
grep -q 'Level 10 of 10' saved.svg

"$PROGRAM" --help | grep -q usage

# A page that's printed to a full disk isn't lost quietly.
if [ -w /dev/full ]; then
  code=0
  "$PROGRAM" sheet --level 1 > /dev/full 2> error || code=$?
  [ "$code" -eq 3 ]
fi

# A whole pack, with the largest seed. Each sheet's score is above the last one's.
"$PROGRAM" pack week --seed 9223372036854775807 > captions
[ "$(ls week | wc -l)" -eq 20 ]
sed 's/.*score \([0-9]*\).*/\1/' captions > scores
[ "$(wc -l < scores)" -eq 10 ]
sort -c -n -u scores

# Teachers make a class again to get its keys back, so a roster and a seed have to keep giving the
# same puzzles. If this list differs, they no longer do: mend the code, and leave the list alone.
printf '%s\n' Ada,2 Ben,3 Cleo,1 Dev,9 Eli,4 Fay,5 Gus,1 Hal,7 > kids.txt
"$PROGRAM" class kids.txt class --seed 999999999 > list
diff - list <<END
Ada · Level 2 of 10 · 3 crossings · 72 cm of noodle · score 87 · seed 999999999000
Ben · Level 3 of 10 · 4 crossings · 82 cm of noodle · score 102 · seed 999999999004
Cleo · Level 1 of 10 · 1 crossing · 49 cm of noodle · score 54 · seed 999999999005
Dev · Level 9 of 10 · 25 crossings · 182 cm of noodle · score 307 · seed 999999999006
Eli · Level 4 of 10 · 7 crossings · 96 cm of noodle · score 131 · seed 999999999007
Fay · Level 5 of 10 · 10 crossings · 114 cm of noodle · score 164 · seed 999999999008
Gus · Level 1 of 10 · 1 crossing · 49 cm of noodle · score 54 · seed 999999999009
Hal · Level 7 of 10 · 16 crossings · 150 cm of noodle · score 230 · seed 999999999011
Saved class-999999999.html, 10 pages
END

# The checksum pins every byte of that class's pages. If it differs, make the class with a build of
# the last commit too, and compare the two files. Only put in the new checksum if you meant to change
# how pages look, every noodle's path is as it was, and the pages still print well.
checksum=$(cksum < class/class-999999999.html)
if [ "$checksum" != "2716919951 496327" ]; then
  echo "The class's pages have changed, and their checksum is now $checksum. See test/run.sh." >&2
  exit 1
fi
