#!/bin/sh
# Makes the slowest class there is, forty children at level 10, which takes a minute or two. Run it
# in an empty folder, with the built program's path in PROGRAM.
set -eu

seq -f 'Child %g,10' 40 > kids.txt
"$PROGRAM" class kids.txt week --seed 999999999 > list
[ "$(grep -c ' · Level 10 of 10 · ' list)" -eq 40 ]
[ "$(tail -n 1 list)" = "Saved class-999999999.html, 47 pages" ]

# No key has an answer in common with the one before it.
sed -n 's/.*>\(1–[^<]*\)<.*/\1/p' week/class-999999999.html > answers
[ "$(wc -l < answers)" -eq 40 ]
awk -F ', ' '{ for (i = 1; i <= NF; i++) { if ($i == last[i]) exit 1; last[i] = $i } }' answers
