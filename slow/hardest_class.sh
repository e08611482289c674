#!/bin/sh
# Makes the slowest class there is, forty children at level 10, without seeds and then with one.
# Each takes a minute or two. Run it in an empty folder, with the built program's path in
# PROGRAM.
set -eu

check_class() {
  "$PROGRAM" class kids.txt week --seed 999999999 > list
  [ "$(grep -c ' · Level 10 of 10 · ' list)" -eq 40 ]
  [ "$(tail -n 1 list)" = "Saved class-999999999.html, 47 pages" ]

  # No key has an answer in common with the one before it.
  sed -n 's/.*>\(1–[^<]*\)<.*/\1/p' week/class-999999999.html > answers
  [ "$(wc -l < answers)" -eq 40 ]
  awk -F ', ' '{ for (i = 1; i <= NF; i++) { if ($i == last[i]) exit 1; last[i] = $i } }' answers
}

seq -f 'Child %g,10' 40 > kids.txt
check_class

# With a seed on just the last line, every other child has the furthest to look ahead.
{ seq -f 'Child %g,10' 39; echo 'Child 40,10,9223372036854775807'; } > kids.txt
check_class
grep -q '^Child 40 · .* · seed 9223372036854775807$' list
