#!/bin/sh
# A pack or a class saves the same files whatever becomes of its list, and then ends as `sheet` does
# when it can't print.
set -eu

"$PROGRAM" pack read --seed 7 --to 3 > list
diff - list <<END
Level 1 of 10 · 2 crossings · 49 cm of noodle · score 59 · seed 7
Level 2 of 10 · 3 crossings · 71 cm of noodle · score 86 · seed 7
Level 3 of 10 · 6 crossings · 85 cm of noodle · score 115 · seed 7
END

printf 'Ada,2\nBen,1\n' > kids.txt
"$PROGRAM" class kids.txt read-class --seed 7 > class-list

# Prints to descriptor 4, which takes nothing. The arguments are a name and the right exit code.
check_unprinted() {
  code=0
  "$PROGRAM" sheet --level 1 >&4 2> sheet-error || code=$?
  [ "$code" -eq "$2" ]

  code=0
  "$PROGRAM" pack "$1" --seed 7 --to 3 >&4 2> "$1-error" || code=$?
  diff -r read "$1"
  [ "$code" -eq "$2" ]
  diff sheet-error "$1-error"

  code=0
  "$PROGRAM" class kids.txt "$1-class" --seed 7 >&4 2> class-error || code=$?
  diff -r read-class "$1-class"
  [ "$code" -eq "$2" ]
  diff sheet-error class-error

  # A page that can't be saved keeps its own message and exit code.
  mkdir -p "$1-blocked/key-7-02.svg"
  code=0
  "$PROGRAM" pack "$1-blocked" --seed 7 --to 3 >&4 2> page-error || code=$?
  [ "$code" -eq 3 ]
  grep -q key-7-02.svg page-error
}

# The pipe's only reader is closed before the program starts.
mkfifo pipe
exec 3<> pipe 4> pipe 3<&-
check_unprinted closed 141
[ ! -s closed-error ]

if [ -w /dev/full ]; then
  exec 4> /dev/full
  check_unprinted full 3
  [ -s full-error ]
fi
