#!/bin/sh
# Prints the largest class from a real browser, on each paper, and has the browser measure its words.
set -eu

scripts=$(dirname "$0")
. "$scripts/browser.sh"

repeat() { for _ in $(seq "$1"); do printf %s "$2"; done; }

# The first child has six forks, and so the longest answers and the tallest drawing. The second has
# those too, and the longest level and seed beside them.
{
  echo "$(repeat 30 W),9"
  echo "Ben,10,9223372036854775807"
  for letter in @ i Œ Щ ص 李 Ǆ ‱ ﷽ 🍝 😴; do echo "$(repeat 30 "$letter"),2"; done
  printf '%s,1\n' Zoë 'Tom & <Jo>' 'Mary   Jo' '&amp;' '</svg><!--' "\"Bo\" O'Neil"
  printf '%s,1\n' 'שרה כ.' "ג'ורג'" 'محمد ع.'
  for letter in ש ص ﷺ; do echo "$(repeat 29 "$letter").,1"; done
  printf '%s.,1\n' 'שרה K' 'Sara כ' '2 שרה' '׳Jo' '🌸 ليلى' 'ߊߡߌ' 'އަލީ' '𞤀𞤤𞤭' '2' '١٢'
  seq -f 'Child %g,1' 36 40
} > kids.txt

# The arguments are a paper, and its size to the nearest millimeter.
check_paper() {
  "$PROGRAM" class kids.txt "$1" --seed 999999999 --paper "$1" > list
  [ "$(tail -n 1 list)" = "Saved class-999999999.html, 47 pages" ]
  [ "$(ls "$1")" = class-999999999.html ]

  printed_pages "$1/class-999999999.html" > printed
  for _ in $(seq 47); do echo "$2"; done | diff - printed

  # With no fault, the browser shows just each child's name on a sheet, and then again on a key.
  { cat "$1/class-999999999.html"; echo '<script>'; cat "$scripts/measure.js"; echo '</script>'; } \
    > measured.html
  browse --dump-dom measured.html \
    | sed '1,/^BEGIN$/d; /^END$/,$d; s/&lt;/</g; s/&gt;/>/g; s/&amp;/\&/g' > shown
  cut -d , -f 1 kids.txt kids.txt | diff - shown
}

check_paper letter '279 x 216'
check_paper a4 '297 x 210'
