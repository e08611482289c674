#!/bin/sh
# Prints pages from a real browser, with its default settings. Each has to come out on one sheet of
# the paper that was asked for, in landscape.
set -eu

if ! command -v chromium > /dev/null; then
  echo "Chromium isn't installed" > "$SKIP_FILE"
  exit 0
fi

# Prints the size of each page of an SVG's printout, to the nearest millimeter.
printed_pages() {
  chromium --headless --no-sandbox --disable-background-networking --user-data-dir=profile \
    --print-to-pdf="$1.pdf" "$1" >&2
  grep -a '^/MediaBox' "$1.pdf" | awk '{ printf "%.0f x %.0f\n", $4 * 25.4 / 72, $5 * 25.4 / 72 }'
}

"$PROGRAM" sheet --level 10 --seed 1 --out letter.svg
"$PROGRAM" sheet --level 10 --seed 1 --key --paper a4 --out a4.svg
printed_pages letter.svg > printed
printed_pages a4.svg >> printed
printf '279 x 216\n297 x 210\n' | diff - printed
