#!/bin/sh
# Prints pages from a real browser, with its default settings. Each has to come out on one sheet of
# the paper that was asked for, in landscape.
set -eu

. "$(dirname "$0")/browser.sh"

"$PROGRAM" sheet --level 10 --seed 1 --out letter.svg
"$PROGRAM" sheet --level 10 --seed 1 --key --paper a4 --out a4.svg
printed_pages letter.svg > printed
printed_pages a4.svg >> printed
printf '279 x 216\n297 x 210\n' | diff - printed
