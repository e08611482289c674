#!/bin/sh
# Prints the largest class from a real browser, on each paper, and has the browser measure its words.
set -eu

if ! command -v chromium > /dev/null; then
  echo "Chromium isn't installed" > "$SKIP_FILE"
  exit 0
fi

browse() {
  chromium --headless --no-sandbox --disable-background-networking --user-data-dir=profile "$@"
}

repeat() { for _ in $(seq "$1"); do printf %s "$2"; done; }

# The first child has six forks, and so the longest answers and the tallest drawing. The second has
# those too, and the longest level and seed beside them.
{
  echo "$(repeat 30 W),9"
  echo "Ben,10,9223372036854775807"
  for letter in @ i Œ Щ ص 李 Ǆ ‱ ﷽ 🍝 😴; do echo "$(repeat 30 "$letter"),2"; done
  printf '%s,1\n' Zoë 'Tom & <Jo>' 'Mary   Jo' '&amp;' '</svg><!--' "\"Bo\" O'Neil"
  printf '%s,1\n' 'שרה כ.' "ג'ורג'" 'محمد ع.'
  for letter in ש ص ﷺ; do echo "$(repeat 29 "$letter").,1"; done
  printf '%s.,1\n' 'שרה K' 'Sara כ' '2 שרה' '׳Jo' '🌸 ليلى' 'ߊߡߌ' 'އަލީ' '𞤀𞤤𞤭' '2' '١٢'
  seq -f 'Child %g,1' 36 40
} > kids.txt

# This replaces the page with a line for each fault, and then the names that the pages show.
cat > measure.html <<'END'
<script>
const mm = 96 / 25.4, lines = [];
const box = element => element.getBoundingClientRect();
const touch = (a, b) => a.left < b.right && b.left < a.right && a.top < b.bottom && b.top < a.bottom;
const isInside = (a, b, margin) =>
  Math.min(a.left - b.left, b.right - a.right, a.top - b.top, b.bottom - a.bottom) >= margin * mm;

function checkClear(text, margin) {
  const page = text.closest("svg");
  if (!isInside(box(text), box(page), margin)) lines.push(`near the edge: ${text.textContent}`);
  for (const other of page.querySelectorAll("text, .fork, .noodle, .bowl")) {
    if (other != text && touch(box(text), box(other))) lines.push(`touches: ${text.textContent}`);
  }
}

// A name's last mark is at its far end. The browser says which way its first letter reads.
function checkDirection(name) {
  if (!/[.']$/.test(name.textContent)) return;
  const letter = document.createElement("bdi");
  letter.textContent = name.textContent.match(/\p{L}/u) ?? "";
  const places = name.textContent.split("").map((_, i) => name.getExtentOfChar(i).x);
  const farEnd = letter.matches(":dir(rtl)") ? Math.min(...places) : Math.max(...places);
  if (places.at(-1) != farEnd) lines.push(`misplaced mark: ${name.textContent}`);
}

// The edge and the corner are in millimeters across the drawing or the key.
function checkCorner(name, edge, corner) {
  if (Math.abs(edge - corner) > 1) lines.push(`out of its corner: ${name.textContent}`);
}

// Spaces that the browser has collapsed aren't counted among a text's characters.
function show(name) {
  const isWhole = name.getNumberOfChars() == name.textContent.length;
  lines.push(isWhole ? name.textContent : `lost spaces: ${name.textContent}`);
}

for (const name of document.querySelectorAll("svg > text:nth-of-type(3)")) {
  checkClear(name, 5);
  checkCorner(name, name.getBBox().x + name.getBBox().width, 267);
  checkDirection(name);
  show(name);
}

const keys = [...document.querySelectorAll(".key")];
for (const key of keys) {
  const frame = box(key.querySelector("rect"));
  if (!isInside(box(key), box(key.closest("svg")), 10)) lines.push("a key is near the edge");
  if (keys.some(other => other != key && touch(box(key), box(other)))) lines.push("keys touch");
  for (const part of key.querySelectorAll(":scope > text, .tangle")) {
    if (!isInside(box(part), frame, 0)) lines.push("a key is out of its frame");
  }

  for (const text of key.querySelectorAll(":scope > text")) {
    checkClear(text, 10);
    const size = parseFloat(getComputedStyle(text).fontSize) * text.getScreenCTM().d / mm;
    if (size < 3) lines.push(`too small: ${text.textContent}`);
  }

  const name = key.querySelector("text");
  checkCorner(name, name.getBBox().x, 2.5);
  checkDirection(name);
  show(name);
}

document.body.textContent = `\nBEGIN\n${lines.join("\n")}\nEND\n`;
</script>
END

# The arguments are a paper, and its size to the nearest millimeter.
check_paper() {
  "$PROGRAM" class kids.txt "$1" --seed 999999999 --paper "$1" > list
  [ "$(tail -n 1 list)" = "Saved class-999999999.html, 47 pages" ]
  [ "$(ls "$1")" = class-999999999.html ]

  browse --print-to-pdf="$1.pdf" "$1/class-999999999.html" >&2
  grep -a '^/MediaBox' "$1.pdf" | awk '{ printf "%.0f x %.0f\n", $4 * 25.4 / 72, $5 * 25.4 / 72 }' \
    > printed
  for _ in $(seq 47); do echo "$2"; done | diff - printed

  cat "$1/class-999999999.html" measure.html > measured.html
  browse --dump-dom measured.html \
    | sed '1,/^BEGIN$/d; /^END$/,$d; s/&lt;/</g; s/&gt;/>/g; s/&amp;/\&/g' > shown
  cut -d , -f 1 kids.txt kids.txt | diff - shown
}

check_paper letter '279 x 216'
check_paper a4 '297 x 210'
