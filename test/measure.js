// Measures a class's pages in the browser, for class.sh. It replaces them with a line for each
// fault, and the names that they show.
const mm = 96 / 25.4, lines = [];
const box = element => element.getBoundingClientRect();
const touch = (a, b) => a.left < b.right && b.left < a.right && a.top < b.bottom && b.top < a.bottom;
const isInside = (a, b, margin) =>
  Math.min(a.left - b.left, b.right - a.right, a.top - b.top, b.bottom - a.bottom) >= margin * mm;

function checkClear(text, margin) {
  const page = text.closest("svg");
  if (!isInside(box(text), box(page), margin)) lines.push(`near the edge: ${text.textContent}`);
  for (const other of page.querySelectorAll("text, .fork, .noodle, .bowl")) {
    if (other != text && touch(box(text), box(other))) lines.push(`touches: ${text.textContent}`);
  }
}

// A name's last mark is at its far end. The browser says which way its first letter reads.
function checkDirection(name) {
  if (!/[.']$/.test(name.textContent)) return;
  const letter = document.createElement("bdi");
  letter.textContent = name.textContent.match(/\p{L}/u) ?? "";
  const places = name.textContent.split("").map((_, i) => name.getExtentOfChar(i).x);
  const farEnd = letter.matches(":dir(rtl)") ? Math.min(...places) : Math.max(...places);
  if (places.at(-1) != farEnd) lines.push(`misplaced mark: ${name.textContent}`);
}

// The edge and the corner are in millimeters across the drawing or the key.
function checkCorner(name, edge, corner) {
  if (Math.abs(edge - corner) > 1) lines.push(`out of its corner: ${name.textContent}`);
}

// Spaces that the browser has collapsed aren't counted among a text's characters.
function show(name) {
  const isWhole = name.getNumberOfChars() == name.textContent.length;
  lines.push(isWhole ? name.textContent : `lost spaces: ${name.textContent}`);
}

for (const name of document.querySelectorAll("svg > text:nth-of-type(3)")) {
  checkClear(name, 5);
  checkCorner(name, name.getBBox().x + name.getBBox().width, 267);
  checkDirection(name);
  show(name);
}

const keys = [...document.querySelectorAll(".key")];
for (const key of keys) {
  const frame = box(key.querySelector("rect"));
  if (!isInside(box(key), box(key.closest("svg")), 10)) lines.push("a key is near the edge");
  if (keys.some(other => other != key && touch(box(key), box(other)))) lines.push("keys touch");
  for (const part of key.querySelectorAll(":scope > text, .tangle")) {
    if (!isInside(box(part), frame, 0)) lines.push("a key is out of its frame");
  }

  for (const text of key.querySelectorAll(":scope > text")) {
    checkClear(text, 10);
    const size = parseFloat(getComputedStyle(text).fontSize) * text.getScreenCTM().d / mm;
    if (size < 3) lines.push(`too small: ${text.textContent}`);
  }

  const name = key.querySelector("text");
  checkCorner(name, name.getBBox().x, 2.5);
  checkDirection(name);
  show(name);
}

document.body.textContent = `\nBEGIN\n${lines.join("\n")}\nEND\n`;
