# Reviews

## 2027-01-07, at 2e9e9c0

Two small bugs. No wrong key, unclear tangle, shared answer, lost file or panic was found.

### Bugs

1. **Two seeds that clash late in a roster take minutes to be refused.**
   - Input: 38 lines from `Child 1,10` to `Child 38,10`, then `Ada,10,1` and `Ben,10,1`, with
     `class kids.txt week --seed 7`.
   - Right: the refusal in seconds, since those two lines clash whatever the others get. With the
     same two lines first, it takes 2 s.
   - Seen: nothing for 130 s, and then the right message. It takes a large, hard class to hurt:
     after 18 children at level 5, the wait is 4 s.
2. **A Hebrew or Arabic name that ends in punctuation has that mark at its front.**
   - Input: a roster with the name `שרה כ.` (Sarah K.), `ג'ורג'` (George) or `محمد ع.`, at level 1.
   - Right: the last mark follows the last letter, at the name's left end. The class ticket says
     that a name shows as typed, and an initial is the usual way to tell two children apart.
   - Seen in Chromium: the mark is at the right end, before the first letter. On the sheet, the
     letters of `שרה כ.` run from x = 261 mm down to 250, and its period is at 265. The small key
     has it at that end too.

### For the owner to decide

- **Two repeated sheets often can't share a young class** (the open question in NOTES.md). Ada with
  `2, 7000` and Ben with `2, 7008` are refused even with 18 children at level 2 between them. For
  twenty children, two of them with seeds, about half of classes are refused if everyone is at
  levels 2 to 4, or everyone at level 1. With levels 1 to 4 mixed it's one in six, or two in five
  with three seeds. (These rates are from the model below.) The message suggests moving one of
  them, but Ada and Ben were still refused with 0, 1, 2 or 3 children between them.
- **Making a class again replaces keys that may still be needed.** Make README.md's first class with
  `--seed 7`, change Ben's line to `Ben, 2, 9000`, and run it again. class-7.html is replaced, and
  Ada's key is now for seed 7004, not the 7000 that she was handed. There's no warning.
- **A seed with another level is another puzzle.** `Ben, 3, 7004` gives a new sheet with the old
  seed at its foot, as when a child is moved up and the seed is left on the line.
- **An invisible character stretches a name.** `Jill` between U+202A and U+202C, which pasted text
  can have, is 29 mm wide and not 7. `Illi` with one such mark is hard to read. Also, a name that's
  just a no-break space is accepted, and so is a second `Ada` after a byte order mark in mid-file.

### What was tried

- 15,800 keys at all ten levels, a quarter with random 63-bit seeds, traced from their SVG by a
  separate program. It checked the answers, one gap to a crossing, over and under by turns, and the
  foot. At worst, a crossing was 64°, crossings were 18 mm apart, and a wrong loose end was 6 mm
  further than the right one. Every seed gave a tangle, the slowest in 6 s.
- 400 random classes of 2 to 40 children, with and without seeds, against a separate model of the
  seating. All 329 that were saved had the model's seeds, and the sheets and keys that `sheet`
  draws. The 71 refused were all impossible, and named a pair that clashes.
- Forty children at level 10, with a seed on every other line: saved in 189 s.
- Rosters with odd numbers, commas, quotes, line ends and encodings, 20 million blank lines, and 36
  odd names, which were looked at or measured in Chromium.
- A roster from a pipe, a link or the program's own output. A linked folder, a file in the way, a
  full or closed output, four runs at once, and a pack that was killed partway. A link in place of
  the class's file is refused with a message and exit code 3.
