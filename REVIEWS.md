# Reviews

## 2027-01-07, at 2e9e9c0

Two small bugs. No wrong key, unclear tangle, shared answer, lost file or panic was found.

### Bugs

1. **Two seeds that clash late in a roster take minutes to be refused.**
   - Input: 38 lines from `Child 1,10` to `Child 38,10`, then `Ada,10,1` and `Ben,10,1`, with
     `class kids.txt week --seed 7`.
   - Right: the refusal in seconds, since those two lines clash whatever the others get. With the
     same two lines first, it takes 2 s.
   - Seen: nothing for 130 s, and then the right message. It takes a large, hard class to hurt:
     after 18 children at level 5, the wait is 4 s.
2. **A Hebrew or Arabic name that ends in punctuation has that mark at its front.**
   - Input: a roster with the name `שרה כ.` (Sarah K.), `ג'ורג'` (George) or `محمد ع.`, at level 1.
   - Right: the last mark follows the last letter, at the name's left end. The class ticket says
     that a name shows as typed, and an initial is the usual way to tell two children apart.
   - Seen in Chromium: the mark is at the right end, before the first letter. On the sheet, the
     letters of `שרה כ.` run from x = 261 mm down to 250, and its period is at 265. The small key
     has it at that end too.

### For the owner to decide

- **Two repeated sheets often can't share a young class** (the open question in NOTES.md). Ada with
  `2, 7000` and Ben with `2, 7008` are refused even with 18 children at level 2 between them. For
  twenty children, two of them with seeds, about half of classes are refused if everyone is at
  levels 2 to 4, or everyone at level 1. With levels 1 to 4 mixed it's one in six, or two in five
  with three seeds. (These rates are from the model below.) The message suggests moving one of
  them, but Ada and Ben were still refused with 0, 1, 2 or 3 children between them.
- **Making a class again replaces keys that may still be needed.** Make README.md's first class with
  `--seed 7`, change Ben's line to `Ben, 2, 9000`, and run it again. class-7.html is replaced, and
  Ada's key is now for seed 7004, not the 7000 that she was handed. There's no warning.
- **A seed with another level is another puzzle.** `Ben, 3, 7004` gives a new sheet with the old
  seed at its foot, as when a child is moved up and the seed is left on the line.
- **An invisible character stretches a name.** `Jill` between U+202A and U+202C, which pasted text
  can have, is 29 mm wide and not 7. `Illi` with one such mark is hard to read. Also, a name that's
  just a no-break space is accepted, and so is a second `Ada` after a byte order mark in mid-file.

### What was tried

- 15,800 keys at all ten levels, a quarter with random 63-bit seeds, traced from their SVG by a
  separate program. It checked the answers, one gap to a crossing, over and under by turns, and the
  foot. At worst, a crossing was 64°, crossings were 18 mm apart, and a wrong loose end was 6 mm
  further than the right one. Every seed gave a tangle, the slowest in 6 s.
- 400 random classes of 2 to 40 children, with and without seeds, against a separate model of the
  seating. All 329 that were saved had the model's seeds, and the sheets and keys that `sheet`
  draws. The 71 refused were all impossible, and named a pair that clashes.
- Forty children at level 10, with a seed on every other line: saved in 189 s.
- Rosters with odd numbers, commas, quotes, line ends and encodings, 20 million blank lines, and 36
  odd names, which were looked at or measured in Chromium.
- A roster from a pipe, a link or the program's own output. A linked folder, a file in the way, a
  full or closed output, four runs at once, and a pack that was killed partway. A link in place of
  the class's file is refused with a message and exit code 3.

## 2027-01-07, a second review, at 1cb4e18

No new bug. The code is the same as in the review above, so its two bugs still stand.

### For the owner to decide

- **A folder that can't be made is only reported after all the work.** With forty children at level
  10, `class kids.txt kids.txt --seed 7` takes 120 s to say that kids.txt isn't a folder, and the
  puzzles are lost. NOTES.md has the folder made last, and a preschool class only loses seconds.
- **Copying from two seats away works in a young class.** With everyone at level 1, rule 11 makes
  the answers alternate, so every other child has the same ones. Twenty children at level 2 had
  just three sets of answers among them. That matters if they sit around tables.
- **Tamil names may be squeezed too hard to read.** `கௌரி` (Gowri) is set 8.8 mm wide in 5.5 mm
  type, which is the room that two Latin letters get beside an emoji. There was no Tamil font to
  see it in, so look at one before it's handed out. A sticker stretches a name the other way:
  `Lili 🌸` is 26 mm wide and not 16, but easy to read.
- **Printing on both sides can give a child the keys.** They start on the page after the last sheet,
  so with an odd number of children they'd be on its back. That's from the order of the pages, and
  wasn't tried on a printer. README.md doesn't say to print on one side.

### What was tried

- That old seeds keep their puzzles. A hundred keys, ten at each level, are the same from a
  development build and from builds of 0035bf8, 8293dfc and 1ec980b, but for the paper rule that
  the oldest lacks. Forty random rosters with no seeds give the same file and list as at 1ec980b.
- How answers are spread, over 10,690 keys from seeds in a row. No tangle came twice at a level, and
  every answer turns up at levels 1 to 6. The most uneven is straight across at level 2, one in ten.
- Forty classes of forty, with seeds that leave the other children few answers. All were saved, no
  neighbors shared an answer, and none used more than 293 of its 1,000 seeds.
- About sixty command lines, with odd numbers, repeated or misplaced options, and odd paths. The one
  surprise was `pack new/../m`, which says that access is denied when `new` is only missing.
- A file size limit, and a failed write, sync or rename while a class's file is replaced. Each gave
  exit code 3, and left a whole file and no stray one. An interrupt or a hangup stops a class at
  once, with nothing made.
- Classes of 1, 5, 6, 7, 12 and 13, printed from Chromium on both papers, have the pages that their
  lists say. Of 3,546 characters that are taken to be of ordinary width, none is too wide for its
  room in the fonts at hand. A browser's minimum font size doesn't change the small keys.
