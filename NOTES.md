# Notes

## What must always hold
1. Each fork leads to exactly one bowl, and no two forks share a bowl.
2. Only two strands meet at any crossing, and crossings are more than 1 cm apart.
3. No crossing is shallow: strands cross at 60° or more.
4. Strands are never too close to tell apart. Their middles stay 8 mm apart, measured every
   millimeter, except as they fan out from a crossing or along one noodle. There they part by at
   least 0.4 mm for each step along the strands from one to the other, after the first two.
5. Noodles are smooth, and stay clear of the forks, the bowls and the edge of the page. They move in
   steps of about 1 mm, and turn by less than 8.2° at each.
6. At every crossing just one strand has a gap, and there are no gaps anywhere else. The key shows
   the same tangle as the sheet, with each noodle in its own color, and the sheet has one for all.
7. A sheet has the level that was asked for, and a higher level is always a harder sheet.
8. A key is only drawn for a level and a seed that were both given, or along with its own sheet
   in a pack or a class.
9. The files that a pack or a class saves never depend on whether its list can be printed.
10. At every gap, the nearest loose end is the one where the same noodle carries on: from either
    end of a gap, its own other end is nearer than any end of another gap, and a tie breaks the
    rule. The ends are measured at the middle of the noodle, as the page gives them.
11. Copying from a neighbor never gets a right answer: on two sheets in a row of a class, no fork
    number leads to the same bowl letter. That goes for children with seeds too, so two seeds that
    can't both be kept are refused.
12. Each child gets exactly one sheet and a key to it, both with the child's name. They show the very
    puzzle that `sheet` draws from the level and the seed at their foot. That's the roster's level,
    and the roster's seed if the child's line has one. The sheet keeps every rule that other sheets
    do, but rules about sizes aren't for the small keys.
13. A name looks the same with or without the characters that are dropped from a roster.
14. A class that's refused saves nothing and makes no folder.

## Other rules

### Puzzles
- A noodle may loop over itself. That counts as a crossing, and keeps the same rules.
- A noodle goes over and under by turns. It may keep turning where it passes underneath, with no
  limit beyond being smooth, so the two ends of a gap needn't line up.
- The score at a page's foot decides its level: 5 for each crossing, and 1 for each centimeter of
  noodle. So a level may be harder than the last by length alone, or by crossings alone.
- A fork may lead to the bowl straight across from it, so that ruling that one out is no shortcut.
- The level sets the number of noodles: 2 at level 1, 3 at levels 2 to 4, 4 at 5 and 6, 5 at 7 and
  8, and 6 at 9 and 10. The default level is 3.
- The paper size doesn't change the puzzle.
- The maker gives up after 200 discarded drafts, and no sooner.

### Sheets and packs
- Without `--out`, `sheet` prints its page to standard output.
- A pack's files are `sheet-SEED-LEVEL.svg` and `key-SEED-LEVEL.svg`, so packs can share a folder. A
  file of the same name is replaced.
- A pack lists the levels that were saved whole. It only stops partway at a page that can't be saved
  or a level with no clear tangle, and then the message and the exit code are for that.

### Rosters and names
- Spaces are ignored around a name, a level or a seed, and a tab there makes the line bad. So do
  bytes that aren't UTF-8.
- A line that's left with nothing but spaces and tabs is skipped, and still counts in line numbers.
- A level or a seed is written in digits alone, and may begin with zeros. A seed is from 0 to
  9223372036854775807. A second comma with nothing after it, as a spreadsheet writes it, means no
  seed.
- Two names are the same only if they're left with the same code points, so `Emma` and `emma` can
  share a class. Spaces inside a name are kept, each as a plain one.
- A long name is set in smaller type, never under 3 mm. Any character that may be very wide, such as
  `Ǆ`, gives a name the fixed width that an emoji does.
- A name reads in the direction of its first letter, or left to right if it has none, and is in the
  same corner either way. A letter is a character in Unicode's category L, so a digit or a mark
  doesn't set the direction, even one from a script that reads from right to left.

### Classes
- A class's `--seed` is at most 999999999. Class 7 takes new puzzles' seeds from 7000 to 7999, in
  order. It passes over a seed that gives no clear tangle, shares an answer with the previous child,
  or leaves the children up to the next one with a seed no way to keep rule 11.
- A child with a seed uses up none of the class's. So two children who aren't neighbors may have the
  same puzzle, whether both asked for it or just one.
- The keys are in seating order, two across and three down, and are read across.

### Failures
- A class reports a bad roster first, then a problem with given seeds, naming the first pair that
  clashes, and then a folder that exists as something else, or would be inside a file. None of those
  waits for the puzzles of children who have no seed, so they all come before seeds that run out.
- Any other failure to save a class may come last. The message names the class's file, even if it
  was the folder that couldn't be made, and there's no list.
- A link that leads nowhere, in the folder's own place, is reported at once like a file. One further
  up the path looks like a missing folder, since the program may only look at the paths it's given,
  and so is reported last.

| Exit code | Meaning |
|-|-|
| 1 | No clear tangle was found, a class's seeds ran out, or two children's seeds can't both be kept. |
| 2 | The command line is wrong, or the roster is unreadable, empty or wrong. |
| 3 | A file couldn't be saved, or a page or a list couldn't be printed. A message says why. |
| 141 | The reader closed the pipe before a page or the list was printed. There's no message. |
