# Notes

## What must always hold
1. Each fork leads to exactly one bowl, and no two forks share a bowl.
2. Only two strands meet at any crossing, and crossings are more than 1 cm apart.
3. No crossing is shallow: strands cross at 60° or more.
4. Strands are never too close to tell apart. Their middles stay 8 mm apart, except as they fan out
   from a crossing.
5. Noodles are smooth, and stay clear of the forks, the bowls and the edge of the page.
6. At every crossing just one strand has a gap, and there are no gaps anywhere else. The key shows
   the same tangle as the sheet, with each noodle in its own color.
7. A sheet has the level that was asked for, and a higher level is always a harder sheet.
8. A key is only drawn for a level and a seed that were both given, or along with its own sheet
   in a pack or a class.
9. The files that a pack or a class saves never depend on whether its list can be printed.
10. At every gap, the nearest loose end is the one where the same noodle carries on: from either
    end of a gap, its own other end is nearer than any end of another gap, and a tie breaks the
    rule. The ends are measured at the middle of the noodle, as the page gives them.
11. Copying from a neighbor never gets a right answer: on two sheets in a row of a class, no fork
    number leads to the same bowl letter. That goes for children with seeds too, so two seeds that
    can't both be kept are refused.
12. Each child gets exactly one sheet and a key to it, both with the child's name. They show the very
    puzzle that `sheet` draws from the level and the seed at their foot. That's the roster's level,
    and the roster's seed if the child's line has one. The sheet keeps every rule that other sheets
    do, but rules about sizes aren't for the small keys.
13. A name looks the same with or without the characters that are dropped from a roster.
14. A class that's refused saves nothing and makes no folder.

## Other rules
- A noodle may loop over itself. That counts as a crossing, and keeps the same rules.
- Every noodle crosses at least one other, and goes over and under by turns.
- A noodle may keep turning where it passes underneath, with no limit beyond being smooth.
- A level may be harder than the last by length alone, or by crossings alone.
- A fork may lead to the bowl straight across from it, so that ruling that one out is no shortcut.
- The level sets the number of noodles: 2 at level 1, 3 at levels 2 to 4, 4 at 5 and 6, 5 at 7 and
  8, and 6 at 9 and 10. The default level is 3.
- The paper size doesn't change the puzzle, and `pack` and `sheet` give the same one for a level and
  a seed.
- A pack's files are `sheet-SEED-LEVEL.svg` and `key-SEED-LEVEL.svg`, so packs can share a folder. A
  file of the same name is replaced.
- The maker gives up after 200 discarded drafts, and never hands out a tangle that breaks a rule.
- In a roster, spaces are ignored around a name, a level or a seed. A tab there makes the line bad,
  though a line of nothing but spaces and tabs is blank. A level or a seed is written in digits
  alone, and may begin with zeros.
- A child without a seed passes over any puzzle after which the children up to the next one with a
  seed couldn't all keep rule 11. So a seed on one line can change the puzzles on earlier lines.
- A child with a seed uses up none of the class's. So two children who aren't neighbors may have the
  same puzzle, whether both asked for it or just one.
- Two names are exactly alike only if they're left with the same code points, so `Emma` and `emma`
  can share a class. Spaces inside a name are kept, each as a plain one.
- A line that isn't UTF-8 is a bad line like any other.
- A long name is set in smaller type, never under 3 mm. One with a character that may be very wide,
  such as `Ǆ` or an emoji, is stretched or squeezed to a set width.
- A name's first letter is its first character in Unicode's category L. A digit or a mark doesn't
  set its direction, even one from a script that reads from right to left.
- A class's keys go two across and three down, and are read across.
- A class's folder is only made once every child has a puzzle. If it can't be made, the message
  names the class's file too.
- A link that leads nowhere, in the folder's own place, is reported at once like a file. One further
  up the path looks like a missing folder, since the program may only look at the paths it's given,
  and so is reported last.
- A file in the folder's place is reported before a class's seeds are found to run out.
