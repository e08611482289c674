# Notes

## Open questions
- The spec gives no sizes for "shallow", "too close" or "small gaps". Those below were chosen for a
  crayon on a landscape page, and haven't been tried with children.
- The spec doesn't say how crossings and length combine into a grade. One crossing counts as much as
  5 cm of noodle. So the next level may have no more crossings, or less noodle, though never both.
- Should a noodle run straight where it passes underneath? It may keep turning, and turns 49° inside
  one gap at level 9 of seed 25. The rules would even allow another gap's end to be nearer than its
  own, though no sheet is known to have that. A limit would change the puzzles of some seeds.

## What must always hold
1. Each fork leads to exactly one bowl, and no two forks share a bowl.
2. Only two strands meet at any crossing, and crossings are more than 1 cm apart.
3. No crossing is shallow: strands cross at 60° or more.
4. Strands are never too close to tell apart. Their middles stay 8 mm apart, except as they fan out
   from a crossing.
5. Noodles are smooth, and stay clear of the forks, the bowls and the edge of the page.
6. At every crossing just one strand has a gap, and there are no gaps anywhere else. The key shows
   the same tangle as the sheet, with each noodle in its own color.
7. A sheet has the level that was asked for, and a higher level is always a harder sheet.
8. A key is only drawn for a level and a seed that were both given, or beside its own sheet in a
   pack.
9. The files that a pack saves never depend on whether its list can be printed.

## Other rules
- A noodle may loop over itself. That counts as a crossing, and keeps the same rules.
- Every noodle crosses at least one other, and goes over and under by turns.
- A fork may lead to the bowl straight across from it, so that ruling that one out is no shortcut.
- The level sets the number of noodles: 2 at level 1, 3 at levels 2 to 4, 4 at 5 and 6, 5 at 7 and
  8, and 6 at 9 and 10. The default level is 3.
- The paper size doesn't change the puzzle, and `pack` and `sheet` give the same one for a level and
  a seed.
- A pack's files are `sheet-SEED-LEVEL.svg` and `key-SEED-LEVEL.svg`, so packs can share a folder. A
  file of the same name is replaced.
- The maker gives up after 200 discarded drafts, and never hands out a tangle that breaks a rule.
