import ./samples { above_straight, detour, swap_at }
import ./tangle { Tangle }

fn shown(puzzle: Tangle, row: Int) -> List<List<Vector>> {
  stretches(puzzle.noodles, puzzle.gaps, row)
}

test "a noodle that crosses nothing is in one piece" {
  straight = tangle.inspect(above_straight([]))
  expect shown(straight, 0) == [straight.noodles[0].points.map(curve.from_point)]
}

fn gap_width(degrees: F64) -> F64 {
  swapped = tangle.inspect(swap_at(degrees / 2.0))
  expect shown(swapped, 0).size == 1
  [before, after] = shown(swapped, 1) else panic("the lower noodle has one gap")
  (after[0] - before[before.size - 1]).length()
}

test "a gap clears the strand on top, and is wider where they slant" {
  expect 5.8 <= gap_width(90.0) <= 6.0

  // That's 5.8 / sin 62° + 4 / tan 62°.
  expect 8.6 <= gap_width(62.0) <= 8.9
}

test "noodles go over and under by turns" {
  woven = tangle.inspect(above_straight(detour(90.0, 100.0)))
  expect woven.crossings.map(crossing => layers(woven.crossings, crossing).0.noodle) == [0, 1]
  expect shown(woven, 0).size == 2 and shown(woven, 1).size == 2
}
