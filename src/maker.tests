import ./audit
import ./picture
import ./samples

test "a seed always gives the same tangle, and another seed gives another" {
  expect make(2, 5).noodles == make(2, 5).noodles
  expect make(2, 5).noodles != make(2, 6).noodles
}

test "a noodle that crosses no other is a loner" {
  expect has_no_loner(tangle.inspect(samples.swap_at(45.0)))
  expect not has_no_loner(tangle.inspect(samples.above_straight([])))
}

fn check_drawing(puzzle: Tangle, paper: picture.Paper = :letter) {
  audit.check_pages(picture.draw(puzzle, 0, :sheet, paper), picture.draw(puzzle, 0, :key, paper))
}

fn check_level(puzzle: Tangle, level: Level) {
  expect Grade.of(puzzle).level() == level
  expect puzzle.noodles.size == [2, 3, 3, 3, 4, 4, 5, 5, 6, 6][level - 1]
}

test "every level can be made, and its drawing keeps the rules" {
  set_time_limit(120s)
  level = each(1..=10)
  puzzle = make(level, 0)
  check_level(puzzle, level)
  for paper in picture.Paper.all { check_drawing(puzzle, paper) }
}

test "any seed gives a drawing that keeps the rules" (level: Level, seed: Int) {
  set_time_limit(120s)
  puzzle = make(level, seed)
  check_level(puzzle, level)
  check_drawing(puzzle)
}
