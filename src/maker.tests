import ./audit
import ./picture
import ./samples {
  Move, above_straight, climb_across_two, climb_beside_fork, detour, lane_change, swap_at,
}

test "a seed always gives the same tangle, and another seed gives another" {
  expect make(2, 5).noodles == make(2, 5).noodles
  expect make(2, 5).noodles != make(2, 6).noodles
}

// If this fails, the keys that are made from now on won't match the sheets that teachers have.
test "a seed still gives the puzzle that was printed before" {
  set_time_limit(120s)
  (level, answers, size) = each(
    (1, "1–A, 2–B", "2 crossings · 49 cm"),
    (5, "1–B, 2–A, 3–C, 4–D", "9 crossings · 108 cm"),
    (10, "1–D, 2–C, 3–B, 4–A, 5–E, 6–F", "30 crossings · 187 cm"),
  )
  key = picture.draw(make(level, 42), 42, :key, :letter)
  expect key.contains(">{answers}<") and key.contains("· {size} of noodle")
}

test "a noodle may keep turning where it passes underneath" {
  set_time_limit(120s)

  // One turns by 49° inside a gap here.
  puzzle = make(9, 25)
  expect picture.caption(puzzle, 25)
    == "Level 9 of 10 · 24 crossings · 182 cm of noodle · score 302 · seed 25"
  check_drawing(puzzle)
}

test "a noodle that crosses no other is a loner" {
  expect has_no_loner(tangle.inspect(swap_at(45.0)))
  expect not has_no_loner(tangle.inspect(above_straight([])))
}

fn check_drawing(puzzle: Tangle, paper: picture.Paper = :letter) {
  audit.check_pages(picture.draw(puzzle, 0, :sheet, paper), picture.draw(puzzle, 0, :key, paper))
}

fn check_level(puzzle: Tangle, level: Level) {
  expect Grade.of(puzzle).level() == level
  expect puzzle.noodles.size == [2, 3, 3, 3, 4, 4, 5, 5, 6, 6][level - 1]
}

test "every level can be made, and its drawing keeps the rules" {
  set_time_limit(120s)
  level = each(1..=10)
  puzzle = make(level, 0)
  check_level(puzzle, level)
  for paper in picture.Paper.all { check_drawing(puzzle, paper) }
}

test "any seed gives a drawing that keeps the rules" (level: Level, seed: Int) {
  set_time_limit(120s)
  puzzle = make(level, seed)
  check_level(puzzle, level)
  check_drawing(puzzle)
}

// The maker leaves more room than the inspection asks for, so its tangles seldom come this close.
test "a tangle that only just passes is still drawn clearly" {
  tight_loop = [
    Move { length: 60 },
    Move { length: 39, degrees: 270.0 },
    Move { length: 22 },
    Move { length: 16, degrees: 90.0 },
    Move { length: 40 },
  ]
  noodles = each(
    swap_at(30.8),                        // The crossing is barely steep enough.
    above_straight(detour(90.0, 72.8)),   // They pass at 8 mm.
    above_straight(detour(-90.0, 40.3)),  // It skirts the top.
    above_straight(tight_loop + lane_change(1, 45.0, 24.0)),
    climb_beside_fork(15),  // The crossing is next to a fork.
  )
  check_drawing(tangle.inspect(noodles))
}

test "where two gaps are close, the tangle is refused or its nearest loose ends are right" {
  set_time_limit(120s)
  noodles = climb_across_two(each(61.0, 64.0, 70.0), each(12.0, 12.5, 13.0, 13.5))
  check_drawing(tangle.inspect(noodles) catch tangle.Flaw(_) { return })
}
