import ./samples {
  Move, above_straight, climb_across_two, climb_beside_fork, detour, lane_change, swap_at, turtle,
}

test "straight noodles, and noodles that cross squarely, are accepted" {
  expect inspect(above_straight([])).crossings.is_empty()
  swapped = inspect(swap_at(45.0))
  expect swapped.crossings.size == 1
  expect swapped.noodles.map(noodle => noodle.bowl) == [1, 0]
}

test "a crossing at 62° is accepted, and one at 58° isn't" {
  expect inspect(swap_at(31.0)) succeeds
  expect inspect(swap_at(29.0)) fails :shallow
}

test "a noodle must run from its own fork to its own bowl" {
  good = swap_at(45.0)
  expect inspect([]) fails :misjoined
  expect inspect([good[1], good[0]]) fails :misjoined
  expect inspect([good[0], turtle(1, 2, [])]) fails :misjoined
  expect inspect([Noodle { ..good[0], bowl: 0 }, Noodle { ..good[1], bowl: 1 }]) fails :misjoined
  expect inspect([good[0], Noodle { ..good[1], bowl: 2 }]) fails :misjoined
  expect inspect([good[0], Noodle { ..good[1], points: [] }]) fails :misjoined
}

test "a noodle must stay on the field" {
  expect inspect(above_straight(detour(-90.0, 38.0))) succeeds
  expect inspect(above_straight(detour(-90.0, 43.0))) fails :off_field
}

test "a corner or a jump is refused" {
  corner = [
    Move { length: 9 },
    Move { length: 2, degrees: 30.0 },
    Move { length: 9, degrees: -30.0 },
  ]
  expect inspect(above_straight(corner)) fails :kinked

  var jumping = above_straight([])
  jumping[0].points.remove(50)
  expect inspect(jumping) fails :kinked
}

test "strands may pass at 9 mm, but not at 7 mm" {
  expect inspect(above_straight(detour(90.0, 72.0))) succeeds
  expect inspect(above_straight(detour(90.0, 74.0))) fails :grazing
}

test "a noodle may loop over itself, but not graze itself" {
  loop_of = [Move { length: 60 }, Move { length: 60, degrees: 270.0 }, Move { length: 22 }]
  rejoin = [Move { length: 16, degrees: 90.0 }, Move { length: 40 }] + lane_change(1, 45.0, 19.0)
  expect inspect(above_straight(loop_of + rejoin)).crossings.size == 1

  // The two sides of this bulb come within 5 mm at its neck.
  bulb = [
    Move { length: 30 },
    Move { length: 24, degrees: 135.0 },
    Move { length: 2 },
    Move { length: 50, degrees: -270.0 },
    Move { length: 2 },
    Move { length: 24, degrees: 135.0 },
  ]
  expect inspect(above_straight(bulb)) fails :grazing
}

// One noodle runs straight, one drops across it, and one climbs across both. The three crossings
// form a triangle with 60° corners or so, whose side is `offset` mm.
fn three_way(offset: Int) -> List<Crossing> {
  find_crossings(steps_of([
    turtle(0, 3, lane_change(20, 60.0, 108.0)),
    turtle(1, 3, []),
    turtle(2, 3, lane_change(20 + offset, -60.0, 108.0)),
  ]))
}

test "three strands may not meet, or nearly meet" {
  expect not are_spaced(three_way(0))
  expect not are_spaced(three_way(10))
  expect are_spaced(three_way(16))
}

test "a crossing may not crowd a fork" {
  expect inspect(climb_beside_fork(10)) fails :bunched
  expect inspect(climb_beside_fork(15)) succeeds
}

test "a gap may not have another gap's end nearer than its own" {
  expect inspect(climb_across_two(61.0, 12.0)) fails :misleading
  expect inspect(climb_across_two(61.0, 13.5)).gaps.size == 2
  expect inspect(climb_across_two(70.0, 13.0)).gaps.size == 2
}

fn level_gap(noodle: Size, from: geometry.Coordinate, to: geometry.Coordinate) -> Gap {
  Gap {
    noodle,
    from: weave.End { position: 0.0, place: Point { x: from, y: 0 } },
    to: weave.End { position: 0.0, place: Point { x: to, y: 0 } },
  }
}

test "an end that's just as near misleads, whichever end, gap or noodle it is" {
  (near, far, is_easy) =
    each((1200, 1100, false), (1199, 1100, true), (3600, 3700, false), (3601, 3700, true))
  wide = level_gap(0, 2000, 2800)
  noodle = each(0, 1)
  narrow = each(level_gap(noodle, near, far), level_gap(noodle, far, near))
  expect are_easy_to_follow([wide, narrow]) == is_easy
  expect are_easy_to_follow([narrow, wide]) == is_easy
}
