import ./samples { Move, above_straight, detour, lane_change, swap_at, turtle }

fn draft_of(noodles: [Noodle]) -> Draft {
  Draft {
    noodles: noodles.map(
      noodle => curve.respace(noodle.points.map(curve.from_point), bead_spacing)
    ),
    bowls: noodles.map(noodle => noodle.bowl),
  }
}

// Repairs the noodles, and returns how many crossings they have then.
fn crossings_after_repair(noodles: [Noodle]) -> Int? {
  repaired = try repair(draft_of(noodles))
  expect repaired.noodles.map(noodle => noodle.bowl) == noodles.map(noodle => noodle.bowl)
  repaired.crossings.size
}

test "a shallow crossing is opened up" {
  expect tangle.inspect(swap_at(26.0)) fails :shallow
  expect crossings_after_repair(swap_at(26.0)) == 1
}

test "strands that graze are parted" {
  grazing = above_straight(detour(90.0, 78.0, stay: 30))
  expect tangle.inspect(grazing) fails :grazing
  expect crossings_after_repair(grazing) == 0
}

test "three strands that nearly meet are spread into three crossings" {
  bunched = [
    turtle(0, 3, lane_change(40, 65.0, 108.0)),
    turtle(1, 3, []),
    turtle(2, 3, lane_change(43, -65.0, 108.0)),
  ]
  expect tangle.inspect(bunched) fails _
  expect crossings_after_repair(bunched) == 3
}

test "a corner is rounded, and a stray is brought back onto the field" {
  stray = [
    Move { length: 30 },
    Move { length: 1, degrees: -90.0 },
    Move { length: 30 },
    Move { length: 50, degrees: 180.0 },
    Move { length: 30 },
    Move { length: 1, degrees: -90.0 },
  ]
  expect tangle.inspect(above_straight(stray)) fails :off_field
  expect crossings_after_repair(above_straight(stray)) == 0
}

test "a draft that can't be repaired is discarded" {
  one_bowl = [swap_at(45.0)[0], turtle(1, 2, [])]
  expect crossings_after_repair(one_bowl) is none
}
