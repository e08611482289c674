const corner = [vec2(0.0, 0.0), vec2(4.0, 0.0), vec2(4.0, 2.0)]

test "a part of a curve keeps the points inside it" {
  expect between(corner, 0.5, 1.5) == [vec2(2.0, 0.0), vec2(4.0, 0.0), vec2(4.0, 1.0)]
  expect between(corner, 0.0, 2.0) == corner
  expect heading_at(corner, 2.0) == vec2(0.0, 1.0)
}

test "the nearest part of a curve may be a side or an end" {
  expect distance_to(corner, vec2(1.0, -3.0)) == 3.0
  expect distance_to(corner, vec2(7.0, 6.0)) == 5.0
}

test "rounding keeps the ends and cuts the corner" {
  rounded = round_corners(corner)
  expect rounded.first() == corner[0] and rounded.last() == corner[2]
  expect not rounded.has(corner[1]) and length(rounded) < length(corner)
}

test "respacing an arc keeps it round, and makes its steps even" {
  arc = List.filled_by(16, i => vec2((F64(i) / 3.0).cos(), (F64(i) / 3.0).sin()) * 12.0)
  fine = respace(arc, 1.0)
  expect fine.size == 61 and fine.first() == arc[0] and fine.last() == arc[15]
  expect fine[4..57].all(point => (point.length() - 12.0).abs() < 0.01)
  expect every i in 1..fine.size { ((fine[i] - fine[i - 1]).length() - 1.0).abs() < 0.02 }
}

test "a part of a curve has no sliver at either end" {
  expect between(corner, 0.99, 2.0).size == 2
  expect between(corner, 0.0, 1.01).size == 2
}

test "a place is rounded as it's printed, even near a tie" {
  expect to_point(vec2(2.675, 0.125)) == Point { x: 267, y: 13 }
}
