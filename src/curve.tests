const corner = [vec2(0.0, 0.0), vec2(4.0, 0.0), vec2(4.0, 2.0)]

test "a part of a curve keeps the points inside it" {
  expect between(corner, 0.5, 1.5) == [vec2(2.0, 0.0), vec2(4.0, 0.0), vec2(4.0, 1.0)]
  expect between(corner, 0.0, 2.0) == corner
  expect heading_at(corner, 2.0) == vec2(0.0, 1.0)
}

test "the nearest part of a curve may be a side or an end" {
  expect distance_to(corner, vec2(1.0, -3.0)) == 3.0
  expect distance_to(corner, vec2(7.0, 6.0)) == 5.0
}
