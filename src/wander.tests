const start = vec2(50.0, 150.0)
const end = vec2(236.0, 150.0)

fn doubles_back(points: [Vector]) -> Bool {
  any i in 1..points.size { points[i].x < points[i - 1].x }
}

test "a curve leaves its fork and reaches its bowl level" (seed: u32) {
  var rng = random.new(seed), stops = List<Stop>()
  for index in 0..3 { stops.push(random_stop(edit rng, index, 3, 0.3)) }
  points = Route { start, stops, end }.trace(2.0)
  expect points.first() == start and points.last() == end
  expect (points[1].y - start.y).abs() < 0.01
  expect (points[points.size - 2].y - end.y).abs() < 0.01
}

test "a stop bends the curve, and a loop takes it all the way around" {
  place = vec2(140.0, 70.0)
  bent = Route { start, stops: [Stop { place, loop_radius: none }], end }.trace(2.0)
  expect bent.any(point => point.y < 100.0) and not doubles_back(bent)

  looped = Route { start, stops: [Stop { place, loop_radius: 15.0 }], end }.trace(2.0)
  expect looped.any(point => point.y < place.y - 14.0) and doubles_back(looped)
}
