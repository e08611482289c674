fn line(x1: Coordinate, y1: Coordinate, x2: Coordinate, y2: Coordinate) -> Segment {
  Segment { from: Point { x: x1, y: y1 }, to: Point { x: x2, y: y2 } }
}

test "crossing, touching and overlapping all count as meeting" {
  across = line(0, 5, 10, 5)
  expect across.meets(line(5, 0, 5, 10))
  expect across.meets(line(5, 0, 5, 5))
  expect across.meets(line(8, 5, 20, 5))
  expect not across.meets(line(5, 0, 5, 4))
  expect not across.meets(line(11, 5, 20, 5))
  expect not line(0, 0, 10, 10).meets(line(6, 4, 10, 0))
}

type Small = Int where 0 <= it <= 3

// On so small a grid, segments that meet do so at a fraction whose denominator is at most 18.
fn shares_point_by_search(a: Segment, b: Segment) -> Bool {
  any scale in 1..19 {
    any s in 0..scale + 1 {
      any t in 0..scale + 1 {
        a.from.x * (scale - s) + a.to.x * s == b.from.x * (scale - t) + b.to.x * t
          and a.from.y * (scale - s) + a.to.y * s == b.from.y * (scale - t) + b.to.y * t
      }
    }
  }
}

test "segments meet just when a search finds a shared point" (n: [Small; 8]) {
  a = line(n[0], n[1], n[2], n[3])
  b = line(n[4], n[5], n[6], n[7])
  expect a.meets(b) == shares_point_by_search(a, b)
}

test "steep means 60° or more, whichever way the lines run" {
  across = line(0, 0, 100, 0)
  expect across.is_steep_to(line(0, 0, 0, 100))
  expect across.is_steep_to(line(0, 0, 48, 87)) and across.is_steep_to(line(48, 0, 0, 87))
  expect not across.is_steep_to(line(0, 0, 52, 86)) and not across.is_steep_to(line(52, 0, 0, 86))
  expect not across.is_steep_to(line(5, 0, 5, 0))
}

test "a gentle turn is neither a corner nor a U-turn" {
  across = line(0, 50, 100, 50)
  expect across.turns_gently_into(line(100, 50, 200, 64))
  expect not across.turns_gently_into(line(100, 50, 200, 35))
  expect not across.turns_gently_into(line(100, 50, 0, 50))
}
