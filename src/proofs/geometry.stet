// What geometry's tests on whole numbers mean for every point of a segment, and not just its ends.
part of geometry

// Whether the point that's s/scale of the way along `a` is also t/scale of the way along `b`.
pub spec fn share_point(a: Segment, b: Segment, s: Int, t: Int, scale: Int) -> Bool {
  scale > 0
    and 0 <= s <= scale
    and 0 <= t <= scale
    and a.from.x * (scale - s) + a.to.x * s == b.from.x * (scale - t) + b.to.x * t
    and a.from.y * (scale - s) + a.to.y * s == b.from.y * (scale - t) + b.to.y * t
}

// `meets` misses no shared point.
pub proof fn shared_point_is_found(a: Segment, b: Segment, s: Int, t: Int, scale: Int) {
  require share_point(a, b, s, t, scale)
  claim a.meets(b)

  line_reaches_shared_point(a, b, s, t, scale)
  line_reaches_shared_point(b, a, t, s, scale)
}

proof fn line_reaches_shared_point(a: Segment, b: Segment, s: Int, t: Int, scale: Int) {
  require share_point(a, b, s, t, scale)
  claim a.line_reaches(b)

  // The shared point is on a's line, so b's ends can't both be to one side of it.
  prove a.side(b.from) * (scale - t) + a.side(b.to) * t == 0
}

pub spec fn have_common_point(a: Segment, b: Segment) -> Bool {
  any s: Int {
    any t: Int {
      any scale: Int { share_point(a, b, s, t, scale) }
    }
  }
}

// Nor does `meets` make up a shared point, for the steep crossings that a tangle has.
pub proof fn steep_meeting_is_real(a: Segment, b: Segment) {
  require a.meets(b), a.is_steep_to(b)
  claim have_common_point(a, b)

  // From one end of a to the other, its side of b changes by their cross product.
  prove b.side(a.from) - b.side(a.to) == a.cross(b)

  // By Cramer's rule, this is where the two lines cross.
  if a.cross(b) > 0 {
    prove share_point(a, b, b.side(a.from), -a.side(b.from), a.cross(b))
  } else {
    prove share_point(a, b, -b.side(a.from), a.side(b.from), -a.cross(b))
  }
}

// The cosine of a steep angle is at most that of 60°, which is a half.
pub proof fn steep_is_60_degrees(a: Segment, b: Segment) {
  require a.is_steep_to(b)
  claim 4 * a.dot(b) * a.dot(b) <= a.dot(a) * b.dot(b)

  // Lagrange's identity, which is cos² + sin² = 1.
  prove a.dot(a) * b.dot(b) == a.dot(b) * a.dot(b) + a.cross(b) * a.cross(b)

  square_is_thrice(a.cross(b), a.dot(b))
}

proof fn square_is_thrice(cross: Int, dot: Int) {
  require 4 * cross.abs() >= 7 * dot.abs()
  claim cross * cross >= 3 * dot * dot
}

// The square of the distance from the point that's s/scale of the way along `a` to the one that's
// t/scale of the way along `b`, in units of 1/scale.
pub spec fn distance_squared_at(a: Segment, b: Segment, s: Int, t: Int, scale: Int) -> Int {
  length_squared(
    (a.from.x * (scale - s) + a.to.x * s) - (b.from.x * (scale - t) + b.to.x * t),
    (a.from.y * (scale - s) + a.to.y * s) - (b.from.y * (scale - t) + b.to.y * t),
  )
}

pub spec fn length_squared(x: Int, y: Int) -> Int { x * x + y * y }

// If two segments are no longer than `reach`, and their starts are far enough apart, then all their
// points are more than `room` apart. This is the triangle inequality, in a form with no square
// roots.
pub proof fn short_segments_stay_apart(
  a: Segment,
  b: Segment,
  s: Int,
  t: Int,
  scale: Int,
  reach: Int,
  room: Int,
) {
  require scale > 0, 0 <= s <= scale, 0 <= t <= scale
  require a.from.distance_squared(a.to) <= reach * reach
  require b.from.distance_squared(b.to) <= reach * reach
  require 5 * a.from.distance_squared(b.from) > 6 * room * room + 120 * reach * reach
  claim distance_squared_at(a, b, s, t, scale) > room * room * scale * scale

  part_is_within_reach(a.dx(), a.dy(), s, scale, reach)
  part_is_within_reach(b.dx(), b.dy(), t, scale, reach)
  moves_change_little((a.from.x - b.from.x) * scale, a.dx() * s, b.dx() * t)
  moves_change_little((a.from.y - b.from.y) * scale, a.dy() * s, b.dy() * t)
  scaling_keeps_order(
    6 * room * room,
    5 * a.from.distance_squared(b.from) - 120 * reach * reach,
    scale,
  )
}

proof fn scaling_keeps_order(low: Int, high: Int, scale: Int) {
  require low < high, scale > 0
  claim low * scale * scale < high * scale * scale
}

proof fn part_is_within_reach(x: Int, y: Int, s: Int, scale: Int, reach: Int) {
  require 0 <= s <= scale, length_squared(x, y) <= reach * reach
  claim length_squared(x * s, y * s) <= reach * reach * scale * scale

  prove length_squared(x * s, y * s) == length_squared(x, y) * (s * s)
}

proof fn moves_change_little(offset: Int, one: Int, other: Int) {
  claim 6 * (offset + one - other) * (offset + one - other)
    >= 5 * offset * offset - 60 * one * one - 60 * other * other

  // The two sides differ by this square, and 30 times the square of `one + other`.
  prove (offset + 6 * (one - other)) * (offset + 6 * (one - other)) >= 0
}
