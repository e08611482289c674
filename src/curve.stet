// Curves as lists of points in millimeters, for shaping and drawing, which needn't be exact.
import vectors { Vec2, vec2 }
import ./geometry { Coordinate, Point, mm }

pub type Vector = Vec2<F64>

pub fn millimeters(length: Int) -> F64 { F64(length) / F64(mm) }

pub fn from_point(point: Point) -> Vector { vec2(millimeters(point.x), millimeters(point.y)) }

// The point that a page gives for this place. Near a tie, only `to_fixed` rounds as a page does.
pub fn to_point(place: Vector) -> Point { Point { x: hundredths(place.x), y: hundredths(place.y) } }

fn hundredths(length: F64) -> Coordinate {
  length.to_fixed(2).replace(".", "").to_int() else panic("a length is finite")
}

// The point at a position, which counts segments: 2.5 is halfway from point 2 to point 3.
pub fn point_at(curve: [Vector], position: F64) -> Vector {
  index = segment_at(curve, position)
  curve[index].mix(curve[index + 1], position - F64(index))
}

pub fn heading_at(curve: [Vector], position: F64) -> Vector {
  index = segment_at(curve, position)
  (curve[index + 1] - curve[index]).normalize_or_zero()
}

// The very end of a curve belongs to its last segment.
fn segment_at(curve: [Vector], position: F64) -> Int {
  index = position.floor().to_int(0, curve.size - 1) else panic("a position is on its curve")
  min(index, curve.size - 2)
}

// The part of a curve between two positions. It skips a point that's just inside an end, since the
// sliver between them would point anywhere once it's rounded, and skew the end of a wide line.
pub fn between(curve: [Vector], start: F64, end: F64) -> List<Vector> {
  var points: List<Vector> = [point_at(curve, start)]
  for index, point in curve {
    if start + 0.5 <= F64(index) <= end - 0.5 { points.push(point) }
  }

  points.push(point_at(curve, end))
  points
}

// The distance from a point to the nearest part of a curve.
pub fn distance_to(curve: [Vector], point: Vector) -> F64 {
  var nearest = F64.infinity()
  for i in 1..curve.size {
    along = curve[i] - curve[i - 1]
    share = ((point - curve[i - 1]).dot(along) / along.length_squared()).clamp(0.0, 1.0)
    nearest = min(nearest, (point - curve[i - 1] - along * share).length())
  }

  nearest
}

pub fn length(curve: [Vector]) -> F64 {
  var total = 0.0
  for i in 1..curve.size { total += (curve[i] - curve[i - 1]).length() }
  total
}

// Cuts off every corner, which makes a polygon rounder each time (Chaikin's method).
pub fn round_corners(curve: [Vector]) -> List<Vector> {
  var points: List<Vector> = [curve[0]]
  for i in 1..curve.size {
    points.push(curve[i - 1].mix(curve[i], 0.25))
    points.push(curve[i - 1].mix(curve[i], 0.75))
  }

  points.push(curve[curve.size - 1])
  points
}

// Returns the same curve with the same ends, through points that are about `spacing` apart.
pub fn respace(curve: [Vector], spacing: F64) -> List<Vector> {
  total = length(curve)
  count = (total / spacing).round().to_int() else panic("a curve's length is finite")
  var points: List<Vector> = [curve[0]], passed = 0.0
  for index in 0..curve.size - 1 {
    side = (curve[index + 1] - curve[index]).length()
    while points.size < count {
      ahead = total * F64(points.size) / F64(count) - passed
      if ahead >= side { break }
      points.push(spline_point(curve, index, ahead / side))
    }

    passed += side
  }

  points.push(curve[curve.size - 1])
  points
}

// A Catmull-Rom spline. Points on the straight sides would shrink a loop each time it's respaced.
fn spline_point(curve: [Vector], index: Int, share: F64) -> Vector {
  from = curve[index]
  to = curve[index + 1]
  side = to - from
  leaving = if index > 0 { (to - curve[index - 1]) / 2.0 } else { side }
  arriving = if index + 2 < curve.size { (curve[index + 2] - from) / 2.0 } else { side }
  rest = 1.0 - share
  from + side * share + ((leaving - side) * rest - (arriving - side) * share) * (share * rest)
}
