// Exact geometry on the page. Lengths are whole hundredths of a millimeter, so whether two lines
// cross never depends on rounding.

part proofs/geometry

pub const mm = 100

pub type Coordinate = Int where 0 <= it <= 300 * mm
pub data Point { x: Coordinate, y: Coordinate }
pub data Segment { from: Point, to: Point }

pub fn Point.distance_squared(self, other: Point) -> Int {
  (@x - other.x) * (@x - other.x) + (@y - other.y) * (@y - other.y)
}

pub fn Point.is_closer_than(self, distance: Int, other: Point) -> Bool {
  @distance_squared(other) < distance * distance
}

fn Segment.dx(self) -> Int { @to.x - @from.x }
fn Segment.dy(self) -> Int { @to.y - @from.y }
fn Segment.dot(self, other: Segment) -> Int { @dx() * other.dx() + @dy() * other.dy() }
fn Segment.cross(self, other: Segment) -> Int { @dx() * other.dy() - @dy() * other.dx() }

// The sign tells which side of the segment's line the point is on. It's 0 on the line itself.
fn Segment.side(self, point: Point) -> Int { @cross(Segment { from: @from, to: point }) }

fn Segment.line_reaches(self, other: Segment) -> Bool {
  start = @side(other.from)
  end = @side(other.to)
  start <= 0 <= end or end <= 0 <= start
}

fn Segment.box_overlaps(self, other: Segment) -> Bool {
  min(@from.x, @to.x) <= max(other.from.x, other.to.x)
    and min(other.from.x, other.to.x) <= max(@from.x, @to.x)
    and min(@from.y, @to.y) <= max(other.from.y, other.to.y)
    and min(other.from.y, other.to.y) <= max(@from.y, @to.y)
}

// Whether the segments share a point. Touching and overlapping count, as well as crossing.
pub fn Segment.meets(self, other: Segment) -> Bool {
  @box_overlaps(other) and @line_reaches(other) and other.line_reaches(self)
}

// Whether the lines are at 60° or more to each other. A tangent of 7/4 is 60.3°.
pub fn Segment.is_steep_to(self, other: Segment) -> Bool {
  @cross(other) != 0 and 4 * @cross(other).abs() >= 7 * @dot(other).abs()
}

// Whether `next` heads the same way, to within about 8°.
pub fn Segment.turns_gently_into(self, next: Segment) -> Bool {
  7 * @cross(next).abs() < @dot(next)
}
