// Noodles that are drawn by hand for tests, as a turtle would: straight runs and circular turns.
import ./field
import ./geometry { Point }
import ./strands { Noodle }

// A stretch of this many millimeters, over which the heading turns evenly. Positive is clockwise.
pub data Move { length: Int, degrees: F64 = 0.0 }

fn coordinate(exact: F64) -> geometry.Coordinate {
  exact.round().to_int(0, 30_000) else panic("a sample left the page")
}

// Follows the moves from a fork, and then goes straight to the nearest bowl.
pub fn turtle(row: Int, rows: field.Rows, moves: [Move]) -> Noodle {
  start = field.fork(row, rows)
  var points: List<Point> = [start], x = F64(start.x), y = F64(start.y), heading = 0.0
  for move in moves {
    turn = move.degrees.to_radians() / F64(move.length)
    for _ in 0..move.length {
      x += 100.0 * (heading + turn / 2.0).cos()
      y += 100.0 * (heading + turn / 2.0).sin()
      heading += turn
      points.push(Point { x: coordinate(x), y: coordinate(y) })
    }
  }

  bowl = ((coordinate(y) - field.top) * rows / (field.bottom - field.top))
  end = field.bowl(bowl, rows)
  steps = coordinate((F64(end.x) - x) / 100.0)
  for i in 1..=steps {
    share = F64(i) / F64(steps)
    points.push(Point {
      x: coordinate(x + (F64(end.x) - x) * share),
      y: coordinate(y + (F64(end.y) - y) * share),
    })
  }

  Noodle { points, bowl }
}

// An S that starts `lead` mm out, and slants by `degrees` until it has moved `drop` mm up or down.
pub fn lane_change(lead: Int, degrees: F64, drop: F64) -> List<Move> {
  angle = degrees.abs().to_radians()
  slant = (drop - 2.0 * 16.0 / angle * (1.0 - angle.cos())) / angle.sin()
  [
    Move { length: lead },
    Move { length: 16, degrees },
    Move { length: coordinate(slant) },
    Move { length: 16, degrees: -degrees },
  ]
}

// Leaves the row by `depth` mm, downward if `degrees` is positive, and comes back after `stay` mm.
pub fn detour(degrees: F64, depth: F64, stay: Int = 20) -> List<Move> {
  lane_change(20, degrees, depth) + lane_change(stay, -degrees, depth)
}

// Two noodles that swap rows, and cross once at twice this angle.
pub fn swap_at(degrees: F64) -> List<Noodle> {
  [turtle(0, 2, lane_change(1, degrees, 81.0)), turtle(1, 2, lane_change(1, -degrees, 81.0))]
}

// Two noodles that keep to their rows, of which the first follows these moves.
pub fn above_straight(moves: [Move]) -> List<Noodle> { [turtle(0, 2, moves), turtle(1, 2, [])] }

// The top two noodles run side by side, `spacing` mm apart, and the third climbs across both at
// this angle. It has a gap at one crossing, and the noodle that it crosses has one at the other.
pub fn climb_across_two(degrees: F64, spacing: F64) -> List<Noodle> {
  [
    turtle(0, 3, lane_change(1, 90.0, 54.0 - spacing) + lane_change(125, 40.0, spacing)),
    turtle(1, 3, lane_change(115, 90.0, 54.0)),
    turtle(2, 3, lane_change(25, -degrees, 108.0)),
  ]
}

// The second noodle climbs straight up past the first one's fork, `distance` mm out from it, and
// the first then drops behind it. Its turn upward takes 10 mm.
pub fn climb_beside_fork(distance: Int) -> List<Noodle> {
  climb = [
    Move { length: distance - 10 },
    Move { length: 16, degrees: -90.0 },
    Move { length: 84 },
    Move { length: 16, degrees: 90.0 },
  ]
  [turtle(0, 2, lane_change(100, 90.0, 81.0)), turtle(1, 2, climb + lane_change(110, 90.0, 23.0))]
}
