// The part of the page that the noodles wander in. Forks line its left side, and bowls its right.
import ./geometry { Point, mm }

pub const left = 50 * mm
pub const right = 236 * mm
pub const top = 32 * mm
pub const bottom = 194 * mm

// How many forks there are, and so how many noodles and bowls.
pub type Rows = Int where 2 <= it <= 6

pub fn has(point: Point) -> Bool { left <= point.x <= right and top <= point.y <= bottom }

fn row_y(row: Int, rows: Rows) -> Int {
  require 0 <= row < rows

  top + (bottom - top) * (2 * row + 1) / (2 * rows)
}

// Where a noodle leaves its fork. Rows count from 0 at the top.
pub fn fork(row: Int, rows: Rows) -> Point {
  require 0 <= row < rows

  Point { x: left, y: row_y(row, rows) }
}

// Where a noodle arrives at its bowl.
pub fn bowl(row: Int, rows: Rows) -> Point {
  require 0 <= row < rows

  Point { x: right, y: row_y(row, rows) }
}

expect fork(0, 2) == Point { x: 5000, y: 7250 }
expect bowl(5, 6) == Point { x: 23600, y: 18050 }
