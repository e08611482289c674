// Repairs a draft by nudging its strands apart, a little at a time, while keeping them smooth.
import vectors { vec2 }
import ./curve { Vector, millimeters }
import ./field
import ./geometry { Coordinate, Point, mm }
import ./strands { Noodle }
import ./survey { Junction, Survey, bead_spacing }
import ./tangle { Tangle }

// Each noodle's beads, and the row of the bowl that they end at.
pub data Draft { noodles: List<List<Vector>>, bowls: List<Int> }

// A draft is inspected after each batch of nudges, and discarded after the last.
const nudges_per_batch = 100
const batches = 3

// In millimeters. Like the survey's, these are more generous than the inspection's.
pub const wanted_radius = 13.0
const wanted_margin = 4.0

// The most that other strands may push a bead in one nudge, so that it can't jump over one.
const longest_push = 0.8

// How far each bead of each noodle is about to move.
type Pushes = List<List<Vector>>

// Returns none if the draft is beyond repair.
pub fn repair(take draft: Draft) -> Tangle? {
  for _ in 0..batches {
    for _ in 0..nudges_per_batch { nudge(edit draft.noodles) }
    if draft.accepted() is some(repaired) { return repaired }
  }

  none
}

fn Draft.accepted(self) -> Tangle? {
  var noodles = List<Noodle>()
  for row, beads in @noodles {
    var points = List<Point>()
    for place in curve.respace(beads, millimeters(tangle.step_length)) {
      points.push(Point { x: try coordinate(place.x), y: try coordinate(place.y) })
    }

    noodles.push(Noodle { points, bowl: @bowls[row] })
  }

  tangle.inspect(noodles) catch tangle.Flaw(_) { return none }
}

fn coordinate(exact: F64) -> Coordinate? { Coordinate.of(try (exact * F64(mm)).round().to_int()) }

fn nudge(edit noodles: List<List<Vector>>) {
  pushes = pushes_apart(noodles)
  for row, edit beads in noodles {
    // Blurring moves a whole stretch of noodle, where a lone push would dent it.
    blurred = blur(blur(pushes[row]))
    for i in 1..beads.size - 1 {
      push = blurred[i] + push_onto_field(beads, i)
      beads[i] += push * (longest_push / max(push.length(), longest_push))
    }

    for _ in 0..8 { smooth(edit beads) }
    beads = curve.respace(beads, bead_spacing)
    level_ends(edit beads)
  }
}

fn pushes_apart(noodles: [List<Vector>]) -> Pushes {
  found = Survey.of(noodles)
  var pushes = noodles.map(beads => List.filled(beads.size, vec2(0.0, 0.0)))
  for graze in found.grazes {
    push = (graze.first.place - graze.second.place).normalize_or_zero() * (graze.shortfall * 0.15)
    pushes[graze.first.row][graze.first.index] += push
    pushes[graze.second.row][graze.second.index] -= push
  }

  for bunch in found.bunches {
    push = (bunch.first.place - bunch.second.place).normalize_or_zero() * (bunch.shortfall * 0.15)
    push_junction(edit pushes, bunch.first, push)
    push_junction(edit pushes, bunch.second, -push)
  }

  // A crossing also keeps its distance from the forks and the bowls.
  left = millimeters(field.left) + survey.wanted_crossing_spacing
  right = millimeters(field.right) - survey.wanted_crossing_spacing
  for junction in found.junctions {
    x = junction.place.x
    push_junction(edit pushes, junction, vec2((x.clamp(left, right) - x) * 0.3, 0.0))
  }

  pushes
}

fn push_junction(edit pushes: Pushes, junction: Junction, push: Vector) {
  for pass in [junction.first, junction.second] {
    for index, edit total in pushes[pass.row] {
      if (F64(index) - pass.position).abs() < 2.0 { total += push }
    }
  }
}

// The margin at the sides narrows near a noodle's own ends, which are right on the edge.
fn push_onto_field(beads: [Vector], index: Int) -> Vector {
  side_margin = min(F64(min(index, beads.size - 1 - index)) * 2.0, 2.0 * wanted_margin)
  low = vec2(millimeters(field.left) + side_margin, millimeters(field.top) + wanted_margin)
  high = vec2(millimeters(field.right) - side_margin, millimeters(field.bottom) - wanted_margin)
  (beads[index].max(low).min(high) - beads[index]) * 0.5
}

fn blur(pushes: [Vector]) -> List<Vector> {
  List.filled_by(pushes.size, i => {
    (pushes[max(i - 1, 0)] + pushes[i] + pushes[min(i + 1, pushes.size - 1)]) / 3.0
  })
}

// The bend at a bead, which points into the turn. Its length is spacing² / radius.
pub fn bend_at(beads: [Vector], index: Int) -> Vector {
  beads[index - 1] + beads[index + 1] - beads[index] * 2.0
}

// How much sharper a bend is than it should be.
pub fn overbend(bend: Vector) -> F64 {
  max(bend.length() - bead_spacing * bead_spacing / wanted_radius, 0.0)
}

// Lets the noodle spring like a thin rod, which is stiffer where it's bent too sharply.
fn smooth(edit beads: List<Vector>) {
  bends = List.filled_by(beads.size - 2, i => bend_at(beads, i + 1))
  last = beads.size - 1
  for i, bend in bends {
    spring = bend * 0.04 + bend.normalize_or_zero() * (overbend(bend) * 0.07)
    if i > 0 { beads[i] -= spring }
    beads[i + 1] += spring * 2.0
    if i + 2 < last { beads[i + 2] -= spring }
  }

  level_ends(edit beads)
}

fn level_ends(edit beads: List<Vector>) {
  last = beads.size - 1
  beads[1] = beads[0] + vec2(bead_spacing, 0.0)
  beads[last - 1] = beads[last] - vec2(bead_spacing, 0.0)
}
