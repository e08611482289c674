// Finds where the noodles of a draft cross, graze or bunch. A draft noodle is a string of beads.
//
// This is quick and approximate, and asks for more room than `tangle.inspect` does, so that a draft
// that's nearly free of trouble here passes there.
import ./curve { Vector }

// All in millimeters.
pub const bead_spacing = 4.0
const wanted_clearance = 12.0
pub const wanted_crossing_spacing = 22.0

// How far strands should part for each millimeter of the walk between them. This is the sine of
// half the angle at a crossing, so it asks for 80°.
const wanted_fan = 0.64

pub data Bead { row: Int, index: Int, place: Vector }

// A place on a noodle, counted in beads from its fork.
pub data Pass { row: Int, position: F64 }

pub data Junction { place: Vector, first: Pass, second: Pass }

// The beads are `shortfall` closer than they should be. Those beside a shallow crossing always are.
pub data Graze { first: Bead, second: Bead, shortfall: F64 }

pub data Bunch { first: Junction, second: Junction, shortfall: F64 }

pub data Survey { junctions: List<Junction>, grazes: List<Graze>, bunches: List<Bunch> }

pub fn Survey.of(noodles: [List<Vector>]) -> Survey {
  pairs = close_pairs(noodles)
  junctions = pairs.filter_map(((first, second)) => junction(noodles, first, second))
  grazes = pairs.filter_map(((first, second)) => graze(first, second, junctions))
  Survey { junctions, grazes, bunches: bunches(junctions) }
}

// The pairs of beads that are within the clearance, but not side by side on one noodle.
fn close_pairs(noodles: [List<Vector>]) -> List<(Bead, Bead)> {
  var beads = List<Bead>(), pairs = List<(Bead, Bead)>()
  for row, noodle in noodles {
    for index, place in noodle { beads.push(Bead { row, index, place }) }
  }

  beads.sort_by(bead => bead.place.x)
  for i, first in beads {
    for second in beads[i + 1..] {
      if second.place.x - first.place.x >= wanted_clearance { break }
      if (second.place.y - first.place.y).abs() >= wanted_clearance { continue }
      if first.row == second.row and (first.index - second.index).abs() <= 2 { continue }
      if (second.place - first.place).length() < wanted_clearance { pairs.push((first, second)) }
    }
  }

  pairs
}

// Where the links that follow these beads cross, if they do.
fn junction(noodles: [List<Vector>], first: Bead, second: Bead) -> Junction? {
  first_link = (try noodles[first.row].get(first.index + 1)) - first.place
  second_link = (try noodles[second.row].get(second.index + 1)) - second.place
  slant = first_link.cross(second_link)
  if slant == 0.0 { return none }

  first_share = (second.place - first.place).cross(second_link) / slant
  second_share = (second.place - first.place).cross(first_link) / slant
  if not (0.0 <= first_share < 1.0 and 0.0 <= second_share < 1.0) { return none }

  Junction {
    place: first.place + first_link * first_share,
    first: Pass { row: first.row, position: F64(first.index) + first_share },
    second: Pass { row: second.row, position: F64(second.index) + second_share },
  }
}

// How many beads it is along the noodle to a pass, or infinity if that's on another noodle.
fn Bead.walk_to(self, pass: Pass) -> F64 {
  if @row == pass.row { (F64(@index) - pass.position).abs() } else { F64.infinity() }
}

fn graze(first: Bead, second: Bead, junctions: [Junction]) -> Graze? {
  var walk = first.walk_to(Pass { row: second.row, position: F64(second.index) })
  for near in junctions {
    if (near.place.x - first.place.x).abs() > wanted_crossing_spacing { continue }
    walk = min(walk, first.walk_to(near.first) + second.walk_to(near.second))
    walk = min(walk, first.walk_to(near.second) + second.walk_to(near.first))
  }

  wanted = min(wanted_clearance, wanted_fan * walk * bead_spacing)
  shortfall = wanted - (first.place - second.place).length()
  if shortfall > 0.0 { Graze { first, second, shortfall } } else { none }
}

fn bunches(junctions: [Junction]) -> List<Bunch> {
  var found = List<Bunch>()
  for i, first in junctions {
    for second in junctions[i + 1..] {
      shortfall = wanted_crossing_spacing - (first.place - second.place).length()
      if shortfall > 0.0 { found.push(Bunch { first, second, shortfall }) }
    }
  }

  found
}
