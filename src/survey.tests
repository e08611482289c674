import vectors { vec2 }

// A straight strand that passes through a point, between two of its beads.
fn strand(x: F64, y: F64, degrees: F64) -> List<Vector> {
  heading = vec2(degrees.to_radians().cos(), degrees.to_radians().sin())
  List.filled_by(30, i => vec2(x, y) + heading * ((F64(i) - 14.25) * bead_spacing))
}

test "a square crossing is found, and is no trouble" {
  found = Survey.of([strand(100.0, 90.0, 0.0), strand(100.0, 90.0, 90.0)])
  [only] = found.junctions else panic("there's one crossing")
  expect (only.place - vec2(100.0, 90.0)).length() < 0.001
  expect found.grazes.is_empty() and found.bunches.is_empty()
}

test "a shallow crossing grazes" {
  found = Survey.of([strand(100.0, 90.0, 0.0), strand(100.0, 90.0, 50.0)])
  expect found.junctions.size == 1 and not found.grazes.is_empty()
}

test "parallel strands graze only when they're close" {
  expect Survey.of([strand(100.0, 90.0, 0.0), strand(100.0, 103.0, 0.0)]).grazes.is_empty()
  close = Survey.of([strand(100.0, 90.0, 0.0), strand(100.0, 97.0, 0.0)])
  expect close.junctions.is_empty() and close.grazes.map(found => found.shortfall).max() == 5.0
}

test "crossings bunch only when they're close" {
  base = [strand(100.0, 90.0, 0.0), strand(100.0, 90.0, 90.0)]
  expect Survey.of(base + [strand(121.0, 90.0, 90.0)]).bunches.size == 1
  expect Survey.of(base + [strand(123.0, 90.0, 90.0)]).bunches.is_empty()
}
