// Sends one curve wandering from a fork to a bowl, with no regard for the others.
import random { Rng }
import vectors { vec2 }
import ./curve { Vector, millimeters }
import ./field

// In millimeters: how far a noodle heads straight out of its fork and into its bowl, and how far
// its turning points stay from the sides of the field.
const lead = 16.0
const side_margin = 22.0

// A route from a fork to a bowl by way of some stops, which the curve swings toward.
pub data Route { start: Vector, stops: List<Stop>, end: Vector }

// The noodle makes a loop of this radius here, if it has one.
pub data Stop { place: Vector, loop_radius: F64? }

fn between(edit rng: Rng, low: F64, high: F64) -> F64 { low + (high - low) * rng.float() }

// The stops drift from left to right, but with enough play for a noodle to double back.
pub fn random_stop(edit rng: Rng, index: Int, count: Int, loop_chance: F64) -> Stop {
  left = millimeters(field.left) + side_margin
  right = millimeters(field.right) - side_margin
  progress = (F64(index) + 0.5) / F64(count)
  x = between(edit rng, max(progress - 0.4, 0.0), min(progress + 0.4, 1.0))

  loop_radius: F64? = if rng.chance(loop_chance) { between(edit rng, 13.0, 19.0) } else { none }
  margin = loop_radius else 0.0
  y = between(edit rng, millimeters(field.top) + margin, millimeters(field.bottom) - margin)
  Stop { place: vec2(left + (right - left) * x, y), loop_radius }
}

// Returns a smooth curve along the route, through points that are `spacing` apart.
pub fn Route.trace(self, spacing: F64) -> List<Vector> {
  landing = @end - vec2(lead, 0.0)
  var corners: List<Vector> = [@start, @start + vec2(lead, 0.0)]
  for index, stop in @stops {
    next = @stops.get(index + 1)?.place else landing
    corners.append(stop.corners(corners[corners.size - 1], next))
  }

  corners.extend([landing, @end])
  for _ in 0..4 { corners = curve.round_corners(corners) }
  curve.respace(corners, spacing)
}

// A loop sits on the outside of the turn, and goes around the other way, like a written ℓ.
fn Stop.corners(self, previous: Vector, next: Vector) -> List<Vector> {
  radius = @loop_radius else return [@place]
  onward = (next - previous).normalize_or_zero() * radius
  side = onward.perpendicular()
  outward = if side.dot(@place - previous) >= 0.0 { side } else { -side }
  [
    @place + onward - outward * 0.7,
    @place + onward + outward,
    @place - onward + outward,
    @place - onward - outward * 0.7,
  ]
}
