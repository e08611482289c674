// The judge of tangles. Only `inspect` can make a Tangle, so whatever is drawn has passed it,
// however its noodles were made.
import ./field
import ./geometry { Point, Segment, mm }
import ./strands { Crossing, Noodle, Step, find_crossings, steps_of }
import ./weave { Gap }

part proofs/tangle

// Steps are this long, give or take a twentieth, which is short enough to look like a curve.
pub const step_length = 1 * mm

// Between the middles of strands that aren't fanning out from a crossing.
pub const clearance = 8 * mm

// Between two crossings, and from a crossing to either end of the field. A crossing's place is only
// known to within a step, and `crossings_are_a_centimeter_apart` proves that this is enough.
pub const crossing_spacing = 13 * mm

pub type Flaw = misjoined | off_field | kinked | shallow | bunched | grazing | misleading

pub type Tangle {
  pub readonly noodles: List<Noodle>,
  pub readonly steps: List<Step>,
  pub readonly crossings: List<Crossing>,
  pub readonly gaps: List<Gap>,
}
  claim are_joined(@noodles)
  claim @noodles.all(noodle => is_on_field(noodle) and is_smooth(noodle))
  claim strands.lists_all_steps(@steps, @noodles)
  claim strands.lists_only_steps(@steps, @noodles)
  claim strands.lists_all_crossings(@crossings, @steps)
  claim strands.lists_only_crossings(@crossings, @steps)
  claim @crossings.all(crossing => crossing.is_steep())
  claim are_spaced(@crossings)
  claim are_clear(@steps, @crossings)
  claim @gaps.size == @crossings.size
  claim are_easy_to_follow(@gaps)

pub fn inspect(take noodles: List<Noodle>) -> Tangle {
  claim if succeeds { result.noodles == old noodles }

  if not are_joined(noodles) { fail Flaw.misjoined }
  if not noodles.all(is_on_field) { fail Flaw.off_field }
  if not noodles.all(is_smooth) { fail Flaw.kinked }

  steps = steps_of(noodles)
  crossings = find_crossings(steps)
  if not crossings.all(crossing => crossing.is_steep()) { fail Flaw.shallow }
  if not are_spaced(crossings) { fail Flaw.bunched }
  if not are_clear(steps, crossings) { fail Flaw.grazing }

  gaps = weave.cut_gaps(noodles, crossings)
  if not are_easy_to_follow(gaps) { fail Flaw.misleading }

  Tangle { noodles, steps, crossings, gaps }
}

// Whether each noodle runs from its own fork to a bowl that no other noodle has.
fn are_joined(noodles: [Noodle]) -> Bool {
  rows = field.Rows.of(noodles.size) else return false
  every row, noodle in noodles {
    0 <= noodle.bowl < rows
      and noodle.points.first() == field.fork(row, rows)
      and noodle.points.last() == field.bowl(noodle.bowl, rows)
      and every earlier in 0..row { noodles[earlier].bowl != noodle.bowl }
  }
}

fn is_on_field(noodle: Noodle) -> Bool { noodle.points.all(field.has) }

// The lines that join a noodle to its fork and its bowl run this way.
const rightward = Segment { from: Point { x: 0, y: 0 }, to: Point { x: step_length, y: 0 } }

fn is_one_step(segment: Segment) -> Bool {
  segment.from.is_closer_than(step_length + step_length / 20, segment.to)
    and not segment.from.is_closer_than(step_length - step_length / 20, segment.to)
}

fn is_smooth(noodle: Noodle) -> Bool {
  steps = noodle.points.size - 1
  steps > 0
    and rightward.turns_gently_into(noodle.segment(0))
    and noodle.segment(steps - 1).turns_gently_into(rightward)
    and (every i in 0..steps { is_one_step(noodle.segment(i)) })
    and (every i in 1..steps { noodle.segment(i - 1).turns_gently_into(noodle.segment(i)) })
}

fn are_spaced(crossings: [Crossing]) -> Bool {
  every i, crossing in crossings {
    field.left + crossing_spacing <= crossing.place().x <= field.right - crossing_spacing
      and every j in 0..i {
        not crossing.place().is_closer_than(crossing_spacing, crossings[j].place())
      }
  }
}

fn are_clear(steps: [Step], crossings: [Crossing]) -> Bool {
  steps.all(a => steps.all(b => not (a.is_well_before(b) and do_graze(a, b, crossings))))
}

// Strands can't be a full `clearance` apart right at a crossing, but they must part quickly. So two
// steps may be close on the page only if they're also a short walk apart along the noodles.
fn do_graze(a: Step, b: Step, crossings: [Crossing]) -> Bool {
  a.segment.from.is_closer_than(clearance, b.segment.from)
    and not is_explained(walk(a, b), a, b)
    and not crossings.any(crossing => is_explained(walk_through(crossing, a, b), a, b))
}

// Whether the steps have parted as far as they should, given a walk of this many steps between
// them. Straight strands at 60° part by half of the walk. Asking for 0.4 of it leaves room to
// curve, and the first 2 steps are free because a crossing is somewhere inside its steps.
fn is_explained(walk_length: Int?, a: Step, b: Step) -> Bool {
  length = walk_length else return false
  length <= 2
    or not a.segment.from.is_closer_than((length - 2) * step_length * 2 / 5, b.segment.from)
}

// The number of steps from one to the other, if they're on the same noodle.
fn walk(a: Step, b: Step) -> Int? {
  if a.noodle == b.noodle { (a.index - b.index).abs() } else { none }
}

// The same for a walk that changes strands at a crossing.
fn walk_through(crossing: Crossing, a: Step, b: Step) -> Int? {
  (try walk(a, crossing.first)) + (try walk(crossing.second, b))
}

// A child who comes to a gap carries on from the nearest loose end.
fn are_easy_to_follow(gaps: [Gap]) -> Bool {
  every i, gap in gaps {
    every j, other in gaps {
      i == j or (is_clear_of(gap, other.from.place) and is_clear_of(gap, other.to.place))
    }
  }
}

// Whether a point is further from both ends of the gap than they are from each other.
fn is_clear_of(gap: Gap, point: Point) -> Bool {
  width = gap.from.place.distance_squared(gap.to.place)
  width < gap.from.place.distance_squared(point) and width < gap.to.place.distance_squared(point)
}
