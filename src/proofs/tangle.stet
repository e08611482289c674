// What must never happen on a sheet, put in terms of the noodles' points and not of the checks.
part of tangle

// The noodles end at different places, and each of those is a bowl.
pub proof fn no_bowl_is_shared(tangle: Tangle, a: Size, b: Size) {
  require a < b < tangle.noodles.size
  claim tangle.noodles[a].points.last() is some(end) and end.x == field.right
  claim tangle.noodles[a].points.last() != tangle.noodles[b].points.last()
}

// A noodle starts at the fork of its row, and ends at the bowl that the key gives as its answer.
pub proof fn no_noodle_is_misjoined(tangle: Tangle, row: Size) {
  require row < tangle.noodles.size

  spec noodle = tangle.noodles[row]
  claim noodle.points.first() == field.fork(row, tangle.noodles.size)
  claim noodle.points.last() == field.bowl(noodle.bowl, tangle.noodles.size)
}

// The next three state rule 5 in numbers of their own, so that they don't loosen along with
// `is_on_field`, `is_smooth` or a constant.

// A noodle starts on the forks' side, ends on the bowls', and stays in the space between them.
pub proof fn no_noodle_strays(tangle: Tangle, row: Size) {
  require row < tangle.noodles.size

  spec points = tangle.noodles[row].points
  claim points.size > 1 and points[0].x == 5000 and points[points.size - 1].x == 23_600
  claim every point in points { 5000 <= point.x <= 23_600 and 3200 <= point.y <= 19_400 }
}

// Every step is from 0.95 to 1.05 mm long.
pub proof fn no_noodle_jumps(tangle: Tangle, step: Step) {
  require is_step(tangle, step)

  spec run = run_between(step.segment.from, step.segment.to)
  claim 95 * 95 <= geometry.length_squared(run.x, run.y) < 105 * 105

  prove is_one_step(tangle.noodles[step.noodle].segment(step.index))
}

// A noodle turns by less than 8.2° at each point. That includes its two ends, where it joins the
// level lines from its fork and to its bowl.
pub proof fn no_noodle_has_a_corner(tangle: Tangle, row: Size, at: Size) {
  require row < tangle.noodles.size, at < tangle.noodles[row].points.size

  spec points = tangle.noodles[row].points
  spec level = Run { x: 1, y: 0 }
  spec arriving = if at == 0 { level } else { run_between(points[at - 1], points[at]) }
  spec leaving = if at == points.size - 1 { level } else { run_between(points[at], points[at + 1]) }
  claim is_slight_turn(arriving, leaving)

  noodle = tangle.noodles[row]
  if 0 < at < points.size - 1 {
    gentle_turn_is_slight(noodle.segment(at - 1), noodle.segment(at))
  }
}

proof fn gentle_turn_is_slight(a: Segment, b: Segment) {
  require a.turns_gently_into(b)
  claim is_slight_turn(run_between(a.from, a.to), run_between(b.from, b.to))
}

pub spec data Run { x: Int, y: Int }

pub spec fn run_between(from: Point, to: Point) -> Run {
  Run { x: to.x - from.x, y: to.y - from.y }
}

// Whether they head the same way, and the tangent of the angle between them is under 1/7.
pub spec fn is_slight_turn(a: Run, b: Run) -> Bool {
  7 * (a.x * b.y - a.y * b.x).abs() < a.x * b.x + a.y * b.y
}

pub spec fn is_step(tangle: Tangle, step: Step) -> Bool { strands.is_step_of(tangle.noodles, step) }

proof fn step_is_listed(tangle: Tangle, step: Step) {
  require is_step(tangle, step)
  claim tangle.steps.has(step)
}

// Wherever two strands have a point in common, that's a listed crossing, and it isn't shallow.
pub proof fn no_contact_is_shallow(tangle: Tangle, a: Step, b: Step, s: Int, t: Int, scale: Int) {
  require is_step(tangle, a), is_step(tangle, b), a.is_well_before(b)
  require geometry.share_point(a.segment, b.segment, s, t, scale)
  claim tangle.crossings.has(Crossing { first: a, second: b })
  claim a.segment.is_steep_to(b.segment)

  // The search has tried this pair of steps, and can't have missed their point.
  step_is_listed(tangle, a)
  step_is_listed(tangle, b)
  geometry.shared_point_is_found(a.segment, b.segment, s, t, scale)
}

// Each listed crossing is a point that two strands really share, and none is listed twice. So a
// crossing that isn't there can't excuse a graze, or raise the grade.
pub proof fn no_crossing_is_made_up(tangle: Tangle, at: Size) {
  require at < tangle.crossings.size

  spec a = tangle.crossings[at].first
  spec b = tangle.crossings[at].second
  claim is_step(tangle, a) and is_step(tangle, b)
  claim a.noodle != b.noodle or (a.index - b.index).abs() > 1
  claim geometry.have_common_point(a.segment, b.segment)
  claim every earlier in 0..at { tangle.crossings[earlier] != tangle.crossings[at] }

  geometry.steep_meeting_is_real(a.segment, b.segment)
}

// Take a place where strands a and b meet, and another where c and d do. Those very points are more
// than 1 cm apart. So no third strand passes through a crossing, whichever steps it's on.
pub proof fn crossings_are_a_centimeter_apart(
  tangle: Tangle,
  a: Step,
  b: Step,
  c: Step,
  d: Step,
  on_a: Int,
  on_b: Int,
  on_c: Int,
  on_d: Int,
  scale: Int,
) {
  require is_step(tangle, a), is_step(tangle, b), a.is_well_before(b)
  require is_step(tangle, c), is_step(tangle, d), c.is_well_before(d)
  require a != c or b != d
  require geometry.share_point(a.segment, b.segment, on_a, on_b, scale)
  require geometry.share_point(c.segment, d.segment, on_c, on_d, scale)
  claim geometry.distance_squared_at(a.segment, c.segment, on_a, on_c, scale)
    > 1000 * 1000 * scale * scale

  no_contact_is_shallow(tangle, a, b, on_a, on_b, scale)
  no_contact_is_shallow(tangle, c, d, on_c, on_d, scale)
  places_are_spaced(tangle, Crossing { first: a, second: b }, Crossing { first: c, second: d })
  no_noodle_jumps(tangle, a)
  no_noodle_jumps(tangle, c)
  geometry.short_segments_stay_apart(a.segment, c.segment, on_a, on_c, scale, 105, 1000)
}

proof fn places_are_spaced(tangle: Tangle, one: Crossing, other: Crossing) {
  require tangle.crossings.has(one), tangle.crossings.has(other), one != other
  claim one.place().distance_squared(other.place()) >= crossing_spacing * crossing_spacing
}

// Where two strands cross, no third one meets the first of them within that step.
pub proof fn no_three_strands_meet(tangle: Tangle, a: Step, b: Step, c: Step) {
  require is_step(tangle, a), is_step(tangle, b), is_step(tangle, c)
  require a.is_well_before(b), b.is_well_before(c)
  claim not (a.segment.meets(b.segment) and a.segment.meets(c.segment))

  step_is_listed(tangle, a)
  step_is_listed(tangle, b)
  step_is_listed(tangle, c)
  if a.segment.meets(b.segment) and a.segment.meets(c.segment) {
    // These would be two crossings in one place, which `are_spaced` rules out.
    prove tangle.crossings.has(Crossing { first: a, second: b })
    prove tangle.crossings.has(Crossing { first: a, second: c })
  }
}

spec fn is_within(count: Int, a: Step, b: Step) -> Bool {
  a.noodle == b.noodle and -count <= a.index - b.index <= count
}

// Two points are 8 mm apart, unless they're a short way along one strand, or they're on the two
// strands of a crossing and a short way from it.
pub proof fn no_strands_run_together(tangle: Tangle, a: Step, b: Step) {
  require is_step(tangle, a), is_step(tangle, b), a.is_well_before(b)
  require a.segment.from.distance_squared(b.segment.from) < 800 * 800
  claim is_within(21, a, b) or any crossing in tangle.crossings {
    is_within(21, a, crossing.first) and is_within(21, b, crossing.second)
  }

  prove not do_graze(a, b, tangle.crossings)
}

// The same holds between those points, where strands are still more than 5.5 mm apart.
pub proof fn no_strands_touch_between_points(
  tangle: Tangle,
  a: Step,
  b: Step,
  on_a: Int,
  on_b: Int,
  scale: Int,
) {
  require is_step(tangle, a), is_step(tangle, b), a.is_well_before(b)
  require scale > 0, 0 <= on_a <= scale, 0 <= on_b <= scale
  require geometry.distance_squared_at(a.segment, b.segment, on_a, on_b, scale)
    <= 550 * 550 * scale * scale
  claim is_within(21, a, b) or any crossing in tangle.crossings {
    is_within(21, a, crossing.first) and is_within(21, b, crossing.second)
  }

  if a.segment.from.distance_squared(b.segment.from) < 800 * 800 {
    no_strands_run_together(tangle, a, b)
  } else {
    no_noodle_jumps(tangle, a)
    no_noodle_jumps(tangle, b)
    geometry.short_segments_stay_apart(a.segment, b.segment, on_a, on_b, scale, 105, 550)
  }
}

// Whether the steps start 0.4 mm apart for each step of a walk between them, after the first two.
pub spec fn have_parted(a: Step, b: Step, walked: Int) -> Bool {
  run = run_between(a.segment.from, b.segment.from)
  walked <= 2 or geometry.length_squared(run.x, run.y) >= 40 * 40 * (walked - 2) * (walked - 2)
}

pub spec fn fan_out_from(crossing: Crossing, a: Step, b: Step) -> Bool {
  walked = (a.index - crossing.first.index).abs() + (b.index - crossing.second.index).abs()
  a.noodle == crossing.first.noodle
    and b.noodle == crossing.second.noodle
    and have_parted(a, b, walked)
}

// Strands that are under 8 mm apart are fanning out, and not lying side by side.
pub proof fn close_strands_are_parting(tangle: Tangle, a: Step, b: Step) {
  require is_step(tangle, a), is_step(tangle, b), a.is_well_before(b)
  require a.segment.from.distance_squared(b.segment.from) < 800 * 800
  claim (a.noodle == b.noodle and have_parted(a, b, b.index - a.index))
    or any crossing in tangle.crossings { fan_out_from(crossing, a, b) }

  step_is_listed(tangle, a)
  step_is_listed(tangle, b)
  prove not do_graze(a, b, tangle.crossings)
  if is_explained(walk(a, b), a, b) { explained_is_parted(walk(a, b), a, b) }
  prove every crossing in tangle.crossings {
    if is_explained(walk_through(crossing, a, b), a, b) { fan_out_from(crossing, a, b) }
  } by {
    explained_is_parted(walk_through(crossing, a, b), a, b)
  }
}

proof fn explained_is_parted(walked: Int?, a: Step, b: Step) {
  require is_explained(walked, a, b)
  claim walked is some(length) and have_parted(a, b, length)
}

spec fn is_end_of(gap: Gap, point: Point) -> Bool {
  point == gap.from.place or point == gap.to.place
}

spec fn distance_squared(from: Point, to: Point) -> Int {
  run = run_between(from, to)
  geometry.length_squared(run.x, run.y)
}

// A child comes to `here`, at either end of a gap, and the noodle carries on from `across`. No end
// of any other gap is as near as that.
pub proof fn no_loose_end_misleads(
  tangle: Tangle,
  at: Size,
  other: Size,
  here: Point,
  across: Point,
  wrong: Point,
) {
  require at < tangle.gaps.size, other < tangle.gaps.size, at != other
  require is_end_of(tangle.gaps[at], here), is_end_of(tangle.gaps[at], across)
  require is_end_of(tangle.gaps[other], wrong)
  claim distance_squared(here, across) < distance_squared(here, wrong)
}
