// What must never happen on a sheet, put in terms of the noodles' points and not of the checks.
part of tangle

// The noodles end at different places, and each of those is a bowl.
pub proof fn no_bowl_is_shared(tangle: Tangle, a: Size, b: Size) {
  require a < b < tangle.noodles.size
  claim tangle.noodles[a].points.last() is some(end) and end.x == field.right
  claim tangle.noodles[a].points.last() != tangle.noodles[b].points.last()
}

pub spec fn is_step(tangle: Tangle, step: Step) -> Bool { strands.is_step_of(tangle.noodles, step) }

proof fn step_is_listed(tangle: Tangle, step: Step) {
  require is_step(tangle, step)
  claim tangle.steps.has(step)
}

// Wherever two strands have a point in common, that's a listed crossing, and it isn't shallow.
pub proof fn no_contact_is_shallow(tangle: Tangle, a: Step, b: Step, s: Int, t: Int, scale: Int) {
  require is_step(tangle, a), is_step(tangle, b), a.is_well_before(b)
  require geometry.share_point(a.segment, b.segment, s, t, scale)
  claim tangle.crossings.has(Crossing { first: a, second: b })
  claim a.segment.is_steep_to(b.segment)

  step_is_listed(tangle, a)
  step_is_listed(tangle, b)
  geometry.shared_point_is_found(a.segment, b.segment, s, t, scale)
}

// Each listed crossing is a point that two strands really share, and none is listed twice. So a
// crossing that isn't there can't excuse a graze, or raise the grade.
pub proof fn no_crossing_is_made_up(tangle: Tangle, at: Size) {
  require at < tangle.crossings.size

  spec a = tangle.crossings[at].first
  spec b = tangle.crossings[at].second
  claim is_step(tangle, a) and is_step(tangle, b)
  claim a.noodle != b.noodle or (a.index - b.index).abs() > 1
  claim geometry.have_common_point(a.segment, b.segment)
  claim every earlier in 0..at { tangle.crossings[earlier] != tangle.crossings[at] }

  geometry.steep_meeting_is_real(a.segment, b.segment)
}

// Take a place where strands a and b meet, and another where c and d do. Those very points are more
// than 1 cm apart. So no third strand passes through a crossing, whichever steps it's on.
pub proof fn crossings_are_a_centimeter_apart(
  tangle: Tangle,
  a: Step,
  b: Step,
  c: Step,
  d: Step,
  on_a: Int,
  on_b: Int,
  on_c: Int,
  on_d: Int,
  scale: Int,
) {
  require is_step(tangle, a), is_step(tangle, b), a.is_well_before(b)
  require is_step(tangle, c), is_step(tangle, d), c.is_well_before(d)
  require a != c or b != d
  require geometry.share_point(a.segment, b.segment, on_a, on_b, scale)
  require geometry.share_point(c.segment, d.segment, on_c, on_d, scale)
  claim geometry.gap_squared(a.segment, c.segment, on_a, on_c, scale) > 1000 * 1000 * scale * scale

  no_contact_is_shallow(tangle, a, b, on_a, on_b, scale)
  no_contact_is_shallow(tangle, c, d, on_c, on_d, scale)
  places_are_spaced(tangle, Crossing { first: a, second: b }, Crossing { first: c, second: d })
  step_is_short(tangle, a)
  step_is_short(tangle, c)
  geometry.short_segments_stay_apart(a.segment, c.segment, on_a, on_c, scale, 105, 1000)
}

proof fn places_are_spaced(tangle: Tangle, one: Crossing, other: Crossing) {
  require tangle.crossings.has(one), tangle.crossings.has(other), one != other
  claim one.place().distance_squared(other.place()) >= crossing_spacing * crossing_spacing
}

proof fn step_is_short(tangle: Tangle, step: Step) {
  require is_step(tangle, step)
  claim step.segment.from.distance_squared(step.segment.to) < 105 * 105
}

// Where two strands cross, no third one meets the first of them within that step.
pub proof fn no_three_strands_meet(tangle: Tangle, a: Step, b: Step, c: Step) {
  require is_step(tangle, a), is_step(tangle, b), is_step(tangle, c)
  require a.is_well_before(b), b.is_well_before(c)
  claim not (a.segment.meets(b.segment) and a.segment.meets(c.segment))

  step_is_listed(tangle, a)
  step_is_listed(tangle, b)
  step_is_listed(tangle, c)
  if a.segment.meets(b.segment) and a.segment.meets(c.segment) {
    // These would be two crossings in one place, which `are_spaced` rules out.
    prove tangle.crossings.has(Crossing { first: a, second: b })
    prove tangle.crossings.has(Crossing { first: a, second: c })
  }
}

spec fn is_within(count: Int, a: Step, b: Step) -> Bool {
  a.noodle == b.noodle and -count <= a.index - b.index <= count
}

// Two points are 8 mm apart, unless they're a short way along one strand, or they're on the two
// strands of a crossing and a short way from it.
pub proof fn no_strands_run_together(tangle: Tangle, a: Step, b: Step) {
  require is_step(tangle, a), is_step(tangle, b), a.is_well_before(b)
  require a.segment.from.distance_squared(b.segment.from) < 800 * 800
  claim is_within(21, a, b) or any crossing in tangle.crossings {
    is_within(21, a, crossing.first) and is_within(21, b, crossing.second)
  }

  step_is_listed(tangle, a)
  step_is_listed(tangle, b)
  prove not do_graze(a, b, tangle.crossings)
}
