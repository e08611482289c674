// Noodles as chains of short straight steps, and the search for every place where they cross.
import ./geometry { Point, Segment }

// A noodle's position in its list is the row of its fork.
pub data Noodle { points: List<Point>, bowl: Int }

// The part of a noodle from its point `index` to the next one.
pub data Step { noodle: Size, index: Size, segment: Segment }

// `first` is on the higher fork's noodle, or nearer the fork if a noodle crosses itself.
pub data Crossing { first: Step, second: Step }

// Steps that follow each other share a point without crossing, so this leaves them out.
pub fn Step.is_well_before(self, other: Step) -> Bool {
  @noodle < other.noodle or (@noodle == other.noodle and @index + 1 < other.index)
}

// The claims about crossings and clearance are about steps of which one is well before the other.
// That leaves out no pair but a step with itself or with its neighbor.
pub proof fn only_neighbors_are_left_out(a: Step, b: Step) {
  claim (a.is_well_before(b) or b.is_well_before(a))
    == (a.noodle != b.noodle or (a.index - b.index).abs() > 1)
}

// Where the strands cross, to within the length of a step.
pub fn Crossing.place(self) -> Point { @first.segment.from }

pub fn Crossing.is_steep(self) -> Bool { @first.segment.is_steep_to(@second.segment) }

pub fn Noodle.segment(self, index: Int) -> Segment {
  require 0 <= index < @points.size - 1

  Segment { from: @points[index], to: @points[index + 1] }
}

pub spec fn lists_all_steps(steps: [Step], noodles: [Noodle]) -> Bool {
  every row, noodle in noodles {
    every index in 0..noodle.points.size - 1 {
      steps.has(Step { noodle: row, index, segment: noodle.segment(index) })
    }
  }
}

// Whether this really is a step of one of the noodles.
pub spec fn is_step_of(noodles: [Noodle], step: Step) -> Bool {
  step.noodle < noodles.size
    and step.index + 1 < noodles[step.noodle].points.size
    and step.segment.from == noodles[step.noodle].points[step.index]
    and step.segment.to == noodles[step.noodle].points[step.index + 1]
}

// With `lists_all_steps`, the count leaves no room for a step to be repeated.
pub spec fn lists_only_steps(steps: [Step], noodles: [Noodle]) -> Bool {
  (every step in steps { is_step_of(noodles, step) })
    and steps.size == noodles.sum(noodle => max(noodle.points.size - 1, 0))
}

pub fn steps_of(noodles: [Noodle]) -> List<Step> {
  claim lists_all_steps(result, noodles)
  claim lists_only_steps(result, noodles)

  var steps = List<Step>()
  for row, noodle in noodles {
    for index in 0..noodle.points.size - 1 {
      steps.push(Step { noodle: row, index, segment: noodle.segment(index) })
    }
  }

  steps
}

pub fn do_cross(first: Step, second: Step) -> Bool {
  first.is_well_before(second) and first.segment.meets(second.segment)
}

pub spec fn lists_all_crossings(crossings: [Crossing], steps: [Step]) -> Bool {
  every first in steps {
    every second in steps {
      if do_cross(first, second) { crossings.has(Crossing { first, second }) }
    }
  }
}

pub spec fn lists_only_crossings(crossings: [Crossing], steps: [Step]) -> Bool {
  every found in crossings {
    steps.has(found.first) and steps.has(found.second) and do_cross(found.first, found.second)
  }
}

pub fn find_crossings(steps: [Step]) -> List<Crossing> {
  // None is missed, and none is made up.
  claim lists_all_crossings(result, steps)
  claim lists_only_crossings(result, steps)

  var crossings = List<Crossing>()
  for first in steps {
    for second in steps {
      if do_cross(first, second) { crossings.push(Crossing { first, second }) }
    }
  }

  crossings
}
