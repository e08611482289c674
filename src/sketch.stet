// Sketches a tangle of about the right size for a level. It starts with random routes, and keeps
// each random change of a stop that brings it closer to the plan, or leaves less to repair.
import random { Rng }
import ./curve { Vector }
import ./field
import ./grade { Level }
import ./nudge { Draft }
import ./survey { Survey, bead_spacing }
import ./wander { Route }

pub data Plan { rows: field.Rows, stops: Int, loop_chance: F64, crossings: Int, centimeters: Int }

// Each plan's score is near the middle of its level. The stops are those of one noodle.
pub table plan_for(level: Level) -> Plan {
  1  => Plan { rows: 2, stops: 2, loop_chance: 0.0, crossings: 2, centimeters: 50 }
  2  => Plan { rows: 3, stops: 2, loop_chance: 0.0, crossings: 3, centimeters: 72 }
  3  => Plan { rows: 3, stops: 2, loop_chance: 0.2, crossings: 5, centimeters: 86 }
  4  => Plan { rows: 3, stops: 3, loop_chance: 0.3, crossings: 7, centimeters: 102 }
  5  => Plan { rows: 4, stops: 3, loop_chance: 0.3, crossings: 10, centimeters: 120 }
  6  => Plan { rows: 4, stops: 3, loop_chance: 0.4, crossings: 14, centimeters: 138 }
  7  => Plan { rows: 5, stops: 3, loop_chance: 0.3, crossings: 17, centimeters: 160 }
  8  => Plan { rows: 5, stops: 3, loop_chance: 0.4, crossings: 21, centimeters: 178 }
  9  => Plan { rows: 6, stops: 3, loop_chance: 0.3, crossings: 25, centimeters: 196 }
  10 => Plan { rows: 6, stops: 3, loop_chance: 0.4, crossings: 30, centimeters: 214 }
}

// In millimeters, between crossings.
const roomy_spacing = 32.0

const changes_per_stop = 45

pub fn sketch(edit rng: Rng, plan: Plan) -> Draft {
  var bowls = List.filled_by(plan.rows, row => row), routes = List<Route>()
  rng.shuffle(edit bowls)
  for row, bowl in bowls {
    var stops = List<wander.Stop>()
    for index in 0..plan.stops {
      stops.push(wander.random_stop(edit rng, index, plan.stops, plan.loop_chance))
    }

    start = curve.from_point(field.fork(row, plan.rows))
    routes.push(Route { start, stops, end: curve.from_point(field.bowl(bowl, plan.rows)) })
  }

  var noodles = routes.map(route => route.trace(bead_spacing))
  var least_trouble = trouble(noodles, plan)
  for _ in 0..changes_per_stop * plan.stops * plan.rows {
    row = rng.below(plan.rows)
    index = rng.below(plan.stops)
    var route = copy routes[row], trial = noodles
    route.stops[index] = wander.random_stop(edit rng, index, plan.stops, plan.loop_chance)
    trial[row] = route.trace(bead_spacing)

    trial_trouble = trouble(trial, plan)
    if trial_trouble < least_trouble {
      least_trouble = trial_trouble
      routes[row] = route
      noodles = trial
    }
  }

  Draft { noodles, bowls }
}

// The weights were found by looking at sheets, and at how many drafts were discarded.
fn trouble(noodles: [List<Vector>], plan: Plan) -> F64 {
  found = Survey.of(noodles)
  centimeters = noodles.sum(beads => curve.length(beads)) / 10.0
  found.grazes.sum(graze => graze.shortfall)
    + 3.0 * crowding(found.junctions)
    + 20.0 * noodles.sum(beads => total_overbend(beads))
    + (30.0 + 2.0 * F64(plan.crossings)) * F64((found.junctions.size - plan.crossings).abs())
    + 8.0 * (centimeters - F64(plan.centimeters)).abs()
}

fn total_overbend(beads: [Vector]) -> F64 {
  var total = 0.0
  for i in 1..beads.size - 1 { total += nudge.overbend(nudge.bend_at(beads, i)) }
  total
}

// Prefers crossings that are spread over the page to knots of them, even where those are legal.
fn crowding(junctions: [survey.Junction]) -> F64 {
  var total = 0.0
  for i, first in junctions {
    for second in junctions[i + 1..] {
      shortfall = max(roomy_spacing - (first.place - second.place).length(), 0.0)
      total += shortfall * shortfall / roomy_spacing
    }
  }

  total
}
