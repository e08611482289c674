// Makes a puzzle: sketches a draft, repairs it, and starts over if that isn't good enough.
import random
import ./grade { Grade, Level }
import ./nudge
import ./sketch
import ./tangle { Tangle }

pub type NoTangleFound { pub level: Level }

const max_drafts = 200

// The same level and seed always give the same tangle.
pub fn make(level: Level, seed: Int) -> Tangle {
  claim if succeeds { Grade.of(result).level() == level }
  claim if succeeds {
    every row in 0..result.noodles.size { crosses_another(result, row) }
  }

  // It gives up after 200 drafts, and no sooner.
  claim sketch.sketch.calls.size <= 200
  claim if fails { sketch.sketch.calls.size == 200 }

  var rng = random.stream(seed, level)
  for _ in 0..max_drafts {
    repaired = nudge.repair(sketch.sketch(edit rng, sketch.plan_for(level))) else continue
    if Grade.of(repaired).level() == level and has_no_loner(repaired) { return repaired }
  }

  fail NoTangleFound { level }
}

pub spec fn crosses_another(puzzle: Tangle, row: Int) -> Bool {
  any crossing in puzzle.crossings {
    crossing.first.noodle != crossing.second.noodle
      and (crossing.first.noodle == row or crossing.second.noodle == row)
  }
}

// A noodle that crosses no other is no puzzle.
fn has_no_loner(puzzle: Tangle) -> Bool {
  every row in 0..puzzle.noodles.size {
    puzzle.crossings.any(
      crossing => (crossing.first.noodle == row) != (crossing.second.noodle == row)
    )
  }
}
