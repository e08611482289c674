// Gives each child of a class a puzzle that shares no answer with a neighbor's.
import ./answers
import ./grade { Grade, Level }
import ./maker
import ./roster { Child }
import ./tangle { Tangle }

pub const max_class_seed = 999_999_999
pub type ClassSeed = Int where 0 <= it <= max_class_seed

const seeds_per_class = 1000

// A child's sheet and key are both drawn from this.
pub type Handout { pub readonly child: Child, pub readonly seed: Int, pub readonly puzzle: Tangle }
  claim Grade.of(@puzzle).level() == @child.level
  claim every row in 0..@puzzle.noodles.size { maker.crosses_another(@puzzle, row) }
  claim is_made_by(@puzzle, @child.level, @seed)

pub type OutOfSeeds { pub name: Text }

pub fn deal(children: [Child], class_seed: ClassSeed) -> List<Handout> {
  claim if succeeds {
    is_dealt(result, children, 1000 * class_seed, 1000 * class_seed + 1000)
  }

  // Copying from a neighbor never gets a right answer.
  claim if succeeds {
    every seat in 1..result.size { not can_copy(result[seat - 1].puzzle, result[seat].puzzle) }
  }

  first = seeds_per_class * class_seed
  deal_from(children, first, first + seeds_per_class)
}

// Uses the seeds from `first`, up to but not including `end`.
fn deal_from(children: [Child], first: Int, end: Int) -> List<Handout> {
  claim if succeeds { is_dealt(result, children, first, end) }

  var handouts = List<Handout>()
  for seat, child in children {
    invariant is_dealt(handouts, children[..seat], first, end)

    handout = match handouts.last() {
      some(neighbor) => first_fit(child, neighbor.seed + 1, end, neighbor.puzzle)
      none => first_fit(child, first, end, none)
    }

    handouts.push(handout else fail OutOfSeeds { name: child.name })
  }

  handouts
}

fn first_fit(child: Child, first: Int, end: Int, neighbor: read Tangle?) -> Handout? {
  claim if result is some(found) {
    found.child == child
      and first <= found.seed < end
      and if neighbor is some(other) { not can_copy(other, found.puzzle) }
  }

  claim are_unfit(first, result?.seed else end, child.level, neighbor)

  for seed in first..end {
    invariant are_unfit(first, seed, child.level, neighbor)

    puzzle = maker.make(child.level, seed) catch maker.NoTangleFound(_) { continue }
    if neighbor is some(other) and answers.share_one(answers.of(other), answers.of(puzzle)) {
      continue
    }

    return Handout { child, seed, puzzle }
  }

  none
}

spec fn is_made_by(puzzle: Tangle, level: Level, seed: Int) -> Bool {
  maker.make(level, seed) returns made and identical(made, puzzle)
}

// Whether some fork number leads to the same bowl letter on both sheets.
spec fn can_copy(one: Tangle, other: Tangle) -> Bool {
  any fork, noodle in one.noodles {
    fork < other.noodles.size and other.noodles[fork].bowl == noodle.bowl
  }
}

// Whether each of these seeds gives no clear tangle, or one that could be copied from the neighbor.
spec fn are_unfit(first: Int, end: Int, level: Level, neighbor: read Tangle?) -> Bool {
  every seed in first..end {
    if maker.make(level, seed) returns made { neighbor is some(other) and can_copy(other, made) }
  }
}

// One handout for each child, in order. Each has the first seed that fits, after the previous one.
spec fn is_dealt(handouts: [Handout], children: [Child], first: Int, end: Int) -> Bool {
  handouts.size == children.size and every seat, handout in handouts {
    handout.child == children[seat]
      and first <= handout.seed < end
      and if seat == 0 {
        are_unfit(first, handout.seed, handout.child.level, none)
      } else {
        follows(handout, handouts[seat - 1])
      }
  }
}

spec fn follows(handout: Handout, neighbor: Handout) -> Bool {
  neighbor.seed < handout.seed
    and are_unfit(neighbor.seed + 1, handout.seed, handout.child.level, neighbor.puzzle)
    and not can_copy(neighbor.puzzle, handout.puzzle)
}
