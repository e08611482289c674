// Gives each child of a class a puzzle that shares no answer with a neighbor's.
import ./maker
import ./roster { Child }
import ./tangle { Tangle }

pub const max_class_seed = 999_999_999
pub type ClassSeed = Int where 0 <= it <= max_class_seed

const seeds_per_class = 1000

// A child's sheet and key are both drawn from this.
pub type Handout { pub readonly child: Child, pub readonly seed: Int, pub readonly puzzle: Tangle }

pub type OutOfSeeds { pub name: Text }

pub fn deal(children: [Child], class_seed: ClassSeed) -> List<Handout> {
  first = seeds_per_class * class_seed
  deal_from(children, first, first + seeds_per_class)
}

// Uses the seeds from `first`, up to but not including `end`.
fn deal_from(children: [Child], first: Int, end: Int) -> List<Handout> {
  var handouts = List<Handout>()
  for child in children {
    handout = match handouts.last() {
      some(neighbor) => first_fit(child, neighbor.seed + 1, end, neighbor.puzzle)
      none => first_fit(child, first, end, none)
    }

    handouts.push(handout else fail OutOfSeeds { name: child.name })
  }

  handouts
}

fn first_fit(child: Child, first: Int, end: Int, neighbor: read Tangle?) -> Handout? {
  for seed in first..end {
    puzzle = maker.make(child.level, seed) catch maker.NoTangleFound(_) { continue }
    if neighbor is some(other) and share_an_answer(other, puzzle) { continue }

    return Handout { child, seed, puzzle }
  }

  none
}

// A fork that only one of the sheets has can't be copied.
fn share_an_answer(one: Tangle, other: Tangle) -> Bool {
  any row in 0..min(one.noodles.size, other.noodles.size) {
    one.noodles[row].bowl == other.noodles[row].bowl
  }
}
