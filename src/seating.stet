// Gives each child of a class a puzzle that shares no answer with a neighbor's.
import ./answers
import ./field { Rows }
import ./grade { Grade, Level }
import ./maker
import ./roster { Child }
import ./sketch
import ./tangle { Tangle }

pub const max_class_seed = 999_999_999
pub type ClassSeed = Int where 0 <= it <= max_class_seed

const seeds_per_class = 1000

// A child's sheet and key are both drawn from this.
pub type Handout { pub readonly child: Child, pub readonly seed: Int, pub readonly puzzle: Tangle }
  claim Grade.of(@puzzle).level() == @child.level
  claim every row in 0..@puzzle.noodles.size { maker.crosses_another(@puzzle, row) }
  claim is_made_by(@puzzle, @child.level, @seed)

// A child with a seed has a puzzle before the dealing starts, so that earlier ones can make way.
type Seat = fresh(Child) | again(Handout)

pub type OutOfSeeds { pub name: Text }

// The seed on this child's line gives no clear tangle.
pub type UnclearSeed { pub name: Text, pub level: Level, pub seed: Int }

// With both of these children's seeds, two neighbors would share an answer.
pub type Clash { pub earlier: Text, pub later: Text }

pub fn deal(children: [Child], class_seed: ClassSeed) -> List<Handout> {
  claim if succeeds {
    is_dealt(result, children, 1000 * class_seed, 1000 * class_seed + 1000)
  }

  // Copying from a neighbor never gets a right answer.
  claim if succeeds {
    every seat in 1..result.size { not can_copy(result[seat - 1].puzzle, result[seat].puzzle) }
  }

  first = seeds_per_class * class_seed
  deal_from(children, first, first + seeds_per_class)
}

// Uses the seeds from `first`, up to but not including `end`.
fn deal_from(children: [Child], first: Int, end: Int) -> List<Handout> {
  claim if succeeds { is_dealt(result, children, first, end) }

  seats = children.map(seat_for)
  var handouts = List<Handout>(), next = first
  for place, seat in seats {
    invariant is_dealt(handouts, children[..place], first, end)

    later = seats[place + 1..]
    match seat {
      :again(handout) => {
        if shut_out(handout.puzzle, later) is some(other) {
          fail Clash { earlier: handout.child.name, later: other.name }
        }

        handouts.push(handout)
      }
      :fresh(child) => {
        found = match handouts.last() {
          some(neighbor) => first_fit(child, next, end, neighbor.puzzle, later)
          none => first_fit(child, next, end, none, later)
        }

        handout = found else fail OutOfSeeds { name: child.name }
        next = handout.seed + 1
        handouts.push(handout)
      }
    }
  }

  handouts
}

fn seat_for(child: Child) -> Seat {
  seed = child.seed else return :fresh(child)
  puzzle = maker.make(child.level, seed) catch maker.NoTangleFound(_) {
    fail UnclearSeed { name: child.name, level: child.level, seed }
  }

  :again(Handout { child, seed, puzzle })
}

fn first_fit(
  child: Child,
  first: Int,
  end: Int,
  neighbor: read Tangle?,
  later: [Seat],
) -> Handout? {
  claim if result is some(found) {
    found.child == child
      and first <= found.seed < end
      and if neighbor is some(other) { not can_copy(other, found.puzzle) }
  }

  claim are_unfit(first, result?.seed else end, child.level, neighbor)

  for seed in first..end {
    invariant are_unfit(first, seed, child.level, neighbor)

    puzzle = maker.make(child.level, seed) catch maker.NoTangleFound(_) { continue }
    if neighbor is some(other) and answers.share_one(answers.of(other), answers.of(puzzle)) {
      continue
    }

    if shut_out(puzzle, later) is not none { continue }

    return Handout { child, seed, puzzle }
  }

  none
}

// The next child with a seed, if there's no way from this puzzle to theirs without two neighbors
// sharing an answer.
fn shut_out(puzzle: Tangle, later: [Seat]) -> Child? {
  var between = List<Rows>()
  for seat in later {
    match seat {
      :fresh(child) => between.push(sketch.plan_for(child.level).rows)
      :again(handout) => {
        is_linked = answers.can_link(answers.of(puzzle), between, answers.of(handout.puzzle))
        return if is_linked { none } else { handout.child }
      }
    }
  }

  none
}

spec fn is_made_by(puzzle: Tangle, level: Level, seed: Int) -> Bool {
  maker.make(level, seed) returns made and identical(made, puzzle)
}

// Whether some fork number leads to the same bowl letter on both sheets.
spec fn can_copy(one: Tangle, other: Tangle) -> Bool {
  any fork, noodle in one.noodles {
    fork < other.noodles.size and other.noodles[fork].bowl == noodle.bowl
  }
}

// Whether each of these seeds gives no clear tangle, or one that could be copied from the neighbor.
spec fn are_unfit(first: Int, end: Int, level: Level, neighbor: read Tangle?) -> Bool {
  every seed in first..end {
    if maker.make(level, seed) returns made { neighbor is some(other) and can_copy(other, made) }
  }
}

// One handout for each child, in order. Each has the first seed that fits, after the previous one.
spec fn is_dealt(handouts: [Handout], children: [Child], first: Int, end: Int) -> Bool {
  handouts.size == children.size and every seat, handout in handouts {
    handout.child == children[seat]
      and first <= handout.seed < end
      and if seat == 0 {
        are_unfit(first, handout.seed, handout.child.level, none)
      } else {
        follows(handout, handouts[seat - 1])
      }
  }
}

spec fn follows(handout: Handout, neighbor: Handout) -> Bool {
  neighbor.seed < handout.seed
    and are_unfit(neighbor.seed + 1, handout.seed, handout.child.level, neighbor.puzzle)
    and not can_copy(neighbor.puzzle, handout.puzzle)
}
