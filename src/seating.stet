// Gives each child of a class a puzzle that shares no answer with a neighbor's.
import ./answers
import ./field { Rows }
import ./grade { Grade, Level }
import ./maker
import ./roster { Child }
import ./sketch
import ./tangle { Tangle }

pub const max_class_seed = 999_999_999
pub type ClassSeed = Int where 0 <= it <= max_class_seed

const seeds_per_class = 1000

// A child's sheet and key are both drawn from this.
pub type Handout { pub readonly child: Child, pub readonly seed: Int, pub readonly puzzle: Tangle }
  claim Grade.of(@puzzle).level() == @child.level
  claim every row in 0..@puzzle.noodles.size { maker.crosses_another(@puzzle, row) }
  claim is_made_by(@puzzle, @child.level, @seed)
  claim if @child.seed is some(given) { @seed == given }

// A child with a seed has a puzzle before the dealing starts, so that earlier ones can make way.
type Seat = fresh(Child) | again(Handout)

// A class that's ready to be dealt, since its given seeds can all be kept.
pub type Chart { seats: List<Seat> }
  claim every seat in @seats { is_for(seat, child_in(seat)) }
  claim every place in 0..@seats.size { is_apart(@seats, place) }

pub spec fn Chart.children(self) -> [Child] { @seats.map(child_in) }

pub type OutOfSeeds { pub name: Text }

// The seed on this child's line gives no clear tangle.
pub type UnclearSeed { pub name: Text, pub level: Level, pub seed: Int }

// With both of these children's seeds, two neighbors would share an answer.
pub type Clash { pub earlier: Text, pub later: Text }

// Makes the puzzles of the children who have seeds, and refuses the first two that clash.
pub fn reserve(children: [Child]) -> Chart {
  claim if succeeds { result.children() == children }

  // It doesn't wait for any other puzzle.
  claim maker.make.calls.size <= children.count(child => child.seed is not none)

  seats = children.map(seat_for)
  for place, seat in seats {
    invariant every earlier in 0..place { is_apart(seats, earlier) }

    if seat is :again(handout) and shut_out(handout.puzzle, seats[place + 1..]) is some(other) {
      fail Clash { earlier: handout.child.name, later: other.name }
    }
  }

  Chart { seats }
}

pub fn deal(chart: Chart, class_seed: ClassSeed) -> List<Handout> {
  spec children = chart.children()
  claim if succeeds {
    result.size == children.size
      and is_dealt(result, children, 1000 * class_seed, 1000 * class_seed + 1000)
  }

  // A child whose line has a seed has that very puzzle.
  claim if succeeds {
    every seat, child in children {
      if child.seed is some(seed) {
        result[seat].seed == seed and is_made_by(result[seat].puzzle, child.level, seed)
      }
    }
  }

  // With no seeds in the roster, only the previous child matters.
  claim if succeeds and children.all(child => child.seed is none) {
    every seat, handout in result {
      if seat == 0 {
        are_unfit(1000 * class_seed, handout.seed, handout.child.level, none, [])
      } else {
        previous = result[seat - 1]
        previous.seed < handout.seed
          and are_unfit(previous.seed + 1, handout.seed, handout.child.level, previous.puzzle, [])
      }
    }
  }

  // Copying from a neighbor never gets a right answer.
  claim if succeeds {
    every seat in 1..result.size { not can_copy(result[seat - 1].puzzle, result[seat].puzzle) }
  }

  first = seeds_per_class * class_seed
  deal_from(chart, first, first + seeds_per_class)
}

// Uses the seeds from `first`, up to but not including `end`.
fn deal_from(chart: Chart, first: Int, end: Int) -> List<Handout> {
  spec children = chart.children()
  claim if succeeds {
    result.size == children.size and is_dealt(result, children, first, end)
  }

  seats = chart.seats
  var handouts = List<Handout>(), next = first
  for place, seat in seats {
    invariant handouts.size == place and is_dealt(handouts, children, first, end)
    invariant next == next_seed(handouts, first)
    invariant if handouts.last() is some(neighbor) and seats.get(place) is some(:again(handout)) {
      not can_copy(neighbor.puzzle, handout.puzzle)
    }

    later = seats[place + 1..]
    prove later.map(child_in) == children[place + 1..]

    match seat {
      :again(handout) => handouts.push(handout)
      :fresh(child) => {
        found = match handouts.last() {
          some(neighbor) => first_fit(child, next, end, neighbor.puzzle, later)
          none => first_fit(child, next, end, none, later)
        }

        handout = found else fail OutOfSeeds { name: child.name }
        next = handout.seed + 1
        handouts.push(handout)
      }
    }
  }

  handouts
}

fn seat_for(child: Child) -> Seat {
  claim if succeeds { is_for(result, child) }

  // It only fails for a seed that gives no clear tangle, and then names that seed's child.
  claim fails == maker.make failed _
  claim if fails UnclearSeed(given) { given.name == child.name and given.seed == child.seed }

  seed = child.seed else return :fresh(child)
  puzzle = maker.make(child.level, seed) catch maker.NoTangleFound(_) {
    fail UnclearSeed { name: child.name, level: child.level, seed }
  }

  :again(Handout { child, seed, puzzle })
}

fn first_fit(
  child: Child,
  first: Int,
  end: Int,
  neighbor: read Tangle?,
  later: [Seat],
) -> Handout? {
  proved require child.seed is none
  proved require every seat in later { is_for(seat, child_in(seat)) }
  claim if result is some(found) {
    found.child == child
      and first <= found.seed < end
      and (if neighbor is some(other) { not can_copy(other, found.puzzle) })
      and if later.first() is some(:again(other)) { not can_copy(found.puzzle, other.puzzle) }
  }

  claim are_unfit(first, result?.seed else end, child.level, neighbor, later.map(child_in))

  for seed in first..end {
    invariant are_unfit(first, seed, child.level, neighbor, later.map(child_in))

    puzzle = maker.make(child.level, seed) catch maker.NoTangleFound(_) { continue }
    if neighbor is some(other) and answers.share_one(answers.of(other), answers.of(puzzle)) {
      continue
    }

    if shut_out(puzzle, later) is not none { continue }

    return Handout { child, seed, puzzle }
  }

  none
}

// The next child with a seed, if there's no way from this puzzle to theirs without two neighbors
// sharing an answer.
fn shut_out(puzzle: Tangle, later: [Seat]) -> Child? {
  proved require every seat in later { is_for(seat, child_in(seat)) }
  claim if result is not none { is_dead_end(puzzle, later.map(child_in)) }
  claim if result is none and later.first() is some(:again(other)) {
    not can_copy(puzzle, other.puzzle)
  }

  var between = List<Rows>()
  for place, seat in later {
    invariant between == later.map(child_in)[..place].map(forks_for)

    match seat {
      :fresh(child) => between.push(forks_for(child))
      :again(handout) => {
        is_linked = answers.can_link(answers.of(puzzle), between, answers.of(handout.puzzle))
        return if is_linked { none } else { handout.child }
      }
    }
  }

  none
}

fn forks_for(child: Child) -> Rows { sketch.plan_for(child.level).rows }

spec fn is_made_by(puzzle: Tangle, level: Level, seed: Int) -> Bool {
  maker.make(level, seed) returns made and identical(made, puzzle)
}

// Whether some fork number leads to the same bowl letter on both sheets.
spec fn can_copy(one: Tangle, other: Tangle) -> Bool {
  any fork, noodle in one.noodles {
    fork < other.noodles.size and other.noodles[fork].bowl == noodle.bowl
  }
}

spec fn child_in(seat: Seat) -> Child {
  match seat {
    :fresh(child) => child
    :again(handout) => handout.child
  }
}

spec fn is_for(seat: Seat, child: Child) -> Bool {
  child_in(seat) == child and (seat is :fresh(_)) == (child.seed is none)
}

// If this child and the next both have seeds, neither can copy from the other.
spec fn is_apart(seats: [Seat], place: Int) -> Bool {
  if seats.get(place) is some(:again(one)) and seats.get(place + 1) is some(:again(other)) {
    not can_copy(one.puzzle, other.puzzle)
  }
}

// Whether a later child has a seed, and `answers.can_link` finds no way to the first such puzzle.
spec fn is_dead_end(puzzle: Tangle, later: [Child]) -> Bool {
  any seat, child in later {
    child.seed is some(seed)
      and (every other in later[..seat] { other.seed is none })
      and maker.make(child.level, seed) returns made
      and not answers.can_link(answers.of(puzzle), later[..seat].map(forks_for), answers.of(made))
  }
}

// Whether each of these seeds gives no clear tangle, a dead end, or a puzzle that could be copied
// from the neighbor.
spec fn are_unfit(
  first: Int,
  end: Int,
  level: Level,
  neighbor: read Tangle?,
  later: [Child],
) -> Bool {
  every seed in first..end {
    if maker.make(level, seed) returns made {
      (neighbor is some(other) and can_copy(other, made)) or is_dead_end(made, later)
    }
  }
}

// Just after the seed of the last child who wasn't given one.
spec fn next_seed(handouts: [Handout], first: Int) -> Int {
  claim result == first
    or any handout in handouts { result == handout.seed + 1 and handout.child.seed is none }

  last = handouts.last() else return first
  if last.child.seed is none {
    last.seed + 1
  } else {
    next_seed(handouts[..handouts.size - 1], first)
  }
}

// The handouts are the first children's, in order, and none can be copied from the one before it.
spec fn is_dealt(handouts: [Handout], children: [Child], first: Int, end: Int) -> Bool {
  handouts.size <= children.size and every seat, handout in handouts {
    handout.child == children[seat]
      and (seat == 0 or not can_copy(handouts[seat - 1].puzzle, handout.puzzle))
      and if handout.child.seed is none {
        first <= handout.seed < end
          and follows(handout, handouts[..seat], children[seat + 1..], first)
      }
  }
}

// A child without a seed has the first that fits, after those that the earlier children used up.
spec fn follows(handout: Handout, earlier: [Handout], later: [Child], first: Int) -> Bool {
  start = next_seed(earlier, first)
  first <= start <= handout.seed and match earlier.last() {
    some(neighbor) => are_unfit(start, handout.seed, handout.child.level, neighbor.puzzle, later)
    none => are_unfit(start, handout.seed, handout.child.level, none, later)
  }
}
