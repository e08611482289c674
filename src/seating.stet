// Gives each child of a class a puzzle that shares no answer with a neighbor's.
import ./answers
import ./field { Rows }
import ./grade { Grade, Level }
import ./maker
import ./roster { Child }
import ./sketch
import ./tangle { Tangle }

// The terms that the claims use, such as `is_dealt` and `can_copy`, are defined there.
part specs/seating

pub const max_class_seed = 999_999_999
pub type ClassSeed = Int where 0 <= it <= max_class_seed

const seeds_per_class = 1000

// A child's sheet and key are both drawn from this.
pub type Handout { pub readonly child: Child, pub readonly seed: Int, pub readonly puzzle: Tangle }
  claim Grade.of(@puzzle).level() == @child.level
  claim every row in 0..@puzzle.noodles.size { maker.crosses_another(@puzzle, row) }
  claim is_made_by(@puzzle, @child.level, @seed)
  claim if @child.seed is some(given) { @seed == given }

// A child with a seed has a puzzle before the dealing starts, so that earlier ones can make way.
type Seat = fresh(Child) | again(Handout)

// A class that's ready to be dealt, since its given seeds can all be kept.
pub type Chart { seats: List<Seat> }
  claim every seat in @seats { is_reserved_just_if_seeded(seat) }
  claim every place in 0..@seats.size { shares_no_answer_with_next(@seats, place) }

pub type OutOfSeeds { pub name: Text }

// The seed on this child's line gives no clear tangle.
pub type UnclearSeed { pub name: Text, pub level: Level, pub seed: Int }

// With both of these children's seeds, two neighbors would share an answer.
pub type Clash { pub earlier: Text, pub later: Text }

// Makes the puzzles of the children who have seeds, and refuses the first two that clash.
pub fn reserve(children: [Child]) -> Chart {
  claim if succeeds { result.children() == children }

  // It doesn't wait for any other puzzle.
  claim maker.make.calls.size <= children.count(child => child.seed is not none)

  seats = children.map(seat_for)
  for place, seat in seats {
    invariant every earlier in 0..place { shares_no_answer_with_next(seats, earlier) }

    if seat is :again(handout)
        and unreachable_child(handout.puzzle, seats[place + 1..]) is some(other) {
      fail Clash { earlier: handout.child.name, later: other.name }
    }
  }

  Chart { seats }
}

pub fn deal(chart: Chart, class_seed: ClassSeed) -> List<Handout> {
  spec children = chart.children()

  // Each child has a puzzle, in order, and any new one has the first seed that fits. The 1000 is
  // written out so that changing `seeds_per_class`, and with it old classes' puzzles, breaks this.
  claim if succeeds {
    result.size == children.size
      and is_dealt(result, children, 1000 * class_seed, 1000 * class_seed + 1000)
  }

  // A child whose line has a seed has that very puzzle.
  claim if succeeds {
    every seat, child in children {
      if child.seed is some(seed) {
        result[seat].seed == seed and is_made_by(result[seat].puzzle, child.level, seed)
      }
    }
  }

  // Copying from a neighbor never gets a right answer.
  claim if succeeds {
    every seat in 1..result.size { not can_copy(result[seat - 1].puzzle, result[seat].puzzle) }
  }

  first = seeds_per_class * class_seed
  deal_from(chart, first, first + seeds_per_class)
}

// Uses the seeds from `first`, up to but not including `end`.
fn deal_from(chart: Chart, first: Int, end: Int) -> List<Handout> {
  spec children = chart.children()
  claim if succeeds {
    result.size == children.size and is_dealt(result, children, first, end)
  }

  seats = chart.seats
  var handouts = List<Handout>(), next = first
  for place, seat in seats {
    invariant handouts.size == place and is_dealt(handouts, children, first, end)
    invariant next == next_seed(handouts, first)
    invariant if handouts.last() is some(neighbor) and seats.get(place) is some(:again(handout)) {
      not can_copy(neighbor.puzzle, handout.puzzle)
    }

    later = seats[place + 1..]
    prove later.map(child_in) == children[place + 1..]

    match seat {
      :again(handout) => handouts.push(handout)
      :fresh(child) => {
        handout = first_fit(child, next, end, handouts.last(), later)
          else fail OutOfSeeds { name: child.name }
        next = handout.seed + 1
        handouts.push(handout)
      }
    }
  }

  handouts
}

fn seat_for(child: Child) -> Seat {
  claim if succeeds {
    child_in(result) == child and is_reserved_just_if_seeded(result)
  }

  // It only fails for a seed that gives no clear tangle, and then names that seed's child.
  claim fails == maker.make failed _
  claim if fails UnclearSeed(given) { given.name == child.name and given.seed == child.seed }

  seed = child.seed else return :fresh(child)
  puzzle = maker.make(child.level, seed) catch maker.NoTangleFound(_) {
    fail UnclearSeed { name: child.name, level: child.level, seed }
  }

  :again(Handout { child, seed, puzzle })
}

// The puzzle of the first seed in the range that suits both the neighbor and the later children.
fn first_fit(
  child: Child,
  first: Int,
  end: Int,
  neighbor: read Handout?,
  later: [Seat],
) -> Handout? {
  proved require child.seed is none
  proved require every seat in later { is_reserved_just_if_seeded(seat) }
  claim if result is some(found) {
    found.child == child
      and first <= found.seed < end
      and (if neighbor is some(other) { not can_copy(other.puzzle, found.puzzle) })
      and if later.first() is some(:again(other)) { not can_copy(found.puzzle, other.puzzle) }
  }

  claim are_unfit(first, result?.seed else end, child.level, neighbor, later.map(child_in))

  for seed in first..end {
    invariant are_unfit(first, seed, child.level, neighbor, later.map(child_in))

    puzzle = maker.make(child.level, seed) catch maker.NoTangleFound(_) { continue }
    if neighbor is some(other) and answers.share_one(answers.of(other.puzzle), answers.of(puzzle)) {
      continue
    }

    if unreachable_child(puzzle, later) is not none { continue }

    return Handout { child, seed, puzzle }
  }

  none
}

// The next child with a seed, if there's no way from this puzzle to theirs without two neighbors
// sharing an answer.
fn unreachable_child(puzzle: Tangle, later: [Seat]) -> Child? {
  proved require every seat in later { is_reserved_just_if_seeded(seat) }
  claim if result is not none { is_dead_end(puzzle, later.map(child_in)) }
  claim if result is none and later.first() is some(:again(other)) {
    not can_copy(puzzle, other.puzzle)
  }

  var between = List<Rows>()
  for place, seat in later {
    invariant between == later.map(child_in)[..place].map(forks_for)

    match seat {
      :fresh(child) => between.push(forks_for(child))
      :again(handout) => {
        is_linked = answers.can_link(answers.of(puzzle), between, answers.of(handout.puzzle))
        return if is_linked { none } else { handout.child }
      }
    }
  }

  none
}

fn forks_for(child: Child) -> Rows { sketch.plan_for(child.level).rows }
