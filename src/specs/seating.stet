// The terms of seating's claims. None of this is built into the program. Where one looks like the
// code that it checks, as `can_copy` does, they're kept apart so that one slip can't change both.
part of seating

pub spec fn Chart.children(self) -> [Child] { @seats.map(child_in) }

spec fn is_made_by(puzzle: Tangle, level: Level, seed: Int) -> Bool {
  maker.make(level, seed) returns made and identical(made, puzzle)
}

// Whether some fork number leads to the same bowl letter on both sheets.
spec fn can_copy(one: Tangle, other: Tangle) -> Bool {
  any fork, noodle in one.noodles {
    fork < other.noodles.size and other.noodles[fork].bowl == noodle.bowl
  }
}

spec fn child_in(seat: Seat) -> Child {
  match seat {
    :fresh(child) => child
    :again(handout) => handout.child
  }
}

// Whether the seat already has a puzzle if its child has a seed, and has none otherwise.
spec fn is_reserved_just_if_seeded(seat: Seat) -> Bool {
  (seat is :fresh(_)) == (child_in(seat).seed is none)
}

// If this child and the next both have seeds, neither can copy from the other.
spec fn shares_no_answer_with_next(seats: [Seat], place: Int) -> Bool {
  if seats.get(place) is some(:again(one)) and seats.get(place + 1) is some(:again(other)) {
    not can_copy(one.puzzle, other.puzzle)
  }
}

// Whether a later child has a seed, and `answers.can_link` finds no way to the first such puzzle.
spec fn is_dead_end(puzzle: Tangle, later: [Child]) -> Bool {
  any seat, child in later {
    child.seed is some(seed)
      and (every other in later[..seat] { other.seed is none })
      and maker.make(child.level, seed) returns made
      and not answers.can_link(answers.of(puzzle), later[..seat].map(forks_for), answers.of(made))
  }
}

// Whether each of these seeds gives no clear tangle, a dead end, or a puzzle that could be copied
// from the neighbor.
spec fn are_unfit(
  first: Int,
  end: Int,
  level: Level,
  neighbor: read Handout?,
  later: [Child],
) -> Bool {
  every seed in first..end {
    if maker.make(level, seed) returns made {
      (neighbor is some(other) and can_copy(other.puzzle, made)) or is_dead_end(made, later)
    }
  }
}

// Just after the seed of the last child who wasn't given one.
spec fn next_seed(handouts: [Handout], first: Int) -> Int {
  claim result == first
    or any handout in handouts { result == handout.seed + 1 and handout.child.seed is none }

  last = handouts.last() else return first
  if last.child.seed is none {
    last.seed + 1
  } else {
    next_seed(handouts[..handouts.size - 1], first)
  }
}

// The handouts are the first children's, in order, and none can be copied from the one before it.
spec fn is_dealt(handouts: [Handout], children: [Child], first: Int, end: Int) -> Bool {
  handouts.size <= children.size and every seat, handout in handouts {
    handout.child == children[seat]
      and (seat == 0 or not can_copy(handouts[seat - 1].puzzle, handout.puzzle))
      and if handout.child.seed is none {
        first <= handout.seed < end
          and has_first_seed_that_fits(handout, handouts[..seat], children[seat + 1..], first)
      }
  }
}

// A child without a seed has the first that fits, after those that the earlier children used up.
spec fn has_first_seed_that_fits(
  handout: Handout,
  earlier: [Handout],
  later: [Child],
  first: Int,
) -> Bool {
  start = next_seed(earlier, first)
  first <= start <= handout.seed
    and are_unfit(start, handout.seed, handout.child.level, earlier.last(), later)
}
