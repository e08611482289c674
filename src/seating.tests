import ./classes { TightLevel, numbered, unseeded }
import ./grade { Level }
import ./picture

fn seeds_of(handouts: [Handout]) -> List<Int> { handouts.map(handout => handout.seed) }

fn seeds_for(children: [Child], class_seed: ClassSeed) -> List<Int> {
  seeds_of(deal(reserve(children), class_seed))
}

test "each child starts just after the previous child's seed" {
  set_time_limit(120s)
  expect seeds_for(unseeded([2, 2, 1, 5]), 7) == [7000, 7004, 7005, 7006]
  expect seeds_for(unseeded([1; 7]), 0) == [0, 2, 4, 7, 8, 10, 11]
  expect seeds_for(unseeded([3, 1]), 999_999_999) == [999_999_999_000, 999_999_999_004]
}

test "the last seed can be used, and then the seeds have run out" {
  chart = reserve(unseeded([1, 1, 1]))
  expect seeds_of(deal_from(chart, 0, 5)) == [0, 2, 4]
  expect deal_from(chart, 0, 4) fails OutOfSeeds { name: "Child 3" }
  expect deal_from(chart, 0, 3) fails OutOfSeeds { name: "Child 3" }
  expect deal_from(chart, 0, 2) fails OutOfSeeds { name: "Child 2" }
}

// The answers, such as "1–B", as a teacher reads them from the key.
fn printed_answers(puzzle: Tangle) -> Set<Text> {
  key = picture.draw(puzzle, 0, :key, :letter)
  (_, some(rest)) = key.cut_text(">1–") else panic("a key has answers")
  Set.of("1–{rest.cut('<').0}".split(',').map(answer => "{answer.trim()}"))
}

// Higher levels are slower to make, and these already mix sheets of 2, 3 and 4 forks.
type QuickLevel = Int where 1 <= it <= 5

test "a seed is passed over just when its key shares an answer with the neighbor's" (
  first: QuickLevel,
  second: QuickLevel,
  third: QuickLevel,
  class_seed: ClassSeed,
) {
  set_time_limit(120s)
  children = unseeded([first, second, third])
  handouts = deal(reserve(children), class_seed)
  expect handouts.map(handout => handout.child) == children

  var seed = 1000 * class_seed, taken = Set<Text>()
  for handout in handouts {
    var puzzle = maker.make(handout.child.level, seed)
    while printed_answers(puzzle).has_any(taken) {
      seed += 1
      puzzle = maker.make(handout.child.level, seed)
    }

    expect handout.seed == seed and handout.puzzle.noodles == puzzle.noodles
    taken = printed_answers(puzzle)
    seed += 1
  }
}

test "a child with a seed uses up none of the class's, even if it's one of them" {
  expect seeds_for(numbered([(1, 7001), (1, none), (1, none)]), 7) == [7001, 7000, 7001]
  expect seeds_for(numbered([(1, none), (1, 7007), (1, none)]), 7) == [7000, 7007, 7002]
  expect seeds_of(deal_from(reserve(numbered([(1, none), (1, 7)])), 0, 1)) == [0, 7]
}

test "the children on both sides of one with a seed make way" {
  // Seeds 7000, 7002 and 7008 have the same answers at level 1.
  expect seeds_for(numbered([(1, none), (1, 7008)]), 7) == [7001, 7008]
  expect seeds_for(numbered([(1, 7008), (1, none)]), 7) == [7008, 7001]
}

test "a child several seats earlier makes way, if nobody in between could" {
  // No row of sheets with three forks goes from seed 7000's answers to seed 7008's.
  expect seeds_for(numbered([(2, none), (2, none), (2, 7008)]), 7) == [7001, 7007, 7008]
  expect seeds_for(numbered([(2, none), (5, none), (2, 7008)]), 7)[0] == 7000
}

test "two seeds clash if neighbors would have to share an answer" {
  (lines, later) = each<(List<(Level, Int?)>, Str)>(
    ([(2, 7004), (2, 7004)], "Child 2"),
    ([(2, 7000), (1, 7000)], "Child 2"),
    ([(1, 7000), (1, none), (1, 7001)], "Child 3"),
    ([(2, 7000), (3, none), (4, none), (2, 7008), (1, none)], "Child 4"),
  )
  expect reserve(numbered(lines)) fails Clash { earlier: "Child 1", later }
}

test "children who aren't neighbors can have the same puzzle again" {
  between = each(1, 2, 5)
  seeds = seeds_for(numbered([(2, 7004), (between, none), (2, 7004)]), 7)
  expect seeds[0] == 7004 and seeds[2] == 7004
}

// Deals real puzzles by trial and error, and goes back a seat whenever it's stuck.
type Model { keys: Map<(Int, Int), Set<Text>> = Map() }

fn Model.key(edit self, level: Level, seed: Int) -> Set<Text> {
  @keys.get_or_insert_by((level, seed), () => printed_answers(maker.make(level, seed)))
}

fn Model.deal(edit self, children: [Child], next: Int, taken: Set<Text>) -> List<Int>? {
  child = children.first() else return []
  if child.seed is some(seed) {
    key = @key(child.level, seed)
    if key.has_any(taken) { return none }
    return [seed] + (try @deal(children[1..], next, key))
  }

  // Level 1 has two possible keys, and level 2 has six.
  var seed = next, tried = List<Set<Text>>()
  while tried.size < if child.level == 1 { 2 } else { 6 } {
    key = @key(child.level, seed)
    if not tried.has(key) {
      if not key.has_any(taken) and @deal(children[1..], seed + 1, key) is some(rest) {
        return [seed] + rest
      }

      tried.push(key)
    }

    seed += 1
  }

  none
}

type AnySeed = Int where it >= 0

test "a class has the earliest seeds that suit everyone, and is only refused if none do" (
  lines: [(TightLevel, AnySeed?); 4],
  class_seed: ClassSeed,
) {
  set_time_limit(120s)
  children = numbered(lines.map(((level, seed)) => (level, seed)))
  var model = Model {}
  match model.deal(children, 1000 * class_seed, Set()) {
    some(seeds) => expect seeds_for(children, class_seed) == seeds
    none => {
      // The pair that's named is the first that can't be seated.
      var seat = 0
      while model.deal(children[..=seat], 1000 * class_seed, Set()) is not none { seat += 1 }
      other = children[..seat].last_where(child => child.seed is not none) else panic("no pair")
      earlier = other.name
      later = children[seat].name
      expect reserve(children) fails Clash { earlier, later }
    }
  }
}
