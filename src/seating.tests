import ./grade { Level }
import ./picture

fn class_of(levels: [Level]) -> List<Child> {
  List.filled_by(levels.size, seat => Child { name: "Child {seat + 1}", level: levels[seat] })
}

fn seeds_of(handouts: [Handout]) -> List<Int> { handouts.map(handout => handout.seed) }

test "each child starts just after the previous child's seed" {
  set_time_limit(120s)
  expect seeds_of(deal(class_of([2, 2, 1, 5]), 7)) == [7000, 7004, 7005, 7006]
  expect seeds_of(deal(class_of([1; 7]), 0)) == [0, 2, 4, 7, 8, 10, 11]
  expect seeds_of(deal(class_of([3, 1]), 999_999_999)) == [999_999_999_000, 999_999_999_004]
}

test "the last seed can be used, and then the seeds have run out" {
  children = class_of([1, 1, 1])
  expect seeds_of(deal_from(children, 0, 5)) == [0, 2, 4]
  expect deal_from(children, 0, 4) fails OutOfSeeds { name: "Child 3" }
  expect deal_from(children, 0, 3) fails OutOfSeeds { name: "Child 3" }
  expect deal_from(children, 0, 2) fails OutOfSeeds { name: "Child 2" }
}

// The answers, such as "1–B", as a teacher reads them from the key.
fn printed_answers(puzzle: Tangle) -> Set<Text> {
  key = picture.draw(puzzle, 0, :key, :letter)
  (_, some(rest)) = key.cut_text(">1–") else panic("a key has answers")
  Set.of("1–{rest.cut('<').0}".split(',').map(answer => "{answer.trim()}"))
}

// Higher levels are slower to make, and these already mix sheets of 2, 3 and 4 forks.
type QuickLevel = Int where 1 <= it <= 5

test "a seed is passed over just when its key shares an answer with the neighbor's" (
  first: QuickLevel,
  second: QuickLevel,
  third: QuickLevel,
  class_seed: ClassSeed,
) {
  set_time_limit(120s)
  children = class_of([first, second, third])
  handouts = deal(children, class_seed)
  expect handouts.map(handout => handout.child) == children

  var seed = 1000 * class_seed, taken = Set<Text>()
  for handout in handouts {
    var puzzle = maker.make(handout.child.level, seed)
    while printed_answers(puzzle).has_any(taken) {
      seed += 1
      puzzle = maker.make(handout.child.level, seed)
    }

    expect handout.seed == seed and handout.puzzle.noodles == puzzle.noodles
    taken = printed_answers(puzzle)
    seed += 1
  }
}
