import sim
import ./grade { Level }
import ./sketch

test "there's one set of answers for each order of the bowls" {
  (forks, count) = each((2, 2), (3, 6), (4, 24), (5, 120), (6, 720))
  orders = all_with(forks)
  expect orders.size == count and Set.of(orders).size == count
  expect orders.all(order => order.sorted() == List.filled_by(forks, bowl => bowl))
}

test "sheets with none between them link just when they share no answer" {
  expect can_link([0, 1, 2], [], [1, 2, 0])
  expect not can_link([0, 1, 2], [], [1, 0, 2])
  expect can_link([0, 1], [], [1, 0, 2])
  expect not can_link([2, 1, 0], [], [0, 1])
}

test "sheets with two forks take turns" {
  count = each(0..=5)
  between = List.filled<Rows>(count, 2)
  expect can_link([0, 1], between, [0, 1]) == (count % 2 == 1)
  expect can_link([0, 1], between, [1, 0]) == (count % 2 == 0)
}

test "no row of sheets with three forks swaps just two bowls" {
  between = List.filled<Rows>(each(1, 2, 3, 38), 3)
  expect all_with(3).filter(last => can_link([0, 1, 2], between, last)).sorted()
    == [[0, 1, 2], [1, 2, 0], [2, 0, 1]]
}

test "a sheet with four forks or more fits between any two" {
  between: List<Rows> = [each(4, 5, 6)]
  sheets = all_with(2) + all_with(3) + all_with(4)
  expect sheets.all(first => sheets.all(last => can_link(first, between, last)))
}

type RoomyLevel = Level where it >= 5
type FewLevels = List<Level> where it.size <= 3

test "a child at level 5 or above links any two sheets, whoever else is between them" (
  first: Rows,
  earlier: FewLevels,
  roomy: RoomyLevel,
  later: FewLevels,
  last: Rows,
) {
  between = (earlier + [roomy] + later).map(level => sketch.plan_for(level).rows)
  expect can_link(sim.one_of(all_with(first)), between, sim.one_of(all_with(last)))
}

// Tries each row of sheets in turn.
fn has_a_row(first: Answers, between: [Rows], last: Answers) -> Bool {
  choices: List<Answers> = if between.is_empty() { [last] } else { all_with(between[0]) }
  choices.any(next => {
    differs = every fork, bowl in first { next.get(fork) != bowl }
    differs and (between.is_empty() or has_a_row(next, between[1..], last))
  })
}

test "two sheets link just when some row of sheets goes between them" {
  between = List.filled_by<Rows>(each(0..=3), _ => each(2, 3, 4))
  sheets = all_with(2) + all_with(3)
  for first in sheets {
    for last in sheets {
      expect can_link(first, between, last) == has_a_row(first, between, last)
    }
  }
}
