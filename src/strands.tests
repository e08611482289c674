import ./geometry { Coordinate }

fn through(corners: [(Coordinate, Coordinate)]) -> Noodle {
  Noodle { points: corners.map(((x, y)) => Point { x, y }), bowl: 0 }
}

// Each crossing as the noodle and index of its first step, and then of its second.
fn crossings_of(noodles: [Noodle]) -> List<[Int; 4]> {
  find_crossings(steps_of(noodles)).map(found => {
    [found.first.noodle, found.first.index, found.second.noodle, found.second.index]
  })
}

test "a noodle's own joints aren't crossings, and an empty noodle has none" {
  expect crossings_of([through([(0, 0), (10, 0), (20, 5), (30, 0)]), through([])]).is_empty()
}

test "each crossing of two noodles is found once" {
  zigzag = through([(0, 0), (10, 20), (20, 0)])
  expect crossings_of([zigzag, through([(0, 9), (30, 9)])]) == [[0, 0, 1, 0], [0, 1, 1, 0]]
}

test "a loop crosses itself" {
  expect crossings_of([through([(0, 5), (20, 5), (10, 20), (10, 0)])]) == [[0, 0, 0, 2]]
}

test "a crossing right on a joint is found on both of its steps" {
  across = through([(0, 5), (10, 5), (20, 5)])
  expect crossings_of([across, through([(10, 0), (10, 9)])]) == [[0, 0, 1, 0], [0, 1, 1, 0]]
}
