// Works out which answers can sit side by side, without making any puzzle.
import ./field { Rows }
import ./tangle { Tangle }

// The bowl that each fork leads to.
pub type Answers = List<Int>

pub fn of(puzzle: Tangle) -> Answers { puzzle.noodles.map(noodle => noodle.bowl) }

// A fork that only one of the sheets has can't be copied.
pub fn share_one(one: Answers, other: Answers) -> Bool {
  any fork in 0..min(one.size, other.size) { one[fork] == other[fork] }
}

// Whether sheets with these numbers of forks can go between two others, so that no two in a row
// share an answer. Small sheets leave little choice: a row of them with three forks only ever has
// three of the six possible answers, and its first sheet decides which.
pub fn can_link(first: Answers, between: [Rows], last: Answers) -> Bool {
  var possible: List<Answers> = [first]
  for forks in between {
    possible = all_with(forks).filter(next => can_follow(possible, next))
  }

  can_follow(possible, last)
}

fn can_follow(possible: [Answers], next: Answers) -> Bool {
  possible.any(previous => not share_one(previous, next))
}

// Every way to lead this many forks to as many bowls.
fn all_with(forks: Rows) -> List<Answers> {
  var orders: List<Answers> = [[]]
  for bowl in 0..forks {
    orders = orders.flat_map(order => {
      List.filled_by(order.size + 1, at => order[..at] + [bowl] + order[at..])
    })
  }

  orders
}
