// Decides which strand passes underneath at each crossing, and cuts a gap in it.
import ./curve { Vector }
import ./strands { Crossing, Step }
import ./tangle { Tangle }

// In millimeters: a noodle's width, and the white space on either side of the strand on top.
pub const noodle_width = 4.0
const white_space = 0.9

// The strand on top is only measured this many steps each way, which is more than any gap needs.
const reach = 10

// Returns the strand on top, and then the one underneath.
//
// Each noodle goes over and under by turns, and neighboring forks start in opposite ways. The two
// strands of a crossing always agree about this, because the regions of a tangle can be colored
// like a checkerboard.
fn layers(tangle: Tangle, crossing: Crossing) -> (Step, Step) {
  Crossing { first, second } = crossing
  if (first.noodle + crossings_before(tangle, first)) % 2 == 0 {
    (first, second)
  } else {
    (second, first)
  }
}

// A loop's crossing counts twice once the noodle has been through it twice.
fn crossings_before(tangle: Tangle, step: Step) -> Int {
  tangle.crossings.sum(crossing => {
    [crossing.first, crossing.second].count(
      passed => passed.noodle == step.noodle and passed.index < step.index
    )
  })
}

// Backs away from a crossing until both corners of a square cut would clear the strand on top.
fn cut_position(under: [Vector], index: Int, over: [Vector], direction: F64) -> F64 {
  var position = F64(index) + 0.5
  loop {
    middle = curve.point_at(under, position)
    side = curve.heading_at(under, position).perpendicular() * (noodle_width / 2.0)
    room = min(curve.distance_to(over, middle + side), curve.distance_to(over, middle - side))
    if room >= noodle_width / 2.0 + white_space { return position }
    position += direction * 0.05
  }
}

// The stretches of a noodle that show, in order from its fork to its bowl.
pub fn stretches(tangle: Tangle, row: Int) -> List<List<Vector>> {
  points = tangle.noodles[row].points.map(curve.from_point)
  underpasses = tangle.crossings
    .map(crossing => layers(tangle, crossing))
    .filter(((_, under)) => under.noodle == row)
    .sorted_by(((_, under)) => under.index)

  var visible = List<List<Vector>>(), start = 0.0
  for (over, under) in underpasses {
    top = tangle.noodles[over.noodle].points[over.index - reach..over.index + reach + 1].map(
      curve.from_point
    )
    visible.push(curve.between(points, start, cut_position(points, under.index, top, -1.0)))
    start = cut_position(points, under.index, top, 1.0)
  }

  visible.push(curve.between(points, start, F64(points.size - 1)))
  visible
}
