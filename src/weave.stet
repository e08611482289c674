// Decides which strand passes underneath at each crossing, and cuts a gap in it.
import ./curve { Vector }
import ./geometry { Point }
import ./strands { Crossing, Noodle, Step }

// In millimeters: a noodle's width, and the white space on either side of the strand on top.
pub const noodle_width = 4.0
const white_space = 0.9

// The strand on top is only measured this many steps each way, which is more than any gap needs.
const reach = 10

// A loose end. Its position counts steps along its noodle, and its place is what the page gives.
pub data End { position: F64, place: Point }

// Where a noodle stops to pass underneath, and where it carries on.
pub data Gap { noodle: Size, from: End, to: End }

// Returns the strand on top, and then the one underneath.
//
// Each noodle goes over and under by turns, and neighboring forks start in opposite ways. The two
// strands of a crossing always agree about this, because the regions of a tangle can be colored
// like a checkerboard.
fn layers(crossings: [Crossing], crossing: Crossing) -> (Step, Step) {
  Crossing { first, second } = crossing
  if (first.noodle + crossings_before(crossings, first)) % 2 == 0 {
    (first, second)
  } else {
    (second, first)
  }
}

// A loop's crossing counts twice once the noodle has been through it twice.
fn crossings_before(crossings: [Crossing], step: Step) -> Int {
  crossings.sum(crossing => {
    [crossing.first, crossing.second].count(
      passed => passed.noodle == step.noodle and passed.index < step.index
    )
  })
}

// Backs away from a crossing until both corners of a square cut would clear the strand on top.
fn cut(under: [Vector], index: Int, over: [Vector], direction: F64) -> End {
  var position = F64(index) + 0.5
  loop {
    middle = curve.point_at(under, position)
    side = curve.heading_at(under, position).perpendicular() * (noodle_width / 2.0)
    room = min(curve.distance_to(over, middle + side), curve.distance_to(over, middle - side))
    if room >= noodle_width / 2.0 + white_space {
      return End { position, place: curve.to_point(middle) }
    }

    position += direction * 0.05
  }
}

// One gap for each crossing. The crossings have to be steep, and clear of the noodles' ends.
pub fn cut_gaps(noodles: [Noodle], crossings: [Crossing]) -> List<Gap> {
  curves = noodles.map(noodle => noodle.points.map(curve.from_point))
  crossings.map(crossing => {
    (over, under) = layers(crossings, crossing)
    top = curves[over.noodle][over.index - reach..over.index + reach + 1]
    Gap {
      noodle: under.noodle,
      from: cut(curves[under.noodle], under.index, top, -1.0),
      to: cut(curves[under.noodle], under.index, top, 1.0),
    }
  })
}

// The stretches of a noodle that show, in order from its fork to its bowl.
pub fn stretches(noodles: [Noodle], gaps: [Gap], row: Int) -> List<List<Vector>> {
  points = noodles[row].points.map(curve.from_point)
  var visible = List<List<Vector>>(), start = 0.0
  for gap in gaps.filter(gap => gap.noodle == row).sorted_by(gap => gap.from.position) {
    visible.push(curve.between(points, start, gap.from.position))
    start = gap.to.position
  }

  visible.push(curve.between(points, start, F64(points.size - 1)))
  visible
}
