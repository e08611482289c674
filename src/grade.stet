// How hard a tangle is, judged by its crossings and its length.
import ./geometry { mm }
import ./tangle { Tangle }

pub const easiest = 1
pub const hardest = 10
pub type Level = Int where easiest <= it <= hardest

// A crossing is as much work as following this much noodle.
const centimeters_per_crossing = 5

// The lowest score of each level.
const thresholds = [0, 72, 98, 123, 152, 186, 222, 258, 295, 333]

pub data Grade { crossings: u32, centimeters: u32 }

pub fn Grade.of(tangle: Tangle) -> Grade {
  claim result.crossings == tangle.crossings.size

  length = tangle.steps.sum(step => F64(step.segment.from.distance_squared(step.segment.to)).sqrt())
  centimeters = (length / F64(10 * mm)).round().to_int() else panic("a length is finite")
  Grade { crossings: u32(tangle.crossings.size), centimeters: u32(centimeters) }
}

pub fn Grade.score(self) -> Int { centimeters_per_crossing * Int(@crossings) + @centimeters }

pub fn Grade.level(self) -> Level {
  claim thresholds[result - 1] <= @score()
  claim result == hardest or @score() < thresholds[result]

  thresholds.count(threshold => threshold <= @score())
}

// A sheet of a higher level has a higher score, and so it has more crossings or more noodle.
pub proof fn higher_level_is_harder(lower: Grade, higher: Grade) {
  require lower.level() < higher.level()
  claim lower.score() < higher.score()
  claim lower.crossings < higher.crossings or lower.centimeters < higher.centimeters
}
