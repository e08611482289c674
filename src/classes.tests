// Classes of numbered children, for tests.
import ./grade { Level }
import ./roster { Child }

// These levels have the fewest answers, so their seeds clash the most. They're also the quickest.
pub type TightLevel = Int where 1 <= it <= 2

// Child 1, Child 2 and so on, each given as a level and a seed.
pub fn numbered(lines: [(Level, Int?)]) -> List<Child> {
  List.filled_by(lines.size, seat => {
    Child { name: "Child {seat + 1}", level: lines[seat].0, seed: lines[seat].1 }
  })
}

pub fn unseeded(levels: [Level]) -> List<Child> { numbered(levels.map(level => (level, none))) }

// The roster that a teacher would write for these children.
pub fn roster_of(children: [Child]) -> Text {
  lines = children.map(child => {
    seed = child.seed.map(given => ",{given}") else ""
    "{child.name},{child.level}{seed}\n"
  })

  lines.join("")
}
