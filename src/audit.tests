// Reads a finished SVG as a child would, and checks the rules of NOTES.md on what's drawn there.
// It shares no code or constants with the program. All lengths are in millimeters.
import vectors { Vec2, vec2 }

type Spot = Vec2<F64>

// A straight piece of a noodle, or the jump over one of its gaps.
data Piece { noodle: Int, order: Int, from: Spot, to: Spot, is_gap: Bool }

// The part of `text` between `before` and the next `after`.
fn inside(text: Str, before: Str, after: Str) -> Str {
  (_, some(rest)) = text.cut_text(before) else panic("the page has no {before}")
  rest.cut_text(after).0
}

fn spot(pair: Str) -> Spot {
  [x, y] = pair.split(',').filter_map(number => number.to_float()) else panic("a bad point")
  vec2(x, y)
}

// The text that follows the start of each group of this class.
fn groups(page: Str, class: Str) -> List<Text> {
  copy page.split_text("<g class=\"{class}\"").map(part => "{part}")[1..]
}

fn places(page: Str, class: Str) -> List<Spot> {
  groups(page, class).map(group => spot(inside(group, "translate(", ")")))
}

fn pieces_of(group: Str, noodle: Int) -> List<Piece> {
  words = inside(group, " d=\"M", "\"").words().list()
  List.filled_by(words.size - 1, order => Piece {
    noodle,
    order,
    from: spot(words[order].trim_prefix("M")),
    to: spot(words[order + 1].trim_prefix("M")),
    is_gap: words[order + 1].starts_with("M"),
  })
}

fn Piece.run(self) -> Spot { @to - @from }

fn crossing_of(a: Piece, b: Piece) -> Spot? {
  along_a = (b.from - a.from).cross(b.run()) / a.run().cross(b.run())
  along_b = (b.from - a.from).cross(a.run()) / a.run().cross(b.run())
  if 0.0 <= along_a < 1.0 and 0.0 <= along_b < 1.0 { a.from + a.run() * along_a } else { none }
}

// A piece's ink is a rectangle that's 4 mm wide. This is the white space between that and a spot.
fn Piece.white_to(self, place: Spot) -> F64 {
  heading = @run().normalize_or_zero()
  offset = place - @from.mix(@to, 0.5)
  along = max(offset.dot(heading).abs() - @run().length() / 2.0, 0.0)
  vec2(along, max(offset.cross(heading).abs() - 2.0, 0.0)).length()
}

fn Piece.corners(self) -> [Spot; 4] {
  side = @run().normalize_or_zero().perpendicular() * 2.0
  [@from + side, @from - side, @to + side, @to - side]
}

// Traces each noodle from its fork to its bowl, and compares that with the key.
fn check_answers(noodles: [List<Piece>], key: Str) {
  forks = places(key, "fork")
  bowls = places(key, "bowl")
  expect forks.size == noodles.size and bowls.size == noodles.size

  var reached = Set<Int>(), colors = Set<Text>(), answers = List<Text>()
  for row, pieces in noodles {
    expect (pieces[0].from - forks[row] - vec2(-8.0, 0.0)).length() < 0.1
    end = pieces[pieces.size - 1].to
    bowl = bowls.find_where(place => (end - place - vec2(16.0, 5.0)).length() < 1.0)
      else panic("a noodle ends in no bowl")
    reached.add(bowl)
    answers.push("{row + 1}–{Char(u8(65 + bowl))}")

    // The first path of a noodle is its outline, and the second has its color.
    color = "{inside(groups(key, "noodle")[row].cut_text("/>").1 else "", "stroke=\"", "\"")}"
    colors.add(color)
    expect inside(groups(key, "bowl")[bowl], "fill=\"", "\"") == color
  }

  expect reached.size == noodles.size and colors.size == noodles.size
  expect key.contains(">{answers.join(", ")}<")
}

// Returns how many crossings there are.
fn check_crossings(pieces: [Piece]) -> Int {
  var spots = List<Spot>(), passes = List<Piece>()
  for i, a in pieces {
    for b in pieces[i + 1..] {
      distance = (a.from - b.from).length()
      if distance > 14.0 or (a.noodle == b.noodle and b.order - a.order <= 1) { continue }

      is_same_strand = a.noodle == b.noodle and b.order - a.order <= 8
      if not (a.is_gap or b.is_gap or is_same_strand) {
        expect a.corners().all(corner => b.white_to(corner) > 0.7)
        expect b.corners().all(corner => a.white_to(corner) > 0.7)
      }

      place = crossing_of(a, b) else continue
      expect a.is_gap != b.is_gap
      expect spots.all(other => (other - place).length() > 10.0)

      // The jump over a gap cuts across the hidden curve, so it may be a few degrees off its 60°.
      cosine = a.run().dot(b.run()) / (a.run().length() * b.run().length())
      expect cosine.abs() < (56.0).to_radians().cos()
      spots.push(place)
      passes.extend([a, b])
    }
  }

  // Every gap is small and has one strand through it, and each noodle goes over and under by turns.
  for gap in pieces.filter(piece => piece.is_gap) {
    expect gap.run().length() < 11.0 and passes.count(pass => pass == gap) == 1
  }

  passes.sort_by(pass => (pass.noodle, pass.order))
  expect every i in 1..passes.size {
    passes[i].noodle != passes[i - 1].noodle or passes[i].is_gap != passes[i - 1].is_gap
  }

  spots.size
}

pub fn check_pages(sheet: Str, key: Str) {
  var noodles = List<List<Piece>>()
  for row, group in groups(sheet, "noodle") {
    noodles.push(pieces_of(group, row))
    expect pieces_of(groups(key, "noodle")[row], row) == noodles[row]
  }

  expect places(sheet, "fork") == places(key, "fork")
    and places(sheet, "bowl") == places(key, "bowl")
  check_answers(noodles, key)

  pieces = noodles.flat_map(noodle => noodle)
  expect pieces.all(piece => 42.0 <= piece.to.x <= 253.0 and 30.0 <= piece.to.y <= 196.0)
  expect sheet.contains("· {check_crossings(pieces)} crossing")

  // The caption leaves out the 2.6 cm of each noodle that's on its fork or over its bowl.
  centimeters = pieces.sum(piece => piece.run().length()) / 10.0 - 2.64 * F64(noodles.size)
  stated = inside(sheet, "crossing", " cm").words().last()?.to_float() else panic("no length")
  expect (centimeters - stated).abs() < 1.0
}
