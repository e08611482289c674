// Reads a finished SVG as a child would, and checks the rules of NOTES.md on what's drawn there.
// It shares no code or constants with the program. All lengths are in millimeters.
import vectors { vec2 }
import ./svg { Element, Spot }

// A straight piece of a noodle, or the jump over one of its gaps.
data Piece { noodle: Int, order: Int, from: Spot, to: Spot, width: F64, is_gap: Bool }

// The part of `text` between `before` and the next `after`.
fn inside(text: Str, before: Str, after: Str) -> Str {
  (_, some(rest)) = text.cut_text(before) else panic("the page has no {before}")
  rest.cut_text(after).0
}

fn spot(pair: Str) -> Spot {
  [x, y] = pair.split(',').filter_map(number => number.to_float()) else panic("a bad point")
  vec2(x, y)
}

// Where a fork or a bowl is.
fn place_of(group: Element) -> Spot {
  spot(group.get("transform").trim_prefix("translate(").trim_suffix(")"))
}

// Any other attribute, such as round caps, dashes or a transform, could move ink or fill a gap.
fn is_plain_line(path: Element) -> Bool {
  path.name == "path"
    and path.attributes.keys().sorted().join(" ") == "d fill stroke stroke-linejoin stroke-width"
    and path.get("fill") == "none"
    and path.get("stroke-linejoin") == "round"
}

// A noodle is a dark line, a thinner one that follows it exactly, and the turns around its fork.
fn pieces_of(group: Element, noodle: Int) -> List<Piece> {
  [outline, filling, turns] = group.children else panic("a noodle has three parts")
  expect is_plain_line(outline) and is_plain_line(filling)
  expect filling.get("d") == outline.get("d")
  expect outline.get("stroke") == "#33291f" and filling.get("stroke") != "#33291f"
  expect turns.children.all(turn => turn.name == "rect")

  // There's room for a crayon between the dark edges.
  width = outline.number("stroke-width")
  expect 3.0 <= filling.number("stroke-width") <= width - 1.0

  route = outline.get("d")
  words = route.words().list()
  List.filled_by(words.size - 1, order => Piece {
    noodle,
    order,
    from: spot(words[order].trim_prefix("M")),
    to: spot(words[order + 1].trim_prefix("M")),
    width,
    is_gap: words[order + 1].starts_with("M"),
  })
}

fn Piece.run(self) -> Spot { @to - @from }

fn crossing_of(a: Piece, b: Piece) -> Spot? {
  along_a = (b.from - a.from).cross(b.run()) / a.run().cross(b.run())
  along_b = (b.from - a.from).cross(a.run()) / a.run().cross(b.run())
  if 0.0 <= along_a < 1.0 and 0.0 <= along_b < 1.0 { a.from + a.run() * along_a } else { none }
}

// A piece's ink is a rectangle. This is the white space between that and a spot.
fn Piece.white_to(self, place: Spot) -> F64 {
  heading = @run().normalize_or_zero()
  offset = place - @from.mix(@to, 0.5)
  along = max(offset.dot(heading).abs() - @run().length() / 2.0, 0.0)
  vec2(along, max(offset.cross(heading).abs() - @width / 2.0, 0.0)).length()
}

fn Piece.corners(self) -> [Spot; 4] {
  side = @run().normalize_or_zero().perpendicular() * (@width / 2.0)
  [@from + side, @from - side, @to + side, @to - side]
}

// A fork's number or a bowl's letter, which is dark on a white disk and has nothing over it.
fn label_of(dish: Element) -> Text {
  [.., disk, label] = dish.children else panic("a dish has no label")
  expect dish.named("text") == [label]
  expect label.get("fill") == "#33291f" and disk.get("fill") == "#ffffff"
  expect label.number("x") == disk.number("cx")
  label.text
}

// The forks or the bowls, from the top of the page down.
fn dishes(page: Element, class: Str) -> List<Element> {
  page.groups(class).sorted_by(dish => place_of(dish).y)
}

// The first path of a noodle is its outline, and the second has its color.
fn color_of(noodle: Element) -> Text { noodle.children[1].get("stroke") }

// The colors that fill a group's shapes, other than those of the ink, the paper and a fork's steel.
fn colors_in(group: Element) -> Set<Text> {
  fills = group.children.map(shape => shape.get("fill"))
  Set.of(fills.filter(fill => not ["none", "#33291f", "#ffffff", "#e8ebee"].has(fill)))
}

// Traces each noodle from its fork to its bowl, and compares the labels there with the key's
// answers.
fn check_answers(noodles: [List<Piece>], key: Element) {
  forks = dishes(key, "fork")
  bowls = dishes(key, "bowl")
  expect forks.map(label_of).join("") == "123456"[..noodles.size]
  expect bowls.map(label_of).join("") == "ABCDEF"[..noodles.size]

  var reached = Set<Text>(), colors = Set<Text>(), answers = List<Text>()
  for row, pieces in noodles {
    expect (pieces[0].from - place_of(forks[row]) - vec2(-8.0, 0.0)).length() < 0.1
    end = pieces[pieces.size - 1].to
    bowl = bowls.first_where(bowl => (end - place_of(bowl) - vec2(16.0, 5.0)).length() < 1.0)
      else panic("a noodle ends in no bowl")
    reached.add(label_of(bowl))
    answers.push("{label_of(forks[row])}–{label_of(bowl)}")

    noodle = key.groups("noodle")[row]
    expect noodle.children[2].get("transform").starts_with(forks[row].get("transform"))
    colors.add(color_of(noodle))
    for part in [forks[row], noodle, bowl] { expect colors_in(part).keys() == [color_of(noodle)] }
  }

  expect reached.size == noodles.size and colors.size == noodles.size
  expect key.named("text")[1].text == answers.join(", ")
}

// The paint of an element and of all that's in it.
fn paints(element: Element) -> List<Text> {
  own = ["fill", "stroke", "stroke-width"].filter_map(paint => element.attributes.get(paint))
  own + element.children.flat_map(paints)
}

fn without_colors(element: Element) -> Element {
  var plain = Element { ..element, children: element.children.map(without_colors) }
  plain.attributes.retain(
    (name, value) => not (name is "fill" | "stroke" and value.starts_with("#"))
  )
  plain
}

// The sheet is the key with other words at the top, and with no color that gives an answer away.
fn check_sheet(sheet: Element, key: Element) {
  expect sheet.attributes == key.attributes
  expect sheet.named("g").map(without_colors) == key.named("g").map(without_colors)
  for class in ["fork", "noodle", "bowl"] {
    groups = sheet.groups(class)
    expect groups.all(group => paints(group) == paints(groups[0]))
  }

  for dish in sheet.groups("fork") + sheet.groups("bowl") { expect label_of(dish).size == 1 }
  expect sheet.named("text").map(line => line.text) == [
    "Follow Your Own Noodle",
    "Trace each noodle from its fork to its bowl.",
    "Name ______________________",
    key.named("text")[3].text,
  ]
}

// Returns how many crossings there are.
fn check_crossings(pieces: [Piece]) -> Int {
  var spots = List<Spot>(), passes = List<Piece>()
  for i, a in pieces {
    for b in pieces[i + 1..] {
      distance = (a.from - b.from).length()
      if distance > 14.0 or (a.noodle == b.noodle and b.order - a.order <= 1) { continue }

      is_same_strand = a.noodle == b.noodle and b.order - a.order <= 8
      if not (a.is_gap or b.is_gap or is_same_strand) {
        expect a.corners().all(corner => b.white_to(corner) > 0.7)
        expect b.corners().all(corner => a.white_to(corner) > 0.7)
      }

      place = crossing_of(a, b) else continue
      expect a.is_gap != b.is_gap
      expect spots.all(other => (other - place).length() > 10.0)

      // The jump over a gap cuts across the hidden curve, so it may be a few degrees off its 60°.
      cosine = a.run().dot(b.run()) / (a.run().length() * b.run().length())
      expect cosine.abs() < (56.0).to_radians().cos()
      spots.push(place)
      passes.extend([a, b])
    }
  }

  // Every gap is small and has one strand through it, and each noodle goes over and under by turns.
  for gap in pieces.filter(piece => piece.is_gap) {
    expect gap.run().length() < 11.0 and passes.count(pass => pass == gap) == 1
  }

  passes.sort_by(pass => (pass.noodle, pass.order))
  expect every i in 1..passes.size {
    passes[i].noodle != passes[i - 1].noodle or passes[i].is_gap != passes[i - 1].is_gap
  }

  spots.size
}

// A child who comes to a loose end carries on from the nearest one, so that has to be the right
// one.
fn check_loose_ends(pieces: [Piece]) {
  ends = pieces.filter(piece => piece.is_gap).flat_map(gap => [gap.from, gap.to])
  for i, end in ends {
    across = ends[if i % 2 == 0 { i + 1 } else { i - 1 }]

    // Only the end itself, and the one across its gap, are within that distance.
    expect ends.count(other => (other - end).length() <= (across - end).length()) == 2
  }
}

// Where a line is cut for a gap, its last piece may take in a little more than one turn of 8°.
fn check_smoothness(pieces: [Piece]) {
  for i in 1..pieces.size {
    if pieces[i - 1].is_gap or pieces[i].is_gap { continue }
    cosine = pieces[i - 1].run().normalize_or_zero().dot(pieces[i].run().normalize_or_zero())
    expect cosine > (13.0).to_radians().cos()
  }
}

data Area { low: Spot, high: Spot }

fn Area.distance_to(self, place: Spot) -> F64 { (place.max(@low).min(@high) - place).length() }

// The box around a fork or a bowl, and its outline.
fn area_of(dish: Element) -> Area {
  spots = dish.children.filter(shape => shape.name != "text").flat_map(shape => shape.extremes())
  var low = spots[0], high = spots[0]
  for each in spots {
    low = low.min(each)
    high = high.max(each)
  }

  outline = vec2(0.5, 0.5) * dish.number("stroke-width")
  Area { low: place_of(dish) + low - outline, high: place_of(dish) + high + outline }
}

// Noodles stay between the words at the top and the foot, and off the forks and bowls. Those stay
// apart too, and leave the 5 mm at the edge of the paper that a printer may not reach.
fn check_margins(noodles: [List<Piece>], page: Element) {
  [x, y, width, height] =
    page.get("viewBox").words().filter_map(word => word.to_float()) else panic("a bad viewBox")
  printable = Area { low: vec2(x + 5.0, y + 5.0), high: vec2(x + width - 5.0, y + height - 5.0) }
  areas = (page.groups("fork") + page.groups("bowl")).map(area_of)
  for i, area in areas {
    expect printable.distance_to(area.low) == 0.0 and printable.distance_to(area.high) == 0.0
    expect areas[..i].all(other => other.high.x < area.low.x or other.high.y < area.low.y)
  }

  [.., instruction, _, caption] = page.named("text") else panic("a page has words")
  top = instruction.number("y") + instruction.number("font-size") / 2.0
  bottom = caption.number("y") - caption.number("font-size")
  for pieces in noodles {
    for piece in pieces {
      expect top < piece.to.y - piece.width / 2.0 and piece.to.y + piece.width / 2.0 < bottom

      // A noodle only touches the fork that it's leaving, or the bowl that it's dropping into.
      for area in areas.filter(area => area.distance_to(piece.to) <= piece.width / 2.0) {
        expect (piece.order == 0 and area.distance_to(piece.from) == 0.0)
          or (piece.order >= pieces.size - 13
            and area.distance_to(pieces[pieces.size - 1].to) == 0.0)
      }
    }
  }
}

// All these lengths are only true on paper if the page is printed at its own size. A browser takes
// the paper and its margins from an @page rule, and shrinks a drawing that doesn't fit inside them.
fn check_print_size(page: Element) {
  [_, _, width, height] = page.get("viewBox").words().list() else panic("a bad viewBox")
  expect page.get("width") == "{width}mm" and page.get("height") == "{height}mm"

  // Any other rule could restyle the noodles.
  expect page.named("style").map(style => style.text)
    == ["@page \{ size: {width}mm {height}mm; margin: 0 }"]
}

// Nothing is drawn that the other checks don't look at, and the paper is under all the rest.
fn check_contents(page: Element) {
  rows = page.groups("noodle").size
  expect page.children.map(child => child.attributes.get("class") else child.name).join(" ")
    == "style rect text text text text"
      + " fork".repeat(rows)
      + " noodle".repeat(rows)
      + " bowl".repeat(rows)
  expect page.named("rect")[0].get("fill") == "#ffffff"

  // A line would inherit a style that's set further out.
  expect page.attributes.keys().sorted().join(" ")
    == "fill font-family height stroke-linejoin stroke-width viewBox width xmlns"
  for noodle in page.groups("noodle") {
    expect noodle.attributes.keys().sorted().join(" ") == "class fill stroke-linejoin stroke-width"
  }
}

pub fn check_pages(sheet_source: Str, key_source: Str) {
  sheet = svg.read(sheet_source)
  key = svg.read(key_source)
  for page in [sheet, key] {
    check_print_size(page)
    check_contents(page)
  }

  check_sheet(sheet, key)

  var noodles = List<List<Piece>>()
  for row, group in sheet.groups("noodle") {
    noodles.push(pieces_of(group, row))
    expect pieces_of(key.groups("noodle")[row], row) == noodles[row]
  }

  check_answers(noodles, key)
  check_margins(noodles, sheet)
  for noodle in noodles { check_smoothness(noodle) }

  caption = sheet.named("text")[3].text
  pieces = noodles.flat_map(noodle => noodle)
  expect pieces.all(piece => 42.0 <= piece.to.x <= 253.0 and 30.0 <= piece.to.y <= 196.0)
  expect caption.contains("· {check_crossings(pieces)} crossing")
  check_loose_ends(pieces)

  // The caption leaves out the 2.6 cm of each noodle that's on its fork or over its bowl.
  centimeters = pieces.sum(piece => piece.run().length()) / 10.0 - 2.64 * F64(noodles.size)
  stated = inside(caption, "crossing", " cm").words().last()?.to_float() else panic("no length")
  expect (centimeters - stated).abs() < 1.0
}
