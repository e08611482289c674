// Reads the kind of SVG that the program writes, so that tests can look at what's on a page.
import vectors { Vec2, vec2 }

pub type Spot = Vec2<F64>

// An element's attributes include the paint that it inherits.
pub data Element { name: Text, attributes: Map<Text, Text>, text: Text, children: List<Element> }

const inherited = ["fill", "stroke", "stroke-width", "stroke-linejoin"]

pub fn Element.get(self, attribute: Str) -> Text {
  @attributes.get(attribute) else panic("a {@name} has no {attribute}")
}

pub fn Element.number(self, attribute: Str) -> F64 {
  @get(attribute).to_float() else panic("a {@name}'s {attribute} isn't a number")
}

pub fn Element.named(self, name: Str) -> List<Element> {
  @children.filter(child => child.name == name)
}

pub fn Element.groups(self, class: Str) -> List<Element> {
  @named("g").filter(group => group.get("class") == class)
}

// Returns the outermost element.
pub fn read(page: Str) -> Element {
  var open: List<Element> = [Element { name: "", attributes: Map(), text: "", children: [] }]
  for part in page.trim_prefix("<").split('<') {
    (tag, some(text)) = part.cut('>') else panic("a tag has no end")
    if tag.strip_prefix("/") is some(name) {
      expect open[open.size - 1].name == name
    } else {
      open.push(open_element(tag.trim_suffix("/"), text, open[open.size - 1]))
    }

    if tag.starts_with("/") or tag.ends_with("/") {
      finished = open.pop() else panic("an element is open")
      open[open.size - 1].children.push(finished)
    }
  }

  expect open.size == 1 and open[0].children.size == 1
  open[0].children[0]
}

fn open_element(tag: Str, text: Str, parent: Element) -> Element {
  (name, rest) = tag.cut(' ')
  var attributes = Map<Text, Text>()
  for attribute, value in parent.attributes {
    if inherited.has(attribute) { attributes[attribute] = value }
  }

  parts = (rest else "").split('"').list()
  for i in 1..parts.size by 2 { attributes[parts[i - 1].trim().trim_suffix("=")] = parts[i] }

  Element { name, attributes, text: text.trim(), children: [] }
}

// Returns spots such that a box around them all holds the shape, apart from its stroke.
pub fn Element.extremes(self) -> List<Spot> {
  match @name {
    "rect" => {
      corner = vec2(@number("x"), @number("y"))
      [corner, corner + vec2(@number("width"), @number("height"))]
    }
    "circle" => {
      y = if @attributes.has("cy") { @number("cy") } else { 0.0 }
      around(vec2(@number("cx"), y), @number("r"))
    }
    "path" => path_extremes(@get("d"))
    else => panic("a {@name} can't be measured")
  }
}

fn around(center: Spot, radius: F64) -> List<Spot> {
  [center - vec2(radius, radius), center + vec2(radius, radius)]
}

// A curve stays among its control points, and the only arcs are half circles.
fn path_extremes(route: Str) -> List<Spot> {
  var spots = List<Spot>(), pen = vec2(0.0, 0.0), commands = List<Text>()
  for word in route.words() {
    if word[0].is_letter() { commands.push("") }
    commands[commands.size - 1].add("{word},")
  }

  for command in commands {
    numbers = command[1..].split(',').filter_map(number => number.to_float())
    match command[0] {
      'M' | 'L' | 'C' => for pair in numbers.chunks(2) {
        pen = vec2(pair[0], pair[1])
        spots.push(pen)
      }
      'H' => pen.x = numbers[0]
      'a' => {
        across = vec2(numbers[5], numbers[6])
        expect across.length() == 2.0 * numbers[0]
        spots.append(around(pen + across / 2.0, numbers[0]))
        pen += across
      }
      'Z' => {}
      else => panic("a path has an unknown command")
    }

    spots.push(pen)
  }

  spots
}

test "a path's extremes take in its curves and arcs" {
  spots = read(`<path d="M0,0 H8 a1,1 0 0 1 0,2 C6,7 -3,2 0,1 Z"/>`).extremes()
  expect spots.has(vec2(9.0, 2.0)) and spots.has(vec2(6.0, 7.0)) and spots.has(vec2(-3.0, 2.0))
}

test "an element has its text, its own attributes and its parents' paint" {
  page = read(
    `<svg x="1" fill="red" stroke="blue"><g class="a"><text stroke="none">hi</text></g><rect/></svg>`
  )
  expect page.children.map(child => child.name) == ["g", "rect"]

  label = page.groups("a")[0].children[0]
  expect label.text == "hi"
  expect label.attributes == Map.of_pairs([("fill", "red"), ("stroke", "none")])
}
