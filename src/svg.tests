// Reads the kind of SVG that the program writes, so that tests can look at what's on a page.

// An element's attributes include the paint that it inherits.
pub data Element { name: Text, attributes: Map<Text, Text>, text: Text, children: List<Element> }

const inherited = ["fill", "stroke", "stroke-width", "stroke-linejoin"]

pub fn Element.get(self, attribute: Str) -> Text {
  @attributes.get(attribute) else panic("a {@name} has no {attribute}")
}

pub fn Element.number(self, attribute: Str) -> F64 {
  @get(attribute).to_float() else panic("a {@name}'s {attribute} isn't a number")
}

pub fn Element.named(self, name: Str) -> List<Element> {
  @children.filter(child => child.name == name)
}

pub fn Element.groups(self, class: Str) -> List<Element> {
  @named("g").filter(group => group.get("class") == class)
}

// Returns the outermost element.
pub fn read(page: Str) -> Element {
  var open: List<Element> = [Element { name: "", attributes: Map(), text: "", children: [] }]
  for part in page.trim_prefix("<").split('<') {
    (tag, some(text)) = part.cut('>') else panic("a tag has no end")
    if tag.strip_prefix("/") is some(name) {
      expect open[open.size - 1].name == name
    } else {
      open.push(open_element(tag.trim_suffix("/"), text, open[open.size - 1]))
    }

    if tag.starts_with("/") or tag.ends_with("/") {
      finished = open.pop() else panic("an element is open")
      open[open.size - 1].children.push(finished)
    }
  }

  expect open.size == 1 and open[0].children.size == 1
  open[0].children[0]
}

fn open_element(tag: Str, text: Str, parent: Element) -> Element {
  (name, rest) = tag.cut(' ')
  var attributes = Map<Text, Text>()
  for attribute, value in parent.attributes {
    if inherited.has(attribute) { attributes[attribute] = value }
  }

  parts = (rest else "").split('"').list()
  for i in 1..parts.size by 2 { attributes[parts[i - 1].trim().trim_suffix("=")] = parts[i] }

  Element { name, attributes, text: text.trim(), children: [] }
}

test "an element has its text, its own attributes and its parents' paint" {
  page = read(
    `<svg x="1" fill="red" stroke="blue"><g class="a"><text stroke="none">hi</text></g><rect/></svg>`
  )
  expect page.children.map(child => child.name) == ["g", "rect"]

  label = page.groups("a")[0].children[0]
  expect label.text == "hi"
  expect label.attributes == Map.of_pairs([("fill", "red"), ("stroke", "none")])
}
