import ./audit
import ./classes { unseeded }
import ./grade { Level }
import ./maker
import ./roster { Child }
import ./svg { Element }

fn booklet_for(children: [Child], class_seed: seating.ClassSeed, paper: Paper) -> Booklet {
  draw(seating.deal(seating.reserve(children), class_seed), "A class", paper)
}

fn pages_of(booklet: Booklet) -> List<Element> {
  svg.read(booklet.html.trim_prefix("<!doctype html>\n")).named("body")[0].children
}

fn words_of(element: Element) -> List<Text> { element.named("text").map(line => line.text) }

// The name is the fifth thing on a child's sheet, and nothing else differs from the usual one.
fn check_named_sheet(page: Element, name: Str, usual_sheet: Str) {
  name_place = 4
  expect page.children[name_place].text == name

  var usual = svg.read(usual_sheet)
  usual.children[name_place] = page.children[name_place]
  expect page == usual
}

test "there's a page for each child, and then one for every six keys" {
  set_time_limit(120s)
  (count, keys) = each((1, "1"), (6, "6"), (7, "6 1"), (12, "6 6"), (40, "6 6 6 6 6 6 4"))
  children = unseeded(List.filled(count, 1))
  booklet = booklet_for(children, 7, :letter)
  pages = pages_of(booklet)
  expect booklet.pages == pages.size and pages.all(page => page.name == "svg")
  expect pages[count..].map(page => "{page.groups("key").size}").join(" ") == keys

  names = children.map(child => child.name)
  expect pages[..count].map(page => words_of(page)[2]) == names
  expect pages.flat_map(page => page.groups("key")).map(key => words_of(key)[0]) == names
}

test "each child's sheet and key are the ones that the key's level and seed draw again" {
  set_time_limit(120s)
  paper = each(Paper.all)
  levels: List<Level> = [2, 2, 1, 5, 3, 1, 4]
  pages = pages_of(booklet_for(unseeded(levels), 7, paper))
  keys = pages.flat_map(page => page.groups("key"))
  expect keys.size == levels.size

  for seat, key in keys {
    [name, answers, foot] = words_of(key) else panic("a key has three lines")
    seed = foot.strip_prefix("Level {levels[seat]} of 10 · seed ")?.to_int() else panic("no seed")
    puzzle = maker.make(levels[seat], seed)
    usual_sheet = picture.draw(puzzle, seed, :sheet, paper)
    usual_key = picture.draw(puzzle, seed, :key, paper)
    audit.check_pages(usual_sheet, usual_key)

    expect key.groups("tangle")[0].children == svg.read(usual_key).named("g")
    expect answers == words_of(svg.read(usual_key))[1]
    check_named_sheet(pages[seat], name, usual_sheet)
  }
}

test "a child with a seed has that very sheet, and the key to it" {
  seed = each(0, 7004, Int.max_value())
  children = [Child { name: "Ada", level: 1 }, Child { name: "Ben", level: 2, seed }]
  pages = pages_of(booklet_for(children, 9, :letter))
  puzzle = maker.make(2, seed)
  check_named_sheet(pages[1], "Ben", picture.draw(puzzle, seed, :sheet, :letter))

  key = pages[2].groups("key")[1]
  usual_key = svg.read(picture.draw(puzzle, seed, :key, :letter))
  expect key.groups("tangle")[0].children == usual_key.named("g")
  expect words_of(key) == ["Ben", words_of(usual_key)[1], "Level 2 of 10 · seed {seed}"]
}

test "the file needs no script, and no other file" {
  html = booklet_for(unseeded([1]), 7, :a4).html
  expect not ["<script", "<link", "<img", "href", "src=", "url("].any(word => html.contains(word))
}
