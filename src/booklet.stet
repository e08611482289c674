// Puts a class's sheets, and then their keys, in one HTML file that's printed in one go.
import markup
import ./grade { Grade }
import ./lettering { Slot }
import ./picture { Paper }
import ./seating { Handout }

pub data Booklet { html: Text, pages: Int }

// Each picture is as large as its paper, and asks for that paper itself. Any margin, or the space
// under a line of text, would spill onto a blank page.
const style: Html =
  "<style>body \{ margin: 0 } svg \{ display: block } svg + svg \{ break-before: page }</style>"

// The keys go two across, since thirty Ws in 3 mm type are wider than a third of the page.
const key_columns = 2
const key_rows = 3
const keys_per_page = key_columns * key_rows

// In millimeters: a key's frame, the space between frames, and where the first one starts.
const key_width = 125
const key_height = 60
const column_spacing = 5
const row_spacing = 3
const margin = 12

// There's room for the longest name in type of 3.2 mm.
const key_name_slot = Slot { x: 2.5, y: 6.0, anchor: :left, size: 4.5, room: 120.0 }

pub fn draw(handouts: [Handout], title: Str, paper: Paper) -> Booklet {
  // Each child's sheet is drawn once, on the paper that was asked for.
  claim picture.draw_named_sheet.calls.size == handouts.size
  claim every handout in handouts {
    any picture.draw_named_sheet(puzzle, seed, name, used) returned _ {
      identical(puzzle, handout.puzzle)
        and seed == handout.seed
        and name == handout.child.name
        and used == paper
    }
  }

  claim result.pages == handouts.size + (handouts.size + 5) / 6

  var pages = List<Html>()
  for handout in handouts {
    pages.push(picture.draw_named_sheet(handout.puzzle, handout.seed, handout.child.name, paper))
  }

  for group in handouts.chunks(keys_per_page) { pages.push(draw_small_keys(group, paper)) }

  document: Html = """
    <!doctype html>
    <html lang="en">
    <head>
    <meta charset="utf-8"/>
    <title>{title}</title>
    {style}
    </head>
    <body>
    {pages}</body>
    </html>

    """
  Booklet { html: document.into_text(), pages: pages.size }
}

fn draw_small_keys(handouts: [Handout], paper: Paper) -> Html {
  require handouts.size <= keys_per_page

  var keys = List<Html>()
  for i, handout in handouts {
    x = margin + (key_width + column_spacing) * (i % key_columns)
    y = margin + (key_height + row_spacing) * (i / key_columns)
    keys.push(draw_small_key(handout, x, y))
  }

  picture.on_paper(paper, "{keys}")
}

fn draw_small_key(handout: Handout, x: Int, y: Int) -> Html {
  level = Grade.of(handout.puzzle).level()
  """
    <g class="key" transform="translate({x},{y})">
    <rect width="{key_width}" height="{key_height}" rx="2" fill="none" stroke="{picture.ink}" stroke-width="0.2"/>
    {lettering.draw_name(handout.child.name, key_name_slot)}
    <g class="tangle" transform="translate(24.8,0.2) scale(0.27)">
    {picture.draw_tangle(handout.puzzle, :key)}</g>
    <text x="2.5" y="57.8" font-size="3.2">{picture.answer_line(handout.puzzle)}</text>
    <text x="122.5" y="57.8" font-size="3.2" text-anchor="end">Level {level} of {grade.hardest} · seed {handout.seed}</text>
    </g>

    """
}
