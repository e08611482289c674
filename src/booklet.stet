// Puts a class's sheets, and then their keys, in one HTML file that's printed in one go.
import markup
import ./picture { Paper }
import ./seating { Handout }

pub data Booklet { html: Text, pages: Int }

// Each picture is as large as its paper, and asks for that paper itself. Any margin, or the space
// under a line of text, would spill onto a blank page.
const style: Html =
  "<style>body \{ margin: 0 } svg \{ display: block } svg + svg \{ break-before: page }</style>"

pub fn draw(handouts: [Handout], title: Str, paper: Paper) -> Booklet {
  // Each child's sheet is drawn once, on the paper that was asked for.
  claim picture.draw_named_sheet.calls.size == handouts.size
  claim every handout in handouts {
    any picture.draw_named_sheet(drawn, used) returned _ {
      identical(drawn, handout) and used == paper
    }
  }

  claim result.pages == handouts.size + (handouts.size + 5) / 6

  var pages = List<Html>()
  for handout in handouts { pages.push(picture.draw_named_sheet(handout, paper)) }
  for group in handouts.chunks(picture.keys_per_page) {
    pages.push(picture.draw_small_keys(group, paper))
  }

  document: Html = """
    <!doctype html>
    <html lang="en">
    <head>
    <meta charset="utf-8"/>
    <title>{title}</title>
    {style}
    </head>
    <body>
    {pages}</body>
    </html>

    """
  Booklet { html: document.into_text(), pages: pages.size }
}
