// Draws a tangle as an SVG page, in millimeters.
import markup
import math { pi }
import vectors { vec2 }
import ./curve { Vector }
import ./field
import ./grade { Grade }
import ./lettering { Slot }
import ./tangle { Tangle }
import ./weave

pub type Side = sheet | key

// Both are landscape.
pub table Paper | width: F64 | height: F64 {
  letter        | 279.4      | 215.9
  a4            | 297.0      | 210.0
}

// Without this, a browser prints on its own paper, and shrinks the page to fit inside its margins.
// Html takes no values in a style, so each size is written out.
fn print_style(paper: Paper) -> Html {
  match paper {
    :letter => "<style>@page \{ size: 279.4mm 215.9mm; margin: 0 }</style>"
    :a4 => "<style>@page \{ size: 297mm 210mm; margin: 0 }</style>"
  }
}

// The drawing fits either paper, and is centered on it.
const drawing_width = 279.0
const drawing_height = 210.0

pub const ink = "#33291f"
const outline_width = 0.5

// Pale enough for a crayon to show on it.
const pasta = "#fff3cf"

// From Okabe and Ito's palette, which color-blind readers can tell apart.
const key_colors = ["#e69f00", "#0072b2", "#009e73", "#cc79a7", "#56b4e9", "#f0e442"]

const bowl_letters = ["A", "B", "C", "D", "E", "F"]

fn noodle_color(side: Side, row: Int) -> Str {
  if side is :key { key_colors[row] } else { pasta }
}

// The color of the fork and the bowl that this row's noodle joins.
fn dish_color(side: Side, row: Int) -> Str {
  if side is :key { key_colors[row] } else { "#ffffff" }
}

// The key gives each noodle its own color, and the sheet's colors give nothing away.
pub proof fn only_the_key_tells_noodles_apart(a: Int, b: Int) {
  require 0 <= a < b < 6
  claim noodle_color(:key, a) != noodle_color(:key, b)
  claim noodle_color(:sheet, a) == noodle_color(:sheet, b)
}

// The top right corner, where a name stops short of the title.
const corner = Slot { x: 267.0, y: 19.0, anchor: :right, size: 5.5, room: 135.0 }

pub fn draw(puzzle: Tangle, seed: Int, side: Side, paper: Paper) -> Text {
  words = match side {
    :sheet => "Name ______________________"
    :key => "Answer key"
  }

  label: Html = "<text x=\"{corner.x}\" y=\"{corner.y}\" font-size=\"{corner.size}\" text-anchor=\"end\">{words}</text>"
  draw_page(puzzle, seed, side, paper, label).xml()
}

// The name takes the place of the line to write one on.
pub fn draw_named_sheet(puzzle: Tangle, seed: Int, name: Str, paper: Paper) -> Html {
  draw_page(puzzle, seed, :sheet, paper, lettering.draw_name(name, corner))
}

fn draw_page(puzzle: Tangle, seed: Int, side: Side, paper: Paper, corner_label: Html) -> Html {
  heading = draw_heading(puzzle, side, corner_label)
  on_paper(paper, "{heading}{draw_foot(puzzle, seed)}{draw_tangle(puzzle, side)}")
}

pub fn draw_tangle(puzzle: Tangle, side: Side) -> Html {
  rows = puzzle.noodles.size
  var forks = List<Html>(), noodles = List<Html>(), bowls = List<Html>()
  for row in 0..rows {
    forks.push(draw_fork(row, rows, dish_color(side, row)))
    noodles.push(draw_noodle(puzzle, row, noodle_color(side, row)))

    owner = puzzle.noodles.find_where(other => other.bowl == row) else panic("every bowl is used")
    bowls.push(draw_bowl(row, rows, dish_color(side, owner)))
  }

  "{forks}{noodles}{bowls}"
}

pub fn on_paper(paper: Paper, drawing: Html) -> Html {
  x = number((drawing_width - paper.width) / 2.0)
  y = number((drawing_height - paper.height) / 2.0)
  width = number(paper.width)
  height = number(paper.height)
  """
    <svg xmlns="http://www.w3.org/2000/svg" width="{width}mm" height="{height}mm" viewBox="{x} {y} {width} {height}" font-family="'Comic Sans MS', 'Chalkboard SE', 'DejaVu Sans', sans-serif" fill="{ink}" stroke-linejoin="round" stroke-width="{number(outline_width)}">
    {print_style(paper)}
    <rect x="{x}" y="{y}" width="{width}" height="{height}" fill="#ffffff"/>
    {drawing}</svg>

    """
}

fn number(value: F64) -> Text { value.to_fixed(2).without_trailing_zeros() }

fn pair(point: Vector) -> Text { "{number(point.x)},{number(point.y)}" }

// The line at the foot of the page.
pub fn caption(puzzle: Tangle, seed: Int) -> Text {
  measured = Grade.of(puzzle)
  facts: List<Text> = [
    "Level {measured.level()} of {grade.hardest}",
    Int(measured.crossings).with_noun("crossing", "crossings"),
    "{measured.centimeters} cm of noodle",
    "score {measured.score()}",
    "seed {seed}",
  ]
  facts.join(" · ")
}

// Which bowl each fork leads to, as in "1–B, 2–A".
pub fn answer_line(puzzle: Tangle) -> Text {
  pairs = List.filled_by(puzzle.noodles.size, row => {
    "{row + 1}–{bowl_letters[puzzle.noodles[row].bowl]}"
  })

  pairs.join(", ")
}

fn draw_heading(puzzle: Tangle, side: Side, corner_label: Html) -> Html {
  instruction = match side {
    :sheet => "Trace each noodle from its fork to its bowl."
    :key => answer_line(puzzle)
  }

  """
    <text x="12" y="19" font-size="8" font-weight="bold">Follow Your Own Noodle</text>
    <text x="12" y="26.5" font-size="4.5">{instruction}</text>
    {corner_label}

    """
}

fn draw_foot(puzzle: Tangle, seed: Int) -> Html {
  """
    <text x="12" y="200" font-size="3.2">{caption(puzzle, seed)}</text>

    """
}

// The fork points right, and has its number on the end of its handle.
fn draw_fork(row: Int, rows: field.Rows, color: Str) -> Html {
  place = pair(curve.from_point(field.fork(row, rows)))
  """
    <g class="fork" transform="translate({place})" stroke="{ink}">
    <path fill="#e8ebee" d="M-34,-2.2 L-26,-1.3 C-23.5,-1.3 -24,-5.5 -19.5,-5.5 H-2.5 a1,1 0 0 1 0,2 H-17 a1.25,1.25 0 0 0 0,2.5 H-2.5 a1,1 0 0 1 0,2 H-17 a1.25,1.25 0 0 0 0,2.5 H-2.5 a1,1 0 0 1 0,2 H-19.5 C-24,5.5 -23.5,1.3 -26,1.3 L-34,2.2 Z"/>
    <circle cx="-34" r="4.6" fill="{color}"/>
    <circle cx="-34" r="3.4" fill="#ffffff" stroke="none"/>
    <text x="-34" y="1.9" font-size="5.4" text-anchor="middle" stroke="none">{row + 1}</text>
    </g>

    """
}

fn draw_bowl(row: Int, rows: field.Rows, color: Str) -> Html {
  place = pair(curve.from_point(field.bowl(row, rows)))
  """
    <g class="bowl" transform="translate({place})" stroke="{ink}" fill="{color}">
    <rect x="12" y="15" width="11" height="3" rx="1"/>
    <path d="M4.5,5 H30.5 C30.5,12 25,16.5 17.5,16.5 C10,16.5 4.5,12 4.5,5 Z"/>
    <rect x="3.5" y="4" width="28" height="2" rx="1"/>
    <circle cx="17.5" cy="11.1" r="3.8" fill="#ffffff" stroke="none"/>
    <text x="17.5" y="13.1" font-size="5.6" text-anchor="middle" fill="{ink}" stroke="none">{bowl_letters[row]}</text>
    </g>

    """
}

// The last bend, from the edge of the field down into the bowl.
fn tail(end: Vector) -> List<Vector> {
  List.filled_by(13, i => {
    angle = pi / 2.0 * F64(i) / 14.0
    end + vec2(9.0 + 7.0 * angle.sin(), 7.0 - 7.0 * angle.cos())
  })
}

// Each stretch is a dark line with a thinner, colored one on top, so its ends are left open. The
// two rounded bars are turns of the noodle around the fork's tines.
fn draw_noodle(puzzle: Tangle, row: Int, color: Str) -> Html {
  rows = puzzle.noodles.size
  start = curve.from_point(field.fork(row, rows))
  var stretches = weave.stretches(puzzle.noodles, puzzle.gaps, row)
  stretches[0].insert(0, start - vec2(8.0, 0.0))
  last = stretches.size - 1
  stretches[last].append(tail(curve.from_point(field.bowl(puzzle.noodles[row].bowl, rows))))

  path = stretches.map(points => "M{points.map(pair).join(" ")}").join(" ")
  """
    <g class="noodle" fill="none">
    <path d="{path}" stroke="{ink}" stroke-width="{number(weave.noodle_width)}"/>
    <path d="{path}" stroke="{color}" stroke-width="{number(weave.noodle_width - 2.0 * outline_width)}"/>
    <g transform="translate({pair(start)}) skewX(-10)" stroke="{ink}" fill="{color}">
    <rect x="-12.4" y="-7" width="3.2" height="14" rx="1.6"/>
    <rect x="-9.2" y="-7.4" width="3.2" height="14.8" rx="1.6"/>
    </g>
    </g>

    """
}
