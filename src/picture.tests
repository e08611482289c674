import ./maker
import ./samples

fn swapped(side: Side, paper: Paper = :letter) -> Text {
  draw(tangle.inspect(samples.swap_at(45.0)), 7, side, paper)
}

test "a sheet shows its grade and seed, and not its answers" {
  sheet = swapped(:sheet)
  expect sheet.contains("Level 1 of 10 · 1 crossing · 44 cm of noodle · score 49 · seed 7")
  expect not sheet.contains("1–B") and not key_colors.any(color => sheet.contains(color))
}

test "the key lists the answers, and colors each bowl like the fork that leads to it" {
  key = swapped(:key)
  expect key.contains(">1–B, 2–A<")
  expect key.contains(`translate(236,153.5)" stroke="#33291f" fill="#e69f00"`)
  expect key.contains(`translate(236,72.5)" stroke="#33291f" fill="#0072b2"`)
}

test "a page has the tangle's gaps, with their ends at the very same points" {
  set_time_limit(120s)
  puzzle = maker.make(9, 25)
  page = draw(puzzle, 25, :sheet, :letter)
  expect puzzle.gaps.size == 24
  for gap in puzzle.gaps {
    from = pair(curve.from_point(gap.from.place))
    to = pair(curve.from_point(gap.to.place))
    expect page.contains(" {from} M{to} ")
  }
}

test "either paper prints at true size, with the drawing centered" {
  expect swapped(:sheet, :a4).contains(`width="297mm" height="210mm" viewBox="-9 0 297 210"`)
  expect swapped(:sheet, :letter)
    .contains(`width="279.4mm" height="215.9mm" viewBox="-0.2 -2.95 279.4 215.9"`)
}

test "a child's sheet is the usual one, with the name in place of the line for it" {
  paper = each(Paper.all)
  puzzle = maker.make(2, 7000)
  usual = draw(puzzle, 7000, :sheet, paper)
  blank = `font-size="5.5" text-anchor="end">Name ______________________<`
  named =
    `font-size="5.50" text-anchor="end" lengthAdjust="spacingAndGlyphs" xml:space="preserve">Zoë<`
  expect draw_named_sheet(puzzle, 7000, "Zoë", paper).text() == usual.replace(blank, named)
}
