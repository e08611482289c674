import ./svg

fn drawn(name: Str) -> svg.Element {
  svg.read(draw_name(name, Slot { x: 267.0, y: 19.0, anchor: :end, size: 5.5, room: 135.0 }).text())
}

test "a short name is in full-size type, and keeps its own width" {
  name = each("Ada", "Zoë", "Mary  Jo", "Nguyễn", "Ka’iulani", "Анна", "محمد", "प्रिया", "李明")
  text = drawn(name)
  expect text.text == name and text.number("font-size") == 5.5
  expect text.get("xml:space") == "preserve" and not text.attributes.has("textLength")
}

test "a name is never read as markup" {
  expect drawn("Tom & <Jo>").text == "Tom &amp; &lt;Jo&gt;"
  expect drawn("&amp;").text == "&amp;amp;"
}

test "a long name is in smaller type" {
  expect drawn("W".repeat(19)).number("font-size") == 5.5
  expect drawn("W".repeat(30)).number("font-size") == 3.6
}

test "a name with a character that may be very wide is held to a length that fits" {
  name = each("Ǆ", "‱", "⸻", "﷽", "😴").repeat(each(1, 19, 30))
  expect 0.0 < drawn(name).number("textLength") <= 135.0
}
