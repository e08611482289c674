import ./svg

fn drawn(name: Str) -> svg.Element {
  svg.read(
    draw_name(name, Slot { x: 267.0, y: 19.0, anchor: :right, size: 5.5, room: 135.0 }).text()
  )
}

test "a short name is in full-size type, and keeps its own width" {
  name = each("Ada", "Zoë", "Mary  Jo", "Nguyễn", "Ka’iulani", "Анна", "محمد", "प्रिया", "李明")
  text = drawn(name)
  expect text.text == name and text.number("font-size") == 5.5
  expect text.get("xml:space") == "preserve" and not text.attributes.has("textLength")
}

test "a name is never read as markup" {
  expect drawn("Tom & <Jo>").text == "Tom &amp; &lt;Jo&gt;"
  expect drawn("&amp;").text == "&amp;amp;"
}

test "a long name is in smaller type" {
  expect drawn("W".repeat(19)).number("font-size") == 5.5
  expect drawn("W".repeat(30)).number("font-size") == 3.6
}

test "a name with a character that may be very wide is held to a length that fits" {
  name = each("Ǆ", "‱", "⸻", "﷽", "😴").repeat(each(1, 19, 30))
  expect 0.0 < drawn(name).number("textLength") <= 135.0
}

fn reads_leftward(name: Str) -> Bool { drawn(name).attributes.get("direction") == "rtl" }

// The scripts that are written from right to left, by their four-letter codes.
const leftward_scripts = """
  Adlm Arab Armi Avst Chrs Cprt Elym Gara Hatr Hebr Hung Khar Lydi Mand Mani Mend Merc Mero Narb
  Nbat Nkoo Orkh Ougr Palm Phli Phlp Phnx Prti Rohg Samr Sarb Sidt Sogd Sogo Syrc Thaa Yezi
  """

test "a name reads in the direction of its first letter, whichever letter that is" {
  set_time_limit(120s)
  for code in 0..=0x10ffff {
    letter = Char.of(u32(code)) else continue
    if not unicode.is_letter(letter) { continue }

    // Several of those scripts share the tatweel, U+0640.
    is_leftward = leftward_scripts.words().has(unicode.script(letter).label) or code == 0x640
    other = if is_leftward { "a" } else { "ש" }
    expect reads_leftward("{letter}{other}{other}.") == is_leftward
  }
}

test "what comes before a name's first letter doesn't set its direction" {
  start = each("'", "2 ", "🌸 ", "\u{200d}", "׳", "؟", "١", "߁", "१", "\u{5b8}")
  expect reads_leftward("{start}שרה.")
  expect not reads_leftward("{start}Sara.")
  expect not reads_leftward("{start}.")
}
