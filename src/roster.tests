import sim
import ./classes { roster_of, unseeded }

test "a roster gives its children in order, without the spacing around them" {
  expect parse("\u{feff}Zoë,3\r\n\r\n  Mary  Jo ,  1 \r\n \t\nTom & <Jo>,10\r") == [
    Child { name: "Zoë", level: 3 },
    Child { name: "Mary  Jo", level: 1 },
    Child { name: "Tom & <Jo>", level: 10 },
  ]
}

test "a line may end with a second comma, and then a seed or nothing" {
  (ending, seed) = each<(Str, Int?)>(
    (",", none),
    (" ,  \r", none),
    (",0", 0),
    (" ,  7004 \r", 7004),
    (",000000000000000000000007", 7),
    (",9223372036854775807", Int.max_value()),
  )
  expect parse("Ben,2{ending}\n") == [Child { name: "Ben", level: 2, seed }]
}

test "a roster with no child is empty" {
  expect parse(each("", "\n", "\u{feff}", "\u{feff} \r\n\n")) fails Invalid.empty
}

test "a name has up to 30 code points, however many bytes they take" {
  letter = each("W", "é", "李", "🍝", "\u{301}")
  expect parse(" {letter.repeat(30)} ,2") == [Child { name: letter.repeat(30), level: 2 }]
  expect parse("{letter.repeat(31)},2") fails Invalid.line(1, :long_name)
}

test "the first bad line is reported, counting blank ones" {
  (line, expected) = each(
    ("Ben", Problem.no_comma),
    ("Ben 2", Problem.no_comma),
    ("Smith, Ben, 2", Problem.misplaced_level),
    ("Ben,,7004", Problem.misplaced_level),
    ("Smith, Ben, 2, 7004", Problem.extra_comma),
    ("Ben,2,,", Problem.extra_comma),
    ("Ben,2,7004,", Problem.extra_comma),
    ("  ,2", Problem.no_name),
    ("B\ten,2", Problem.control_in_name),
    ("\tBen,2", Problem.control_in_name),
    ("Ben\r,2", Problem.control_in_name),
    ("B\u{0}en,2", Problem.control_in_name),
    ("B\u{7f}en,2", Problem.control_in_name),
    ("B\u{9f}en,2", Problem.control_in_name),
    ("Ben,", Problem.bad_level),
    ("Ben,0", Problem.bad_level),
    ("Ben,11", Problem.bad_level),
    ("Ben,+2", Problem.bad_level),
    ("Ben,2.5", Problem.bad_level),
    ("Ben,1 0", Problem.bad_level),
    ("Ben,99999999999999999999", Problem.bad_level),
    ("Ben,11,7004", Problem.bad_level),
    ("Ben,2,seed 7004", Problem.bad_seed),
    ("Ben,2,-1", Problem.bad_seed),
    ("Ben,2,+7", Problem.bad_seed),
    ("Ben,2,7 004", Problem.bad_seed),
    ("Ben,2,7e3", Problem.bad_seed),
    ("Ben,2,\t", Problem.bad_seed),
    ("Ben,2,9223372036854775808", Problem.bad_seed),
    ("Ben,2,18446744073709551617", Problem.bad_seed),
    (" Ada ,4", Problem.repeated_name),
    ("Ada,2,7004", Problem.repeated_name),
  )
  expect parse("Ada,2\n\n{line}\nCleo\n") fails Invalid.line(3, expected)
}

test "a line that isn't UTF-8 is bad, but doesn't hide an earlier bad line" {
  latin1: List<u8> = ['Z', 'o', 0xeb, ',', '2']
  expect parse(concat(["Ada,2\n", latin1])) fails Invalid.line(2, :not_utf8)
  expect parse(concat(["Ada\n", latin1])) fails Invalid.line(1, :no_comma)
}

test "names that differ at all can share a class" {
  expect parse("Emma,1\nemma,1\nZoë,1\nZoe\u{308},1\nJo B,1\nJo  B,1").size == 6
}

test "a class has up to 40 children, and a 41st child's line is bad" {
  expect parse("\n{roster_of(unseeded([1; 40]))}\n\n").size == 40
  expect parse("\n{roster_of(unseeded([1; 42]))}") fails Invalid.line(42, :too_many)
}

test "any bytes are refused, or give children who read back the same" (noise: List<u8>) {
  children = parse(concat(["Ada,2\n", noise, ",3"])) catch Invalid(_) { return }
  expect parse(roster_of(children)) == children
}

// Unicode's category Zs, and the marks that README.md lists.
const spaces =
  " \u{a0}\u{1680}".char_list() + chars_in(0x2000, 0x200a) + "\u{202f}\u{205f}\u{3000}".char_list()

const marks = "\u{ad}\u{61c}\u{200b}\u{200e}\u{200f}\u{feff}".char_list()
  + chars_in(0x202a, 0x202e)
  + chars_in(0x2060, 0x206f)

fn chars_in(first: u32, last: u32) -> List<Char> {
  List.filled_by(last - first + 1, i => first + u32(i)).filter_map(code => Char.of(code))
}

test "a name keeps every character, but for the marks and the special spaces" {
  set_time_limit(120s)
  for character in chars_in(0xa0, 0x10ffff) {
    kept: Text = if marks.has(character) {
      ""
    } else if spaces.has(character) {
      " "
    } else {
      "{character}"
    }

    expect parse("A{character}B,1") == [Child { name: "A{kept}B", level: 1 }]
  }
}

// Lines that are good, blank or bad in each way, some of them only beside another.
table Line    | typed: Str {
  short       | "Ada,1"
  spaced      | "  Ada  , 10 , 7004 "
  two_words   | "Ann  Lee, 2, \r"
  joined      | "علی\u{200c}رضا,3\r"
  longest     | "WWWWWWWWWWWWWW WWWWWWWWWWWWWWW,4"
  too_long    | "WWWWWWWWWWWWWWW WWWWWWWWWWWWWWW,4"
  empty       | ""
  blank       | " \t \r"
  nameless    | " ,1"
  split_level | "Ben,1 0"
}

type Reading = good(List<Child>) | bad(Invalid)

fn reading_of(text: Str) -> Reading {
  children = parse(text) catch invalid { return :bad(invalid) }
  :good(children)
}

test "a roster reads as it looks, whichever spaces it has and wherever marks are hidden" (
  lines: List<Line>,
) {
  typed = lines.map(line => line.typed).join("\n")
  var pasted = ""
  for character in typed.chars {
    for _ in 0..Sim.below(3) { pasted.push_char(sim.one_of(marks)) }
    pasted.push_char(if character == ' ' { sim.one_of(spaces) } else { character })
  }

  pasted.push_char(sim.one_of(marks))
  expect reading_of(pasted) == reading_of(typed)
}
