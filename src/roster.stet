// Reads a class's roster: one child to a line, in seating order, as in `Mary Jo, 2` or, with a
// seed, `Ben, 2, 7004`.
import unicode
import ./grade { Level }

const max_children = 40
const max_name_length = 30

// A child with a seed is to have that very puzzle again.
pub data Child { name: Text, level: Level, seed: Int? = none }

pub table Problem | message: LogLine {
  not_utf8        | "it isn't UTF-8 text"
  no_comma        | "expected a name, a comma and a level, as in `Mary Jo, 2`"
  extra_comma     | "there are more than two commas, and a name can't have one"
  no_name         | "the name is missing"
  long_name       | "the name has more than 30 characters"
  control_in_name | "the name has a tab or another control character"
  bad_level       | "the level isn't a whole number from 1 to 10"
  misplaced_level | "there's no level after the first comma, and a name can't have a comma"
  bad_seed        | "the seed isn't a whole number from 0 to 9223372036854775807"
  repeated_name   | "an earlier child has the same name"
  too_many        | "a class can't have more than 40 children"
}

// Lines count from 1, and include the blank ones.
pub type Invalid = empty | line(number: Int, Problem)

Invalid is Shown {
  fn text(self) -> LogLine {
    match self {
      :empty => "the roster is empty"
      :line(number, problem) => "line {number}: {problem.message}"
    }
  }
}

pub fn parse(contents: [u8]) -> List<Child> {
  var children = List<Child>()
  for index, raw in contents.split('\n').list() {
    text = as_seen(raw.utf8() else fail Invalid.line(index + 1, :not_utf8))
    line = text.trim_suffix("\r")
    if line.bytes.all(byte => byte is ' ' | '\t') { continue }

    child = parse_child(line) catch problem { fail Invalid.line(index + 1, problem) }
    if children.size == max_children { fail Invalid.line(index + 1, :too_many) }
    if children.any(earlier => earlier.name == child.name) {
      fail Invalid.line(index + 1, :repeated_name)
    }

    children.push(child)
  }

  if children.is_empty() { fail Invalid.empty }

  children
}

// Pasted text can have marks that don't show, and spaces that only look like plain ones.
fn as_seen(line: Str) -> Text {
  var seen = ""
  for character in line.chars {
    if is_hidden_mark(Int(character)) { continue }
    seen.push_char(if unicode.category(character) is :space_separator { ' ' } else { character })
  }

  seen
}

// The joiners U+200C and U+200D don't show either, but some names need them.
table is_hidden_mark(code: Int) -> Bool {
  0xad or 0x200b                               => true  // Where a word may break.
  0x61c or 0x200e or 0x200f or 0x202a..=0x202e => true  // Which way text reads.
  0x2060..=0x206f                              => true  // Word joiner, isolates and the like.
  0xfeff                                       => true  // Byte order mark.
  else                                         => false
}

fn parse_child(line: Str) -> Child {
  (before, some(after)) = line.cut(',') else fail Problem.no_comma
  (level_text, seed_text) = after.cut(',')
  if seed_text is some(rest) and rest.has(',') { fail Problem.extra_comma }

  name = before.trim_chars(" ")
  if name.is_empty() { fail Problem.no_name }
  if name.char_count() > max_name_length { fail Problem.long_name }
  if name.char_list().any(is_control) { fail Problem.control_in_name }

  number = level_text.trim_chars(" ").parse_digits(10) else {
    // With a second comma, this may be the rest of a name, as in `Smith, Ben, 2`.
    fail if seed_text is none { Problem.bad_level } else { Problem.misplaced_level }
  }

  level = Level.of(number) else fail Problem.bad_level
  Child { name, level, seed: parse_seed(seed_text else "") }
}

// A spreadsheet writes the comma even if there's no seed after it.
fn parse_seed(text: Str) -> Int? {
  digits = text.trim_chars(" ")
  if digits.is_empty() { return none }

  seed = digits.parse_digits(10) else fail Problem.bad_seed
  seed
}

fn is_control(character: Char) -> Bool { Int(character) is 0..=0x1f | 0x7f..=0x9f }
