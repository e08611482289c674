// Sets a child's name so that it fits the room it has. The font is the browser's choice, so the
// name can't be measured here.
import markup
import unicode

// The side of a name that stays put, whichever way it reads.
pub type Anchor = left | right

// Where a name goes, with the size of its type if it's short, and the width that it may take.
pub data Slot { x: F64, y: F64, anchor: Anchor, size: F64, room: F64 }

// In ems. A W is about 1, and the widest Arabic letters are just under this.
const widest_ordinary = 1.25
const typical_width = 0.8

// Some other characters are several ems wide.
table has_ordinary_width(code: Int) -> Bool {
  0x1c4..=0x1cc or 0x1f1..=0x1f3     => false  // Two letters in one, such as Ǆ.
  0..=0xaff or 0xe00..=0xeff         => true   // Latin to Gujarati, and Thai and Lao.
  0x1e00..=0x2027                    => true   // More accents, dashes and apostrophes.
  0x3040..=0x9fff or 0xac00..=0xd7a3 => true   // Japanese, Chinese and Korean.
  else                               => false
}

// Unicode keeps these blocks for scripts that are written from right to left.
table is_right_to_left(code: Int) -> Bool {
  0x590..=0x8ff                          => true  // Hebrew, Arabic, Syriac, Thaana and N'Ko.
  0xfb1d..=0xfdff or 0xfe70..=0xfeff     => true  // Other forms of Hebrew and Arabic.
  0x10800..=0x10fff or 0x1e800..=0x1efff => true  // Rohingya, Adlam and old scripts.
  else                                   => false
}

pub fn draw_name(name: Str, slot: Slot) -> Html {
  size = min(slot.size, slot.room / (widest_ordinary * F64(name.char_count())))

  // Given a length, the browser stretches or squeezes the name to it, whatever the font.
  is_ordinary = name.char_list().all(character => has_ordinary_width(Int(character)))
  length: Text? = if is_ordinary {
    none
  } else {
    (typical_width * size * F64(unicode.grapheme_count(name))).to_fixed(2)
  }

  first_letter = name.char_list().first_where(unicode.is_letter)
  reads_leftward = first_letter is some(letter) and is_right_to_left(Int(letter))
  direction: Text? = if reads_leftward { "rtl" } else { none }

  // In SVG, the start of a text is the side that it's read from.
  anchor = if (slot.anchor is :right) == reads_leftward { "start" } else { "end" }

  """
    <text x="{slot.x}" y="{slot.y}" font-size="{size.to_fixed(2)}" direction="{direction}" text-anchor="{anchor}" textLength="{length}" lengthAdjust="spacingAndGlyphs" xml:space="preserve">{name}</text>
    """
}
