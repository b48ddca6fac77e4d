// Characters that can't be seen, for other tests to pick from.
import unicode

pub table Unseen | text: Str  | is_space: Bool {
  space          | " "        | true
  tab            | "\t"       | true
  no_break       | "\u{a0}"   | true
  narrow         | "\u{202f}" | true
  wide           | "\u{3000}" | true
  zero_width     | "\u{200b}" | false
  joiner         | "\u{200d}" | false
  byte_order     | "\u{feff}" | false
  right_to_left  | "\u{200f}" | false
  soft_hyphen    | "\u{ad}"   | false
  nul            | "\u{0}"    | false
}

pub data Run { chars: List<Unseen> } where chars.size <= 3

pub fn Run.text(self) -> Text { @chars.map(c => c.text).join("") }

pub fn Run.without_spaces(self) -> Text { Run { chars: @chars.filter(c => not c.is_space) }.text() }

// Leaves out the characters that take no room.
pub fn as_read(text: Str) -> Text {
  var seen = "{text}"
  for c in Unseen.all {
    if not c.is_space { seen = seen.replace(c.text, "") }
  }

  seen
}

// These come from Unicode's tables, and not from the program's own idea of them.
pub fn every_char() -> List<Char> {
  chars_in(unicode.property_ranges("White_Space") else panic("it's a property"))
    + every_undrawn_char()
    + chars_in(unicode.category_ranges("Cc") else panic("it's a category"))
}

pub fn every_undrawn_char() -> List<Char> {
  chars_in(unicode.property_ranges("Default_Ignorable_Code_Point") else panic("it's a property"))
}

fn chars_in(ranges: [Int]) -> List<Char> {
  var chars = List<Char>()
  for range in ranges.chunks(2) {
    for code in range[0]..=range[1] {
      chars.push(Char.of(u32(code)) else panic("it's a character"))
    }
  }

  chars
}

// One of each kind that isn't drawn. Unicode counts some as accents, and the filler as a letter.
pub table Undrawn | text: Str {
  zero_width      | "\u{200b}"
  left_to_right   | "\u{200e}"
  soft_hyphen     | "\u{ad}"
  byte_order      | "\u{feff}"
  emoji_selector  | "\u{fe0f}"
  accent_joiner   | "\u{34f}"
  hangul_filler   | "\u{3164}"
  tag             | "\u{e0041}"
}
