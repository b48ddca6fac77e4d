// Characters that can't be seen, for other tests to draw from.
import unicode

pub table Unseen | text: Str {
  space          | " "
  tab            | "\t"
  no_break       | "\u{a0}"
  narrow         | "\u{202f}"
  wide           | "\u{3000}"
  zero_width     | "\u{200b}"
  joiner         | "\u{200d}"
  byte_order     | "\u{feff}"
  right_to_left  | "\u{200f}"
  soft_hyphen    | "\u{ad}"
  nul            | "\u{0}"
}

pub data Run { chars: List<Unseen> } where chars.size <= 3

pub fn Run.text(self) -> Text { @chars.map(c => c.text).join("") }

// These come from Unicode's tables, and not from the program's own idea of them.
pub fn every_char() -> List<Char> {
  ranges = (unicode.property_ranges("White_Space") else panic("it's a property"))
    + (unicode.property_ranges("Default_Ignorable_Code_Point") else panic("it's a property"))
    + (unicode.category_ranges("Cc") else panic("it's a category"))

  var chars = List<Char>()
  for range in ranges.chunks(2) {
    for code in range[0]..=range[1] {
      chars.push(Char.of(u32(code)) else panic("it's a character"))
    }
  }

  chars
}
