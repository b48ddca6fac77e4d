// Tells the text that a reader can see from the text that they can't. Whatever is pasted from a web
// page, a phone or a word processor has some of that, and Str.is_blank knows only the spaces.
import unicode
import ./sheet { has_no_ink, is_invisible, trimmed, unspaced }

pub fn has_ink(c: Char) -> Bool {
  claim result == not has_no_ink(Int(c))

  match c {
    '!'..='~' => true
    '\u{0}'..='\u{9f}' => false
    else => not (c.is_space() or unicode.is_default_ignorable(c))
  }
}

// Whether it isn't drawn at all, like a zero-width space, a soft hyphen or a variation selector.
// Spaces and control characters have no ink either, but they aren't among these.
pub fn is_undrawn(c: Char) -> Bool { unicode.is_default_ignorable(c) }

pub fn is_blank(text: Str) -> Bool {
  claim result == is_invisible(text)

  prove text.char_list().map(c => Int(u32(c))) == utf8_chars(text)
  text.chars.all(c => not has_ink(c))
}

// Removes the whitespace that comes before all of the ink, or after it. The other characters there
// take no room, and stay because a joiner or a direction mark may belong to the word beside it.
pub fn trim(text: Str) -> Text {
  claim result == trimmed(text)

  chars = text.char_list()
  start = chars.find_where(c => has_ink(c)) else chars.size
  end = (chars[start..].find_last_where(c => has_ink(c)) else -1) + start + 1
  kept = without_spaces(chars[..start]) + chars[start..end] + without_spaces(chars[end..])
  shortened = Text.from_chars(kept)

  // These are the same steps on code points, which is how the claim puts them.
  prove codes(chars) == utf8_chars(text)
  prove start == (codes(chars).find_where(code => not has_no_ink(code)) else chars.size)
  prove codes(chars[start..]) == codes(chars)[start..]
  prove end
    == (codes(chars)[start..].find_last_where(code => not has_no_ink(code)) else -1) + start + 1
  prove codes(kept)
    == unspaced(codes(chars)[..start]) + codes(chars)[start..end] + unspaced(codes(chars)[end..])
  proof unicode.utf8_round_trips_text(shortened)
  shortened
}

fn without_spaces(chars: [Char]) -> List<Char> {
  claim codes(result) == unspaced(codes(chars))

  chars.filter(c => not c.is_space())
}

spec fn codes(chars: [Char]) -> [Int] { chars.map(c => Int(u32(c))) }

// Spells text one way, so that names which look the same are equal. It has just the ink, with one
// plain space between its words, and its accents in their usual form.
pub fn as_seen(text: Str) -> Text {
  var seen = ""
  for c in text.chars {
    if has_ink(c) or c.is_space() { seen.push_char(c) }
  }

  unicode.nfc(unicode.words(seen).join(" "))
}
