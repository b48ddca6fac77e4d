// Tells the text that a reader can see from the text that they can't. Whatever is pasted from a web
// page, a phone or a word processor has some of that, and Str.is_blank knows only the spaces.
import unicode
import ./sheet { has_no_ink, is_invisible }

fn has_ink(c: Char) -> Bool {
  claim result == not has_no_ink(Int(c))

  match c {
    '!'..='~' => true
    '\u{0}'..='\u{9f}' => false
    else => not (c.is_space() or unicode.is_default_ignorable(c))
  }
}

pub fn is_blank(text: Str) -> Bool {
  claim result == is_invisible(text)

  prove text.char_list().map(c => Int(u32(c))) == utf8_chars(text)
  prove is_invisible(text) == every c in text.char_list() { has_no_ink(Int(c)) }
  text.chars.all(c => not has_ink(c))
}
