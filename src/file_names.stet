// Names each letter's file, or says why its recipient's label can't.
import unicode
import ./ink

// Whether a file's name begins with its recipient's number.
pub type Naming = numbered | label_alone

// What naming needs to know of a recipient. A letter is complete if nothing else holds it back.
pub data Request { label: Text?, is_complete: Bool }

// An incomplete letter needs no name, though it's still told if its label is unusable.
pub type Answer = named(Text) | refused(NameFault) | not_needed

// Why a label can't name a file by itself. `field` is the label's field, as the user gave it,
// and `other` is the number of a recipient whose letter would have the same name.
pub type NameFault = unusable(field: Text) | clash(field: Text, other: Int)

pub fn Answer.fault(self) -> NameFault? {
  if self is :refused(fault) { fault } else { none }
}

// There's a request for each recipient, in order, and each gets an answer.
pub fn assign(requests: [Request], field: Str, naming: Naming) -> List<Answer> {
  claim result.size == requests.size
  claim every at in 0..requests.size {
    label = requests[at].label
    match result[at] {
      :named(name) => is_name_for(name, at + 1, stem_of(label), naming)
      :refused(:unusable(_)) => naming is :label_alone and stem_of(label).is_empty()
      :refused(:clash(_, other)) => naming is :label_alone
        and not stem_of(label).is_empty()
        and 1 <= other <= requests.size
        and other != at + 1
        and requests[at].is_complete
        and requests[other - 1].is_complete
        and stem_of(label) == stem_of(requests[other - 1].label)
      :not_needed =>
        not requests[at].is_complete and (naming is :numbered or not stem_of(label).is_empty())
    }
  }

  // No name is given twice.
  claim every later in 0..result.size {
    every earlier in 0..later {
      if result[earlier] is :named(first) and result[later] is :named(second) { first != second }
    }
  }

  match naming {
    :numbered => with_numbers(requests)
    :label_alone => without_numbers(requests, field)
  }
}

// Numbered names differ in their digits, so they stay apart on a disk that ignores case or accents.
pub spec fn is_name_for(name: [u8], number: Int, stem: [u8], naming: Naming) -> Bool {
  match naming {
    :numbered => leading_number(name) == number and name.ends_with(stem + ".txt")
    :label_alone => stem.size > 0 and name == stem + ".txt"
  }
}

spec fn leading_number(name: [u8]) -> Int? {
  parsed_int(name[..name.find_where(byte => not '0' <= byte <= '9') else name.size])
}

// The numbers all have one width, so that the files sort in order.
fn with_numbers(requests: [Request]) -> List<Answer> {
  width = max(3, "{requests.size}".size)
  List.filled_by(requests.size, at => {
    if not requests[at].is_complete { return Answer.not_needed }
    :named(numbered_name(at + 1, width, stem_of(requests[at].label)))
  })
}

fn numbered_name(number: Int, width: Size, stem: Str) -> Text {
  claim if number > 0 { is_name_for(result, number, stem, :numbered) }

  digits = number.zero_pad(width)
  if stem.is_empty() { "{digits}.txt" } else { "{digits}-{stem}.txt" }
}

// Letters whose names clash are all held back, since nothing says whose the name is. Someone who
// gets no letter anyway doesn't stand in another's way.
fn without_numbers(requests: [Request], field: Str) -> List<Answer> {
  stems = requests.map(request => stem_of(request.label))
  wanted: List<Text?> =
    List.filled_by(stems.size, at => if requests[at].is_complete { stems[at] } else { none })
  clashes = find_clashes(wanted)
  List.filled_by(stems.size, at => {
    if stems[at].is_empty() { return Answer.refused(:unusable(field)) }
    if clashes[at] is some(other) { return :refused(:clash(field, other + 1)) }
    if requests[at].is_complete { :named("{stems[at]}.txt") } else { :not_needed }
  })
}

// For each name, returns the position of the first other one that's the same, if there is one.
fn find_clashes(names: [Text?]) -> List<Size?> {
  claim result.size == names.size
  claim every at in 0..names.size { clashes_or_is_unique(result[at], names, at) }

  var clashes = List<Size?>.filled(names.size, none), first_at = Map<Text, Size>()
  for at, wanted in names {
    invariant every done in 0..at { clashes_or_is_unique(clashes[done], names[..at], done) }
    invariant every later in at..names.size { clashes[later] is none }
    invariant every key, first in first_at { first < at and names[first] == key }
    invariant every done in 0..at {
      if names[done] is some(key) {
        first_at.get(key) is some(first) and (first == done or clashes[done] is not none)
      }
    }

    name = wanted else continue
    if first_at.get(name) is some(first) {
      clashes[at] = first
      if clashes[first] is none { clashes[first] = at }
    } else {
      first_at[name] = at
    }
  }

  clashes
}

// A clash is another position with the same name, and without one the name is there just once.
spec fn clashes_or_is_unique(clash: Size?, names: [Text?], at: Int) -> Bool {
  0 <= at < names.size
    and if clash is some(other) {
      other != at and other < names.size and names[at] is not none and names[other] == names[at]
    } else {
      names[at] is none or every other in 0..names.size { other == at or names[other] != names[at] }
    }
}

// File systems allow some 255 bytes in a name.
const longest_label_bytes = 80

// The label's part of a file's name. Only its letters and digits are used, with their accents, so
// that a record can't choose a path.
pub fn stem_of(label: Text?) -> Text {
  // What isn't drawn is left out first, so that it can't come between a letter and its accent.
  drawn = Text.from_chars((label else "").chars.filter(c => not ink.is_undrawn(c)))
  lowered = unicode.nfc(unicode.lower(drawn))
  words = unicode
    .split_where(lowered, c => not is_in_word(c))
    .map(word => unicode.split_prefix_where(word, c => is_accent(c)).1)
    .filter(word => not word.is_empty())
  words.join("-").first_bytes(longest_label_bytes).trim_suffix("-")
}

fn is_in_word(c: Char) -> Bool { unicode.is_letter(c) or unicode.is_digit(c) or is_accent(c) }

// That's any combining mark, whose categories begin with M. Many scripts write their vowels so.
fn is_accent(c: Char) -> Bool { unicode.category(c).label.starts_with("M") }
