// Joins the items of a list into a phrase.
import ./ink
import ./sheet { has_no_ink, is_invisible }

pub table Style | written: Str {
  every_one     | "and"
  any_one       | "or"
  commas        | "commas"
}

// Gives "a", "a and b" or "a, b, and c".
pub fn join(items: [Text], style: Style) -> Text {
  // A blank item would leave a stray comma, so no caller may pass one.
  proved require every item in items { not is_invisible(item) }
  claim result == phrased(items, style)

  // With "Paris, France" among the items, commas wouldn't show where each one ends.
  has_inner_comma = items.any(item => has_parting_comma(item))
  var phrase = ""
  for index, item in items {
    invariant phrase.bytes
      == if index == items.size and index > 1 {
        separated(items[..index - 1], pause(items, style))
          + last_pause(items, style)
          + items[index - 1].bytes
      } else {
        separated(items[..index], pause(items, style))
      }

    if index > 0 {
      phrase.add(separator(index, items.size, style, has_inner_comma))
    }

    phrase.add(item)
  }

  phrase
}

fn has_parting_comma(item: Str) -> Bool {
  claim result == reads_as_two(item)

  chars = item.char_list()
  for at in 1..chars.size {
    if chars[at - 1] == ',' and not ink.has_ink(chars[at]) { return true }
  }

  false
}

// Returns what comes before the item at `index`, which isn't the first.
fn separator(index: Size, count: Size, style: Style, has_inner_comma: Bool) -> Text {
  if style is :commas { return ", " }
  if count == 2 { return " {style.written} " }

  pause = if has_inner_comma { "; " } else { ", " }
  if index == count - 1 { "{pause}{style.written} " } else { pause }
}

pub spec fn phrased(items: [[u8]], style: Style) -> [u8] {
  if items.size <= 1 { return separated(items, []) }

  separated(items[..items.size - 1], pause(items, style))
    + last_pause(items, style)
    + items[items.size - 1]
}

spec fn separated(items: [[u8]], between: [u8]) -> [u8] {
  last = items.last() else return []
  if items.size == 1 { last } else { separated(items[..items.size - 1], between) + between + last }
}

spec fn pause(items: [[u8]], style: Style) -> [u8] {
  if style is not :commas and items.any(item => reads_as_two(item)) {
    "; ".bytes
  } else {
    ", ".bytes
  }
}

// A comma parts what's around it unless there's ink straight after it, as there is in 1,200.
spec fn reads_as_two(item: [u8]) -> Bool {
  codes = utf8_chars(item)
  any at in 1..codes.size { codes[at - 1] == ',' and has_no_ink(codes[at]) }
}

spec fn last_pause(items: [[u8]], style: Style) -> [u8] {
  before = if items.size == 2 { " ".bytes } else { pause(items, style) }
  match style {
    :every_one => before + "and ".bytes
    :any_one => before + "or ".bytes
    :commas => ", ".bytes
  }
}

pub proof fn adds_no_line_break(items: [[u8]], style: Style) {
  require every item in items { not item.has('\n') }
  claim not phrased(items, style).has('\n')

  if items.size > 1 {
    separating_adds_no_line_break(items[..items.size - 1], pause(items, style))
  }
}

proof fn separating_adds_no_line_break(items: [[u8]], between: [u8]) {
  require not between.has('\n') and every item in items { not item.has('\n') }
  claim not separated(items, between).has('\n')
}
