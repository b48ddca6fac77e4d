// Joins the items of a list into a phrase.

pub table Style | written: Str {
  every_one     | "and"
  any_one       | "or"
  commas        | "commas"
}

// Gives "a", "a and b" or "a, b, and c".
pub fn join(items: [Text], style: Style) -> Text {
  // With "Paris, France" among the items, commas wouldn't show where each one ends.
  has_inner_comma = items.any(item => item.contains(", "))
  var phrase = ""
  for index, item in items {
    if index > 0 {
      phrase.add(separator(index, items.size, style, has_inner_comma))
    }

    phrase.add(item)
  }

  phrase
}

// Returns what comes before the item at `index`, which isn't the first.
fn separator(index: Size, count: Size, style: Style, has_inner_comma: Bool) -> Text {
  if style is :commas { return ", " }
  if count == 2 { return " {style.written} " }

  pause = if has_inner_comma { "; " } else { ", " }
  if index == count - 1 { "{pause}{style.written} " } else { pause }
}
