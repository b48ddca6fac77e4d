// Shows that a line break can't get out of a #join, or out of a value that's inside one.
import unicode
import ./phrase { Style }
import ./sheet { Row, Sheet, Stroke, sheet_after, laid_out, lines_of, trimmed, up_to_last_text }
import ./template { Branches, Node }
import ./values { Value, ValueLines, meaning }
import ./wording { all_strokes, item_parts, items_of, one_line, repeated, strokes, visible_lines }

// Wherever a #join stands, and whatever it prints, it ends no line.
pub proof fn a_join_never_breaks_its_line(
  before: [Stroke],
  join: Node,
  scopes: [Value],
  value_lines: ValueLines,
) {
  require join is :join_items(_, _, _) | :join_lines(_, _, _)
  claim sheet_after(before + strokes(join, scopes, value_lines)).rows == sheet_after(before).rows

  match join {
    :join_items(field, style, branches) => {
      items = items_of(meaning(scopes, field.name))
      items_are_unbroken(branches, items, scopes)
      a_phrase_ends_no_line(before, item_parts(branches, items, scopes), style, branches, scopes)
    }
    :join_lines(_, style, branches) => {
      body = all_strokes(branches.body, scopes, :joined)
      lines_are_unbroken(body)
      a_phrase_ends_no_line(before, visible_lines(body), style, branches, scopes)
    }
    else => {}
  }
}

// Nor does a field that's inside a #join, so it can't begin another item.
pub proof fn a_value_never_parts_items(before: [Stroke], node: Node, scopes: [Value]) {
  require node is :field(_, _, _) | :tally(_, _, _)
  claim sheet_after(before + strokes(node, scopes, :joined)).rows == sheet_after(before).rows

  text: [u8] = match node {
    :field(field, form, style) => wording.field_text(meaning(scopes, field.name), form, style)
    :tally(list, tally, sign) =>
      wording.tally_text(items_of(meaning(scopes, list.name)), tally, sign)
    else => []
  }

  lines_are_unbroken([:value(text)])
  ends_no_line(before, if text.has('\n') { one_line([:value(text)]) } else { text })
}

proof fn a_phrase_ends_no_line(
  before: [Stroke],
  parts: [[u8]],
  style: Style,
  branches: Branches,
  scopes: [Value],
) {
  require are_unbroken(parts)
  claim sheet_after(before + wording.join_strokes(parts, style, branches.otherwise, scopes)).rows
    == sheet_after(before).rows

  phrase.adds_no_line_break(parts, style)
  ends_no_line(before, phrase.phrased(parts, style))
  otherwise = all_strokes(branches.otherwise, scopes, :joined)
  lines_are_unbroken(otherwise)
  ends_no_line(before + [:mark], one_line(otherwise))
}

proof fn ends_no_line(before: [Stroke], text: [u8]) {
  require not text.has('\n')
  claim sheet_after(before + [:value(text)]).rows == sheet_after(before).rows
}

spec fn are_unbroken(lines: [[u8]]) -> Bool {
  every line in lines { not line.has('\n') }
}

spec fn has_unbroken_rows(rows: [Row]) -> Bool {
  every row in rows {
    if row is :text(text) { not text.has('\n') }
  }
}

spec fn is_unbroken(sheet: Sheet) -> Bool {
  has_unbroken_rows(sheet.rows) and not sheet.current.has('\n')
}

proof fn items_are_unbroken(branches: Branches, items: [Value], scopes: [Value]) {
  claim are_unbroken(item_parts(branches, items, scopes))

  if items.last() is some(last) {
    items_are_unbroken(branches, items[..items.size - 1], scopes)
    lines_are_unbroken(all_strokes(branches.body, scopes + [last], :joined))
  }
}

proof fn lines_are_unbroken(page: [Stroke]) {
  require sheet.has_unbroken_text(page)
  claim are_unbroken(visible_lines(page)) and not one_line(page).has('\n')

  sheet_is_unbroken(page)
  spacing_is_unbroken(sheet_after(page).rows)
  prove every line in laid_out(page) { not trimmed(line).has('\n') } by {
    trimming_is_unbroken(line)
  }

  joining_is_unbroken(visible_lines(page))
}

proof fn sheet_is_unbroken(page: [Stroke]) {
  require sheet.has_unbroken_text(page)
  claim is_unbroken(sheet_after(page))

  if page.last() is some(last) {
    earlier = page[..page.size - 1]
    sheet_is_unbroken(earlier)
    if last is :value(value) {
      so_far = sheet_after(earlier)
      adding_is_unbroken(
        so_far,
        lines_of(value),
        if sheet.is_spacing(so_far.current) { so_far.current } else { [] },
      )
    }
  }
}

proof fn adding_is_unbroken(so_far: Sheet, lines: [[u8]], indent: [u8]) {
  require is_unbroken(so_far) and are_unbroken(lines) and not indent.has('\n')
  claim is_unbroken(so_far.with_lines(lines, indent))
}

proof fn spacing_is_unbroken(rows: [Row]) {
  require has_unbroken_rows(rows)
  claim are_unbroken(up_to_last_text(rows))
}

proof fn joining_is_unbroken(lines: [[u8]]) {
  require are_unbroken(lines)
  claim not lines.join(" ").has('\n')
}

proof fn trimming_is_unbroken(line: [u8]) {
  require not line.has('\n')
  claim not trimmed(line).has('\n')

  decoding_is_unbroken(line)
  codes = utf8_chars(line)
  start = codes.find_where(code => not sheet.has_no_ink(code)) else codes.size
  end = (codes[start..].find_last_where(code => not sheet.has_no_ink(code)) else -1) + start + 1
  encoding_is_unbroken(
    sheet.unspaced(codes[..start]) + codes[start..end] + sheet.unspaced(codes[end..])
  )
}

spec fn are_unbroken_chars(codes: [Int]) -> Bool {
  every code in codes { unicode.is_scalar_value(code) and code != '\n' }
}

proof fn decoding_is_unbroken(text: [u8]) {
  require not text.has('\n')
  claim are_unbroken_chars(utf8_chars(text))
}

proof fn encoding_is_unbroken(codes: [Int]) {
  require are_unbroken_chars(codes)
  claim not unicode.utf8_of_chars(codes).has('\n')

  if codes.last() is some(last) {
    earlier = codes[..codes.size - 1]
    encoding_is_unbroken(earlier)

    // The library's encoding ends with the last character's bytes, since both decode the same.
    unicode.utf8_round_trips_chars(earlier)
    unicode.utf8_round_trips_chars(codes)
    utf8_push(unicode.utf8_of_chars(earlier), last)
    utf8_back(unicode.utf8_of_chars(codes), unicode.utf8_of_chars(earlier) + utf8_of(last))
  }
}
