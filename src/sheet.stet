// Says what a page looks like after any run of strokes, and which text can be seen on it. So it's
// the spec of page.stet and layout.stet, and of ink.stet too. Only claims use this, and it's kept
// apart from that code so that one slip can't change both.
import unicode

// One thing that's put on a page.
pub spec type Stroke =
  | text(List<u8>)   // The template's own text, with no line break.
  | value(List<u8>)  // A value, a phrase or a piece, which may have several lines.
  | mark             // A mark that prints nothing.
  | line_break

pub spec fn has_unbroken_text(strokes: [Stroke]) -> Bool {
  every stroke in strokes {
    if stroke is :text(text) { not text.has('\n') }
  }
}

pub spec type Row = text(List<u8>) | blank | emptied

// `rows` are the lines that have ended, and the other fields describe the one that hasn't.
pub spec data Sheet { rows: List<Row>, current: List<u8>, has_mark: Bool }

pub spec fn sheet_after(strokes: [Stroke]) -> Sheet {
  last = strokes.last() else return Sheet { rows: [], current: [], has_mark: false }
  sheet = sheet_after(strokes[..strokes.size - 1])
  match last {
    :text(text) => sheet.with_text(text)
    :value(value) =>
      sheet.with_lines(lines_of(value), if is_spacing(sheet.current) { sheet.current } else { [] })
    :mark => Sheet { ..sheet, has_mark: true }
    :line_break => sheet.with_break()
  }
}

pub spec fn Sheet.with_text(self, text: [u8]) -> Sheet {
  Sheet { ..self, current: @current + text }
}

// A line that shows nothing is emptied if a mark stood on it, and is only blank if none did.
pub spec fn Sheet.with_break(self) -> Sheet {
  row: Row = if not is_spacing(@current) {
    :text(@current)
  } else if @has_mark {
    :emptied
  } else {
    :blank
  }

  Sheet { rows: @rows + [row], current: [], has_mark: false }
}

pub spec fn Sheet.with_lines(self, lines: [[u8]], indent: [u8]) -> Sheet {
  last = lines.last() else return self
  if lines.size == 1 { return @with_text(last) }

  @with_lines(lines[..lines.size - 1], indent)
    .with_break()
    .with_text(if last.size == 0 { [] } else { indent + last })
}

const byte_order_mark = "\u{feff}"

// A value's lines as Str.lines gives them, which is how a page splits it. That drops a byte-order
// mark at the start, so a text that's only the mark has no lines.
pub spec fn lines_of(text: [u8]) -> [[u8]] {
  // Few proofs care about the mark, so the prover is told to look in here last.
  opaque
  all = text.line_list()
  if all.size == 0 or not all[0].starts_with(byte_order_mark) { return all }
  if text.size == byte_order_mark.size { return [] }

  [all[0][byte_order_mark.size..]] + all[1..]
}

pub spec fn is_invisible(text: [u8]) -> Bool {
  every code in utf8_chars(text) { has_no_ink(code) }
}

// Whitespace, a control character, or one that Unicode says isn't drawn, such as a direction mark.
pub spec fn has_no_ink(code: Int) -> Bool {
  is_blank_char(code)
    or code < 0x20
    or 0x7f <= code <= 0x9f
    or unicode.is_default_ignorable_spec(code)
}

// The text without the whitespace that comes before all of its ink, or after it.
pub spec fn trimmed(text: [u8]) -> [u8] {
  codes = utf8_chars(text)
  start = codes.find_where(code => not has_no_ink(code)) else codes.size
  end = (codes[start..].find_last_where(code => not has_no_ink(code)) else -1) + start + 1
  unicode.utf8_of_chars(unspaced(codes[..start]) + codes[start..end] + unspaced(codes[end..]))
}

// Leaves out the whitespace. is_blank_char also counts five characters that take no room, and those
// stay, since they may belong to the word beside them. They're the zero-width space, non-joiner and
// joiner (200b to 200d), the word joiner (2060) and the byte-order mark (feff).
pub spec fn unspaced(codes: [Int]) -> [Int] {
  codes.filter(code => not is_blank_char(code) or code is 0x200b..=0x200d | 0x2060 | 0xfeff)
}

const form_feed: u8 = 12

// A form feed is a page break. It can't be seen, but it isn't mere spacing.
pub spec fn is_spacing(text: [u8]) -> Bool { is_invisible(text) and not text.has(form_feed) }

// The lines of the finished page.
pub spec fn laid_out(strokes: [Stroke]) -> [[u8]] {
  sheet = sheet_after(strokes)
  spaced(
    if sheet.has_mark or sheet.current.size > 0 { sheet.with_break().rows } else { sheet.rows }
  )
}

// A gap is the rows between two lines of text, or before the first, or after the last.
pub spec data Gap { last_run: Int, longest_run: Int, has_emptied: Bool }

pub spec fn final_gap(rows: [Row]) -> Gap {
  claim 0 <= result.last_run <= result.longest_run

  if rows.last() is none | some(:text(_)) {
    return Gap { last_run: 0, longest_run: 0, has_emptied: false }
  }

  gap = final_gap(rows[..rows.size - 1])
  if rows[rows.size - 1] is :emptied { return Gap { ..gap, last_run: 0, has_emptied: true } }

  Gap { ..gap, last_run: gap.last_run + 1, longest_run: max(gap.longest_run, gap.last_run + 1) }
}

// A gap keeps its longest run of blank lines. One at an edge keeps none if a line in it was
// emptied.
pub spec fn Gap.lines(self, is_at_edge: Bool) -> [[u8]] {
  range_list(0, if is_at_edge and @has_emptied { 0 } else { @longest_run }).map(_ => "".bytes)
}

pub spec fn spaced(rows: [Row]) -> [[u8]] { up_to_last_text(rows) + final_gap(rows).lines(true) }

pub spec fn up_to_last_text(rows: [Row]) -> [[u8]] {
  last = rows.last() else return []
  earlier = up_to_last_text(rows[..rows.size - 1])
  :text(text) = last else return earlier

  earlier + final_gap(rows[..rows.size - 1]).lines(earlier.size == 0) + [text]
}

// A line that has a mark, and otherwise only spacing, is emptied.
pub proof fn a_line_of_marks_is_emptied(before: [Stroke], line: [Stroke]) {
  require before.last() is none | some(:line_break)
  require any stroke in line { stroke is :mark }
  require every stroke in line {
    stroke is :mark or (stroke is :text(text) and is_utf8(text) and is_spacing(text))
  }

  claim sheet_after(before + line + [:line_break]).rows == sheet_after(before).rows + [:emptied]

  stays_spacing(before, line)
}

proof fn stays_spacing(before: [Stroke], line: [Stroke]) {
  require before.last() is none | some(:line_break)
  require every stroke in line {
    stroke is :mark or (stroke is :text(text) and is_utf8(text) and is_spacing(text))
  }

  spec sheet = sheet_after(before + line)
  claim sheet.rows == sheet_after(before).rows
    and is_utf8(sheet.current)
    and is_spacing(sheet.current)
  claim sheet.has_mark == any stroke in line { stroke is :mark }

  if line.last() is some(last) {
    earlier = line[..line.size - 1]
    stays_spacing(before, earlier)
    prove (before + line)[..before.size + earlier.size] == before + earlier
    if last is :text(text) { utf8_chars_join(sheet_after(before + earlier).current, text) }
  }
}

// Whatever comes before and after a mark, its line is either emptied or has something to show.
pub proof fn a_marked_line_is_never_blank(before: [Stroke], after: [Stroke]) {
  require before.last() is some(:mark)
  claim sheet_after(before + after).has_no_blank_at(sheet_after(before).rows.size)

  if after.last() is some(last) {
    earlier = after[..after.size - 1]
    a_marked_line_is_never_blank(before, earlier)
    if last is :value(value) {
      sheet = sheet_after(before + earlier)
      lines_add_no_blank(
        sheet,
        lines_of(value),
        if is_spacing(sheet.current) { sheet.current } else { [] },
        sheet_after(before).rows.size,
      )
    }
  }
}

// The row at `at` is emptied or shows something, or else it's still being written and has a mark.
pub spec fn Sheet.has_no_blank_at(self, at: Int) -> Bool {
  match @rows.get(at) {
    some(:text(text)) => not is_spacing(text)
    some(:emptied) => true
    some(:blank) => false
    none => at == @rows.size and @has_mark
  }
}

proof fn lines_add_no_blank(sheet: Sheet, lines: [[u8]], indent: [u8], at: Int) {
  require sheet.has_no_blank_at(at)
  claim sheet.with_lines(lines, indent).has_no_blank_at(at)
}
