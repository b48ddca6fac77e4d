// Collects the lines of a letter as it's filled.
import ./layout { Line }

pub type Page { lines: List<Line> = [], current: Text = "", has_mark: Bool = false }

pub fn Page.new() -> Page { Page {} }

// Adds text that has no line break.
pub fn Page.add(edit self, text: Str) { @current.add(text) }

// Notes that a mark stood on this line, so that the line is dropped if it comes out blank.
pub fn Page.note_mark(edit self) { @has_mark = true }

pub fn Page.end_line(edit self) {
  line = replace(edit @current, "")
  @lines.push(if not is_spaces(line) { :text(line) } else if @has_mark { :emptied } else { :blank })
  @has_mark = false
}

// Adds a value. If it stands first on an indented line, the rest of its lines are indented too.
pub fn Page.insert(edit self, value: Str) {
  indent = if is_spaces(@current) { copy @current } else { "" }
  for index, line in value.lines() {
    if index > 0 {
      @end_line()
      if not line.is_empty() { @add(indent) }
    }

    @add(line)
  }
}

pub fn Page.finish(take self) -> List<Text> {
  if @has_mark or not @current.is_empty() { @end_line() }
  layout.tidy(@lines).map(line => if line is :text(text) { copy text } else { "" })
}

const page_break: u8 = 12

// Spaces of every kind count, since a no-break space looks like any other. A page break has to
// stay.
fn is_spaces(text: Str) -> Bool { text.is_blank() and not text.has(page_break) }
