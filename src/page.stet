// Collects the lines of a letter as it's filled.

pub type Page { lines: List<Text> = [], current: Text = "", has_mark: Bool = false }

pub fn Page.new() -> Page { Page {} }

// Adds text that has no line break.
pub fn Page.add(edit self, text: Str) { @current.add(text) }

// Notes that a mark stood on this line, so that the line is dropped if it comes out blank.
pub fn Page.note_mark(edit self) { @has_mark = true }

pub fn Page.end_line(edit self) {
  line = replace(edit @current, "")
  if not (@has_mark and is_spaces(line)) { @lines.push(line) }
  @has_mark = false
}

// Adds a value. If it stands first on an indented line, the rest of its lines are indented too.
pub fn Page.insert(edit self, value: Str) {
  indent = if is_spaces(@current) { copy @current } else { "" }
  for index, line in value.lines() {
    if index > 0 {
      @end_line()
      if not line.is_empty() { @add(indent) }
    }

    @add(line)
  }
}

pub fn Page.finish(take self) -> List<Text> { @lines }

fn is_spaces(text: Str) -> Bool { text.bytes.all(byte => byte is ' ' | '\t') }
