// Collects the lines of a letter as it's filled.
import ./ink
import ./layout { Line }
import ./sheet { Sheet, Stroke, sheet_after, is_spacing, laid_out, lines_of }

// `strokes` is all that has been put on the page, and only proofs have it.
pub type Page { paper: Paper, pub readonly strokes: ProofOnly<List<Stroke>> }
  claim @paper.sheet() == sheet_after(@strokes)

type Paper { lines: List<Line> = [], current: Text = "", has_mark: Bool = false }

spec fn Paper.sheet(self) -> Sheet {
  Sheet { rows: layout.rows(@lines), current: @current, has_mark: @has_mark }
}

pub fn Page.new() -> Page { Page { paper: Paper {}, strokes: proof_only([]) } }

// Adds text that has no line break.
pub fn Page.add(edit self, text: Str) {
  claim @strokes == old @strokes + [:text(text)]

  @paper.current.add(text)
  @strokes = proof_only(@strokes + [:text(text)])
}

// Notes that a mark stood on this line, so that the line is dropped if it comes out blank.
pub fn Page.note_mark(edit self) {
  claim @strokes == old @strokes + [:mark]

  @paper.has_mark = true
  @strokes = proof_only(@strokes + [:mark])
}

pub fn Page.end_line(edit self) {
  claim @strokes == old @strokes + [:line_break]

  @paper.end_line()
  @strokes = proof_only(@strokes + [:line_break])
}

// Adds a value. If it stands first on an indented line, the rest of its lines are indented too.
pub fn Page.insert(edit self, value: Str) {
  claim @strokes == old @strokes + [:value(value)]

  indent = if is_spaces(@paper.current) { copy @paper.current } else { "" }
  lines = value.lines()
  prove lines == lines_of(value)
  @paper.add_lines(lines, indent)
  @strokes = proof_only(@strokes + [:value(value)])
}

pub fn Page.finish(take self) -> List<Text> {
  claim result == laid_out(@strokes)

  var paper = take @paper
  if paper.has_mark or not paper.current.is_empty() { paper.end_line() }
  layout.tidy(paper.lines).map(line => if line is :text(text) { copy text } else { "" })
}

fn Paper.end_line(edit self) {
  claim @sheet() == (old self).sheet().with_break()

  line = replace(edit @current, "")
  @lines.push(if not is_spaces(line) { :text(line) } else if @has_mark { :emptied } else { :blank })
  @has_mark = false
}

fn Paper.add_lines(edit self, lines: [Str], indent: Str) {
  claim @sheet() == (old self).sheet().with_lines(lines, indent)

  for index, line in lines {
    invariant @sheet() == (old self).sheet().with_lines(lines[..index], indent)

    if index > 0 {
      @end_line()
      if not line.is_empty() { @current.add(indent) }
    }

    @current.add(line)
  }
}

const page_break: u8 = 12

// All that can't be seen counts, except that a page break has to stay.
fn is_spaces(text: Str) -> Bool { ink.is_blank(text) and not text.has(page_break) }
