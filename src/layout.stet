// Decides which blank lines a letter keeps.

pub type Line =
  | text(Text)
  | blank    // Somebody typed it as a blank line.
  | emptied  // It had a mark on it, and came out blank.

// Drops the emptied lines. The blank lines on either side of one don't add up, or an optional
// paragraph that was left out would leave a double space. Only the longer run of them stays, and at
// the start or the end of the letter, neither does.
pub fn tidy(lines: [Line]) -> List<Line> {
  var kept = List<Line>()

  // These describe the gap since the last line of text.
  var run = 0, longest_run = 0, has_emptied = false
  for line in lines {
    match line {
      :blank => {
        run += 1
        longest_run = max(longest_run, run)
      }
      :emptied => {
        run = 0
        has_emptied = true
      }
      :text(_) => {
        if not (has_emptied and kept.is_empty()) { kept.grow_by(longest_run, :blank) }
        kept.push(line)
        run = 0
        longest_run = 0
        has_emptied = false
      }
    }
  }

  if not has_emptied { kept.grow_by(longest_run, :blank) }
  kept
}
