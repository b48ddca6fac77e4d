// Decides which blank lines a letter keeps.
import ./sheet { Gap, Row, final_gap, spaced, up_to_last_text }

pub type Line =
  | text(Text)
  | blank    // Somebody typed it as a blank line.
  | emptied  // It had a mark on it, and came out blank.

// Drops the emptied lines. The blank lines on either side of one don't add up, or an optional
// paragraph that was left out would leave a double space. Only the longer run of them stays, and at
// the start or the end of the letter, neither does.
pub fn tidy(lines: [Line]) -> List<Line> {
  // Every line of text is kept, in order.
  claim result.filter(line => line is :text(_)) == lines.filter(line => line is :text(_))

  // No emptied line stays, or turns into a blank one.
  claim every line in result { line is not :emptied }
  claim result.count(line => line is :blank) <= lines.count(line => line is :blank)

  // There's a double space only if one was typed.
  claim if is_single_spaced(lines) { is_single_spaced(result) }

  // Where no line was emptied, the spacing is as it was typed.
  claim if every line in lines { line is not :emptied } { result == lines }

  // The paragraphs keep just the spacing that's described above.
  claim texts(result) == spaced(rows(lines))

  var kept = List<Line>()

  // These describe the gap since the last line of text.
  var run = 0, longest_run = 0, has_emptied = false
  for at, line in lines {
    invariant kept.filter(each => each is :text(_)) == lines[..at].filter(each => each is :text(_))
    invariant texts(kept) == up_to_last_text(rows(lines[..at]))
    invariant final_gap(rows(lines[..at])) == Gap { last_run: run, longest_run, has_emptied }
    invariant 0 <= run <= longest_run
    invariant kept.count(each => each is :blank) + longest_run
      <= lines[..at].count(each => each is :blank)
    invariant kept.is_empty() or kept[kept.size - 1] is :text(_)
    invariant run == 0 or (at > 0 and lines[at - 1] is :blank)
    invariant if is_single_spaced(lines) { is_single_spaced(kept) and longest_run <= 1 }
    invariant if every each in lines { each is not :emptied } {
      not has_emptied
        and run == longest_run
        and kept.size + run == at
        and kept == lines[..kept.size]
        and every gap in kept.size..at { lines[gap] is :blank }
    }

    match line {
      :blank => {
        run += 1
        longest_run = max(longest_run, run)
      }
      :emptied => {
        run = 0
        has_emptied = true
      }
      :text(_) => {
        if not (has_emptied and kept.is_empty()) { kept.grow_by(longest_run, :blank) }
        kept.push(line)
        run = 0
        longest_run = 0
        has_emptied = false
      }
    }
  }

  if not has_emptied { kept.grow_by(longest_run, :blank) }
  kept
}

spec fn is_single_spaced(lines: [Line]) -> Bool {
  every at in 1..lines.size { not (lines[at - 1] is :blank and lines[at] is :blank) }
}

pub spec fn rows(lines: [Line]) -> [Row] {
  lines.map(line => match line {
    :text(text) => Row.text(text)
    :blank => :blank
    :emptied => :emptied
  })
}

pub spec fn texts(lines: [Line]) -> [[u8]] {
  lines.map(line => if line is :text(text) { text.bytes } else { [] })
}
