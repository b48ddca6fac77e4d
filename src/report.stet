// Writes the report, which says who was held back and why.
import unicode
import ./batch { Batch, Held }
import ./file_names { NameFault }
import ./problems { Problem }

// The counts, and then the warnings. It's printed, and it begins the report.
pub fn summary(batch: Batch) -> Text {
  written = batch.letters.size.with_noun("letter", "letters")
  var lines = "{written} written, {batch.held.size.with_commas()} held back."
  for condition in batch.unknown_conditions {
    lines.add("\nNo record has {condition.name.written()} ({condition.place}).")
  }

  lines
}

pub fn full_text(batch: Batch) -> Text {
  // Everyone who was held back has an entry, with a line for each of their problems.
  claim result == summary(batch) + "\n" + batch.held.flat_map(held => entry(held))

  var report = "{summary(batch)}\n"
  for held in batch.held { report.add(format_entry(held)) }

  report
}

fn format_entry(held: Held) -> Text {
  claim result == entry(held)

  var lines = "\nRecipient {held.number}"
  if held.label is some(label) { lines.add(" ({as_plain_line(label)})") }
  lines.add("\n")
  for problem in held.problems { lines.add("  {problem}\n") }
  if held.name_fault is some(fault) { lines.add(format_name_fault(fault)) }

  lines
}

fn format_name_fault(fault: NameFault) -> Text {
  claim result == name_line(fault)

  match fault {
    :unusable(field) => "  {field} can't name a file\n"
    :clash(field, other) => "  {field} gives the same file name as Recipient {other}\n"
  }
}

// Turns whitespace into single spaces, and leaves out the other control characters.
fn as_plain_line(text: Str) -> Text {
  kept = text.char_list().filter(c => c.is_space() or unicode.category(c) is not :control)
  unicode.words(Text.from_chars(kept)).join(" ")
}

// The rest says what an entry has to be. Only claims use it, and it repeats the code above so that
// one slip can't change both.
spec fn entry(held: Held) -> [u8] {
  label: [u8] = if held.label is some(text) { " ({as_plain_line(text)})" } else { "" }
  "\nRecipient {held.number}"
    + label
    + "\n"
    + held.problems.flat_map(problem => problem_line(problem))
    + name_line(held.name_fault)
}

spec fn name_line(fault: NameFault?) -> [u8] {
  match fault {
    none => ""
    some(:unusable(field)) => "  {field} can't name a file\n"
    some(:clash(field, other)) => "  {field} gives the same file name as Recipient {other}\n"
  }
}

spec fn problem_line(problem: Problem) -> [u8] {
  :field(title, fault, place) = problem else return "  the letter came out empty\n"
  "  {title} {fault.message} ({place.file}, line {place.line})\n"
}
