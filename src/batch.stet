// Fills a letter for every recipient, names its file, and writes the report.
import unicode
import ./conditions
import ./fill { Problem }
import ./ink
import ./records { Records }
import ./template { Field, Template }
import ./values { Value }

// `number` is the recipient's position in the records, from 1, and `label` is their name.
pub data Recipient { number: Int, label: Text? }

pub data Letter { recipient: Recipient, text: Text }
pub data Held { recipient: Recipient, problems: List<Problem> }
pub data Batch { letters: List<Letter>, held: List<Held>, unknown_conditions: List<Field> = [] }

pub fn prepare(template: Template, records: Records, label_field: Str) -> Batch {
  // Each recipient is accounted for exactly once.
  claim result.letters.size + result.held.size == records.recipients.size
  claim every number in 1..=records.recipients.size {
    result.letters.count(letter => letter.recipient.number == number)
        + result.held.count(held => held.recipient.number == number)
      == 1
  }

  // What they get depends on their own record and the common one, and on nobody else's.
  claim every letter in result.letters {
    records.recipients.get(letter.recipient.number - 1) is some(record)
      and fill.fill(template, [records.common, record]) == :letter(letter.text)
  }

  claim every held in result.held {
    records.recipients.get(held.recipient.number - 1) is some(record)
      and fill.fill(template, [records.common, record]) == :held(held.problems)
  }

  // No two letters get the same file name.
  claim every later in 0..result.letters.size {
    every earlier in 0..later {
      result.file_name(result.letters[earlier].recipient)
        != result.file_name(result.letters[later].recipient)
    }
  }

  var letters = List<Letter>(), held = List<Held>()
  for index, record in records.recipients {
    invariant every later in 0..letters.size {
      every earlier in 0..later {
        letters[earlier].recipient.number < letters[later].recipient.number
      }
    }

    recipient = Recipient { number: index + 1, label: label_of(record, label_field) }
    match fill.fill(template, [records.common, record]) {
      :letter(text) => letters.push(Letter { recipient, text })
      :held(problems) => held.push(Held { recipient: recipient.as_reported(), problems })
    }
  }

  Batch { letters, held, unknown_conditions: conditions.unknown(template.conditions, records) }
}

// This doesn't look outward, since a value that everyone shares tells nobody apart.
fn label_of(record: Value, field: Str) -> Text? {
  record.follow(field.split('.').map(step => ink.as_seen(step))).printed()
}

// A file's name isn't made from this, since there a control character parts two words.
fn Recipient.as_reported(self) -> Recipient {
  Recipient { number: @number, label: @label.map(label => as_plain_line(label)) }
}

// Turns whitespace into single spaces, and leaves out the other control characters.
fn as_plain_line(text: Str) -> Text {
  kept = text.char_list().filter(c => c.is_space() or unicode.category(c) is not :control)
  unicode.words(Text.from_chars(kept)).join(" ")
}

fn Batch.size(self) -> Int { @letters.size + @held.size }

// File systems allow some 255 bytes in a name.
const longest_label_bytes = 80

// The number keeps names apart and in order. Only the letters and digits of the label are used, so
// that a record can't choose a path.
pub fn Batch.file_name(self, recipient: Recipient) -> Text {
  // Names differ in their digits, so they stay apart on a disk that ignores case or accents.
  claim if recipient.number > 0 { leading_number(result) == recipient.number }

  number = recipient.number.zero_pad(max(3, "{@size()}".size))
  label = unicode.nfc(unicode.lower(recipient.label else ""))
  words = unicode.split_where(label, c => not is_in_word(c)).filter(word => not word.is_empty())
  if words.is_empty() { return "{number}.txt" }

  "{number}-{words.join("-").first_bytes(longest_label_bytes).trim_suffix("-")}.txt"
}

spec fn leading_number(name: [u8]) -> Int? {
  parsed_int(name[..name.find_where(byte => not '0' <= byte <= '9') else name.size])
}

// Many scripts write their vowels as combining marks, whose categories begin with M.
fn is_in_word(c: Char) -> Bool {
  unicode.is_letter(c) or unicode.is_digit(c) or unicode.category(c).label.starts_with("M")
}

// The counts, and then the warnings. It's printed, and it begins the report.
pub fn Batch.summary(self) -> Text {
  var summary =
    "{@letters.size.with_noun("letter", "letters")} written, {@held.size.with_commas()} held back."
  for condition in @unknown_conditions {
    summary.add("\nNo record has {condition.name.written()} ({condition.place}).")
  }

  summary
}

pub fn Batch.report(self) -> Text {
  // Everyone who was held back has an entry, with a line for each of their problems.
  claim result == @summary() + "\n" + @held.flat_map(held => entry(held))

  var report = "{@summary()}\n"
  for held in @held {
    report.add("\nRecipient {held.recipient.number}")
    if held.recipient.label is some(label) { report.add(" ({label})") }
    report.add("\n")
    for problem in held.problems { report.add("  {problem}\n") }
  }

  report
}

spec fn entry(held: Held) -> [u8] {
  label: [u8] = if held.recipient.label is some(text) { " ({text})" } else { "" }
  "\nRecipient {held.recipient.number}"
    + label
    + "\n"
    + held.problems.flat_map(problem => problem_line(problem))
}

spec fn problem_line(problem: Problem) -> [u8] {
  :field(name, fault, place) = problem else return "  the letter came out empty\n"
  "  {name} {fault.message} ({place.file}, line {place.line})\n"
}
