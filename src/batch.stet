// Fills a letter for every recipient, names its file, and writes the report.
import unicode
import ./conditions
import ./fill { Outcome, Problem }
import ./ink
import ./records { Records }
import ./repeats
import ./template { Field, Template }
import ./values { Value }

// `number` is the recipient's position in the records, from 1, and `label` is their name.
pub data Recipient { number: Int, label: Text? }

pub data Letter { recipient: Recipient, text: Text }
pub data Held { recipient: Recipient, problems: List<Problem>, name_fault: NameFault? = none }

// Whether a file's name begins with its recipient's number.
pub type Naming = numbered | label_alone

// Why a label can't name a file by itself. `field` is the label's field, as the user gave it,
// and `other` is the number of a recipient whose letter would have the same name.
pub type NameFault = unusable(field: Text) | shared(field: Text, other: Int)

NameFault is Shown {
  fn text(self) -> Text {
    match self {
      :unusable(field) => "{field} can't name a file"
      :shared(field, other) => "{field} gives the same file name as Recipient {other}"
    }
  }
}

pub data Batch {
  letters: List<Letter>,
  held: List<Held>,
  unknown_conditions: List<Field> = [],
  naming: Naming = :numbered,
}

pub fn prepare(
  template: Template,
  records: Records,
  label_field: Str,
  naming: Naming = :numbered,
) -> Batch {
  // Each recipient is accounted for exactly once.
  claim result.letters.size + result.held.size == records.recipients.size
  claim every number in 1..=records.recipients.size {
    result.letters.count(letter => letter.recipient.number == number)
        + result.held.count(held => held.recipient.number == number)
      == 1
  }

  // What they get depends on their own record and the common one, and on nobody else's.
  claim every letter in result.letters {
    records.recipients.get(letter.recipient.number - 1) is some(record)
      and fill.fill(template, [records.common, record]) == :letter(letter.text)
  }

  claim every held in result.held {
    records.recipients.get(held.recipient.number - 1) is some(record)
      and fill.fill(template, [records.common, record]) == :held(held.problems)
  }

  // No two letters get the same file name.
  claim every later in 0..result.letters.size {
    every earlier in 0..later {
      result.file_name(result.letters[earlier].recipient)
        != result.file_name(result.letters[later].recipient)
    }
  }

  outcomes = records.recipients.map(record => fill.fill(template, [records.common, record]))
  labels = records.recipients.map(record => label_of(record, label_field))
  faults = name_faults(outcomes, labels, label_field, naming)

  var letters = List<Letter>(), held = List<Held>()
  for index, outcome in take outcomes {
    invariant every later in 0..letters.size {
      every earlier in 0..later {
        letters[earlier].recipient.number < letters[later].recipient.number
      }
    }

    recipient = Recipient { number: index + 1, label: labels[index] }
    name_fault = faults[index]
    match take outcome {
      :letter(text) if name_fault is none => letters.push(Letter { recipient, text })
      :letter(_) => held.push(Held { recipient: recipient.as_reported(), problems: [], name_fault })
      :held(problems) =>
        held.push(Held { recipient: recipient.as_reported(), problems, name_fault })
    }
  }

  unknown_conditions = conditions.unknown(template.conditions, records)
  Batch { letters, held, unknown_conditions, naming }
}

// This doesn't look outward, since a value that everyone shares tells nobody apart.
fn label_of(record: Value, field: Str) -> Text? {
  record.follow(field.split('.').map(step => ink.as_seen(step))).printed()
}

// Letters that would share a name are all held back, since nothing says whose it is. Someone who
// gets no letter anyway doesn't stand in another's way.
fn name_faults(
  outcomes: [Outcome],
  labels: [Text?],
  field: Str,
  naming: Naming,
) -> List<NameFault?> {
  if naming is :numbered { return List<NameFault?>.filled(labels.size, none) }

  twins =
    repeats.find_twins(List.filled_by(labels.size, at => wanted_stem(outcomes[at], labels[at])))
  List.filled_by(labels.size, at => name_fault_of(labels[at], twins[at], field))
}

fn wanted_stem(outcome: Outcome, label: Text?) -> Text? {
  if outcome is :letter(_) and can_name_a_file(label) { stem_of(label) } else { none }
}

fn name_fault_of(label: Text?, twin: Size?, field: Str) -> NameFault? {
  if not can_name_a_file(label) { return :unusable(field) }
  :shared(field, try twin + 1)
}

// A file's name keeps combining marks too, but they aren't enough: "❤️" ends with one.
fn can_name_a_file(label: Text?) -> Bool {
  label is some(text) and text.chars.any(c => unicode.is_letter(c) or unicode.is_digit(c))
}

// A file's name isn't made from this, since there a control character parts two words.
fn Recipient.as_reported(self) -> Recipient {
  Recipient { number: @number, label: @label.map(label => as_plain_line(label)) }
}

// Turns whitespace into single spaces, and leaves out the other control characters.
fn as_plain_line(text: Str) -> Text {
  kept = text.char_list().filter(c => c.is_space() or unicode.category(c) is not :control)
  unicode.words(Text.from_chars(kept)).join(" ")
}

fn Batch.size(self) -> Int { @letters.size + @held.size }

// File systems allow some 255 bytes in a name.
const longest_label_bytes = 80

// The number keeps names apart and in order.
pub fn Batch.file_name(self, recipient: Recipient) -> Text {
  // Numbered names differ in their digits, so they stay apart on a disk that ignores case or
  // accents.
  claim if @naming is :numbered and recipient.number > 0 {
    leading_number(result) == recipient.number
  }

  stem = stem_of(recipient.label)
  if @naming is :label_alone { return "{stem}.txt" }

  number = recipient.number.zero_pad(max(3, "{@size()}".size))
  if stem.is_empty() { "{number}.txt" } else { "{number}-{stem}.txt" }
}

// The label's part of a file's name. Only its letters and digits are used, so that a record can't
// choose a path.
fn stem_of(label: Text?) -> Text {
  lowered = unicode.nfc(unicode.lower(label else ""))
  words = unicode.split_where(lowered, c => not is_in_word(c)).filter(word => not word.is_empty())
  words.join("-").first_bytes(longest_label_bytes).trim_suffix("-")
}

spec fn leading_number(name: [u8]) -> Int? {
  parsed_int(name[..name.find_where(byte => not '0' <= byte <= '9') else name.size])
}

// Many scripts write their vowels as combining marks, whose categories begin with M.
fn is_in_word(c: Char) -> Bool {
  unicode.is_letter(c) or unicode.is_digit(c) or unicode.category(c).label.starts_with("M")
}

// The counts, and then the warnings. It's printed, and it begins the report.
pub fn Batch.summary(self) -> Text {
  var summary =
    "{@letters.size.with_noun("letter", "letters")} written, {@held.size.with_commas()} held back."
  for condition in @unknown_conditions {
    summary.add("\nNo record has {condition.name.written()} ({condition.place}).")
  }

  summary
}

pub fn Batch.report(self) -> Text {
  // Everyone who was held back has an entry, with a line for each of their problems.
  claim result == @summary() + "\n" + @held.flat_map(held => entry(held))

  var report = "{@summary()}\n"
  for held in @held {
    report.add("\nRecipient {held.recipient.number}")
    if held.recipient.label is some(label) { report.add(" ({label})") }
    report.add("\n")
    for problem in held.problems { report.add("  {problem}\n") }
    if held.name_fault is some(fault) { report.add("  {fault}\n") }
  }

  report
}

spec fn entry(held: Held) -> [u8] {
  label: [u8] = if held.recipient.label is some(text) { " ({text})" } else { "" }
  "\nRecipient {held.recipient.number}"
    + label
    + "\n"
    + held.problems.flat_map(problem => problem_line(problem))
    + name_line(held.name_fault)
}

spec fn name_line(fault: NameFault?) -> [u8] {
  match fault {
    none => ""
    some(:unusable(field)) => "  {field} can't name a file\n"
    some(:shared(field, other)) => "  {field} gives the same file name as Recipient {other}\n"
  }
}

spec fn problem_line(problem: Problem) -> [u8] {
  :field(name, fault, place) = problem else return "  the letter came out empty\n"
  "  {name} {fault.message} ({place.file}, line {place.line})\n"
}
