// Fills a letter for every recipient, and names its file.
import unicode
import ./conditions
import ./fill { Outcome, Problem }
import ./ink
import ./records { Records }
import ./repeats
import ./template { Field, Template }
import ./values { Value }

// `number` is the recipient's position in the records, from 1, and `label` is their name as the
// records give it.
pub data Recipient { number: Int, label: Text? }

pub data Letter { recipient: Recipient, text: Text }
pub data Held { recipient: Recipient, problems: List<Problem>, name_fault: NameFault? = none }

// Whether a file's name begins with its recipient's number.
pub type Naming = numbered | label_alone

// Why a label can't name a file by itself. `field` is the label's field, as the user gave it,
// and `other` is the number of a recipient whose letter would have the same name.
pub type NameFault = unusable(field: Text) | shared(field: Text, other: Int)

pub data Batch {
  letters: List<Letter>,
  held: List<Held>,
  unknown_conditions: List<Field> = [],
  naming: Naming = :numbered,
}

pub fn prepare(
  template: Template,
  records: Records,
  label_field: Str,
  naming: Naming = :numbered,
) -> Batch {
  // Each recipient is accounted for exactly once.
  claim result.letters.size + result.held.size == records.recipients.size
  claim every number in 1..=records.recipients.size {
    result.letters.count(letter => letter.recipient.number == number)
        + result.held.count(held => held.recipient.number == number)
      == 1
  }

  // Their text and their problems depend on their own record and the common one, and not on anyone
  // else's or on the naming.
  claim every letter in result.letters {
    records.recipients.get(letter.recipient.number - 1) is some(record)
      and fill.fill(template, [records.common, record]) == :letter(letter.text)
  }

  claim every held in result.held {
    records.recipients.get(held.recipient.number - 1) is some(record)
      and match fill.fill(template, [records.common, record]) {
        :held(problems) => held.problems == problems
        :letter(_) => held.problems.is_empty() and held.name_fault is not none
      }
  }

  // Only without numbers does a label hold anyone back, and then one that can't name a file does.
  claim result.naming == naming
  claim every letter in result.letters {
    records.recipients.get(letter.recipient.number - 1) is some(record)
      and letter.recipient.label == label_of(record, label_field)
      and (naming is :numbered or can_name_a_file(letter.recipient.label))
  }

  claim every held in result.held {
    records.recipients.get(held.recipient.number - 1) is some(record)
      and if naming is :numbered {
        held.name_fault is none
      } else {
        (held.name_fault is some(:unusable(_))) != can_name_a_file(label_of(record, label_field))
      }
  }

  // Someone who's told that they share a name does, with another whose letter is complete too.
  claim every held in result.held {
    if held.name_fault is some(:shared(_, other)) {
      other != held.recipient.number
        and records.recipients.get(held.recipient.number - 1) is some(own)
        and records.recipients.get(other - 1) is some(theirs)
        and fill.fill(template, [records.common, own]) is :letter(_)
        and fill.fill(template, [records.common, theirs]) is :letter(_)
        and stem_of(label_of(own, label_field)) == stem_of(label_of(theirs, label_field))
    }
  }

  // No two letters get the same file name.
  claim every later in 0..result.letters.size {
    every earlier in 0..later {
      result.file_name(result.letters[earlier].recipient)
        != result.file_name(result.letters[later].recipient)
    }
  }

  outcomes = records.recipients.map(record => fill.fill(template, [records.common, record]))
  labels = records.recipients.map(record => label_of(record, label_field))
  faults = name_faults(outcomes, labels, label_field, naming)
  (letters, held) = sort_out(outcomes, labels, faults)

  unknown_conditions = conditions.unknown(template.conditions, records)
  Batch { letters, held, unknown_conditions, naming }
}

// The three lists have an item for each recipient.
fn sort_out(
  take outcomes: List<Outcome>,
  labels: [Text?],
  faults: [NameFault?],
) -> (List<Letter>, List<Held>) {
  proved require labels.size == outcomes.size and faults.size == outcomes.size
  spec given = old outcomes
  claim result.0.size + result.1.size == given.size
  claim every number in 1..=given.size {
    result.0.count(letter => letter.recipient.number == number)
        + result.1.count(held => held.recipient.number == number)
      == 1
  }

  claim every letter in result.0 {
    at = letter.recipient.number - 1
    0 <= at < given.size
      and given[at] == :letter(letter.text)
      and letter.recipient.label == labels[at]
      and faults[at] is none
  }

  claim every held in result.1 {
    at = held.recipient.number - 1
    0 <= at < given.size and held.name_fault == faults[at] and match given[at] {
      :held(problems) => held.problems == problems
      :letter(_) => held.problems.is_empty() and held.name_fault is not none
    }
  }

  claim every later in 0..result.0.size {
    every earlier in 0..later {
      result.0[earlier].recipient.number < result.0[later].recipient.number
    }
  }

  var letters = List<Letter>(), held = List<Held>()
  for index, outcome in take outcomes {
    invariant every letter in letters { letter.recipient.number <= index }
    invariant every kept in held { kept.recipient.number <= index }

    recipient = Recipient { number: index + 1, label: labels[index] }
    name_fault = faults[index]
    match take outcome {
      :letter(text) if name_fault is none => letters.push(Letter { recipient, text })
      :letter(_) => held.push(Held { recipient, problems: [], name_fault })
      :held(problems) => held.push(Held { recipient, problems, name_fault })
    }
  }

  (letters, held)
}

// This doesn't look outward, since a value that everyone shares tells nobody apart.
fn label_of(record: Value, field: Str) -> Text? {
  record.follow(field.split('.').map(step => ink.as_seen(step))).printed()
}

// Letters that would share a name are all held back, since nothing says whose it is. Someone who
// gets no letter anyway doesn't stand in another's way.
fn name_faults(
  outcomes: [Outcome],
  labels: [Text?],
  field: Str,
  naming: Naming,
) -> List<NameFault?> {
  proved require outcomes.size == labels.size
  claim result.size == labels.size
  claim if naming is :numbered {
    every at in 0..labels.size { result[at] is none }
  }

  claim if naming is :label_alone {
    every at in 0..labels.size {
      (result[at] is some(:unusable(_))) != can_name_a_file(labels[at])
    }
  }

  claim every at in 0..labels.size {
    if result[at] is some(:shared(_, other)) {
      1 <= other <= labels.size
        and other != at + 1
        and outcomes[at] is :letter(_)
        and outcomes[other - 1] is :letter(_)
        and stem_of(labels[at]) == stem_of(labels[other - 1])
    }
  }

  claim if naming is :label_alone {
    every later in 0..labels.size {
      every earlier in 0..later {
        if outcomes[earlier] is :letter(_)
            and outcomes[later] is :letter(_)
            and result[earlier] is none
            and result[later] is none {
          stem_of(labels[earlier]) != stem_of(labels[later])
        }
      }
    }
  }

  if naming is :numbered { return List<NameFault?>.filled(labels.size, none) }

  twins =
    repeats.find_twins(List.filled_by(labels.size, at => wanted_stem(outcomes[at], labels[at])))
  List.filled_by(labels.size, at => name_fault_of(labels[at], twins[at], field))
}

fn wanted_stem(outcome: Outcome, label: Text?) -> Text? {
  if outcome is :letter(_) and can_name_a_file(label) { stem_of(label) } else { none }
}

fn name_fault_of(label: Text?, twin: Size?, field: Str) -> NameFault? {
  if not can_name_a_file(label) { return :unusable(field) }
  :shared(field, try twin + 1)
}

fn can_name_a_file(label: Text?) -> Bool { not stem_of(label).is_empty() }

fn Batch.size(self) -> Int { @letters.size + @held.size }

// File systems allow some 255 bytes in a name.
const longest_label_bytes = 80

// The number keeps names apart and in order.
pub fn Batch.file_name(self, recipient: Recipient) -> Text {
  // Numbered names differ in their digits, so they stay apart on a disk that ignores case or
  // accents.
  claim if @naming is :numbered and recipient.number > 0 {
    leading_number(result) == recipient.number
  }

  claim if @naming is :label_alone { result == stem_of(recipient.label) + ".txt" }

  stem = stem_of(recipient.label)
  if @naming is :label_alone { return "{stem}.txt" }

  number = recipient.number.zero_pad(max(3, "{@size()}".size))
  if stem.is_empty() { "{number}.txt" } else { "{number}-{stem}.txt" }
}

// The label's part of a file's name. Only its letters and digits are used, with their accents, so
// that a record can't choose a path.
fn stem_of(label: Text?) -> Text {
  // What isn't drawn is left out first, so that it can't come between a letter and its accent.
  drawn = Text.from_chars((label else "").chars.filter(c => not ink.is_undrawn(c)))
  lowered = unicode.nfc(unicode.lower(drawn))
  words = unicode
    .split_where(lowered, c => not is_in_word(c))
    .map(word => unicode.split_prefix_where(word, c => is_accent(c)).1)
    .filter(word => not word.is_empty())
  words.join("-").first_bytes(longest_label_bytes).trim_suffix("-")
}

spec fn leading_number(name: [u8]) -> Int? {
  parsed_int(name[..name.find_where(byte => not '0' <= byte <= '9') else name.size])
}

fn is_in_word(c: Char) -> Bool { unicode.is_letter(c) or unicode.is_digit(c) or is_accent(c) }

// That's any combining mark, whose categories begin with M. Many scripts write their vowels so.
fn is_accent(c: Char) -> Bool { unicode.category(c).label.starts_with("M") }
