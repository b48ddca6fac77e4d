// Fills a letter for every recipient, and sorts out those that go out from those held back.
import ./conditions
import ./file_names { Answer, NameFault, Naming, Request, is_name_for, stem_of }
import ./fill { Outcome }
import ./ink
import ./problems { Problem }
import ./records { Records }
import ./template { Field, Template }
import ./values { Value }

// `number` is the recipient's position in the records, from 1, and `label` is their name as the
// records give it.
pub data Letter { number: Int, file_name: Text, text: Text }
pub data Held { number: Int, label: Text?, problems: List<Problem>, name_fault: NameFault? }

pub data Batch { letters: List<Letter>, held: List<Held>, unknown_conditions: List<Field> }

pub fn prepare(
  template: Template,
  records: Records,
  label_field: Str,
  naming: Naming = :numbered,
) -> Batch {
  // Each recipient is accounted for exactly once.
  claim result.letters.size + result.held.size == records.recipients.size
  claim every number in 1..=records.recipients.size {
    result.letters.count(letter => letter.number == number)
        + result.held.count(held => held.number == number)
      == 1
  }

  // Their text and their problems depend on their own record and the shared one, and not on anyone
  // else's or on the naming.
  claim every letter in result.letters {
    records.recipients.get(letter.number - 1) is some(record)
      and fill.fill(template, [records.shared, record]) == :letter(letter.text)
  }

  claim every held in result.held {
    records.recipients.get(held.number - 1) is some(record)
      and match fill.fill(template, [records.shared, record]) {
        :held(problems) => held.problems == problems
        :letter(_) => held.problems.is_empty() and held.name_fault is not none
      }
  }

  // A file is named for its own recipient.
  claim every letter in result.letters {
    records.recipients.get(letter.number - 1) is some(record)
      and is_name_for(
        letter.file_name,
        letter.number,
        stem_of(label_of(record, label_field)),
        naming,
      )
  }

  // Only without numbers does a label hold anyone back, and then one that can't name a file does.
  claim every held in result.held {
    records.recipients.get(held.number - 1) is some(record)
      and if naming is :numbered {
        held.name_fault is none
      } else {
        (held.name_fault is some(:unusable(_))) == stem_of(label_of(record, label_field)).is_empty()
      }
  }

  // Someone who's told of a clash has one, with another whose letter is complete too.
  claim every held in result.held {
    if held.name_fault is some(:clash(_, other)) {
      other != held.number
        and records.recipients.get(held.number - 1) is some(own)
        and records.recipients.get(other - 1) is some(theirs)
        and fill.fill(template, [records.shared, own]) is :letter(_)
        and fill.fill(template, [records.shared, theirs]) is :letter(_)
        and stem_of(label_of(own, label_field)) == stem_of(label_of(theirs, label_field))
    }
  }

  // No two letters get the same file name.
  claim every later in 0..result.letters.size {
    every earlier in 0..later {
      result.letters[earlier].file_name != result.letters[later].file_name
    }
  }

  outcomes = records.recipients.map(record => fill.fill(template, [records.shared, record]))
  requests = List.filled_by(outcomes.size, at => Request {
    label: label_of(records.recipients[at], label_field),
    is_complete: outcomes[at] is :letter(_),
  })

  (letters, held) = sort_out(outcomes, requests, file_names.assign(requests, label_field, naming))
  Batch { letters, held, unknown_conditions: conditions.unknown(template.conditions, records) }
}

// This doesn't look outward, since a value that everyone shares tells nobody apart.
fn label_of(record: Value, field: Str) -> Text? {
  record.follow(field.split('.').map(step => ink.as_seen(step))).printed()
}

// The three lists have an item for each recipient.
fn sort_out(
  take outcomes: List<Outcome>,
  requests: [Request],
  answers: [Answer],
) -> (List<Letter>, List<Held>) {
  proved require requests.size == outcomes.size and answers.size == outcomes.size
  spec given = old outcomes
  claim result.0.size + result.1.size == given.size
  claim every number in 1..=given.size {
    result.0.count(letter => letter.number == number)
        + result.1.count(held => held.number == number)
      == 1
  }

  claim every letter in result.0 {
    at = letter.number - 1
    0 <= at < given.size
      and given[at] == :letter(letter.text)
      and answers[at] == :named(letter.file_name)
  }

  claim every held in result.1 {
    at = held.number - 1
    0 <= at < given.size and held.name_fault == answers[at].fault() and match given[at] {
      :held(problems) => held.problems == problems
      :letter(_) => held.problems.is_empty() and answers[at] is not :named(_)
    }
  }

  claim every later in 0..result.0.size {
    every earlier in 0..later { result.0[earlier].number < result.0[later].number }
  }

  var letters = List<Letter>(), held = List<Held>()
  for index, outcome in take outcomes {
    number = index + 1
    label = requests[index].label
    name_fault = answers[index].fault()
    match take outcome {
      :letter(text) if answers[index] is :named(file_name) =>
        letters.push(Letter { number, file_name, text })
      :letter(_) => held.push(Held { number, label, problems: [], name_fault })
      :held(problems) => held.push(Held { number, label, problems, name_fault })
    }
  }

  (letters, held)
}
