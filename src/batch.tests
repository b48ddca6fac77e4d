import json
import ./report
import ./template { Source }

pub fn batch_of(source: Str, label_field: Str = "name", naming: Naming = :numbered) -> Batch {
  parsed = template.parse(Source { file: "t", text: `{{due}}` })
  prepare(parsed, records.parse(source), label_field, naming)
}

// Makes a record for each label, which is written in JSON. Each has all that its letter needs.
pub fn batch_of_json_labels(labels: [Text], naming: Naming = :numbered) -> Batch {
  recipients = labels.map(label => `{"due": 1, "name": ` + label + "}")
  batch_of("[{recipients.join(",")}]", naming: naming)
}

pub fn batch_of_labels(labels: [Text], naming: Naming = :numbered) -> Batch {
  batch_of_json_labels(labels.map(label => json.encode(label)), naming)
}

pub fn names_in(batch: Batch) -> List<Text> { batch.letters.map(letter => letter.file_name) }

test "recipients with the same name, or none, get files of their own" {
  batch = batch_of(`{"due": 1, "name": "Office", "recipients": [{"name": "A"}, {"name": "a"}, {}]}`)
  expect names_in(batch) == ["001-a.txt", "002-a.txt", "003.txt"]
}

test "the label's field is found as a mark's would be" {
  batch = batch_of(`[{"due": 1, "who ": {"id": 7}}]`, "who . id\u{a0}")
  expect names_in(batch) == ["001-7.txt"]
}

test "those held back count toward the width of the numbers" {
  expect names_in(batch_of(`[{"due": 1}` + `, {}`.repeat(999) + "]")) == ["0001.txt"]
}

test "someone who's held back anyway takes no name" {
  batch = batch_of(`[{"name": "A"}, {"name": "A", "due": 1}]`, naming: :label_alone)
  expect names_in(batch) == ["a.txt"]
  expect report.full_text(batch).lines()[2..] == ["Recipient 1 (A)", "  due is missing (t, line 1)"]
}
