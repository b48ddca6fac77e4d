import json
import ./report
import ./template { Source }
import ./unseen

pub fn batch_of(source: Str, label_field: Str = "name", naming: Naming = :numbered) -> Batch {
  parsed = template.parse(Source { file: "t", text: `{{due}}` })
  prepare(parsed, records.parse(source), label_field, naming)
}

// Makes a record for each label, which is written in JSON. Each has all that its letter needs.
pub fn batch_of_json_labels(labels: [Text], naming: Naming = :numbered) -> Batch {
  recipients = labels.map(label => `{"due": 1, "name": ` + label + "}")
  batch_of("[{recipients.join(",")}]", naming: naming)
}

pub fn batch_of_labels(labels: [Text], naming: Naming = :numbered) -> Batch {
  batch_of_json_labels(labels.map(label => json.encode(label)), naming)
}

fn Batch.file_names(self) -> List<Text> { @letters.map(letter => @file_name(letter.recipient)) }

test "recipients with the same name, or none, get files of their own" {
  batch = batch_of(`{"due": 1, "name": "Office", "recipients": [{"name": "A"}, {"name": "a"}, {}]}`)
  expect batch.file_names() == ["001-a.txt", "002-a.txt", "003.txt"]
}

test "a file's name has only the letters and digits of the label" {
  (label, expected) =
    each(("../../Zoë  O'Neil/", "001-zoë-o-neil.txt"), ("अनिल", "001-अनिल.txt"), ("..", "001.txt"))
  expect batch_of_labels([label]).file_names() == ["{expected}"]
}

test "whatever the label, a file's name is one that can be saved" (label: Text, repeats: u8) {
  batch = Batch { letters: [], held: [] }
  name = batch.file_name(Recipient { number: 7, label: label.repeat(repeats) })
  expect name == "007.txt" or (name.starts_with("007-") and name.ends_with(".txt"))
  expect name.size <= "007-.txt".size + 80
  expect name.trim_suffix(".txt").bytes.all(byte => byte is 'a'..='z' | '0'..='9' | '-' | 128..=255)
}

test "a label is spelled one way in a file's name, and doesn't end with a hyphen" {
  expect batch_of_labels(["Zoe\u{308}"]).file_names() == ["001-zo\u{eb}.txt"]

  word = "a".repeat(79)
  expect batch_of_labels(["{word} b"]).file_names() == ["001-{word}.txt"]
}

test "the label's field is found as a mark's would be" {
  batch = batch_of(`[{"due": 1, "who ": {"id": 7}}]`, "who . id\u{a0}")
  expect batch.file_names() == ["001-7.txt"]
}

test "those held back count toward the width of the numbers" {
  expect batch_of(`[{"due": 1}` + `, {}`.repeat(999) + "]").file_names() == ["0001.txt"]
}

test "a long label is cut short, and numbers are wide enough to sort" {
  record = `{"due": 1, "who": {"id": "` + "é".repeat(300) + `"}}`
  batch = batch_of("[{List.filled(1000, record).join(",")}]", "who.id")
  expect batch.file_names()[0] == "0001-{"é".repeat(40)}.txt"
}

test "in a file's name, a control character parts the label's words" {
  expect batch_of_labels(["An\u{0}n \u{1b}Lee"]).file_names() == ["001-an-n-lee.txt"]
}

test "without numbers, a name loses just its number and the hyphen" (label: Text, repeats: u8) {
  labels = [label.repeat(repeats) + "7"]
  expect batch_of_labels(labels, :label_alone).file_names().map(name => "001-{name}")
    == batch_of_labels(labels).file_names()
}

test "a letter or a digit of any script can name a file" {
  (label, expected) = each((`"अनिल"`, "अनिल.txt"), (`"#٣"`, "٣.txt"), ("0", "0.txt"))
  expect batch_of_json_labels([label], :label_alone).file_names() == ["{expected}"]
}

test "a label with no letter or digit holds the letter back, but only without numbers" {
  label = each(["null", `" "`, `"../"`, `"\u0301"`, `"\u2764\ufe0f"`, `["a"]`, `{"a": 1}`])
  batch = batch_of_json_labels([label], :label_alone)
  expect batch.letters.is_empty()
  expect report.full_text(batch).lines()[3..] == ["  name can't name a file"]
  expect batch_of_json_labels([label]).held.is_empty()
}

test "letters that would share a name are all held back, however their labels are written" {
  long = "a".repeat(80)
  pairs: List<List<Text>> = [
    ["A-1", "A-1"],
    ["A-1", "a/1"],
    ["5", "-5"],
    ["Zo\u{eb}", "Zoe\u{308}"],
    ["{long}1", "{long}2"],
  ]
  for pair in pairs {
    batch = batch_of_labels([pair[0], "other", pair[1]], :label_alone)
    expect batch.file_names() == ["other.txt"]
    expect batch.held.map(held => held.name_fault) == [:shared("name", 3), :shared("name", 1)]
  }
}

// The names that a label gives, with a number and without. It gives no second if it's held back.
fn names_for(label: Str) -> List<Text> {
  batch_of_labels([label]).file_names() + batch_of_labels([label], :label_alone).file_names()
}

table Glyph | text: Str {
  letter    | "e"
  sigma     | "Σ"
  digit     | "7"
  accent    | "\u{301}"
  vowel     | "\u{93f}"
  space     | " "
  control   | "\u{1b}"
  emoji     | "\u{2764}"
  long_word | "abcdefghijklmnopqrstuvwxyzabcdefghijklm"
}

type LabelPart = drawn(Glyph) | undrawn(unseen.Undrawn)

test "labels that differ only in what isn't drawn give the same names" (parts: List<LabelPart>) {
  var label = "", as_drawn = ""
  for part in parts {
    match part {
      :undrawn(c) => label.add(c.text)
      :drawn(glyph) => {
        label.add(glyph.text)
        as_drawn.add(glyph.text)
      }
    }
  }

  expect names_for(label) == names_for(as_drawn)
}

test "every character that isn't drawn counts for nothing in a name" {
  for c in unseen.every_undrawn_char() {
    expect names_for("{c}A{c}e{c}\u{301} {c} 7{c}") == ["001-a\u{e9}-7.txt", "a\u{e9}-7.txt"]
    expect names_for("*{c}") == ["001.txt"]
  }
}

test "an accent that follows no letter or digit counts for nothing" (glyphs: List<Glyph>) {
  var without_strays = "", has_base = false
  for glyph in glyphs {
    if glyph is not :accent | :vowel { has_base = glyph is not :space | :control | :emoji }
    if glyph is not :accent | :vowel or has_base { without_strays.add(glyph.text) }
  }

  expect names_for(glyphs.map(glyph => glyph.text).join("")) == names_for(without_strays)
}

test "the accents on a letter or a digit all stay" {
  expect names_for("\u{301}x\u{301}\u{302} \u{301}\u{302}7\u{301} \u{301}")[1]
    == "x\u{301}\u{302}-7\u{301}.txt"
}

test "someone who's held back anyway takes no name" {
  batch = batch_of(`[{"name": "A"}, {"name": "A", "due": 1}]`, naming: :label_alone)
  expect batch.file_names() == ["a.txt"]
  expect report.full_text(batch).lines()[2..] == ["Recipient 1 (A)", "  due is missing (t, line 1)"]
}
