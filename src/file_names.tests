import ./batch { batch_of, batch_of_json_labels, batch_of_labels, names_in }
import ./report
import ./unseen

test "a file's name has only the letters and digits of the label" {
  (label, expected) =
    each(("../../Zoë  O'Neil/", "001-zoë-o-neil.txt"), ("अनिल", "001-अनिल.txt"), ("..", "001.txt"))
  expect names_in(batch_of_labels([label])) == ["{expected}"]
}

test "whatever the label, a file's name is one that can be saved" (label: Text, repeats: u8) {
  name = numbered_name(7, 3, stem_of(label.repeat(repeats)))
  expect name == "007.txt" or (name.starts_with("007-") and name.ends_with(".txt"))
  expect name.size <= "007-.txt".size + 80
  expect name.trim_suffix(".txt").bytes.all(byte => byte is 'a'..='z' | '0'..='9' | '-' | 128..=255)
}

test "a label is spelled one way in a file's name, and doesn't end with a hyphen" {
  expect names_in(batch_of_labels(["Zoe\u{308}"])) == ["001-zo\u{eb}.txt"]

  word = "a".repeat(79)
  expect names_in(batch_of_labels(["{word} b"])) == ["001-{word}.txt"]
}

test "a long label is cut short, and numbers are wide enough to sort" {
  record = `{"due": 1, "who": {"id": "` + "é".repeat(300) + `"}}`
  batch = batch_of("[{List.filled(1000, record).join(",")}]", "who.id")
  expect names_in(batch)[0] == "0001-{"é".repeat(40)}.txt"
}

test "in a file's name, a control character parts the label's words" {
  expect names_in(batch_of_labels(["An\u{0}n \u{1b}Lee"])) == ["001-an-n-lee.txt"]
}

test "without numbers, a name loses just its number and the hyphen" (label: Text, repeats: u8) {
  labels = [label.repeat(repeats) + "7"]
  expect names_in(batch_of_labels(labels, :label_alone)).map(name => "001-{name}")
    == names_in(batch_of_labels(labels))
}

test "a letter or a digit of any script can name a file" {
  (label, expected) = each((`"अनिल"`, "अनिल.txt"), (`"#٣"`, "٣.txt"), ("0", "0.txt"))
  expect names_in(batch_of_json_labels([label], :label_alone)) == ["{expected}"]
}

test "a label with no letter or digit holds the letter back, but only without numbers" {
  label = each(["null", `" "`, `"../"`, `"\u0301"`, `"\u2764\ufe0f"`, `["a"]`, `{"a": 1}`])
  batch = batch_of_json_labels([label], :label_alone)
  expect batch.letters.is_empty()
  expect report.full_text(batch).lines()[3..] == ["  name can't name a file"]
  expect batch_of_json_labels([label]).held.is_empty()
}

test "letters whose names clash are all held back, however their labels are written" {
  long = "a".repeat(80)
  pairs: List<List<Text>> = [
    ["A-1", "A-1"],
    ["A-1", "a/1"],
    ["5", "-5"],
    ["Zo\u{eb}", "Zoe\u{308}"],
    ["{long}1", "{long}2"],
  ]
  for pair in pairs {
    batch = batch_of_labels([pair[0], "other", pair[1]], :label_alone)
    expect names_in(batch) == ["other.txt"]
    expect batch.held.map(held => held.name_fault) == [:clash("name", 3), :clash("name", 1)]
  }
}

// The names that a label gives, with a number and without. It gives no second if it's held back.
fn names_for(label: Str) -> List<Text> {
  names_in(batch_of_labels([label])) + names_in(batch_of_labels([label], :label_alone))
}

table Glyph | text: Str {
  letter    | "e"
  sigma     | "Σ"
  digit     | "7"
  accent    | "\u{301}"
  vowel     | "\u{93f}"
  space     | " "
  control   | "\u{1b}"
  emoji     | "\u{2764}"
  long_word | "abcdefghijklmnopqrstuvwxyzabcdefghijklm"
}

type LabelPart = drawn(Glyph) | undrawn(unseen.Undrawn)

test "labels that differ only in what isn't drawn give the same names" (parts: List<LabelPart>) {
  var label = "", as_drawn = ""
  for part in parts {
    match part {
      :undrawn(c) => label.add(c.text)
      :drawn(glyph) => {
        label.add(glyph.text)
        as_drawn.add(glyph.text)
      }
    }
  }

  expect names_for(label) == names_for(as_drawn)
}

test "every character that isn't drawn counts for nothing in a name" {
  for c in unseen.every_undrawn_char() {
    expect names_for("{c}A{c}e{c}\u{301} {c} 7{c}") == ["001-a\u{e9}-7.txt", "a\u{e9}-7.txt"]
    expect names_for("*{c}") == ["001.txt"]
  }
}

test "an accent that follows no letter or digit counts for nothing" (glyphs: List<Glyph>) {
  var without_strays = "", has_base = false
  for glyph in glyphs {
    if glyph is not :accent | :vowel { has_base = glyph is not :space | :control | :emoji }
    if glyph is not :accent | :vowel or has_base { without_strays.add(glyph.text) }
  }

  expect names_for(glyphs.map(glyph => glyph.text).join("")) == names_for(without_strays)
}

test "the accents on a letter or a digit all stay" {
  expect names_for("\u{301}x\u{301}\u{302} \u{301}\u{302}7\u{301} \u{301}")[1]
    == "x\u{301}\u{302}-7\u{301}.txt"
}

type Pick = a | b | c

test "each name's clash is the one that a search from the start finds" (picks: List<Pick?>) {
  names: List<Text?> = picks.map(pick => pick.map(kind => "{kind.name}"))
  clashes = find_clashes(names)
  expect clashes.size == names.size
  for at, name in names {
    others = List.filled_by(names.size, other => other != at and names[other] == name)
    expect clashes[at] == if name is none { none } else { others.find(true) }
  }
}
