import json
import ./batch { batch_of, batch_of_labels }
import ./unseen

test "the report names each recipient that was held back, and the field" {
  expect full_text(batch_of(`[{"name": "Ann\nLee"}, {"due": 0}, {}]`)) == """
    1 letter written, 2 held back.

    Recipient 1 (Ann Lee)
      due is missing (t, line 1)

    Recipient 3
      due is missing (t, line 1)

    """
}

test "in the report, a label has single spaces and loses just its other control characters" {
  for c in unseen.every_char() {
    label = "{c} A{c}n {c} Lee {c}"
    shown = if c.is_space() {
      "A n Lee"
    } else if label.has_controls() {
      "An Lee"
    } else {
      "{c}A{c}n {c} Lee{c}"
    }

    report = full_text(batch_of("[\{\"name\": {json.encode(label)}}]"))
    expect report.lines()[2] == "Recipient 1 ({shown})"
  }
}

test "a label that can't name a file is the entry's last line, with the field as it was given" {
  expect full_text(batch_of("[\{}]", "who . id", :label_alone)).lines()[2..]
    == ["Recipient 1", "  due is missing (t, line 1)", "  who . id can't name a file"]
}

test "the report points each letter in a clash to the first of the others" {
  expect full_text(batch_of_labels(["B/7", "b 7", "b7", "B-7"], :label_alone)) == """
    1 letter written, 3 held back.

    Recipient 1 (B/7)
      name gives the same file name as Recipient 2

    Recipient 2 (b 7)
      name gives the same file name as Recipient 1

    Recipient 4 (B-7)
      name gives the same file name as Recipient 1

    """
}
