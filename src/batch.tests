import ./template { Source }

fn batch_of(source: Str, label_field: Str = "name") -> Batch {
  parsed = template.parse(Source { file: "t", text: `{{due}}` })
  prepare(parsed, records.parse(source), label_field)
}

fn Batch.file_names(self) -> List<Text> { @letters.map(letter => @file_name(letter.recipient)) }

test "recipients with the same name, or none, get files of their own" {
  batch = batch_of(`{"due": 1, "name": "Office", "recipients": [{"name": "A"}, {"name": "a"}, {}]}`)
  expect batch.file_names() == ["001-a.txt", "002-a.txt", "003.txt"]
}

test "a file's name has only the letters and digits of the label" {
  (label, expected) =
    each(("../../Zoë  O'Neil/", "001-zoë-o-neil.txt"), ("अनिल", "001-अनिल.txt"), ("..", "001.txt"))
  expect batch_of(`[{"due": 1, "name": "` + label + `"}]`).file_names() == ["{expected}"]
}

test "a long label is cut short, and numbers are wide enough to sort" {
  record = `{"due": 1, "who": {"id": "` + "é".repeat(300) + `"}}`
  batch = batch_of("[{List.filled(1000, record).join(",")}]", "who.id")
  expect batch.file_names()[0] == "0001-{"é".repeat(40)}.txt"
}

test "the report names each recipient that was held back, and the field" {
  expect batch_of(`[{"name": "Ann\nLee"}, {"due": 0}, {}]`).report() == """
    1 letter written, 2 held back.

    Recipient 1 (Ann Lee)
      due is missing (t, line 1)

    Recipient 3
      due is missing (t, line 1)

    """
}
