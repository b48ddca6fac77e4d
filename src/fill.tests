import ./records
import ./template { Source }

// Returns the letter, or else "held: " and its problems. In `text`, ¶ stands for a line break, as
// it does in the result.
fn filled(text: Str, record: Str) -> Text {
  parsed = template.parse(Source { file: "t", text: text.replace("¶", "\n") })
  match fill(parsed, records.parse("[{record}]").recipients) {
    :letter(letter) => letter.replace("\n", "¶")
    :held(problems) => "held: " + problems.map(problem => "{problem}").join("; ")
  }
}

test "fields are filled" {
  expect filled(`Dear {{ name }},¶¶{{home.city}}`, `{"name": "Zoë", "home": {"city": "York"}}`)
    == "Dear Zoë,¶¶York¶"
  expect filled(`{{First Name}}`, `{"First Name": "Ann"}`) == "Ann¶"
}

test "zero and false are printed" {
  expect filled(`{{a}} {{b}} {{c}}`, `{"a": 0, "b": 0.00, "c": false}`) == "0 0.00 no¶"
}

test "a letter is held back with every missing field named once" {
  expect filled(`{{a}} {{a}} {{b}}¶{{c.d}}`, `{"b": 1, "c": {"e": 1}}`)
    == "held: a is missing (t, line 1); c.d is missing (t, line 2)"
  expect filled(`{{a}}`, `{"a": {"b": 1}}`)
    == "held: a has several values where one is needed (t, line 1)"
}

test "marks in a value are only text" {
  expect filled(`{{a}}`, `{"a": "{{b}}", "b": 1}`) == `{{b}}¶`
}

test "doubled braces are written by doubling them again" {
  expect filled(`{{{{a}}}} { {{a}}}`, `{"a": 1}`) == `{{a}} { 1}¶`
}

test "a value's lines keep its indentation" {
  expect filled(`  {{a}}!¶x {{a}}`, `{"a": "1\r\n\n2"}`) == "  1¶¶  2!¶x 1¶¶2¶"
}

test "a letter has the template's line endings, and no byte-order mark" {
  expect filled("\u{feff}a\r\n" + `{{a}}`, `{"a": "1\n2"}`) == "a\r¶1\r¶2\r¶"
}
