// Runs the tool for the names of its files, with numbers and without.
import server/scenarios { CommandResult, read_file }
import ../main { run_on, saved_letters, with_tool }

test "--label chooses the field that names the files" with scenarios {
  with_tool(() => {
    json = `[{"name": "Ann", "due": 0}, {"name": "Bob", "due": 5}]`
    expect run_on([`{{name}} owes {{due}}.`], json, ["--label due"]).exit_code == 0
    expect read_file("out/letters/001-0.txt") == "Ann owes 0.\n"
  })
}

const accounts = `[{"name": "Ann", "account": "A-1042"}, {"name": "Bob", "account": 77}, `
  + `{"name": "Cy", "account": "00417"}, {"name": "Di", "account": "../B/7 x"}]`

test "--no-numbers names each file by its account alone" with scenarios {
  with_tool(() => {
    expect run_on([`Dear {{name}}`], accounts, ["--label account", "--no-numbers"])
      == CommandResult { stdout: "4 letters written, 0 held back.\n" }
    expect saved_letters() == [
      ("00417.txt", "Dear Cy\n"),
      ("77.txt", "Dear Bob\n"),
      ("a-1042.txt", "Dear Ann\n"),
      ("b-7-x.txt", "Dear Di\n"),
    ]
    expect read_file("out/report.txt") == "4 letters written, 0 held back.\n"
  })
}

test "without --no-numbers, the account follows the position" with scenarios {
  with_tool(() => {
    expect run_on([`Dear {{name}}`], accounts, ["--label account"])
      == CommandResult { stdout: "4 letters written, 0 held back.\n" }
    expect saved_letters() == [
      ("001-a-1042.txt", "Dear Ann\n"),
      ("002-77.txt", "Dear Bob\n"),
      ("003-00417.txt", "Dear Cy\n"),
      ("004-b-7-x.txt", "Dear Di\n"),
    ]
    expect read_file("out/report.txt") == "4 letters written, 0 held back.\n"
  })
}

test "with --no-numbers, the label is still the name unless --label is given" with scenarios {
  with_tool(() => {
    json = `[{"name": "Ann Lee"}, {"name": "Zoë O'Brien"}]`
    expect run_on([`Dear {{name}}`], json, ["--no-numbers"])
      == CommandResult { stdout: "2 letters written, 0 held back.\n" }
    expect saved_letters()
      == [("ann-lee.txt", "Dear Ann Lee\n"), ("zoë-o-brien.txt", "Dear Zoë O'Brien\n")]
    expect read_file("out/report.txt") == "2 letters written, 0 held back.\n"
  })
}

test "zero names a file, but an account in the shared values or punctuation doesn't"
    with scenarios {
  with_tool(() => {
    json = `{"account": "OFFICE", "recipients": [{"name": "Ann", "account": 0}, {"name": "Bob"}, `
      + `{"name": "Cy", "account": "***"}]}`
    stdout = "1 letter written, 2 held back.\n"
    expect run_on([`Dear {{name}}`], json, ["--no-numbers", "--label account"])
      == CommandResult { exit_code: 1, stdout }
    expect saved_letters() == [("0.txt", "Dear Ann\n")]
    expect read_file("out/report.txt")
      == stdout
        + "\nRecipient 2\n  account can't name a file\n"
        + "\nRecipient 3 (***)\n  account can't name a file\n"
  })
}

test "a label that can't name a file is reported after the other problems" with scenarios {
  with_tool(() => {
    json = `[{"bank": {"ref": "K8"}}, {"bank": {"ref": "K9"}, "fee": 5}, `
      + `{"bank": {"ref": null}, "fee": "five"}]`
    stdout = "1 letter written, 2 held back.\n"
    expect run_on([`Pay {{fee | money $}}.`], json, ["--label bank.ref", "--no-numbers"])
      == CommandResult { exit_code: 1, stdout }
    expect saved_letters() == [("k9.txt", "Pay $5.00.\n")]
    expect read_file("out/report.txt")
      == stdout
        + "\nRecipient 1 (K8)\n  fee is missing (t.txt, line 1)\n"
        + "\nRecipient 3\n  fee isn't a number (t.txt, line 1)\n  bank.ref can't name a file\n"
  })
}

test "characters that aren't drawn don't spoil a file's name, or hide a clash" with scenarios {
  with_tool(() => {
    json = `[{"name": "Ann", "account": "\u26a0\ufe0f A-1042"}, `
      + `{"name": "Bob", "account": "A-1042"}, {"name": "Cy", "account": "77 \u2714\ufe0f"}, `
      + `{"name": "Di", "account": "10\u200b43"}, {"name": "Ed", "account": "M\u00fcl\u00adler"}]`
    stdout = "3 letters written, 2 held back.\n"
    expect run_on([`Dear {{name}}`], json, ["--label account", "--no-numbers"])
      == CommandResult { exit_code: 1, stdout }
    expect saved_letters()
      == [("1043.txt", "Dear Di\n"), ("77.txt", "Dear Cy\n"), ("müller.txt", "Dear Ed\n")]
    expect read_file("out/report.txt")
      == stdout
        + "\nRecipient 1 (\u{26a0}\u{fe0f} A-1042)\n"
        + "  account gives the same file name as Recipient 2\n"
        + "\nRecipient 2 (A-1042)\n  account gives the same file name as Recipient 1\n"
  })
}

test "a control character parts a file's name, though the report leaves it out" with scenarios {
  with_tool(() => {
    json = `[{"id": "B\u001b7", "fee": 1}, {"id": "b 7"}, {"id": "b/7", "fee": 3}, `
      + `{"id": "b7", "fee": 4}]`
    stdout = "1 letter written, 3 held back.\n"
    expect run_on([`{{fee}}`], json, ["--label id", "--no-numbers"])
      == CommandResult { exit_code: 1, stdout }
    expect saved_letters() == [("b7.txt", "4\n")]
    expect read_file("out/report.txt")
      == stdout
        + "\nRecipient 1 (B7)\n  id gives the same file name as Recipient 3\n"
        + "\nRecipient 2 (b 7)\n  fee is missing (t.txt, line 1)\n"
        + "\nRecipient 3 (b/7)\n  id gives the same file name as Recipient 1\n"
  })
}

// How a label is written in the records, shown in the report, and used in a file's name.
table Label | json: Str | shown: Str | stem: Str {
  absent    | "null"    | ""         | ""
  stars     | `"***"`   | " (***)"   | ""
  word      | `"Ann"`   | " (Ann)"   | "ann"
  slashed   | `"B/7"`   | " (B/7)"   | "b-7"
  spaced    | `"b 7"`   | " (b 7)"   | "b-7"
  joined    | `"b7"`    | " (b7)"    | "b7"
  zero      | "0"       | " (0)"     | "0"
}

data Recipient { label: Label, has_due: Bool }
type Recipients = List<Recipient> where it.size <= 12

// The line that ends a recipient's entry if their label can't name a file by itself, or else "".
fn label_line(recipients: [Recipient], at: Int, field: Str) -> Text {
  own = recipients[at]
  if own.label.stem == "" { return "  {field} can't name a file\n" }

  for other, theirs in recipients {
    if other != at and own.has_due and theirs.has_due and theirs.label.stem == own.label.stem {
      return "  {field} gives the same file name as Recipient {other + 1}\n"
    }
  }

  ""
}

// Compares a run's files and report with a model. The options have to make `field` the label's.
fn check_run(recipients: [Recipient], field: Str, options: [Str]) {
  has_numbers = not options.has("--no-numbers")
  var records = List<Text>(), letters = List<(Text, Text)>(), entries = ""
  for at, recipient in recipients {
    due = if recipient.has_due { "{at}" } else { "null" }
    records.push("\{\"{field}\": {recipient.label.json}, \"due\": {due}}")

    var lines = ""
    if not recipient.has_due { lines.add("  due is missing (t.txt, line 1)\n") }
    if not has_numbers { lines.add(label_line(recipients, at, field)) }

    if lines.is_empty() {
      number = if has_numbers { "{(at + 1).zero_pad(3)}-" } else { "" }
      letters.push(((number + recipient.label.stem).trim_suffix("-") + ".txt", "{at}\n"))
    } else {
      entries.add("\nRecipient {at + 1}{recipient.label.shown}\n{lines}")
    }
  }

  expect run_on([`{{due}}`], "[{records.join(",")}]", options).exit_code
    == if entries.is_empty() { 0 } else { 1 }
  expect saved_letters() == letters.sorted()
  expect (try read_file("out/report.txt")).cut('\n').1 == entries
}

test "each recipient gets their own file or an entry, even if several have one name" (
  recipients: Recipients,
) with scenarios {
  with_tool(() => check_run(recipients, "name", []))
}

test "with --no-numbers, each recipient gets their own file or an entry" (recipients: Recipients)
    with scenarios {
  with_tool(() => check_run(recipients, "id", ["--label id", "--no-numbers"]))
}
