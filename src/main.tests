// These tests run the real main on a simulated machine.
import server/scenarios {
  CommandResult, check_all_or_nothing, check_concurrent, main_host, read_file, run_command,
  write_file,
}

// Runs the scene on a machine that has the tool, and no files.
fn with_tool(scene: fn()) { scenarios.run(main, autostart: false, scene) }

// Writes a template that has these lines as t.txt, and the records as r.json.
fn write_inputs(lines: [Str], json: Str) {
  write_file("t.txt", lines.join("\n") + "\n")
  write_file("r.json", json)
}

fn run_on(lines: [Str], json: Str, options: [Str] = []) -> CommandResult {
  write_inputs(lines, json)
  run_command((["t.txt r.json out"] + options).join(" "))
}

// Every file in out/letters, with its text, in the order of their names.
fn saved_letters() -> List<(Text, Text)> {
  paths = main_host().edit_disk(disk => disk.files.keys()).map(path => path.utf8_lossy())
  var saved = List<(Text, Text)>()
  for path in paths.sorted() {
    name = path.cut_text("out/letters/").1 else continue
    saved.push((name, read_file(path) else panic("it was just listed")))
  }

  saved
}

const owes = `{{name}} owes {{due}}.`
const all_complete = `[{"name": "Ann", "due": 0}, {"name": "Bob", "due": 5}]`
const one_incomplete = `[{"name": "Ann"}, {"name": "Bob", "due": 7}]`

test "each recipient gets a letter" with scenarios {
  with_tool(() => {
    expect run_on([owes], all_complete)
      == CommandResult { stdout: "2 letters written, 0 held back.\n" }
    expect read_file("out/letters/001-ann.txt") == "Ann owes 0.\n"
    expect read_file("out/letters/002-bob.txt") == "Bob owes 5.\n"
    expect read_file("out/report.txt") == "2 letters written, 0 held back.\n"
  })
}

test "a letter that's held back has no file, and the others are written" with scenarios {
  with_tool(() => {
    expect run_on([owes], one_incomplete)
      == CommandResult { exit_code: 1, stdout: "1 letter written, 1 held back.\n" }
    expect read_file("out/letters/001-ann.txt") is none
    expect read_file("out/letters/002-bob.txt") == "Bob owes 7.\n"
    expect read_file("out/report.txt")
      == "1 letter written, 1 held back.\n\nRecipient 1 (Ann)\n  due is missing (t.txt, line 1)\n"
  })
}

const example_template: [u8] = embed "../example/reminder.txt"
const example_pieces: [u8] = embed "../example/pieces.txt"
const example_records: [u8] = embed "../example/members.json"

test "the example" with scenarios {
  with_tool(() => {
    write_file("reminder.txt", example_template)
    write_file("pieces.txt", example_pieces)
    write_file("members.json", example_records)
    expect run_command("reminder.txt members.json out --pieces pieces.txt").exit_code == 1
    expect read_file("out/letters/002-bob-ray.txt") == """
      January 6, 2027

      Bob Ray
      3 Mill Lane
      Akron

      Dear Bob Ray,

      Our records show that you still have no books.

      Your balance is $0.

      Yours sincerely,
      Mara Quill, Head Librarian

      """
    expect read_file("out/report.txt") == """
      2 letters written, 1 held back.
      No record has is_child (reminder.txt, line 21).

      Recipient 3 (Cy Park)
        address.city is missing (pieces.txt, line 4)
        title in item 2 of loans is missing (reminder.txt, line 9)
        title in item 2 of loans is missing (reminder.txt, line 12)

      """
  })
}

const payment_template: [u8] = embed "../example/payment.txt"
const payment_records: [u8] = embed "../example/customers.json"

test "the example of a payment reminder" with scenarios {
  with_tool(() => {
    write_file("payment.txt", payment_template)
    write_file("customers.json", payment_records)
    expect run_command("payment.txt customers.json out").exit_code == 1
    expect read_file("out/letters/001-ann-lee.txt") == """
      January 7, 2027

      Dear Ann Lee,

      You have 2 invoices open:
        - $1,234.50, due December 9, 2026
        - $734.70, due January 4, 2027

      Please pay $1,969.20.

      """
    expect read_file("out/letters/002-bob-ray.txt")
      == "January 7, 2027\n\nDear Bob Ray,\n\nYou have nothing to pay.\n"
    expect read_file("out/report.txt") == """
      2 letters written, 1 held back.

      Recipient 3 (Cy Park)
        amount in item 1 of invoices isn't a number (payment.txt, line 5)

      """
  })
}

test "--label chooses the field that names the files" with scenarios {
  with_tool(() => {
    expect run_on([owes], all_complete, ["--label due"]).exit_code == 0
    expect read_file("out/letters/001-0.txt") == "Ann owes 0.\n"
  })
}

test "--pieces reads pieces from other files, which the report names" with scenarios {
  with_tool(() => {
    write_file("p1", `This text is ignored. {{#piece hello}}Hi {{name}}.{{/piece}}`)
    write_file("p2", "\n" + `{{#piece debt}}Pay {{due}}.{{/piece}}`)
    expect run_on([`{{> hello}} {{> debt}}`], one_incomplete, ["--pieces p1 --pieces p2"]).exit_code
      == 1
    expect read_file("out/letters/002-bob.txt") == "Hi Bob. Pay 7.\n"
    expect (try read_file("out/report.txt")).ends_with("due is missing (p2, line 2)\n")
  })
}

test "the marks outside a --pieces file's definitions must be well formed" with scenarios {
  with_tool(() => {
    write_file("p", `note }} here` + "\n" + `{{#piece p}}x{{/piece}}`)
    expect run_on([owes], all_complete, ["--pieces p"])
      == CommandResult { exit_code: 2, stderr: `letters: p, line 1: }} has no {{ before it` + "\n" }
  })
}

test "a misspelled condition is named, and the letter is still written" with scenarios {
  with_tool(() => {
    lines = [`Dear {{name}},`, `{{#if overdeu}}`, "Please pay.", `{{/if}}`, "Goodbye."]
    stdout = "1 letter written, 0 held back.\nNo record has overdeu (t.txt, line 2).\n"
    expect run_on(lines, `[{"name": "Ann", "overdue": true}]`) == CommandResult { stdout }
    expect read_file("out/letters/001-ann.txt") == "Dear Ann,\nGoodbye.\n"
    expect read_file("out/report.txt") == stdout
  })
}

test "a condition that any record has, or that's in an unused piece, isn't named" with scenarios {
  with_tool(() => {
    lines = [
      `Dear {{name}},`,
      `{{#if closed}}We are closed.{{/if}}`,
      `{{#if note}}{{note}}{{/if}}`,
      `{{#if address.unit}}Unit {{address.unit}}{{/if}}`,
      `{{#each loans}}`,
      `{{#if .}}- {{title}}{{/if}}{{#if late}} (late){{/if}}`,
      `{{/each}}`,
      `{{#piece spare}}{{#if nowhere}}x{{/if}}{{/piece}}`,
    ]
    json = `{"closed": false, "recipients": [`
      + `{"name": "Ann", "note": null, "loans": [{"title": "Emma"}]}, `
      + `{"name": "Bob", "address": {"unit": ""}, "loans": [{"late": true}]}]}`
    stdout = "1 letter written, 1 held back.\n"
    expect run_on(lines, json) == CommandResult { exit_code: 1, stdout }
    expect read_file("out/letters/001-ann.txt") == "Dear Ann,\n- Emma\n"
    expect read_file("out/report.txt")
      == "{stdout}\nRecipient 2 (Bob)\n  title in item 1 of loans is missing (t.txt, line 6)\n"
  })
}

test "unknown conditions are named once each, in the order that they're read" with scenarios {
  with_tool(() => {
    lines = [
      `Dear {{name}},`,
      `{{> place}}`,
      `{{#if vip}}{{#if vip and unit}}Welcome.{{/if}}{{/if}}`,
      `{{#with spuse}}Bring {{name}}.{{else}}Come alone.{{/with}}`,
      `{{#unless piad}}Please pay.{{/unless}}`,
      `{{#if piad}}Thank you.{{/if}}`,
      `{{#piece place}}`,
      `{{#if address.unit}}Unit {{address.unit}}{{/if}}`,
      `{{address.city}}`,
      `{{/piece}}`,
    ]
    json = `[{"name": "Ann", "vip": false, "paid": true, "unit": 4, `
      + `"address": {"city": "Dayton"}, "spouse": {"name": "Bob"}}]`
    stdout = """
      1 letter written, 0 held back.
      No record has address.unit (t.txt, line 8).
      No record has vip and unit (t.txt, line 3).
      No record has spuse (t.txt, line 4).
      No record has piad (t.txt, line 5).

      """
    expect run_on(lines, json) == CommandResult { stdout }
    expect read_file("out/letters/001-ann.txt") == "Dear Ann,\nDayton\nCome alone.\nPlease pay.\n"
    expect read_file("out/report.txt") == stdout
  })
}

test "elseif is a mistake in the template" with scenarios {
  with_tool(() => {
    lines = [`Dear {{name}},`, `{{#if a}}`, "First.", `{{elseif b}}`, "Second.", `{{/if}}`]
    stderr = `letters: t.txt, line 4: {{else}} has to stand alone` + "\n"
    expect run_on(lines, `[{"name": "Ann", "a": false, "b": true}]`)
      == CommandResult { exit_code: 2, stderr }
    expect read_file("out/report.txt") is none
  })
}

test "a misspelled else is a mistake in the template" with scenarios {
  with_tool(() => {
    json = `[{"name": "Ann", "paid": false}]`
    lines = [`Dear {{name}},`, `{{#if paid}}`, "Thank you.", `{{Else}}`, "Please pay.", `{{/if}}`]
    stderr = `letters: t.txt, line 4: "Else" has to be written {{else}}` + "\n"
    expect run_on(lines, json) == CommandResult { exit_code: 2, stderr }

    on_one_line = [`Dear {{name}},`, `{{#if paid}}Thank you.{{^}}Please pay.{{/if}}`]
    expect run_on(on_one_line, json) == CommandResult {
      exit_code: 2,
      stderr: `letters: t.txt, line 2: "^" has to be written {{else}}` + "\n",
    }

    expect read_file("out/report.txt") is none
  })
}

test "a pasted mark is filled, though something that isn't drawn parts its braces" with scenarios {
  with_tool(() => {
    lines = [
      `Dear {~{name}~},`.replace("~", "\u{200b}"),
      `{~{#if late}~}You are late.{~{/if}~}`.replace("~", "\u{200e}"),
      `{{~{{a}}~}} { {b~c`.replace("~", "\u{200b}"),
    ]
    json = `[{"name": "Ann Lee \u2764\ufe0f", "late": false}, {"late": false}]`
    stdout = "1 letter written, 1 held back.\n"
    expect run_on(lines, json) == CommandResult { exit_code: 1, stdout }
    expect saved_letters()
      == [("001-ann-lee.txt", "Dear Ann Lee \u{2764}\u{fe0f},\n" + `{{a}} { {b` + "\u{200b}c\n")]
    expect read_file("out/report.txt")
      == "{stdout}\nRecipient 2\n  name is missing (t.txt, line 1)\n"
  })
}

test "a label's control characters don't reach the report" with scenarios {
  with_tool(() => {
    lines = [`To {{city}}{{#if zip}} {{zip}}{{/if}}`]
    stdout = "0 letters written, 1 held back.\nNo record has zip (t.txt, line 1).\n"
    expect run_on(lines, `[{"name": "An\u0000n \u001bLee"}]`)
      == CommandResult { exit_code: 1, stdout }
    expect read_file("out/report.txt")
      == "{stdout}\nRecipient 1 (Ann Lee)\n  city is missing (t.txt, line 1)\n"
  })
}

test "a reminder has money, a count, a total and dates" with scenarios {
  with_tool(() => {
    lines = [
      `{{today | date}}`,
      `Dear {{name}},`,
      `You have {{invoices | count}} {{#if invoices | count | is 1}}invoice{{else}}invoices{{/if}}`
        + `, for {{invoices | total amount | money $}}:`,
      `{{#each invoices}}`,
      `- {{amount | money $}}, due {{due | date}}`,
      `{{/each}}`,
      `{{#if invoices | total amount | above 0}}`,
      "Please pay.",
      `{{/if}}`,
    ]
    json = `{"today": "2027-01-07", "recipients": [{"name": "Ann", "invoices": [`
      + `{"amount": 1234.5, "due": "2026-12-09"}, {"amount": "734.7", "due": "2027-01-04"}]}, `
      + `{"name": "Bob", "invoices": [{"amount": -10, "due": "2028-02-29"}]}, `
      + `{"name": "Cy", "invoices": []}]}`
    expect run_on(lines, json) == CommandResult { stdout: "3 letters written, 0 held back.\n" }
    expect read_file("out/letters/001-ann.txt") == """
      January 7, 2027
      Dear Ann,
      You have 2 invoices, for $1,969.20:
      - $1,234.50, due December 9, 2026
      - $734.70, due January 4, 2027
      Please pay.

      """
    expect read_file("out/letters/002-bob.txt") == """
      January 7, 2027
      Dear Bob,
      You have 1 invoice, for -$10.00:
      - -$10.00, due February 29, 2028

      """
    expect read_file("out/letters/003-cy.txt")
      == "January 7, 2027\nDear Cy,\nYou have 0 invoices, for $0.00:\n"
  })
}

test "lists of amounts and dates become phrases" with scenarios {
  with_tool(() => {
    lines = [`{{xs | money | commas}}`, `{{fees | money £ | or}}`, `{{days | date}}`, `{{raw}}`]
    json = `[{"name": "Ann", `
      + `"xs": [1.005, -2.675, -0.004, 999.995, 1.5e3, 5.5e-17, "007.5", 999999999999999.99], `
      + `"fees": [1200, 5, -0.5], "days": ["2000-02-29", "2027-03-01", "2027-12-31"], `
      + `"raw": 1234.5}]`
    expect run_on(lines, json) == CommandResult { stdout: "1 letter written, 0 held back.\n" }
    expect read_file("out/letters/001-ann.txt") == """
      1.01, -2.68, 0.00, 1,000.00, 1,500.00, 0.00, 7.50, 999,999,999,999,999.99
      £1,200.00, £5.00, or -£0.50
      February 29, 2000; March 1, 2027; and December 31, 2027
      1234.5

      """
  })
}

test "a total is exact, and agrees with its printed amounts" with scenarios {
  with_tool(() => {
    lines = [
      `{{#join items}}{{price.net | money}}{{/join}} make {{items | total price.net}}.`,
      `{{#if xs | total | is 0.3}}{{xs | total}} is exact.{{/if}}`,
      `{{big | total}}`,
    ]
    json = `[{"name": "Ann", "items": [~, ~, ~], `.replace("~", `{"price": {"net": 0.335}}`)
      + `"xs": [0.1, 0.2], "big": [999999999999999, 999999999999999]}]`
    expect run_on(lines, json) == CommandResult { stdout: "1 letter written, 0 held back.\n" }
    expect read_file("out/letters/001-ann.txt")
      == "0.34, 0.34, and 0.34 make 1.02.\n0.30 is exact.\n1,999,999,999,999,998.00\n"
  })
}

test "comparisons choose each recipient's wording" with scenarios {
  with_tool(() => {
    lines = [
      `{{name}}`,
      `{{#if b | above 0}}above{{/if}}`,
      `{{#if b | is 0}}zero{{/if}}`,
      `{{#if b | below -9.99}}below{{/if}}`,
      `{{#if b | is 2.5}}two and a half{{/if}}`,
      `{{#unless b | money | above 0}}settled{{/unless}}`,
    ]
    json = `[{"name": "Ann", "b": 0}, {"name": "Bob", "b": 0.004}, {"name": "Cy", "b": 2.50}, `
      + `{"name": "Di", "b": "-10"}]`
    expect run_on(lines, json) == CommandResult { stdout: "4 letters written, 0 held back.\n" }
    expect read_file("out/letters/001-ann.txt") == "Ann\nzero\nsettled\n"
    expect read_file("out/letters/002-bob.txt") == "Bob\nabove\nsettled\n"
    expect read_file("out/letters/003-cy.txt") == "Cy\nabove\ntwo and a half\n"
    expect read_file("out/letters/004-di.txt") == "Di\nbelow\nsettled\n"
  })
}

test "each bad value gets a line in the report" with scenarios {
  with_tool(() => {
    lines = [
      `{{invoices | total amount}}`,
      `{{invoices | count}}`,
      `{{due | date}}`,
      `{{fee | money}}`,
    ]
    json = `[{"name": "Ann", "amount": 9, `
      + `"invoices": [{"amount": 1}, {"number": 7}, {"amount": "1,200"}, null], `
      + `"due": "2027-02-29", "fee": -1e15}, `
      + `{"name": "Bob", "invoices": 3, "due": ["2027-01-04", "2027-1-4"], "fee": []}]`
    expect run_on(lines, json)
      == CommandResult { exit_code: 1, stdout: "0 letters written, 2 held back.\n" }
    expect read_file("out/letters/001-ann.txt") is none
    expect read_file("out/letters/002-bob.txt") is none
    expect read_file("out/report.txt") == """
      0 letters written, 2 held back.

      Recipient 1 (Ann)
        amount in item 2 of invoices is missing (t.txt, line 1)
        amount in item 3 of invoices isn't a number (t.txt, line 1)
        item 4 of invoices is missing (t.txt, line 1)
        item 4 of invoices is missing (t.txt, line 2)
        due isn't a date (t.txt, line 3)
        fee is too large (t.txt, line 4)

      Recipient 2 (Bob)
        invoices isn't a list (t.txt, line 1)
        invoices isn't a list (t.txt, line 2)
        item 2 of due isn't a date (t.txt, line 3)
        fee has nothing to list (t.txt, line 4)

      """
  })
}

test "the report names a value from the record that it's in" with scenarios {
  with_tool(() => {
    lines = [
      `{{#each invoices}}`,
      `{{amount | money}} of {{invoices | total amount}}`,
      `Due {{due | date}}`,
      `{{/each}}`,
    ]
    json = `[{"name": "Ann", "due": "2027-02-01", `
      + `"invoices": [{"amount": 1}, {"amount": "1,200"}, {"amount": 3}]}, `
      + `{"name": "Bob", "due": "soon", `
      + `"invoices": [{"amount": 1}, {"amount": 2, "due": "later"}, {"amount": 3}]}, `
      + `{"name": "Cy", "invoices": [{"amount": 1, "due": "2027-02-01"}, {"amount": 2}]}]`
    expect run_on(lines, json)
      == CommandResult { exit_code: 1, stdout: "0 letters written, 3 held back.\n" }
    expect saved_letters().is_empty()
    expect read_file("out/report.txt") == """
      0 letters written, 3 held back.

      Recipient 1 (Ann)
        amount in item 2 of invoices isn't a number (t.txt, line 2)

      Recipient 2 (Bob)
        due isn't a date (t.txt, line 3)
        due in item 2 of invoices isn't a date (t.txt, line 3)

      Recipient 3 (Cy)
        due in item 2 of invoices is missing (t.txt, line 3)

      """
  })
}

test "a missing balance doesn't tell anyone that they owe nothing" with scenarios {
  with_tool(() => {
    lines = [
      `{{#if balance | above 0}}`,
      `{{#if lmit | below 100}}Pay now.{{else}}Pay soon.{{/if}}`,
      `{{else}}`,
      `You owe {{word}}.`,
      `{{/if}}`,
    ]
    json = `[{"name": "Ann", "balance": 0, "word": "nothing"}, {"name": "Bob", "balance": null}, `
      + `{"name": "Cy", "balance": true}, {"name": "Di", "balance": 5, "limit": 50}]`
    stdout = "1 letter written, 3 held back.\nNo record has lmit (t.txt, line 2).\n"
    expect run_on(lines, json) == CommandResult { exit_code: 1, stdout }
    expect read_file("out/letters/001-ann.txt") == "You owe nothing.\n"
    expect read_file("out/report.txt")
      == stdout
        + "\nRecipient 2 (Bob)\n  balance is missing (t.txt, line 1)\n"
        + "\nRecipient 3 (Cy)\n  balance isn't a number (t.txt, line 1)\n"
        + "\nRecipient 4 (Di)\n  lmit is missing (t.txt, line 2)\n"
  })
}

test "a database's stand-in for no date doesn't go out" with scenarios {
  with_tool(() => {
    json = `[{"name": "Ann", "due": "0001-01-01"}, {"name": "Bob", "due": "0999-12-31"}, `
      + `{"name": "Cy", "due": "1000-01-01"}]`
    stdout = "1 letter written, 2 held back.\n"
    expect run_on([`Due {{due | date}}.`], json) == CommandResult { exit_code: 1, stdout }
    expect saved_letters() == [("003-cy.txt", "Due January 1, 1000.\n")]
    expect read_file("out/report.txt")
      == stdout
        + "\nRecipient 1 (Ann)\n  due isn't a date (t.txt, line 1)\n"
        + "\nRecipient 2 (Bob)\n  due isn't a date (t.txt, line 1)\n"
  })
}

const accounts = `[{"name": "Ann", "account": "A-1042"}, {"name": "Bob", "account": 77}, `
  + `{"name": "Cy", "account": "00417"}, {"name": "Di", "account": "../B/7 x"}]`

test "--no-numbers names each file by its account alone" with scenarios {
  with_tool(() => {
    expect run_on([`Dear {{name}}`], accounts, ["--label account", "--no-numbers"])
      == CommandResult { stdout: "4 letters written, 0 held back.\n" }
    expect saved_letters() == [
      ("00417.txt", "Dear Cy\n"),
      ("77.txt", "Dear Bob\n"),
      ("a-1042.txt", "Dear Ann\n"),
      ("b-7-x.txt", "Dear Di\n"),
    ]
    expect read_file("out/report.txt") == "4 letters written, 0 held back.\n"
  })
}

test "without --no-numbers, the account follows the position" with scenarios {
  with_tool(() => {
    expect run_on([`Dear {{name}}`], accounts, ["--label account"])
      == CommandResult { stdout: "4 letters written, 0 held back.\n" }
    expect saved_letters() == [
      ("001-a-1042.txt", "Dear Ann\n"),
      ("002-77.txt", "Dear Bob\n"),
      ("003-00417.txt", "Dear Cy\n"),
      ("004-b-7-x.txt", "Dear Di\n"),
    ]
    expect read_file("out/report.txt") == "4 letters written, 0 held back.\n"
  })
}

test "with --no-numbers, the label is still the name unless --label is given" with scenarios {
  with_tool(() => {
    json = `[{"name": "Ann Lee"}, {"name": "Zoë O'Brien"}]`
    expect run_on([`Dear {{name}}`], json, ["--no-numbers"])
      == CommandResult { stdout: "2 letters written, 0 held back.\n" }
    expect saved_letters()
      == [("ann-lee.txt", "Dear Ann Lee\n"), ("zoë-o-brien.txt", "Dear Zoë O'Brien\n")]
    expect read_file("out/report.txt") == "2 letters written, 0 held back.\n"
  })
}

test "zero names a file, but a shared account or punctuation doesn't" with scenarios {
  with_tool(() => {
    json = `{"account": "OFFICE", "recipients": [{"name": "Ann", "account": 0}, {"name": "Bob"}, `
      + `{"name": "Cy", "account": "***"}]}`
    stdout = "1 letter written, 2 held back.\n"
    expect run_on([`Dear {{name}}`], json, ["--no-numbers", "--label account"])
      == CommandResult { exit_code: 1, stdout }
    expect saved_letters() == [("0.txt", "Dear Ann\n")]
    expect read_file("out/report.txt")
      == stdout
        + "\nRecipient 2\n  account can't name a file\n"
        + "\nRecipient 3 (***)\n  account can't name a file\n"
  })
}

test "a label that can't name a file is reported after the other problems" with scenarios {
  with_tool(() => {
    json = `[{"bank": {"ref": "K8"}}, {"bank": {"ref": "K9"}, "fee": 5}, `
      + `{"bank": {"ref": null}, "fee": "five"}]`
    stdout = "1 letter written, 2 held back.\n"
    expect run_on([`Pay {{fee | money $}}.`], json, ["--label bank.ref", "--no-numbers"])
      == CommandResult { exit_code: 1, stdout }
    expect saved_letters() == [("k9.txt", "Pay $5.00.\n")]
    expect read_file("out/report.txt")
      == stdout
        + "\nRecipient 1 (K8)\n  fee is missing (t.txt, line 1)\n"
        + "\nRecipient 3\n  fee isn't a number (t.txt, line 1)\n  bank.ref can't name a file\n"
  })
}

test "characters that aren't drawn don't spoil a file's name, or hide a clash" with scenarios {
  with_tool(() => {
    json = `[{"name": "Ann", "account": "\u26a0\ufe0f A-1042"}, `
      + `{"name": "Bob", "account": "A-1042"}, {"name": "Cy", "account": "77 \u2714\ufe0f"}, `
      + `{"name": "Di", "account": "10\u200b43"}, {"name": "Ed", "account": "M\u00fcl\u00adler"}]`
    stdout = "3 letters written, 2 held back.\n"
    expect run_on([`Dear {{name}}`], json, ["--label account", "--no-numbers"])
      == CommandResult { exit_code: 1, stdout }
    expect saved_letters()
      == [("1043.txt", "Dear Di\n"), ("77.txt", "Dear Cy\n"), ("müller.txt", "Dear Ed\n")]
    expect read_file("out/report.txt")
      == stdout
        + "\nRecipient 1 (\u{26a0}\u{fe0f} A-1042)\n"
        + "  account gives the same file name as Recipient 2\n"
        + "\nRecipient 2 (A-1042)\n  account gives the same file name as Recipient 1\n"
  })
}

// How a label is written in the records, shown in the report, and used in a file's name.
table Label | json: Str | shown: Str | stem: Str {
  absent    | "null"    | ""         | ""
  stars     | `"***"`   | " (***)"   | ""
  word      | `"Ann"`   | " (Ann)"   | "ann"
  slashed   | `"B/7"`   | " (B/7)"   | "b-7"
  spaced    | `"b 7"`   | " (b 7)"   | "b-7"
  joined    | `"b7"`    | " (b7)"    | "b7"
  zero      | "0"       | " (0)"     | "0"
}

data Recipient { label: Label, has_due: Bool }
type Recipients = List<Recipient> where it.size <= 12

// The line that ends a recipient's entry if their label can't name a file by itself, or else "".
fn label_line(recipients: [Recipient], at: Int, field: Str) -> Text {
  own = recipients[at]
  if own.label.stem == "" { return "  {field} can't name a file\n" }

  for other, theirs in recipients {
    if other != at and own.has_due and theirs.has_due and theirs.label.stem == own.label.stem {
      return "  {field} gives the same file name as Recipient {other + 1}\n"
    }
  }

  ""
}

// Compares a run's files and report with a model. The options have to make `field` the label's.
fn check_run(recipients: [Recipient], field: Str, options: [Str]) {
  has_numbers = not options.has("--no-numbers")
  var records = List<Text>(), letters = List<(Text, Text)>(), entries = ""
  for at, recipient in recipients {
    due = if recipient.has_due { "{at}" } else { "null" }
    records.push("\{\"{field}\": {recipient.label.json}, \"due\": {due}}")

    var lines = ""
    if not recipient.has_due { lines.add("  due is missing (t.txt, line 1)\n") }
    if not has_numbers { lines.add(label_line(recipients, at, field)) }

    if lines.is_empty() {
      number = if has_numbers { "{(at + 1).zero_pad(3)}-" } else { "" }
      letters.push(((number + recipient.label.stem).trim_suffix("-") + ".txt", "{at}\n"))
    } else {
      entries.add("\nRecipient {at + 1}{recipient.label.shown}\n{lines}")
    }
  }

  expect run_on([`{{due}}`], "[{records.join(",")}]", options).exit_code
    == if entries.is_empty() { 0 } else { 1 }
  expect saved_letters() == letters.sorted()
  expect (try read_file("out/report.txt")).cut('\n').1 == entries
}

test "each recipient gets their own file or an entry, even if several have one name" (
  recipients: Recipients,
) with scenarios {
  with_tool(() => check_run(recipients, "name", []))
}

test "with --no-numbers, each recipient gets their own file or an entry" (recipients: Recipients)
    with scenarios {
  with_tool(() => check_run(recipients, "id", ["--label id", "--no-numbers"]))
}

test "a condition that has steps needs a comparison" with scenarios {
  with_tool(() => {
    lines = [`Dear {{name}},`, `{{#if invoices | count}}Please pay.{{/if}}`]
    stderr = "letters: t.txt, line 2: a condition's steps may be count or total, then money, "
      + "and must end with one comparison\n"
    expect run_on(lines, `[{"name": "Ann", "invoices": []}]`)
      == CommandResult { exit_code: 2, stderr }
    expect read_file("out/report.txt") is none
  })
}

test "steps in the wrong order are a mistake in the template" with scenarios {
  with_tool(() => {
    lines = [`Dear {{name}},`, `{{fees | money $}}`, `{{fees | money $ | total}}`]
    stderr = "letters: t.txt, line 3: a field may have count or total, then money, then a style; "
      + "or date, then a style\n"
    expect run_on(lines, `[{"name": "Ann", "fees": [1]}]`) == CommandResult { exit_code: 2, stderr }
    expect read_file("out/report.txt") is none
  })
}

test "a slip after money is a mistake in the template" with scenarios {
  with_tool(() => {
    json = `[{"name": "Ann", "fee": 5, "fees": [1, 2]}]`
    expect run_on([`Dear {{name}},`, `Please pay {{fee | money 2}}.`], json) == CommandResult {
      exit_code: 2,
      stderr: "letters: t.txt, line 2: \"2\" isn't a currency sign\n",
    }

    expect run_on([`Pay {{fees | money $ or}}.`], json) == CommandResult {
      exit_code: 2,
      stderr: "letters: t.txt, line 1: \"$ or\" isn't a currency sign\n",
    }

    expect read_file("out/report.txt") is none
  })
}

test "a sign may have letters and spaces, and a field's name may begin with else" with scenarios {
  with_tool(() => {
    lines = [
      `{{fee | money US $}}, {{fee | money kr.}}, {{fee | money EUR}}`,
      `{{fees | money US $ | or}}`,
      `{{elsewhere}}, {{otherwise}}`,
    ]
    json = `[{"name": "Ann", "fee": 5, "fees": [1, 2], "elsewhere": "Leeds", "otherwise": "York"}]`
    stdout = "1 letter written, 0 held back.\n"
    expect run_on(lines, json) == CommandResult { stdout }
    expect saved_letters()
      == [("001-ann.txt", "US $5.00, kr.5.00, EUR5.00\nUS $1.00 or US $2.00\nLeeds, York\n")]
    expect read_file("out/report.txt") == stdout
  })
}

test "input that can't be used is refused, and nothing is written" with scenarios {
  with_tool(() => {
    write_inputs([owes], all_complete)
    write_file("broken", `{{name`)
    write_file("latin", [0xe9])
    write_file("twice", `[{"due": 1, "due ": 2}]`)
    for (arguments, message) in [
      ("x r.json out", "x: no such file or folder"),
      ("latin r.json out", "latin: it isn't UTF-8 text"),
      ("broken r.json out", `broken, line 1: {{ has no }} on its line`),
      ("t.txt t.txt out", "t.txt: must be JSON, but has a syntax error at byte 1"),
      ("t.txt twice out", `twice: "[0].due ": looks the same as another key of its record`),
    ] {
      expect run_command(arguments)
        == CommandResult { exit_code: 2, stderr: "letters: {message}\n" }
      expect read_file("out/report.txt") is none
    }
  })
}

test "a folder that has files in it is left alone" with scenarios {
  with_tool(() => {
    expect run_on([owes], all_complete).exit_code == 0
    expect run_on([owes], one_incomplete) == CommandResult {
      exit_code: 3,
      stderr: "letters: can't save out: it's already there, so name a new or empty folder\n",
    }

    expect read_file("out/letters/002-bob.txt") == "Bob owes 5.\n"
  })
}

test "whatever fails, the folder has the whole run or nothing" with scenarios {
  with_tool(() => {
    write_inputs([owes], all_complete)
    check_all_or_nothing("t.txt r.json out")
  })
}

test "two runs at once never mix their letters" with scenarios {
  with_tool(() => {
    write_inputs([owes], all_complete)
    write_file("other.json", one_incomplete)
    check_concurrent("t.txt r.json out", "t.txt other.json out", busy: ["another run"])
  })
}
