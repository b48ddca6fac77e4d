// Runs the tool for what its report says of those who are held back.
import server/scenarios { CommandResult, read_file }
import ../main { run_on, saved_letters, with_tool }

test "each bad value gets a line in the report" with scenarios {
  with_tool(() => {
    lines = [
      `{{invoices | total amount}}`,
      `{{invoices | count}}`,
      `{{due | date}}`,
      `{{fee | money}}`,
    ]
    json = `[{"name": "Ann", "amount": 9, `
      + `"invoices": [{"amount": 1}, {"number": 7}, {"amount": "1,200"}, null], `
      + `"due": "2027-02-29", "fee": -1e15}, `
      + `{"name": "Bob", "invoices": 3, "due": ["2027-01-04", "2027-1-4"], "fee": []}]`
    expect run_on(lines, json)
      == CommandResult { exit_code: 1, stdout: "0 letters written, 2 held back.\n" }
    expect read_file("out/letters/001-ann.txt") is none
    expect read_file("out/letters/002-bob.txt") is none
    expect read_file("out/report.txt") == """
      0 letters written, 2 held back.

      Recipient 1 (Ann)
        amount in item 2 of invoices is missing (t.txt, line 1)
        amount in item 3 of invoices isn't a number (t.txt, line 1)
        item 4 of invoices is missing (t.txt, line 1)
        item 4 of invoices is missing (t.txt, line 2)
        due isn't a date (t.txt, line 3)
        fee is too large (t.txt, line 4)

      Recipient 2 (Bob)
        invoices isn't a list (t.txt, line 1)
        invoices isn't a list (t.txt, line 2)
        item 2 of due isn't a date (t.txt, line 3)
        fee has nothing to list (t.txt, line 4)

      """
  })
}

test "the report names a value from the record that it's in" with scenarios {
  with_tool(() => {
    lines = [
      `{{#each invoices}}`,
      `{{amount | money}} of {{invoices | total amount}}`,
      `Due {{due | date}}`,
      `{{/each}}`,
    ]
    json = `[{"name": "Ann", "due": "2027-02-01", `
      + `"invoices": [{"amount": 1}, {"amount": "1,200"}, {"amount": 3}]}, `
      + `{"name": "Bob", "due": "soon", `
      + `"invoices": [{"amount": 1}, {"amount": 2, "due": "later"}, {"amount": 3}]}, `
      + `{"name": "Cy", "invoices": [{"amount": 1, "due": "2027-02-01"}, {"amount": 2}]}]`
    expect run_on(lines, json)
      == CommandResult { exit_code: 1, stdout: "0 letters written, 3 held back.\n" }
    expect saved_letters().is_empty()
    expect read_file("out/report.txt") == """
      0 letters written, 3 held back.

      Recipient 1 (Ann)
        amount in item 2 of invoices isn't a number (t.txt, line 2)

      Recipient 2 (Bob)
        due isn't a date (t.txt, line 3)
        due in item 2 of invoices isn't a date (t.txt, line 3)

      Recipient 3 (Cy)
        due in item 2 of invoices is missing (t.txt, line 3)

      """
  })
}

test "a label's control characters don't reach the report" with scenarios {
  with_tool(() => {
    lines = [`To {{city}}{{#if zip}} {{zip}}{{/if}}`]
    stdout = "0 letters written, 1 held back.\nNo record has zip (t.txt, line 1).\n"
    expect run_on(lines, `[{"name": "An\u0000n \u001bLee"}]`)
      == CommandResult { exit_code: 1, stdout }
    expect read_file("out/report.txt")
      == "{stdout}\nRecipient 1 (Ann Lee)\n  city is missing (t.txt, line 1)\n"
  })
}
