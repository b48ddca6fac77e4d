// Runs the tool on money, counts, totals, dates and comparisons.
import server/scenarios { CommandResult, read_file }
import ../main { run_on, saved_letters, with_tool }

test "a reminder has money, a count, a total and dates" with scenarios {
  with_tool(() => {
    lines = [
      `{{today | date}}`,
      `Dear {{name}},`,
      `You have {{invoices | count}} {{#if invoices | count | is 1}}invoice{{else}}invoices{{/if}}`
        + `, for {{invoices | total amount | money $}}:`,
      `{{#each invoices}}`,
      `- {{amount | money $}}, due {{due | date}}`,
      `{{/each}}`,
      `{{#if invoices | total amount | above 0}}`,
      "Please pay.",
      `{{/if}}`,
    ]
    json = `{"today": "2027-01-07", "recipients": [{"name": "Ann", "invoices": [`
      + `{"amount": 1234.5, "due": "2026-12-09"}, {"amount": "734.7", "due": "2027-01-04"}]}, `
      + `{"name": "Bob", "invoices": [{"amount": -10, "due": "2028-02-29"}]}, `
      + `{"name": "Cy", "invoices": []}]}`
    expect run_on(lines, json) == CommandResult { stdout: "3 letters written, 0 held back.\n" }
    expect read_file("out/letters/001-ann.txt") == """
      January 7, 2027
      Dear Ann,
      You have 2 invoices, for $1,969.20:
      - $1,234.50, due December 9, 2026
      - $734.70, due January 4, 2027
      Please pay.

      """
    expect read_file("out/letters/002-bob.txt") == """
      January 7, 2027
      Dear Bob,
      You have 1 invoice, for -$10.00:
      - -$10.00, due February 29, 2028

      """
    expect read_file("out/letters/003-cy.txt")
      == "January 7, 2027\nDear Cy,\nYou have 0 invoices, for $0.00:\n"
  })
}

test "lists of amounts and dates become phrases" with scenarios {
  with_tool(() => {
    lines = [`{{xs | money | commas}}`, `{{fees | money £ | or}}`, `{{days | date}}`, `{{raw}}`]
    json = `[{"name": "Ann", `
      + `"xs": [1.005, -2.675, -0.004, 999.995, 1.5e3, 5.5e-17, "007.5", 999999999999999.99], `
      + `"fees": [1200, 5, -0.5], "days": ["2000-02-29", "2027-03-01", "2027-12-31"], `
      + `"raw": 1234.5}]`
    expect run_on(lines, json) == CommandResult { stdout: "1 letter written, 0 held back.\n" }
    expect read_file("out/letters/001-ann.txt") == """
      1.01, -2.68, 0.00, 1,000.00, 1,500.00, 0.00, 7.50, 999,999,999,999,999.99
      £1,200.00, £5.00, or -£0.50
      February 29, 2000; March 1, 2027; and December 31, 2027
      1234.5

      """
  })
}

test "a total is exact, and agrees with its printed amounts" with scenarios {
  with_tool(() => {
    lines = [
      `{{#join items}}{{price.net | money}}{{/join}} make {{items | total price.net}}.`,
      `{{#if xs | total | is 0.3}}{{xs | total}} is exact.{{/if}}`,
      `{{big | total}}`,
    ]
    json = `[{"name": "Ann", "items": [~, ~, ~], `.replace("~", `{"price": {"net": 0.335}}`)
      + `"xs": [0.1, 0.2], "big": [999999999999999, 999999999999999]}]`
    expect run_on(lines, json) == CommandResult { stdout: "1 letter written, 0 held back.\n" }
    expect read_file("out/letters/001-ann.txt")
      == "0.34, 0.34, and 0.34 make 1.02.\n0.30 is exact.\n1,999,999,999,999,998.00\n"
  })
}

test "a count can be printed as it is, printed as money, or compared" with scenarios {
  with_tool(() => {
    line = `{{xs | count}} {{xs | count | money}} {{xs | count | money $}}`
      + `{{#if xs | count | above 1.5}} many{{/if}}`
    json = `[{"name": "Ann", "xs": [0, false]}, {"name": "Bob", "xs": []}, `
      + `{"name": "Cy", "xs": {"a": 1}}]`
    stdout = "2 letters written, 1 held back.\n"
    expect run_on([line], json) == CommandResult { exit_code: 1, stdout }
    expect saved_letters()
      == [("001-ann.txt", "2 2.00 $2.00 many\n"), ("002-bob.txt", "0 0.00 $0.00\n")]
    expect read_file("out/report.txt")
      == "{stdout}\nRecipient 3 (Cy)\n  xs isn't a list (t.txt, line 1)\n"
  })
}

test "comparisons choose each recipient's wording" with scenarios {
  with_tool(() => {
    lines = [
      `{{name}}`,
      `{{#if b | above 0}}above{{/if}}`,
      `{{#if b | is 0}}zero{{/if}}`,
      `{{#if b | below -9.99}}below{{/if}}`,
      `{{#if b | is 2.5}}two and a half{{/if}}`,
      `{{#unless b | money | above 0}}settled{{/unless}}`,
    ]
    json = `[{"name": "Ann", "b": 0}, {"name": "Bob", "b": 0.004}, {"name": "Cy", "b": 2.50}, `
      + `{"name": "Di", "b": "-10"}]`
    expect run_on(lines, json) == CommandResult { stdout: "4 letters written, 0 held back.\n" }
    expect read_file("out/letters/001-ann.txt") == "Ann\nzero\nsettled\n"
    expect read_file("out/letters/002-bob.txt") == "Bob\nabove\nsettled\n"
    expect read_file("out/letters/003-cy.txt") == "Cy\nabove\ntwo and a half\n"
    expect read_file("out/letters/004-di.txt") == "Di\nbelow\nsettled\n"
  })
}

test "a missing balance doesn't tell anyone that they owe nothing" with scenarios {
  with_tool(() => {
    lines = [
      `{{#if balance | above 0}}`,
      `{{#if lmit | below 100}}Pay now.{{else}}Pay soon.{{/if}}`,
      `{{else}}`,
      `You owe {{word}}.`,
      `{{/if}}`,
    ]
    json = `[{"name": "Ann", "balance": 0, "word": "nothing"}, {"name": "Bob", "balance": null}, `
      + `{"name": "Cy", "balance": true}, {"name": "Di", "balance": 5, "limit": 50}]`
    stdout = "1 letter written, 3 held back.\nNo record has lmit (t.txt, line 2).\n"
    expect run_on(lines, json) == CommandResult { exit_code: 1, stdout }
    expect read_file("out/letters/001-ann.txt") == "You owe nothing.\n"
    expect read_file("out/report.txt")
      == stdout
        + "\nRecipient 2 (Bob)\n  balance is missing (t.txt, line 1)\n"
        + "\nRecipient 3 (Cy)\n  balance isn't a number (t.txt, line 1)\n"
        + "\nRecipient 4 (Di)\n  lmit is missing (t.txt, line 2)\n"
  })
}

test "a database's stand-in for no date doesn't go out" with scenarios {
  with_tool(() => {
    json = `[{"name": "Ann", "due": "0001-01-01"}, {"name": "Bob", "due": "0999-12-31"}, `
      + `{"name": "Cy", "due": "1000-01-01"}]`
    stdout = "1 letter written, 2 held back.\n"
    expect run_on([`Due {{due | date}}.`], json) == CommandResult { exit_code: 1, stdout }
    expect saved_letters() == [("003-cy.txt", "Due January 1, 1000.\n")]
    expect read_file("out/report.txt")
      == stdout
        + "\nRecipient 1 (Ann)\n  due isn't a date (t.txt, line 1)\n"
        + "\nRecipient 2 (Bob)\n  due isn't a date (t.txt, line 1)\n"
  })
}

test "a sign may have letters and spaces" with scenarios {
  with_tool(() => {
    lines = [
      `{{fee | money US $}}, {{fee | money kr.}}, {{fee | money EUR}}`,
      `{{fees | money US $ | or}}`,
    ]
    stdout = "1 letter written, 0 held back.\n"
    expect run_on(lines, `[{"name": "Ann", "fee": 5, "fees": [1, 2]}]`) == CommandResult { stdout }
    expect saved_letters()
      == [("001-ann.txt", "US $5.00, kr.5.00, EUR5.00\nUS $1.00 or US $2.00\n")]
    expect read_file("out/report.txt") == stdout
  })
}

test "a slip after money is a mistake in the template" with scenarios {
  with_tool(() => {
    json = `[{"name": "Ann", "fee": 5, "fees": [1, 2]}]`
    expect run_on([`Dear {{name}},`, `Please pay {{fee | money 2}}.`], json) == CommandResult {
      exit_code: 2,
      stderr: "letters: t.txt, line 2: \"2\" isn't a currency sign\n",
    }

    expect run_on([`Pay {{fees | money $ or}}.`], json) == CommandResult {
      exit_code: 2,
      stderr: "letters: t.txt, line 1: \"$ or\" isn't a currency sign\n",
    }

    expect read_file("out/report.txt") is none
  })
}

test "a condition that has steps needs a comparison" with scenarios {
  with_tool(() => {
    lines = [`Dear {{name}},`, `{{#if invoices | count}}Please pay.{{/if}}`]
    stderr = "letters: t.txt, line 2: a condition's steps may be count or total, then money, "
      + "and must end with one comparison\n"
    expect run_on(lines, `[{"name": "Ann", "invoices": []}]`)
      == CommandResult { exit_code: 2, stderr }
    expect read_file("out/report.txt") is none
  })
}

test "steps in the wrong order are a mistake in the template" with scenarios {
  with_tool(() => {
    lines = [`Dear {{name}},`, `{{fees | money $}}`, `{{fees | money $ | total}}`]
    stderr = "letters: t.txt, line 3: a field may have count or total, then money, then a style; "
      + "or date, then a style\n"
    expect run_on(lines, `[{"name": "Ann", "fees": [1]}]`) == CommandResult { exit_code: 2, stderr }
    expect read_file("out/report.txt") is none
  })
}

test "money in a #join is a mistake in the template" with scenarios {
  with_tool(() => {
    lines = [`Dear {{name}},`, `{{#join fees | money}}{{.}}{{/join}}`]
    stderr = `letters: t.txt, line 2: only "and", "or" or "commas" can follow a | in a #join` + "\n"
    expect run_on(lines, `[{"name": "Ann", "fees": [1]}]`) == CommandResult { exit_code: 2, stderr }
    expect read_file("out/report.txt") is none
  })
}

test "a sign doesn't swallow the text after a mark that isn't closed" with scenarios {
  with_tool(() => {
    stderr = `letters: t.txt, line 1: "money $} by {{due" isn't a step` + "\n"
    expect run_on([`Pay {{fee | money $} by {{due}}.`], `[{"fee": 1, "due": "May"}]`)
      == CommandResult { exit_code: 2, stderr }
    expect read_file("out/report.txt") is none
  })
}
