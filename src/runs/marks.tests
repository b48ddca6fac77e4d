// Runs the tool on the ways that marks and lines may be typed, and mistyped.
import server/scenarios { CommandResult, read_file }
import ../main { run_on, saved_letters, with_tool }

test "elseif is a mistake in the template" with scenarios {
  with_tool(() => {
    lines = [`Dear {{name}},`, `{{#if a}}`, "First.", `{{elseif b}}`, "Second.", `{{/if}}`]
    stderr = `letters: t.txt, line 4: {{else}} has to stand alone` + "\n"
    expect run_on(lines, `[{"name": "Ann", "a": false, "b": true}]`)
      == CommandResult { exit_code: 2, stderr }
    expect read_file("out/report.txt") is none
  })
}

test "a misspelled else is a mistake in the template" with scenarios {
  with_tool(() => {
    json = `[{"name": "Ann", "paid": false}]`
    lines = [`Dear {{name}},`, `{{#if paid}}`, "Thank you.", `{{Else}}`, "Please pay.", `{{/if}}`]
    stderr = `letters: t.txt, line 4: "Else" has to be written {{else}}` + "\n"
    expect run_on(lines, json) == CommandResult { exit_code: 2, stderr }

    on_one_line = [`Dear {{name}},`, `{{#if paid}}Thank you.{{^}}Please pay.{{/if}}`]
    expect run_on(on_one_line, json) == CommandResult {
      exit_code: 2,
      stderr: `letters: t.txt, line 2: "^" has to be written {{else}}` + "\n",
    }

    expect read_file("out/report.txt") is none
  })
}

test "a field's name may begin with else, or mean the same" with scenarios {
  with_tool(() => {
    json = `[{"name": "Ann", "elsewhere": "Leeds", "otherwise": "York"}]`
    stdout = "1 letter written, 0 held back.\n"
    expect run_on([`{{elsewhere}}, {{otherwise}}`], json) == CommandResult { stdout }
    expect saved_letters() == [("001-ann.txt", "Leeds, York\n")]
    expect read_file("out/report.txt") == stdout
  })
}

test "a pasted mark is filled, though something that isn't drawn parts its braces" with scenarios {
  with_tool(() => {
    lines = [
      `Dear {~{name}~},`.replace("~", "\u{200b}"),
      `{~{#if late}~}You are late.{~{/if}~}`.replace("~", "\u{200e}"),
      `{{~{{a}}~}} { {b~c`.replace("~", "\u{200b}"),
    ]
    json = `[{"name": "Ann Lee \u2764\ufe0f", "late": false}, {"late": false}]`
    stdout = "1 letter written, 1 held back.\n"
    expect run_on(lines, json) == CommandResult { exit_code: 1, stdout }
    expect saved_letters()
      == [("001-ann-lee.txt", "Dear Ann Lee \u{2764}\u{fe0f},\n" + `{{a}} { {b` + "\u{200b}c\n")]
    expect read_file("out/report.txt")
      == "{stdout}\nRecipient 2\n  name is missing (t.txt, line 1)\n"
  })
}

test "a template's CR LF is kept, and a letter with no text is held back" with scenarios {
  with_tool(() => {
    lines = [`{{#if places}}`, `Visit {{places}}.`, `{{n}} {{paid}}`, `{{/if}}`]
    json = `[{"name": "Ann", "places": ["Rome", "Paris, Texas", "Oslo"], "n": 0, "paid": false}, `
      + `{"name": "Bob", "places": []}]`
    stdout = "1 letter written, 1 held back.\n"
    expect run_on([lines.join("\r\n") + "\r"], json) == CommandResult { exit_code: 1, stdout }
    expect saved_letters() == [("001-ann.txt", "Visit Rome; Paris, Texas; and Oslo.\r\n0 no\r\n")]
    expect read_file("out/report.txt")
      == "{stdout}\nRecipient 2 (Bob)\n  the letter came out empty\n"
  })
}
