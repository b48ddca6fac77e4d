// Runs the tool on conditions that no record has.
import server/scenarios { CommandResult, read_file }
import ../main { run_on, with_tool }

test "a misspelled condition is named, and the letter is still written" with scenarios {
  with_tool(() => {
    lines = [`Dear {{name}},`, `{{#if overdeu}}`, "Please pay.", `{{/if}}`, "Goodbye."]
    stdout = "1 letter written, 0 held back.\nNo record has overdeu (t.txt, line 2).\n"
    expect run_on(lines, `[{"name": "Ann", "overdue": true}]`) == CommandResult { stdout }
    expect read_file("out/letters/001-ann.txt") == "Dear Ann,\nGoodbye.\n"
    expect read_file("out/report.txt") == stdout
  })
}

test "a condition that any record has, or that's in an unused piece, isn't named" with scenarios {
  with_tool(() => {
    lines = [
      `Dear {{name}},`,
      `{{#if closed}}We are closed.{{/if}}`,
      `{{#if note}}{{note}}{{/if}}`,
      `{{#if address.unit}}Unit {{address.unit}}{{/if}}`,
      `{{#each loans}}`,
      `{{#if .}}- {{title}}{{/if}}{{#if late}} (late){{/if}}`,
      `{{/each}}`,
      `{{#piece spare}}{{#if nowhere}}x{{/if}}{{/piece}}`,
    ]
    json = `{"closed": false, "recipients": [`
      + `{"name": "Ann", "note": null, "loans": [{"title": "Emma"}]}, `
      + `{"name": "Bob", "address": {"unit": ""}, "loans": [{"late": true}]}]}`
    stdout = "1 letter written, 1 held back.\n"
    expect run_on(lines, json) == CommandResult { exit_code: 1, stdout }
    expect read_file("out/letters/001-ann.txt") == "Dear Ann,\n- Emma\n"
    expect read_file("out/report.txt")
      == "{stdout}\nRecipient 2 (Bob)\n  title in item 1 of loans is missing (t.txt, line 6)\n"
  })
}

test "unknown conditions are named once each, in the order that they're read" with scenarios {
  with_tool(() => {
    lines = [
      `Dear {{name}},`,
      `{{> place}}`,
      `{{#if vip}}{{#if vip and unit}}Welcome.{{/if}}{{/if}}`,
      `{{#with spuse}}Bring {{name}}.{{else}}Come alone.{{/with}}`,
      `{{#unless piad}}Please pay.{{/unless}}`,
      `{{#if piad}}Thank you.{{/if}}`,
      `{{#piece place}}`,
      `{{#if address.unit}}Unit {{address.unit}}{{/if}}`,
      `{{address.city}}`,
      `{{/piece}}`,
    ]
    json = `[{"name": "Ann", "vip": false, "paid": true, "unit": 4, `
      + `"address": {"city": "Dayton"}, "spouse": {"name": "Bob"}}]`
    stdout = """
      1 letter written, 0 held back.
      No record has address.unit (t.txt, line 8).
      No record has vip and unit (t.txt, line 3).
      No record has spuse (t.txt, line 4).
      No record has piad (t.txt, line 5).

      """
    expect run_on(lines, json) == CommandResult { stdout }
    expect read_file("out/letters/001-ann.txt") == "Dear Ann,\nDayton\nCome alone.\nPlease pay.\n"
    expect read_file("out/report.txt") == stdout
  })
}
