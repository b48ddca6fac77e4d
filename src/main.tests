// These tests run the real main on a simulated machine.
import server/scenarios {
  CommandResult, check_all_or_nothing, check_concurrent, read_file, run_command, write_file,
}

fn with_tool(scene: fn()) {
  files: List<(Str, [u8])> = [
    ("t", `{{name}} owes {{due}}.`),
    ("all", `[{"name": "Ann", "due": 0}, {"name": "Bob", "due": 5}]`),
    ("some", `[{"name": "Ann"}, {"name": "Bob", "due": 7}]`),
  ]
  scenarios.run(main, autostart: false, files: files, scene)
}

test "each recipient gets a letter" with scenarios {
  with_tool(() => {
    expect run_command("t all out") == CommandResult { stdout: "2 letters written, 0 held back.\n" }
    expect read_file("out/letters/001-ann.txt") == "Ann owes 0.\n"
    expect read_file("out/letters/002-bob.txt") == "Bob owes 5.\n"
    expect read_file("out/report.txt") == "2 letters written, 0 held back.\n"
  })
}

test "a letter that's held back has no file, and the others are written" with scenarios {
  with_tool(() => {
    expect run_command("t some out")
      == CommandResult { exit_code: 1, stdout: "1 letter written, 1 held back.\n" }
    expect read_file("out/letters/001-ann.txt") is none
    expect read_file("out/letters/002-bob.txt") == "Bob owes 7.\n"
    expect read_file("out/report.txt")
      == "1 letter written, 1 held back.\n\nRecipient 1 (Ann)\n  due is missing (t, line 1)\n"
  })
}

data Member { is_named: Bool, has_due: Bool }
type Members = List<Member> where it.size <= 12

test "each recipient gets their own file or an entry, even if all have one name" (members: Members)
    with scenarios {
  with_tool(() => {
    entries = List.filled_by(members.size, at => {
      name = if members[at].is_named { `"Ann"` } else { "null" }
      due = if members[at].has_due { "{at}" } else { "null" }
      "\{\"name\": {name}, \"due\": {due}}"
    })

    write_file("owing", `{{due}}`)
    write_file("members", "[{entries.join(",")}]")
    expect run_command("owing members out").exit_code
      == if members.all(member => member.has_due) { 0 } else { 1 }

    var held = ""
    for at, member in members {
      (suffix, label) = if member.is_named { ("-ann", " (Ann)") } else { ("", "") }
      letter = read_file("out/letters/{(at + 1).zero_pad(3)}{suffix}.txt")
      if member.has_due {
        expect letter == "{at}\n"
      } else {
        expect letter is none
        held.add("\nRecipient {at + 1}{label}\n  due is missing (owing, line 1)\n")
      }
    }

    expect (try read_file("out/report.txt")).cut('\n').1 == held
  })
}

const example_template: [u8] = embed "../example/reminder.txt"
const example_pieces: [u8] = embed "../example/pieces.txt"
const example_records: [u8] = embed "../example/members.json"

test "the example" with scenarios {
  with_tool(() => {
    write_file("reminder.txt", example_template)
    write_file("pieces.txt", example_pieces)
    write_file("members.json", example_records)
    expect run_command("reminder.txt members.json out --pieces pieces.txt").exit_code == 1
    expect read_file("out/letters/002-bob-ray.txt") == """
      January 6, 2027

      Bob Ray
      3 Mill Lane
      Akron

      Dear Bob Ray,

      Our records show that you still have no books.

      Your balance is $0.

      Yours sincerely,
      Mara Quill, Head Librarian

      """
    expect read_file("out/report.txt") == """
      2 letters written, 1 held back.
      No record has is_child (reminder.txt, line 21).

      Recipient 3 (Cy Park)
        address.city is missing (pieces.txt, line 4)
        title in item 2 of loans is missing (reminder.txt, line 9)
        title in item 2 of loans is missing (reminder.txt, line 12)

      """
  })
}

test "--label chooses the field that names the files" with scenarios {
  with_tool(() => {
    expect run_command("t all out --label due").exit_code == 0
    expect read_file("out/letters/001-0.txt") == "Ann owes 0.\n"
  })
}

test "--pieces reads pieces from other files, which the report names" with scenarios {
  with_tool(() => {
    write_file("uses", `{{> hello}} {{> debt}}`)
    write_file("p1", `This text is ignored. {{#piece hello}}Hi {{name}}.{{/piece}}`)
    write_file("p2", "\n" + `{{#piece debt}}Pay {{due}}.{{/piece}}`)
    expect run_command("uses some out --pieces p1 --pieces p2").exit_code == 1
    expect read_file("out/letters/002-bob.txt") == "Hi Bob. Pay 7.\n"
    expect (try read_file("out/report.txt")).ends_with("due is missing (p2, line 2)\n")
  })
}

// Runs the tool on a template that has these lines.
fn run_on(lines: [Str], json: Str) -> CommandResult {
  write_file("t.txt", lines.join("\n") + "\n")
  write_file("r.json", json)
  run_command("t.txt r.json out")
}

test "a misspelled condition is named, and the letter is still written" with scenarios {
  with_tool(() => {
    lines = [`Dear {{name}},`, `{{#if overdeu}}`, "Please pay.", `{{/if}}`, "Goodbye."]
    stdout = "1 letter written, 0 held back.\nNo record has overdeu (t.txt, line 2).\n"
    expect run_on(lines, `[{"name": "Ann", "overdue": true}]`) == CommandResult { stdout }
    expect read_file("out/letters/001-ann.txt") == "Dear Ann,\nGoodbye.\n"
    expect read_file("out/report.txt") == stdout
  })
}

test "a condition that any record has, or that's in an unused piece, isn't named" with scenarios {
  with_tool(() => {
    lines = [
      `Dear {{name}},`,
      `{{#if closed}}We are closed.{{/if}}`,
      `{{#if note}}{{note}}{{/if}}`,
      `{{#if address.unit}}Unit {{address.unit}}{{/if}}`,
      `{{#each loans}}`,
      `{{#if .}}- {{title}}{{/if}}{{#if late}} (late){{/if}}`,
      `{{/each}}`,
      `{{#piece spare}}{{#if nowhere}}x{{/if}}{{/piece}}`,
    ]
    json = `{"closed": false, "recipients": [`
      + `{"name": "Ann", "note": null, "loans": [{"title": "Emma"}]}, `
      + `{"name": "Bob", "address": {"unit": ""}, "loans": [{"late": true}]}]}`
    stdout = "1 letter written, 1 held back.\n"
    expect run_on(lines, json) == CommandResult { exit_code: 1, stdout }
    expect read_file("out/letters/001-ann.txt") == "Dear Ann,\n- Emma\n"
    expect read_file("out/report.txt")
      == "{stdout}\nRecipient 2 (Bob)\n  title in item 1 of loans is missing (t.txt, line 6)\n"
  })
}

test "unknown conditions are named once each, in the order that they're read" with scenarios {
  with_tool(() => {
    lines = [
      `Dear {{name}},`,
      `{{> place}}`,
      `{{#if vip}}{{#if vip and unit}}Welcome.{{/if}}{{/if}}`,
      `{{#with spuse}}Bring {{name}}.{{else}}Come alone.{{/with}}`,
      `{{#unless piad}}Please pay.{{/unless}}`,
      `{{#if piad}}Thank you.{{/if}}`,
      `{{#piece place}}`,
      `{{#if address.unit}}Unit {{address.unit}}{{/if}}`,
      `{{address.city}}`,
      `{{/piece}}`,
    ]
    json = `[{"name": "Ann", "vip": false, "paid": true, "unit": 4, `
      + `"address": {"city": "Dayton"}, "spouse": {"name": "Bob"}}]`
    stdout = """
      1 letter written, 0 held back.
      No record has address.unit (t.txt, line 8).
      No record has vip and unit (t.txt, line 3).
      No record has spuse (t.txt, line 4).
      No record has piad (t.txt, line 5).

      """
    expect run_on(lines, json) == CommandResult { stdout }
    expect read_file("out/letters/001-ann.txt") == "Dear Ann,\nDayton\nCome alone.\nPlease pay.\n"
    expect read_file("out/report.txt") == stdout
  })
}

test "elseif is a mistake in the template" with scenarios {
  with_tool(() => {
    lines = [`Dear {{name}},`, `{{#if a}}`, "First.", `{{elseif b}}`, "Second.", `{{/if}}`]
    stderr = `letters: t.txt, line 4: {{else}} has to stand alone` + "\n"
    expect run_on(lines, `[{"name": "Ann", "a": false, "b": true}]`)
      == CommandResult { exit_code: 2, stderr }
    expect read_file("out/report.txt") is none
  })
}

test "a label's control characters don't reach the report" with scenarios {
  with_tool(() => {
    lines = [`To {{city}}{{#if zip}} {{zip}}{{/if}}`]
    stdout = "0 letters written, 1 held back.\nNo record has zip (t.txt, line 1).\n"
    expect run_on(lines, `[{"name": "An\u0000n \u001bLee"}]`)
      == CommandResult { exit_code: 1, stdout }
    expect read_file("out/report.txt")
      == "{stdout}\nRecipient 1 (Ann Lee)\n  city is missing (t.txt, line 1)\n"
  })
}

test "input that can't be used is refused, and nothing is written" with scenarios {
  with_tool(() => {
    write_file("broken", `{{name`)
    write_file("latin", [0xe9])
    write_file("twice", `[{"due": 1, "due ": 2}]`)
    for (arguments, message) in [
      ("x all out", "x: no such file or folder"),
      ("latin all out", "latin: it isn't UTF-8 text"),
      ("broken all out", `broken, line 1: {{ has no }} on its line`),
      ("t t out", "t: must be JSON, but has a syntax error at byte 1"),
      ("t twice out", `twice: "[0].due ": looks the same as another key of its record`),
    ] {
      expect run_command(arguments)
        == CommandResult { exit_code: 2, stderr: "letters: {message}\n" }
      expect read_file("out/report.txt") is none
    }
  })
}

test "a folder that has files in it is left alone" with scenarios {
  with_tool(() => {
    expect run_command("t all out").exit_code == 0
    expect run_command("t some out") == CommandResult {
      exit_code: 3,
      stderr: "letters: can't save out: it's already there, so name a new or empty folder\n",
    }

    expect read_file("out/letters/002-bob.txt") == "Bob owes 5.\n"
  })
}

test "whatever fails, the folder has the whole run or nothing" with scenarios {
  with_tool(() => check_all_or_nothing("t all out"))
}

test "two runs at once never mix their letters" with scenarios {
  with_tool(() => check_concurrent("t all out", "t some out", busy: ["another run"]))
}
