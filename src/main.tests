// Runs the real main on a simulated machine. These tests are about its inputs and its output
// folder. Those in runs/ have a file for each other subject, and use the helpers here.
import server/scenarios {
  CommandResult, check_all_or_nothing, check_concurrent, main_host, read_file, run_command,
  write_file,
}

// Runs the scene on a machine that has the tool, and no files.
pub fn with_tool(scene: fn()) { scenarios.run(main, autostart: false, scene) }

// Writes a template that has these lines as t.txt, and the records as r.json.
fn write_inputs(lines: [Str], json: Str) {
  write_file("t.txt", lines.join("\n") + "\n")
  write_file("r.json", json)
}

pub fn run_on(lines: [Str], json: Str, options: [Str] = []) -> CommandResult {
  write_inputs(lines, json)
  run_command((["t.txt r.json out"] + options).join(" "))
}

// Every file in out/letters, with its text, in the order of their names.
pub fn saved_letters() -> List<(Text, Text)> {
  paths = main_host().edit_disk(disk => disk.files.keys()).map(path => path.utf8_lossy())
  var saved = List<(Text, Text)>()
  for path in paths.sorted() {
    name = path.cut_text("out/letters/").1 else continue
    saved.push((name, read_file(path) else panic("it was just listed")))
  }

  saved
}

const owes = `{{name}} owes {{due}}.`
const all_complete = `[{"name": "Ann", "due": 0}, {"name": "Bob", "due": 5}]`
const one_incomplete = `[{"name": "Ann"}, {"name": "Bob", "due": 7}]`

fn folder_refused() -> CommandResult {
  stderr = "letters: can't save out: it's already there, so name a new or empty folder\n"
  CommandResult { exit_code: 3, stderr }
}

test "each recipient gets a letter" with scenarios {
  with_tool(() => {
    expect run_on([owes], all_complete)
      == CommandResult { stdout: "2 letters written, 0 held back.\n" }
    expect read_file("out/letters/001-ann.txt") == "Ann owes 0.\n"
    expect read_file("out/letters/002-bob.txt") == "Bob owes 5.\n"
    expect read_file("out/report.txt") == "2 letters written, 0 held back.\n"
  })
}

test "a letter that's held back has no file, and the others are written" with scenarios {
  with_tool(() => {
    expect run_on([owes], one_incomplete)
      == CommandResult { exit_code: 1, stdout: "1 letter written, 1 held back.\n" }
    expect read_file("out/letters/001-ann.txt") is none
    expect read_file("out/letters/002-bob.txt") == "Bob owes 7.\n"
    expect read_file("out/report.txt")
      == "1 letter written, 1 held back.\n\nRecipient 1 (Ann)\n  due is missing (t.txt, line 1)\n"
  })
}

test "--pieces reads pieces from other files, which the report names" with scenarios {
  with_tool(() => {
    write_file("p1", `This text is ignored. {{#piece hello}}Hi {{name}}.{{/piece}}`)
    write_file("p2", "\n" + `{{#piece debt}}Pay {{due}}.{{/piece}}`)
    expect run_on([`{{> hello}} {{> debt}}`], one_incomplete, ["--pieces p1 --pieces p2"]).exit_code
      == 1
    expect read_file("out/letters/002-bob.txt") == "Hi Bob. Pay 7.\n"
    expect (try read_file("out/report.txt")).ends_with("due is missing (p2, line 2)\n")
  })
}

test "pieces from two files make a letter, which a later run leaves alone" with scenarios {
  with_tool(() => {
    address = `{{#piece address}}¶{{#with home}}¶{{street}}¶{{city}}¶{{/with}}¶{{/piece}}¶`
    write_file("a.txt", address.replace("¶", "\n"))
    write_file("b.txt", "Not printed.\n" + `{{#piece sign}}Yours, {{clerk}}{{/piece}}` + "\n")
    lines = [
      `Dear {{name}},`,
      "",
      `  {{> address}}`,
      "",
      `{{#if note}}`,
      `{{note}}`,
      `{{/if}}`,
      "",
      `{{> sign}}`,
    ]
    json = `{"clerk": "Mo", "city": "York", "recipients": [`
      + `{"name": "Ann", "home": {"street": "1 Elm St"}}, `
      + `{"name": "Bob", "note": "Hi", "home": {"city": "Hull"}}]}`
    stdout = "1 letter written, 1 held back.\n"
    expect run_on(lines, json, ["--pieces a.txt --pieces b.txt"])
      == CommandResult { exit_code: 1, stdout }
    expect run_on([`Hello {{name}}`], json) == folder_refused()
    expect saved_letters() == [("001-ann.txt", "Dear Ann,\n\n  1 Elm St\n  York\n\nYours, Mo\n")]
    expect read_file("out/report.txt")
      == "{stdout}\nRecipient 2 (Bob)\n  street in home is missing (a.txt, line 3)\n"
  })
}

test "the marks outside a --pieces file's definitions must be well formed" with scenarios {
  with_tool(() => {
    write_file("p", `note }} here` + "\n" + `{{#piece p}}x{{/piece}}`)
    expect run_on([owes], all_complete, ["--pieces p"])
      == CommandResult { exit_code: 2, stderr: `letters: p, line 1: }} has no {{ before it` + "\n" }
  })
}

test "input that can't be used is refused, and nothing is written" with scenarios {
  with_tool(() => {
    write_inputs([owes], all_complete)
    write_file("broken", `{{name`)
    write_file("latin", [0xe9])
    write_file("twice", `[{"due": 1, "due ": 2}]`)
    write_file("names", `[{"name": "Ann", "name ": "Bob"}]`)
    for (arguments, message) in [
      ("x r.json out", "x: no such file or folder"),
      ("latin r.json out", "latin: it isn't UTF-8 text"),
      ("broken r.json out", `broken, line 1: {{ has no }} on its line`),
      ("t.txt t.txt out", "t.txt: must be JSON, but has a syntax error at byte 1"),
      ("t.txt twice out", `twice: "[0].due ": looks the same as another key of its record`),
      ("t.txt names out", `names: "[0].name ": looks the same as another key of its record`),
    ] {
      expect run_command(arguments)
        == CommandResult { exit_code: 2, stderr: "letters: {message}\n" }
      expect read_file("out/report.txt") is none
    }
  })
}

test "a folder that has files in it is left alone" with scenarios {
  with_tool(() => {
    expect run_on([owes], all_complete).exit_code == 0
    expect run_on([owes], one_incomplete) == folder_refused()
    expect read_file("out/letters/002-bob.txt") == "Bob owes 5.\n"
  })
}

test "whatever fails, the folder has the whole run or nothing" with scenarios {
  with_tool(() => {
    write_inputs([owes], all_complete)
    check_all_or_nothing("t.txt r.json out")
  })
}

test "two runs at once never mix their letters" with scenarios {
  with_tool(() => {
    write_inputs([owes], all_complete)
    write_file("other.json", one_incomplete)
    check_concurrent("t.txt r.json out", "t.txt other.json out", busy: ["another run"])
  })
}
