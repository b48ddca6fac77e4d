import json
import ./decimals
import ./records
import ./template { Source }
import ./unseen

// Returns the letter, or else "held: " and its problems. In `text`, ¶ stands for a line break, as
// it does in the result.
fn filled(text: Str, record: Str) -> Text {
  parsed = template.parse(Source { file: "t", text: text.replace("¶", "\n") })
  match fill(parsed, records.parse("[{record}]").recipients) {
    :letter(letter) => letter.replace("\n", "¶")
    :held(problems) => "held: " + problems.map(problem => "{problem}").join("; ")
  }
}

test "fields are filled" {
  expect filled(`Dear {{ name }},¶¶{{home.city}}`, `{"name": "Zoë", "home": {"city": "York"}}`)
    == "Dear Zoë,¶¶York¶"
  expect filled(`{{First Name}}`, `{"First Name": "Ann"}`) == "Ann¶"
}

test "spaces around a mark's words don't matter" {
  text = `{{ # if  a . b }}{{ a . b }}{{ else }}no{{ / if }}{{ >  p }}{{#piece  p }}!{{ / piece }}`
  expect filled(text, `{"a": {"b": 1}}`) == "1!¶"
}

test "a no-break space in a mark doesn't lose a paragraph" {
  text = each(`{{#if late~}}¶Pay.¶{{/if}}`, `{{#if paid}}¶Thanks.¶{{else~}}¶Pay.¶{{/if}}`)
  expect filled("A¶{text.replace("~", "\u{a0}")}", `{"late": true}`) == "A¶Pay.¶"
}

test "a space after a key doesn't lose a paragraph" {
  expect filled(`A¶{{#if late}}¶Pay.¶{{/if}}`, `{"late ": true}`) == "A¶Pay.¶"
}

test "an accent that's stored another way doesn't lose a paragraph" {
  expect filled(`A¶{{#if dû}}¶Pay.¶{{/if}}`, `{"du\u0302": true}`) == "A¶Pay.¶"
}

// In these, ~ is where a space may be, _ is where one has to be, and ^ is inside a word.
const every_mark: List<Text> = [
  `{{~#~if_due_d^ate~}}1{{~el^se~}}no{{~/~if~}}`,
  `{{~#unless_due_date~}}no{{~else~}}1{{~/unless~}}`,
  `{{~#i^f_other~}}no{{~else~}}{{~due_date~}}{{/if}}`,
  `{{~#with_café~}}{{~n~}}{{~/with~}}`,
  `{{~café~.~n~}}`,
  `{{~#each_xs~}}{{~.~}}{{~/each~}}`,
  `{{~xs~|~or~}}`,
  `{{~#join_xs~|~commas~}}{{.}}{{~/join~}}`,
  `{{~#join_|~or~}}1{{~/join~}}`,
  `{{~#piece_my_piece~}}1{{~/piece~}}{{~>~my piece~}}`,
  `{{~! why }}1`,
]

test "marks and keys that look the same mean the same" (in_marks: Spelling, in_keys: Spelling) {
  keys = `{"~due_d^ate~": 1, "~café~": {"~n~": 1}, "~xs~": [1]}`
  record = in_keys.apply(keys, piece => json.encode(piece).trim_chars("\""))
  for text in every_mark {
    expect filled(in_marks.apply(text, piece => "{piece}"), record) == "1¶"
  }
}

data Spelling { run: unseen.Run, has_loose_accents: Bool, has_no_break_spaces: Bool }

fn Spelling.apply(self, text: Str, escape: fn(Str) -> Text) -> Text {
  space = if @has_no_break_spaces { "\u{a0}" } else { " " }
  text
    .replace("~", escape(@run.text()))
    .replace("_", escape("{@run.text()}{space}"))
    .replace("^", escape(@run.without_spaces()))
    .replace("é", if @has_loose_accents { "e\u{301}" } else { "é" })
}

test "zero and false are printed" {
  expect filled(`{{a}} {{b}} {{c}}`, `{"a": 0, "b": 0.00, "c": false}`) == "0 0.00 no¶"
}

test "a letter is held back with every missing field named once" {
  expect filled(`{{a}} {{a}} {{b}}¶{{c.d}}`, `{"b": 1, "c": {"e": 1}}`)
    == "held: a is missing (t, line 1); c.d is missing (t, line 2)"
  expect filled(`{{a}}`, `{"a": {"b": 1}}`)
    == "held: a has several values where one is needed (t, line 1)"
}

test "marks in a value are only text" {
  expect filled(`{{a}}`, `{"a": "{{b}}", "b": 1}`) == `{{b}}¶`
}

test "a comment ends at the first closing braces on its line" {
  expect filled(`{{! ask Jo } You owe {{fee}}now {{a}}`, `{"a": 1}`) == "now 1¶"
}

test "doubled braces are written by doubling them again" {
  expect filled(`{{{{a}}}} { {{a}}}`, `{"a": 1}`) == `{{a}} { 1}¶`
}

// Each ~ is between the braces of one delimiter, and each ^ is elsewhere in the text.
table Pasted | text: Str               | printed: Str {
  field      | `{~{a}~}`               | "1"
  condition  | `{~{#if b}~}x{~{/if}~}` | ""
  comment    | `{~{! why }~}`          | ""
  opening    | `{~{~{~{`               | `{{`
  closing    | `}~}~}~}`               | `}}`
  undrawn    | "^"                     | "^"
  spaced     | `{^ ^{^a^}^ ^}^.`       | `{^ ^{^a^}^ ^}^.`
  lone       | `^}^.`                  | `^}^.`
}

test "what isn't drawn makes no difference between braces, and stays elsewhere" (
  parts: List<Pasted>,
  runs: List<List<unseen.Undrawn>>,
) {
  // Each gap gets the next run, for as long as those last.
  var text = ""
  for at, stretch in parts.map(part => part.text).join("").split('~').list() {
    if at > 0 and runs.get(at - 1) is some(run) { text.add(run.map(c => c.text).join("")) }
    text.add(stretch)
  }

  expect filled("<{text}>".replace("^", "\u{200b}"), `{"a": 1}`)
    == "<{parts.map(part => part.printed).join("")}>¶".replace("^", "\u{200b}")
}

test "braces are joined by every character that isn't drawn, and by no other unseen one" {
  undrawn = Set.of(unseen.every_undrawn_char())
  for c in unseen.every_char().filter(c => c is not '\n' | '\r') {
    text = `{~{a}~} {~{~{~{ }~}~}~}`.replace("~", "{c}")
    expect filled(text, `{"a": 1}`) == if undrawn.has(c) { `1 {{ }}¶` } else { "{text}¶" }
  }
}

test "a value's lines keep its indentation" {
  expect filled(`  {{a}}!¶x {{a}}`, `{"a": "1\r\n\n2"}`) == "  1¶¶  2!¶x 1¶¶2¶"
}

test "a letter has the template's line endings, and no byte-order mark" {
  expect filled("\u{feff}a\r\n" + `{{a}}`, `{"a": "1\n2"}`) == "a\r¶1\r¶2\r¶"
}

test "a section mark leaves no blank line in a template whose lines end with CR alone" {
  text = `A~{{#if a}}~B~{{/if}}~C`.replace("~", "\r") + each("", "\r", "\n")
  expect filled(text, `{"a": 1}`) == "A¶B¶C¶"
}

test "a condition holds for any real value, including zero" {
  text = `{{#if a}}yes{{else}}no{{/if}} {{#unless a}}no{{else}}yes{{/unless}}`
  for value in ["0", "0.00", "-1", `"0"`, "true", "[0]", `{"b": 0}`] {
    expect filled(text, "\{\"a\": {value}}") == "yes yes¶"
  }

  for value in ["null", "false", `""`, `" "`, "[]", `{}`] {
    expect filled(text, "\{\"a\": {value}}") == "no no¶"
  }

  expect filled(text, `{}`) == "no no¶"
}

test "a field is required only if its section is included" {
  text = `A{{#if a}}, {{b}}{{/if}}.`
  expect filled(text, `{}`) == "A.¶"
  expect filled(text, `{"a": 1}`) == "held: b is missing (t, line 1)"
}

test "a line that holds only section marks or a comment leaves no blank line" {
  text = `A¶  {{#if a}} ¶  B¶{{else}}{{! why }}¶C¶  {{/if}}¶{{! a note }}¶D`
  expect filled(text, `{"a": 1}`) == "A¶  B¶D¶"
  expect filled(text, `{}`) == "A¶C¶D¶"
}

test "a line whose only section is left out leaves no blank line" {
  text = `A¶ {{#if a}}{{a}}{{/if}}¶B`
  expect filled(text, `{"a": 1}`) == "A¶ 1¶B¶"
  expect filled(text, `{}`) == "A¶B¶"
}

// Text that's pasted from a word processor or a web page often has these.
const invisible: List<Text> = ["\u{a0}", "\u{3000}", "\u{200b}", "\u{feff}", "\r"]

test "spaces of any kind beside a section mark leave no blank line" {
  text = `A¶~{{#if a}}¶B¶{{/if}}~ ¶C`.replace("~", each(invisible))
  expect filled(text, `{"a": 1}`) == "A¶B¶C¶"
}

test "spaces of any kind aren't an item of a phrase" {
  text = `{{#join}}¶a¶~{{#if b}}b{{/if}}¶c¶{{/join}}; {{#join xs}}~{{else}}none{{/join}}`
  expect filled(text.replace("~", each(invisible)), `{"xs": [1, 2]}`) == "a and c; none¶"
}

test "spaces of any kind around an item don't come between it and its comma" {
  text = `Bring {{#join}}¶~~a~¶~~b~¶~~c~¶{{/join}}.`.replace("~", "\u{a0}")
  expect filled(text, `{}`) == "Bring a, b, and c.¶"
}

test "a zero-width space doesn't keep the whitespace at a value's end" {
  expect filled(`{{a}}, hello`, `{"a": "Ann\n\n\u200b"}`) == "Ann\u{200b}, hello¶"
}

test "whatever can't be seen around a value or an item takes no room in a letter" (
  before: unseen.Run,
  after: unseen.Run,
) {
  item = "{before.text()}x y{after.text()}"
  value = json.encode("{before.text()}\n{item}\n{after.text()}")
  record = `{"x": ~, "xs": [~, ~, ~]}`.replace("~", value)
  text =
    each(`{{x}}, {{x}}, and {{x}}`, `{{xs}}`, `{{#join xs}}~{{/join}}`, `{{#join}}¶~¶~¶~¶{{/join}}`)

  letter = filled("<{text.replace("~", item)}>", record)
  expect unseen.as_read(letter) == "<x y, x y, and x y>¶"

  // A joiner or a direction mark may belong to the word beside it, so it stays. A byte-order mark
  // needn't.
  kept = "{before.without_spaces()}x y{after.without_spaces()}"
  expect letter.replace("\u{feff}", "").count(kept.replace("\u{feff}", "")) == 3
}

test "a value or a line that has only a direction mark is blank" {
  expect filled(`Dear {{name}},`, `{"name": "\u202a\u202c"}`) == "held: name is missing (t, line 1)"
  expect filled(`A¶~{{#if a}}¶B¶{{/if}}¶C`.replace("~", "\u{200f}"), `{"a": 1}`) == "A¶B¶C¶"
}

test "a page break stays, but isn't an item or a letter by itself" {
  text = `A¶{{#if a}}~{{/if}}¶{{#join}}a¶~¶b{{/join}}`.replace("~", "\u{c}")
  expect filled(text, `{"a": 1}`) == "A¶\u{c}¶a and b¶"
  expect filled("\u{c}", `{}`) == "held: the letter came out empty"
}

test "an optional paragraph leaves one blank line, wherever the template puts its spacing" {
  text = each(
    `A¶¶{{#if a}}¶B¶{{/if}}¶¶C`,
    `A¶¶{{#if a}}B{{/if}}¶¶C`,
    `A¶¶{{#if a}}¶B¶¶{{/if}}¶C`,
    `A¶{{#if a}}¶¶B¶{{/if}}¶¶C`,
    `A¶¶{{#if a}}¶¶B¶¶{{/if}}¶¶{{#if b}}¶X¶{{/if}}¶¶C`,
  )
  expect filled(text, `{"a": 1}`) == "A¶¶B¶¶C¶"
  expect filled(text, `{}`) == "A¶¶C¶"
}

test "a first or last paragraph that's left out takes its spacing with it" {
  expect filled(`{{#if a}}A{{/if}}¶¶B¶¶{{#if a}}¶PS¶{{/if}}`, `{}`) == "B¶"
}

test "blank lines that were typed for a letterhead or a signature stay" {
  expect filled(`¶¶A¶¶{{#if a}}B{{/if}}¶¶¶¶C¶¶`, `{}`) == "¶¶A¶¶¶¶C¶¶"
}

test "a letter with no text is held back" {
  expect filled(each("", "¶ ¶", `{{#if a}}¶A¶{{/if}}`), `{}`) == "held: the letter came out empty"
}

test "a loop repeats its lines, and its marks leave none" {
  text = `A¶  {{#each xs}}¶  - {{.}}¶  {{/each}}¶B`
  expect filled(text, `{"xs": ["a", 0, false]}`) == "A¶  - a¶  - 0¶  - no¶B¶"
  expect filled(text, `{"xs": []}`) == "A¶B¶"
}

test "repeated paragraphs have one blank line between them" {
  text = `A¶¶{{#each xs}}¶{{.}}¶¶{{/each}}¶¶B`
  expect filled(text, `{"xs": [1, 2]}`) == "A¶¶1¶¶2¶¶B¶"
  expect filled(text, `{"xs": []}`) == "A¶¶B¶"
}

test "a loop's else is for an empty list, and not for a missing one" {
  text = `{{#each xs}}{{.}}{{else}}nothing{{/each}}`
  expect filled(text, `{"xs": []}`) == "nothing¶"
  expect filled(text, `{}`) == "held: xs is missing (t, line 1)"
  expect filled(text, `{"xs": 0}`) == "held: xs isn't a list (t, line 1)"
}

test "names in nested loops are looked up from the innermost record outward" {
  text = `{{#each as}}¶{{#each bs}}¶{{x}}¶{{/each}}¶{{/each}}¶{{x}}`
  record = `{"x": "top", "as": [{"x": "a", "bs": [{"x": 0}, {"y": 1}]}, {"bs": [7]}]}`
  expect filled(text, record) == "0¶a¶top¶top¶"
}

test "the report says which item lacks a field" {
  text = `{{#each as}}¶{{#each bs}}{{x}}{{/each}}¶{{/each}}`
  expect filled(text, `{"as": [{"bs": []}, {"bs": [{"x": 1}, {"y": 1}]}]}`)
    == "held: x in item 2 of bs in item 2 of as is missing (t, line 2)"
}

test "in any section, a value is named from the record that has its name, even if it's null" {
  section = each(`{{#each xs}}~{{/each}}`, `{{#join xs}}~{{/join}}`, `{{#with o}}~{{/with}}`)
  record = `{"xs": [1, 2], "o": {"n": 1}, "due": null, "ys": ["a"], "home": {"n": 1}}`
  for (inside, problem) in [
    (`{{due}}`, "due is missing"),
    (`{{home.city}}`, "home.city is missing"),
    (`{{ys | money}}`, "item 1 of ys isn't a number"),
    (`{{#if ys | total | is 0}}{{/if}}`, "item 1 of ys isn't a number"),
    (`{{#each home}}{{/each}}`, "home isn't a list"),
    (`{{#each ys}}{{. | date}}{{/each}}`, "item 1 of ys isn't a date"),
    (`{{#with home}}{{city}}{{/with}}`, "city in home is missing"),
  ] {
    expect filled(section.replace("~", inside), record) == "held: {problem} (t, line 1)"
  }
}

test "a problem that an earlier pass reported still hides the parts that rest on it" {
  text = `{{#each xs}}{{#join}}{{a}}{{else}}{{b}}{{/join}}`
    + `{{#if xs | total | is 0}}{{c}}{{else}}{{d}}{{/if}}{{/each}}`
  expect filled(text, `{"a": null, "xs": [1, "x"]}`)
    == "held: a is missing (t, line 1); item 2 of xs isn't a number (t, line 1)"
}

test "an empty item doesn't borrow the recipient's values" {
  expect filled(`{{#each kids}}{{name}}{{/each}}`, `{"name": "Ann", "kids": [null, {}]}`)
    == "held: item 1 of kids is missing (t, line 1); item 2 of kids is missing (t, line 1)"
}

test "with enters a record, which is required unless there's an else" {
  text = `{{#with home}}{{city}}, {{land}}{{/with}}`
  expect filled(text, `{"land": "UK", "city": "York", "home": {"city": "Hull"}}`) == "Hull, UK¶"
  expect filled(text, `{"home": {"city": "Hull"}}`) == "held: land in home is missing (t, line 1)"
  expect filled(text, `{"city": "York", "land": "UK"}`) == "held: home is missing (t, line 1)"
  expect filled(text, `{"home": "Hull"}`) == "held: home isn't a record (t, line 1)"
  expect filled(`A¶{{#with home}}{{city}}{{else}}{{/with}}¶B`, `{}`) == "A¶B¶"
}

test "a field that's a list is joined into a phrase" {
  record = `{"xs": ["a", 0, "c"], "x": "d"}`
  expect filled(`{{xs}}; {{xs | or}}; {{xs|commas}}; {{x | or}}`, record)
    == "a, 0, and c; a, 0, or c; a, 0, c; d¶"
}

test "a list that's empty, or has a hole, holds the letter back" {
  expect filled(`{{xs}}`, `{"xs": []}`) == "held: xs has nothing to list (t, line 1)"
  expect filled(`{{xs}}`, `{"xs": ["a", ""]}`) == "held: item 2 of xs is missing (t, line 1)"
  expect filled(`{{xs}}`, `{"xs": [[1]]}`)
    == "held: item 1 of xs has several values where one is needed (t, line 1)"
}

test "join leaves no comma for an item that comes out blank" {
  text = `Return {{#join xs}}{{#if late}}{{n}}{{/if}}{{/join}}.`
  expect filled(text, `{"xs": [{"n": 1}, {"n": 2, "late": 0}, {"n": 3, "late": 1}, {"n": 4}]}`)
    == "Return 2 and 3.¶"
  expect filled(text, `{"xs": [{"n": 1}]}`) == "held: xs has nothing to list (t, line 1)"
  expect filled(text, `{"xs": [{"late": 1}]}`) == "held: n in item 1 of xs is missing (t, line 1)"
}

test "join's else is used when there's nothing to list" {
  text = `A¶{{#join xs | or}}¶  ({{.}}¶  more)¶{{else}}¶none¶{{/join}}¶B`
  expect filled(text, `{"xs": [1, 2]}`) == "A¶(1 more) or (2 more)¶B¶"
  expect filled(text, `{"xs": []}`) == "A¶none¶B¶"
  expect filled(text, `{}`) == "held: xs is missing (t, line 2)"
}

test "a join's else is put on one line, and prints nothing if it's blank" {
  text = `Bring {{#join xs}}¶  {{.}}¶{{else}}¶  nothing¶¶  at all¶{{/join}}.¶`
    + `Come with {{#join}}¶  {{#if child}}a parent{{/if}}¶{{else}}¶  nobody¶{{/join}}.¶`
    + `{{#join xs}}{{.}}{{else}}¶¶{{/join}}¶Goodbye.¶`
  expect filled(text, `{"xs": []}`) == "Bring nothing at all.¶Come with nobody.¶Goodbye.¶"
  expect filled(text, `{"xs": ["a", "b"], "child": true}`)
    == "Bring a and b.¶Come with a parent.¶a and b¶Goodbye.¶"
}

type Scrap = word | value | piece | line_break | page_break | unseen(unseen.Unseen)

fn Scrap.text(self) -> Text {
  match self {
    :word => "w"
    :value => `{{x}}`
    :piece => `{{> p}}`
    :line_break => "¶"
    :page_break => "\u{c}"
    :unseen(c) => c.text
  }
}

test "a join never breaks its line, and its else reads as an item would" (scraps: List<Scrap>) {
  inside = scraps.map(scrap => scrap.text()).join("")
  joins = [
    `{{#join one}}~{{else}}{{/join}}`,
    `{{#join empty}}{{.}}{{else}}~{{/join}}`,
    `{{#join}}{{else}}~{{/join}}`,
  ]
  letters = joins.map(join => {
    text = "<{join.replace("~", inside)}>" + `{{#piece p}}a¶¶b{{/piece}}`
    filled(text, `{"x": "c\nd", "one": [1], "empty": []}`)
  })

  expect letters[0].count("¶") == 1
  expect letters[1] == letters[0]
  expect letters[2] == letters[0]
}

test "a join's else needs its values only when it's used" {
  text = each(
    `{{#join xs}}{{.}}{{else}}{{b}}{{/join}}`,
    `{{#join}}{{#if xs}}1{{/if}}{{else}}{{b}}{{/join}}`,
  )
  expect filled(text, `{"xs": [1]}`) == "1¶"
  expect filled(text, `{"xs": []}`) == "held: b is missing (t, line 1)"
}

test "a join whose body lacks a value names that, and not its else's" {
  expect filled(`{{#join}}{{a}}{{else}}{{b}}{{/join}} {{c}}`, `{}`)
    == "held: a is missing (t, line 1); c is missing (t, line 1)"
}

test "join with no name lists its own lines" {
  text = `Bring {{#join}}¶{{#if a}}ID{{/if}}¶¶{{#each xs}}¶  form {{.}}¶{{/each}}¶{{/join}}.`
  expect filled(text, `{"a": true, "xs": [1, 2]}`) == "Bring ID, form 1, and form 2.¶"
  expect filled(text, `{"xs": [1]}`) == "Bring form 1.¶"
  expect filled(text, `{"xs": []}`) == "held: #join has nothing to list (t, line 1)"
}

test "a value of several lines is one item of a join, and keeps its lines outside it" {
  text = `Bring {{#join}}¶{{a}}¶{{b}}¶{{/join}}.¶{{a}}¶`
  expect filled(text, `{"a": "War and\nPeace", "b": "Emma"}`)
    == "Bring War and Peace and Emma.¶War and¶Peace¶"
}

test "a piece's own lines are items of a join, but those of a value in it aren't" {
  text = `Bring {{#join}}¶  {{> papers}}¶  {{#each books}}¶  {{.}}¶  {{/each}}¶{{/join}}.¶`
    + `{{#piece papers}}¶your card¶{{proof}}¶{{/piece}}¶`
  expect filled(text, `{"proof": "a gas \r\n\r\n bill", "books": ["War and\nPeace", "Emma"]}`)
    == "Bring your card, a gas bill, War and Peace, and Emma.¶"
}

// What can come between a join and a value, which stands at the ~. Each @ is a new name.
table Wrapper | text: Str {
  piece       | `{{> @}}`
  condition   | `{{#if x}}¶  ~¶{{/if}}`
  repeat      | `{{#each one}}¶~¶{{/each}}`
  enter       | `{{#with inner}}~{{/with}}`
  join_lines  | `{{#join}}~{{/join}}`
  join_items  | `{{#join one}}~{{/join}}`
  otherwise   | `{{#join}}{{else}}~{{/join}}`
}

type Wrappers = List<Wrapper> where it.size <= 4

test "a line break in a value never adds an item, however the value reaches the join" (
  wrappers: Wrappers,
  gap: unseen.Run,
  has_returns: Bool,
  has_blank_line: Bool,
) {
  ending = gap.text() + if has_returns { "\r\n" } else { "\n" }
  value = json.encode("p{ending.repeat(if has_blank_line { 2 } else { 1 })}{gap.text()}q")
  record = `{"x": ~, "xs": [~, ~], "one": [1], "inner": {"n": 1}}`.replace("~", value)
  for (field, item) in [(`{{x}}`, "p q"), (`{{xs | or}}`, "p q or p q")] {
    var text: Text = field, pieces = ""
    for at, wrapper in wrappers {
      if wrapper is :piece {
        pieces.add(`{{#piece @}}¶`.replace("@", "p{at}") + text + `¶{{/piece}}`)
      }

      text = wrapper.text.replace("@", "p{at}").replace("~", text)
    }

    letter = filled(`<{{#join}}¶a¶~¶z¶{{/join}}>`.replace("~", text) + pieces, record)
    expect unseen.as_read(letter) == "<a, {item}, and z>¶"
  }
}

test "a piece sees the names at the place where it's used" {
  text = `{{> p}}¶{{#with o}}{{> p}}{{/with}}¶¶{{#piece p}}<{{x}}>{{/piece}}`
  expect filled(text, `{"x": 1, "o": {"x": 2}}`) == "<1>¶<2>¶"
  expect filled(text, `{"o": {"x": 2}}`) == "held: x is missing (t, line 4)"
}

test "a piece that's defined on several lines can stand in a sentence" {
  text = `{{#piece p}}¶{{#if a}}¶Dr¶{{else}}¶Mx¶{{/if}}¶{{/piece}}¶¶Dear {{> p}} Lee,`
  expect filled(text, `{"a": true}`) == "Dear Dr Lee,¶"
}

test "a piece is indented as a block, and leaves no line if it's empty" {
  text = `{{#piece p}}¶{{#each xs}}¶{{.}}¶{{/each}}¶{{/piece}}¶A¶  {{> p}}¶B`
  expect filled(text, `{"xs": [1, 2]}`) == "A¶  1¶  2¶B¶"
  expect filled(text, `{"xs": []}`) == "A¶B¶"
}

test "money prints a number or a numeric text, with any sign" {
  text = `{{a | money}} {{b|money $}} {{b | money  US $ | or}} {{c | money S/.}} {{a}}`
  expect filled(text, `{"a": 1234.5, "b": " -19.50 ", "c": 0}`)
    == "1,234.50 -$19.50 -US $19.50 S/.0.00 1234.5¶"
}

test "money prints each item of a list, and its commas don't call for semicolons" {
  expect filled(`{{xs | money}}; {{xs | money £ | or}}`, `{"xs": [1200, "5", -0.5]}`)
    == "1,200.00, 5.00, and -0.50; £1,200.00, £5.00, or -£0.50¶"
}

test "a bad amount holds the letter back" {
  for (value, ending) in [
    ("null", "is missing"),
    (`"1,200"`, "isn't a number"),
    (`"1e3"`, "isn't a number"),
    ("true", "isn't a number"),
    (`{"b": 1}`, "isn't a number"),
    ("-1e15", "is too large"),
    (`"1000000000000000"`, "is too large"),
  ] {
    expect filled(`{{a | money}}`, "\{\"a\": {value}}") == "held: a {ending} (t, line 1)"
    expect filled(`{{a | money}}`, "\{\"a\": [1, {value}]}")
      == "held: item 2 of a {ending} (t, line 1)"
  }

  expect filled(`{{a | money}}`, `{"a": []}`) == "held: a has nothing to list (t, line 1)"
  expect filled(`{{a | money}}`, `{"a": [[1]]}`) == "held: item 1 of a isn't a number (t, line 1)"
}

test "date spells out a date, or each date of a list" {
  record = `{"date": "2027-01-04", "xs": ["2000-02-29", "1987-03-01", "9999-12-31"]}`
  expect filled(`{{date | date}} {{date}}`, record) == "January 4, 2027 2027-01-04¶"
  expect filled(`{{xs | date | or}}`, record)
    == "February 29, 2000; March 1, 1987; or December 31, 9999¶"
  expect filled(`{{xs | date | commas}}`, record)
    == "February 29, 2000, March 1, 1987, December 31, 9999¶"
}

test "date takes just the days that each month has" {
  (year, february) = each((1900, 28), (2000, 29), (2027, 28), (2028, 29))
  names = "January February March April May June July August September October November December"
  for at, days in [31, february, 31, 30, 31, 30, 31, 31, 30, 31, 30, 31] {
    for day in 0..=32 {
      record = "\{\"a\": \"{year}-{(at + 1).zero_pad(2)}-{day.zero_pad(2)}\"}"
      expect filled(`{{a | date}}`, record)
        == if 1 <= day <= days {
          "{names.words().list()[at]} {day}, {year}¶"
        } else {
          "held: a isn't a date (t, line 1)"
        }
    }
  }
}

test "date refuses the years before 1000, alone or in a list" {
  early = json.encode(each("0001-01-01", "0987-03-01", "0999-12-31"))
  expect filled(`{{a | date}}`, "\{\"a\": {early}}") == "held: a isn't a date (t, line 1)"
  expect filled(`{{a | date}}`, "\{\"a\": [\"1000-01-01\", {early}]}")
    == "held: item 2 of a isn't a date (t, line 1)"
}

test "a date that's written any other way holds the letter back" {
  texts =
    "2027-1-4 2027/01/04 27-01-04 2027-01-04T09:00 +027-01-04 2027-13-01 2027-00-01 0000-01-01"
  for value in texts.words().map(text => json.encode(text)) + ["20270104", "true", `{"b": 1}`] {
    expect filled(`{{a | date}}`, "\{\"a\": {value}}") == "held: a isn't a date (t, line 1)"
  }

  expect filled(`{{a | date}}`, `{"a": " "}`) == "held: a is missing (t, line 1)"
}

test "count gives plain digits, and total prints as money does" {
  text = `{{xs | count}} {{xs | count | money $}} {{xs | total}} {{xs | total | money $ | or}}`
  expect filled(text, "\{\"xs\": [{"-1.5, ".repeat(1000)}0]}")
    == "1001 $1,001.00 -1,500.00 -$1,500.00¶"
  expect filled(text, `{"xs": []}`) == "0 $0.00 0.00 $0.00¶"
  expect filled(`{{xs | count}}`, `{"xs": [false, "a", [], 1e99]}`) == "4¶"
}

test "total rounds each amount of a field before it adds them" {
  item = `{"unit price": {"net": 0.335}}`
  expect filled(`{{xs | total unit price.net}}`, "\{\"xs\": [{item}, {item}, {item}]}") == "1.02¶"
}

test "a total may be larger than any amount, and than an Int" {
  expect filled(`{{xs | total}}`, "\{\"xs\": [{"999999999999999.99, ".repeat(1000)}10.01]}")
    == "1,000,000,000,000,000,000.01¶"
}

test "total never borrows an amount, and names each item that's missing or bad" {
  record = `{"n": 9, "o": {"xs": [{"n": 1}, {"m": 1}, 5, null, {"n": [1]}, {"n": 1e15}]}}`
  expect filled(`{{#with o}}{{xs | total n}}{{/with}}`, record)
    == "held: "
      + [
        "n in item 2 of xs in o is missing (t, line 1)",
        "n in item 3 of xs in o is missing (t, line 1)",
        "item 4 of xs in o is missing (t, line 1)",
        "n in item 5 of xs in o isn't a number (t, line 1)",
        "n in item 6 of xs in o is too large (t, line 1)",
      ].join("; ")
  expect filled(`{{xs | total}}`, `{"xs": [1, "a"]}`)
    == "held: item 2 of xs isn't a number (t, line 1)"
}

test "count and total need a list, with all of its items" {
  text = each(`{{xs | count}}`, `{{xs | total}}`)
  expect filled(text, `{}`) == "held: xs is missing (t, line 1)"
  expect filled(text, `{"xs": 3}`) == "held: xs isn't a list (t, line 1)"
  expect filled(text, `{"xs": [1, ""]}`) == "held: item 2 of xs is missing (t, line 1)"
}

// Reads back what a letter printed.
fn cents_printed(figure: Str) -> i128 { i128.parse(figure.replace(",", "").replace(".", "")) }

test "a printed total is the sum of the printed amounts" (numerals: List<decimals.Numeral>) {
  amounts = numerals.filter(amount => not amount.exact().is_too_large())
  record = "\{\"xs\": [{amounts.map(amount => "\{\"n\": {amount.json()}}").join(",")}]}"
  letter = filled(`{{xs | total n}}{{#each xs}} {{n | money}}{{/each}}`, record)
  figures = letter.trim_suffix("¶").words().map(figure => cents_printed(figure))
  expect figures.size == amounts.size + 1
  expect figures[0] == figures[1..].sum()
}

test "a comparison uses the exact value, or after money, the rounded one" {
  for (steps, value, expected) in [
    ("is 2.5", "2.50", "yes"),
    ("above 2.5", `"2.50"`, "no"),
    ("below 2.5", "25e-1", "no"),
    ("above 0", "0.004", "yes"),
    ("money | above 0", "0.004", "no"),
    ("money $ | is -0", "-0.004", "yes"),
    ("money | is 1.005", "1.005", "no"),
    ("below -9.99", "-10", "yes"),
    ("below 1{"0".repeat(50)}", "999999999999999", "yes"),
    ("count | is 0", "[]", "yes"),
    ("count | money | above 1.999", "[0, false]", "yes"),
    ("total | above 0", "[0.004, 0.004]", "no"),
    ("total n | is 1999999999999998", `[{"n": 999999999999999}, {"n": 999999999999999}]`, "yes"),
  ] {
    text = `{{#if a | ~}}yes{{else}}no{{/if}} {{#unless a | ~}}no{{else}}yes{{/unless}}`
    expect filled(text.replace("~", steps), "\{\"a\": {value}}") == "{expected} {expected}¶"
  }
}

test "a comparison without a good value holds the letter back, and neither part is examined" {
  text = each(`{{#if a | ~}}{{b}}{{else}}{{c}}{{/if}}`, `A{{#unless a | ~}}{{b}}{{/unless}}`)
  for (steps, value, problem) in [
    ("above 0", "null", "a is missing"),
    ("is 0", "false", "a isn't a number"),
    ("is 1", "[1]", "a isn't a number"),
    ("money | is 0", "[]", "a isn't a number"),
    ("above 0", "1e15", "a is too large"),
    ("count | is 0", "null", "a is missing"),
    ("count | is 1", "1", "a isn't a list"),
    ("count | above 0", "[1, null]", "item 2 of a is missing"),
    ("total n | above 0", `[{"n": 1}, {"n": "$5"}]`, "n in item 2 of a isn't a number"),
  ] {
    expect filled(text.replace("~", steps), "\{\"a\": {value}}") == "held: {problem} (t, line 1)"
  }
}
