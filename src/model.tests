// Compares whole letters with a slow model, which works on lines and shares no code with the
// program.
import ./fill
import ./records
import ./template { Source }

type Key = a | b

table Entry | json: Str | shown: Str {
  absent    | ""        | ""
  zero      | "0"       | "0"
  word      | `"w"`     | "w"
  refused   | "false"   | "no"
  null      | "null"    | ""
}

// A record with no `items` of its own finds those of a record further out.
data Record { a: Entry, b: Entry, items: Few<Record>? }

type Few<T> = List<T> where it.size <= 4

// Each of these is written on lines of its own.
type Block =
  | words
  | blank
  | field(Key)
  | optional_line(Key)
  | condition(Key, Few<Block>, Few<Block>)
  | repeat(Few<Block>)
  | phrase(Key)

fn Record.entry(self, key: Key) -> Entry {
  if key is :a { @a } else { @b }
}

fn Record.json(self) -> Text {
  var members: List<Text> = [`"id": 1`]
  for key in Key.all {
    if @entry(key) is not :absent { members.push("\"{key.name}\": {@entry(key).json}") }
  }

  if @items is some(items) {
    members.push("\"items\": [{items.map(item => item.json()).join(",")}]")
  }

  "\{{members.join(",")}}"
}

fn written(blocks: [Block]) -> Text { blocks.map(block => block.written()).join("") }

fn Block.written(self) -> Text {
  match self {
    :words => "Words.\n"
    :blank => "\n"
    :field(key) => "- <{key.name}>\n"
    :optional_line(key) => "<#if {key.name}>Maybe.</if>\n"
    :condition(key, yes, no) => " <#if {key.name}>\n{written(yes)}<else> \n{written(no)}\t</if>\n"
    :repeat(body) => "<#each items>\n{written(body)}  </each>\n"
    :phrase(key) => "See <#join items><#if {key.name}><{key.name}></if><else>none</join>.\n"
  }
}

fn find_entry(scopes: [Record], key: Key) -> Entry {
  scopes.map(scope => scope.entry(key)).filter(entry => entry is not :absent).last() else :absent
}

fn is_real(entry: Entry) -> Bool { entry is :zero | :word }

// The letter has a character for each line of a gap: _ for a blank line, and # for a line of marks.
data Expected { letter: Text = "", missing: Set<Text> = Set() }

fn Expected.find_items(edit self, scopes: [Record]) -> List<Record> {
  for scope in reverse scopes {
    if scope.items is some(items) { return items }
  }

  _ = @missing.add("items")
  []
}

fn Expected.add(edit self, blocks: [Block], scopes: [Record]) {
  for block in blocks {
    match block {
      :words => @letter.add("|Words.|")
      :blank => @letter.add("_")
      :field(key) => {
        shown = find_entry(scopes, key).shown
        if shown == "" { _ = @missing.add(key.name) }
        @letter.add("|- {shown}|")
      }
      :optional_line(key) =>
        @letter.add(if is_real(find_entry(scopes, key)) { "|Maybe.|" } else { "#" })
      :condition(key, yes, no) => {
        @letter.add("#")
        if is_real(find_entry(scopes, key)) { @add(yes, scopes) } else { @add(no, scopes) }
        @letter.add("#")
      }
      :repeat(body) => {
        @letter.add("#")
        for item in @find_items(scopes) {
          @add(body, scopes + [item])
          @letter.add("#")
        }
      }
      :phrase(key) => {
        entries = @find_items(scopes).map(item => find_entry(scopes + [item], key))
        @letter.add("|See {spoken(entries.filter(is_real).map(entry => entry.shown))}.|")
      }
    }
  }
}

fn spoken(items: [Str]) -> Text {
  match items {
    [] => "none"
    [only] => only
    [first, second] => "{first} and {second}"
    else => "{items[..items.size - 1].join(", ")}, and {items[items.size - 1]}"
  }
}

// The parts between bars are gaps and lines of text, in turn.
fn Expected.text(self) -> Text {
  parts = @letter.split('|').list()
  var text = ""
  for index, part in parts {
    if index % 2 == 1 {
      text.add("{part}\n")
    } else if not (part.has('#') and (index == 0 or index == parts.size - 1)) {
      text.add("\n".repeat(part.split('#').map(run => run.size).max() else 0))
    }
  }

  text
}

test "letters match the model" (blocks: List<Block>, own: Record, has_common_values: Bool) {
  common = if has_common_values {
    Record { a: :word, b: :zero, items: some([Record { a: :zero, b: :absent, items: none }]) }
  } else {
    Record { a: :absent, b: :absent, items: none }
  }

  var expected = Expected {}
  expected.add(blocks, [common, own])

  text = written(blocks).replace("<", `{{`).replace(">", `}}`)
  all = records.parse(
    common.json().replace_first(`"id": 1`, "\"recipients\": [{own.json()}], \"id\": 1")
  )
  match fill.fill(template.parse(Source { file: "t", text }), [all.common, all.recipients[0]]) {
    :letter(letter) => {
      expect expected.missing.is_empty() and not letter.is_blank()
      expect letter == expected.text()
    }
    :held(problems) => if expected.missing.is_empty() {
      expect expected.text().is_blank() and problems == [:empty_letter]
    } else {
      expect problems.all(problem => problem is :field(_, :missing, _))
      expect Set.of(problems.map(problem => "{"{problem}".cut(' ').0}")) == expected.missing
    }
  }
}

table Fragment | text: Str {
  opening      | `{{`
  closing      | `}}`
  word         | "é "
  new_line     | "\n"
  field        | `{{a}}`
  item         | `{{.}}`
  condition    | `{{#if a}}`
  end_if       | `{{/if}}`
  repeat       | `{{#each a}}`
  end_each     | `{{/each}}`
  join         | `{{#join}}`
  join_list    | `{{#join a}}`
  end_join     | `{{/join}}`
  otherwise    | `{{else}}`
  define       | `{{#piece p}}`
  end_piece    | `{{/piece}}`
  include      | `{{> p}}`
}

test "any jumble of marks is refused at one of its lines, or filled" (fragments: List<Fragment>) {
  text = fragments.map(fragment => fragment.text).join("")
  parsed = template.parse(Source { file: "t", text }) catch mistake {
    expect 1 <= mistake.place.line <= text.lines().size
    return
  }

  if fill.fill(parsed, records.parse(`[{"a": [1, 0]}]`).recipients) is :letter(letter) {
    expect letter.ends_with("\n") and not letter.is_blank()
  }
}
