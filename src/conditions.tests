// Compares the warnings about conditions with a model, which spells out the way to every key in the
// file and shares no code with the program.
import ./batch
import ./records
import ./report
import ./template { Source }

type Few<T> = List<T> where it.size <= 3

type Key = a | b | recipients
type Entry = null | blank | zero | list(Few<Entry>) | record(Record)
data Record { members: Map<Key, Entry> }

fn Entry.json(self) -> Text {
  match self {
    :null => "null"
    :blank => `" "`
    :zero => "0"
    :list(items) => "[{items.map(item => item.json()).join(",")}]"
    :record(record) => record.json()
  }
}

fn Record.json(self) -> Text {
  "\{{@members.map((key, entry) => "\"{key.name}\": {entry.json()}").join(",")}}"
}

// A way is written as in ".a[].b", so a name's steps match only if no list comes between them.
fn Entry.ways(self) -> List<Text> {
  match self {
    :null | :blank | :zero => []
    :list(items) => items.flat_map(item => item.ways()).map(way => "[]{way}")
    :record(record) => record.ways()
  }
}

fn Record.ways(self) -> List<Text> {
  var ways = List<Text>()
  for key, entry in @members {
    ways.push(".{key.name}")
    for way in entry.ways() { ways.push(".{key.name}{way}") }
  }

  ways
}

data File { shared: Record?, recipients: Few<Record> }

fn File.json(self) -> Text {
  list = Entry.list(@recipients.map(record => Entry.record(record)))
  var root = copy @shared else return list.json()
  root.members[:recipients] = list
  root.json()
}

fn File.knows(self, name: Str) -> Bool {
  shared_ways = (@shared?.ways() else []).filter(way => not way.starts_with(".recipients"))
  ways = shared_ways + @recipients.flat_map(record => record.ways())
  name == "." or ways.any(way => way.ends_with(".{name}"))
}

table Kind | word: Str | steps: Str {
  when     | "if"      | ""
  unless   | "unless"  | ""
  compare  | "if"      | " | above 0"
  tally    | "unless"  | "|total b.a | is 0"
  enter    | "with"    | ""
  repeat   | "each"    | ""
  join     | "join"    | ""
}

type Block = field(Few<Key>) | section(Kind, Few<Key>, Parts) | join_lines(Parts) | piece
data Parts { body: Few<Block>, otherwise: Few<Block>? }

// A mark on a line of its own, and the name that it asks about if it's a condition.
data Line { mark: Text, condition: Text? = none }

fn written(steps: [Key]) -> Text {
  if steps.is_empty() { "." } else { steps.map(step => step.name).join(".") }
}

fn lines_of(blocks: [Block]) -> List<Line> { blocks.flat_map(block => block.lines()) }

fn Block.lines(self) -> List<Line> {
  match self {
    :field(steps) => [Line { mark: written(steps) }]
    :piece => [Line { mark: "> p" }]
    :join_lines(parts) => parts.lines(Line { mark: "#join" }, "join")
    :section(kind, steps, parts) => {
      is_condition =
        kind.word is "if" | "unless" or (kind is :enter and parts.otherwise is not none)
      condition: Text? = if is_condition { written(steps) } else { none }
      parts.lines(Line { mark: "#{kind.word} {written(steps)}{kind.steps}", condition }, kind.word)
    }
  }
}

fn Parts.lines(self, opening: Line, word: Str) -> List<Line> {
  var lines = [opening] + lines_of(@body)
  if @otherwise is some(blocks) { lines += [Line { mark: "else" }] + lines_of(blocks) }
  lines + [Line { mark: "/{word}" }]
}

fn source(file: Str, lines: [Line]) -> Source {
  Source { file, text: lines.map(line => "\{\{{line.mark}}}\n").join("") }
}

// Gives the first place of each condition's name.
fn first_places(lines: [Line], piece: [Line]) -> Map<Text, Text> {
  var places = Map<Text, Text>()
  for at, line in lines {
    if line.condition is some(name) { _ = places.get_or_insert(name, "t, line {at + 1}") }
    if line.mark != "> p" { continue }

    for inner_at, inner in piece {
      if inner.condition is some(name) { _ = places.get_or_insert(name, "p, line {inner_at + 1}") }
    }
  }

  places
}

test "the report names every condition that no record has, and no other" (
  blocks: List<Block>,
  piece_blocks: Few<Block>,
  file: File,
) {
  lines = lines_of(blocks)
  piece = Parts { body: piece_blocks, otherwise: none }.lines(Line { mark: "#piece p" }, "piece")
    .filter(line => line.mark != "> p")  // A piece can't include itself.

  var expected = List<Text>()
  for name, place in first_places(lines, piece) {
    if not file.knows(name) { expected.push("No record has {name} ({place}).") }
  }

  parsed = template.parse(source("t", lines), [source("p", piece)])
  text = report.full_text(batch.prepare(parsed, records.parse(file.json()), "a"))
  expect text.cut_text("\n\n").0.lines()[1..].join("\n") == expected.join("\n")
}
