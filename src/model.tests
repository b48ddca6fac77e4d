// Compares whole letters and their problems with a slow model, which works on lines and shares no
// code with the program.
import big
import ./decimals
import ./fill
import ./problems { Problem }
import ./records
import ./template { Source }

table Entry | json: Str      | shown: Str {
  absent    | ""             | ""
  zero      | "0"            | "0"
  word      | `"w"`          | "w"
  refused   | "false"        | "no"
  null      | "null"         | ""
  lines     | `"p\n\nq "`    | "p\n\nq"
  comma     | `"x, y"`       | "x, y"
  half      | "0.335"        | "0.335"
  credit    | `"-1200"`      | "-1200"
  tiny      | "4e-3"         | "4e-3"
  huge      | "1e15"         | "1e15"
  day       | `"2027-01-04"` | "2027-01-04"
}

// The entries that `money` takes.
table cents(entry: Entry) -> Int? {
  :zero or :tiny => 0
  :half          => 34
  :credit        => -120_000
  else           => none
}

fn dollars(amount: Int) -> Text { decimals.as_money(big.Integer.from_int(amount), "$") }

// A record with no `tags`, `items` or `home` of its own finds those of a record further out.
data Record {
  a: Entry,
  b: Entry,
  tags: Few<Entry>? = none,
  items: Few<Record>? = none,
  home: Optional<Record> = [],
}

type Few<T> = List<T> where it.size <= 4
type Optional<T> = List<T> where it.size <= 1

table Key | written: Str {
  a       | "a"
  b       | "b"
  home_a  | "home.a"
}

table Style | written: Str | word: Str {
  plain     | ""           | "and"
  all       | " | and"     | "and"
  either    | " | or"      | "or"
  commas    | "|commas"    | ""
}

table Form | written: Str {
  money    | "money $"
  date     | "date"
}

// A number that's compared with 0, or printed as money.
type Measure = exact(Key) | rounded(Key) | count | total(Key) | total_tags

fn Measure.written(self) -> Text {
  match self {
    :exact(key) => key.written
    :rounded(key) => "{key.written} | money"
    :count => "tags | count"
    :total(key) => "items | total {key.written}"
    :total_tags => "tags|total"
  }
}

// Each of these is written on lines of its own.
type Block =
  | words
  | blank
  | comment
  | field(Key)
  | indented_field(Key)
  | optional_line(Key)
  | condition(Key, Parts)
  | unless(Key, Parts)
  | repeat(Parts)
  | enter(Parts)
  | phrase(Key)
  | list_field(Style)
  | list_loop
  | join_items(Style, Parts)
  | join_lines(Style, Parts)
  | piece(in_sentence: Bool)
  | formed(Key, Form)
  | formed_list(Form, Style)
  | count
  | total(Key)
  | above_zero(Measure, Parts)
  | unless_zero(Measure, Parts)

// The blocks before and after a section's {{else}}, if it has one.
data Parts { body: Few<Block>, otherwise: Few<Block>? }

fn Record.json(self) -> Text {
  var members: List<Text> = [`"id": 1`]
  if @a is not :absent { members.push("\"a\": {@a.json}") }
  if @b is not :absent { members.push("\"b\": {@b.json}") }
  if @tags is some(tags) {
    members.push(
      "\"tags\": [{tags.map(tag => if tag is :absent { `""` } else { tag.json }).join(",")}]"
    )
  }

  for home in @home { members.push("\"home\": {home.json()}") }
  if @items is some(items) {
    members.push("\"items\": [{items.map(item => item.json()).join(",")}]")
  }

  "\{{members.join(",")}}"
}

// Square brackets stand for doubled braces.
fn written(blocks: [Block]) -> Text { blocks.map(block => block.written()).join("") }

fn Block.written(self) -> Text {
  match self {
    :words => "Words.\n"
    :blank => "\n"
    :comment => "[! Why. ]\n"
    :field(key) => "- [{key.written}]\n"
    :indented_field(key) => "  [{key.written}]\n"
    :optional_line(key) => "[#if {key.written}]Maybe.[/if]\n"
    :condition(key, parts) => parts.written("if", key.written)
    :unless(key, parts) => parts.written("unless", key.written)
    :repeat(parts) => parts.written("each", "items")
    :enter(parts) => parts.written("with", "home")
    :phrase(key) => "See [#join items][#if {key.written}][{key.written}][/if][else]none[/join].\n"
    :list_field(style) => "Take [tags{style.written}].\n"
    :list_loop => "[#each tags]\n- [.]\n[/each]\n"
    :join_items(style, parts) => parts.written("join", "items{style.written}")
    :join_lines(style, parts) => parts.written("join", style.written)
    :piece(in_sentence) => if in_sentence { "- [> piece]\n" } else { "  [> piece]\n" }
    :formed(key, form) => "- [{key.written} | {form.written}]\n"
    :formed_list(form, style) => "- [tags | {form.written}{style.written}]\n"
    :count => "- [tags | count]\n"
    :total(key) => "- [items | total {key.written} | money $]\n"
    :above_zero(measure, parts) => parts.written("if", "{measure.written()} | above 0")
    :unless_zero(measure, parts) => parts.written("unless", "{measure.written()} | is 0")
  }
}

fn Parts.written(self, word: Str, subject: Str) -> Text {
  otherwise = @otherwise.map(blocks => "[else]\u{a0}\n{written(blocks)}") else ""
  " [#{word} {subject}]\n{written(@body)}{otherwise}\t[/{word}]\n"
}

// Where a block stands: on `line` of `file`, and inside `scopes`, each of which has an ending in
// `withins` for the names in it. `piece` is what it gets if it includes one.
data Spot {
  scopes: List<Record>,
  piece: List<Block>,
  file: Text = "t",
  line: Int = 1,
  withins: List<Text> = ["", ""],
  is_in_join: Bool = false,
}

fn Spot.below(self, lines: Int) -> Spot { Spot { ..self, line: @line + lines } }

fn Spot.inside(self, record: Record, name: Str) -> Spot {
  Spot { ..self, scopes: @scopes + [record], withins: @withins + [" in {@placed(name)}"] }
}

// A name such as "a in item 1 of items" is placed by its last word.
fn Spot.placed(self, name: Str) -> Text {
  if name == "#join" { return name }

  key = (name.words().last() else "").cut('.').0
  name + @withins[@scopes.find_last_where(scope => scope.has(key)) else @scopes.size - 1]
}

fn Record.has(self, key: Str) -> Bool {
  match key {
    "a" => @a is not :absent
    "b" => @b is not :absent
    "tags" => @tags is not none
    "items" => @items is not none
    "home" => not @home.is_empty()
    else => false
  }
}

fn Spot.at_item(self, items: [Record], at: Int) -> Spot {
  @inside(items[at], "item {at + 1} of items")
}

fn Spot.home(self) -> Record? { @scopes.flat_map(scope => scope.home).last() }
fn Spot.tags(self) -> Few<Entry>? { @scopes.filter_map(scope => scope.tags).last() }
fn Spot.items(self) -> Few<Record>? { @scopes.filter_map(scope => scope.items).last() }

fn Spot.entry(self, key: Key) -> Entry {
  if key is :home_a { return @home()?.a else :absent }

  entries = @scopes.map(scope => if key is :a { scope.a } else { scope.b })
  entries.filter(entry => entry is not :absent).last() else :absent
}

fn Spot.printed(self, entry: Entry) -> Text {
  if @is_in_join { entry.shown.replace("\n\n", " ") } else { entry.shown }
}

fn Spot.holds(self, key: Key) -> Bool { @entry(key) is not :absent | :null | :refused }

// The letter has each line of text between bars, and a character for each line of a gap: _ for a
// blank line, and # for a line of marks.
data Expected { letter: Text = "", problems: List<Text> = [] }

fn Expected.report(edit self, name: Str, fault: Str, spot: Spot) {
  @problems.push("{spot.placed(name)} {fault} ({spot.file}, line {spot.line})")
}

// The first line begins with `lead`, and the others that aren't blank with `indent`.
fn Expected.add_text(edit self, lead: Str, text: Str, indent: Str = "") {
  for index, line in text.lines() {
    @letter.add(if line == "" { "_" } else { "|{if index == 0 { lead } else { indent }}{line}|" })
  }
}

fn Expected.shown(edit self, key: Key, spot: Spot) -> Text {
  shown = spot.printed(spot.entry(key))
  if shown == "" { @report(key.written, "is missing", spot) }
  shown
}

fn Expected.add(edit self, blocks: [Block], start: Spot) {
  var spot = start
  for block in blocks {
    @add_block(block, spot)
    spot = spot.below(block.written().count("\n"))
  }
}

fn Expected.add_block(edit self, block: Block, spot: Spot) {
  match block {
    :words => @letter.add("|Words.|")
    :blank => @letter.add("_")
    :comment => @letter.add("#")
    :field(key) => @add_text("- ", @shown(key, spot))
    :indented_field(key) => @add_text("  ", @shown(key, spot), indent: "  ")
    :optional_line(key) => @letter.add(if spot.holds(key) { "|Maybe.|" } else { "#" })
    :condition(key, parts) => @add_part(parts, spot.holds(key), spot)
    :unless(key, parts) => @add_part(parts, not spot.holds(key), spot)
    :repeat(parts) => @add_loop(parts, spot)
    :enter(parts) => @add_home(parts, spot)
    :phrase(key) => @add_sentence(key, spot)
    :list_field(style) => {
      if spot.tags()?.size == 0 { @report("tags", "has nothing to list", spot) }
      @add_text("Take ", "{spoken(@shown_tags(spot), style)}.")
    }
    :list_loop => {
      @letter.add("#")
      for tag in @shown_tags(spot) { @add_text("- ", tag) }
      @letter.add("#")
    }
    :join_items(style, parts) => {
      items = spot.items() else return @report("items", "is missing", spot)
      drafts = List.filled_by(items.size, at => part_apart(parts, spot.at_item(items, at)))
      phrases = drafts.map(draft => draft.text_lines().join(" ")).filter(item => item != "")
      @add_joined("items", drafts.flat_map(draft => draft.problems), phrases, style, parts, spot)
    }
    :join_lines(style, parts) => {
      draft = part_apart(parts, Spot { ..spot, is_in_join: true })
      @add_joined("#join", draft.problems, draft.text_lines(), style, parts, spot)
    }
    :piece(in_sentence) => @add_piece(in_sentence, spot)
    :formed(key, form) => @add_text("- ", @formed(key.written, spot.entry(key), form, spot))
    :formed_list(form, style) => {
      tags = spot.tags() else return @report("tags", "is missing", spot)
      if tags.is_empty() { @report("tags", "has nothing to list", spot) }
      var texts = List<Text>()
      for at, tag in tags {
        texts.push(@formed("item {at + 1} of tags", tag, form, spot))
      }

      @add_text("- ", spoken(texts, style))
    }
    :count => @add_text("- ", "{@shown_tags(spot).size}")
    :total(key) => @add_text("- ", dollars(@measured(:total(key), spot) else return))
    :above_zero(measure, parts) =>
      @add_part(parts, (@measured(measure, spot) else return) > 0, spot)
    :unless_zero(measure, parts) => {
      @add_part(parts, (@measured(measure, spot) else return) != 0, spot)
    }
  }
}

fn Expected.formed(edit self, name: Str, entry: Entry, form: Form, spot: Spot) -> Text {
  if form is :money { return dollars(@amount(name, entry, spot)) }
  if entry is not :day {
    @report(name, if entry.shown == "" { "is missing" } else { "isn't a date" }, spot)
  }

  "January 4, 2027"
}

fn Expected.amount(edit self, name: Str, entry: Entry, spot: Spot) -> Int {
  if cents(entry) is some(amount) { return amount }

  fault = if entry is :huge { "is too large" } else { "isn't a number" }
  @report(name, if entry.shown == "" { "is missing" } else { fault }, spot)
  0
}

// Gives a total's cents, or for another measure, a number on the same side of 0.
fn Expected.measured(edit self, measure: Measure, spot: Spot) -> Int? {
  problems_before = @problems.size
  var number = 0
  match measure {
    :exact(key) | :rounded(key) => {
      number = @amount(key.written, spot.entry(key), spot)
      if measure is :exact(_) and spot.entry(key) is :tiny { number = 1 }
    }
    :count => number = @shown_tags(spot).size
    :total(key) => {
      if spot.items() is none { @report("items", "is missing", spot) }
      for at, item in spot.items() else [] {
        alone = Spot { ..spot, scopes: [item] }
        number += @amount("{key.written} in item {at + 1} of items", alone.entry(key), spot)
      }
    }
    :total_tags => {
      if spot.tags() is none { @report("tags", "is missing", spot) }
      for at, tag in spot.tags() else [] { number += @amount("item {at + 1} of tags", tag, spot) }
    }
  }

  if @problems.size > problems_before { none } else { number }
}

fn Expected.add_loop(edit self, parts: Parts, spot: Spot) {
  items = spot.items() else return @report("items", "is missing", spot)
  if items.is_empty() { @add_part(parts, false, spot) }
  for at in 0..items.size { @add_part(parts, true, spot.at_item(items, at)) }
}

fn Expected.add_home(edit self, parts: Parts, spot: Spot) {
  if spot.home() is some(home) { return @add_part(parts, true, spot.inside(home, "home")) }
  if parts.otherwise is none { return @report("home", "is missing", spot) }

  @add_part(parts, false, spot)
}

fn Expected.add_sentence(edit self, key: Key, spot: Spot) {
  items = spot.items() else return @report("items", "is missing", spot)
  chosen = items.map(item => spot.inside(item, "")).filter(inner => inner.holds(key))
  parts = chosen.map(inner => inner.entry(key).shown.replace("\n\n", " "))
  @letter.add("|See {spoken(parts, :plain)}.|")
}

fn Expected.shown_tags(edit self, spot: Spot) -> List<Text> {
  if spot.tags() is none { @report("tags", "is missing", spot) }
  var shown = List<Text>()
  for index, tag in spot.tags() else [] {
    if tag.shown == "" { @report("item {index + 1} of tags", "is missing", spot) }
    shown.push(spot.printed(tag))
  }

  shown
}

// Fills a section's body by itself.
fn part_apart(parts: Parts, spot: Spot) -> Expected {
  var draft = Expected {}
  draft.add_part(parts, true, spot)
  draft
}

fn Expected.text_lines(self) -> List<Text> {
  @text().lines().map(line => "{line.trim()}").filter(line => line != "")
}

fn Expected.add_joined(
  edit self,
  name: Str,
  problems: [Text],
  items: [Text],
  style: Style,
  parts: Parts,
  spot: Spot,
) {
  if not problems.is_empty() {
    @problems.extend(problems)
  } else if not items.is_empty() {
    @add_text(" ", spoken(items, style))
  } else if parts.otherwise is not none {
    var draft = Expected {}
    draft.add_part(parts, false, spot)
    @problems.extend(draft.problems)
    line = draft.text_lines().join(" ")
    @letter.add(if line == "" { "#" } else { "| {line}|" })
  } else {
    @report(name, "has nothing to list", spot)
  }
}

fn Expected.add_piece(edit self, in_sentence: Bool, spot: Spot) {
  var draft = Expected { letter: "#" }
  draft.add(spot.piece, Spot { ..spot, piece: [], file: "pieces", line: 2 })
  draft.letter.add("#")
  @problems.extend(draft.problems)
  if draft.text() == "" {
    @letter.add(if in_sentence { "|- |" } else { "#" })
  } else if in_sentence {
    @add_text("- ", draft.text())
  } else {
    @add_text("  ", draft.text(), indent: "  ")
  }
}

fn Expected.add_part(edit self, parts: Parts, is_body: Bool, spot: Spot) {
  @letter.add("#")
  if is_body {
    @add(parts.body, spot.below(1))
  } else if parts.otherwise is some(blocks) {
    @add(blocks, spot.below(written(parts.body).count("\n") + 2))
  }

  @letter.add("#")
}

fn spoken(items: [Text], style: Style) -> Text {
  if style is :commas and not items.is_empty() { return items.join(", ") }

  pause = if items.any(item => item.contains(", ")) { "; " } else { ", " }
  match items {
    [] => "none"
    [only] => only
    [first, second] => "{first} {style.word} {second}"
    else => "{items[..items.size - 1].join(pause)}{pause}{style.word} {items[items.size - 1]}"
  }
}

// The parts between bars are gaps and lines of text, in turn.
fn Expected.text(self) -> Text {
  parts = @letter.split('|').list()
  var text = ""
  for index, part in parts {
    if index % 2 == 1 {
      text.add("{part}\n")
    } else if not (part.has('#') and (index == 0 or index == parts.size - 1)) {
      text.add("\n".repeat(part.split('#').map(run => run.size).max() else 0))
    }
  }

  text
}

// How the lines of a file end, and those of a letter that has it as its template.
table Ending | written: Str | printed: Str {
  lf         | "\n"         | "\n"
  cr_lf      | "\r\n"       | "\r\n"
  cr         | "\r"         | "\n"
}

data Case { shared: Record, own: Record, piece: Few<Block>, ending: Ending, piece_ending: Ending }

fn source(file: Str, text: Str, ending: Ending) -> Source {
  Source { file, text: text.replace("[", `{{`).replace("]", `}}`).replace("\n", ending.written) }
}

// A piece can't include itself, so it includes an empty one instead.
fn Case.pieces(self) -> Source {
  body = written(@piece).replace("> piece", "> empty")
  source("pieces", "[#piece piece]\n{body}[/piece]\n[#piece empty][/piece]", @piece_ending)
}

fn Case.expected(self, blocks: [Block]) -> Expected {
  var expected = Expected {}
  expected.add(blocks, Spot { scopes: [@shared, @own], piece: @piece })
  expected
}

fn Case.check(self, blocks: [Block]) {
  parsed = template.parse(source("t", written(blocks), @ending), [@pieces()])
  all = records.parse(
    @shared.json().replace_first(`"id": 1`, "\"recipients\": [{@own.json()}], \"id\": 1")
  )

  expected = @expected(blocks)
  match fill.fill(parsed, [all.shared, all.recipients[0]]) {
    :letter(letter) => {
      expect expected.problems.is_empty() and not letter.is_blank()
      expect letter == expected.text().replace("\n", @ending.printed)
    }
    :held(problems) => if expected.problems.is_empty() {
      expect expected.text().is_blank() and problems == [:empty_letter]
    } else {
      for problem in problems { check_place(problem, all) }
      expect problems.map(problem => "{problem}") == Set.of(expected.problems).keys()
    }
  }
}

// Goes where a line of the report sends its reader, who never looks outward. Each record or item on
// the way has to be there, and the value at the end has to be wrong as the line says.
fn check_place(problem: Problem, all: records.Records) {
  :field(title, fault, _) = problem else panic("a letter with problems isn't called empty")
  if title == "#join" { return }

  parts = title.split_text(" in ").list().reversed()
  own = all.recipients[0]
  key = (parts[0].words().last() else "").cut('.').0
  var value = if own.member(key) is none { all.shared } else { own }
  for part in parts {
    expect value is :record(_)
    words = part.words().list()
    value = value.follow(words[words.size - 1].split('.').map(step => "{step}"))
    if words is ["item", number, "of", _] {
      :list(items) = value else panic("{title} is in a list that isn't there")
      value = items[(number.to_int() else panic("items are numbered")) - 1]
    }
  }

  expect (value is :missing) == (fault is :missing)
  match fault {
    :not_number => expect value.as_number() is none
    :too_large => expect value.as_number() is some(number) and number.cents() is none
    :not_date => expect value.as_date() is none
    :empty => expect value is :list(_)
    else => {}
  }
}

test "letters match the model" (
  blocks: List<Block>,
  piece: Few<Block>,
  own: Record,
  has_shared_values: Bool,
  ending: Ending,
  piece_ending: Ending,
) {
  inner = Record { a: :zero, b: :absent }
  shared = if has_shared_values {
    Record {
      a: :word,
      b: :zero,
      tags: some([:zero, :word, :word]),
      items: some([inner, inner]),
      home: [inner],
    }
  } else {
    Record { a: :absent, b: :absent }
  }

  case = Case { shared, own, piece, ending, piece_ending }
  case.check(blocks)

  // A long template nearly always lacks some value, and then its text wouldn't be compared.
  case.check(blocks.filter(block => case.expected([block]).problems.is_empty()))
}

type Amount = Entry where cents(it) is not none

// Few of the records above have a whole list of good amounts.
test "letters whose values are all amounts match the model" (
  blocks: List<Block>,
  amounts: Few<Amount>,
  a: Amount,
) {
  tags: List<Entry> = amounts.map(amount => amount)
  items = tags.map(tag => Record { a: tag, b: a, home: [Record { a: tag, b: :day }] })
  own = Record { a, b: :day, tags: some(tags), items: some(items) }
  case = Case { shared: own, own, piece: [], ending: :lf, piece_ending: :lf }
  case.check(blocks.filter(block => case.expected([block]).problems.is_empty()))
}

table Fragment | text: Str {
  opening      | `{{`
  closing      | `}}`
  word         | "é "
  new_line     | "\n"
  field        | `{{a}}`
  item         | `{{.}}`
  condition    | `{{#if a}}`
  comparison   | `{{#if a | count | is 2}}`
  total        | `{{a | total}}`
  end_if       | `{{/if}}`
  repeat       | `{{#each a}}`
  end_each     | `{{/each}}`
  join         | `{{#join}}`
  join_list    | `{{#join a}}`
  end_join     | `{{/join}}`
  otherwise    | `{{else}}`
  define       | `{{#piece p}}`
  end_piece    | `{{/piece}}`
  include      | `{{> p}}`
}

test "any jumble of marks is refused at one of its lines, or filled" (fragments: List<Fragment>) {
  text = fragments.map(fragment => fragment.text).join("")
  parsed = template.parse(Source { file: "t", text }) catch mistake {
    expect 1 <= mistake.place.line <= text.lines().size
    return
  }

  if fill.fill(parsed, records.parse(`[{"a": [1, 0]}]`).recipients) is :letter(letter) {
    expect letter.ends_with("\n") and not letter.is_blank()
  }
}
