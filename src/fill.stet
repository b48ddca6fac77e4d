// Fills a template for one recipient.
import ./marks { Place }
import ./page { Page }
import ./phrase { Style, phrased }
import ./required { can_be_shown, has_all_values, has_values, is_single }
import ./sheet { Stroke, laid_out }
import ./template { Branches, Field, Node, Template }
import ./values { Name, Value, look_up, meaning }
import ./wording { all_strokes, item_parts, letter_lines, repeated, shown, strokes, visible_lines }

pub type Outcome = letter(Text) | held(List<Problem>)

pub type Problem = field(name: Text, fault: Fault, place: Place) | empty_letter

pub table Fault | message: Str {
  missing       | "is missing"
  not_printable | "has several values where one is needed"
  not_list      | "isn't a list"
  not_record    | "isn't a record"
  empty         | "has nothing to list"
}

Problem is Shown {
  fn text(self) -> Text {
    match self {
      :field(name, fault, place) => "{name} {fault.message} ({place})"
      :empty_letter => "the letter came out empty"
    }
  }
}

// `scopes` are the records that names are looked up in, with the recipient's last.
pub fn fill(template: Template, scopes: [Value]) -> Outcome {
  // No letter is written with a value missing, and none is held back without a reason.
  claim if result is :letter(_) { has_all_values(template.nodes, scopes) }
  claim if result is :held(problems) { problems.size > 0 }

  // A letter has just the text that its template and records give it.
  claim if result is :letter(text) {
    text == letter_lines(template, scopes).map(line => line + template.line_ending.bytes).join("")
  }

  var draft = Draft { page: Page(), problems: [] }
  draft.add_nodes(template.nodes, Context { scopes, within: none })
  if not draft.problems.is_empty() { return :held(Set.of(draft.problems).keys()) }

  lines = draft.page.finish()
  if lines.all(line => line.is_blank()) { return :held([:empty_letter]) }

  :letter(lines.map(line => line + template.line_ending).join(""))
}

// `within` tells the report which value is the innermost, as in "item 2 of loans".
type Context { scopes: List<Value>, within: Text? }

fn Context.enter(self, value: Value, description: Str) -> Context {
  Context { scopes: @scopes + [value], within: description }
}

fn Context.describe(self, name: Name) -> Text {
  within = @within else return name.written()
  if name.steps.is_empty() { within } else { "{name.written()} in {within}" }
}

fn Context.describe_item(self, list: Name, index: Size) -> Text {
  "item {index + 1} of {@describe(list)}"
}

// Filling carries on after a problem, so that one report names everything that needs mending.
type Draft { page: Page, problems: List<Problem> }

// No problem is forgotten, and there's a new one unless the values were all there.
spec fn reports_unless(before: Draft, after: Draft, is_complete: Bool) -> Bool {
  after.problems.size > before.problems.size
    or (is_complete and after.problems.size == before.problems.size)
}

// Unless there's a new problem, the page has gained just these strokes.
spec fn writes(before: Draft, after: Draft, added: [Stroke]) -> Bool {
  after.problems.size > before.problems.size or after.page.strokes == before.page.strokes + added
}

fn Draft.add_nodes(edit self, nodes: [Node], context: Context) {
  claim reports_unless(old self, self, has_all_values(nodes, context.scopes))
  claim writes(old self, self, all_strokes(nodes, context.scopes))

  for at, node in nodes {
    invariant writes(old self, self, all_strokes(nodes[..at], context.scopes))

    @add_node(node, context)
  }
}

fn Draft.add_node(edit self, node: Node, context: Context) {
  claim reports_unless(old self, self, has_values(node, context.scopes))
  claim writes(old self, self, strokes(node, context.scopes))

  match node {
    :text(text) => @page.add(text)
    :line_break => @page.end_line()
    :field(field, style) => @add_field(field, style, context)
    :silent => @page.note_mark()
    :when(name, branches) => @add_condition(name, branches, context)
    :each(field, branches) => @add_loop(field, branches, context)
    :enter(field, branches) => @add_record(field, branches, context)
    :join_items(field, style, branches) => @add_joined_items(field, style, branches, context)
    :join_lines(place, style, branches) => @add_joined_lines(place, style, branches, context)
    :piece(nodes) => @add_piece(nodes, context)
  }
}

fn Draft.add_field(edit self, field: Field, style: Style, context: Context) {
  claim reports_unless(old self, self, can_be_shown(meaning(context.scopes, field.name)))
  claim writes(old self, self, strokes(:field(field, style), context.scopes))

  value = look_up(context.scopes, field.name)
  if value is :list(items) { return @add_list(field, items, style, context) }

  text = value.printed()
    else return @reject(value, :not_printable, context.describe(field.name), field.place)

  @page.insert(text)
}

fn Draft.add_list(edit self, field: Field, items: [Value], style: Style, context: Context) {
  claim reports_unless(old self, self, items.size > 0 and every item in items { is_single(item) })
  claim writes(old self, self, [:value(phrased(items.map(item => shown(item)), style))])

  if items.is_empty() {
    @problems.push(:field(context.describe(field.name), :empty, field.place))
  }

  var parts = List<Text>()
  for index, item in items {
    invariant @page.strokes == old @page.strokes
    invariant if @problems.size == old @problems.size {
      parts == items[..index].map(done => shown(done))
    }

    if item.printed() is some(text) {
      parts.push(text)
    } else {
      @reject(item, :not_printable, context.describe_item(field.name, index), field.place)
    }
  }

  @page.insert(phrase.join(parts, style))
}

fn Draft.add_condition(edit self, name: Name, branches: Branches, context: Context) {
  claim reports_unless(old self, self, has_values(:when(name, branches), context.scopes))
  claim writes(old self, self, strokes(:when(name, branches), context.scopes))

  @page.note_mark()
  if look_up(context.scopes, name).counts() {
    @add_nodes(branches.body, context)
  } else {
    @add_nodes(branches.otherwise, context)
  }
}

// A list that's missing isn't taken for an empty one, or a misspelled name could tell everyone that
// they owe nothing.
fn Draft.add_loop(edit self, field: Field, branches: Branches, context: Context) {
  claim reports_unless(old self, self, has_values(:each(field, branches), context.scopes))
  claim writes(old self, self, strokes(:each(field, branches), context.scopes))

  @page.note_mark()
  value = look_up(context.scopes, field.name)
  :list(items) =
    value else return @reject(value, :not_list, context.describe(field.name), field.place)

  if items.is_empty() { @add_nodes(branches.otherwise, context) }
  for index, item in items {
    invariant items.size == 0
      or writes(old self, self, [:mark] + repeated(branches, items[..index], context.scopes))

    @add_item(field, index, item, branches.body, context)
  }
}

// An item that's missing has no names, so all of them would be taken from the records around it.
fn Draft.add_item(
  edit self,
  list: Field,
  index: Size,
  item: Value,
  body: [Node],
  context: Context,
) {
  claim reports_unless(
    old self,
    self,
    item is not :missing and has_all_values(body, context.scopes + [item]),
  )
  claim writes(old self, self, all_strokes(body, context.scopes + [item]))

  description = context.describe_item(list.name, index)
  if item is :missing {
    return @problems.push(:field(description, :missing, list.place))
  }

  @add_nodes(body, context.enter(item, description))
}

fn Draft.add_record(edit self, field: Field, branches: Branches, context: Context) {
  claim reports_unless(old self, self, has_values(:enter(field, branches), context.scopes))
  claim writes(old self, self, strokes(:enter(field, branches), context.scopes))

  value = look_up(context.scopes, field.name)
  description = context.describe(field.name)
  match value {
    :record(_) => @add_nodes(branches.body, context.enter(value, description))
    :missing if not branches.otherwise.is_empty() => @add_nodes(branches.otherwise, context)
    else => @reject(value, :not_record, description, field.place)
  }
}

// Each item is filled on a page of its own. One that comes out blank gets no comma.
fn Draft.add_joined_items(
  edit self,
  field: Field,
  style: Style,
  branches: Branches,
  context: Context,
) {
  claim reports_unless(
    old self,
    self,
    has_values(:join_items(field, style, branches), context.scopes),
  )
  claim writes(old self, self, strokes(:join_items(field, style, branches), context.scopes))

  value = look_up(context.scopes, field.name)
  description = context.describe(field.name)
  :list(items) = value else return @reject(value, :not_list, description, field.place)

  problems_before = @problems.size
  var parts = List<Text>()
  for index, item in items {
    invariant @page.strokes == old @page.strokes
    invariant if @problems.size == problems_before {
      parts == item_parts(branches, items[..index], context.scopes)
    }

    invariant if @problems.size == problems_before {
      every done in items[..index] {
        done is not :missing and has_all_values(branches.body, context.scopes + [done])
      }
    }

    outer_page = replace(edit @page, Page())
    @add_item(field, index, item, branches.body, context)
    part = text_lines(replace(edit @page, outer_page)).join(" ")
    if not part.is_blank() { parts.push(part) }
  }

  if @problems.size > problems_before { return }
  @add_phrase(parts, style, branches.otherwise, :field(description, :empty, field.place), context)
}

fn Draft.add_joined_lines(
  edit self,
  place: Place,
  style: Style,
  branches: Branches,
  context: Context,
) {
  claim reports_unless(
    old self,
    self,
    has_values(:join_lines(place, style, branches), context.scopes),
  )
  claim writes(old self, self, strokes(:join_lines(place, style, branches), context.scopes))

  problems_before = @problems.size
  parts = text_lines(@fill_apart(branches.body, context))

  if @problems.size > problems_before { return }
  @add_phrase(parts, style, branches.otherwise, :field("#join", :empty, place), context)
}

fn text_lines(take filled: Page) -> List<Text> {
  claim result == visible_lines(filled.strokes)

  spec expected = laid_out(filled.strokes).map(line => line.trim())
  lines = filled.finish().map(line => "{line.trim()}")
  prove lines == expected
  lines.filter(line => not line.is_blank())
}

// With nothing to list and no {{else}}, the sentence would have a hole, as in "Please bring ."
fn Draft.add_phrase(
  edit self,
  parts: [Text],
  style: Style,
  otherwise: [Node],
  if_empty: Problem,
  context: Context,
) {
  claim reports_unless(
    old self,
    self,
    parts.size > 0 or (otherwise.size > 0 and has_all_values(otherwise, context.scopes)),
  )
  claim writes(
    old self,
    self,
    if parts.size > 0 {
      [:value(phrased(parts, style))]
    } else {
      all_strokes(otherwise, context.scopes)
    },
  )

  if not parts.is_empty() { return @page.insert(phrase.join(parts, style)) }
  if otherwise.is_empty() { return @problems.push(if_empty) }

  @add_nodes(otherwise, context)
}

// A piece is inserted as a value is, so it can stand in a sentence or be indented as a block.
fn Draft.add_piece(edit self, nodes: [Node], context: Context) {
  claim reports_unless(old self, self, has_all_values(nodes, context.scopes))
  claim writes(old self, self, [
    :mark,
    :value(laid_out(all_strokes(nodes, context.scopes)).join("\n")),
  ])

  lines = @fill_apart(nodes, context).finish()
  @page.note_mark()
  @page.insert(lines.join("\n"))
}

// Fills the nodes on a page of their own.
fn Draft.fill_apart(edit self, nodes: [Node], context: Context) -> Page {
  claim reports_unless(old self, self, has_all_values(nodes, context.scopes))
  claim @page.strokes == old @page.strokes
  claim @problems.size > old @problems.size or result.strokes == all_strokes(nodes, context.scopes)

  outer_page = replace(edit @page, Page())
  @add_nodes(nodes, context)
  replace(edit @page, outer_page)
}

// Reports a value as missing, or else as being of the wrong kind.
fn Draft.reject(edit self, value: Value, wrong_kind: Fault, description: Str, place: Place) {
  @problems.push(:field(description, if value is :missing { :missing } else { wrong_kind }, place))
}
