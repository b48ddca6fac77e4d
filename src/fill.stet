// Fills a template for one recipient.
import time
import ./context { Context, title_in }
import ./findings { Findings }
import ./ink
import ./marks { Place }
import ./numbers { Cents, Number }
import ./page { Page }
import ./phrase { Style, phrased }
import ./problems { Fault, Problem }
import ./reasons {
  Reason, all_contribution_reasons, all_reasons, as_reasons, contribution_reasons, fault_in,
  has_text, item_reasons, list_field_reasons, measure_reasons, reasons, reasons_to_hold,
  tally_reasons,
}
import ./required { has_all_values, is_amount, suits }
import ./sheet { Stroke, is_invisible, laid_out }
import ./steps { Comparison, Form, Measure, Sign, Tally }
import ./template { Branches, Field, Node, Template }
import ./values { Name, Value, meaning }
import ./wording {
  all_strokes, cents_of, field_stroke, items_of, measured, tallied, item_parts, join_strokes,
  letter_lines, one_line, repeated, shown, strokes, visible_lines,
}

pub type Outcome = letter(Text) | held(List<Problem>)

// `scopes` are the records that names are looked up in, with the recipient's last.
pub fn fill(template: Template, scopes: [Value]) -> Outcome {
  // No letter is written with a value missing, and a complete one is written unless it has no text.
  claim (result is :letter(_))
    == (has_all_values(template.nodes, scopes) and has_text(template, scopes))

  // One that's held back has a problem. Each problem is a real one, and none is left out.
  claim if result is :held(problems) {
    problems.size > 0
      and every given in as_reasons(problems) { reasons_to_hold(template, scopes).has(given) }
      and every real in reasons_to_hold(template, scopes) { as_reasons(problems).has(real) }
  }

  // None is given twice.
  claim if result is :held(problems) { problems.all_distinct(problem => problem) }

  // A letter has just the text that its template and records give it.
  claim if result is :letter(text) {
    text == letter_lines(template, scopes).map(line => line + template.line_ending.bytes).join("")
  }

  var draft = Draft { page: Page(), problems: Findings() }
  draft.add_nodes(template.nodes, Context(scopes))

  if draft.problems.count > 0 { return :held(draft.problems.each_once()) }

  lines = draft.page.finish()
  if lines.all(line => ink.is_blank(line)) { return :held([:empty_letter]) }

  :letter(lines.map(line => line + template.line_ending).join(""))
}

// Filling carries on after a problem, so that one report names everything that needs mending.
type Draft { page: Page, problems: Findings }

// The draft has gained just these problems, and has forgotten none.
spec fn reports(before: Draft, after: Draft, added: [Reason]) -> Bool {
  after.problems.count == before.problems.count + added.size
    and as_reasons(after.problems.history) == as_reasons(before.problems.history) + added
}

// Unless there's a new problem, the page has gained just these strokes.
spec fn writes(before: Draft, after: Draft, added: [Stroke]) -> Bool {
  after.problems.count > before.problems.count or after.page.strokes == before.page.strokes + added
}

spec fn fills(before: Draft, after: Draft, node: Node, context: Context) -> Bool {
  reports(before, after, reasons(node, context.view()))
    and writes(before, after, strokes(node, context.values(), context.value_lines))
}

fn Draft.add_nodes(edit self, nodes: [Node], context: Context) {
  claim reports(old self, self, all_reasons(nodes, context.view()))
  claim writes(old self, self, all_strokes(nodes, context.values(), context.value_lines))

  for node in nodes { @add_node(node, context) }
}

fn Draft.add_node(edit self, node: Node, context: Context) {
  claim fills(old self, self, node, context)

  match node {
    :text(text) => @page.add(text)
    :line_break => @page.end_line()
    :field(field, form, style) => @add_field(field, form, style, context)
    :tally(list, tally, sign) => @add_tally(list, tally, sign, context)
    :silent => @page.note_mark()
    :when(name, branches) => @add_condition(name, branches, context)
    :compare(field, comparison, branches) => @add_comparison(field, comparison, branches, context)
    :each(field, branches) => @add_loop(field, branches, context)
    :enter(field, branches) => @add_record(field, branches, context)
    :join_items(field, style, branches) => @add_joined_items(field, style, branches, context)
    :join_lines(place, style, branches) => @add_joined_lines(place, style, branches, context)
    :piece(nodes) => @add_piece(nodes, context)
  }
}

fn Draft.add_field(edit self, field: Field, form: Form, style: Style, context: Context) {
  claim fills(old self, self, :field(field, form, style), context)

  value = context.look_up(field.name)
  if value is :list(items) { return @add_list(field, items, form, style, context) }

  text = printed(value, form) catch fault {
    return @reject(value, fault, context.title(field.name), field.place)
  }

  @add_value(text, context)
}

fn Draft.add_list(
  edit self,
  field: Field,
  items: [Value],
  form: Form,
  style: Style,
  context: Context,
) {
  claim reports(
    old self,
    self,
    if items.size == 0 {
      [:field(context.view().title(field.name), :empty, field.place)]
    } else {
      list_field_reasons(field, items, form, context.view())
    },
  )
  claim writes(old self, self, [
    field_stroke(phrased(items.map(item => shown(item, form)), style), context.value_lines),
  ])

  if items.is_empty() {
    @problems.add(:field(context.title(field.name), :empty, field.place))
  }

  var parts = List<Text>()
  for index, item in items {
    invariant items.size == 0
      or reports(old self, self, list_field_reasons(field, items[..index], form, context.view()))
    invariant if @problems.count == old @problems.count {
      parts == items[..index].map(done => shown(done, form))
    }

    parts.push(printed(item, form)) catch fault {
      @reject(item, fault, context.item_title(field.name, index), field.place)
    }
  }

  @add_value(phrase.join(parts, style), context)
}

// Returns what a letter shows for a single value, or fails with a Fault.
fn printed(value: Value, form: Form) -> Text {
  claim succeeds == suits(value, form)
  claim if succeeds { result == shown(value, form) and not is_invisible(result) }
  claim if fails fault { fault == fault_in(value, form) }

  match form {
    :plain => value.printed() else fail Fault.not_printable
    :money(sign) => numbers.money(cents_in(value), sign)
    :date => {
      date = value.as_date() else fail Fault.not_date
      "{time.month_names[date.month - 1]} {date.day}, {date.year}"
    }
  }
}

fn cents_in(value: Value) -> Cents {
  claim succeeds == is_amount(value)
  claim if succeeds { result == cents_of(value) }
  claim if fails fault { fault == fault_in(value, :money("")) }

  number = value.as_number() else fail Fault.not_number
  number.cents() else fail Fault.too_large
}

// A count is worked out in cents, as a total is, so that `money` and the comparisons can take
// either one. Only a count that's printed as it is has to be turned back.
const cents_per_counted_item = 100

fn Draft.add_tally(edit self, list: Field, tally: Tally, sign: Sign?, context: Context) {
  claim fills(old self, self, :tally(list, tally, sign), context)

  cents = @work_out(list, tally, context) else return
  text = if tally is :count and sign is none {
    (cents / cents_per_counted_item).text()
  } else {
    numbers.money(cents, sign else "")
  }

  @add_value(text, context)
}

// Returns a list's count or total in cents, or else reports each value that's missing or bad.
fn Draft.work_out(edit self, list: Field, tally: Tally, context: Context) -> i128? {
  spec found = tally_reasons(list, tally, context.view())
  claim reports(old self, self, found) and @page.strokes == old @page.strokes
  claim (result is none) == (found.size > 0)
  claim if result is some(cents) {
    cents == tallied(items_of(meaning(context.values(), list.name)), tally)
  }

  value = context.look_up(list.name)
  :list(items) = value else {
    @reject(value, :not_list, context.title(list.name), list.place)
    return none
  }

  problems_before = @problems.count
  var cents: i128 = 0
  for index, item in items {
    invariant reports(
      old self,
      self,
      all_contribution_reasons(list, items[..index], tally, context.view()),
    )
    invariant if @problems.count == problems_before { cents == tallied(items[..index], tally) }

    cents += @contribution_of(list, index, item, tally, context)
  }

  if @problems.count > problems_before { none } else { cents }
}

// Returns the cents that an item adds to a tally. They mean nothing if it reports a problem.
fn Draft.contribution_of(
  edit self,
  list: Field,
  index: Size,
  item: Value,
  tally: Tally,
  context: Context,
) -> Cents {
  claim reports(old self, self, contribution_reasons(list, index, item, tally, context.view()))
  claim @page.strokes == old @page.strokes
  claim if @problems.count == old @problems.count {
    result == if tally is :total(name) { cents_of(item.follow(name.steps)) } else { 100 }
  }

  if item is :missing {
    @problems.add(:field(context.item_title(list.name, index), :missing, list.place))
    return 0
  }

  :total(name) = tally else return cents_per_counted_item

  // Unlike look_up, this never borrows an amount from a record further out.
  amount = item.follow(name.steps)
  cents_in(amount) catch fault {
    @reject(amount, fault, title_in(context.item_title(list.name, index), name), list.place)
    0
  }
}

fn Draft.add_value(edit self, text: Str, context: Context) {
  claim identical(@problems, old @problems)
  claim @page.strokes == old @page.strokes + [field_stroke(text, context.value_lines)]

  if context.value_lines is :kept or not text.has('\n') { return @page.insert(text) }

  var apart = Page()
  apart.insert(text)
  @page.insert(as_one_line(apart))
}

fn Draft.add_condition(edit self, name: Name, branches: Branches, context: Context) {
  claim fills(old self, self, :when(name, branches), context)

  @page.note_mark()
  if context.look_up(name).counts() {
    @add_nodes(branches.body, context)
  } else {
    @add_nodes(branches.otherwise, context)
  }
}

// Without its value, neither part is used: a missing balance mustn't tell someone that they owe
// nothing.
fn Draft.add_comparison(
  edit self,
  field: Field,
  comparison: Comparison,
  branches: Branches,
  context: Context,
) {
  claim fills(old self, self, :compare(field, comparison, branches), context)

  @page.note_mark()
  number = @measure(field, comparison.measure, context) else return
  if number.relation_to(comparison.limit) == comparison.relation {
    @add_nodes(branches.body, context)
  } else {
    @add_nodes(branches.otherwise, context)
  }
}

// Returns the number to compare, or else reports why there's none.
fn Draft.measure(edit self, field: Field, measure: Measure, context: Context) -> Number? {
  spec found = measure_reasons(field, measure, context.view())
  claim reports(old self, self, found) and @page.strokes == old @page.strokes
  claim (result is none) == (found.size > 0)
  claim found.size > 0 or result == measured(meaning(context.values(), field.name), measure)

  if measure is :tally(tally) {
    return numbers.from_cents(try @work_out(field, tally, context))
  }

  value = context.look_up(field.name)
  cents = cents_in(value) catch fault {
    @reject(value, fault, context.title(field.name), field.place)
    return none
  }

  if measure is :rounded { numbers.from_cents(cents) } else { value.as_number() }
}

// A list that's missing isn't taken for an empty one, or a misspelled name could tell everyone that
// they owe nothing.
fn Draft.add_loop(edit self, field: Field, branches: Branches, context: Context) {
  claim fills(old self, self, :each(field, branches), context)

  @page.note_mark()
  value = context.look_up(field.name)
  :list(items) = value else return @reject(value, :not_list, context.title(field.name), field.place)

  if items.is_empty() { @add_nodes(branches.otherwise, context) }
  for index, item in items {
    invariant items.size == 0
      or reports(old self, self, item_reasons(branches, field, items[..index], context.view()))
    invariant items.size == 0
      or writes(
        old self,
        self,
        [:mark] + repeated(branches, items[..index], context.values(), context.value_lines),
      )

    inner = @enter_item(field, index, item, context) else continue
    @add_nodes(branches.body, inner)
  }
}

// Returns the context to fill an item in, or else reports that it's missing. Such an item has no
// names, so all of them would be taken from the records around it.
fn Draft.enter_item(
  edit self,
  list: Field,
  index: Size,
  item: Value,
  context: Context,
) -> Context? {
  spec expected_title = context.view().item_title(list.name, index)
  claim @page.strokes == old @page.strokes
  claim if result is some(inner) {
    item is not :missing
      and reports(old self, self, [])
      and identical(inner.view(), context.view().inside(item, expected_title))
      and identical(inner.values(), context.values() + [item])
      and inner.value_lines == context.value_lines
  } else {
    item is :missing and reports(old self, self, [:field(expected_title, :missing, list.place)])
  }

  title = context.item_title(list.name, index)
  if item is not :missing { return context.enter(item, title) }

  @problems.add(:field(title, :missing, list.place))
  none
}

fn Draft.add_record(edit self, field: Field, branches: Branches, context: Context) {
  claim fills(old self, self, :enter(field, branches), context)

  @page.note_mark()
  value = context.look_up(field.name)
  title = context.title(field.name)
  match value {
    :record(_) => @add_nodes(branches.body, context.enter(value, title))
    :missing if not branches.otherwise.is_empty() => @add_nodes(branches.otherwise, context)
    else => @reject(value, :not_record, title, field.place)
  }
}

// Each item is filled on a page of its own. One that comes out blank gets no comma.
fn Draft.add_joined_items(
  edit self,
  field: Field,
  style: Style,
  branches: Branches,
  context: Context,
) {
  claim fills(old self, self, :join_items(field, style, branches), context)

  value = context.look_up(field.name)
  title = context.title(field.name)
  :list(items) = value else return @reject(value, :not_list, title, field.place)

  problems_before = @problems.count
  in_join = context.in_join()
  var parts = List<Text>()
  for index, item in items {
    invariant if @problems.count == problems_before {
      parts == item_parts(branches, items[..index], context.values())
    }

    invariant reports(old self, self, item_reasons(branches, field, items[..index], context.view()))

    inner = @enter_item(field, index, item, in_join) else continue
    part = as_one_line(@fill_apart(branches.body, inner))
    if not ink.is_blank(part) { parts.push(part) }
  }

  if @problems.count > problems_before { return }
  @add_phrase(parts, style, branches.otherwise, :field(title, :empty, field.place), context)
}

fn Draft.add_joined_lines(
  edit self,
  place: Place,
  style: Style,
  branches: Branches,
  context: Context,
) {
  claim fills(old self, self, :join_lines(place, style, branches), context)

  problems_before = @problems.count
  parts = text_lines(@fill_apart(branches.body, context.in_join()))

  if @problems.count > problems_before { return }
  @add_phrase(parts, style, branches.otherwise, :field("#join", :empty, place), context)
}

fn text_lines(take filled: Page) -> List<Text> {
  claim result == visible_lines(filled.strokes)

  spec expected = laid_out(filled.strokes).map(line => sheet.trimmed(line))
  lines = filled.finish().map(line => ink.trim(line))
  prove lines == expected
  lines.filter(line => not ink.is_blank(line))
}

fn as_one_line(take filled: Page) -> Text {
  claim result == one_line(filled.strokes)

  text_lines(filled).join(" ")
}

// With nothing to list and no {{else}}, the sentence would have a hole, as in "Please bring ."
fn Draft.add_phrase(
  edit self,
  parts: [Text],
  style: Style,
  otherwise: [Node],
  if_empty: Problem,
  context: Context,
) {
  proved require every part in parts { not is_invisible(part) }
  claim writes(old self, self, join_strokes(parts, style, otherwise, context.values()))
  claim if parts.size > 0 {
    reports(old self, self, [])
  } else if otherwise.size > 0 {
    reports(old self, self, all_reasons(otherwise, context.view()))
  } else {
    reports(old self, self, as_reasons([if_empty]))
  }

  if not parts.is_empty() { return @page.insert(phrase.join(parts, style)) }
  if otherwise.is_empty() { return @problems.add(if_empty) }

  line = as_one_line(@fill_apart(otherwise, context.in_join()))
  @page.note_mark()
  @page.insert(line)
}

// A piece is inserted as a value is, so it can stand in a sentence or be indented as a block.
fn Draft.add_piece(edit self, nodes: [Node], context: Context) {
  claim fills(old self, self, :piece(nodes), context)

  lines = @fill_apart(nodes, context).finish()
  @page.note_mark()
  @page.insert(lines.join("\n"))
}

// Fills the nodes on a page of their own.
fn Draft.fill_apart(edit self, nodes: [Node], context: Context) -> Page {
  claim reports(old self, self, all_reasons(nodes, context.view()))
  claim @page.strokes == old @page.strokes
  claim @problems.count > old @problems.count
    or result.strokes == all_strokes(nodes, context.values(), context.value_lines)

  outer_page = replace(edit @page, Page())
  @add_nodes(nodes, context)
  replace(edit @page, outer_page)
}

// Reports a value as missing, or else as being of the wrong kind.
fn Draft.reject(edit self, value: Value, wrong_kind: Fault, title: Str, place: Place) {
  @problems.add(:field(title, if value is :missing { :missing } else { wrong_kind }, place))
}
