// Says what a letter's text is, if the records have all of its values. Only claims use this, and
// it's kept apart from the code that fills a letter so that one slip can't change both.
import time
import ./numbers { Number, most_cents }
import ./phrase { Style, phrased }
import ./sheet { Stroke, sheet_after, has_unbroken_text, is_invisible, laid_out, trimmed }
import ./steps { Comparison, Form, Measure, Sign, Tally }
import ./template { Branches, Node, Template }
import ./values { Name, Value, ValueLines, meaning }

pub spec fn letter_lines(template: Template, scopes: [Value]) -> [[u8]] {
  laid_out(all_strokes(template.nodes, scopes, :kept))
}

pub spec fn all_strokes(nodes: [Node], scopes: [Value], value_lines: ValueLines) -> [Stroke] {
  claim has_unbroken_text(result)
  claim if nodes.first() is some(:silent) { result.first() is some(:mark) }

  last = nodes.last() else return []
  all_strokes(nodes[..nodes.size - 1], scopes, value_lines) + strokes(last, scopes, value_lines)
}

pub spec fn strokes(node: Node, scopes: [Value], value_lines: ValueLines) -> [Stroke] {
  claim has_unbroken_text(result)
  claim if node is :silent { result == [:mark] }

  match node {
    :text(text) => [:text(text)]
    :line_break => [:line_break]
    :silent => [:mark]
    :field(field, form, style) => [
      field_stroke(field_text(meaning(scopes, field.name), form, style), value_lines),
    ]
    :tally(list, tally, sign) => [
      field_stroke(tally_text(items_of(meaning(scopes, list.name)), tally, sign), value_lines),
    ]
    :when(name, branches) => if holds(meaning(scopes, name)) {
      [:mark] + all_strokes(branches.body, scopes, value_lines)
    } else {
      [:mark] + all_strokes(branches.otherwise, scopes, value_lines)
    }
    :compare(field, comparison, branches) => if passes(meaning(scopes, field.name), comparison) {
      [:mark] + all_strokes(branches.body, scopes, value_lines)
    } else {
      [:mark] + all_strokes(branches.otherwise, scopes, value_lines)
    }
    :each(field, branches) => if items_of(meaning(scopes, field.name)).size > 0 {
      [:mark] + repeated(branches, items_of(meaning(scopes, field.name)), scopes, value_lines)
    } else {
      [:mark] + all_strokes(branches.otherwise, scopes, value_lines)
    }
    :enter(field, branches) => if meaning(scopes, field.name) is :missing {
      [:mark] + all_strokes(branches.otherwise, scopes, value_lines)
    } else {
      [:mark] + all_strokes(branches.body, scopes + [meaning(scopes, field.name)], value_lines)
    }
    :join_items(field, style, branches) => {
      parts = item_parts(branches, items_of(meaning(scopes, field.name)), scopes)
      join_strokes(parts, style, branches.otherwise, scopes)
    }
    :join_lines(_, style, branches) => {
      parts = visible_lines(all_strokes(branches.body, scopes, :joined))
      join_strokes(parts, style, branches.otherwise, scopes)
    }
    :piece(nodes) => [:mark, :value(laid_out(all_strokes(nodes, scopes, value_lines)).join("\n"))]
  }
}

pub spec fn field_text(value: Value, form: Form, style: Style) -> [u8] {
  :list(items) = value else return shown(value, form)
  phrased(items.map(item => shown(item, form)), style)
}

pub spec fn tally_text(items: [Value], tally: Tally, sign: Sign?) -> [u8] {
  if sign is some(text) { return as_money(tallied(items, tally), text) }
  if tally is :count { signed_decimal(items.size) } else { as_money(tallied(items, tally), "") }
}

// A count or a total, in cents.
pub spec fn tallied(items: [Value], tally: Tally) -> Int {
  claim -most_cents * items.size <= result <= most_cents * items.size by {
    if tally is :total(name) { a_total_is_bounded(items, name) }
  }

  match tally {
    :count => 100 * items.size
    :total(name) => items.sum(item => cents_of(item.follow(name.steps)))
  }
}

proof fn a_total_is_bounded(items: [Value], name: Name) {
  spec total = items.sum(item => cents_of(item.follow(name.steps)))
  claim -most_cents * items.size <= total <= most_cents * items.size

  if items.size > 0 { a_total_is_bounded(items[..items.size - 1], name) }
}

pub spec fn field_stroke(text: [u8], value_lines: ValueLines) -> Stroke {
  :value(if value_lines is :joined and text.has('\n') { one_line([:value(text)]) } else { text })
}

// A #join prints its phrase, or with no parts, its {{else}} on one line.
pub spec fn join_strokes(
  parts: [[u8]],
  style: Style,
  otherwise: [Node],
  scopes: [Value],
) -> [Stroke] {
  claim has_unbroken_text(result)

  if parts.size > 0 { return [:value(phrased(parts, style))] }

  [:mark, :value(one_line(all_strokes(otherwise, scopes, :joined)))]
}

pub spec fn repeated(
  branches: Branches,
  items: [Value],
  scopes: [Value],
  value_lines: ValueLines,
) -> [Stroke] {
  claim has_unbroken_text(result)

  last = items.last() else return []
  repeated(branches, items[..items.size - 1], scopes, value_lines)
    + all_strokes(branches.body, scopes + [last], value_lines)
}

// Every item of the list is a part of the phrase, on one line, unless it comes out blank.
pub spec fn item_parts(branches: Branches, items: [Value], scopes: [Value]) -> [[u8]] {
  last = items.last() else return []
  earlier = item_parts(branches, items[..items.size - 1], scopes)
  part = one_line(all_strokes(branches.body, scopes + [last], :joined))
  if is_invisible(part) { earlier } else { earlier + [part] }
}

pub spec fn one_line(strokes: [Stroke]) -> [u8] { visible_lines(strokes).join(" ") }

pub spec fn visible_lines(strokes: [Stroke]) -> [[u8]] {
  laid_out(strokes).map(line => trimmed(line)).filter(line => not is_invisible(line))
}

// Whether {{#if}} includes its section. Only these three values leave it out, so zero doesn't.
pub spec fn holds(value: Value) -> Bool {
  not (value is :missing | :flag(false) or (value is :list(items) and items.size == 0))
}

pub spec fn passes(value: Value, comparison: Comparison) -> Bool {
  measured(value, comparison.measure)?.relation_to(comparison.limit) == comparison.relation
}

pub spec fn measured(value: Value, measure: Measure) -> Number? {
  // Most proofs need only that the code measures the same number, and not how either does, so the
  // prover is told to look in here last.
  opaque
  match measure {
    :exact => value.as_number()
    :rounded => numbers.from_cents(cents_of(value))
    :tally(tally) => numbers.from_cents(tallied(items_of(value), tally))
  }
}

pub spec fn shown(value: Value, form: Form) -> [u8] {
  match form {
    :plain => as_written(value)
    :money(sign) => as_money(cents_of(value), sign)
    :date => as_date(as_written(value))
  }
}

spec fn as_written(value: Value) -> [u8] {
  match value {
    :number(written) | :text(written) => written
    :flag(true) => "yes"
    :flag(false) => "no"
    else => []
  }
}

spec fn as_date(text: [u8]) -> [u8] {
  date = time.parsed_date(text) else return []
  time.month_names[date.month - 1]
    + " "
    + signed_decimal(date.day)
    + ", "
    + signed_decimal(date.year)
}

pub spec fn cents_of(value: Value) -> Int {
  claim -most_cents <= result <= most_cents

  value.as_number()?.cents() else 0
}

pub spec fn as_money(cents: Int, sign: [u8]) -> [u8] {
  if cents < 0 { "-" + sign + as_figure(-cents) } else { sign + as_figure(cents) }
}

spec fn as_figure(cents: Int) -> [u8] {
  decimal_with_commas(cents / 100) + "." + zero_padded(cents % 100, 2)
}

pub spec fn items_of(value: Value) -> [Value] {
  if value is :list(items) { items } else { [] }
}

// Wherever a section stands, neither the line that it opens on nor the one that it closes on is
// left blank. A #join needs no such rule, since it prints a phrase or its {{else}} part.
pub proof fn a_section_leaves_no_blank_line(
  before: [Stroke],
  section: Node,
  after: [Stroke],
  scopes: [Value],
  value_lines: ValueLines,
) {
  require section is :when(_, _) | :compare(_, _, _) | :each(_, _) | :enter(_, _) | :silent

  spec through = before + strokes(section, scopes, value_lines)
  claim sheet_after(through + after).has_no_blank_at(sheet_after(before).rows.size)
  claim sheet_after(through + after).has_no_blank_at(sheet_after(through).rows.size)

  own = strokes(section, scopes, value_lines)
  a_section_is_between_marks(section, scopes, value_lines)

  // The opening mark keeps the first line from being blank.
  sheet.a_marked_line_is_never_blank(before + [:mark], own[1..] + after)

  // The closing mark does the same for the last.
  sheet.a_marked_line_is_never_blank(through, after)
}

proof fn a_section_is_between_marks(section: Node, scopes: [Value], value_lines: ValueLines) {
  require section is :when(_, _) | :compare(_, _, _) | :each(_, _) | :enter(_, _) | :silent
  claim strokes(section, scopes, value_lines).first() is some(:mark)
    and strokes(section, scopes, value_lines).last() is some(:mark)

  if section is :each(field, branches) {
    // A loop ends as its last pass does.
    passes_end_with_a_mark(branches, items_of(meaning(scopes, field.name)), scopes, value_lines)
  }
}

// That goes for the line of an {{else}} too, and for each pass of a loop.
pub proof fn a_part_is_between_marks(branches: Branches, scopes: [Value], value_lines: ValueLines) {
  claim is_between_marks(all_strokes(branches.body, scopes, value_lines))
  claim is_between_marks(all_strokes(branches.otherwise, scopes, value_lines))
}

spec fn is_between_marks(part: [Stroke]) -> Bool {
  part.size == 0 or (part[0] is :mark and part[part.size - 1] is :mark)
}

proof fn passes_end_with_a_mark(
  branches: Branches,
  items: [Value],
  scopes: [Value],
  value_lines: ValueLines,
) {
  claim repeated(branches, items, scopes, value_lines).last() is none | some(:mark)

  if items.last() is some(last) {
    passes_end_with_a_mark(branches, items[..items.size - 1], scopes, value_lines)
  }
}
