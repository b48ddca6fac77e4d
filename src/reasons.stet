// Says why a letter is held back. Only claims use this, and it's kept apart from the code that
// fills a letter so that one slip can't change both.
import ./marks { Place }
import ./problems { Fault, Problem }
import ./required {
  can_be_measured, can_be_tallied, can_contribute, has_all_values, has_values, suits,
}
import ./sheet { is_invisible }
import ./steps { Form, Measure, Tally }
import ./template { Branches, Field, Node, Template }
import ./values { Name, Value, meaning, source_of }
import ./wording { all_strokes, holds, item_parts, letter_lines, passes, visible_lines }

// A Problem, whose title has no limit on its size.
pub spec type Reason = field(title: List<u8>, fault: Fault, place: Place) | empty_letter

pub spec fn as_reasons(problems: [Problem]) -> [Reason] {
  problems.map(problem => match problem {
    :field(title, fault, place) => Reason.field(title, fault, place)
    :empty_letter => :empty_letter
  })
}

pub spec fn reasons_to_hold(template: Template, scopes: [Value]) -> [Reason] {
  found = all_reasons(template.nodes, View { scopes, titles: scopes.map(_ => none) })
  if found.size == 0 and not has_text(template, scopes) { [:empty_letter] } else { found }
}

pub spec fn has_text(template: Template, scopes: [Value]) -> Bool {
  any line in letter_lines(template, scopes) { not is_invisible(line) }
}

// The records that a node sees, and what the report calls each. The recipient's own record and the
// shared one have no title.
pub spec data View { scopes: List<Value>, titles: List<List<u8>?> }

pub spec fn View.inside(self, value: Value, title: [u8]) -> View {
  View { scopes: @scopes + [value], titles: @titles + [some(title)] }
}

// A name is in the record that gives it its meaning, or if none does, in the innermost.
pub spec fn View.title(self, name: Name) -> [u8] {
  title_in(@titles.get(source_of(@scopes, name) else @scopes.size - 1) else none, name)
}

pub spec fn title_in(record_title: List<u8>?, name: Name) -> [u8] {
  within = record_title else return if name.steps.size == 0 { "." } else { name.steps.join(".") }
  if name.steps.size == 0 { within } else { name.steps.join(".") + " in " + within }
}

pub spec fn View.item_title(self, list: Name, index: Int) -> [u8] {
  "item " + signed_decimal(index + 1) + " of " + @title(list)
}

pub spec fn all_reasons(nodes: [Node], view: View) -> [Reason] {
  claim (result.size == 0) == has_all_values(nodes, view.scopes)

  last = nodes.last() else return []
  all_reasons(nodes[..nodes.size - 1], view) + reasons(last, view)
}

pub spec fn reasons(node: Node, view: View) -> [Reason] {
  // There's a reason just when the records lack a value that the node uses.
  claim (result.size == 0) == has_values(node, view.scopes)

  match node {
    :text(_) | :line_break | :silent => []
    :field(field, form, _) => match meaning(view.scopes, field.name) {
      :list(items) => if items.size == 0 {
        [reason(field, :empty, view)]
      } else {
        list_field_reasons(field, items, form, view)
      }
      else =>
        value_reasons(meaning(view.scopes, field.name), form, view.title(field.name), field.place)
    }
    :tally(list, tally, _) => tally_reasons(list, tally, view)
    :when(name, branches) => if holds(meaning(view.scopes, name)) {
      all_reasons(branches.body, view)
    } else {
      all_reasons(branches.otherwise, view)
    }
    // Without the value to compare, neither part is examined.
    :compare(field, comparison, branches) => {
      found = measure_reasons(field, comparison.measure, view)
      if found.size > 0 {
        found
      } else if passes(meaning(view.scopes, field.name), comparison) {
        all_reasons(branches.body, view)
      } else {
        all_reasons(branches.otherwise, view)
      }
    }
    :each(field, branches) => match meaning(view.scopes, field.name) {
      :list(items) => if items.size == 0 {
        all_reasons(branches.otherwise, view)
      } else {
        item_reasons(branches, field, items, view)
      }
      :missing => [reason(field, :missing, view)]
      else => [reason(field, :not_list, view)]
    }
    :enter(field, branches) => match meaning(view.scopes, field.name) {
      :record(_) => all_reasons(
        branches.body,
        view.inside(meaning(view.scopes, field.name), view.title(field.name)),
      )
      :missing => fallback_reasons(branches, reason(field, :missing, view), view)
      else => [reason(field, :not_record, view)]
    }
    // Until a join's body has its values, nobody can tell whether its {{else}} is needed.
    :join_items(field, _, branches) => match meaning(view.scopes, field.name) {
      :list(items) => {
        found = item_reasons(branches, field, items, view)
        if found.size > 0 or item_parts(branches, items, view.scopes).size > 0 { return found }

        fallback_reasons(branches, reason(field, :empty, view), view)
      }
      :missing => [reason(field, :missing, view)]
      else => [reason(field, :not_list, view)]
    }
    :join_lines(place, _, branches) => {
      found = all_reasons(branches.body, view)
      if found.size > 0
          or visible_lines(all_strokes(branches.body, view.scopes, :joined)).size > 0 {
        return found
      }

      fallback_reasons(branches, :field("#join", :empty, place), view)
    }
    :piece(nodes) => all_reasons(nodes, view)
  }
}

spec fn reason(field: Field, fault: Fault, view: View) -> Reason {
  :field(view.title(field.name), fault, field.place)
}

pub spec fn fallback_reasons(branches: Branches, without_else: Reason, view: View) -> [Reason] {
  if branches.otherwise.size == 0 { [without_else] } else { all_reasons(branches.otherwise, view) }
}

// What's wrong with the items of a list field: those that are missing, and those that are bad.
pub spec fn list_field_reasons(list: Field, items: [Value], form: Form, view: View) -> [Reason] {
  claim (result.size == 0) == every item in items { suits(item, form) }

  last = items.last() else return []
  list_field_reasons(list, items[..items.size - 1], form, view)
    + value_reasons(last, form, view.item_title(list.name, items.size - 1), list.place)
}

// What's wrong with a single value, if anything.
pub spec fn value_reasons(value: Value, form: Form, title: [u8], place: Place) -> [Reason] {
  claim (result.size == 0) == suits(value, form)

  if value is :missing { return [:field(title, :missing, place)] }
  if suits(value, form) { [] } else { [:field(title, fault_in(value, form), place)] }
}

// Why a value doesn't suit a form, if it's there at all.
pub spec fn fault_in(value: Value, form: Form) -> Fault {
  match form {
    :plain => :not_printable
    :money(_) => if value.as_number() is none { :not_number } else { :too_large }
    :date => :not_date
  }
}

pub spec fn measure_reasons(field: Field, measure: Measure, view: View) -> [Reason] {
  claim (result.size == 0) == can_be_measured(meaning(view.scopes, field.name), measure)

  if measure is :tally(tally) { return tally_reasons(field, tally, view) }
  value_reasons(meaning(view.scopes, field.name), :money(""), view.title(field.name), field.place)
}

pub spec fn tally_reasons(list: Field, tally: Tally, view: View) -> [Reason] {
  claim (result.size == 0) == can_be_tallied(meaning(view.scopes, list.name), tally)

  match meaning(view.scopes, list.name) {
    :list(items) => all_contribution_reasons(list, items, tally, view)
    :missing => [reason(list, :missing, view)]
    else => [reason(list, :not_list, view)]
  }
}

// What's wrong with the items that can't be counted or added up.
pub spec fn all_contribution_reasons(
  list: Field,
  items: [Value],
  tally: Tally,
  view: View,
) -> [Reason] {
  claim (result.size == 0) == every item in items { can_contribute(item, tally) }

  last = items.last() else return []
  all_contribution_reasons(list, items[..items.size - 1], tally, view)
    + contribution_reasons(list, items.size - 1, last, tally, view)
}

pub spec fn contribution_reasons(
  list: Field,
  index: Int,
  item: Value,
  tally: Tally,
  view: View,
) -> [Reason] {
  claim (result.size == 0) == can_contribute(item, tally)

  title = view.item_title(list.name, index)
  if item is :missing { return [:field(title, :missing, list.place)] }
  :total(name) = tally else return []

  value_reasons(item.follow(name.steps), :money(""), title_in(title, name), list.place)
}

pub spec fn item_reasons(branches: Branches, list: Field, items: [Value], view: View) -> [Reason] {
  claim (result.size == 0) == every item in items {
    item is not :missing and has_all_values(branches.body, view.scopes + [item])
  }

  last = items.last() else return []
  earlier = item_reasons(branches, list, items[..items.size - 1], view)
  title = view.item_title(list.name, items.size - 1)
  if last is :missing { return earlier + [:field(title, :missing, list.place)] }

  earlier + all_reasons(branches.body, view.inside(last, title))
}
