// Says which values a letter needs. Only claims use this, and it's kept apart from the code that
// fills a letter so that one slip can't change both.
import time
import ./steps { Form, Measure, Tally }
import ./template { Branches, Node }
import ./values { Value, meaning }
import ./wording { all_strokes, holds, item_parts, passes, visible_lines }

// Whether the records have every value that these nodes would use.
pub spec fn has_all_values(nodes: [Node], scopes: [Value]) -> Bool {
  every node in nodes { has_values(node, scopes) }
}

pub spec fn has_values(node: Node, scopes: [Value]) -> Bool {
  match node {
    :text(_) | :line_break | :silent => true
    :field(field, form, _) => can_be_shown(meaning(scopes, field.name), form)
    :tally(list, tally, _) => can_be_tallied(meaning(scopes, list.name), tally)
    :when(name, branches) => if holds(meaning(scopes, name)) {
      has_all_values(branches.body, scopes)
    } else {
      has_all_values(branches.otherwise, scopes)
    }
    :compare(field, comparison, branches) => {
      value = meaning(scopes, field.name)
      can_be_measured(value, comparison.measure)
        and if passes(value, comparison) {
          has_all_values(branches.body, scopes)
        } else {
          has_all_values(branches.otherwise, scopes)
        }
    }
    :each(field, branches) => meaning(scopes, field.name) is :list(items)
      and (items.size > 0 or has_all_values(branches.otherwise, scopes))
      and every item in items {
        item is not :missing and has_all_values(branches.body, scopes + [item])
      }
    :enter(field, branches) => match meaning(scopes, field.name) {
      :record(_) => has_all_values(branches.body, scopes + [meaning(scopes, field.name)])
      :missing => has_fallback(branches, scopes)
      else => false
    }
    :join_items(field, _, branches) => meaning(scopes, field.name) is :list(items)
      and (item_parts(branches, items, scopes).size > 0 or has_fallback(branches, scopes))
      and every item in items {
        item is not :missing and has_all_values(branches.body, scopes + [item])
      }
    :join_lines(_, _, branches) => has_all_values(branches.body, scopes)
      and (visible_lines(all_strokes(branches.body, scopes, :joined)).size > 0
        or has_fallback(branches, scopes))
    :piece(nodes) => has_all_values(nodes, scopes)
  }
}

// Whether there's an {{else}}, and the records have its values.
spec fn has_fallback(branches: Branches, scopes: [Value]) -> Bool {
  branches.otherwise.size > 0 and has_all_values(branches.otherwise, scopes)
}

pub spec fn can_be_shown(value: Value, form: Form) -> Bool {
  if value is :list(items) {
    items.size > 0 and every item in items { suits(item, form) }
  } else {
    suits(value, form)
  }
}

pub spec fn can_be_measured(value: Value, measure: Measure) -> Bool {
  if measure is :tally(tally) { can_be_tallied(value, tally) } else { is_amount(value) }
}

pub spec fn can_be_tallied(value: Value, tally: Tally) -> Bool {
  value is :list(items) and every item in items { can_contribute(item, tally) }
}

// Whether the item has what it takes to be counted, or added to a total.
pub spec fn can_contribute(item: Value, tally: Tally) -> Bool {
  item is not :missing and if tally is :total(name) { is_amount(item.follow(name.steps)) }
}

pub spec fn suits(value: Value, form: Form) -> Bool {
  match form {
    :plain => value is :text(_) | :number(_) | :flag(_)
    :money(_) => is_amount(value)
    :date => value is :text(text) and time.parsed_date(text) is some(date) and date.year > 999
  }
}

// Whether it's a number that isn't too large.
pub spec fn is_amount(value: Value) -> Bool {
  value is :text(_) | :number(_) and value.as_number()?.cents() is not none
}
