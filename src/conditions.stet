// Finds the conditions that no record has, which are probably misspelled.
import ./records { Records }
import ./template { Field }
import ./values { Name, Value }

// The names that haven't been found yet, by their first step, so that the records are read once.
type Sought = Map<Text, Set<Name>>

// Returns the first use of each name that's nowhere in the records, in order.
pub fn unknown(conditions: [Field], records: Records) -> List<Field> {
  var sought: Sought = Map()
  for condition in conditions {
    first = condition.name.steps.first() else continue  // `.` is always known.
    sought.get_or_insert(first, Set()).add(condition.name)
  }

  cross_off(edit sought, records.shared)
  for record in records.recipients { cross_off(edit sought, record) }

  unfound = Set.of(sought.values().flat_map(names => names.keys()))
  var first_uses = Map<Name, Field>()
  for condition in conditions {
    if unfound.has(condition.name) { _ = first_uses.get_or_insert(condition.name, condition) }
  }

  first_uses.values()
}

// Removes the names that this value has, or any record inside it.
fn cross_off(edit sought: Sought, value: Value) {
  match value {
    :record(members) => for key, inner in members {
      if edit sought.get(key) is some(names) { names.retain(name => not has(value, name.steps)) }
      cross_off(edit sought, inner)
    }
    :list(items) => for item in items { cross_off(edit sought, item) }
    :missing | :flag(_) | :number(_) | :text(_) => {}
  }
}

// Unlike Value.follow, this tells a key whose value is null from one that isn't there.
fn has(value: Value, steps: [Text]) -> Bool {
  first = steps.first() else return true
  value.member(first) is some(inner) and has(inner, steps[1..])
}
