// The values that letters are filled from, and how a name finds one.

// Lists and records are shared, so that entering one doesn't copy it.
pub type Value =
  | missing  // A null, a blank text, an empty record, or a name that no record has.
  | flag(Bool)
  | number(Text)  // As it was written, so that 19.50 keeps its last digit.
  | text(Text)
  | list(Frozen<List<Value>>)
  | record(Frozen<Map<Text, Value>>)

// The steps of a name such as `address.city`. With no steps, it means the innermost value itself.
pub data Name { steps: List<Text> }

pub fn Name.written(self) -> Text {
  if @steps.is_empty() { "." } else { @steps.join(".") }
}

// Returns none unless this is a record that has the key.
pub fn Value.member(self, key: Str) -> Value? {
  :record(members) = self else return none
  try members.get(key)
}

// Follows the steps down from this value.
pub fn Value.follow(self, steps: [Text]) -> Value {
  var value = self
  for step in steps { value = value.member(step) else :missing }
  value
}

// Looks a name up in `scopes`, whose last is the innermost. Only the first step searches outward,
// so that half of one address is never completed from another.
pub fn look_up(scopes: [Value], name: Name) -> Value {
  first = name.steps.first() else return scopes.last() else :missing
  for scope in reverse scopes {
    if scope.member(first) is not none { return scope.follow(name.steps) }
  }

  :missing
}

// Returns what a letter shows for a single value, or none if this isn't one.
pub fn Value.printed(self) -> Text? {
  match self {
    :number(written) | :text(written) => written
    :flag(is_set) => if is_set { "yes" } else { "no" }
    :missing | :list(_) | :record(_) => none
  }
}

// Whether {{#if}} includes its section. Every number counts, even zero.
pub fn Value.counts(self) -> Bool {
  match self {
    :missing => false
    :flag(is_set) => is_set
    :list(items) => not items.is_empty()
    :number(_) | :text(_) | :record(_) => true
  }
}
