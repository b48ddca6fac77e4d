// The values that letters are filled from, and which one a name means.
import time
import ./ink
import ./numbers { Number }

// Lists and records are frozen, so that entering one doesn't copy it.
pub type Value =
  | missing  // A null, a blank text, an empty record, or a name that no record has.
  | flag(Bool)
  | number(Visible)  // As it was written, so that 19.50 keeps its last digit.
  | text(Visible)
  | list(Frozen<List<Value>>)
  | record(Frozen<Map<Text, Value>>)

// A value that nobody could see would leave a hole in a letter.
pub type Visible = Text where not ink.is_blank(it)

// Inside a #join, a value's own lines are joined by spaces, so that only typed ones can be items.
pub type ValueLines = kept | joined

// The steps of a name such as `address.city`. With no steps, it means the innermost value itself.
pub data Name { steps: List<Text> }

pub fn Name.written(self) -> Text {
  if @steps.is_empty() { "." } else { @steps.join(".") }
}

// Returns none unless this is a record that has the key.
pub fn Value.member(self, key: Str) -> Value? {
  :record(members) = self else return none
  try members.get(key)
}

// Follows the steps down from this value.
pub fn Value.follow(self, steps: [Text]) -> Value {
  claim if steps.is_empty() {
    identical(result, self)
  } else if self is :record(members) and members.get(steps[0]) is some(inner) {
    identical(result, inner.follow(steps[1..]))
  } else {
    result is :missing
  }

  first = steps.first() else return self
  member = @member(first) else return :missing
  member.follow(steps[1..])
}

pub spec fn has_key(scope: Value, key: Str) -> Bool {
  scope is :record(members) and members.has(key)
}

// What a name means, for claims whose scopes have no limit on their size.
pub spec fn meaning(scopes: [Value], name: Name) -> Value {
  innermost = scopes.last() else return :missing
  if name.steps.size == 0 or has_key(innermost, name.steps[0]) {
    return innermost.follow(name.steps)
  }

  meaning(scopes[..scopes.size - 1], name)
}

// Which of the scopes a name gets its meaning from, if any.
pub spec fn source_of(scopes: [Value], name: Name) -> Int? {
  // The value is really in that record, so a report that sends its reader there is right.
  claim if result is some(at) {
    0 <= at < scopes.size and identical(meaning(scopes, name), scopes[at].follow(name.steps))
  } else {
    meaning(scopes, name) is :missing
  }

  innermost = scopes.last() else return none
  if name.steps.size == 0 or has_key(innermost, name.steps[0]) { return scopes.size - 1 }

  source_of(scopes[..scopes.size - 1], name)
}

// Returns what a letter shows for a single value, or none if this isn't one.
pub fn Value.printed(self) -> Text? {
  claim if self is :number(written) { result == written }
  claim if self is :missing { result is none }

  match self {
    :number(written) | :text(written) => written
    :flag(is_set) => if is_set { "yes" } else { "no" }
    :missing | :list(_) | :record(_) => none
  }
}

pub fn Value.as_number(self) -> Number? {
  match self {
    :number(written) => numbers.from_json(written)
    :text(text) => numbers.from_text(text)
    :missing | :flag(_) | :list(_) | :record(_) => none
  }
}

// Early years are refused, since databases export 0001-01-01 where they have no date.
pub fn Value.as_date(self) -> time.Date? {
  :text(text) = self else return none
  date = try time.Date.parse(text)
  if date.year >= 1000 { date } else { none }
}

// Whether {{#if}} includes its section. Every number counts, even zero.
pub fn Value.counts(self) -> Bool {
  claim if self is :number(_) { result }

  match self {
    :missing => false
    :flag(is_set) => is_set
    :list(items) => not items.is_empty()
    :number(_) | :text(_) | :record(_) => true
  }
}
