// Keeps track of where a letter is being filled: which records a name is looked up in, and what the
// report calls each.
import ./reasons { View }
import ./values { Name, Value, ValueLines, has_key, meaning, source_of }

// `subject` is a record, or a list's item. If a section entered it, it has a title, such as
// "item 2 of loans".
type Scope { subject: Value, title: Text? }

// The last scope is the innermost. They're frozen, since each pass of a loop copies the list.
pub type Context { scopes: List<Frozen<Scope>>, pub readonly value_lines: ValueLines }

pub spec fn Context.values(self) -> [Value] { @scopes.map(scope => scope.subject) }

pub spec fn Context.view(self) -> View {
  View { scopes: @values(), titles: @scopes.map(scope => scope.title) }
}

pub fn Context.new(records: [Value]) -> Context {
  claim identical(result.view(), View { scopes: records, titles: records.map(_ => none) })

  Context {
    scopes: records.map(value => Frozen.of(Scope { subject: value, title: none })),
    value_lines: :kept,
  }
}

pub fn Context.enter(self, value: Value, title: Str) -> Context {
  inner = Frozen.of(Scope { subject: value, title })
  Context { scopes: @scopes + [inner], value_lines: @value_lines }
}

pub fn Context.in_join(self) -> Context { Context { ..self, value_lines: :joined } }

// Only a name's first step searches outward, so that half of one address is never completed from
// another.
pub fn Context.look_up(self, name: Name) -> Value {
  spec scopes = @values()

  // The innermost record that has the name decides, and if none has it, it's missing.
  claim if name.steps.first() is some(key) {
    every at in 0..scopes.size {
      if has_key(scopes[at], key)
          and every inner in at + 1..scopes.size { not has_key(scopes[inner], key) } {
        identical(result, scopes[at].follow(name.steps))
      }
    }
  }

  claim if name.steps.first() is some(key) and every scope in scopes { not has_key(scope, key) } {
    result is :missing
  }

  claim identical(result, meaning(scopes, name))

  at = @find_scope(name) else return :missing
  @scopes[at].subject.follow(name.steps)
}

// Returns the position of the innermost scope that has the name's first step, even as a null.
fn Context.find_scope(self, name: Name) -> Size? {
  claim result == source_of(@values(), name)

  for at, scope in reverse @scopes {
    invariant source_of(@values(), name) == source_of(@values()[..at], name)

    if name.steps.is_empty() or scope.subject.member(name.steps[0]) is not none { return at }
  }

  none
}

// A name is in the record where it's found, or if it isn't found, in the innermost.
pub fn Context.title(self, name: Name) -> Text {
  claim result == @view().title(name)

  at = @find_scope(name) else @scopes.size - 1
  if @scopes.get(at)?.title is some(title) { title_in(title, name) } else { name.written() }
}

pub fn Context.item_title(self, list: Name, index: Size) -> Text {
  "item {index + 1} of {@title(list)}"
}

pub fn title_in(record_title: Str, name: Name) -> Text {
  if name.steps.is_empty() { record_title } else { "{name.written()} in {record_title}" }
}
