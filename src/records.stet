// Reads the file of records, which is JSON.
import json
import ./ink
import ./values { Value }

// Deeper records would risk overflowing the stack.
const deepest_nesting = 1000

// `shared` is the record around all of the recipients, for values such as the date.
pub data Records { shared: Value, recipients: List<Value> }

// Accepts a list of recipients, or a record that has that list as its "recipients".
pub fn parse(source: [u8]) -> Records {
  // The values that the letters share don't lead to the other recipients.
  claim if succeeds { result.shared.member("recipients") is none }

  // by_name refuses a repeated key, and can say where it is.
  options = json.Options { max_depth: deepest_nesting, allow_duplicates: true }
  document = json.parse_with(source, options)
  root = document.root()
  match root.value() {
    :list(_) => Records { shared: :missing, recipients: read_recipients(root) }
    :object(members) => {
      // The list is left out, so that no letter can reach another recipient's values.
      named = by_name(members)
      var shared = Map<Text, Value>()
      for name, node in named {
        if name != "recipients" { shared[name] = read_value(node) }
      }

      list = named.get("recipients") else fail root.at("recipients").error("is needed")
      Records { shared: record_of(shared), recipients: read_recipients(list) }
    }
    else => fail root.error("must be a list of recipients, or a record that has \"recipients\"")
  }
}

// An Error prints itself for a log, with the keys in its path hidden, but the user needs them.
pub fn explain(refusal: json.Error) -> Text {
  if refusal.path.is_empty() { "{refusal}" } else { "\"{refusal.path}\": {refusal.reason}" }
}

fn read_recipients(list: json.Node) -> List<Value> {
  var recipients = List<Value>()
  for item in list.items() {
    if item.value() is not :object(_) { fail item.error("must be a record, in braces") }
    recipients.push(read_value(item))
  }

  recipients
}

fn read_value(node: json.Node) -> Value {
  // No number is taken for a missing value, or changed.
  claim if node.value() is :number(written) {
    succeeds and result is :number(kept) and kept == written
  }

  match node.value() {
    :null => :missing
    :bool(is_set) => :flag(is_set)
    :number(written) => :number(written)
    :text(text) => {
      trimmed = ink.trim(text)
      if ink.is_blank(trimmed) { :missing } else { :text(trimmed) }
    }
    :list(items) => :list(Frozen.of(items.map(item => read_value(item))))
    :object(members) => {
      var record = Map<Text, Value>()
      for name, inner in by_name(members) { record[name] = read_value(inner) }
      record_of(record)
    }
    :missing | :raw => panic("every value in a parsed document is there, and was parsed")
  }
}

// Keys are spelled as the names in marks are. If two then match, nobody could tell which was meant.
fn by_name(members: json.Members) -> Map<Text, json.Node> {
  var named = Map<Text, json.Node>()
  for member in members {
    name = ink.as_seen(member.name)
    if named.has(name) {
      fail member.value.error("looks the same as another key of its record")
    }

    named[name] = member.value
  }

  named
}

fn record_of(take members: Map<Text, Value>) -> Value {
  if members.is_empty() { :missing } else { :record(Frozen.of(members)) }
}
