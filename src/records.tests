import ./context { Context }
import ./unseen
import ./values { Name }

// Returns what the name means for the first recipient.
fn value_of(source: Str, name: Str) -> Value {
  records = parse(source)
  steps: List<Text> = name.split('.').map(step => "{step}")
  Context([records.shared, records.recipients[0]]).look_up(Name { steps })
}

fn refusal(source: Str) -> Text {
  _ = parse(source) catch e { return explain(e) }
  "accepted"
}

test "a number is printed as it was written" {
  written = each("0", "0.00", "-0", "19.50", "12345678901234567890123", "1e3")
  expect value_of("[\{\"n\": {written}}]", "n").printed() == "{written}"
}

test "false is a value, and text is trimmed" {
  expect value_of(`[{"paid": false}]`, "paid").printed() == "no"
  expect value_of(`[{"name": " Ann Lee\n"}]`, "name").printed() == "Ann Lee"
}

test "text loses only the whitespace at its ends" (middle: Text) {
  text = ".{middle}."
  source = "[\{\"a\": {json.encode("\u{a0} {text}\t\u{3000}")}}]"
  expect value_of(source, "a").printed() == text
}

test "null, blank text and an empty record are missing, and hide an outer value" {
  empty = each("null", `""`, `" \n\u00a0"`, `"\u200b"`, `"\ufeff "`, `{}`)
  source = `{"name": "Office", "recipients": [{"name": EMPTY}]}`.replace("EMPTY", empty)
  expect value_of(source, "name") == :missing
}

test "each character that can't be seen is a missing value" {
  for c in unseen.every_char() {
    expect value_of("[\{\"a\": {json.encode("{c}")}}]", "a") == :missing
  }
}

test "text is missing just when none of it can be seen" (
  before: unseen.Run,
  middle: Char?,
  after: unseen.Run,
) {
  text = "{before.text()}{middle.map(c => "{c}") else ""}{after.text()}"
  is_seen = middle is some(c) and not unseen.every_char().has(c)
  expect (value_of("[\{\"a\": {json.encode(text)}}]", "a") != :missing) == is_seen
}

test "a name is looked up from the recipient outward" {
  source = `{"date": "6 May", "city": "York", "recipients": [{"city": "Leeds"}]}`
  expect value_of(source, "city") == :text("Leeds")
  expect value_of(source, "date") == :text("6 May")
  expect value_of(source, "other") == :missing
}

test "only the first step of a name searches outward" {
  source = `{"home": {"city": "York", "road": "A1"}, "recipients": [{"home": {"road": "B2"}}]}`
  expect value_of(source, "home.road") == :text("B2")
  expect value_of(source, "home.city") == :missing
  expect value_of(source, "home.road.more") == :missing
}

test "a letter can't reach the list of recipients" {
  expect value_of(`{"recipients": [{"a": 1}, {"a": 2}]}`, "recipients") == :missing
  expect value_of(`{" recipients": [{"a": 1}, {"a": 2}]}`, "recipients") == :missing
}

test "a byte-order mark is skipped" {
  expect value_of("\u{feff}" + `[{"a": 1}]`, "a") == :number("1")
}

test "a file of another shape is refused" {
  expect refusal("3") == `must be a list of recipients, or a record that has "recipients"`
  expect refusal(`{"people": []}`).ends_with("is needed")
  expect refusal(`[{"a": 1}, null]`).ends_with("must be a record, in braces")
  expect refusal("[\n\{\"a\": 1,}]") == "must be JSON, but has a syntax error at line 2, column 9"
}

test "a key that's repeated, or looks as if it is, is refused with its place" {
  reason = "looks the same as another key of its record"
  expect refusal(`[{}, {"a": 1, "a": 2}]`) == "\"[1].a\": {reason}"
  expect refusal(`[{"b": [{"a": 1, "a ": 2}]}]`).ends_with(reason)
  expect refusal(`{"a": 1, "a": 2, "recipients": []}`) == "\"a\": {reason}"
  expect refusal(`{"recipients": [], "recipients\u00a0": [{"a": 1}]}`).ends_with(reason)
}

test "records may nest 1,000 deep" {
  expect refusal(`[{"a": ` + "[".repeat(998) + "]".repeat(998) + "}]") == "accepted"
  expect refusal(`[{"a": ` + "[".repeat(999) + "]".repeat(999) + "}]")
    == "is nested too deeply: the limit is 1000 levels"
}
