import ./unseen

fn mistake_in(text: Str) -> Text {
  _ = parse(Source { file: "t", text }) catch e { return "{e.place}: {e.message}" }
  "none"
}

test "a broken mark is refused, with its line" {
  expect mistake_in("a\n" + `{{name` + "\n" + `}}`) == `t, line 2: {{ has no }} on its line`
  expect mistake_in(`Dear {name}},`) == `t, line 1: }} has no {{ before it`
  expect mistake_in(`{{ }}`) == "t, line 1: a mark has no name in it"
  expect mistake_in(`{{a..b}}`) == `t, line 1: "a..b" isn't a name`
  expect mistake_in(`{{a | total b.}}`) == `t, line 1: "b." isn't a name`
  expect mistake_in(`{{a} {{b}}`) == `t, line 1: "a} {{b" isn't a name`
  expect mistake_in(`{{a | nor}}`) == `t, line 1: "nor" isn't a step`
  expect mistake_in(`{{#join a | nor}}{{/join}}`)
    == `t, line 1: only "and", "or" or "commas" can follow a | in a #join`
}

test "a broken mark is refused, whatever isn't drawn between its braces" (c: unseen.Undrawn) {
  for (text, message) in [
    (`{~{name}`, `{{ has no }} on its line`),
    (`{name}~}`, `}} has no {{ before it`),
    (`}~}~}`, `}} has no {{ before it`),
    (`}~}~}~}~}~}`, `}} has no {{ before it`),
    (`{~{~{a}~}`, `"{a" isn't a name`),
  ] {
    expect mistake_in(text.replace("~", c.text)) == "t, line 1: {message}"
  }
}

test "a step that's misspelled, or whose mark isn't closed, is refused" {
  step =
    each(["", "Money", "money$", "moneys", "date long", "count a", "or else", `money $} and {{b`])
  expect mistake_in(`{{a | ~}}`.replace("~", step)) == "t, line 1: \"{step}\" isn't a step"
}

table SignWord | text: Str | is_slip: Bool {
  dollar       | "$"       | false
  land         | "US"      | false
  krone        | "kr."     | false
  capitals     | "OR"      | false
  longer       | "ore"     | false
  places       | "2"       | true
  pattern      | "$0.00"   | true
  style        | "or"      | true
  step         | "total"   | true
}

type SignWords = List<SignWord> where 1 <= it.size <= 3

// Each ~ is a place where a sign can stand.
const marks_with_signs: List<Text> = [
  `{{a | money ~}}`,
  `{{a | money ~ | or}}`,
  `{{a | count | money ~}}`,
  `{{a | total b | money ~}}`,
  `{{#if a | money ~ | above 0}}{{/if}}`,
  `{{#unless a | total | money ~ | is 0}}{{/unless}}`,
]

test "a sign is refused just when one of its words is a slip" (words: SignWords, gap: unseen.Run) {
  sign = words.map(word => word.text).join(" ")
  for mark in marks_with_signs {
    expect mistake_in(mark.replace("~", sign.replace(" ", "{gap.text()}\u{a0}")))
      == if words.any(word => word.is_slip) {
        "t, line 1: \"{sign}\" isn't a currency sign"
      } else {
        "none"
      }
  }
}

test "no digit and no step's word is a sign" {
  for sign in "0 1 2 3 4 5 6 7 8 9 and or commas money date count total above below is".words() {
    expect mistake_in(`{{a | money ~}}`.replace("~", sign))
      == "t, line 1: \"{sign}\" isn't a currency sign"
  }
}

test "a #join takes one style, and says so before it looks at its name" {
  steps = each("", "money", "money 2", "is x", "or else", "or | and", "or |")
  expect mistake_in(
    `{{#join @ | ~}}{{/join}}`.replace("~", steps).replace("@", each("a", "", "a..b"))
  ) == `t, line 1: only "and", "or" or "commas" can follow a | in a #join`
}

test "a brace in a sign is the mistake that's named, whatever else the sign has" {
  step = "money {each(`$}`, `2{`, `or }`)} x"
  expect mistake_in(`{{a | ~}}`.replace("~", step)) == "t, line 1: \"{step}\" isn't a step"
}

test "a comparison needs a number, written as text would have it" {
  (word, limit) = (each("above", "below", "is"), each("", "b", "$5", "1,200", "1e3", ".5", "1 2"))
  expect mistake_in(`{{#if a | ~}}{{/if}}`.replace("~", "{word} {limit}"))
    == "t, line 1: \"{word}\" needs a number, such as -9.99"
}

// Each step has a letter for its kind.
const every_step: List<(Text, Text)> = [
  ("t", "count"),
  ("t", "total b.c"),
  ("m", "money $"),
  ("d", "date"),
  ("s", "or"),
  ("c", "is 1"),
]

test "each kind of mark takes just its own orders of up to four steps" {
  var orders: List<(Text, Text)> = [("", "")]
  for _ in 0..4 {
    longer =
      orders.flat_map(order => every_step.map(step => (order.0 + step.0, "{order.1}|{step.1}")))
    orders = [("", "")] + longer
  }

  (mark, allowed) = each(
    (`{{a~}}`, "t m s tm ts ms tms d ds"),
    (`{{#if a~}}{{/if}}`, "c tc mc tmc"),
    (`{{#unless a~}}{{/unless}}`, "c tc mc tmc"),
    (`{{#join a~}}{{/join}}`, "s"),
    (`{{#join ~}}{{/join}}`, "s"),
    (`{{#each a~}}{{/each}}`, ""),
    (`{{#with a~}}{{/with}}`, ""),
  )
  for (kinds, written) in orders {
    expect (mistake_in(mark.replace("~", written)) == "none")
      == (kinds == "" or allowed.words().has(kinds))
  }
}

test "a name can't have a character that marks use" {
  name = "a{each("#", "/", ">", "!", "\{")}b"
  expect mistake_in(`{{` + name + `}}`) == "t, line 1: \"{name}\" isn't a name"
}

test "a broken section is refused" {
  expect mistake_in(`{{#if a}}` + "\n") == "t, line 1: #if is never closed"
  expect mistake_in(`{{/if}}`) == "t, line 1: /if has no #if before it"
  expect mistake_in(`{{#if a}}` + "\n" + `{{/unless}}`)
    == "t, line 2: /unless doesn't match the #if on line 1"
  expect mistake_in(`{{else}}`) == `t, line 1: {{else}} is outside any section`
  expect mistake_in(`{{#if a}}{{else}}{{else}}{{/if}}`)
    == `t, line 1: a section can have only one {{else}}`
  expect mistake_in(`{{#if a}}{{else if b}}{{/if}}`) == `t, line 1: {{else}} has to stand alone`
  expect mistake_in(`{{#if}}{{/if}}`) == "t, line 1: a mark has no name in it"
  expect mistake_in(`{{#items}}{{/items}}`) == "t, line 1: #items isn't a kind of section"
}

// Every way to write the word in capitals and small letters.
fn casings(word: Str) -> List<Text> {
  if word.is_empty() { return [""] }
  casings(word[1..]).flat_map(rest => ["{word[..1]}{rest}", "{word[..1].upper_ascii()}{rest}"])
}

fn spellings_of_else() -> List<Text> {
  "else elseif elsif elif".words().list().flat_map(word => casings(word))
}

test "any spelling of else is refused if a space and more follow it" (gap: unseen.Run) {
  for word in spellings_of_else() {
    for rest in ["b", "if b", "b.c", "not b", "b | or"] {
      mark = ["", word, "\u{a0}", rest, ""].join(gap.text())
      expect mistake_in(`{{#if a}}{{~}}{{/if}}`.replace("~", mark))
        == `t, line 1: {{else}} has to stand alone`
    }
  }
}

test "in any section, a spelling of else either parts it or is refused" (gap: unseen.Run) {
  for word in spellings_of_else() + ["^"] {
    mark = `{{` + gap.text() + word + gap.text() + `}}`
    for section in ["if", "unless", "each", "with", "join"] {
      expect mistake_in(`{{#@ a}}x~y{{/@}}`.replace("@", section).replace("~", mark))
        == if word == "else" {
          "none"
        } else {
          `t, line 1: "~" has to be written {{else}}`.replace("~", word)
        }
    }
  }
}

test "a name that's only like an else is a field" {
  name =
    each(["elif.name", "Elifa Kaya", "elsewhere b", "my elif b", "otherwise", "esle", "^a", "^ a"])
  expect mistake_in(`{{~}}`.replace("~", name)) == "none"
}

test "sections may nest 1,000 deep" {
  expect mistake_in(`{{#if a}}`.repeat(1000) + `{{/if}}`.repeat(1000)) == "none"
  expect mistake_in(`{{#if a}}`.repeat(1001)) == "t, line 1: this is nested more than 1000 deep"
}

test "a piece counts as a level of nesting" {
  text = `{{#piece p}}{{/piece}}` + `{{#if a}}`.repeat(1000) + `{{> p}}` + `{{/if}}`.repeat(1000)
  expect mistake_in(text) == "t, line 1: this is nested more than 1000 deep"
}

test "a broken piece is refused" {
  expect mistake_in(`{{#if x}}{{> a}}{{/if}}`) == `t, line 1: no piece is named "a"`
  expect mistake_in(`{{#piece a}}`) == "t, line 1: #piece is never closed"
  expect mistake_in(`{{#piece a}}{{#piece b}}{{/piece}}{{/piece}}`)
    == "t, line 1: the #piece on line 1 is still open"
  expect mistake_in(`{{#piece a}}{{/piece}}` + "\n" + `{{#piece a}}{{/piece}}`)
    == `t, line 2: the piece "a" is already defined (t, line 1)`
  expect mistake_in(`{{#piece a}}{{#if x}}{{/piece}}{{> a}}{{/if}}`)
    == "t, line 1: #if is never closed"
  expect mistake_in(`{{#piece a}}{{> b}}{{/piece}}{{#piece b}}{{> a}}{{/piece}}{{> a}}`)
    == `t, line 1: the piece "a" includes itself`
}
