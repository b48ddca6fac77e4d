// Reads the steps that may follow a name in a mark, each after a |.
import ./marks { Mark, Mistake, Place, parse_name }
import ./numbers { Number, Relation }
import ./phrase { Style }
import ./values { Name }

// How a value, or each item of a list, is printed.
pub type Form = plain | money(Sign) | date

// A currency sign, which may be empty. A digit in it would be read as part of the amount.
pub type Sign = Text where it.bytes.all(byte => not byte.is_digit())

// What's worked out from a list. A total has the name of the field that it adds up in each item.
pub type Tally = count | total(Name)

// A condition holds if its measure has this relation to the limit.
pub data Comparison { measure: Measure, relation: Relation, limit: Number }

pub type Measure = exact | rounded | tally(Tally)

type Step = tally(Tally) | form(Form) | style(Style) | compare(Relation, Number)

// Reads a field, such as "fees | money $ | or".
pub fn parse_field(written: Str, place: Place) -> Mark {
  (name, all_steps) = split_steps(written, place)
  var steps = all_steps, style = Style.every_one
  if steps.last() is some(:style(chosen)) {
    style = chosen
    _ = steps.pop()
  }

  match steps {
    [] => :field(name, :plain, style)
    [:form(form)] => :field(name, form, style)
    [:tally(tally)] => :tally(name, tally, none)
    [:tally(tally), :form(:money(sign))] => :tally(name, tally, sign)
    else => fail Mistake { place, message: field_order }
  }
}

const field_order =
  "a field may have count or total, then money, then a style; or date, then a style"

// Reads what follows #if or #unless, such as "invoices | count | is 1".
pub fn parse_condition(written: Str, place: Place) -> (Name, Comparison?) {
  (name, steps) = split_steps(written, place)
  last = steps.last() else return (name, none)
  :compare(relation, limit) = last else fail Mistake { place, message: condition_order }
  measure: Measure = match steps[..steps.size - 1] {
    [] => :exact
    [:form(:money(_))] => :rounded
    [:tally(tally)] | [:tally(tally), :form(:money(_))] => :tally(tally)
    else => fail Mistake { place, message: condition_order }
  }

  (name, Comparison { measure, relation, limit })
}

const condition_order =
  "a condition's steps may be count or total, then money, and must end with one comparison"

fn split_steps(written: Str, place: Place) -> (Name, List<Step>) {
  parts = written.split('|').list()
  (parse_name(parts[0].trim(), place), parts[1..].map(step => parse_step(step.trim(), place)))
}

// A sign that has one of these has most likely swallowed the text after a mark that wasn't closed.
const braces = ascii_set(`{}`)

fn parse_step(written: Str, place: Place) -> Step {
  if Style.all.first_where(style => style.written == written) is some(style) {
    return :style(style)
  }

  (word, rest) = written.cut(' ')
  if Relation.all.first_where(relation => relation.written == word) is some(relation) {
    limit = numbers.from_text(rest else "")
      else fail Mistake { place, message: "\"{word}\" needs a number, such as -9.99" }

    return :compare(relation, limit)
  }

  match (word, rest) {
    ("count", none) => :tally(:count)
    ("total", field) => :tally(:total(parse_name(field else ".", place)))
    ("money", sign) if written.find_in(braces) is none =>
      :form(:money(parse_sign(sign else "", place)))
    ("date", none) => :form(:date)
    else => fail Mistake { place, message: "\"{written}\" isn't a step" }
  }
}

// A sign that has one of these words has most likely swallowed a step whose | was forgotten.
fn is_step_word(word: Str) -> Bool {
  word is "money" | "date" | "count" | "total"
    or Style.all.any(style => style.written == word)
    or Relation.all.any(relation => relation.written == word)
}

fn parse_sign(written: Str, place: Place) -> Sign {
  if Sign.of(written) is some(sign) and not sign.words().any(word => is_step_word(word)) {
    return sign
  }

  fail Mistake { place, message: "\"{written}\" isn't a currency sign" }
}
