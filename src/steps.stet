// Reads the steps that may follow a name in a mark, each after a |.
import ./marks { Mark, Mistake, Place, parse_name }
import ./numbers { Number, Relation }
import ./phrase { Style }
import ./values { Name }

// How a value, or each item of a list, is printed.
pub type Form = plain | money(Sign) | date

// A currency sign, which may be empty. A digit in it would be read as part of the amount.
pub type Sign = Text where it.bytes.all(byte => not byte.is_digit())

// What's worked out from a list. A total has the name of the field that it adds up in each item.
pub type Tally = count | total(Name)

// A condition holds if its measure has this relation to the limit.
pub data Comparison { measure: Measure, relation: Relation, limit: Number }

pub type Measure = exact | rounded | tally(Tally)

type Step = tally(Tally) | form(Form) | style(Style) | compare(Relation, Number)

// The word that a step begins with.
type Keyword = count | total | money | date | style(Style) | compare(Relation)

fn keyword_of(word: Str) -> Keyword? {
  match word {
    "count" => :count
    "total" => :total
    "money" => :money
    "date" => :date
    else => if Style.all.first_where(style => style.written == word) is some(style) {
      :style(style)
    } else {
      :compare(try Relation.all.first_where(relation => relation.written == word))
    }
  }
}

// Reads a field, such as "fees | money $ | or".
pub fn parse_field(written: Str, place: Place) -> Mark {
  (name, all_steps) = parse_steps(written, place)
  var steps = all_steps, style = Style.every_one
  if steps.last() is some(:style(chosen)) {
    style = chosen
    _ = steps.pop()
  }

  match steps {
    [] => :field(name, :plain, style)
    [:form(form)] => :field(name, form, style)
    [:tally(tally)] => :tally(name, tally, none)
    [:tally(tally), :form(:money(sign))] => :tally(name, tally, sign)
    else => fail Mistake { place, message: field_order }
  }
}

const field_order =
  "a field may have count or total, then money, then a style; or date, then a style"

// Reads what follows #if or #unless, such as "invoices | count | is 1".
pub fn parse_condition(written: Str, place: Place) -> (Name, Comparison?) {
  (name, steps) = parse_steps(written, place)
  last = steps.last() else return (name, none)
  :compare(relation, limit) = last else fail Mistake { place, message: condition_order }
  measure: Measure = match steps[..steps.size - 1] {
    [] => :exact
    [:form(:money(_))] => :rounded
    [:tally(tally)] | [:tally(tally), :form(:money(_))] => :tally(tally)
    else => fail Mistake { place, message: condition_order }
  }

  (name, Comparison { measure, relation, limit })
}

const condition_order =
  "a condition's steps may be count or total, then money, and must end with one comparison"

// Reads what follows #join, such as "items | or". Without a name, it joins its own lines.
pub fn parse_join(written: Str, place: Place) -> (Name?, Style) {
  (subject, steps) = split_at_bars(written)
  style: Style = match steps {
    [] => :every_one
    [step] if keyword_of(step) is some(:style(chosen)) => chosen
    else => fail Mistake {
      place,
      message: `only "and", "or" or "commas" can follow a | in a #join`,
    }
  }

  (if subject.is_empty() { none } else { parse_name(subject, place) }, style)
}

// Returns what comes before the first |, and each step as it's written.
fn split_at_bars(written: Str) -> (Str, List<Str>) {
  from written

  (subject, some(steps)) = written.cut('|') else return (written.trim(), [])
  (subject.trim(), steps.split('|').map(step => step.trim()))
}

fn parse_steps(written: Str, place: Place) -> (Name, List<Step>) {
  (subject, steps) = split_at_bars(written)
  (parse_name(subject, place), steps.map(step => parse_step(step, place)))
}

fn parse_step(written: Str, place: Place) -> Step {
  (word, rest) = written.cut(' ')
  keyword = keyword_of(word) else fail not_a_step(written, place)
  match keyword {
    :count | :date | :style(_) if rest is not none => fail not_a_step(written, place)
    :count => :tally(:count)
    :total => :tally(:total(parse_name(rest else ".", place)))
    :money => :form(:money(parse_sign(rest else "", written, place)))
    :date => :form(:date)
    :style(style) => :style(style)
    :compare(relation) => {
      limit = numbers.from_text(rest else "")
        else fail Mistake { place, message: "\"{word}\" needs a number, such as -9.99" }

      :compare(relation, limit)
    }
  }
}

fn not_a_step(written: Str, place: Place) -> Mistake {
  Mistake { place, message: "\"{written}\" isn't a step" }
}

const braces = ascii_set(`{}`)

// `step` is the whole of the step that the sign is written in.
fn parse_sign(written: Str, step: Str, place: Place) -> Sign {
  // With a brace, it has most likely swallowed the text after a mark that wasn't closed.
  if written.find_in(braces) is not none { fail not_a_step(step, place) }

  // With a keyword, it has most likely swallowed a step whose | was forgotten.
  has_keyword = written.words().any(word => keyword_of(word) is not none)
  if not has_keyword and Sign.of(written) is some(sign) { return sign }

  fail Mistake { place, message: "\"{written}\" isn't a currency sign" }
}
