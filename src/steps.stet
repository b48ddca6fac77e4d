// Reads the steps that may follow a name in a mark, each after a |.
import ./marks { Mark, Mistake, Place, parse_name }
import ./phrase { Style }
import ./values { Name }

// How a value, or each item of a list, is printed.
pub type Form = plain | money(sign: Text) | date

// What's worked out from a list. A total has the name of the field that it adds up in each item.
pub type Tally = count | total(Name)

type Step = tally(Tally) | form(Form) | style(Style)

// Reads a field, such as "fees | money $ | or".
pub fn parse_field(written: Str, place: Place) -> Mark {
  (subject, _) = written.cut('|')
  name = parse_name(subject.trim(), place)
  var steps = parse_steps(written, place), style = Style.every_one
  if steps.last() is some(:style(chosen)) {
    style = chosen
    _ = steps.pop()
  }

  match steps {
    [] => :field(name, :plain, style)
    [:form(form)] => :field(name, form, style)
    [:tally(tally)] => :tally(name, tally, none)
    [:tally(tally), :form(:money(sign))] => :tally(name, tally, sign)
    else => fail Mistake { place, message: field_order }
  }
}

const field_order =
  "a field may have count or total, then money, then a style; or date, then a style"

fn parse_steps(written: Str, place: Place) -> List<Step> {
  written.split('|').list()[1..].map(step => parse_step(step.trim(), place))
}

// A sign that has one of these has most likely swallowed the text after a mark that wasn't closed.
const braces = ascii_set(`{}`)

fn parse_step(written: Str, place: Place) -> Step {
  if Style.all.first_where(style => style.written == written) is some(style) {
    return :style(style)
  }

  match written.cut(' ') {
    ("count", none) => :tally(:count)
    ("total", field) => :tally(:total(parse_name(field else ".", place)))
    ("money", sign) if written.find_in(braces) is none => :form(:money(sign else ""))
    ("date", none) => :form(:date)
    else => fail Mistake { place, message: "\"{written}\" isn't a step" }
  }
}
