// Splits a template into its text, its line breaks and its marks.
import unicode
import ./ink
import ./phrase { Style }
import ./steps { Comparison, Form, Sign, Tally, parse_condition, parse_field, parse_join }
import ./values { Name }

pub data Place { file: Text, line: Int }

Place is Shown {
  fn text(self) -> Text { "{@file}, line {@line}" }
}

// Something that's wrong with a template, whatever the records say.
pub data Mistake { place: Place, message: Text }

pub type Token =
  | text(Text)  // It has no line break.
  | line_break
  | mark(Mark, Place)

pub type Mark =
  | field(Name, Form, Style)
  | tally(Name, Tally, Sign?)
  | comment
  | open(Section)
  | otherwise
  | close(Text)
  | define(Text)
  | include(Text)

pub type Section =
  | when(Name, Comparison?)
  | unless(Name, Comparison?)
  | each(Name)
  | enter(Name)
  | join_items(Name, Style)
  | join_lines(Style)

// The word after the # that opens the section, and after the / that closes it.
pub fn Section.word(self) -> Str {
  match self {
    :when(_, _) => "if"
    :unless(_, _) => "unless"
    :each(_) => "each"
    :enter(_) => "with"
    :join_items(_, _) | :join_lines(_) => "join"
  }
}

pub fn tokenize(file: Str, source: Str) -> List<Token> {
  var tokens = List<Token>()
  text = with_line_feeds(source.trim_prefix("\u{feff}"))
  for index, line in text.lines() {
    add_line(edit tokens, line, Place { file, line: index + 1 })
    tokens.push(:line_break)
  }

  tokens
}

// Some word processors end lines with CR alone, and an editor may have added one LF at the end. In
// any other file a lone CR is a stray, and mustn't add a line.
fn with_line_feeds(source: Str) -> Text {
  body = source.trim_suffix("\n")
  if body.has('\n') { source } else { body.replace("\r", "\n") }
}

fn add_line(edit tokens: List<Token>, line: Str, place: Place) {
  var rest = line
  loop {
    (text, after_opening) = cut_pair(rest, '{')
    add_text(edit tokens, text, place)
    opened = after_opening else return
    if strip_pair(opened, '{') is some(after_escape) {
      tokens.push(:text(`{{`))
      rest = after_escape
      continue
    }

    (inside, some(after_mark)) = cut_pair(opened, '}')
      else fail Mistake { place, message: `{{ has no }} on its line` }

    tokens.push(:mark(parse_mark(ink.as_seen(inside), place), place))
    rest = after_mark
  }
}

// A lone }} is most likely a mark that lost its opening, and mustn't go out in a letter.
fn add_text(edit tokens: List<Token>, text: Str, place: Place) {
  var unescaped = "", rest = text
  while cut_pair(rest, '}') is (before, some(closed)) {
    rest = strip_pair(closed, '}') else fail Mistake { place, message: `}} has no {{ before it` }
    unescaped.add(before + `}}`)
  }

  if not text.is_empty() { tokens.push(:text(unescaped + rest)) }
}

type Brace = u8 where it is '{' | '}'

// Returns the text before the first two braces that look as if they touch, and the text after them.
fn cut_pair(text: Str, brace: Brace) -> (Str, Str?) {
  from text

  var rest = text
  while rest.cut(brace).1 is some(after_first) {
    if strip_brace(after_first, brace) is some(after_pair) {
      return (text[..text.size - after_first.size - 1], after_pair)
    }

    rest = after_first
  }

  (text, none)
}

fn strip_pair(text: Str, brace: Brace) -> Str? { strip_brace(try strip_brace(text, brace), brace) }

// Returns what follows the brace, if only characters that aren't drawn come before it.
fn strip_brace(text: Str, brace: Brace) -> Str? {
  rest = unicode.split_prefix_where(text, c => ink.is_undrawn(c)).1
  if rest.get(0) == brace { rest[1..] } else { none }
}

fn parse_mark(inside: Str, place: Place) -> Mark {
  if inside.starts_with("!") { return :comment }
  if inside.strip_prefix("#") is some(opening) { return parse_opening(opening, place) }
  if inside.strip_prefix(">") is some(name) {
    return :include(parse_name(name.trim(), place).written())
  }

  if inside.strip_prefix("/") is some(word) { return :close(word.trim()) }
  if inside == "else" { return :otherwise }
  check_not_misspelled_else(inside, place)
  parse_field(inside, place)
}

// If it were read as a field, the text after it would be left out whenever the text before it is.
fn check_not_misspelled_else(inside: Str, place: Place) {
  (word, rest) = inside.cut(' ')
  if inside != "^" and word.lower_ascii() is not "else" | "elseif" | "elsif" | "elif" { return }
  if rest is not none {
    fail Mistake { place, message: `{{else}} has to stand alone` }
  }

  fail Mistake { place, message: "\"{inside}\" has to be written " + `{{else}}` }
}

fn parse_opening(opening: Str, place: Place) -> Mark {
  (word, rest) = opening.trim().cut(' ')
  subject = rest else ""
  if word == "piece" { return :define(parse_name(subject, place).written()) }

  :open(parse_section(word, subject, place))
}

fn parse_section(word: Str, subject: Str, place: Place) -> Section {
  match word {
    "if" | "unless" => {
      (name, comparison) = parse_condition(subject, place)
      if word == "if" { :when(name, comparison) } else { :unless(name, comparison) }
    }
    "each" => :each(parse_name(subject, place))
    "with" => :enter(parse_name(subject, place))
    "join" => {
      (name, style) = parse_join(subject, place)
      if name is some(list) { :join_items(list, style) } else { :join_lines(style) }
    }
    else => fail Mistake { place, message: "#{word} isn't a kind of section" }
  }
}

const reserved = ascii_set(`{}|#/>!`)

pub fn parse_name(written: Str, place: Place) -> Name {
  if written.is_empty() { fail Mistake { place, message: "a mark has no name in it" } }
  if written == "." { return Name { steps: [] } }

  steps: List<Text> = written.split('.').map(step => "{step.trim()}")
  if steps.any(step => step.is_empty() or step.find_in(reserved) is not none) {
    fail Mistake { place, message: "\"{written}\" isn't a name" }
  }

  Name { steps }
}
