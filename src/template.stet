// Builds the tree that letters are filled from.
import ./marks { Mistake, Place, Section, Token }
import ./phrase { Style }
import ./pieces { Pieces }
import ./steps { Comparison, Form, Sign, Tally }
import ./values { Name }

// `conditions` are the names that choose the wording, in the order that they're read, with each
// piece where it's used.
pub data Template { nodes: List<Node>, conditions: List<Field>, line_ending: Text }

pub type Node =
  | text(Unbroken)
  | line_break
  | field(Field, Form, Style)
  | tally(Field, Tally, Sign?)  // It has a sign, which may be empty, if `money` follows.
  | silent                      // A mark that prints nothing, such as a comment.
  | when(Name, Branches)
  | compare(Field, Comparison, Branches)
  | each(Field, Branches)
  | enter(Field, Branches)
  | join_items(Field, Style, Branches)
  | join_lines(Place, Style, Branches)
  | piece(List<Node>)

pub type Unbroken = Text where not it.has('\n')

pub data Field { name: Name, place: Place }

// The parts before and after {{else}}. A part is empty only if the template leaves it out.
pub type Branches { pub readonly body: List<Node>, pub readonly otherwise: List<Node> }
  // A part keeps a trace of the marks that open and close it.
  claim is_between_marks(@body) and is_between_marks(@otherwise)

spec fn is_between_marks(part: [Node]) -> Bool {
  part.size == 0 or (part[0] is :silent and part[part.size - 1] is :silent)
}

pub data Source { file: Text, text: Text }

// Only the definitions of pieces are taken from `libraries`.
pub fn parse(source: Source, libraries: [Source] = []) -> Template {
  var defined: Pieces = Map()
  for library in libraries {
    _ = pieces.extract(marks.tokenize(library.file, library.text), edit defined)
  }

  tokens = pieces.extract(marks.tokenize(source.file, source.text), edit defined)
  line_ending = if source.text.contains("\r\n") { "\r\n" } else { "\n" }
  var conditions = List<Field>()
  nodes = parse_all(tokens, Nesting { defined, open_pieces: [], depth: 0 }, edit conditions)
  Template { nodes, conditions, line_ending }
}

// Deeper sections and pieces would risk overflowing the stack.
const deepest_nesting = 1000

// Where the parser is: inside `depth` sections and pieces, of which `open_pieces` are the pieces.
type Nesting { defined: read Pieces, open_pieces: List<Text>, depth: Int }

// The mark that ended a run of nodes.
type Ending = otherwise(Place) | close(Text, Place) | end

fn parse_all(tokens: [Token], nesting: Nesting, edit conditions: List<Field>) -> List<Node> {
  var at: Size = 0
  (nodes, ending) = parse_nodes(tokens, edit at, nesting, edit conditions)
  match ending {
    :end => nodes
    :otherwise(place) => fail Mistake { place, message: `{{else}} is outside any section` }
    :close(word, place) => fail Mistake { place, message: "/{word} has no #{word} before it" }
  }
}

fn parse_nodes(
  tokens: [Token],
  edit at: Size,
  nesting: Nesting,
  edit conditions: List<Field>,
) -> (List<Node>, Ending) {
  var nodes = List<Node>()
  while tokens.get(at) is some(token) {
    at += 1
    match token {
      :text(text) => nodes.push(:text(text))
      :line_break => nodes.push(:line_break)
      :mark(:field(name, form, style), place) => {
        nodes.push(:field(Field { name, place }, form, style))
      }
      :mark(:tally(name, tally, sign), place) => {
        nodes.push(:tally(Field { name, place }, tally, sign))
      }
      :mark(:comment | :define(_), _) => nodes.push(:silent)
      :mark(:include(name), place) => nodes.push(parse_piece(name, nesting, edit conditions, place))
      :mark(:open(section), place) => {
        // Whether it's a condition is known only at its end, but it goes before those inside it.
        position = conditions.size
        inner = nesting.deeper(place)
        branches = parse_branches(tokens, edit at, inner, edit conditions, section.word(), place)
        if condition_of(section, branches) is some(name) {
          conditions.insert(position, Field { name, place })
        }

        nodes.push(section_node(section, branches, place))
      }
      :mark(:otherwise, place) => return (nodes, :otherwise(place))
      :mark(:close(word), place) => return (nodes, :close(word, place))
    }
  }

  (nodes, :end)
}

fn Nesting.deeper(self, place: Place) -> Nesting {
  if @depth >= deepest_nesting {
    fail Mistake { place, message: "this is nested more than {deepest_nesting} deep" }
  }

  Nesting { ..self, depth: @depth + 1 }
}

fn parse_piece(name: Str, nesting: Nesting, edit conditions: List<Field>, place: Place) -> Node {
  piece = nesting.defined.get(name)
    else fail Mistake { place, message: "no piece is named \"{name}\"" }

  if nesting.open_pieces.has(name) {
    fail Mistake { place, message: "the piece \"{name}\" includes itself" }
  }

  var inner = nesting.deeper(place)
  inner.open_pieces.push(name)
  :piece(between_marks(parse_all(piece.tokens, inner, edit conditions)))
}

// Reads the rest of the section that `word` opened at `opened`.
fn parse_branches(
  tokens: [Token],
  edit at: Size,
  nesting: Nesting,
  edit conditions: List<Field>,
  word: Str,
  opened: Place,
) -> Branches {
  (body, ending) = parse_nodes(tokens, edit at, nesting, edit conditions)
  if ending is not :otherwise(_) {
    check_closed(ending, word, opened)
    return Branches { body: between_marks(body), otherwise: [] }
  }

  (otherwise, last_ending) = parse_nodes(tokens, edit at, nesting, edit conditions)
  check_closed(last_ending, word, opened)
  Branches { body: between_marks(body), otherwise: between_marks(otherwise) }
}

// Keeps a trace of the marks at either end, so that the page can tell their lines from blank ones.
fn between_marks(take nodes: List<Node>) -> List<Node> {
  nodes.insert(0, :silent)
  nodes.push(:silent)
  nodes
}

fn check_closed(ending: Ending, word: Str, opened: Place) {
  match ending {
    :close(closing, place) => if closing != word {
      fail Mistake { place, message: "/{closing} doesn't match the #{word} on line {opened.line}" }
    }
    :otherwise(place) => fail Mistake { place, message: `a section can have only one {{else}}` }
    :end => fail Mistake { place: opened, message: "#{word} is never closed" }
  }
}

// Any other section holds a letter back if its name is missing.
fn condition_of(section: Section, branches: Branches) -> Name? {
  match section {
    :when(name, _) | :unless(name, _) => name
    :enter(name) if not branches.otherwise.is_empty() => name
    :enter(_) | :each(_) | :join_items(_, _) | :join_lines(_) => none
  }
}

fn section_node(section: Section, take branches: Branches, place: Place) -> Node {
  match section {
    :when(name, comparison) => condition_node(Field { name, place }, comparison, branches)
    :unless(name, comparison) => {
      swapped = Branches { body: branches.otherwise, otherwise: branches.body }
      condition_node(Field { name, place }, comparison, swapped)
    }
    :each(name) => :each(Field { name, place }, branches)
    :enter(name) => :enter(Field { name, place }, branches)
    :join_items(name, style) => :join_items(Field { name, place }, style, branches)
    :join_lines(style) => :join_lines(place, style, branches)
  }
}

fn condition_node(field: Field, comparison: Comparison?, take branches: Branches) -> Node {
  match comparison {
    none => :when(field.name, branches)
    some(asked) => :compare(field, asked, branches)
  }
}
