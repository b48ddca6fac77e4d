// Builds the tree that letters are filled from.
import ./marks { Mistake, Place, Section, Token }
import ./phrase { Style }
import ./values { Name }

pub data Template { nodes: List<Node>, line_ending: Text }

pub type Node =
  | text(Text)
  | line_break
  | field(Field, Style)
  | silent  // A mark that prints nothing, such as a comment.
  | when(Name, Branches)
  | each(Field, Branches)
  | enter(Field, Branches)
  | join_items(Field, Style, Branches)
  | join_lines(Place, Style, Branches)

pub data Field { name: Name, place: Place }

// The parts before and after {{else}}. A part is empty only if the template leaves it out.
pub data Branches { body: List<Node>, otherwise: List<Node> }

pub data Source { file: Text, text: Text }

pub fn parse(source: Source) -> Template {
  tokens = marks.tokenize(source.file, source.text)
  line_ending = if source.text.contains("\r\n") { "\r\n" } else { "\n" }
  Template { nodes: parse_all(tokens, 0), line_ending }
}

// Deeper sections would risk overflowing the stack.
const deepest_nesting = 1000

// The mark that ended a run of nodes.
type Ending = otherwise(Place) | close(Text, Place) | end

fn parse_all(tokens: [Token], depth: Int) -> List<Node> {
  var at: Size = 0
  (nodes, ending) = parse_nodes(tokens, edit at, depth)
  match ending {
    :end => nodes
    :otherwise(place) => fail Mistake { place, message: `{{else}} is outside any section` }
    :close(word, place) => fail Mistake { place, message: "/{word} has no #{word} before it" }
  }
}

fn parse_nodes(tokens: [Token], edit at: Size, depth: Int) -> (List<Node>, Ending) {
  var nodes = List<Node>()
  while tokens.get(at) is some(token) {
    at += 1
    match token {
      :text(text) => nodes.push(:text(text))
      :line_break => nodes.push(:line_break)
      :mark(:field(name, style), place) => nodes.push(:field(Field { name, place }, style))
      :mark(:comment, _) => nodes.push(:silent)
      :mark(:open(section), place) => {
        branches = parse_branches(tokens, edit at, deeper(depth, place), section.word(), place)
        nodes.push(section_node(section, branches, place))
      }
      :mark(:otherwise, place) => return (nodes, :otherwise(place))
      :mark(:close(word), place) => return (nodes, :close(word, place))
    }
  }

  (nodes, :end)
}

fn deeper(depth: Int, place: Place) -> Int {
  if depth >= deepest_nesting {
    fail Mistake { place, message: "this is nested more than {deepest_nesting} deep" }
  }

  depth + 1
}

// Reads the rest of the section that `word` opened at `opened`.
fn parse_branches(
  tokens: [Token],
  edit at: Size,
  depth: Int,
  word: Str,
  opened: Place,
) -> Branches {
  (body, ending) = parse_nodes(tokens, edit at, depth)
  if ending is not :otherwise(_) {
    check_closed(ending, word, opened)
    return Branches { body: between_marks(body), otherwise: [] }
  }

  (otherwise, last_ending) = parse_nodes(tokens, edit at, depth)
  check_closed(last_ending, word, opened)
  Branches { body: between_marks(body), otherwise: between_marks(otherwise) }
}

// Keeps a trace of the marks at either end, so that the page can tell their lines from blank ones.
fn between_marks(take nodes: List<Node>) -> List<Node> {
  nodes.insert(0, :silent)
  nodes.push(:silent)
  nodes
}

fn check_closed(ending: Ending, word: Str, opened: Place) {
  match ending {
    :close(closing, place) => if closing != word {
      fail Mistake { place, message: "/{closing} doesn't match the #{word} on line {opened.line}" }
    }
    :otherwise(place) => fail Mistake { place, message: `a section can have only one {{else}}` }
    :end => fail Mistake { place: opened, message: "#{word} is never closed" }
  }
}

fn section_node(section: Section, take branches: Branches, place: Place) -> Node {
  match section {
    :when(name) => :when(name, branches)
    :unless(name) => :when(name, Branches { body: branches.otherwise, otherwise: branches.body })
    :each(name) => :each(Field { name, place }, branches)
    :enter(name) => :enter(Field { name, place }, branches)
    :join_items(name, style) => :join_items(Field { name, place }, style, branches)
    :join_lines(style) => :join_lines(place, style, branches)
  }
}
