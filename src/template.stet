// Builds the tree that letters are filled from.
import ./marks { Place }
import ./values { Name }

pub data Template { nodes: List<Node>, line_ending: Text }

pub type Node = text(Text) | line_break | field(Field)

pub data Field { name: Name, place: Place }

pub data Source { file: Text, text: Text }

pub fn parse(source: Source) -> Template {
  var nodes = List<Node>()
  for token in marks.tokenize(source.file, source.text) {
    nodes.push(match token {
      :text(text) => :text(text)
      :line_break => :line_break
      :mark(:field(name), place) => :field(Field { name, place })
    })
  }

  Template { nodes, line_ending: if source.text.contains("\r\n") { "\r\n" } else { "\n" } }
}
