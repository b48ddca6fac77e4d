// Fills a template for one recipient.
import ./marks { Place }
import ./page { Page }
import ./template { Field, Node, Template }
import ./values { Value, look_up }

pub type Outcome = letter(Text) | held(List<Problem>)

pub type Problem = field(name: Text, fault: Fault, place: Place) | empty_letter

pub table Fault | message: Str {
  missing       | "is missing"
  not_printable | "has several values where one is needed"
}

Problem is Shown {
  fn text(self) -> Text {
    match self {
      :field(name, fault, place) => "{name} {fault.message} ({place})"
      :empty_letter => "the letter came out empty"
    }
  }
}

// `scopes` are the records that names are looked up in, with the recipient's last.
pub fn fill(template: Template, scopes: [Value]) -> Outcome {
  var draft = Draft { page: Page(), problems: [] }
  draft.add_nodes(template.nodes, scopes)
  if not draft.problems.is_empty() { return :held(Set.of(draft.problems).keys()) }

  lines = draft.page.finish()
  if lines.all(line => line.is_empty()) { return :held([:empty_letter]) }

  :letter(lines.map(line => line + template.line_ending).join(""))
}

// Filling carries on after a problem, so that one report names everything that needs mending.
type Draft { page: Page, problems: List<Problem> }

fn Draft.add_nodes(edit self, nodes: [Node], scopes: [Value]) {
  for node in nodes {
    match node {
      :text(text) => @page.add(text)
      :line_break => @page.end_line()
      :field(field) => @add_field(field, scopes)
      :silent => @page.note_mark()
      :when(name, branches) => {
        @page.note_mark()
        is_included = look_up(scopes, name).counts()
        @add_nodes(if is_included { branches.body[..] } else { branches.otherwise[..] }, scopes)
      }
    }
  }
}

fn Draft.add_field(edit self, field: Field, scopes: [Value]) {
  value = look_up(scopes, field.name)
  if value.printed() is some(text) { return @page.insert(text) }

  fault: Fault = if value is :missing { :missing } else { :not_printable }
  @problems.push(:field(field.name.written(), fault, field.place))
}
