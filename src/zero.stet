// Shows that zero is a real value, all the way from a record to its letter.
import ./fill
import ./required { has_all_values }
import ./sheet { Stroke, laid_out }
import ./template { Field, Template }
import ./values { Value, meaning }
import ./wording { all_strokes }

// With the template {{#if due}}{{due}}{{else}}…{{/if}}, someone whose own record has a zero gets a
// letter that shows it, whatever the other records and the {{else}} part hold.
pub proof fn zero_reaches_the_letter(template: Template, shared: Value, own: Value, due: Field) {
  require due.name.steps.size == 1
    and own.member(due.name.steps[0]) is some(:number(written))
    and written == "0"
  require template.nodes.size == 2
    and template.nodes[1] is :line_break
    and template.nodes[0] is :when(name, branches)
    and name == due.name
    and branches.body.size == 3
    and branches.body[1] is :field(field, :plain, _)
    and field == due
  claim fill.fill(template, [shared, own]) is :letter(text) and text == "0" + template.line_ending

  scopes = [shared, own]
  prove meaning(scopes, due.name) is :number(kept) and kept == "0"
  if template.nodes[0] is :when(_, parts) {
    prove all_strokes(parts.body, scopes, :kept) == [:mark, :value("0"), :mark] by {
      unfold all_strokes(parts.body, scopes, :kept) 4
    }

    prove has_all_values(parts.body, scopes)
  }

  prove has_all_values(template.nodes, scopes)
  page: [Stroke] = [:mark, :mark, :value("0"), :mark, :line_break]
  prove all_strokes(template.nodes, scopes, :kept) == page by {
    unfold all_strokes(template.nodes, scopes, :kept) 3
  }

  prove sheet.lines_of("0") == ["0"] by { unfold sheet.lines_of("0") }
  prove not sheet.is_invisible("0") by { prove utf8_chars("0")[0] == '0' }
  prove sheet.sheet_after(page)
      == sheet.Sheet { rows: [:text("0")], current: [], has_mark: false } by {
    unfold sheet.sheet_after(page) 6
  }

  prove laid_out(page) == ["0"]
}
