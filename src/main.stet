// letters TEMPLATE RECORDS OUT
//
// Reads the files, and saves the letters and the report. No other module uses a port.
import cli
import file_trees
import io
import system
import ./batch { Batch }
import ./file_names { Naming }
import ./records
import ./report
import ./template { Source }

// Fills a template for each recipient. Writes the letters in OUT/letters, and lists those that were
// held back in OUT/report.txt.
data Options {
  template: cli.File,      // the letter's text, with marks such as {{name}}
  records: cli.File,       // a JSON list of recipients
  out: cli.File,           // a new or empty folder
  pieces: List<cli.File>,  // a file of pieces that the template uses
  label: Text = "name",    // the field that names a recipient's file and entry in the report
  no_numbers: Bool,        // name each file by its label alone, without the recipient's position
}

Options is cli.Cli {
  template as "TEMPLATE"
  records as "RECORDS"
  out as "OUT"
  pieces as "--pieces FILE"
  label as "--label FIELD"
  no_numbers as "--no-numbers"
}

const some_held_back: u8 = 1
const bad_input: u8 = 2
const not_saved: u8 = 3

type BadInput { message: Text }

fn read_source(file: cli.File) -> Source {
  text = io.read_text(file.path()) catch e { fail BadInput { message: e.unquoted() } }
  Source { file: file.text(), text }
}

fn read_batch(options: Options) -> Batch {
  source = read_source(options.template)
  libraries = options.pieces.map(file => read_source(file))
  parsed = template.parse(source, libraries) catch mistake {
    fail BadInput { message: "{mistake.place}: {mistake.message}" }
  }

  json = read_source(options.records)
  all_records = records.parse(json.text) catch e {
    fail BadInput { message: "{json.file}: {records.explain(e)}" }
  }

  naming: Naming = if options.no_numbers { :label_alone } else { :numbered }
  batch.prepare(parsed, all_records, options.label, naming)
}

// The folder appears whole or not at all. One that has files in it is refused, or an old letter
// could be sent to someone whose new one was held back.
fn save(prepared: Batch, out: Path) {
  tree_options = system.TreeOptions {
    max_total_bytes: Size.largest(),
    max_entries: Size.largest(),
    mode: 0o666,
    allow_empty_target: true,
  }

  file_trees.save_tree_with(out, tree_options, (edit tree) => {
    tree.add_folder("letters")
    for letter in prepared.letters {
      tree.add_file("letters/{letter.file_name}", fill: add => add(letter.text))
    }

    tree.add_file("report.txt", fill: add => add(report.full_text(prepared)))
  })
}

fn complain(exit_code: u8, message: Str) -> u8 {
  io.report(exit_code, "letters: {system.unquoted_line(message)}")
}

fn main() -> u8 {
  options = cli.read<Options>("letters") catch e { return cli.report(e) }
  prepared = read_batch(options) catch e { return complain(bad_input, e.message) }
  save(prepared, options.out.path()) catch e {
    reason: Text = match e.code {
      "exists" => "it's already there, so name a new or empty folder"
      "busy" => "another run is writing it"
      else => "{e}"
    }

    return complain(not_saved, "can't save {options.out.text()}: {reason}")
  }

  Console.print(report.summary(prepared))
  if prepared.held.is_empty() { 0 } else { some_held_back }
}
