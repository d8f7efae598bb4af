import cli
import io
import system
import ./comparison
import ./numbering
import ./paper { Paper }

// Pairs the results in a draft paper with those in its published version.
data Options { draft: cli.File, published: cli.File }

Options is cli.Cli { draft as "DRAFT", published as "PUBLISHED" }

data Failure { message: Text }

fn read_text(file: cli.File) -> Text {
  io.read_text(file.path()) catch e { fail Failure { message: "{file}: {e.reason}" } }
}

fn read_paper(file: cli.File) -> Paper {
  text = read_text(file)
  paper.read(text) catch e { fail Failure { message: "{file}:{e.line}: {e.message}" } }
}

fn run(options: Options) {
  compared = comparison.compare(read_paper(options.draft), read_paper(options.published))
  report = "{numbering.table_of(compared)}\n{numbering.changed_statements(compared)}"
  io.write_stdout(report) catch e { fail Failure { message: "the report is incomplete: {e}" } }
}

fn main() -> u8 {
  options = cli.read<Options>("renumber") catch e { return cli.report(e) }
  run(options) catch e {
    return io.report(2, "renumber: {system.unquoted_line(e.message)}")
  }

  0
}
