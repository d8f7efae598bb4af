import cli
import io
import system
import ./acceptance_file { Acceptance }
import ./acceptances { Settlement }
import ./changed_statements
import ./comparison
import ./copies
import ./numbering
import ./paper { Paper }
import ./report
import ./review { Chapter }

// Pairs the results in a draft paper with those in its published version, and updates a thesis's
// citations of them.
data Options {
  draft: cli.File,
  published: cli.File,
  thesis: List<cli.File>,
  key: BibKey?,       // the key by which the thesis cites the draft
  new_key: BibKey?,   // give the updated citations this key
  out: cli.File?,     // write the updated thesis into this folder
  accept: cli.File?,  // accept the entries of "Changed statements" that are pasted into this file
}
  where thesis.is_empty() == (key is none), "give both the thesis's files and --key, or neither",
    key is not none or (out is none and new_key is none), "--out and --new-key need a thesis"

Options is cli.Cli {
  draft as "DRAFT",
  published as "PUBLISHED",
  thesis as "THESIS",
  key as "--key KEY",
  new_key as "--new-key KEY",
  out as "--out DIR",
  accept as "--accept FILE"
}

type BibKey = Text where is_key(it), "expected one bibliography key"

const not_in_keys = ascii_set(" \t\r\n,%\{}\\")

fn is_key(text: Str) -> Bool {
  not text.is_empty() and text.bytes.find_in(not_in_keys) is none
}

data Failure { message: Text }

fn read_text(file: cli.File) -> Text {
  io.read_text(file.path()) catch e { fail Failure { message: "{file}: {e.reason}" } }
}

fn read_paper(file: cli.File) -> Paper {
  text = read_text(file)
  paper.read(text) catch e { fail Failure { message: "{file}:{e.line}: {e.message}" } }
}

fn read_acceptances(file: cli.File) -> List<Acceptance> {
  text = read_text(file)
  acceptance_file.read(text) catch e { fail Failure { message: "{file}:{e.line}: {e.message}" } }
}

fn read_thesis(files: [cli.File], key: Str, settled: Settlement) -> List<Chapter> {
  claim if succeeds {
    result.size == files.size and every at, chapter in result {
      review.is_reviewed(chapter, key, settled.compared, settled.decisions)
        and any read_text(file) returned text { file == files[at] and text == chapter.text }
    }
  }

  var chapters = List<Chapter>()
  for at, file in files {
    chapters.push(
      review.chapter("{file}", read_text(file), key, settled.compared, settled.decisions)
    )
    is_repeated = files[..at].any(earlier => io.is_same_file(earlier.path(), file.path())) catch e {
      fail Failure { message: "{e.unquoted()}" }
    }

    if is_repeated { fail Failure { message: "{file}: this file is given twice" } }
  }

  if chapters.all(chapter => chapter.items.is_empty()) {
    fail Failure { message: "the thesis has no citation with the key {key}" }
  }

  chapters
}

fn write_copies(out: cli.File, chapters: [Chapter], key: Str) {
  claim before copies.write(_, written) {
    written.size == chapters.size
      and every at, file in written { file.text == chapters[at].rewritten(key) }
  }

  files = chapters.map(chapter => {
    copies.File { name: copies.name_for(chapter.name), text: chapter.rewritten(key) }
  })

  copies.write(out.path(), files) catch e {
    fail Failure {
      message: match e {
        copies.Refusal(:same_name(name)) => "two files would both be copied to {out}/{name}"
        copies.Refusal(:exists(name)) =>
          "{out}/{name} exists, and won't be replaced: choose another --out"
        copies.Refusal(:bad_name(name)) => "--out can't hold a file named {name}"
        io.Error(cause) => "the updated thesis is incomplete: {cause.unquoted()}"
      },
    }
  }
}

// Returns the part of the report that needs no thesis.
fn about_papers(settled: Settlement, accept: cli.File?) -> Text {
  claim result.contains(numbering.table_of(settled.compared))
  claim result.contains(changed_statements.section(settled.compared))

  compared = settled.compared
  text = "{numbering.table_of(compared)}\n{changed_statements.section(compared)}"
  file = accept else return text
  text + acceptances.section("{file}", settled.decisions, compared)
}

// Returns whether any citation or acceptance needs the author's attention.
fn run(options: Options) -> Bool {
  claim if succeeds { io.write_stdout.calls.size == 1 }

  // The copies and the report are made from the same chapters, which are the thesis as it was read.
  claim before write_copies(_, written, given_key) {
    options.key is some(key)
      and given_key == (options.new_key else key)
      and last read_thesis(files, sought, _) returned found
      and files == options.thesis
      and sought == key
      and identical(written, found)
  }

  // Nothing is accepted but what's in the author's file.
  claim before acceptances.settle(plain, given) {
    last comparison.compare(_, _) returned found
      and identical(plain, found)
      and if options.accept is some(file) {
        last read_acceptances(source) returned read and source == file and given == read
      } else {
        given.is_empty()
      }
  }

  claim before io.write_stdout(printed) {
    last acceptances.settle(_, _) returned found
      and printed.contains(numbering.table_of(found.compared))
      and printed.contains(changed_statements.section(found.compared))
      and if options.key is some(key) {
        last read_thesis(files, sought, used) returned thesis
          and files == options.thesis
          and sought == key
          and identical(used, found)
          and printed.contains(
            report.of_citations(thesis, found.compared, options.new_key else key)
          )
      }
  }

  first = comparison.compare(read_paper(options.draft), read_paper(options.published))
  pasted = if options.accept is some(file) { read_acceptances(file) } else { [] }
  settled = acceptances.settle(first, pasted)
  var text = about_papers(settled, options.accept)
  var needs_attention = settled.decisions.any(decision => decision.needs_attention())
  if options.key is some(key) {
    chapters = read_thesis(options.thesis, key, settled)
    new_key = options.new_key else key
    text.add(report.of_citations(chapters, settled.compared, new_key))
    if options.out is some(out) {
      write_copies(out, chapters, new_key)
      text.add("\nThe updated thesis is in {out}.\n")
    } else {
      text.add("\nThis is a preview. To write the updated thesis, give --out DIR.\n")
    }

    needs_attention = needs_attention
      or chapters.any(chapter => chapter.items.any(item => report.needs_attention(item)))
  }

  io.write_stdout(text) catch e { fail Failure { message: "the report is incomplete: {e}" } }
  needs_attention
}

fn main() -> u8 {
  claim never uses files except [files.read, copies.write]

  options = cli.read<Options>("renumber") catch e { return cli.report(e) }
  needs_attention = run(options) catch e {
    return io.report(2, "renumber: {system.unquoted_line(e.message)}")
  }

  if needs_attention { 1 } else { 0 }
}
