// Reads one version of the paper. A line that begins with ## is a mark: "## Theorem 2.3" begins a
// statement, "## Proof" or "## Proof of Theorem 2.3" a proof, and "## End" text that's ignored.
import scan
import ./cross_references { Index, Referents }
import ./names { Name, Range }
import ./notation
import ./tokens { Token }

pub data Result {
  name: Name,
  text: Text = "",  // The statement as it's written, which its tokens' spans point into.
  statement: List<Token> = [],
  proof: List<Token> = [],
  referents: Referents = Referents {},  // What the statement refers to.
  uses: List<Size> = [],                // The other results that the statement or the proof names.
}

pub fn Result.targets(self) -> List<Size> { @referents.marked.map(reference => reference.target) }

pub type Paper { pub readonly results: List<Result> }

pub data Mistake { line: Int, message: Text }

type Mark = statement(Name) | proof(Name?) | end

// A mark and the text from there to the next one.
type Block { mark: Mark, line: Int, text: Text }

pub fn read(text: Str) -> Paper {
  blocks = split_at_marks(text)
  var paper = Paper { results: [] }, index = Index()
  for block in blocks {
    if block.mark is :statement(name) { paper.add_result(name, block, edit index) }
  }

  if paper.results.is_empty() {
    fail Mistake {
      line: 1,
      message: `no result is marked: put a line such as "## Theorem 2.3" before each`,
    }
  }

  // A proof may come before its statement, so the proofs are read last.
  var latest: Name? = none
  for block in blocks {
    match block.mark {
      :statement(name) => latest = name
      :proof(named) => paper.add_proof(named else latest, block, edit index)
      :end => {}
    }
  }

  paper.follow_references(index)
  paper
}

fn split_at_marks(text: Str) -> List<Block> {
  var blocks = List<Block>()
  for index, line in text.trim_prefix("\u{feff}").lines() {
    if line.trim().strip_prefix("##") is some(heading) {
      (mark, rest) = read_mark(heading.trim()) else fail Mistake {
        line: index + 1,
        message: `expected "## Theorem 2.3" or another result, "## Proof", "## Proof of Theorem 2.3" or "## End"`,
      }

      blocks.push(Block { mark, line: index + 1, text: rest })
    } else if edit blocks.last() is some(block) {
      block.text.add("\n{line}")
    }
  }

  blocks
}

// Returns the mark and the rest of its line. That counts as part of a statement, since a title such
// as "(assuming GRH)" can hold an assumption.
fn read_mark(heading: Str) -> (Mark, Str)? {
  lower = heading.lower_ascii()
  if lower.trim_suffix(".") == "end" { return (:end, "") }
  if lower.trim_suffix(".") == "proof" { return (:proof(none), "") }
  if lower.starts_with("proof.") { return (:proof(none), heading["proof.".size..]) }

  is_proof = lower.starts_with("proof of ")
  mention = try names.mention_at(heading, if is_proof { "proof of ".size } else { 0 })
  [number] = mention.numbers else return none
  name = number.locator.name
  rest = heading[number.span.end..].trim_prefix(".")
  (if is_proof { :proof(name) } else { :statement(name) }, rest)
}

fn Block.mistake(self, take message: Text) -> Mistake { Mistake { line: @line, message } }

fn Block.tokens(self) -> List<Token> {
  notation.read(@text) catch e {
    fail Mistake {
      line: @line + scan.position(@text, e.offset).line - 1,
      message: "a formula or a brace is opened here and never closed",
    }
  }
}

fn Paper.add_result(edit self, name: Name, block: Block, edit index: Index) {
  var statement = block.tokens(), targets: List<Text> = [name.title()], text = copy block.text

  // A label at the start is another name for the result, and no part of what it says.
  start = if statement.first() is some(first) and first.span.of(text).starts_with(`\label`) {
    label = statement.remove(0)
    targets.push(label.text)
    label.span.end
  } else {
    0
  }

  if statement.is_empty() { fail block.mistake("{name.title()} has no statement") }
  for target in targets {
    if index.has(target) { fail block.mistake("{target} names two results") }
  }

  index.add(name, targets, text, statement)
  text = " ".repeat(start) + text[start..]
  @results.push(Result { name, text, statement })
}

fn Paper.add_proof(edit self, proved: Name?, block: Block, edit index: Index) {
  name = proved else fail block.mistake("no statement comes before this proof")
  position = @find(name) else fail block.mistake("there is no {name.title()} to prove")
  found = block.tokens()
  index.add_proof(block.text, found)
  @results[position].proof.append(found)
}

fn Paper.follow_references(edit self, index: Index) {
  for at, edit stated in @results {
    stated.referents = index.referents(at, stated.text, stated.statement)
    stated.uses = index.named_in(stated.statement) + index.named_in(stated.proof)
    stated.uses.retain(used => used != at)
  }
}

pub fn Paper.find(self, name: Name) -> Size? {
  claim if result is some(at) { at < @results.size and @results[at].name == name }
  claim (result is none) == every stated in @results { stated.name != name }

  @results.find_where(stated => stated.name == name)
}

pub spec fn Paper.takes_in(self, range: Range, at: Int) -> Bool {
  @find(range.first) is some(start)
    and @find(range.last) is some(end)
    and start <= at <= end
    and (range.first.kind != range.last.kind or @results[at].name.kind == range.first.kind)
}

// Returns the results in a range, with its ends. "Lemmas 2.1--2.4" only takes in lemmas.
pub fn Paper.in_range(self, range: Range) -> List<Size> {
  claim every at in result { @takes_in(range, at) }
  claim every at in 0..@results.size {
    if @takes_in(range, at) { result.has(at) }
  }

  start = @find(range.first) else return []
  end = @find(range.last) else return []
  kind = range.first.kind
  var found = List<Size>()
  for at in start..=end {
    if kind != range.last.kind or @results[at].name.kind == kind { found.push(at) }
  }

  found
}

// Returns the results that each statement refers to.
pub fn Paper.references(self) -> List<List<Size>> { @results.map(stated => stated.targets()) }
