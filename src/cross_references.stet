// Works out which of a paper's marked results a statement or a proof refers to.
import ./names { Kind }
import ./tokens { Token }

// `token` is where the reference stands in its text, and `target` is a position in the paper.
pub data Reference { token: Size, target: Size }

// What a text refers to, in order. `unmarked` names what isn't marked, and so can't be compared.
pub data Referents { marked: List<Reference> = [], unmarked: List<Text> = [] }

// All the ways to refer to a paper's results.
pub type Index {
  kinds: List<Kind> = [],
  named: Map<Text, Size> = Map(),  // By a title, or by the label that a statement begins with.
}

pub fn Index.new() -> Index { Index {} }

pub fn Index.has(self, name: Str) -> Bool { @named.has(name) }

// Adds the paper's next result.
pub fn Index.add(edit self, kind: Kind, names: [Text]) {
  for name in names { @named[name] = @kinds.size }
  @kinds.push(kind)
}

// Returns the results that some text names, in order, with those inside a range such as
// "Lemmas 2.1--2.4".
pub fn Index.named_in(self, text: [Token]) -> List<Reference> {
  var found = List<Reference>()
  for token in 0..text.size {
    first = @target(text[token]) else continue
    found.push(Reference { token, target: first })
    if range_end(text, token + 1) is some(end) and @target(text[end]) is some(last) {
      for target in first + 1..last {
        if @kinds[target] == @kinds[first] { found.push(Reference { token, target }) }
      }
    }
  }

  found
}

fn Index.target(self, token: Token) -> Size? {
  if token.role == :reference { @named.get(token.text) } else { none }
}

// If dashes begin at `at`, returns the place of the token after them.
fn range_end(text: [Token], at: Size) -> Size? {
  dashes = try text[at..].find_where(token => token.text is not "-" | "–" | "to")
  if dashes > 0 { at + dashes } else { none }
}

pub fn Index.referents(self, text: Str, statement: [Token]) -> Referents {
  var outside = Set<Text>(), own = Set<Text>()
  for token in statement {
    if token.role != :reference or @has(token.text) { continue }
    written = token.span.of(text)
    if written.starts_with(`\tag`) or written.starts_with(`\label`) {
      own.add(token.text)
    } else {
      outside.add(token.text)
    }
  }

  outside.remove_all(own)
  Referents { marked: @named_in(statement), unmarked: outside.keys() }
}
