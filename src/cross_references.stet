// Works out which of a paper's marked results a statement or a proof refers to.
import ./names { Kind }
import ./tokens { Token }

// `token` is where the reference stands in its text, and `target` is a position in the paper. A
// reference to one equation or item has a `part`, which is the token that labels it in the target.
pub data Reference { token: Size, target: Size, part: Size? }

// What a text refers to, in order. `unmarked` names what isn't marked, and so can't be compared.
pub data Referents { marked: List<Reference> = [], unmarked: List<Text> = [] }

// A result, or a part of its statement.
type Place { target: Size, part: Size? = none }

// The tokens from `start` up to `end` refer to this place.
type Pointer { start: Size, end: Size, place: Place, is_named: Bool }

// All the ways to refer to a paper's results.
pub type Index {
  kinds: List<Kind> = [],
  named: Map<Text, Size> = Map(),  // By a title, or by the label that a statement begins with.
  parts: Map<Text, List<Place>> = Map(),  // By a tag or a label, which several statements may use.
}

pub fn Index.new() -> Index { Index {} }

pub fn Index.has(self, name: Str) -> Bool { @named.has(name) }

// Adds the paper's next result.
pub fn Index.add(edit self, kind: Kind, names: [Text], text: Str, statement: [Token]) {
  target = @kinds.size
  @kinds.push(kind)
  for name in names { @named[name] = target }
  for part, token in statement {
    if is_anchor(text, token) {
      @parts.get_or_insert(token.text, []).push(Place { target, part })
    }
  }
}

// Whether this gives a name to a part of its own text, and so doesn't refer to anything.
fn is_anchor(text: Str, token: Token) -> Bool {
  written = token.span.of(text)
  token.role == :reference and (written.starts_with(`\tag`) or written.starts_with(`\label`))
}

// Returns the results that some text refers to as a whole, by their titles or their labels.
pub fn Index.named_in(self, text: [Token]) -> List<Size> {
  var pointers = List<Pointer>()
  for start, token in text {
    if token.role == :reference and @named.get(token.text) is some(target) {
      pointers.push(Pointer { start, end: start + 1, place: Place { target }, is_named: true })
    }
  }

  @with_ranges(text, pointers).map(reference => reference.target)
}

// Follows the references in the statement of the result at `at`.
pub fn Index.referents(self, at: Size, text: Str, statement: [Token]) -> Referents {
  var pointers = List<Pointer>(), unmarked = Set<Text>()
  for start, token in statement {
    if token.role != :reference or is_anchor(text, token) { continue }
    for name in @names_in(token) {
      places = @places(name, at)
      if places.is_empty() { unmarked.add(name) }
      for place in places {
        pointers.push(Pointer { start, end: start + 1, place, is_named: @has(name) })
      }
    }
  }

  // Its own equations are compared along with the rest of it.
  var marked = @with_ranges(statement, pointers)
  marked.retain(reference => reference.target != at or reference.part is none)
  Referents { marked, unmarked: unmarked.keys() }
}

// `\cref{a,b}` has two names, and "Equation 1.4" is another way to write "(1.4)".
fn Index.names_in(self, token: Token) -> List<Text> {
  if @has(token.text) or @parts.has(token.text) { return [token.text] }
  if token.text.strip_prefix("Equation ") is some(number) { return ["({number})"] }
  labels = token.text.strip_prefix(`\ref{`) else return [token.text]
  labels.trim_suffix(`}`).split(',').map(label => "\\ref\{{label.trim()}}")
}

// Returns all that a name can mean in the statement at `at`.
fn Index.places(self, name: Str, at: Size) -> List<Place> {
  if @named.get(name) is some(target) { return [Place { target }] }
  places = @parts.get(name) else return []
  own = places.filter(place => place.target == at)
  if own.is_empty() { places } else { own }
}

// Adds the results inside each range. "Lemmas 2.1--2.4" only takes in lemmas, but any result may
// hold one of "(2.1)--(2.4)".
fn Index.with_ranges(self, text: [Token], pointers: [Pointer]) -> List<Reference> {
  var found = List<Reference>()
  for at, first in pointers {
    token = first.start
    found.push(Reference { token, target: first.place.target, part: first.place.part })

    last = pointers.get(at + 1) else continue
    if last.start <= first.end or not text[first.end..last.start].all(is_dash) { continue }
    for target in first.place.target + 1..last.place.target {
      if not first.is_named or @kinds[target] == @kinds[first.place.target] {
        found.push(Reference { token, target, part: none })
      }
    }
  }

  found
}

fn is_dash(token: Token) -> Bool { token.text is "-" | "–" | "to" }
