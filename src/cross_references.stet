// Works out which of a paper's marked results a statement or a proof refers to.
import ./labels
import ./names { Kind, Name }
import ./numerals { Numeral }
import ./range_words { RangeWord }
import ./tokens { Token, word_set }

// `token` is where the reference stands in its text, and `target` is a position in the paper. A
// reference to one equation or item has a `part`, which is the token that labels it in the target.
pub data Reference { token: Size, target: Size, part: Size? }

// A number such as a bare "1.1", or a "(1.1)" that no equation has, and the result that it's taken
// to mean.
pub data Guess { name: Text, target: Size }

// What a statement refers to, in order.
pub data Referents {
  marked: List<Reference> = [],
  guesses: List<Guess> = [],  // These are among the marked ones.
  unmarked: List<Text> = [],  // These can't be compared.
}

// A result, or a part of its statement.
type Place { target: Size, part: Size? = none }

// The tokens from `start` up to `end` refer to this place.
type Pointer {
  start: Size,
  end: Size,
  place: Place,
  is_named: Bool,  // It names the result as a whole, so a range from it keeps to that kind.
  ends_range: Bool = false,
  guessed_from: Text? = none,  // What's written, if it's only taken to mean the place.
}

// The statement whose references are being followed, which is that of the result at `at`.
type Source { at: Size, text: Str, statement: [Token], numerals: Map<Size, Numeral> }

// A name such as "Lemma 2", `\ref{a}` or "(H1)", from one token up to another, and all that it may
// mean.
type NameUse { start: Size, end: Size, name: Text, places: List<Place> }

// All the ways to refer to a paper's results.
pub type Index {
  kinds: List<Kind> = [],
  named: Map<Text, Size> = Map(),  // By a title, or by the label that a statement begins with.
  parts: Map<Text, List<Place>> = Map(),  // By a tag or a label, which several statements may use.
  numbered: Map<Text, List<Place>> = Map(),  // By a result's or an item's number, in parentheses.
  labeled: Map<Text, List<Place>> = Map(),  // By a condition's label, however that's set.
  in_proofs: Set<Text> = Set(),  // The tags in proofs, which aren't compared.
}

pub fn Index.new() -> Index { Index {} }

pub fn Index.has(self, name: Str) -> Bool { @named.has(name) }

// Adds the paper's next result.
pub fn Index.add(edit self, name: Name, titles: [Text], text: Str, statement: [Token]) {
  target = @kinds.size
  @kinds.push(name.kind)
  for title in titles { @named[title] = target }
  @numbered.get_or_insert("({name.number})", []).push(Place { target })

  // An item such as the "(1.1.2)" or the "(H2)" of Setup 1.1 is labeled at its first use.
  var items = Set<Text>()
  for part, token in statement {
    if is_anchor(text, token) {
      @parts.get_or_insert(token.text, []).push(Place { target, part })
    } else if plain_tag(statement, part) is some(tag) {
      @parts.get_or_insert(in_parentheses(tag), []).push(Place { target, part })
      if labels.spelled_by(tag) is some(label) {
        @labeled.get_or_insert(label.name, []).push(Place { target, part })
      }
    } else if token.role == :reference
        and token.text.starts_with("({name.number}.")
        and items.add(token.text) {
      @numbered.get_or_insert(token.text, []).push(Place { target, part })
    } else if name.kind.family is "assumption" | "definition"
        and label_at(text, statement, part) is some(label)
        and items.add(label) {
      @labeled.get_or_insert(label, []).push(Place { target, part })
    }
  }
}

fn label_at(text: Str, statement: [Token], at: Size) -> Text? {
  (_, end) = try plain_name(text, statement, at)
  labels.between(statement, at, end)
}

pub fn Index.add_proof(edit self, text: Str, proof: [Token]) {
  for token in proof {
    if is_anchor(text, token) { @in_proofs.add(token.text) }
  }
}

// Whether this gives a name to a part of its own text, and so doesn't refer to anything.
fn is_anchor(text: Str, token: Token) -> Bool {
  written = token.span.of(text)
  token.role == :reference and (written.starts_with(`\tag`) or written.starts_with(`\label`))
}

// Returns what's in a tag such as `\tag{4}` or `\tag{$*$}`. These aren't reference tokens, so they
// can't be renumbered, but they can be followed.
fn plain_tag(statement: [Token], at: Size) -> [Token]? {
  if statement[at].text != `\tag` { return none }
  match statement[at + 1..] {
    [star, open, ..] if star.text == "*" and open.text == `{` => until(statement[at + 3..], `}`)
    [open, ..] if open.text == `{` => until(statement[at + 2..], `}`)
    [_, ..] => statement[at + 1..at + 2]
    [] => none
  }
}

// Returns the name in the parentheses that open at `at`, such as "(4)", "(*)" or a formula's
// "(1.4)", and where they end. This leaves out the argument of `\mathcal{O}(4)`.
fn plain_name(text: Str, statement: [Token], at: Size) -> (Text, Size)? {
  if statement[at].text != "(" { return none }
  if statement.get(at - 1) is some(before)
      and before.text is not "-" | "–" | "," | "/" | "(" | "[" | `{`
      and text[before.span.end..statement[at].span.start].trim_chars(`}`).is_empty() {
    return none
  }

  inside = try until(statement[at + 1..], ")")
  (in_parentheses(inside), at + inside.size + 2)
}

// Returns the tokens before the first `closer`.
fn until(text: [Token], closer: Str) -> [Token]? {
  text[..try text.find_where(token => token.text == closer)]
}

fn in_parentheses(text: [Token]) -> Text {
  name = labels.typed(text)
  if name.starts_with("(") { name } else { "({name})" }
}

// Returns the results that some text refers to as a whole, by their titles or their labels.
pub fn Index.named_in(self, text: [Token]) -> List<Size> {
  var pointers = List<Pointer>()
  for start, token in text {
    if token.role == :reference and @named.get(token.text) is some(target) {
      pointers.push(Pointer { start, end: start + 1, place: Place { target }, is_named: true })
    }
  }

  @with_ranges(text, pointers).map(reference => reference.target)
}

// Follows the references in the statement of the result at `at`. Each is a name, a loose number or
// a command.
pub fn Index.referents(self, at: Size, text: Str, statement: [Token]) -> Referents {
  source = Source { at, text, statement, numerals: numerals_by_token(text, statement) }
  used = @names_used(source)
  taken = tokens_taken(used)
  var pointers = used.flat_map(each => @pointers_of_name(each, source))
  for start, token in statement {
    if source.loose_numeral(start, taken) is some(numeral) {
      pointers.append(@pointers_of_numeral(numeral, start, source))
    } else if token.role == :sign and token.text.starts_with(`\`) {
      pointers.append(@pointers_of_command(start, source))
    }
  }

  pointers.sort_by(pointer => pointer.start)

  // Its own equations are compared along with the rest of it.
  var marked = @with_ranges(statement, pointers)
  marked.retain(reference => reference.target != at or reference.part is none)
  Referents { marked, guesses: guesses_in(pointers), unmarked: unmarked_names(used, statement) }
}

fn guesses_in(pointers: [Pointer]) -> List<Guess> {
  var guesses = List<Guess>()
  for pointer in pointers {
    name = pointer.guessed_from else continue
    guesses.push_unique(Guess { name, target: pointer.place.target })
  }

  guesses
}

// Parentheses that lead nowhere, as in "(2)", may hold anything, so they're left out.
fn unmarked_names(used: [NameUse], statement: [Token]) -> List<Text> {
  unmarked =
    used.filter(each => each.places.is_empty() and statement[each.start].role == :reference)
  Set.of(unmarked.map(each => each.name)).keys()
}

// Returns the names in a statement, in order. What isn't a title, a tag or a number may be a label.
fn Index.names_used(self, source: Source) -> List<NameUse> {
  var used = List<NameUse>()
  for start in 0..source.statement.size {
    (found, end) = @names_at(source.text, source.statement, start) else continue
    for name in found {
      var places = @places(name, source.at)
      if places.is_empty() { places = @places_of_label(start, source) }
      used.push(NameUse { start, end, name, places })
    }
  }

  used
}

fn Index.pointers_of_name(self, used: NameUse, source: Source) -> List<Pointer> {
  if used.places.is_empty() { return [] }
  is_named = @has(used.name)
  used.places.map(place => Pointer {
    start: used.start,
    end: used.end,
    place,
    is_named,
    ends_range: source.numerals.get(used.start)?.ends_range else false,
    guessed_from: if is_named or @parts.has(used.name) { none } else { used.name },
  })
}

// Returns the names in a reference that begins at `at`, and where it ends.
fn Index.names_at(self, text: Str, statement: [Token], at: Size) -> (List<Text>, Size)? {
  token = statement[at]
  if token.role == :reference and not is_anchor(text, token) { return (@names_in(token), at + 1) }
  (name, end) = try plain_name(text, statement, at)
  ([name], end)
}

// `\cref{a,b}` has two names, and "Equation 1.4" is another way to write "(1.4)".
fn Index.names_in(self, token: Token) -> List<Text> {
  if @has(token.text) or @parts.has(token.text) { return [token.text] }
  if token.text.strip_prefix("Equation ") is some(number) { return ["({number})"] }
  labels = token.text.strip_prefix(`\ref{`) else return [token.text]
  labels.trim_suffix(`}`).split(',').map(label => "\\ref\{{label.trim()}}")
}

// Returns all that a name can mean in the statement at `at`.
fn Index.places(self, name: Str, at: Size) -> List<Place> {
  if @named.get(name) is some(target) { return [Place { target }] }
  if @parts.get(name) is some(places) {
    own = places.filter(place => place.target == at)
    return if own.is_empty() { places } else { own }
  }

  // Some authors write "(1.1)" for Setup 1.1. In Setup 1.1 itself, it may be any equation.
  if @in_proofs.has(name) { return [] }
  places = @numbered.get(name) else return []

  // A plain "(2)" is no result's number.
  places.filter(place => place.target != at and name.has('.'))
}

// Returns where the label that opens at `start` stands in other statements.
fn Index.places_of_label(self, start: Size, source: Source) -> List<Place> {
  label = label_at(source.text, source.statement, start) else return []
  (@labeled.get(label) else []).filter(place => place.target != source.at)
}

// The tokens from `start` up to `end`.
type Stretch { start: Size, end: Size }

// Returns the tokens of each name whose numbers mustn't be read again, such as `$(1.4)$`, in order.
fn tokens_taken(used: [NameUse]) -> List<Stretch> {
  used.filter_map(each => {
    if each.places.is_empty() and not is_equation_number(each.name) { return none }
    Stretch { start: each.start, end: each.end }
  })
}

// Returns the numeral at a token, unless it was read as a name or a part of one.
fn Source.loose_numeral(self, start: Size, taken: [Stretch]) -> Numeral? {
  if @statement[start].role == :reference { return none }
  numeral = try @numerals.get(start)
  latest = taken[..taken.partition_point(each => each.start < start)].last()
  if latest is some(name) and start < name.end { none } else { numeral }
}

fn is_equation_number(name: Str) -> Bool {
  name.has('.') and names.is_number(name.trim_prefix("(").trim_suffix(")"))
}

// A numeral in a comment has no token, and is left out.
fn numerals_by_token(text: Str, statement: [Token]) -> Map<Size, Numeral> {
  var found = Map<Size, Numeral>()
  for numeral in numerals.find(text) {
    at = statement.partition_point(token => token.span.end <= numeral.span.start)
    if statement.get(at) is some(token) and token.span.start <= numeral.span.start {
      found[at] = numeral
    }
  }

  found
}

fn Index.pointers_of_numeral(self, numeral: Numeral, start: Size, source: Source) -> List<Pointer> {
  @places_of_numeral(numeral, start, source)
    .filter(place => place.target != source.at)
    .map(place => Pointer {
      start,
      end: start + 1,
      place,
      is_named: numeral.kind == @kinds[place.target],
      ends_range: numeral.ends_range,
      guessed_from: numeral.span.of(source.text),
    })
}

const before_other_numbers =
  word_set(`= < > + ^ _ \le \leq \ge \geq \approx \cdot \times \S section sections Sections`)

// Returns what a number may mean in a form such as "theorem $2$" or "Situation 1.4". With no kind,
// it needs a period, and mustn't look like a quantity, a section or the "[KM, 1.4]" of another
// work.
fn Index.places_of_numeral(self, numeral: Numeral, start: Size, source: Source) -> List<Place> {
  text = source.text
  number = numeral.span.of(text)
  if numeral.kind is some(kind) and @named.get(Name { kind, number }.title()) is some(target) {
    return [Place { target }]
  }

  before = source.statement.get(start - 1)?.text else ""
  is_foreign = names.has_at(text, names.skip_parts(text, numeral.span.end), "]")
  if not number.has('.') or before_other_numbers.has(before) or is_foreign { return [] }
  @numbered.get("({number})") else []
}

fn Index.pointers_of_command(self, start: Size, source: Source) -> List<Pointer> {
  @places_of_command(source.text, source.statement[start], source.at)
    .map(place => Pointer { start, end: start + 1, place, is_named: true })
}

// Returns what a command such as `\ref*{a}`, `\zcref[S]{a}`, `\crefrange{a}{c}` or an author's own
// `\LemRef{a}` refers to, in the statement at `at`.
fn Index.places_of_command(self, text: Str, token: Token, at: Size) -> List<Place> {
  command = token.text.lower_ascii()
  if not command.contains("ref") { return [] }

  is_range = command.ends_with("range")
  count = if is_range { 2 } else { 1 }
  (options, rest) = arguments(text[token.span.end..].trim_prefix("*"), '[', ']')
  var places = @places_of_arguments(arguments(rest, '{', '}').0.first_items(count), at)

  // `\hyperref[a]{that lemma}` has its label in square brackets, and so may an author's own
  // command.
  if places.is_empty() or command == `\hyperref` {
    places = @places_of_arguments(options.first_items(count), at)
  }

  if is_range and places is [first, .., last] {
    for target in first.target + 1..last.target { places.push(Place { target }) }
  }

  places
}

// Returns what's in each of the brackets that the text begins with, and the text after them.
fn arguments(text: Str, opener: u8, closer: u8) -> (List<Str>, Str) {
  var found = List<Str>(), rest = text.trim_start()
  while rest.get(0) == opener and rest[1..].cut(closer) is (inside, some(after)) {
    found.push(inside)
    rest = after.trim_start()
  }

  (found, rest)
}

fn Index.places_of_arguments(self, lists: [Str], at: Size) -> List<Place> {
  var places = List<Place>()
  for list in lists {
    for label in list.split(',') { places.append(@places("\\ref\{{label.trim()}}", at)) }
  }

  places
}

// Adds the results inside each range. "Lemmas 2.1--2.4" only takes in lemmas, but any result may
// hold one of "(2.1)--(2.4)", or be between a lemma and a theorem.
fn Index.with_ranges(self, text: [Token], pointers: [Pointer]) -> List<Reference> {
  var found = List<Reference>()
  for at, first in pointers {
    token = first.start
    found.push(Reference { token, target: first.place.target, part: first.place.part })

    last = pointers.get(at + 1) else continue
    if last.start <= first.end { continue }
    if not (last.ends_range or text[first.end..last.start].all(is_dash)) { continue }

    kind = @kinds[first.place.target]
    takes_any = not first.is_named or @kinds[last.place.target] != kind
    for target in first.place.target + 1..last.place.target {
      if takes_any or @kinds[target] == kind { found.push(Reference { token, target, part: none }) }
    }
  }

  found
}

fn is_dash(token: Token) -> Bool {
  RangeWord.all.any(word => word.between_references and word.text == token.text)
}
