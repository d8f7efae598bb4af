// Finds the citations of one paper in a LaTeX file. The search is for the paper's key and not for
// \cite, so a citation in a form that isn't understood is still found. A "loc. cit." is a citation
// too, if it points back to a command that has the key.
import scan
import ./back_references { BackReference }
import ./names { Mention, Name, Span }
import ./numerals { Numeral }
import ./ranges { Hint }
import ./tokens { word_set }

// Why a citation can't be rewritten safely, whatever became of its results.
pub table Obstacle | message: Str {
  unknown_command  | "the key isn't in a \\cite command that can be read"
  several_keys     | "it cites several works, so the numbers may be another's"
  range            | "it cites a range, and the results inside it may have moved"
  other_text       | "its note holds more than the names of results"
  outside_note     | "a result is named beside it, outside its brackets"
  points_back      | "it points back to an earlier citation"
}

pub data Citation {
  key: Span,
  command: Span,
  line: Int,
  column: Int,
  points_back: Bool = false,  // It's a "loc. cit.", whose words are both its key and its command.
  mentions: List<Mention> = [],  // These name the results that it cites, and their parts.
  // The "(e)" of "Lemma 1(d) and (e)" is no obstacle, but may be a part.
  has_loose_part: Bool = false,
  hints: List<Hint> = [],  // All its numbers, read loosely. They're only used to warn.
  obstacle: Obstacle? = none,
}

// Returns the results that it names, in order.
pub fn Citation.results(self) -> List<Name> {
  claim every mention in @mentions {
    every number in mention.numbers { result.has(number.locator.name) }
  }

  claim every name in result {
    any mention in @mentions {
      any number in mention.numbers { number.locator.name == name }
    }
  }

  @mentions.flat_map(mention => mention.numbers.map(number => number.locator.name))
}

const spaces = ascii_set(" \t\r\n")

// The key stands at `at`, between the braces or commas of a list of keys, or at the start of a line
// or before a comment in one.
spec fn is_use(text: [u8], key: [u8], at: Int) -> Bool {
  appears_at(text, key, at) and opens_before(text, at) and closes_after(text, at + key.size)
}

spec fn opens_before(text: [u8], at: Int) -> Bool {
  at <= text.size and any open in 0..at {
    text[open] is '{' | ',' | '\n' and every i in open + 1..at { text[i] is ' ' | '\t' }
  }
}

spec fn closes_after(text: [u8], at: Int) -> Bool {
  at >= 0 and any close in at..text.size {
    text[close] is '}' | ',' | '%' and every i in at..close { text[i].is_space() }
  }
}

// How many square brackets are closed in the text without being opened in it.
spec fn depth(text: [u8]) -> Int {
  text.count(byte => byte == ']') - text.count(byte => byte == '[')
}

// From `start` up to `end` there's nothing but spaces, a star and what's in square brackets.
spec fn only_notes(text: [u8], start: Int, end: Int) -> Bool {
  0 <= start <= end <= text.size and every i in start..end {
    text[i].is_space() or text[i] is '*' | ']' or depth(text[i + 1..end]) > 0
  }
}

// The place is in the braces of a command with this name, which begins at `start`.
spec fn is_argument(text: [u8], at: Int, name: [u8], start: Int) -> Bool {
  0 <= start < at <= text.size
    and text[start] == '\\'
    and appears_at(text, name, start + 1)
    and any open in 0..at {
      text[open] == '{'
        and only_notes(text, start + 1 + name.size, open)
        and every i in open + 1..at { text[i] is not '{' | '}' }
    }
}

spec fn is_in_bibitem(text: [u8], at: Int) -> Bool {
  any start in 0..at { is_argument(text, at, "bibitem", start) }
}

// A "loc. cit." begins at `at`, and the command that it points back to has the key.
spec fn is_back_reference(
  text: [u8],
  key: [u8],
  pointers: Map<Size, BackReference>,
  at: Size,
) -> Bool {
  pointers.get(at) is some(pointer)
    and any use in pointer.command.start..pointer.command.end { is_use(text, key, use) }
}

// The citations are uses of the key and what points back to them, in order, and none is left out
// but for a `\bibitem`'s.
pub spec fn are_all_citations(
  found: [Citation],
  text: [u8],
  key: [u8],
  pointers: Map<Size, BackReference>,
  until: Size,
) -> Bool {
  (every citation in found {
    citation.key.start < until
      and if citation.points_back {
        is_back_reference(text, key, pointers, citation.key.start)
      } else {
        citation.key.end == citation.key.start + key.size and is_use(text, key, citation.key.start)
      }
  })
    and (every i in 0..found.size {
      every j in 0..i { found[j].key.start < found[i].key.start }
    })
    and every at in 0..until {
      if (is_use(text, key, at) and not is_in_bibitem(text, at))
          or is_back_reference(text, key, pointers, at) {
        any citation in found { citation.key.start == at }
      }
    }
}

// A "loc. cit." has no note, so there's nothing in it to update.
pub spec fn is_left_alone(citation: Citation) -> Bool {
  citation.mentions.is_empty() or citation.obstacle is not none
}

pub spec fn is_as_written(citation: Citation, text: Str) -> Bool {
  every mention in citation.mentions { mention.is_as_written(text) }
}

pub fn find(text: Str, key: Str) -> List<Citation> {
  require not key.is_empty()
  claim are_all_citations(result, text, key, back_references.find(text, key), text.size)
  claim every citation in result {
    is_as_written(citation, text) and if citation.points_back { is_left_alone(citation) }
  }

  lines = scan.LineIndex.new(text)
  pointers = back_references.find(text, key)
  var found = List<Citation>()
  for at in 0..text.size {
    invariant are_all_citations(found, text, key, pointers, at)

    if is_use_at(text, key, at)
        and citation_at(text, Span { start: at, end: at + key.size }, lines) is some(citation) {
      found.push(citation)
    } else if pointers.get(at) is some(pointer) and has_use(text, key, pointer.command) {
      found.push(pointing_back(text, Span { start: at, end: pointer.end }, lines))
    }
  }

  found
}

fn is_use_at(text: Str, key: Str, at: Size) -> Bool {
  claim result == is_use(text, key, at)

  names.has_at(text, at, key) and is_listed(text, Span { start: at, end: at + key.size })
}

pub fn has_use(text: Str, key: Str, part: Span) -> Bool {
  claim result == any at in part.start..part.end { is_use(text, key, at) }

  for at in part.start..part.end {
    if is_use_at(text, key, at) { return true }
  }

  false
}

// Reads a "loc. cit." as if it were a citing command with no note.
fn pointing_back(text: Str, words: Span, lines: scan.LineIndex) -> Citation {
  claim result.key == words and result.points_back
  claim is_as_written(result, text) and is_left_alone(result)

  position = lines.position(words.start)
  var citation = Citation {
    key: words,
    command: words,
    line: position.line,
    column: position.column,
    points_back: true,
  }

  citation.read_surroundings(text)
  if citation.names_a_result() { citation.obstacle = :points_back }
  citation
}

fn citation_at(text: Str, key: Span, lines: scan.LineIndex) -> Citation? {
  claim if result is some(citation) {
    citation.key == key and not citation.points_back and is_as_written(citation, text)
  } else {
    is_in_bibitem(text, key.start)
  }

  command = command_around(text, key)
  if command is some(known) and known.name == "bibitem" { return none }

  position = lines.position(key.start)
  var citation = Citation { key, command: key, line: position.line, column: position.column }
  if command is some(known) and known.name.lower_ascii().contains("cite") {
    citation.read(text, known)
  } else {
    citation.obstacle = :unknown_command
    citation.read_surroundings(text)
  }

  citation
}

// Whether this is a whole key in a list of keys, which may have comments at the ends of its lines.
fn is_listed(text: Str, key: Span) -> Bool {
  claim result == (opens_before(text, key.start) and closes_after(text, key.end))

  text[..key.start].trim_end_chars(blanks).bytes.last() is some('{' | ',' | '\n')
    and text[key.end..].trim_start().bytes.first() is some('}' | ',' | '%')
}

const blanks = ascii_set(" \t")

// A command such as \citep[see][Lemma 2]{a,b}. The notes are what's inside its square brackets.
type Command { name: Str, notes: List<Span>, keys: Span, span: Span }

fn command_around(text: Str, key: Span) -> Command? {
  claim if result is some(command) {
    is_argument(text, key.start, command.name, command.span.start)
  }

  open = try text.bytes[..key.start].find_last_where(byte => byte is '{' | '}')
  close = key.end + try text.bytes[key.end..].find('}')
  if text[open] != '{' { return none }

  var before = text[..open].trim_end(), notes = List<Span>()
  while before.ends_with("]") {
    invariant before.size <= open and before.bytes == text.bytes[..before.size]
    invariant only_notes(text, before.size, open) and depth(text.bytes[before.size..open]) == 0

    start = try matching_bracket(before)
    notes.insert(0, Span { start: start + 1, end: before.size - 1 })
    spec end = before.size
    before = text[..start].trim_end()
    proof one_more_note(text, before.size, start, end, open)
  }

  before = before.trim_suffix("*")
  stem = before.trim_end_chars(names.letters)
  if not stem.ends_with(`\`) { return none }
  Command {
    name: before[stem.size..],
    notes,
    keys: Span { start: open + 1, end: close },
    span: Span { start: stem.size - 1, end: close + 1 },
  }
}

// There are spaces from `from`, a note from `start`, and only notes from `end` up to `open`.
proof fn one_more_note(text: [u8], from: Int, start: Int, end: Int, open: Int) {
  require 0 <= from <= start < end <= open <= text.size
  require every i in from..start { text[i].is_space() }
  require text[end - 1] == ']',
    depth(text[start..end]) == 0,
    every i in start + 1..end { depth(text[i..end]) > 0 }
  require only_notes(text, end, open), depth(text[end..open]) == 0
  claim only_notes(text, from, open) and depth(text[from..open]) == 0
}

// Returns the offset of the [ that the text's last byte closes.
fn matching_bracket(text: Str) -> Size? {
  proved require text.ends_with("]")
  claim if result is some(start) {
    start < text.size
      and depth(text.bytes[start..]) == 0
      and every i in start + 1..text.size { depth(text.bytes[i..]) > 0 }
  }

  var open = 0
  for at, byte in reverse text.bytes {
    invariant open == depth(text.bytes[at..])
      and every i in at..text.size { depth(text.bytes[i..]) > 0 }

    if byte == ']' { open += 1 }
    if byte == '[' { open -= 1 }
    if open == 0 { return at }
  }

  none
}

fn Citation.read(edit self, text: Str, command: Command) {
  proved require is_as_written(self, text)
  claim is_as_written(self, text)

  @command = command.span
  var rest = ""  // What the notes hold besides mentions.
  for note in command.notes {
    var at = note.start
    for mention in names.mentions_in(text[..note.end], note.start) {
      rest.add("{text[at..mention.word.start]} ")
      at = mention.end
      @mentions.push(mention)
    }

    rest.add("{text[at..note.end]} ")
    for list in numerals.lists(text[..note.end], note.start) { @add_hints(text, list) }
  }

  all = words_of(rest)
  words = all.filter(word => not filler_words.has(word.lower_ascii()) and not is_loose_part(word))
  @has_loose_part = all.any(is_loose_part)
  if @mentions.is_empty() and words.is_empty() {
    @read_surroundings(text)
    if @names_a_result() { @obstacle = :outside_note }
  } else if command.keys.of(text).trim() != @key.of(text) {
    @obstacle = :several_keys
  } else if not words.is_empty() {
    @obstacle = if @mentions_a_range() { :range } else { :other_text }
  } else if @mentions.any(mention => mention.range is not none and mention.numbers.size > 2) {
    @obstacle = :range  // It ends a list, as in "Lemmas 1, 3--5".
  }
}

pub fn Citation.mentions_a_range(self) -> Bool {
  @mentions.any(mention => mention.range is not none)
}

fn Citation.names_a_result(self) -> Bool {
  not @mentions.is_empty() or @hints.any(hint => hint.is_bare)
}

const separators = ascii_set(" \t\r\n~,;&\{}()\\")
const filler_words = word_set("see also and or cf e.g")

// Splits a note into words, without the periods around them. The halves of "e. g." are one word.
fn words_of(text: Str) -> List<Text> {
  var spaced = text.split_in(separators).filter(word => not word.is_empty()).join(" ")
  for halves in ["e. g", "E. g", "e. G", "E. G"] {
    spaced = spaced.replace(halves, halves.replace(" ", ""))
  }

  spaced.words().map(word => Text(word.trim_chars("."))).filter(word => not word.is_empty())
}

// A capital "E" or "G" isn't one, since it may be a result's number.
fn is_loose_part(word: Str) -> Bool { word is "e" | "g" }

// Adds a list of numerals. A capital with no kind, such as an initial, is no bare number.
fn Citation.add_hints(edit self, text: Str, list: [Numeral]) {
  for at, numeral in list {
    number = numeral.span.of(text)
    is_mentioned = @mentions.any(mention => mention.numbers.any(each => each.span == numeral.span))
    @hints.push(Hint {
      kind: numeral.kind,
      number,
      is_bare: not is_mentioned and (numeral.kind is not none or has_digit(number)),
      ends_range: numeral.ends_range and at > 0,
      is_like_part: text.get(numeral.span.start - 1) == '(',
    })
  }
}

fn has_digit(number: Str) -> Bool { number.bytes.any(byte => byte.is_digit()) }

// How far from a citation, in bytes, a result's name may belong to it, as in "Theorem 2 of
// \cite{a}".
const reach = 60

// Looks for results in the same paragraph, short of any other citation's note.
fn Citation.read_surroundings(edit self, text: Str) {
  proved require is_as_written(self, text)
  claim is_as_written(self, text)

  start =
    text.bytes[..max(@command.start - reach, 0)].find_last_where(byte => byte.is_space()) else 0
  far = min(@command.end + reach, text.size)
  end = far + (text.bytes[far..].find_in(spaces) else text.size - far)

  var before = text[start..@command.start], after = text[@command.end..end]
  for gap in ["\n\n", "\r\n\r\n"] {
    before = before.cut_last_text(gap).1 else before
    after = after.cut_text(gap).0
  }

  // An unknown command's own note is in `before`, and ends at its last byte.
  if before.trim_suffix(`{`).cut_last_text(`]{`) is (earlier, some(_)) {
    before = before[earlier.size..]
  }

  after = until_citation(after)
  for side in [
    Span { start: @command.start - before.size, end: @command.start },
    Span { start: @command.end, end: @command.end + after.size },
  ] {
    for mention in names.mentions_in(text[..side.end], side.start) { @mentions.push(mention) }
    for list in numerals.lists(text[..side.end], side.start) {
      is_joined = @is_joined_to(text, list)
      @add_hints(text, list.filter(numeral => is_joined or numeral.kind is not none))
    }
  }
}

// Returns the text before the next command that cites something.
fn until_citation(text: Str) -> Str {
  for at, byte in text.bytes {
    if byte != '\\' { continue }
    name = text[at + 1..text.bytes.skip(at + 1, names.letters)]
    if name.lower_ascii().contains("cite") { return text[..at] }
  }

  text
}

// Whether a list with no kind belongs to the citation, as in "\cite{a}, 2.4 and 2.5" or "(2.4) of
// \cite{a}". Its first number or its nearest needs a period.
fn Citation.is_joined_to(self, text: Str, list: [Numeral]) -> Bool {
  first = list[0].span
  last = list[list.size - 1].span
  if first.start >= @command.end {
    has_levels(first.of(text)) and text[@command.end..first.start].trim_chars(padding).is_empty()
  } else {
    before = text[..@command.start]
    (has_levels(first.of(text)) or has_levels(last.of(text)))
      and before[names.skip_parts(before, last.end)..].trim_chars(padding) is "of" | "in"
  }
}

// Initials such as "J.H" don't count.
fn has_levels(number: Str) -> Bool { number.has('.') and has_digit(number) }

const padding = ascii_set(" \t\r\n~,()$")
