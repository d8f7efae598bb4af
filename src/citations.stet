// Finds the citations of one paper in a LaTeX file. The search is for the paper's key and not for
// \cite, so a citation in a form that isn't understood is still found.
import scan
import ./names { Mention, Name, Span }
import ./tokens { word_set }

// Why a citation can't be rewritten safely, whatever became of its results.
pub table Obstacle | message: Str {
  unknown_command  | "the key isn't in a \\cite command that can be read"
  several_keys     | "it cites several works, so the numbers may be another's"
  range            | "it cites a range, and the results inside it may have moved"
  other_text       | "its note holds more than the names of results"
  outside_note     | "a result is named beside it, outside its brackets"
}

pub data Citation {
  key: Span,
  command: Span,
  line: Int,
  column: Int,
  mentions: List<Mention> = [],
  results: List<Name> = [],
  bare_numbers: List<Text> = [],  // Those in its note with no kind, such as a page or a section.
  obstacle: Obstacle? = none,
}

const spaces = ascii_set(" \t\r\n")

pub fn find(text: Str, key: Str) -> List<Citation> {
  require not key.is_empty()

  lines = scan.LineIndex.new(text)
  var found = List<Citation>(), at: Size = 0
  while text.bytes[at..].find_bytes(key) is some(offset) {
    span = Span { start: at + offset, end: at + offset + key.size }
    at = span.end
    command = command_around(text, span)
    if not is_listed(text, span) or (command is some(known) and known.name == "bibitem") {
      continue
    }

    position = lines.position(span.start)
    var citation = Citation {
      key: span,
      command: span,
      line: position.line,
      column: position.column,
    }

    if command is some(known) and known.name.lower_ascii().contains("cite") {
      citation.read(text, known)
    } else {
      citation.obstacle = :unknown_command
      citation.read_surroundings(text)
    }

    found.push(citation)
  }

  found
}

// Whether this is a whole key in a list of keys, which may have comments at the ends of its lines.
fn is_listed(text: Str, key: Span) -> Bool {
  text[..key.start].trim_end_chars(blanks).bytes.last() is some('{' | ',' | '\n')
    and text[key.end..].trim_start().bytes.first() is some('}' | ',' | '%')
}

const blanks = ascii_set(" \t")

// A command such as \citep[see][Lemma 2]{a,b}. The notes are what's inside its square brackets.
type Command { name: Str, notes: List<Span>, keys: Span, span: Span }

fn command_around(text: Str, key: Span) -> Command? {
  open = try text.bytes[..key.start].find_last_where(byte => byte is '{' | '}')
  close = key.end + try text.bytes[key.end..].find('}')
  if text[open] != '{' { return none }

  var before = text[..open].trim_end(), notes = List<Span>()
  while before.ends_with("]") {
    start = try matching_bracket(before)
    notes.insert(0, Span { start: start + 1, end: before.size - 1 })
    before = text[..start].trim_end()
  }

  before = before.trim_suffix("*")
  stem = before.trim_end_chars(names.letters)
  if not stem.ends_with(`\`) { return none }
  Command {
    name: before[stem.size..],
    notes,
    keys: Span { start: open + 1, end: close },
    span: Span { start: stem.size - 1, end: close + 1 },
  }
}

// Returns the offset of the [ that the text's last byte closes.
fn matching_bracket(text: Str) -> Size? {
  var depth = 0
  for at, byte in reverse text.bytes {
    if byte == ']' { depth += 1 }
    if byte == '[' { depth -= 1 }
    if depth == 0 { return at }
  }

  none
}

fn Citation.read(edit self, text: Str, command: Command) {
  @command = command.span
  var rest = ""  // What the notes hold besides mentions.
  for note in command.notes {
    var at = note.start
    for mention in names.mentions_in(text[..note.end], note.start) {
      rest.add("{text[at..mention.word.start]} ")
      at = mention.end
      @add(text, mention)
    }

    rest.add("{text[at..note.end]} ")
  }

  words = rest.split_in(separators).map(word => word.trim_chars(".")).filter(word => {
    not word.is_empty() and not filler_words.has(word.lower_ascii())
  })

  @bare_numbers = words.filter_map(word => bare_number(word))
  if @results.is_empty() and words.is_empty() {
    @read_surroundings(text)
    if not @results.is_empty() { @obstacle = :outside_note }
  } else if command.keys.of(text).trim() != @key.of(text) {
    @obstacle = :several_keys
  } else if @mentions.any(mention => mention.is_range) {
    @obstacle = :range
  } else if not words.is_empty() {
    @obstacle = :other_text
  }
}

const separators = ascii_set(" \t\r\n~,;&\{}()\\")
const filler_words = word_set("see also and or cf e.g e g")

fn bare_number(word: Str) -> Text? {
  if word[0].is_digit() and names.number_end(word, 0) == word.size { Text(word) } else { none }
}

fn Citation.add(edit self, text: Str, mention: Mention) {
  @results.append(mention.names(text))
  @mentions.push(mention)
}

// How far from a citation, in bytes, a result's name may belong to it, as in "Theorem 2 of
// \cite{a}".
const reach = 60

// Looks for mentions in the same paragraph, short of any other citation's note.
fn Citation.read_surroundings(edit self, text: Str) {
  start =
    text.bytes[..max(@command.start - reach, 0)].find_last_where(byte => byte.is_space()) else 0
  far = min(@command.end + reach, text.size)
  end = far + (text.bytes[far..].find_in(spaces) else text.size - far)

  var before = text[start..@command.start], after = text[@command.end..end]
  for gap in ["\n\n", "\r\n\r\n"] {
    before = before.cut_last_text(gap).1 else before
    after = after.cut_text(gap).0
  }

  // An unknown command's own note is in `before`, and ends at its last byte.
  if before.trim_suffix(`{`).cut_last_text(`]{`) is (earlier, some(_)) {
    before = before[earlier.size..]
  }

  after = after.cut_text("cite").0
  for mention in names.mentions_in(text[..@command.start], @command.start - before.size) {
    @add(text, mention)
  }

  for mention in names.mentions_in(text[..@command.end + after.size], @command.end) {
    @add(text, mention)
  }
}
