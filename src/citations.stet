// Finds the citations of one paper in a LaTeX file. The search is for the paper's key and not for
// \cite, so a citation in a form that isn't understood is still found. A "loc. cit." is a citation
// too, if it points back to a command that has the key.
import scan
import ./back_references { BackReference }
import ./commands { Command, is_argument }
import ./key_uses { has_use, is_use, is_use_at }
import ./names { Mention, Name, Span }
import ./numerals { Numeral }
import ./ranges { Hint }
import ./tokens { word_set }

// Why a citation can't be rewritten safely, whatever became of its results.
pub table Obstacle | message: Str {
  unknown_command  | "the key isn't in a \\cite command that can be read"
  several_keys     | "it cites several works, so the numbers may be another's"
  range            | "it cites a range, and the results inside it may have moved"
  other_text       | "its note holds more than the names of results"
  outside_note     | "a result is named beside it, outside its brackets"
  points_back      | "it points back to an earlier citation"
}

pub data Citation {
  key: Span,
  command: Span,
  line: Int,
  column: Int,
  points_back: Bool = false,  // It's a "loc. cit.", whose words are both its key and its command.
  mentions: List<Mention> = [],  // These name the results that it cites, and their parts.
  has_loose_part: Bool = false,  // As in "Lemma 1(d) and (e)", where the "(e)" is in no mention.
  hints: List<Hint> = [],  // All its numbers, read loosely. They're only used to warn.
  obstacle: Obstacle? = none,
}

// Returns the results that it names, in order.
pub fn Citation.results(self) -> List<Name> {
  claim every mention in @mentions {
    every number in mention.numbers { result.has(number.locator.name) }
  }

  claim every name in result {
    any mention in @mentions {
      any number in mention.numbers { number.locator.name == name }
    }
  }

  @mentions.flat_map(mention => mention.numbers.map(number => number.locator.name))
}

const spaces = ascii_set(" \t\r\n")

spec fn is_in_bibitem(text: [u8], at: Int) -> Bool {
  any start in 0..at { is_argument(text, at, "bibitem", start) }
}

// A "loc. cit." begins at `at`, and the command that it points back to has the key.
spec fn is_back_reference(
  text: [u8],
  key: [u8],
  pointers: Map<Size, BackReference>,
  at: Size,
) -> Bool {
  pointers.get(at) is some(pointer)
    and any use in pointer.command.start..pointer.command.end { is_use(text, key, use) }
}

// The citations are uses of the key and what points back to them, in order, and none is left out
// but for a `\bibitem`'s.
pub spec fn are_all_citations(
  found: [Citation],
  text: [u8],
  key: [u8],
  pointers: Map<Size, BackReference>,
  until: Size,
) -> Bool {
  (every citation in found {
    citation.key.start < until
      and if citation.points_back {
        is_back_reference(text, key, pointers, citation.key.start)
      } else {
        citation.key.end == citation.key.start + key.size and is_use(text, key, citation.key.start)
      }
  })
    and (every i in 0..found.size {
      every j in 0..i { found[j].key.start < found[i].key.start }
    })
    and every at in 0..until {
      if (is_use(text, key, at) and not is_in_bibitem(text, at))
          or is_back_reference(text, key, pointers, at) {
        any citation in found { citation.key.start == at }
      }
    }
}

// A "loc. cit." has no note, so there's nothing in it to update.
pub spec fn is_left_alone(citation: Citation) -> Bool {
  citation.mentions.is_empty() or citation.obstacle is not none
}

pub spec fn is_as_written(citation: Citation, text: Str) -> Bool {
  every mention in citation.mentions { mention.is_as_written(text) }
}

pub fn find(text: Str, key: Str) -> List<Citation> {
  require not key.is_empty()
  claim are_all_citations(result, text, key, back_references.find(text, key), text.size)
  claim every citation in result {
    is_as_written(citation, text) and if citation.points_back { is_left_alone(citation) }
  }

  lines = scan.LineIndex.new(text)
  pointers = back_references.find(text, key)
  var found = List<Citation>()
  for at in 0..text.size {
    invariant are_all_citations(found, text, key, pointers, at)

    if is_use_at(text, key, at)
        and citation_at(text, Span { start: at, end: at + key.size }, lines) is some(citation) {
      found.push(citation)
    } else if pointers.get(at) is some(pointer) and has_use(text, key, pointer.command) {
      found.push(pointing_back(text, Span { start: at, end: pointer.end }, lines))
    }
  }

  found
}

// Reads a "loc. cit." as if it were a citing command with no note.
fn pointing_back(text: Str, words: Span, lines: scan.LineIndex) -> Citation {
  claim result.key == words and result.points_back
  claim is_as_written(result, text) and is_left_alone(result)

  position = lines.position(words.start)
  var citation = Citation {
    key: words,
    command: words,
    line: position.line,
    column: position.column,
    points_back: true,
  }

  citation.read_surroundings(text)
  if citation.names_a_result() { citation.obstacle = :points_back }
  citation
}

fn citation_at(text: Str, key: Span, lines: scan.LineIndex) -> Citation? {
  claim if result is some(citation) {
    citation.key == key and not citation.points_back and is_as_written(citation, text)
  } else {
    is_in_bibitem(text, key.start)
  }

  command = commands.around(text, key)
  if command is some(known) and known.name == "bibitem" { return none }

  position = lines.position(key.start)
  var citation = Citation { key, command: key, line: position.line, column: position.column }
  if command is some(known) and commands.is_citing(known.name) {
    citation.read(text, known)
  } else {
    citation.obstacle = :unknown_command
    citation.read_surroundings(text)
  }

  citation
}

fn Citation.read(edit self, text: Str, command: Command) {
  proved require is_as_written(self, text)
  claim is_as_written(self, text)

  @command = command.span
  var rest = ""  // What the notes hold besides mentions.
  for note in command.notes {
    var at = note.start
    for mention in names.mentions_in(text, note) {
      rest.add("{text[at..mention.word.start]} ")
      at = mention.end
      @mentions.push(mention)
    }

    rest.add("{text[at..note.end]} ")
    for list in numerals.lists(text[..note.end], note.start) { @add_hints(text, list) }
  }

  all = words_of(rest)
  words = all.filter(word => not filler_words.has(word.lower_ascii()) and not is_loose_part(word))
  @has_loose_part = all.any(is_loose_part)
  if @mentions.is_empty() and words.is_empty() {
    @read_surroundings(text)
    if @names_a_result() { @obstacle = :outside_note }
  } else if command.keys.of(text).trim() != @key.of(text) {
    @obstacle = :several_keys
  } else if not words.is_empty() {
    @obstacle = if @mentions_a_range() { :range } else { :other_text }
  } else if @mentions.any(mention => mention.range is not none and mention.numbers.size > 2) {
    @obstacle = :range  // It ends a list, as in "Lemmas 1, 3--5".
  }
}

pub fn Citation.mentions_a_range(self) -> Bool {
  @mentions.any(mention => mention.range is not none)
}

fn Citation.names_a_result(self) -> Bool {
  not @mentions.is_empty() or @hints.any(hint => hint.is_bare)
}

const separators = ascii_set(" \t\r\n~,;&\{}()\\")
const filler_words = word_set("see also and or cf e.g")

// Splits a note into words, without the periods around them. The halves of "e. g." are one word.
fn words_of(text: Str) -> List<Text> {
  var spaced = text.split_in(separators).filter(word => not word.is_empty()).join(" ")
  for halves in ["e. g", "E. g", "e. G", "E. G"] {
    spaced = spaced.replace(halves, halves.replace(" ", ""))
  }

  spaced.words().map(word => Text(word.trim_chars("."))).filter(word => not word.is_empty())
}

// Any other letter that's left over in a note is an obstacle, so its citation is never updated. A
// small "e" or "g" is let through, since it's usually half of an "e.g." that's spaced or punctuated
// in some odd way. But it may be a part, which an acceptance wouldn't cover, so it's remembered. A
// capital isn't let through, since it may be a result's number.
fn is_loose_part(word: Str) -> Bool { word is "e" | "g" }

// Adds a list of numerals. A capital with no kind, such as an initial, is no bare number.
fn Citation.add_hints(edit self, text: Str, list: [Numeral]) {
  for at, numeral in list {
    number = numeral.span.of(text)
    is_mentioned = @mentions.any(mention => mention.numbers.any(each => each.span == numeral.span))
    @hints.push(Hint {
      kind: numeral.kind,
      number,
      is_bare: not is_mentioned and (numeral.kind is not none or has_digit(number)),
      ends_range: numeral.ends_range and at > 0,
      is_like_part: text.get(numeral.span.start - 1) == '(',
    })
  }
}

fn has_digit(number: Str) -> Bool { number.bytes.any(byte => byte.is_digit()) }

// How far from a citation, in bytes, a result's name may belong to it, as in "Theorem 2 of
// \cite{a}".
const reach = 60

// Looks for results in the same paragraph, short of any other citation's note.
fn Citation.read_surroundings(edit self, text: Str) {
  proved require is_as_written(self, text)
  claim is_as_written(self, text)

  start =
    text.bytes[..max(@command.start - reach, 0)].find_last_where(byte => byte.is_space()) else 0
  far = min(@command.end + reach, text.size)
  end = far + (text.bytes[far..].find_in(spaces) else text.size - far)

  var before = text[start..@command.start], after = text[@command.end..end]
  for gap in ["\n\n", "\r\n\r\n"] {
    before = before.cut_last_text(gap).1 else before
    after = after.cut_text(gap).0
  }

  // An unknown command's own note is in `before`, and ends at its last byte.
  if before.trim_suffix(`{`).cut_last_text(`]{`) is (earlier, some(_)) {
    before = before[earlier.size..]
  }

  after = commands.before_citing(after)
  for side in [
    Span { start: @command.start - before.size, end: @command.start },
    Span { start: @command.end, end: @command.end + after.size },
  ] {
    @mentions.append(names.mentions_in(text, side))
    for list in numerals.lists(text[..side.end], side.start) {
      is_joined = @is_joined_to(text, list)
      @add_hints(text, list.filter(numeral => is_joined or numeral.kind is not none))
    }
  }
}

// Whether a list with no kind belongs to the citation, as in "\cite{a}, 2.4 and 2.5" or "(2.4) of
// \cite{a}". Its first number or its nearest needs a period.
fn Citation.is_joined_to(self, text: Str, list: [Numeral]) -> Bool {
  first = list[0].span
  last = list[list.size - 1].span
  if first.start >= @command.end {
    has_levels(first.of(text)) and text[@command.end..first.start].trim_chars(padding).is_empty()
  } else {
    before = text[..@command.start]
    (has_levels(first.of(text)) or has_levels(last.of(text)))
      and before[names.skip_parts(before, last.end)..].trim_chars(padding) is "of" | "in"
  }
}

// Initials such as "J.H" don't count.
fn has_levels(number: Str) -> Bool { number.has('.') and has_digit(number) }

const padding = ascii_set(" \t\r\n~,()$")
