// Finds every number in a text that may be a result's. A mention has to be exact, since its numbers
// may be rewritten. These are only used to warn, so in doubt they're kept.
import ./names { Kind, Span }
import ./range_words { RangeWord }
import ./tokens { word_set }

// `kind` is the one that its list begins with, as in "theorem~$2$ or 3".
pub data Numeral { span: Span, kind: Kind?, continues_list: Bool, ends_range: Bool }

// How far a list of numbers has been read.
type Stage = empty | number | joint | dash | dots

const joints = word_set(`, & \& and or also resp`)
const dashes: Set<Text> = Set.of(RangeWord.all.map(word => Text(word.text)))
const ellipses = word_set(`... … \dots \ldots \cdots \dotsc \textellipsis`)

// These set a number off or change its font, and so does any other command. "Up to" reads as "to".
const wrappers = word_set(`~ % $ { } ( ) up`)

pub fn find(text: Str, from: Size = 0) -> List<Numeral> {
  var found = List<Numeral>(), at = from, kind: Kind? = none, stage = Stage.empty
  while at < text.size {
    if stage == :number { at = names.skip_parts(text, at) }
    if at == text.size { break }

    piece = piece_at(text, at)
    if names.number_end(text, at) is some(end) and not is_variable(text, at, stage) {
      found.push(Numeral {
        span: Span { start: at, end },
        kind,
        continues_list: stage is :joint | :dash | :dots,
        ends_range: stage is :dash | :dots,
      })

      stage = :number
      at = end
    } else if kind_at(text, at, piece) is some((spelling, word)) {
      kind = spelling.kind
      if stage is not :dash | :dots { stage = :empty }
      at = word.end
    } else {
      if ellipses.has(piece) {
        if stage != :empty { stage = :dots }
      } else if dashes.has(piece) {
        if stage != :empty { stage = :dash }
      } else if joints.has(piece) {
        if stage is not :empty | :dots { stage = :joint }
      } else if not is_wrapper(piece) {
        kind = none
        stage = :empty
      }

      at += piece.size
    }
  }

  found
}

// Returns the numerals in their lists. The ends of a range are in the same one.
pub fn lists(text: Str, from: Size) -> List<List<Numeral>> {
  var found = List<List<Numeral>>()
  for numeral in find(text, from) {
    if numeral.continues_list and edit found.last() is some(list) {
      list.push(numeral)
    } else {
      found.push([numeral])
    }
  }

  found
}

// Reads a kind's word, or an author's macro for it such as `\lemmas`. `\def` is TeX's own.
fn kind_at(text: Str, at: Size, piece: Str) -> (names.Spelling, Span)? {
  names.kind_word_at(text, if piece.starts_with(`\`) and piece != `\def` { at + 1 } else { at })
}

// Returns the word, the command, the "..." or the character at `at`.
fn piece_at(text: Str, at: Size) -> Str {
  if names.has_at(text, at, "...") { return text[at..at + 3] }
  start = if text[at] == '\\' { at + 1 } else { at }
  text[at..max(text.bytes.skip(start, names.letters), start + text[start..].first_chars(1).size)]
}

fn is_wrapper(piece: Str) -> Bool {
  wrappers.has(piece) or piece.starts_with(`\`) or piece.chars.all(char => char.is_space())
}

// As the B of "by Theorem A, $B$ is nef" is.
fn is_variable(text: Str, at: Size, stage: Stage) -> Bool {
  stage == :joint and text[at].is_letter() and text.get(at - 1) == '$'
}
