// Finds every number in a text that may be a result's. A mention has to be exact, since its numbers
// may be rewritten. These are only used to warn, so in doubt they're kept.
import ./names { Kind, Span }
import ./tokens { word_set }

// `kind` is the one that its list begins with, as in "theorem~$2$ or 3".
pub data Numeral { span: Span, kind: Kind?, ends_range: Bool }

// How far a list of numbers has been read.
type Stage = empty | number | joint | dash

const joints = word_set(`, & \& and or also resp`)
const dashes = word_set("- – — to through")

// These set a number off or change its font, and so does any command.
const wrappers = word_set(`~ % $ { } ( )`)

pub fn find(text: Str, from: Size = 0) -> List<Numeral> {
  var found = List<Numeral>(), at = from, kind: Kind? = none, stage = Stage.empty
  while at < text.size {
    if stage == :number { at = names.skip_parts(text, at) }
    if at == text.size { break }

    piece = piece_at(text, at)
    if names.number_end(text, at) is some(end) and not is_variable(text, at, stage) {
      found.push(Numeral { span: Span { start: at, end }, kind, ends_range: stage == :dash })
      stage = :number
      at = end
    } else if names.kind_word_at(text, at) is some((spelling, word)) {
      kind = spelling.kind
      if stage != :dash { stage = :empty }
      at = word.end
    } else {
      if joints.has(piece) or dashes.has(piece) {
        if stage != :empty {
          stage = if dashes.has(piece) { :dash } else { :joint }
        }
      } else if not is_wrapper(piece) {
        kind = none
        stage = :empty
      }

      at += piece.size
    }
  }

  found
}

// Returns the word, the command or the character at `at`.
fn piece_at(text: Str, at: Size) -> Str {
  start = if text[at] == '\\' { at + 1 } else { at }
  text[at..max(text.bytes.skip(start, names.letters), start + text[start..].first_chars(1).size)]
}

fn is_wrapper(piece: Str) -> Bool {
  wrappers.has(piece) or piece.starts_with(`\`) or piece.chars.all(char => char.is_space())
}

// As the B of "by Theorem A, $B$ is nef" is.
fn is_variable(text: Str, at: Size, stage: Stage) -> Bool {
  stage == :joint and text[at].is_letter() and text.get(at - 1) == '$'
}
