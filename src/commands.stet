// Reads the commands that cite something, such as `\citep[see][Lemma 2]{a,b}`. One rule says which
// names those have, but there are three readers, since a mistake costs each of them something else:
// - `around` reads back from a use of the key. Its notes may be rewritten, so it only takes square
//   brackets and one list of keys. Any other form is left for the author.
// - `citing_end` reads forward through any work's command, which a "loc. cit." may point back to.
//   It only needs the end, so it takes the forms of biblatex and apacite too.
// - `before_citing` cuts short the text after a citation. That text is only a few words and may end
//   inside the next command, so it goes by the name alone.
import ./names { Span, letters }

pub fn is_citing(name: Str) -> Bool { name.lower_ascii().contains("cite") }

// The notes are what's inside its square brackets.
pub data Command { name: Str, notes: List<Span>, keys: Span, span: Span }

// How many square brackets are closed in the text without being opened in it.
spec fn depth(text: [u8]) -> Int {
  text.count(byte => byte == ']') - text.count(byte => byte == '[')
}

// From `start` up to `end` there's nothing but spaces, a star and what's in square brackets.
spec fn only_notes(text: [u8], start: Int, end: Int) -> Bool {
  0 <= start <= end <= text.size and every i in start..end {
    text[i].is_space() or text[i] is '*' | ']' or depth(text[i + 1..end]) > 0
  }
}

// The place is in the braces of a command with this name, which begins at `start`.
pub spec fn is_argument(text: [u8], at: Int, name: [u8], start: Int) -> Bool {
  0 <= start < at <= text.size
    and text[start] == '\\'
    and appears_at(text, name, start + 1)
    and any open in 0..at {
      text[open] == '{'
        and only_notes(text, start + 1 + name.size, open)
        and every i in open + 1..at { text[i] is not '{' | '}' }
    }
}

pub fn around(text: Str, key: Span) -> Command? {
  claim if result is some(command) {
    is_argument(text, key.start, command.name, command.span.start)
  }

  open = try text.bytes[..key.start].find_last_where(byte => byte is '{' | '}')
  close = key.end + try text.bytes[key.end..].find('}')
  if text[open] != '{' { return none }

  var before = text[..open].trim_end(), notes = List<Span>()
  while before.ends_with("]") {
    invariant before.size <= open and before.bytes == text.bytes[..before.size]
    invariant only_notes(text, before.size, open) and depth(text.bytes[before.size..open]) == 0

    start = try matching_bracket(before)
    notes.insert(0, Span { start: start + 1, end: before.size - 1 })
    spec end = before.size
    before = text[..start].trim_end()
    proof one_more_note(text, before.size, start, end, open)
  }

  before = before.trim_suffix("*")
  stem = before.trim_end_chars(letters)
  if not stem.ends_with(`\`) { return none }
  Command {
    name: before[stem.size..],
    notes,
    keys: Span { start: open + 1, end: close },
    span: Span { start: stem.size - 1, end: close + 1 },
  }
}

// There are spaces from `from`, a note from `start`, and only notes from `end` up to `open`.
proof fn one_more_note(text: [u8], from: Int, start: Int, end: Int, open: Int) {
  require 0 <= from <= start < end <= open <= text.size
  require every i in from..start { text[i].is_space() }
  require text[end - 1] == ']',
    depth(text[start..end]) == 0,
    every i in start + 1..end { depth(text[i..end]) > 0 }
  require only_notes(text, end, open), depth(text[end..open]) == 0
  claim only_notes(text, from, open) and depth(text[from..open]) == 0
}

// Returns the offset of the [ that the text's last byte closes.
fn matching_bracket(text: Str) -> Size? {
  proved require text.ends_with("]")
  claim if result is some(start) {
    start < text.size
      and depth(text.bytes[start..]) == 0
      and every i in start + 1..text.size { depth(text.bytes[i..]) > 0 }
  }

  var open = 0
  for at, byte in reverse text.bytes {
    invariant open == depth(text.bytes[at..])
      and every i in at..text.size { depth(text.bytes[i..]) > 0 }

    if byte == ']' { open += 1 }
    if byte == '[' { open -= 1 }
    if open == 0 { return at }
  }

  none
}

// Returns the name of the command at `at`, if it's one that cites.
fn citing_name(text: Str, at: Size) -> Str? {
  if text[at] != '\\' { return none }
  name = text[at + 1..text.bytes.skip(at + 1, letters)]
  if is_citing(name) { name } else { none }
}

// Returns the text before the first command that cites.
pub fn before_citing(text: Str) -> Str {
  for at in 0..text.size {
    if citing_name(text, at) is not none { return text[..at] }
  }

  text
}

// Returns the end of the command at `at`, if it cites and has an argument in braces.
pub fn citing_end(text: Str, at: Size) -> Size? {
  name = (try citing_name(text, at)).lower_ascii()

  // These go on, as in `\cites[1]{a}[2]{b}` or `\volcite{1}{a}`, but `{\em ibid.}` is no key.
  takes_several = name.ends_with("cites") or name.contains("volcite")
  var end = (try next_braces(text, at + 1 + name.size)).end
  while takes_several and next_braces(text, end) is some(keys) and not keys.of(text).has('\\') {
    end = keys.end
  }

  end
}

// Returns the braces at `from`, if there's nothing but spaces, a star and notes before them.
fn next_braces(text: [u8], from: Size) -> Span? {
  var at = from
  loop {
    at = match try text.get(at) {
      '{' => return Span { start: at, end: try group_end(text, at, '}') }
      '[' => try group_end(text, at, ']')
      '(' => try group_end(text, at, ')')
      '<' => try group_end(text, at, '>')
      '*' => at + 1
      else => try space_end(text, at)
    }
  }
}

fn group_end(text: [u8], open: Size, closer: u8) -> Size? {
  var depth = 0
  for at in open..text.size {
    if text[at] == text[open] { depth += 1 }
    if text[at] == closer { depth -= 1 }
    if depth == 0 { return at + 1 }
  }

  none
}

// Returns the end of the space or the comment at `at`.
pub fn space_end(text: [u8], at: Size) -> Size? {
  if text[at] == '%' { return at + text[at..].find_or_end('\n') }
  (char, size) = try text.decode_char(at)
  if char.is_space() { at + size } else { none }
}
