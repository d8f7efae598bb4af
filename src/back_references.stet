// Finds each "loc. cit.", "op. cit." and "ibid." in a LaTeX file, and the command that it points
// back to, whichever work that cites.
import ./commands { space_end }
import ./key_uses
import ./names { Span, letters }

// `end` is just after its last period.
pub data BackReference { end: Size, command: Span }

// Returns those that are outside every citing command and after one, by where they begin. They look
// back past a command that prints nothing, unless it has the key.
pub fn find(text: Str, key: Str) -> Map<Size, BackReference> {
  is_commented = comment_flags(text)
  var found = Map<Size, BackReference>(), last: Span? = none, at: Size = 0
  while at < text.size {
    if text[at] == '\\' and commands.citing_end(text, at) is some(end) {
      command = Span { start: at, end }
      is_silent = is_commented[at] or names.has_at(text, at, `\nocite`)
      if not is_silent or key_uses.has_use(text, key, command) { last = command }
      at = end
    } else if last is some(command) and words_end(text, at) is some(end) {
      found[at] = BackReference { end, command }
      at = end
    } else {
      at = piece_end(text, at)
    }
  }

  found
}

// Returns whether each byte is in a comment.
fn comment_flags(text: [u8]) -> List<Bool> {
  var flags = List<Bool>(), is_comment = false, is_escaped = false
  for byte in text {
    is_comment = byte != '\n' and (is_comment or (byte == '%' and not is_escaped))
    is_escaped = byte == '\\' and not is_escaped
    flags.push(is_comment)
  }

  flags
}

// Returns the end of the word, the command's name or the byte at `at`. Stepping by these passes
// over the "op." of "stop." and a macro such as `\ibid`.
fn piece_end(text: [u8], at: Size) -> Size {
  start = if text[at] == '\\' and at + 1 < text.size { at + 1 } else { at }
  max(text.skip(start, letters), start + 1)
}

// Returns the end of the last period of the words that begin at `at`.
fn words_end(text: Str, at: Size) -> Size? {
  var end = piece_end(text, at)
  word = text.bytes[at..end]
  if word.equals_no_case_ascii("loc") or word.equals_no_case_ascii("op") {
    end = try end_of_next(text, try end_of_next(text, end, "."), "cit")
  } else if not word.equals_no_case_ascii("ibid") {
    return none
  }

  end_of_next(text, end, ".")
}

// Returns the end of `expected`, if there's only spacing or a change of font before it.
fn end_of_next(text: Str, from: Size, expected: Str) -> Size? {
  var at = from
  while at < text.size and commands.citing_end(text, at) is none {
    end = piece_end(text, at)
    if text.bytes[at..end].equals_no_case_ascii(expected) { return end }
    at = if text[at] is '\\' | '~' | '{' | '}' | '$' { end } else { try space_end(text, at) }
  }

  none
}
