// Tells a use of the paper's key from the same letters anywhere else.
import ./names { Span }

// The key stands at `at`, between the braces or commas of a list of keys, or at the start of a line
// or before a comment in one.
pub spec fn is_use(text: [u8], key: [u8], at: Int) -> Bool {
  appears_at(text, key, at) and opens_before(text, at) and closes_after(text, at + key.size)
}

spec fn opens_before(text: [u8], at: Int) -> Bool {
  at <= text.size and any open in 0..at {
    text[open] is '{' | ',' | '\n' and every i in open + 1..at { text[i] is ' ' | '\t' }
  }
}

spec fn closes_after(text: [u8], at: Int) -> Bool {
  at >= 0 and any close in at..text.size {
    text[close] is '}' | ',' | '%' and every i in at..close { text[i].is_space() }
  }
}

pub fn is_use_at(text: Str, key: Str, at: Size) -> Bool {
  claim result == is_use(text, key, at)

  names.has_at(text, at, key) and is_listed(text, Span { start: at, end: at + key.size })
}

pub fn has_use(text: Str, key: Str, part: Span) -> Bool {
  claim result == any at in part.start..part.end { is_use(text, key, at) }

  for at in part.start..part.end {
    if is_use_at(text, key, at) { return true }
  }

  false
}

// Whether this is a whole key in a list of keys, which may have comments at the ends of its lines.
fn is_listed(text: Str, key: Span) -> Bool {
  claim result == (opens_before(text, key.start) and closes_after(text, key.end))

  text[..key.start].trim_end_chars(blanks).bytes.last() is some('{' | ',' | '\n')
    and text[key.end..].trim_start().bytes.first() is some('}' | ',' | '%')
}

const blanks = ascii_set(" \t")
