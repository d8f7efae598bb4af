// Writes new names in place of a mention's, and changes nothing else in the text.
import ./names { Mention, Span }
import ./new_names { NewName }

pub data Edit { span: Span, text: Text }

// The text from `start` up to the end of the last edit, with each edit's span replaced.
spec fn spliced(text: [u8], start: Int, edits: [Edit]) -> [u8] {
  last = edits.last() else return []
  earlier = edits[..edits.size - 1]
  spliced(text, start, earlier)
    + between(text, end_of(earlier, start), last.span.start)
    + last.text.bytes
}

spec fn end_of(edits: [Edit], start: Int) -> Int {
  if edits.last() is some(last) { last.span.end } else { start }
}

spec fn between(text: [u8], start: Int, end: Int) -> [u8] {
  if 0 <= start <= end <= text.size { text[start..end] } else { [] }
}

// The edits are in order between `start` and `end`, and all else there is copied as it is.
pub spec fn is_edited(edited: [u8], text: [u8], start: Int, end: Int, edits: [Edit]) -> Bool {
  (every at, change in edits { end_of(edits[..at], start) <= change.span.start })
    and end_of(edits, start) <= end
    and edited == spliced(text, start, edits) + between(text, end_of(edits, start), end)
}

// Returns a part of the text, with edits that are inside that part and in order.
pub fn apply(text: Str, part: Span, edits: [Edit]) -> Text {
  claim is_edited(result, text, part.start, part.end, edits)

  var edited = "", done = part.start
  for at, change in edits {
    invariant done == end_of(edits[..at], part.start)
      and edited.bytes == spliced(text, part.start, edits[..at])

    edited.add(text[done..change.span.start])
    edited.add(change.text)
    done = change.span.end
  }

  edited + text[done..part.end]
}

// Either the mention's word is right for all the names, and just its numbers are replaced, or that
// word goes and each name is written whole.
spec fn renumbers(edits: [Edit], mention: Mention, text: Str, published: [NewName]) -> Bool {
  edits.size == published.size
    and published.size <= mention.numbers.size
    and if every each in published { each.name.kind == mention.spelling.kind } {
      every at, change in edits {
        writes_number(change, mention.numbers[at].span, text, published[at])
      }
    } else {
      every at, change in edits { writes_whole(change, mention, at, text, published[at]) }
    }
}

spec fn writes_number(change: Edit, number: Span, text: Str, new_name: NewName) -> Bool {
  change.span.start == number.start
    and ends_after(change, number, text, new_name)
    and is_written(change, text, number_and_part(new_name))
}

// The cited part is replaced too, exactly if the author chose the new one.
spec fn ends_after(change: Edit, number: Span, text: Str, new_name: NewName) -> Bool {
  change.span.end
    == if new_name.part is none { number.end } else { names.skip_parts(text, number.end) }
}

spec fn number_and_part(new_name: NewName) -> [u8] {
  new_name.name.number.bytes + if new_name.part is some(part) { part.bytes } else { [] }
}

// The first name takes the place of the word too, and keeps the space after it.
spec fn writes_whole(
  change: Edit,
  mention: Mention,
  at: Int,
  text: Str,
  new_name: NewName,
) -> Bool {
  number = mention.numbers.get(at)?.span else return false
  has_gap = at == 0 and mention.word.end < number.start
  change.span.start == (if at == 0 { mention.word.start } else { number.start })
    and ends_after(change, number, text, new_name)
    and spells(
      change,
      text,
      new_name,
      if has_gap { between(text, mention.word.end, number.start) } else { ['~'] },
    )
}

spec fn spells(change: Edit, text: [u8], new_name: NewName, gap: [u8]) -> Bool {
  kind = new_name.name.kind
  is_written(change, text, kind.title.bytes + gap + number_and_part(new_name))
    or (not kind.short.is_empty()
      and is_written(change, text, kind.short.bytes + "." + gap + number_and_part(new_name)))
}

// The edit writes these words, after a tie if two letters would meet.
spec fn is_written(change: Edit, text: [u8], words: [u8]) -> Bool {
  letters_meet = text.get(change.span.start - 1) is some(before)
    and before.is_letter()
    and words.size > 0
    and words[0].is_letter()
  change.text.bytes == if letters_meet { ['~'] + words } else { words }
}

// Where the kinds are the same, only the numbers change. Otherwise each number gets its own kind,
// so "Lemmas 1 and 2" may become "Lemma~3 and Theorem~4".
pub fn renumber(mention: Mention, text: Str, published: [NewName]) -> List<Edit> {
  claim renumbers(result, mention, text, published)

  is_same_kind = published.all(each => each.name.kind == mention.spelling.kind)
  var edits = List<Edit>()
  for at, new_name in published {
    invariant edits.size == at and at <= mention.numbers.size and every i, change in edits {
      if is_same_kind {
        writes_number(change, mention.numbers[i].span, text, published[i])
      } else {
        writes_whole(change, mention, i, text, published[i])
      }
    }

    (span, number) = new_name.in_place_of(mention.numbers[at].span, text)
    if is_same_kind {
      edits.push(replacement(text, span, number))
      continue
    }

    kind = new_name.name.kind
    is_short = mention.spelling.is_short and not kind.short.is_empty()
    word = if is_short { "{kind.short}." } else { Text(kind.title) }
    if at == 0 {
      gap = text[mention.word.end..span.start]
      whole = Span { start: mention.word.start, end: span.end }
      edits.push(replacement(text, whole, "{word}{if gap.is_empty() { "~" } else { gap }}{number}"))
    } else {
      edits.push(replacement(text, span, "{word}~{number}"))
    }
  }

  edits
}

// "Lemma1" mustn't turn into "LemmaA".
fn replacement(text: Str, span: Span, words: Str) -> Edit {
  claim result.span == span and is_written(result, text, words)

  needs_tie =
    [text.get(span.start - 1), words.get(0)].all(byte => byte is some(each) and each.is_letter())
  Edit { span, text: if needs_tie { "~{words}" } else { words } }
}
