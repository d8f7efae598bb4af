// Decides what's done about each citation, and rewrites those that are safe to update.
import ./citations { Citation }
import ./comparison { Comparison }
import ./names { Mention, Name, Span }

pub type Verdict =
  | updated(List<Name>)  // The published name of each result that it cites.
  | changed  // A result that it cites was split, altered or removed, or has no clear pair.
  | by_hand  // It can't be read safely, or it names a result that the draft doesn't have.
  | whole_paper

spec fn may_replace(cited: Name, replacement: Name, compared: Comparison) -> Bool {
  compared.draft.find(cited) is some(at)
    and compared.draft.results[at].name == cited
    and compared.outcomes[at] is :unchanged(partner)
    and compared.published.results[partner].name == replacement
    and comparison.is_unchanged(compared.draft.results[at], compared.published.results[partner])
}

// A citation is updated whole or not at all, so that it never mixes the two numberings.
pub fn judge(citation: Citation, compared: Comparison) -> Verdict {
  // An updated citation points only to statements that are the same as those it pointed to.
  claim if result is :updated(names) {
    names.size == citation.results.size
      and every i in 0..names.size { may_replace(citation.results[i], names[i], compared) }
  }

  // It's updated whenever it can be read and all of its results are unchanged.
  claim (result is :updated(_))
    == (citation.obstacle is none and citation.results.size > 0 and every name in citation.results {
      compared.draft.find(name) is some(at) and compared.outcomes[at] is :unchanged(_)
    })

  // And one changed result is enough to put it on the list of those that changed.
  claim (result is :changed) == any name in citation.results {
    compared.draft.find(name) is some(at) and compared.outcomes[at] is not :unchanged(_)
  }

  var published = List<Name>()
  for index, name in citation.results {
    invariant (published.size == index)
      == every i in 0..index { compared.draft.find(citation.results[i]) is not none }
    invariant every i in 0..index {
      if compared.draft.find(citation.results[i]) is some(at) {
        compared.outcomes[at] is :unchanged(_)
      }
    }

    invariant if published.size == index {
      every i in 0..index { may_replace(citation.results[i], published[i], compared) }
    }

    at = compared.draft.find(name) else continue
    :unchanged(partner) = compared.outcomes[at] else return :changed
    published.push(compared.published.results[partner].name)
  }

  if citation.obstacle is not none or published.size < citation.results.size { return :by_hand }
  if published.is_empty() { :whole_paper } else { :updated(published) }
}

pub data Item { citation: Citation, verdict: Verdict }

// One file of the thesis, with a verdict on each of its citations, in order.
pub data Chapter { name: Text, text: Text, items: List<Item> }

pub fn chapter(take name: Text, take text: Text, key: Str, compared: Comparison) -> Chapter {
  items = citations.find(text, key)
    .map(citation => { Item { citation, verdict: judge(citation, compared) } })
  Chapter { name, text, items }
}

type Edit { span: Span, text: Text }

// Returns the whole file with its updated citations, which cite `key`.
pub fn Chapter.rewritten(self, key: Str) -> Text {
  edits = @items.flat_map(item => item.edits(@text, key))
  apply(@text, Span { start: 0, end: @text.size }, edits)
}

// Returns one citation's command as it is in the rewritten file.
pub fn Item.rewritten(self, text: Str, key: Str) -> Text {
  apply(text, @citation.command, @edits(text, key))
}

fn Item.edits(self, text: Str, key: Str) -> List<Edit> {
  :updated(published) = @verdict else return []
  var edits = List<Edit>(), done = 0
  for mention in @citation.mentions {
    edits.append(renumber(mention, text, published[done..done + mention.numbers.size]))
    done += mention.numbers.size
  }

  edits + [Edit { span: @citation.key, text: key }]
}

// Where the kinds are the same, only the numbers change. Otherwise each number gets its own kind,
// so "Lemmas 1 and 2" may become "Lemma~3 and Theorem~4".
fn renumber(mention: Mention, text: Str, published: [Name]) -> List<Edit> {
  is_same_kind = published.all(name => name.kind == mention.spelling.kind)
  var edits = List<Edit>()
  for at, name in published {
    span = mention.numbers[at]
    if is_same_kind {
      edits.push(Edit { span, text: name.number })
      continue
    }

    is_short = mention.spelling.is_short and not name.kind.short.is_empty()
    word = if is_short { "{name.kind.short}." } else { Text(name.kind.title) }
    if at == 0 {
      gap = text[mention.word.end..span.start]
      edits.push(Edit {
        span: Span { start: mention.word.start, end: span.end },
        text: "{word}{if gap.is_empty() { "~" } else { gap }}{name.number}",
      })
    } else {
      edits.push(Edit { span, text: "{word}~{name.number}" })
    }
  }

  edits
}

// Returns a part of the text, with edits that are inside that part and in order.
fn apply(text: Str, part: Span, edits: [Edit]) -> Text {
  var edited = "", done = part.start
  for change in edits {
    edited.add(text[done..change.span.start])
    edited.add(change.text)
    done = change.span.end
  }

  edited + text[done..part.end]
}
