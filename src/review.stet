// Decides what's done about each citation, and rewrites those that are safe to update.
import ./acceptances { Decision }
import ./back_references
import ./citations { Citation }
import ./comparison { Comparison }
import ./names { Locator, Mention, Name, Span, numbers_in }
import ./paper { Paper }

// What's written for a cited result. If `part` is none, the cited part stays as it's written.
pub data NewName { name: Name, part: Text? = none }

pub type Verdict =
  | updated(List<NewName>)  // There's one for each result that it cites.
  | changed  // A result that it cites was split, altered or removed, or has no clear pair.
  | by_hand  // It can't be rewritten safely, or it names a result that the draft doesn't have.
  | whole_paper

spec fn may_replace(cited: Name, replacement: Name, compared: Comparison) -> Bool {
  compared.draft.find(cited) is some(at)
    and compared.draft.results[at].name == cited
    and compared.outcomes[at] is :unchanged(partner)
    and compared.published.results[partner].name == replacement
    and comparison.is_unchanged(compared.draft.results[at], compared.published.results[partner])
}

// The entry is accepted, has just what's cited at `index` on its left, and one name on its right.
spec fn covers(decision: Decision, citation: Citation, index: Int) -> Bool {
  decision.state is :accepted
    and not decision.entry.is_published
    and decision.entry.right.size == 1
    and citation.results.get(index) == decision.entry.left.name
    and citation.parts.get(index) == decision.entry.left.part
    and not citation.has_loose_part
}

// It's the pair of an unchanged result, or else the right side of an entry that covers what's
// cited.
spec fn may_write(
  new_name: NewName,
  citation: Citation,
  index: Int,
  compared: Comparison,
  decisions: [Decision],
) -> Bool {
  if new_name.part is some(part) {
    any decision in decisions {
      covers(decision, citation, index)
        and decision.entry.right[0].name == new_name.name
        and decision.entry.right[0].part == part
    }
  } else {
    citation.results.get(index) is some(cited) and may_replace(cited, new_name.name, compared)
  }
}

spec fn can_update(
  citation: Citation,
  index: Int,
  compared: Comparison,
  decisions: [Decision],
) -> Bool {
  citation.results.get(index) is some(name)
    and compared.draft.find(name) is some(at)
    and (compared.outcomes[at] is :unchanged(_)
      or any decision in decisions { covers(decision, citation, index) })
}

type Ends { first: Name, last: Name }

// The draft's result at `at` is unchanged and now has this name, or an accepted entry for the whole
// of it chooses this name.
spec fn becomes(at: Int, name: Name, compared: Comparison, decisions: [Decision]) -> Bool {
  cited = compared.draft.results.get(at) else return false
  (compared.outcomes[at] is :unchanged(partner)
      and compared.published.results[partner].name == name)
    or any decision in decisions {
      decision.state is :accepted
        and not decision.entry.is_published
        and decision.entry.left.name == cited.name
        and decision.entry.left.part.is_empty()
        and decision.entry.right.size == 1
        and decision.entry.right[0].name == name
    }
}

spec fn has_piece(at: Int, name: Name, compared: Comparison) -> Bool {
  compared.outcomes.get(at) is some(:split(pieces))
    and any piece in pieces { compared.published.results.get(piece)?.name == name }
}

// The draft's result at `at` is an old end, or becomes one that's in the new range.
spec fn stays_inside(
  at: Int,
  before: Ends,
  after: Ends,
  compared: Comparison,
  decisions: [Decision],
) -> Bool {
  cited = compared.draft.results.get(at) else return false
  cited.name == before.first
    or cited.name == before.last
    or any place, now in compared.published.results {
      compared.published.takes_in(after.first, after.last, place)
        and becomes(at, now.name, compared, decisions)
    }
}

spec fn runs_forward(ends: Ends, version: Paper) -> Bool {
  version.find(ends.first) is some(start) and version.find(ends.last) is some(end) and start <= end
}

// The name is a new end, or what a result in the old range becomes, or a piece of one.
spec fn was_cited(
  name: Name,
  before: Ends,
  after: Ends,
  compared: Comparison,
  decisions: [Decision],
) -> Bool {
  name == after.first or name == after.last or any at in 0..compared.draft.results.size {
    compared.draft.takes_in(before.first, before.last, at)
      and (becomes(at, name, compared, decisions) or has_piece(at, name, compared))
  }
}

// The ends keep their kind, and the new range neither loses a result nor gains one.
spec fn cites_the_same(
  before: Ends,
  after: Ends,
  compared: Comparison,
  decisions: [Decision],
) -> Bool {
  after.first.kind == before.first.kind
    and after.last.kind == before.last.kind
    and runs_forward(before, compared.draft)
    and runs_forward(after, compared.published)
    and (every at in 0..compared.draft.results.size {
      if compared.draft.takes_in(before.first, before.last, at) {
        stays_inside(at, before, after, compared, decisions)
      }
    })
    and every place, now in compared.published.results {
      if compared.published.takes_in(after.first, after.last, place) {
        was_cited(now.name, before, after, compared, decisions)
      }
    }
}

// So it is with each range in the citation's first `count` mentions.
spec fn keeps_ranges(
  citation: Citation,
  count: Int,
  published: [NewName],
  compared: Comparison,
  decisions: [Decision],
) -> Bool {
  every at, mention in citation.mentions {
    index = numbers_in(citation.mentions[..at])
    if at < count and mention.is_range {
      0 <= index
        and index + 1 < min(citation.results.size, published.size)
        and cites_the_same(
          Ends { first: citation.results[index], last: citation.results[index + 1] },
          Ends { first: published[index].name, last: published[index + 1].name },
          compared,
          decisions,
        )
    }
  }
}

// Returns the draft's results that are in the citation's ranges.
pub fn in_ranges(citation: Citation, compared: Comparison) -> List<Size> {
  claim every range in citation.ranges {
    every at in 0..compared.draft.results.size {
      if range.takes_in(compared.draft, at) { result.has(at) }
    }
  }

  citation.ranges.flat_map(range => range.results(compared.draft))
}

// A citation with a range always has an obstacle or names a result.
fn has_change_in_range(citation: Citation, compared: Comparison) -> Bool {
  (citation.obstacle is not none or not citation.results.is_empty())
    and in_ranges(citation, compared).any(at => compared.outcomes[at] is not :unchanged(_))
}

// A citation is updated whole or not at all, so that it never mixes the two numberings.
pub fn judge(citation: Citation, compared: Comparison, decisions: [Decision]) -> Verdict {
  // An updated citation points only to statements that are the same as those it pointed to, or that
  // the author chose.
  claim if result is :updated(names) {
    names.size == citation.results.size
      and every i in 0..names.size { may_write(names[i], citation, i, compared, decisions) }
  }

  // That goes for the statements inside its ranges too, though their numbers aren't written.
  claim if result is :updated(names) {
    keeps_ranges(citation, citation.mentions.size, names, compared, decisions)
  }

  // It's only updated if it can be read and each of its results is unchanged or covered. With no
  // range, that's enough.
  spec is_ready = citation.obstacle is none
    and citation.results.size > 0
    and every i in 0..citation.results.size { can_update(citation, i, compared, decisions) }
  claim if result is :updated(_) { is_ready }
  claim if is_ready and every mention in citation.mentions { not mention.is_range } {
    result is :updated(_)
  }

  // Otherwise, one changed result is enough to put it on the list of those that changed.
  claim (result is :changed)
    == (result is not :updated(_)
      and (has_change_in_range(citation, compared) or any name in citation.results {
        compared.draft.find(name) is some(at) and compared.outcomes[at] is not :unchanged(_)
      }))

  if citation.obstacle is none {
    if citation.results.is_empty() { return :whole_paper }
    if new_names(citation, compared, decisions) is some(published)
        and ranges_carry_over(citation, published, compared, decisions) {
      return :updated(published)
    }
  }

  has_change = has_change_in_range(citation, compared) or citation.results.any(name => {
    compared.draft.find(name) is some(at) and compared.outcomes[at] is not :unchanged(_)
  })

  if has_change { :changed } else { :by_hand }
}

fn new_names(citation: Citation, compared: Comparison, decisions: [Decision]) -> List<NewName>? {
  claim if result is some(names) {
    names.size == citation.results.size
      and every i in 0..names.size { may_write(names[i], citation, i, compared, decisions) }
  }

  claim (result is not none)
    == every i in 0..citation.results.size { can_update(citation, i, compared, decisions) }

  var found = List<NewName>()
  for index, name in citation.results {
    invariant found.size == index and every i in 0..index {
      may_write(found[i], citation, i, compared, decisions)
        and can_update(citation, i, compared, decisions)
    }

    at = try compared.draft.find(name)
    found.push(try new_name_of(at, citation.parts[index], citation, compared, decisions))
  }

  found
}

// Returns what the citation may write for a part of the draft's result at `at`.
fn new_name_of(
  at: Size,
  part: Str,
  citation: Citation,
  compared: Comparison,
  decisions: [Decision],
) -> NewName? {
  claim if part.is_empty() and result is some(now) { becomes(at, now.name, compared, decisions) }
  claim every index, name in citation.results {
    if compared.draft.find(name) == at
        and citation.parts.get(index) is some(cited)
        and cited == part {
      (result is not none) == can_update(citation, index, compared, decisions)
        and if result is some(now) { may_write(now, citation, index, compared, decisions) }
    }
  }

  if compared.outcomes[at] is :unchanged(partner) {
    return NewName { name: compared.published.results[partner].name }
  }

  if citation.has_loose_part { return none }
  cited = Locator { name: compared.draft.results[at].name, part }
  chosen = try acceptances.choice_for(cited, decisions)
  NewName { name: chosen.name, part: chosen.part }
}

fn ranges_carry_over(
  citation: Citation,
  published: [NewName],
  compared: Comparison,
  decisions: [Decision],
) -> Bool {
  claim if result {
    keeps_ranges(citation, citation.mentions.size, published, compared, decisions)
  }

  claim if every mention in citation.mentions { not mention.is_range } { result }

  var index: Size = 0
  for at, mention in citation.mentions {
    invariant index == numbers_in(citation.mentions[..at])
      and keeps_ranges(citation, at, published, compared, decisions)

    if mention.is_range {
      before = Ends { first: citation.results[index], last: citation.results[index + 1] }
      after = Ends { first: published[index].name, last: published[index + 1].name }
      if not carries_over(before, after, citation, compared, decisions) { return false }
    }

    index += mention.numbers.size
  }

  true
}

// Whether a range cites the same results once its ends are replaced. Those between the ends aren't
// written, so they may have changed or moved out, and others may have moved in.
fn carries_over(
  before: Ends,
  after: Ends,
  citation: Citation,
  compared: Comparison,
  decisions: [Decision],
) -> Bool {
  claim if result { cites_the_same(before, after, compared, decisions) }

  if after.first.kind != before.first.kind or after.last.kind != before.last.kind { return false }

  published = compared.published
  cited = compared.draft.in_range(before.first, before.last)
  taken_in = published.in_range(after.first, after.last).map(place => published.results[place].name)
  if cited.is_empty() or taken_in.is_empty() { return false }  // It runs backward.

  inside = Set.of(taken_in)
  var expected = Set.of([after.first, after.last])
  for done, at in cited {
    invariant every name in expected { was_cited(name, before, after, compared, decisions) }
    invariant every each in cited[..done] { stays_inside(each, before, after, compared, decisions) }

    name = compared.draft.results[at].name
    if name != before.first and name != before.last {
      now = new_name_of(at, "", citation, compared, decisions) else return false
      if not inside.has(now.name) { return false }
      expected.add(now.name)
    }

    // "Lemmas 1--2(b)" takes in the piece that 2(a) became.
    if compared.outcomes[at] is :split(pieces) {
      for piece in pieces { expected.add(published.results[piece].name) }
    }
  }

  taken_in.all(name => expected.has(name))
}

pub data Item { citation: Citation, verdict: Verdict }

// One file of the thesis, with a verdict on each of its citations, in order.
pub type Chapter {
  pub readonly name: Text,
  pub readonly text: Text,
  pub readonly items: List<Item>,
}

// The chapter has each citation in its text, as it's written, with the verdict on it.
pub spec fn is_reviewed(
  chapter: Chapter,
  key: Str,
  compared: Comparison,
  decisions: [Decision],
) -> Bool {
  citations.are_all_citations(
    chapter.items.map(item => item.citation),
    chapter.text,
    key,
    back_references.find(chapter.text, key),
    chapter.text.size,
  )
    and every item in chapter.items {
      citations.is_as_written(item.citation, chapter.text)
        and item.verdict == judge(item.citation, compared, decisions)
        and if item.citation.points_back { item.verdict is not :updated(_) }
    }
}

pub fn chapter(
  take name: Text,
  take text: Text,
  key: Str,
  compared: Comparison,
  decisions: [Decision] = [],
) -> Chapter {
  claim result.name == old name
    and result.text == old text
    and is_reviewed(result, key, compared, decisions)

  found = citations.find(text, key)
  items = List.filled_by(found.size, at => Item {
    citation: found[at],
    verdict: judge(found[at], compared, decisions),
  })

  Chapter { name, text, items }
}

type Edit { span: Span, text: Text }

// The text from `start` up to the end of the last edit, with each edit's span replaced.
spec fn spliced(text: [u8], start: Int, edits: [Edit]) -> [u8] {
  last = edits.last() else return []
  earlier = edits[..edits.size - 1]
  spliced(text, start, earlier)
    + between(text, end_of(earlier, start), last.span.start)
    + last.text.bytes
}

spec fn end_of(edits: [Edit], start: Int) -> Int {
  if edits.last() is some(last) { last.span.end } else { start }
}

spec fn between(text: [u8], start: Int, end: Int) -> [u8] {
  if 0 <= start <= end <= text.size { text[start..end] } else { [] }
}

// The edits are in order between `start` and `end`, and all else there is copied as it is.
spec fn is_edited(edited: [u8], text: [u8], start: Int, end: Int, edits: [Edit]) -> Bool {
  (every at, change in edits { end_of(edits[..at], start) <= change.span.start })
    and end_of(edits, start) <= end
    and edited == spliced(text, start, edits) + between(text, end_of(edits, start), end)
}

// Returns the whole file with its updated citations, which cite `key`.
pub fn Chapter.rewritten(self, key: Str) -> Text {
  claim is_edited(result, @text, 0, @text.size, @edits(key))
  claim if every item in @items { item.verdict is not :updated(_) } { result == @text }

  apply(@text, Span { start: 0, end: @text.size }, @edits(key))
}

fn Chapter.edits(self, key: Str) -> List<Edit> {
  // Just the updated citations' commands are replaced, each by what the report shows for it.
  spec updated = @items.filter(item => item.verdict is :updated(_))
  claim result.size == updated.size and every at, item in updated {
    result[at].span == item.citation.command and result[at].text == item.rewritten(@text, key)
  }

  @items.filter(item => item.verdict is :updated(_)).map(item => {
    Edit { span: item.citation.command, text: item.rewritten(@text, key) }
  })
}

// Returns one citation's command as it is in the rewritten file.
pub fn Item.rewritten(self, text: Str, key: Str) -> Text {
  claim is_edited(result, text, @citation.command.start, @citation.command.end, @edits(text, key))

  apply(text, @citation.command, @edits(text, key))
}

fn Item.edits(self, text: Str, key: Str) -> List<Edit> {
  // There's an edit for each number, which writes the name chosen for it, and then one for the key.
  claim if @verdict is :updated(published) {
    result.size == numbers_in(@citation.mentions) + 1
      and renumbers_all(result, @citation.mentions, text, published)
      and result[result.size - 1].span == @citation.key
      and result[result.size - 1].text == key
  } else {
    result.is_empty()
  }

  :updated(published) = @verdict else return []
  var edits = List<Edit>()
  for mention in @citation.mentions {
    edits.append(renumber(mention, text, published[edits.size..edits.size + mention.numbers.size]))
  }

  edits + [Edit { span: @citation.key, text: key }]
}

spec fn renumbers_all(edits: [Edit], mentions: [Mention], text: Str, published: [NewName]) -> Bool {
  every at, mention in mentions {
    start = numbers_in(mentions[..at])
    end = start + mention.numbers.size
    0 <= start
      and end <= edits.size
      and end <= published.size
      and renumbers(edits[start..end], mention, text, published[start..end])
  }
}

// Either the mention's word is right for all the names, and just its numbers are replaced, or that
// word goes and each name is written whole.
spec fn renumbers(edits: [Edit], mention: Mention, text: Str, published: [NewName]) -> Bool {
  edits.size == published.size
    and published.size <= mention.numbers.size
    and if every each in published { each.name.kind == mention.spelling.kind } {
      every at, change in edits {
        writes_number(change, mention.numbers[at], text, published[at])
      }
    } else {
      every at, change in edits { writes_whole(change, mention, at, text, published[at]) }
    }
}

spec fn writes_number(change: Edit, number: Span, text: Str, new_name: NewName) -> Bool {
  change.span.start == number.start
    and ends_after(change, number, text, new_name)
    and is_written(change, text, number_and_part(new_name))
}

// The cited part is replaced too, exactly if the author chose the new one.
spec fn ends_after(change: Edit, number: Span, text: Str, new_name: NewName) -> Bool {
  change.span.end
    == if new_name.part is none { number.end } else { names.skip_parts(text, number.end) }
}

spec fn number_and_part(new_name: NewName) -> [u8] {
  new_name.name.number.bytes + if new_name.part is some(part) { part.bytes } else { [] }
}

// The first name takes the place of the word too, and keeps the space after it.
spec fn writes_whole(
  change: Edit,
  mention: Mention,
  at: Int,
  text: Str,
  new_name: NewName,
) -> Bool {
  number = mention.numbers.get(at) else return false
  has_gap = at == 0 and mention.word.end < number.start
  change.span.start == (if at == 0 { mention.word.start } else { number.start })
    and ends_after(change, number, text, new_name)
    and spells(
      change,
      text,
      new_name,
      if has_gap { between(text, mention.word.end, number.start) } else { ['~'] },
    )
}

spec fn spells(change: Edit, text: [u8], new_name: NewName, gap: [u8]) -> Bool {
  kind = new_name.name.kind
  is_written(change, text, kind.title.bytes + gap + number_and_part(new_name))
    or (not kind.short.is_empty()
      and is_written(change, text, kind.short.bytes + "." + gap + number_and_part(new_name)))
}

// The edit writes these words, after a tie if two letters would meet.
spec fn is_written(change: Edit, text: [u8], words: [u8]) -> Bool {
  letters_meet = text.get(change.span.start - 1) is some(before)
    and before.is_letter()
    and words.size > 0
    and words[0].is_letter()
  change.text.bytes == if letters_meet { ['~'] + words } else { words }
}

// Where the kinds are the same, only the numbers change. Otherwise each number gets its own kind,
// so "Lemmas 1 and 2" may become "Lemma~3 and Theorem~4".
fn renumber(mention: Mention, text: Str, published: [NewName]) -> List<Edit> {
  claim renumbers(result, mention, text, published)

  is_same_kind = published.all(each => each.name.kind == mention.spelling.kind)
  var edits = List<Edit>()
  for at, new_name in published {
    invariant edits.size == at and at <= mention.numbers.size and every i, change in edits {
      if is_same_kind {
        writes_number(change, mention.numbers[i], text, published[i])
      } else {
        writes_whole(change, mention, i, text, published[i])
      }
    }

    (span, number) = new_name.in_place_of(mention.numbers[at], text)
    if is_same_kind {
      edits.push(replacement(text, span, number))
      continue
    }

    kind = new_name.name.kind
    is_short = mention.spelling.is_short and not kind.short.is_empty()
    word = if is_short { "{kind.short}." } else { Text(kind.title) }
    if at == 0 {
      gap = text[mention.word.end..span.start]
      whole = Span { start: mention.word.start, end: span.end }
      edits.push(replacement(text, whole, "{word}{if gap.is_empty() { "~" } else { gap }}{number}"))
    } else {
      edits.push(replacement(text, span, "{word}~{number}"))
    }
  }

  edits
}

// Returns what it replaces from a cited number on, and what's written there.
fn NewName.in_place_of(self, number: Span, text: Str) -> (Span, Text) {
  part = @part else return (number, @name.number)
  (Span { start: number.start, end: names.skip_parts(text, number.end) }, @name.number + part)
}

// "Lemma1" mustn't turn into "LemmaA".
fn replacement(text: Str, span: Span, words: Str) -> Edit {
  claim result.span == span and is_written(result, text, words)

  needs_tie =
    [text.get(span.start - 1), words.get(0)].all(byte => byte is some(each) and each.is_letter())
  Edit { span, text: if needs_tie { "~{words}" } else { words } }
}

// Returns a part of the text, with edits that are inside that part and in order.
fn apply(text: Str, part: Span, edits: [Edit]) -> Text {
  claim is_edited(result, text, part.start, part.end, edits)

  var edited = "", done = part.start
  for at, change in edits {
    invariant done == end_of(edits[..at], part.start)
      and edited.bytes == spliced(text, part.start, edits[..at])

    edited.add(text[done..change.span.start])
    edited.add(change.text)
    done = change.span.end
  }

  edited + text[done..part.end]
}
