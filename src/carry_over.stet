// Decides whether a range still cites the same results once its ends are renumbered.
import ./acceptances { Decision }
import ./citations { Citation }
import ./comparison { Comparison }
import ./names { Name, Range }
import ./new_names { Renumbering, becomes }
import ./paper { Paper }

spec fn has_piece(at: Int, name: Name, compared: Comparison) -> Bool {
  compared.outcomes.get(at) is some(:split(pieces))
    and any piece in pieces { compared.published.results.get(piece)?.name == name }
}

// The draft's result at `at` is an old end, or becomes one that's in the new range.
spec fn stays_inside(
  at: Int,
  before: Range,
  after: Range,
  compared: Comparison,
  decisions: [Decision],
) -> Bool {
  cited = compared.draft.results.get(at) else return false
  cited.name == before.first
    or cited.name == before.last
    or any place, now in compared.published.results {
      compared.published.takes_in(after, place) and becomes(at, now.name, compared, decisions)
    }
}

spec fn runs_forward(range: Range, version: Paper) -> Bool {
  version.find(range.first) is some(start)
    and version.find(range.last) is some(end)
    and start <= end
}

// The name is a new end, or what a result in the old range becomes, or a piece of one.
spec fn was_cited(
  name: Name,
  before: Range,
  after: Range,
  compared: Comparison,
  decisions: [Decision],
) -> Bool {
  name == after.first or name == after.last or any at in 0..compared.draft.results.size {
    compared.draft.takes_in(before, at)
      and (becomes(at, name, compared, decisions) or has_piece(at, name, compared))
  }
}

// The ends keep their kind, and the new range neither loses a result nor gains one.
spec fn cites_the_same(
  before: Range,
  after: Range,
  compared: Comparison,
  decisions: [Decision],
) -> Bool {
  after.first.kind == before.first.kind
    and after.last.kind == before.last.kind
    and runs_forward(before, compared.draft)
    and runs_forward(after, compared.published)
    and (every at in 0..compared.draft.results.size {
      if compared.draft.takes_in(before, at) {
        stays_inside(at, before, after, compared, decisions)
      }
    })
    and every place, now in compared.published.results {
      if compared.published.takes_in(after, place) {
        was_cited(now.name, before, after, compared, decisions)
      }
    }
}

// Whether a range cites the same results once its ends are replaced. Those between the ends aren't
// written, so they may have changed or moved out, and others may have moved in.
fn carries_over(
  before: Range,
  after: Range,
  citation: Citation,
  compared: Comparison,
  decisions: [Decision],
) -> Bool {
  claim if result { cites_the_same(before, after, compared, decisions) }

  if after.first.kind != before.first.kind or after.last.kind != before.last.kind { return false }

  published = compared.published
  cited = compared.draft.in_range(before)
  taken_in = published.in_range(after).map(place => published.results[place].name)
  if cited.is_empty() or taken_in.is_empty() { return false }  // It runs backward.

  inside = Set.of(taken_in)
  var expected = Set.of([after.first, after.last])
  for done, at in cited {
    invariant every name in expected { was_cited(name, before, after, compared, decisions) }
    invariant every each in cited[..done] { stays_inside(each, before, after, compared, decisions) }

    name = compared.draft.results[at].name
    if name != before.first and name != before.last {
      now = new_names.of_result(at, "", citation, compared, decisions) else return false
      if not inside.has(now.name) { return false }
      expected.add(now.name)
    }

    // "Lemmas 1--2(b)" takes in the piece that 2(a) became.
    if compared.outcomes[at] is :split(pieces) {
      for piece in pieces { expected.add(published.results[piece].name) }
    }
  }

  taken_in.all(name => expected.has(name))
}

// So it is with the mention's range, if it has one.
pub spec fn keeps_range(
  renumbering: Renumbering,
  compared: Comparison,
  decisions: [Decision],
) -> Bool {
  if renumbering.mention.range is some(before) {
    renumbering.names is [.., first, last]
      and cites_the_same(before, Range { first: first.name, last: last.name }, compared, decisions)
  }
}

pub fn is_safe(
  renumbering: Renumbering,
  citation: Citation,
  compared: Comparison,
  decisions: [Decision],
) -> Bool {
  claim if result { keeps_range(renumbering, compared, decisions) }
  claim if renumbering.mention.range is none { result }

  before = renumbering.mention.range else return true
  [.., first, last] = renumbering.names else panic("each end of a range has a new name")
  carries_over(before, Range { first: first.name, last: last.name }, citation, compared, decisions)
}
