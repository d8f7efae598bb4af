// Chooses the published name that's written for a cited result.
import ./acceptances { Decision }
import ./citations { Citation }
import ./comparison { Comparison }
import ./names { Locator, Name, Span }

// What's written for a cited result. If `part` is none, the cited part stays as it's written.
pub data NewName { name: Name, part: Text? = none }

spec fn may_replace(cited: Name, replacement: Name, compared: Comparison) -> Bool {
  compared.draft.find(cited) is some(at)
    and compared.draft.results[at].name == cited
    and compared.outcomes[at] is :unchanged(partner)
    and compared.published.results[partner].name == replacement
    and comparison.is_unchanged(compared.draft.results[at], compared.published.results[partner])
}

// The entry is accepted, has just what's cited at `index` on its left, and one name on its right.
spec fn covers(decision: Decision, citation: Citation, index: Int) -> Bool {
  decision.state is :accepted
    and not decision.entry.is_published
    and decision.entry.right.size == 1
    and citation.results.get(index) == decision.entry.left.name
    and citation.parts.get(index) == decision.entry.left.part
    and not citation.has_loose_part
}

// It's the pair of an unchanged result, or else the right side of an entry that covers what's
// cited.
pub spec fn may_write(
  new_name: NewName,
  citation: Citation,
  index: Int,
  compared: Comparison,
  decisions: [Decision],
) -> Bool {
  if new_name.part is some(part) {
    any decision in decisions {
      covers(decision, citation, index)
        and decision.entry.right[0].name == new_name.name
        and decision.entry.right[0].part == part
    }
  } else {
    citation.results.get(index) is some(cited) and may_replace(cited, new_name.name, compared)
  }
}

pub spec fn can_update(
  citation: Citation,
  index: Int,
  compared: Comparison,
  decisions: [Decision],
) -> Bool {
  citation.results.get(index) is some(name)
    and compared.draft.find(name) is some(at)
    and (compared.outcomes[at] is :unchanged(_)
      or any decision in decisions { covers(decision, citation, index) })
}

// The draft's result at `at` is unchanged and now has this name, or an accepted entry for the whole
// of it chooses this name.
pub spec fn becomes(at: Int, name: Name, compared: Comparison, decisions: [Decision]) -> Bool {
  cited = compared.draft.results.get(at) else return false
  (compared.outcomes[at] is :unchanged(partner)
      and compared.published.results[partner].name == name)
    or any decision in decisions {
      decision.state is :accepted
        and not decision.entry.is_published
        and decision.entry.left.name == cited.name
        and decision.entry.left.part.is_empty()
        and decision.entry.right.size == 1
        and decision.entry.right[0].name == name
    }
}

pub fn of_citation(
  citation: Citation,
  compared: Comparison,
  decisions: [Decision],
) -> List<NewName>? {
  claim if result is some(names) {
    names.size == citation.results.size
      and every i in 0..names.size { may_write(names[i], citation, i, compared, decisions) }
  }

  claim (result is not none)
    == every i in 0..citation.results.size { can_update(citation, i, compared, decisions) }

  var found = List<NewName>()
  for index, name in citation.results {
    invariant found.size == index and every i in 0..index {
      may_write(found[i], citation, i, compared, decisions)
        and can_update(citation, i, compared, decisions)
    }

    at = try compared.draft.find(name)
    found.push(try of_result(at, citation.parts[index], citation, compared, decisions))
  }

  found
}

// Returns what the citation may write for a part of the draft's result at `at`.
pub fn of_result(
  at: Size,
  part: Str,
  citation: Citation,
  compared: Comparison,
  decisions: [Decision],
) -> NewName? {
  claim if part.is_empty() and result is some(now) { becomes(at, now.name, compared, decisions) }
  claim every index, name in citation.results {
    if compared.draft.find(name) == at
        and citation.parts.get(index) is some(cited)
        and cited == part {
      (result is not none) == can_update(citation, index, compared, decisions)
        and if result is some(now) { may_write(now, citation, index, compared, decisions) }
    }
  }

  if compared.outcomes[at] is :unchanged(partner) {
    return NewName { name: compared.published.results[partner].name }
  }

  if citation.has_loose_part { return none }
  cited = Locator { name: compared.draft.results[at].name, part }
  chosen = try acceptances.choice_for(cited, decisions)
  NewName { name: chosen.name, part: chosen.part }
}

// Returns what it replaces from a cited number on, and what's written there.
pub fn NewName.in_place_of(self, number: Span, text: Str) -> (Span, Text) {
  part = @part else return (number, @name.number)
  (Span { start: number.start, end: names.skip_parts(text, number.end) }, @name.number + part)
}
