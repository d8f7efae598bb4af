// Chooses the published name that's written for a cited result.
import ./acceptances { Decision }
import ./citations { Citation }
import ./comparison { Comparison }
import ./names { Locator, Mention, Name, Span }
import ./outcomes

// What's written for a cited result. If `part` is none, the cited part stays as it's written.
pub data NewName { name: Name, part: Text? = none }

// A mention, with a new name for each of its numbers.
pub data Renumbering { mention: Mention, names: List<NewName> }

spec fn may_replace(cited: Name, replacement: Name, compared: Comparison) -> Bool {
  compared.draft.find(cited) is some(at)
    and compared.draft.results[at].name == cited
    and compared.outcomes[at] is :unchanged(partner)
    and compared.published.results[partner].name == replacement
    and outcomes.is_unchanged(compared.draft.results[at], compared.published.results[partner])
}

// The acceptance is accepted, has just what's cited on its left, and one name on its right.
spec fn covers(decision: Decision, cited: Locator, citation: Citation) -> Bool {
  decision.state is :accepted
    and not decision.acceptance.is_published
    and decision.acceptance.right.size == 1
    and decision.acceptance.left == cited
    and not citation.has_loose_part
}

// It's the pair of an unchanged result, or else the right side of an acceptance that covers what's
// cited.
spec fn may_write(
  new_name: NewName,
  cited: Locator,
  citation: Citation,
  compared: Comparison,
  decisions: [Decision],
) -> Bool {
  if new_name.part is some(part) {
    any decision in decisions {
      covers(decision, cited, citation)
        and decision.acceptance.right[0].name == new_name.name
        and decision.acceptance.right[0].part == part
    }
  } else {
    may_replace(cited.name, new_name.name, compared)
  }
}

// So it is with the new name of each number.
pub spec fn may_write_all(
  renumbering: Renumbering,
  citation: Citation,
  compared: Comparison,
  decisions: [Decision],
) -> Bool {
  numbers = renumbering.mention.numbers
  renumbering.names.size == numbers.size and every at, new_name in renumbering.names {
    may_write(new_name, numbers[at].locator, citation, compared, decisions)
  }
}

// What's cited is unchanged, or is covered.
pub spec fn can_update(
  cited: Locator,
  citation: Citation,
  compared: Comparison,
  decisions: [Decision],
) -> Bool {
  compared.draft.find(cited.name) is some(at)
    and (compared.outcomes[at] is :unchanged(_)
      or any decision in decisions { covers(decision, cited, citation) })
}

// The draft's result at `at` is unchanged and now has this name, or an accepted acceptance for the
// whole of it chooses this name.
pub spec fn becomes(at: Int, name: Name, compared: Comparison, decisions: [Decision]) -> Bool {
  cited = compared.draft.results.get(at) else return false
  (compared.outcomes[at] is :unchanged(partner)
      and compared.published.results[partner].name == name)
    or any decision in decisions {
      decision.state is :accepted
        and not decision.acceptance.is_published
        and decision.acceptance.left.name == cited.name
        and decision.acceptance.left.part.is_empty()
        and decision.acceptance.right.size == 1
        and decision.acceptance.right[0].name == name
    }
}

pub fn of_mention(
  mention: Mention,
  citation: Citation,
  compared: Comparison,
  decisions: [Decision],
) -> Renumbering? {
  claim if result is some(found) {
    found.mention == mention and may_write_all(found, citation, compared, decisions)
  }

  claim (result is not none)
    == every number in mention.numbers { can_update(number.locator, citation, compared, decisions) }

  var found = List<NewName>()
  for done, number in mention.numbers {
    invariant found.size == done and every i in 0..done {
      may_write(found[i], mention.numbers[i].locator, citation, compared, decisions)
        and can_update(mention.numbers[i].locator, citation, compared, decisions)
    }

    at = try compared.draft.find(number.locator.name)
    found.push(try of_result(at, number.locator.part, citation, compared, decisions))
  }

  Renumbering { mention, names: found }
}

// Returns what the citation may write for a part of the draft's result at `at`.
pub fn of_result(
  at: Size,
  part: Str,
  citation: Citation,
  compared: Comparison,
  decisions: [Decision],
) -> NewName? {
  claim if part.is_empty() and result is some(now) { becomes(at, now.name, compared, decisions) }
  claim every cited: Locator {
    if compared.draft.find(cited.name) == at and cited.part == part {
      (result is not none) == can_update(cited, citation, compared, decisions)
        and if result is some(now) { may_write(now, cited, citation, compared, decisions) }
    }
  }

  if compared.outcomes[at] is :unchanged(partner) {
    return NewName { name: compared.published.results[partner].name }
  }

  if citation.has_loose_part { return none }
  cited = Locator { name: compared.draft.results[at].name, part }
  chosen = try acceptances.choice_for(cited, decisions)
  NewName { name: chosen.name, part: chosen.part }
}

// Returns what it replaces from a cited number on, and what's written there.
pub fn NewName.in_place_of(self, number: Span, text: Str) -> (Span, Text) {
  part = @part else return (number, @name.number)
  (Span { start: number.start, end: names.skip_parts(text, number.end) }, @name.number + part)
}
