// Decides what's done about a citation.
import ./acceptances { Decision }
import ./carry_over { keeps_range }
import ./citations { Citation, Obstacle }
import ./comparison { Comparison }
import ./names { Mention }
import ./new_names { Renumbering, can_update, may_write_all }
import ./ranges

// A citation that's left has the obstacle that the report names. It has none if what became of its
// results says it all.
pub type Verdict =
  | updated(List<Renumbering>)  // There's one for each of its mentions.
  // A result that it cites was split, altered or removed, or has no clear pair.
  | changed(Obstacle?)
  | by_hand(Obstacle?)  // It can't be rewritten safely, or it names a result that the draft lacks.
  | whole_paper

// Each mention now points only to statements that are the same as those it pointed to, or that the
// author chose. That goes for the statements inside a range too, though their numbers aren't
// written.
spec fn is_true_update(
  renumberings: [Renumbering],
  mentions: [Mention],
  citation: Citation,
  compared: Comparison,
  decisions: [Decision],
) -> Bool {
  renumberings.size == mentions.size and every at, each in renumberings {
    each.mention == mentions[at]
      and may_write_all(each, citation, compared, decisions)
      and keeps_range(each, compared, decisions)
  }
}

// Each result that these mentions name is unchanged or covered.
spec fn can_update_all(
  mentions: [Mention],
  citation: Citation,
  compared: Comparison,
  decisions: [Decision],
) -> Bool {
  every mention in mentions {
    every number in mention.numbers { can_update(number.locator, citation, compared, decisions) }
  }
}

pub fn judge(citation: Citation, compared: Comparison, decisions: [Decision]) -> Verdict {
  claim if result is :updated(renumberings) {
    is_true_update(renumberings, citation.mentions, citation, compared, decisions)
  }

  // It's only updated if it can be read and each of its results is unchanged or covered. With no
  // range, that's enough.
  spec is_ready = citation.obstacle is none
    and citation.mentions.size > 0
    and can_update_all(citation.mentions, citation, compared, decisions)
  claim if result is :updated(_) { is_ready }
  claim if is_ready and every mention in citation.mentions { mention.range is none } {
    result is :updated(_)
  }

  // Otherwise, one changed result is enough to put it on the list of those that changed.
  claim (result is :changed(_))
    == (result is not :updated(_) and names_a_change(citation, compared))

  var obstacle = citation.obstacle
  if obstacle is none and not citation.mentions.is_empty() {
    if renumbered(citation, compared, decisions) is some(all) { return :updated(all) }

    // Whatever held it back, the author has to check the inside of a range before renumbering it.
    if citation.mentions_a_range() { obstacle = :range }
  }

  if cites_a_change(citation, compared) { return :changed(obstacle) }
  if obstacle is none and citation.mentions.is_empty() { :whole_paper } else { :by_hand(obstacle) }
}

// A result that it names, or that's inside one of its ranges, isn't unchanged.
spec fn names_a_change(citation: Citation, compared: Comparison) -> Bool {
  (any at in ranges.taken_in(citation.hints, compared.draft) {
    at < compared.outcomes.size and compared.outcomes[at] is not :unchanged(_)
  })
    or any name in citation.results() {
      compared.draft.find(name) is some(at) and compared.outcomes[at] is not :unchanged(_)
    }
}

fn cites_a_change(citation: Citation, compared: Comparison) -> Bool {
  claim result == names_a_change(citation, compared)

  ranges.taken_in(citation.hints, compared.draft)
      .any(at => compared.outcomes[at] is not :unchanged(_))
    or citation.results().any(name => {
      compared.draft.find(name) is some(at) and compared.outcomes[at] is not :unchanged(_)
    })
}

// A citation is updated whole or not at all, so that it never mixes the two numberings.
fn renumbered(
  citation: Citation,
  compared: Comparison,
  decisions: [Decision],
) -> List<Renumbering>? {
  spec is_ready = can_update_all(citation.mentions, citation, compared, decisions)
  claim if result is some(all) {
    is_ready and is_true_update(all, citation.mentions, citation, compared, decisions)
  }

  claim if is_ready and every mention in citation.mentions { mention.range is none } {
    result is not none
  }

  var found = List<Renumbering>()
  for mention in citation.mentions {
    renumbering = try new_names.of_mention(mention, citation, compared, decisions)
    if not carry_over.is_safe(renumbering, citation, compared, decisions) { return none }
    found.push(renumbering)
  }

  found
}
