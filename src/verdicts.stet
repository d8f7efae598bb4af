// Decides what's done about a citation.
import ./acceptances { Decision }
import ./carry_over { keeps_ranges, ranges_carry_over }
import ./citations { Citation }
import ./comparison { Comparison }
import ./new_names { NewName, can_update, may_write }

pub type Verdict =
  | updated(List<NewName>)  // There's one for each result that it cites.
  | changed  // A result that it cites was split, altered or removed, or has no clear pair.
  | by_hand  // It can't be rewritten safely, or it names a result that the draft doesn't have.
  | whole_paper

// Returns the draft's results that are in the citation's ranges.
pub fn in_ranges(citation: Citation, compared: Comparison) -> List<Size> {
  claim every range in citation.ranges {
    every at in 0..compared.draft.results.size {
      if range.takes_in(compared.draft, at) { result.has(at) }
    }
  }

  citation.ranges.flat_map(range => range.results(compared.draft))
}

// A citation with a range always has an obstacle or names a result.
fn has_change_in_range(citation: Citation, compared: Comparison) -> Bool {
  (citation.obstacle is not none or not citation.results.is_empty())
    and in_ranges(citation, compared).any(at => compared.outcomes[at] is not :unchanged(_))
}

// A citation is updated whole or not at all, so that it never mixes the two numberings.
pub fn judge(citation: Citation, compared: Comparison, decisions: [Decision]) -> Verdict {
  // An updated citation points only to statements that are the same as those it pointed to, or that
  // the author chose.
  claim if result is :updated(names) {
    names.size == citation.results.size
      and every i in 0..names.size { may_write(names[i], citation, i, compared, decisions) }
  }

  // That goes for the statements inside its ranges too, though their numbers aren't written.
  claim if result is :updated(names) {
    keeps_ranges(citation, citation.mentions.size, names, compared, decisions)
  }

  // It's only updated if it can be read and each of its results is unchanged or covered. With no
  // range, that's enough.
  spec is_ready = citation.obstacle is none
    and citation.results.size > 0
    and every i in 0..citation.results.size { can_update(citation, i, compared, decisions) }
  claim if result is :updated(_) { is_ready }
  claim if is_ready and every mention in citation.mentions { not mention.is_range } {
    result is :updated(_)
  }

  // Otherwise, one changed result is enough to put it on the list of those that changed.
  claim (result is :changed)
    == (result is not :updated(_)
      and (has_change_in_range(citation, compared) or any name in citation.results {
        compared.draft.find(name) is some(at) and compared.outcomes[at] is not :unchanged(_)
      }))

  if citation.obstacle is none {
    if citation.results.is_empty() { return :whole_paper }
    if new_names.of_citation(citation, compared, decisions) is some(published)
        and ranges_carry_over(citation, published, compared, decisions) {
      return :updated(published)
    }
  }

  has_change = has_change_in_range(citation, compared) or citation.results.any(name => {
    compared.draft.find(name) is some(at) and compared.outcomes[at] is not :unchanged(_)
  })

  if has_change { :changed } else { :by_hand }
}
