// Checks that a statement's symbols are renamed in agreement with the results behind it, which are
// those that it refers to, directly or through others.
import ./chains { leads_to }
import ./outcomes { Outcome, is_sound, is_unchanged }
import ./paper { Paper, Result }
import ./sameness { Rename }
import ./standing { is_standing }

// An unchanged statement is renamed in agreement with all that it refers to, however indirectly.
pub spec fn symbols_agree(
  draft: Paper,
  published: Paper,
  outcomes: [Outcome],
  references: [List<Size>],
) -> Bool {
  is_sound(draft.results, published.results, outcomes) and every at, outcome in outcomes {
    every other, other_outcome in outcomes {
      if outcome is :unchanged(partner)
          and any steps: Int { leads_to(references, at, other, steps) } {
        other_outcome is :unchanged(other_partner)
          and sameness.renamings_agree(
            draft.results[at].statement,
            published.results[partner].statement,
            draft.results[other].statement,
            published.results[other_partner].statement,
          )
      }
    }
  }
}

// The standing assumptions behind an unchanged statement are renamed in agreement with each other.
pub spec fn assumptions_agree(
  draft: Paper,
  published: Paper,
  outcomes: [Outcome],
  references: [List<Size>],
) -> Bool {
  is_sound(draft.results, published.results, outcomes) and every at, outcome in outcomes {
    every first, first_outcome in outcomes {
      every second, second_outcome in outcomes {
        if outcome is :unchanged(_)
            and is_standing(draft.results[first])
            and is_standing(draft.results[second])
            and (any steps: Int { leads_to(references, at, first, steps) })
            and (any steps: Int { leads_to(references, at, second, steps) }) {
          first_outcome is :unchanged(first_partner)
            and second_outcome is :unchanged(second_partner)
            and sameness.renamings_agree(
              draft.results[first].statement,
              published.results[first_partner].statement,
              draft.results[second].statement,
              published.results[second_partner].statement,
            )
        }
      }
    }
  }
}

// Two standing assumptions behind one statement, whose renamings disagree with each other.
type Clash { first: Size, second: Size }

// Each list has an item for each of the draft's results.
pub type Agreement {
  renamings: List<List<Rename>>,  // Empty unless the statement reads the same.
  conflicts: List<List<Size>>,    // The results behind it whose renamings disagree with its own.
  clashes: List<List<Clash>>,
}

// Whether nothing behind the result at `at` disagrees.
pub fn Agreement.holds_for(self, at: Size) -> Bool {
  @conflicts[at].is_empty() and @clashes[at].is_empty()
}

// The two results' renamings agree, if both are unchanged.
spec fn agree_if_unchanged(
  draft: Paper,
  published: Paper,
  outcomes: [Outcome],
  first: Int,
  second: Int,
) -> Bool {
  if not is_sound(draft.results, published.results, outcomes) { return false }
  some(:unchanged(first_partner)) = outcomes.get(first) else return true
  some(:unchanged(second_partner)) = outcomes.get(second) else return true
  sameness.renamings_agree(
    draft.results[first].statement,
    published.results[first_partner].statement,
    draft.results[second].statement,
    published.results[second_partner].statement,
  )
}

// So it is for the result at `at` and each one behind it, and for the standing assumptions there.
pub spec fn agrees_behind(
  draft: Paper,
  published: Paper,
  outcomes: [Outcome],
  references: [List<Size>],
  at: Int,
) -> Bool {
  every first, ours in draft.results {
    if any steps: Int { leads_to(references, at, first, steps) } {
      agree_if_unchanged(draft, published, outcomes, at, first)
        and every second, theirs in draft.results {
          if is_standing(ours)
              and is_standing(theirs)
              and any steps: Int { leads_to(references, at, second, steps) } {
            agree_if_unchanged(draft, published, outcomes, first, second)
          }
        }
    }
  }
}

pub fn check(draft: Paper, published: Paper, outcomes: [Outcome]) -> Agreement {
  proved require is_sound(draft.results, published.results, outcomes)
  claim result.conflicts.size == outcomes.size and result.clashes.size == outcomes.size
  claim every at in 0..outcomes.size {
    if result.holds_for(at) {
      agrees_behind(draft, published, outcomes, draft.references(), at)
    }
  }

  renamings = List.filled_by(outcomes.size, at => {
    renaming_of(draft.results[at], published.results, outcomes[at])
  })

  references = draft.references()
  conflicts = List.filled_by(outcomes.size, at => conflicts_of(references, renamings, at))
  clashes = List.filled_by(outcomes.size, at => clashes_of(draft, references, renamings, at))
  Agreement { renamings, conflicts, clashes }
}

// A statement that's altered only in its kind has a renaming too.
fn renaming_of(before: Result, published: [Result], outcome: Outcome) -> List<Rename> {
  claim if outcome is :unchanged(at) and is_unchanged(before, published[at]) {
    sameness.has_every_symbol(result, before.statement, published[at].statement)
  }

  :unchanged(at) | :altered(at) = outcome else return []
  if not sameness.is_same(before.statement, published[at].statement) { return [] }
  sameness.renaming(before.statement, published[at].statement)
}

// "In Setup 1.1, $X$ is klt" takes its X from the setup, so the two have to be renamed together.
// The text can't tell whose letter it is, so this goes for every symbol and every result behind it.
fn conflicts_of(references: [List<Size>], renamings: [List<Rename>], at: Size) -> List<Size> {
  require at < references.size and references.size == renamings.size
  claim every other, theirs in renamings {
    if result.is_empty() and any steps: Int { leads_to(references, at, other, steps) } {
      every rename in renamings[at] { not rename.disagrees_with(theirs) }
    }
  }

  var conflicts = List<Size>()
  for other, is_behind in chains.reached(references, at) {
    if is_behind and are_at_odds(renamings[at], renamings[other]) { conflicts.push(other) }
  }

  conflicts
}

// "In Setup 1.1 and under Assumption 1.2" joins the letters of the two, even those that it doesn't
// use itself.
fn clashes_of(
  draft: Paper,
  references: [List<Size>],
  renamings: [List<Rename>],
  at: Size,
) -> List<Clash> {
  require at < references.size and references.size == renamings.size == draft.results.size
  claim every first, ours in renamings {
    every second, theirs in renamings {
      if result.is_empty()
          and is_standing(draft.results[first])
          and is_standing(draft.results[second])
          and (any steps: Int { leads_to(references, at, first, steps) })
          and (any steps: Int { leads_to(references, at, second, steps) }) {
        every rename in ours { not rename.disagrees_with(theirs) }
      }
    }
  }

  is_behind = chains.reached(references, at)
  assumptions = List
    .filled_by(is_behind.size, other => other)
    .filter(other => { is_behind[other] and is_standing(draft.results[other]) })

  var clashes = List<Clash>()
  for done, first in assumptions {
    invariant if clashes.is_empty() {
      every ours in assumptions[..done] {
        every theirs in assumptions { not are_at_odds(renamings[ours], renamings[theirs]) }
      }
    }

    rivals = assumptions.filter(second => are_at_odds(renamings[first], renamings[second]))
    clashes.append(rivals.map(second => Clash { first, second }))
  }

  clashes
}

fn are_at_odds(ours: [Rename], theirs: [Rename]) -> Bool {
  ours.any(rename => rename.disagrees_with(theirs))
}

// The result at `ours` has these symbols renamed otherwise than the unchanged one at `theirs`.
pub data Disagreement { ours: Size, theirs: Size, renames: List<Rename> }

// Returns those of the statement at `at`, in the draft's order, and then those of its assumptions.
pub fn Agreement.disagreements(self, at: Size, outcomes: [Outcome]) -> List<Disagreement> {
  own = @conflicts[at].map(other => (at, other))
  behind = @clashes[at]
    .filter(clash => clash.first < clash.second and outcomes[clash.second] is :unchanged(_))
    .map(clash => (clash.second, clash.first))
  (own + behind)
    .filter(((_, theirs)) => outcomes[theirs] is :unchanged(_))
    .map(((ours, theirs)) => {
      renames = @renamings[ours].filter(rename => rename.disagrees_with(@renamings[theirs]))
      Disagreement { ours, theirs, renames }
    })
}
