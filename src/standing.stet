// Finds the changed conventions, assumptions, hypotheses and setups that each result is under. The
// outcomes here are what the results would be without this rule.
import ./outcomes { Outcome, Row, is_sound, is_unchanged }
import ./paper { Result }

// The statement at `from` is in force for the one at `to`, whether or not that refers to it.
spec fn is_in_force(results: [Result], from: Int, to: Int) -> Bool {
  0 <= from < results.size and match results[from].name.kind {
    :convention => from != to
    :assumption | :hypothesis | :setup => from < to
    else => false
  }
}

// The two results are a pair, and their own statements are the same.
spec fn is_kept(
  draft: [Result],
  published: [Result],
  outcomes: [Outcome],
  ours: Int,
  theirs: Int,
) -> Bool {
  0 <= ours < min(draft.size, outcomes.size)
    and 0 <= theirs < published.size
    and outcomes[ours] is :unchanged(partner) | :undermined(partner) | :overruled(partner)
    and partner == theirs
    and is_unchanged(draft[ours], published[theirs])
}

// Whatever is in force for a result in either version, the other version says it too, unless its
// change was lifted.
pub spec fn keeps_its_setting(
  draft: [Result],
  published: [Result],
  outcomes: [Outcome],
  lifted: Set<Row>,
  at: Int,
  partner: Int,
) -> Bool {
  (every ours in 0..draft.size {
    if is_in_force(draft, ours, at) {
      lifted.has(:drafted(ours))
        or any theirs in 0..published.size { is_kept(draft, published, outcomes, ours, theirs) }
    }
  })
    and every theirs in 0..published.size {
      if is_in_force(published, theirs, partner) {
        lifted.has(:added(theirs)) or any ours, outcome in outcomes {
          is_kept(draft, published, outcomes, ours, theirs)
            or (lifted.has(:drafted(ours)) and outcome.successors().has(theirs))
        }
      }
    }
}

// All that's in force for the result at `at` is unchanged or among the changed rows, in the draft
// and in each statement that it became, apart from its own pieces.
spec fn lists_all(
  changed: [Row],
  draft: [Result],
  published: [Result],
  outcomes: [Outcome],
  at: Int,
) -> Bool {
  0 <= at < outcomes.size
    and (every ours, outcome in outcomes {
      if is_in_force(draft, ours, at) { outcome is :unchanged(_) or changed.has(:drafted(ours)) }
    })
    and every place in outcomes[at].successors() {
      every theirs in 0..published.size {
        if is_in_force(published, theirs, place) {
          outcomes[at].successors().has(theirs)
            or changed.has(:added(theirs))
            or any ours, outcome in outcomes {
              outcome.successors().has(theirs)
                and (outcome is :unchanged(_) or changed.has(:drafted(ours)))
            }
        }
      }
    }
}

pub spec fn misses_none(
  found: [List<Row>],
  draft: [Result],
  published: [Result],
  outcomes: [Outcome],
) -> Bool {
  found.size == outcomes.size
    and every at, changed in found { lists_all(changed, draft, published, outcomes, at) }
}

// A result keeps its setting if all that it's under was lifted, whatever else is held back.
pub proof fn settings_are_kept(
  found: [List<Row>],
  draft: [Result],
  published: [Result],
  before: [Outcome],
  after: [Outcome],
  lifted: Set<Row>,
) {
  require is_sound(draft, published, before), misses_none(found, draft, published, before)
  require after.size == before.size and every at, outcome in after {
    outcome == before[at]
      or (outcome is :undermined(partner) | :overruled(partner)
        and before[at] == :unchanged(partner))
  }

  claim every at, outcome in after {
    if outcome is :unchanged(partner) and every row in found[at] { lifted.has(row) } {
      keeps_its_setting(draft, published, after, lifted, at, partner)
    }
  }
}

// Returns what each of the draft's results is under: the draft's in order, and then the new ones.
// A row may be an assumption in just one version. A result that's removed or unclear is under
// whatever reaches it or any candidate.
pub fn under(draft: [Result], published: [Result], outcomes: [Outcome]) -> List<List<Row>> {
  require draft.size == outcomes.size
  claim misses_none(result, draft, published, outcomes)

  places = outcomes.map(outcome => outcome.successors())
  changed = changed_rows(draft, published, outcomes)
  List.filled_by(outcomes.size, at => {
    changed.filter(row => match row {
      :drafted(other) => other != at
        and (reaches(draft, other, [at])
          or places[other].any(place => reaches(published, place, places[at])))
      :added(place) => reaches(published, place, places[at])
    })
  })
}

// Each row that isn't unchanged is listed, if it has a standing assumption in either version.
spec fn has_rows(
  changed: [Row],
  draft: [Result],
  published: [Result],
  outcomes: [Outcome],
) -> Bool {
  outcomes.size <= draft.size and every at, outcome in outcomes {
    if outcome is not :unchanged(_) and not changed.has(:drafted(at)) {
      not is_standing(draft[at]) and every place in outcome.successors() {
        place < published.size and not is_standing(published[place])
      }
    }
  }
}

fn changed_rows(draft: [Result], published: [Result], outcomes: [Outcome]) -> List<Row> {
  require draft.size == outcomes.size
  claim has_rows(result, draft, published, outcomes)
  claim every place, stated in published {
    if is_standing(stated) and not result.has(:added(place)) {
      any outcome in outcomes { outcome.successors().has(place) }
    }
  }

  var changed = List<Row>()
  for at, outcome in outcomes {
    invariant has_rows(changed, draft, published, outcomes[..at])

    if outcome is not :unchanged(_)
        and (is_standing(draft[at])
          or outcome.successors().any(place => is_standing(published[place]))) {
      changed.push(:drafted(at))
    }
  }

  for place in 0..published.size {
    if is_new(published, outcomes, place) { changed.push(:added(place)) }
  }

  changed
}

// Whether the published result at `place` is a standing assumption that comes from no draft result.
pub fn is_new(published: [Result], outcomes: [Outcome], place: Size) -> Bool {
  is_standing(published[place]) and not outcomes.any(outcome => outcome.successors().has(place))
}

pub fn is_standing(stated: Result) -> Bool {
  claim result == (stated.name.kind is :convention | :assumption | :hypothesis | :setup)

  stated.name.kind.family == "assumption"
}

// Whether the statement at `from` reaches any of some results in its version.
fn reaches(results: [Result], from: Size, targets: [Size]) -> Bool {
  is_standing(results[from])
    and targets.any(to => from < to or (from != to and results[from].name.kind == :convention))
}
