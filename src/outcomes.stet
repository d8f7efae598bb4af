// What may become of a draft result, and when a pair's own statements count as the same.
import ./paper { Result }
import ./sameness

// A row of the numbering table.
pub type Row =
  | drafted(Size)  // This is a position in the draft.
  | added(Size)    // This is a position in the published paper, of a result that's new.

pub fn Row.drafted_at(self) -> Size? {
  if self is :drafted(at) { at } else { none }
}

pub fn Row.added_at(self) -> Size? {
  if self is :added(place) { place } else { none }
}

// What the pairing makes of a result, before a pair's statements are compared. The numbers are
// positions in the published paper.
pub type Proposal =
  | paired(Size)
  | split(List<Size>)
  | merged(Size)
  | unclear(List<Size>)  // It could be any of these.
  | removed

// A pair has one of the first four outcomes, and any other proposal stands.
pub type Outcome =
  | unchanged(Size)
  | altered(Size)
  | undermined(Size)  // It reads the same, but what it refers to changed, or was renamed otherwise.
  | overruled(Size)   // Nothing alters it but a changed standing assumption that it's under.
  | split(List<Size>)
  | merged(Size)
  | unclear(List<Size>)
  | removed

pub fn Outcome.successors(self) -> List<Size> {
  match self {
    :unchanged(at) | :altered(at) | :undermined(at) | :overruled(at) | :merged(at) => [at]
    :split(all) | :unclear(all) => all
    :removed => []
  }
}

// The outcomes name the same published results, whatever they say about a pair's statements.
pub spec fn has_same_pairs(first: Outcome, second: Outcome) -> Bool {
  match first {
    :unchanged(ours) | :altered(ours) | :undermined(ours) | :overruled(ours) =>
      second is :unchanged(theirs) | :altered(theirs) | :undermined(theirs) | :overruled(theirs)
        and ours == theirs
    :split(_) | :merged(_) | :unclear(_) | :removed => first == second
  }
}

pub spec fn is_unchanged(before: Result, after: Result) -> Bool {
  before.name.kind.family == after.name.kind.family
    and sameness.is_unchanged(before.statement, after.statement)
}

// A result is only called unchanged if it is.
pub spec fn is_sound(draft: [Result], published: [Result], outcomes: [Outcome]) -> Bool {
  outcomes.size == draft.size and every at, outcome in outcomes {
    if outcome is :unchanged(partner) {
      partner < published.size and is_unchanged(draft[at], published[partner])
    }
  }
}

fn says_the_same(before: Result, after: Result) -> Bool {
  claim result == is_unchanged(before, after)

  before.name.kind.family == after.name.kind.family
    and sameness.is_same(before.statement, after.statement)
}

// The outcome names the published results that were proposed.
pub spec fn is_as_proposed(outcome: Outcome, proposal: Proposal) -> Bool {
  match proposal {
    :paired(at) => has_same_pairs(outcome, :unchanged(at))
    :split(pieces) => outcome == :split(pieces)
    :merged(at) => outcome == :merged(at)
    :unclear(candidates) => outcome == :unclear(candidates)
    :removed => outcome == :removed
  }
}

// The pairing is a matter of judgment, so it's this that decides whether a statement is unchanged.
pub fn confirm(before: Result, published: [Result], proposal: Proposal) -> Outcome {
  match proposal {
    :paired(at) => if says_the_same(before, published[at]) { :unchanged(at) } else { :altered(at) }
    :split(pieces) => :split(pieces)
    :merged(at) => :merged(at)
    :unclear(candidates) => :unclear(candidates)
    :removed => :removed
  }
}
