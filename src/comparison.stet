// Works out what became of each of the draft's results.
import ./pairing
import ./paper { Paper, Result }
import ./pieces
import ./sameness

// The numbers are positions in the published paper.
pub type Outcome =
  | unchanged(Size)
  | altered(Size)
  | undermined(Size)  // It reads the same, but a result that it refers to has changed.
  | split(List<Size>)
  | merged(Size)
  | unclear(List<Size>)  // It could be any of these.
  | removed

pub fn Outcome.successors(self) -> List<Size> {
  match self {
    :unchanged(at) | :altered(at) | :undermined(at) | :merged(at) => [at]
    :split(all) | :unclear(all) => all
    :removed => []
  }
}

pub type Comparison {
  pub readonly draft: Paper,
  pub readonly published: Paper,
  pub readonly outcomes: List<Outcome>,  // One for each of the draft's results.
}
  claim is_sound(@draft.results, @published.results, @outcomes)
  claim every at, outcome in @outcomes {
    if outcome is :unchanged(partner) {
      references_hold(@draft, @published, @outcomes, at, partner)
    }
  }
  // An unchanged statement is renamed in agreement with all that it refers to, however indirectly.
  claim every at, outcome in @outcomes {
    every other, other_outcome in @outcomes {
      if outcome is :unchanged(partner) and any steps: Int { leads_to(@draft, at, other, steps) } {
        other_outcome is :unchanged(other_partner)
          and sameness.renamings_agree(
            @draft.results[at].statement,
            @published.results[partner].statement,
            @draft.results[other].statement,
            @published.results[other_partner].statement,
          )
      }
    }
  }

// Whether following that many references, from statement to statement, can lead to `to`.
spec fn leads_to(draft: Paper, from: Int, to: Int, steps: Int) -> Bool {
  if steps <= 0 { return from == to }
  any last, entry in draft.results {
    leads_to(draft, from, last, steps - 1)
      and any target in draft.targets(entry.statement) { target == to }
  }
}

pub spec fn is_unchanged(before: Result, after: Result) -> Bool {
  before.name.kind.family == after.name.kind.family
    and sameness.is_unchanged(before.statement, after.statement)
}

// A result is only called unchanged if it is.
pub spec fn is_sound(draft: [Result], published: [Result], outcomes: [Outcome]) -> Bool {
  outcomes.size == draft.size and every at, outcome in outcomes {
    if outcome is :unchanged(partner) {
      partner < published.size and is_unchanged(draft[at], published[partner])
    }
  }
}

pub fn compare(take draft: Paper, take published: Paper) -> Comparison {
  proposed = propose(draft, published)
  var outcomes = List.filled_by(draft.results.size, at => {
    confirm(draft.results[at], published.results, proposed[at])
  })

  undermine(draft, published, edit outcomes)
  Comparison { draft, published, outcomes }
}

fn says_the_same(before: Result, after: Result) -> Bool {
  claim result == is_unchanged(before, after)

  before.name.kind.family == after.name.kind.family
    and sameness.is_same(before.statement, after.statement)
}

// The pairing is a matter of judgment, so it only proposes that a result is unchanged.
fn confirm(before: Result, published: [Result], proposed: Outcome) -> Outcome {
  if proposed is :unchanged(at) and not says_the_same(before, published[at]) { return :altered(at) }

  proposed
}

fn propose(draft: Paper, published: Paper) -> List<Outcome> {
  (ours, theirs) = pairing.profiles(draft, published)
  found = pairing.pair(ours, theirs)
  partners = Map.of(found.pairs, link => (link.draft, link.published))
  origins = Map.of(found.pairs, link => (link.published, link.draft))
  var outcomes = List.filled_by(ours.size, at => {
    if partners.get(at) is some(partner) { return Outcome.unchanged(partner) }
    unpaired(draft.results[at], published.results, found.doubts.filter(link => link.draft == at))
  })

  for at, whole in ours {
    if pieces.of(whole, theirs, partners.get(at), piece => not origins.has(piece)) is some(parts) {
      outcomes[at] = :split(parts)
    }
  }

  // A merge is a split seen from the other side.
  for at, whole in theirs {
    origin = origins.get(at)
    if outcomes.any(outcome => outcome is :split(parts) and parts.has(at)) { continue }
    parts = pieces.of(whole, ours, origin, piece => outcomes[piece] is :removed | :unclear(_))
    for part in parts else [] { outcomes[part] = :merged(at) }
  }

  outcomes
}

// A result that the draft states twice isn't removed, though only one of the two can have a pair.
fn unpaired(before: Result, published: [Result], doubts: [pairing.Link]) -> Outcome {
  var candidates = doubts.map(link => link.published)
  for at, after in published {
    if sameness.is_same(before.statement, after.statement)
        and sameness.renamed_symbols(before.statement, after.statement).is_empty() {
      candidates.push_unique(at)
    }
  }

  if candidates.is_empty() { :removed } else { :unclear(candidates.sorted()) }
}

// "Under the assumptions of Lemma 2.1" only means what it did if it now refers to the same lemma,
// and that lemma is unchanged too.
fn undermine(draft: Paper, published: Paper, edit outcomes: List<Outcome>) {
  proved require is_sound(draft.results, published.results, outcomes)
  claim is_sound(draft.results, published.results, outcomes)
  claim every at, outcome in outcomes {
    if outcome is :unchanged(partner) { references_hold(draft, published, outcomes, at, partner) }
  }

  loop {
    var is_settled = true
    for at in 0..outcomes.size {
      invariant if is_settled {
        every done in 0..at {
          if outcomes[done] is :unchanged(partner) {
            references_hold(draft, published, outcomes, done, partner)
          }
        }
      }

      if outcomes[at] is :unchanged(partner)
          and not references_hold(draft, published, outcomes, at, partner) {
        outcomes[at] = :undermined(partner)
        is_settled = false
      }
    }

    if is_settled { return }
  }
}

fn references_hold(
  draft: Paper,
  published: Paper,
  outcomes: [Outcome],
  at: Size,
  partner: Size,
) -> Bool {
  claim if result {
    every target in draft.targets(draft.results[at].statement) { outcomes[target] is :unchanged(_) }
  }

  ours = draft.targets(draft.results[at].statement)
  theirs = published.targets(published.results[partner].statement)
  if ours.size != theirs.size { return false }
  for index, target in ours {
    if outcomes[target] != :unchanged(theirs[index]) { return false }
  }

  true
}
