// Works out what became of each of the draft's results.
import ./agreement { Agreement, Disagreement, assumptions_agree, symbols_agree }
import ./chains { leads_to }
import ./content
import ./cross_references { Reference }
import ./outcomes { Outcome, confirm, has_same_pairs, is_as_proposed, is_sound, is_unchanged }
import ./paper { Paper, Result }
import ./proposals { propose }
import ./standing { Change, is_in_force }

pub type Comparison {
  pub readonly draft: Paper,
  pub readonly published: Paper,
  agreement: Agreement,
  // These have an item for each of the draft's results.
  pub readonly outcomes: List<Outcome>,
  pub readonly under: List<List<Change>>,
  pub readonly on_their_own: List<Outcome>,  // The outcomes if no result were under anything.
  pub readonly lifted: Set<Change> = Set(),  // These were accepted. `under` still lists them.
}
  claim holds_up(@draft, @published, @outcomes, @draft.references())
  claim every at, outcome in @outcomes {
    if outcome is :unchanged(partner) {
      keeps_its_setting(@draft.results, @published.results, @outcomes, @lifted, at, partner)
    }
  }
  // An unchanged result is only under what was lifted. And a standing assumption that reaches a
  // result is among those that it's under, or else is unchanged on its own.
  claim @under.size == @outcomes.size and every at, outcome in @outcomes {
    if outcome is :unchanged(_) {
      every change in @under[at] { @lifted.has(change) }
    }
  }
  claim standing.misses_none(@under, @draft.results, @published.results, @on_their_own)
  claim holds_up(@draft, @published, @on_their_own, @draft.references())
  // Something of a result has changed if it's called altered.
  claim every at, outcome in @outcomes {
    if outcome is :altered(partner) {
      partner < @published.results.size
        and not is_unchanged(@draft.results[at], @published.results[partner])
    }
  }
  // The standing rule only holds back what would be unchanged, and it keeps its pair.
  claim @on_their_own.size == @outcomes.size and every at, outcome in @outcomes {
    outcome == @on_their_own[at]
      or (outcome is :undermined(partner) | :overruled(partner)
        and @on_their_own[at] == :unchanged(partner))
  }

// Each unchanged result meets all the rules about its own statement and what that refers to.
spec fn holds_up(
  draft: Paper,
  published: Paper,
  outcomes: [Outcome],
  references: [List<Size>],
) -> Bool {
  is_sound(draft.results, published.results, outcomes)
    and references_follow(draft.results, published.results, outcomes)
    and symbols_agree(draft, published, outcomes, references)
    and assumptions_agree(draft, published, outcomes, references)
}

// The new reference is to the same equation or item of the old one's pair, which is unchanged.
pub spec fn follows(before: Reference, after: Reference, outcomes: [Outcome]) -> Bool {
  before.target < outcomes.size
    and outcomes[before.target] is :unchanged(pair)
    and after.target == pair
    and after.part == before.part
}

// The two statements have their references in the same places, and each follows its result.
spec fn refers_to_pairs(before: Result, after: Result, outcomes: [Outcome]) -> Bool {
  ours = before.referents.marked
  theirs = after.referents.marked
  ours.size == theirs.size and every i in 0..ours.size {
    ours[i].token == theirs[i].token and follows(ours[i], theirs[i], outcomes)
  }
}

// So it is with each unchanged statement.
spec fn references_follow(draft: [Result], published: [Result], outcomes: [Outcome]) -> Bool {
  is_sound(draft, published, outcomes) and every at, outcome in outcomes {
    if outcome is :unchanged(partner) { refers_to_pairs(draft[at], published[partner], outcomes) }
  }
}

// Taken together, the published statements at `places` refer to just the pairs of what the draft's
// statement did, and all of those are unchanged.
pub spec fn shares_out_references(
  before: Result,
  published: [Result],
  places: [Size],
  outcomes: [Outcome],
) -> Bool {
  (every ours in before.referents.marked {
    any place in places {
      place < published.size
        and any theirs in published[place].referents.marked { follows(ours, theirs, outcomes) }
    }
  })
    and every place in places {
      place < published.size and every theirs in published[place].referents.marked {
        any ours in before.referents.marked { follows(ours, theirs, outcomes) }
      }
    }
}

// The two results are a pair, and their own statements are the same.
spec fn is_kept(
  draft: [Result],
  published: [Result],
  outcomes: [Outcome],
  ours: Int,
  theirs: Int,
) -> Bool {
  0 <= ours < min(draft.size, outcomes.size)
    and 0 <= theirs < published.size
    and outcomes[ours] is :unchanged(partner) | :undermined(partner) | :overruled(partner)
    and partner == theirs
    and is_unchanged(draft[ours], published[theirs])
}

// Whatever is in force for a result in either version, the other version says it too, unless its
// change was lifted.
spec fn keeps_its_setting(
  draft: [Result],
  published: [Result],
  outcomes: [Outcome],
  lifted: Set<Change>,
  at: Int,
  partner: Int,
) -> Bool {
  (every ours in 0..draft.size {
    if is_in_force(draft, ours, at) {
      lifted.has(:drafted(ours))
        or any theirs in 0..published.size { is_kept(draft, published, outcomes, ours, theirs) }
    }
  })
    and every theirs in 0..published.size {
      if is_in_force(published, theirs, partner) {
        lifted.has(:added(theirs)) or any ours, outcome in outcomes {
          is_kept(draft, published, outcomes, ours, theirs)
            or (lifted.has(:drafted(ours)) and outcome.successors().has(theirs))
        }
      }
    }
}

pub fn compare(take draft: Paper, take published: Paper) -> Comparison {
  claim identical(result.draft, old draft) and identical(result.published, old published)
  claim result.lifted.is_empty()
  claim every at, outcome in result.outcomes {
    is_as_proposed(outcome, propose(content.of(old draft), content.of(old published))[at])
  }

  proposed = propose(content.of(draft), content.of(published))
  var outcomes = List.filled_by(draft.results.size, at => {
    confirm(draft.results[at], published.results, proposed[at])
  })

  symbols = agreement.check(draft, published, outcomes)
  is_agreed = List.filled_by(outcomes.size, at => symbols.holds_for(at))
  spec references = draft.references()
  undermine(draft, published, is_agreed, edit outcomes)
  proof unchanged_throughout(references, outcomes)
  prove holds_up(draft, published, outcomes, references)

  on_their_own = outcomes
  under = standing.under(draft.results, published.results, on_their_own)
  overrule(draft, published, under.map(changes => changes.is_empty()), edit outcomes)
  proof still_holds_up(draft, published, on_their_own, outcomes, references)
  Comparison { draft, published, agreement: symbols, outcomes, under, on_their_own }
}

// Leaves no result under these changes. Their own rows stay, and still undermine what refers to
// them.
pub fn Comparison.lift(edit self, take lifted: Set<Change>) {
  claim identical(self, Comparison { ..old self, outcomes: @outcomes, lifted: old lifted })
  claim every at, outcome in @outcomes { has_same_pairs(outcome, (old @outcomes)[at]) }

  is_free = @under.map(changes => changes.all(change => lifted.has(change)))
  var outcomes = @on_their_own
  overrule(@draft, @published, is_free, edit outcomes)
  proof still_holds_up(@draft, @published, @on_their_own, outcomes, @draft.references())
  @outcomes = outcomes
  @lifted = lifted
}

// Whether the result at `at` is under a change that wasn't lifted.
pub fn Comparison.is_under_any(self, at: Size) -> Bool {
  @under[at].any(change => not @lifted.has(change))
}

// However either paper's results are numbered, each has the same pair, pieces or candidates.
pub proof fn numbers_never_pair(
  draft: Paper,
  published: Paper,
  other_draft: Paper,
  other_published: Paper,
) {
  require content.is_renumbered(draft, other_draft),
    content.is_renumbered(published, other_published)
  claim if compare(draft, published) returns first
      and compare(other_draft, other_published) returns second {
    first.outcomes.size == second.outcomes.size
      and every at, outcome in first.outcomes { has_same_pairs(outcome, second.outcomes[at]) }
  }

  // The pairing is given the same content both times.
  content.ignores_numbers(draft, other_draft)

  // And so it is for the published paper.
  content.ignores_numbers(published, other_published)
}

// If unchanged statements only refer to unchanged ones, then that's all that they lead to.
proof fn unchanged_throughout(references: [List<Size>], outcomes: [Outcome]) {
  require references.size == outcomes.size and every at, targets in references {
    if outcomes[at] is :unchanged(_) {
      every target in targets {
        if target < outcomes.size { outcomes[target] is :unchanged(_) }
      }
    }
  }

  claim every at in 0..outcomes.size {
    every steps: Int {
      every other in 0..outcomes.size {
        if outcomes[at] is :unchanged(_) and leads_to(references, at, other, steps) {
          outcomes[other] is :unchanged(_)
        }
      }
    }
  } by {
    if outcomes[at] is :unchanged(_) {
      chains.stays_inside(
        references,
        at,
        steps,
        to => not (0 <= to < outcomes.size) or outcomes[to] is :unchanged(_),
      )
    }
  }
}

// Holding more results back does no harm, so long as what refers to them is held back too.
proof fn still_holds_up(
  draft: Paper,
  published: Paper,
  before: [Outcome],
  after: [Outcome],
  references: [List<Size>],
) {
  require references == draft.references(), holds_up(draft, published, before, references)
  require references_follow(draft.results, published.results, after)
  require every at, outcome in after {
    if outcome is :unchanged(_) { outcome == before[at] }
  }

  claim holds_up(draft, published, after, references)

  unchanged_throughout(references, after)
}

// Whether the statement at `at` may now take other assumptions from the results that it refers to.
pub fn Comparison.has_doubtful_references(self, at: Size) -> Bool {
  claim if @outcomes[at] is :undermined(_) { result }
  claim if @outcomes[at] is :altered(_) | :split(_) | :merged(_) and not result {
    shares_out_references(
      @draft.results[at],
      @published.results,
      @outcomes[at].successors(),
      @outcomes,
    )
  }

  match @outcomes[at] {
    :undermined(_) => true
    :altered(_) | :split(_) | :merged(_) => not (@agreement.holds_for(at) and @keeps_references(at))
    :unchanged(_) | :overruled(_) | :unclear(_) | :removed => false
  }
}

// What a result is under makes no difference to these.
pub fn Comparison.disagreements(self, at: Size) -> List<Disagreement> {
  @agreement.disagreements(at, @on_their_own)
}

// A rewritten statement may move or repeat a reference, or share them out among its pieces.
fn Comparison.keeps_references(self, at: Size) -> Bool {
  claim result == shares_out_references(
    @draft.results[at],
    @published.results,
    @outcomes[at].successors(),
    @outcomes,
  )

  ours = @draft.results[at].referents.marked
  var pairs = List<(Size, Size?)>()
  for done, reference in ours {
    invariant pairs.size == done and every i in 0..done {
      ours[i].target < @outcomes.size
        and @outcomes[ours[i].target] == :unchanged(pairs[i].0)
        and ours[i].part == pairs[i].1
    }

    :unchanged(partner) = @outcomes[reference.target] else return false
    pairs.push((partner, reference.part))
  }

  theirs = references_in(@published.results, @outcomes[at].successors())
  have_same_items(pairs, theirs)
}

// Returns the result and the part that each reference in some statements leads to.
fn references_in(results: [Result], places: [Size]) -> List<(Size, Size?)> {
  claim every place in places {
    place < results.size
      and every each in results[place].referents.marked { result.has((each.target, each.part)) }
  }

  claim every found in result {
    any place in places {
      place < results.size
        and any each in results[place].referents.marked { found == (each.target, each.part) }
    }
  }

  places.flat_map(place => results[place].referents.marked.map(each => (each.target, each.part)))
}

fn have_same_items(ours: [(Size, Size?)], theirs: [(Size, Size?)]) -> Bool {
  claim result
    == ((every each in ours { theirs.has(each) }) and every each in theirs { ours.has(each) })

  Set.of(ours) == Set.of(theirs)
}

// "Under the assumptions of Lemma 2.1" only means what it did if it now refers to the same lemma,
// and that lemma is unchanged too, and their symbols agree.
fn undermine(draft: Paper, published: Paper, is_agreed: [Bool], edit outcomes: List<Outcome>) {
  proved require is_sound(draft.results, published.results, outcomes)
  claim is_sound(draft.results, published.results, outcomes)
  claim references_follow(draft.results, published.results, outcomes)
  claim every at, outcome in outcomes {
    if outcome is :unchanged(_) { outcome == (old outcomes)[at] and is_agreed[at] }
  }

  claim every at, outcome in outcomes {
    outcome == (old outcomes)[at]
      or (outcome is :undermined(partner) and (old outcomes)[at] == :unchanged(partner))
  }

  loop {
    var is_settled = true
    for at in 0..outcomes.size {
      invariant if is_settled {
        every done in 0..at {
          if outcomes[done] is :unchanged(partner) {
            is_agreed[done]
              and refers_to_pairs(draft.results[done], published.results[partner], outcomes)
          }
        }
      }

      if outcomes[at] is :unchanged(partner)
          and not (is_agreed[at] and references_hold(draft, published, outcomes, at, partner)) {
        outcomes[at] = :undermined(partner)
        is_settled = false
      }
    }

    if is_settled { return }
  }
}

// A result that's under a changed standing assumption isn't unchanged, and nor is what refers to
// it. `is_free` says which are under none.
fn overrule(draft: Paper, published: Paper, is_free: [Bool], edit outcomes: List<Outcome>) {
  proved require is_sound(draft.results, published.results, outcomes)
  claim references_follow(draft.results, published.results, outcomes)
  claim every at, outcome in outcomes {
    if outcome is :unchanged(_) { outcome == (old outcomes)[at] and is_free[at] }
  }

  claim every at, outcome in outcomes {
    outcome == (old outcomes)[at]
      or (outcome is :undermined(partner) | :overruled(partner)
        and (old outcomes)[at] == :unchanged(partner))
  }

  before = outcomes
  undermine(draft, published, is_free, edit outcomes)
  for at, entry in draft.results {
    if before[at] is :unchanged(partner)
        and not is_free[at]
        and entry.targets().all(target => target == at or outcomes[target] is :unchanged(_)) {
      outcomes[at] = :overruled(partner)
    }
  }
}

fn references_hold(
  draft: Paper,
  published: Paper,
  outcomes: [Outcome],
  at: Size,
  partner: Size,
) -> Bool {
  claim result == refers_to_pairs(draft.results[at], published.results[partner], outcomes)

  ours = draft.results[at].referents.marked
  theirs = published.results[partner].referents.marked
  if ours.size != theirs.size { return false }
  for index, reference in ours {
    if outcomes[reference.target] != :unchanged(theirs[index].target)
        or reference.token != theirs[index].token
        or reference.part != theirs[index].part {
      return false
    }
  }

  true
}
