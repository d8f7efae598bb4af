// Works out what became of each of the draft's results.
import ./agreement { Agreement, Disagreement, assumptions_agree, symbols_agree }
import ./content
import ./holding_back { overrule, references_follow, unchanged_throughout, undermine }
import ./kept_references { are_shared_out, shares_out_references }
import ./outcomes { Outcome, Row, confirm, has_same_pairs, is_as_proposed, is_sound, is_unchanged }
import ./paper { Paper }
import ./proposals { propose }
import ./standing { keeps_its_setting }

pub type Comparison {
  pub readonly draft: Paper,
  pub readonly published: Paper,
  agreement: Agreement,
  // These have an item for each of the draft's results.
  pub readonly outcomes: List<Outcome>,
  pub readonly under: List<List<Row>>,
  pub readonly on_their_own: List<Outcome>,  // The outcomes if no result were under anything.
  pub readonly lifted: Set<Row> = Set(),     // These were accepted. `under` still lists them.
}
  claim holds_up(@draft, @published, @outcomes, @draft.references())
  claim every at, outcome in @outcomes {
    if outcome is :unchanged(partner) {
      keeps_its_setting(@draft.results, @published.results, @outcomes, @lifted, at, partner)
    }
  }
  // An unchanged result is only under what was lifted. And a standing assumption that reaches a
  // result is among those that it's under, or else is unchanged on its own.
  claim @under.size == @outcomes.size and every at, outcome in @outcomes {
    if outcome is :unchanged(_) {
      every row in @under[at] { @lifted.has(row) }
    }
  }
  claim standing.misses_none(@under, @draft.results, @published.results, @on_their_own)
  claim holds_up(@draft, @published, @on_their_own, @draft.references())
  // Something of a result has changed if it's called altered.
  claim every at, outcome in @outcomes {
    if outcome is :altered(partner) {
      partner < @published.results.size
        and not is_unchanged(@draft.results[at], @published.results[partner])
    }
  }
  // The standing rule only holds back what would be unchanged, and it keeps its pair.
  claim @on_their_own.size == @outcomes.size and every at, outcome in @outcomes {
    outcome == @on_their_own[at]
      or (outcome is :undermined(partner) | :overruled(partner)
        and @on_their_own[at] == :unchanged(partner))
  }

// Each unchanged result meets all the rules about its own statement and what that refers to.
spec fn holds_up(
  draft: Paper,
  published: Paper,
  outcomes: [Outcome],
  references: [List<Size>],
) -> Bool {
  is_sound(draft.results, published.results, outcomes)
    and references_follow(draft.results, published.results, outcomes)
    and symbols_agree(draft, published, outcomes, references)
    and assumptions_agree(draft, published, outcomes, references)
}

pub fn compare(take draft: Paper, take published: Paper) -> Comparison {
  claim identical(result.draft, old draft) and identical(result.published, old published)
  claim result.lifted.is_empty()
  claim every at, outcome in result.outcomes {
    is_as_proposed(outcome, propose(content.of(old draft), content.of(old published))[at])
  }

  proposed = propose(content.of(draft), content.of(published))
  var outcomes = List.filled_by(draft.results.size, at => {
    confirm(draft.results[at], published.results, proposed[at])
  })

  symbols = agreement.check(draft, published, outcomes)
  is_agreed = List.filled_by(outcomes.size, at => symbols.holds_for(at))
  spec references = draft.references()
  spec confirmed = outcomes
  undermine(draft, published, is_agreed, edit outcomes)
  proof comes_to_hold_up(draft, published, confirmed, outcomes, references)

  on_their_own = outcomes
  under = standing.under(draft.results, published.results, on_their_own)
  overrule(draft, published, under.map(rows => rows.is_empty()), edit outcomes)
  proof still_holds_up(draft, published, on_their_own, outcomes, references)
  proof standing.settings_are_kept(
    under,
    draft.results,
    published.results,
    on_their_own,
    outcomes,
    Set(),
  )
  Comparison { draft, published, agreement: symbols, outcomes, under, on_their_own }
}

// Leaves no result under these rows. They keep their own outcomes, and still undermine what refers
// to them.
pub fn Comparison.lift(edit self, take lifted: Set<Row>) {
  claim identical(self, Comparison { ..old self, outcomes: @outcomes, lifted: old lifted })
  claim every at, outcome in @outcomes { has_same_pairs(outcome, (old @outcomes)[at]) }

  is_free = @under.map(rows => rows.all(row => lifted.has(row)))
  var outcomes = @on_their_own
  overrule(@draft, @published, is_free, edit outcomes)
  proof still_holds_up(@draft, @published, @on_their_own, outcomes, @draft.references())
  @outcomes = outcomes
  @lifted = lifted
}

// Whether the result at `at` is under a change that wasn't lifted.
pub fn Comparison.is_under_any(self, at: Size) -> Bool {
  @under[at].any(row => not @lifted.has(row))
}

// However either paper's results are numbered, each has the same pair, pieces or candidates.
pub proof fn numbers_never_pair(
  draft: Paper,
  published: Paper,
  other_draft: Paper,
  other_published: Paper,
) {
  require content.is_renumbered(draft, other_draft),
    content.is_renumbered(published, other_published)
  claim if compare(draft, published) returns first
      and compare(other_draft, other_published) returns second {
    first.outcomes.size == second.outcomes.size
      and every at, outcome in first.outcomes { has_same_pairs(outcome, second.outcomes[at]) }
  }

  // The pairing is given the same content both times.
  content.ignores_numbers(draft, other_draft)

  // And so it is for the published paper.
  content.ignores_numbers(published, other_published)
}

// The rules hold once all that disagrees is held back, along with what refers to it.
proof fn comes_to_hold_up(
  draft: Paper,
  published: Paper,
  before: [Outcome],
  after: [Outcome],
  references: [List<Size>],
) {
  require references == draft.references(), is_sound(draft.results, published.results, before)
  require references_follow(draft.results, published.results, after)
  require every at, outcome in after {
    if outcome is :unchanged(_) {
      outcome == before[at] and agreement.agrees_behind(draft, published, before, references, at)
    }
  }

  claim holds_up(draft, published, after, references)

  unchanged_throughout(references, after)
}

// Holding more results back does no harm, so long as what refers to them is held back too.
proof fn still_holds_up(
  draft: Paper,
  published: Paper,
  before: [Outcome],
  after: [Outcome],
  references: [List<Size>],
) {
  require references == draft.references(), holds_up(draft, published, before, references)
  require references_follow(draft.results, published.results, after)
  require every at, outcome in after {
    if outcome is :unchanged(_) { outcome == before[at] }
  }

  claim holds_up(draft, published, after, references)

  unchanged_throughout(references, after)
}

// Whether the statement at `at` may now take other assumptions from the results that it refers to.
pub fn Comparison.has_doubtful_references(self, at: Size) -> Bool {
  claim if @outcomes[at] is :undermined(_) { result }
  claim if @outcomes[at] is :altered(_) | :split(_) | :merged(_) and not result {
    shares_out_references(
      @draft.results[at],
      @published.results,
      @outcomes[at].successors(),
      @outcomes,
    )
  }

  match @outcomes[at] {
    :undermined(_) => true
    :altered(_) | :split(_) | :merged(_) => {
      places = @outcomes[at].successors()
      not (@agreement.holds_for(at)
        and are_shared_out(@draft.results[at], @published.results, places, @outcomes))
    }
    :unchanged(_) | :overruled(_) | :unclear(_) | :removed => false
  }
}

// What a result is under makes no difference to these.
pub fn Comparison.disagreements(self, at: Size) -> List<Disagreement> {
  @agreement.disagreements(at, @on_their_own)
}
