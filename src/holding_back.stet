// Holds back a result that reads the same, but may no longer mean the same.
import ./chains { leads_to }
import ./kept_references { are_in_place, refers_to_pairs }
import ./outcomes { Outcome, is_sound }
import ./paper { Paper, Result }

// Each unchanged statement refers to the pairs of what it did, and those are unchanged.
pub spec fn references_follow(draft: [Result], published: [Result], outcomes: [Outcome]) -> Bool {
  is_sound(draft, published, outcomes) and every at, outcome in outcomes {
    if outcome is :unchanged(partner) { refers_to_pairs(draft[at], published[partner], outcomes) }
  }
}

// "Under the assumptions of Lemma 2.1" only means what it did if it now refers to the same lemma,
// and that lemma is unchanged too. So this holds back each result that `may_stay` rules out, and
// then each whose references no longer hold.
pub fn undermine(draft: Paper, published: Paper, may_stay: [Bool], edit outcomes: List<Outcome>) {
  proved require is_sound(draft.results, published.results, outcomes)
  claim is_sound(draft.results, published.results, outcomes)
  claim references_follow(draft.results, published.results, outcomes)
  claim every at, outcome in outcomes {
    if outcome is :unchanged(_) { outcome == (old outcomes)[at] and may_stay[at] }
  }

  claim every at, outcome in outcomes {
    outcome == (old outcomes)[at]
      or (outcome is :undermined(partner) and (old outcomes)[at] == :unchanged(partner))
  }

  loop {
    var is_settled = true
    for at in 0..outcomes.size {
      invariant if is_settled {
        every done in 0..at {
          if outcomes[done] is :unchanged(partner) {
            may_stay[done]
              and refers_to_pairs(draft.results[done], published.results[partner], outcomes)
          }
        }
      }

      if outcomes[at] is :unchanged(partner)
          and not (may_stay[at]
            and are_in_place(draft.results[at], published.results[partner], outcomes)) {
        outcomes[at] = :undermined(partner)
        is_settled = false
      }
    }

    if is_settled { return }
  }
}

// A result that's under a changed standing assumption isn't unchanged, and nor is what refers to
// it. `is_free` says which are under none.
pub fn overrule(draft: Paper, published: Paper, is_free: [Bool], edit outcomes: List<Outcome>) {
  proved require is_sound(draft.results, published.results, outcomes)
  claim references_follow(draft.results, published.results, outcomes)
  claim every at, outcome in outcomes {
    if outcome is :unchanged(_) { outcome == (old outcomes)[at] and is_free[at] }
  }

  claim every at, outcome in outcomes {
    outcome == (old outcomes)[at]
      or (outcome is :undermined(partner) | :overruled(partner)
        and (old outcomes)[at] == :unchanged(partner))
  }

  before = outcomes
  undermine(draft, published, is_free, edit outcomes)
  for at, stated in draft.results {
    if before[at] is :unchanged(partner)
        and not is_free[at]
        and stated.targets().all(target => target == at or outcomes[target] is :unchanged(_)) {
      outcomes[at] = :overruled(partner)
    }
  }
}

// If unchanged statements only refer to unchanged ones, then that's all that they lead to.
pub proof fn unchanged_throughout(references: [List<Size>], outcomes: [Outcome]) {
  require references.size == outcomes.size and every at, targets in references {
    if outcomes[at] is :unchanged(_) {
      every target in targets {
        if target < outcomes.size { outcomes[target] is :unchanged(_) }
      }
    }
  }

  claim every at in 0..outcomes.size {
    every steps: Int {
      every other in 0..outcomes.size {
        if outcomes[at] is :unchanged(_) and leads_to(references, at, other, steps) {
          outcomes[other] is :unchanged(_)
        }
      }
    }
  } by {
    if outcomes[at] is :unchanged(_) {
      chains.stays_inside(
        references,
        at,
        steps,
        to => not (0 <= to < outcomes.size) or outcomes[to] is :unchanged(_),
      )
    }
  }
}
