// Leaves a result unclear if its statement and its proof point to different published results.
import ./content { Content }
import ./outcomes { Proposal }
import ./pairing { Profile }
import ./sameness

// The two results have the same proof. A missing one matches none.
spec fn share_a_proof(draft: Content, published: Content, ours: Int, theirs: Int) -> Bool {
  0 <= ours < draft.proofs.size
    and 0 <= theirs < published.proofs.size
    and draft.proofs[ours].size > 0
    and sameness.is_unchanged(draft.proofs[ours], published.proofs[theirs])
}

fn has_same_proof(draft: Content, published: Content, ours: Size, theirs: Size) -> Bool {
  claim result == share_a_proof(draft, published, ours, theirs)

  not draft.proofs[ours].is_empty()
    and sameness.is_same(draft.proofs[ours], published.proofs[theirs])
}

spec fn has_only_the_statement(draft: Content, published: Content, ours: Int, theirs: Int) -> Bool {
  draft.statements.get(ours) is some(before)
    and published.statements.get(theirs) is some(after)
    and sameness.is_unchanged(before, after)
    and not share_a_proof(draft, published, ours, theirs)
}

// If a result's pair has its statement but not its proof, then each like statement that has its
// proof is the pair of another result with that proof.
pub spec fn heeds_proofs(
  draft: Content,
  published: Content,
  profiles: (List<Profile>, List<Profile>),
  proposals: [Proposal],
) -> Bool {
  proposals.size == profiles.0.size and every at, proposal in proposals {
    if proposal is :paired(partner) and has_only_the_statement(draft, published, at, partner) {
      every other, rival in profiles.1 {
        if share_a_proof(draft, published, at, other) and pairing.are_alike(profiles.0[at], rival) {
          any owner, owned in proposals {
            owned == :paired(other) and share_a_proof(draft, published, owner, other)
          }
        }
      }
    }
  }
}

// Lemmas that say the same of different letters all have each other's statement. So a pair that has
// only the statement is unclear if a like result has the proof, unless that has it from its own
// pair.
pub fn doubt(
  draft: Content,
  published: Content,
  profiles: (List<Profile>, List<Profile>),
  edit proposals: List<Proposal>,
) {
  require proposals.size == profiles.0.size
  claim heeds_proofs(draft, published, profiles, proposals)
  claim every at, proposal in proposals {
    proposal == (old proposals)[at] or proposal is :unclear(_)
  }

  settled = paired_by_proof(draft, published, proposals)
  for at in 0..proposals.size {
    invariant every i, proposal in proposals {
      proposal == (old proposals)[i]
        or (proposal is :unclear(_)
          and (old proposals)[i] is :paired(pair)
          and not share_a_proof(draft, published, i, pair))
    }

    invariant every i in 0..at {
      if proposals[i] is :paired(pair) and has_only_the_statement(draft, published, i, pair) {
        every other, rival in profiles.1 {
          if share_a_proof(draft, published, i, other) and pairing.are_alike(profiles.0[i], rival) {
            settled.has(other)
          }
        }
      }
    }

    :paired(partner) = proposals[at] else continue
    if has_same_proof(draft, published, at, partner)
        or not sameness.is_same(draft.statements[at], published.statements[partner]) {
      continue
    }

    var candidates: List<Size> = [partner]
    for other, rival in profiles.1 {
      if not settled.has(other)
          and has_same_proof(draft, published, at, other)
          and pairing.are_alike(profiles.0[at], rival) {
        candidates.push(other)
      }
    }

    if candidates.size > 1 { proposals[at] = :unclear(candidates.sorted()) }
  }
}

// Returns the published results that have the same proof as their pairs.
fn paired_by_proof(draft: Content, published: Content, proposals: [Proposal]) -> Set<Size> {
  claim every place in result {
    any at, proposal in proposals {
      proposal == :paired(place) and share_a_proof(draft, published, at, place)
    }
  }

  var found = Set<Size>()
  for at, proposal in proposals {
    if proposal is :paired(partner) and has_same_proof(draft, published, at, partner) {
      found.add(partner)
    }
  }

  found
}
