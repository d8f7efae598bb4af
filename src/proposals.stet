// Proposes a pair, pieces or candidates for each of the draft's results.
import ./content { Content }
import ./lookalikes
import ./outcomes { Proposal }
import ./pairing { Profile }
import ./pieces
import ./sameness
import ./tokens { Token }

pub fn propose(draft: Content, published: Content) -> List<Proposal> {
  claim lookalikes.heeds_proofs(draft, published, pairing.profiles(draft, published), result)

  profiles = pairing.profiles(draft, published)
  var proposals = by_likeness(draft, published, profiles.0, profiles.1)

  // This comes last, so that a result that's left unclear isn't then taken for split or merged.
  lookalikes.doubt(draft, published, profiles, edit proposals)
  proposals
}

fn by_likeness(
  draft: Content,
  published: Content,
  ours: [Profile],
  theirs: [Profile],
) -> List<Proposal> {
  found = pairing.pair(ours, theirs)
  partners = Map.of(found.pairs, link => (link.draft, link.published))
  origins = Map.of(found.pairs, link => (link.published, link.draft))
  var proposals = List.filled_by(ours.size, at => {
    if partners.get(at) is some(partner) { return Proposal.paired(partner) }
    unpaired(
      draft.statements[at],
      published.statements,
      found.doubts.filter(link => link.draft == at),
    )
  })

  for at, whole in ours {
    if pieces.of(whole, theirs, partners.get(at), piece => not origins.has(piece)) is some(parts) {
      proposals[at] = :split(parts)
    }
  }

  // A merge is a split seen from the other side.
  for at, whole in theirs {
    origin = origins.get(at)
    if proposals.any(proposal => proposal is :split(parts) and parts.has(at)) { continue }
    parts = pieces.of(whole, ours, origin, piece => proposals[piece] is :removed | :unclear(_))
    for part in parts else [] { proposals[part] = :merged(at) }
  }

  proposals
}

// A result that the draft states twice isn't removed, though only one of the two can have a pair.
fn unpaired(before: [Token], published: [List<Token>], doubts: [pairing.Link]) -> Proposal {
  var candidates = doubts.map(link => link.published)
  for at, after in published {
    if sameness.is_same(before, after) and sameness.renamed_symbols(before, after).is_empty() {
      candidates.push_unique(at)
    }
  }

  if candidates.is_empty() { :removed } else { :unclear(candidates.sorted()) }
}
