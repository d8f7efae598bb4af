// Pairs the draft's results with the published ones, by their wording, their formulas and the
// results that they use. A result's own name and number aren't among what's scored, and a tie is
// never broken by order, since that would be its number in disguise.
import ./content { Content }
import ./likeness { Bag, Share, share }
import ./sameness
import ./tokens { Token }

// All that the pairing knows about a result.
pub data Profile { tokens: List<Token>, statement: Bag, proof: Bag, uses: Set<Size> }

pub fn profiles(draft: Content, published: Content) -> (List<Profile>, List<Profile>) {
  statements = likeness.weigh(draft.statements, published.statements)
  proofs = likeness.weigh(draft.proofs, published.proofs)
  (profiles_of(draft, statements.0, proofs.0), profiles_of(published, statements.1, proofs.1))
}

fn profiles_of(paper: Content, statements: [Bag], proofs: [Bag]) -> List<Profile> {
  List.filled_by(statements.size, at => Profile {
    tokens: paper.statements[at],
    statement: statements[at],
    proof: proofs[at],
    uses: Set.of(paper.uses[at]),
  })
}

// The positions of a draft result and a published one that may be the same result.
pub data Link { draft: Size, published: Size, score: Int }

// `doubts` are the plausible links between results that were left with no pair.
pub data Pairing { pairs: List<Link>, doubts: List<Link> }

// A score is a weighted mean of shares, plus a bonus for an unchanged statement.
const statement_weight = 60
const proof_weight = 15
const uses_weight = 25
const renamed_bonus = 30
const verbatim_bonus = 130

const min_statement_likeness = 250
const min_score = 400
const min_lead = 25  // Over every rival, on both sides.
const max_passes = 6

// What the texts of two results say about them, which is the same in every pass.
type Evidence { draft: Size, published: Size, statement: Share, proof: Share?, bonus: Int }

// Which results two proofs use can only be compared once those are paired. So the first pass goes
// by the texts alone, and each later one starts again with what the one before it found.
pub fn pair(draft: [Profile], published: [Profile]) -> Pairing {
  claim every first in result.pairs {
    every second in result.pairs { not are_rivals(first, second) }
  }

  var evidence = List<Evidence>()
  for ours in 0..draft.size {
    for theirs in 0..published.size {
      if weigh_texts(draft, published, ours, theirs) is some(found) { evidence.push(found) }
    }
  }

  var pairing = Pairing { pairs: [], doubts: [] }
  for _ in 0..max_passes {
    partners = Map.of(pairing.pairs, link => (link.draft, link.published))
    paired = Set.of(partners.values())
    links = evidence.map(each => {
      uses = shared_uses(draft[each.draft].uses, published[each.published].uses, partners, paired)
      Link { draft: each.draft, published: each.published, score: each.score(uses) }
    })

    pairing = choose(links.filter(link => link.score >= min_score))
    if Map.of(pairing.pairs, link => (link.draft, link.published)) == partners { break }
  }

  pairing
}

// Whether two statements share enough for their results to be paired.
pub fn are_alike(before: Profile, after: Profile) -> Bool {
  sameness.is_same(before.tokens, after.tokens)
    or before.statement.likeness(after.statement) >= min_statement_likeness
}

fn weigh_texts(draft: [Profile], published: [Profile], ours: Size, theirs: Size) -> Evidence? {
  before = draft[ours]
  after = published[theirs]
  is_same = sameness.is_same(before.tokens, after.tokens)
  statement: Share = if is_same { 1000 } else { before.statement.likeness(after.statement) }
  if statement < min_statement_likeness { return none }

  has_proof = before.proof.weight + after.proof.weight > 0
  proof: Share? = if has_proof { before.proof.likeness(after.proof) } else { none }
  bonus = if not is_same {
    0
  } else if sameness.renamed_symbols(before.tokens, after.tokens).is_empty() {
    verbatim_bonus
  } else {
    renamed_bonus
  }

  Evidence { draft: ours, published: theirs, statement, proof, bonus }
}

// Compares the results that two proofs use. One that has no pair says nothing either way.
fn shared_uses(
  ours: Set<Size>,
  theirs: Set<Size>,
  partners: Map<Size, Size>,
  paired: Set<Size>,
) -> Share? {
  total = ours.count(used => partners.has(used)) + theirs.count(used => paired.has(used))
  shared = ours.count(used => partners.get(used) is some(partner) and theirs.has(partner))
  if total == 0 { none } else { share(2 * shared, total) }
}

fn Evidence.score(self, uses: Share?) -> Int {
  var total = statement_weight * @statement, weight = statement_weight
  for (part, part_weight) in [(@proof, proof_weight), (uses, uses_weight)] {
    if part is some(value) {
      total += part_weight * value
      weight += part_weight
    }
  }

  total / weight + @bonus
}

// The two highest scores among a result's links.
type Leaders { first: Int = 0, second: Int = 0 }

fn Leaders.add(edit self, score: Int) {
  @second = max(@second, min(@first, score))
  @first = max(@first, score)
}

fn Leaders.is_led_by(self, score: Int) -> Bool { score >= @second + min_lead }

// Two different links that want the same result.
spec fn are_rivals(first: Link, second: Link) -> Bool {
  (first.draft == second.draft) != (first.published == second.published)
}

// The leaders of each result on one side account for its first `count` links.
spec fn has_leaders(
  leaders: Map<Size, Leaders>,
  links: [Link],
  count: Int,
  side: fn(Link) -> Size,
) -> Bool {
  count <= links.size and every i in 0..count {
    leaders.get(side(links[i])) is some(best) and best.first >= links[i].score and every j in 0..i {
      if side(links[j]) == side(links[i]) { best.second >= min(links[i].score, links[j].score) }
    }
  }
}

fn clear_leaders(links: [Link]) -> List<Link> {
  claim every winner in result {
    links.has(winner) and every rival in links {
      if are_rivals(winner, rival) { winner.score >= rival.score + min_lead }
    }
  }

  var ours = Map<Size, Leaders>(), theirs = Map<Size, Leaders>()
  for at, link in links {
    invariant has_leaders(ours, links, at, each => each.draft)
    invariant has_leaders(theirs, links, at, each => each.published)

    ours.get_or_insert(link.draft, Leaders {}).add(link.score)
    theirs.get_or_insert(link.published, Leaders {}).add(link.score)
  }

  links.filter(link => {
    ours[link.draft].is_led_by(link.score) and theirs[link.published].is_led_by(link.score)
  })
}

// No result has two pairs, and a pair outscores each rival whose other result is still free.
spec fn has_no_guess(pairs: [Link], links: [Link]) -> Bool {
  every chosen in pairs {
    (every other in pairs { not are_rivals(chosen, other) }) and every rival in links {
      if are_rivals(chosen, rival) {
        chosen.score > rival.score
          or any other in pairs { are_rivals(other, rival) and other.draft != chosen.draft }
      }
    }
  }
}

// Takes the links that clearly lead on both sides. That removes their rivals, so others may lead.
fn choose(take links: List<Link>) -> Pairing {
  claim has_no_guess(result.pairs, old links)
  claim every chosen in result.pairs { (old links).has(chosen) }

  var pairs = List<Link>()
  loop {
    invariant has_no_guess(pairs, old links)
    invariant every link in links {
      (old links).has(link) and every chosen in pairs {
        chosen.draft != link.draft and chosen.published != link.published
      }
    }

    invariant every link in old links {
      links.has(link) or any chosen in pairs {
        chosen.draft == link.draft or chosen.published == link.published
      }
    }

    winners = clear_leaders(links)
    if winners.is_empty() { return Pairing { pairs, doubts: links } }

    taken_ours = Set.of(winners.map(link => link.draft))
    taken_theirs = Set.of(winners.map(link => link.published))
    links.retain(link => not taken_ours.has(link.draft) and not taken_theirs.has(link.published))
    pairs.append(winners)
  }
}
