import random
import ./paper

// Returns the pairs by their numbers, as in "1=2 2=1".
fn pairs_of(draft_text: Str, published_text: Str) -> Text {
  draft = paper.read(draft_text)
  published = paper.read(published_text)
  (ours, theirs) = profiles(content.of(draft), content.of(published))
  pair(ours, theirs).pairs
    .sorted_by(link => link.draft)
    .map(link => {
      "{draft.results[link.draft].name.number}={published.results[link.published].name.number}"
    })
    .join(" ")
}

test "results are paired by wording, and not by number" {
  expect pairs_of(
    "## Lemma 1 Every conic is rational.\n## Lemma 2 Abelian varieties are projective.",
    "## Lemma 1 Abelian varieties are smooth and projective.\n## Lemma 2 Every conic is rational.",
  ) == "1=2 2=1"
  expect pairs_of("## Lemma 1 Every conic is rational.", "## Lemma 1 Blowups are proper.") == ""
}

test "results are paired by formulas, with their symbols renamed" {
  expect pairs_of(
    "## Lemma 1 We have $a^2+b^2=c^2$.\n## Lemma 2 We have $f(x)<g(x)/7$.",
    "## Lemma 1 Note that $u(t)<v(t)/7$.\n## Lemma 2 Note that $x^2+y^2=z^2$.",
  ) == "1=2 2=1"
}

test "statements that look the same are told apart by what their proofs use" {
  expect pairs_of(
    """
      ## Lemma 1 Every conic is rational.
      ## Lemma 2 Blowups are proper.
      ## Lemma 3 $f$ is flat.
      ## Proof. Use Lemma 1.
      ## Lemma 4 $g$ is flat.
      ## Proof. Use Lemma 2.
      """,
    """
      ## Lemma 1 Blowups are proper.
      ## Lemma 2 Every conic is rational.
      ## Lemma 3 $f$ is flat.
      ## Proof. Use Lemma 1.
      ## Lemma 4 $g$ is flat.
      ## Proof. Use Lemma 2.
      """,
  ) == "1=2 2=1 3=4 4=3"
}

test "a shared number doesn't break a tie" {
  twins = "## Lemma 1 $f$ is flat.\n## Lemma 2 $f$ is flat."
  expect pairs_of(twins, twins) == ""
  expect pairs_of("## Lemma 1 $f$ is flat.", twins) == ""
  expect pairs_of(twins, "## Lemma 1 $f$ is flat.") == ""
}

test "the same number and the same proof don't pair different statements" {
  expect pairs_of(
    "## Lemma 1 Every conic is rational.\n## Proof. Clear from the definitions.",
    "## Lemma 1 Blowups are proper.\n## Proof. Clear from the definitions.",
  ) == ""
}

// With so few words, results are often alike or tied.
type Word = smooth | proper | flat | curve | surface
type Sketch { first: Word, rest: [Word; 2], proof: Word, used: u8 }

// Writes the sketches in the given order, each numbered by its place in that order.
fn written(sketches: [Sketch], order: [Int]) -> Text {
  var text = ""
  for place, index in order {
    sketch = sketches[index]
    used = order.find(Int(sketch.used) % sketches.size) else panic("the order has every sketch")
    text.add("## Lemma {place} {sketch.first} {sketch.rest[0]} {sketch.rest[1]}\n")
    text.add("## Proof. {sketch.proof} by Lemma {used}\n")
  }

  text
}

fn shuffled_pairs(draft: [Sketch], published: [Sketch], seed: u64) -> List<(Int, Int)> {
  var rng = random.new(seed)
  var our_order = List.filled_by(draft.size, at => at)
  var their_order = List.filled_by(published.size, at => at)
  rng.shuffle(edit our_order)
  rng.shuffle(edit their_order)
  (ours, theirs) = profiles(
    content.of(paper.read(written(draft, our_order))),
    content.of(paper.read(written(published, their_order))),
  )
  pair(ours, theirs).pairs
    .map(link => (our_order[link.draft], their_order[link.published]))
    .sorted()
}

test "rearranging and renumbering the papers never changes the pairs" (
  kept: Sketch,
  removed: List<Sketch>,
  added: List<Sketch>,
  seed: u64,
) {
  draft = [kept] + removed
  published = [kept] + added
  pairs = shuffled_pairs(draft, published, 0)
  expect shuffled_pairs(draft, published, seed) == pairs
  expect Set.of(pairs.map(each => each.0)).size == pairs.size
  expect Set.of(pairs.map(each => each.1)).size == pairs.size
}
