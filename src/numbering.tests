fn compared(draft: Str, published: Str) -> Comparison {
  comparison.compare(paper.read(draft), paper.read(published))
}

test "what isn't marked is named as not compared" {
  both = compared(
    `## Lemma 1 If (1.4) holds, $x>0 \tag{1.5}$, and (1.5) is sharp.`,
    `## Lemma 2 If (2.4) holds, $y>0 \tag{2.5}$, and (2.5) is sharp.`,
  )
  expect fate(both, 0) == "Lemma 1 → Lemma 2: unchanged, with x as y; not compared: (1.4)"
  expect changed_statements(both).ends_with("None.\n")
}

test "a change of standing is spelled out" {
  both = compared("## Theorem 1 Tori are affine.", "## Conjecture 2 Tori are affine.")
  expect fate(both, 0) == "Theorem 1 → Conjecture 2: ALTERED, THEOREM BECAME CONJECTURE"
}

test "all of a standing assumption is an assumption" {
  both = compared("## Setup 1 The base field is perfect.", "## Setup 1 The base field is finite.")
  expect fate(both, 0) == "Setup 1 → Setup 1: ALTERED, ASSUMPTIONS CHANGED"
}

test "a tie lists its candidates" {
  both = compared(
    "## Lemma 1 Tori are affine.",
    "## Lemma 1 Tori are affine.\n## Lemma 2 Tori are affine.",
  )
  expect fate(both, 0) == "Lemma 1 → Lemma 1 or Lemma 2: UNCLEAR, no pair stands out"
}

test "each unchanged result that disagrees gets a line, in the draft's order" {
  before = `
    ## Setup 1 Let $f$ be a finite morphism onto $X$.
    ## Lemma 2 In Setup 1, the trace of $Y$ splits.
    ## Lemma 3 Every smooth conic $Y$ with a point is rational.
    ## Lemma 4 With Lemmas 3 and 2, we have $Y + n < X + f + Y$.
    `
  after = before.replace("Y + n < X + f + Y", "Z + m < Y + g + Z")
  expect changed_statements(compared(before, after.replace("smooth", "reduced"))).ends_with(
    "  the draft refers to Lemma 2 → Lemma 2: unchanged\n"
      + "  unlike Setup 1, it has X as Y, f as g\n"
      + "  unlike Lemma 2, it has Y as Z, X as Y\n"
  )
}
