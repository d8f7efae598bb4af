import ./helpers { compare_texts }

test "a change of standing is spelled out" {
  both = compare_texts("## Theorem 1 Tori are affine.", "## Conjecture 2 Tori are affine.")
  expect fate(both, 0) == "Theorem 1 → Conjecture 2: ALTERED, THEOREM BECAME CONJECTURE"
}

test "all of a standing assumption is an assumption" {
  both =
    compare_texts("## Setup 1 The base field is perfect.", "## Setup 1 The base field is finite.")
  expect fate(both, 0) == "Setup 1 → Setup 1: ALTERED, ASSUMPTIONS CHANGED"
}

test "a tie lists its candidates" {
  both = compare_texts(
    "## Lemma 1 Tori are affine.",
    "## Lemma 1 Tori are affine.\n## Lemma 2 Tori are affine.",
  )
  expect fate(both, 0) == "Lemma 1 → Lemma 1 or Lemma 2: UNCLEAR, no pair stands out"
}

test "an assumption in unusual words isn't passed over" {
  (before, after) = each(("", " in dimension three"), (" in case $p > 3$", " in case $p > 5$"))
  both = compare_texts(
    "## Theorem 1 The pair has a minimal model{before}.",
    "## Theorem 1 The pair has a minimal model{after}.",
  )
  expect status(both, 0) == "ALTERED, check its assumptions"
}

test "a result's number in parentheses is followed, and the report says so" {
  before = `
    ## Setup 1.1 Let $X$ be (1.1.1) a smooth and (1.1.2) a projective surface.
    ## Lemma 1.2 With notation as in (1.1), the fibres are connected.
    ## Lemma 1.3 Under (1.1.2), flips terminate.
    `
  renumbered = before.replace("1.1", "2.1")
  expect status(compare_texts(before, renumbered), 1) == "unchanged; (1.1) taken to mean Setup 1.1"
  expect compare_texts(before, renumbered).outcomes == [:unchanged(0), :unchanged(1), :unchanged(2)]
  expect compare_texts(before, renumbered.replace("smooth", "normal")).outcomes
    == [:altered(0), :undermined(1), :undermined(2)]
  expect compare_texts(before, renumbered.replace("Under (2.1.2)", "Under (2.1.1)")).outcomes
    == [:unchanged(0), :unchanged(1), :undermined(2)]
}
