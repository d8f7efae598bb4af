// Runs of the command that show which warning about assumptions a changed result gets.
import server/scenarios
import ./cases { Case, expect_report }

test "an altered corollary is warned of its altered proposition" with scenarios {
  draft = `
    ## Proposition 2.1
    Let $X$ be a normal surface. Then the Albanese map of $X$ is a fibration.
    ## Corollary 2.2
    In the situation of Proposition 2.1, the fibres are connected.
    `
  expect_report(Case {
    draft,
    published: draft
      .replace("normal surface.", "normal surface of characteristic zero.")
      .replace("connected", "irreducible"),
    thesis: `See \cite[Corollary~2.2]{old}.`,
    numbering: `
      Draft            Published        Statement
      Proposition 2.1  Proposition 2.1  ALTERED, ASSUMPTIONS CHANGED
      Corollary 2.2    Corollary 2.2    ALTERED, ASSUMPTIONS MAY HAVE CHANGED
      `,
    statements: `
      Proposition 2.1 → Proposition 2.1: ALTERED, ASSUMPTIONS CHANGED
        draft: Let $X$ be a normal surface. Then the Albanese map of $X$ is a fibration.
        published Proposition 2.1: Let $X$ be a normal surface «of characteristic zero». Then the Albanese map of $X$ is a fibration.

      Corollary 2.2 → Corollary 2.2: ALTERED, ASSUMPTIONS MAY HAVE CHANGED
        draft: In the situation of Proposition 2.1, the fibres are «connected».
        published Corollary 2.2: In the situation of Proposition 2.1, the fibres are «irreducible».
        the draft refers to Proposition 2.1 → Proposition 2.1: ALTERED, ASSUMPTIONS CHANGED
      `,
    changed: `
      thesis.tex:1:26: \cite[Corollary~2.2]{old}
        Corollary 2.2 → Corollary 2.2: ALTERED, ASSUMPTIONS MAY HAVE CHANGED
      `,
    exit_code: 1,
  })
}

test "an altered corollary that now refers to another result is warned of it" with scenarios {
  expect_report(Case {
    draft: `
      ## Proposition 2.1
      Let $X$ be a normal surface. Then the Albanese map of $X$ is a fibration.
      ## Proposition 2.2
      Every elliptic pencil has a relatively minimal model.
      ## Corollary 2.3
      In the situation of Proposition 2.1, the fibres are connected.
      `,
    published: `
      ## Proposition 2.1
      Every elliptic pencil has a relatively minimal model.
      ## Proposition 2.2
      Let $X$ be a normal surface. Then the Albanese map of $X$ is a fibration.
      ## Corollary 2.3
      In the situation of Proposition 2.1, the fibres are irreducible.
      `,
    numbering: `
      Draft            Published        Statement
      Proposition 2.1  Proposition 2.2  unchanged
      Proposition 2.2  Proposition 2.1  unchanged
      Corollary 2.3    Corollary 2.3    ALTERED, ASSUMPTIONS MAY HAVE CHANGED
      `,
    statements: `
      Corollary 2.3 → Corollary 2.3: ALTERED, ASSUMPTIONS MAY HAVE CHANGED
        draft: In the situation of Proposition 2.1, the fibres are «connected».
        published Corollary 2.3: In the situation of Proposition 2.1, the fibres are «irreducible».
        the draft refers to Proposition 2.1 → Proposition 2.2: unchanged
      `,
  })
}

test "a result whose own assumptions changed has one warning, and its references" with scenarios {
  draft = `
    ## Proposition 2.1
    Let $X$ be a normal surface. Then the Albanese map of $X$ is a fibration.
    ## Corollary 2.2
    In the situation of Proposition 2.1, assume that $X$ is smooth. Then the fibres are connected.
    `
  expect_report(Case {
    draft,
    published: draft
      .replace("normal surface.", "normal surface of characteristic zero.")
      .replace("smooth", "minimal"),
    numbering: `
      Draft            Published        Statement
      Proposition 2.1  Proposition 2.1  ALTERED, ASSUMPTIONS CHANGED
      Corollary 2.2    Corollary 2.2    ALTERED, ASSUMPTIONS CHANGED
      `,
    statements: `
      Proposition 2.1 → Proposition 2.1: ALTERED, ASSUMPTIONS CHANGED
        draft: Let $X$ be a normal surface. Then the Albanese map of $X$ is a fibration.
        published Proposition 2.1: Let $X$ be a normal surface «of characteristic zero». Then the Albanese map of $X$ is a fibration.

      Corollary 2.2 → Corollary 2.2: ALTERED, ASSUMPTIONS CHANGED
        draft: In the situation of Proposition 2.1, assume that $X$ is «smooth». Then the fibres are connected.
        published Corollary 2.2: In the situation of Proposition 2.1, assume that $X$ is «minimal». Then the fibres are connected.
        the draft refers to Proposition 2.1 → Proposition 2.1: ALTERED, ASSUMPTIONS CHANGED
      `,
  })
}

test "an altered result with no warning says to check its assumptions" with scenarios {
  expect_report(Case {
    draft: `
      ## Theorem 1.1
      The pair has a minimal model.
      ## Theorem 1.2
      Every elliptic pencil has a relatively minimal model.
      ## Proposition 2.1
      Let $X$ be a normal surface. Then the Albanese map of $X$ is a fibration.
      ## Corollary 2.2
      In the situation of Proposition 2.1, the fibres are connected.
      `,
    published: `
      ## Theorem 1.1
      The pair has a minimal model, conditional on the abundance conjecture.
      ## Conjecture 1.2
      Every elliptic pencil has a relatively minimal model.
      ## Proposition 2.1
      Let $X$ be a normal surface. Then the Albanese map of $X$ is a fibration.
      ## Corollary 2.2
      In the situation of Proposition 2.1, the fibres are irreducible.
      `,
    numbering: `
      Draft            Published        Statement
      Theorem 1.1      Theorem 1.1      ALTERED, check its assumptions
      Theorem 1.2      Conjecture 1.2   ALTERED, THEOREM BECAME CONJECTURE
      Proposition 2.1  Proposition 2.1  unchanged
      Corollary 2.2    Corollary 2.2    ALTERED, check its assumptions
      `,
    statements: `
      Theorem 1.1 → Theorem 1.1: ALTERED, check its assumptions
        draft: The pair has a minimal model.
        published Theorem 1.1: The pair has a minimal model«, conditional on the abundance conjecture».

      Theorem 1.2 → Conjecture 1.2: ALTERED, THEOREM BECAME CONJECTURE
        draft: Every elliptic pencil has a relatively minimal model.
        published Conjecture 1.2: Every elliptic pencil has a relatively minimal model.

      Corollary 2.2 → Corollary 2.2: ALTERED, check its assumptions
        draft: In the situation of Proposition 2.1, the fibres are «connected».
        published Corollary 2.2: In the situation of Proposition 2.1, the fibres are «irreducible».
      `,
  })
}
