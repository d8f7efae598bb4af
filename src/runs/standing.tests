// Runs of the command on papers whose standing assumptions changed.
import server/scenarios
import ./cases { Case, expect_report }

test "a changed convention holds back the results before and after it" with scenarios {
  expect_report(Case {
    draft: `
      ## Theorem A
      Every klt Fano threefold is rationally chain connected.
      ## Convention 1.1
      Throughout, we work over an algebraically closed field $k$.
      ## Lemma 1.2
      Let $S$ be a del Pezzo surface. Then the irregularity of $S$ vanishes.
      `,
    published: `
      ## Theorem 1.1
      Every klt Fano threefold is rationally chain connected.
      ## Convention 1.2
      Throughout, we work over an algebraically closed field $k$ of characteristic $p > 5$.
      ## Lemma 2.1
      Let $S$ be a del Pezzo surface. Then the irregularity of $S$ vanishes.
      `,
    thesis: `See \cite[Theorem~A]{old}.`,
    numbering: `
      Draft           Published       Statement
      Theorem A       Theorem 1.1     ALTERED through a standing assumption, ASSUMPTIONS MAY HAVE CHANGED
      Convention 1.1  Convention 1.2  ALTERED, ASSUMPTIONS CHANGED
      Lemma 1.2       Lemma 2.1       ALTERED through a standing assumption, ASSUMPTIONS MAY HAVE CHANGED
      `,
    statements: `
      Theorem A → Theorem 1.1: ALTERED through a standing assumption, ASSUMPTIONS MAY HAVE CHANGED
        draft: Every klt Fano threefold is rationally chain connected.
        published Theorem 1.1: Every klt Fano threefold is rationally chain connected.
        under Convention 1.1 → Convention 1.2: ALTERED, ASSUMPTIONS CHANGED

      Convention 1.1 → Convention 1.2: ALTERED, ASSUMPTIONS CHANGED
        draft: Throughout, we work over an algebraically closed field $k$.
        published Convention 1.2: Throughout, we work over an algebraically closed field $k$ «of characteristic $p > 5»$.

      Lemma 1.2 → Lemma 2.1: ALTERED through a standing assumption, ASSUMPTIONS MAY HAVE CHANGED
        draft: Let $S$ be a del Pezzo surface. Then the irregularity of $S$ vanishes.
        published Lemma 2.1: Let $S$ be a del Pezzo surface. Then the irregularity of $S$ vanishes.
        under Convention 1.1 → Convention 1.2: ALTERED, ASSUMPTIONS CHANGED
      `,
    changed: `
      thesis.tex:1:22: \cite[Theorem~A]{old}
        Theorem A → Theorem 1.1: ALTERED through a standing assumption, ASSUMPTIONS MAY HAVE CHANGED
      `,
    exit_code: 1,
  })
}

test "a new assumption holds back just the results after it" with scenarios {
  expect_report(Case {
    draft: `
      ## Lemma 1.1
      Every nef divisor on a toric variety is semiample.
      ## Lemma 1.2
      Let $S$ be a del Pezzo surface. Then the irregularity of $S$ vanishes.
      `,
    published: `
      ## Lemma 1.3
      Every nef divisor on a toric variety is semiample.
      ## Assumption 2.1
      From now on, the characteristic is odd.
      ## Lemma 2.2
      Let $S$ be a del Pezzo surface. Then the irregularity of $S$ vanishes.
      `,
    thesis: `
      See \cite[Lemma~1.1]{old}.
      See \cite[Lemma~1.2]{old}.
      `,
    numbering: `
      Draft      Published       Statement
      Lemma 1.1  Lemma 1.3       unchanged
      Lemma 1.2  Lemma 2.2       ALTERED through a standing assumption, ASSUMPTIONS MAY HAVE CHANGED
      -          Assumption 2.1  new
      `,
    statements: `
      Lemma 1.2 → Lemma 2.2: ALTERED through a standing assumption, ASSUMPTIONS MAY HAVE CHANGED
        draft: Let $S$ be a del Pezzo surface. Then the irregularity of $S$ vanishes.
        published Lemma 2.2: Let $S$ be a del Pezzo surface. Then the irregularity of $S$ vanishes.
        under published Assumption 2.1: new

      published Assumption 2.1: new
        published Assumption 2.1: From now on, the characteristic is odd.
      `,
    changed: `
      thesis.tex:2:22: \cite[Lemma~1.2]{old}
        Lemma 1.2 → Lemma 2.2: ALTERED through a standing assumption, ASSUMPTIONS MAY HAVE CHANGED
      `,
    updated: `
      thesis.tex:1:22: \cite[Lemma~1.1]{old}
        now \cite[Lemma~1.3]{new}
        Lemma 1.1 → Lemma 1.3: unchanged
      `,
    exit_code: 1,
  })
}

test "an altered result is warned of a removed hypothesis and a new convention" with scenarios {
  expect_report(Case {
    draft: `
      ## Hypothesis 1.1
      Resolutions of singularities exist.
      ## Theorem 1.2
      On a minimal threefold, the pluricanonical fibres are connected.
      ## Lemma 1.3
      Every pencil has finitely many reducible members.
      `,
    published: `
      ## Theorem 1.1
      On a minimal threefold, the pluricanonical fibres are irreducible.
      ## Convention 1.2
      All schemes will be noetherian.
      `,
    numbering: `
      Draft           Published       Statement
      Hypothesis 1.1  -               REMOVED, or rewritten past recognition
      Theorem 1.2     Theorem 1.1     ALTERED, ASSUMPTIONS MAY HAVE CHANGED
      Lemma 1.3       -               REMOVED, or rewritten past recognition
      -               Convention 1.2  new
      `,
    statements: `
      Hypothesis 1.1: REMOVED, or rewritten past recognition
        draft: Resolutions of singularities exist.

      Theorem 1.2 → Theorem 1.1: ALTERED, ASSUMPTIONS MAY HAVE CHANGED
        draft: On a minimal threefold, the pluricanonical fibres are «connected».
        published Theorem 1.1: On a minimal threefold, the pluricanonical fibres are «irreducible».
        under Hypothesis 1.1: REMOVED, or rewritten past recognition
        under published Convention 1.2: new

      Lemma 1.3: REMOVED, or rewritten past recognition
        draft: Every pencil has finitely many reducible members.

      published Convention 1.2: new
        published Convention 1.2: All schemes will be noetherian.
      `,
  })
}

test "a lemma that moves below a changed setup is held back" with scenarios {
  expect_report(Case {
    draft: `
      ## Lemma 1.1
      Every nef divisor on a toric variety is semiample.
      ## Lemma 1.2
      A smooth Fano variety is simply connected.
      ## Setup 2.1
      Let $f\colon X \to Y$ be a finite morphism of normal varieties.
      ## Lemma 2.2
      In Setup 2.1, the trace map splits.
      `,
    published: `
      ## Lemma 1.1
      Every nef divisor on a toric variety is semiample.
      ## Setup 2.1
      Let $f\colon X \to Y$ be a finite separable morphism of normal varieties.
      ## Lemma 2.2
      In Setup 2.1, the trace map splits.
      ## Lemma 2.3
      A smooth Fano variety is simply connected.
      `,
    numbering: `
      Draft      Published  Statement
      Lemma 1.1  Lemma 1.1  unchanged
      Lemma 1.2  Lemma 2.3  ALTERED through a standing assumption, ASSUMPTIONS MAY HAVE CHANGED
      Setup 2.1  Setup 2.1  ALTERED, ASSUMPTIONS CHANGED
      Lemma 2.2  Lemma 2.2  ALTERED through a result that it refers to, ASSUMPTIONS MAY HAVE CHANGED
      `,
    statements: `
      Lemma 1.2 → Lemma 2.3: ALTERED through a standing assumption, ASSUMPTIONS MAY HAVE CHANGED
        draft: A smooth Fano variety is simply connected.
        published Lemma 2.3: A smooth Fano variety is simply connected.
        under Setup 2.1 → Setup 2.1: ALTERED, ASSUMPTIONS CHANGED

      Setup 2.1 → Setup 2.1: ALTERED, ASSUMPTIONS CHANGED
        draft: Let $f\colon X \to Y$ be a finite morphism of normal varieties.
        published Setup 2.1: Let $f\colon X \to Y$ be a finite «separable» morphism of normal varieties.

      Lemma 2.2 → Lemma 2.2: ALTERED through a result that it refers to, ASSUMPTIONS MAY HAVE CHANGED
        draft: In Setup 2.1, the trace map splits.
        published Lemma 2.2: In Setup 2.1, the trace map splits.
        the draft refers to Setup 2.1 → Setup 2.1: ALTERED, ASSUMPTIONS CHANGED
      `,
  })
}

test "what a standing assumption holds back doesn't itself reach further" with scenarios {
  draft = `
    ## Lemma 1.1
    Every nef divisor on a toric variety is semiample.
    ## Theorem 1.2
    The surface of Lemma 2.3 lifts to the Witt vectors.
    ## Assumption 2.1
    From now on, the characteristic is at least $3$.
    ## Convention 2.2
    All schemes will be noetherian.
    ## Lemma 2.3
    Let $S$ be a del Pezzo surface. Then the irregularity of $S$ vanishes.
    ## Corollary 2.4
    In the situation of Lemma 2.3, the Picard scheme is reduced.
    `
  expect_report(Case {
    draft,
    published: draft.replace("$3$", "$7$"),
    numbering: `
      Draft           Published       Statement
      Lemma 1.1       Lemma 1.1       unchanged
      Theorem 1.2     Theorem 1.2     ALTERED through a result that it refers to, ASSUMPTIONS MAY HAVE CHANGED
      Assumption 2.1  Assumption 2.1  ALTERED, ASSUMPTIONS CHANGED
      Convention 2.2  Convention 2.2  ALTERED through a standing assumption, ASSUMPTIONS MAY HAVE CHANGED
      Lemma 2.3       Lemma 2.3       ALTERED through a standing assumption, ASSUMPTIONS MAY HAVE CHANGED
      Corollary 2.4   Corollary 2.4   ALTERED through a result that it refers to, ASSUMPTIONS MAY HAVE CHANGED
      `,
    statements: `
      Theorem 1.2 → Theorem 1.2: ALTERED through a result that it refers to, ASSUMPTIONS MAY HAVE CHANGED
        draft: The surface of Lemma 2.3 lifts to the Witt vectors.
        published Theorem 1.2: The surface of Lemma 2.3 lifts to the Witt vectors.
        the draft refers to Lemma 2.3 → Lemma 2.3: ALTERED through a standing assumption, ASSUMPTIONS MAY HAVE CHANGED

      Assumption 2.1 → Assumption 2.1: ALTERED, ASSUMPTIONS CHANGED
        draft: From now on, the characteristic is at least $«3»$.
        published Assumption 2.1: From now on, the characteristic is at least $«7»$.

      Convention 2.2 → Convention 2.2: ALTERED through a standing assumption, ASSUMPTIONS MAY HAVE CHANGED
        draft: All schemes will be noetherian.
        published Convention 2.2: All schemes will be noetherian.
        under Assumption 2.1 → Assumption 2.1: ALTERED, ASSUMPTIONS CHANGED

      Lemma 2.3 → Lemma 2.3: ALTERED through a standing assumption, ASSUMPTIONS MAY HAVE CHANGED
        draft: Let $S$ be a del Pezzo surface. Then the irregularity of $S$ vanishes.
        published Lemma 2.3: Let $S$ be a del Pezzo surface. Then the irregularity of $S$ vanishes.
        under Assumption 2.1 → Assumption 2.1: ALTERED, ASSUMPTIONS CHANGED

      Corollary 2.4 → Corollary 2.4: ALTERED through a result that it refers to, ASSUMPTIONS MAY HAVE CHANGED
        draft: In the situation of Lemma 2.3, the Picard scheme is reduced.
        published Corollary 2.4: In the situation of Lemma 2.3, the Picard scheme is reduced.
        the draft refers to Lemma 2.3 → Lemma 2.3: ALTERED through a standing assumption, ASSUMPTIONS MAY HAVE CHANGED
        under Assumption 2.1 → Assumption 2.1: ALTERED, ASSUMPTIONS CHANGED
      `,
  })
}
