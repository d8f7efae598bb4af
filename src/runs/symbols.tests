// Runs of the command on statements that share their letters with a setup.
import server/scenarios
import ./cases { Case, expect_report }

test "a lemma's converse isn't unchanged" with scenarios {
  draft = `
    ## Setup 1.1
    Let $f\colon X \to Y$ be a finite morphism of normal varieties.
    ## Lemma 1.2
    In Setup 1.1, if $X$ is klt, then $Y$ is klt.
    `
  expect_report(Case {
    draft,
    published: draft
      .replace("Lemma 1.2", "Lemma 1.3")
      .replace("$X$ is klt, then $Y$", "$Y$ is klt, then $X$"),
    thesis: `See \cite[Lemma~1.2]{old}.`,
    numbering: `
      Draft      Published  Statement
      Setup 1.1  Setup 1.1  unchanged
      Lemma 1.2  Lemma 1.3  ALTERED through a result that it refers to, ASSUMPTIONS MAY HAVE CHANGED
      `,
    statements: `
      Lemma 1.2 → Lemma 1.3: ALTERED through a result that it refers to, ASSUMPTIONS MAY HAVE CHANGED
        draft: In Setup 1.1, if $X$ is klt, then $Y$ is klt.
        published Lemma 1.3: In Setup 1.1, if $Y$ is klt, then $X$ is klt.
        the draft refers to Setup 1.1 → Setup 1.1: unchanged
        unlike Setup 1.1, it has X as Y, Y as X
      `,
    changed: `
      thesis.tex:1:22: \cite[Lemma~1.2]{old}
        Lemma 1.2 → Lemma 1.3: ALTERED through a result that it refers to, ASSUMPTIONS MAY HAVE CHANGED
      `,
    exit_code: 1,
  })
}

test "a lemma that keeps its letters while its setup swaps them isn't unchanged" with scenarios {
  expect_report(Case {
    draft: `
      ## Setup 1.1
      Let $f\colon X \to Y$ be a finite morphism of normal varieties.
      ## Lemma 1.2
      In Setup 1.1, the variety $X$ has rational singularities.
      `,
    published: `
      ## Setup 1.1
      Let $f\colon Y \to X$ be a finite morphism of normal varieties.
      ## Lemma 1.3
      In Setup 1.1, the variety $X$ has rational singularities.
      `,
    numbering: `
      Draft      Published  Statement
      Setup 1.1  Setup 1.1  unchanged, with X as Y, Y as X
      Lemma 1.2  Lemma 1.3  ALTERED through a result that it refers to, ASSUMPTIONS MAY HAVE CHANGED
      `,
    statements: `
      Lemma 1.2 → Lemma 1.3: ALTERED through a result that it refers to, ASSUMPTIONS MAY HAVE CHANGED
        draft: In Setup 1.1, the variety $X$ has rational singularities.
        published Lemma 1.3: In Setup 1.1, the variety $X$ has rational singularities.
        the draft refers to Setup 1.1 → Setup 1.1: unchanged, with X as Y, Y as X
        unlike Setup 1.1, it has X as X
      `,
  })
}

test "a lemma may be renamed along with its setup" with scenarios {
  expect_report(Case {
    draft: `
      ## Setup 1.1
      Let $f\colon X \to Y$ be a finite morphism of normal varieties.
      ## Lemma 1.2
      In Setup 1.1, if $D$ is ample on $Y$, then $f^*D$ is ample on $X$.
      `,
    published: `
      ## Setup 1.1
      Let $f\colon Y \to X$ be a finite morphism of normal varieties.
      ## Lemma 1.3
      In Setup 1.1, if $E$ is ample on $X$, then $f^*E$ is ample on $Y$.
      `,
    thesis: `See \cite[Lemma~1.2]{old}.`,
    numbering: `
      Draft      Published  Statement
      Setup 1.1  Setup 1.1  unchanged, with X as Y, Y as X
      Lemma 1.2  Lemma 1.3  unchanged, with D as E, Y as X, X as Y
      `,
    updated: `
      thesis.tex:1:22: \cite[Lemma~1.2]{old}
        now \cite[Lemma~1.3]{new}
        Lemma 1.2 → Lemma 1.3: unchanged, with D as E, Y as X, X as Y
      `,
  })
}

test "a setup's letters count through other statements" with scenarios {
  draft = `
    ## Setup 1.1
    Let $f\colon X \to Y$ be a finite morphism of normal varieties.
    ## Lemma 1.2
    In Setup 1.1, the trace map splits.
    ## Lemma 1.3
    In the situation of Lemma 1.2, every curve $Z$ has a dominant preimage.
    ## Corollary 1.4
    With the notation of Lemma 1.3, the ramification locus is pure.
    `
  expect_report(Case {
    draft,
    published: draft.replace("$Z$", "$Y$"),
    numbering: `
      Draft          Published      Statement
      Setup 1.1      Setup 1.1      unchanged
      Lemma 1.2      Lemma 1.2      unchanged
      Lemma 1.3      Lemma 1.3      ALTERED through a result that it refers to, ASSUMPTIONS MAY HAVE CHANGED
      Corollary 1.4  Corollary 1.4  ALTERED through a result that it refers to, ASSUMPTIONS MAY HAVE CHANGED
      `,
    statements: `
      Lemma 1.3 → Lemma 1.3: ALTERED through a result that it refers to, ASSUMPTIONS MAY HAVE CHANGED
        draft: In the situation of Lemma 1.2, every curve $Z$ has a dominant preimage.
        published Lemma 1.3: In the situation of Lemma 1.2, every curve $Y$ has a dominant preimage.
        the draft refers to Lemma 1.2 → Lemma 1.2: unchanged
        unlike Setup 1.1, it has Z as Y

      Corollary 1.4 → Corollary 1.4: ALTERED through a result that it refers to, ASSUMPTIONS MAY HAVE CHANGED
        draft: With the notation of Lemma 1.3, the ramification locus is pure.
        published Corollary 1.4: With the notation of Lemma 1.3, the ramification locus is pure.
        the draft refers to Lemma 1.3 → Lemma 1.3: ALTERED through a result that it refers to, ASSUMPTIONS MAY HAVE CHANGED
      `,
  })
}

test "standard notation can't be renamed, and two assumptions have to agree" with scenarios {
  expect_report(Case {
    draft: `
      ## Lemma 1.1
      Every conic over $\mathbb{Q}$ with a point is rational.
      ## Lemma 1.2
      If $S$ is a K3 surface, then $H^1(S, \mathcal{O}_S) = 0$.
      ## Setup 1.3
      Let $f \colon X \to Y$ be a finite morphism.
      ## Assumption 1.4
      The variety $Y$ is smooth.
      ## Lemma 1.5
      In Setup 1.3 and under Assumption 1.4, the map $f$ is flat.
      `,
    published: `
      ## Lemma 2.1
      Every conic over $\mathbb{C}$ with a point is rational.
      ## Lemma 2.2
      If $T$ is a K3 surface, then $H^1(T, \mathcal{O}_T) = 0$.
      ## Setup 2.3
      Let $f \colon X \to Y$ be a finite morphism.
      ## Assumption 2.4
      The variety $X$ is smooth.
      ## Lemma 2.5
      In Setup 2.3 and under Assumption 2.4, the map $f$ is flat.
      `,
    numbering: `
      Draft           Published       Statement
      Lemma 1.1       Lemma 2.1       ALTERED, ASSUMPTIONS CHANGED
      Lemma 1.2       Lemma 2.2       unchanged, with S as T
      Setup 1.3       Setup 2.3       unchanged
      Assumption 1.4  Assumption 2.4  unchanged, with Y as X
      Lemma 1.5       Lemma 2.5       ALTERED through a result that it refers to, ASSUMPTIONS MAY HAVE CHANGED
      `,
    statements: `
      Lemma 1.1 → Lemma 2.1: ALTERED, ASSUMPTIONS CHANGED
        draft: Every conic over $«\mathbb{Q}»$ with a point is rational.
        published Lemma 2.1: Every conic over $«\mathbb{C}»$ with a point is rational.

      Lemma 1.5 → Lemma 2.5: ALTERED through a result that it refers to, ASSUMPTIONS MAY HAVE CHANGED
        draft: In Setup 1.3 and under Assumption 1.4, the map $f$ is flat.
        published Lemma 2.5: In Setup 2.3 and under Assumption 2.4, the map $f$ is flat.
        the draft refers to Setup 1.3 → Setup 2.3: unchanged
        the draft refers to Assumption 1.4 → Assumption 2.4: unchanged, with Y as X
        unlike Setup 1.3, Assumption 1.4 has Y as X
      `,
  })
}
