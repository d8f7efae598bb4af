// Runs of the command on statements that share their letters with a setup.
import server/scenarios
import ./cases { Case, expect_report }

test "a lemma's converse isn't unchanged" with scenarios {
  draft = `
    ## Setup 1.1
    Let $f\colon X \to Y$ be a finite morphism of normal varieties.
    ## Lemma 1.2
    In Setup 1.1, if $X$ is klt, then $Y$ is klt.
    `
  expect_report(Case {
    draft,
    published: draft
      .replace("Lemma 1.2", "Lemma 1.3")
      .replace("$X$ is klt, then $Y$", "$Y$ is klt, then $X$"),
    thesis: `See \cite[Lemma~1.2]{old}.`,
    numbering: `
      Draft      Published  Statement
      Setup 1.1  Setup 1.1  unchanged
      Lemma 1.2  Lemma 1.3  ALTERED through a result that it refers to, ASSUMPTIONS MAY HAVE CHANGED
      `,
    statements: `
      Lemma 1.2 → Lemma 1.3: ALTERED through a result that it refers to, ASSUMPTIONS MAY HAVE CHANGED
        draft: In Setup 1.1, if $X$ is klt, then $Y$ is klt.
        published Lemma 1.3: In Setup 1.1, if $Y$ is klt, then $X$ is klt.
        the draft refers to Setup 1.1 → Setup 1.1: unchanged
        unlike Setup 1.1, it has X as Y, Y as X
      `,
    changed: `
      thesis.tex:1:22: \cite[Lemma~1.2]{old}
        Lemma 1.2 → Lemma 1.3: ALTERED through a result that it refers to, ASSUMPTIONS MAY HAVE CHANGED
      `,
    exit_code: 1,
  })
}

test "a lemma that keeps its letters while its setup swaps them isn't unchanged" with scenarios {
  expect_report(Case {
    draft: `
      ## Setup 1.1
      Let $f\colon X \to Y$ be a finite morphism of normal varieties.
      ## Lemma 1.2
      In Setup 1.1, the variety $X$ has rational singularities.
      `,
    published: `
      ## Setup 1.1
      Let $f\colon Y \to X$ be a finite morphism of normal varieties.
      ## Lemma 1.3
      In Setup 1.1, the variety $X$ has rational singularities.
      `,
    numbering: `
      Draft      Published  Statement
      Setup 1.1  Setup 1.1  unchanged, with X as Y, Y as X
      Lemma 1.2  Lemma 1.3  ALTERED through a result that it refers to, ASSUMPTIONS MAY HAVE CHANGED
      `,
    statements: `
      Lemma 1.2 → Lemma 1.3: ALTERED through a result that it refers to, ASSUMPTIONS MAY HAVE CHANGED
        draft: In Setup 1.1, the variety $X$ has rational singularities.
        published Lemma 1.3: In Setup 1.1, the variety $X$ has rational singularities.
        the draft refers to Setup 1.1 → Setup 1.1: unchanged, with X as Y, Y as X
        unlike Setup 1.1, it has X as X
      `,
  })
}

test "a lemma may be renamed along with its setup" with scenarios {
  expect_report(Case {
    draft: `
      ## Setup 1.1
      Let $f\colon X \to Y$ be a finite morphism of normal varieties.
      ## Lemma 1.2
      In Setup 1.1, if $D$ is ample on $Y$, then $f^*D$ is ample on $X$.
      `,
    published: `
      ## Setup 1.1
      Let $f\colon Y \to X$ be a finite morphism of normal varieties.
      ## Lemma 1.3
      In Setup 1.1, if $E$ is ample on $X$, then $f^*E$ is ample on $Y$.
      `,
    thesis: `See \cite[Lemma~1.2]{old}.`,
    numbering: `
      Draft      Published  Statement
      Setup 1.1  Setup 1.1  unchanged, with X as Y, Y as X
      Lemma 1.2  Lemma 1.3  unchanged, with D as E, Y as X, X as Y
      `,
    updated: `
      thesis.tex:1:22: \cite[Lemma~1.2]{old}
        now \cite[Lemma~1.3]{new}
        Lemma 1.2 → Lemma 1.3: unchanged, with D as E, Y as X, X as Y
      `,
  })
}

test "a setup's letters count through other statements" with scenarios {
  draft = `
    ## Setup 1.1
    Let $f\colon X \to Y$ be a finite morphism of normal varieties.
    ## Lemma 1.2
    In Setup 1.1, the trace map splits.
    ## Lemma 1.3
    In the situation of Lemma 1.2, every curve $Z$ has a dominant preimage.
    ## Corollary 1.4
    With the notation of Lemma 1.3, the ramification locus is pure.
    `
  expect_report(Case {
    draft,
    published: draft.replace("$Z$", "$Y$"),
    numbering: `
      Draft          Published      Statement
      Setup 1.1      Setup 1.1      unchanged
      Lemma 1.2      Lemma 1.2      unchanged
      Lemma 1.3      Lemma 1.3      ALTERED through a result that it refers to, ASSUMPTIONS MAY HAVE CHANGED
      Corollary 1.4  Corollary 1.4  ALTERED through a result that it refers to, ASSUMPTIONS MAY HAVE CHANGED
      `,
    statements: `
      Lemma 1.3 → Lemma 1.3: ALTERED through a result that it refers to, ASSUMPTIONS MAY HAVE CHANGED
        draft: In the situation of Lemma 1.2, every curve $Z$ has a dominant preimage.
        published Lemma 1.3: In the situation of Lemma 1.2, every curve $Y$ has a dominant preimage.
        the draft refers to Lemma 1.2 → Lemma 1.2: unchanged
        unlike Setup 1.1, it has Z as Y

      Corollary 1.4 → Corollary 1.4: ALTERED through a result that it refers to, ASSUMPTIONS MAY HAVE CHANGED
        draft: With the notation of Lemma 1.3, the ramification locus is pure.
        published Corollary 1.4: With the notation of Lemma 1.3, the ramification locus is pure.
        the draft refers to Lemma 1.3 → Lemma 1.3: ALTERED through a result that it refers to, ASSUMPTIONS MAY HAVE CHANGED
      `,
  })
}
