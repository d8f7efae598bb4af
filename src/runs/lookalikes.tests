// Runs of the command on lemmas that say the same of different letters.
import server/scenarios
import ./cases { Case, expect_report }

test "lookalikes whose letters would cross them are unclear" with scenarios {
  expect_report(Case {
    draft: `
      ## Setup 1.1
      Let $f \colon X \to Y$ be the blowup and $g \colon Y \to Z$ the Albanese map.
      ## Lemma 1.2
      The morphism $f$ has connected fibers.
      ## Proof
      Take the Stein factorization of $f$, and use normality and Zariski's main theorem.
      ## Lemma 1.3
      The morphism $g$ has connected fibers.
      ## Proof
      Take the Stein factorization of $g$, and use normality and Kawamata's theorem.
      `,
    published: `
      ## Setup 2.1
      Let $g \colon X \to Y$ be the blowup and $h \colon Y \to Z$ the Albanese map.
      ## Lemma 2.2
      The morphism $g$ has connected fibers.
      ## Proof
      Take the Stein factorization of $g$, and use normality and Zariski's main theorem.
      ## Lemma 2.3
      The morphism $h$ has connected fibers.
      ## Proof
      Take the Stein factorization of $h$, and use normality and Kawamata's theorem.
      `,
    thesis: `
      The blowup is covered by \cite[Lemma~1.2]{old}.

      The Albanese map is covered by \cite[Lemma~1.3]{old}.
      `,
    numbering: `
      Draft      Published               Statement
      Setup 1.1  Setup 2.1               unchanged, with f as g, g as h
      Lemma 1.2  Lemma 2.2 or Lemma 2.3  UNCLEAR, no pair stands out
      Lemma 1.3  Lemma 2.2 or Lemma 2.3  UNCLEAR, no pair stands out
      `,
    statements: `
      Lemma 1.2 → Lemma 2.2 or Lemma 2.3: UNCLEAR, no pair stands out
        draft: The morphism $f$ has connected fibers.
        published Lemma 2.2: The morphism $g$ has connected fibers.
        published Lemma 2.3: The morphism $h$ has connected fibers.

      Lemma 1.3 → Lemma 2.2 or Lemma 2.3: UNCLEAR, no pair stands out
        draft: The morphism $g$ has connected fibers.
        published Lemma 2.2: The morphism $g$ has connected fibers.
        published Lemma 2.3: The morphism $h$ has connected fibers.
      `,
    changed: `
      thesis.tex:1:43: \cite[Lemma~1.2]{old}
        Lemma 1.2 → Lemma 2.2 or Lemma 2.3: UNCLEAR, no pair stands out
      thesis.tex:3:49: \cite[Lemma~1.3]{old}
        Lemma 1.3 → Lemma 2.2 or Lemma 2.3: UNCLEAR, no pair stands out
      `,
    exit_code: 1,
  })
}

test "a new lookalike doesn't take the citation of a lemma that kept its proof" with scenarios {
  expect_report(Case {
    draft: `
      ## Setup 1.1
      Let $f \colon X \to Y$ be the blowup and $g \colon Y \to Z$ the Albanese map.
      ## Lemma 1.2
      The morphism $f$ is flat.
      ## Proof
      Apply miracle flatness to the blowup.
      `,
    published: `
      ## Setup 2.1
      Let $f \colon X \to Y$ be the blowup and $g \colon Y \to Z$ the Albanese map.
      ## Lemma 2.2
      In characteristic zero, the morphism $f$ is flat.
      ## Proof
      Apply miracle flatness to the blowup.
      ## Lemma 2.3
      The morphism $g$ is flat.
      ## Proof
      The base is a Dedekind scheme.
      `,
    thesis: `It is flat by \cite[Lemma~1.2]{old}.`,
    numbering: `
      Draft      Published               Statement
      Setup 1.1  Setup 2.1               unchanged
      Lemma 1.2  Lemma 2.2 or Lemma 2.3  UNCLEAR, no pair stands out
      `,
    statements: `
      Lemma 1.2 → Lemma 2.2 or Lemma 2.3: UNCLEAR, no pair stands out
        draft: The morphism $f$ is flat.
        published Lemma 2.2: «In characteristic zero, the» morphism $f$ is flat.
        published Lemma 2.3: The morphism $g$ is flat.
      `,
    changed: `
      thesis.tex:1:32: \cite[Lemma~1.2]{old}
        Lemma 1.2 → Lemma 2.2 or Lemma 2.3: UNCLEAR, no pair stands out
      `,
    exit_code: 1,
  })
}

test "a lookalike casts no doubt if it has its own result's proof" with scenarios {
  expect_report(Case {
    draft: `
      ## Lemma 1.2
      The morphism $f$ is flat.
      ## Proof
      This is standard.
      ## Lemma 1.3
      The morphism $g$ is flat.
      ## Proof
      This is standard.
      `,
    published: `
      ## Lemma 2.2
      The morphism $f$ is flat.
      ## Proof
      Apply miracle flatness to the blowup.
      ## Lemma 2.3
      The morphism $g$ is flat.
      ## Proof
      This is standard.
      `,
    thesis: `
      The blowup is covered by \cite[Lemma~1.2]{old}.

      The Albanese map is covered by \cite[Lemma~1.3]{old}.
      `,
    numbering: `
      Draft      Published  Statement
      Lemma 1.2  Lemma 2.2  unchanged
      Lemma 1.3  Lemma 2.3  unchanged
      `,
    updated: `
      thesis.tex:1:43: \cite[Lemma~1.2]{old}
        now \cite[Lemma~2.2]{new}
        Lemma 1.2 → Lemma 2.2: unchanged
      thesis.tex:3:49: \cite[Lemma~1.3]{old}
        now \cite[Lemma~2.3]{new}
        Lemma 1.3 → Lemma 2.3: unchanged
      `,
  })
}
