// Runs of the command on statements that refer to equations and labels.
import server/scenarios
import ./cases { Case, expect_report }

test "a lemma that assumes a changed equation is held back" with scenarios {
  draft = `
    ## Setup 1.1
    Let $X$ be a surface with \[ c_1^2 > 0. \tag{1.4} \]
    ## Lemma 1.2
    Assume (1.4). Then the fibres are connected.
    `
  expect_report(Case {
    draft,
    published: draft.replace("> 0", "> 5"),
    thesis: `See \cite[Lemma~1.2]{old}.`,
    numbering: `
      Draft      Published  Statement
      Setup 1.1  Setup 1.1  ALTERED, ASSUMPTIONS CHANGED
      Lemma 1.2  Lemma 1.2  ALTERED through a result that it refers to, ASSUMPTIONS MAY HAVE CHANGED
      `,
    statements: `
      Setup 1.1 → Setup 1.1: ALTERED, ASSUMPTIONS CHANGED
        draft: Let $X$ be a surface with \[ c_1^2 > «0». \tag{1.4} \]
        published Setup 1.1: Let $X$ be a surface with \[ c_1^2 > «5». \tag{1.4} \]

      Lemma 1.2 → Lemma 1.2: ALTERED through a result that it refers to, ASSUMPTIONS MAY HAVE CHANGED
        draft: Assume (1.4). Then the fibres are connected.
        published Lemma 1.2: Assume (1.4). Then the fibres are connected.
        the draft refers to Setup 1.1 → Setup 1.1: ALTERED, ASSUMPTIONS CHANGED
      `,
    changed: `
      thesis.tex:1:22: \cite[Lemma~1.2]{old}
        Lemma 1.2 → Lemma 1.2: ALTERED through a result that it refers to, ASSUMPTIONS MAY HAVE CHANGED
      `,
    exit_code: 1,
  })
}

test "a label is followed in a formula, in a font, and with any letters or mark" with scenarios {
  expect_report(Case {
    draft: `
      ## Definition 1.1
      A variety has property $(P)$ if it is normal and proper.
      ## Definition 1.2
      A pair satisfies ($\star$) when its boundary is reduced.
      ## Definition 1.3
      We say that (ACC) holds if every ascending chain of thresholds stops.
      ## Definition 1.4
      A sheaf meets condition (†) if it is torsion free.
      ## Definition 1.5
      A family is of type (\textbf{Q}) when all its fibers are integral.
      ## Definition 1.6
      A lattice obeys $(\mathrm{H1})$ provided that it is even and unimodular.
      ## Theorem 2.1
      Every surface with property $(P)$ has a minimal model.
      ## Theorem 2.2
      Adjunction holds for each pair that satisfies ($\star$).
      ## Theorem 2.3
      Flips terminate wherever (ACC) holds.
      ## Theorem 2.4
      Sheaves that meet condition (†) form a bounded set.
      ## Theorem 2.5
      The Picard scheme of a family of type (\textbf{Q}) is separated.
      ## Theorem 2.6
      Each lattice that obeys $(\mathrm{H1})$ comes from a K3 surface.
      ## Theorem 2.7
      Let $P$ be a polytope. Then $\dim (P)$ bounds the degree of its Ehrhart polynomial.
      `,
    published: `
      ## Definition 3.1
      A variety has property $(P)$ if it is normal and proper, and of characteristic zero.
      ## Definition 3.2
      A pair satisfies ($\star$) when its boundary is reduced and connected.
      ## Definition 3.3
      We say that (ACC) holds if every ascending chain of thresholds stops in each dimension.
      ## Definition 3.4
      A sheaf meets condition (†) if it is torsion free and slope stable.
      ## Definition 3.5
      A family is of type (\textbf{Q}) when all its fibers are integral and Gorenstein.
      ## Definition 3.6
      A lattice obeys $(\mathrm{H1})$ provided that it is even and unimodular and indefinite.
      ## Theorem 4.1
      Every surface with property $(P)$ has a minimal model.
      ## Theorem 4.2
      Adjunction holds for each pair that satisfies ($\star$).
      ## Theorem 4.3
      Flips terminate wherever (ACC) holds.
      ## Theorem 4.4
      Sheaves that meet condition (†) form a bounded set.
      ## Theorem 4.5
      The Picard scheme of a family of type (\textbf{Q}) is separated.
      ## Theorem 4.6
      Each lattice that obeys $(\mathrm{H1})$ comes from a K3 surface.
      ## Theorem 4.7
      Let $P$ be a polytope. Then $\dim (P)$ bounds the degree of its Ehrhart polynomial.
      `,
    thesis: `
      See \cite[Theorem~2.1]{old}.

      See \cite[Theorem~2.2]{old}.

      See \cite[Theorem~2.3]{old}.

      See \cite[Theorem~2.4]{old}.

      See \cite[Theorem~2.5]{old}.

      See \cite[Theorem~2.6]{old}.

      See \cite[Theorem~2.7]{old}.
      `,
    numbering: `
      Draft           Published       Statement
      Definition 1.1  Definition 3.1  ALTERED, ASSUMPTIONS CHANGED
      Definition 1.2  Definition 3.2  ALTERED, ASSUMPTIONS CHANGED
      Definition 1.3  Definition 3.3  ALTERED, ASSUMPTIONS CHANGED
      Definition 1.4  Definition 3.4  ALTERED, ASSUMPTIONS CHANGED
      Definition 1.5  Definition 3.5  ALTERED, ASSUMPTIONS CHANGED
      Definition 1.6  Definition 3.6  ALTERED, ASSUMPTIONS CHANGED
      Theorem 2.1     Theorem 4.1     ALTERED through a result that it refers to, ASSUMPTIONS MAY HAVE CHANGED
      Theorem 2.2     Theorem 4.2     ALTERED through a result that it refers to, ASSUMPTIONS MAY HAVE CHANGED
      Theorem 2.3     Theorem 4.3     ALTERED through a result that it refers to, ASSUMPTIONS MAY HAVE CHANGED
      Theorem 2.4     Theorem 4.4     ALTERED through a result that it refers to, ASSUMPTIONS MAY HAVE CHANGED
      Theorem 2.5     Theorem 4.5     ALTERED through a result that it refers to, ASSUMPTIONS MAY HAVE CHANGED
      Theorem 2.6     Theorem 4.6     ALTERED through a result that it refers to, ASSUMPTIONS MAY HAVE CHANGED
      Theorem 2.7     Theorem 4.7     unchanged
      `,
    statements: `
      Definition 1.1 → Definition 3.1: ALTERED, ASSUMPTIONS CHANGED
        draft: A variety has property $(P)$ if it is normal and proper.
        published Definition 3.1: A variety has property $(P)$ if it is normal and proper«, and of characteristic zero».

      Definition 1.2 → Definition 3.2: ALTERED, ASSUMPTIONS CHANGED
        draft: A pair satisfies ($\star$) when its boundary is reduced.
        published Definition 3.2: A pair satisfies ($\star$) when its boundary is reduced «and connected».

      Definition 1.3 → Definition 3.3: ALTERED, ASSUMPTIONS CHANGED
        draft: We say that (ACC) holds if every ascending chain of thresholds stops.
        published Definition 3.3: We say that (ACC) holds if every ascending chain of thresholds stops «in each dimension».

      Definition 1.4 → Definition 3.4: ALTERED, ASSUMPTIONS CHANGED
        draft: A sheaf meets condition (†) if it is torsion free.
        published Definition 3.4: A sheaf meets condition (†) if it is torsion free «and slope stable».

      Definition 1.5 → Definition 3.5: ALTERED, ASSUMPTIONS CHANGED
        draft: A family is of type (\textbf{Q}) when all its fibers are integral.
        published Definition 3.5: A family is of type (\textbf{Q}) when all its fibers are integral «and Gorenstein».

      Definition 1.6 → Definition 3.6: ALTERED, ASSUMPTIONS CHANGED
        draft: A lattice obeys $(\mathrm{H1})$ provided that it is even and unimodular.
        published Definition 3.6: A lattice obeys $(\mathrm{H1})$ provided that it is even and unimodular «and indefinite».

      Theorem 2.1 → Theorem 4.1: ALTERED through a result that it refers to, ASSUMPTIONS MAY HAVE CHANGED
        draft: Every surface with property $(P)$ has a minimal model.
        published Theorem 4.1: Every surface with property $(P)$ has a minimal model.
        the draft refers to Definition 1.1 → Definition 3.1: ALTERED, ASSUMPTIONS CHANGED

      Theorem 2.2 → Theorem 4.2: ALTERED through a result that it refers to, ASSUMPTIONS MAY HAVE CHANGED
        draft: Adjunction holds for each pair that satisfies ($\star$).
        published Theorem 4.2: Adjunction holds for each pair that satisfies ($\star$).
        the draft refers to Definition 1.2 → Definition 3.2: ALTERED, ASSUMPTIONS CHANGED

      Theorem 2.3 → Theorem 4.3: ALTERED through a result that it refers to, ASSUMPTIONS MAY HAVE CHANGED
        draft: Flips terminate wherever (ACC) holds.
        published Theorem 4.3: Flips terminate wherever (ACC) holds.
        the draft refers to Definition 1.3 → Definition 3.3: ALTERED, ASSUMPTIONS CHANGED

      Theorem 2.4 → Theorem 4.4: ALTERED through a result that it refers to, ASSUMPTIONS MAY HAVE CHANGED
        draft: Sheaves that meet condition (†) form a bounded set.
        published Theorem 4.4: Sheaves that meet condition (†) form a bounded set.
        the draft refers to Definition 1.4 → Definition 3.4: ALTERED, ASSUMPTIONS CHANGED

      Theorem 2.5 → Theorem 4.5: ALTERED through a result that it refers to, ASSUMPTIONS MAY HAVE CHANGED
        draft: The Picard scheme of a family of type (\textbf{Q}) is separated.
        published Theorem 4.5: The Picard scheme of a family of type (\textbf{Q}) is separated.
        the draft refers to Definition 1.5 → Definition 3.5: ALTERED, ASSUMPTIONS CHANGED

      Theorem 2.6 → Theorem 4.6: ALTERED through a result that it refers to, ASSUMPTIONS MAY HAVE CHANGED
        draft: Each lattice that obeys $(\mathrm{H1})$ comes from a K3 surface.
        published Theorem 4.6: Each lattice that obeys $(\mathrm{H1})$ comes from a K3 surface.
        the draft refers to Definition 1.6 → Definition 3.6: ALTERED, ASSUMPTIONS CHANGED
      `,
    changed: `
      thesis.tex:1:24: \cite[Theorem~2.1]{old}
        Theorem 2.1 → Theorem 4.1: ALTERED through a result that it refers to, ASSUMPTIONS MAY HAVE CHANGED
      thesis.tex:3:24: \cite[Theorem~2.2]{old}
        Theorem 2.2 → Theorem 4.2: ALTERED through a result that it refers to, ASSUMPTIONS MAY HAVE CHANGED
      thesis.tex:5:24: \cite[Theorem~2.3]{old}
        Theorem 2.3 → Theorem 4.3: ALTERED through a result that it refers to, ASSUMPTIONS MAY HAVE CHANGED
      thesis.tex:7:24: \cite[Theorem~2.4]{old}
        Theorem 2.4 → Theorem 4.4: ALTERED through a result that it refers to, ASSUMPTIONS MAY HAVE CHANGED
      thesis.tex:9:24: \cite[Theorem~2.5]{old}
        Theorem 2.5 → Theorem 4.5: ALTERED through a result that it refers to, ASSUMPTIONS MAY HAVE CHANGED
      thesis.tex:11:24: \cite[Theorem~2.6]{old}
        Theorem 2.6 → Theorem 4.6: ALTERED through a result that it refers to, ASSUMPTIONS MAY HAVE CHANGED
      `,
    updated: `
      thesis.tex:13:24: \cite[Theorem~2.7]{old}
        now \cite[Theorem~4.7]{new}
        Theorem 2.7 → Theorem 4.7: unchanged
      `,
    exit_code: 1,
  })
}

test "a label's letter may be renamed, and the report says what the label means" with scenarios {
  expect_report(Case {
    draft: `
      ## Definition 1.1
      A variety has property $(P)$ if it is normal and proper.
      ## Theorem 1.2
      Every surface with property $(P)$ has a minimal model.
      ## Definition 1.3
      We say that (ACC) holds if every ascending chain of thresholds stops.
      ## Theorem 1.4
      Flips terminate wherever (ACC) holds.
      `,
    published: `
      ## Definition 2.1
      A variety has property $(Q)$ if it is normal and proper.
      ## Theorem 2.2
      Every surface with property $(Q)$ has a minimal model.
      ## Definition 2.3
      We say that (ACC) holds if every ascending chain of thresholds stops.
      ## Theorem 2.4
      Flips terminate wherever (ACC) holds.
      `,
    thesis: `
      See \cite[Theorem~1.2]{old}.

      See \cite[Theorem~1.4]{old}.
      `,
    numbering: `
      Draft           Published       Statement
      Definition 1.1  Definition 2.1  unchanged, with P as Q
      Theorem 1.2     Theorem 2.2     unchanged, with P as Q; (P) taken to mean Definition 1.1
      Definition 1.3  Definition 2.3  unchanged
      Theorem 1.4     Theorem 2.4     unchanged; (ACC) taken to mean Definition 1.3
      `,
    updated: `
      thesis.tex:1:24: \cite[Theorem~1.2]{old}
        now \cite[Theorem~2.2]{new}
        Theorem 1.2 → Theorem 2.2: unchanged, with P as Q; (P) taken to mean Definition 1.1
      thesis.tex:3:24: \cite[Theorem~1.4]{old}
        now \cite[Theorem~2.4]{new}
        Theorem 1.4 → Theorem 2.4: unchanged; (ACC) taken to mean Definition 1.3
      `,
  })
}

test "a command that refers to a label may have options and capitals" with scenarios {
  expect_report(Case {
    draft: `
      ## Lemma 1.1
      \label{b} Let $X$ be a Fano variety. Then $X$ is rationally connected.
      ## Theorem 1.2
      Under the hypotheses of \zcref[S]{b}, the adjoint system is free.
      ## Theorem 1.3
      In the situation of \LemRef{b}, the fundamental group is trivial.
      ## Theorem 1.4
      For varieties as in \hyperref[b]{that lemma}, the Albanese map is constant.
      `,
    published: `
      ## Lemma 2.1
      \label{b} Let $X$ be a Fano variety of characteristic zero. Then $X$ is rationally connected.
      ## Theorem 2.2
      Under the hypotheses of \zcref[S]{b}, the adjoint system is free.
      ## Theorem 2.3
      In the situation of \LemRef{b}, the fundamental group is trivial.
      ## Theorem 2.4
      For varieties as in \hyperref[b]{that lemma}, the Albanese map is constant.
      `,
    thesis: `
      See \cite[Theorem~1.2]{old}.

      See \cite[Theorem~1.3]{old}.

      See \cite[Theorem~1.4]{old}.
      `,
    numbering: `
      Draft        Published    Statement
      Lemma 1.1    Lemma 2.1    ALTERED, ASSUMPTIONS CHANGED
      Theorem 1.2  Theorem 2.2  ALTERED through a result that it refers to, ASSUMPTIONS MAY HAVE CHANGED
      Theorem 1.3  Theorem 2.3  ALTERED through a result that it refers to, ASSUMPTIONS MAY HAVE CHANGED
      Theorem 1.4  Theorem 2.4  ALTERED through a result that it refers to, ASSUMPTIONS MAY HAVE CHANGED
      `,
    statements: `
      Lemma 1.1 → Lemma 2.1: ALTERED, ASSUMPTIONS CHANGED
        draft: Let $X$ be a Fano variety. Then $X$ is rationally connected.
        published Lemma 2.1: Let $X$ be a Fano variety «of characteristic zero». Then $X$ is rationally connected.

      Theorem 1.2 → Theorem 2.2: ALTERED through a result that it refers to, ASSUMPTIONS MAY HAVE CHANGED
        draft: Under the hypotheses of \zcref[S]{b}, the adjoint system is free.
        published Theorem 2.2: Under the hypotheses of \zcref[S]{b}, the adjoint system is free.
        the draft refers to Lemma 1.1 → Lemma 2.1: ALTERED, ASSUMPTIONS CHANGED

      Theorem 1.3 → Theorem 2.3: ALTERED through a result that it refers to, ASSUMPTIONS MAY HAVE CHANGED
        draft: In the situation of \LemRef{b}, the fundamental group is trivial.
        published Theorem 2.3: In the situation of \LemRef{b}, the fundamental group is trivial.
        the draft refers to Lemma 1.1 → Lemma 2.1: ALTERED, ASSUMPTIONS CHANGED

      Theorem 1.4 → Theorem 2.4: ALTERED through a result that it refers to, ASSUMPTIONS MAY HAVE CHANGED
        draft: For varieties as in \hyperref[b]{that lemma}, the Albanese map is constant.
        published Theorem 2.4: For varieties as in \hyperref[b]{that lemma}, the Albanese map is constant.
        the draft refers to Lemma 1.1 → Lemma 2.1: ALTERED, ASSUMPTIONS CHANGED
      `,
    changed: `
      thesis.tex:1:24: \cite[Theorem~1.2]{old}
        Theorem 1.2 → Theorem 2.2: ALTERED through a result that it refers to, ASSUMPTIONS MAY HAVE CHANGED
      thesis.tex:3:24: \cite[Theorem~1.3]{old}
        Theorem 1.3 → Theorem 2.3: ALTERED through a result that it refers to, ASSUMPTIONS MAY HAVE CHANGED
      thesis.tex:5:24: \cite[Theorem~1.4]{old}
        Theorem 1.4 → Theorem 2.4: ALTERED through a result that it refers to, ASSUMPTIONS MAY HAVE CHANGED
      `,
    exit_code: 1,
  })
}

test "an implication's labels are followed, and a sum's aren't" with scenarios {
  expect_report(Case {
    draft: `
      An introduction, which isn't marked.
      ## Definition 1.1
      A surface is big if \[ c_1^2 > 0 \tag{1.7} \]
      ## Definition 1.2
      \label{nef} A divisor has property (A) when it is nef.
      ## Definition 1.3
      We call a pair of type (B) provided that its boundary is reduced.
      ## Theorem 1.4
      Assume (1.7). Then the canonical map is birational.
      ## Theorem 1.5
      On toric threefolds, $(A) \Rightarrow (B)$.
      ## Theorem 1.6
      The cycle $(A) + (B)$ is effective.
      ## Theorem 1.8
      Divisors as in \cref{nef} are semiample by (1.2) and (1.20).
      ## End
      Some remarks, with a stray $.
      ## Proof of Theorem 1.4
      Use Reider's method.
      `,
    published: `
      An introduction, which isn't marked.
      ## Definition 3.1
      A surface is big if \[ c_1^2 > 5 \tag{3.7} \]
      ## Definition 3.2
      \label{nef} A divisor has property (A) when it is nef.
      ## Definition 3.3
      We call a pair of type (B) provided that its boundary is reduced and connected.
      ## Theorem 3.4
      Assume (3.7). Then the canonical map is birational.
      ## Theorem 3.5
      On toric threefolds, $(A) \Rightarrow (B)$.
      ## Theorem 3.6
      The cycle $(A) + (B)$ is effective.
      ## Theorem 3.8
      Divisors as in \cref{nef} are semiample by (3.2) and (3.20).
      ## End
      Some remarks, with a stray $.
      ## Proof of Theorem 3.4
      Use Reider's method.
      `,
    numbering: `
      Draft           Published       Statement
      Definition 1.1  Definition 3.1  ALTERED, ASSUMPTIONS CHANGED
      Definition 1.2  Definition 3.2  unchanged
      Definition 1.3  Definition 3.3  ALTERED, ASSUMPTIONS CHANGED
      Theorem 1.4     Theorem 3.4     ALTERED through a result that it refers to, ASSUMPTIONS MAY HAVE CHANGED
      Theorem 1.5     Theorem 3.5     ALTERED through a result that it refers to, ASSUMPTIONS MAY HAVE CHANGED
      Theorem 1.6     Theorem 3.6     unchanged
      Theorem 1.8     Theorem 3.8     unchanged; (1.2) taken to mean Definition 1.2; not compared: (1.20)
      `,
    statements: `
      Definition 1.1 → Definition 3.1: ALTERED, ASSUMPTIONS CHANGED
        draft: A surface is big if \[ c_1^2 > «0» \tag{1.7} \]
        published Definition 3.1: A surface is big if \[ c_1^2 > «5» \tag{3.7} \]

      Definition 1.3 → Definition 3.3: ALTERED, ASSUMPTIONS CHANGED
        draft: We call a pair of type (B) provided that its boundary is reduced.
        published Definition 3.3: We call a pair of type (B) provided that its boundary is reduced «and connected».

      Theorem 1.4 → Theorem 3.4: ALTERED through a result that it refers to, ASSUMPTIONS MAY HAVE CHANGED
        draft: Assume (1.7). Then the canonical map is birational.
        published Theorem 3.4: Assume (3.7). Then the canonical map is birational.
        the draft refers to Definition 1.1 → Definition 3.1: ALTERED, ASSUMPTIONS CHANGED

      Theorem 1.5 → Theorem 3.5: ALTERED through a result that it refers to, ASSUMPTIONS MAY HAVE CHANGED
        draft: On toric threefolds, $(A) \Rightarrow (B)$.
        published Theorem 3.5: On toric threefolds, $(A) \Rightarrow (B)$.
        the draft refers to Definition 1.2 → Definition 3.2: unchanged
        the draft refers to Definition 1.3 → Definition 3.3: ALTERED, ASSUMPTIONS CHANGED
      `,
  })
}
