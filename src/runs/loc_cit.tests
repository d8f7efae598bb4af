// Runs of the command on a thesis that says "loc. cit.".
import server/scenarios
import ./cases { Case, expect_report }

test "an unchanged convention and another work's loc. cit. need no attention" with scenarios {
  expect_report(Case {
    draft: `
      ## Convention 1.1
      Throughout, we work over an algebraically closed field $k$.
      ## Lemma 1.2
      Every nef divisor on a toric variety is semiample.
      `,
    published: `
      ## Notation 1.1
      We write $\rho$ for the Picard number.
      ## Lemma 1.2
      Every nef divisor on a toric variety is semiample.
      ## Convention 1.3
      Throughout, we work over an algebraically closed field $F$.
      `,
    thesis: `
      See \cite[Lemma~1.2]{old}.

      The argument of op.\ cit.\ is short.

      Compare \cite{other} and Lemma~1.2 of loc.~cit.
      `,
    numbering: `
      Draft           Published       Statement
      Convention 1.1  Convention 1.3  unchanged, with k as F
      Lemma 1.2       Lemma 1.2       unchanged
      -               Notation 1.1    new
      `,
    updated: `
      thesis.tex:1:22: \cite[Lemma~1.2]{old}
        now \cite[Lemma~1.2]{new}
        Lemma 1.2 → Lemma 1.2: unchanged
      `,
    whole_paper: `thesis.tex:3:17: op.\ cit.`,
  })
}

// The lemmas are published in reverse order, and one is altered.
const reversed = Case {
  draft: `
    ## Lemma 1.1
    Every nef divisor on a toric variety is semiample.
    ## Lemma 1.2
    A smooth Fano variety is simply connected.
    ## Lemma 1.3
    Let $D$ be nef and big. Then $H^1(X, K_X + D) = 0$.
    `,
  published: `
    ## Lemma 1.2
    Let $D$ be ample. Then $H^1(X, K_X + D) = 0$.
    ## Lemma 1.3
    A smooth Fano variety is simply connected.
    ## Lemma 2.1
    Every nef divisor on a toric variety is semiample.
    `,
  numbering: `
    Draft      Published  Statement
    Lemma 1.1  Lemma 2.1  unchanged
    Lemma 1.2  Lemma 1.3  unchanged
    Lemma 1.3  Lemma 1.2  ALTERED, ASSUMPTIONS CHANGED
    `,
  statements: `
    Lemma 1.3 → Lemma 1.2: ALTERED, ASSUMPTIONS CHANGED
      draft: Let $D$ be «nef and big». Then $H^1(X, K_X + D) = 0$.
      published Lemma 1.2: Let $D$ be «ample». Then $H^1(X, K_X + D) = 0$.
    `,
}

test "a lemma of loc. cit. is listed to update by hand" with scenarios {
  expect_report(Case {
    ..reversed,
    thesis: `
      It is semiample by \cite[Lemma~1.1]{old}, and simply connected by Lemma~1.2 of loc.~cit.
      `,
    by_hand: `
      thesis.tex:1:80: loc.~cit.
        left as it is, since it points back to an earlier citation
        Lemma 1.2 → Lemma 1.3: unchanged
      `,
    updated: `
      thesis.tex:1:37: \cite[Lemma~1.1]{old}
        now \cite[Lemma~2.1]{new}
        Lemma 1.1 → Lemma 2.1: unchanged
      `,
    exit_code: 1,
  })
}

test "a loc. cit. is found at any distance, and over a line break" with scenarios {
  expect_report(Case {
    ..reversed,
    thesis: `
      Ibid. is a word that I avoid.

      It is semiample by \cite[Lemma~1.1]{old}.

      The group vanishes by Lemma~1.3 of \emph{loc.
      cit.}

      It has no covers (Ibid., Lemma~1.2).
      `,
    changed: `
      thesis.tex:5:42: loc. cit.
        left as it is, since it points back to an earlier citation
        Lemma 1.3 → Lemma 1.2: ALTERED, ASSUMPTIONS CHANGED
      `,
    by_hand: `
      thesis.tex:8:19: Ibid.
        left as it is, since it points back to an earlier citation
        Lemma 1.2 → Lemma 1.3: unchanged
      `,
    updated: `
      thesis.tex:3:37: \cite[Lemma~1.1]{old}
        now \cite[Lemma~2.1]{new}
        Lemma 1.1 → Lemma 2.1: unchanged
      `,
    exit_code: 1,
  })
}
