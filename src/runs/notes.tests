// Runs of the command on citations that can't be updated as they're written.
import server/scenarios
import ./cases { Case, expect_report, three_lemmas }

test "a Theorem E or G isn't left behind in an updated citation" with scenarios {
  expect_report(Case {
    draft: `
      ## Theorem A
      Every smooth cubic surface contains 27 lines.
      ## Theorem B
      The moduli space of stable curves is irreducible.
      ## Theorem E
      Let $X$ be a Fano variety. Then $X$ is rationally connected.
      ## Theorem G
      Any sequence of flips of terminal threefolds stops.
      `,
    published: `
      ## Theorem 1.1
      Every smooth cubic surface contains 27 lines.
      ## Theorem 1.2
      The moduli space of stable curves is irreducible.
      ## Theorem 1.3
      Let $X$ be a Fano variety of characteristic zero. Then $X$ is rationally connected.
      ## Theorem 1.4
      Any sequence of flips of terminal threefolds stops.
      `,
    thesis: `
      See \cite[Theorems~A--B and~E]{old}.

      See \cite[Theorem~A and~E]{old}.

      See \cite[Theorem~A, G]{old}.

      See \cite[E.g., Theorem~A]{old}.

      See \cite[see, e.\,g., Theorem~B]{old}.
      `,
    numbering: `
      Draft      Published    Statement
      Theorem A  Theorem 1.1  unchanged
      Theorem B  Theorem 1.2  unchanged
      Theorem E  Theorem 1.3  ALTERED, ASSUMPTIONS CHANGED
      Theorem G  Theorem 1.4  unchanged
      `,
    statements: `
      Theorem E → Theorem 1.3: ALTERED, ASSUMPTIONS CHANGED
        draft: Let $X$ be a Fano variety. Then $X$ is rationally connected.
        published Theorem 1.3: Let $X$ be a Fano variety «of characteristic zero». Then $X$ is rationally connected.
      `,
    by_hand: `
      thesis.tex:1:32: \cite[Theorems~A--B and~E]{old}
        left as it is, since it cites a range, and the results inside it may have moved
        Theorem A → Theorem 1.1: unchanged
        Theorem B → Theorem 1.2: unchanged
        if it means Theorem E → Theorem 1.3: ALTERED, ASSUMPTIONS CHANGED
      thesis.tex:3:28: \cite[Theorem~A and~E]{old}
        left as it is, since its note holds more than the names of results
        Theorem A → Theorem 1.1: unchanged
        if it means Theorem E → Theorem 1.3: ALTERED, ASSUMPTIONS CHANGED
      thesis.tex:5:25: \cite[Theorem~A, G]{old}
        left as it is, since its note holds more than the names of results
        Theorem A → Theorem 1.1: unchanged
        if it means Theorem G → Theorem 1.4: unchanged
      `,
    updated: `
      thesis.tex:7:28: \cite[E.g., Theorem~A]{old}
        now \cite[E.g., Theorem~1.1]{new}
        Theorem A → Theorem 1.1: unchanged
      thesis.tex:9:35: \cite[see, e.\,g., Theorem~B]{old}
        now \cite[see, e.\,g., Theorem~1.2]{new}
        Theorem B → Theorem 1.2: unchanged
      `,
    exit_code: 1,
  })
}

test "a citation that's left has a line for the result that changed" with scenarios {
  expect_report(Case {
    draft: three_lemmas,
    published: `
      ## Lemma 3.4
      Every smooth cubic surface contains 27 lines.
      ## Lemma 3.5
      Let $X$ be a Fano variety of characteristic zero. Then $X$ is rationally connected.
      ## Lemma 3.6
      The moduli space of stable curves is irreducible.
      `,
    thesis: `
      See \cite[\lemmas~1.1--1.3]{old}.

      See \cite[Lemmas 1.1\textendash 1.3]{old}.

      See \cite[Lemmas 1.1--3]{old}.

      See \cite[Lemma 1.2ff.]{old}.

      See \cite[1.1--1.3]{old}.

      See \cite{old}, 1.1 and 1.2.

      See 1.2 and 1.3 of \cite{old}.
      `,
    numbering: `
      Draft      Published  Statement
      Lemma 1.1  Lemma 3.4  unchanged
      Lemma 1.2  Lemma 3.5  ALTERED, ASSUMPTIONS CHANGED
      Lemma 1.3  Lemma 3.6  unchanged
      `,
    statements: `
      Lemma 1.2 → Lemma 3.5: ALTERED, ASSUMPTIONS CHANGED
        draft: Let $X$ be a Fano variety. Then $X$ is rationally connected.
        published Lemma 3.5: Let $X$ be a Fano variety «of characteristic zero». Then $X$ is rationally connected.
      `,
    changed: `
      thesis.tex:1:29: \cite[\lemmas~1.1--1.3]{old}
        left as it is, since it cites a range, and the results inside it may have moved
        Lemma 1.1 → Lemma 3.4: unchanged
        Lemma 1.3 → Lemma 3.6: unchanged
        Lemma 1.2 → Lemma 3.5: ALTERED, ASSUMPTIONS CHANGED
      thesis.tex:3:38: \cite[Lemmas 1.1\textendash 1.3]{old}
        left as it is, since its note holds more than the names of results
        Lemma 1.1 → Lemma 3.4: unchanged
        Lemma 1.2 → Lemma 3.5: ALTERED, ASSUMPTIONS CHANGED
        Lemma 1.3 → Lemma 3.6: unchanged
      thesis.tex:5:26: \cite[Lemmas 1.1--3]{old}
        left as it is, since its note holds more than the names of results
        Lemma 1.1 → Lemma 3.4: unchanged
        Lemma 1.2 → Lemma 3.5: ALTERED, ASSUMPTIONS CHANGED
        Lemma 1.3 → Lemma 3.6: unchanged
      thesis.tex:7:25: \cite[Lemma 1.2ff.]{old}
        left as it is, since its note holds more than the names of results
        Lemma 1.2 → Lemma 3.5: ALTERED, ASSUMPTIONS CHANGED
      `,
    by_hand: `
      thesis.tex:9:21: \cite[1.1--1.3]{old}
        left as it is, since its note holds more than the names of results
        if it means Lemma 1.1 → Lemma 3.4: unchanged
        if it means Lemma 1.2 → Lemma 3.5: ALTERED, ASSUMPTIONS CHANGED
        if it means Lemma 1.3 → Lemma 3.6: unchanged
      thesis.tex:11:11: \cite{old}
        left as it is, since a result is named beside it, outside its brackets
        if it means Lemma 1.1 → Lemma 3.4: unchanged
        if it means Lemma 1.2 → Lemma 3.5: ALTERED, ASSUMPTIONS CHANGED
      thesis.tex:13:26: \cite{old}
        left as it is, since a result is named beside it, outside its brackets
        if it means Lemma 1.2 → Lemma 3.5: ALTERED, ASSUMPTIONS CHANGED
        if it means Lemma 1.3 → Lemma 3.6: unchanged
      `,
    exit_code: 1,
  })
}

test "a citation is found in any command, and is only updated in one that can be read"
    with scenarios {
  expect_report(Case {
    draft: three_lemmas + "\n" + `
      ## Lemma A.1
      Any sequence of flips of terminal threefolds stops.
      `,
    published: `
      ## Lemma 2.1
      Every smooth cubic surface contains 27 lines.
      ## Lemma 2.2
      Let $X$ be a Fano variety of characteristic zero. Then $X$ is rationally connected.
      ## Lemma 2.3
      The moduli space of stable curves is irreducible.
      ## Lemma 2.4
      Any sequence of flips of terminal threefolds stops.
      `,
    thesis: `
      \myref{Lemma 1.1}{old}

      \cites[Lemma 1.1]{other}[Lemma 1.3]{old}

      \nocite{other} See Lemma 1.2 of ibid.

      \cite[Theorem 1.1]{old}

      \cite[Lemmas 1.1 up to 1.3]{old}

      By 1.2(a) of \cite{old}

      \cite{old}, A.1

      % \cite[\lem~1.3]{old}
      `,
    numbering: `
      Draft      Published  Statement
      Lemma 1.1  Lemma 2.1  unchanged
      Lemma 1.2  Lemma 2.2  ALTERED, ASSUMPTIONS CHANGED
      Lemma 1.3  Lemma 2.3  unchanged
      Lemma A.1  Lemma 2.4  unchanged
      `,
    statements: `
      Lemma 1.2 → Lemma 2.2: ALTERED, ASSUMPTIONS CHANGED
        draft: Let $X$ be a Fano variety. Then $X$ is rationally connected.
        published Lemma 2.2: Let $X$ be a Fano variety «of characteristic zero». Then $X$ is rationally connected.
      `,
    changed: `
      thesis.tex:5:33: ibid.
        left as it is, since it points back to an earlier citation
        Lemma 1.2 → Lemma 2.2: ALTERED, ASSUMPTIONS CHANGED
      thesis.tex:9:29: \cite[Lemmas 1.1 up to 1.3]{old}
        left as it is, since its note holds more than the names of results
        Lemma 1.1 → Lemma 2.1: unchanged
        Lemma 1.2 → Lemma 2.2: ALTERED, ASSUMPTIONS CHANGED
        Lemma 1.3 → Lemma 2.3: unchanged
      `,
    by_hand: `
      thesis.tex:1:19: old
        left as it is, since the key isn't in a \cite command that can be read
        Lemma 1.1 → Lemma 2.1: unchanged
      thesis.tex:3:37: old
        left as it is, since the key isn't in a \cite command that can be read
        Lemma 1.3 → Lemma 2.3: unchanged
      thesis.tex:7:20: \cite[Theorem 1.1]{old}
        Theorem 1.1: NOT MARKED in the draft
        if it means Lemma 1.1 → Lemma 2.1: unchanged
      thesis.tex:11:20: \cite{old}
        left as it is, since a result is named beside it, outside its brackets
        if it means Lemma 1.2 → Lemma 2.2: ALTERED, ASSUMPTIONS CHANGED
      thesis.tex:13:7: \cite{old}
        left as it is, since a result is named beside it, outside its brackets
        if it means Lemma A.1 → Lemma 2.4: unchanged
      `,
    updated: `
      thesis.tex:15:19: \cite[\lem~1.3]{old}
        now \cite[\lem~2.3]{new}
        Lemma 1.3 → Lemma 2.3: unchanged
      `,
    exit_code: 1,
  })
}
