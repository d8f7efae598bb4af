// Runs of the command on a thesis that cites ranges.
import server/scenarios { CommandResult, read_file }
import ./cases { Case, expect_report, three_lemmas }

const renumbered = Case {
  draft: `
    ## Lemma 1.1
    Every smooth conic with a rational point is a projective line.
    ## Lemma 1.2
    The blowup of a noetherian scheme along a closed subscheme is proper.
    ## Lemma 1.3
    Every algebraic torus embeds into a general linear group.
    ## Theorem 2.1
    Any sequence of flips of terminal threefolds stops after finitely many steps.
    ## Theorem 2.2
    Every elliptic pencil admits a relatively minimal regular model.
    `,
  published: `
    ## Lemma 3.4
    Every smooth conic with a rational point is a projective line.
    ## Lemma 3.5
    The blowup of a noetherian scheme along a closed subscheme is proper.
    ## Lemma 3.6
    Every algebraic torus embeds into a general linear group.
    ## Proposition 4.1
    Any sequence of flips of terminal threefolds stops after finitely many steps.
    ## Proposition 4.2
    Every elliptic pencil admits a relatively minimal regular model.
    `,
  numbering: `
    Draft        Published        Statement
    Lemma 1.1    Lemma 3.4        unchanged
    Lemma 1.2    Lemma 3.5        unchanged
    Lemma 1.3    Lemma 3.6        unchanged
    Theorem 2.1  Proposition 4.1  unchanged
    Theorem 2.2  Proposition 4.2  unchanged
    `,
}

test "each end of a range gets its new number, in the report and in the copy" with scenarios {
  case = Case {
    ..renumbered,
    thesis: `We use \cite[Lemmas~1.1--1.3]{old} throughout.`,
    updated: `
      thesis.tex:1:31: \cite[Lemmas~1.1--1.3]{old}
        now \cite[Lemmas~3.4--3.6]{new}
        Lemma 1.1 → Lemma 3.4: unchanged
        Lemma 1.3 → Lemma 3.6: unchanged
        Lemma 1.2 → Lemma 3.5: unchanged
      `,
  }

  case.with_files(() => {
    expect case.run("--new-key new --out updated")
      == CommandResult { stdout: case.report(out: "updated") }
    expect read_file("updated/thesis.tex") == "We use \\cite[Lemmas~3.4--3.6]\{new} throughout.\n"
  })
}

test "a range keeps its dash and its spacing" with scenarios {
  case = Case {
    ..renumbered,
    thesis: `
      See \cite[Lemmas 1.1-1.2]{old}.
      See \cite[Lemmas 1.2–1.3]{old}.
      See \cite[Lemmas 1.1 -- 1.2]{old}.
      See \cite[Lemmas 1.1 to 1.3]{old}.
      `,
    updated: `
      thesis.tex:1:27: \cite[Lemmas 1.1-1.2]{old}
        now \cite[Lemmas 3.4-3.5]{old}
        Lemma 1.1 → Lemma 3.4: unchanged
        Lemma 1.2 → Lemma 3.5: unchanged
      thesis.tex:2:27: \cite[Lemmas 1.2–1.3]{old}
        now \cite[Lemmas 3.5–3.6]{old}
        Lemma 1.2 → Lemma 3.5: unchanged
        Lemma 1.3 → Lemma 3.6: unchanged
      thesis.tex:3:30: \cite[Lemmas 1.1 -- 1.2]{old}
        now \cite[Lemmas 3.4 -- 3.5]{old}
        Lemma 1.1 → Lemma 3.4: unchanged
        Lemma 1.2 → Lemma 3.5: unchanged
      thesis.tex:4:30: \cite[Lemmas 1.1 to 1.3]{old}
        now \cite[Lemmas 3.4 to 3.6]{old}
        Lemma 1.1 → Lemma 3.4: unchanged
        Lemma 1.3 → Lemma 3.6: unchanged
        Lemma 1.2 → Lemma 3.5: unchanged
      `,
  }

  case.with_files(() => {
    expect case.run("") == CommandResult { stdout: case.report() }
  })
}

test "a range may have parts, and other results beside it" with scenarios {
  expect_report(Case {
    ..renumbered,
    thesis: `This is known \citep[see][Lemmas~1.1(a)--1.2(b) and Theorem~2.1]{old}.`,
    updated: `
      thesis.tex:1:66: \citep[see][Lemmas~1.1(a)--1.2(b) and Theorem~2.1]{old}
        now \citep[see][Lemmas~3.4(a)--3.5(b) and Proposition~4.1]{new}
        Lemma 1.1 → Lemma 3.4: unchanged
        Lemma 1.2 → Lemma 3.5: unchanged
        Theorem 2.1 → Proposition 4.1: unchanged
      `,
  })
}

test "a page, a new kind, an unmarked end or a second work keeps a range as it is" with scenarios {
  expect_report(Case {
    ..renumbered,
    thesis: `
      See \cite[Lemmas~1.1--1.2, p.~7]{old}.
      See \cite[Theorems~2.1--2.2]{old}.
      See \cite[Lemmas~1.1--1.9]{old}.
      See \cite[Lemmas~1.1--1.2]{old,other}.
      See \cite[Lemmas~1.1--1.2]{old}.
      `,
    by_hand: `
      thesis.tex:1:34: \cite[Lemmas~1.1--1.2, p.~7]{old}
        left as it is, since it cites a range, and the results inside it may have moved
        Lemma 1.1 → Lemma 3.4: unchanged
        Lemma 1.2 → Lemma 3.5: unchanged
      thesis.tex:2:30: \cite[Theorems~2.1--2.2]{old}
        left as it is, since it cites a range, and the results inside it may have moved
        Theorem 2.1 → Proposition 4.1: unchanged
        Theorem 2.2 → Proposition 4.2: unchanged
      thesis.tex:3:28: \cite[Lemmas~1.1--1.9]{old}
        left as it is, since it cites a range, and the results inside it may have moved
        Lemma 1.1 → Lemma 3.4: unchanged
        Lemma 1.9: NOT MARKED in the draft
      thesis.tex:4:28: \cite[Lemmas~1.1--1.2]{old,other}
        left as it is, since it cites several works, so the numbers may be another's
        Lemma 1.1 → Lemma 3.4: unchanged
        Lemma 1.2 → Lemma 3.5: unchanged
      `,
    updated: `
      thesis.tex:5:28: \cite[Lemmas~1.1--1.2]{old}
        now \cite[Lemmas~3.4--3.5]{new}
        Lemma 1.1 → Lemma 3.4: unchanged
        Lemma 1.2 → Lemma 3.5: unchanged
      `,
    exit_code: 1,
  })
}

const altered_end = Case {
  ..renumbered,
  published: renumbered.published.replace("algebraic torus", "split algebraic torus"),
  numbering: `
    Draft        Published        Statement
    Lemma 1.1    Lemma 3.4        unchanged
    Lemma 1.2    Lemma 3.5        unchanged
    Lemma 1.3    Lemma 3.6        ALTERED, ASSUMPTIONS CHANGED
    Theorem 2.1  Proposition 4.1  unchanged
    Theorem 2.2  Proposition 4.2  unchanged
    `,
  statements: `
    Lemma 1.3 → Lemma 3.6: ALTERED, ASSUMPTIONS CHANGED
      draft: Every algebraic torus embeds into a general linear group.
      published Lemma 3.6: Every «split» algebraic torus embeds into a general linear group.
    `,
}

test "a range with a changed end is left as it is" with scenarios {
  expect_report(Case {
    ..altered_end,
    thesis: `
      See \cite[Lemmas~1.1--1.2]{old}.
      See \cite[Lemmas~1.2--1.3]{old}.
      `,
    changed: `
      thesis.tex:2:28: \cite[Lemmas~1.2--1.3]{old}
        left as it is, since it cites a range, and the results inside it may have moved
        Lemma 1.2 → Lemma 3.5: unchanged
        Lemma 1.3 → Lemma 3.6: ALTERED, ASSUMPTIONS CHANGED
      `,
    updated: `
      thesis.tex:1:28: \cite[Lemmas~1.1--1.2]{old}
        now \cite[Lemmas~3.4--3.5]{new}
        Lemma 1.1 → Lemma 3.4: unchanged
        Lemma 1.2 → Lemma 3.5: unchanged
      `,
    exit_code: 1,
  })
}

test "an acceptance covers the end of a range" with scenarios {
  expect_report(Case {
    ..altered_end,
    thesis: `
      See \cite[Lemmas~1.1--1.2]{old}.
      See \cite[Lemmas~1.2--1.3]{old}.
      `,
    accepted: `
      Lemma 1.3 → Lemma 3.6: ALTERED, ASSUMPTIONS CHANGED
        draft: Every algebraic torus embeds into a general linear group.
        published Lemma 3.6: Every «split» algebraic torus embeds into a general linear group.
      `,
    acceptances: `accepted.txt:1: Lemma 1.3 → Lemma 3.6: accepted`,
    updated: `
      thesis.tex:1:28: \cite[Lemmas~1.1--1.2]{old}
        now \cite[Lemmas~3.4--3.5]{new}
        Lemma 1.1 → Lemma 3.4: unchanged
        Lemma 1.2 → Lemma 3.5: unchanged
      thesis.tex:2:28: \cite[Lemmas~1.2--1.3]{old}
        now \cite[Lemmas~3.5--3.6]{new}
        Lemma 1.2 → Lemma 3.5: unchanged
        Lemma 1.3 → Lemma 3.6: ALTERED, ASSUMPTIONS CHANGED
      `,
  })
}

test "a range is left if it ends a list, gains a result or runs backward" with scenarios {
  expect_report(Case {
    draft: three_lemmas + "\n" + `
      ## Lemma 1.4
      Any sequence of flips of terminal threefolds stops.
      ## Lemma 1.5
      Every elliptic pencil admits a relatively minimal regular model.
      ## Lemma 1.6
      Every algebraic torus embeds into a general linear group.
      `,
    published: `
      ## Lemma 2.1
      Every smooth cubic surface contains 27 lines.
      ## Lemma 2.2
      Let $X$ be a Fano variety of characteristic zero. Then $X$ is rationally connected.
      ## Lemma 2.3
      The moduli space of stable curves is irreducible.
      ## Lemma 2.4
      The blowup of a noetherian scheme is proper.
      ## Lemma 2.5
      Any sequence of flips of terminal threefolds stops.
      ## Lemma 2.6
      Every algebraic torus embeds into a general linear group.
      ## Lemma 2.7
      Every elliptic pencil admits a relatively minimal regular model.
      `,
    thesis: `
      See \cite[Lemmas~1.1--1.3]{old}.
      See \cite[Lemmas~1.3--1.4]{old}.
      See \cite[Lemmas~1.5--1.6]{old}.
      See \cite[Lemmas 1.6, 1.1--1.3]{old}.
      See \cite[Lemma~1.6 and Lemmas~1.1--1.3]{old}.
      See \cite[Lemma~1.2(d) and (e)]{old}.
      See \cite[Lemma~1.1(d) and (e)]{old}.
      `,
    accepted: `
      Lemma 1.2 → Lemma 2.2
        draft: Let $X$ be a Fano variety. Then $X$ is rationally connected.
        published Lemma 2.2: Let $X$ be a Fano variety of characteristic zero. Then $X$ is rationally connected.
      `,
    numbering: `
      Draft      Published  Statement
      Lemma 1.1  Lemma 2.1  unchanged
      Lemma 1.2  Lemma 2.2  ALTERED, ASSUMPTIONS CHANGED
      Lemma 1.3  Lemma 2.3  unchanged
      Lemma 1.4  Lemma 2.5  unchanged
      Lemma 1.5  Lemma 2.7  unchanged
      Lemma 1.6  Lemma 2.6  unchanged
      -          Lemma 2.4  new
      `,
    statements: `
      Lemma 1.2 → Lemma 2.2: ALTERED, ASSUMPTIONS CHANGED
        draft: Let $X$ be a Fano variety. Then $X$ is rationally connected.
        published Lemma 2.2: Let $X$ be a Fano variety «of characteristic zero». Then $X$ is rationally connected.
      `,
    acceptances: `accepted.txt:1: Lemma 1.2 → Lemma 2.2: accepted`,
    changed: `
      thesis.tex:4:33: \cite[Lemmas 1.6, 1.1--1.3]{old}
        left as it is, since it cites a range, and the results inside it may have moved
        Lemma 1.6 → Lemma 2.6: unchanged
        Lemma 1.1 → Lemma 2.1: unchanged
        Lemma 1.3 → Lemma 2.3: unchanged
        Lemma 1.2 → Lemma 2.2: ALTERED, ASSUMPTIONS CHANGED
      thesis.tex:6:33: \cite[Lemma~1.2(d) and (e)]{old}
        Lemma 1.2 → Lemma 2.2: ALTERED, ASSUMPTIONS CHANGED
      `,
    by_hand: `
      thesis.tex:2:28: \cite[Lemmas~1.3--1.4]{old}
        left as it is, since it cites a range, and the results inside it may have moved
        Lemma 1.3 → Lemma 2.3: unchanged
        Lemma 1.4 → Lemma 2.5: unchanged
      thesis.tex:3:28: \cite[Lemmas~1.5--1.6]{old}
        left as it is, since it cites a range, and the results inside it may have moved
        Lemma 1.5 → Lemma 2.7: unchanged
        Lemma 1.6 → Lemma 2.6: unchanged
      `,
    updated: `
      thesis.tex:1:28: \cite[Lemmas~1.1--1.3]{old}
        now \cite[Lemmas~2.1--2.3]{new}
        Lemma 1.1 → Lemma 2.1: unchanged
        Lemma 1.3 → Lemma 2.3: unchanged
        Lemma 1.2 → Lemma 2.2: ALTERED, ASSUMPTIONS CHANGED
      thesis.tex:5:42: \cite[Lemma~1.6 and Lemmas~1.1--1.3]{old}
        now \cite[Lemma~2.6 and Lemmas~2.1--2.3]{new}
        Lemma 1.6 → Lemma 2.6: unchanged
        Lemma 1.1 → Lemma 2.1: unchanged
        Lemma 1.3 → Lemma 2.3: unchanged
        Lemma 1.2 → Lemma 2.2: ALTERED, ASSUMPTIONS CHANGED
      thesis.tex:7:33: \cite[Lemma~1.1(d) and (e)]{old}
        now \cite[Lemma~2.1(d) and (e)]{new}
        Lemma 1.1 → Lemma 2.1: unchanged
      `,
    exit_code: 1,
  })
}
