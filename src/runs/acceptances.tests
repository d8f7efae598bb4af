// Runs of the command with a file of acceptances.
import server/scenarios { CommandResult, read_file }
import ./cases { Case, expect_report }

test "each acceptance gets the first state that applies" with scenarios {
  expect_report(Case {
    draft: `
      ## Lemma 1.1
      A smooth Fano variety is simply connected.
      ## Lemma 1.2
      Let $D$ be nef and big. Then $H^1(X, K_X + D) = 0$.
      ## Corollary 1.3
      For a divisor as in Lemma 1.2, the adjoint system is nonempty.
      ## Theorem 1.4
      On a minimal threefold, the pluricanonical fibres are connected.
      `,
    published: `
      ## Lemma 2.1
      A smooth Fano variety is simply connected.
      ## Lemma 2.2
      Let $D$ be ample. Then $H^1(X, K_X + D) = 0$.
      ## Corollary 2.3
      For a divisor as in Lemma 2.2, the adjoint system is nonempty.
      ## Theorem 2.4
      On a minimal threefold, the pluricanonical fibres are irreducible.
      `,
    accepted: `
      Lemma 1.1 → Lemma 2.1: ALTERED, check its assumptions
        draft: A smooth Fano variety is simply connected.
        published Lemma 2.1: A smooth Fano variety is «simpy» connected.

      Lemma 1.2 → Lemma 2.2: ALTERED, ASSUMPTIONS CHANGED
        draft: Let $D$ be «nef and big». Then $H^1(X, K_X + D) = 0$.
        published Lemma 2.2: Let $D$ be «big and nef». Then $H^1(X, K_X + D) = 0$.

      Corollary 1.3 → Corollary 2.3: ALTERED through a result that it refers to, ASSUMPTIONS MAY HAVE CHANGED
        draft: For a divisor as in Lemma 1.2, the adjoint system is nonempty.
        published Corollary 2.3: For a divisor as in Lemma 2.2, the adjoint system is nonempty.
        the draft refers to Lemma 1.2 → Lemma 2.2: ALTERED, ASSUMPTIONS CHANGED

      Theorem 1.4 → Theorem 2.4
        draft: On a minimal threefold, the pluricanonical fibres are connected.
        published Theorem 2.4: On a minimal threefold, the pluricanonical fibres are irreducible.

      Theorem 1.4(a) → Lemma 2.1: ALTERED, check its assumptions
        draft: On a minimal threefold, the pluricanonical fibres are «connected».
        published Theorem 2.4: On a minimal threefold, the pluricanonical fibres are «irreducible».

      Lemma 1.5: REMOVED, or rewritten past recognition
        draft: Every pencil has finitely many reducible members.
      `,
    numbering: `
      Draft          Published      Statement
      Lemma 1.1      Lemma 2.1      unchanged
      Lemma 1.2      Lemma 2.2      ALTERED, ASSUMPTIONS CHANGED
      Corollary 1.3  Corollary 2.3  ALTERED through a result that it refers to, ASSUMPTIONS MAY HAVE CHANGED
      Theorem 1.4    Theorem 2.4    ALTERED, check its assumptions
      `,
    statements: `
      Lemma 1.2 → Lemma 2.2: ALTERED, ASSUMPTIONS CHANGED
        draft: Let $D$ be «nef and big». Then $H^1(X, K_X + D) = 0$.
        published Lemma 2.2: Let $D$ be «ample». Then $H^1(X, K_X + D) = 0$.

      Corollary 1.3 → Corollary 2.3: ALTERED through a result that it refers to, ASSUMPTIONS MAY HAVE CHANGED
        draft: For a divisor as in Lemma 1.2, the adjoint system is nonempty.
        published Corollary 2.3: For a divisor as in Lemma 2.2, the adjoint system is nonempty.
        the draft refers to Lemma 1.2 → Lemma 2.2: ALTERED, ASSUMPTIONS CHANGED

      Theorem 1.4 → Theorem 2.4: ALTERED, check its assumptions
        draft: On a minimal threefold, the pluricanonical fibres are «connected».
        published Theorem 2.4: On a minimal threefold, the pluricanonical fibres are «irreducible».
      `,
    acceptances: `
      accepted.txt:1: Lemma 1.1 → Lemma 2.1: not needed
      accepted.txt:5: Lemma 1.2 → Lemma 2.2: LAPSED
      accepted.txt:9: Corollary 1.3 → Corollary 2.3: WAITS for Lemma 1.2
      accepted.txt:14: Theorem 1.4 → Theorem 2.4: accepted
      accepted.txt:18: Theorem 1.4(a) → Lemma 2.1: LAPSED
      accepted.txt:22: Lemma 1.5: LAPSED
      `,
    exit_code: 1,
  })
}

// Lemma 1.2 has two candidates, a hypothesis is removed, and an assumption is new.
const unclear = Case {
  draft: `
    ## Hypothesis 1.1
    Resolutions of singularities exist.
    ## Lemma 1.2
    Every nef divisor on a toric variety is semiample.
    ## Lemma 1.3
    A smooth Fano variety is simply connected.
    `,
  published: `
    ## Lemma 1.1
    Every nef divisor on a complete toric variety is semiample.
    ## Assumption 2.1
    From now on, the ground field has characteristic zero.
    ## Lemma 2.2
    Every nef divisor on a projective toric variety is semiample.
    ## Lemma 2.3
    A smooth Fano variety is simply connected.
    `,
  thesis: `
    See \cite[Lemma~1.2]{old}.
    See \cite[Lemma~1.3]{old}.
    `,
}

test "an unclear result waits for what reaches it or any candidate" with scenarios {
  expect_report(Case {
    ..unclear,
    accepted: `
      Lemma 1.2 → Lemma 1.1: UNCLEAR, no pair stands out
        draft: Every nef divisor on a toric variety is semiample.
        published Lemma 1.1: Every nef divisor on a «complete» toric variety is semiample.
        published Lemma 2.2: Every nef divisor on a «projective» toric variety is semiample.
      `,
    numbering: `
      Draft           Published               Statement
      Hypothesis 1.1  -                       REMOVED, or rewritten past recognition
      Lemma 1.2       Lemma 1.1 or Lemma 2.2  UNCLEAR, no pair stands out
      Lemma 1.3       Lemma 2.3               ALTERED through a standing assumption, ASSUMPTIONS MAY HAVE CHANGED
      -               Assumption 2.1          new
      `,
    statements: `
      Hypothesis 1.1: REMOVED, or rewritten past recognition
        draft: Resolutions of singularities exist.

      Lemma 1.2 → Lemma 1.1 or Lemma 2.2: UNCLEAR, no pair stands out
        draft: Every nef divisor on a toric variety is semiample.
        published Lemma 1.1: Every nef divisor on a «complete» toric variety is semiample.
        published Lemma 2.2: Every nef divisor on a «projective» toric variety is semiample.

      Lemma 1.3 → Lemma 2.3: ALTERED through a standing assumption, ASSUMPTIONS MAY HAVE CHANGED
        draft: A smooth Fano variety is simply connected.
        published Lemma 2.3: A smooth Fano variety is simply connected.
        under Hypothesis 1.1: REMOVED, or rewritten past recognition
        under published Assumption 2.1: new

      published Assumption 2.1: new
        published Assumption 2.1: From now on, the ground field has characteristic zero.
      `,
    acceptances: `
      accepted.txt:1: Lemma 1.2 → Lemma 1.1: WAITS for Hypothesis 1.1, published Assumption 2.1
      `,
    changed: `
      thesis.tex:1:22: \cite[Lemma~1.2]{old}
        Lemma 1.2 → Lemma 1.1 or Lemma 2.2: UNCLEAR, no pair stands out
      thesis.tex:2:22: \cite[Lemma~1.3]{old}
        Lemma 1.3 → Lemma 2.3: ALTERED through a standing assumption, ASSUMPTIONS MAY HAVE CHANGED
      `,
    exit_code: 1,
  })
}

test "a removed hypothesis, a new assumption and a candidate can all be accepted" with scenarios {
  expect_report(Case {
    ..unclear,
    accepted: `
      Lemma 1.2 → Lemma 1.1: UNCLEAR, no pair stands out
        draft: Every nef divisor on a toric variety is semiample.
        published Lemma 1.1: Every nef divisor on a «complete» toric variety is semiample.
        published Lemma 2.2: Every nef divisor on a «projective» toric variety is semiample.

      published Assumption 2.1: new
        published Assumption 2.1: From now on, the ground field has characteristic zero.

      Hypothesis 1.1: REMOVED, or rewritten past recognition
        draft: Resolutions of singularities exist.
      `,
    numbering: `
      Draft           Published               Statement
      Hypothesis 1.1  -                       REMOVED, or rewritten past recognition
      Lemma 1.2       Lemma 1.1 or Lemma 2.2  UNCLEAR, no pair stands out
      Lemma 1.3       Lemma 2.3               unchanged
      -               Assumption 2.1          new
      `,
    statements: `
      Hypothesis 1.1: REMOVED, or rewritten past recognition
        draft: Resolutions of singularities exist.

      Lemma 1.2 → Lemma 1.1 or Lemma 2.2: UNCLEAR, no pair stands out
        draft: Every nef divisor on a toric variety is semiample.
        published Lemma 1.1: Every nef divisor on a «complete» toric variety is semiample.
        published Lemma 2.2: Every nef divisor on a «projective» toric variety is semiample.

      published Assumption 2.1: new
        published Assumption 2.1: From now on, the ground field has characteristic zero.
      `,
    acceptances: `
      accepted.txt:1: Lemma 1.2 → Lemma 1.1: accepted
      accepted.txt:6: published Assumption 2.1: accepted
      accepted.txt:9: Hypothesis 1.1: accepted
      `,
    updated: `
      thesis.tex:1:22: \cite[Lemma~1.2]{old}
        now \cite[Lemma~1.1]{new}
        Lemma 1.2 → Lemma 1.1 or Lemma 2.2: UNCLEAR, no pair stands out
      thesis.tex:2:22: \cite[Lemma~1.3]{old}
        now \cite[Lemma~2.3]{new}
        Lemma 1.3 → Lemma 2.3: unchanged
      `,
  })
}

test "a repeated left side is an error, and nothing is written" with scenarios {
  case = Case {
    ..unclear,
    accepted: `
      Lemma 1.2 → Lemma 1.1: UNCLEAR, no pair stands out
        draft: Every nef divisor on a toric variety is semiample.
        published Lemma 1.1: Every nef divisor on a «complete» toric variety is semiample.
        published Lemma 2.2: Every nef divisor on a «projective» toric variety is semiample.

      Lemma 1.2 → Lemma 2.2: UNCLEAR, no pair stands out
        draft: Every nef divisor on a toric variety is semiample.
        published Lemma 1.1: Every nef divisor on a «complete» toric variety is semiample.
        published Lemma 2.2: Every nef divisor on a «projective» toric variety is semiample.
      `,
  }

  case.with_files(() => {
    expect case.run("--new-key new --out updated") == CommandResult {
      exit_code: 2,
      stderr: "renumber: accepted.txt:6: line 1 has the same left side\n",
    }

    expect read_file("updated/thesis.tex") is none
  })
}

// A convention is reworded, and three results that are under it are cited.
const reworded = Case {
  draft: `
    ## Convention 1.1
    Throughout, all varieties are nonsingular and defined over the complex numbers.
    ## Lemma 1.2
    Let $S$ be a del Pezzo surface. Then the irregularity of $S$ vanishes.
    ## Theorem 1.3
    On a minimal threefold, the pluricanonical fibres are connected.
    ## Setup 2.1
    Let $f\colon X \to Y$ be a finite surjective morphism.
    ## Lemma 2.2
    In Setup 2.1, the variety $X$ is uniruled.
    `,
  published: `
    ## Convention 1.1
    Throughout, all varieties are smooth and defined over the complex numbers.
    ## Theorem 1.2
    On a minimal threefold, the pluricanonical fibres are irreducible.
    ## Lemma 1.3
    Let $T$ be a del Pezzo surface. Then the irregularity of $T$ vanishes.
    ## Setup 3.1
    Let $f\colon X \to Y$ be a finite surjective morphism.
    ## Lemma 3.2
    In Setup 3.1, the variety $Y$ is uniruled.
    `,
  thesis: `
    See \cite[Lemma~1.2]{old}.
    See \cite[Theorem~1.3]{old}.
    See \cite[Lemma~2.2]{old}.
    `,
}

test "an acceptance waits for the convention that it's under" with scenarios {
  expect_report(Case {
    ..reworded,
    accepted: `
      Theorem 1.3 → Theorem 1.2: ALTERED, ASSUMPTIONS MAY HAVE CHANGED
        draft: On a minimal threefold, the pluricanonical fibres are «connected».
        published Theorem 1.2: On a minimal threefold, the pluricanonical fibres are «irreducible».
        under Convention 1.1 → Convention 1.1: ALTERED, ASSUMPTIONS CHANGED

      Lemma 1.2 → Lemma 1.3: ALTERED through a standing assumption, ASSUMPTIONS MAY HAVE CHANGED
        draft: Let $S$ be a del Pezzo surface. Then the irregularity of $S$ vanishes.
        published Lemma 1.3: Let $T$ be a del Pezzo surface. Then the irregularity of $T$ vanishes.
        under Convention 1.1 → Convention 1.1: ALTERED, ASSUMPTIONS CHANGED
      `,
    numbering: `
      Draft           Published       Statement
      Convention 1.1  Convention 1.1  ALTERED, ASSUMPTIONS CHANGED
      Lemma 1.2       Lemma 1.3       ALTERED through a standing assumption, ASSUMPTIONS MAY HAVE CHANGED
      Theorem 1.3     Theorem 1.2     ALTERED, ASSUMPTIONS MAY HAVE CHANGED
      Setup 2.1       Setup 3.1       ALTERED through a standing assumption, ASSUMPTIONS MAY HAVE CHANGED
      Lemma 2.2       Lemma 3.2       ALTERED through a result that it refers to, ASSUMPTIONS MAY HAVE CHANGED
      `,
    statements: `
      Convention 1.1 → Convention 1.1: ALTERED, ASSUMPTIONS CHANGED
        draft: Throughout, all varieties are «nonsingular» and defined over the complex numbers.
        published Convention 1.1: Throughout, all varieties are «smooth» and defined over the complex numbers.

      Lemma 1.2 → Lemma 1.3: ALTERED through a standing assumption, ASSUMPTIONS MAY HAVE CHANGED
        draft: Let $S$ be a del Pezzo surface. Then the irregularity of $S$ vanishes.
        published Lemma 1.3: Let $T$ be a del Pezzo surface. Then the irregularity of $T$ vanishes.
        under Convention 1.1 → Convention 1.1: ALTERED, ASSUMPTIONS CHANGED

      Theorem 1.3 → Theorem 1.2: ALTERED, ASSUMPTIONS MAY HAVE CHANGED
        draft: On a minimal threefold, the pluricanonical fibres are «connected».
        published Theorem 1.2: On a minimal threefold, the pluricanonical fibres are «irreducible».
        under Convention 1.1 → Convention 1.1: ALTERED, ASSUMPTIONS CHANGED

      Setup 2.1 → Setup 3.1: ALTERED through a standing assumption, ASSUMPTIONS MAY HAVE CHANGED
        draft: Let $f\colon X \to Y$ be a finite surjective morphism.
        published Setup 3.1: Let $f\colon X \to Y$ be a finite surjective morphism.
        under Convention 1.1 → Convention 1.1: ALTERED, ASSUMPTIONS CHANGED

      Lemma 2.2 → Lemma 3.2: ALTERED through a result that it refers to, ASSUMPTIONS MAY HAVE CHANGED
        draft: In Setup 2.1, the variety $X$ is uniruled.
        published Lemma 3.2: In Setup 3.1, the variety $Y$ is uniruled.
        the draft refers to Setup 2.1 → Setup 3.1: ALTERED through a standing assumption, ASSUMPTIONS MAY HAVE CHANGED
        unlike Setup 2.1, it has X as Y
        under Convention 1.1 → Convention 1.1: ALTERED, ASSUMPTIONS CHANGED
      `,
    acceptances: `
      accepted.txt:1: Theorem 1.3 → Theorem 1.2: WAITS for Convention 1.1
      accepted.txt:6: Lemma 1.2 → Lemma 1.3: WAITS for Convention 1.1
      `,
    changed: `
      thesis.tex:1:22: \cite[Lemma~1.2]{old}
        Lemma 1.2 → Lemma 1.3: ALTERED through a standing assumption, ASSUMPTIONS MAY HAVE CHANGED
      thesis.tex:2:24: \cite[Theorem~1.3]{old}
        Theorem 1.3 → Theorem 1.2: ALTERED, ASSUMPTIONS MAY HAVE CHANGED
      thesis.tex:3:22: \cite[Lemma~2.2]{old}
        Lemma 2.2 → Lemma 3.2: ALTERED through a result that it refers to, ASSUMPTIONS MAY HAVE CHANGED
      `,
    exit_code: 1,
  })
}

test "an accepted convention frees what's under it" with scenarios {
  expect_report(Case {
    ..reworded,
    accepted: `
      Convention 1.1 → Convention 1.1: ALTERED, ASSUMPTIONS CHANGED
        draft: Throughout, all varieties are «nonsingular» and defined over the complex numbers.
        published Convention 1.1: Throughout, all varieties are «smooth» and defined over the complex numbers.

      Theorem 1.3 → Theorem 1.2: ALTERED, ASSUMPTIONS MAY HAVE CHANGED
        draft: On a minimal threefold, the pluricanonical fibres are «connected».
        published Theorem 1.2: On a minimal threefold, the pluricanonical fibres are «irreducible».
        under Convention 1.1 → Convention 1.1: ALTERED, ASSUMPTIONS CHANGED
      `,
    numbering: `
      Draft           Published       Statement
      Convention 1.1  Convention 1.1  ALTERED, ASSUMPTIONS CHANGED
      Lemma 1.2       Lemma 1.3       unchanged, with S as T
      Theorem 1.3     Theorem 1.2     ALTERED, check its assumptions
      Setup 2.1       Setup 3.1       unchanged
      Lemma 2.2       Lemma 3.2       ALTERED through a result that it refers to, ASSUMPTIONS MAY HAVE CHANGED
      `,
    statements: `
      Convention 1.1 → Convention 1.1: ALTERED, ASSUMPTIONS CHANGED
        draft: Throughout, all varieties are «nonsingular» and defined over the complex numbers.
        published Convention 1.1: Throughout, all varieties are «smooth» and defined over the complex numbers.

      Theorem 1.3 → Theorem 1.2: ALTERED, check its assumptions
        draft: On a minimal threefold, the pluricanonical fibres are «connected».
        published Theorem 1.2: On a minimal threefold, the pluricanonical fibres are «irreducible».

      Lemma 2.2 → Lemma 3.2: ALTERED through a result that it refers to, ASSUMPTIONS MAY HAVE CHANGED
        draft: In Setup 2.1, the variety $X$ is uniruled.
        published Lemma 3.2: In Setup 3.1, the variety $Y$ is uniruled.
        the draft refers to Setup 2.1 → Setup 3.1: unchanged
        unlike Setup 2.1, it has X as Y
      `,
    acceptances: `
      accepted.txt:1: Convention 1.1 → Convention 1.1: accepted
      accepted.txt:5: Theorem 1.3 → Theorem 1.2: accepted
      `,
    changed: `
      thesis.tex:3:22: \cite[Lemma~2.2]{old}
        Lemma 2.2 → Lemma 3.2: ALTERED through a result that it refers to, ASSUMPTIONS MAY HAVE CHANGED
      `,
    updated: `
      thesis.tex:1:22: \cite[Lemma~1.2]{old}
        now \cite[Lemma~1.3]{new}
        Lemma 1.2 → Lemma 1.3: unchanged, with S as T
      thesis.tex:2:24: \cite[Theorem~1.3]{old}
        now \cite[Theorem~1.2]{new}
        Theorem 1.3 → Theorem 1.2: ALTERED, check its assumptions
      `,
    exit_code: 1,
  })
}

test "an acceptance covers citations of exactly its left side" with scenarios {
  expect_report(Case {
    draft: `
      ## Lemma 1.1
      A smooth Fano variety is simply connected.
      ## Lemma 1.2
      Let $f\colon X \to Y$ be a finite morphism of normal varieties. Then the trace map splits.
      ## Corollary 1.3
      In the situation of Lemma 1.2, rational singularities descend.
      `,
    published: `
      ## Proposition 2.1
      Let $f\colon X \rightarrow Y$ be a finite morphism of normal varieties. Then the trace map splits.
      ## Corollary 2.2
      In the situation of Proposition 2.1, rational singularities descend.
      ## Lemma 3.1
      A smooth Fano variety is simply connected.
      `,
    thesis: `
      See \cite[Lem.~1.2]{old}.
      See \cite[Lemmas 1.1 and 1.2]{old}.
      See \cite[Lemma~1.2(a)]{old}.
      See \cite[Lemma~1.2, p.~4]{old}.
      See \cite[Corollary~1.3]{old}.
      % See \cite{other}.

      Use Lemma~1.2 of loc.~cit.
      `,
    accepted: `
      # Only the arrow is typeset differently.
      Lemma 1.2 → Proposition 2.1: ALTERED, ASSUMPTIONS CHANGED
        draft: Let $f\colon X «\to» Y$ be a finite morphism of normal varieties. Then the trace map splits.
        published Proposition 2.1: Let $f\colon X «\rightarrow» Y$ be a finite morphism of normal varieties. Then the trace map splits.
      `,
    numbering: `
      Draft          Published        Statement
      Lemma 1.1      Lemma 3.1        unchanged
      Lemma 1.2      Proposition 2.1  ALTERED, ASSUMPTIONS CHANGED
      Corollary 1.3  Corollary 2.2    ALTERED through a result that it refers to, ASSUMPTIONS MAY HAVE CHANGED
      `,
    statements: `
      Lemma 1.2 → Proposition 2.1: ALTERED, ASSUMPTIONS CHANGED
        draft: Let $f\colon X «\to» Y$ be a finite morphism of normal varieties. Then the trace map splits.
        published Proposition 2.1: Let $f\colon X «\rightarrow» Y$ be a finite morphism of normal varieties. Then the trace map splits.

      Corollary 1.3 → Corollary 2.2: ALTERED through a result that it refers to, ASSUMPTIONS MAY HAVE CHANGED
        draft: In the situation of Lemma 1.2, rational singularities descend.
        published Corollary 2.2: In the situation of Proposition 2.1, rational singularities descend.
        the draft refers to Lemma 1.2 → Proposition 2.1: ALTERED, ASSUMPTIONS CHANGED
      `,
    acceptances: `accepted.txt:2: Lemma 1.2 → Proposition 2.1: accepted`,
    changed: `
      thesis.tex:3:25: \cite[Lemma~1.2(a)]{old}
        Lemma 1.2 → Proposition 2.1: ALTERED, ASSUMPTIONS CHANGED
      thesis.tex:4:28: \cite[Lemma~1.2, p.~4]{old}
        left as it is, since its note holds more than the names of results
        Lemma 1.2 → Proposition 2.1: ALTERED, ASSUMPTIONS CHANGED
      thesis.tex:5:26: \cite[Corollary~1.3]{old}
        Corollary 1.3 → Corollary 2.2: ALTERED through a result that it refers to, ASSUMPTIONS MAY HAVE CHANGED
      thesis.tex:8:18: loc.~cit.
        left as it is, since it points back to an earlier citation
        Lemma 1.2 → Proposition 2.1: ALTERED, ASSUMPTIONS CHANGED
      `,
    updated: `
      thesis.tex:1:21: \cite[Lem.~1.2]{old}
        now \cite[Prop.~2.1]{new}
        Lemma 1.2 → Proposition 2.1: ALTERED, ASSUMPTIONS CHANGED
      thesis.tex:2:31: \cite[Lemmas 1.1 and 1.2]{old}
        now \cite[Lemma 3.1 and Proposition~2.1]{new}
        Lemma 1.1 → Lemma 3.1: unchanged
        Lemma 1.2 → Proposition 2.1: ALTERED, ASSUMPTIONS CHANGED
      `,
    exit_code: 1,
  })
}

test "an acceptance may choose a piece, or put a part on either side" with scenarios {
  expect_report(Case {
    draft: `
      ## Theorem 1.1
      Let $(X, L)$ be a polarized surface. Then: (i) the system $|K_X + 3L|$ has no base points; (ii) the divisor $K_X + 4L$ is very ample, and its image is projectively normal.
      ## Lemma 2.1
      Let $C$ be a general curve of genus $g$. Then its automorphism group is trivial.
      ## Lemma 2.2
      Let $C$ be a general curve of genus $g$. Then its Jacobian is a simple abelian variety.
      `,
    published: `
      ## Lemma 1.1
      Let $C$ be a general curve of genus $g$. Then: (a) its automorphism group is trivial; (b) its Jacobian is a simple abelian variety.
      ## Theorem 4.1
      Let $(X, L)$ be a polarized surface. Then the system $|K_X + 3L|$ has no base points.
      ## Theorem 4.2
      Let $(X, L)$ be a polarized surface. Then the divisor $K_X + 4L$ is very ample, and its image is projectively normal.
      `,
    thesis: `
      See \cite[Theorem~1.1(i)]{old}.
      See \cite[Theorem~1.1~(ii)]{old}.
      See \cite[Theorem~1.1]{old}.
      See \cite[Lemma~2.2]{old}.
      `,
    accepted: `
      Theorem 1.1 → Theorem 4.1, Theorem 4.2: SPLIT, check its assumptions
        draft: Let $(X, L)$ be a polarized surface. Then«: (i)» the system $|K_X + 3L|$ has no base points«; (ii) the» divisor $K_X + 4L$ is very ample, and its image is projectively normal.
        published Theorem 4.1: Let $(X, L)$ be a polarized surface. Then the system $|K_X + 3L|$ has no base points.
        published Theorem 4.2: Let $(X, L)$ be a polarized surface. Then the divisor $K_X + 4L$ is very ample, and its image is projectively normal.

      Theorem 1.1(ii) → Theorem 4.2: SPLIT, check its assumptions
        draft: Let $(X, L)$ be a polarized surface. Then«: (i)» the system $|K_X + 3L|$ has no base points«; (ii) the» divisor $K_X + 4L$ is very ample, and its image is projectively normal.
        published Theorem 4.1: Let $(X, L)$ be a polarized surface. Then the system $|K_X + 3L|$ has no base points.
        published Theorem 4.2: Let $(X, L)$ be a polarized surface. Then the divisor $K_X + 4L$ is very ample, and its image is projectively normal.

      Lemma 2.2 → Lemma 1.1(b): MERGED with another, check its assumptions
        draft: Let $C$ be a general curve of genus $g$. Then its Jacobian is a simple abelian variety.
        published Lemma 1.1: Let $C$ be a general curve of genus $g$. Then«: (a)» its «automorphism group is trivial; (b) its» Jacobian is a simple abelian variety.
      `,
    numbering: `
      Draft        Published                 Statement
      Theorem 1.1  Theorem 4.1, Theorem 4.2  SPLIT, check its assumptions
      Lemma 2.1    Lemma 1.1                 MERGED with another, check its assumptions
      Lemma 2.2    Lemma 1.1                 MERGED with another, check its assumptions
      `,
    statements: `
      Theorem 1.1 → Theorem 4.1, Theorem 4.2: SPLIT, check its assumptions
        draft: Let $(X, L)$ be a polarized surface. Then«: (i)» the system $|K_X + 3L|$ has no base points«; (ii) the» divisor $K_X + 4L$ is very ample, and its image is projectively normal.
        published Theorem 4.1: Let $(X, L)$ be a polarized surface. Then the system $|K_X + 3L|$ has no base points.
        published Theorem 4.2: Let $(X, L)$ be a polarized surface. Then the divisor $K_X + 4L$ is very ample, and its image is projectively normal.

      Lemma 2.1 → Lemma 1.1: MERGED with another, check its assumptions
        draft: Let $C$ be a general curve of genus $g$. Then its automorphism group is trivial.
        published Lemma 1.1: Let $C$ be a general curve of genus $g$. Then«: (a)» its automorphism group is trivial«; (b) its Jacobian is a simple abelian variety».

      Lemma 2.2 → Lemma 1.1: MERGED with another, check its assumptions
        draft: Let $C$ be a general curve of genus $g$. Then its Jacobian is a simple abelian variety.
        published Lemma 1.1: Let $C$ be a general curve of genus $g$. Then«: (a)» its «automorphism group is trivial; (b) its» Jacobian is a simple abelian variety.
      `,
    acceptances: `
      accepted.txt:1: Theorem 1.1 → Theorem 4.1, Theorem 4.2: accepted
      accepted.txt:6: Theorem 1.1(ii) → Theorem 4.2: accepted
      accepted.txt:11: Lemma 2.2 → Lemma 1.1(b): accepted
      `,
    changed: `
      thesis.tex:1:27: \cite[Theorem~1.1(i)]{old}
        Theorem 1.1 → Theorem 4.1, Theorem 4.2: SPLIT, check its assumptions
      thesis.tex:3:24: \cite[Theorem~1.1]{old}
        Theorem 1.1 → Theorem 4.1, Theorem 4.2: SPLIT, check its assumptions
      `,
    updated: `
      thesis.tex:2:29: \cite[Theorem~1.1~(ii)]{old}
        now \cite[Theorem~4.2]{new}
        Theorem 1.1 → Theorem 4.1, Theorem 4.2: SPLIT, check its assumptions
      thesis.tex:4:22: \cite[Lemma~2.2]{old}
        now \cite[Lemma~1.1(b)]{new}
        Lemma 2.2 → Lemma 1.1: MERGED with another, check its assumptions
      `,
    exit_code: 1,
  })
}
