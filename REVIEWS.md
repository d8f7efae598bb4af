# Reviews

## 2027-01-07, at 9377154

I read the code and ran the built program on some 60 forms of citation, 50 small changes to a
statement, ranges, acceptances, and the known gaps that are listed below. I also tried a
BOM, CR LF, links, a pipe, a repeated run, `--out .`, statements of 3,000 words, and 40,000
citations on one line. No file was overwritten, and no run took two seconds. 12,000 drawn papers and
theses gave no panic, and no entry that was pasted from their reports lapsed or waited.

### Bugs, worst first

Each run is `renumber draft.txt published.txt thesis.tex --key old --new-key new --out out`. The
first two use this draft:

    ## Theorem A
    Every smooth cubic surface contains 27 lines.
    ## Theorem B
    The moduli space of stable curves is irreducible.
    ## Theorem E
    Let $X$ be a Fano variety. Then $X$ is rationally connected.

The published paper has them as Theorems 1.1, 1.2 and 1.3, and the last now says "a Fano variety of
characteristic zero".

**1. A citation is half updated if it ends with Theorem E or G, even if that theorem changed.**
- Input: `\cite[Theorems~A--B and~E]{old}`, or `\cite[Theorem~A and~E]{old}`.
- Right: it's left as it is, with exit code 1, as it is with a D in place of the E. Theorem E gained
  an assumption (SPEC.md, rules 1 and 10), and a citation is updated whole or not at all.
- Got: `\cite[Theorems~1.1--1.2 and~E]{new}` in the copy, under "Citations updated", with exit code
  0. The published paper has no Theorem E. The only hint is the entry's last line, `if it means
  Theorem E → Theorem 1.3: ALTERED, ASSUMPTIONS CHANGED`.
- With other papers, `\cite[Theorems~1.1 and~G]{old}` became `\cite[Theorems~2.1 and~G]{new}`,
  though Theorem G had become Theorem F, and the published Theorem G was another statement.

**2. A result that's named beside a citation gets no warning if the note has a page or a section.**
- Input: `By Theorem~E of \cite[p.~7]{old}`, or `By Theorem~E in \cite[\S 1]{old}`.
- Right: it's among the citations of altered results, with `Theorem E → Theorem 1.3: ALTERED,
  ASSUMPTIONS CHANGED`, as `By Theorem~E of \cite{old}` is. README.md says that both a citation with
  a page and one like `Lemma 1.2 of \cite{key}` are listed "with what became of its results".
- Got: it's under "Citations to update by hand", with no line about Theorem E, so only the page
  seems to need mending. The exit code is 1.

**3. A number that's joined to a citation by braces or brackets is missed.**
- Input: swap the two papers, and cite `\cite{old}*{1.3}`, which is how amsrefs writes a note. The
  same goes for `\cite{old}[1.3]` and `\cite{old}, \textbf{1.3}`.
- Right: it's listed to update by hand, with what became of 1.3 and exit code 1, as `\cite{old},
  1.3` is. By NOTES.md, a citation isn't of the whole paper if a number is joined to it.
- Got: it's under "Citations of the paper as a whole", with no warning and exit code 0. The copy
  still cites the draft.

**4. Some changes of spacing alone are reported as changed assumptions.** This errs on the safe side.
- Input: `Let $X_{\mathbb{Q}}$ be smooth. Then it is normal.`, published with `$X_\mathbb{Q}$`. The
  same goes for `X^{\vee}` against `X^\vee`, and for `a+b` against `a\>+b` or `a\hspace*{1em}+b`.
- Right: `unchanged`, as `K_{X}` against `K_X` is. NOTES.md counts LaTeX's spacing commands and
  braces around one symbol as spacing.
- Got: `ALTERED, ASSUMPTIONS CHANGED`, and its citation is left, with exit code 1.

### Gaps for the owner to decide

These follow README.md, NOTES.md or a ticket, so they aren't counted as bugs. But in each one that I
ran, a citation was updated and the exit code was 0.

Ranges
- `Theorems 4.1--4.3` is updated though Theorem 4.2 gained an assumption, if 4.2 is marked before
  4.1, as when it's stated in the introduction. Its entry doesn't name 4.2.
- `Lemmas 1.1--1.3` is updated though the Proposition 1.2 between them changed. If only its ends are
  marked, it may become `Lemmas 3.1--3.9`.
- Lemma 1.1 is split into 3.4 and 3.9, and only `Lemma 1.1(a) → Lemma 3.4` is accepted. Then `Lemmas
  1.1(a)--1.3` becomes `Lemmas 3.4--3.6`, which no longer cites 1.1(b).

Assumptions
- An unchanged "The base field has characteristic zero" comes after a lemma in the draft, and before
  it or as a Convention in the published paper. The lemma gained that assumption, and is `unchanged`.
- A definition of "good" gains "of characteristic zero", and "Every good variety …" is `unchanged`.
  So is "Under the assumptions above, …" after a lemma whose assumptions changed.
- "Assume Conjecture B" may become "Assume Conjecture D", with just `not compared`.
- A change on a line that begins with `%`, as in "50" and then "% of curves over …", isn't seen.

Renamings, which the report shows
- A convention fixes the characteristic `p` and another prime `\ell`. A lemma that doesn't name it
  goes from `\ell`-torsion to `p`-torsion, and is `unchanged`.
- So are `Br(X)` into `Cl(X)`, `U(n)` into `O(n)`, `Rf_*` into `Lf_*`, and `A_n` into `D_n`.

The thesis
- `\cite[Lemma 1.1]{old} and \emph{ibid.}, 1.5` gets the new key, so the "ibid." now means the
  published 1.5. Nothing says that the draft's 1.5 was altered and is now 3.8. It's the same with
  `… and Lemma 1.5 there`.

Acceptances
- A setup goes from `f: X \to Y` to `f: Y \to X`, and a lemma "In Setup 1, if `X` is proper …" keeps
  its letters but gains "and normal". Its entry marks only those two words and has no `unlike` line,
  so it can be accepted with no sign that it's now the converse. An earlier entry doesn't lapse.
- An accepted lemma now begins "Under the hypotheses of Lemma 1", whose changes weren't accepted.
- An entry for the whole of Lemma 1 updates `part (a) of \cite[Lemma 1]{old}`, though its parts were
  relabeled.
