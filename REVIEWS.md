# Reviews

Each describes the program at its own commit. README.md's "Known limits" has the bugs that remain.

## 2027-01-07, at 9377154

I read the code and ran the built program on some 60 forms of citation, 50 small changes to a
statement, ranges, acceptances, and the known gaps that are listed below. I also tried a
BOM, CR LF, links, a pipe, a repeated run, `--out .`, statements of 3,000 words, and 40,000
citations on one line. No file was overwritten, and no run took two seconds. 12,000 drawn papers and
theses gave no panic, and no entry that was pasted from their reports lapsed or waited.

### Bugs, worst first

Each run is `renumber draft.txt published.txt thesis.tex --key old --new-key new --out out`. The
first two use this draft:

    ## Theorem A
    Every smooth cubic surface contains 27 lines.
    ## Theorem B
    The moduli space of stable curves is irreducible.
    ## Theorem E
    Let $X$ be a Fano variety. Then $X$ is rationally connected.

The published paper has them as Theorems 1.1, 1.2 and 1.3, and the last now says "a Fano variety of
characteristic zero".

**1. A citation is half updated if it ends with Theorem E or G, even if that theorem changed.**
- Input: `\cite[Theorems~A--B and~E]{old}`, or `\cite[Theorem~A and~E]{old}`.
- Right: it's left as it is, with exit code 1, as it is with a D in place of the E. Theorem E gained
  an assumption (SPEC.md, rules 1 and 10), and a citation is updated whole or not at all.
- Got: `\cite[Theorems~1.1--1.2 and~E]{new}` in the copy, under "Citations updated", with exit code
  0. The published paper has no Theorem E. The only hint is the entry's last line, `if it means
  Theorem E → Theorem 1.3: ALTERED, ASSUMPTIONS CHANGED`.
- With other papers, `\cite[Theorems~1.1 and~G]{old}` became `\cite[Theorems~2.1 and~G]{new}`,
  though Theorem G had become Theorem F, and the published Theorem G was another statement.

**2. A result that's named beside a citation gets no warning if the note has a page or a section.**
- Input: `By Theorem~E of \cite[p.~7]{old}`, or `By Theorem~E in \cite[\S 1]{old}`.
- Right: it's among the citations of altered results, with `Theorem E → Theorem 1.3: ALTERED,
  ASSUMPTIONS CHANGED`, as `By Theorem~E of \cite{old}` is. README.md says that both a citation with
  a page and one like `Lemma 1.2 of \cite{key}` are listed "with what became of its results".
- Got: it's under "Citations to update by hand", with no line about Theorem E, so only the page
  seems to need mending. The exit code is 1.

**3. A number that's joined to a citation by braces or brackets is missed.**
- Input: swap the two papers, and cite `\cite{old}*{1.3}`, which is how amsrefs writes a note. The
  same goes for `\cite{old}[1.3]` and `\cite{old}, \textbf{1.3}`.
- Right: it's listed to update by hand, with what became of 1.3 and exit code 1, as `\cite{old},
  1.3` is. By NOTES.md, a citation isn't of the whole paper if a number is joined to it.
- Got: it's under "Citations of the paper as a whole", with no warning and exit code 0. The copy
  still cites the draft.

**4. Some changes of spacing alone are reported as changed assumptions.** This errs on the safe side.
- Input: `Let $X_{\mathbb{Q}}$ be smooth. Then it is normal.`, published with `$X_\mathbb{Q}$`. The
  same goes for `X^{\vee}` against `X^\vee`, and for `a+b` against `a\>+b` or `a\hspace*{1em}+b`.
- Right: `unchanged`, as `K_{X}` against `K_X` is. NOTES.md counts LaTeX's spacing commands and
  braces around one symbol as spacing.
- Got: `ALTERED, ASSUMPTIONS CHANGED`, and its citation is left, with exit code 1.

### Gaps for the owner to decide

These follow README.md, NOTES.md or a ticket, so they aren't counted as bugs. But in each one that I
ran, a citation was updated and the exit code was 0.

Ranges
- `Theorems 4.1--4.3` is updated though Theorem 4.2 gained an assumption, if 4.2 is marked before
  4.1, as when it's stated in the introduction. Its entry doesn't name 4.2.
- `Lemmas 1.1--1.3` is updated though the Proposition 1.2 between them changed. If only its ends are
  marked, it may become `Lemmas 3.1--3.9`.
- Lemma 1.1 is split into 3.4 and 3.9, and only `Lemma 1.1(a) → Lemma 3.4` is accepted. Then `Lemmas
  1.1(a)--1.3` becomes `Lemmas 3.4--3.6`, which no longer cites 1.1(b).

Assumptions
- An unchanged "The base field has characteristic zero" comes after a lemma in the draft, and before
  it or as a Convention in the published paper. The lemma gained that assumption, and is `unchanged`.
- A definition of "good" gains "of characteristic zero", and "Every good variety …" is `unchanged`.
  So is "Under the assumptions above, …" after a lemma whose assumptions changed.
- "Assume Conjecture B" may become "Assume Conjecture D", with just `not compared`.
- A change on a line that begins with `%`, as in "50" and then "% of curves over …", isn't seen.

Renamings, which the report shows
- A convention fixes the characteristic `p` and another prime `\ell`. A lemma that doesn't name it
  goes from `\ell`-torsion to `p`-torsion, and is `unchanged`.
- So are `Br(X)` into `Cl(X)`, `U(n)` into `O(n)`, `Rf_*` into `Lf_*`, and `A_n` into `D_n`.

The thesis
- `\cite[Lemma 1.1]{old} and \emph{ibid.}, 1.5` gets the new key, so the "ibid." now means the
  published 1.5. Nothing says that the draft's 1.5 was altered and is now 3.8. It's the same with
  `… and Lemma 1.5 there`.

Acceptances
- A setup goes from `f: X \to Y` to `f: Y \to X`, and a lemma "In Setup 1, if `X` is proper …" keeps
  its letters but gains "and normal". Its entry marks only those two words and has no `unlike` line,
  so it can be accepted with no sign that it's now the converse. An earlier entry doesn't lapse.
- An accepted lemma now begins "Under the hypotheses of Lemma 1", whose changes weren't accepted.
- An entry for the whole of Lemma 1 updates `part (a) of \cite[Lemma 1]{old}`, though its parts were
  relabeled.

## 2027-01-07, second review, at 7664fa9

I looked where the review above didn't: the pairing of results that look alike, some 50 ways for a
statement to refer to another, formulas that aren't set in dollars, and some 35 more forms of
citation. I didn't retry its four bugs, and the code hasn't changed since.

I found no fault with an acceptance file that's cut short, guillemets in a statement, Latin-1 text,
an `--out` that's a file or has links in it, or a full disk for the report. 2,000 altered results
with long proofs (6 MB) took four seconds, and 300 identical statements three. Nothing panicked.

### Bugs, worst first

Each run is `renumber draft.txt published.txt thesis.tex --key old --new-key new --out out`. In bugs
1 to 6, a citation is wrongly updated and the exit code is 0.

**1. A consistent renaming can cross two results, so each citation gets the other's number.**

    ## Setup 1.1
    Let $f \colon X \to Y$ be the blowup and $g \colon Y \to Z$ the Albanese map.
    ## Lemma 1.2
    The morphism $f$ has connected fibers.
    ## Proof
    Take the Stein factorization of $f$, and use normality and Zariski's main theorem.
    ## Lemma 1.3
    The morphism $g$ has connected fibers.
    ## Proof
    Take the Stein factorization of $g$, and use normality and Kawamata's theorem.

- Input: that draft, published as 2.1 to 2.3 in the same order, with `f` as `g` and `g` as `h`
  throughout. The thesis has `\cite[Lemma~1.2]{old}` and `\cite[Lemma~1.3]{old}`.
- Right: 1.2 → 2.2 and 1.3 → 2.3, as it answers if the new letters are `u` and `v`. SPEC.md allows
  for "consistently renamed symbols", and both the setup and the proofs say which is which. At worst
  they're unclear (rule 5).
- Got: `Lemma 1.2 → Lemma 2.3: unchanged, with f as h` and `Lemma 1.3 → Lemma 2.2: unchanged`,
  though the setup's row says `f as g, g as h`. The citation about the blowup now points to the lemma
  about the Albanese map. If `f` and `g` are swapped, the lemmas cross with no renaming in their rows.

**2. A lemma that gained an assumption is paired with a new one that looks like it, with no warning.**
- Input: the draft has Lemma 1.2, "The morphism $f$ is flat.", with the proof "Apply miracle flatness
  to the blowup." The published Lemma 2.2 is "In characteristic zero, the morphism $f$ is flat.",
  with the same proof. A new Lemma 2.3 is "The morphism $g$ is flat.", with the proof "The base is a
  Dedekind scheme." The thesis has `\cite[Lemma~1.2]{old}`.
- Right: `Lemma 1.2 → Lemma 2.2: ALTERED, ASSUMPTIONS CHANGED`, since it keeps its letter and its
  whole proof, or else unclear (rules 4 and 5).
- Got: `\cite[Lemma~2.3]{new}`, as `unchanged, with f as g`, and Lemma 2.2 is `new`. It's the same if
  both papers begin with an unchanged setup that defines `f` and `g`.

**3. A statement that refers to `(\ref{a})--(\ref{c})` gets no warning of a change between the ends.**
- Input: Definitions 1.1, 1.2 and 1.3 each have an equation, labeled `a`, `b` and `c`. Theorem 1.4 is
  "If (\ref{a})--(\ref{c}) hold, then the adjoint system is free." Equation `b` goes from `q \le 2`
  to `q \le 1`. The thesis has `\cite[Theorem~1.4]{old}`.
- Right: `ALTERED through a result that it refers to`, as it is with `\eqref{a}--\eqref{c}`, which
  prints the same. By NOTES.md, a range of equations takes in every result between its ends.
- Got: `unchanged`, with no `not compared`.
- The middle lemma is missed in the same way in `Lemma~\ref{a} to Lemma~\ref{c}`, `Lemmas
  1.1\textendash 1.3` and `Lemmas 1.1, \dots, 1.3`. It's seen in `Lemma 1.1 to Lemma 1.3`.

**4. Some common labels and references aren't followed, and the report doesn't say so.**
- Input: Definition 1.1 is "A variety has property $(P)$ if it is normal and proper.", and is
  published with ", and of characteristic zero". Theorem 1.2 is "Every surface with property $(P)$
  has a minimal model." The thesis has `\cite[Theorem~1.2]{old}`.
- Right: `ALTERED through a result that it refers to`, as it is with `(P)`, `$(*)$` or `$(\dagger)$`.
  README.md says that a label such as `(A)` or `(*)` means each definition that has it.
- Got: `unchanged`, with no `not compared`. It's the same with `$(\star)$`, `(†)`, `(ACC)`,
  `(\textbf{P})` and `$(\mathrm{H1})$`.
- So it is with "Under the hypotheses of `\zcref[S]{b}`" or `\thmref[x]{b}`, where the lemma labeled
  `b` gained an assumption. README.md says that any command with `ref` in its name is followed.
  `\Ref{b}` and `\LemRef{b}` are missed too.

**5. A renaming that isn't consistent passes as unchanged in some formulas.**
- Input: `Let $x$ be a zero and $y$ a pole. Then \begin{alignat}{2} \deg(x) &> 0 \end{alignat}`,
  published as `Let $y$ be a zero and $x$ a pole.` with the same conclusion.
- Right: `ALTERED`, as it is with `align`. The conclusion is now about the pole (SPEC.md, rule 1).
- Got: `unchanged, with x as y, y as x`. It's the same in `flalign*`, `math` and `\ensuremath`, with
  `$\rm{ord}(x) > 0$`, and with a capital in a product, as the `D` of `h^0(mD)` in `alignat`.
- The other way round, renaming that `D` as `E` everywhere is reported as `ALTERED`.

**6. A change of base field passes as a renaming if its font has no braces.**
- Input: `Let $X$ be a curve over $\mathds C$. Then it has a point.`, published with `$\mathds Q$`.
  The same goes for `\mathbbm C`, `\bold C` and an author's `\bb C`.
- Right: `ALTERED, ASSUMPTIONS CHANGED`, as it is with `\mathds{C}`. Standard notation can't be
  renamed (README.md).
- Got: `unchanged, with C as Q`.

**7. Some citations to update by hand leave out their altered result.**
- Input: of Lemmas 1.1 to 1.3, only 1.2 gained an assumption. The thesis has `\cite[1.1--1.3]{old}`,
  `\cite[Lemmas 1.1\textendash 1.3]{old}`, `\cite[Lemmas 1.1--3]{old}`, `\cite{old}, 1.1 and 1.2` or
  `1.2 and 1.3 of \cite{old}`.
- Right: the entry has a line for Lemma 1.2. README.md says that such a citation is listed "with
  what became of its results", and by NOTES.md a cited range takes in those between its ends.
- Got: exit code 1, but every line about a result says `unchanged`, so it looks safe to renumber.

**8. A paper is refused if two statements begin with cleveref's `\label[lemma]{…}`.**
- Input: Lemma 1 begins with `\label[lemma]{a}`, and Lemma 2 with `\label[lemma]{b}`.
- Right: the paper is read, since the labels differ.
- Got: `draft.txt:3: \label names two results`, with exit code 2.

### Gaps for the owner to decide

Each of these gave exit code 0.
- A claim that's marked inside a theorem's proof is `unchanged`, and its citation is updated, though
  the theorem gained "of characteristic zero" and the claim is about the theorem's `X`.
- The lemma about `f` in bug 2 is removed, and only the new one about `g` is published. The citation
  moves to that one, though its proof is another and an unchanged setup defines both letters.
- `\citep[see Lemma~1.1 and][Lemma~1.3]{old}` gets both numbers changed. The first prints before the
  paper's name, so it may well be the thesis's own Lemma 1.1.
- `Lemma 1.2 in the proof of \cite[Lemma 1.1]{old}` is updated, with no word that 1.2 was altered.
- A comment counts toward the 60 characters beside a citation. So `Lemma 1.2 % a long remark …`, with
  `of \cite{old}` on the next line, is of the paper as a whole, though 1.2 was altered.
- REVTeX's `\cite{other, *old}` isn't in the report at all.
- In a `tikzcd` outside a formula, the shift `A [1]` may become `A [2]`, with just `not compared: [1]`.
- Once a merge is accepted, `Lemmas 1.1--1.2` becomes `Lemmas 2.1--2.1`, and `Lemmas 1.1 and 1.2`
  becomes `Lemmas 2.1 and 2.1`.
