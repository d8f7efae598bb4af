# Notes

## Open questions about the spec
- **Should "not compared" hold a citation back?** It doesn't, and what isn't compared may be
  renumbered. So "Assume Conjecture B" may become "Conjecture D", or "Lemma 2.1a" "Lemma 2.1b", and
  the exit code is 0. The alternative sends every statement that cites another work to you.
- **Should every renaming be confirmed by hand?** `A_n` into `D_n`, `S_2` into `R_2`, `\mu_p` into
  `\alpha_p` and `\ar[r]` into `\ar[l]` look like renamed variables. The citation is updated, and the
  report shows the renaming.
- **Which results behind a statement have to agree with each other?** Only its setups, assumptions,
  hypotheses and conventions do. So a definition may go from its setup's `X` to its `Y` unnoticed, if
  it doesn't refer to that setup. Comparing them all would hold back a statement whenever two
  lemmas that it names rename `X` differently.
- **Is a `%` in the middle of a line a comment?** It isn't, in case it's "100% of curves". So dropping
  such a comment alters a statement, and a line that begins with "% of curves" isn't compared.
- **How are statements and proofs marked, and how are citations supplied?** The spec doesn't say.
  A paper is a text with LaTeX formulas and lines such as `## Theorem 2.3`, which give the number
  as it's printed. The citations are the `\cite` commands in the thesis's own LaTeX files.
- **What is a symbol?** Turning `\mathbb{Q}` into `\mathbb{C}`, or `GL_n` into `SL_n`, is one-to-one,
  but it makes another theorem. So only variables can be renamed, and standard notation can't.
- **Is an unchanged statement always updated?** The spec says "only when". "Under the assumptions of
  Lemma 2.1" can keep its words while Lemma 2.1 gains an assumption, so such a citation is held back.
- **Is a letter that can't be renamed one of "the symbols that keep their names"?** The `H` of `H^2`
  may be the setup's divisor, and so may an `H` outside a formula, so they count. The price is that
  `K_X` holds a citation back if its setup renames a field `K`.
- **What if a statement's kind changed, and its symbols disagree with its setup's?** Then more than
  its kind changed. It gets "ASSUMPTIONS MAY HAVE CHANGED" and the "unlike" lines, and the report
  still names the new kind.
- **What does "(1.1)" mean if no equation has that tag?** It may be Setup 1.1, or an equation that
  isn't marked. It's taken for the result, and the report says so. The price is that an unmarked
  equation may hold a citation back if an unrelated result has its number, in either version.
- **Is "(2)" a statement's own part, or an equation?** If another marked statement has `\tag{2}`, it
  counts as a reference to that, since a needless warning costs less than a missing one.
- **Does rule 4 cover an equation in a proof?** A changed proof doesn't alter a result, so it doesn't.
  A statement that assumes one is updated, and the report names the equation as "not compared".

## Rules that must always hold
1. My citation is updated only if the statement is unchanged, apart from spacing, reference numbers
   and a one-to-one renaming of symbols.
2. Two results are never paired just because they share a number.
3. Every citation of mine, a "loc. cit." included, appears exactly once in the report.
4. I'm warned wherever a statement's assumptions changed, even those it takes from another result.
5. When the program can't tell which result is mine, it says so and doesn't guess.
6. Nothing in my thesis changes but the updated citations, and my own files are never overwritten.
7. My citation is updated only if its statement's symbols are renamed in agreement with every marked
   result that it refers to, directly or through others.
8. A statement that was altered, split or merged is never shown without a word about its assumptions,
   unless only its kind changed.
9. My citation is never updated automatically if, in either version, a changed convention,
   assumption, hypothesis or setup reaches its result.

## Other rules
Statements
- A symbol is a Latin or Greek letter in a formula, perhaps in a font such as `\mathcal`. `X'` is the
  symbol `X` and a prime, so turning it into `Y` is a change.
- These can't be renamed: a letter in `\mathbb`, `\mathbf` or `\mathrm`; a macro; `\mathcal{O}`;
  standard notation such as `H^i`, `K_X`, `\pi_1`, `p_g`, `c_2(X)` or `GL`; and a letter that the
  statement also uses outside a formula, unless it reads as an article, a label, "i.e." or "e.g.".
  src/notation.stet has the lists.
- Nor can a word in a formula, such as `lct` or the `red` of `X_{red}`. That's three letters in a row,
  or a script of two, if two of them never stand alone. Lists such as `ij` and `xyz` aren't words.
- Spacing includes line breaks, LaTeX's spacing commands, inline against displayed formulas, and
  braces around one symbol. Punctuation, capitals, a title, and `\le` against `\leq` are changes.
- In a paper, `%` begins a comment only at the start or the end of a line.
- Reference numbers are those of results, sections, equations such as `(2.4)`, and other works. They
  have to change one-to-one. A plain `(2)` has to stay, as it may be a part of the statement, and so
  does a number inside a formula. The rest of a note on another work has to stay too, even a page.
- Any other number with a period is taken for the result that has it, unless it follows a sign such
  as `=`, `<` or `\S`, or ends a bracket as in `[KM, 2.34]`. So is a plain number in a list after a
  kind's word, so "by Lemma 2, 3 divides n" refers to Lemma 3 too, if there's one.
- A reference to something that isn't marked doesn't hold a citation back.
- A reference to an equation is one to the whole statement that has it, so any change there holds
  the citation back. So does referring to another equation of that statement.
- A statement's own tag comes first. A tag that several others have refers to them all, and a range
  of equations, or from one kind to another, takes in every result between its ends.
- A lemma, proposition, theorem, corollary or claim may become any other of those, and the citation
  follows. So may a definition, construction or notation, and an assumption, hypothesis, convention
  or setup. Any other change of kind is an alteration.
- A changed proof doesn't alter a result.

Standing assumptions
- One reaches by the kind that it has in each version. So a remark that becomes a convention counts
  as changed, and reaches every published result.
- One that was split, merged or left unclear counts as changed, and reaches from each of its pieces
  or candidates. A split result is under whatever reaches any of its pieces.
- One that's only held back by another doesn't count as changed, and gets no "under" line.
- A result that names itself isn't thereby "ALTERED through a result that it refers to".
- The "under" lines end an entry: the draft's in order, then the new ones in order, but for those
  that a "the draft refers to" line gives. A removed or unclear result has none.

Pairing
- Two results are paired only if their statements are alike, and the pair clearly beats every rival
  on both sides. Otherwise the result is "unclear", with its candidates, or "removed".
- Results that were merged count as altered.
- A proof "uses" the results that it names. The equations that it names don't affect the pairing.

Citations
- Each use of the key is one citation, even in a comment, and its place is the key's line and
  column. A `\bibitem` isn't one. A thesis with no use of the key is an error.
- A citation of several results is updated whole or not at all.
- A cited range takes in the draft's results between its ends, of their kind if they have the same.
- A new name gets a `~` where it would run into the word before it, so `Lemma1` may become
  `Lemma~A`. A macro for a kind, such as `\lem`, becomes a plain word if the kind changes.
- A cited result has to match a draft result in both kind and number.
- A citation with no note is of the paper as a whole, unless a result is named within about 60
  characters in its paragraph, or a number is joined to it, as in `\cite{key}, 2.4`. It's listed and
  left alone, even with `--new-key`.
- The place of a "loc. cit." is that of its first letter, and it's shown as written, on one line,
  through its last period. It changes no other entry, even one that names the same result.
- Braces, a comment or a change of font may stand inside it, as in `\emph{ibid}.`. Without its
  periods it isn't one, and nor is "ibidem".
- For a "loc. cit.", a citing command is any that has "cite" in its name, balanced notes and an
  argument in braces, even `\nocite` or one in a comment. It has my key if any of its keys is mine,
  as in `\cite{other,key}` or `\cites{other}{key}`. `\myref{key}` isn't one, and nor is a `\bibitem`.

Files
- A copy keeps its path below the working folder. A file that's given by an absolute path, or one
  with `..`, keeps just its name.
- If `--out` already has a different file by one of those names, nothing is written.
