# Notes

## Open questions about the spec
- **Should `\cite[Lemma 1.1, ..., Lemma 1.3]{key}` be left alone?** With typed periods between two
  whole names, it's updated by its ends alone, even if Lemma 1.2 changed. That goes against rule 1,
  but mending it would change an answer, so for now it's a known limit in README.md.

## Rules that must always hold
1. My citation is updated only if its result, and all that it refers to or is under, directly or
   through others, is unchanged or was accepted by me as it now reads. An unchanged statement
   differs only in spacing, reference numbers and a one-to-one renaming of symbols, which agrees
   with every marked result that it refers to. A result is under each changed convention,
   assumption, hypothesis or setup that reaches it in either version.
2. Two results are never paired just because they share a number, and an acceptance never changes
   which results are paired.
3. When the program can't tell which result is mine, it says so and doesn't guess. It can't tell if
   my result's pair would have its statement but not its proof, while a like published result has
   its proof and isn't the pair of a draft result with that proof.
4. I'm warned wherever a statement's assumptions changed, even those it takes from another result,
   and one that was altered, split or merged always gets a word about its assumptions, unless only
   its kind changed. Once I accept a standing assumption, only its own row and what refers to it
   warn of it.
5. Every citation of mine, a "loc. cit." included, appears exactly once in the report. A cited range
   that's left for me has a line there for each marked result that it takes in.
6. A citation of several results is updated whole or not at all.
7. Nothing in my thesis changes but the updated citations, in which a range keeps its dash and its
   spacing. My own files are never overwritten.

## Other rules
Symbols
- A symbol is a Latin or Greek letter in a formula, perhaps in a font such as `\mathcal`. `X'` is
  the symbol `X` and a prime, so turning it into `Y` is a change.
- These can't be renamed: a letter in `\mathbb`, `\mathbf` or `\mathrm`; a macro; `\mathcal{O}`;
  standard notation such as `H^i`, `K_X`, `\pi_1`, `p_g`, `c_2(X)` or `GL`; and a letter that the
  statement also uses outside a formula, unless it reads as an article, a label, "i.e." or "e.g.".
  src/notation.stet has the lists.
- Nor can a word in a formula, such as `lct` or the `red` of `X_{red}`. That's three letters in a
  row, or a script of two, if two of them never stand alone. Lists such as `ij` and `xyz` aren't
  words.
- A letter that can't be renamed, or that's outside a formula, is one of "the symbols that keep
  their names".

Statements
- Spacing includes line breaks, LaTeX's spacing commands, inline against displayed formulas, and
  braces around one symbol. Punctuation, capitals, a title, and `\le` against `\leq` are changes.
- A lemma, proposition, theorem, corollary or claim may become any other of those, and the citation
  follows. So may a definition, construction or notation, and an assumption, hypothesis, convention
  or setup. Any other change of kind is an alteration.
- If a statement's kind changed and its symbols disagree with its setup's, more than its kind
  changed. It gets "ASSUMPTIONS MAY HAVE CHANGED" and the "unlike" lines, and its new kind is named.
- A changed proof doesn't alter a result, though rule 3 may leave it unclear.

References
- Reference numbers are those of results, sections, equations such as `(2.4)`, and other works,
  whether or not they're compared. They have to change one-to-one. A plain `(2)` has to stay, as it
  may be a part of the statement, and so does a number inside a formula. The rest of a note on
  another work has to stay too, even a page.
- Any other number with a period is taken for the result that has it, unless it follows a sign such
  as `=`, `<` or `\S`, or ends a bracket as in `[KM, 2.34]`. So is a plain number in a list after a
  kind's word, so "by Lemma 2, 3 divides n" refers to Lemma 3 too, if there's one.
- A label has Latin or Greek capitals, or marks such as `\star`, and perhaps a number or a prime.
  src/labels.stet has the list. `†` is `\dagger`, even in a tag. Renaming `$(P)$` as `$(p)$`, which
  is no label, holds back what refers to it.
- A label counts in a longer formula if just punctuation or an implication parts it from the rest. A
  plain `(*)`, `(**)`, `(\dagger)`, `(H1)` or `(\text{A})` counts anywhere, as it's no variable.
- A command with `ref` in its name has its labels in its braces. If those lead to nothing, or it's
  `\hyperref`, its square brackets are read instead.
- A reference to an equation is one to the whole statement that has it, so any change there holds
  the citation back. So does referring to another equation of that statement.
- A statement's own tag comes first. A tag that several others have refers to them all, and a range
  of equations, or from one kind to another, takes in every result between its ends.

Standing assumptions
- One reaches by the kind that it has in each version. So a remark that becomes a convention counts
  as changed, and reaches every published result.
- One that was split, merged or left unclear reaches from each of its pieces or candidates. A split
  result is under whatever reaches any of its pieces.
- A result that names itself isn't thereby "ALTERED through a result that it refers to".
- The "under" lines end an entry: the draft's in order, then the new ones in order, but for those
  that a "the draft refers to" line gives. A removed or unclear result has none.

Acceptances
- A heading's arrow is `→`, and a comma or "or" stands between the names after it. A kind and a part
  are read as in a citation, so `Thm. 2.3 (ii)` repeats `Theorem 2.3(ii)`. The report shows the
  heading as I wrote it.
- A heading that begins with "published" has no arrow, and covers no citation. It's `not needed` if
  that result is now the pair of an unchanged one.
- A "draft" line begins with `draft:`, and a "published" line with that word, a name and a colon.
  They have to be in the report's order. Only the spaces at their ends may differ.
- A row that has a standing assumption in either version counts as one. Choosing one of its pieces
  or candidates accepts them all, but each of two that were merged needs its own acceptance.
- A part from my right side is written with no spaces, as in `Lemma~1.1(b)`.
- No acceptance covers a citation with a loose `e` or `g` in its note, as in `Lemma 1.2(d) and (e)`.
  That may be a part, though it's otherwise read as half of "e.g.".

Pairing
- Two results are paired only if their statements are alike, and the pair clearly beats every rival
  on both sides. Otherwise the result is "unclear", with its candidates, or "removed".
- In rule 3, a statement is "like" mine if it shares enough to be paired with it. Every such result
  with my proof is a candidate, and no other result's pair changes. A piece of a split result, or
  one that others were merged into, isn't anyone's pair there.
- Two proofs are the same by their own text, wherever their references lead.
- Results that were merged count as altered.
- A proof "uses" the results that it names. The equations that it names don't affect the pairing.

Citations
- Each use of the key is one citation, even in a comment, and its place is the key's line and
  column. A thesis with no use of the key is an error.
- A cited result has to match a draft result in both kind and number.
- A capital E or G in a note is read as a D is, unless it's half of "E.g.", however that's spaced.
- A number ends before `ff`, `sq`, `sqq`, or a small Roman numeral of several letters. `Lemma
  1.2ff.` has a line for Lemma 1.2 alone, and `1.2f` is another number.
- A citation with no note is of the paper as a whole, unless a result is named within about 60
  characters in its paragraph, or a number is joined to it, as in `\cite{key}, 2.4`. A list or a
  range is joined as a whole, if its first or nearest number has a period.
- A new name gets a `~` where it would run into the word before it, so `Lemma1` may become
  `Lemma~A`. A macro for a kind, such as `\lem`, becomes a plain word if the kind changes.

Cited ranges
- A range whose ends have different kinds takes in results of every kind.
- For the entry's lines, any dash, dots, or a word such as "through" or "up to" makes a range, and a
  macro such as `\lemmas` is a kind. That goes for the numbers in a statement too.
- A shortened end takes its missing levels from the first end, if a draft result has that number.
  The `(3)` of `Lemma 1.1(1)--(3)` isn't one. With no kind, any end with fewer levels may be one.
- A range with no kind, or with an end of the wrong kind, gets an "if it means" line for each result
  from the first that has one number to the last that has the other. It may be of pages or sections,
  so it's one to update by hand, whatever those lines say.
- The plural of a range that's updated may be short or a macro, as in `Thms.`. Other results may
  stand beside it, as in `Lemma 1.1 and Lemmas 1.3--1.5`, and the order of those between its ends
  doesn't matter.
- An acceptance of a removed result, or with two names after its arrow, doesn't free a range.

"Loc. cit."
- Its place is that of its first letter, and it's shown as written, on one line, through its last
  period. It changes no other entry, even one that names the same result.
- Braces, a comment or a change of font may stand inside it, as in `\emph{ibid}.`. Without its
  periods it isn't one, and nor is "ibidem".
- The command that it points back to is any that has "cite" in its name, balanced notes and an
  argument in braces. That has my key if any of its keys is mine, as in `\cite{other,key}` or
  `\cites{other}{key}`. `\myref{key}` isn't one, and nor is a `\bibitem`.
- A command is commented out if a `%`, other than `\%`, comes before it on its line.

Files
- A copy keeps its path below the working folder. A file that's given by an absolute path, or one
  with `..`, keeps just its name.
- If `--out` already has a different file by one of those names, nothing is written.
