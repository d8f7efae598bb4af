# Notes

## Open questions about the spec
- **Has `$(A) \Rightarrow (B)$` any labels?** By the ticket, a label is outside any formula or is
  the whole of one. But a theorem like that takes its assumptions from (A) and (B), so rule 4 holds:
  a label also counts if just punctuation or an implication parts it from the rest of its formula.
  And a plain `(*)`, `(**)`, `(\dagger)`, `(H1)` or `(\text{A})` counts anywhere, as it's no
  variable.

## Rules that must always hold
1. My citation is updated only if the statement is unchanged, apart from spacing, reference numbers
   and a one-to-one renaming of symbols, or I accepted it.
2. Two results are never paired just because they share a number.
3. Every citation of mine, a "loc. cit." included, appears exactly once in the report.
4. I'm warned wherever a statement's assumptions changed, even those it takes from another result.
   Once I accept a standing assumption, only its own row and what refers to it warn of it.
5. When the program can't tell which result is mine, it says so and doesn't guess.
6. Nothing in my thesis changes but the updated citations, and my own files are never overwritten.
7. My citation is updated only if its statement's symbols are renamed in agreement with every marked
   result that it refers to, directly or through others, or I accepted it.
8. A statement that was altered, split or merged is never shown without a word about its
   assumptions, unless only its kind changed.
9. My citation is never updated automatically if, in either version, a changed convention,
   assumption, hypothesis or setup that I haven't accepted reaches its result.
10. My citation is updated only if its result, and all that it refers to or is under, is unchanged
    or was accepted by me as it now reads.
11. An acceptance never changes which results are paired.
12. An updated range keeps its dash and its spacing as I wrote them.
13. If my result's pair would have its statement but not its proof, while a like published result
    has its proof and isn't the pair of a draft result with that proof, I'm told and it isn't
    guessed.
14. A citation of several results is updated whole or not at all.
15. A cited range that's left for me has a line for each marked result that it takes in.

## Other rules
Statements
- A paper is a text with LaTeX formulas and marks such as `## Theorem 2.3`, and the citations are
  read from the thesis's own LaTeX files.
- Only variables can be renamed, and standard notation can't: `\mathbb{Q}` into `\mathbb{C}`, or
  `GL_n` into `SL_n`, is a change. A renaming needs no confirming.
- A symbol is a Latin or Greek letter in a formula, perhaps in a font such as `\mathcal`. `X'` is
  the symbol `X` and a prime, so turning it into `Y` is a change.
- These can't be renamed: a letter in `\mathbb`, `\mathbf` or `\mathrm`; a macro; `\mathcal{O}`;
  standard notation such as `H^i`, `K_X`, `\pi_1`, `p_g`, `c_2(X)` or `GL`; and a letter that the
  statement also uses outside a formula, unless it reads as an article, a label, "i.e." or "e.g.".
  src/notation.stet has the lists.
- Nor can a word in a formula, such as `lct` or the `red` of `X_{red}`. That's three letters in a
  row, or a script of two, if two of them never stand alone. Lists such as `ij` and `xyz` aren't
  words.
- A letter that can't be renamed, or that's outside a formula, is one of "the symbols that keep
  their names".
- Of the results behind a statement, only its setups, assumptions, hypotheses and conventions have
  to agree with each other.
- If a statement's kind changed and its symbols disagree with its setup's, more than its kind
  changed. It gets "ASSUMPTIONS MAY HAVE CHANGED" and the "unlike" lines, and its new kind is named.
- A statement that keeps its words is held back if a result that it refers to isn't unchanged.
- Spacing includes line breaks, LaTeX's spacing commands, inline against displayed formulas, and
  braces around one symbol. Punctuation, capitals, a title, and `\le` against `\leq` are changes.
- In a paper, `%` begins a comment only at the start or the end of a line.
- Reference numbers are those of results, sections, equations such as `(2.4)`, and other works. They
  have to change one-to-one. A plain `(2)` has to stay, as it may be a part of the statement, and so
  does a number inside a formula. The rest of a note on another work has to stay too, even a page.
- Any other number with a period is taken for the result that has it, unless it follows a sign such
  as `=`, `<` or `\S`, or ends a bracket as in `[KM, 2.34]`. So is a plain number in a list after a
  kind's word, so "by Lemma 2, 3 divides n" refers to Lemma 3 too, if there's one.
- "Not compared" holds nothing back, and what isn't compared may be renumbered. That goes for
  anything that isn't marked, and for an equation in a proof, which rule 4 doesn't cover.
- If no equation has the tag, "(1.1)" is taken for the result with that number. A plain "(2)" refers
  to another marked statement that has `\tag{2}`, even if it may be the statement's own part.
- A label has Latin or Greek capitals, or marks such as `\star`, and perhaps a number or a prime.
  src/labels.stet has the list. Its font makes no difference, and `†` is `\dagger`, even in a tag.
  Renaming `$(P)$` as `$(p)$`, which is no label, holds back what refers to it.
- A command with `ref` in its name has its labels in its braces. If those lead to nothing, or it's
  `\hyperref`, its square brackets are read instead.
- A reference to an equation is one to the whole statement that has it, so any change there holds
  the citation back. So does referring to another equation of that statement.
- A statement's own tag comes first. A tag that several others have refers to them all, and a range
  of equations, or from one kind to another, takes in every result between its ends.
- A lemma, proposition, theorem, corollary or claim may become any other of those, and the citation
  follows. So may a definition, construction or notation, and an assumption, hypothesis, convention
  or setup. Any other change of kind is an alteration.
- A changed proof doesn't alter a result, though rule 13 may leave it unclear.

Standing assumptions
- One reaches by the kind that it has in each version. So a remark that becomes a convention counts
  as changed, and reaches every published result.
- One that was split, merged or left unclear counts as changed, and reaches from each of its pieces
  or candidates. A split result is under whatever reaches any of its pieces.
- One that's only held back by another doesn't count as changed, and gets no "under" line.
- A result that names itself isn't thereby "ALTERED through a result that it refers to".
- The "under" lines end an entry: the draft's in order, then the new ones in order, but for those
  that a "the draft refers to" line gives. A removed or unclear result has none.
- The "unlike" lines are those that there would be without the standing rule.

Acceptances
- A heading's arrow is `→`, and a comma or "or" stands between the names after it. A kind and a part
  are read as in a citation, so `Thm. 2.3 (ii)` repeats `Theorem 2.3(ii)`. The report shows the
  heading as I wrote it.
- A heading that begins with "published" has no arrow, and covers no citation. It's `not needed` if
  that result is now the pair of an unchanged one.
- A "draft" line begins with `draft:`, and a "published" line with that word, a name and a colon.
  They have to be in the report's order. Only the spaces at their ends may differ.
- A row that has a standing assumption in either version counts as one. Choosing one of its pieces
  or candidates accepts them all, but each of two that were merged needs its own entry.
- An entry waits only for what the draft refers to or is under, and not for what just its published
  statement refers to.
- An entry doesn't lapse when it gains an "unlike" line.
- A part from my right side is written with no spaces, as in `Lemma~1.1(b)`.
- No entry covers a citation with a loose `e` or `g` in its note, as in `Lemma 1.2(d) and (e)`. That
  may be a part, though it's otherwise read as half of "e.g.".

Pairing
- Two results are paired only if their statements are alike, and the pair clearly beats every rival
  on both sides. Otherwise the result is "unclear", with its candidates, or "removed".
- In rule 13, a statement is "like" mine if it shares enough to be paired with it. Every such result
  with my proof is a candidate, and no other result's pair changes. A piece of a split result, or
  one that others were merged into, isn't anyone's pair there.
- Two proofs are the same by their own text, wherever their references lead.
- Results that were merged count as altered.
- A proof "uses" the results that it names. The equations that it names don't affect the pairing.

Citations
- Each use of the key is one citation, even in a comment, and its place is the key's line and
  column. A `\bibitem` isn't one. A thesis with no use of the key is an error.
- A capital E or G in a note is read as a D is, unless it's half of "E.g.", however that's spaced.
- A cited range takes in the draft's results between its ends, of their kind if they have the same.
  "Between" goes by the order of the marks, and a published range is read in the same way.
- A range with an end that no draft result has takes in nothing, and its entry has just its ends.
- For the entry's lines, any dash, dots, or a word such as "through" or "up to" makes a range, and a
  macro such as `\lemmas` is a kind. That goes for a statement's references too.
- A shortened end takes its missing levels from the first end, if a draft result has that number.
  The `(3)` of `Lemma 1.1(1)--(3)` isn't one. With no kind, any end with fewer levels may be one.
- A range with no kind, or with an end of the wrong kind, gets an "if it means" line for each result
  from the first that has one number to the last that has the other. It may be of pages or sections,
  so it's one to update by hand, whatever those lines say.
- A number ends before `ff`, `sq`, `sqq`, or a small Roman numeral of several letters. `Lemma
  1.2ff.` has a line for Lemma 1.2 alone, and `1.2f` is another number.
- A range in a note is updated if it's a kind's plural and two numbers joined by `--`, `-`, `–` or
  "to", and neither end gets another kind. The plural may be short or a macro, as in `Thms.`.
- A range at the end of a list, as in `Lemmas 1.1, 1.3--1.5`, is left as it is. `Lemma 1.1 and
  Lemmas 1.3--1.5` is updated.
- A range isn't updated by its ends alone. Each result between them has to be unchanged, or covered
  as if it were named with no part. So an entry for a removed one, or with two names after its
  arrow, doesn't free the range.
- The new range has to take in the new name of each of its results, and nothing else but the other
  pieces of one that was split. Their order between the ends doesn't matter.
- A range that runs backward, in either version, is left as it is.
- A new name gets a `~` where it would run into the word before it, so `Lemma1` may become
  `Lemma~A`. A macro for a kind, such as `\lem`, becomes a plain word if the kind changes.
- A cited result has to match a draft result in both kind and number.
- A citation with no note is of the paper as a whole, unless a result is named within about 60
  characters in its paragraph, or a number is joined to it, as in `\cite{key}, 2.4`. It's listed and
  left alone, even with `--new-key`.
- A list or a range is joined to a citation as a whole, if its first or nearest number has a period.
- The place of a "loc. cit." is that of its first letter, and it's shown as written, on one line,
  through its last period. It changes no other entry, even one that names the same result.
- Braces, a comment or a change of font may stand inside it, as in `\emph{ibid}.`. Without its
  periods it isn't one, and nor is "ibidem".
- For a "loc. cit.", a citing command is any that has "cite" in its name, balanced notes and an
  argument in braces. It has my key if any of its keys is mine, as in `\cite{other,key}` or
  `\cites{other}{key}`. `\myref{key}` isn't one, and nor is a `\bibitem`.
- A "loc. cit." looks back past a `\nocite` or a commented-out command, unless that has my key. A
  command is commented out if a `%`, other than `\%`, comes before it on its line.
- The number in `\emph{ibid.}, 2.4` isn't joined to it, so that's of the paper as a whole.

Files
- A copy keeps its path below the working folder. A file that's given by an absolute path, or one
  with `..`, keeps just its name.
- If `--out` already has a different file by one of those names, nothing is written.
