# Notes

## Open questions about the spec
- **How are statements and proofs marked, and how are citations supplied?** The spec doesn't say.
  A paper is a text with LaTeX formulas and lines such as `## Theorem 2.3`, which give the number
  as it's printed. The citations are the `\cite` commands in the thesis's own LaTeX files.
- **What is a symbol?** Turning `\mathbb{Q}` into `\mathbb{C}`, or `GL_n` into `SL_n`, is one-to-one,
  but it makes another theorem. So only variables can be renamed, and standard notation can't.
- **Is an unchanged statement always updated?** The spec says "only when". "Under the assumptions of
  Lemma 2.1" can keep its words while Lemma 2.1 gains an assumption, so such a citation is held back.

## Rules that must always hold
1. My citation is updated only if the statement is unchanged, apart from spacing, reference numbers
   and a one-to-one renaming of symbols.
2. Two results are never paired just because they share a number.
3. Every citation of mine appears exactly once in the report.
4. I'm warned wherever a statement's assumptions changed, even those it takes from another result.
5. When the program can't tell which result is mine, it says so and doesn't guess.
6. Nothing in my thesis changes but the updated citations, and my own files are never overwritten.
