import ./paper

fn example() -> Comparison {
  comparison.compare(paper.read(draft.utf8_lossy()), paper.read(published.utf8_lossy()))
}

const draft: [u8] = embed "../example/draft.txt"
const published: [u8] = embed "../example/published.txt"

fn reviewed(text: Str) -> Chapter { chapter("thesis.tex", text, "AB", example()) }

test "an update keeps the citation's own style" {
  (before, after) = each(
    (`Lemma~1.2(ii)`, `Lemma~1.3(ii)`),
    (`see cor.\ 2.5`, `see cor.\ 4.3`),
    (`Lemma 1.3`, `Proposition 1.2`),
    (`Lem.1.3`, `Prop.~1.2`),
    (`Lemmas 1.2 and 1.3`, `Lemma 1.3 and Proposition~1.2`),
    (`Def. 1.1; Lemma 1.2`, `Def. 1.1; Lemma 1.3`),
  )
  expect reviewed("é \\cite[{before}]\{AB}\r\n").rewritten("AB") == "é \\cite[{after}]\{AB}\r\n"
}

test "any other citation is left as it is" {
  (note, verdict) = each(
    ("Lemma 1.4", Verdict.changed),
    ("Proposition 2.1", Verdict.changed),
    ("Corollary 2.2", Verdict.changed),
    ("Theorem 2.3(i)", Verdict.changed),
    ("Lemmas 1.2 and 1.4", Verdict.changed),
    ("Theorem 2.4, p.~7", Verdict.changed),
    ("Lemma 1.2, p.~7", Verdict.by_hand),
    ("Theorem 1.2", Verdict.by_hand),
    ("Lemmas 1.2 and 9.9", Verdict.by_hand),
    ("1.2", Verdict.by_hand),
    ("", Verdict.whole_paper),
  )
  text = "\\cite[{note}]\{AB}"
  expect reviewed(text).items.map(item => item.verdict) == [verdict]
  expect reviewed(text).rewritten("New") == text
}

// Each is a piece of a thesis, and what it should become.
table Scrap  | before: Str                  | after: Str {
  moved      | `\cite[Lemma 1.2]{AB}`       | `\cite[Lemma 1.3]{New}`
  promoted   | `\citep[see][Lemma 1.3]{AB}` | `\citep[see][Proposition 1.2]{New}`
  altered    | `\cite[Theorem 2.4]{AB}`     | `\cite[Theorem 2.4]{AB}`
  shared     | `\cite[Lemma 1.2]{AB,C}`     | `\cite[Lemma 1.2]{AB,C}`
  other_work | `\cite[Lemma 1.2]{C}`        | `\cite[Lemma 1.2]{C}`
  whole      | `\cite{AB}`                  | `\cite{AB}`
  own_lemma  | " Lemma 1.2 "                | " Lemma 1.2 "
  open       | "[é"                         | "[é"
  close      | "]\r\n"                      | "]\r\n"
}

test "nothing changes but the updated citations" (scraps: List<Scrap>) {
  expect reviewed(scraps.map(scrap => scrap.before).join("")).rewritten("New")
    == scraps.map(scrap => scrap.after).join("")
}
