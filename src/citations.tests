import ./helpers { made_of }

// Shows each citation's results and its obstacle.
fn found(text: Str) -> List<Text> {
  find(text, "AB").map(citation => {
    titles = citation.results().map(name => name.title()).join(", ")
    if citation.obstacle is some(obstacle) { "{titles} ({obstacle.name})" } else { titles }
  })
}

test "the usual forms are read" {
  text = each(
    `\cite[Theorem~2.3]{AB}`,
    `\citep*[see, e.g.,][Thm.\ 2.3(ii)]{ AB }`,
    `\begin{theorem}[{\Textcite [{cf.~theorem 2.3}] {AB}}]`,
    "é\\cite[Theorem\n  2.3]\{AB}",
    `100\% % \cite[Theorem 2.3]{AB}`,
  )
  expect found(text) == ["Theorem 2.3"]
  expect found(`\cite[Lemmas 1 and 2; Cor.~3]{AB}`) == ["Lemma 1, Lemma 2, Corollary 3"]
  expect found(`\cite[Lemmas 1--3]{AB}`) == ["Lemma 1, Lemma 3"]
}

test "other works, the bibliography and plain text aren't citations" {
  expect found(`\cite[Lemma 1]{ABC} \cite{CAB,ab} \bibitem[X]{AB} the line AB, say`).is_empty()
}

test "a citation of the whole paper has no results" {
  expect found(`\cite[Lemma 1]{C} and \cite{C,AB} and \cite[Lemma 2]{D}`) == [""]
  expect found("Lemma 1\n\n\\cite\{AB}\n\nLemma 2") == [""]
}

test "what can't be rewritten safely is still found" {
  (text, shown) = each(
    (`\cite[Lemma 1]{C,AB}`, "Lemma 1 (several_keys)"),
    ("\\cite[Lemma 1]\{C, % Also:\n  AB}", "Lemma 1 (several_keys)"),
    (`\cite[Lemmas 1--3, p.~5]{AB}`, "Lemma 1, Lemma 3 (range)"),
    (`\cite[Lemmas 1--3 and 5]{AB}`, "Lemma 1, Lemma 3 (range)"),
    (`\cite[Lemmas 1, 3--5]{AB}`, "Lemma 1, Lemma 3, Lemma 5 (range)"),
    (`\cite[Lemma 1--3]{AB}`, "Lemma 1 (other_text)"),
    (`\cite[Lemma 1, 2]{AB}`, "Lemma 1 (other_text)"),
    (`\cite[Lemma 1, p.~5]{AB}`, "Lemma 1 (other_text)"),
    (`\cite[proof of][Lemma 1]{AB}`, "Lemma 1 (other_text)"),
    (`\cite[\S 2]{AB}`, " (other_text)"),
    (`Lemma 1 of \cite{AB}`, "Lemma 1 (outside_note)"),
    (`\cite{AB}*{Lemma 1}`, "Lemma 1 (outside_note)"),
    (`\myref{Lemma 1}{AB}`, "Lemma 1 (unknown_command)"),
    (`\cites[Lemma 1]{C}[Lemma 2]{AB}`, "Lemma 2 (unknown_command)"),
  )
  expect found(text) == [shown]
}

test "a citation has its place and its bare numbers" {
  [_, second] = find("\\cite\{AB}\né \\cite[(2.3), p.~5]\{AB}", "AB") else panic("there are two")
  expect (second.line, second.column) == (2, 22)
  expect second.hints.filter(hint => hint.is_bare).map(hint => hint.number) == ["2.3", "5"]
}

const scraps: List<Text> = [
  `{AB}`,
  `\cite`,
  "[",
  "]",
  `{`,
  `}`,
  "Lemma 1",
  "Lemmas",
  " ",
  "\n",
  "%",
  "é",
  `\`,
  "2.",
  "(",
  "see",
]

test "whatever surrounds it, each use of the key is found once" (picks: List<u8>) {
  set_time_limit(120s)
  text = made_of(scraps, picks)
  keys = find(text, "AB").map(citation => citation.key.start)
  expect keys.size == text.count("AB") and Set.of(keys).size == keys.size
}

test "a bibitem hides only its own key" {
  expect found(`\bibitem[{A}(2020)]{AB} See \cite[Lemma 1]{AB}.`) == ["Lemma 1"]
  expect found("\\bibitem[X]\{C}\n\n\\cite[Lemma 1]\{AB}") == ["Lemma 1"]
  expect found("\\bibitem[see \\cite\{AB}]\{C}") == [""]
}

test "a loc. cit. may have a comment, a thin space or a change of font in it" {
  words = each("loc.% sic\n  cit.", "op.\u{2009}cit.", `loc.$\,$cit.`, `{\it op.\/} {\it cit}.`)
  expect found("\\cite[Lemma 1]\{AB}, and Lemma 2 of {words}")
    == ["Lemma 1", "Lemma 2 (points_back)"]
}

test "a citing command doesn't take in the text after it" {
  text = each(
    `\cite{AB} {ibid.}`,
    `\cite{AB}[ibid.]`,
    `\cites{AB}{C} {\em ibid.}`,
    `\cite{AB} \cite ibid.`,
  )
  expect found(text) == ["", ""]
}

test "a loc. cit. looks back past a command that prints nothing" {
  silent = each(
    `\nocite{C}`,
    `\nocite{*}`,
    `% \cite{C} and \cite{D}`,
    `\\% \cite{C}`,
    "% \\cite\{C,\n% D} \\cite\{E}",
  )
  expect found("\\cite\{AB} {silent}\n\nLemma 2 of loc. cit.") == ["", "Lemma 2 (points_back)"]
  expect found("\\cite\{F} {silent}\n\nLemma 2 of loc. cit.") == []
}

test "it doesn't look past one that has my key, or one that's only near a comment" {
  mine = each(`\nocite{C,AB}`, `% \cite{AB}`)
  expect found("\\cite\{C} {mine}\n\nLemma 2 of loc. cit.") == ["", "Lemma 2 (points_back)"]
  for printed in [`100\% \cite{C}`, "% sic\r\n\\cite\{C}", `\cite{C} % sic`, `\notecite{C}`] {
    expect found("\\cite\{AB} {printed}\n\nLemma 2 of loc. cit.") == [""]
  }
}

const pointing_scraps: List<Text> = [
  "loc",
  "op",
  "cit",
  "ibid",
  ".",
  "~",
  "(",
  "<",
  "*",
  "s",
  "\u{a0}",
]

test "whatever surrounds it, a loc. cit. runs from a first letter to a period" (picks: List<u8>) {
  set_time_limit(120s)
  all = scraps + pointing_scraps + ["ibid.", "loc.", "cit."]
  text = `\cite{AB}` + made_of(all, picks)
  for citation in find(text, "AB").filter(each => each.points_back) {
    words = citation.command.of(text)
    expect words.ends_with(".") and ["loc", "op", "ibid"].any(word => words.starts_with(word))
  }
}
