import ./paper

fn report_on(texts: [Text]) -> Text {
  compared = comparison.compare(
    paper.read("## Lemma 1 Tori are affine.\n## Lemma 2 Conics are rational."),
    paper.read("## Lemma 2 Tori are affine."),
  )
  chapters = List.filled_by(texts.size, at => review.chapter("file{at}", texts[at], "AB", compared))
  of_citations(chapters, compared, "AB")
}

test "a wrong kind or a bare number gets a hint, and no update" {
  text = report_on([`\cite[Theorem 1]{AB} \cite[2]{AB}`])
  expect text.contains(
    "Theorem 1: NOT MARKED in the draft\n  if it means Lemma 1 → Lemma 2: unchanged\n"
  )
  expect text.contains("names of results\n  if it means Lemma 2: REMOVED")
  expect text.contains("Citations updated (0)")
}

const notes: List<Text> = ["", "Lemma 1", "Lemma 2", "Lemmas 1 and 2", "Lemma 3", "p. 4"]

test "every citation appears exactly once, even if it's repeated on a line" (files: [List<u8>; 2]) {
  var texts = List<Text>(), places = List<Text>()
  for file, picks in files {
    var text = ""
    for pick in picks {
      text.add("\\cite[{notes[pick % notes.size]}]\{")
      places.push("file{file}:1:{text.size + 1}")
      text.add(`AB}`)
    }

    texts.push(text)
  }

  report = report_on(texts)
  listed = report.lines().filter(line => line.starts_with("file"))
  expect listed.map(line => Text(line.cut_text(": ").0)).sorted() == places.sorted()
}

// Each is a citation's note, with the section that it belongs in and the rest of its entry.
table Case | note: Str | section: Section | rest: Str {
  whole    | ""        | :whole_paper     | ""
  moved    | "Lemma 1" | :updated         | "  now \\cite[Lemma 2]\{AB}\n  Lemma 1 → Lemma 2: unchanged\n"
  removed  | "Lemma 2" | :changed         | "  Lemma 2: REMOVED, or rewritten past recognition\n"
  unknown  | "Lemma 3" | :by_hand         | "  Lemma 3: NOT MARKED in the draft\n"
}

test "each entry is under its own heading, which counts it" (files: [List<Case>; 2]) {
  var expected = ""
  for section in Section.all {
    var entries = List<Text>()
    for file, cases in files {
      for line, case in cases {
        if case.section != section { continue }
        place = "file{file}:{line + 1}:{case.note.size + 9}"
        entries.push("{place}: \\cite[{case.note}]\{AB}\n{case.rest}")
      }
    }

    expected.add("\n" + heading("{section.title} ({entries.size})") + entries.join(""))
  }

  texts = files.map(cases => cases.map(case => "\\cite[{case.note}]\{AB}\n").join(""))
  expect report_on(texts) == expected
}

// Of five lemmas, the one with this number gains an assumption.
fn report_with_change(changed: Int, text: Str) -> Text {
  var draft = ""
  for at, wording in ["Tori split", "Flips end", "Conics lift", "Nodes smooth", "Pencils exist"] {
    draft.add("## Lemma 1.{at + 1} {wording} if $p > {at + 1}$.\n")
  }

  compared = comparison.compare(paper.read(draft), paper.read(draft.replace("> {changed}", "> 9")))
  of_citations([review.chapter("thesis", text, "AB", compared)], compared, "AB")
}

test "a citation of a range is warned of a lemma inside it" {
  text = report_with_change(2, `\cite[Lemmas 1.1--1.3]{AB}`)
  expect text.contains("split, altered or removed (1)")
  expect text.contains("  Lemma 1.2 → Lemma 1.2: ALTERED, ASSUMPTIONS CHANGED\n")
}

const range_forms: List<Text> = [
  `\cite[Lemmas @]{AB}`,
  `\cite[Lemma~@]{AB}`,
  `\citep[see][Lemmas @, p.~3]{AB,C}`,
  `Lemmas @ of \cite{AB}`,
]

test "a range is reported like each of the lemmas in it, once" {
  form = each(range_forms)
  dash = each("--", "—", " through ", " to Lemma ")
  for (first, last) in [(1, 2), (2, 4), (1, 5)] {
    for changed in 1..=5 {
      text = report_with_change(changed, form.replace("@", "1.{first}{dash}1.{last}"))
      expect text.contains("split, altered or removed (1)") == (first <= changed <= last)
      for number in 1..=5 {
        expect text.count("Lemma 1.{number} →") == if first <= number <= last { 1 } else { 0 }
      }
    }
  }
}

test "a result that's named after a citation isn't taken for the paper as a whole" {
  citing = each(`\cite{AB}, 1.2.`, `\cite{AB}, Lemma~$1.2$.`, `\cite{AB} (the cited Lemma 1.2).`)
  text = report_with_change(2, citing)
  expect text.contains("as a whole (0)") and text.contains("Lemma 1.2: ALTERED")
}

test "however a result is named beside a citation, the entry says what became of it" {
  form = each(`\cite{AB}, @.`, `\cite{AB}~@ and \cite{C}`, `By @ of \cite{AB}`, `@ in~\cite{AB}`)
  name = each("Lemma 1.2", "lemma~$1.2$", `\emph{Lemma} 1.2`, "the cited Lemma 1.2", "1.2", "(1.2)")
  text = report_with_change(2, form.replace("@", name))
  expect text.contains("as a whole (0)") and text.count("Lemma 1.2: ALTERED") == 1
}

test "a number that's only near a citation isn't one of its results" {
  citing = each(
    `We use \cite{AB} in Section 1.2.`,
    `Section 1.2 follows \cite{AB}.`,
    `In \cite{AB}, 2 cases are open.`,
    `\cite{AB} and \textcite[Lemma 1.2]{C}`,
    `\cite{AB} and \Citet[Lemma 1.2]{C}`,
  )
  expect report_with_change(2, citing).contains("as a whole (1)")
}
