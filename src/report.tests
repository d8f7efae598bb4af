import ./paper

fn report_on(texts: [Text]) -> Text {
  compared = comparison.compare(
    paper.read("## Lemma 1 Tori are affine.\n## Lemma 2 Conics are rational."),
    paper.read("## Lemma 2 Tori are affine."),
  )
  chapters = List.filled_by(texts.size, at => review.chapter("file{at}", texts[at], "AB", compared))
  of_citations(chapters, compared, "AB")
}

test "a wrong kind or a bare number gets a hint, and no update" {
  text = report_on([`\cite[Theorem 1]{AB} \cite[2]{AB}`])
  expect text.contains(
    "Theorem 1: NOT MARKED in the draft\n  if it means Lemma 1 → Lemma 2: unchanged\n"
  )
  expect text.contains("names of results\n  if it means Lemma 2: REMOVED")
  expect text.contains("Citations updated (0)")
}

const notes: List<Text> = ["", "Lemma 1", "Lemma 2", "Lemmas 1 and 2", "Lemma 3", "p. 4"]

test "every citation appears exactly once, even if it's repeated on a line" (files: [List<u8>; 2]) {
  var texts = List<Text>(), places = List<Text>()
  for file, picks in files {
    var text = ""
    for pick in picks {
      text.add("\\cite[{notes[pick % notes.size]}]\{")
      places.push("file{file}:1:{text.size + 1}")
      text.add(`AB}`)
    }

    texts.push(text)
  }

  report = report_on(texts)
  listed = report.lines().filter(line => line.starts_with("file"))
  expect listed.map(line => Text(line.cut_text(": ").0)).sorted() == places.sorted()
}
