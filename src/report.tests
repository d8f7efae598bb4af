import scan
import ./helpers { compare_texts, one_of }
import ./names { Span }

fn two_lemmas() -> Comparison {
  compare_texts(
    "## Lemma 1 Tori are affine.\n## Lemma 2 Conics are rational.",
    "## Lemma 2 Tori are affine.",
  )
}

fn report_on(texts: [Text]) -> Text {
  compared = two_lemmas()
  chapters = List.filled_by(texts.size, at => review.chapter("file{at}", texts[at], "AB", compared))
  of_citations(chapters, compared, "AB")
}

test "a wrong kind or a bare number gets a hint, and no update" {
  text = report_on([`\cite[Theorem 1]{AB} \cite[2]{AB}`])
  expect text.contains(
    "Theorem 1: NOT MARKED in the draft\n  if it means Lemma 1 → Lemma 2: unchanged\n"
  )
  expect text.contains("names of results\n  if it means Lemma 2: REMOVED")
  expect text.contains("Citations updated (0)")
}

const notes: List<Text> = ["", "Lemma 1", "Lemma 2", "Lemmas 1 and 2", "Lemma 3", "p. 4"]

test "every citation appears exactly once, even if it's repeated on a line" (files: [List<u8>; 2]) {
  var texts = List<Text>(), places = List<Text>()
  for file, picks in files {
    var text = ""
    for pick in picks {
      text.add("\\cite[{one_of(notes, pick)}]\{")
      places.push("file{file}:1:{text.size + 1}")
      text.add(`AB}`)
    }

    texts.push(text)
  }

  report = report_on(texts)
  listed = report.lines().filter(line => line.starts_with("file"))
  expect listed.map(line => Text(line.cut_text(": ").0)).sorted() == places.sorted()
}

// Each is a citation's note, with the section that it belongs in and the rest of its entry.
table Case | note: Str | section: Section | rest: Str {
  whole    | ""        | :whole_paper     | ""
  moved    | "Lemma 1" | :updated         | "  now \\cite[Lemma 2]\{AB}\n  Lemma 1 → Lemma 2: unchanged\n"
  removed  | "Lemma 2" | :changed         | "  Lemma 2: REMOVED, or rewritten past recognition\n"
  unknown  | "Lemma 3" | :by_hand         | "  Lemma 3: NOT MARKED in the draft\n"
}

test "each entry is under its own heading, which counts it" (files: [List<Case>; 2]) {
  var expected = ""
  for section in Section.all {
    var entries = List<Text>()
    for file, cases in files {
      for line, case in cases {
        if case.section != section { continue }
        place = "file{file}:{line + 1}:{case.note.size + 9}"
        entries.push("{place}: \\cite[{case.note}]\{AB}\n{case.rest}")
      }
    }

    expected.add("\n" + heading("{section.title} ({entries.size})") + entries.join(""))
  }

  texts = files.map(cases => cases.map(case => "\\cite[{case.note}]\{AB}\n").join(""))
  expect report_on(texts) == expected
}

// Of five lemmas, the one with this number gains an assumption.
fn report_with_change(changed: Int, text: Str) -> Text {
  var draft = ""
  for at, wording in ["Tori split", "Flips end", "Conics lift", "Nodes smooth", "Pencils exist"] {
    draft.add("## Lemma 1.{at + 1} {wording} if $p > {at + 1}$.\n")
  }

  compared = compare_texts(draft, draft.replace("> {changed}", "> 9"))
  of_citations([review.chapter("thesis", text, "AB", compared)], compared, "AB")
}

test "a citation of a range is warned of a lemma inside it" {
  text = report_with_change(2, `\cite[Lemmas 1.1--1.3]{AB}`)
  expect text.contains("split, altered or removed (1)")
  expect text.contains("  Lemma 1.2 → Lemma 1.2: ALTERED, ASSUMPTIONS CHANGED\n")
}

const range_forms: List<Text> = [
  `\cite[Lemmas @]{AB}`,
  `\cite[Lemma~@]{AB}`,
  `\citep[see][Lemmas @, p.~3]{AB,C}`,
  `Lemmas @ of \cite{AB}`,
]

test "a range is reported like each of the lemmas in it, once" {
  form = each(range_forms)
  dash = each("--", "—", " through ", " to Lemma ")
  for (first, last) in [(1, 2), (2, 4), (1, 5)] {
    for changed in 1..=5 {
      text = report_with_change(changed, form.replace("@", "1.{first}{dash}1.{last}"))
      expect text.contains("split, altered or removed (1)") == (first <= changed <= last)
      for number in 1..=5 {
        expect text.count("Lemma 1.{number} →") == if first <= number <= last { 1 } else { 0 }
      }
    }
  }
}

test "a result that's named after a citation isn't taken for the paper as a whole" {
  citing = each(`\cite{AB}, 1.2.`, `\cite{AB}, Lemma~$1.2$.`, `\cite{AB} (the cited Lemma 1.2).`)
  text = report_with_change(2, citing)
  expect text.contains("as a whole (0)") and text.contains("Lemma 1.2: ALTERED")
}

test "however a result is named beside a citation, the entry says what became of it" {
  form = each(`\cite{AB}, @.`, `\cite{AB}~@ and \cite{C}`, `By @ of \cite{AB}`, `@ in~\cite{AB}`)
  name = each("Lemma 1.2", "lemma~$1.2$", `\emph{Lemma} 1.2`, "the cited Lemma 1.2", "1.2", "(1.2)")
  text = report_with_change(2, form.replace("@", name))
  expect text.contains("as a whole (0)") and text.count("Lemma 1.2: ALTERED") == 1
}

test "a number that's only near a citation isn't one of its results" {
  citing = each(
    `We use \cite{AB} in Section 1.2.`,
    `Section 1.2 follows \cite{AB}.`,
    `In \cite{AB}, 2 cases are open.`,
    `In \cite{AB}, 2 or 1.2 is enough.`,
    `\cite{AB}, J.H. Silverman's book`,
    `\def\arraystretch{1.2} Data from \cite{AB}`,
    `\cite{AB} and \textcite[Lemma 1.2]{C}`,
    `\cite{AB} and \Citet[Lemma 1.2]{C}`,
  )
  expect report_with_change(2, citing).contains("as a whole (1)")
}

// A piece of a thesis. If it's a citing command, `has_key` says whether it has my key.
table Piece   | text: Str                           | has_key: Bool? {
  mine        | `\cite[Lemma 1]{AB}`                | true
  shared      | `\Citep*[see][p.~3] {C, AB}`        | true
  second_key  | `\cites(ibid.)()[1]{C} [ibid.]{AB}` | true
  with_volume | `\volcite{2}[ibid.]{AB}`            | true
  with_angles | `\cite<ibid.>{AB}`                  | true
  with_ibid   | `\cite[{[}ibid.{]}]{AB}`            | true
  other       | `\textcite[loc. cit.]{C}`           | false
  longer_key  | `\cite{ABC}`                        | false
  unprinted   | `\nocite{C}`                        | none
  my_nocite   | `\nocite{AB}`                       | true
  comment     | "%"                                 | none
  label       | `\label{AB}`                        | none
  bibitem     | `\bibitem{C}`                       | none
  macros      | `\ibid. \loccit \op. cit.`          | none
  near_misses | "stop. Cit. ibidem, loc. citato"    | none
  lemma       | "Lemma~2 of"                        | none
  number      | ", 1.2"                             | none
  prose       | "a recited line of some length, é"  | none
  paragraph   | "\n\n"                              | none
}

// Words that point back, with what stands on each side of them.
type Phrase { words: u8, gap: u8, is_upper: Bool, wrapper: u8 }
type Passage = piece(Piece) | phrase(Phrase)

const phrases: List<Text> = ["loc.@cit.", "Op.@Cit.", "ibid.", `loc.}@\emph{cit.`, `ibid\/}.`]
const phrase_gaps: List<Text> = ["", " ", "~", `\ `, `\,`, "\n", "\r\n  ", "%\n", "\u{a0}", `\@ `]
const phrase_wrappers: List<Text> = ["@", "(@)", `\emph{@}`, `{\it @}`, `\\@`, "“@”", "% @"]

fn Phrase.written(self) -> Text {
  text = one_of(phrases, @words).replace("@", one_of(phrase_gaps, @gap))
  if @is_upper { text.upper_ascii() } else { text }
}

test "a loc. cit. is a citation exactly if my key was cited last, and disturbs no other" (
  passages: List<Passage>,
) {
  set_time_limit(120s)

  // In `without`, other letters stand for the words, so that all else keeps its place.
  var text = "", without = "", is_mine = false, expected = List<Span>()
  for passage in passages {
    match passage {
      :piece(piece) => {
        is_commented = (text.cut_last('\n').1 else text).has('%')
        if piece.has_key is some(has_key) and (has_key or not is_commented) { is_mine = has_key }
        text.add("{piece.text} ")
        without.add("{piece.text} ")
      }
      :phrase(phrase) => {
        wrapper = one_of(phrase_wrappers, phrase.wrapper)
        words = phrase.written()
        start = text.size + wrapper.cut('@').0.size
        if is_mine { expected.push(Span { start, end: start + words.size }) }
        text.add(wrapper.replace("@", words) + " ")
        without.add(wrapper.replace("@", words.replace("i", "z").replace("I", "Z")) + " ")
      }
    }
  }

  compared = two_lemmas()
  chapter = review.chapter("file0", text, "AB", compared)
  pointing = chapter.items.filter(item => expected.has(item.citation.command))
  others = chapter.items.filter(item => not expected.has(item.citation.command))
  expect pointing.map(item => item.citation.command) == expected
  expect pointing.all(item => item.verdict is not :updated(_))
  expect others == review.chapter("file0", without, "AB", compared).items
  expect chapter.items.map(item => item.citation.key.start).is_sorted()

  lines = of_citations([chapter], compared, "AB").lines()
  for span in expected {
    place = scan.position(text, span.start)
    shown = "file0:{place.line}:{place.column}: {one_line(span.of(text))}"
    expect lines.count(line => line == shown) == 1
  }
}

test "a loc. cit. is reported as a citation with no note would be there" {
  before = each("", "Lemma~1.2 of ", "(1.2) in ", "Lemma 1.2\n\n", `\cite[Lemma 1.2]{AB}, `)
  after = each("", ", Lemmas 1.1--1.3", ", 1.2", " (Lemma 1.3)", ` and \cite[Lemma 1.2]{C}`)
  text = "\\cite[Lemma 1.1]\{AB}\n\n{before}@{after}"

  // The key of "\cite{AB}" is six columns in.
  column = before.cut_last('\n').1?.size else before.size
  expect report_with_change(2, text.replace("@", "loc.~cit."))
    == report_with_change(2, text.replace("@", `\cite{AB}`))
      .replace(":{column + 7}: \\cite\{AB}", ":{column + 1}: loc.~cit.")
      .replace(
        "a result is named beside it, outside its brackets",
        "it points back to an earlier citation",
      )
}

test "a loc. cit. doesn't point back into another file" {
  expect not report_on([`\cite{AB}`, "Lemma 2 of loc. cit."]).contains("file1")
}

// Returns the lemmas that an entry has a line for, by the last level of their numbers.
fn listed(citing: Str) -> List<Int> {
  report_with_change(2, citing).lines().filter_map(line => {
    number = try line.trim_prefix("  if it means").trim().strip_prefix("Lemma 1.")
    number.cut(' ').0.to_int()
  })
}

// An @ stands for the kind and the numbers, or for one number.
const placings: List<Text> = [
  `\cite[@]{AB}`,
  `\citep[see][@, p.~7]{AB,C}`,
  `\cite{AB}, @.`,
  `By @ of \cite{AB}`,
  "\\cite\{AB}\n\nSee @ in loc. cit.",
]

const kind_words: List<Text> = ["", "Lemmas ", "Lem.~", `\lemmas~`, `\lem `, "Theorems "]
const number_forms: List<Text> = ["@", "$@$", "@(a)"]
const list_joints: List<Text> = [", ", " and ", ", or~", ` \& `]

const range_joints: List<Text> = [
  "--",
  "-",
  "—",
  "−",
  " to ",
  " up to ",
  " until ",
  `\textendash `,
  `\textemdash{}`,
  `\nobreakdash--`,
  `, \dots, `,
  ", ..., ",
]

type Level = Int where 1 <= it <= 5
type Cited { placing: u8, word: u8, form: u8, joint: u8 }

fn Cited.written(self, numbers: [Text], joints: [Text]) -> Text {
  set = numbers.map(number => one_of(number_forms, @form).replace("@", number))
  one_of(placings, @placing)
    .replace("@", one_of(kind_words, @word) + set.join(one_of(joints, @joint)))
}

test "however a range is cited, its entry has a line for each result in it, and no other" (
  cited: Cited,
  ends: [Level; 2],
  is_shortened: Bool,
) {
  set_time_limit(120s)
  (first, last) = (min(ends[0], ends[1]), max(ends[0], ends[1]))
  if first == last { return }

  citing =
    cited.written(["1.{first}", if is_shortened { "{last}" } else { "1.{last}" }], range_joints)
  expect listed(citing).sorted() == List.filled_by(last - first + 1, at => first + at)
}

test "however a list is cited, its entry has a line for each number, and no other" (
  cited: Cited,
  levels: [Level; 3],
) {
  set_time_limit(120s)
  distinct = Set.of(levels).keys()
  citing = cited.written(distinct.map(level => "1.{level}"), list_joints)
  expect listed(citing).sorted() == distinct.sorted().map(level => Int(level))
}

// Returns the report on a note, without the line that shows the note.
fn report_on_note(note: Str, compared: Comparison) -> Text {
  chapter = review.chapter("thesis", "\\cite[{note}]\{AB}", "AB", compared)
  of_citations([chapter], compared, "AB")
    .lines()
    .filter(line => not line.starts_with("thesis"))
    .join("\n")
}

fn numbered_twice() -> Comparison {
  text = `
    ## Lemma 1.1 Tori split.
    ## Lemma 1.2 Flips end if $p > 2$.
    ## Lemma 1.3 Conics lift.
    ## Theorem 3 Nodes smooth.
    ## Remark 1.3 Pencils exist.
    ## Lemma 2 Blowups are proper.
    ## Lemma A.1 Curves are projective.
    ## Lemma A.2 Cubics have lines.
    ## Lemma A.3 Quadrics are rational.
    `
  compare_texts(text, text.replace("> 2", "> 9"))
}

test "a note is listed as its plain form is" {
  (note, plain) = each(
    (`\lemmas~1.1--1.3`, "Lemmas 1.1--1.3"),
    (`Lemmas 1.1\textendash 1.3`, "Lemma 1.1--1.3"),
    ("Lemmas 1.1--3", "Lemma 1.1--1.3"),
    ("Lemmas A.1--3", "Lemma A.1--A.3"),
    ("Lemma 1.2ff.", "Lemma 1.2 ff."),
    ("Lemma 2ff.", "Lemma 2 ff."),
    ("1.2sqq.", "1.2 sqq."),
    ("Lemma 1.2ii", "Lemma 1.2 ii"),
  )
  expect report_on_note(note, numbered_twice()) == report_on_note(plain, numbered_twice())
}

test "an end isn't shortened if a result of its kind has that number, or it's a part" {
  expect report_on_note("Lemmas 1.3--2", numbered_twice()).contains("\n  Lemma 2 → ")
  expect listed(`\cite[Lemma 1.1(1)--(3)]{AB}`) == [1]
}

test "a range of bare numbers is listed in order, with each result that has an end's number" {
  (note, titles) = each(
    ("1.2--1.3", "Lemma 1.2, Lemma 1.3, Theorem 3, Remark 1.3"),
    ("A.1--A.3", "Lemma A.1, Lemma A.2, Lemma A.3"),
  )
  hints = report_on_note(note, numbered_twice())
    .lines()
    .filter_map(line => line.strip_prefix("  if it means "))
  expect hints.map(line => line.cut_text(" →").0).join(", ") == titles
}
