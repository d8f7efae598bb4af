import ./acceptance_file
import ./helpers { compare_texts, made_of, one_of }
import ./new_names { NewName }
import ./planned

fn example() -> Comparison { compare_texts(draft.utf8_lossy(), published.utf8_lossy()) }

const draft: [u8] = embed "../example/draft.txt"
const published: [u8] = embed "../example/published.txt"

fn reviewed(text: Str) -> Chapter { chapter("thesis.tex", text, "AB", example()) }

test "an update keeps the citation's own style" {
  (before, after) = each(
    (`Lemma~1.2(ii)`, `Lemma~1.3(ii)`),
    (`see cor.\ 2.5`, `see cor.\ 4.3`),
    (`Lemma 1.3`, `Proposition 1.2`),
    (`Lem.1.3`, `Prop.~1.2`),
    (`Lemmas 1.2 and 1.3`, `Lemma 1.3 and Proposition~1.2`),
    (`Def. 1.1; Lemma 1.2`, `Def. 1.1; Lemma 1.3`),
  )
  expect reviewed("é \\cite[{before}]\{AB}\r\n").rewritten("AB") == "é \\cite[{after}]\{AB}\r\n"
}

test "any other citation is left as it is" {
  (note, verdict) = each(
    ("Lemma 1.4", Verdict.changed(none)),
    ("Proposition 2.1", Verdict.changed(none)),
    ("Corollary 2.2", Verdict.changed(none)),
    ("Theorem 2.3(i)", Verdict.changed(none)),
    ("Lemmas 1.2 and 1.4", Verdict.changed(none)),
    ("Theorem 2.4, p.~7", Verdict.changed(:other_text)),
    ("Lemma 1.2, p.~7", Verdict.by_hand(:other_text)),
    ("Theorem 1.2", Verdict.by_hand(none)),
    ("Lemmas 1.2 and 9.9", Verdict.by_hand(none)),
    ("1.2", Verdict.by_hand(:other_text)),
    ("Lemmas 1.2--1.3", Verdict.by_hand(:range)),
    ("Lemmas 1.2--1.4", Verdict.changed(:range)),
    ("", Verdict.whole_paper),
  )
  text = "\\cite[{note}]\{AB}"
  expect reviewed(text).items.map(item => item.verdict) == [verdict]
  expect reviewed(text).rewritten("New") == text
}

// Each is a piece of a thesis, and what it should become.
table Scrap  | before: Str                  | after: Str {
  moved      | `\cite[Lemma 1.2]{AB}`       | `\cite[Lemma 1.3]{New}`
  promoted   | `\citep[see][Lemma 1.3]{AB}` | `\citep[see][Proposition 1.2]{New}`
  altered    | `\cite[Theorem 2.4]{AB}`     | `\cite[Theorem 2.4]{AB}`
  shared     | `\cite[Lemma 1.2]{AB,C}`     | `\cite[Lemma 1.2]{AB,C}`
  other_work | `\cite[Lemma 1.2]{C}`        | `\cite[Lemma 1.2]{C}`
  whole      | `\cite{AB}`                  | `\cite{AB}`
  own_lemma  | " Lemma 1.2 "                | " Lemma 1.2 "
  open       | "[é"                         | "[é"
  close      | "]\r\n"                      | "]\r\n"
}

test "nothing changes but the updated citations" (scraps: List<Scrap>) {
  expect reviewed(scraps.map(scrap => scrap.before).join("")).rewritten("New")
    == scraps.map(scrap => scrap.after).join("")
}

// Lemma 1 keeps its kind, and the others don't.
fn rearranged() -> Comparison {
  compare_texts(
    "## Lemma 1 Tori are affine.\n## Lemma 2 Flips end.\n## Lemma 3 Conics split.",
    "## Lemma A Tori are affine.\n## Claim 1 Flips end.\n## Theorem 12 Conics split.",
  )
}

test "a new name doesn't run into the word before it" {
  (before, after) = each(("Lemma1", "Lemma~A"), ("Lemmas 1 and2", "Lemma A and~Claim~1"))
  found = chapter("thesis.tex", "\\cite[{before}]\{AB}", "AB", rearranged())
  expect found.rewritten("AB") == "\\cite[{after}]\{AB}"
}

table Word | text: Str | is_plural: Bool {
  lemma    | "Lemma"   | false
  short    | "lem."    | false
  lemmas   | "Lemmas"  | true
}

type Number = Int where 1 <= it <= 3
type Named { word: Word, gap: u8, numbers: [Number; 2], has_part: Bool }

const gaps: List<Text> = ["", " ", "~", `\ `, "\n"]

test "an updated citation reads back as the names that were chosen" (first: Named, more: Named?) {
  note = (if more is some(second) { [first, second] } else { [first, first] }).map(named => {
    "{named.word.text}{one_of(gaps, named.gap)}{named.numbers[0]}"
      + (if named.has_part { "(ii)" } else { "" })
      + (if named.word.is_plural { " and {named.numbers[1]}" } else { "" })
  })

  found = chapter("thesis.tex", "\\cite[{note.join("; ")}]\{AB}", "AB", rearranged())
  [item] = found.items else panic("there's one citation")
  [again] = citations.find(found.rewritten("New"), "New") else panic("it has the new key")
  :updated(renumberings) = item.verdict else panic("it's updated")
  expect renumberings.flat_map(each => each.names) == again.results().map(name => NewName { name })
    and again.obstacle is none
}

const loose_scraps: List<Text> = [
  `\cite[Lemma 1]{AB}`,
  `\cite[`,
  "Lemma 2",
  `]{AB}`,
  `{AB}`,
  "[",
  "]",
  `{`,
  `}`,
  " ",
]

test "however citations are nested, just the updated ones change" (picks: List<u8>) {
  text = made_of(loose_scraps, picks)
  found = chapter("thesis.tex", text, "AB", rearranged())
  edited = found.rewritten("New")
  expect edited.count("New") == found.items.count(item => item.verdict is :updated(_))
  expect edited.replace("New", "AB").replace("Lemma A", "Lemma 1").replace("Claim 1", "Lemma 2")
    == text
}

test "an author's macro for a kind isn't turned into another macro" {
  expect reviewed(`\cite[\lem~1.3]{AB}`).rewritten("AB") == `\cite[Prop.~1.2]{AB}`
  expect reviewed(`\cite[\lem~1.2]{AB}`).rewritten("AB") == `\cite[\lem~1.3]{AB}`
}

// Returns the commands in some LaTeX, such as `\lem` or `\\`.
fn commands(text: Str) -> Set<Text> {
  var found = Set<Text>(), at: Size = 0
  while text.bytes[at..].find('\\') is some(offset) {
    start = at + offset
    at = max(text.bytes.skip(start + 1, names.letters), start + 2)
    found.add(text[start..at])
  }

  found
}

test "an update never makes a command that the citation didn't have" {
  start = each("", "see", "see ", `\\`, `\ `, `{`)
  for word in ["Lemma", `\Lemma`, `\lem`, `\lemmas`] {
    for number in ["1", "~1", `\ 2`, " 3", `~1 and\lem2`] {
      text = "\\cite[{start}{word}{number}]\{AB}"
      edited = chapter("thesis.tex", text, "AB", rearranged()).rewritten("AB")
      expect commands(text).has_all(commands(edited))
    }
  }
}

// Returns a note as it's updated, if it is, when the acceptances with these headings are accepted.
fn updated_note(note: Str, compared: Comparison, accepting: Str = "") -> Text? {
  decisions =
    acceptance_file.read(accepting).map(acceptance => Decision { acceptance, state: :accepted })
  text = "\\cite[{note}]\{AB}"
  edited = chapter("thesis.tex", text, "AB", compared, decisions).rewritten("New")
  if edited == text { return none }
  edited.trim_prefix(`\cite[`).strip_suffix(`]{New}`) else panic("it changed, and kept its key")
}

const headings: List<Str> = [
  "Theorem 2.4 → Theorem 2.1(b)",
  "Theorem 2.3(i) → Theorem 4.1",
  "Theorem 2.3(ii)(a) → Lemma 4.2(1)",
  "Theorem 2.3 → Theorem 4.1, Theorem 4.2",
  "Lemma 1.4",
]

test "an acceptance's right side replaces the cited name and part" {
  (before, after) = each(
    (`see Thm.\ 2.4`, `see Thm.\ 2.1(b)`),
    (`Theorem 2.3\,(i)`, "Theorem 4.1"),
    ("Thm. 2.3 (ii)~(a), e.~g.", "Lem. 4.2(1), e.~g."),
    ("Theorems 2.3(i) and 2.4", "Theorems 4.1 and 2.1(b)"),
    ("Theorems 2.3(i), 2.3(ii)(a)", "Theorem 4.1, Lemma~4.2(1)"),
    ("Lemma 1.2 (c); Theorem 2.3 (i)", "Lemma 1.3 (c); Theorem 4.1"),
  )
  expect updated_note(before, example(), headings.join("\n")) == after
}

test "a citation that isn't covered whole is left as it is" {
  note = each(
    "Theorem 2.3",
    "Theorem 2.3(ii)",
    "Theorem 2.3(i)(a)",
    "Theorem 2.4(a)",
    "Lemma 1.4",
    "Lemma 2.4",
    "Theorems 2.4 and 2.3",
    "Theorems 2.4 and 9.9",
    "Theorem 2.4, p.~7",
    "Theorems 2.3(i)--2.4",
    "Theorem 2.3(i) and (ii)",
    "Theorem 2.3(i) and (e)",
    `Theorem 2.4\;(g)`,
    "Theorem 2.4.e",
  )
  expect updated_note(note, example(), headings.join("\n")) is none
}

const ranged_draft = `
  ## Lemma 1 Tori are affine.
  ## Lemma 2 Blowups along closed subschemes remain proper if $p > 2$.
  ## Remark 3 Nothing else is known.
  ## Lemma 4 Conics split.
  ## Lemma 5 Flips end.
  `

// What a published paper may have, by letter. Each is numbered by its place there, from 11 on.
const statements: Map<Char, Text> = Map.of_pairs([
  ('1', "Lemma @ Tori are affine."),
  ('2', "Lemma @ Blowups along closed subschemes remain proper if $p > 2$."),
  ('3', "Remark @ Nothing else is known."),
  ('4', "Lemma @ Conics split."),
  ('5', "Lemma @ Flips end."),
  ('a', "Lemma @ Blowups along closed subschemes remain proper if $p > 3$."),    // 2, altered
  ('t', "Theorem @ Blowups along closed subschemes remain proper if $p > 2$."),  // 2, as a theorem
  ('n', "Lemma @ Pencils exist."),                                               // It's new.
])

fn published_as(order: Str) -> Comparison {
  var text = ""
  for at, letter in order.char_list() {
    statement = statements.get(letter) else panic("there's no such statement")
    text.add("## {statement.replace("@", "{at + 11}")}\n")
  }

  compare_texts(ranged_draft, text)
}

test "a range is updated if it still takes in the same results" {
  (order, before, after) = each(
    ("12345", `lems.\ 1~--~4`, `lems.\ 11~--~14`),
    ("12345", `\lemmas~1--4`, `\lemmas~11--14`),
    ("12345", "Lemmas 1\n  to 4", "Lemmas 11\n  to 14"),
    ("12345", "Lemmas 2(a)--2(c)", "Lemmas 12(a)--12(c)"),
    ("45312", "Remark 3; Lemmas 1--2, Lemmas 4-5", "Remark 13; Lemmas 14--15, Lemmas 11-12"),
    ("1245", "Lemmas 1--4", "Lemmas 11--13"),
    ("14325", "Lemmas 1--5", "Lemmas 11--15"),
    ("1a4t5", "Lemmas 4--5", "Lemmas 13--15"),
  )
  expect updated_note(before, published_as(order)) == after
}

test "a range is left if a result inside it changed, left it, or is new to it" {
  order = each("1a345", "1345", "13452", "1t345", "12n45", "12534", "42315")
  for note in ["Lemmas 1--4", `\lemmas~1--4`, "Lemmas 5--5; Lemmas 1--4"] {
    expect updated_note(note, published_as(order)) is none
  }
}

test "a range that runs backward is left as it is" {
  (order, note) = each(("21345", "Lemmas 1--2"), ("21345", "Lemmas 2--1"), ("1a345", "Lemmas 4--1"))
  expect updated_note(note, published_as(order)) is none
}

test "other ways of writing a range stay as they are" {
  note = each(
    "Lemma 1--2",
    "Lemmas 1---2",
    "Lemmas 1—2",
    "Lemmas 1 through 2",
    "Lemma 1 to Lemma 2",
    "Lemmas $1$--$2$",
    "Lemmas 1--2--4",
    "Lemmas 1, 2--4",
    "Lemmas 1--2 and 4",
    "Lemmas 1--2; Lemma 4--5",
  )
  expect updated_note(note, published_as("12345")) is none
}

test "an acceptance covers a result inside a range as if it were named whole" {
  compared = published_as("1a345")
  expect updated_note("Lemmas 1--4", compared, "Lemma 2 → Lemma 12") == "Lemmas 11--14"
  expect updated_note("Lemmas 1--4", compared, "Lemma 2(a) → Lemma 12") is none
  expect updated_note("Lemmas 1--4(d) and (e)", compared, "Lemma 2 → Lemma 12") is none
  expect updated_note("Lemmas 1--4", published_as("1345a"), "Lemma 2 → Lemma 15") is none
  expect updated_note("Lemmas 1--4", published_as("1345"), "Lemma 2") is none
}

test "an acceptance may give an end another part or piece, but not another kind" {
  expect updated_note("Theorems 2.3(i) -- 2.3(ii)", example(), "Theorem 2.3(i) → Theorem 4.1")
    is none
  pieces = "Theorem 2.3(i) → Theorem 4.1\nTheorem 2.3(ii) → Theorem 4.2(a)"
  expect updated_note("Theorems 2.3(i) -- 2.3(ii)", example(), pieces) == "Theorems 4.1 -- 4.2(a)"
  expect updated_note("Propositions 2.1--2.1", example(), "Proposition 2.1 → Theorem 3.1") is none
}

test "a range may take in another piece of a result that was split" {
  halves = [
    "Let $C$ be a general curve of genus $g$. Then its automorphism group is trivial.",
    "Let $C$ be a general curve of genus $g$. Then its Jacobian is a simple abelian variety.",
  ]
  whole = "{halves[0]} Also its Jacobian is a simple abelian variety."
  compared = compare_texts(
    "## Lemma 1 Tori are affine.\n## Lemma 2 {whole}",
    "## Lemma 5 Tori are affine.\n## Lemma 6 {halves[0]}\n## Lemma 7 {halves[1]}",
  )
  expect compared.outcomes[1] == :split([1, 2])
  expect updated_note("Lemmas 1--2(b)", compared, "Lemma 2(b) → Lemma 7") == "Lemmas 5--7"
}

// A statement of the draft and what becomes of it. Most keep their kind, words and place, so that
// many ranges carry over.
type Fate =
  | kept
  | also_kept
  | still_kept
  | remark
  | moved
  | promoted
  | reworded
  | read
  | dropped
  | added

const dashes: List<Text> = ["--", "-", "–", " to ", " -- ", "~-\n"]

test "a range is updated exactly if it would cite the same statements" (
  fates: [Fate; 5],
  dash: u8,
) {
  set_time_limit(120s)
  slots: List<Size> = List.filled_by(fates.size, slot => slot)
  before = slots.filter(slot => fates[slot] != :added)
  after = slots.filter(slot => fates[slot] != :dropped).sorted_by(slot => fates[slot] == :moved)

  var early = "## Remark 9 Nothing else is known.", final = copy early, accepting = ""
  for slot in before {
    kind = if fates[slot] == :remark { "Remark" } else { "Lemma" }
    early.add("\n## {kind} 1.{slot} {planned.wordings[slot]}")
  }

  for place, slot in after {
    kind = match fates[slot] {
      :remark => "Remark"
      :promoted => "Theorem"
      else => "Lemma"
    }

    final.add("\n## {kind} 2.{place} {planned.wordings[slot]}")
    if fates[slot] is :reworded | :read { final.add(" today") }
    if fates[slot] == :read { accepting.add("Lemma 1.{slot} → Lemma 2.{place}\n") }
  }

  compared = compare_texts(early, final)
  joint = one_of(dashes, dash)
  for first in slots {
    for last in slots {
      cited = before.filter(slot => first <= slot <= last and fates[slot] != :remark)
      var expected: Text? = none
      if cited.has(first)
          and cited.has(last)
          and cited.all(slot => fates[slot] is not :reworded | :promoted)
          and (after.find(first), after.find(last)) is (some(start), some(end))
          and start <= end {
        now = after[start..end + 1].filter(slot => fates[slot] is not :remark | :promoted)
        if now.sorted() == cited { expected = "Lemmas~2.{start}{joint}2.{end}" }
      }

      expect updated_note("Lemmas~1.{first}{joint}1.{last}", compared, accepting) == expected
    }
  }
}

// Two results are numbered by any letters, and published as Theorems 1 and 2.
fn lettered(first: Char, second: Char) -> Comparison {
  compare_texts(
    "## Theorem {first} Tori are affine.\n## Theorem {second} Flips end.",
    "## Theorem 1 Tori are affine.\n## Theorem 2 Flips end.",
  )
}

type Capital = u8 where 'A' <= it <= 'Z'

const lead_ins: List<Text> = ["", "see ", "E.g., ", `e.\,g.~`, "E.~G. ", "Cf. ", "see, e.g., "]

const second_names: List<Text> = [
  " and~@",
  ", @",
  " or @.",
  ` \& {@}`,
  "; also @",
  "(a) and (@)",
  " @",
]

test "whatever its results' letters, a citation is updated whole or not at all" (
  first: Capital,
  lead_in: u8,
  second_name: u8,
) {
  set_time_limit(120s)
  start = one_of(lead_ins, lead_in)
  for second in "ABCDEFGHIJKLMNOPQRSTUVWXYZ".chars {
    if second == Char(first) { continue }
    compared = lettered(Char(first), second)
    expect updated_note("{start}Theorems {Char(first)} and {second}", compared)
      == "{start}Theorems 1 and 2"

    // Here the second has no kind of its own, so it can't be rewritten.
    rest = one_of(second_names, second_name).replace("@", "{second}")
    expect updated_note("{start}Theorem {Char(first)}{rest}", compared) is none
  }
}
