import ./helpers { made_of }

fn shown(each: Locator) -> Text { each.name.title() + each.part }

test "a heading has a left side, and any number of names after its arrow" {
  (heading, left, right) = each(
    ("Lemma 1.4: REMOVED, or rewritten past recognition", "Lemma 1.4", ""),
    ("Lemma 1.2 → Proposition 2.1", "Lemma 1.2", "Proposition 2.1"),
    ("Theorem A → Theorem 4', Claim 4.2: SPLIT", "Theorem A", "Theorem 4'; Claim 4.2"),
    ("Lemma 1 → Lemma 1 or Corollary 2: UNCLEAR", "Lemma 1", "Lemma 1; Corollary 2"),
    (`Thm.~2.3 (ii)\,(a)→Theorem 4.2~(b) `, "Theorem 2.3(ii)(a)", "Theorem 4.2(b)"),
    ("published Assumption 2.1: new", "Assumption 2.1", ""),
  )
  [acceptance] = read(heading) else panic("there's one acceptance")
  expect shown(acceptance.left) == left
    and acceptance.right.map(name => shown(name)).join("; ") == right
  expect acceptance.is_published == heading.starts_with("published")
}

test "any other heading is a mistake" {
  heading = each(
    "Changed statements",
    ": accepted",
    "draft: Tori are affine.",
    "Lemma → Lemma 2",
    "Lemma 1 →",
    "→ Lemma 2",
    "Lemma 1 -> Lemma 2",
    "Lemma 1 → 2",
    "Lemma 1 → Lemma 2,",
    "Lemma 1 → Lemma 2 → Lemma 3",
    "Lemma 1 → Lemma 2 ALTERED",
    "Lemma 1(first) → Lemma 2",
    "Lemma 1, Lemma 2 → Lemma 3",
    "Lemmas 1 and 2 → Lemma 3",
    "published Setup 1 → Setup 1",
  )
  expect read("Lemma 9\n\n{heading}\n") fails Mistake { line: 3, .. }
}

test "an acceptance keeps just its draft and published lines, without their marks" {
  lines = [
    "\u{feff}# Read in May.",
    "Lemma 1 → Lemma 2: ALTERED",
    "  draft: Tori are «affine»: all of them. ",
    "",
    "# Only a word differs.",
    "\tpublished Lemma 2: Tori are «smooth»: all of them.",
    "  the draft refers to Lemma 3: REMOVED",
    "  under published Setup 4: new",
    "  published version: fine",
    "  ",
    "Lemma 3",
  ]
  [first, second] = read(lines.join(each("\n", "\r\n"))) else panic("there are two acceptances")
  expect (first.line, second.line) == (2, 11) and first.heading == "Lemma 1 → Lemma 2"
  expect first.wording
    == ["draft: Tori are affine: all of them.", "published Lemma 2: Tori are smooth: all of them."]
  expect second.wording.is_empty()
}

test "an indented line needs a heading" {
  expect read("# Accepted\n  Lemma 1 → Lemma 2") fails Mistake { line: 2, .. }
  expect read("# Accepted\n \n").is_empty()
}

test "a left side can't be repeated, however it's written" {
  others = "Setup 1(a)\nSetup 1\nSetup 1(b)\npublished Setup 1(a)\nLemma 1(a)"
  expect read(others).size == 5
  expect read("{others}\nsetup~1 (a) → Setup 2") fails Mistake {
    line: 6,
    message: "line 1 has the same left side",
  }
}

const scraps: List<Text> = [
  "Lemma 1",
  "published ",
  "draft",
  "→",
  " or ",
  ",",
  ":",
  "(a)",
  "(",
  "\u{a0}",
  " ",
  "\n",
  "#",
  "«",
]

test "any text is read, or refused at one of its lines" (picks: List<u8>) {
  text = made_of(scraps, picks)
  found = read(text) catch e {
    expect 1 <= e.line <= text.lines().size
    return
  }

  expect found.all(acceptance => text.lines()[acceptance.line - 1].starts_with(acceptance.heading))
}
