import ./paper

fn compare(before: Str, after: Str) -> Comparison {
  comparison.compare(paper.read(before), paper.read(after))
}

// Returns the report's entry whose heading begins with `left`, under another heading if there's
// one.
fn pasted(compared: Comparison, left: Str, heading: Str? = none) -> Text {
  listed = numbering.changed_statements(compared).cut_text("=\n").1 else panic("it has a heading")
  found = listed.split_text("\n\n")
      .first_where(entry => { entry.starts_with("{left} ") or entry.starts_with("{left}:") })
    else panic("the report has no such entry")
  (first, rest) = found.cut('\n')
  "{heading else first}\n{rest else ""}\n"
}

fn states(settled: Settlement) -> List<Text> {
  lines = section("file", settled.decisions, settled.compared).lines()
  lines[3..].map(line => Text(line.cut_last_text(": ").1 else line))
}

fn settled_by(compared: Comparison, file: Str) -> Settlement {
  settle(compared, entries.read(file))
}

const draft = `
  ## Convention 1 All schemes will be noetherian.
  ## Lemma 2 Algebraic tori embed into general linear groups.
  ## Lemma 3 By Convention 1, blowups remain proper morphisms.
  `

fn reworded() -> Comparison { compare(draft, draft.replace("will be", "will always be")) }

test "an accepted convention only holds back what refers to it" {
  compared = reworded()
  settled = settled_by(compared, pasted(compared, "Lemma 2") + pasted(compared, "Convention 1"))
  expect states(settled) == ["not needed", "accepted"]
  expect settled.compared.outcomes == [:altered(0), :unchanged(1), :undermined(2)]
  expect not numbering.changed_statements(settled.compared).contains("under")
}

test "accepting a part of a convention lifts nothing, and choosing a part on the right does" {
  compared = reworded()
  lemma = pasted(compared, "Lemma 2")
  left = settled_by(compared, lemma + pasted(compared, "Convention 1", "Convention 1(a)"))
  expect states(left) == ["WAITS for Convention 1", "accepted"]
  expect left.compared.outcomes == compared.outcomes

  right = pasted(compared, "Convention 1", "Convention 1 → Convention 1(a)")
  expect states(settled_by(compared, lemma + right)) == ["not needed", "accepted"]
}

test "an entry lapses if its lines aren't exactly the report's" {
  compared = reworded()
  (from, to) = each(
    ("always", "never"),
    ("All schemes", "All  schemes"),
    ("published Convention 1", "published Convention 2"),
    ("published Convention 1", "Convention 1"),
    ("  draft", "  published Lemma 2: Tori embed.\n  draft"),
    ("→ Convention 1", "→ Setup 1"),
    ("→ Convention 1", "→ Convention 1, Lemma 2"),
    ("Convention 1 →", "Setup 1 →"),
    ("Convention 1 → Convention 1", "published Convention 1"),
  )
  settled = settled_by(compared, pasted(compared, "Convention 1").replace(from, to))
  expect states(settled) == ["LAPSED"] and settled.compared.outcomes == compared.outcomes
}

test "a new assumption's entry lapses if it's reworded, and is needless once the draft has it" {
  published = "{draft}\n## Setup 4 Flips terminate."
  file = pasted(compare(draft, published), "published Setup 4")
  expect states(settled_by(compare(draft, published), file)) == ["accepted"]
  expect states(settled_by(compare(draft, published.replace("Flips", "Flops")), file)) == ["LAPSED"]
  expect states(settled_by(compare(draft, draft), file)) == ["LAPSED"]
  expect states(settled_by(compare(published, published), file)) == ["not needed"]
}

test "a statement's own guillemets and line breaks don't make its entry lapse" {
  before =
    "## Lemma 1 \\label\{a} Tori are « affine »,\n% and\n  \\[ x \\le y \\] holds for «all» «"
  compared = compare(before, before.replace("affine", "smooth").replace(`\le`, `\leq`))
  expect states(settled_by(compared, pasted(compared, "Lemma 1"))) == ["accepted"]
}
