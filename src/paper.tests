fn spelled(found: [Token]) -> Text { found.map(token => token.text).join(" ") }

test "statements and proofs run to the next mark" {
  paper = read("""
    An introduction, with a stray $.
    ## Theorem A (assuming GRH)
    All is well.
    ## Lemma 1.1. Little
    is ill.
    ## Proof. Look
    closely.
    ## End
    Some remarks.
    ## Proof of Theorem A
    Use Lemma 1.1.
    """)
  expect paper.results.map(each => each.name.title()) == ["Theorem A", "Lemma 1.1"]
  expect paper.results.map(each => spelled(each.statement))
    == ["( assuming GRH ) All is well .", "Little is ill ."]
  expect paper.results.map(each => spelled(each.proof))
    == ["Use theorem Lemma 1.1 .", "Look closely ."]
}

test "a byte-order mark and CR LF are accepted" {
  paper = read("\u{feff}## Lemma 1\r\nTrue.\r\n## End\r\n")
  expect spelled(paper.results[0].statement) == "True ."
}

test "two kinds may share a number" {
  paper = read("## Lemma 1\nOne.\n## Theorem 1\nTwo.")
  expect paper.find(Name { kind: :theorem, number: "1" }) == 1
  expect paper.find(Name { kind: :corollary, number: "1" }) is none
}

test "references are followed by number, by label and through a range" {
  paper = read(
    [
      `## Lemma 1 \label{first} One.`,
      "## Lemma 2 Two.",
      "## Remark 3 Three.",
      "## Lemma 4 Four.",
      `## Theorem 5 Lemma 2, \cref{first}, Lemma 9, [3, Lemma 4] and Lemmas 1--4.`,
    ].join("\n")
  )
  expect spelled(paper.results[0].statement) == "One ."
  expect paper.results[4].targets() == [1, 0, 0, 1, 3]
}

test "a mistake is reported with its line" {
  (text, line, message) = each(
    ("Theorem 1. Unmarked.", 1, "no result is marked"),
    ("## Lemma 1\nA.\n## Theorm 2\nB.", 3, "expected"),
    ("## Lemma\nA.", 1, "expected"),
    ("## Lemmas 1 and 2\nA.", 1, "expected"),
    ("## Lemma 1\nA.\n## Proof of the lemma", 3, "expected"),
    ("## Lemma 1\nA.\n## Lemma 1\nB.", 3, "Lemma 1 names two results"),
    ("## Lemma 1\n\n## Proof\nB.", 1, "Lemma 1 has no statement"),
    ("## Proof\nB.\n## Lemma 1\nA.", 1, "no statement comes before"),
    ("## Lemma 1\nA.\n## Proof of Lemma 2\nB.", 3, "there is no Lemma 2"),
    ("## Lemma 1\nA\nand $x.\n", 3, "a formula or a brace"),
  )
  _ = read(text) catch e {
    expect e.line == line and e.message.starts_with(message)
    return
  }

  expect false
}
