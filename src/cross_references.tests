import ./paper

const setups = `
  ## Setup 1.1 Let $x > 0 \tag{2.4}$ and $y > 0 \label{second}$.
  ## Remark 1.2 Tori are (1.2.1) affine and (1.2.2) smooth.
  ## Proof. We have $u > 0 \tag{1.3}$.
  ## Example 2.4 Conics are rational.
  ## Setup 1.3 Let $z > 0 \tag{2.6}$ and $w > 0 \tag{2.7}$.
  ## Setup 1.4 Recall that $w > 0 \tag{2.7}$.
  `

// Shows the number of each result that a last statement refers to, and then what isn't marked.
fn followed(statement: Str) -> Text {
  results = paper.read("{setups}\n## Lemma 9.9 {statement}").results
  last = results[results.size - 1]
  (last.targets().map(at => results[at].name.number) + last.referents.unmarked).join(" ")
}

test "an equation is followed to each statement that has its tag or its label" {
  (statement, shown) = each(
    ("Assume (2.4).", "1.1"),
    ("Assume Equation 2.6.", "1.3"),
    (`Assume \eqref{second}.`, "1.1"),
    (`Assume \cref{third, second}.`, `1.1 \ref{third}`),
    ("Assume (2.7).", "1.3 1.4"),
    ("Assume (2.4)--(2.6).", "1.1 1.2 2.4 1.3"),
    ("Assume (2.4) and (2.6).", "1.1 1.3"),
    ("Assume (2.5).", "(2.5)"),
  )
  expect followed(statement) == shown
}

test "a statement's own tag comes before another's" {
  expect followed(`We have $t > 0 \tag{2.4}$, and (2.4) is sharp.`) == ""
}

test "a number that no equation has is followed to the result or the item that has it" {
  (statement, shown) = each(
    ("Take notation as in (1.1).", "1.1"),
    ("Take notation as in (1.1)--(1.2).", "1.1 1.2"),
    ("Assume (1.2.2).", "1.2"),
    ("Assume (1.2.3).", "(1.2.3)"),
    ("Assume (1.3).", "(1.3)"),  // This is an equation in a proof.
    ("We have $t > 0$ (9.9).", "(9.9)"),
    ("Both (9.9.1) and (9.9.2) hold.", "(9.9.1) (9.9.2)"),
  )
  expect followed(statement) == shown
}

test "a tag of any other form is followed too" {
  (tag, statement, is_followed) = each(
    (`\tag{1.4}`, "Assume $(1.4)$.", true),
    (`\tag*{(1.4)}`, "Assume (1.4).", true),
    (`\tag{4}`, "Assume~(4).", true),
    (`\tag{12}`, "(12) is sharp.", true),
    (`\tag{*}`, `Assume $(\ast)$.`, true),
    (`\tag{$\dagger$}`, `Assume ($\dagger$).`, true),
    (`\tag{H1}`, "Assume (H1).", true),
    (`\tag{4}`, `Both $f(4)$ and $\mathcal{O}_{X}(4)$ vanish.`, false),
    (`\tag{4}`, "Assume (1), and (5).", false),
  )
  text = "## Setup 1 Let \\[ x > 0 {tag} \\]\n## Lemma 2 {statement}"
  expect paper.read(text).results[1].targets() == if is_followed { [0] } else { [] }
}

const scraps: List<Text> = [
  "\n## Lemma 1.1 ",
  "\n## Setup 1.2 ",
  "\n## Proof. ",
  "(",
  ")",
  "1.1",
  "(1.2)",
  "(1.1.1)",
  "$",
  `{`,
  `}`,
  `\tag`,
  `\tag{1.1}`,
  `\label{a}`,
  `\cref{a,}`,
  "*",
  "--",
  " ",
  "é",
  "Lemma 1.1",
]

test "whatever is written, a reference leads from a token to a result of the paper" (
  picks: List<u8>,
) {
  text = "## Setup 2.1 Let " + picks.map(pick => scraps[pick % scraps.size]).join("")
  found = paper.read(text) catch _ { return }
  for entry in found.results {
    for reference in entry.referents.marked {
      expect reference.token < entry.statement.size and reference.target < found.results.size
      expect (reference.part else 0) < found.results[reference.target].statement.size
    }
  }
}

test "a number with no kind is followed, unless it's a quantity or another work's" {
  (statement, shown) = each(
    ("In Situation 1.1, and by 1.4, flips end.", "1.1 1.4"),
    ("Assume 1.2.2.", "1.2"),
    ("Assume Setup 1.1 to Example 2.4.", "1.1 1.2 2.4"),
    ("Flips end (in Situation 1.1).", "1.1"),
    ("Assume $(1.3)$.", ""),
    (`As in \S 1.1 and section 1.2, it's klt [KM, 1.4(a)].`, ""),
    ("Assume $x < 1.1$.\n% Not 1.2.", ""),
    ("It's klt [KM, 1.1].", ""),
    (`It's klt \cite[Setup 1.1(a)]{KM}.`, `\cite[Setup 1.1(a)]{KM}`),
  )
  expect followed(statement) == shown
}

test "an item of an assumption or a definition is followed by its label, however that's set" {
  kind = each("Setup", "Definition", "Lemma")
  (label, is_own_part) =
    each(("H1", false), ("A", false), ("*", false), ("H$_1$", false), ("2", true), ("ii", true))
  for item in ["(@)", `\item[(@)]`, `\textbf{(@)}`] {
    for use in ["Assume (@).", `Assume~\textup{(@)}.`, "(@) is sharp."] {
      text = "## {kind} 1 Let {item} $x > 0$.\n## Lemma 2 {use}".replace("@", label)
      is_followed = kind != "Lemma" and not is_own_part
      expect paper.read(text).results[1].targets() == if is_followed { [0] } else { [] }
    }
  }
}

test "a variable in parentheses isn't a label" {
  text = "## Setup 1 Let $\\dim (X) = 2$.\n## Lemma 2 Then $\\Pic (X) = 0$."
  expect paper.read(text).results[1].targets().is_empty()
}
