import ./paper

const setups = `
  ## Setup 1.1 Let $x > 0 \tag{2.4}$ and $y > 0 \label{second}$.
  ## Remark 1.2 Tori are affine.
  ## Setup 1.3 Let $z > 0 \tag{2.6}$ and $w > 0 \tag{2.7}$.
  ## Setup 1.4 Recall that $w > 0 \tag{2.7}$.
  `

// Shows the number of each result that a last statement refers to, and then what isn't marked.
fn followed(statement: Str) -> Text {
  results = paper.read("{setups}\n## Lemma 9.9 {statement}").results
  last = results[results.size - 1]
  (last.targets().map(at => results[at].name.number) + last.referents.unmarked).join(" ")
}

test "an equation is followed to each statement that has its tag or its label" {
  (statement, shown) = each(
    ("Assume (2.4).", "1.1"),
    ("Assume Equation 2.6.", "1.3"),
    (`Assume \eqref{second}.`, "1.1"),
    (`Assume \cref{third, second}.`, `1.1 \ref{third}`),
    ("Assume (2.7).", "1.3 1.4"),
    ("Assume (2.4)--(2.6).", "1.1 1.2 1.3"),
    ("Assume (2.4) and (2.6).", "1.1 1.3"),
    ("Assume (2.5).", "(2.5)"),
  )
  expect followed(statement) == shown
}

test "a statement's own tag comes before another's" {
  expect followed(`We have $t > 0 \tag{2.4}$, and (2.4) is sharp.`) == ""
}
