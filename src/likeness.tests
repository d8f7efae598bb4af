import ./notation

fn between(first: Str, second: Str) -> Share {
  ([left], [right]) = weigh([notation.read(first)], [notation.read(second)]) else panic("one each")
  left.likeness(right)
}

test "symbols, references, case and plurals make no difference" {
  expect between("Curves with $f(x) > 1$, by Lemma 2", "a curve with $g(y) > 1$, by Lemma 7")
    == 1000
}

test "texts that share only filler and numbering have nothing in common" {
  expect between("Let $X$ be a curve as in (2.1).", "Let $X$ be a group as in (2.1).") == 0
  expect between("", "") == 0
}

test "a formula counts by its shape" {
  expect between("$a^2 + b^2 = c^2$", "$x^2 + y^2 = z^3$")
    > between("$a^2 + b^2 = c^2$", "$x = 2 + y$")
}

test "a rare word counts for more than a common one" {
  draft = ["smooth ruled", "smooth toric", "smooth abelian", "smooth rational"]
  (ours, theirs) = weigh(
    draft.map(text => notation.read(text)),
    ["smooth fibre", "ruled fibre"].map(text => notation.read(text)),
  )
  expect ours[0].likeness(theirs[1]) > ours[0].likeness(theirs[0])
}
