import ./helpers { made_of }
import ./notation

fn shown(before: Str, after: Str) -> (Text, Text) {
  ours = notation.read(before)
  theirs = notation.read(after)
  change = between(ours, theirs)
  (marked(before, ours, change.removed), marked(after, theirs, change.added))
}

fn warns(before: Str, after: Str) -> Bool {
  touches_assumptions(notation.read(before), [notation.read(after)])
}

test "changed words are marked, and renamed symbols aren't" {
  expect shown("Let $X$ be\n  normal, $n>2$.", "Let $Y$ be smooth and proper, $m>3$.")
    == ("Let $X$ be «normal», $n>«2»$.", "Let $Y$ be «smooth and proper», $m>«3»$.")
}

test "a symbol that breaks the renaming is marked" {
  expect shown("$X+Y+X+Y+X$", "$A+B+A+B+B$") == ("$X+Y+X+Y+«X»$", "$A+B+A+B+«B»$")
}

test "an assumption that's added, dropped or changed gives a warning" {
  (before, after) = each(
    ("Let $X$ be normal. Then $X$ is nice.", "Let $X$ be smooth. Then $X$ is nice."),
    ("If $n>2$, then $X$ is nice.", "If $n>3$, then $X$ is nice."),
    ("Every curve is nice.", "Every smooth curve is nice."),
    ("Curves are nice.", "Smooth curves are nice."),
    ("A curve that is smooth is nice.", "A curve that is proper is nice."),
    ("Then $X$ is nice.", "Then $X$ is nice, provided that $p>2$."),
    ("Then $X$ is nice.", "Then $X$ is nice in characteristic zero."),
    ("We have $a_i=0$ for all $i>0$.", "We have $a_i=0$ for all $i>1$."),
    ("Then $X$ is nice. Here $X$ is flat.", "Then $X$ is nice. Here $X$ is smooth."),
    ("$X$ is nice.", "(GRH) $X$ is nice."),
    ("$X$ is nice.", "$X$ is nice. Here we assume that $X$ is smooth."),
    (
      "Assume this. The map is flat. Then it is open.",
      "Assume this. The map is smooth. Then it is open.",
    ),
    (
      "Let $X$ be good, i.e. $X$ is flat; then it is open.",
      "Let $X$ be good, i.e. $X$ is smooth; then it is open.",
    ),
    ("If $X+Y$ is big and $X$ is nef, then $X=Y$.", "If $X+Y$ is big and $Y$ is nef, then $X=Y$."),
  )
  expect warns(before, after) and warns(after, before)
}

test "a changed conclusion doesn't" {
  expect not warns(
    "Let $X$ be smooth. Then $X$ is normal.",
    "Let $Y$ be smooth. Then $Y$ is reduced.",
  )
  expect not warns("If $n>2$, then $d<5$.", "If $n>2$, then $d<4$.")
  expect not warns("Every conic is rational.", "Every conic is unirational.")
}

test "a split warns only if an assumption is new or is in no piece" {
  whole = notation.read("Let $X$ be smooth and proper. Then $X$ is nice and small.")
  nice = notation.read("Let $X$ be smooth and proper. Then $X$ is nice.")
  expect not touches_assumptions(whole, [
    nice,
    notation.read("Let $X$ be proper. Then $X$ is small."),
  ])
  expect touches_assumptions(whole, [nice, notation.read("Let $X$ be toric. Then $X$ is small.")])
}

const scraps: List<Text> = ["$x$", "$y$", "$z$", "flat", "(1.1)", "(1.2)"]

fn from_scraps(picks: [u8]) -> List<Token> { notation.read(made_of(scraps, picks, " ")) }

test "something is marked exactly when the statement has changed" (
  before: List<u8>,
  at: u8,
  by: u8,
) {
  var after = copy before
  if not after.is_empty() { after[Int(at) % before.size] = by }
  change = between(from_scraps(before), from_scraps(after))
  expect (change.removed + change.added).has(true)
    == not sameness.is_same(from_scraps(before), from_scraps(after))
}
