import ./names { Span }
import ./notation

fn same(before: Str, after: Str) -> Bool { is_same(notation.read(before), notation.read(after)) }

test "spacing, reference numbers and the names of symbols may change" {
  expect same("Let $X$ be  smooth,\n$n>0$.", `Let~\(X\) be smooth, $$n > 0.$$`)
  expect same("As in Lemma 2.1 and (2.4)", "As in Proposition 4.7 and (4.1)")
  expect same(`$f_i: X \to Y$`, `$\varphi_{\alpha}: Y \to X$`)
  expect same("(b) a point $b$, i.e. $a_i$", "(b) a point $c$, i.e. $x_j$")
  expect same("", "")
}

test "a renaming has to be one-to-one, and the same throughout" {
  expect not same(`$X \to Y$`, `$X \to X$`)
  expect not same(`$X \to X$`, `$X \to Y$`)
  expect not same(`$X \subset Y$, and $X$ is smooth`, `$X \subset Y$, and $Y$ is smooth`)
  expect not same("(1.1) implies (1.2)", "(3.1) implies (3.1)")
  expect not same(
    `$a \tag{1.1}$ $b \tag{1.2}$ (1.1) holds`,
    `$a \tag{3.1}$ $b \tag{3.2}$ (3.2) holds`,
  )
}

test "nothing else may change" {
  (before, after) = each(
    ("a smooth curve", "a smooth projective curve"),
    ("a curve", "A curve"),
    ("$n > 2$", "$n > 3$"),
    ("$n > 2$", `$n \geq 2$`),
    ("$n > 2$", "$n > m$"),
    (`$x^{n+1}$`, "$x^n+1$"),
    ("(1) implies (2)", "(2) implies (1)"),
    (`over $\mathbb{Q}$`, `over $\mathbb{C}$`),
    (`over $\Q$`, `over $\C$`),
    ("$GL_n$", "$SL_n$"),
    ("$K_X$ is ample", "$T_X$ is ample"),
    (`X is smooth in $X \to Y$`, `X is smooth in $Y \to X$`),
    ("by Theorem 2", "by Conjecture 2"),
    ("50% of curves", "50% of surfaces"),
  )
  expect not same(before, after) and not same(after, before)
}

test "the renaming is listed" {
  renamed = renamed_symbols(notation.read("$X, Y, n$ (1.1)"), notation.read("$Y, Z, n$ (2.1)"))
  expect renamed == Map.of_pairs([("X", "Y"), ("Y", "Z")])
}

// Counts in base 3: x and y are symbols, and z is a symbol or a word.
fn small_statement(code: Int, z_role: Role) -> List<Token> {
  List.filled_by(4, place => {
    text = ["x", "y", "z"][code / Int(3).pow(place) % 3]
    Token {
      role: if text == "z" { z_role } else { :symbol },
      text,
      span: Span { start: 0, end: 0 },
    }
  })
}

test "agrees with trying every renaming, on all small statements" {
  z_role = each(Role.symbol, Role.word)
  renamings =
    ["xyz", "yxz", "xzy", "yzx", "zxy", "zyx"].first_items(if z_role == :word { 2 } else { 6 })
  for first in 0..81 {
    for second in 0..81 {
      before = small_statement(first, z_role)
      after = small_statement(second, z_role)
      expect is_same(before, after) == renamings.any(renaming => {
        before.map(token => renaming[token.text[0] - 'x']) == after.map(token => token.text[0])
      })
    }
  }
}

test "the words in another work's note aren't reference numbers" {
  (before, after) = each(
    (`Assume \cite[Conjecture 3 for curves]{K}`, `Assume \cite[Conjecture 3 for surfaces]{K}`),
    ("Assume [12, Theorem 3]", "Assume [12, Conjecture 3]"),
    ("Assume [12, Conjecture 3(a)]", "Assume [12, Conjecture 3(b)]"),
    (`$x > 0 \tag{if $p > 2$, resp. 3}$`, `$x > 0 \tag{if $p > 5$, resp. 3}$`),
  )
  expect not same(before, after)
}

// Each is a place in or beside a reference, which is marked by an @.
const places_in_references: List<Text> = [
  `\cite[@]{K}`,
  `\cite[Conjecture 3 for @]{K}`,
  `\cite[{Thm.~3.1, @}]{K}`,
  `\cite[3.1, @]{K}`,
  `\cite[Lemma 3]{K} @`,
  "[12, Lemma 3, @]",
  "Lemma 3 (@)",
  "(1.4, @)",
  `$x \tag{1.4, \text{@}}$`,
  `$x \tag{\text{resp. @}}$`,
]

// No two of these mean the same.
const wordings: List<Text> = ["curves", "surfaces", "$n > 2$", "$n > 3$", "rank 2", "rank 3", "(a)"]

test "wherever it stands, nothing of a reference may change but its numbers" {
  place = each(places_in_references)
  for before in wordings {
    for after in wordings {
      expect same(place.replace("@", before), place.replace("@", after)) == (before == after)
    }
  }
}

test "the numbers of another work and its results may change, one-to-one" {
  expect same(`by \cite[Thm.~3(a)]{K}`, "by [7, Proposition 4.1(a)]")
  expect same(`by \cite[3.1]{K} and [12]`, `by \cite[4.2]{K13} and [7]`)
  expect not same("[12, Lemma 3] or [12, Lemma 4]", "[7, Lemma 5] or [7, Lemma 5]")
}

test "a word or a standard invariant in a formula isn't renamed into another" {
  (before, after) = each(
    ("$p_a(X) = 0$", "$p_g(X) = 0$"),
    (`$\mathbb{G}_m$ acts`, `$\mathbb{G}_a$ acts`),
    ("$c_2(X) > 0$", "$b_2(X) > 0$"),
    (`$X_{reg}$ is affine`, `$X_{red}$ is affine`),
    (`$H^1_{et}(X) = 0$`, `$H^1_{dR}(X) = 0$`),
    ("$lct(X) > 1$", "$mld(X) > 1$"),
    (`$X \hbox{ is flat}$`, `$X \hbox{ is open}$`),
  )
  expect not same(before, after) and not same(after, before)
}

// Each is a place for a word in a formula, which is marked by an @.
const places_in_formulas: List<Text> = [
  "@(X)",
  `X_{@}`,
  `X^{@}_n`,
  `\overline{@}(X)`,
  `X \hbox{ is @}`,
  `X_{\textnormal{@}}`,
  `\operatorname*{@} X`,
  `\mymacro{@}`,
]

type Word { first: Onset, vowel: Vowel, last: Ending }
type Onset = b | l | r
type Vowel = a | e | o
type Ending = d | g | t

fn Word.spelled(self) -> Text { "{@first}{@vowel}{@last}" }

test "whatever a word in a formula is, it has to stay" (before: Word, after: Word) {
  for place in places_in_formulas {
    // One of its letters may be a variable as well.
    for rest in ["", " and $r > 0$"] {
      expect same(
        "${place.replace("@", before.spelled())}${rest}",
        "${place.replace("@", after.spelled())}${rest}",
      ) == (before == after)
    }
  }
}

test "letters that are multiplied or listed may still be renamed" {
  expect same("$ax^2 + bx + mD$", "$pt^2 + qt + nE$")
  expect same(`$a_{ij} = xyz$`, `$p_{kl} = uvw$`)
  expect same(`$x^{ns} = snx$ for $n$ and $s$`, `$y^{mt} = tmy$ for $m$ and $t$`)
  expect same("$c_1 < c_2$ and $p_i$", "$b_1 < b_2$ and $q_j$")
}

test "a variable outside a formula isn't mistaken for English" {
  expect not same(`If g is flat, so is $f \circ g$`, `If g is flat, so is $g \circ f$`)
  expect not same("If A is big, so is $A + 2B$", "If A is big, so is $B + 2A$")
  expect not same("We have $x < y$ (for large x)", "We have $y < x$ (for large x)")
}

test "whichever letter is used outside a formula, it can't change places with another" {
  phrase = each("If @ is big,", "@ has rank two, and", "For large @,", "(Fix some @)", "Fix @.")
  for letter in "abcdefghijklmnopqrstuvwxyzABCDEFGHIJKLMNOPQRSTUVWXYZ".chars {
    start = phrase.replace("@", "{letter}")
    expect not same("{start} ${letter} < \\tau$", "{start} $\\tau < {letter}$")
  }
}

test "an article, an abbreviation or a label doesn't keep a letter from being renamed" {
  start = "A curve, e.g. a conic, i.e. (i) a plane one, or b) a $G$-torsor, has"
  expect same("{start} $A, a, b, e, g, i$", "{start} $B, u, v, w, h, j$")
}
