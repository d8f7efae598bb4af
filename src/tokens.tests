import ./helpers { made_of }

// Shows a symbol as ?x, and a reference as <Lemma 1>.
fn shown(text: Str) -> Text {
  split(text)
    .map(token => match token.role {
      :word | :sign => token.text
      :symbol => "?{token.text}"
      :reference => "<{token.text}>"
    })
    .join(" ")
}

test "letters are symbols only in a formula" {
  expect shown(`Let $f\colon X \to \Gamma$ be a map.`) == `Let ?f \colon ?X \to ?\Gamma be a map .`
  expect shown(`$x \text{ if $y$ is étale}$`) == "?x if ?y is étale"
  expect shown(`$\mathcal F \cong \mathfrak{p} α$`) == `?\mathcal{F} \cong ?\mathfrak{p} ?α`
}

test "a name in a formula isn't a symbol" {
  expect shown(`$\mathbb{Q} \mathbb C ℝ$`) == `\mathbb{Q} \mathbb{C} ℝ`
  expect shown(`$\operatorname{Pic}(X)$`) == `\operatorname { Pic } ( ?X )`
  expect shown(`${\rm Pic} X$`) == `{ \rm Pic } ?X`
}

test "spacing leaves no trace" {
  formula = each(
    `$x^n+1$`,
    `$$ x^{n}\,+\ 1 $$`,
    `\[x ^ n \quad + {1}\]`,
    `$x^n\hspace{1em}$\\ \newline $+1$`,
    `\(x^n\)~$+$$1$`,
    `\begin{equation*} x^n+1 \end{equation*}`,
    "% A comment\n$x^n%\r\n+\u{a0}1$",
  )
  expect shown(formula) == "?x ^ ?n + 1"
}

test "braces that group something are kept" {
  expect shown(`$x^{n+1} y^{12}$`) == `?x ^ { ?n + 1 } ?y ^ { 12 }`
}

test "a percent sign in a line hides nothing" {
  expect shown("100% of curves") == "100 % of curves"
}

test "references" {
  expect shown("Lemmas 2.1(a) and 2.3") == "theorem <Lemma 2.1> ( a ) and <Lemma 2.3>"
  expect shown(`Prop.~\ref{key}, \eqref{e}`) == `theorem <\ref{key}> , <\ref{e}>`
  expect shown(`(2.4) in Section 2 $x \tag{2.4}$`) == "<(2.4)> in Section <Section 2> ?x <(2.4)>"
  expect shown(`[12, Lemma 3] \cite[Lemma 3(a)]{H}`)
    == `<[12, Lemma 3]> theorem <\cite[Lemma 3(a)]{H}> theorem ( a )`
}

test "other numbers aren't references" {
  expect shown("(2) we claim 3 F[1] [0,1]") == "( 2 ) we claim 3 F [ 1 ] [ 0 , 1 ]"
  expect shown("$f(2.5) [3]$") == "?f ( 2 . 5 ) [ 3 ]"
}

// Otherwise the rest of the words would be read as symbols, which can be renamed.
test "an unclosed formula is refused" {
  expect split("Let $X be smooth") fails Unclosed { offset: 4 }
  expect split(`a \[ x^{2 \]`) fails Unclosed { offset: 2 }
}

const scraps: List<Text> = [
  "$",
  `{`,
  `}`,
  `\`,
  " ",
  "\n",
  "%",
  "é",
  "§",
  "Lemma",
  "Lemmas",
  "Section",
  "2",
  ".",
  "(",
  ")",
  "[",
  "]",
  ",",
  "x",
  `\mathcal`,
  `\mathbb`,
  `\text`,
  `\ref`,
  `\cite`,
  `\tag`,
  `\begin`,
  `\rm`,
  "and",
]

test "any text gives tokens in order, or is refused" (picks: List<u8>) {
  text = made_of(scraps, picks)
  found = split(text) catch _ { return }
  for index in 1..found.size { expect found[index - 1].span.end <= found[index].span.start }
  expect found.all(token => not token.span.of(text).is_empty())
}
