// Tells a condition's label, such as "(H1)", "(ACC)" or "(*)", from whatever else is in
// parentheses. Any statement may have a "(2)", an "(ii)" or a `$\dim (X)$`.
import ./tokens { Token, word_set }

// The signs that a label may have in place of Latin capitals.
const marks = word_set(
  `* \star \dagger \ddagger \diamond \bullet \sharp \flat \natural \# \clubsuit \diamondsuit `
    + `\heartsuit \spadesuit \Gamma \Delta \Theta \Lambda \Xi \Pi \Sigma \Upsilon \Phi \Psi \Omega`
)

table usual_spelling(sign: Str) -> Str {
  `\ast` or "∗"            => "*"
  `\bigstar` or "⋆" or "★" => `\star`
  `\dag` or "†"            => `\dagger`
  `\ddag` or "‡"           => `\ddagger`
  else                     => sign
}

// What may follow a label's letters, as in "(H_1')".
const suffixes = ascii_set("0123456789_'")

// Returns the label that some tokens spell, in one form however they're set.
pub fn spelled_by(inside: [Token]) -> Text? {
  parts = inside.map(token => Text(usual_spelling(without_font(token.text))))
  stem = parts.filter(part => not part.trim_chars(suffixes).is_empty())
  is_label = not stem.is_empty()
    and stem.all(part => marks.has(part) or part.bytes.all(byte => byte is 'A'..='Z'))
    and parts.join("").starts_with(stem.join(""))
  if is_label { parts.join("") } else { none }
}

// Returns Q for `\textbf{Q}`, and nothing for a font's own command or a brace.
fn without_font(text: Str) -> Str {
  (command, letter) = text.cut('{')
  if command is "" | `}` or tokens.is_font(command) {
    (letter else "").trim_suffix(`}`)
  } else {
    text
  }
}

// Returns the label in the parentheses that run from `start` up to `end`, if it is one.
pub fn between(statement: [Token], start: Size, end: Size) -> Text? {
  inside = statement[start + 1..end - 1]
  label = try spelled_by(inside)
  if stands_apart(statement, start, end) or is_no_variable(inside) { label } else { none }
}

// These may stand beside a label in its formula, as in `$(A) \Rightarrow (B).$`.
const between_labels = word_set(
  `, . ; \implies \iff \Rightarrow \Leftarrow \Leftrightarrow \Longrightarrow \Longleftarrow `
    + `\Longleftrightarrow ⇒ ⇐ ⇔`
)

// Whether the tokens are outside any formula, or are the whole of one or of a clause in one.
fn stands_apart(statement: [Token], start: Size, end: Size) -> Bool {
  formula = statement[start].formula else return true
  before = statement[..start].last()
  after = statement.get(end)
  not (before is some(left) and left.span.start > formula and not between_labels.has(left.text))
    and not (after is some(right)
      and right.formula == formula
      and not between_labels.has(right.text))
}

// A plain "(*)", "(H1)" or `(\text{A})` is a label even if it's typed beside its equation.
fn is_no_variable(inside: [Token]) -> Bool {
  name = inside.map(token => token.text).join("").replace(`\ast`, "*")
  stem = name.trim_end_chars(suffixes)
  if stem is "*" | "**" | `\dagger` { return true }
  stem.size <= 2
    and stem.bytes.all(byte => byte is 'A'..='Z')
    and (inside[0].role == :word or name.bytes.any(byte => byte.is_digit()))
}
