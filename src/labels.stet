// Tells a condition's label, such as "(H1)", "(ACC)" or "(*)", from whatever else is in
// parentheses. Any statement may have a "(2)", an "(ii)" or a `$\dim (X)$`.
import ./tokens { Token, word_set }

// The signs that a label may have in place of Latin capitals.
const marks = word_set(
  `* \star \dagger \ddagger \diamond \bullet \sharp \flat \natural \# \clubsuit \diamondsuit `
    + `\heartsuit \spadesuit \Gamma \Delta \Theta \Lambda \Xi \Pi \Sigma \Upsilon \Phi \Psi \Omega`
)

// `\ast` prints as a `*` does, in a label or in any tag.
fn with_asterisks(text: Str) -> Text { text.replace(`\ast`, "*") }

// Returns some tokens as they're typed, with any fonts.
pub fn typed(text: [Token]) -> Text { with_asterisks(text.map(token => token.text).join("")) }

table usual_spelling(sign: Str) -> Str {
  "∗"                      => "*"
  `\bigstar` or "⋆" or "★" => `\star`
  `\dag` or "†"            => `\dagger`
  `\ddag` or "‡"           => `\ddagger`
  else                     => sign
}

// What may follow a label's letters, as in "(H_1')".
const suffixes = ascii_set("0123456789_'")

pub data Label {
  name: Text,             // It has one form however the label is set.
  may_be_variable: Bool,  // As the P of `$\dim (P)$` is.
}

// Returns the label that some tokens spell.
pub fn spelled_by(inside: [Token]) -> Label? {
  parts = inside.map(token => with_asterisks(usual_spelling(without_font(token))))
  letters = parts.filter(part => not part.trim_chars(suffixes).is_empty())
  name = parts.join("")
  stem = letters.join("")
  if stem.is_empty()
      or not letters.all(part => marks.has(part) or is_capitals(part))
      or not name.starts_with(stem) {
    return none
  }

  // No variable is written as a plain "(*)", "(H1)" or `(\text{A})`.
  is_usual_mark = stem is "*" | "**" | `\dagger`
  is_item = stem.size <= 2
    and is_capitals(stem)
    and (inside[0].role == :word or name.bytes.any(byte => byte.is_digit()))
  Label { name, may_be_variable: not (is_usual_mark or is_item) or typed(inside) != name }
}

fn is_capitals(text: Str) -> Bool { text.bytes.all(byte => byte is 'A'..='Z') }

// Returns Q for `\textbf{Q}`, and nothing for a font's own command or a brace.
fn without_font(token: Token) -> Str {
  (command, letter) = token.text.cut('{')
  if command is not "" | `}` and not tokens.is_font(command) { return token.text }
  if letter is none { "" } else { token.bare_text() }
}

// Returns the name of the label in the parentheses that run from `start` up to `end`, if it is one.
pub fn between(statement: [Token], start: Size, end: Size) -> Text? {
  label = try spelled_by(statement[start + 1..end - 1])
  if label.may_be_variable and not stands_apart(statement, start, end) { none } else { label.name }
}

// These may stand beside a label in its formula, as in `$(A) \Rightarrow (B).$`.
const between_labels = word_set(
  `, . ; \implies \iff \Rightarrow \Leftarrow \Leftrightarrow \Longrightarrow \Longleftarrow `
    + `\Longleftrightarrow ⇒ ⇐ ⇔`
)

// Whether the tokens are outside any formula, or are the whole of one or of a clause in one.
fn stands_apart(statement: [Token], start: Size, end: Size) -> Bool {
  formula = statement[start].formula else return true
  before = statement[..start].last()
  after = statement.get(end)
  not (before is some(left) and left.span.start > formula and not between_labels.has(left.text))
    and not (after is some(right)
      and right.formula == formula
      and not between_labels.has(right.text))
}
