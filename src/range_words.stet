// The words and signs that join the ends of a range. Its three readers take different ones:
// - src/numerals.stet takes them all, since it's only used to warn, and in doubt it should.
// - A mention takes the few that README.md promises to update, since its numbers may be rewritten.
//   That difference is meant.
// - Between two references that have no numerals, as in `\eqref{a}--\eqref{c}`, only the commonest
//   are taken. That one isn't meant, and is among README.md's known limits.

// The longer of two that begin alike comes first.
pub table RangeWord | text: Str     | in_mentions: Bool | between_references: Bool {
  two_hyphens       | "--"          | true              | true
  hyphen            | "-"           | true              | true
  en_dash           | "–"           | true              | true
  to                | "to"          | true              | true
  em_dash           | "—"           | false             | true
  through           | "through"     | false             | true
  thru              | "thru"        | false             | false
  until             | "until"       | false             | false
  unicode_hyphen    | "‐"           | false             | false
  unbroken_hyphen   | "‑"           | false             | false
  figure_dash       | "‒"           | false             | false
  minus             | "−"           | false             | false
  en_dash_command   | `\textendash` | false             | false
  em_dash_command   | `\textemdash` | false             | false
}
