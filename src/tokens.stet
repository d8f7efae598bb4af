// Splits a statement or a proof into tokens. Spacing leaves no trace in them, and nor does the way
// that a formula is set off from the text.
import unicode
import ./names { Span, has_at }

// A word or a sign has to stay as it is. A symbol may be renamed, and a reference renumbered.
pub type Role = word | sign | symbol | reference

// A reference's text says what it points to: `Lemma 2.1`, `(2.4)`, `[12]` or `\ref{label}`.
pub data Token {
  role: Role,
  text: Text,
  span: Span,
  is_fixed_letter: Bool = false,  // It's a word or a sign, but may be another statement's symbol.
  formula: Size? = none,  // The offset of the formula that it's in, unless it's in text there.
}

// Returns its text without any command or braces, as in the E of `\mathcal{E}`.
pub fn Token.bare_text(self) -> Str { (@text.cut('{').1 else @text).trim_suffix(`}`) }

// A formula or a brace that is opened at `offset` and never closed.
pub data Unclosed { offset: Size }

const spacing_commands = word_set(
  `\, \; \: \! \/ \- \quad \qquad \enspace \thinspace \noindent \par \smallskip \medskip \bigskip `
    + `\hfill \newline \linebreak \allowbreak`
)

const formula_environments = word_set("equation align gather multline eqnarray displaymath")
const reference_commands = word_set(`\ref \eqref \cref \Cref \autoref \label`)
const text_commands = word_set(`\text \textrm \textup \textnormal \intertext \mbox \hbox`)
const places = word_set("Section Subsection Chapter Appendix Figure Table Equation §")

// What these fonts set is a name, like the Q of the rational numbers, and not a variable.
const name_fonts = word_set(
  `\mathbb \Bbb \mathbf \mathrm \mathsf \mathit \mathtt \operatorname \textbf \textit \textsf`
)

const name_switches = word_set(`\rm \bf \sf \it \tt`)
const variable_fonts = word_set(`\mathcal \mathscr \mathfrak \cal \frak \bm \boldsymbol`)
const text_fonts = word_set(`\emph \textsc \texttt \em \sc`)

pub fn is_font(command: Str) -> Bool {
  name_fonts.has(command)
    or name_switches.has(command)
    or variable_fonts.has(command)
    or text_fonts.has(command)
}

const greek_letters = word_set(
  `\alpha \beta \gamma \delta \epsilon \varepsilon \zeta \eta \theta \vartheta \iota \kappa `
    + `\lambda \mu \nu \xi \pi \varpi \rho \varrho \sigma \tau \upsilon \phi \varphi \chi \psi `
    + `\omega \Gamma \Delta \Theta \Lambda \Xi \Pi \Sigma \Upsilon \Phi \Psi \Omega \ell`
)

pub fn word_set(words: Str) -> Set<Text> { Set.of(words.words().map(word => Text(word))) }

// A formula, a pair of braces or a note on another work that is open. Those that don't group
// anything leave no token.
type Group { start: Size, closer: Text, is_formula: Bool, is_silent: Bool, is_note: Bool = false }

type Lexer {
  text: Str,
  at: Size = 0,
  tokens: List<Token> = [],
  groups: List<Group> = [],
  mentioned: Map<Int, Token> = Map(),  // The numbers of a mention that was read ahead, by offset.
}

pub fn split(text: Str) -> List<Token> {
  var lexer = Lexer { text }
  while lexer.at < text.size { lexer.step() }
  if lexer.groups.first() is some(group) { fail Unclosed { offset: group.start } }
  lexer.tokens
}

fn Lexer.is_in_formula(self) -> Bool { @groups.last() is some(group) and group.is_formula }

fn Lexer.formula_start(self) -> Size? {
  if @is_in_formula() { @groups.last_where(group => group.is_silent)?.start } else { none }
}

fn Lexer.sees(self, part: Str) -> Bool { has_at(@text, @at, part) }

// Adds a token for the text up to `end`, and moves past it.
fn Lexer.add(edit self, role: Role, take text: Text, end: Size) {
  // A number in a note is the other work's, and is a part of the reference to that work.
  if not (role == :reference and @groups.any(group => group.is_note)) {
    @tokens.push(Token { role, text, span: Span { start: @at, end }, formula: @formula_start() })
  }

  @at = end
}

fn Lexer.add_as_written(edit self, role: Role, end: Size) { @add(role, @text[@at..end], end) }

// Opens a group that leaves no token, and whose contents begin at `inside`.
fn Lexer.open(edit self, inside: Size, take closer: Text, is_formula: Bool) {
  @groups.push(Group { start: @at, closer, is_formula, is_silent: true })
  @at = inside
}

// Adds a reference to another work, which goes up to `end`. Unless its note is just a number, that
// is read like any text, since "for curves" can't be renumbered as "for surfaces".
fn Lexer.add_work(edit self, note: Span, end: Size) {
  words = note.of(@text).trim()
  if words.is_empty() or names.is_number(words) { return @add_as_written(:reference, end) }

  start = @at
  @add(:reference, @text[start..end], note.start)
  @groups.push(Group {
    start,
    closer: @text[note.end..end],
    is_formula: false,
    is_silent: true,
    is_note: true,
  })
}

fn Lexer.step(edit self) {
  (char, size) = @text.bytes.decode_char(@at) else panic("the lexer is between characters")
  if @mentioned.swap_remove(@at) is some(token) {
    @add(token.role, token.text, token.span.end)
  } else if @groups.last() is some(group) and @sees(group.closer) {
    @close()
  } else if char.is_space() or char == '~' {
    @at += size
  } else if char == '%' and @is_comment() {
    @at += @text.bytes[@at..].find_or_end('\n')
  } else if char == '$' {
    closer = if @sees("$$") { "$$" } else { "$" }
    @open(@at + closer.size, closer, true)
  } else if char == '{' {
    @open_brace(@is_in_formula())
  } else if char == '\\' {
    @read_command()
  } else if char.is_digit() {
    @add_as_written(:sign, @text.bytes.skip(@at, names.digits))
  } else if @is_in_formula() {
    is_variable = char is 'a'..='z' | 'A'..='Z' | 'α'..='ω' | 'Α'..='Ω'
    @add_as_written(if is_variable { :symbol } else { :sign }, @at + size)
  } else if unicode.is_letter(char) {
    @read_word(@at + unicode.split_prefix_where(@text[@at..], c => unicode.is_letter(c)).0.size)
  } else if char == '§' {
    @read_word(@at + size)
  } else if @equation_number_end() is some(end) {
    @add_as_written(:reference, end)
  } else if @bracketed_work() is some((note, end)) {
    @add_work(note, end)
  } else {
    @add_as_written(:sign, @at + size)
  }
}

// A % in the middle of a line is kept, since the text may be pasted from a page that says "100% of
// curves have rank at most 1". Dropping the rest of that line would hide a change.
fn Lexer.is_comment(self) -> Bool {
  before = @text[..@at].trim_end_chars(blanks)
  after = @text[@at + 1..].trim_start_chars(blanks)
  before.is_empty() or before.ends_with("\n") or after.is_empty() or after.starts_with("\n")
}

const blanks = ascii_set(" \t\r")

fn Lexer.open_brace(edit self, is_formula: Bool) {
  @groups.push(Group { start: @at, closer: `}`, is_formula, is_silent: false })
  @add_as_written(:sign, @at + 1)
}

fn Lexer.close(edit self) {
  group = @groups.pop() else panic("a group is open")
  if group.is_silent {
    @at += group.closer.size
  } else if @tokens is [.., brace, only]
      and brace.span.start == group.start
      and (only.role == :symbol or only.text.size == 1) {
    // The braces of x^{n} only come and go with the spelling of n.
    _ = @tokens.remove(@tokens.size - 2)
    @at += 1
  } else {
    @add_as_written(:sign, @at + 1)
  }
}

// Returns what's in the braces at `at`, and where they end.
fn Lexer.argument(self, at: Size) -> (Str, Size)? {
  open = names.skip_spaces(@text, at)
  (inside, some(_)) = (try @text[open..].strip_prefix(`{`)).cut('}') else return none
  (inside.trim(), open + inside.size + 2)
}

// Returns the one letter that a font is applied to at `at`, with or without braces, and its end.
fn Lexer.letter_argument(self, at: Size) -> (Char, Size)? {
  start = names.skip_spaces(@text, at)
  if @text.get(start) is some(byte) and byte.is_letter() { return (Char(byte), start + 1) }
  (inside, end) = try @argument(at)
  if inside.size == 1 and inside[0].is_letter() { (Char(inside[0]), end) } else { none }
}

fn Lexer.read_command(edit self) {
  end = max(
    @text.bytes.skip(@at + 1, names.letters),
    @at + 1 + @text[@at + 1..].first_chars(1).size,
  )
  command = Text(@text[@at..end])
  brace = names.skip_spaces(@text, end)
  has_brace = has_at(@text, brace, `{`)
  if spacing_commands.has(command) or command.trim() == `\` {
    @at = end
  } else if command == `\\` and not @is_in_formula() {
    @at = end  // In a formula, this ends a row of a matrix.
  } else if command is `\hspace` | `\vspace` and @argument(end) is some((_, close)) {
    @at = close
  } else if command is `\(` | `\[` {
    @open(end, if command == `\(` { `\)` } else { `\]` }, true)
  } else if command is `\begin` | `\end` and @argument(end) is some((name, close)) {
    if command == `\begin` and formula_environments.has(name.trim_suffix("*")) {
      @open(close, "\\end\{{name}}", true)
    } else {
      @add(:sign, "{command}\{{name}}", close)
    }
  } else if @command_reference(command, end) is some((target, close)) {
    @add(:reference, target, close)
  } else if command == `\cite` and @cite_arguments(end) is some((note, close)) {
    @add_work(note, close)
  } else if text_commands.has(command) and has_brace {
    @open(brace + 1, `}`, false)
  } else if variable_fonts.has(command) and @letter_argument(end) is some((letter, close)) {
    @add(:symbol, "{command}\{{letter}}", close)
  } else if name_fonts.has(command) and @letter_argument(end) is some((letter, close)) {
    @add(:sign, "{command}\{{letter}}", close)
  } else if (name_fonts.has(command) or variable_fonts.has(command)) and has_brace {
    @add_as_written(:sign, end)
    @at = brace
    @open_brace(false)
  } else {
    if name_switches.has(command) and edit @groups.last() is some(group) {
      group.is_formula = false
    }

    @add_as_written(if greek_letters.has(command) { :symbol } else { :sign }, end)
  }
}

// Returns what a command such as \ref or \tag points to, and where its argument ends.
fn Lexer.command_reference(self, command: Str, end: Size) -> (Text, Size)? {
  if reference_commands.has(command) {
    (label, close) = try @argument(end)
    ("\\ref\{{label}}", close)
  } else if command == `\tag` {
    (number, close) = try @argument(end)
    if names.is_number(number) and number.has('.') { ("({number})", close) } else { none }
  } else {
    none
  }
}

// Returns the note in the "[Lemma 3]{key}" or "{key}" at `at`, and where the key's braces end.
fn Lexer.cite_arguments(self, at: Size) -> (Span, Size)? {
  if not has_at(@text, at, "[") { return (Span { start: at, end: at }, (try @argument(at)).1) }
  note = Span { start: at + 1, end: at + try @text.bytes[at..].find(']') }
  (note, (try @argument(note.end + 1)).1)
}

// Returns the end of "(2.4)". A plain "(2)" isn't taken for a reference, since it's as likely to be
// one of the statement's own parts.
fn Lexer.equation_number_end(self) -> Size? {
  if not @sees("(") { return none }
  end = try names.number_end(@text, @at + 1)
  if has_at(@text, end, ")") and @text[@at..end].has('.') { end + 1 } else { none }
}

// Returns the note in "[12]" or "[12, Theorem 3]", and where the brackets end.
fn Lexer.bracketed_work(self) -> (Span, Size)? {
  follows_space = @at == 0 or @text[@at - 1].is_space() or @text[@at - 1] == '~'
  if not (@sees("[") and follows_space) { return none }
  var start = @text.bytes.skip(@at + 1, names.digits), end = start
  if end == @at + 1 { return none }
  if has_at(@text, end, ",") {
    start += 1
    end = (try names.mention_at(@text, names.skip_spaces(@text, start))).end
  }

  if has_at(@text, end, "]") { (Span { start, end }, end + 1) } else { none }
}

// The word before a result's number becomes its kind's family, so that "Lemma 2.1" can be
// renumbered as "Proposition 3.4".
fn Lexer.read_word(edit self, end: Size) {
  word = Text(@text[@at..end])
  if names.mention_at(@text, @at) is some(mention)
      // This leaves out "we claim 3 is prime".
      and (word[0] is 'A'..='Z' or mention.numbers[0].span.of(@text).has('.')) {
    for number in mention.numbers { @expect_reference(number.locator.name.title(), number.span) }
    @add(:word, mention.spelling.kind.family, mention.word.end)
  } else if names.kind_word_at(@text, @at) is some((spelling, span))
      and has_at(@text, names.skip_spaces(@text, span.end), `\ref{`) {
    @add(:word, spelling.kind.family, span.end)
  } else {
    start = names.skip_spaces(@text, end)
    if places.has(word) and names.number_end(@text, start) is some(number_end) {
      @expect_reference("{word} {@text[start..number_end]}", Span { start, end: number_end })
    }

    @add(:word, word, end)
  }
}

fn Lexer.expect_reference(edit self, take target: Text, span: Span) {
  @mentioned[span.start] = Token { role: :reference, text: target, span }
}
