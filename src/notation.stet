// Tells standard notation from variables. Turning GL into SL, or K_X into T_X, renames one letter
// consistently, and yet it makes another theorem.
import ./tokens { Token, word_set }

// Names that people type without \operatorname.
const bare_names = word_set(
  "GL SL SO SU Sp CH NS NE Pic Div Hom Ext Tor Aut End Gal Spec Proj Sym Hilb Quot Supp Sing "
    + "dim deg ker rank char det gcd lcm max min sup inf lim log exp sin cos"
)

// A symbol and the sign that marks it as standard, as in cohomology or the canonical divisor.
const standard_pairs = word_set(
  `H^ H_ h^ K_ T_ \Omega^ \Omega_ \omega_ \pi_ \chi( \kappa( \Gamma( \zeta( `
    + `Ω^ Ω_ ω_ π_ χ( κ( Γ( ζ(`
)

const standard_symbols = word_set(`\mathcal{O} \mathscr{O} \cal{O}`)

// An author's own macro, as in \bb{Q}, may be a font for these.
const blackboard_letters = word_set("A C F G N O P Q R Z")

const known_commands = word_set(
  `\bar \overline \underline \tilde \widetilde \hat \widehat \check \vec \dot \sqrt \frac \binom`
)

// Splits a text into tokens, where a letter that's standard anywhere is a sign everywhere. If it
// were still a symbol elsewhere, half of its uses could be renamed.
pub fn read(text: Str) -> List<Token> {
  var found = tokens.split(text)
  var standard = letters_of_bare_names(found)
  for index, token in found {
    if token.role == :symbol and is_standard(text, found, index) { standard.add(token.text) }
    if is_stray_variable(found, index) { standard.add(token.text) }
  }

  for index in 0..found.size {
    if found[index].role == :symbol and standard.has(found[index].text) {
      found[index].role = :sign
      found[index].is_fixed_letter = true
    } else if is_stray_variable(found, index) and not follows_apostrophe(found, index) {
      found[index].is_fixed_letter = true
    }
  }

  found
}

fn is_standard(text: Str, found: [Token], index: Size) -> Bool {
  symbol = found[index]
  if standard_symbols.has(symbol.text) { return true }
  if found.get(index + 1) is some(next) and standard_pairs.has("{symbol.text}{next.text}") {
    return true
  }

  command = found.get(index - 1) else return false
  blackboard_letters.has(symbol.text)
    and command.role == :sign
    and command.text.starts_with(`\`)
    and not known_commands.has(command.text)
    and text[command.span.end..symbol.span.start].trim() == `{`
}

// These are more often "a", "i.e." or "e.g." than a variable.
const english_letters = word_set("a A e g i")

// A variable that's typed outside a formula is read as a word, so a renaming would miss it.
fn is_stray_variable(found: [Token], index: Size) -> Bool {
  word = found[index]
  is_item_label =
    word.text == word.text.lower_ascii() and found.get(index + 1) is some(next) and next.text == ")"
  word.role == :word
    and word.text.char_count() == 1
    and not english_letters.has(word.text)
    and not is_item_label
}

// As the s of "Zariski's" does.
fn follows_apostrophe(found: [Token], index: Size) -> Bool {
  found.get(index - 1) is some(mark)
    and mark.text is "'" | "’"
    and mark.span.end == found[index].span.start
}

fn letters_of_bare_names(found: [Token]) -> Set<Text> {
  var letters = Set<Text>()
  for start in 0..found.size {
    var spelled = ""
    for index, token in found[start..].first_items(4) {
      if token.role != :symbol { break }
      spelled.add(without_font(token.text))
      if bare_names.has(spelled) {
        for letter in found[start..start + index + 1] { letters.add(letter.text) }
      }
    }
  }

  letters
}

// Returns E for the \mathcal{E} of \mathcal{E}xt.
fn without_font(symbol: Str) -> Str { (symbol.cut('{').1 else symbol).trim_suffix(`}`) }
