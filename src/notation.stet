// Tells standard notation from variables. Turning GL into SL, or K_X into T_X, renames one letter
// consistently, and yet it makes another theorem.
import ./tokens { Token, word_set }

// Names that people type without \operatorname.
const bare_names = word_set(
  "GL SL SO SU Sp CH NS NE Pic Div Hom Ext Tor Aut End Gal Spec Proj Sym Hilb Quot Supp Sing "
    + "dim deg ker rank char det gcd lcm max min sup inf lim log exp sin cos"
)

// A symbol and the sign that marks it as standard, as in cohomology or the canonical divisor.
const standard_pairs = word_set(
  `H^ H_ h^ K_ T_ \Omega^ \Omega_ \omega_ \pi_ \chi( \kappa( \Gamma( \zeta( `
    + `Ω^ Ω_ ω_ π_ χ( κ( Γ( ζ(`
)

// A letter and a subscript that's a part of its name, as in the genera and the groups.
const standard_subscripts = word_set(`p_a p_g G_a G_m`)

// With a number and an argument, these are Betti numbers and Chern classes.
const numbered_invariants = word_set("b c")

const standard_symbols = word_set(`\mathcal{O} \mathscr{O} \cal{O}`)

// An author's own macro, as in \bb{Q}, may be a font for these.
const blackboard_letters = word_set("A C F G N O P Q R Z")

const known_commands = word_set(
  `\bar \overline \underline \tilde \widetilde \hat \widehat \check \vec \dot \sqrt \frac \binom`
)

// Splits a text into tokens, where a letter that's standard anywhere is a sign everywhere. If it
// were still a symbol elsewhere, half of its uses could be renamed.
pub fn read(text: Str) -> List<Token> {
  var found = tokens.split(text)
  named = letters_of_bare_names(found)
  var standard = named.union(letters_of_other_words(found, named))
  for index, token in found {
    if token.role == :symbol and is_standard(text, found, index) { standard.add(token.text) }
    if is_stray_variable(found, index) { standard.add(token.text) }
  }

  for index in 0..found.size {
    if found[index].role == :symbol and standard.has(found[index].text) {
      found[index].role = :sign
      found[index].is_fixed_letter = true
    } else if is_stray_variable(found, index) and not follows_apostrophe(found, index) {
      found[index].is_fixed_letter = true
    }
  }

  found
}

fn is_standard(text: Str, found: [Token], index: Size) -> Bool {
  symbol = found[index]
  if standard_symbols.has(symbol.text) { return true }
  if found.get(index + 1) is some(next) and standard_pairs.has("{symbol.text}{next.text}") {
    return true
  }

  if found[..index] is [.., base, mark]
      and standard_subscripts.has("{base.bare_text()}{mark.text}{symbol.text}") {
    return true
  }

  if numbered_invariants.has(symbol.text)
      and found[index + 1..] is [mark, number, open, ..]
      and mark.text == "_"
      and number.text[0].is_digit()
      and open.text == "(" {
    return true
  }

  command = found.get(index - 1) else return false
  blackboard_letters.has(symbol.text)
    and command.role == :sign
    and command.text.starts_with(`\`)
    and not known_commands.has(command.text)
    and text[command.span.end..symbol.span.start].trim() == `{`
}

// A variable that's typed outside a formula is read as a word, so a renaming would miss it.
fn is_stray_variable(found: [Token], index: Size) -> Bool {
  found[index].role == :word
    and found[index].text.char_count() == 1
    and not is_english(found, index)
}

const never_after_articles = word_set("is are has have be and or , . ; : )")

// Whether a word of one letter is an item's label, an article, or a half of "i.e." or "e.g.".
fn is_english(found: [Token], index: Size) -> Bool {
  letter = found[index].text
  next = found.get(index + 1) else return false
  follows_word = found.get(index - 1) is some(before) and before.role == :word
  if next.text == ")" {
    return letter == letter.lower_ascii() and not (follows_word and is_in_parentheses(found, index))
  }

  if letter == "a" or (letter == "A" and not follows_word) {
    return not never_after_articles.has(next.text)
  }

  [found[index..].first_items(3), found[..index + 1].last_items(3)].any(part => {
    part.map(token => token.text).join("") is "i.e" | "e.g"
  })
}

fn is_in_parentheses(found: [Token], index: Size) -> Bool {
  var closed = 0
  for _, token in reverse found[..index] {
    if token.text == "(" and closed == 0 { return true }
    if token.text == "(" { closed -= 1 }
    if token.text == ")" { closed += 1 }
  }

  false
}

// As the s of "Zariski's" does.
fn follows_apostrophe(found: [Token], index: Size) -> Bool {
  found.get(index - 1) is some(mark)
    and mark.text is "'" | "’"
    and mark.span.end == found[index].span.start
}

fn letters_of_bare_names(found: [Token]) -> Set<Text> {
  var letters = Set<Text>()
  for start in 0..found.size {
    var spelled = ""
    for index, token in found[start..].first_items(4) {
      if token.role != :symbol { break }
      spelled.add(token.bare_text())
      if bare_names.has(spelled) {
        for letter in found[start..start + index + 1] { letters.add(letter.text) }
      }
    }
  }

  letters
}

// Letters that stand together in one of these orders are variables, as in a_{ij} or xyz.
const usual_lists = "abcd ijklmn pqr uvwxyz"

// No list has every name, so this takes a run of letters for a word, like the lct of lct(X) or the
// red of X_{red}, if two or more of them never stand alone and aren't in a name. Returns those.
fn letters_of_other_words(found: [Token], named: Set<Text>) -> Set<Text> {
  runs = letter_runs(found)
  alone = Set.of(runs.filter(run => run.end - run.start == 1).map(run => found[run.start].text))
  var letters = Set<Text>()
  for run in runs {
    spelled = found[run.start..run.end].map(token => token.text)
    is_script = found[..run.start] is [.., mark, open]
      and mark.text is "_" | "^"
      and open.text == `{`
      and found.get(run.end) is some(close)
      and close.text == `}`
    unknown = spelled.filter(letter => not alone.has(letter) and not named.has(letter))
    if (spelled.size >= 3 or is_script)
        and unknown.size >= 2
        and not usual_lists.contains(spelled.join("")) {
      letters.extend(unknown)
    }
  }

  letters
}

// The tokens from `start` up to `end` are plain Latin symbols, and their neighbors aren't.
type Run { start: Size, end: Size }

fn letter_runs(found: [Token]) -> List<Run> {
  var runs = List<Run>()
  for at, token in found {
    if token.role != :symbol or token.text.size != 1 { continue }
    if edit runs.last() is some(run) and run.end == at {
      run.end += 1
    } else {
      runs.push(Run { start: at, end: at + 1 })
    }
  }

  runs
}
