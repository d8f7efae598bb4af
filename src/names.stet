// The names of results, such as "Theorem 2.3", and how running text refers to them.
import ./range_words { RangeWord }

// Kinds of one family make the same sort of assertion, so a lemma may become a proposition with no
// harm to those who cite it. A theorem that becomes a conjecture has changed.
pub table Kind | title: Str     | plural: Str     | short: Str | family: Str {
  theorem      | "Theorem"      | "Theorems"      | "Thm"      | "theorem"
  lemma        | "Lemma"        | "Lemmas"        | "Lem"      | "theorem"
  proposition  | "Proposition"  | "Propositions"  | "Prop"     | "theorem"
  corollary    | "Corollary"    | "Corollaries"   | "Cor"      | "theorem"
  assertion    | "Claim"        | "Claims"        | ""         | "theorem"
  conjecture   | "Conjecture"   | "Conjectures"   | "Conj"     | "conjecture"
  question     | "Question"     | "Questions"     | ""         | "question"
  definition   | "Definition"   | "Definitions"   | "Def"      | "definition"
  construction | "Construction" | "Constructions" | ""         | "definition"
  notation     | "Notation"     | "Notations"     | ""         | "definition"
  assumption   | "Assumption"   | "Assumptions"   | ""         | "assumption"
  hypothesis   | "Hypothesis"   | "Hypotheses"    | "Hyp"      | "assumption"
  convention   | "Convention"   | "Conventions"   | ""         | "assumption"
  setup        | "Setup"        | "Setups"        | ""         | "assumption"
  remark       | "Remark"       | "Remarks"       | "Rem"      | "remark"
  example      | "Example"      | "Examples"      | "Ex"       | "example"
}

pub data Name { kind: Kind, number: Text }

pub fn Name.title(self) -> Text { "{@kind.title} {@number}" }

// A result, or a part of one. The part is written like "(a)(2)", and is empty for the whole.
pub data Locator { name: Name, part: Text = "" }

// The results from one to another, as in "Lemmas 2--4". A paper says which those are.
pub data Range { first: Name, last: Name }

// A range of bytes in some text.
pub data Span { start: Size, end: Size }

pub fn Span.of(self, text: Str) -> Str { text[@start..@end] }

// One way to write a kind, such as "Thms".
pub data Spelling { kind: Kind, is_short: Bool, is_plural: Bool }

// One number of a mention: where it stands, and the result or the part of one that it names.
pub data Number { span: Span, locator: Locator }

// A kind and the numbers that follow it, such as "Lemmas 2.1(a) and 2.3".
pub data Mention {
  spelling: Spelling,
  word: Span,  // This includes an abbreviation's period, and the backslash of a macro like \thm.
  numbers: List<Number>,
  range: Range?,  // Its last two numbers may be the ends of one.
  end: Size,
}

// It has at least one number, and each names the result and the part that are written there.
pub spec fn Mention.is_as_written(self, text: Str) -> Bool {
  @numbers.size > 0
    and (every number in @numbers {
      number.locator.name.kind == @spelling.kind
        and number.span.start <= number.span.end <= text.size
        and number.locator.name.number.bytes == text.bytes[number.span.start..number.span.end]
        and number.locator.part == part_at(text, number.span.end)
    })
    and if @range is some(range) {
      @numbers is [.., first, last]
        and range.first == first.locator.name
        and range.last == last.locator.name
    }
}

pub const letters = ascii_set_where(c => c is 'a'..='z' | 'A'..='Z')
pub const digits = ascii_set("0123456789")
const alphanumerics = ascii_set_where(c => c is 'a'..='z' | 'A'..='Z' | '0'..='9')
const roman_digits = ascii_set("IVX")
const spellings: Map<Text, Spelling> = all_spellings()

fn all_spellings() -> Map<Text, Spelling> {
  var found = Map<Text, Spelling>()
  for kind in Kind.all {
    found[kind.title.lower_ascii()] = Spelling { kind, is_short: false, is_plural: false }
    found[kind.plural.lower_ascii()] = Spelling { kind, is_short: false, is_plural: true }
    if not kind.short.is_empty() {
      found[kind.short.lower_ascii()] = Spelling { kind, is_short: true, is_plural: false }
      found["{kind.short.lower_ascii()}s"] = Spelling { kind, is_short: true, is_plural: true }
    }
  }

  for (word, kind) in [("th", Kind.theorem), ("defn", Kind.definition), ("rmk", Kind.remark)] {
    found[word] = Spelling { kind, is_short: true, is_plural: false }
  }

  found
}

pub fn has_at(text: Str, at: Size, part: Str) -> Bool { text.bytes[at..].starts_with(part) }

// Returns the end of the spaces at `at`, including LaTeX's ties and thin spaces.
pub fn skip_spaces(text: Str, at: Size) -> Size {
  var end = at
  loop {
    space = [" ", "\n", "\r", "\t", "~", `\ `, `\,`, "\u{a0}"].first_where(
      each => has_at(text, end, each)
    ) else return end
    end += space.size
  }
}

// Returns the end of one level of a number: "12", "12b", "A", "A1" or "IV".
fn level_end(text: Str, at: Size) -> Size? {
  end = text.bytes.skip(at, alphanumerics)
  first = try text.bytes[at..end].first()
  if first.is_digit() and is_after_number(text[text.bytes.skip(at, digits)..end]) {
    return text.bytes.skip(at, digits)
  }

  is_level = if first.is_digit() {
    end - text.bytes.skip(at, digits) <= 1
  } else {
    first is 'A'..='Z'
      and (text.bytes.skip(at + 1, digits) == end or text.bytes.skip(at, roman_digits) == end)
  }

  if is_level { end } else { none }
}

// Whether a number may run into this word, as in "1.2ff." or "1.2iii". That isn't so of every word,
// or "2nd" and "1.2cm" would be numbers.
fn is_after_number(word: Str) -> Bool {
  word is "ff" | "sq" | "sqq" or (word.size > 1 and word.bytes.all(byte => byte is 'i' | 'v' | 'x'))
}

// Returns the end of the number at `at`, such as "2.3", "A.1" or "4'".
pub fn number_end(text: Str, at: Size) -> Size? {
  var end = try level_end(text, at)
  while has_at(text, end, ".") and level_end(text, end + 1) is some(next) { end = next }

  // An apostrophe or a closing quote isn't a prime.
  is_prime = has_at(text, end, "'")
    and not (text.get(end + 1) is some(next) and (next.is_letter() or next == '\''))
  if is_prime { end + 1 } else { end }
}

pub fn is_number(text: Str) -> Bool { number_end(text, 0) == text.size }

// Returns the end of any parts that follow a number, such as "(ii)" or " (a)(2)".
pub fn skip_parts(text: Str, at: Size) -> Size {
  var end = at
  loop {
    open = skip_spaces(text, end)
    if not has_at(text, open, "(") { return end }
    close = text.bytes.skip(open + 1, alphanumerics)
    part = text[open + 1..close]
    is_part = part.size == 1 or (part.size > 1 and part.trim_chars(part_digits).is_empty())
    if not is_part or not has_at(text, close, ")") { return end }
    end = close + 1
  }
}

// Returns the parts that follow a number at `at`, without their spacing.
pub fn part_at(text: Str, at: Size) -> Text {
  var part = "", done = at
  end = skip_parts(text, at)
  while done < end {
    open = skip_spaces(text, done)
    done = open + text.bytes[open..].find_or_end(')') + 1
    part.add(text[open..done])
  }

  part
}

const part_digits = ascii_set("ivx0123456789")

// What can stand between two numbers of a mention.
type Joint { text: Text, is_last: Bool = true, is_range: Bool = false }

const joints: List<Joint> = all_joints()

// The longer of two that begin alike comes first.
fn all_joints() -> List<Joint> {
  var found: List<Joint> = [Joint { text: ", and" }, Joint { text: ",", is_last: false }]
  for text in ["and", "or", `\&`] { found.push(Joint { text }) }
  for word in RangeWord.all {
    if word.in_mentions { found.push(Joint { text: word.text, is_range: true }) }
  }

  found
}

// Reads the word for a kind that begins at `at`.
pub fn kind_word_at(text: Str, at: Size) -> (Spelling, Span)? {
  end = text.bytes.skip(at, letters)
  if end == at { return none }
  spelling = try spellings.get(text[at..end].lower_ascii())
  has_period = spelling.is_short and has_at(text, end, ".")
  (spelling, Span { start: at, end: if has_period { end + 1 } else { end } })
}

// Reads the mention that begins at `at`.
pub fn mention_at(text: Str, at: Size) -> Mention? { mention_before(text, at, text.size) }

// Its numbers end by `limit`. Only a plural takes a list, and all of its numbers have to look
// alike, so that the 3 in "by Lemma 2.1, 3 divides n" isn't taken for a reference.
fn mention_before(whole: Str, at: Size, limit: Size) -> Mention? {
  claim if result is some(mention) { mention.is_as_written(whole) }

  text = whole[..limit]
  (spelling, word) = try kind_word_at(text, at)
  start = skip_spaces(text, word.end)
  first = Span { start, end: try number_end(text, start) }
  var spans: List<Span> = [first], end = skip_parts(text, first.end), is_range = false
  while spelling.is_plural {
    joint_start = skip_spaces(text, end)
    joint = joints.first_where(each => has_at(text, joint_start, each.text)) else break
    next_start = skip_spaces(text, joint_start + joint.text.size)
    next = Span { start: next_start, end: number_end(text, next_start) else break }
    if next.of(text).has('.') != first.of(text).has('.') { break }

    spans.push(next)
    end = skip_parts(text, next.end)
    is_range = joint.is_range
    if joint.is_last { break }
  }

  numbers = spans.map(span => {
    name = Name { kind: spelling.kind, number: span.of(whole) }
    Number { span, locator: Locator { name, part: part_at(whole, span.end) } }
  })

  range: Range? = if is_range and numbers is [.., from, to] {
    Range { first: from.locator.name, last: to.locator.name }
  } else {
    none
  }

  Mention { spelling, word, numbers, range, end }
}

// Finds every mention in a part of a text, in order.
pub fn mentions_in(whole: Str, part: Span) -> List<Mention> {
  claim every mention in result { mention.is_as_written(whole) }

  text = whole[..part.end]
  var found = List<Mention>(), at = part.start
  while at < text.size {
    if has_at(text, at, `\\`) {
      at += 2
    } else if text[at] == '\\' and mention_before(whole, at + 1, part.end) is some(mention) {
      found.push(Mention { ..mention, word: Span { start: at, end: mention.word.end } })
      at = mention.end
    } else if not text[at].is_letter() {
      at += 1
    } else if mention_before(whole, at, part.end) is some(mention) {
      at = mention.end
      found.push(mention)
    } else {
      at = text.bytes.skip(at, letters)
    }
  }

  found
}
