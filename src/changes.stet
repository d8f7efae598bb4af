// Finds what changed in a statement, and whether that touches its assumptions.
import diff
import ./sameness { is_renamable }
import ./tokens { Token, word_set }

// For each token of the two statements, whether it's part of a change.
pub data Change { removed: List<Bool>, added: List<Bool> }

// A consistent renaming isn't a change, so the statements are lined up with their symbols blanked.
// Then the symbols that disagree with the commonest renaming are marked.
pub fn between(before: [Token], after: [Token]) -> Change {
  var aligned = List<(Size, Size)>(), votes = Map<(Text, Text), Int>()
  for item in diff.items(shapes(before), shapes(after)) {
    :same(ours, theirs) = item else continue
    aligned.push((ours, theirs))
    if is_renamable(before[ours].role) { votes.increment((before[ours].text, after[theirs].text)) }
  }

  var renaming = Map<Text, Text>(), new_names = Set<Text>()
  for ((name, new_name), _) in votes.into_list().sorted_by(vote => -vote.1) {
    if not renaming.has(name) and new_names.add(new_name) { renaming[name] = new_name }
  }

  var removed = List.filled(before.size, true), added = List.filled(after.size, true)
  for (ours, theirs) in aligned {
    if not is_renamable(before[ours].role)
        or renaming.get(before[ours].text) == after[theirs].text {
      removed[ours] = false
      added[theirs] = false
    }
  }

  Change { removed, added }
}

fn shapes(statement: [Token]) -> List<(tokens.Role, Text)> {
  statement.map(token => (token.role, if is_renamable(token.role) { "" } else { token.text }))
}

// Compares a statement with the one that it became, or with each piece that it was split into. An
// assumption has changed if a piece has a new one, or if no piece kept it.
pub fn touches_assumptions(before: [Token], pieces: [List<Token>]) -> Bool {
  var is_lost = assumptions(before)
  for piece in pieces {
    change = between(before, piece)
    for at, is_assumed in assumptions(piece) {
      if is_assumed and change.added[at] { return true }
    }

    for at, is_removed in change.removed {
      if not is_removed { is_lost[at] = false }
    }
  }

  is_lost.has(true)
}

// A subject, as in "Every smooth curve is …", is an assumption that ends at its verb.
type Clause = assumption | subject | conclusion

const assumption_words = word_set(
  "let fix given consider suppose supposing assume assuming if provided providing when whenever "
    + "where here once long unless except under over satisfying characteristic"
)

const subject_words = word_set("for every each any all")
const relative_words = word_set("which that whose")
const verbs = word_set("is are has have admits admit exists exist holds hold satisfies satisfy")

// Returns whether each token is in an assumption, going by the usual phrases of a statement. In
// doubt it says yes, since a needless warning costs less than a missing one.
pub fn assumptions(statement: [Token]) -> List<Bool> {
  first_then = statement.find_where(token => token.text == "Then")
  var flags = List<Bool>(), clause = Clause.subject
  for at, token in statement {
    if token.role == :word {
      starts_sentence = at > 0 and statement[at - 1].text == "." and token.text[0] is 'A'..='Z'
      clause = clause_at(if starts_sentence { :subject } else { clause }, token.text.lower_ascii())
    }

    flags.push(clause != :conclusion or (first_then is some(then_at) and at < then_at))
  }

  flags
}

fn clause_at(before: Clause, word: Str) -> Clause {
  if word == "then" { return :conclusion }
  if assumption_words.has(word) { return :assumption }
  match before {
    :assumption => :assumption
    :subject if relative_words.has(word) => :assumption
    :subject => if verbs.has(word) { :conclusion } else { :subject }
    :conclusion => if subject_words.has(word) { :subject } else { :conclusion }
  }
}

// Returns a statement on one line, with each changed run «marked».
pub fn marked(text: Str, statement: [Token], is_changed: [Bool]) -> Text {
  var shown = "", done: Size = 0
  for at, token in statement {
    if not is_changed[at] { continue }
    if at == 0 or not is_changed[at - 1] {
      shown.add("{text[done..token.span.start]}«")
      done = token.span.start
    }

    if at + 1 == statement.size or not is_changed[at + 1] {
      shown.add("{text[done..token.span.end]}»")
      done = token.span.end
    }
  }

  shown.add(text[done..])
  shown.words().list().join(" ")
}
