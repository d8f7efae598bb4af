// Finds the results that one result was split into.
import ./likeness { share }
import ./pairing { Profile }
import ./sameness

// In thousandths. A piece has to come mostly from the whole, and bring something that the other
// pieces don't. Together they have to cover most of the whole.
const min_from_whole = 550
const min_gain = 60
const min_covered = 700

// Returns the positions of two or more pieces, in order. They're the result that `whole` is paired
// with, if it has one, and others that are free.
pub fn of(
  whole: Profile,
  others: [Profile],
  partner: Size?,
  is_free: fn(Size) -> Bool,
) -> List<Size>? {
  var found = List<Size>(), uncovered = whole.statement
  if partner is some(at) {
    if sameness.is_same(whole.tokens, others[at].tokens) or not comes_from(others[at], whole) {
      return none
    }

    found.push(at)
    uncovered = uncovered.without(others[at].statement)
  }

  var candidates = List<Size>()
  for at, other in others {
    if is_free(at) and comes_from(other, whole) { candidates.push(at) }
  }

  while candidates.max_by(at => uncovered.shared_weight(others[at].statement)) is some(best) {
    gain = uncovered.shared_weight(others[best].statement)
    if share(gain, whole.statement.weight) < min_gain { break }
    found.push(best)
    uncovered = uncovered.without(others[best].statement)
  }

  covered = share(whole.statement.weight - uncovered.weight, whole.statement.weight)
  if found.size >= 2 and covered >= min_covered { found.sorted() } else { none }
}

fn comes_from(piece: Profile, whole: Profile) -> Bool {
  share(piece.statement.shared_weight(whole.statement), piece.statement.weight) >= min_from_whole
}
