// Works out what the numbers in and beside a citation may mean in the draft, so that its entry in
// the report leaves out no result. A range is found here however it's written, but it can only be
// renumbered if it's a mention's too.
import ./names { Kind, Name, Range }
import ./paper { Paper }

// A number that may be a result's, or else a page's or a section's.
pub data Hint {
  kind: Kind?,  // The numbers of a bare "1.1--1.3" have none.
  number: Text,
  is_bare: Bool,       // No mention has it.
  ends_range: Bool,    // The range begins at the hint before it.
  is_like_part: Bool,  // As the 3 of "1.1(1)--(3)" is.
}

// Returns the ranges whose ends the draft has, under the kinds that are cited.
pub fn marked(hints: [Hint], draft: Paper) -> List<Range> {
  range_ends(hints).filter_map(at => between(hints[at - 1], hints[at], draft))
}

// Returns the draft's results that are in those ranges.
pub fn taken_in(hints: [Hint], draft: Paper) -> List<Size> {
  claim every range in marked(hints, draft) {
    every at in 0..draft.results.size {
      if draft.takes_in(range, at) { result.has(at) }
    }
  }

  marked(hints, draft).flat_map(range => draft.in_range(range))
}

// Returns all that the other ranges may take in, as they have no kind or the wrong one.
pub fn candidates(hints: [Hint], draft: Paper) -> Set<Size> {
  var found = Set<Size>()
  for at in range_ends(hints) {
    first = hints[at - 1]
    if between(first, hints[at], draft) is not none { continue }
    last = in_full(first, hints[at], draft)
    start = draft.results.find_where(each => each.name.number == first.number) else continue
    end = draft.results.find_last_where(each => each.name.number == last) else continue
    for inside in start..=end { found.add(inside) }
  }

  found
}

// Returns the numbers that no mention has, with the 3 of "Lemmas 1.1--3" written in full.
pub fn bare_numbers(hints: [Hint], draft: Paper) -> List<Text> {
  var numbers = hints.filter(hint => hint.is_bare).map(hint => hint.number)
  for at in range_ends(hints) {
    last = hints[at]
    if last.kind is not none and numbers.find(last.number) is some(place) {
      numbers[place] = in_full(hints[at - 1], last, draft)
    }
  }

  numbers
}

// Returns the position of each range's last end.
fn range_ends(hints: [Hint]) -> List<Size> {
  var found = List<Size>()
  for at, hint in hints {
    if hint.ends_range { found.push(at) }
  }

  found
}

fn between(first: Hint, last: Hint, draft: Paper) -> Range? {
  Range {
    first: try marked_name(first.kind, first.number, draft),
    last: try marked_name(last.kind, in_full(first, last, draft), draft),
  }
}

fn marked_name(kind: Kind?, number: Str, draft: Paper) -> Name? {
  name = Name { kind: try kind, number }
  if draft.find(name) is none { none } else { name }
}

// Returns the last end's number, with the levels that it leaves out if it's shortened.
fn in_full(first: Hint, last: Hint, draft: Paper) -> Text {
  levels = first.number.split('.').list()
  missing = levels.size - last.number.split('.').count()
  if missing <= 0 or last.is_like_part or marked_name(last.kind, last.number, draft) is not none {
    return last.number
  }

  number = "{levels[..missing].join(".")}.{last.number}"
  if draft.results.any(each => each.name.number == number) { number } else { last.number }
}
