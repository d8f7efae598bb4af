// A range of results as a citation writes it, and which of the draft's results it takes in.
import ./names { Kind, Name }
import ./paper { Paper }

// The ends of a bare "1.1--1.3" have no kind.
pub data End { kind: Kind?, number: Text }

// The last end may be shortened, as in "1.1--3", unless it's like a part, as in "1.1(1)--(3)".
pub data Range { first: End, last: End, may_be_shortened: Bool }

// Returns its name, if the draft has a result of that kind and number.
fn End.marked_in(self, draft: Paper) -> Name? {
  name = Name { kind: try @kind, number: @number }
  if draft.find(name) is none { none } else { name }
}

// Returns the last end with the levels that it leaves out, if it's shortened.
pub fn Range.full_end(self, draft: Paper) -> End {
  levels = @first.number.split('.').list()
  missing = levels.size - @last.number.split('.').count()
  if missing <= 0 or not @may_be_shortened or @last.marked_in(draft) is not none { return @last }

  number = "{levels[..missing].join(".")}.{@last.number}"
  is_marked = draft.results.any(entry => entry.name.number == number)
  if is_marked { End { ..@last, number } } else { @last }
}

// Returns the results at its ends, if the draft has both under the kinds that are cited.
pub fn Range.ends(self, draft: Paper) -> (Name, Name)? {
  (try @first.marked_in(draft), try @full_end(draft).marked_in(draft))
}

pub spec fn Range.takes_in(self, draft: Paper, at: Int) -> Bool {
  @ends(draft) is some((first, last)) and draft.takes_in(first, last, at)
}

pub fn Range.results(self, draft: Paper) -> List<Size> {
  claim every at in 0..draft.results.size { result.has(at) == @takes_in(draft, at) }

  (first, last) = @ends(draft) else return []
  draft.in_range(first, last)
}

// Returns all that it may take in if it has no kind, or the wrong one.
pub fn Range.candidates(self, draft: Paper) -> List<Size> {
  if @ends(draft) is not none { return [] }
  last = @full_end(draft)
  start = draft.results.find_where(entry => entry.name.number == @first.number) else return []
  end = draft.results.find_last_where(entry => entry.name.number == last.number) else return []
  if start <= end { List.filled_by(end - start + 1, at => start + at) } else { [] }
}
