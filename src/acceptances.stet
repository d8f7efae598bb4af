// Decides which of the author's entries are accepted, and lifts the standing assumptions among
// those.
import ./chains { leads_to }
import ./comparison { Comparison }
import ./entries { Entry, without_marks }
import ./names { Locator }
import ./numbering { one_line, published_name }
import ./outcomes { has_same_pairs }
import ./paper { Result }
import ./standing { Change }

pub type State = not_needed | lapsed | waits(List<Change>) | accepted

pub data Decision { entry: Entry, state: State }

pub fn Decision.needs_attention(self) -> Bool { @state is :lapsed | :waits(_) }

// Returns the right side of the accepted entry that covers citations of exactly `cited`.
pub fn choice_for(cited: Locator, decisions: [Decision]) -> Locator? {
  for decision in decisions {
    entry = decision.entry
    if decision.state is :accepted
        and not entry.is_published
        and entry.left == cited
        and entry.right is [chosen] {
      return chosen
    }
  }

  none
}

// The comparison as the entries leave it, with a decision on each entry, in order.
pub type Settlement { pub readonly compared: Comparison, pub readonly decisions: List<Decision> }

// The entry is about this row, and has its statements as they now read. Each name after its arrow
// is one of those.
spec fn reads_as(entry: Entry, compared: Comparison, row: Int) -> Bool {
  draft = compared.draft.results
  published = compared.published.results
  if entry.is_published {
    statement = published.get(row - draft.size) else return false
    return statement.name == entry.left.name
      and entry.wording is [line]
      and line == published_line(statement)
  }

  (some(statement), some(outcome)) =
    (draft.get(row), compared.on_their_own.get(row)) else return false
  places = outcome.successors()
  statement.name == entry.left.name
    and entry.wording.size == places.size + 1
    and entry.wording[0] == draft_line(statement)
    and (every at, place in places {
      place < published.size and entry.wording[at + 1] == published_line(published[place])
    })
    and every chosen in entry.right {
      any place in places {
        place < published.size and published[place].name == chosen.name
      }
    }
}

spec fn has_whole_entry(pasted: [Entry], compared: Comparison, row: Int) -> Bool {
  any entry in pasted {
    entry.left.part.is_empty() and reads_as(entry, compared, row)
  }
}

// Every other row that this one leads to is unchanged on its own, or was read whole as it is now.
spec fn has_read_behind(
  pasted: [Entry],
  compared: Comparison,
  links: [List<Size>],
  row: Int,
) -> Bool {
  every other in 0..links.size {
    if other != row and any steps: Int { leads_to(links, row, other, steps) } {
      compared.on_their_own.get(other) is some(:unchanged(_))
        or has_whole_entry(pasted, compared, other)
    }
  }
}

pub fn settle(take compared: Comparison, pasted: [Entry]) -> Settlement {
  // No entry changes which results are paired.
  claim identical(result.compared.draft, old compared.draft)
    and identical(result.compared.published, old compared.published)
    and every at, outcome in result.compared.outcomes {
      has_same_pairs(outcome, (old compared.outcomes)[at])
    }

  // Nothing is accepted or lifted unless the author has read it, and all that's changed behind it.
  claim result.decisions.size == pasted.size and every at, decision in result.decisions {
    decision.entry == pasted[at]
      and if decision.state is :accepted {
        any row in 0..row_count(old compared) {
          reads_as(decision.entry, old compared, row)
            and has_read_behind(pasted, old compared, dependencies(old compared), row)
        }
      }
  }

  claim every change in result.compared.lifted {
    has_whole_entry(pasted, old compared, row_of(old compared, change))
      and has_read_behind(
        pasted,
        old compared,
        dependencies(old compared),
        row_of(old compared, change),
      )
  }

  rows = pasted.map(entry => current_row(entry, compared))
  states = states_of(pasted, rows, compared)

  // Lifting a row that has no standing assumption does nothing, since no result is under it.
  var lifted = Set<Change>()
  for at, entry in pasted {
    invariant every change in lifted {
      has_whole_entry(pasted, compared, row_of(compared, change))
        and has_read_behind(pasted, compared, dependencies(compared), row_of(compared, change))
    }

    if states[at] is :accepted and rows[at] is some(row) and entry.left.part.is_empty() {
      lifted.add(change_in(compared, row))
    }
  }

  // It's the lifting that makes some entries needless.
  compared.lift(lifted)
  decisions = List.filled_by(pasted.size, at => Decision {
    entry: pasted[at],
    state: if is_unchanged(pasted[at], compared) { :not_needed } else { states[at] },
  })

  Settlement { compared, decisions }
}

// `rows` has each entry's row, or none if it has lapsed.
fn states_of(pasted: [Entry], rows: [Size?], compared: Comparison) -> List<State> {
  proved require rows.size == pasted.size and every at, current in rows {
    if current is some(row) { reads_as(pasted[at], compared, row) }
  }

  claim result.size == rows.size and every at, state in result {
    if state is :accepted {
      rows[at] is some(row) and has_read_behind(pasted, compared, dependencies(compared), row)
    }
  }

  // A row is open if it's changed, and has no unlapsed entry for the whole of it.
  var is_open = List.filled_by(row_count(compared), row => is_changed(compared, row))
  for at, entry in pasted {
    invariant every row, is_still_open in is_open {
      is_still_open or not is_changed(compared, row) or has_whole_entry(pasted, compared, row)
    }

    if rows[at] is some(row) and entry.left.part.is_empty() { is_open[row] = false }
  }

  links = dependencies(compared)
  List.filled_by(rows.size, at => state_of(rows[at], links, is_open, compared))
}

// An entry waits for each other open row that its own leads to.
fn state_of(current: Size?, links: [List<Size>], is_open: [Bool], compared: Comparison) -> State {
  require links.size == is_open.size
  claim if result is :accepted {
    current is some(row) and every other in 0..links.size {
      if other != row and any steps: Int { leads_to(links, row, other, steps) } {
        not is_open[other]
      }
    }
  }

  row = current else return :lapsed
  var awaited = List<Change>()
  for other, is_behind in chains.reached(links, row) {
    if is_behind and is_open[other] and other != row { awaited.push(change_in(compared, other)) }
  }

  if awaited.is_empty() { :accepted } else { :waits(awaited) }
}

// The rows here are the draft's results, and then the published ones. Of those, only a new standing
// assumption can have an entry or be waited for.
fn row_count(compared: Comparison) -> Size {
  compared.draft.results.size + compared.published.results.size
}

fn row_of(compared: Comparison, change: Change) -> Size {
  claim if change is :drafted(at) { result == at }
  claim if change is :added(place) { result - compared.draft.results.size == place }

  match change {
    :drafted(at) => at
    :added(place) => compared.draft.results.size + place
  }
}

fn change_in(compared: Comparison, row: Size) -> Change {
  drafted = compared.draft.results.size
  if row < drafted { :drafted(row) } else { :added(row - drafted) }
}

fn is_changed(compared: Comparison, row: Size) -> Bool {
  compared.on_their_own.get(row) is not some(:unchanged(_))
}

// Returns what each row refers to in the draft, or is under.
fn dependencies(compared: Comparison) -> List<List<Size>> {
  claim result.size == row_count(compared) and every at, entry in compared.draft.results {
    (every reference in entry.referents.marked { result[at].has(reference.target) })
      and every change in compared.under[at] { result[at].has(row_of(compared, change)) }
  }

  List.filled_by(row_count(compared), row => {
    entry = compared.draft.results.get(row) else return List<Size>()
    entry.targets() + compared.under[row].map(change => row_of(compared, change))
  })
}

// Whether the table's row for the entry's result says "unchanged".
fn is_unchanged(entry: Entry, compared: Comparison) -> Bool {
  if entry.is_published {
    compared.published.find(entry.left.name) is some(place)
      and compared.outcomes.has(:unchanged(place))
  } else {
    compared.draft.find(entry.left.name) is some(at) and compared.outcomes[at] is :unchanged(_)
  }
}

// Returns the entry's row, if its statements read as they were pasted, and have all the names after
// its arrow.
fn current_row(entry: Entry, compared: Comparison) -> Size? {
  claim if result is some(row) { row < row_count(compared) and reads_as(entry, compared, row) }

  published = compared.published.results
  if entry.is_published {
    place = try compared.published.find(entry.left.name)
    is_current = standing.is_new(published, compared.on_their_own, place)
      and entry.wording == [published_line(published[place])]
    return if is_current { row_of(compared, :added(place)) } else { none }
  }

  at = try compared.draft.find(entry.left.name)
  places = compared.on_their_own[at].successors()
  is_current = entry.wording
      == [draft_line(compared.draft.results[at])]
        + places.map(place => published_line(published[place]))
    and entry.right.all(chosen => places.any(place => published[place].name == chosen.name))
  if is_current { at } else { none }
}

fn draft_line(statement: Result) -> Text { without_marks("draft: {one_line(statement.text)}") }

fn published_line(statement: Result) -> Text {
  without_marks("{published_name(statement)}: {one_line(statement.text)}")
}

// Returns the report's section, with a line for each entry of the file.
pub fn section(file: Str, decisions: [Decision], compared: Comparison) -> Text {
  var text = "\n" + numbering.heading("Acceptances ({decisions.size})")
  for decision in decisions {
    state = match decision.state {
      :not_needed => "not needed"
      :lapsed => "LAPSED"
      :waits(awaited) => "WAITS for {awaited.map(change => title(compared, change)).join(", ")}"
      :accepted => "accepted"
    }

    text.add("{one_line("{file}:{decision.entry.line}: {decision.entry.heading}")}: {state}\n")
  }

  text
}

fn title(compared: Comparison, change: Change) -> Text {
  match change {
    :drafted(at) => compared.draft.results[at].name.title()
    :added(place) => published_name(compared.published.results[place])
  }
}
