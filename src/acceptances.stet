// Decides which of the author's acceptances are accepted, and lifts the standing assumptions among
// those.
import ./acceptance_file { Acceptance, without_marks }
import ./comparison { Comparison }
import ./dependencies { Dependencies }
import ./layout { heading, one_line, published_name }
import ./names { Locator }
import ./outcomes { Row, has_same_pairs }
import ./paper { Result }
import ./standing

pub type State = not_needed | lapsed | waits(List<Row>) | accepted

pub data Decision { acceptance: Acceptance, state: State }

pub fn Decision.needs_attention(self) -> Bool { @state is :lapsed | :waits(_) }

// Returns the right side of the accepted acceptance that covers citations of exactly `cited`.
pub fn choice_for(cited: Locator, decisions: [Decision]) -> Locator? {
  for decision in decisions {
    acceptance = decision.acceptance
    if decision.state is :accepted
        and not acceptance.is_published
        and acceptance.left == cited
        and acceptance.right is [chosen] {
      return chosen
    }
  }

  none
}

// The comparison as the acceptances leave it, with a decision on each acceptance, in order.
pub type Settlement { pub readonly compared: Comparison, pub readonly decisions: List<Decision> }

// The acceptance is about this row, and has its statements as they now read. Each name after its
// arrow is one of those.
spec fn reads_as(acceptance: Acceptance, compared: Comparison, row: Row) -> Bool {
  draft = compared.draft.results
  published = compared.published.results
  if acceptance.is_published {
    :added(place) = row else return false
    statement = published.get(place) else return false
    return statement.name == acceptance.left.name
      and acceptance.wording is [line]
      and line == published_line(statement)
  }

  :drafted(ours) = row else return false
  (some(statement), some(outcome)) =
    (draft.get(ours), compared.on_their_own.get(ours)) else return false
  places = outcome.successors()
  statement.name == acceptance.left.name
    and acceptance.wording.size == places.size + 1
    and acceptance.wording[0] == draft_line(statement)
    and (every at, place in places {
      place < published.size and acceptance.wording[at + 1] == published_line(published[place])
    })
    and every chosen in acceptance.right {
      any place in places {
        place < published.size and published[place].name == chosen.name
      }
    }
}

spec fn is_read_whole(pasted: [Acceptance], compared: Comparison, row: Row) -> Bool {
  any acceptance in pasted {
    acceptance.left.part.is_empty() and reads_as(acceptance, compared, row)
  }
}

// The row is unchanged on its own, or was read whole as it is now.
spec fn is_cleared(pasted: [Acceptance], compared: Comparison, row: Row) -> Bool {
  (row is :drafted(at) and compared.on_their_own.get(at) is some(:unchanged(_)))
    or is_read_whole(pasted, compared, row)
}

spec fn has_read_behind(
  pasted: [Acceptance],
  compared: Comparison,
  links: Dependencies,
  row: Row,
) -> Bool {
  every other: Row {
    if links.is_behind(row, other) { is_cleared(pasted, compared, other) }
  }
}

pub fn settle(take compared: Comparison, pasted: [Acceptance]) -> Settlement {
  // No acceptance changes which results are paired.
  claim identical(result.compared.draft, old compared.draft)
    and identical(result.compared.published, old compared.published)
    and every at, outcome in result.compared.outcomes {
      has_same_pairs(outcome, (old compared.outcomes)[at])
    }

  // Nothing is accepted or lifted unless the author has read it, and all that's changed behind it.
  claim result.decisions.size == pasted.size and every at, decision in result.decisions {
    decision.acceptance == pasted[at]
      and if decision.state is :accepted {
        any row: Row {
          reads_as(decision.acceptance, old compared, row)
            and has_read_behind(pasted, old compared, dependencies.of(old compared), row)
        }
      }
  }

  claim every row in result.compared.lifted {
    is_read_whole(pasted, old compared, row)
      and has_read_behind(pasted, old compared, dependencies.of(old compared), row)
  }

  rows = pasted.map(acceptance => current_row(acceptance, compared))
  states = states_of(pasted, rows, compared)

  // Lifting a row that has no standing assumption does nothing, since no result is under it.
  var lifted = Set<Row>()
  for at, acceptance in pasted {
    invariant every row in lifted {
      is_read_whole(pasted, compared, row)
        and has_read_behind(pasted, compared, dependencies.of(compared), row)
    }

    if states[at] is :accepted and rows[at] is some(row) and acceptance.left.part.is_empty() {
      lifted.add(row)
    }
  }

  // It's the lifting that makes some acceptances needless.
  compared.lift(lifted)
  decisions = List.filled_by(pasted.size, at => Decision {
    acceptance: pasted[at],
    state: if is_unchanged(pasted[at], compared) { :not_needed } else { states[at] },
  })

  Settlement { compared, decisions }
}

// `rows` has each acceptance's row, or none if it has lapsed.
fn states_of(pasted: [Acceptance], rows: [Row?], compared: Comparison) -> List<State> {
  proved require rows.size == pasted.size and every at, current in rows {
    if current is some(row) { reads_as(pasted[at], compared, row) }
  }

  claim result.size == rows.size and every at, state in result {
    if state is :accepted {
      rows[at] is some(row) and has_read_behind(pasted, compared, dependencies.of(compared), row)
    }
  }

  var read = Set<Row>()
  for at, acceptance in pasted {
    invariant every row in read { is_read_whole(pasted, compared, row) }

    if rows[at] is some(row) and acceptance.left.part.is_empty() { read.add(row) }
  }

  unread = unread_rows(compared, read)
  links = dependencies.of(compared)
  prove every at in 0..links.drafted.size {
    unread.has(:drafted(at)) or is_cleared(pasted, compared, :drafted(at))
  }

  prove every place in 0..links.published_count {
    unread.has(:added(place)) or is_cleared(pasted, compared, :added(place))
  }

  List.filled_by(rows.size, at => state_of(rows[at], links, unread))
}

// An acceptance waits for each unread row that's behind its own.
fn state_of(current: Row?, links: Dependencies, unread: [Row]) -> State {
  claim if result is :accepted {
    current is some(row) and every other in unread { not links.is_behind(row, other) }
  }

  row = current else return :lapsed
  awaited = links.behind(row, unread)
  if awaited.is_empty() { :accepted } else { :waits(awaited) }
}

// Leaves out what was read whole, and the draft's results that are unchanged on their own. Every
// published result gets a row, though only a new standing assumption is ever behind another.
fn unread_rows(compared: Comparison, read: Set<Row>) -> List<Row> {
  claim every at, outcome in compared.on_their_own {
    outcome is :unchanged(_) or read.has(:drafted(at)) or result.has(:drafted(at))
  }

  claim every place in 0..compared.published.results.size {
    read.has(:added(place)) or result.has(:added(place))
  }

  var rows = List<Row>()
  for at, outcome in compared.on_their_own {
    if outcome is not :unchanged(_) and not read.has(:drafted(at)) { rows.push(:drafted(at)) }
  }

  for place in 0..compared.published.results.size {
    if not read.has(:added(place)) { rows.push(:added(place)) }
  }

  rows
}

// Whether the table's row for the acceptance's result says "unchanged".
fn is_unchanged(acceptance: Acceptance, compared: Comparison) -> Bool {
  if acceptance.is_published {
    compared.published.find(acceptance.left.name) is some(place)
      and compared.outcomes.has(:unchanged(place))
  } else {
    compared.draft.find(acceptance.left.name) is some(at) and compared.outcomes[at] is :unchanged(_)
  }
}

// Returns the acceptance's row, if its statements read as they were pasted, and have all the names
// after its arrow.
fn current_row(acceptance: Acceptance, compared: Comparison) -> Row? {
  claim if result is some(row) { reads_as(acceptance, compared, row) }

  published = compared.published.results
  if acceptance.is_published {
    place = try compared.published.find(acceptance.left.name)
    is_current = standing.is_new(published, compared.on_their_own, place)
      and acceptance.wording == [published_line(published[place])]
    return if is_current { :added(place) } else { none }
  }

  at = try compared.draft.find(acceptance.left.name)
  places = compared.on_their_own[at].successors()
  is_current = acceptance.wording
      == [draft_line(compared.draft.results[at])]
        + places.map(place => published_line(published[place]))
    and acceptance.right.all(chosen => places.any(place => published[place].name == chosen.name))
  if is_current { :drafted(at) } else { none }
}

fn draft_line(statement: Result) -> Text { without_marks("draft: {one_line(statement.text)}") }

fn published_line(statement: Result) -> Text {
  without_marks("{published_name(statement)}: {one_line(statement.text)}")
}

// Returns the report's section, with a line for each acceptance of the file.
pub fn section(file: Str, decisions: [Decision], compared: Comparison) -> Text {
  var text = "\n" + heading("Acceptances ({decisions.size})")
  for decision in decisions {
    state = match decision.state {
      :not_needed => "not needed"
      :lapsed => "LAPSED"
      :waits(awaited) => "WAITS for {awaited.map(row => title(compared, row)).join(", ")}"
      :accepted => "accepted"
    }

    text.add(
      "{one_line("{file}:{decision.acceptance.line}: {decision.acceptance.heading}")}: {state}\n"
    )
  }

  text
}

fn title(compared: Comparison, row: Row) -> Text {
  match row {
    :drafted(at) => compared.draft.results[at].name.title()
    :added(place) => published_name(compared.published.results[place])
  }
}
