// Writes the report's section "Changed statements", which has an entry for each with its text.
import ./changes
import ./comparison { Comparison }
import ./fates { fate, successors }
import ./layout { heading, one_line, published_name }
import ./standing

// Shows every statement that isn't unchanged, whether or not it's cited, and then each new standing
// assumption.
pub fn section(compared: Comparison) -> Text {
  claim every at, outcome in compared.outcomes {
    if outcome is not :unchanged(_) { result.contains(fate(compared, at)) }
  }

  var shown = ""
  for at, outcome in compared.outcomes {
    invariant every done in 0..at {
      if compared.outcomes[done] is not :unchanged(_) { shown.contains(fate(compared, done)) }
    }

    if outcome is not :unchanged(_) {
      if not shown.is_empty() { shown.add("\n") }
      shown.add("{fate(compared, at)}\n{details(compared, at)}")
    }
  }

  for place, stated in compared.published.results {
    if standing.is_new(compared.published.results, compared.outcomes, place) {
      if not shown.is_empty() { shown.add("\n") }
      name = published_name(stated)
      shown.add("{name}: new\n  {name}: {one_line(stated.text)}\n")
    }
  }

  heading("Changed statements") + if shown.is_empty() { "None.\n" } else { shown }
}

fn details(compared: Comparison, at: Size) -> Text {
  before = compared.draft.results[at]
  after = successors(compared, at)
  found = after.map(stated => changes.between(before.statement, stated.statement))
  is_lost = List.filled_by(before.statement.size, place => {
    not found.is_empty() and found.all(change => change.removed[place])
  })

  var text = "  draft: {one_line(changes.marked(before.text, before.statement, is_lost))}\n"
  for index, stated in after {
    marked = changes.marked(stated.text, stated.statement, found[index].added)
    text.add("  {published_name(stated)}: {one_line(marked)}\n")
  }

  var listed = List<Size>()
  if compared.has_doubtful_references(at) {
    listed = before.targets()
    for target in listed { text.add("  the draft refers to {fate(compared, target)}\n") }

    for difference in compared.disagreements(at) {
      subject = if difference.ours == at {
        "it"
      } else {
        compared.draft.results[difference.ours].name.title()
      }

      other = compared.draft.results[difference.theirs].name.title()
      symbols = difference.renames.map(rename => "{rename.name} as {rename.new_name}").join(", ")
      text.add("  unlike {other}, {subject} has {symbols}\n")
    }
  }

  if compared.outcomes[at] is :unclear(_) | :removed { return text }
  for row in compared.under[at] {
    if compared.lifted.has(row) { continue }
    match row {
      :drafted(other) => if not listed.has(other) { text.add("  under {fate(compared, other)}\n") }
      :added(place) =>
        text.add("  under {published_name(compared.published.results[place])}: new\n")
    }
  }

  text
}
