// Writes the report's numbering table.
import unicode
import ./comparison { Comparison }
import ./fates { covers_assumptions, new_titles, status }
import ./layout { heading }

pub fn table_of(compared: Comparison) -> Text {
  heading("Numbering") + unicode.format_table(rows_of(compared), [:left, :left, :left])
}

fn rows_of(compared: Comparison) -> List<List<Text>> {
  claim result.size > compared.draft.results.size and every at, stated in compared.draft.results {
    result[at + 1] is [name, _, cell]
      and name == stated.name.title()
      and covers_assumptions(cell, compared, at)
  }

  var rows: List<List<Text>> = [["Draft", "Published", "Statement"]]
  for at, stated in compared.draft.results {
    rows.push([stated.name.title(), new_titles(compared, at) else "-", status(compared, at)])
  }

  known = Set.of(compared.outcomes.flat_map(outcome => outcome.successors()))
  for at, stated in compared.published.results {
    if not known.has(at) { rows.push(["-", stated.name.title(), "new"]) }
  }

  rows
}
