// Writes the part of the report that's about the thesis, with one entry for each citation.
import ./citations { Citation }
import ./comparison { Comparison }
import ./numbering { heading, one_line }
import ./review { Chapter, Item, Verdict }

table Section | title: Str {
  changed     | "Citations of results that were split, altered or removed"
  by_hand     | "Citations to update by hand"
  updated     | "Citations updated"
  whole_paper | "Citations of the paper as a whole"
}

table section_of(verdict: Verdict) -> Section {
  :changed     => :changed
  :by_hand     => :by_hand
  :updated(_)  => :updated
  :whole_paper => :whole_paper
}

pub fn needs_attention(item: Item) -> Bool { item.verdict is :changed | :by_hand }

// A place in the report, which holds a section's heading or the citation with some index.
type Place = heading(Section) | citation(Int)

// Lays out the report, given each citation's section.
fn layout(sections: [Section]) -> List<Place> {
  claim every index in 0..sections.size { result.count(place => place == :citation(index)) == 1 }

  var places = List<Place>()
  for done, section in Section.all {
    places.push(:heading(section))
    for index, each in sections {
      invariant every i in 0..sections.size {
        places.count(place => place == :citation(i))
          == if Int(sections[i]) < done or (sections[i] == section and i < index) { 1 } else { 0 }
      }

      if each == section { places.push(:citation(index)) }
    }
  }

  places
}

// `key` is what the updated citations cite.
pub fn of_citations(chapters: [Chapter], compared: Comparison, key: Str) -> Text {
  entries =
    chapters.flat_map(chapter => chapter.items.map(item => entry(chapter, item, compared, key)))
  sections = chapters.flat_map(chapter => chapter.items.map(item => section_of(item.verdict)))
  layout(sections)
    .map(place => match place {
      :heading(section) =>
        "\n" + heading("{section.title} ({sections.count(each => each == section)})")
      :citation(index) => entries[index]
    })
    .join("")
}

fn entry(chapter: Chapter, item: Item, compared: Comparison, key: Str) -> Text {
  citation = item.citation
  var lines: List<Text> = [citation.command.of(chapter.text)]
  if item.verdict is :updated(_) { lines.push("now {item.rewritten(chapter.text, key)}") }
  if citation.obstacle is some(obstacle) { lines.push("left as it is, since {obstacle.message}") }
  lines.append(fates(citation, compared))

  place = one_line("{chapter.name}:{citation.line}:{citation.column}")
  "{place}: {lines.map(line => one_line(line)).join("\n  ")}\n"
}

// Says what became of each cited result. A number with no kind, or the wrong one, is only a hint.
fn fates(citation: Citation, compared: Comparison) -> List<Text> {
  var lines = List<Text>(), numbers = copy citation.bare_numbers
  for name in citation.results {
    if compared.draft.find(name) is some(at) {
      lines.push(numbering.fate(compared, at))
    } else {
      lines.push("{name.title()}: NOT MARKED in the draft")
      numbers.push_unique(name.number)
    }
  }

  for at, other in compared.draft.results {
    if numbers.has(other.name.number) { lines.push("if it means {numbering.fate(compared, at)}") }
  }

  lines
}
