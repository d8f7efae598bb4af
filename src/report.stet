// Writes the part of the report that's about the thesis, with one entry for each citation.
import ./citations { Citation }
import ./comparison { Comparison }
import ./fates { fate }
import ./layout { heading, one_line }
import ./ranges
import ./review { Chapter, Item }
import ./verdicts { Verdict }

table Section | title: Str {
  changed     | "Citations of results that were split, altered or removed"
  by_hand     | "Citations to update by hand"
  updated     | "Citations updated"
  whole_paper | "Citations of the paper as a whole"
}

table section_of(verdict: Verdict) -> Section {
  :changed(_)  => :changed
  :by_hand(_)  => :by_hand
  :updated(_)  => :updated
  :whole_paper => :whole_paper
}

pub fn needs_attention(item: Item) -> Bool { item.verdict is :changed(_) | :by_hand(_) }

// A place in the report, which holds a section's heading, or a chapter's citation by their indexes.
type Place = heading(Section) | citation(Size, Size)

spec fn is_citation(place: Place, chapter: Int, index: Int) -> Bool {
  place is :citation(ours, at) and ours == chapter and at == index
}

// The places have one for each citation that comes before the one at these indexes, or is in an
// earlier section, and none for any other.
spec fn has_placed(places: [Place], chapters: [Chapter], until: (Int, Int, Int)) -> Bool {
  every at, chapter in chapters {
    every index, item in chapter.items {
      is_earlier = (Int(section_of(item.verdict)), at, index) < until
      places.count(place => is_citation(place, at, index)) == if is_earlier { 1 } else { 0 }
    }
  }
}

// Lays out the report.
fn places_of(chapters: [Chapter]) -> List<Place> {
  claim every at, chapter in chapters {
    every index in 0..chapter.items.size {
      result.count(place => is_citation(place, at, index)) == 1
    }
  }

  var places = List<Place>()
  for done, section in Section.all {
    places.push(:heading(section))
    for at, chapter in chapters {
      for index, item in chapter.items {
        invariant has_placed(places, chapters, (done, at, index))

        if section_of(item.verdict) == section { places.push(:citation(at, index)) }
      }
    }
  }

  places
}

// `key` is what the updated citations cite.
pub fn of_citations(chapters: [Chapter], compared: Comparison, key: Str) -> Text {
  // It's what each place prints, and nothing else.
  claim result.bytes
    == places_of(chapters).flat_map(place => printed_at(place, chapters, compared, key).bytes)

  var text = ""
  for place in places_of(chapters) { text.add(printed_at(place, chapters, compared, key)) }
  text
}

fn printed_at(place: Place, chapters: [Chapter], compared: Comparison, key: Str) -> Text {
  claim if place is :citation(at, index) {
    result == entry(chapters[at], chapters[at].items[index], compared, key)
  }

  match place {
    :heading(section) => {
      count =
        chapters.sum(chapter => chapter.items.count(item => section_of(item.verdict) == section))
      "\n" + heading("{section.title} ({count})")
    }
    :citation(at, index) => entry(chapters[at], chapters[at].items[index], compared, key)
  }
}

fn entry(chapter: Chapter, item: Item, compared: Comparison, key: Str) -> Text {
  // It begins with this citation's place and its command, and says what became of its results.
  claim result.starts_with(first_line(chapter, item.citation))
  claim if item.verdict is :updated(_) {
    result.starts_with(first_line(chapter, item.citation) + update_line(chapter, item, key))
  }

  claim every name in item.citation.results() {
    if compared.draft.find(name) is some(at) { result.contains(fate(compared, at)) }
  }

  claim every at in ranges.taken_in(item.citation.hints, compared.draft) {
    if at < compared.draft.results.size { result.contains(fate(compared, at)) }
  }

  citation = item.citation
  var text = first_line(chapter, citation)
  if item.verdict is :updated(_) {
    text.add(update_line(chapter, item, key))
  } else if item.verdict is :changed(some(obstacle)) | :by_hand(some(obstacle)) {
    text.add("  left as it is, since {obstacle.message}\n")
  }

  text + all_fates(citation, compared)
}

fn first_line(chapter: Chapter, citation: Citation) -> Text {
  place = one_line("{chapter.name}:{citation.line}:{citation.column}")
  "{place}: {one_line(citation.command.of(chapter.text))}\n"
}

fn update_line(chapter: Chapter, item: Item, key: Str) -> Text {
  "  now {one_line(item.rewritten(chapter.text, key))}\n"
}

// Says what became of each cited result.
fn all_fates(citation: Citation, compared: Comparison) -> Text {
  claim every name in citation.results() {
    if compared.draft.find(name) is some(at) { result.contains(fate(compared, at)) }
  }

  claim every at in ranges.taken_in(citation.hints, compared.draft) {
    if at < compared.draft.results.size { result.contains(fate(compared, at)) }
  }

  var text = "", named = Set<Size>()
  var numbers = ranges.bare_numbers(citation.hints, compared.draft)
  results = citation.results()
  for done, name in results {
    invariant every each in results[..done] {
      if compared.draft.find(each) is some(at) { text.contains(fate(compared, at)) }
    }

    invariant every at in named { text.contains(fate(compared, at)) }

    if compared.draft.find(name) is some(at) {
      text.add("  {fate(compared, at)}\n")
      named.add(at)
    } else {
      text.add("  {name.title()}: NOT MARKED in the draft\n")
      numbers.push_unique(name.number)
    }
  }

  text + other_fates(citation, compared, named, numbers)
}

// Says what became of the results that aren't among those `named`, in the draft's order. A number
// with no kind, or the wrong one, is only a hint.
fn other_fates(
  citation: Citation,
  compared: Comparison,
  named: Set<Size>,
  numbers: [Text],
) -> Text {
  claim every at in ranges.taken_in(citation.hints, compared.draft) {
    if at < compared.draft.results.size and not named.has(at) {
      result.contains(fate(compared, at))
    }
  }

  ranged = Set.of(ranges.taken_in(citation.hints, compared.draft))
  candidates = ranges.candidates(citation.hints, compared.draft)
  if ranged.is_empty() and candidates.is_empty() and numbers.is_empty() { return "" }

  var text = ""
  for at, other in compared.draft.results {
    invariant every done in 0..at {
      if ranged.has(done) and not named.has(done) { text.contains(fate(compared, done)) }
    }

    if ranged.has(at) and not named.has(at) {
      text.add("  {fate(compared, at)}\n")
    } else if numbers.has(other.name.number) or (candidates.has(at) and not named.has(at)) {
      text.add("  if it means {fate(compared, at)}\n")
    }
  }

  text
}
