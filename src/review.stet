// A file of the thesis with the verdict on each of its citations, and its text once they're
// updated.
import ./acceptances { Decision }
import ./back_references
import ./citations { Citation }
import ./comparison { Comparison }
import ./names { Span }
import ./rewriting { Edit, apply, is_edited, renumber }
import ./verdicts { Verdict, judge }

pub data Item { citation: Citation, verdict: Verdict }

// One file of the thesis, with a verdict on each of its citations, in order.
pub type Chapter {
  pub readonly name: Text,
  pub readonly text: Text,
  pub readonly items: List<Item>,
}

// The chapter has each citation in its text, as it's written, with the verdict on it.
pub spec fn is_reviewed(
  chapter: Chapter,
  key: Str,
  compared: Comparison,
  decisions: [Decision],
) -> Bool {
  citations.are_all_citations(
    chapter.items.map(item => item.citation),
    chapter.text,
    key,
    back_references.find(chapter.text, key),
    chapter.text.size,
  )
    and every item in chapter.items {
      citations.is_as_written(item.citation, chapter.text)
        and item.verdict == judge(item.citation, compared, decisions)
        and if item.citation.points_back { item.verdict is not :updated(_) }
    }
}

pub fn chapter(
  take name: Text,
  take text: Text,
  key: Str,
  compared: Comparison,
  decisions: [Decision] = [],
) -> Chapter {
  claim result.name == old name
    and result.text == old text
    and is_reviewed(result, key, compared, decisions)

  found = citations.find(text, key)
  items = List.filled_by(found.size, at => Item {
    citation: found[at],
    verdict: judge(found[at], compared, decisions),
  })

  Chapter { name, text, items }
}

// Returns the whole file with its updated citations, which cite `key`.
pub fn Chapter.rewritten(self, key: Str) -> Text {
  claim is_edited(result, @text, 0, @text.size, @edits(key))
  claim if every item in @items { item.verdict is not :updated(_) } { result == @text }

  apply(@text, Span { start: 0, end: @text.size }, @edits(key))
}

fn Chapter.edits(self, key: Str) -> List<Edit> {
  // Just the updated citations' commands are replaced, each by what the report shows for it.
  spec updated = @items.filter(item => item.verdict is :updated(_))
  claim result.size == updated.size and every at, item in updated {
    result[at].span == item.citation.command and result[at].text == item.rewritten(@text, key)
  }

  @items.filter(item => item.verdict is :updated(_)).map(item => {
    Edit { span: item.citation.command, text: item.rewritten(@text, key) }
  })
}

// Returns one citation's command as it is in the rewritten file.
pub fn Item.rewritten(self, text: Str, key: Str) -> Text {
  claim is_edited(result, text, @citation.command.start, @citation.command.end, @edits(text, key))

  apply(text, @citation.command, @edits(text, key))
}

fn Item.edits(self, text: Str, key: Str) -> List<Edit> {
  // There's an edit for each number, which writes the name chosen for it, and then one for the key.
  claim if @verdict is :updated(renumberings) {
    result
      == renumberings.flat_map(each => renumber(each.mention, text, each.names))
        + [Edit { span: @citation.key, text: key }]
  } else {
    result.is_empty()
  }

  :updated(renumberings) = @verdict else return []
  var edits = List<Edit>()
  for each in renumberings { edits.append(renumber(each.mention, text, each.names)) }
  edits + [Edit { span: @citation.key, text: key }]
}
