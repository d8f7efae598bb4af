// Reads the file of --accept, into which the author pastes entries of "Changed statements". Each
// becomes an acceptance.
import ./names { Locator }

pub data Acceptance {
  line: Int,
  heading: Text,       // As it's written, up to any colon.
  is_published: Bool,  // Its left side is a new result, as in "published Assumption 2.1".
  left: Locator,
  right: List<Locator>,      // What's after its arrow.
  wording: List<Text> = [],  // Its "draft" and "published" lines, without their marks.
}

pub data Mistake { line: Int, message: Text }

pub fn read(text: Str) -> List<Acceptance> {
  var found = List<Acceptance>(), first_lines = Map<(Bool, Locator), Int>()
  for index, content in text.trim_prefix("\u{feff}").lines() {
    line = index + 1
    if content.is_blank() or content.starts_with("#") { continue }
    if content[0].is_space() {
      edit acceptance = found.last()
        else fail Mistake { line, message: "this line is indented, and no heading comes before it" }

      if is_wording(content) { acceptance.wording.push(without_marks(content)) }
    } else {
      acceptance = read_heading(content.cut(':').0.trim(), line) else fail Mistake {
        line,
        message: `expected a heading such as "Lemma 1.2 → Lemma 2.1(a)", "Lemma 1.2" or "published Assumption 2.1"`,
      }

      first = first_lines.get_or_insert((acceptance.is_published, acceptance.left), line)
      if first != line {
        fail Mistake { line, message: "line {first} has the same left side" }
      }

      found.push(acceptance)
    }
  }

  found
}

pub fn without_marks(line: Str) -> Text { line.replace("«", "").replace("»", "").trim() }

fn is_wording(line: Str) -> Bool {
  (label, some(_)) = line.trim().cut(':') else return false
  label == "draft" or (label.strip_prefix("published ") is some(name) and locator(name) is not none)
}

fn read_heading(heading: Str, line: Int) -> Acceptance? {
  if heading.strip_prefix("published ") is some(name) {
    return Acceptance { line, heading, is_published: true, left: try locator(name), right: [] }
  }

  (left, rest) = heading.cut_text("→")
  var right = List<Locator>()
  if rest is some(listed) {
    for name in listed.replace(" or ", ",").split(',') { right.push(try locator(name)) }
  }

  Acceptance { line, heading, is_published: false, left: try locator(left), right }
}

// Reads a text that holds one result's name, any parts of it, and nothing else.
fn locator(padded: Str) -> Locator? {
  text = padded.trim()
  mention = try names.mention_at(text, 0)
  [number] = mention.numbers else return none
  if mention.end < text.size { none } else { number.locator }
}
