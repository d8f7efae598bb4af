// Says what became of a draft result, and warns about its assumptions. Every section of the report
// uses these same words.
import ./changes
import ./comparison { Comparison }
import ./kept_references
import ./layout { one_line }
import ./paper { Paper, Result }
import ./sameness
import ./standing

// The text has one of the three words about assumptions.
spec fn mentions_assumptions(text: [u8]) -> Bool {
  warns(text) or text.contains("check its assumptions")
}

spec fn warns(text: [u8]) -> Bool {
  text.contains("ASSUMPTIONS CHANGED") or text.contains("ASSUMPTIONS MAY HAVE CHANGED")
}

spec fn only_changed_kind(compared: Comparison, at: Size) -> Bool {
  at < compared.outcomes.size
    and compared.outcomes[at] is :altered(partner)
    and compared.draft.results[at].name.kind.family
      != compared.published.results[partner].name.kind.family
    and sameness.is_unchanged(
      compared.draft.results[at].statement,
      compared.published.results[partner].statement,
    )
}

// The result may now take other assumptions from those that it refers to.
spec fn has_other_references(compared: Comparison, at: Size) -> Bool {
  at < compared.outcomes.size and match compared.outcomes[at] {
    :undermined(_) => true
    :altered(place) | :merged(place) => not kept_references.shares_out_references(
      compared.draft.results[at],
      compared.published.results,
      [place],
      compared.outcomes,
    )
    :split(places) => not kept_references.shares_out_references(
      compared.draft.results[at],
      compared.published.results,
      places,
      compared.outcomes,
    )
    :unchanged(_) | :overruled(_) | :unclear(_) | :removed => false
  }
}

// Some text about the result at `at` says all that it has to about its assumptions.
pub spec fn covers_assumptions(text: [u8], compared: Comparison, at: Size) -> Bool {
  at < compared.outcomes.size
    and (if has_other_references(compared, at) { warns(text) })
    and (if compared.outcomes[at] is :overruled(_) { warns(text) })
    and (if compared.outcomes[at] is :altered(_) | :split(_) | :merged(_) {
      if any row in compared.under[at] { not compared.lifted.has(row) } { warns(text) }
    })
    and if compared.outcomes[at] is :altered(_) | :split(_) | :merged(_) {
      mentions_assumptions(text) or only_changed_kind(compared, at)
    }
}

// Says in one line what became of the draft's result at `at`.
pub fn fate(compared: Comparison, at: Size) -> Text {
  claim covers_assumptions(result, compared, at)

  name = compared.draft.results[at].name.title()
  now = new_titles(compared, at) else return "{name}: {status(compared, at)}"
  "{name} → {now}: {status(compared, at)}"
}

pub fn successors(compared: Comparison, at: Size) -> List<Result> {
  compared.outcomes[at].successors().map(place => compared.published.results[place])
}

pub fn new_titles(compared: Comparison, at: Size) -> Text? {
  titles = successors(compared, at).map(stated => stated.name.title())
  if titles.is_empty() { return none }
  titles.join(if compared.outcomes[at] is :unclear(_) { " or " } else { ", " })
}

pub fn status(compared: Comparison, at: Size) -> Text {
  claim covers_assumptions(result, compared, at)

  before = compared.draft.results[at]
  match compared.outcomes[at] {
    :unchanged(partner) => {
      "unchanged{renaming(before, compared.published.results[partner])}"
        + guesses(compared.draft, before)
        + unmarked_references(before)
    }
    :altered(_) => "ALTERED{warning(compared, at)}"
    :undermined(_) => "ALTERED through a result that it refers to, ASSUMPTIONS MAY HAVE CHANGED"
    :overruled(_) => "ALTERED through a standing assumption, ASSUMPTIONS MAY HAVE CHANGED"
    :split(_) => "SPLIT{warning(compared, at)}"
    :merged(_) => "MERGED with another{warning(compared, at)}"
    :unclear(_) => "UNCLEAR, no pair stands out"
    :removed => "REMOVED, or rewritten past recognition"
  }
}

fn warning(compared: Comparison, at: Size) -> Text {
  claim if compared.outcomes[at] is not :undermined(_) | :overruled(_) {
    covers_assumptions(result, compared, at)
  }

  before = compared.draft.results[at]
  after = successors(compared, at)
  var text = Text(about_assumptions(compared, at))
  if after.first_where(stated => stated.name.kind.family != before.name.kind.family)
      is some(other) {
    text.add(
      ", {before.name.kind.title.upper_ascii()} BECAME {other.name.kind.title.upper_ascii()}"
    )
  }

  text
}

// No list of phrases finds every assumption, so finding none is no reason to say nothing.
fn about_assumptions(compared: Comparison, at: Size) -> Str {
  claim if compared.outcomes[at] is not :undermined(_) | :overruled(_) {
    covers_assumptions(result, compared, at)
  }

  // It's only silent about a statement that's the same, so that what changed is its kind.
  claim if result.is_empty() {
    compared.outcomes[at] is :altered(partner)
      and sameness.is_unchanged(
        compared.draft.results[at].statement,
        compared.published.results[partner].statement,
      )
  }

  before = compared.draft.results[at]
  after = successors(compared, at).map(stated => stated.statement)
  if standing.is_standing(before) or changes.touches_assumptions(before.statement, after) {
    ", ASSUMPTIONS CHANGED"
  } else if compared.has_doubtful_references(at) or compared.is_under_any(at) {
    ", ASSUMPTIONS MAY HAVE CHANGED"
  } else if compared.outcomes[at] is :altered(partner)
      and sameness.is_same(before.statement, compared.published.results[partner].statement) {
    ""
  } else {
    ", check its assumptions"
  }
}

// The reader has to see this, since her own text may use the draft's symbols.
fn renaming(before: Result, after: Result) -> Text {
  renamed = sameness.renamed_symbols(before.statement, after.statement)
  if renamed.is_empty() { return "" }
  ", with {renamed.map((name, new_name) => "{name} as {new_name}").join(", ")}"
}

// The number may be that of an equation with no tag instead, and that wasn't compared.
fn guesses(draft: Paper, stated: Result) -> Text {
  stated.referents.guesses
    .map(guess => "; {guess.name} taken to mean {draft.results[guess.target].name.title()}")
    .join("")
}

// Names what a statement refers to outside itself that isn't marked, and so wasn't compared.
fn unmarked_references(stated: Result) -> Text {
  unmarked = stated.referents.unmarked
  if unmarked.is_empty() { "" } else { "; not compared: {one_line(unmarked.join(", "))}" }
}
