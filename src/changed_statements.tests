import ./fates { status }
import ./helpers { compare_texts }
import ./planned { Plan, chain_from, changed_over, versions }

test "what isn't marked is named as not compared" {
  both = compare_texts(
    `## Lemma 1 If (1.4) holds, $x>0 \tag{1.5}$, and (1.5) is sharp.`,
    `## Lemma 2 If (2.4) holds, $y>0 \tag{2.5}$, and (2.5) is sharp.`,
  )
  expect fate(both, 0) == "Lemma 1 → Lemma 2: unchanged, with x as y; not compared: (1.4)"
  expect section(both).ends_with("None.\n")
}

test "each unchanged result that disagrees gets a line, in the draft's order" {
  before = `
    ## Setup 1 Let $f$ be a finite morphism onto $X$.
    ## Lemma 2 In Setup 1, the trace of $Y$ splits.
    ## Lemma 3 Every smooth conic $Y$ with a point is rational.
    ## Lemma 4 With Lemmas 3 and 2, we have $Y + n < X + f + Y$.
    `
  after = before.replace("Y + n < X + f + Y", "Z + m < Y + g + Z")
  expect section(compare_texts(before, after.replace("smooth", "reduced"))).ends_with(
    "  the draft refers to Lemma 2 → Lemma 2: unchanged\n"
      + "  unlike Setup 1, it has X as Y, f as g\n"
      + "  unlike Lemma 2, it has Y as Z, X as Y\n"
  )
}

const setting = "Let $X$ be a smooth projective toric surface."
const first_half = "the Picard group is free of finite rank"
const second_half = "its nef cone is spanned by invariant curves"

type Revision = altered | split | merged

// Returns two versions of a paper that begins with a revised Theorem 1. Its draft ends with
// `before`, and the statements that it became end with the two `after`s, shared among them.
fn revised(revision: Revision, before: Str, after: (Str, Str)) -> (Text, Text) {
  both = "## Theorem 1 {setting} Then {first_half}, and {second_half}"
  first = "## Theorem 1 {setting} Then {first_half}"
  second = "\n## Theorem 2 {setting} Then {second_half}"
  match revision {
    :altered => ("{first}{before}.", "{first} today{after.0}{after.1}.")
    :split => ("{both}{before}.", "{first}{after.0}.{second}{after.1}.")
    :merged => ("{first}{before}.{second}.", "{both}{after.0}{after.1}.")
  }
}

fn mention(is_made: Bool, number: Int) -> Text {
  if is_made { " (Lemma {number})" } else { "" }
}

test "a revised result is warned of its references exactly if they aren't what they were" {
  revision = each(Revision.all)
  used_conics = each(false, true)
  used_tori = each(false, true)
  uses_conics = each(false, true)
  uses_tori = each(false, true)
  conics = each("Every smooth conic is rational.", "Every reduced conic is rational.", "Flips end.")

  // The two lemmas change places.
  (before, after) = revised(
    revision,
    mention(used_conics, 7) + mention(used_tori, 8),
    (mention(uses_tori, 7), mention(uses_conics, 8)),
  )
  both = compare_texts(
    "{before}\n## Lemma 7 Every smooth conic is rational.\n## Lemma 8 Tori are affine.",
    "{after}\n## Lemma 7 Tori are affine.\n## Lemma 8 {conics}",
  )
  is_in_doubt = (used_conics and not conics.contains("smooth"))
    or (used_conics, used_tori) != (uses_conics, uses_tori)
  expect status(both, 0).starts_with(revision.name.upper_ascii())
  expect status(both, 0).ends_with(", ASSUMPTIONS MAY HAVE CHANGED") == is_in_doubt
  expect details(both, 0).contains("the draft refers to Lemma 7") == (is_in_doubt and used_conics)
  expect details(both, 0).contains("the draft refers to Lemma 8") == (is_in_doubt and used_tori)
}

test "a converse isn't just a change of kind" {
  setup = "## Setup 1 Let $X$ be a finite cover of $Y$."
  both = compare_texts(
    "{setup}\n## Lemma 2 In Setup 1, if $X$ is klt, so is $Y$.",
    "{setup}\n## Conjecture 2 In Setup 1, if $Y$ is klt, so is $X$.",
  )
  expect status(both, 1) == "ALTERED, ASSUMPTIONS MAY HAVE CHANGED, LEMMA BECAME CONJECTURE"
  expect details(both, 1).ends_with("  unlike Setup 1, it has X as Y, Y as X\n")
}

// Some of these mark an assumption, and some don't.
type Word = assuming | provided | modulo | generically | conjecturally | holds

test "whatever is added or dropped, a changed result has just one word about its assumptions" (
  revision: Revision,
  word: Word,
  place: u8,
  is_dropped: Bool,
  is_demoted: Bool,
) {
  (before, after) = revised(revision, "", ("", ""))
  text = if is_dropped { before } else { after }
  gaps =
    List.filled_by(text.size, at => at).filter(at => text[at] == ' ' and text[at + 1] is 'a'..='z')
  gap = gaps[place % gaps.size]
  edited = "{text[..gap]} {word}{text[gap..]}"
  kind = if is_demoted { "Conjecture" } else { "Theorem" }
  both = compare_texts(
    if is_dropped { edited } else { before },
    (if is_dropped { after } else { edited }).replace("Theorem", kind),
  )
  for at, outcome in both.outcomes {
    if outcome is :altered(_) | :split(_) | :merged(_) {
      expect status(both, at).lower_ascii().count("assumptions") == 1
    }
  }
}

test "two assumptions that disagree with each other get a line" {
  before = `
    ## Setup 1 Let $f$ be a finite morphism from $X$ onto $Y$.
    ## Assumption 2 The variety $Y$ is smooth.
    ## Lemma 3 Take Setup 1 and Assumption 2. Then the map $f$ is flat.
    `
  after = before.replace("$Y$ is", "$X$ is")
  for conclusion in ["flat", "open"] {
    both = compare_texts(before, after.replace("flat", conclusion))
    expect status(both, 2).ends_with("ASSUMPTIONS MAY HAVE CHANGED")
    expect details(both, 2).ends_with("\n  unlike Setup 1, Assumption 2 has Y as X\n")
  }
}

test "a changed convention hides no line about symbols that disagree" {
  before = `
    ## Setup 1 Let $f$ be a finite morphism from $X$ onto $Y$.
    ## Assumption 2 The variety $Y$ is smooth.
    ## Lemma 3 Take Setup 1 and Assumption 2. Then the map $g$ is flat.
    `
  after = before.replace("$Y$ is", "$X$ is").replace("$g$", "$f$")
  expect details(compare_texts(before, "{after}\n## Convention 4 Flips end."), 2).ends_with(
    "  unlike Setup 1, it has g as f\n"
      + "  unlike Setup 1, Assumption 2 has Y as X\n"
      + "  under published Convention 4: new\n"
  )
}

fn stays_unchanged(plans: [Plan], slot: Size) -> Bool {
  chain_from(plans, slot).all(behind => {
    plans[behind].reads_the_same() and changed_over(plans, behind).is_empty()
  })
}

test "however a paper is rearranged, a result is under just the changed assumptions that reach it" (
  plans: [Plan; 5],
) {
  set_time_limit(120s)
  (before, after) = versions(plans)
  both = compare_texts(before.written(plans, ""), after.written(plans, " today"))
  for at, slot in before.slots {
    plan = plans[slot]
    over = if plan.career == :dropped { [] } else { changed_over(plans, slot) }
    shown = status(both, at)
    if stays_unchanged(plans, slot) {
      expect shown == "unchanged"
      continue
    }

    is_in_doubt = plan.refers_to is some(target)
      and not stays_unchanged(plans, target)
      and (target != slot or not plan.reads_the_same())
    if plan.career == :dropped {
      expect shown.starts_with("REMOVED")
    } else if plan.reads_the_same() {
      cause = if is_in_doubt { "a result that it refers to" } else { "a standing assumption" }
      expect shown == "ALTERED through {cause}, ASSUMPTIONS MAY HAVE CHANGED"
    } else if not shown.starts_with("ALTERED, ASSUMPTIONS CHANGED") {
      expect shown.starts_with("ALTERED, ASSUMPTIONS MAY HAVE CHANGED")
        == (is_in_doubt or not over.is_empty())
    }

    var lines = ""
    for other in over {
      if before.slots.find(other) is some(place) {
        if plan.refers_to != other { lines.add("  under {fate(both, place)}\n") }
      } else {
        lines.add("  under published {after.title(other)}: new\n")
      }
    }

    entry = details(both, at)
    expect entry.ends_with(lines) and entry.count("  under ") == lines.count("\n")
    if not is_in_doubt { expect not entry.contains("the draft refers to") }
  }
}

const noetherian = "All schemes will be noetherian."

test "a revised result is warned of a new assumption that reaches any statement that it became" {
  revision = each(Revision.all)
  (before, after) = revised(revision, "", ("", ""))
  added = "## Assumption 9 {noetherian}\n"
  last = after.cut_last_text("## ").0.size
  both = compare_texts(before, "{after[..last]}{added}{after[last..]}")
  expect status(both, 0).starts_with(revision.name.upper_ascii())
  expect status(both, 0).ends_with(", ASSUMPTIONS MAY HAVE CHANGED")
  expect details(both, 0).ends_with("\n  under published Assumption 9: new\n")
  expect status(compare_texts(before, "{after}\n{added}"), 0).ends_with(", check its assumptions")
}

test "a split or merged convention reaches the other results, and never itself" {
  (whole, halves) = revised(:split, "", ("", ""))
  one = whole.replace("Theorem", "Convention") + "\n## Lemma 9 Tori are affine."
  two = halves.replace("Theorem", "Convention") + "\n## Lemma 9 Tori are affine."
  split = compare_texts(one, two)
  expect split.outcomes == [:split([0, 1]), :overruled(2)]
  expect split.under == [[], [:drafted(0)]]
  merged = compare_texts(two, one)
  expect merged.outcomes == [:merged(0), :merged(0), :overruled(1)]
  expect merged.under == [[:drafted(1)], [:drafted(0)], [:drafted(0), :drafted(1)]]
}

test "an unclear assumption reaches from each candidate, and is itself shown as before" {
  both = compare_texts(
    "## Lemma 1 Tori are affine.\n## Setup 2 {noetherian}",
    "## Setup 1 {noetherian}\n## Lemma 2 Tori are affine.\n## Setup 3 {noetherian}\n"
      + "## Convention 4 Flips end.",
  )
  expect details(both, 0).ends_with(
    "  under Setup 2 → Setup 1 or Setup 3: UNCLEAR, no pair stands out\n"
      + "  under published Convention 4: new\n"
  )
  expect not details(both, 1).contains("under")
}

test "each new standing assumption is shown in order, even if it reaches nothing" {
  lemma = "## Lemma 1 Tori are affine."
  added =
    "## Setup 3 \\label\{s} Flips\n  end.\n## Remark 4 Conics split.\n## Hypothesis 2 {noetherian}"
  expect section(compare_texts(lemma, "{lemma}\n{added}"))
    == heading("Changed statements")
      + "published Setup 3: new\n  published Setup 3: Flips end.\n\n"
      + "published Hypothesis 2: new\n  published Hypothesis 2: {noetherian}\n"
}
