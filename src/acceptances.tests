import ./changed_statements
import ./helpers { compare_texts }
import ./planned { Plan, chain_from, changed_over, versions }
import ./review

// Returns the report's entry whose heading begins with `left`, under another heading if there's
// one.
fn pasted(compared: Comparison, left: Str, heading: Str? = none) -> Text {
  listed = changed_statements.section(compared).cut_text("=\n").1 else panic("it has a heading")
  found = listed.split_text("\n\n")
      .first_where(entry => { entry.starts_with("{left} ") or entry.starts_with("{left}:") })
    else panic("the report has no such entry")
  (first, rest) = found.cut('\n')
  "{heading else first}\n{rest else ""}\n"
}

fn states(settled: Settlement) -> List<Text> {
  lines = section("file", settled.decisions, settled.compared).lines()
  lines[3..].map(line => Text(line.cut_last_text(": ").1 else line))
}

fn settled_by(compared: Comparison, file: Str) -> Settlement {
  settle(compared, acceptance_file.read(file))
}

const draft = `
  ## Convention 1 All schemes will be noetherian.
  ## Lemma 2 Algebraic tori embed into general linear groups.
  ## Lemma 3 By Convention 1, blowups remain proper morphisms.
  `

fn reworded() -> Comparison {
  compare_texts(draft, draft.replace("will be", "will always be"))
}

test "an accepted convention only holds back what refers to it" {
  compared = reworded()
  settled = settled_by(compared, pasted(compared, "Lemma 2") + pasted(compared, "Convention 1"))
  expect states(settled) == ["not needed", "accepted"]
  expect settled.compared.outcomes == [:altered(0), :unchanged(1), :undermined(2)]
  expect not changed_statements.section(settled.compared).contains("under")
}

test "accepting a part of a convention lifts nothing, and choosing a part on the right does" {
  compared = reworded()
  lemma = pasted(compared, "Lemma 2")
  left = settled_by(compared, lemma + pasted(compared, "Convention 1", "Convention 1(a)"))
  expect states(left) == ["WAITS for Convention 1", "accepted"]
  expect left.compared.outcomes == compared.outcomes

  right = pasted(compared, "Convention 1", "Convention 1 → Convention 1(a)")
  expect states(settled_by(compared, lemma + right)) == ["not needed", "accepted"]
}

test "an acceptance lapses if its lines aren't exactly the report's" {
  compared = reworded()
  (from, to) = each(
    ("always", "never"),
    ("All schemes", "All  schemes"),
    ("published Convention 1", "published Convention 2"),
    ("published Convention 1", "Convention 1"),
    ("  draft", "  published Lemma 2: Tori embed.\n  draft"),
    ("→ Convention 1", "→ Setup 1"),
    ("→ Convention 1", "→ Convention 1, Lemma 2"),
    ("Convention 1 →", "Setup 1 →"),
    ("Convention 1 → Convention 1", "published Convention 1"),
  )
  settled = settled_by(compared, pasted(compared, "Convention 1").replace(from, to))
  expect states(settled) == ["LAPSED"] and settled.compared.outcomes == compared.outcomes
}

test "a new assumption's acceptance lapses if it's reworded, and is needless once the draft has it" {
  published = "{draft}\n## Setup 4 Flips terminate."
  file = pasted(compare_texts(draft, published), "published Setup 4")
  expect states(settled_by(compare_texts(draft, published), file)) == ["accepted"]
  expect states(settled_by(compare_texts(draft, published.replace("Flips", "Flops")), file))
    == ["LAPSED"]
  expect states(settled_by(compare_texts(draft, draft), file)) == ["LAPSED"]
  expect states(settled_by(compare_texts(published, published), file)) == ["not needed"]
}

test "a statement's own guillemets and line breaks don't make its acceptance lapse" {
  before =
    "## Lemma 1 \\label\{a} Tori are « affine »,\n% and\n  \\[ x \\le y \\] holds for «all» «"
  compared = compare_texts(before, before.replace("affine", "smooth").replace(`\le`, `\leq`))
  expect states(settled_by(compared, pasted(compared, "Lemma 1"))) == ["accepted"]
}

// What the author does with a statement's entry in the report, if it has one.
type Choice = whole | also_whole | in_part | stale | skipped

fn has_changed(plans: [Plan], slot: Size) -> Bool {
  chain_from(plans, slot).any(behind => not plans[behind].reads_the_same())
}

// Returns a statement and all that it refers to in the draft or is under, directly or not.
fn all_behind(plans: [Plan], start: Size) -> Set<Size> {
  var found = Set.of([start])
  for _ in plans {
    for slot in found.keys().filter(each => plans[each].career != :added) {
      found.extend(changed_over(plans, slot))
      if plans[slot].refers_to is some(target) and plans[target].career != :added {
        found.add(target)
      }
    }
  }

  found
}

test "whatever is pasted, the states and the updated citations are those of a plain model" (
  plans: [Plan; 5],
  choices: [Choice; 5],
) {
  set_time_limit(120s)
  (before, after) = versions(plans)
  compared = compare_texts(before.written(plans, ""), after.written(plans, " today"))
  slots = before.slots + after.slots.filter(slot => plans[slot].career == :added)
  titles = List.filled_by(plans.size, slot => {
    if plans[slot].career == :added { "published {after.title(slot)}" } else { before.title(slot) }
  })

  // The entries are pasted in reverse.
  listed = changed_statements.section(compared).lines().filter(line => not line.starts_with(" "))
  chosen = slots.reversed().filter(slot => {
    choices[slot] != :skipped and listed.any(line => line.starts_with(titles[slot]))
  })

  file = chosen.map(slot => {
    entry = pasted(compared, titles[slot])
    match choices[slot] {
      :in_part => titles[slot] + "(a)" + entry[titles[slot].size..]
      :stale => entry.replace(planned.wordings[slot], "Nothing holds")
      else => entry
    }
  })

  read = chosen.filter(slot => choices[slot] is :whole | :also_whole)
  awaited = List.filled_by(plans.size, slot => {
    behind = all_behind(plans, slot)
    slots.filter(other => {
      other != slot and behind.has(other) and has_changed(plans, other) and not read.has(other)
    })
  })

  is_free = List.filled_by(plans.size, slot => {
    not has_changed(plans, slot) and chain_from(plans, slot).all(behind => {
      changed_over(plans, behind).all(other => read.has(other) and awaited[other].is_empty())
    })
  })

  settled = settled_by(compared, file.join("\n"))
  expect states(settled) == chosen.map(slot => {
    if is_free[slot] { return "not needed" }
    if choices[slot] == :stale { return "LAPSED" }
    if awaited[slot].is_empty() { return "accepted" }
    "WAITS for {awaited[slot].map(other => titles[other]).join(", ")}"
  })

  for at, slot in before.slots {
    expect settled.compared.outcomes[at].successors() == compared.outcomes[at].successors()
    expect (settled.compared.outcomes[at] is :unchanged(_)) == is_free[slot]

    for part in ["", "(a)"] {
      is_covered = chosen.has(slot)
        and plans[slot].career != :dropped
        and awaited[slot].is_empty()
        and (if part.is_empty() { read.has(slot) } else { choices[slot] == :in_part })
      citing = "\\cite[{titles[slot]}{part}]\{old}"
      found = review.chapter("thesis", citing, "old", settled.compared, settled.decisions)
      expect found.rewritten("new")
        == if is_free[slot] or is_covered {
          "\\cite[{after.title(slot)}{if is_free[slot] { part } else { "" }}]\{new}"
        } else {
          citing
        }
    }
  }
}
