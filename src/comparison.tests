import ./helpers { compare_texts, one_of }
import ./pairing

fn outcomes(draft: Str, published: Str) -> List<Outcome> {
  compare_texts(draft, published).outcomes
}

const conic = "Every smooth conic with a point is rational."
const blowup = "Blowups along closed subschemes are proper."

test "a result is unchanged, altered or removed" {
  expect outcomes(
    "## Lemma 1 {conic}\n## Lemma 2 {blowup}\n## Lemma 3 Tori are affine.",
    "## Theorem 1 Blowups along closed subschemes are projective.\n## Theorem 3 {conic}",
  ) == [:unchanged(1), :altered(0), :removed]
}

test "a theorem that becomes a conjecture is altered" {
  expect outcomes("## Theorem 1 {conic}", "## Conjecture 1 {conic}") == [:altered(0)]
}

test "a tie is left unclear" {
  expect outcomes("## Lemma 1 {conic}", "## Lemma 1 {conic}\n## Lemma 2 {conic}")
    == [:unclear([0, 1])]
}

test "a result that the draft states twice isn't called removed" {
  proved = "## Theorem 4 {conic}\n## Proof. Project from the point."
  expect outcomes("## Theorem A {conic}\n{proved}", proved) == [:unclear([0]), :unchanged(0)]
}

fn chain(first: Str, second: Str, referred: Int) -> Text {
  """
    ## Lemma 1 In the situation of Lemma 2, the fibres are connected.
    ## Lemma 2 Under the assumptions of Lemma {referred}, the map is flat.
    ## Lemma 3 {first}
    ## Lemma 4 {second}
    """
}

test "a statement may follow a result to its new number" {
  expect outcomes(chain(conic, blowup, 3), chain(blowup, conic, 4))
    == [:unchanged(0), :unchanged(1), :unchanged(3), :unchanged(2)]
}

test "a changed assumption reaches every statement that takes it over" {
  expect outcomes(chain(conic, blowup, 3), chain(conic.replace("smooth", "reduced"), blowup, 3))
    == [:undermined(0), :undermined(1), :altered(2), :unchanged(3)]
}

test "a reference that keeps its number but now means another result is a change" {
  expect outcomes(chain(conic, blowup, 3), chain(blowup, conic, 3))
    == [:undermined(0), :undermined(1), :unchanged(3), :unchanged(2)]
}

test "a reference that no longer leads to a marked result is a change" {
  expect outcomes(chain(conic, blowup, 3), chain(conic, blowup, 9))[1] == :undermined(1)
}

test "a marked reference that changes places with an unmarked one is a change" {
  expect outcomes(
    "## Lemma 1 {conic}\n## Lemma 2 Assume Lemma 1. Then Lemma 9 is sharp.",
    "## Lemma 1 {conic}\n## Lemma 2 Assume Lemma 9. Then Lemma 1 is sharp.",
  ) == [:unchanged(0), :undermined(1)]
}

const setting = "Let $X$ be a smooth projective toric surface."
const whole = "## Theorem 1 {setting} Then $X$ is rational, and its nef cone is polyhedral."
const halves = """
  ## Lemma 1 {setting} Then its nef cone is polyhedral.
  ## Lemma 2 Tori are affine.
  ## Lemma 3 {setting} Then $X$ is rational.
  """

test "a result is split, or two are merged" {
  expect outcomes(whole, halves) == [:split([0, 2])]
  expect outcomes(halves, whole) == [:merged(0), :removed, :merged(0)]
}

test "a result is split into equal pieces, of which none is its pair" {
  expect outcomes(
    "## Theorem 1 {setting} Then $X$ is rational, rigid and Fano.",
    ["rational", "rigid", "Fano"]
      .map(word => "## Lemma {word.size} {setting} Then $X$ is {word}.")
      .join("\n"),
  ) == [:split([0, 1, 2])]
}

test "a result that's still there whole isn't split" {
  expect outcomes(whole, "{halves}\n{whole}") == [:unchanged(3)]
}

test "a result that lost a part is altered, and a new one in the same setting isn't a piece of it" {
  expect outcomes(whole, halves.replace("rational", "simply connected")) == [:altered(0)]
}

fn in_setup(map: Str, lemma: Str) -> Text {
  "## Setup 1 Let ${map}$ be a finite morphism.\n## Lemma 2 In Setup 1, {lemma}."
}

test "a single letter that's corrected to another of the setup's is a change" {
  expect outcomes(in_setup(`X \to Y`, "$X$ is klt"), in_setup(`X \to Y`, "$Y$ is klt"))
    == [:unchanged(0), :undermined(1)]
}

// One of four statements, with its letter in each version. It may refer to any two, itself
// included.
type Sketch { before: Letter, after: Letter, refers_to: [Place?; 2] }
type Letter = x | y | z
type Place = Int where 0 <= it < 4

const wordings: List<Text> = [conic, blowup, "Tori are affine.", "Flips terminate eventually."]

fn written(sketches: [Sketch], letter_of: fn(Sketch) -> Letter) -> Text {
  var text = ""
  for at, sketch in sketches {
    text.add("\n## Lemma {at} {wordings[at]} ${letter_of(sketch)}$")
    for place in sketch.refers_to {
      if place is some(target) { text.add(" (Lemma {target})") }
    }
  }

  text
}

// The statement at `from`, and all that it refers to, directly or not.
fn background(sketches: [Sketch], from: Place) -> Set<Place> {
  var found = Set.of([from])
  for _ in sketches {
    for at in found.keys() {
      found.extend(sketches[at].refers_to.filter_map(place => place))
    }
  }

  found
}

fn is_one_to_one(first: Sketch, second: Sketch) -> Bool {
  Set.of([first.before, second.before]).size == Set.of([first.after, second.after]).size
}

test "a statement is unchanged exactly if all the renamings behind it agree" (
  sketches: [Sketch; 4],
) {
  found = outcomes(written(sketches, each => each.before), written(sketches, each => each.after))
  for at in 0..4 {
    agrees = background(sketches, at).all(user => {
      background(sketches, user).all(used => is_one_to_one(sketches[user], sketches[used]))
    })

    expect found[at] == if agrees { :unchanged(at) } else { :undermined(at) }
  }
}

test "a letter that can't be renamed keeps its name, and has to agree too" {
  lemma = each("$H^2 > 0$", "H is klt, and $H$ is flat", "H is klt")
  expect outcomes(in_setup(`H \to Y`, lemma), in_setup(`Y \to H`, lemma))
    == [:unchanged(0), :undermined(1)]
  expect outcomes(in_setup(`H \to Y`, lemma), in_setup(`H \to Z`, lemma))
    == [:unchanged(0), :unchanged(1)]

  // Here it's the setup that can't rename it.
  expect outcomes(in_setup(`H^2 \to Y`, "$H$ is klt"), in_setup(`H^2 \to Y`, "$D$ is klt"))
    == [:unchanged(0), :undermined(1)]
}

test "an English word or an item's label isn't one of the setup's letters" {
  lemma = "(b) a curve is klt. A surface's isn't"
  expect outcomes(in_setup("a, b, A, s, t", lemma), in_setup("x, y, L, u, v", lemma))
    == [:unchanged(0), :unchanged(1)]
}

// A setup with two equations, and a lemma that assumes something.
fn with_equations(bound: Int, section: Int, assumed: Str) -> Text {
  """
    ## Setup {section}.1 Let $X$ be a surface with $c > {bound} \\tag\{{section}.4} \\label\{first}$
    and $c < 9 \\tag\{{section}.5} \\label\{second}$.
    ## Lemma {section}.2 Assume {assumed}. Then the fibres are connected.
    """
}

test "an assumed equation has to be the same one, in a statement that's unchanged" {
  (before, same, other) =
    each(("(1.4)", "(2.4)", "(2.5)"), (`\eqref{first}`, `\eqref{first}`, `\eqref{second}`))
  draft = with_equations(0, 1, before)
  expect outcomes(draft, with_equations(0, 2, same)) == [:unchanged(0), :unchanged(1)]
  expect outcomes(draft, with_equations(5, 2, same)) == [:altered(0), :undermined(1)]
  expect outcomes(draft, with_equations(0, 2, other)) == [:unchanged(0), :undermined(1)]
}

test "an altered lemma is in doubt if it assumes another of its setup's equations" {
  (assumed, is_in_doubt) = each(("(2.4)", false), ("(2.5)", true))
  compared = compare_texts(
    with_equations(0, 1, "(1.4)"),
    with_equations(0, 2, assumed).replace("connected", "irreducible"),
  )
  expect compared.outcomes == [:unchanged(0), :altered(1)]
  expect compared.has_doubtful_references(1) == is_in_doubt
}

// The ways to refer to a statement, or to its equation.
type Style = title | tag | tag_in_formula | label | number | plain_tag
type Dependent { is_changed: Bool, style: Style, refers_to: Place? }

fn with_references(dependents: [Dependent], section: Int, is_revised: Bool) -> Text {
  var text = ""
  for at, dependent in dependents {
    bound = if is_revised and dependent.is_changed { 5 } else { 0 }
    text.add("\n## Lemma {section}.{at} {wordings[at]} $x > {bound} \\tag\{{section + 5}.{at}}$")
    text.add(" $x < 9 \\label\{e{at}} \\tag\{{at}}$")
    target = dependent.refers_to else continue
    text.add(match dependent.style {
      :title => " by Lemma {section}.{target}"
      :tag => " by ({section + 5}.{target})"
      :tag_in_formula => " by $({target})$"
      :label => " by \\eqref\{e{target}}"
      :number => " by ({section}.{target})"
      :plain_tag => " by ({target})"
    })
  }

  text
}

test "however it refers to them, a statement is unchanged exactly if all behind it are" (
  dependents: [Dependent; 4],
) {
  found = outcomes(with_references(dependents, 1, false), with_references(dependents, 2, true))
  for at, dependent in dependents {
    var behind: Place = at, is_affected = false
    for _ in dependents {
      behind = dependents[behind].refers_to else break
      is_affected = is_affected or dependents[behind].is_changed
    }

    expect found[at]
      == if dependent.is_changed {
        :altered(at)
      } else if is_affected {
        :undermined(at)
      } else {
        :unchanged(at)
      }
  }
}

test "a changed assumption holds a lemma back, even if it isn't named in the usual way" {
  assumed = each("Assumption~$1.2$", "Assumption 1.1 and 1.2", "theorem 3", `\ref*{odd}`)
  draft = `
    ## Assumption 1.1 Tori are affine.
    ## Assumption 1.2 \label{odd} The base field is perfect, and $p > 2$.
    ## Theorem 3 Flips terminate if $p > 2$.
    ## Lemma 4 Under @, the fibres are connected.
    `.replace("@", assumed)
  expect outcomes(draft, draft.replace("> 2", "> 5"))
    == [:unchanged(0), :altered(1), :altered(2), :undermined(3)]
}

// The ways to write a list of assumptions, in which an @ stands for what's inside.
const kind_words: List<Text> = ["Assumptions", "Assumption", "assumption", `\textbf{Assumption}`]
const gaps: List<Text> = [" ", "~", `\;`, "\u{2009}", "%\n"]
const wrappers: List<Text> = ["@", "$@$", `{@}`, `\textbf{@}`, "@(a)"]
const list_joints: List<Text> = [", ", " and ", ", or ", ` \& `, " and also "]
const range_joints: List<Text> = ["--", "---", "—", " to ", " through ", " to Assumption "]

type Numbered = Int where 1 <= it <= 6
type Listed { first: Numbered, last: Numbered, wrapper: u8, joint: u8, dash: u8 }
type Listing = List<Listed> where 1 <= it.size <= 3

test "however a list is written, a lemma is held back exactly if one of its assumptions changed" (
  listing: Listing,
  word: u8,
  gap: u8,
  has_sections: Bool,
  changed: Numbered,
) {
  section = if has_sections { "2." } else { "" }
  var assumed = one_of(kind_words, word) + one_of(gaps, gap), is_affected = false
  for at, listed in listing {
    wrapper = one_of(wrappers, listed.wrapper)
    if at > 0 { assumed.add(one_of(list_joints, listed.joint)) }
    assumed.add(wrapper.replace("@", "{section}{listed.first}"))
    if listed.last > listed.first {
      assumed.add(
        one_of(range_joints, listed.dash) + wrapper.replace("@", "{section}{listed.last}")
      )
    }

    is_affected = is_affected or listed.first <= changed <= max(listed.first, listed.last)
  }

  var draft = "## Lemma 9 Under {assumed}, the fibres are connected."
  for at, wording in wordings + ["Curves lift.", "Pencils exist."] {
    draft.add("\n## Assumption {section}{at + 1} {wording} $p > 1{at + 1}$")
  }

  compared = compare_texts(draft, draft.replace("> 1{changed}", "> 0"))
  expect compared.on_their_own[0] == if is_affected { :undermined(0) } else { :unchanged(0) }

  // The assumptions after the changed one are under it.
  is_held = listing.any(listed => changed <= max(listed.first, listed.last))
  expect compared.outcomes[0] == if is_held { :undermined(0) } else { :unchanged(0) }
}

test "any command that refers to a label is followed" {
  command = each(
    `\ref*{b}`,
    `\vref{b}`,
    `\assref{a, b}`,
    `\hyperref[b]{the second}`,
    `\crefrange{a}{c}`,
    `$\Assref{b}$`,
  )
  changed = each(1, 3)
  var draft = "## Lemma 9 Under {command}, the fibres are connected."
  for at, label in ["a", "b", "c", "d"] {
    draft.add("\n## Assumption {at} \\label\{{label}} {wordings[at]} $p > 1{at}$")
  }

  expect outcomes(draft, draft.replace("> 1{changed}", "> 0"))[0]
    == if changed == 1 { :undermined(0) } else { :unchanged(0) }
}

test "a lemma that assumes a setup's labeled item is held back when that changes" {
  draft = "## Setup 1.1 Assume that (H1) $X$ is klt, and (H2) $p > 2$.\n"
    + "## Lemma 1.2 Under (H2), the fibres are connected."
  expect outcomes(draft, draft.replace("> 2", "> 5")) == [:altered(0), :undermined(1)]
}

test "a lemma is held back if its assumption moves from one of its setup's letters to another" {
  draft = `
    ## Setup 1.1 Let $f\colon X \to Y$ be a finite morphism.
    ## Assumption 1.2 The variety $Y$ is smooth.
    ## Lemma 1.3 In Setup 1.1 and under Assumption 1.2, the map $f$ is flat.
    `
  expect outcomes(draft, draft.replace("$Y$ is smooth", "$X$ is smooth"))
    == [:unchanged(0), :unchanged(1), :undermined(2)]
}

// One of several results that mostly say the same of some letter. Its proof may be missing.
type Lookalike { letter: Letter, wording: Wording, argument: Argument? }
type Lookalikes = List<Lookalike> where 1 <= it.size <= 3
type Wording = plain | also_plain | restricted | unrelated

table Argument | text: Str {
  miracle      | "Apply miracle flatness to $@$, as in (#.1)."
  dedekind     | "The base of $@$ is a Dedekind scheme."
}

fn Lookalike.statement(self) -> Str {
  match @wording {
    :plain | :also_plain => "The morphism $@$ is flat."
    :restricted => "Generically, the morphism $@$ is flat."
    :unrelated => "Every conic $@$ splits."
  }
}

fn Lookalike.has_proof_of(self, other: Lookalike) -> Bool {
  @argument is not none and @argument == other.argument
}

fn lookalike_paper(results: [Lookalike], section: Int) -> Text {
  var text = ""
  for at, each in results {
    proof_text = if each.argument is some(argument) { "## Proof. {argument.text}\n" } else { "" }
    text.add("## Lemma {at} {each.statement()}\n{proof_text}".replace("@", "{each.letter}"))
  }

  text.replace("(#", "({section}")
}

test "a pair is unclear exactly if it has the statement, and a free lookalike has the proof" (
  before: Lookalikes,
  after: Lookalikes,
) {
  compared = compare_texts(lookalike_paper(before, 1), lookalike_paper(after, 2))
  (ours, theirs) = pairing.profiles(content.of(compared.draft), content.of(compared.published))
  for link in pairing.pair(ours, theirs).pairs {
    mine = before[link.draft]
    if mine.statement() != after[link.published].statement() { continue }

    var candidates = [link.published].map(place => place)
    for place, other in after {
      is_like = (other.wording == :unrelated) == (mine.wording == :unrelated)
      is_owned = List.filled_by(before.size, at => at).any(at => {
        compared.outcomes[at] is :unchanged(pair) | :altered(pair)
          and pair == place
          and before[at].has_proof_of(other)
      })

      if other.has_proof_of(mine) and is_like and not is_owned { candidates.push(place) }
    }

    is_clear = candidates.size == 1 or after[link.published].has_proof_of(mine)
    expect compared.outcomes[link.draft]
      == if is_clear { :unchanged(link.published) } else { :unclear(candidates.sorted()) }
  }
}
