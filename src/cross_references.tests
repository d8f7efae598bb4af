import ./helpers { made_of, one_of }
import ./paper

const setups = `
  ## Setup 1.1 Let $x > 0 \tag{2.4}$ and $y > 0 \label{second}$.
  ## Remark 1.2 Tori are (1.2.1) affine and (1.2.2) smooth.
  ## Proof. We have $u > 0 \tag{1.3}$.
  ## Example 2.4 Conics are rational.
  ## Setup 1.3 Let $z > 0 \tag{2.6}$ and $w > 0 \tag{2.7}$.
  ## Setup 1.4 Recall that $w > 0 \tag{2.7}$.
  `

// Shows the number of each result that a last statement refers to, and then what isn't marked.
fn followed(statement: Str) -> Text {
  results = paper.read("{setups}\n## Lemma 9.9 {statement}").results
  last = results[results.size - 1]
  (last.targets().map(at => results[at].name.number) + last.referents.unmarked).join(" ")
}

test "an equation is followed to each statement that has its tag or its label" {
  (statement, shown) = each(
    ("Assume (2.4).", "1.1"),
    ("Assume Equation 2.6.", "1.3"),
    (`Assume \eqref{second}.`, "1.1"),
    (`Assume \cref{third, second}.`, `1.1 \ref{third}`),
    ("Assume (2.7).", "1.3 1.4"),
    ("Assume (2.4)--(2.6).", "1.1 1.2 2.4 1.3"),
    ("Assume (2.4) and (2.6).", "1.1 1.3"),
    ("Assume (2.5).", "(2.5)"),
  )
  expect followed(statement) == shown
}

test "a statement's own tag comes before another's" {
  expect followed(`We have $t > 0 \tag{2.4}$, and (2.4) is sharp.`) == ""
}

test "a number that no equation has is followed to the result or the item that has it" {
  (statement, shown) = each(
    ("Take notation as in (1.1).", "1.1"),
    ("Take notation as in (1.1)--(1.2).", "1.1 1.2"),
    ("Assume (1.2.2).", "1.2"),
    ("Assume (1.2.3).", "(1.2.3)"),
    ("Assume (1.3).", "(1.3)"),  // This is an equation in a proof.
    ("We have $t > 0$ (9.9).", "(9.9)"),
    ("Both (9.9.1) and (9.9.2) hold.", "(9.9.1) (9.9.2)"),
  )
  expect followed(statement) == shown
}

test "a tag of any other form is followed too" {
  (tag, statement, is_followed) = each(
    (`\tag{1.4}`, "Assume $(1.4)$.", true),
    (`\tag*{(1.4)}`, "Assume (1.4).", true),
    (`\tag{4}`, "Assume~(4).", true),
    (`\tag{12}`, "(12) is sharp.", true),
    (`\tag{*}`, `Assume $(\ast)$.`, true),
    (`\tag{$\dagger$}`, `Assume ($\dagger$).`, true),
    (`\tag{H1}`, "Assume (H1).", true),
    (`\tag{4}`, `Both $f(4)$ and $\mathcal{O}_{X}(4)$ vanish.`, false),
    (`\tag{4}`, "Assume (1), and (5).", false),
  )
  text = "## Setup 1 Let \\[ x > 0 {tag} \\]\n## Lemma 2 {statement}"
  expect paper.read(text).results[1].targets() == if is_followed { [0] } else { [] }
}

const scraps: List<Text> = [
  "\n## Lemma 1.1 ",
  "\n## Setup 1.2 ",
  "\n## Proof. ",
  "(",
  ")",
  "1.1",
  "(1.2)",
  "(1.1.1)",
  "$",
  `{`,
  `}`,
  `\tag`,
  `\tag{1.1}`,
  `\label{a}`,
  `\cref{a,}`,
  "*",
  "--",
  " ",
  "é",
  "Lemma 1.1",
]

test "whatever is written, a reference leads from a token to a result of the paper" (
  picks: List<u8>,
) {
  text = "## Setup 2.1 Let " + made_of(scraps, picks)
  found = paper.read(text) catch _ { return }
  for stated in found.results {
    for reference in stated.referents.marked {
      expect reference.token < stated.statement.size and reference.target < found.results.size
      expect (reference.part else 0) < found.results[reference.target].statement.size
    }
  }
}

test "a number with no kind is followed, unless it's a quantity or another work's" {
  (statement, shown) = each(
    ("In Situation 1.1, and by 1.4, flips end.", "1.1 1.4"),
    ("Assume 1.2.2.", "1.2"),
    ("Assume Setup 1.1 to Example 2.4.", "1.1 1.2 2.4"),
    ("Flips end (in Situation 1.1).", "1.1"),
    (`Assume Setups 1.1\textendash 1.4.`, "1.1 1.3 1.4"),
    (`Assume \setups~1.1, \dots, 1.4.`, "1.1 1.3 1.4"),
    ("Assume $(1.3)$.", ""),
    (`As in \S 1.1 and section 1.2, it's klt [KM, 1.4(a)].`, ""),
    ("Assume $x < 1.1$.\n% Not 1.2.", ""),
    ("It's klt [KM, 1.1].", ""),
    (`It's klt \cite[Setup 1.1(a)]{KM}.`, `\cite[Setup 1.1(a)]{KM}`),
  )
  expect followed(statement) == shown
}

test "an item of an assumption or a definition is followed by its label, however that's set" {
  kind = each("Setup", "Definition", "Lemma")
  (label, is_own_part) =
    each(("H1", false), ("A", false), ("*", false), ("H$_1$", false), ("2", true), ("ii", true))
  for item in ["(@)", `\item[(@)]`, `\textbf{(@)}`] {
    for use in ["Assume (@).", `Assume~\textup{(@)}.`, "(@) is sharp."] {
      text = "## {kind} 1 Let {item} $x > 0$.\n## Lemma 2 {use}".replace("@", label)
      is_followed = kind != "Lemma" and not is_own_part
      expect paper.read(text).results[1].targets() == if is_followed { [0] } else { [] }
    }
  }
}

test "a variable in parentheses isn't a label" {
  text = "## Setup 1 Let $\\dim (X) = 2$.\n## Lemma 2 Then $\\Pic (X) = 0$."
  expect paper.read(text).results[1].targets().is_empty()
}

// The ways to set a label's letters, and then its mark. An @ stands for those.
const letter_settings: List<Text> = [
  "(@)",
  "$(@)$",
  "($@$)",
  `\((@)\)`,
  `(\textbf{@})`,
  `(\emph{@})`,
  `({\bf @})`,
  `\textup{(@)}`,
  `$(\mathrm{@})$`,
  `$(\text{@})$`,
  `$\mathbf{(@)}$`,
]

const mark_settings: List<Text> = ["(@)", "$(@)$", "($@$)", `\[ (@) \]`, `\textbf{($@$)}`]
const label_letters: List<Text> = ["P", "Q", "H1", "H2", "AB", "ACC", "III", "P'"]
const label_marks: List<Text> = ["*", "***", `\star`, `\star\star`, "†", `\ddagger`, `\Phi`]

type Label { is_mark: Bool, name: u8 }

fn Label.spelling(self) -> Text {
  all = if @is_mark { label_marks } else { label_letters }
  one_of(all, @name)
}

fn Label.written(self, setting: u8) -> Text {
  all = if @is_mark { mark_settings } else { letter_settings }
  one_of(all, setting).replace("@", @spelling())
}

fn leads_to_definition(defined: Str, used: Str) -> Bool {
  text =
    "## Definition 1 We say that $X$ has {defined} if it's klt.\n## Lemma 2 Let $Y$ {used} hold."
  paper.read(text).results[1].targets() == [0]
}

test "however each is set, a label leads to the definitions that have it, and to no other" (
  label: Label,
  other: Label,
  defined_as: u8,
  used_as: u8,
) {
  expect leads_to_definition(label.written(defined_as), label.written(used_as))
  expect leads_to_definition(other.written(defined_as), label.written(used_as))
    == (other.spelling() == label.spelling())
}

test "what's only a part of a formula isn't a label, where it's defined or where it's used" {
  name = each("P", "ACC", `\star`, `\mathrm{H1}`)
  for formula in [`$\dim (@)$`, `$\text{rank} (@)$`, "$(@)^2$", "$(@) + D$", `$x^{(@)}$`] {
    expect not leads_to_definition("(${name}$)", formula.replace("@", name))
    expect not leads_to_definition(formula.replace("@", name), "(${name}$)")
  }

  expect not leads_to_definition("(P)", `$\dim (P)$`)
}

test "a label that can't be a variable there is followed inside a formula" {
  (defined, used) = each(
    (`\[ x > 0 \qquad (*) \]`, "(*)"),
    (`\[ x > 0 \qquad (\text{A}) \]`, "(A)"),
    ("(H1)", "$(H1) + (H2)$"),
    ("(B)", `$(A) \Rightarrow (B)$`),
    ("(A)", "$(A), (B).$"),
  )
  expect leads_to_definition(defined, used)
}

test "a label is the same however it's spelled, even in a tag" {
  (defined, used) = each(
    (`$(\dagger)$`, "(†)"),
    (`$x > 0 \tag{$\dagger$}$`, "(†)"),
    (`$x > 0 \tag{H1}$`, `$(\mathrm{H1})$`),
    (`$x > 0 \tag{\textbf{Q}}$`, "(Q)"),
  )
  expect leads_to_definition(defined, used)
}

// Shows which of the lemmas labeled S, a, b and c a command leads to.
fn reached_by(command: Str) -> Text {
  labeled = ["S", "a", "b", "c"]
  lemmas = labeled.map(label => "## Lemma {label.upper_ascii()} \\label\{{label}} Flips end.\n")
  results = paper.read("{lemmas.join("")}## Theorem 1 Assume {command}.").results
  results[4].targets().sorted().map(at => labeled[at]).join(" ")
}

const command_names: List<Text> = ["ref", "Ref", "REF", "zcref", "LemRef", "RefThm", "Cref", "vref"]
const command_options: List<Text> = ["", "[S]", "[]", " [S, noname] ", "[above][a]", `[sep={,}]`]

test "whatever a command's name and options, it leads to just the labels in its braces" (
  name: u8,
  is_starred: Bool,
  options: u8,
) {
  stem = one_of(command_names, name)
  rest = (if is_starred { "*" } else { "" }) + one_of(command_options, options)
  expect reached_by("\\{stem}{rest}\{b}") == "b"
  expect reached_by("\\{stem}{rest}\{a, c}") == "a c"
  expect reached_by("\\{stem}Range{rest}\{a}\{c}") == "a b c"
}

test "a command that has its label in square brackets may have any text in its braces" {
  command =
    each(`\hyperref[b]{c}`, `\hyperref[b]{that lemma}`, `\myref[b]{that lemma}`, `\myref[b]`)
  expect reached_by(command) == "b"
}
