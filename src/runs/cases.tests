// Runs the real main on two papers, and checks all that it prints. A case gives just the sections
// that have something in them, and the rest have to be empty.
import server/scenarios { CommandResult, run_command }
import ../main { with_files }

pub data Case {
  // These are the files.
  draft: Text,
  published: Text,
  thesis: Text = "",
  accepted: Text = "",
  // These are the report's sections, without their headings.
  numbering: Text = "",
  statements: Text = "None.",
  acceptances: Text = "",
  changed: Text = "",
  by_hand: Text = "",
  updated: Text = "",
  whole_paper: Text = "",
  exit_code: u8 = 0,
}

// A draft that several cases begin with.
pub const three_lemmas = `
  ## Lemma 1.1
  Every smooth cubic surface contains 27 lines.
  ## Lemma 1.2
  Let $X$ be a Fano variety. Then $X$ is rationally connected.
  ## Lemma 1.3
  The moduli space of stable curves is irreducible.
  `

pub fn expect_report(case: Case) {
  case.with_files(() => {
    expect case.run("--new-key new")
      == CommandResult { exit_code: case.exit_code, stdout: case.report() }
  })
}

pub fn Case.with_files(self, scene: fn()) {
  with_files(
    [
      ("draft.txt", "{@draft}\n"),
      ("published.txt", "{@published}\n"),
      ("thesis.tex", "{@thesis}\n"),
      ("accepted.txt", "{@accepted}\n"),
    ],
    scene,
  )
}

// Names the files that the case has. The options are only given along with a thesis.
pub fn Case.run(self, options: Str) -> CommandResult {
  thesis = if @thesis.is_empty() { "" } else { " thesis.tex --key old {options}" }
  accepted = if @accepted.is_empty() { "" } else { " --accept accepted.txt" }
  run_command("draft.txt published.txt{thesis}{accepted}")
}

pub fn Case.report(self, out: Str? = none) -> Text {
  var sections: List<Text> = [
    section("Numbering", @numbering),
    section("Changed statements", @statements),
  ]
  if not @accepted.is_empty() { sections.push(counted("Acceptances", @acceptances)) }
  if not @thesis.is_empty() {
    sections.push(counted("Citations of results that were split, altered or removed", @changed))
    sections.push(counted("Citations to update by hand", @by_hand))
    sections.push(counted("Citations updated", @updated))
    sections.push(counted("Citations of the paper as a whole", @whole_paper))
    sections.push(
      if out is some(folder) {
        "The updated thesis is in {folder}.\n"
      } else {
        "This is a preview. To write the updated thesis, give --out DIR.\n"
      }
    )
  }

  sections.join("\n")
}

fn section(title: Str, body: Str) -> Text {
  "{title}\n{"=".repeat(title.size)}\n" + if body.is_empty() { "" } else { "{body}\n" }
}

// The title counts the lines that aren't indented.
fn counted(title: Str, body: Str) -> Text {
  section("{title} ({body.lines().count(line => not line.starts_with(" "))})", body)
}
