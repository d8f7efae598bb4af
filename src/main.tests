// These tests run the real main on a simulated machine, and are about its options and its files.
// Those in runs/ are about what it reports.
import server/scenarios {
  CommandResult, check_all_or_nothing, check_concurrent, read_file, run_command, write_file,
}

const draft: [u8] = embed "../example/draft.txt"
const published: [u8] = embed "../example/published.txt"
const thesis: [u8] = embed "../example/thesis.tex"
const accepted: [u8] = embed "../example/accepted.txt"
const expected_report: [u8] = embed "../example/report.txt"

pub fn with_files(files: [(Str, [u8])], scene: fn()) {
  scenarios.run(main, autostart: false, files: files, scene)
}

fn with_tool(scene: fn()) {
  files: [(Str, [u8])] = [
    ("draft.txt", draft),
    ("published.txt", published),
    ("thesis.tex", thesis),
    ("accepted.txt", accepted),
    ("parts/fine.tex", `\cite[Lemma 1.2]{AB-draft}`),
    ("bad.txt", "## Lemma 1\nLet $x be."),
    ("binary", [0xff]),
  ]
  with_files(files, scene)
}

const papers = "draft.txt published.txt"
const keys = "--key AB-draft --new-key AB"

test "the example's report" with scenarios {
  with_tool(() => {
    expect run_command("{papers} thesis.tex {keys} --out updated")
      == CommandResult { exit_code: 1, stdout: expected_report.utf8_lossy() }
    expect read_file("thesis.tex") == thesis.utf8_lossy()
    expect read_file("updated/thesis.tex")
      == thesis.utf8_lossy()
        .replace(`[Definition~1.1]{AB-draft}`, `[Definition~1.1]{AB}`)
        .replace(`[Lemma~1.2]{AB-draft}`, `[Lemma~1.3]{AB}`)
        .replace(`[Lem.~1.3]{AB-draft}`, `[Prop.~1.2]{AB}`)
  })
}

test "the example's acceptances update three more citations" with scenarios {
  with_tool(() => {
    _ = run_command("{papers} thesis.tex {keys} --out updated")
    ran = run_command("{papers} thesis.tex {keys} --accept accepted.txt --out final")
    expect ran.exit_code == 1
      and ran.stdout.contains(
        "\nAcceptances (3)\n===============\n"
          + "accepted.txt:2: Proposition 2.1 → Theorem 3.1: accepted\n"
          + "accepted.txt:6: Corollary 2.2 → Corollary 3.2: accepted\n"
          + "accepted.txt:12: Theorem 2.3(i) → Theorem 4.1: accepted\n\n"
      )
    expect read_file("final/thesis.tex")
      == read_file("updated/thesis.tex")
        ?.replace(`[Proposition~2.1]{AB-draft}`, `[Theorem~3.1]{AB}`)
        .replace(`[Corollary~2.2]{AB-draft}`, `[Corollary~3.2]{AB}`)
        .replace(`[Theorem~2.3(i)]{AB-draft}`, `[Theorem~4.1]{AB}`)
  })
}

test "with no thesis, the exit code says whether an entry has lapsed or waits" with scenarios {
  (file, exit_code) = each(
    (Text(""), u8(0)),
    (accepted.utf8_lossy(), 0),
    ("Lemma 1.2 → Lemma 1.3", 0),
    ("Lemma 1.4", 1),
    (accepted.utf8_lossy().cut_text("\n\n").1 else "", 1),
  )
  with_tool(() => {
    write_file("accepted.txt", file)
    ran = run_command("{papers} --accept accepted.txt")
    expect ran.exit_code == exit_code and ran.stdout.contains("\nAcceptances (")
  })
}

test "with no thesis, the report is about the paper alone" with scenarios {
  with_tool(() => {
    expect run_command(papers)
      == CommandResult { stdout: expected_report.utf8_lossy().cut_text("\nCitations of").0 }
  })
}

test "the exit code is 0 if no citation needs attention" with scenarios {
  with_tool(() => {
    expect run_command("{papers} parts/fine.tex {keys}").exit_code == 0
  })
}

test "a wrong command line is refused" with scenarios {
  arguments = each(
    "",
    "--out new",
    "thesis.tex",
    "--key AB-draft",
    "thesis.tex --key a,b",
    "thesis.tex --key=",
  )
  with_tool(() => {
    ran = run_command(
      "draft.txt {if arguments.is_empty() { "" } else { "published.txt" }} {arguments}"
    )
    expect ran.exit_code == 2 and ran.stdout == ""
  })
}

test "input that can't be read is named" with scenarios {
  (arguments, message) = each(
    ("none published.txt", "none: no such file or folder"),
    ("draft.txt bad.txt", "bad.txt:2: a formula or a brace is opened here and never closed"),
    ("{papers} --accept none", "none: no such file or folder"),
    ("draft.txt binary", "binary: it isn't UTF-8 text"),
    ("{papers} thesis.tex --key AB", "the thesis has no citation with the key AB"),
    ("{papers} thesis.tex ./thesis.tex {keys}", "./thesis.tex: this file is given twice"),
  )
  with_tool(() => {
    expect run_command(arguments) == CommandResult { exit_code: 2, stderr: "renumber: {message}\n" }
  })
}

test "without --out, the report says that it's a preview" with scenarios {
  with_tool(() => {
    expect run_command("{papers} thesis.tex {keys}").stdout.contains("a preview")
  })
}

test "a copy keeps its folder, and its key unless there's a new one" with scenarios {
  with_tool(() => {
    for _ in 0..2 {
      expect run_command("{papers} parts/fine.tex --key AB-draft --out new").exit_code == 0
      expect read_file("new/parts/fine.tex") == `\cite[Lemma 1.3]{AB-draft}`
    }
  })
}

test "neither the thesis nor a corrected copy is overwritten" with scenarios {
  out = each(".", "new")
  with_tool(() => {
    write_file("new/thesis.tex", "corrected by hand")
    expect run_command("{papers} parts/fine.tex thesis.tex {keys} --out {out}").exit_code == 2
    expect read_file("thesis.tex") == thesis.utf8_lossy()
    expect read_file("new/thesis.tex") == "corrected by hand"
    expect read_file("new/parts/fine.tex") is none
  })
}

test "two files can't have one copy" with scenarios {
  with_tool(() => {
    write_file("fine.tex", "")
    expect run_command("{papers} fine.tex parts/../parts/fine.tex {keys} --out new")
      == CommandResult {
        exit_code: 2,
        stderr: "renumber: two files would both be copied to new/fine.tex\n",
      }
  })
}

test "whatever fails, a copy is whole or missing" with scenarios {
  with_tool(() => check_all_or_nothing("{papers} parts/fine.tex {keys} --out new"))
}

test "of two runs that write different copies at once, one is refused" with scenarios {
  command = "{papers} parts/fine.tex --key AB-draft --out new"
  with_tool(() => check_concurrent(command, "{command} --new-key AB"))
}

// Runs the command on two papers, and on a thesis and a file of acceptances if there are any.
fn expect_report(
  before: Str,
  after: Str,
  printed: Str,
  citing: Str = "",
  exit_code: u8 = 0,
  accepting: Str = "",
) {
  with_tool(() => {
    write_file("draft.txt", "{before}\n")
    write_file("published.txt", "{after}\n")
    write_file("thesis.tex", "{citing}\n")
    write_file("accepted.txt", "{accepting}\n")
    options = (if citing.is_empty() { "" } else { " thesis.tex --key old --new-key new" })
      + (if accepting.is_empty() { "" } else { " --accept accepted.txt" })
    expect run_command("{papers}{options}") == CommandResult { exit_code, stdout: "{printed}\n" }
  })
}

test "a Theorem E or G isn't left behind in an updated citation" with scenarios {
  before = `
    ## Theorem A
    Every smooth cubic surface contains 27 lines.
    ## Theorem B
    The moduli space of stable curves is irreducible.
    ## Theorem E
    Let $X$ be a Fano variety. Then $X$ is rationally connected.
    ## Theorem G
    Any sequence of flips of terminal threefolds stops.
    `
  after = `
    ## Theorem 1.1
    Every smooth cubic surface contains 27 lines.
    ## Theorem 1.2
    The moduli space of stable curves is irreducible.
    ## Theorem 1.3
    Let $X$ be a Fano variety of characteristic zero. Then $X$ is rationally connected.
    ## Theorem 1.4
    Any sequence of flips of terminal threefolds stops.
    `
  citing = `
    See \cite[Theorems~A--B and~E]{old}.

    See \cite[Theorem~A and~E]{old}.

    See \cite[Theorem~A, G]{old}.

    See \cite[E.g., Theorem~A]{old}.

    See \cite[see, e.\,g., Theorem~B]{old}.
    `
  printed = `
    Numbering
    =========
    Draft      Published    Statement
    Theorem A  Theorem 1.1  unchanged
    Theorem B  Theorem 1.2  unchanged
    Theorem E  Theorem 1.3  ALTERED, ASSUMPTIONS CHANGED
    Theorem G  Theorem 1.4  unchanged

    Changed statements
    ==================
    Theorem E → Theorem 1.3: ALTERED, ASSUMPTIONS CHANGED
      draft: Let $X$ be a Fano variety. Then $X$ is rationally connected.
      published Theorem 1.3: Let $X$ be a Fano variety «of characteristic zero». Then $X$ is rationally connected.

    Citations of results that were split, altered or removed (0)
    ============================================================

    Citations to update by hand (3)
    ===============================
    thesis.tex:1:32: \cite[Theorems~A--B and~E]{old}
      left as it is, since it cites a range, and the results inside it may have moved
      Theorem A → Theorem 1.1: unchanged
      Theorem B → Theorem 1.2: unchanged
      if it means Theorem E → Theorem 1.3: ALTERED, ASSUMPTIONS CHANGED
    thesis.tex:3:28: \cite[Theorem~A and~E]{old}
      left as it is, since its note holds more than the names of results
      Theorem A → Theorem 1.1: unchanged
      if it means Theorem E → Theorem 1.3: ALTERED, ASSUMPTIONS CHANGED
    thesis.tex:5:25: \cite[Theorem~A, G]{old}
      left as it is, since its note holds more than the names of results
      Theorem A → Theorem 1.1: unchanged
      if it means Theorem G → Theorem 1.4: unchanged

    Citations updated (2)
    =====================
    thesis.tex:7:28: \cite[E.g., Theorem~A]{old}
      now \cite[E.g., Theorem~1.1]{new}
      Theorem A → Theorem 1.1: unchanged
    thesis.tex:9:35: \cite[see, e.\,g., Theorem~B]{old}
      now \cite[see, e.\,g., Theorem~1.2]{new}
      Theorem B → Theorem 1.2: unchanged

    Citations of the paper as a whole (0)
    =====================================

    This is a preview. To write the updated thesis, give --out DIR.
    `
  expect_report(before, after, printed, citing, exit_code: 1)
}

test "a citation that's left has a line for the result that changed" with scenarios {
  before = `
    ## Lemma 1.1
    Every smooth cubic surface contains 27 lines.
    ## Lemma 1.2
    Let $X$ be a Fano variety. Then $X$ is rationally connected.
    ## Lemma 1.3
    The moduli space of stable curves is irreducible.
    `
  after = `
    ## Lemma 3.4
    Every smooth cubic surface contains 27 lines.
    ## Lemma 3.5
    Let $X$ be a Fano variety of characteristic zero. Then $X$ is rationally connected.
    ## Lemma 3.6
    The moduli space of stable curves is irreducible.
    `
  citing = `
    See \cite[\lemmas~1.1--1.3]{old}.

    See \cite[Lemmas 1.1\textendash 1.3]{old}.

    See \cite[Lemmas 1.1--3]{old}.

    See \cite[Lemma 1.2ff.]{old}.

    See \cite[1.1--1.3]{old}.

    See \cite{old}, 1.1 and 1.2.

    See 1.2 and 1.3 of \cite{old}.
    `
  printed = `
    Numbering
    =========
    Draft      Published  Statement
    Lemma 1.1  Lemma 3.4  unchanged
    Lemma 1.2  Lemma 3.5  ALTERED, ASSUMPTIONS CHANGED
    Lemma 1.3  Lemma 3.6  unchanged

    Changed statements
    ==================
    Lemma 1.2 → Lemma 3.5: ALTERED, ASSUMPTIONS CHANGED
      draft: Let $X$ be a Fano variety. Then $X$ is rationally connected.
      published Lemma 3.5: Let $X$ be a Fano variety «of characteristic zero». Then $X$ is rationally connected.

    Citations of results that were split, altered or removed (4)
    ============================================================
    thesis.tex:1:29: \cite[\lemmas~1.1--1.3]{old}
      left as it is, since it cites a range, and the results inside it may have moved
      Lemma 1.1 → Lemma 3.4: unchanged
      Lemma 1.3 → Lemma 3.6: unchanged
      Lemma 1.2 → Lemma 3.5: ALTERED, ASSUMPTIONS CHANGED
    thesis.tex:3:38: \cite[Lemmas 1.1\textendash 1.3]{old}
      left as it is, since its note holds more than the names of results
      Lemma 1.1 → Lemma 3.4: unchanged
      Lemma 1.2 → Lemma 3.5: ALTERED, ASSUMPTIONS CHANGED
      Lemma 1.3 → Lemma 3.6: unchanged
    thesis.tex:5:26: \cite[Lemmas 1.1--3]{old}
      left as it is, since its note holds more than the names of results
      Lemma 1.1 → Lemma 3.4: unchanged
      Lemma 1.2 → Lemma 3.5: ALTERED, ASSUMPTIONS CHANGED
      Lemma 1.3 → Lemma 3.6: unchanged
    thesis.tex:7:25: \cite[Lemma 1.2ff.]{old}
      left as it is, since its note holds more than the names of results
      Lemma 1.2 → Lemma 3.5: ALTERED, ASSUMPTIONS CHANGED

    Citations to update by hand (3)
    ===============================
    thesis.tex:9:21: \cite[1.1--1.3]{old}
      left as it is, since its note holds more than the names of results
      if it means Lemma 1.1 → Lemma 3.4: unchanged
      if it means Lemma 1.2 → Lemma 3.5: ALTERED, ASSUMPTIONS CHANGED
      if it means Lemma 1.3 → Lemma 3.6: unchanged
    thesis.tex:11:11: \cite{old}
      left as it is, since a result is named beside it, outside its brackets
      if it means Lemma 1.1 → Lemma 3.4: unchanged
      if it means Lemma 1.2 → Lemma 3.5: ALTERED, ASSUMPTIONS CHANGED
    thesis.tex:13:26: \cite{old}
      left as it is, since a result is named beside it, outside its brackets
      if it means Lemma 1.2 → Lemma 3.5: ALTERED, ASSUMPTIONS CHANGED
      if it means Lemma 1.3 → Lemma 3.6: unchanged

    Citations updated (0)
    =====================

    Citations of the paper as a whole (0)
    =====================================

    This is a preview. To write the updated thesis, give --out DIR.
    `
  expect_report(before, after, printed, citing, exit_code: 1)
}
