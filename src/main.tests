// These tests run the real main on a simulated machine, and are about its options and its files.
// Those in runs/ are about what it reports.
import server/scenarios {
  CommandResult, check_all_or_nothing, check_concurrent, read_file, run_command, write_file,
}

const draft: [u8] = embed "../example/draft.txt"
const published: [u8] = embed "../example/published.txt"
const thesis: [u8] = embed "../example/thesis.tex"
const accepted: [u8] = embed "../example/accepted.txt"
const expected_report: [u8] = embed "../example/report.txt"

pub fn with_files(files: [(Str, [u8])], scene: fn()) {
  scenarios.run(main, autostart: false, files: files, scene)
}

fn with_tool(scene: fn()) {
  files: [(Str, [u8])] = [
    ("draft.txt", draft),
    ("published.txt", published),
    ("thesis.tex", thesis),
    ("accepted.txt", accepted),
    ("parts/fine.tex", `\cite[Lemma 1.2]{AB-draft}`),
    ("bad.txt", "## Lemma 1\nLet $x be."),
    ("binary", [0xff]),
  ]
  with_files(files, scene)
}

const papers = "draft.txt published.txt"
const keys = "--key AB-draft --new-key AB"

test "the example's report" with scenarios {
  with_tool(() => {
    expect run_command("{papers} thesis.tex {keys} --out updated")
      == CommandResult { exit_code: 1, stdout: expected_report.utf8_lossy() }
    expect read_file("thesis.tex") == thesis.utf8_lossy()
    expect read_file("updated/thesis.tex")
      == thesis.utf8_lossy()
        .replace(`[Definition~1.1]{AB-draft}`, `[Definition~1.1]{AB}`)
        .replace(`[Lemma~1.2]{AB-draft}`, `[Lemma~1.3]{AB}`)
        .replace(`[Lem.~1.3]{AB-draft}`, `[Prop.~1.2]{AB}`)
  })
}

test "the example's acceptances update three more citations" with scenarios {
  with_tool(() => {
    _ = run_command("{papers} thesis.tex {keys} --out updated")
    ran = run_command("{papers} thesis.tex {keys} --accept accepted.txt --out final")
    expect ran.exit_code == 1
      and ran.stdout.contains(
        "\nAcceptances (3)\n===============\n"
          + "accepted.txt:2: Proposition 2.1 → Theorem 3.1: accepted\n"
          + "accepted.txt:6: Corollary 2.2 → Corollary 3.2: accepted\n"
          + "accepted.txt:12: Theorem 2.3(i) → Theorem 4.1: accepted\n\n"
      )
    expect read_file("final/thesis.tex")
      == read_file("updated/thesis.tex")
        ?.replace(`[Proposition~2.1]{AB-draft}`, `[Theorem~3.1]{AB}`)
        .replace(`[Corollary~2.2]{AB-draft}`, `[Corollary~3.2]{AB}`)
        .replace(`[Theorem~2.3(i)]{AB-draft}`, `[Theorem~4.1]{AB}`)
  })
}

test "with no thesis, the exit code says whether an acceptance has lapsed or waits" with scenarios {
  (file, exit_code) = each(
    (Text(""), u8(0)),
    (accepted.utf8_lossy(), 0),
    ("Lemma 1.2 → Lemma 1.3", 0),
    ("Lemma 1.4", 1),
    (accepted.utf8_lossy().cut_text("\n\n").1 else "", 1),
  )
  with_tool(() => {
    write_file("accepted.txt", file)
    ran = run_command("{papers} --accept accepted.txt")
    expect ran.exit_code == exit_code and ran.stdout.contains("\nAcceptances (")
  })
}

test "with no thesis, the report is about the paper alone" with scenarios {
  with_tool(() => {
    expect run_command(papers)
      == CommandResult { stdout: expected_report.utf8_lossy().cut_text("\nCitations of").0 }
  })
}

test "the exit code is 0 if no citation needs attention" with scenarios {
  with_tool(() => {
    expect run_command("{papers} parts/fine.tex {keys}").exit_code == 0
  })
}

test "a wrong command line is refused" with scenarios {
  arguments = each(
    "",
    "--out new",
    "thesis.tex",
    "--key AB-draft",
    "thesis.tex --key a,b",
    "thesis.tex --key=",
  )
  with_tool(() => {
    ran = run_command(
      "draft.txt {if arguments.is_empty() { "" } else { "published.txt" }} {arguments}"
    )
    expect ran.exit_code == 2 and ran.stdout == ""
  })
}

test "input that can't be read is named" with scenarios {
  (arguments, message) = each(
    ("none published.txt", "none: no such file or folder"),
    ("draft.txt bad.txt", "bad.txt:2: a formula or a brace is opened here and never closed"),
    ("{papers} --accept none", "none: no such file or folder"),
    ("draft.txt binary", "binary: it isn't UTF-8 text"),
    ("{papers} thesis.tex --key AB", "the thesis has no citation with the key AB"),
    ("{papers} thesis.tex ./thesis.tex {keys}", "./thesis.tex: this file is given twice"),
  )
  with_tool(() => {
    expect run_command(arguments) == CommandResult { exit_code: 2, stderr: "renumber: {message}\n" }
  })
}

test "an unclosed formula is named by its own line, in a later statement" with scenarios {
  first = "## Lemma 2.1\nEvery smooth cubic surface contains 27 lines.\n"
  with_tool(() => {
    write_file("draft.txt", first.replace("2.1", "1.1"))
    write_file(
      "published.txt",
      "{first}## Lemma 2.2\nLet $X$ be a curve.\nThen $X is projective.\n",
    )
    expect run_command(papers) == CommandResult {
      exit_code: 2,
      stderr: "renumber: published.txt:5: a formula or a brace is opened here and never closed\n",
    }
  })
}

test "without --out, the report says that it's a preview" with scenarios {
  with_tool(() => {
    expect run_command("{papers} thesis.tex {keys}").stdout.contains("a preview")
  })
}

test "a copy keeps its folder, and its key unless there's a new one" with scenarios {
  with_tool(() => {
    for _ in 0..2 {
      expect run_command("{papers} parts/fine.tex --key AB-draft --out new").exit_code == 0
      expect read_file("new/parts/fine.tex") == `\cite[Lemma 1.3]{AB-draft}`
    }
  })
}

test "neither the thesis nor a corrected copy is overwritten" with scenarios {
  out = each(".", "new")
  with_tool(() => {
    write_file("new/thesis.tex", "corrected by hand")
    expect run_command("{papers} parts/fine.tex thesis.tex {keys} --out {out}").exit_code == 2
    expect read_file("thesis.tex") == thesis.utf8_lossy()
    expect read_file("new/thesis.tex") == "corrected by hand"
    expect read_file("new/parts/fine.tex") is none
  })
}

test "two files can't have one copy" with scenarios {
  with_tool(() => {
    write_file("fine.tex", "")
    expect run_command("{papers} fine.tex parts/../parts/fine.tex {keys} --out new")
      == CommandResult {
        exit_code: 2,
        stderr: "renumber: two files would both be copied to new/fine.tex\n",
      }
  })
}

test "whatever fails, a copy is whole or missing" with scenarios {
  with_tool(() => check_all_or_nothing("{papers} parts/fine.tex {keys} --out new"))
}

test "of two runs that write different copies at once, one is refused" with scenarios {
  command = "{papers} parts/fine.tex --key AB-draft --out new"
  with_tool(() => check_concurrent(command, "{command} --new-key AB"))
}
