// These tests run the real main on a simulated machine.
import server/scenarios { CommandResult, run_command }

const draft: [u8] = embed "../example/draft.txt"
const published: [u8] = embed "../example/published.txt"
const report: [u8] = embed "../example/report.txt"

fn with_tool(scene: fn()) {
  files: [(Str, [u8])] = [
    ("draft.txt", draft),
    ("published.txt", published),
    ("bad.txt", "## Lemma 1\nLet $x be."),
    ("binary", [0xff]),
  ]
  scenarios.run(main, autostart: false, files: files, scene)
}

test "the example's report" with scenarios {
  with_tool(() => {
    expect run_command("draft.txt published.txt") == CommandResult { stdout: report.utf8_lossy() }
  })
}

test "input that can't be read is named" with scenarios {
  (arguments, message) = each(
    ("none published.txt", "none: no such file or folder"),
    ("draft.txt bad.txt", "bad.txt:2: a formula or a brace is opened here and never closed"),
    ("draft.txt binary", "binary: it isn't UTF-8 text"),
  )
  with_tool(() => {
    expect run_command(arguments) == CommandResult { exit_code: 2, stderr: "renumber: {message}\n" }
  })
}
