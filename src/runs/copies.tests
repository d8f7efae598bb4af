// Runs of the command that write a thesis of two files, and then read the copies.
import server/scenarios { CommandResult, read_file, run_command, write_file }
import ./cases { Case, three_lemmas }

const two_files = Case {
  draft: three_lemmas,
  published: `
    ## Proposition 2.1
    The moduli space of stable curves is irreducible.
    ## Lemma 2.2
    Every smooth cubic surface contains 27 lines.
    ## Lemma 2.3
    Let $X$ be a Fano variety of characteristic zero. Then $X$ is rationally connected.
    `,
  thesis: `
    We follow \cite{old}.

    See \cite[Lem.~1.3]{old}.

    \bibitem{old} The draft.
    `,
  numbering: `
    Draft      Published        Statement
    Lemma 1.1  Lemma 2.2        unchanged
    Lemma 1.2  Lemma 2.3        ALTERED, ASSUMPTIONS CHANGED
    Lemma 1.3  Proposition 2.1  unchanged
    `,
  statements: `
    Lemma 1.2 → Lemma 2.3: ALTERED, ASSUMPTIONS CHANGED
      draft: Let $X$ be a Fano variety. Then $X$ is rationally connected.
      published Lemma 2.3: Let $X$ be a Fano variety «of characteristic zero». Then $X$ is rationally connected.
    `,
  changed: `
    chapters/one.tex:5:22: \cite[Lemma~1.2]{old}
      Lemma 1.2 → Lemma 2.3: ALTERED, ASSUMPTIONS CHANGED
    `,
  updated: `
    thesis.tex:3:21: \cite[Lem.~1.3]{old}
      now \cite[Prop.~2.1]{new}
      Lemma 1.3 → Proposition 2.1: unchanged
    chapters/one.tex:3:40: \citep[see][Lemmas 1.1(a) and 1.3]{old}
      now \citep[see][Lemma 2.2(a) and Proposition~2.1]{new}
      Lemma 1.1 → Lemma 2.2: unchanged
      Lemma 1.3 → Proposition 2.1: unchanged
    `,
  whole_paper: `thesis.tex:1:17: \cite{old}`,
  exit_code: 1,
}

const chapter = `
  Ibid. begins this file.

  Use \citep[see][Lemmas 1.1(a) and 1.3]{old}.

  Use \cite[Lemma~1.2]{old}.
  `

// The published paper is compared with itself, and the new key is cited.
const read_back = Case {
  draft: two_files.published,
  published: two_files.published,
  thesis: two_files.thesis,
  numbering: `
    Draft            Published        Statement
    Proposition 2.1  Proposition 2.1  unchanged
    Lemma 2.2        Lemma 2.2        unchanged
    Lemma 2.3        Lemma 2.3        unchanged
    `,
  updated: `
    updated/thesis.tex:3:22: \cite[Prop.~2.1]{new}
      now \cite[Prop.~2.1]{new}
      Proposition 2.1 → Proposition 2.1: unchanged
    updated/chapters/one.tex:3:51: \citep[see][Lemma 2.2(a) and Proposition~2.1]{new}
      now \citep[see][Lemma 2.2(a) and Proposition~2.1]{new}
      Lemma 2.2 → Lemma 2.2: unchanged
      Proposition 2.1 → Proposition 2.1: unchanged
    `,
}

fn expect_copies() {
  expect read_file("updated/thesis.tex")
    == two_files.thesis.replace(`[Lem.~1.3]{old}`, `[Prop.~2.1]{new}`) + "\n"
  expect read_file("updated/chapters/one.tex")
    == chapter.replace(`Lemmas 1.1(a) and 1.3]{old}`, `Lemma 2.2(a) and Proposition~2.1]{new}`)
}

test "the copies cite the published paper, and a later run doesn't replace them" with scenarios {
  command = "draft.txt published.txt thesis.tex chapters/one.tex --key old --out updated"
  two_files.with_files(() => {
    write_file("chapters/one.tex", chapter)
    expect run_command("{command} --new-key new")
      == CommandResult { exit_code: 1, stdout: two_files.report(out: "updated") }
    expect_copies()

    expect run_command(
      "published.txt published.txt updated/thesis.tex updated/chapters/one.tex --key new"
    ) == CommandResult { stdout: read_back.report() }

    expect run_command("{command} --new-key other") == CommandResult {
      exit_code: 2,
      stderr: "renumber: updated/thesis.tex exists, and won't be replaced: choose another --out\n",
    }

    expect_copies()
  })
}
