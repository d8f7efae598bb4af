fn shown(text: Str) -> Text {
  find(text)
    .map(numeral => {
      "{if numeral.ends_range { "to " } else { "" }}{numeral.kind?.title else "?"} "
        + numeral.span.of(text)
    })
    .join(", ")
}

test shown {
  `\emph{lemma}~$2$(a) or 3`          => "Lemma 2, Lemma 3"
  "Thms. A—C, and Lemma 1 to Claim 2" => "Theorem A, to Theorem C, Lemma 1, to Claim 2"
  "by Lemma 2, the 3 lines of 1.4"    => "Lemma 2, ? 3, ? 1.4"
  "by Theorem A, $B$ is nef"          => "Theorem A"
  `the claim. 2 é\`                   => "? 2"
}
