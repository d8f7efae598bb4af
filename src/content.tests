fn numbered(first: Str, second: Str) -> Content {
  of(paper.read("""
    ## {first} Tori are affine.
    ## {second} By {first} and (3.{first.size}), conics are rational.
    ## Proof. Apply {first} twice, and then {second}.
    """))
}

test "a paper that's read under other numbers has the same content" {
  expect numbered("Lemma 1", "Lemma 2") == numbered("Proposition 12.10", "Lemma 1")
  expect numbered("Lemma 1", "Lemma 2").uses == [[], [0, 0]]
}
