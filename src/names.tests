fn titles(text: Str) -> Text {
  mentions_in(text, Span { start: 0, end: text.size })
    .flat_map(mention => mention.numbers)
    .map(number => number.locator.name.title())
    .join("; ")
}

test "a kind is known by its name, its plural or its abbreviation" {
  expect titles("see Theorem~2.3.") == "Theorem 2.3"
  expect titles(`Thm.\ 4, prop 1.2 and Cor.3`) == "Theorem 4; Proposition 1.2; Corollary 3"
  expect titles("the theorem. A curve, or a dilemma 2") == ""
}

test "a number may have letters, levels and a prime" {
  expect titles("Theorem A, Lemma B.2, Lemma II.4.1b") == "Theorem A; Lemma B.2; Lemma II.4.1b"
  expect titles("Theorem 1' and Theorem 2's proof") == "Theorem 1'; Theorem 2"
  expect titles("Theorem Let, Lemma 2nd, Lemma é") == ""
}

test "a plural takes a list" {
  expect titles("Lemmas 2.1(a), 2.2 (iii), and 2.4") == "Lemma 2.1; Lemma 2.2; Lemma 2.4"
  expect titles("Lemmas 2.1--2.4") == "Lemma 2.1; Lemma 2.4"
}

test "a number after a reference isn't a part of it" {
  expect titles("by Lemma 2, 3 divides n") == "Lemma 2"
  expect titles("by Lemmas 1 and 2, 3 divides n") == "Lemma 1; Lemma 2"
  expect titles("by Lemmas 2.1, 2.2, 3 divides n") == "Lemma 2.1; Lemma 2.2"
}

test "every name reads back" (kind: Kind, section: u8, place: u8) {
  name = Name { kind, number: "{section}.{place}" }
  expect titles("By {name.title()}.") == name.title()
}
