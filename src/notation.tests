fn variables(text: Str) -> Text {
  read(text).filter(token => token.role == :symbol).map(token => token.text).join(" ")
}

test "standard notation isn't a variable" {
  expect variables(`$H^i(X, \mathcal{O}(K_X))$`) == "i X X"
  expect variables(`$\pi_1(X) \to GL_n(k)$`) == "X n k"
  expect variables(`$\mathcal{E}xt(F, dim Y)$`) == "F Y"
  expect variables(`$\bb{Q}, \overline{C}, x \in R$`) == "C x R"
}

test "the same letters are variables elsewhere" {
  expect variables(`$\pi \colon H \to K$, $xyz$`) == `\pi H K x y z`
}

test "a letter that's standard once can't be renamed anywhere" {
  expect variables(`$H$ is ample and $H^2 > n$`) == "n"
}
