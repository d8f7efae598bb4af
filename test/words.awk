# Returns n invented words from a list of 1,500, each after a space. If is_skewed is set, a few of
# them are common and most are rare, as in real text.
function words(n,    text, word, id) {
  for (text = ""; n > 0; n--) {
    word = "w"
    id = is_skewed ? int(1500 * rand() * rand()) : 1 + int(1500 * rand())
    for (; id > 0; id = int(id / 10)) word = word substr("abcdefghij", id % 10 + 1, 1)
    text = text " " word
  }
  return text
}
