#!/bin/sh
# Runs the built program on a book of 2,000 lemmas, and a thesis with 10,000 ranges of ten lemmas
# each and two of nearly the whole book. Every hundredth lemma gains a word, and is then accepted.
set -eu

awk -v count=2000 "$(cat "$(dirname "$0")/words.awk")"'
function cite(first, last,    before, after) {
  before = "See \\cite[Lemmas~1." first "--1." last "]{old}."
  after = "See \\cite[Lemmas~2." (first + 7) "--2." (last + 7) "]{new}."
  print before > "thesis.tex"
  print (int(last / 100) > int((first - 1) / 100) ? before : after) > "expected"
  print after > "expected-accepted"
}
BEGIN {
  srand(1)
  for (i = 1; i <= count; i++) {
    wording = words(12)
    print "## Lemma 1." i "\nEvery" wording "." > "draft"
    print "## Lemma 2." (i + 7) "\nEvery" wording (i % 100 == 0 ? " today." : ".") > "published"
  }
  for (n = 0; n < 5 * count; n++) cite(n % (count - 9) + 1, n % (count - 9) + 10)
  cite(1, count)
  cite(1, count - 1)
}'

code=0
"$PROGRAM" draft published thesis.tex --key old --new-key new --out updated > report || code=$?

test "$code" = 1
cmp expected updated/thesis.tex
test "$(grep -c '^thesis.tex:' report)" = 10002
test "$(grep -c '^  left as it is, since it cites a range' report)" = "$(grep -c '{old}' expected)"

"$PROGRAM" draft published | sed '1,/^Changed statements$/d' | sed 1d > accepted
"$PROGRAM" draft published thesis.tex --key old --new-key new --out final --accept accepted > report

cmp expected-accepted final/thesis.tex
grep -q '^Citations updated (10002)$' report
