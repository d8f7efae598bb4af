#!/bin/sh
# Runs the built program on a book of 2,000 results, which is published in reverse order with new
# symbols, and a thesis with 10,000 citations. Every tenth result gains an assumption, and every
# tenth is removed.
set -eu

awk -v count=2000 -v is_skewed=1 "$(cat "$(dirname "$0")/words.awk")"'
BEGIN {
  srand(1)
  for (i = 1; i <= count; i++) {
    given[i] = words(8); shown[i] = words(12); proof[i] = words(150); used[i] = 1 + int(rand() * i)
    print "## Lemma 1." i "\nLet $X$ be" given[i] " with $n > 2$. Then $X$ is" shown[i] "." > "draft"
    print "## Proof\nBy Lemma 1." used[i] "," proof[i] "." > "draft"
  }
  for (i = count; i >= 1; i--) {
    if (i % 10 == 0) continue
    extra = i % 10 == 5 ? " smooth" : ""
    print "## Theorem 1." (count + 1 - i) "\nLet $Y$ be" extra given[i] " with $m>2$. Then $Y$ is" shown[i] "." > "published"
    print "## Proof\nBy Theorem 1." (count + 1 - used[i]) "," proof[i] "." > "published"
  }
  for (n = 0; n < 5 * count; n++) {
    i = n % count + 1
    print "See \\cite[Lemma~1." i "]{old}." > "thesis.tex"
    if (i % 5 == 0) print "See \\cite[Lemma~1." i "]{old}." > "expected"
    else print "See \\cite[Theorem~1." (count + 1 - i) "]{new}." > "expected"
  }
}'

start=$(date +%s)
code=0
"$PROGRAM" draft published thesis.tex --key old --new-key new --out updated > report || code=$?
echo "2,000 results and 10,000 citations took $(( $(date +%s) - start )) s"

test "$code" = 1
cmp expected updated/thesis.tex
test "$(grep -c '^thesis.tex:' report)" = 10000
test "$(grep -c '^  Lemma.*: ALTERED, ASSUMPTIONS CHANGED$' report)" = 1000
test "$(grep -c '^  Lemma.*: REMOVED' report)" = 1000
