#!/bin/sh
# Runs the built program on a chain of 2,000 altered results, of which every tenth is a setup, and
# on a thesis with 10,000 citations. Every changed statement is accepted, and then all but one.
set -eu

awk -v count=2000 "$(cat "$(dirname "$0")/words.awk")"'
function kind(i) { return i % 10 == 0 ? "Setup" : "Lemma" }
BEGIN {
  srand(1)
  for (i = 1; i <= count; i++) {
    wording = words(12)
    print "## " kind(i) " 1." i "\nAs in " kind(i - 1) " 1." (i - 1) "," wording "." > "draft"
    print "## " kind(i) " 2." i "\nAs in " kind(i - 1) " 2." (i - 1) "," wording " today." > "published"
  }
  for (n = 0; n < 5 * count; n++) {
    i = n % count + 1
    print "See \\cite[" kind(i) "~1." i "]{old}." > "thesis.tex"
    print "See \\cite[" kind(i) "~2." i "]{new}." > "expected"
  }
}'

"$PROGRAM" draft published | sed '1,/^Changed statements$/d' | sed 1d > accepted
"$PROGRAM" draft published thesis.tex --key old --new-key new --out updated --accept accepted > report

cmp expected updated/thesis.tex
test "$(grep -c '^accepted:.*: accepted$' report)" = 2000
test "$(grep -c '^  under' report)" = 0

sed '/^Lemma 1.501 /,/^$/d' accepted > fewer
code=0
"$PROGRAM" draft published thesis.tex --key old --accept fewer > report || code=$?

test "$code" = 1
test "$(grep -c '^fewer:.*: WAITS for Lemma 1.501$' report)" = 1499
grep -q '^Citations updated (2500)$' report
