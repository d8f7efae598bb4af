#!/bin/sh
# Runs the built program on 2,000 results, of which every tenth is a setup that changes, and on a
# thesis in which 5,000 citations are each followed by a "loc. cit.".
set -eu

awk -v count=2000 "$(cat "$(dirname "$0")/words.awk")"'
BEGIN {
  srand(1)
  for (i = 1; i <= count; i++) {
    start = "## " (i % 10 == 0 ? "Setup" : "Lemma") " 1." i "\nLet $X$ be" words(12)
    print start "." > "draft"
    print start (i % 10 == 0 ? " and smooth." : ".") > "published"
  }
  for (n = 0; n < 5000; n++) {
    name = "Lemma~1." (n % 200 * 10 + 1)
    print "See \\cite[" name "]{old}, and Lemma~1.2 of loc.~cit.\n" > "thesis.tex"
    print "See \\cite[" name "]{" (n % 200 == 0 ? "new" : "old") "}, and Lemma~1.2 of loc.~cit.\n" > "expected"
  }
}'

code=0
"$PROGRAM" draft published thesis.tex --key old --new-key new --out updated > report || code=$?

test "$code" = 1
cmp expected updated/thesis.tex
test "$(grep -c '^thesis.tex:' report)" = 10000
test "$(grep -c '^  left as it is, since it points back' report)" = 5000

# The first 199 setups are over 1,990 results, 1,980 results, and so on.
test "$(grep -c '^  under Setup' report)" = 199000
