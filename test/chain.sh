#!/bin/sh
# Runs the built program on a setup and 2,000 lemmas, each of which refers to the one before it.
# All of them rename X, but for the last, which is as far from the setup as a statement can be.
set -eu

awk -v count=2000 "$(cat "$(dirname "$0")/words.awk")"'
BEGIN {
  srand(1)
  print "## Setup 1.0\nLet $X$ be a surface." > "draft"
  print "## Setup 1.0\nLet $S$ be a surface." > "published"
  for (i = 1; i <= count; i++) {
    start = "## Lemma 1." i "\nIn " (i == 1 ? "Setup" : "Lemma") " 1." (i - 1) "," words(12)
    print start " on $X$." > "draft"
    print start " on $" (i == count ? "X" : "S") "$." > "published"
    print "See \\cite[Lemma~1." i "]{old}." > "thesis.tex"
  }
}'

code=0
"$PROGRAM" draft published thesis.tex --key old > report || code=$?

test "$code" = 1
grep -q '^Citations updated (1999)$' report
grep -q '^  unlike Setup 1.0, it has X as X$' report
test "$(grep -c '^  unlike' report)" = 2000
