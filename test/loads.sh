#!/bin/sh
# Runs the built program, $PROGRAM, on sound decks of 200,000 vehicles, half of which have large
# mixed loads. Each takes a few seconds.
set -eu

# Usage: expect_pass DISTANCES LOADS
# There are 40 `a` groups and 40 `b` groups, and a lane of cars between each `a` lane and `b` lane.
# DISTANCES is an awk expression for the end of the rule on `a` i and `b` j. The vehicles take turns
# among that many LOADS, of which the first has every group, and the others are drawn at random.
expect_pass() {
  awk -v loads="$2" 'BEGIN {
    print "port Coll\ngroup cars"
    for (i = 0; i < 40; i++) {
      print "group a" i "\ngroup b" i
      for (j = 0; j < 40; j++) print "segregate a" i " b" j " " ('"$1"')
    }
    for (n = 0; n < loads; n++) {
      a[n] = "a0"; b[n] = "b0"
      for (i = 1; i < 40; i++)
        if (n == 0 || rand() < 0.8) { a[n] = a[n] " + a" i; b[n] = b[n] " + b" i }
    }
    for (lane = 0; lane < 8; lane++) {
      print "lane L" lane " width 3"
      for (row = 0; row < 25000; row++)
        print "vehicle V" lane "-" row " lane L" lane " at " row * 5 " length 5 to Coll cargo " \
          (lane % 2 ? "cars" : lane % 4 ? a[row % loads] : b[row % loads])
    }
  }' > deck
  timeout 20 "$PROGRAM" deck > out
  test "$(grep -c ' lane L' out)" = 200000
}

expect_pass '"along 48 across 3"' 1

# Hardly any two loads in a lane are the same, and no rule's distances cover another's.
expect_pass '"along " (48 - (40 * i + j) / 100) " across " (1 + (40 * i + j) / 1000)' 25000

# The same loads, under plain rules.
expect_pass '""' 25000
