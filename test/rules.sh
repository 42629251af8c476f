#!/bin/sh
# Runs the built program, $PROGRAM, on sound decks of 200,000 vehicles of 1 mm, under rules with
# different shapes. Each takes about a second.
set -eu

# Usage: expect_pass RULES FUEL
# RULES is awk code that prints the rules, and FUEL is the load in the first four lanes. The fifth
# lane is empty, and the last four have hay. Each load is at least 3 m along and 3 m across from the
# hay, but tens of thousands are within 48 m of it both ways.
expect_pass() {
  awk -v fuel="$2" 'BEGIN {
    print "port Coll\ngroup fuel\ngroup hay\ngroup paint"
    '"$1"'
    for (lane = 0; lane < 9; lane++) print "lane L" lane " width 3"
    for (row = 0; row < 25000; row++)
      for (lane = 0; lane < 9; lane++)
        if (lane != 4)
          printf "vehicle V%d-%d lane L%d at %.3f length 0.001 to Coll cargo %s\n", lane, row, lane,
            int(row / 20000) * 46 + row % 20000 / 1000 + (lane > 4) * 23, (lane > 4 ? "hay" : fuel)
  }' > deck
  timeout 20 "$PROGRAM" deck > out
  test "$(grep -c ' lane L' out)" = 200000
}

# One rule is long along the deck, and the other is long across it.
expect_pass 'print "segregate fuel hay along 48 across 3\nsegregate fuel hay along 3 across 48"' fuel

# The same, where each rule is on another group of one load.
expect_pass 'print "segregate fuel hay along 48 across 3\nsegregate hay paint along 3 across 48"' \
  'fuel + paint'

# Thousands of rules, none of which covers another.
expect_pass 'for (n = 1; n <= 2400; n++) {
  print "segregate fuel hay along " 48 - n / 100 " across " n / 1000
  print "segregate fuel hay along " n / 1000 " across " 48 - n / 100
}' fuel
