#!/bin/sh
# Runs the built program, $PROGRAM, on decks of 200,000 vehicles with rules of up to 48 m. Each
# takes a second or less, and has a shape that would make some simpler search take far longer.
set -eu

# Usage: manifest LANES WIDTH LENGTH RULES CARGO
# RULES is awk code that prints the rules, and CARGO is an awk expression for a vehicle's load.
manifest() {
  awk -v lanes="$1" -v width="$2" -v size="$3" 'BEGIN {
    print "port Coll\ngroup cars\ngroup food\ngroup fuel\ngroup hay\ngroup paint"
    '"$4"'
    for (lane = 0; lane < lanes; lane++) print "lane L" lane " width " width
    for (row = 200000 / lanes - 1; row >= 0; row--)
      for (lane = 0; lane < lanes; lane++)
        printf "vehicle V%d-%d lane L%d at %.3f length %s to Coll cargo %s\n",
          lane, row, lane, row * size, size, ('"$5"')
  }' > deck
}

expect_pass() {
  timeout 20 "$PROGRAM" deck > out
  test "$(grep -c ' lane L' out)" = 200000
}

sides='lane == 0 ? "paint + fuel" : lane == 3 ? "food + hay" : "cars"'

# Tens of thousands of short vehicles within 48 m of each one.
manifest 4 3 0.001 'print "segregate fuel hay along 48 across 6"' "$sides"
expect_pass

# Tens of thousands of narrow lanes within 48 m of each one.
manifest 50000 0.001 48 'print "segregate fuel hay along 48 across 48"' \
  'row == 0 ? "fuel" : row == 2 ? "hay" : "cars"'
expect_pass

# Thousands of rules on the same two groups.
manifest 4 3 5 'for (n = 1; n <= 4800; n++) print "segregate fuel hay along " n / 100 " across 6"' \
  "$sides"
expect_pass

# A millimetre short across, so each load of hay is too close to the three of fuel nearest it.
manifest 4 3 5 'print "segregate fuel hay along 5 across 6.001"' "$sides"
code=0
timeout 20 "$PROGRAM" deck > out 2> err || code=$?
test "$code" = 1
test ! -s out
test "$(grep -c '(food + hay) is 0 m along and 6 m across from V0-' err)" = 149998
grep -q 'rejected, with 149,998 errors' err

# 800 vehicles with 40 groups each, where every forbidden pair breaks all 1,600 rules. Each pair
# gets one error, for the first of them. This should take about 50 MB, which is measured by hand.
awk 'BEGIN {
  for (i = 0; i < 40; i++) {
    a = a (i ? " + a" : "a") i; b = b (i ? " + b" : "b") i
    for (j = 0; j < 40; j++) print "segregate a" i " b" j " along 48 across 48"
    print "group a" i "\ngroup b" i
  }
  print "port Coll"
  for (lane = 0; lane < 8; lane++) {
    print "lane L" lane " width 3"
    for (row = 0; row < 100; row++)
      print "vehicle V" lane "-" row " lane L" lane " at " row * 5 " length 5 to Coll cargo " \
        (lane % 2 ? a : b)
  }
}' > deck
code=0
timeout 20 "$PROGRAM" deck > out 2> err || code=$?
test "$code" = 1
test ! -s out
test "$(grep -c ', but line 1 needs 48 m along or 48 m across$' err)" = 31840
grep -q 'rejected, with 31,840 errors' err
