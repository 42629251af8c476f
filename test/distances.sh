#!/bin/sh
# Runs the built program, $PROGRAM, on decks of 200,000 vehicles with rules of up to 48 m. Each
# takes a second or less, and has a shape that would make some simpler search take far longer.
set -eu

# Usage: manifest LANES WIDTH LENGTH RULES CARGO
# RULES is awk code that prints the rules, and CARGO is an awk expression for a vehicle's load.
manifest() {
  awk -v lanes="$1" -v width="$2" -v size="$3" 'BEGIN {
    print "port Coll\ngroup cars\ngroup food\ngroup fuel\ngroup hay\ngroup paint"
    '"$4"'
    for (lane = 0; lane < lanes; lane++) print "lane L" lane " width " width
    for (row = 200000 / lanes - 1; row >= 0; row--)
      for (lane = 0; lane < lanes; lane++)
        printf "vehicle V%d-%d lane L%d at %.3f length %s to Coll cargo %s\n",
          lane, row, lane, row * size, size, ('"$5"')
  }' > deck
}

expect_pass() {
  timeout 20 "$PROGRAM" deck > out
  test "$(grep -c ' lane L' out)" = 200000
}

sides='lane == 0 ? "paint + fuel" : lane == 3 ? "food + hay" : "cars"'

# Tens of thousands of short vehicles within 48 m of each one.
manifest 4 3 0.001 'print "segregate fuel hay along 48 across 6"' "$sides"
expect_pass

# Tens of thousands of narrow lanes within 48 m of each one.
manifest 50000 0.001 48 'print "segregate fuel hay along 48 across 48"' \
  'row == 0 ? "fuel" : row == 2 ? "hay" : "cars"'
expect_pass

# Thousands of rules on the same two groups.
manifest 4 3 5 'for (n = 1; n <= 4800; n++) print "segregate fuel hay along " n / 100 " across 6"' \
  "$sides"
expect_pass

# A millimetre short across, so each load of hay is too close to the three of fuel nearest it.
manifest 4 3 5 'print "segregate fuel hay along 5 across 6.001"' "$sides"
code=0
timeout 20 "$PROGRAM" deck > out 2> err || code=$?
test "$code" = 1
test ! -s out
test "$(grep -c '(food + hay) is 0 m along and 6 m across from V0-' err)" = 149998
grep -q 'rejected, with 149,998 errors' err
