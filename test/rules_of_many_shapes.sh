#!/bin/sh
# Sound decks of 200,000 vehicles, under rules whose distances differ. Each takes about a second.
set -eu
. "$(dirname "$0")/helpers.sh"

# Thousands of rules on the same two groups, of which the last reaches as far as all the rest.
write_deck 4 50000 \
  'for (n = 1; n <= 4800; n++) print "segregate fuel hay along " n / 100 " across 6"' \
  "$fuel_and_hay_at_the_sides"
expect_pass

# Usage: write_blocks RULES FUEL
# The vehicles are 1 mm long. FUEL is the load in the first four lanes, the fifth lane is empty, and
# the last four have hay. Each load is at least 3 m along and 3 m across from the hay, but tens of
# thousands are within 48 m of it both ways.
write_blocks() {
  write_deck 9 25000 "size = 0.001; $1" '
    if (lane == 4) continue
    front = int(row / 20000) * 46 + row % 20000 / 1000 + (lane > 4) * 23
    load = lane > 4 ? "hay" : "'"$2"'"'
}

# One rule is long along the deck, and the other is long across it.
write_blocks 'print "segregate fuel hay along 48 across 3\nsegregate fuel hay along 3 across 48"' \
  fuel
expect_pass

# The same, where each rule is on another group of one load.
write_blocks 'print "segregate fuel hay along 48 across 3\nsegregate hay paint along 3 across 48"' \
  'fuel + paint'
expect_pass

# Thousands of rules, none of which reaches as far as another both ways.
write_blocks 'for (n = 1; n <= 2400; n++) {
  print "segregate fuel hay along " 48 - n / 100 " across " n / 1000
  print "segregate fuel hay along " n / 1000 " across " 48 - n / 100
}' fuel
expect_pass
