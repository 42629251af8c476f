#!/bin/sh
# Decks that are rejected for tens of thousands of pairs. Each takes a second or less.
set -eu
. "$(dirname "$0")/helpers.sh"

# 200,000 vehicles that are a millimetre short across, so each load of hay is too close to the three
# of fuel nearest it.
write_deck 4 50000 'print "segregate fuel hay along 5 across 6.001"' "$fuel_and_hay_at_the_sides"
expect_rejected 149,998 '(food + hay) is 0 m along and 6 m across from V0-'

# 800 vehicles with 40 groups each, where every forbidden pair breaks all 1,600 rules. Each pair
# gets one error, for the first of them. This should take about 50 MB, which is measured by hand.
write_deck 8 100 "$(forty_groups_each '"along 48 across 48"')" 'load = lane % 2 ? all_a : all_b'
first_rule=$(grep -n -m 1 '^segregate' deck | cut -d : -f 1)
expect_rejected 31,840 ", but line $first_rule needs 48 m along or 48 m across\$"
