#!/bin/sh
# Sound decks of 200,000 vehicles, under one rule of 48 m. Each takes a second or less, and would
# take far longer if the search only went by one direction.
set -eu
. "$(dirname "$0")/helpers.sh"

# Tens of thousands of short vehicles within 48 m of each one.
write_deck 4 50000 'size = 0.001; print "segregate fuel hay along 48 across 6"' \
  "$fuel_and_hay_at_the_sides"
expect_pass

# Tens of thousands of narrow lanes within 48 m of each one.
write_deck 50000 4 'width = 0.001; size = 48; print "segregate fuel hay along 48 across 48"' \
  'if (row == 0) load = "fuel"; if (row == 2) load = "hay"'
expect_pass
