#!/bin/sh
# Sound decks of 200,000 vehicles, half of which have loads of up to 40 groups, under 1,600 rules.
# Each takes a few seconds.
set -eu
. "$(dirname "$0")/helpers.sh"

# Usage: write_loads DISTANCES LOADS
# There's a lane of cars between each `a` lane and `b` lane. The vehicles take turns among that many
# LOADS, of which the first has every group, and the others are drawn at random.
write_loads() {
  write_deck 8 25000 "$(forty_groups_each "$1")"'
    loads = '"$2"'; a[0] = all_a; b[0] = all_b
    for (n = 1; n < loads; n++) {
      a[n] = "a0"; b[n] = "b0"
      for (i = 1; i < 40; i++)
        if (rand() < 0.8) { a[n] = a[n] " + a" i; b[n] = b[n] " + b" i }
    }' \
    'if (lane % 2 == 0) load = lane % 4 ? a[row % loads] : b[row % loads]'
}

write_loads '"along 48 across 3"' 1
expect_pass

# Hardly any two loads in a lane are the same, and no rule reaches as far as another both ways.
write_loads '"along " (48 - (40 * i + j) / 100) " across " (1 + (40 * i + j) / 1000)' 25000
expect_pass

# The same loads, under plain rules.
write_loads '""' 25000
expect_pass
