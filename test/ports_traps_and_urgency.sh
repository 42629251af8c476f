#!/bin/sh
# Decks of 200,000 vehicles and 1,000 ports, under a plain rule. Comparing every two vehicles would
# take too long.
set -eu
. "$(dirname "$0")/helpers.sh"

# Usage: write_ports PORT
# PORT is an awk expression for a vehicle's port.
write_ports() {
  write_deck 4 50000 'ports = 1000; width = 0; size = 4.5; print "segregate fuel hay"' \
    'front = row * 5 + lane; port = '"$1"'; load = lane == 0 ? "fuel" : lane == 3 ? "hay" : "cars"'
}

write_ports 'int(row / 50)'
expect_pass
expect_lines 1000 '^P[0-9]*: 200 vehicles$' out

# The first vehicle in each lane traps all the rest.
write_ports '(row == 0)'
expect_rejected 199,996 'is trapped behind V[0-3]-0 '

# Every vehicle is urgent, and the rearmost are the most pressing. So at each port, the first urgent
# line of each lane takes the whole lane off, starting with the last lane.
for port in 'int(row / 50)' 0; do
  write_ports "$port"
  awk 'BEGIN {
    for (row = 49999; row >= 0; row--)
      for (lane = 3; lane >= 0; lane--) print "urgent V" lane "-" row
  }' >> deck
  awk 'BEGIN {
    for (lane = 3; lane >= 0; lane--)
      for (row = 0; row < 50000; row++) print ('"$port"'), "V" lane "-" row
  }' | sort -s -n -k 1,1 > expected
  expect_pass
  awk '/^P/ { port = substr($1, 2) + 0 } / lane L/ { print port, $2 }' out | cmp expected -
done
