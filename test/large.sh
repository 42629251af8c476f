#!/bin/sh
# Runs the built program, $PROGRAM, on far more vehicles than any ferry carries. Comparing every
# two of them would take too long.
set -eu

# Prints 200,000 vehicles in 4 lanes, last first. $1 is an awk expression for a vehicle's port.
manifest() {
  awk 'BEGIN {
    print "group cars\ngroup fuel\ngroup hay\nsegregate fuel hay"
    for (port = 0; port < 1000; port++) print "port P" port
    for (lane = 0; lane < 4; lane++) print "lane L" lane
    for (row = 49999; row >= 0; row--)
      for (lane = 0; lane < 4; lane++)
        printf "vehicle V%d-%d lane L%d at %d length 4.5 to P%d cargo %s\n",
          lane, row, lane, row * 5 + lane, '"$1"', lane == 0 ? "fuel" : lane == 3 ? "hay" : "cars"
  }'
}

manifest 'int(row / 50)' > sound
timeout 60 "$PROGRAM" sound > out
test "$(grep -c '^P[0-9]*: 200 vehicles$' out)" = 1000
test "$(grep -c ' lane L' out)" = 200000

# The first vehicle in each lane traps all the rest.
manifest '(row == 0)' > trapped
code=0
timeout 60 "$PROGRAM" trapped > out 2> err || code=$?
test "$code" = 1
test ! -s out
test "$(grep -c 'is trapped behind V[0-3]-0 ' err)" = 199996

# Every vehicle is urgent, and the rearmost are the most pressing. So at each port, the first urgent
# line of each lane takes the whole lane off, starting with the last lane.
for port in 'int(row / 50)' 0; do
  manifest "$port" > urgent
  awk 'BEGIN {
    for (row = 49999; row >= 0; row--)
      for (lane = 3; lane >= 0; lane--) print "urgent V" lane "-" row
  }' >> urgent
  awk 'BEGIN {
    for (lane = 3; lane >= 0; lane--)
      for (row = 0; row < 50000; row++) print ('"$port"'), "V" lane "-" row
  }' | sort -s -n -k 1,1 > expected
  timeout 60 "$PROGRAM" urgent > out
  awk '/^P/ { port = substr($1, 2) + 0 } / lane L/ { print port, $2 }' out | cmp expected -
done
