# What the scripts in this folder share. Each runs in an empty folder, with the built program's path
# in $PROGRAM. This file has no #! line, so it isn't run as a test.

# Runs a command, saves what it prints in the files out and err, and checks its exit code.
expect_exit() {
  expected_code=$1
  shift
  code=0
  "$@" > out 2> err || code=$?
  if [ "$code" != "$expected_code" ]; then
    echo "$*: expected exit code $expected_code, but got $code: $(head -n 5 err)"
    exit 1
  fi
}

# Usage: expect_text FILE TEXT
expect_text() {
  grep -qF -- "$2" "$1" || { echo "expected '$2' in $1, but got: $(tail -n 5 "$1")"; exit 1; }
}

# Usage: expect_lines COUNT PATTERN FILE
expect_lines() {
  found=$(grep -c -- "$2" "$3" || true)
  [ "$found" = "$1" ] || { echo "expected $1 lines with '$2' in $3, but got $found"; exit 1; }
}

# Usage: write_deck LANES ROWS SETUP VEHICLE
# Writes the file deck, with ROWS vehicles in each lane, the rearmost first. V2-7 is lane 2, row 7.
# SETUP is awk code that prints the rules, and any groups but the usual five. It may change the
# number of `ports`, the lanes' `width`, where 0 is none, and the vehicles' `size`.
# VEHICLE is awk code that's run for each `lane` and `row`. It may change that vehicle's `front`,
# `port` or `load`, or leave it out with `continue`.
write_deck() {
  awk -v lanes="$1" -v rows="$2" 'BEGIN {
    ports = 1; width = 3; size = 5
    print "group cars\ngroup food\ngroup fuel\ngroup hay\ngroup paint"
    '"$3"'
    for (port = 0; port < ports; port++) print "port P" port
    for (lane = 0; lane < lanes; lane++) print "lane L" lane (width ? " width " width : "")
    for (row = rows - 1; row >= 0; row--)
      for (lane = 0; lane < lanes; lane++) {
        front = row * size; port = 0; load = "cars"
        '"$4"'
        printf "vehicle V%d-%d lane L%d at %.3f length %s to P%d cargo %s\n",
          lane, row, lane, front, size, port, load
      }
  }' > deck
}

# A VEHICLE for four lanes, with two lanes of cars between the fuel and the hay.
fuel_and_hay_at_the_sides='if (lane == 0) load = "paint + fuel"; if (lane == 3) load = "food + hay"'

# Usage: forty_groups_each DISTANCES
# Prints a SETUP that declares the groups a0 to a39 and b0 to b39, with 1,600 rules between them,
# and puts the whole loads in `all_a` and `all_b`. DISTANCES is an awk expression for the end of the
# rule on `a` i and `b` j.
forty_groups_each() {
  echo 'for (i = 0; i < 40; i++) {
    print "group a" i; print "group b" i
    all_a = all_a (i ? " + a" : "a") i; all_b = all_b (i ? " + b" : "b") i
    for (j = 0; j < 40; j++) print "segregate a" i " b" j " " ('"$1"')
  }'
}

# Checks that the deck passes in time, and that its sequence, in the file out, has 200,000 vehicles.
expect_pass() {
  expect_exit 0 timeout 20 "$PROGRAM" deck
  expect_lines 200000 ' lane L' out
}

# Usage: expect_rejected COUNT PATTERN
# Checks that the deck is rejected in time, with COUNT errors that all match PATTERN. COUNT has
# commas, as the program prints it.
expect_rejected() {
  expect_exit 1 timeout 20 "$PROGRAM" deck
  expect_lines 0 '' out
  expect_lines "$(echo "$1" | tr -d ,)" "$2" err
  expect_text err "rejected, with $1 errors"
}
