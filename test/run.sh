#!/bin/sh
# Tests the output and exit codes of the built program, $PROGRAM. It runs in an empty folder.
set -eu
. "$(dirname "$0")/helpers.sh"

cat > sound <<'END'
port Coll
port Tiree
lane A
group cars
vehicle Van lane A at 0 length 6 to Coll cargo cars
vehicle Car lane A at 7 length 4 to Tiree cargo cars
END
cat > expected <<'END'
Coll: 1 vehicle
  1.  Van  lane A  0 m  cars

Tiree: 1 vehicle
  1.  Car  lane A  7 m  cars
END
expect_exit 0 "$PROGRAM" sound
diff expected out
cat sound | expect_exit 0 "$PROGRAM" -
diff expected out

sed 's/at 0/at 20/' sound > trapped
expect_exit 1 "$PROGRAM" trapped
expect_text err 'trapped:5: Van (for Coll) is trapped behind Car (for Tiree, line 6)'
test ! -s out

expect_exit 2 "$PROGRAM" missing
expect_text err 'no such file or folder'

expect_exit 0 "$PROGRAM" --help
expect_text out usage
