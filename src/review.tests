// The printed sheet, and the order and the rounds of the errors. Whole manifests that are about one
// rule are with that rule's tests.
import ./samples { errors, manifest_with }

test "the sequence lists every port, and numbers the vehicles that leave there" {
  input = manifest_with([
    `vehicle Tanker lane A at 100 length 12 to Tiree cargo fuel`,
    `vehicle "SK21 ABC" lane B at 0 length 4.284 to Coll cargo cars`,
    `vehicle Van lane A at 10.50 length 6 to Coll cargo cars`,
  ])
  expect review(input) == """
    Coll: 2 vehicles
      1.  Van       lane A  10.5 m  cars
      2.  SK21 ABC  lane B     0 m  cars

    Port Ellen: 0 vehicles

    Tiree: 1 vehicle
      1.  Tanker  lane A  100 m  fuel

    """
}

// The proofs stop at the rows that are given to unicode.format_table.
test "a wide or very long name is printed whole, and the columns still line up" {
  long = "x".repeat(300)
  input = manifest_with([
    "vehicle 干草 lane A at 0 length 5 to Coll cargo hay",
    "vehicle {long} lane A at 1234.567 length 5 to Coll cargo cars",
  ])
  printed = review(input)
  expect printed.lines()[1..3] == [
    "  1.  干草{" ".repeat(296)}  lane A         0 m  hay",
    "  2.  {long}  lane A  1234.567 m  cars",
  ]
}

test "faults are given in line order, and name the other lines that are involved" {
  input = manifest_with([
    "vehicle Bales lane B at 11 length 1 to Coll cargo hay",
    "vehicle Straw lane A at 20 length 8 to Coll cargo hay",
    "vehicle Tanker lane A at 0 length 12 to Tiree cargo fuel",
  ])
  expect errors(input) == [
    "10: Bales (hay) is alongside Tanker (fuel, line 12), which line 9 forbids",
    "11: Straw (for Coll) is trapped behind Tanker (for Tiree, line 12)",
    "11: Straw (hay) is nose to tail with Tanker (fuel, line 12), which line 9 forbids",
  ]
}

test "one line's errors go from its own vehicle to its own lane, and then across the deck" {
  expect errors("""
    port Coll
    lane A width 3
    lane B width 3
    group fuel
    group hay
    segregate fuel hay along 6 across 3
    vehicle Lorry lane B at 10 length 12 to Coll cargo fuel + hay
    vehicle Late lane A at 23 length 5 to Coll cargo hay
    vehicle Early lane A at 0 length 5 to Coll cargo hay
    vehicle Ahead lane B at 0 length 9 to Coll cargo hay
    """)
      .map(error => error.cut_text(", line").0)
    == [
      "7: Lorry (fuel + hay) carries groups that line 6 segregates",
      "7: Lorry (fuel + hay) is 1 m along and 0 m across from Ahead (hay",
      "7: Lorry (fuel + hay) is 5 m along and 0 m across from Early (hay",
      "7: Lorry (fuel + hay) is 1 m along and 0 m across from Late (hay",
    ]
}

test "of repeated rules the earliest is cited, whichever way round they're written" {
  input = manifest_with([
    "vehicle Straw lane A at 0 length 8 to Coll cargo hay",
    "vehicle Tanker lane A at 8 length 12 to Coll cargo fuel",
    "vehicle Bales lane B at 8 length 1 to Coll cargo hay",
    "segregate hay fuel",
    "segregate fuel hay",
  ])
  expect errors(input) == [
    "11: Tanker (fuel) is nose to tail with Straw (hay, line 10), which line 9 forbids",
    "12: Bales (hay) is alongside Tanker (fuel, line 11), which line 9 forbids",
  ]
}

test "a collision gives both vehicles' extents" {
  input = manifest_with([
    "vehicle Car lane A at 5.5 length 4 to Coll cargo cars",
    "vehicle Van lane A at 0 length 6 to Coll cargo cars",
  ])
  expect errors(input) == ["10: Car (5.5 m to 9.5 m) overlaps Van (0 m to 6 m, line 11) in lane A"]
}

test "a vehicle that can't be read doesn't make neighbors of the two around it" {
  input = manifest_with([
    "vehicle Tanker lane A at 0 length 12 to Coll cargo fuel",
    "vehicle Car lane A at 12 length 0 to Coll cargo cars",
    "vehicle Straw lane A at 20 length 8 to Coll cargo hay",
  ])
  expect errors(input) == ["11: the length has to be more than 0"]
}
