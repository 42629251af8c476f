import ./samples { errors, manifest_with }

test "the sequence lists every port, and numbers the vehicles that leave there" {
  input = manifest_with([
    `vehicle Tanker lane A at 100 length 12 to Tiree cargo fuel`,
    `vehicle "SK21 ABC" lane B at 0 length 4.284 to Coll cargo cars`,
    `vehicle Van lane A at 10.50 length 6 to Coll cargo cars`,
  ])
  expect review(input) == """
    Coll: 2 vehicles
      1.  Van       lane A  10.5 m  cars
      2.  SK21 ABC  lane B     0 m  cars

    Port Ellen: 0 vehicles

    Tiree: 1 vehicle
      1.  Tanker  lane A  100 m  fuel

    """
}

// The proofs stop at the rows that are given to unicode.format_table.
test "a wide or very long name is printed whole, and the columns still line up" {
  long = "x".repeat(300)
  input = manifest_with([
    "vehicle 干草 lane A at 0 length 5 to Coll cargo hay",
    "vehicle {long} lane A at 1234.567 length 5 to Coll cargo cars",
  ])
  printed = review(input)
  expect printed.lines()[1..3] == [
    "  1.  干草{" ".repeat(296)}  lane A         0 m  hay",
    "  2.  {long}  lane A  1234.567 m  cars",
  ]
}

test "faults are given in line order, and name the other lines that are involved" {
  input = manifest_with([
    "vehicle Bales lane B at 11 length 1 to Coll cargo hay",
    "vehicle Straw lane A at 20 length 8 to Coll cargo hay",
    "vehicle Tanker lane A at 0 length 12 to Tiree cargo fuel",
  ])
  expect errors(input) == [
    "10: Bales (hay) is alongside Tanker (fuel, line 12), which line 9 forbids",
    "11: Straw (for Coll) is trapped behind Tanker (for Tiree, line 12)",
    "11: Straw (hay) is nose to tail with Tanker (fuel, line 12), which line 9 forbids",
  ]
}

test "of repeated rules the earliest is cited, whichever way round they're written" {
  input = manifest_with([
    "vehicle Straw lane A at 0 length 8 to Coll cargo hay",
    "vehicle Tanker lane A at 8 length 12 to Coll cargo fuel",
    "vehicle Bales lane B at 8 length 1 to Coll cargo hay",
    "segregate hay fuel",
    "segregate fuel hay",
  ])
  expect errors(input) == [
    "11: Tanker (fuel) is nose to tail with Straw (hay, line 10), which line 9 forbids",
    "12: Bales (hay) is alongside Tanker (fuel, line 11), which line 9 forbids",
  ]
}

test "a collision gives both vehicles' extents" {
  input = manifest_with([
    "vehicle Car lane A at 5.5 length 4 to Coll cargo cars",
    "vehicle Van lane A at 0 length 6 to Coll cargo cars",
  ])
  expect errors(input) == ["10: Car (5.5 m to 9.5 m) overlaps Van (0 m to 6 m, line 11) in lane A"]
}

test "a vehicle that can't be read doesn't make neighbors of the two around it" {
  input = manifest_with([
    "vehicle Tanker lane A at 0 length 12 to Coll cargo fuel",
    "vehicle Car lane A at 12 length 0 to Coll cargo cars",
    "vehicle Straw lane A at 20 length 8 to Coll cargo hay",
  ])
  expect errors(input) == ["11: the length has to be more than 0"]
}

test "any group of one load counts against any of the other" {
  expect errors("""
    port Coll
    lane A
    lane B
    group food
    group paint
    group hay
    group fuel
    segregate hay fuel
    vehicle Farm lane A at 0 length 10 to Coll cargo food + hay
    vehicle Lorry lane B at 9.999 length 12 to Coll cargo paint + fuel
    """)
    == ["10: Lorry (paint + fuel) is alongside Farm (food + hay, line 9), which line 8 forbids"]
}

test "a load's second group has to be declared too" {
  expect errors("""
    port Coll
    lane A
    group paint
    vehicle Lorry lane A at 0 length 12 to Coll cargo paint + bleach
    """)
    == [`4: the cargo group "bleach" is never declared`]
}

test "vehicles that meet either distance pass, and the sequence shows whole loads" {
  input = """
    port Coll
    port Tiree
    lane A width 3
    lane B width 3
    lane C width 2.5
    group fuel
    group hay
    group paint
    segregate fuel hay along 6 across 3
    vehicle Bales lane A at 0 length 10 to Coll cargo paint + hay
    vehicle Tanker lane A at 16 length 12 to Tiree cargo fuel
    vehicle Bowser lane C at 0 length 8 to Coll cargo fuel
    """
  expect review(input) == """
    Coll: 2 vehicles
      1.  Bales   lane A  0 m  paint + hay
      2.  Bowser  lane C  0 m  fuel

    Tiree: 1 vehicle
      1.  Tanker  lane A  16 m  fuel

    """
}

test "a bicycle doesn't keep fuel far enough from hay" {
  expect errors("""
    port Coll
    group fuel
    group hay
    group cars
    segregate fuel hay along 6 across 3
    lane A width 3
    lane B width 3
    vehicle Bike lane A at 10 length 2 to Coll cargo cars
    vehicle Bales lane A at 0 length 10 to Coll cargo hay
    vehicle Tanker lane A at 12 length 12 to Coll cargo fuel
    """)
    == [
      "10: Tanker (fuel) is 2 m along and 0 m across from Bales (hay, line 9), "
        + "but line 5 needs 6 m along or 3 m across",
    ]
}

test "a pair that's a millimetre short both ways is too close" {
  expect errors("""
    port Coll
    lane A width 3
    lane B width 3
    lane C width 2.999
    lane D width 3
    group gas
    group cars
    segregate gas gas along 12 across 6
    vehicle Calor lane D at 0 length 8 to Coll cargo gas
    vehicle Van lane B at 5 length 20 to Coll cargo cars
    vehicle Flogas lane A at 19.999 length 8 to Coll cargo gas
    """)
    == [
      "9: Calor (gas) is 11.999 m along and 5.999 m across from Flogas (gas, line 11), "
        + "but line 8 needs 12 m along or 6 m across",
    ]
}

test "a forbidden load cites the earliest rule, of either kind" {
  expect errors("""
    port Coll
    lane A width 3
    group paint
    group food
    group bleach
    segregate paint paint
    segregate bleach paint along 3 across 3
    segregate paint bleach
    vehicle Lorry lane A at 0 length 12 to Coll cargo paint + food + bleach
    """)
    == ["9: Lorry (paint + food + bleach) carries groups that line 7 segregates"]
}

test "a rule that's met doesn't hide a later one that's broken" {
  expect errors("""
    port Coll
    lane A width 3
    group fuel
    group hay
    segregate fuel hay along 6 across 3
    segregate hay fuel
    segregate fuel hay along 48 across 3
    vehicle Bales lane A at 0 length 10 to Coll cargo hay
    vehicle Tanker lane A at 30 length 12 to Coll cargo fuel
    """)
    == ["9: Tanker (fuel) is nose to tail with Bales (hay, line 8), which line 6 forbids"]
}

test "one line's errors go from its own vehicle to its own lane, and then across the deck" {
  expect errors("""
    port Coll
    lane A width 3
    lane B width 3
    group fuel
    group hay
    segregate fuel hay along 6 across 3
    vehicle Lorry lane B at 10 length 12 to Coll cargo fuel + hay
    vehicle Late lane A at 23 length 5 to Coll cargo hay
    vehicle Early lane A at 0 length 5 to Coll cargo hay
    vehicle Ahead lane B at 0 length 9 to Coll cargo hay
    """)
      .map(error => error.cut_text(", line").0)
    == [
      "7: Lorry (fuel + hay) carries groups that line 6 segregates",
      "7: Lorry (fuel + hay) is 1 m along and 0 m across from Ahead (hay",
      "7: Lorry (fuel + hay) is 5 m along and 0 m across from Early (hay",
      "7: Lorry (fuel + hay) is 1 m along and 0 m across from Late (hay",
    ]
}

test "an urgent vehicle in the last lane goes first" {
  input = """
    port Coll
    lane A
    lane B
    lane C
    group cars
    vehicle Post lane A at 0 length 5 to Coll cargo cars
    vehicle Van lane A at 6 length 5 to Coll cargo cars
    vehicle Bus lane B at 0 length 12 to Coll cargo cars
    vehicle Ambulance lane C at 0 length 6 to Coll cargo cars
    vehicle Taxi lane C at 7 length 4 to Coll cargo cars
    urgent Ambulance
    """
  expect review(input) == """
    Coll: 5 vehicles
      1.  Ambulance  lane C  0 m  cars
      2.  Post       lane A  0 m  cars
      3.  Van        lane A  6 m  cars
      4.  Bus        lane B  0 m  cars
      5.  Taxi       lane C  7 m  cars

    """
}

test "urgent vehicles go in the order of their earliest urgent lines" {
  input = """
    urgent "Fire 1"
    urgent Vet
    urgent "Fire 1"
    port Coll
    lane A
    lane B
    lane C
    group cars
    vehicle Post lane A at 0 length 5 to Coll cargo cars
    vehicle Vet lane B at 0 length 5 to Coll cargo cars
    vehicle "Fire 1" lane C at 2 length 8 to Coll cargo cars
    """
  expect review(input) == """
    Coll: 3 vehicles
      1.  Fire 1  lane C  2 m  cars
      2.  Vet     lane B  0 m  cars
      3.  Post    lane A  0 m  cars

    """
}

test "an urgent vehicle goes first at its own port" {
  input = """
    port Coll
    port Tiree
    lane A
    lane B
    lane C
    group cars
    vehicle Post lane A at 0 length 5 to Coll cargo cars
    vehicle Van lane A at 6 length 5 to Tiree cargo cars
    vehicle Vet lane B at 0 length 5 to Coll cargo cars
    vehicle Doctor lane C at 0 length 5 to Tiree cargo cars
    urgent Doctor
    urgent Vet
    """
  expect review(input) == """
    Coll: 2 vehicles
      1.  Vet   lane B  0 m  cars
      2.  Post  lane A  0 m  cars

    Tiree: 2 vehicles
      1.  Doctor  lane C  0 m  cars
      2.  Van     lane A  6 m  cars

    """
}

test "a misspelled urgent vehicle is an error" {
  expect errors("""
    port Coll
    lane A
    group cars
    vehicle Ambulance lane A at 0 length 6 to Coll cargo cars
    urgent ambulance
    """)
    == [`5: the vehicle "ambulance" is never declared`]
}

test "an urgent line can't name two vehicles" {
  expect errors("""
    port Coll
    lane A
    lane B
    group cars
    vehicle Vet lane A at 0 length 5 to Coll cargo cars
    vehicle Doctor lane B at 0 length 5 to Coll cargo cars
    urgent Doctor Vet
    """)
    == ["7: expected `urgent NAME`, with quotes around any name that has spaces"]
}

test "an urgent vehicle is still segregated" {
  expect errors("""
    port Coll
    lane A
    lane B
    group fuel
    group oxygen
    segregate fuel oxygen
    vehicle Tanker lane A at 0 length 12 to Coll cargo fuel
    vehicle Ambulance lane B at 0 length 6 to Coll cargo oxygen
    urgent Ambulance
    """)
    == ["8: Ambulance (oxygen) is alongside Tanker (fuel, line 7), which line 6 forbids"]
}

test "an urgent vehicle can still be trapped" {
  input = manifest_with([
    "vehicle Van lane A at 0 length 6 to Tiree cargo cars",
    "vehicle Vet lane A at 6 length 4 to Coll cargo cars",
    "urgent Vet",
  ])
  expect errors(input) == ["11: Vet (for Coll) is trapped behind Van (for Tiree, line 10)"]
}

test "an urgent vehicle is never told to drive through the one ahead of it" {
  input = manifest_with([
    "vehicle Post lane A at 0 length 5 to Coll cargo cars",
    "vehicle Bus lane B at 0 length 12 to Coll cargo cars",
    "vehicle Ambulance lane B at 13 length 6 to Coll cargo cars",
    "vehicle Taxi lane B at 20 length 4 to Coll cargo cars",
    "urgent Ambulance",
  ])
  expect review(input).lines()[..5] == [
    "Coll: 4 vehicles",
    "  1.  Bus        lane B   0 m  cars",
    "  2.  Ambulance  lane B  13 m  cars",
    "  3.  Post       lane A   0 m  cars",
    "  4.  Taxi       lane B  20 m  cars",
  ]
}

const plus_inside = "a group's name can't have a + inside it; write a mixed load as GROUP + GROUP"

test "a mixed load can't be declared as one group" {
  expect errors("""
    port Coll
    lane A
    lane B
    group hay
    group fuel
    group fuel+cars
    segregate fuel hay
    vehicle Bales lane A at 0 length 5 to Coll cargo hay
    vehicle Tanker lane B at 0 length 5 to Coll cargo fuel+cars
    """)
    == ["6: {plus_inside}"]
}

test "a group can't be named to print just like a forbidden load" {
  expect errors("""
    port Coll
    lane A
    group fuel
    group hay
    group "fuel + hay"
    segregate fuel hay
    vehicle Lorry lane A at 0 length 12 to Coll cargo "fuel + hay"
    """)
    == ["5: {plus_inside}"]
}

test "a load that's written without its spaces is an undeclared group" {
  input = manifest_with(["vehicle Tanker lane A at 0 length 5 to Coll cargo fuel+cars"])
  expect errors(input) == [`10: the cargo group "fuel+cars" is never declared`]
}

test "a + may end a group's name or be anywhere in another, and an accent makes a new name" {
  input = """
    port Coll
    lane A+B
    group F
    group F+
    group cars
    vehicle Car+trailer lane A+B at 0 length 8 to Coll cargo F+ + cars
    vehicle "BO A 1" lane A+B at 9 length 5 to Coll cargo F
    vehicle "BÖ A 1" lane A+B at 15 length 5 to Coll cargo cars
    """
  expect review(input) == """
    Coll: 3 vehicles
      1.  Car+trailer  lane A+B   0 m  F+ + cars
      2.  BO A 1       lane A+B   9 m  F
      3.  BÖ A 1       lane A+B  15 m  cars

    """
}

test "two mixed loads that break two rules get one error, for the earlier" {
  expect errors("""
    port Coll
    lane A width 3
    lane B width 3
    lane C width 3
    group fuel
    group paint
    group hay
    group wool
    segregate fuel hay along 48 across 3
    segregate fuel hay along 3 across 48
    segregate wool paint along 6 across 6
    segregate fuel wool along 48 across 48
    vehicle Bales lane A at 0 length 5 to Coll cargo hay + wool
    vehicle Tanker lane C at 8 length 5 to Coll cargo fuel + paint
    """)
    == [
      "14: Tanker (fuel + paint) is 3 m along and 3 m across from Bales (hay + wool, line 13), "
        + "but line 11 needs 6 m along or 6 m across",
    ]
}
