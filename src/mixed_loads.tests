// Whole manifests in which a vehicle carries several groups, or a group is named as if it did.
import ./review
import ./samples { errors, manifest_with }

test "any group of one load counts against any of the other" {
  expect errors("""
    port Coll
    lane A
    lane B
    group food
    group paint
    group hay
    group fuel
    segregate hay fuel
    vehicle Farm lane A at 0 length 10 to Coll cargo food + hay
    vehicle Lorry lane B at 9.999 length 12 to Coll cargo paint + fuel
    """)
    == ["10: Lorry (paint + fuel) is alongside Farm (food + hay, line 9), which line 8 forbids"]
}

test "two mixed loads that break two rules get one error, for the earlier" {
  expect errors("""
    port Coll
    lane A width 3
    lane B width 3
    lane C width 3
    group fuel
    group paint
    group hay
    group wool
    segregate fuel hay along 48 across 3
    segregate fuel hay along 3 across 48
    segregate wool paint along 6 across 6
    segregate fuel wool along 48 across 48
    vehicle Bales lane A at 0 length 5 to Coll cargo hay + wool
    vehicle Tanker lane C at 8 length 5 to Coll cargo fuel + paint
    """)
    == [
      "14: Tanker (fuel + paint) is 3 m along and 3 m across from Bales (hay + wool, line 13), "
        + "but line 11 needs 6 m along or 6 m across",
    ]
}

test "a forbidden load cites the earliest rule, of either kind" {
  expect errors("""
    port Coll
    lane A width 3
    group paint
    group food
    group bleach
    segregate paint paint
    segregate bleach paint along 3 across 3
    segregate paint bleach
    vehicle Lorry lane A at 0 length 12 to Coll cargo paint + food + bleach
    """)
    == ["9: Lorry (paint + food + bleach) carries groups that line 7 segregates"]
}

test "a load's second group has to be declared too" {
  expect errors("""
    port Coll
    lane A
    group paint
    vehicle Lorry lane A at 0 length 12 to Coll cargo paint + bleach
    """)
    == [`4: the cargo group "bleach" is never declared`]
}

test "a load that's written without its spaces is an undeclared group" {
  input = manifest_with(["vehicle Tanker lane A at 0 length 5 to Coll cargo fuel+cars"])
  expect errors(input) == [`10: the cargo group "fuel+cars" is never declared`]
}

const plus_inside = "a group's name can't have a + inside it; write a mixed load as GROUP + GROUP"

test "a mixed load can't be declared as one group" {
  expect errors("""
    port Coll
    lane A
    lane B
    group hay
    group fuel
    group fuel+cars
    segregate fuel hay
    vehicle Bales lane A at 0 length 5 to Coll cargo hay
    vehicle Tanker lane B at 0 length 5 to Coll cargo fuel+cars
    """)
    == ["6: {plus_inside}"]
}

test "a group can't be named to print just like a forbidden load" {
  expect errors("""
    port Coll
    lane A
    group fuel
    group hay
    group "fuel + hay"
    segregate fuel hay
    vehicle Lorry lane A at 0 length 12 to Coll cargo "fuel + hay"
    """)
    == ["5: {plus_inside}"]
}

test "a + may end a group's name or be anywhere in another, and an accent makes a new name" {
  input = """
    port Coll
    lane A+B
    group F
    group F+
    group cars
    vehicle Car+trailer lane A+B at 0 length 8 to Coll cargo F+ + cars
    vehicle "BO A 1" lane A+B at 9 length 5 to Coll cargo F
    vehicle "BÖ A 1" lane A+B at 15 length 5 to Coll cargo cars
    """
  expect review.review(input) == """
    Coll: 3 vehicles
      1.  Car+trailer  lane A+B   0 m  F+ + cars
      2.  BO A 1       lane A+B   9 m  F
      3.  BÖ A 1       lane A+B  15 m  cars

    """
}
