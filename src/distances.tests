// Whole manifests under rules with distances. nearby.tests tries the search on its own.
import ./review
import ./samples { errors }

test "vehicles that meet either distance pass, and the sequence shows whole loads" {
  input = """
    port Coll
    port Tiree
    lane A width 3
    lane B width 3
    lane C width 2.5
    group fuel
    group hay
    group paint
    segregate fuel hay along 6 across 3
    vehicle Bales lane A at 0 length 10 to Coll cargo paint + hay
    vehicle Tanker lane A at 16 length 12 to Tiree cargo fuel
    vehicle Bowser lane C at 0 length 8 to Coll cargo fuel
    """
  expect review.review(input) == """
    Coll: 2 vehicles
      1.  Bales   lane A  0 m  paint + hay
      2.  Bowser  lane C  0 m  fuel

    Tiree: 1 vehicle
      1.  Tanker  lane A  16 m  fuel

    """
}

test "a bicycle doesn't keep fuel far enough from hay" {
  expect errors("""
    port Coll
    group fuel
    group hay
    group cars
    segregate fuel hay along 6 across 3
    lane A width 3
    lane B width 3
    vehicle Bike lane A at 10 length 2 to Coll cargo cars
    vehicle Bales lane A at 0 length 10 to Coll cargo hay
    vehicle Tanker lane A at 12 length 12 to Coll cargo fuel
    """)
    == [
      "10: Tanker (fuel) is 2 m along and 0 m across from Bales (hay, line 9), "
        + "but line 5 needs 6 m along or 3 m across",
    ]
}

test "a pair that's a millimetre short both ways is too close" {
  expect errors("""
    port Coll
    lane A width 3
    lane B width 3
    lane C width 2.999
    lane D width 3
    group gas
    group cars
    segregate gas gas along 12 across 6
    vehicle Calor lane D at 0 length 8 to Coll cargo gas
    vehicle Van lane B at 5 length 20 to Coll cargo cars
    vehicle Flogas lane A at 19.999 length 8 to Coll cargo gas
    """)
    == [
      "9: Calor (gas) is 11.999 m along and 5.999 m across from Flogas (gas, line 11), "
        + "but line 8 needs 12 m along or 6 m across",
    ]
}

test "a rule that's met doesn't hide a later one that's broken" {
  expect errors("""
    port Coll
    lane A width 3
    group fuel
    group hay
    segregate fuel hay along 6 across 3
    segregate hay fuel
    segregate fuel hay along 48 across 3
    vehicle Bales lane A at 0 length 10 to Coll cargo hay
    vehicle Tanker lane A at 30 length 12 to Coll cargo fuel
    """)
    == ["9: Tanker (fuel) is nose to tail with Bales (hay, line 8), which line 6 forbids"]
}
