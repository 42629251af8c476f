import ./review
import ./samples { errors, manifest_with, vehicle }

// Three lanes of two for the first port, and one more in the first lane for the second.
fn order_with(urgent: [Text]) -> Text {
  deck = Deck([
    vehicle("a1", 0, 0, 5),
    vehicle("a2", 0, 5, 9),
    vehicle("late", 0, 9, 12, port: 1),
    vehicle("b1", 1, 0, 5),
    vehicle("b2", 1, 20, 25),
    vehicle("c1", 2, 0, 5),
    vehicle("c2", 2, 5, 9),
  ]) catch _ {
    panic("they don't collide")
  }

  in_turn(deck, urgent).map(each => each.name).join(" ")
}

test "urgent vehicles go first, in the order that they're first named" {
  expect order_with([]) == "a1 a2 b1 b2 c1 c2 late"
  expect order_with(["c1", "b1"]) == "c1 b1 a1 a2 b2 c2 late"
  expect order_with(["c1", "b1", "c1"]) == "c1 b1 a1 a2 b2 c2 late"
}

test "an urgent vehicle waits for those ahead of it, however wide the gap, and for no others" {
  expect order_with(["b2"]) == "b1 b2 a1 a2 c1 c2 late"
  expect order_with(["c2", "b1"]) == "c1 c2 b1 a1 a2 b2 late"
}

test "a less urgent vehicle only goes early if it's in the way" {
  expect order_with(["c2", "b1", "c1"]) == "c1 c2 b1 a1 a2 b2 late"
  expect order_with(["c1", "b1", "c2"]) == "c1 b1 c2 a1 a2 b2 late"
}

test "an urgent vehicle hurries nobody at another port" {
  expect order_with(["late", "b1"]) == "b1 a1 a2 b2 c1 c2 late"
}

test "an urgent vehicle in the last lane goes first" {
  input = """
    port Coll
    lane A
    lane B
    lane C
    group cars
    vehicle Post lane A at 0 length 5 to Coll cargo cars
    vehicle Van lane A at 6 length 5 to Coll cargo cars
    vehicle Bus lane B at 0 length 12 to Coll cargo cars
    vehicle Ambulance lane C at 0 length 6 to Coll cargo cars
    vehicle Taxi lane C at 7 length 4 to Coll cargo cars
    urgent Ambulance
    """
  expect review.review(input) == """
    Coll: 5 vehicles
      1.  Ambulance  lane C  0 m  cars
      2.  Post       lane A  0 m  cars
      3.  Van        lane A  6 m  cars
      4.  Bus        lane B  0 m  cars
      5.  Taxi       lane C  7 m  cars

    """
}

test "urgent vehicles go in the order of their earliest urgent lines" {
  input = """
    urgent "Fire 1"
    urgent Vet
    urgent "Fire 1"
    port Coll
    lane A
    lane B
    lane C
    group cars
    vehicle Post lane A at 0 length 5 to Coll cargo cars
    vehicle Vet lane B at 0 length 5 to Coll cargo cars
    vehicle "Fire 1" lane C at 2 length 8 to Coll cargo cars
    """
  expect review.review(input) == """
    Coll: 3 vehicles
      1.  Fire 1  lane C  2 m  cars
      2.  Vet     lane B  0 m  cars
      3.  Post    lane A  0 m  cars

    """
}

test "an urgent vehicle goes first at its own port" {
  input = """
    port Coll
    port Tiree
    lane A
    lane B
    lane C
    group cars
    vehicle Post lane A at 0 length 5 to Coll cargo cars
    vehicle Van lane A at 6 length 5 to Tiree cargo cars
    vehicle Vet lane B at 0 length 5 to Coll cargo cars
    vehicle Doctor lane C at 0 length 5 to Tiree cargo cars
    urgent Doctor
    urgent Vet
    """
  expect review.review(input) == """
    Coll: 2 vehicles
      1.  Vet   lane B  0 m  cars
      2.  Post  lane A  0 m  cars

    Tiree: 2 vehicles
      1.  Doctor  lane C  0 m  cars
      2.  Van     lane A  6 m  cars

    """
}

test "an urgent vehicle is never told to drive through the one ahead of it" {
  input = manifest_with([
    "vehicle Post lane A at 0 length 5 to Coll cargo cars",
    "vehicle Bus lane B at 0 length 12 to Coll cargo cars",
    "vehicle Ambulance lane B at 13 length 6 to Coll cargo cars",
    "vehicle Taxi lane B at 20 length 4 to Coll cargo cars",
    "urgent Ambulance",
  ])
  expect review.review(input).lines()[..5] == [
    "Coll: 4 vehicles",
    "  1.  Bus        lane B   0 m  cars",
    "  2.  Ambulance  lane B  13 m  cars",
    "  3.  Post       lane A   0 m  cars",
    "  4.  Taxi       lane B  20 m  cars",
  ]
}

test "an urgent vehicle is still segregated" {
  expect errors("""
    port Coll
    lane A
    lane B
    group fuel
    group oxygen
    segregate fuel oxygen
    vehicle Tanker lane A at 0 length 12 to Coll cargo fuel
    vehicle Ambulance lane B at 0 length 6 to Coll cargo oxygen
    urgent Ambulance
    """)
    == ["8: Ambulance (oxygen) is alongside Tanker (fuel, line 7), which line 6 forbids"]
}

test "an urgent vehicle can still be trapped" {
  input = manifest_with([
    "vehicle Van lane A at 0 length 6 to Tiree cargo cars",
    "vehicle Vet lane A at 6 length 4 to Coll cargo cars",
    "urgent Vet",
  ])
  expect errors(input) == ["11: Vet (for Coll) is trapped behind Van (for Tiree, line 10)"]
}

test "a misspelled urgent vehicle is an error" {
  expect errors("""
    port Coll
    lane A
    group cars
    vehicle Ambulance lane A at 0 length 6 to Coll cargo cars
    urgent ambulance
    """)
    == [`5: the vehicle "ambulance" is never declared`]
}

test "an urgent line can't name two vehicles" {
  expect errors("""
    port Coll
    lane A
    lane B
    group cars
    vehicle Vet lane A at 0 length 5 to Coll cargo cars
    vehicle Doctor lane B at 0 length 5 to Coll cargo cars
    urgent Doctor Vet
    """)
    == ["7: expected `urgent NAME`, with quotes around any name that has spaces"]
}
