import ./samples { vehicle }

// Three lanes of two for the first port, and one more in the first lane for the second.
fn order_with(urgent: [Text]) -> Text {
  deck = Deck([
    vehicle("a1", 0, 0, 5),
    vehicle("a2", 0, 5, 9),
    vehicle("late", 0, 9, 12, port: 1),
    vehicle("b1", 1, 0, 5),
    vehicle("b2", 1, 20, 25),
    vehicle("c1", 2, 0, 5),
    vehicle("c2", 2, 5, 9),
  ]) catch _ {
    panic("they don't collide")
  }

  in_turn(deck, urgent).map(each => each.name).join(" ")
}

test "urgent vehicles go first, in the order that they're first named" {
  expect order_with([]) == "a1 a2 b1 b2 c1 c2 late"
  expect order_with(["c1", "b1"]) == "c1 b1 a1 a2 b2 c2 late"
  expect order_with(["c1", "b1", "c1"]) == "c1 b1 a1 a2 b2 c2 late"
}

test "an urgent vehicle waits for those ahead of it, however wide the gap, and for no others" {
  expect order_with(["b2"]) == "b1 b2 a1 a2 c1 c2 late"
  expect order_with(["c2", "b1"]) == "c1 c2 b1 a1 a2 b2 late"
}

test "a less urgent vehicle only goes early if it's in the way" {
  expect order_with(["c2", "b1", "c1"]) == "c1 c2 b1 a1 a2 b2 late"
  expect order_with(["c1", "b1", "c2"]) == "c1 b1 c2 a1 a2 b2 late"
}

test "an urgent vehicle hurries nobody at another port" {
  expect order_with(["late", "b1"]) == "b1 a1 a2 b2 c1 c2 late"
}
