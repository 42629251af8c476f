import ./samples { vehicle }

fn colliding(vehicles: [Vehicle]) -> List<Text> {
  _ = Deck(vehicles) catch e {
    return e.all.map(pair => "{pair.ahead.name} {pair.behind.name}")
  }

  []
}

test "a deck lists its vehicles lane by lane, from the exit" {
  deck = Deck([vehicle("c", 1, 0, 5), vehicle("b", 0, 5, 9), vehicle("a", 0, 0, 5)])
  expect deck.vehicles.map(each => each.name) == ["a", "b", "c"]
}

test "bumpers may touch, but not overlap by a millimetre" {
  expect colliding([vehicle("a", 0, 0, 5), vehicle("b", 0, 5, 9)]).is_empty()
  expect colliding([vehicle("a", 0, 0, 5), vehicle("b", 0, 4.999, 9)]) == ["a b"]
}

test "two vehicles can't have the same position" {
  expect colliding([vehicle("a", 0, 0, 5), vehicle("b", 0, 0, 5)]) == ["a b"]
}

test "a long vehicle collides with each one that it covers" {
  vehicles = [vehicle("b", 0, 8, 12), vehicle("lorry", 0, 0, 18), vehicle("a", 0, 2, 6)]
  expect colliding(vehicles) == ["lorry a", "lorry b"]
}

test "a deck may be empty" { expect Deck([]).vehicles.is_empty() }
