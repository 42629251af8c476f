import ./deck { Metres }
import ./samples { vehicle }

// Parks a vehicle for each port in one lane, named by its place in the queue.
fn traps_in_queue(ports: [Size]) -> List<Text> {
  var vehicles = List<Vehicle>()
  for at, port in ports {
    vehicles.push(vehicle("{at}", 0, Metres(at), Metres(at + 1), port))
  }

  find_traps(Deck(vehicles)).map(trap => "{trap.vehicle.name} behind {trap.blocker.name}")
}

test "a lane that's loaded in calling order traps nothing" {
  expect traps_in_queue([]).is_empty()
  expect traps_in_queue([0, 0, 1, 3, 3]).is_empty()
}

test "a blocker traps every earlier vehicle behind it, and not only the next" {
  expect traps_in_queue([2, 0, 1, 2]) == ["1 behind 0", "2 behind 0"]
}

test "the blocker that's named is the nearest of those that stay longest" {
  expect traps_in_queue([1, 2, 2, 0]) == ["3 behind 2"]
}

test "a vehicle in another lane blocks nothing" {
  deck = Deck([vehicle("late", 0, 0, 5, port: 1), vehicle("early", 1, 10, 15, port: 0)])
  expect find_traps(deck).is_empty()
}
