// The order of the vehicles at each port. The urgent ones go first, but none can drive through
// another, so each takes along those that are ahead of it in its lane.
//
// `urgent` has the names of the urgent vehicles, most pressing first.
import ./deck { Deck, Vehicle }

// The vehicles that aren't hurried follow lane by lane, each lane from its exit.
pub fn in_turn(take deck: Deck, urgent: [Text]) -> List<Vehicle> {
  // This gives the same order as what follows, without copying the vehicles.
  if urgent.is_empty() {
    return deck.vehicles.sorted_by(vehicle => (vehicle.port, vehicle.lane, vehicle.front))
  }

  vehicles = deck.vehicles
  ranks = rank_vehicles(deck, urgent)
  var turns = List.filled_by(vehicles.size, at => at)
  turns.sort_by(at => (vehicles[at].port, ranks[at], at))
  turns.map(at => vehicles[at])
}

// A vehicle's rank is the first place in `urgent` that has its name, or the name of one that's
// waiting behind it at its port. If there's none, it ranks after them all.
fn rank_vehicles(deck: Deck, urgent: [Text]) -> List<Size> {
  vehicles = deck.vehicles
  places = first_places(urgent)
  var ranks: List<Size> = vehicles.map(vehicle => places.get(vehicle.name) else urgent.size)
  for at in reverse 0..vehicles.size {
    if vehicles.get(at + 1) is some(behind)
        and behind.lane == vehicles[at].lane
        and behind.port == vehicles[at].port {
      ranks[at] = min(ranks[at], ranks[at + 1])
    }
  }

  ranks
}

fn first_places(names: [Text]) -> Map<Text, Size> {
  var places = Map<Text, Size>()
  for at, name in names {
    if not places.has(name) { places[name] = at }
  }

  places
}
