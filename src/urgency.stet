// The order of the vehicles at each port. The urgent ones go first, but none can drive through
// another, so each takes along those that are ahead of it in its lane.
//
// `urgent` has the names of the urgent vehicles, most pressing first.
import ./deck { Deck, Metres, Vehicle, can_be_driven, is_ahead, none_collide }
import ./trapping { none_trapped }

// True if `other` can't be off at their port until `vehicle` is.
spec fn waits_for(other: Vehicle, vehicle: Vehicle) -> Bool {
  other.port == vehicle.port and (other == vehicle or is_ahead(vehicle, other))
}

// True if the vehicle has one of the first `count` urgent names, or is in the way of one that has.
spec fn is_hurried(vehicle: Vehicle, count: Int, urgent: [Text], aboard: [Vehicle]) -> Bool {
  any other in aboard {
    waits_for(other, vehicle) and any place, name in urgent { place < count and name == other.name }
  }
}

// At its port, an urgent vehicle only follows more pressing ones, and those in their way or in its
// own. The vehicles that aren't hurried at all go lane by lane, each lane from its exit.
spec fn may_go_before(a: Vehicle, b: Vehicle, urgent: [Text], aboard: [Vehicle]) -> Bool {
  (every place, name in urgent {
    if name == b.name { is_hurried(a, place + 1, urgent, aboard) }
  }) and (is_hurried(a, urgent.size, urgent, aboard) or (a.lane, a.front) < (b.lane, b.front))
}

pub spec fn is_in_turn(sequence: [Vehicle], urgent: [Text]) -> Bool {
  every later in 0..sequence.size {
    every turn in 0..later {
      if sequence[turn].port == sequence[later].port {
        may_go_before(sequence[turn], sequence[later], urgent, sequence)
      }
    }
  }
}

pub fn in_turn(take deck: Deck, urgent: [Text]) -> List<Vehicle> {
  proved require none_trapped(deck.vehicles)
  claim is_permutation(result, (old deck).vehicles)
  claim can_be_driven(result)
  claim is_in_turn(result, urgent)

  // This gives the same order as what follows, without copying the vehicles.
  if urgent.is_empty() {
    return deck.vehicles.sorted_by(vehicle => (vehicle.port, vehicle.lane, vehicle.front))
  }

  ranks = rank_vehicles(deck, urgent)
  var turns = List<Ranked>()
  for at, vehicle in deck.vehicles { turns.push(Ranked { vehicle, rank: ranks[at] }) }
  spec ranked = turns
  turns.sort_by(each => each.key())
  proof ranks_give_turns(deck, urgent, ranked, turns)
  turns.map(each => each.vehicle)
}

data Ranked { vehicle: Vehicle, rank: Size }

fn Ranked.key(self) -> (Size, Size, Size, Metres) {
  (@vehicle.port, @rank, @vehicle.lane, @vehicle.front)
}

proof fn ranks_give_turns(deck: Deck, urgent: [Text], ranked: [Ranked], turns: [Ranked]) {
  spec sequence = turns.map(each => each.vehicle)

  require none_trapped(deck.vehicles), ranked.map(each => each.vehicle) == deck.vehicles
  require every each in ranked { is_rank_of(each.rank, each.vehicle, urgent, deck.vehicles) }
  require is_permutation(turns, ranked)
  require every j in 0..turns.size {
    every i in 0..j { turns[i].key() <= turns[j].key() }
  }

  claim is_permutation(sequence, deck.vehicles)
  claim can_be_driven(sequence)
  claim is_in_turn(sequence, urgent)

  permutation_map(turns, ranked, each => each.vehicle)
  prove every each in turns { is_rank_of(each.rank, each.vehicle, urgent, sequence) }
  prove none_trapped(sequence)
}

// A vehicle's rank is the first place in `urgent` that has its name, or the name of one that's
// waiting behind it at its port. If there's none, it ranks after them all.
fn rank_vehicles(deck: Deck, urgent: [Text]) -> List<Size> {
  proved require none_trapped(deck.vehicles)
  claim result.size == deck.vehicles.size
  claim every at, rank in result { is_rank_of(rank, deck.vehicles[at], urgent, deck.vehicles) }

  vehicles = deck.vehicles
  places = first_places(urgent)
  var ranks: List<Size> = vehicles.map(vehicle => places.get(vehicle.name) else urgent.size)
  for at in reverse 0..vehicles.size {
    invariant every i in 0..at { ranks[i] == (places.get(vehicles[i].name) else urgent.size) }
    invariant every i in at..vehicles.size { is_rank_of(ranks[i], vehicles[i], urgent, vehicles) }

    if vehicles.get(at + 1) is some(behind)
        and behind.lane == vehicles[at].lane
        and behind.port == vehicles[at].port {
      ranks[at] = min(ranks[at], ranks[at + 1])
    }
  }

  ranks
}

spec fn is_rank_of(rank: Int, vehicle: Vehicle, urgent: [Text], aboard: [Vehicle]) -> Bool {
  0 <= rank <= urgent.size
    and not is_hurried(vehicle, rank, urgent, aboard)
    and (rank == urgent.size or is_hurried(vehicle, rank + 1, urgent, aboard))
}

fn first_places(names: [Text]) -> Map<Text, Size> {
  claim every name, at in result { at < names.size and names[at] == name }
  claim every at, name in names { result.get(name) is some(first) and first <= at }

  var places = Map<Text, Size>()
  for at, name in names {
    if not places.has(name) { places[name] = at }
  }

  places
}

// With no urgent line, there's just one order that's allowed.
pub proof fn without_urgency_lanes_go_in_order(sequence: [Vehicle]) {
  require can_be_driven(sequence), is_in_turn(sequence, [])
  claim every later, b in sequence {
    every a in sequence[..later] { (a.port, a.lane, a.front) < (b.port, b.lane, b.front) }
  }
}

// The harm would be an ambulance that's kept waiting for nothing. Whatever leaves before the most
// pressing vehicle of a port is parked in its way.
pub proof fn the_most_pressing_only_waits_for_its_lane(
  sequence: [Vehicle],
  urgent: [Text],
  place: Size,
  turn: Size,
) {
  require is_in_turn(sequence, urgent), place < urgent.size, turn < sequence.size
  require sequence[turn].name == urgent[place]
  require every at, other in sequence {
    if at != turn and other.port == sequence[turn].port { not urgent[..place + 1].has(other.name) }
  }

  claim every other in sequence[..turn] {
    if other.port == sequence[turn].port { is_ahead(other, sequence[turn]) }
  }
}
