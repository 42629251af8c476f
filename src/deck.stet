// Where the vehicles stand. A Deck is a plan that's physically possible, though maybe not safe.

pub type Metres = Decimal(3)
pub type Length = Metres where it > 0

// A vehicle's cargo groups, as they were written. Each fault has copies of its vehicles, so they
// share their loads.
pub type Load = Frozen<List<Text>>

pub data Vehicle {
  name: Text,
  line: Int,      // The line of the manifest that lists it.
  lane: Size,     // Lanes are numbered across the deck, so n adjoins n + 1.
  front: Metres,  // Both ends are measured from the exit, so the front is the nearer.
  rear: Metres,
  port: Size,  // Ports are numbered in calling order.
  load: Load,
} where front < rear

pub spec fn is_ahead(a: Vehicle, b: Vehicle) -> Bool { a.lane == b.lane and a.front < b.front }

// True if some stretch of the deck's length has both vehicles on it, in whatever lanes.
pub spec fn are_level(a: Vehicle, b: Vehicle) -> Bool {
  max(a.front, b.front) < min(a.rear, b.rear)
}

pub spec fn collide(a: Vehicle, b: Vehicle) -> Bool { a.lane == b.lane and are_level(a, b) }

pub spec fn none_collide(vehicles: [Vehicle]) -> Bool {
  every j in 0..vehicles.size {
    every i in 0..j { not collide(vehicles[i], vehicles[j]) }
  }
}

// True if the ferry never has to go back to a port, and each vehicle has a clear lane at its turn.
pub spec fn can_be_driven(sequence: [Vehicle]) -> Bool {
  every later in 0..sequence.size {
    every turn in 0..later {
      sequence[turn].port <= sequence[later].port and not is_ahead(sequence[later], sequence[turn])
    }
  }
}

// The vehicles are listed lane by lane, and each lane from its exit. No two of them collide.
pub type Deck { pub readonly vehicles: List<Vehicle> }
  claim every j in 0..@vehicles.size {
    every i in 0..j { comes_before(@vehicles[i], @vehicles[j]) }
  }

pub spec fn comes_before(a: Vehicle, b: Vehicle) -> Bool {
  a.lane < b.lane or (a.lane == b.lane and a.rear <= b.front)
}

pub data Collision { ahead: Vehicle, behind: Vehicle }
pub data Collisions { all: List<Collision> }

// It takes two vehicles, since any one of them would collide with itself.
pub spec fn Collision.is_among(self, vehicles: [Vehicle]) -> Bool {
  vehicles.has(@ahead)
    and vehicles.has(@behind)
    and (@ahead != @behind or vehicles.count_of(@ahead) > 1)
    and @ahead.front <= @behind.front
    and collide(@ahead, @behind)
}

pub fn Deck.new(vehicles: [Vehicle]) -> Deck fails Collisions {
  claim succeeds == none_collide(vehicles)
  claim if succeeds { is_permutation(result.vehicles, vehicles) }
  claim if fails Collisions { all: pairs } {
    not pairs.is_empty() and every pair in pairs { pair.is_among(vehicles) }
  }

  in_order = vehicles.sorted_by(vehicle => (vehicle.lane, vehicle.front))
  collisions = find_collisions(in_order)
  if not collisions.is_empty() { fail Collisions { all: collisions } }
  Deck { vehicles: in_order }
}

// Pairs each vehicle with the one ahead that reaches furthest back, if that runs into it.
fn find_collisions(vehicles: [Vehicle]) -> List<Collision> {
  proved require every j in 0..vehicles.size {
    every i in 0..j {
      (vehicles[i].lane, vehicles[i].front) <= (vehicles[j].lane, vehicles[j].front)
    }
  }

  claim result.is_empty() == none_collide(vehicles)
  claim every pair in result { pair.is_among(vehicles) }

  var collisions = List<Collision>(), furthest = 0
  for at, behind in vehicles {
    invariant if at == 0 {
      furthest == 0
    } else {
      0 <= furthest < at and vehicles[furthest].lane == vehicles[at - 1].lane
    }

    invariant every i in 0..at {
      if vehicles[i].lane == vehicles[furthest].lane { vehicles[i].rear <= vehicles[furthest].rear }
    }

    if at == 0 { continue }
    ahead = vehicles[furthest]
    if ahead.lane == behind.lane and behind.front < ahead.rear {
      collisions.push(Collision { ahead, behind })
    }

    if ahead.lane != behind.lane or ahead.rear < behind.rear { furthest = at }
  }

  collisions
}
