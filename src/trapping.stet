// The rule that no vehicle may stand behind one that's bound for a later port.
import ./deck { Deck, Vehicle, is_ahead }

pub spec fn traps(blocker: Vehicle, vehicle: Vehicle) -> Bool {
  is_ahead(blocker, vehicle) and blocker.port > vehicle.port
}

pub spec fn none_trapped(vehicles: [Vehicle]) -> Bool {
  every a in vehicles {
    every b in vehicles { not traps(a, b) }
  }
}

pub data Trap { vehicle: Vehicle, blocker: Vehicle }

pub spec fn Trap.is_among(self, vehicles: [Vehicle]) -> Bool {
  vehicles.has(@vehicle) and vehicles.has(@blocker) and traps(@blocker, @vehicle)
}

// Names one blocker for each trapped vehicle: the nearest of those ahead that stay aboard longest.
pub fn find_traps(deck: Deck) -> List<Trap> {
  claim every trap in result { trap.is_among(deck.vehicles) }

  claim every vehicle in deck.vehicles {
    every blocker in deck.vehicles {
      if traps(blocker, vehicle) {
        any trap in result { trap.vehicle == vehicle }
      }
    }
  }

  vehicles = deck.vehicles
  var found = List<Trap>(), latest = 0
  for at, vehicle in vehicles {
    invariant if at == 0 {
      latest == 0
    } else {
      0 <= latest < at and vehicles[latest].lane == vehicles[at - 1].lane
    }

    invariant every i in 0..at {
      if vehicles[i].lane == vehicles[latest].lane { vehicles[i].port <= vehicles[latest].port }
    }

    blocker = vehicles[latest]
    if blocker.lane == vehicle.lane and blocker.port > vehicle.port {
      found.push(Trap { vehicle, blocker })
    } else {
      latest = at
    }
  }

  found
}
