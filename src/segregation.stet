// The rule that vehicles whose cargo groups are segregated may not be neighbors.
import ./deck { Deck, Vehicle, are_level, is_ahead }
import ./rulebook { Lookup, Table }

pub spec fn forbids(segregation: Table, a: Vehicle, b: Vehicle) -> Bool {
  any rule in segregation.rules { rule.covers(a.load, b.load) }
}

// However wide the gap is, only another vehicle separates two in the same lane.
pub spec fn are_nose_to_tail(a: Vehicle, b: Vehicle, aboard: [Vehicle]) -> Bool {
  is_ahead(a, b) and every other in aboard { not (is_ahead(a, other) and is_ahead(other, b)) }
}

pub spec fn are_alongside(a: Vehicle, b: Vehicle) -> Bool {
  a.lane + 1 == b.lane and are_level(a, b)
}

// `first` is the one that's ahead, or in the earlier lane.
pub data Clash { first: Vehicle, second: Vehicle, rule_line: Int }

pub spec fn Clash.is_among(self, vehicles: [Vehicle], segregation: Table) -> Bool {
  vehicles.has(@first)
    and vehicles.has(@second)
    and (any rule in segregation.rules {
      rule.line == @rule_line and rule.covers(@first.load, @second.load)
    })
    and every rule in segregation.rules {
      if rule.covers(@first.load, @second.load) { @rule_line <= rule.line }
    }
}

pub spec fn has_pair(clashes: [Clash], a: Vehicle, b: Vehicle) -> Bool {
  any clash in clashes { clash.first == a and clash.second == b }
}

pub fn find_nose_to_tail(deck: Deck, segregation: Table) -> List<Clash> {
  claim every clash in result {
    clash.is_among(deck.vehicles, segregation)
      and are_nose_to_tail(clash.first, clash.second, deck.vehicles)
  }

  claim every a in deck.vehicles {
    every b in deck.vehicles {
      if are_nose_to_tail(a, b, deck.vehicles) and forbids(segregation, a, b) {
        has_pair(result, a, b)
      }
    }
  }

  vehicles = deck.vehicles
  lookup = Lookup(segregation.rules)
  var found = List<Clash>()
  for at in 1..vehicles.size {
    first = vehicles[at - 1]
    second = vehicles[at]
    if first.lane == second.lane and lookup.earliest(first.load, second.load) is some(rule_line) {
      found.push(Clash { first, second, rule_line })
    }
  }

  found
}

pub fn find_alongside(deck: Deck, segregation: Table) -> List<Clash> {
  claim every clash in result {
    clash.is_among(deck.vehicles, segregation) and are_alongside(clash.first, clash.second)
  }

  claim every a in deck.vehicles {
    every b in deck.vehicles {
      if are_alongside(a, b) and forbids(segregation, a, b) { has_pair(result, a, b) }
    }
  }

  lookup = Lookup(segregation.rules)
  var found = List<Clash>()
  for first in deck.vehicles {
    beside = vehicles_alongside(deck, first)
    for seen, second in beside {
      invariant every b in beside[..seen] {
        if forbids(segregation, first, b) { has_pair(found, first, b) }
      }

      if lookup.earliest(first.load, second.load) is some(rule_line) {
        found.push(Clash { first, second, rule_line })
      }
    }
  }

  found
}

// Returns the vehicles in the next lane that are level with any part of this one.
fn vehicles_alongside(deck: Deck, vehicle: Vehicle) -> [Vehicle] {
  claim every other in result { deck.vehicles.has(other) and are_alongside(vehicle, other) }
  claim every other in deck.vehicles {
    if are_alongside(vehicle, other) { result.has(other) }
  }

  lane = vehicle.lane + 1
  start = deck.vehicles.partition_point(other => (other.lane, other.rear) <= (lane, vehicle.front))
  end = deck.vehicles.partition_point(other => (other.lane, other.front) < (lane, vehicle.rear))
  deck.vehicles[start..end]
}
