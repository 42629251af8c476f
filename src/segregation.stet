// The rule that vehicles whose cargo groups are segregated may not be neighbors.
import ./deck { Deck, Vehicle, are_level, is_ahead }

// Maps two groups, in the order that they were written, to the line that segregates them.
pub data Table { rules: Map<(Text, Text), Int> }

pub spec fn Table.forbids(self, a: Vehicle, b: Vehicle) -> Bool {
  @rules.has((a.group, b.group)) or @rules.has((b.group, a.group))
}

pub spec fn Table.forbids_on(self, line: Int, a: Vehicle, b: Vehicle) -> Bool {
  @rules.get((a.group, b.group)) == line or @rules.get((b.group, a.group)) == line
}

fn Table.rule_line(self, a: Vehicle, b: Vehicle) -> Int? {
  claim (result is not none) == @forbids(a, b)
  claim if result is some(line) { @forbids_on(line, a, b) }

  @rules.get((a.group, b.group)) else @rules.get((b.group, a.group))
}

// However wide the gap is, only another vehicle separates two in the same lane.
pub spec fn are_nose_to_tail(a: Vehicle, b: Vehicle, aboard: [Vehicle]) -> Bool {
  is_ahead(a, b) and every other in aboard { not (is_ahead(a, other) and is_ahead(other, b)) }
}

pub spec fn are_alongside(a: Vehicle, b: Vehicle) -> Bool {
  a.lane + 1 == b.lane and are_level(a, b)
}

// `first` is the one that's ahead, or in the earlier lane.
pub data Clash { first: Vehicle, second: Vehicle, rule_line: Int }

pub spec fn Clash.is_among(self, vehicles: [Vehicle], segregation: Table) -> Bool {
  vehicles.has(@first)
    and vehicles.has(@second)
    and segregation.forbids_on(@rule_line, @first, @second)
}

pub spec fn has_pair(clashes: [Clash], a: Vehicle, b: Vehicle) -> Bool {
  any clash in clashes { clash.first == a and clash.second == b }
}

pub fn find_nose_to_tail(deck: Deck, segregation: Table) -> List<Clash> {
  claim every clash in result {
    clash.is_among(deck.vehicles, segregation)
      and are_nose_to_tail(clash.first, clash.second, deck.vehicles)
  }

  claim every a in deck.vehicles {
    every b in deck.vehicles {
      if are_nose_to_tail(a, b, deck.vehicles) and segregation.forbids(a, b) {
        has_pair(result, a, b)
      }
    }
  }

  vehicles = deck.vehicles
  var found = List<Clash>()
  for at in 1..vehicles.size {
    first = vehicles[at - 1]
    second = vehicles[at]
    if first.lane == second.lane and segregation.rule_line(first, second) is some(rule_line) {
      found.push(Clash { first, second, rule_line })
    }
  }

  found
}

pub fn find_alongside(deck: Deck, segregation: Table) -> List<Clash> {
  claim every clash in result {
    clash.is_among(deck.vehicles, segregation) and are_alongside(clash.first, clash.second)
  }

  claim every a in deck.vehicles {
    every b in deck.vehicles {
      if are_alongside(a, b) and segregation.forbids(a, b) { has_pair(result, a, b) }
    }
  }

  var found = List<Clash>()
  for first in deck.vehicles {
    beside = vehicles_alongside(deck, first)
    for seen, second in beside {
      invariant every b in beside[..seen] {
        if segregation.forbids(first, b) { has_pair(found, first, b) }
      }

      if segregation.rule_line(first, second) is some(rule_line) {
        found.push(Clash { first, second, rule_line })
      }
    }
  }

  found
}

// Returns the vehicles in the next lane that are level with any part of this one.
fn vehicles_alongside(deck: Deck, vehicle: Vehicle) -> [Vehicle] {
  claim every other in result { deck.vehicles.has(other) and are_alongside(vehicle, other) }
  claim every other in deck.vehicles {
    if are_alongside(vehicle, other) { result.has(other) }
  }

  lane = vehicle.lane + 1
  start = deck.vehicles.partition_point(other => (other.lane, other.rear) <= (lane, vehicle.front))
  end = deck.vehicles.partition_point(other => (other.lane, other.front) < (lane, vehicle.rear))
  deck.vehicles[start..end]
}
