// Finds the neighbors that break a plain rule.
import ./deck { Deck, Vehicle }
import ./rulebook { Lookup, Rule, Table }
import ./segregation { Clash, are_alongside, are_nose_to_tail, has_all, has_pair }

pub fn find_neighbors(deck: Deck, segregation: Table) -> List<Clash> {
  claim every clash in result { clash.is_among(deck.vehicles, segregation) }
  claim every rule in segregation.rules {
    rule.distances is not none or has_all(result, rule, deck.vehicles, segregation.lane_widths)
  }

  plain = Lookup(segregation.rules.filter(rule => rule.distances is none))
  find_nose_to_tail(deck, plain) + find_alongside(deck, plain)
}

spec fn is_covered(clash: Clash, vehicles: [Vehicle], rules: [Rule]) -> Bool {
  vehicles.has(clash.first) and vehicles.has(clash.second) and any rule in rules {
    rule.line == clash.rule_line and rule.covers(clash.first.load, clash.second.load)
  }
}

spec fn has_if_covered(clashes: [Clash], a: Vehicle, b: Vehicle, rules: [Rule]) -> Bool {
  every rule in rules {
    if rule.covers(a.load, b.load) { has_pair(clashes, a, b, rule.line) }
  }
}

fn find_nose_to_tail(deck: Deck, plain: Lookup) -> List<Clash> {
  claim every clash in result {
    is_covered(clash, deck.vehicles, plain.rules)
      and clash.breach == :nose_to_tail
      and are_nose_to_tail(clash.first, clash.second, deck.vehicles)
  }

  claim every a in deck.vehicles {
    every b in deck.vehicles {
      if are_nose_to_tail(a, b, deck.vehicles) { has_if_covered(result, a, b, plain.rules) }
    }
  }

  vehicles = deck.vehicles
  var found = List<Clash>()
  for at in 1..vehicles.size {
    first = vehicles[at - 1]
    second = vehicles[at]
    if first.lane == second.lane and plain.earliest(first.load, second.load) is some(rule_line) {
      found.push(Clash { first, second, rule_line, breach: :nose_to_tail })
    }
  }

  found
}

fn find_alongside(deck: Deck, plain: Lookup) -> List<Clash> {
  claim every clash in result {
    is_covered(clash, deck.vehicles, plain.rules)
      and clash.breach == :alongside
      and are_alongside(clash.first, clash.second)
  }

  claim every a in deck.vehicles {
    every b in deck.vehicles {
      if are_alongside(a, b) { has_if_covered(result, a, b, plain.rules) }
    }
  }

  var found = List<Clash>()
  for first in deck.vehicles {
    beside = vehicles_alongside(deck, first)
    for seen, second in beside {
      invariant every b in beside[..seen] { has_if_covered(found, first, b, plain.rules) }

      if plain.earliest(first.load, second.load) is some(rule_line) {
        found.push(Clash { first, second, rule_line, breach: :alongside })
      }
    }
  }

  found
}

// Returns the vehicles in the next lane that are level with any part of this one.
fn vehicles_alongside(deck: Deck, vehicle: Vehicle) -> [Vehicle] {
  claim every other in result { deck.vehicles.has(other) and are_alongside(vehicle, other) }
  claim every other in deck.vehicles {
    if are_alongside(vehicle, other) { result.has(other) }
  }

  lane = vehicle.lane + 1
  start = deck.vehicles.partition_point(other => (other.lane, other.rear) <= (lane, vehicle.front))
  end = deck.vehicles.partition_point(other => (other.lane, other.front) < (lane, vehicle.rear))
  deck.vehicles[start..end]
}
