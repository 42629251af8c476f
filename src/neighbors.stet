// Finds the neighbors that break a plain rule.
import ./deck { Deck, Vehicle }
import ./findings { Findings }
import ./lookup { Lookup }
import ./rulebook { Rule, Table }
import ./segregation { Clash, are_alongside, are_nose_to_tail, has_all, has_pair }

pub fn find_neighbors(edit found: Findings, deck: Deck, segregation: Table) {
  proved require found.is_for(deck, segregation)
  claim found.extends(old found)
  claim every rule in segregation.rules {
    rule.distances is not none
      or has_all(found.clashes, rule, deck.vehicles, segregation.lane_widths)
  }

  plain = Lookup(segregation.rules.filter(rule => rule.distances is none))
  find_nose_to_tail(edit found, deck, plain)
  find_alongside(edit found, deck, plain)
}

spec fn are_plain_rules_of(rules: [Rule], segregation: Table) -> Bool {
  every rule in rules { segregation.rules.has(rule) and rule.distances is none }
}

spec fn has_if_covered(clashes: [Clash], a: Vehicle, b: Vehicle, rules: [Rule]) -> Bool {
  every rule in rules {
    if rule.covers(a.load, b.load) { has_pair(clashes, a, b, rule.line) }
  }
}

fn find_nose_to_tail(edit found: Findings, deck: Deck, plain: Lookup) {
  proved require found.deck.vehicles == deck.vehicles
  proved require are_plain_rules_of(plain.rules, found.segregation)
  claim found.extends(old found)
  claim every a in deck.vehicles {
    every b in deck.vehicles {
      if are_nose_to_tail(a, b, deck.vehicles) { has_if_covered(found.clashes, a, b, plain.rules) }
    }
  }

  for at in 1..deck.vehicles.size {
    invariant every i in 1..at {
      deck.vehicles[i - 1].lane != deck.vehicles[i].lane
        or has_if_covered(found.clashes, deck.vehicles[i - 1], deck.vehicles[i], plain.rules)
    }

    first = deck.vehicles[at - 1]
    second = deck.vehicles[at]
    if first.lane == second.lane and plain.earliest(first.load, second.load) is some(rule_line) {
      found.add(at - 1, at, rule_line, :nose_to_tail)
    }
  }
}

fn find_alongside(edit found: Findings, deck: Deck, plain: Lookup) {
  proved require found.deck.vehicles == deck.vehicles
  proved require are_plain_rules_of(plain.rules, found.segregation)
  claim found.extends(old found)
  claim every a in deck.vehicles {
    every b in deck.vehicles {
      if are_alongside(a, b) { has_if_covered(found.clashes, a, b, plain.rules) }
    }
  }

  for at, first in deck.vehicles {
    invariant every a in deck.vehicles[..at] {
      every b in deck.vehicles {
        if are_alongside(a, b) { has_if_covered(found.clashes, a, b, plain.rules) }
      }
    }

    spec before = found
    (start, end) = range_alongside(deck, first)
    for other in start..end {
      invariant found.extends(before)
      invariant every b in deck.vehicles[start..other] {
        has_if_covered(found.clashes, first, b, plain.rules)
      }

      if plain.earliest(first.load, deck.vehicles[other].load) is some(rule_line) {
        found.add(at, other, rule_line, :alongside)
      }
    }
  }
}

// Returns the start and end of the vehicles in the next lane that are level with any part of this
// one.
fn range_alongside(deck: Deck, vehicle: Vehicle) -> (Size, Size) {
  claim result.0 <= result.1 <= deck.vehicles.size
  claim every at, other in deck.vehicles {
    are_alongside(vehicle, other) == (result.0 <= at < result.1)
  }

  lane = vehicle.lane + 1
  start = deck.vehicles.partition_point(other => (other.lane, other.rear) <= (lane, vehicle.front))
  end = deck.vehicles.partition_point(other => (other.lane, other.front) < (lane, vehicle.rear))
  (start, end)
}
