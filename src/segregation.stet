// The rule that two vehicles whose cargo groups are segregated have to be kept apart.
import ./deck { Deck, Length, Metres, Vehicle, are_level, is_ahead }
import ./distances { Shortfall, are_too_close, gap_across, gap_along, has_widths_for }
import ./rulebook { Lookup, Rule, Table }

// However wide the gap is, only another vehicle separates two in the same lane.
pub spec fn are_nose_to_tail(a: Vehicle, b: Vehicle, aboard: [Vehicle]) -> Bool {
  is_ahead(a, b) and every other in aboard { not (is_ahead(a, other) and is_ahead(other, b)) }
}

pub spec fn are_alongside(a: Vehicle, b: Vehicle) -> Bool {
  a.lane + 1 == b.lane and are_level(a, b)
}

// `a` is the one that's ahead, or in the earlier lane. `widths` are the lanes'.
pub spec fn breaks(
  rule: Rule,
  a: Vehicle,
  b: Vehicle,
  aboard: [Vehicle],
  widths: [Length],
) -> Bool {
  if rule.distances is none {
    rule.covers(a.load, b.load) and (are_nose_to_tail(a, b, aboard) or are_alongside(a, b))
  } else {
    (a.lane < b.lane or is_ahead(a, b)) and are_too_close(a, b, rule, widths)
  }
}

pub type Breach = nose_to_tail | alongside | too_close(Shortfall)

// `first` is the one that's ahead, or in the earlier lane.
pub data Clash { first: Vehicle, second: Vehicle, rule_line: Int, breach: Breach }

// True if the two vehicles break the rule on that line, in the way that the clash says.
spec fn Clash.is_among(self, vehicles: [Vehicle], segregation: Table) -> Bool {
  vehicles.has(@first) and vehicles.has(@second) and any rule in segregation.rules {
    rule.line == @rule_line
      and breaks(rule, @first, @second, vehicles, segregation.lane_widths)
      and match @breach {
        :nose_to_tail => rule.distances is none and are_nose_to_tail(@first, @second, vehicles)
        :alongside => rule.distances is none and are_alongside(@first, @second)
        :too_close(shortfall) => rule.distances == shortfall.needed
          and shortfall.along.units == gap_along(@first, @second)
          and shortfall.across.units == gap_across(@first, @second, segregation.lane_widths)
      }
  }
}

pub spec fn Clash.is_earliest_among(self, vehicles: [Vehicle], segregation: Table) -> Bool {
  @is_among(vehicles, segregation) and every rule in segregation.rules {
    if breaks(rule, @first, @second, vehicles, segregation.lane_widths) { @rule_line <= rule.line }
  }
}

// True if the pair is listed for that line or an earlier one.
spec fn has_pair(clashes: [Clash], a: Vehicle, b: Vehicle, line: Int) -> Bool {
  any clash in clashes {
    clash.first == a and clash.second == b and clash.rule_line <= line
  }
}

spec fn has_all(clashes: [Clash], rule: Rule, vehicles: [Vehicle], widths: [Length]) -> Bool {
  every a in vehicles {
    every b in vehicles {
      if breaks(rule, a, b, vehicles, widths) { has_pair(clashes, a, b, rule.line) }
    }
  }
}

spec fn has_no_pair_twice(clashes: [Clash]) -> Bool {
  every j in 0..clashes.size {
    every i in 0..j {
      clashes[i].first != clashes[j].first or clashes[i].second != clashes[j].second
    }
  }
}

// Lists each pair that breaks any rule once. Those that share a lane come first.
pub fn find_clashes(deck: Deck, segregation: Table) -> List<Clash> {
  proved require has_widths_for(segregation, deck.vehicles)
  claim every clash in result { clash.is_earliest_among(deck.vehicles, segregation) }
  claim every rule in segregation.rules {
    has_all(result, rule, deck.vehicles, segregation.lane_widths)
  }

  claim has_no_pair_twice(result)

  kept = earliest_of_each_pair(find_by_any_rule(deck, segregation))
  prove every clash in kept { clash.is_among(deck.vehicles, segregation) }
  kept
}

fn find_by_any_rule(deck: Deck, segregation: Table) -> List<Clash> {
  proved require has_widths_for(segregation, deck.vehicles)
  claim every clash in result { clash.is_among(deck.vehicles, segregation) }
  claim every rule in segregation.rules {
    has_all(result, rule, deck.vehicles, segregation.lane_widths)
  }

  find_neighbors(deck, segregation) + find_too_close(deck, segregation)
}

fn earliest_of_each_pair(take clashes: List<Clash>) -> List<Clash> {
  claim every clash in result { (old clashes).has(clash) }
  claim every clash in old clashes {
    any kept in result {
      kept.places() == clash.places() and kept.rule_line <= clash.rule_line
    }
  }

  claim every j in 0..result.size {
    every i in 0..j { result[i].places() < result[j].places() }
  }

  clashes.sort_by(clash => (clash.places(), clash.rule_line))
  proof first_of_each_is_earliest(clashes)
  clashes.dedup_by(clash => clash.places())
  clashes
}

proof fn first_of_each_is_earliest(clashes: [Clash]) {
  require every j in 0..clashes.size {
    every i in 0..j {
      (clashes[i].places(), clashes[i].rule_line) <= (clashes[j].places(), clashes[j].rule_line)
    }
  }

  spec firsts = clashes.deduped_by(clash => clash.places())
  claim every clash in firsts { clashes.has(clash) }
  claim every clash in clashes {
    any kept in firsts {
      kept.places() == clash.places() and kept.rule_line <= clash.rule_line
    }
  }

  claim every j in 0..firsts.size {
    every i in 0..j { firsts[i].places() < firsts[j].places() }
  }

  if clashes.size > 0 { first_of_each_is_earliest(clashes[..clashes.size - 1]) }
}

// No two vehicles on a deck have the same lane and front, so this tells the pairs apart.
fn Clash.places(self) -> (Bool, Size, Metres, Size, Metres) {
  (@first.lane != @second.lane, @first.lane, @first.front, @second.lane, @second.front)
}

fn find_too_close(deck: Deck, segregation: Table) -> List<Clash> {
  proved require has_widths_for(segregation, deck.vehicles)
  claim every clash in result { clash.is_among(deck.vehicles, segregation) }
  claim every rule in segregation.rules {
    rule.distances is none or has_all(result, rule, deck.vehicles, segregation.lane_widths)
  }

  distances.find_too_close(deck, segregation).map(pair => Clash {
    first: deck.vehicles[pair.first],
    second: deck.vehicles[pair.second],
    rule_line: pair.rule_line,
    breach: :too_close(pair.shortfall),
  })
}

fn find_neighbors(deck: Deck, segregation: Table) -> List<Clash> {
  claim every clash in result { clash.is_among(deck.vehicles, segregation) }
  claim every rule in segregation.rules {
    rule.distances is not none or has_all(result, rule, deck.vehicles, segregation.lane_widths)
  }

  plain = Lookup(segregation.rules.filter(rule => rule.distances is none))
  find_nose_to_tail(deck, plain) + find_alongside(deck, plain)
}

spec fn Clash.is_covered(self, vehicles: [Vehicle], rules: [Rule]) -> Bool {
  vehicles.has(@first) and vehicles.has(@second) and any rule in rules {
    rule.line == @rule_line and rule.covers(@first.load, @second.load)
  }
}

spec fn has_if_covered(clashes: [Clash], a: Vehicle, b: Vehicle, rules: [Rule]) -> Bool {
  every rule in rules {
    if rule.covers(a.load, b.load) { has_pair(clashes, a, b, rule.line) }
  }
}

fn find_nose_to_tail(deck: Deck, plain: Lookup) -> List<Clash> {
  claim every clash in result {
    clash.is_covered(deck.vehicles, plain.rules)
      and clash.breach == :nose_to_tail
      and are_nose_to_tail(clash.first, clash.second, deck.vehicles)
  }

  claim every a in deck.vehicles {
    every b in deck.vehicles {
      if are_nose_to_tail(a, b, deck.vehicles) { has_if_covered(result, a, b, plain.rules) }
    }
  }

  vehicles = deck.vehicles
  var found = List<Clash>()
  for at in 1..vehicles.size {
    first = vehicles[at - 1]
    second = vehicles[at]
    if first.lane == second.lane and plain.earliest(first.load, second.load) is some(rule_line) {
      found.push(Clash { first, second, rule_line, breach: :nose_to_tail })
    }
  }

  found
}

fn find_alongside(deck: Deck, plain: Lookup) -> List<Clash> {
  claim every clash in result {
    clash.is_covered(deck.vehicles, plain.rules)
      and clash.breach == :alongside
      and are_alongside(clash.first, clash.second)
  }

  claim every a in deck.vehicles {
    every b in deck.vehicles {
      if are_alongside(a, b) { has_if_covered(result, a, b, plain.rules) }
    }
  }

  var found = List<Clash>()
  for first in deck.vehicles {
    beside = vehicles_alongside(deck, first)
    for seen, second in beside {
      invariant every b in beside[..seen] { has_if_covered(found, first, b, plain.rules) }

      if plain.earliest(first.load, second.load) is some(rule_line) {
        found.push(Clash { first, second, rule_line, breach: :alongside })
      }
    }
  }

  found
}

// Returns the vehicles in the next lane that are level with any part of this one.
fn vehicles_alongside(deck: Deck, vehicle: Vehicle) -> [Vehicle] {
  claim every other in result { deck.vehicles.has(other) and are_alongside(vehicle, other) }
  claim every other in deck.vehicles {
    if are_alongside(vehicle, other) { result.has(other) }
  }

  lane = vehicle.lane + 1
  start = deck.vehicles.partition_point(other => (other.lane, other.rear) <= (lane, vehicle.front))
  end = deck.vehicles.partition_point(other => (other.lane, other.front) < (lane, vehicle.rear))
  deck.vehicles[start..end]
}
