// The rules that keep two vehicles some distance apart, whatever stands between them.
import ./areas { Area, Index, Item }
import ./deck { Deck, Length, Metres, Vehicle, are_level }
import ./rulebook { Distances, Rule, Table }

// Both gaps are in millimetres.
pub spec fn gap_along(a: Vehicle, b: Vehicle) -> Int {
  if are_level(a, b) { return 0 }
  if a.front < b.front { b.front.units - a.rear.units } else { a.front.units - b.rear.units }
}

pub spec fn gap_across(a: Vehicle, b: Vehicle, widths: [Length]) -> Int {
  between = widths.slice(min(a.lane, b.lane) + 1, max(a.lane, b.lane)) else []
  between.sum(width => width.units)
}

pub spec fn are_too_close(a: Vehicle, b: Vehicle, rule: Rule, widths: [Length]) -> Bool {
  rule.covers(a.load, b.load)
    and rule.distances is some(needed)
    and gap_along(a, b) < needed.along.units
    and gap_across(a, b, widths) < needed.across.units
}

pub spec fn has_widths_for(segregation: Table, vehicles: [Vehicle]) -> Bool {
  (every rule in segregation.rules { rule.distances is none })
    or every vehicle in vehicles { vehicle.lane < segregation.lane_widths.size }
}

// How far apart two vehicles are, and how far they'd have to be.
pub data Shortfall { along: Metres, across: Metres, needed: Distances }

// `first` and `second` are indexes into a deck's vehicles.
pub data TooClose { first: Size, second: Size, rule_line: Int, shortfall: Shortfall }

// A pair may be listed more than once, if it breaks several rules or both carry both groups.
pub fn find_too_close(deck: Deck, segregation: Table) -> List<TooClose> {
  proved require has_widths_for(segregation, deck.vehicles)

  var found = List<TooClose>()
  rules = segregation.rules.filter(rule => rule.distances is not none)
  if rules.is_empty() { return found }

  carriers = index_by_group(deck.vehicles, segregation.lane_widths)
  for (first, second), alike in rules.group_by(rule => (rule.first, rule.second)) {
    if carriers.get(first) is some(a) and carriers.get(second) is some(b) {
      found += if a.items.size <= b.items.size {
        search(a.items, b, alike)
      } else {
        search(b.items, a, alike)
      }
    }
  }

  found
}

// Returns where the vehicles that carry each group stand. Each is as wide as its lane.
fn index_by_group(vehicles: [Vehicle], widths: [Length]) -> Map<Text, Index> {
  proved require every vehicle in vehicles { vehicle.lane < widths.size }

  edges = lane_edges(widths)
  var carriers = Map<Text, List<Item>>()
  for id, vehicle in vehicles {
    area = Area {
      front: vehicle.front.units,
      rear: vehicle.rear.units,
      left: edges[vehicle.lane],
      right: edges[vehicle.lane + 1],
    }

    for group in vehicle.load { carriers.get_or_insert(group, []).push(Item { id, area }) }
  }

  var indexes = Map<Text, Index>()
  for group, items in carriers { indexes[group] = Index(items) }
  indexes
}

// Lane n lies between edges n and n + 1.
fn lane_edges(widths: [Length]) -> List<i128> {
  var edges: List<i128> = [0]
  for lane, width in widths { edges.push(edges[lane] + width.units) }
  edges
}

// The rules all name the same two groups, so one search at their furthest reach serves them all.
fn search(items: [Item], others: Index, rules: [Rule]) -> List<TooClose> {
  var along = 0, across = 0
  for rule in rules {
    if rule.distances is some(needed) {
      along = max(along, needed.along.units)
      across = max(across, needed.across.units)
    }
  }

  var found = List<TooClose>()
  for item in items {
    surroundings = Area {
      front: item.area.front - along,
      rear: item.area.rear + along,
      left: item.area.left - across,
      right: item.area.right + across,
    }

    for other in others.overlapping(surroundings) {
      if earliest_breach(item, other, rules) is some(pair) { found.push(pair) }
    }
  }

  found
}

fn earliest_breach(a: Item, b: Item, rules: [Rule]) -> TooClose? {
  if a.id == b.id { return none }
  along = max(max(a.area.front, b.area.front) - min(a.area.rear, b.area.rear), 0)
  across = max(max(a.area.left, b.area.left) - min(a.area.right, b.area.right), 0)
  rule = try rules
    .filter(rule => rule.distances is some(d) and along < d.along.units and across < d.across.units)
    .min_by(rule => rule.line)
  TooClose {
    first: min(a.id, b.id),
    second: max(a.id, b.id),
    rule_line: rule.line,
    shortfall: Shortfall {
      along: Metres.units(Int(along)),
      across: Metres.units(Int(across)),
      needed: try rule.distances,
    },
  }
}
