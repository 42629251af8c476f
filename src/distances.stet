// What it means to break a rule with distances, which keeps two vehicles apart whatever stands
// between them. nearby.stet finds the vehicles that do.
import ./deck { Length, Metres, Vehicle, are_level }
import ./rulebook { Distances, Rule, Table }

// Both gaps are in millimetres.
pub spec fn gap_along(a: Vehicle, b: Vehicle) -> Int {
  if are_level(a, b) { return 0 }
  if a.front < b.front { b.front.units - a.rear.units } else { a.front.units - b.rear.units }
}

pub spec fn gap_across(a: Vehicle, b: Vehicle, widths: [Length]) -> Int {
  between = widths.slice(min(a.lane, b.lane) + 1, max(a.lane, b.lane)) else []
  between.sum(width => width.units)
}

pub spec fn are_too_close(a: Vehicle, b: Vehicle, rule: Rule, widths: [Length]) -> Bool {
  rule.covers(a.load, b.load)
    and rule.distances is some(needed)
    and gap_along(a, b) < needed.along.units
    and gap_across(a, b, widths) < needed.across.units
}

pub spec fn has_widths_for(segregation: Table, vehicles: [Vehicle]) -> Bool {
  (every rule in segregation.rules { rule.distances is none })
    or every vehicle in vehicles { vehicle.lane < segregation.lane_widths.size }
}

// How far apart two vehicles are, and how far they'd have to be.
pub data Shortfall { along: Metres, across: Metres, needed: Distances }
