// Judges a loading plan by every rule, and puts a safe one's vehicles in unloading order.
import ./clashes
import ./deck { Collision, Deck, Metres, Vehicle, can_be_driven, none_collide }
import ./distances { gap_across, has_widths_for }
import ./loads { BadLoad, carries_both }
import ./rulebook { Rule, Table }
import ./segregation { Clash, breaks }
import ./trapping { Trap, none_trapped }
import ./urgency { is_in_turn }

pub type Fault = collision(Collision) | trap(Trap) | load(BadLoad) | clash(Clash)

pub data Unsafe { faults: List<Fault> }

pub spec fn is_safe(vehicles: [Vehicle], segregation: Table) -> Bool {
  none_collide(vehicles)
    and none_trapped(vehicles)
    and are_loads_allowed(vehicles, segregation)
    and is_segregated(vehicles, segregation)
}

spec fn are_loads_allowed(vehicles: [Vehicle], segregation: Table) -> Bool {
  every vehicle in vehicles {
    every rule in segregation.rules { not carries_both(vehicle, rule) }
  }
}

spec fn is_segregated(aboard: [Vehicle], segregation: Table) -> Bool {
  every a in aboard {
    every b in aboard {
      every rule in segregation.rules { not breaks(rule, a, b, aboard, segregation.lane_widths) }
    }
  }
}

pub spec fn is_real(fault: Fault, vehicles: [Vehicle], segregation: Table) -> Bool {
  match fault {
    :collision(pair) => pair.is_among(vehicles)
    :trap(trap) => trap.is_among(vehicles)
    :load(bad) => bad.is_among(vehicles, segregation.rules)
    :clash(clash) => clash.is_earliest_among(vehicles, segregation)
  }
}

// At each port the vehicles named in `urgent` leave as soon as they can, in that order. Then the
// lanes take turns in the order they were declared, each from its exit.
pub fn sequence(vehicles: [Vehicle], segregation: Table, urgent: [Text]) -> List<Vehicle>
    fails Unsafe {
  proved require has_widths_for(segregation, vehicles)
  claim succeeds == is_safe(vehicles, segregation)
  claim if succeeds { is_permutation(result, vehicles) and can_be_driven(result) }
  claim if succeeds { is_in_turn(result, urgent) }
  claim if fails Unsafe { faults: reported } {
    not reported.is_empty() and every fault in reported { is_real(fault, vehicles, segregation) }
  }

  // Who is next to whom has no clear answer until the collisions are mended.
  deck = Deck(vehicles) catch e {
    fail Unsafe { faults: e.all.map(pair => Fault.collision(pair)) }
  }

  faults = find_faults(deck, segregation)
  if not faults.is_empty() { fail Unsafe { faults } }
  urgency.in_turn(deck, urgent)
}

fn find_faults(deck: Deck, segregation: Table) -> List<Fault> {
  proved require has_widths_for(segregation, deck.vehicles)
  claim result.is_empty()
    == (none_trapped(deck.vehicles)
      and are_loads_allowed(deck.vehicles, segregation)
      and is_segregated(deck.vehicles, segregation))
  claim every fault in result { is_real(fault, deck.vehicles, segregation) }

  var faults = trapping.find_traps(deck).map(trap => Fault.trap(trap))
    + loads.find_bad_loads(deck.vehicles, segregation.rules).map(bad => Fault.load(bad))

  // There can be many clashes for each vehicle, so they're moved and not copied.
  found = clashes.find_clashes(deck, segregation)
  faults.reserve(found.size)
  for clash in take found { faults.push(:clash(clash)) }
  faults
}

// The rules only look at the deck as it's loaded. That's enough, since a vehicle that keeps two
// others apart never leaves before the one ahead of it.
pub proof fn no_port_leaves_forbidden_neighbors(
  vehicles: [Vehicle],
  segregation: Table,
  port: Int,
) {
  require is_safe(vehicles, segregation)
  claim is_segregated(vehicles.filter(vehicle => vehicle.port > port), segregation)
}

// The harm would be two dangerous loads within reach of each other. Take any two vehicles, in
// either order, and a point on each.
pub proof fn no_two_points_are_too_close(
  vehicles: [Vehicle],
  segregation: Table,
  rule: Rule,
  i: Size,
  j: Size,
  x: Metres,
  y: Metres,
) {
  require is_safe(vehicles, segregation), segregation.rules.has(rule)
  require i < vehicles.size, j < vehicles.size, i != j
  require vehicles[i].load.has(rule.first), vehicles[j].load.has(rule.second)
  require vehicles[i].front <= x <= vehicles[i].rear, vehicles[j].front <= y <= vehicles[j].rear
  claim if rule.distances is some(needed) {
    (x.units - y.units).abs() >= needed.along.units
      or gap_across(vehicles[i], vehicles[j], segregation.lane_widths) >= needed.across.units
  }
}

// Another would be a dangerous group that hides behind a harmless one. Leaving groups out of the
// loads never finds a fault that the whole loads passed with.
pub proof fn no_group_hides_another(whole: [Vehicle], partial: [Vehicle], segregation: Table) {
  require is_safe(whole, segregation), partial.size == whole.size
  require every at, vehicle in partial {
    vehicle.lane == whole[at].lane
      and vehicle.front == whole[at].front
      and vehicle.rear == whole[at].rear
      and every group in vehicle.load { whole[at].load.has(group) }
  }

  claim are_loads_allowed(partial, segregation) and is_segregated(partial, segregation)
}
