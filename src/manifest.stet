// Turns a consistent Draft into a Manifest, in which each vehicle's port and lane are numbers.
import ./consistency { find_mistakes, has_mistake, is_consistent }
import ./consistency/mentions { declares, index_by_name, is_declared_at }
import ./consistency/widths { needs_widths }
import ./deck { Length, Vehicle }
import ./problems { Rejected, blames }
import ./rulebook { Table }
import ./syntax { Declaration, Draft, Entry, Lane }

// A vehicle's port and lane are indexes into these lists.
pub data Manifest {
  ports: List<Declaration>,
  lanes: List<Lane>,
  segregation: Table,
  vehicles: List<Vehicle>,
  urgent: List<Text>,  // The name on each `urgent` line, in line order.
}

pub spec fn Manifest.has_places_for(self, vehicles: [Vehicle]) -> Bool {
  every vehicle in vehicles { vehicle.lane < @lanes.size and vehicle.port < @ports.size }
}

// True if no vehicle, rule or urgent name was lost, added or changed on its way from the draft.
pub spec fn Manifest.is_true_to(self, draft: Draft) -> Bool {
  @ports == draft.ports
    and @lanes == draft.lanes
    and @segregation.rules == draft.rules
    and are_widths_of(@segregation.lane_widths, draft)
    and @urgent == draft.urgent.map(urgent => urgent.name)
    and @vehicles.size == draft.vehicles.size
    and every at in 0..@vehicles.size { stands_for(@vehicles[at], draft.vehicles[at], draft) }
}

pub fn resolve(draft: Draft) -> Manifest fails Rejected {
  claim if succeeds { is_consistent(draft) and result.is_true_to(draft) }

  // The errors are on just the lines that have a mistake.
  claim if fails Rejected { problems: reported } {
    not reported.is_empty()
      and every place: Int? { blames(reported, place) == has_mistake(draft, place) }
  }

  problems = find_mistakes(draft)
  if not problems.is_empty() { fail Rejected.in_line_order(problems) }

  segregation = Table { rules: draft.rules, lane_widths: lane_widths(draft) }
  urgent = draft.urgent.map(mention => mention.name)
  Manifest {
    ports: draft.ports,
    lanes: draft.lanes,
    segregation,
    vehicles: vehicles_of(draft),
    urgent,
  }
}

spec fn stands_for(vehicle: Vehicle, entry: Entry, draft: Draft) -> Bool {
  vehicle.name == entry.name
    and vehicle.line == entry.line
    and vehicle.load.value == entry.load
    and vehicle.front == entry.front
    and vehicle.rear == entry.rear
    and is_declared_at(draft.lane_declarations(), vehicle.lane, entry.lane)
    and is_declared_at(draft.ports, vehicle.port, entry.port)
}

fn vehicles_of(draft: Draft) -> List<Vehicle> {
  proved require every entry in draft.vehicles {
    declares(draft.ports, entry.port) and declares(draft.lane_declarations(), entry.lane)
  }

  claim result.size == draft.vehicles.size
  claim every at in 0..result.size { stands_for(result[at], draft.vehicles[at], draft) }

  ports = index_by_name(draft.ports)
  lanes = index_by_name(draft.lane_declarations())
  draft.vehicles.map(entry => Vehicle {
    name: entry.name,
    line: entry.line,
    lane: lanes.get(entry.lane) else panic("every lane is declared"),
    front: entry.front,
    rear: entry.rear,
    port: ports.get(entry.port) else panic("every port is declared"),
    load: Frozen.of(entry.load),
  })
}

spec fn are_widths_of(widths: [Length], draft: Draft) -> Bool {
  if not needs_widths(draft) { return widths.is_empty() }
  widths.size == draft.lanes.size and every at, width in widths { draft.lanes[at].width == width }
}

fn lane_widths(draft: Draft) -> List<Length> {
  proved require if needs_widths(draft) {
    every lane in draft.lanes { lane.width is not none }
  }

  claim are_widths_of(result, draft)

  if draft.rules.all(rule => rule.distances is none) { return [] }
  draft.lanes.map(lane => lane.width else panic("every lane has a width"))
}
