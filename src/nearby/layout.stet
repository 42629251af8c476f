// Where on the deck each cargo group is, with the lanes at their real widths.
import ../deck { Length, Vehicle }
import ../distances { gap_across, gap_along }
import ./areas { Area, Edge, Footprint, Index }

// `footprints` has one for each vehicle, in the same order. `carriers` lists the ids of those that
// carry each group.
pub type Layout {
  pub readonly vehicles: ProofOnly<List<Vehicle>>,
  pub readonly widths: ProofOnly<List<Length>>,
  pub readonly footprints: List<Footprint>,
  carriers: Carriers,
}
  claim @footprints.size == @vehicles.size
  claim every id, footprint in @footprints {
    footprint.id == id and is_placed(footprint, @vehicles, @widths)
  }
  claim lists_carriers(@carriers, @vehicles)

type Carriers = Map<Text, List<Size>>

pub spec fn are_carriers(
  footprints: [Footprint],
  group: Text,
  vehicles: [Vehicle],
  widths: [Length],
) -> Bool {
  (every footprint in footprints {
    is_placed(footprint, vehicles, widths) and vehicles[footprint.id].load.has(group)
  })
    and every id, vehicle in vehicles {
      if vehicle.load.has(group) {
        any footprint in footprints { footprint.id == id }
      }
    }
}

pub spec fn is_placed(footprint: Footprint, vehicles: [Vehicle], widths: [Length]) -> Bool {
  footprint.id < vehicles.size and is_area_of(footprint.area, vehicles[footprint.id], widths)
}

// A vehicle counts as being as wide as its lane.
spec fn is_area_of(area: Area, vehicle: Vehicle, widths: [Length]) -> Bool {
  vehicle.lane < widths.size
    and area.front == vehicle.front.units
    and area.rear == vehicle.rear.units
    and area.left == width_up_to(vehicle.lane, widths)
    and area.right == width_up_to(vehicle.lane + 1, widths)
}

spec fn width_up_to(lane: Int, widths: [Length]) -> Int {
  claim 0 <= result <= max(lane, 0) * Int.max_value()

  if lane <= 0 or lane > widths.size {
    0
  } else {
    width_up_to(lane - 1, widths) + widths[lane - 1].units
  }
}

proof fn widths_between(low: Int, high: Int, widths: [Length]) {
  require 0 <= low <= high <= widths.size
  claim width_up_to(high, widths) - width_up_to(low, widths)
    == widths[low..high].sum(width => width.units)
  claim width_up_to(low, widths) + (high - low) <= width_up_to(high, widths)

  if low < high { widths_between(low, high - 1, widths) }
}

pub fn Layout.new(vehicles: [Vehicle], widths: [Length]) -> Layout {
  proved require every vehicle in vehicles { vehicle.lane < widths.size }
  claim result.vehicles == vehicles and result.widths == widths

  edges = lane_edges(widths)
  var footprints = List<Footprint>(), carriers = Carriers()
  for id, vehicle in vehicles {
    area = Area {
      front: vehicle.front.units,
      rear: vehicle.rear.units,
      left: edges[vehicle.lane],
      right: edges[vehicle.lane + 1],
    }

    footprints.push(Footprint { id, area })
    add_carrier(edit carriers, vehicle.load, id)
  }

  Layout { vehicles: proof_only(vehicles), widths: proof_only(widths), footprints, carriers }
}

pub fn Layout.count(self, group: Text) -> Size { listed_under(@carriers, group).size }

pub fn Layout.index_of(self, group: Text) -> Index {
  claim are_carriers(result.footprints, group, @vehicles, @widths)

  Index(listed_under(@carriers, group).map(id => @footprints[id]))
}

fn listed_under(carriers: Carriers, group: Text) -> [Size] {
  from carriers

  carriers.get(group) else []
}

spec fn lists_carriers(carriers: Carriers, vehicles: [Vehicle]) -> Bool {
  every group: Text {
    every id: Size {
      listed_under(carriers, group).has(id) == (id < vehicles.size and vehicles[id].load.has(group))
    }
  }
}

fn add_carrier(edit carriers: Carriers, load: [Text], id: Size) {
  claim every group: Text {
    every other: Size {
      listed_under(carriers, group).has(other)
        == (listed_under(old carriers, group).has(other) or (other == id and load.has(group)))
    }
  }

  for at, carried in load {
    invariant every group: Text {
      every other: Size {
        listed_under(carriers, group).has(other)
          == (listed_under(old carriers, group).has(other)
            or (other == id and load[..at].has(group)))
      }
    }

    carriers.get_or_insert(carried, []).push(id)
  }
}

// Lane n lies between edges n and n + 1.
fn lane_edges(widths: [Length]) -> List<Edge> {
  claim result.size == widths.size + 1
    and every lane, edge in result { edge == width_up_to(lane, widths) }

  var edges: List<Edge> = [0]
  for lane, width in widths { edges.push(edges[lane] + width.units) }
  edges
}

// True if the two areas are as far apart as their vehicles.
pub spec fn has_gaps(layout: Layout, a: Footprint, b: Footprint) -> Bool {
  gaps = a.area.gaps_to(b.area)
  a.id < layout.vehicles.size
    and b.id < layout.vehicles.size
    and gaps.along == gap_along(layout.vehicles[a.id], layout.vehicles[b.id])
    and gaps.across == gap_across(layout.vehicles[a.id], layout.vehicles[b.id], layout.widths)
}

pub proof fn gaps_between_areas(layout: Layout, a: Footprint, b: Footprint) {
  require is_placed(a, layout.vehicles, layout.widths), is_placed(b, layout.vehicles, layout.widths)
  claim has_gaps(layout, a, b)

  low = min(layout.vehicles[a.id].lane, layout.vehicles[b.id].lane)
  high = max(layout.vehicles[a.id].lane, layout.vehicles[b.id].lane)
  if low < high { widths_between(low + 1, high, layout.widths) }
}
