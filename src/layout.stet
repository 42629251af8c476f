// Where on the deck each cargo group is, with the lanes at their real widths.
import ./areas { Area, Edge, Index, Item }
import ./deck { Length, Vehicle }

// `items` has one for each vehicle, whose index is its id. `carriers` lists the ids of those that
// carry each group.
pub type Layout {
  pub readonly vehicles: ProofOnly<List<Vehicle>>,
  pub readonly widths: ProofOnly<List<Length>>,
  pub readonly items: List<Item>,
  carriers: Carriers,
}
  claim @items.size == @vehicles.size
  claim every id, item in @items { item.id == id and is_placed(item, @vehicles, @widths) }
  claim lists_carriers(@carriers, @vehicles)

type Carriers = Map<Text, List<Size>>

pub spec fn are_carriers(
  items: [Item],
  group: Text,
  vehicles: [Vehicle],
  widths: [Length],
) -> Bool {
  (every item in items {
    is_placed(item, vehicles, widths) and vehicles[item.id].load.has(group)
  })
    and every id, vehicle in vehicles {
      if vehicle.load.has(group) {
        any item in items { item.id == id }
      }
    }
}

pub spec fn is_placed(item: Item, vehicles: [Vehicle], widths: [Length]) -> Bool {
  item.id < vehicles.size and is_area_of(item.area, vehicles[item.id], widths)
}

// A vehicle counts as being as wide as its lane.
spec fn is_area_of(area: Area, vehicle: Vehicle, widths: [Length]) -> Bool {
  vehicle.lane < widths.size
    and area.front == vehicle.front.units
    and area.rear == vehicle.rear.units
    and area.left == width_up_to(vehicle.lane, widths)
    and area.right == width_up_to(vehicle.lane + 1, widths)
}

spec fn width_up_to(lane: Int, widths: [Length]) -> Int {
  claim 0 <= result <= max(lane, 0) * Int.max_value()

  if lane <= 0 or lane > widths.size {
    0
  } else {
    width_up_to(lane - 1, widths) + widths[lane - 1].units
  }
}

pub proof fn widths_between(low: Int, high: Int, widths: [Length]) {
  require 0 <= low <= high <= widths.size
  claim width_up_to(high, widths) - width_up_to(low, widths)
    == widths[low..high].sum(width => width.units)
  claim width_up_to(low, widths) + (high - low) <= width_up_to(high, widths)

  if low < high { widths_between(low, high - 1, widths) }
}

pub fn Layout.new(vehicles: [Vehicle], widths: [Length]) -> Layout {
  proved require every vehicle in vehicles { vehicle.lane < widths.size }
  claim result.vehicles == vehicles and result.widths == widths

  edges = lane_edges(widths)
  var items = List<Item>(), carriers = Carriers()
  for id, vehicle in vehicles {
    area = Area {
      front: vehicle.front.units,
      rear: vehicle.rear.units,
      left: edges[vehicle.lane],
      right: edges[vehicle.lane + 1],
    }

    items.push(Item { id, area })
    add_carrier(edit carriers, vehicle.load, id)
  }

  Layout { vehicles: proof_only(vehicles), widths: proof_only(widths), items, carriers }
}

pub fn Layout.count(self, group: Text) -> Size { listed_under(@carriers, group).size }

pub fn Layout.index_of(self, group: Text) -> Index {
  claim are_carriers(result.items, group, @vehicles, @widths)

  Index(listed_under(@carriers, group).map(id => @items[id]))
}

fn listed_under(carriers: Carriers, group: Text) -> [Size] {
  from carriers

  carriers.get(group) else []
}

spec fn lists_carriers(carriers: Carriers, vehicles: [Vehicle]) -> Bool {
  every group: Text {
    every id: Size {
      listed_under(carriers, group).has(id) == (id < vehicles.size and vehicles[id].load.has(group))
    }
  }
}

fn add_carrier(edit carriers: Carriers, load: [Text], id: Size) {
  claim every group: Text {
    every other: Size {
      listed_under(carriers, group).has(other)
        == (listed_under(old carriers, group).has(other) or (other == id and load.has(group)))
    }
  }

  for at, carried in load {
    invariant every group: Text {
      every other: Size {
        listed_under(carriers, group).has(other)
          == (listed_under(old carriers, group).has(other)
            or (other == id and load[..at].has(group)))
      }
    }

    carriers.get_or_insert(carried, []).push(id)
  }
}

// Lane n lies between edges n and n + 1.
fn lane_edges(widths: [Length]) -> List<Edge> {
  claim result.size == widths.size + 1
    and every lane, edge in result { edge == width_up_to(lane, widths) }

  var edges: List<Edge> = [0]
  for lane, width in widths { edges.push(edges[lane] + width.units) }
  edges
}
