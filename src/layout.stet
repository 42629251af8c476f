// Where on the deck each cargo group is, with the lanes at their real widths.
import ./areas { Area, Edge, Index, Item }
import ./deck { Length, Vehicle }

// `carriers` has an item for each vehicle that carries a group. Its id is the vehicle's index.
pub type Layout {
  pub readonly vehicles: ProofOnly<List<Vehicle>>,
  pub readonly widths: ProofOnly<List<Length>>,
  pub readonly carriers: Map<Text, Index>,
}
  claim every group, index in @carriers { are_carriers(index.items, group, @vehicles, @widths) }
  claim every vehicle in @vehicles {
    every group in vehicle.load { @carriers.has(group) }
  }

pub spec fn are_carriers(
  items: [Item],
  group: Text,
  vehicles: [Vehicle],
  widths: [Length],
) -> Bool {
  (every item in items {
    is_placed(item, vehicles, widths) and vehicles[item.id].load.has(group)
  })
    and every id, vehicle in vehicles {
      if vehicle.load.has(group) {
        any item in items { item.id == id }
      }
    }
}

pub spec fn is_placed(item: Item, vehicles: [Vehicle], widths: [Length]) -> Bool {
  item.id < vehicles.size and is_area_of(item.area, vehicles[item.id], widths)
}

// A vehicle counts as being as wide as its lane.
spec fn is_area_of(area: Area, vehicle: Vehicle, widths: [Length]) -> Bool {
  vehicle.lane < widths.size
    and area.front == vehicle.front.units
    and area.rear == vehicle.rear.units
    and area.left == width_up_to(vehicle.lane, widths)
    and area.right == width_up_to(vehicle.lane + 1, widths)
}

spec fn width_up_to(lane: Int, widths: [Length]) -> Int {
  claim 0 <= result <= max(lane, 0) * Int.max_value()

  if lane <= 0 or lane > widths.size {
    0
  } else {
    width_up_to(lane - 1, widths) + widths[lane - 1].units
  }
}

pub proof fn widths_between(low: Int, high: Int, widths: [Length]) {
  require 0 <= low <= high <= widths.size
  claim width_up_to(high, widths) - width_up_to(low, widths)
    == widths[low..high].sum(width => width.units)
  claim width_up_to(low, widths) + (high - low) <= width_up_to(high, widths)

  if low < high { widths_between(low, high - 1, widths) }
}

pub fn Layout.new(vehicles: [Vehicle], widths: [Length]) -> Layout {
  proved require every vehicle in vehicles { vehicle.lane < widths.size }
  claim result.vehicles == vehicles and result.widths == widths

  var carriers = Map<Text, Index>()
  for group, items in carriers_by_group(vehicles, widths) { carriers[group] = Index(items) }
  Layout { vehicles: proof_only(vehicles), widths: proof_only(widths), carriers }
}

spec fn listed_under(lists: Map<Text, List<Item>>, group: Text) -> [Item] {
  lists.get(group) else []
}

fn carriers_by_group(vehicles: [Vehicle], widths: [Length]) -> Map<Text, List<Item>> {
  proved require every vehicle in vehicles { vehicle.lane < widths.size }
  claim every group: Text {
    are_carriers(listed_under(result, group), group, vehicles, widths)
  }

  edges = lane_edges(widths)
  var lists = Map<Text, List<Item>>()
  for id, vehicle in vehicles {
    invariant every group: Text {
      are_carriers(listed_under(lists, group), group, vehicles[..id], widths)
    }

    area = Area {
      front: vehicle.front.units,
      rear: vehicle.rear.units,
      left: edges[vehicle.lane],
      right: edges[vehicle.lane + 1],
    }

    add_carrier(edit lists, vehicle.load, Item { id, area })
  }

  lists
}

fn add_carrier(edit lists: Map<Text, List<Item>>, load: [Text], item: Item) {
  claim every group: Text {
    every other: Item {
      listed_under(lists, group).has(other)
        == (listed_under(old lists, group).has(other) or (other == item and load.has(group)))
    }
  }

  for at, carried in load {
    invariant every group: Text {
      every other: Item {
        listed_under(lists, group).has(other)
          == (listed_under(old lists, group).has(other)
            or (other == item and load[..at].has(group)))
      }
    }

    lists.get_or_insert(carried, []).push(item)
  }
}

// Lane n lies between edges n and n + 1.
fn lane_edges(widths: [Length]) -> List<Edge> {
  claim result.size == widths.size + 1
    and every lane, edge in result { edge == width_up_to(lane, widths) }

  var edges: List<Edge> = [0]
  for lane, width in widths { edges.push(edges[lane] + width.units) }
  edges
}
