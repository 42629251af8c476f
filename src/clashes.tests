import ./rulebook { Distances, Rule }
import ./samples { carrier_of }

fn clashes(vehicles: [Vehicle]) -> List<Text> {
  segregation = Table {
    rules: [
      Rule { first: "fuel", second: "hay", line: 7 },
      Rule { first: "fireworks", second: "fireworks", line: 8 },
    ],
  }

  found = find_clashes(Deck(vehicles), segregation)
  found.map(clash => "{clash.first.name} {clash.second.name} {clash.rule_line}")
}

test "a rule holds whichever group is ahead, and across any gap" {
  expect clashes([carrier_of("fuel", 0, 0, 10), carrier_of("hay", 0, 10, 20)]) == ["fuel hay 7"]
  expect clashes([carrier_of("fuel", 0, 90, 99), carrier_of("hay", 0, 0, 10)]) == ["hay fuel 7"]
}

test "a vehicle in between separates two in a lane" {
  expect clashes([
    carrier_of("fuel", 0, 0, 10),
    carrier_of("car", 0, 10, 14),
    carrier_of("hay", 0, 14, 20),
  ]).is_empty()
}

test "a group is only kept from itself if a rule says so" {
  expect clashes([carrier_of("fuel", 0, 0, 10), carrier_of("fuel", 0, 10, 20)]).is_empty()
  expect clashes([carrier_of("fireworks", 0, 0, 10), carrier_of("fireworks", 1, 0, 10)])
    == ["fireworks fireworks 8"]
}

test "a millimetre of overlap at either end is alongside" {
  expect clashes([carrier_of("fuel", 0, 10, 20), carrier_of("hay", 1, 19.999, 30)])
    == ["fuel hay 7"]
  expect clashes([carrier_of("fuel", 0, 10, 20), carrier_of("hay", 1, 0, 10.001)]) == ["fuel hay 7"]
}

test "corner to corner isn't alongside" {
  expect clashes([
    carrier_of("fuel", 0, 10, 20),
    carrier_of("hay", 1, 0, 10),
    carrier_of("hay", 1, 20, 30),
  ]).is_empty()
}

test "a long vehicle is alongside every short one, on both sides" {
  vehicles = [
    carrier_of("hay", 0, 2, 4),
    carrier_of("fuel", 1, 0, 20),
    carrier_of("hay", 2, 1, 3),
    carrier_of("hay", 2, 9, 12),
  ]
  expect clashes(vehicles) == ["hay fuel 7", "fuel hay 7", "fuel hay 7"]
}

test "an empty lane separates the lanes beside it" {
  expect clashes([carrier_of("fuel", 0, 0, 10), carrier_of("hay", 2, 0, 10)]).is_empty()
}

test "a pair that breaks rules of both kinds is listed once, for the earliest" {
  (plain_line, distance_line) = each((1, 2), (2, 1))
  distances = Distances { along: 6, across: 3 }
  rules = [
    Rule { first: "fuel", second: "hay", line: plain_line },
    Rule { first: "hay", second: "fuel", line: distance_line, distances },
    Rule { first: "fuel", second: "hay", line: 3, distances },
  ]
  deck = Deck([carrier_of("fuel", 0, 0, 10), carrier_of("hay", 0, 12, 20)])
  expect find_clashes(deck, Table { rules, lane_widths: [3] }) is [only]
    and only.rule_line == 1
    and (only.kind == :nose_to_tail) == (plain_line == 1)
}
