import ./deck { Length }
import ./rulebook { Distances }
import ./samples { carrier_of, vehicle }

fn apart(first: Str, second: Str, along: Length, across: Length, line: Int = 7) -> Rule {
  Rule { first, second, line, distances: Distances { along, across } }
}

fn too_close(
  vehicles: [Vehicle],
  rules: [Rule],
  lane_widths: [Length] = [3, 3, 2.999, 3, 3],
) -> List<Text> {
  deck = Deck(vehicles)
  segregation = Table { rules, lane_widths }
  var found = Findings(deck, segregation)
  find_too_close(edit found, deck, segregation)
  found.clashes.map(clash => {
    :too_close(gaps) = clash.kind else panic("no plain rule was tried")
    "{clash.first.name} {clash.second.name} {gaps.along} {gaps.across} line {clash.rule_line}"
  })
}

test "the distance along is enough when it's met exactly, at either end" {
  rules = [apart("fuel", "hay", 6, 3)]
  fuel = carrier_of("fuel", 0, 20, 30)
  expect too_close([fuel, carrier_of("hay", 0, 36, 40), carrier_of("hay", 1, 0, 14)], rules)
    .is_empty()
  expect too_close([fuel, carrier_of("hay", 0, 35.999, 40)], rules)
    == ["fuel hay 5.999 0.000 line 7"]
  expect too_close([fuel, carrier_of("hay", 1, 0, 14.001)], rules)
    == ["fuel hay 5.999 0.000 line 7"]
}

test "the distance across counts the lanes between, and neither vehicle's own" {
  rules = [apart("fuel", "hay", 6, 3)]
  expect too_close([carrier_of("fuel", 0, 0, 9), carrier_of("hay", 2, 0, 9)], rules).is_empty()
  expect too_close([carrier_of("fuel", 3, 0, 9), carrier_of("hay", 1, 4, 5)], rules)
    == ["hay fuel 0.000 2.999 line 7"]
}

test "vehicles in between never help" {
  vehicles = [
    carrier_of("hay", 0, 0, 10),
    carrier_of("car", 0, 10, 12),
    carrier_of("car", 1, 0, 30),
    carrier_of("fuel", 2, 12, 20),
  ]
  expect too_close(vehicles, [apart("fuel", "hay", 6, 6)]) == ["hay fuel 2.000 3.000 line 7"]
}

test "a vehicle is never too close to itself" {
  expect too_close([carrier_of("gas", 0, 0, 10)], [apart("gas", "gas", 6, 3)]).is_empty()
}

test "each rule on two groups is judged by its own two distances" {
  rules = [apart("fuel", "hay", 48, 3, line: 1), apart("fuel", "hay", 6, 12, line: 2)]
  fuel = carrier_of("fuel", 0, 0, 10)
  expect too_close([fuel, carrier_of("hay", 2, 16, 20)], rules).is_empty()
  expect too_close([fuel, carrier_of("hay", 2, 15, 20)], rules) == ["fuel hay 5.000 3.000 line 2"]
  expect too_close([fuel, carrier_of("hay", 1, 15, 20)], rules) == ["fuel hay 5.000 0.000 line 1"]
}

test "the widths may add up to more than any one measure can be" {
  most: Length = 9223372036854775.807
  vehicles = [
    carrier_of("fuel", 0, 0, 1),
    carrier_of("fuel", 2, 0, 1),
    carrier_of("hay", 4, most - 1, most),
  ]
  expect too_close(vehicles, [apart("fuel", "hay", most, most)], [most, most, most, 1, most])
    == ["fuel hay 9223372036854773.807 1.000 line 7"]
}

test "a pair is found once, however many rules it breaks" {
  a = vehicle("a", 0, 0, 5, load: ["a0", "a1"])
  b = vehicle("b", 1, 0, 5, load: ["b0", "b1"])
  rules = [
    apart("a1", "b0", 48, 48, line: 1),
    apart("a0", "b0", 48, 48, line: 2),
    apart("a0", "b1", 48, 48, line: 3),
    apart("b1", "a1", 48, 48, line: 4),
  ]
  expect too_close([a, b], rules) == ["a b 0.000 0.000 line 1"]
}

test "a load keeps as far from a group as the rules on its own groups say" {
  rules = [apart("fuel", "hay", 48, 3, line: 1), apart("hay", "paint", 6, 12, line: 2)]
  hay = [carrier_of("hay", 1, 30, 40), carrier_of("hay", 3, 0, 10), carrier_of("hay", 3, 30, 40)]
  fuel = carrier_of("fuel", 0, 0, 10)
  expect too_close(hay + [fuel], rules) == ["fuel hay 20.000 0.000 line 1"]
  expect too_close(hay + [carrier_of("paint", 0, 0, 10)], rules) == ["paint hay 0.000 5.999 line 2"]
  expect too_close(hay + [vehicle("fuel", 0, 0, 10, load: ["paint", "fuel"])], rules).sorted()
    == ["fuel hay 0.000 5.999 line 2", "fuel hay 20.000 0.000 line 1"]
}
