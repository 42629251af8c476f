import ./samples { vehicle }

fn lines_broken_by(load: [Text]) -> List<Int> {
  rules = [
    Rule { first: "paint", second: "paint", line: 1 },
    Rule { first: "hay", second: "fuel", line: 2 },
    Rule { first: "paint", second: "bleach", line: 3 },
    Rule { first: "fuel", second: "hay", line: 4 },
  ]
  find_bad_loads([vehicle("a", 0, 0, 5, load: load)], rules).map(bad => bad.rule_line)
}

test "any two groups of a load count, in either order" {
  expect lines_broken_by(["paint", "food", "bleach"]) == [3]
  expect lines_broken_by(["food", "bleach", "paint"]) == [3]
}

test "a rule that names one group twice says nothing about one vehicle" {
  expect lines_broken_by(["paint"]).is_empty()
  expect lines_broken_by(["paint", "hay"]).is_empty()
}

test "a load that breaks several rules is reported once, for the earliest" {
  expect lines_broken_by(["paint", "bleach", "fuel", "hay"]) == [2]
}
