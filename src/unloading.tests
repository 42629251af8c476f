import ./rulebook { Rule }
import ./samples { vehicle }

fn fuel_and_hay() -> Table {
  Table { rules: [Rule { first: "fuel", second: "hay", line: 1 }] }
}

fn faults_of(vehicles: [Vehicle]) -> List<Fault> {
  _ = sequence(vehicles, fuel_and_hay(), []) catch e { return e.faults }
  []
}

test "vehicles leave port by port, then lane by lane, then from the exit" {
  vehicles = [
    vehicle("e", 0, 20, 25, port: 2),
    vehicle("c", 1, 0, 5, port: 0),
    vehicle("b", 0, 10, 15, port: 0),
    vehicle("d", 1, 5, 9, port: 1),
    vehicle("a", 0, 3, 8, port: 0),
  ]
  expect sequence(vehicles, fuel_and_hay(), []).map(each => each.name) == ["a", "b", "c", "d", "e"]
}

test "one fault doesn't hide another" {
  vehicles = [
    vehicle("a", 0, 0, 5, port: 1, load: ["fuel"]),
    vehicle("b", 0, 5, 9, port: 0, load: ["hay"]),
    vehicle("c", 1, 0, 5, port: 0, load: ["hay"]),
  ]
  expect faults_of(vehicles)
    is [:trap(_), :clash(Clash { kind: :nose_to_tail, .. }), :clash(Clash { kind: :alongside, .. })]
}

test "collisions are reported on their own" {
  vehicles = [vehicle("a", 0, 0, 5, port: 1, load: ["fuel"]), vehicle("b", 0, 4, 9, load: ["hay"])]
  expect faults_of(vehicles) is [:collision(_)]
}
