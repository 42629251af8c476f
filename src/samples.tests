// Short ways for the tests to make vehicles and manifests, and to see a manifest's errors.
import ./deck { Metres, Vehicle }
import ./review

pub fn vehicle(
  name: Str,
  lane: Size,
  front: Metres,
  rear: Metres,
  port: Size = 0,
  load: [Text] = ["general"],
) -> Vehicle {
  Vehicle { name, line: 1, lane, front, rear, port, load: Frozen.of(load.list()) }
}

// Makes a vehicle that's named after its one cargo group.
pub fn carrier_of(group: Str, lane: Size, front: Metres, rear: Metres) -> Vehicle {
  vehicle(group, lane, front, rear, load: [group])
}

// The start of a manifest with no rules. What follows it begins on line 6.
pub const header = "port Coll\nport Tiree\nlane A\nlane B\ngroup hay\n"

// Makes a manifest that segregates fuel and hay on line 9. The given lines begin on line 10.
pub fn manifest_with(lines: [Str]) -> Text {
  """
    port Coll
    port "Port Ellen"
    port Tiree
    lane A
    lane B
    group cars
    group fuel
    group hay
    segregate fuel hay
    {lines.join("\n")}
    """
}

// Returns each error as its line and its message, and nothing if the manifest passes.
pub fn errors(manifest: Str) -> List<Text> {
  _ = review.review(manifest) catch e {
    return e.problems.map(problem => "{problem.line else 0}: {problem.message}")
  }

  []
}
