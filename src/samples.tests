// Short ways for the tests to make vehicles.
import ./deck { Metres, Vehicle }

pub fn vehicle(
  name: Str,
  lane: Size,
  front: Metres,
  rear: Metres,
  port: Size = 0,
  group: Str = "general",
) -> Vehicle {
  Vehicle { name, line: 1, lane, front, rear, port, load: Frozen.of([group]) }
}
