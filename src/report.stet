// Puts an unloading sequence, or a plan's faults, into words.
import unicode
import ./deck { Metres, Vehicle }
import ./manifest { Manifest }
import ./problems { Problem }
import ./segregation { Clash }
import ./unloading { Fault, can_be_driven }

// Every port gets a heading, even if nothing leaves there.
pub fn sequence_text(manifest: Manifest, sequence: [Vehicle]) -> Text {
  proved require can_be_driven(sequence)

  var sections = List<Text>()
  for number, port in manifest.ports {
    leaving = leaving_at(sequence, number)
    var rows = List<List<Text>>()
    for turn, vehicle in leaving {
      lane = "lane {manifest.lanes[vehicle.lane].name}"
      rows.push(["  {turn + 1}.", vehicle.name, lane, distance(vehicle.front), vehicle.group])
    }

    listing = unicode.format_table(rows, [:right, :left, :left, :right, :left])
    sections.push("{port.name}: {leaving.size.with_noun("vehicle", "vehicles")}\n{listing}")
  }

  sections.join("\n")
}

fn leaving_at(sequence: [Vehicle], port: Int) -> [Vehicle] {
  proved require can_be_driven(sequence)
  claim every vehicle in result { vehicle.port == port }
  claim every vehicle in sequence {
    if vehicle.port == port { result.has(vehicle) }
  }

  start = sequence.partition_point(vehicle => vehicle.port < port)
  end = sequence.partition_point(vehicle => vehicle.port <= port)
  sequence[start..end]
}

// A fault takes two vehicles, so its problem is put on one's line and names the other's.
pub fn describe(manifest: Manifest, fault: Fault) -> Problem {
  match fault {
    :collision(pair) => {
      lane = manifest.lanes[pair.behind.lane].name
      ahead = "{pair.ahead.name} ({extent(pair.ahead)}, line {pair.ahead.line})"
      Problem {
        line: pair.behind.line,
        message: "{pair.behind.name} ({extent(pair.behind)}) overlaps {ahead} in lane {lane}",
      }
    }
    :trap(trap) => {
      port = manifest.ports[trap.vehicle.port].name
      later_port = manifest.ports[trap.blocker.port].name
      blocker = "{trap.blocker.name} (for {later_port}, line {trap.blocker.line})"
      Problem {
        line: trap.vehicle.line,
        message: "{trap.vehicle.name} (for {port}) is trapped behind {blocker}",
      }
    }
    :nose_to_tail(clash) => describe_clash(clash, "nose to tail with")
    :alongside(clash) => describe_clash(clash, "alongside")
  }
}

fn describe_clash(clash: Clash, relation: Str) -> Problem {
  vehicle = "{clash.second.name} ({clash.second.group})"
  neighbor = "{clash.first.name} ({clash.first.group}, line {clash.first.line})"
  Problem {
    line: clash.second.line,
    message: "{vehicle} is {relation} {neighbor}, which line {clash.rule_line} forbids",
  }
}

fn extent(vehicle: Vehicle) -> Text { "{distance(vehicle.front)} to {distance(vehicle.rear)}" }

fn distance(metres: Metres) -> Text { "{metres.text().without_trailing_zeros()} m" }
