// Puts an unloading sequence, or a plan's faults, into words.
import unicode
import ./deck { Metres, Vehicle, can_be_driven }
import ./distances { Shortfall }
import ./manifest { Manifest }
import ./problems { Problem }
import ./segregation { Clash }
import ./unloading { Fault, is_real }

const columns: List<unicode.Align> = [:right, :left, :left, :right, :left]

pub spec fn bound_for(sequence: [Vehicle], port: Int) -> [Vehicle] {
  sequence.filter(vehicle => vehicle.port == port)
}

// True if the text is one section for each port, in calling order, and nothing else.
pub spec fn is_printout(text: Text, manifest: Manifest, sequence: [Vehicle]) -> Bool {
  any sections: List<Text> {
    text == sections.join("\n")
      and sections.size == manifest.ports.size
      and every port, section in sections {
        is_section(section, manifest.ports[port].name, bound_for(sequence, port), manifest)
      }
  }
}

// A section is a heading, and a table with a row for each vehicle in its turn.
spec fn is_section(text: Text, port: Text, leaving: [Vehicle], manifest: Manifest) -> Bool {
  any rows: List<List<Text>> {
    rows.size == leaving.size
      and (every turn, row in rows { is_row(row, turn + 1, leaving[turn], manifest) })
      and text
        == port
          + ": "
          + decimal_with_commas(rows.size)
          + (if rows.size == 1 { " vehicle\n" } else { " vehicles\n" })
          + unicode.format_table(rows, columns)
  }
}

spec fn is_row(row: [Text], number: Int, vehicle: Vehicle, manifest: Manifest) -> Bool {
  row.size == 5
    and row[0] == "  " + signed_decimal(number) + "."
    and row[1] == vehicle.name
    and vehicle.lane < manifest.lanes.size
    and row[2] == "lane " + manifest.lanes[vehicle.lane].name
    and row[3] == distance(vehicle.front)
    and row[4] == vehicle.load.join(" + ")
}

// Every port gets a heading, even if nothing leaves there.
pub fn sequence_text(manifest: Manifest, sequence: [Vehicle]) -> Text {
  proved require can_be_driven(sequence) and manifest.has_places_for(sequence)
  claim is_printout(result, manifest, sequence)

  var sections = List<Text>()
  for number, port in manifest.ports {
    sections.push(section_text(manifest, port.name, leaving_at(sequence, number)))
  }

  sections.join("\n")
}

fn section_text(manifest: Manifest, port: Text, leaving: [Vehicle]) -> Text {
  proved require manifest.has_places_for(leaving)
  claim is_section(result, port, leaving, manifest)

  var rows = List<List<Text>>()
  for turn, vehicle in leaving { rows.push(row_for(turn + 1, vehicle, manifest)) }
  listing = unicode.format_table(rows, columns)
  "{port}: {leaving.size.with_noun("vehicle", "vehicles")}\n{listing}"
}

fn row_for(number: Int, vehicle: Vehicle, manifest: Manifest) -> List<Text> {
  proved require vehicle.lane < manifest.lanes.size
  claim is_row(result, number, vehicle, manifest)

  lane = "lane {manifest.lanes[vehicle.lane].name}"
  ["  {number}.", vehicle.name, lane, distance(vehicle.front), load_text(vehicle)]
}

// Whoever reads down the sections meets the whole sequence in order, with no vehicle left out or
// shown twice.
pub proof fn sections_make_up_the_sequence(sequence: [Vehicle], ports: Size) {
  require can_be_driven(sequence), every vehicle in sequence { vehicle.port < ports }
  claim range_list(0, ports).flat_map(port => bound_for(sequence, port)) == sequence

  sections_up_to(sequence, ports)
}

proof fn sections_up_to(sequence: [Vehicle], ports: Size) {
  require can_be_driven(sequence)
  claim range_list(0, ports).flat_map(port => bound_for(sequence, port))
    == sequence.filter(vehicle => vehicle.port < ports)

  if ports > 0 {
    sections_up_to(sequence, ports - 1)
    next_section(sequence, ports - 1)
  }
}

proof fn next_section(sequence: [Vehicle], port: Size) {
  require can_be_driven(sequence)
  claim sequence.filter(vehicle => vehicle.port < port) + bound_for(sequence, port)
    == sequence.filter(vehicle => vehicle.port < port + 1)

  if sequence.size > 0 { next_section(sequence[..sequence.size - 1], port) }
}

fn leaving_at(sequence: [Vehicle], port: Int) -> [Vehicle] {
  proved require can_be_driven(sequence)
  claim result == bound_for(sequence, port)

  start = sequence.partition_point(vehicle => vehicle.port < port)
  end = sequence.partition_point(vehicle => vehicle.port <= port)
  sequence[start..end]
}

// If a fault takes two vehicles, its problem is put on one's line and names the other's.
pub spec fn points_to(problem: Problem, fault: Fault, manifest: Manifest) -> Bool {
  match fault {
    :collision(pair) => pair.behind.lane < manifest.lanes.size
      and cites(
        problem,
        pair.behind,
        pair.ahead,
        " in lane " + manifest.lanes[pair.behind.lane].name,
      )
    :trap(trap) => cites(problem, trap.vehicle, trap.blocker, "")
    :load(bad) => problem.line == bad.vehicle.line
      and problem.message.bytes.starts_with(bad.vehicle.name + " (")
      and problem.message.bytes.ends_with(" line " + signed_decimal(bad.rule_line) + " segregates")
    :clash(clash) => cites_clash(problem, clash)
  }
}

spec fn cites_clash(problem: Problem, clash: Clash) -> Bool {
  rule = if clash.kind is :too_close(shortfall) {
    ", but line "
      + signed_decimal(clash.rule_line)
      + " needs "
      + distance(shortfall.needed.along)
      + " along or "
      + distance(shortfall.needed.across)
      + " across"
  } else {
    ", which line " + signed_decimal(clash.rule_line) + " forbids"
  }

  cites(problem, clash.second, clash.first, rule)
}

spec fn cites(problem: Problem, vehicle: Vehicle, other: Vehicle, ending: [u8]) -> Bool {
  problem.line == vehicle.line
    and problem.message.bytes.starts_with(vehicle.name + " (")
    and problem.message.bytes.ends_with(", line " + signed_decimal(other.line) + ")" + ending)
}

pub fn describe(manifest: Manifest, fault: Fault) -> Problem {
  proved require manifest.has_places_for(manifest.vehicles)
  proved require is_real(fault, manifest.vehicles, manifest.segregation)
  claim points_to(result, fault, manifest)

  match fault {
    :collision(pair) => {
      lane = manifest.lanes[pair.behind.lane].name
      ahead = "{pair.ahead.name} ({extent(pair.ahead)}, line {pair.ahead.line})"
      Problem {
        line: pair.behind.line,
        message: "{pair.behind.name} ({extent(pair.behind)}) overlaps {ahead} in lane {lane}",
      }
    }
    :trap(trap) => {
      port = manifest.ports[trap.vehicle.port].name
      later_port = manifest.ports[trap.blocker.port].name
      blocker = "{trap.blocker.name} (for {later_port}, line {trap.blocker.line})"
      Problem {
        line: trap.vehicle.line,
        message: "{trap.vehicle.name} (for {port}) is trapped behind {blocker}",
      }
    }
    :load(bad) => {
      vehicle = "{bad.vehicle.name} ({load_text(bad.vehicle)})"
      Problem {
        line: bad.vehicle.line,
        message: "{vehicle} carries groups that line {bad.rule_line} segregates",
      }
    }
    :clash(clash) => describe_clash(clash)
  }
}

fn describe_clash(clash: Clash) -> Problem {
  claim cites_clash(result, clash)

  vehicle = "{clash.second.name} ({load_text(clash.second)})"
  neighbor = "{clash.first.name} ({load_text(clash.first)}, line {clash.first.line})"
  rule = "line {clash.rule_line}"
  message = match clash.kind {
    :nose_to_tail => "{vehicle} is nose to tail with {neighbor}, which {rule} forbids"
    :alongside => "{vehicle} is alongside {neighbor}, which {rule} forbids"
    :too_close(Shortfall { along, across, needed }) => {
      gaps = "{distance(along)} along and {distance(across)} across"
      needs = "{distance(needed.along)} along or {distance(needed.across)} across"
      "{vehicle} is {gaps} from {neighbor}, but {rule} needs {needs}"
    }
  }

  Problem { line: clash.second.line, message }
}

fn load_text(vehicle: Vehicle) -> Text { vehicle.load.join(" + ") }

fn extent(vehicle: Vehicle) -> Text { "{distance(vehicle.front)} to {distance(vehicle.rear)}" }

fn distance(metres: Metres) -> Text { "{metres.text().without_trailing_zeros()} m" }
