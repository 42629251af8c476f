// Looks up a Draft's names, so that only declared ports, lanes and cargo groups get any further.
import ./deck { Length, Vehicle }
import ./names
import ./problems { Problem, Rejected, blames }
import ./rulebook { Table }
import ./syntax { Declaration, Draft, Entry }

// A vehicle's port and lane are indexes into these lists.
pub data Manifest {
  ports: List<Declaration>,
  lanes: List<Declaration>,
  rules: Table,
  vehicles: List<Vehicle>,
  urgent: List<Text>,  // The name on each `urgent` line, in line order.
}

pub spec fn Manifest.has_places_for(self, vehicles: [Vehicle]) -> Bool {
  every vehicle in vehicles { vehicle.lane < @lanes.size and vehicle.port < @ports.size }
}

spec fn declares(declarations: [Declaration], name: Text) -> Bool {
  any declaration in declarations { declaration.name == name }
}

spec fn declares_all(declarations: [Declaration], load: [Text]) -> Bool {
  every group in load { declares(declarations, group) }
}

spec fn is_declared_at(declarations: [Declaration], at: Int, name: Text) -> Bool {
  0 <= at < declarations.size and declarations[at].name == name
}

pub spec fn all_groups_declared(draft: Draft) -> Bool {
  draft.vehicles.all(entry => declares_all(draft.groups, entry.load))
    and draft.rules.all(
      rule => declares(draft.groups, rule.first) and declares(draft.groups, rule.second)
    )
}

// True if the line names a port, a lane, a group or a vehicle that's never declared.
spec fn uses_undeclared(draft: Draft, line: Int) -> Bool {
  draft.vehicles.any(entry => entry.line == line and not declares(draft.ports, entry.port))
    or draft.vehicles.any(entry => entry.line == line and not declares(draft.lanes, entry.lane))
    or uses_undeclared_group(draft, line)
    or uses_undeclared_vehicle(draft, line)
}

spec fn uses_undeclared_vehicle(draft: Draft, line: Int) -> Bool {
  any urgent in draft.urgent {
    urgent.line == line and every entry in draft.vehicles { entry.name != urgent.name }
  }
}

spec fn uses_undeclared_group(draft: Draft, line: Int) -> Bool {
  draft.vehicles.any(entry => entry.line == line and not declares_all(draft.groups, entry.load))
    or draft.rules.any(
      rule => rule.line == line
        and not (declares(draft.groups, rule.first) and declares(draft.groups, rule.second))
    )
}

// True if the line declares a name that an earlier one did, however it was typed.
spec fn declares_again(declarations: [Declaration], line: Int) -> Bool {
  any at in 0..declarations.size {
    declarations[at].line == line and is_repeat(declarations, at)
  }
}

spec fn is_repeat(declarations: [Declaration], at: Int) -> Bool {
  0 <= at < declarations.size and any earlier in 0..at {
    names.key(declarations[earlier].name) == names.key(declarations[at].name)
  }
}

spec fn repeats_a_group(draft: Draft, line: Int) -> Bool {
  any entry in draft.vehicles { entry.line == line and has_repeat(entry.load) }
}

spec fn has_repeat(load: [Text]) -> Bool {
  any j in 0..load.size {
    any i in 0..j { load[i] == load[j] }
  }
}

spec fn needs_widths(draft: Draft) -> Bool {
  any rule in draft.rules { rule.distances is not none }
}

spec fn lacks_width(draft: Draft, line: Int) -> Bool {
  needs_widths(draft) and any lane in draft.lanes { lane.line == line and lane.width is none }
}

// What's missing from the whole manifest is on no line.
spec fn is_badly_declared(draft: Draft, place: Int?) -> Bool {
  line = place else return draft.ports.is_empty() or draft.lanes.is_empty()
  declares_again(draft.ports, line)
    or declares_again(draft.lanes, line)
    or declares_again(draft.groups, line)
    or declares_again(
      draft.vehicles.map(entry => Declaration { name: entry.name, line: entry.line }),
      line,
    )
}

// A missing width counts too, since it's reported in the same round.
pub spec fn has_bad_name(draft: Draft, place: Int?) -> Bool {
  is_badly_declared(draft, place)
    or (place is some(line)
      and (uses_undeclared(draft, line)
        or repeats_a_group(draft, line)
        or lacks_width(draft, line)))
}

pub spec fn has_good_names(draft: Draft) -> Bool {
  every place: Int? { not has_bad_name(draft, place) }
}

pub proof fn good_names_are_distinct(draft: Draft) {
  require has_good_names(draft)
  claim are_distinct(draft.ports) and are_distinct(draft.lanes)

  prove every at, port in draft.ports {
    not is_badly_declared(draft, port.line) and not is_repeat(draft.ports, at)
  }

  prove every at, lane in draft.lanes {
    not is_badly_declared(draft, lane.line) and not is_repeat(draft.lanes, at)
  }
}

spec fn are_distinct(declarations: [Declaration]) -> Bool {
  every j in 0..declarations.size {
    every i in 0..j { declarations[i].name != declarations[j].name }
  }
}

spec fn stands_for(vehicle: Vehicle, entry: Entry, draft: Draft) -> Bool {
  vehicle.name == entry.name
    and vehicle.line == entry.line
    and vehicle.load.value == entry.load
    and vehicle.front == entry.front
    and vehicle.rear == entry.rear
    and is_declared_at(draft.lanes, vehicle.lane, entry.lane)
    and is_declared_at(draft.ports, vehicle.port, entry.port)
}

// True if no vehicle, rule or urgent name was lost, added or changed on its way from the draft.
pub spec fn Manifest.is_true_to(self, draft: Draft) -> Bool {
  @ports == draft.ports
    and @lanes == draft.lanes
    and @rules.rules == draft.rules
    and are_widths_of(@rules.lane_widths, draft)
    and @urgent == draft.urgent.map(urgent => urgent.name)
    and @vehicles.size == draft.vehicles.size
    and every at in 0..@vehicles.size { stands_for(@vehicles[at], draft.vehicles[at], draft) }
}

spec fn are_widths_of(widths: [Length], draft: Draft) -> Bool {
  if not needs_widths(draft) { return widths.is_empty() }
  widths.size == draft.lanes.size and every at, width in widths { draft.lanes[at].width == width }
}

pub fn resolve(draft: Draft) -> Manifest fails Rejected {
  claim if succeeds { all_groups_declared(draft) and result.is_true_to(draft) }
  claim if succeeds { has_good_names(draft) }

  // The errors are on just the lines that have a bad name.
  claim if fails Rejected { problems: reported } {
    not reported.is_empty()
      and every place: Int? { blames(reported, place) == has_bad_name(draft, place) }
  }

  problems = bad_names(draft)
  if not problems.is_empty() { fail Rejected.in_line_order(problems) }

  prove every entry in draft.vehicles { not has_bad_name(draft, entry.line) }
  prove every rule in draft.rules { not has_bad_name(draft, rule.line) }
  prove every lane in draft.lanes { not has_bad_name(draft, lane.line) }
  rules = Table { rules: draft.rules, lane_widths: lane_widths(draft) }
  urgent = draft.urgent.map(declaration => declaration.name)
  Manifest { ports: draft.ports, lanes: draft.lanes, rules, vehicles: vehicles_of(draft), urgent }
}

fn bad_names(draft: Draft) -> List<Problem> {
  claim every place: Int? { blames(result, place) == has_bad_name(draft, place) }

  bad_declarations(draft)
    + undeclared_names(draft)
    + repeats_in_loads(draft.vehicles)
    + missing_widths(draft)
}

fn undeclared_names(draft: Draft) -> List<Problem> {
  claim every place: Int? {
    blames(result, place) == (place is some(line) and uses_undeclared(draft, line))
  }

  ports = index_by_name(draft.ports)
  lanes = index_by_name(draft.lanes)
  undeclared("port", ports, draft.vehicles.map(entry => (entry.port, entry.line)))
    + undeclared("lane", lanes, draft.vehicles.map(entry => (entry.lane, entry.line)))
    + undeclared_groups(draft)
    + undeclared_vehicles(draft)
}

fn undeclared_vehicles(draft: Draft) -> List<Problem> {
  claim every place: Int? {
    blames(result, place) == (place is some(line) and uses_undeclared_vehicle(draft, line))
  }

  // Most manifests have no use for an index of all their vehicles.
  if draft.urgent.is_empty() { return [] }
  vehicles = index_by_name(vehicle_declarations(draft))
  undeclared("vehicle", vehicles, draft.urgent.map(urgent => (urgent.name, urgent.line)))
}

fn vehicle_declarations(draft: Draft) -> List<Declaration> {
  draft.vehicles.map(entry => Declaration { name: entry.name, line: entry.line })
}

fn vehicles_of(draft: Draft) -> List<Vehicle> {
  proved require every entry in draft.vehicles {
    declares(draft.ports, entry.port) and declares(draft.lanes, entry.lane)
  }

  claim result.size == draft.vehicles.size
  claim every at in 0..result.size { stands_for(result[at], draft.vehicles[at], draft) }

  ports = index_by_name(draft.ports)
  lanes = index_by_name(draft.lanes)
  draft.vehicles.map(entry => Vehicle {
    name: entry.name,
    line: entry.line,
    lane: lanes.get(entry.lane) else panic("every lane is declared"),
    front: entry.front,
    rear: entry.rear,
    port: ports.get(entry.port) else panic("every port is declared"),
    load: Frozen.of(entry.load),
  })
}

fn index_by_name(declarations: [Declaration]) -> Map<Text, Size> {
  claim every name, at in result { is_declared_at(declarations, at, name) }
  claim every declaration in declarations { result.has(declaration.name) }

  var index = Map<Text, Size>()
  for at, declaration in declarations { index[declaration.name] = at }
  index
}

fn missing_widths(draft: Draft) -> List<Problem> {
  claim every place: Int? {
    blames(result, place) == (place is some(line) and lacks_width(draft, line))
  }

  rule = draft.rules.first_where(rule => rule.distances is not none) else return []
  draft.lanes.filter(lane => lane.width is none).map(lane => Problem {
    line: lane.line,
    message: "the lane \"{lane.name}\" needs a width, since line {rule.line} gives distances",
  })
}

fn lane_widths(draft: Draft) -> List<Length> {
  proved require if needs_widths(draft) {
    every lane in draft.lanes { lane.width is not none }
  }

  claim are_widths_of(result, draft)

  if draft.rules.all(rule => rule.distances is none) { return [] }
  draft.lanes.map(lane => lane.width else panic("every lane has a width"))
}

// A misspelled group in a rule matters as much as one on a vehicle, since it would void the rule.
fn undeclared_groups(draft: Draft) -> List<Problem> {
  claim result.is_empty() == all_groups_declared(draft)
  claim every place: Int? {
    blames(result, place) == (place is some(line) and uses_undeclared_group(draft, line))
  }

  groups = index_by_name(draft.groups)
  with_two_groups = draft.rules.filter(rule => rule.second != rule.first)
  undeclared("cargo group", groups, groups_carried(draft.vehicles))
    + undeclared("cargo group", groups, draft.rules.map(rule => (rule.first, rule.line)))
    + undeclared("cargo group", groups, with_two_groups.map(rule => (rule.second, rule.line)))
}

// Returns each group of each load once, with its vehicle's line.
fn groups_carried(entries: [Entry]) -> List<(Text, Int)> {
  claim every mention in result {
    any entry in entries { entry.line == mention.1 and entry.load.has(mention.0) }
  }

  claim every entry in entries {
    every group in entry.load { result.has((group, entry.line)) }
  }

  var mentions = List<(Text, Int)>()
  for entry in entries {
    mentions += distinct(entry.load).map(group => (group, entry.line))
  }

  mentions
}

fn distinct(load: [Text]) -> List<Text> {
  claim every group: Text { result.has(group) == load.has(group) }

  if load.size == 1 { load.list() } else { Set.of(load).keys() }
}

fn repeats_in_loads(entries: [Entry]) -> List<Problem> {
  claim every place: Int? {
    blames(result, place) == any entry in entries { place == entry.line and has_repeat(entry.load) }
  }

  var problems = List<Problem>()
  for entry in entries {
    problems += repeated(entry.load).map(group => Problem {
      line: entry.line,
      message: "the cargo group \"{group}\" is written more than once in this load",
    })
  }

  problems
}

fn repeated(load: [Text]) -> List<Text> {
  claim result.is_empty() == not has_repeat(load)

  if load.size == 1 { return [] }
  var seen = Set<Text>(), again = List<Text>()
  for at, group in load {
    invariant every name: Text { seen.has(name) == load[..at].has(name) }
    invariant again.is_empty() == not has_repeat(load[..at])

    if not seen.add(group) { again.push(group) }
  }

  distinct(again)
}

fn undeclared(kind: Str, index: Map<Text, Size>, mentions: [(Text, Int)]) -> List<Problem> {
  claim result.is_empty() == every mention in mentions { index.has(mention.0) }
  claim every place: Int? {
    blames(result, place)
      == any mention in mentions { place == mention.1 and not index.has(mention.0) }
  }

  mentions
    .filter(((name, _)) => not index.has(name))
    .map(((name, line)) => Problem { line, message: "the {kind} \"{name}\" is never declared" })
}

fn bad_declarations(draft: Draft) -> List<Problem> {
  claim every place: Int? { blames(result, place) == is_badly_declared(draft, place) }

  var problems = List<Problem>()
  if draft.ports.is_empty() {
    problems.push(Problem { line: none, message: "no port is declared" })
  }

  if draft.lanes.is_empty() {
    problems.push(Problem { line: none, message: "no lane is declared" })
  }

  problems
    + repeats("port", draft.ports)
    + repeats("lane", draft.lanes)
    + repeats("cargo group", draft.groups)
    + repeats("vehicle", vehicle_declarations(draft))
}

// Names that read the same count as repeats. If `Fuel` and `fuel` could both be declared, a rule
// about one would seem to cover the other.
fn repeats(kind: Str, declarations: [Declaration]) -> List<Problem> {
  claim every place: Int? {
    blames(result, place) == (place is some(line) and declares_again(declarations, line))
  }

  var problems = List<Problem>(), first_lines = Map<Text, Int>()
  for at, declaration in declarations {
    invariant every i in 0..at { first_lines.has(names.key(declarations[i].name)) }
    invariant every seen, _ in first_lines {
      any i in 0..at { names.key(declarations[i].name) == seen }
    }

    key = names.key(declaration.name)
    if first_lines.get(key) is some(first_line) {
      message = "the {kind} \"{declaration.name}\" is already declared on line {first_line}"
      problems.push(Problem { line: declaration.line, message })
    } else {
      first_lines[key] = declaration.line
    }
  }

  problems
}
